// Takes a stop off a tour that may be under way, or puts another in its place.
part proofs/revision

import ./insertion
import ./late_request { finished_stops, is_resumed_from, tour_matches_schedule }
import ./problem { Stop, Time, TravelTimes, Vehicle }
import ./progress { can_make_instead, cannot_insert, has_begun, have_same_past, is_sound }
import ./rules { count_in_trips, revised, revised_trips, trips_apart_from }
import ./schedule { Schedule, return_time, slot_can_take }
import ./slots { slot_of_trip }
import ./tour { Tour }
import ./trip { legs_start_in_order }

pub type CancelError =
  | earlier_than_last_request(Time)
  | unknown_id(Int)
  | already_set_off(Int)
  | needed_as_shortcut(Int)

CancelError is Shown {
  fn text(self) -> Text {
    match self {
      :earlier_than_last_request(last) =>
        "the last request or cancellation came at {last}, and this one is earlier"
      :unknown_id(id) => "no stop has the id {id}"
      :already_set_off(id) => "the vehicle has already set off for stop {id}"
      :needed_as_shortcut(id) =>
        "without the way through stop {id}, its vehicle would miss a window or overrun its shift"
    }
  }
}

pub type WindowError =
  | earlier_than_last_request(Time)
  | unknown_id(Int)
  | already_set_off(Int)
  | does_not_fit(Int)

WindowError is Shown {
  fn text(self) -> Text {
    match self {
      :earlier_than_last_request(last) =>
        "the last request, cancellation or change came at {last}, and this one is earlier"
      :unknown_id(id) => "no stop has the id {id}"
      :already_set_off(id) => "the vehicle has already set off for stop {id}"
      :does_not_fit(id) =>
        "with that window for stop {id}, its vehicle would miss a window or overrun its shift"
    }
  }
}

pub type Verdict = done | already_set_off | does_not_fit

// Any unserved stops that then fit join the tour. With no replacement, the vehicle goes straight
// on.
pub fn revise(
  times: TravelTimes,
  vehicle: Vehicle,
  now: Time,
  stop: Stop,
  replacement: Stop?,
  edit tour: Tour,
  edit unserved: List<Stop>,
) -> Verdict {
  proved require is_sound(times, vehicle, tour, now) and tour.visited().count_of(stop) == 1
  proved require times.knows_all(unserved)
    and every each in unserved { not tour.visited().has(each) }
  proved require if replacement is some(other) {
    times.knows(other.place) and not unserved.has(other)
  }

  spec earlier = old tour

  claim every number, trip in earlier.trips {
    every leg, visit in trip.visits {
      if visit.stop == stop {
        if has_begun(earlier.trips, number, leg, now) {
          result == :already_set_off
        } else if can_make_instead(
          times,
          vehicle,
          earlier,
          now,
          number,
          revised(trip.visited(), leg, replacement),
        ) {
          result == :done
        } else {
          result == :does_not_fit
        }
      }
    }
  }

  claim if result == :done {
    is_revision(times, vehicle, now, stop, replacement, earlier, old unserved, tour, unserved)
      and problem.are_in_id_order(unserved)
  } else {
    tour == earlier and unserved == old unserved
  }

  var schedule = progress.resumed(times, vehicle, tour, now)
  spec resumed = schedule
  proof finished_stop_is_made(times, vehicle, tour, now, schedule, stop)

  // The schedule leaves out the trips that are finished.
  trip = schedule.trips.find_where(stops => stops.has(stop)) else return :already_set_off
  slot = slot_of_trip(trip)
  route = schedule.slots[slot]
  at = route.stops.find(stop) else panic("it's on this trip")
  proof route_judges_the_stop(times, vehicle, tour, now, schedule, stop, replacement, trip, at)
  if at < route.begun_legs { return :already_set_off }

  // Even leaving the stop out can break a limit, if the direct way is slower than the way through
  // it.
  var stops = copy route.stops
  if replacement is some(other) { stops[at] = other } else { stops.remove(at) }
  prove stops == revised(route.stops, at, replacement)
  if return_time(times, route.vehicle, route.ready, stops) is none { return :does_not_fit }
  proof slot_can_take(times, schedule, slot, stops)
  schedule.set_slot(times, slot, stops)
  spec changed = schedule
  proof slot_is_revised(times, resumed, changed, stop, replacement, trip, at)

  // No other vehicle has gained any room or time, so only this one needs trying.
  var schedules: List<Schedule> = [schedule]
  unserved = insertion.insert_all(times, edit schedules, unserved)
  unserved.sort_by(each => each.id)
  prove is_refilled(times, changed, old unserved, schedules[0], unserved)
  proof progress.changing_keeps_its_start(
    times,
    tour.trips[..progress.finished_count(tour, now)],
    now,
    resumed,
    schedules[0],
  )
  tour = progress.retimed(times, tour, now, schedules[0])
  proof tour_follows_schedule(
    times,
    vehicle,
    now,
    stop,
    replacement,
    earlier,
    old unserved,
    tour,
    unserved,
    resumed,
    changed,
    schedules[0],
  )
  :done
}

// The tour has lost just this stop, and gained only its replacement and stops that `waited`. The
// rest of those still don't fit.
pub spec fn is_revision(
  times: TravelTimes,
  vehicle: Vehicle,
  now: Int,
  stop: Stop,
  replacement: Stop?,
  earlier: Tour,
  waited: [Stop],
  tour: Tour,
  unserved: [Stop],
) -> Bool {
  is_sound(times, vehicle, tour, now)
    and have_same_past(tour, earlier, now)
    and trips_apart_from(tour.trip_stops(), waited)
      == revised_trips(earlier.trip_stops(), stop, replacement)
    and (every each in unserved {
      waited.has(each) and cannot_insert(times, vehicle, tour, now, each)
    })
    and every each: Stop {
      tour.visited().count_of(each) + unserved.count_of(each) + Int(each == stop)
        == earlier.visited().count_of(each) + waited.count_of(each) + Int(replacement == each)
    }
}
