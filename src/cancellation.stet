// Takes a cancelled stop off a tour that may be under way.
part proofs/cancellation

import ./insertion
import ./late_request { finished_stops, is_resumed_from, tour_matches_schedule }
import ./problem { Stop, Time, TravelTimes, Vehicle }
import ./progress { can_skip, cannot_insert, has_begun, have_same_past, is_sound }
import ./rules { count_in_trips, removed, trips_apart_from }
import ./schedule as whole_schedule { Schedule }
import ./tour as whole_day { Tour }
import ./trip as one_trip

pub type CancelError =
  | earlier_than_last_request(Time)
  | unknown_id(Int)
  | already_set_off(Int)
  | needed_as_shortcut(Int)

CancelError is Shown {
  fn text(self) -> Text {
    match self {
      :earlier_than_last_request(last) =>
        "the last request or cancellation came at {last}, and this one is earlier"
      :unknown_id(id) => "no stop has the id {id}"
      :already_set_off(id) => "the vehicle has already set off for stop {id}"
      :needed_as_shortcut(id) =>
        "without the way through stop {id}, its vehicle would miss a window or overrun its shift"
    }
  }
}

// Any unserved stops that then fit join the tour.
pub fn take_off(
  times: TravelTimes,
  vehicle: Vehicle,
  now: Time,
  stop: Stop,
  edit tour: Tour,
  edit unserved: List<Stop>,
) fails CancelError {
  proved require is_sound(times, vehicle, tour, now) and tour.visited().count_of(stop) == 1
  proved require times.knows_all(unserved)
    and every each in unserved { not tour.visited().has(each) }

  spec earlier = old tour

  claim every number, trip in earlier.trips {
    every leg, visit in trip.visits {
      if visit.stop == stop {
        if has_begun(earlier.trips, number, leg, now) {
          fails :already_set_off(_)
        } else if can_skip(times, vehicle, earlier, now, number, leg) {
          succeeds
        } else {
          fails :needed_as_shortcut(_)
        }
      }
    }
  }

  claim succeeds or fails :already_set_off(_) or fails :needed_as_shortcut(_)
  claim if succeeds {
    goes_on_without(times, vehicle, now, stop, earlier, old unserved, tour, unserved)
      and problem.are_in_id_order(unserved)
  } else {
    tour == earlier and unserved == old unserved
  }

  var schedule = progress.resumed(times, vehicle, tour, now)
  spec resumed = schedule
  proof finished_stop_is_made(times, vehicle, tour, now, schedule, stop)

  // The schedule leaves out the trips that are finished.
  trip = schedule.trips.find_where(stops => stops.has(stop)) else fail :already_set_off(stop.id)
  slot = 2 * trip + 1
  route = schedule.slots[slot]
  at = route.stops.find(stop) else panic("it's on this trip")
  proof route_judges_the_stop(times, vehicle, tour, now, schedule, stop, trip, at)
  if at < route.begun_legs { fail :already_set_off(stop.id) }

  // The direct way may be slower than the way through the stop.
  if route.travel_with_tail(times, at, route, at + 1) is none { fail :needed_as_shortcut(stop.id) }
  proof whole_schedule.slot_can_take(times, schedule, slot, removed(route.stops, at))
  schedule.set_slot(times, slot, route.stops[..at] + route.stops[at + 1..])
  spec shortened = schedule
  proof removal_shortens(times, resumed, shortened, stop, trip, at)

  // No other vehicle has gained any room or time, so only this one needs trying.
  var schedules: List<Schedule> = [schedule]
  unserved = insertion.insert_all(times, edit schedules, unserved)
  unserved.sort_by(each => each.id)
  prove is_refilled(times, shortened, old unserved, schedules[0], unserved)
  proof progress.changing_keeps_its_start(
    times,
    tour.trips[..progress.finished_count(tour, now)],
    now,
    resumed,
    schedules[0],
  )
  tour = progress.retimed(times, tour, now, schedules[0])
  proof tour_follows_schedule(
    times,
    vehicle,
    now,
    stop,
    earlier,
    old unserved,
    tour,
    unserved,
    resumed,
    shortened,
    schedules[0],
  )
}

// The tour has lost just this stop, and gained only stops that `waited`. The rest of those still
// don't fit.
pub spec fn goes_on_without(
  times: TravelTimes,
  vehicle: Vehicle,
  now: Int,
  stop: Stop,
  earlier: Tour,
  waited: [Stop],
  tour: Tour,
  unserved: [Stop],
) -> Bool {
  is_sound(times, vehicle, tour, now)
    and have_same_past(tour, earlier, now)
    and trips_apart_from(tour.trip_stops(), waited)
      == trips_apart_from(earlier.trip_stops(), [stop])
    and (every each in unserved {
      waited.has(each) and cannot_insert(times, vehicle, tour, now, each)
    })
    and every each: Stop {
      tour.visited().count_of(each) + unserved.count_of(each) + Int(each == stop)
        == earlier.visited().count_of(each) + waited.count_of(each)
    }
}
