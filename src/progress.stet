// How far a tour has got by some time, and how to take up its planning from there.
import ./problem { Stop, Time, TravelTimes, Vehicle, turnaround }
import ./rules { can_make_trips, inserted, reload_time, stops_in }
import ./schedule { Schedule }
import ./tour as timing { Tour }
import ./trip { Trip, departure_for }

// The schedule has only the trips that can still change.
pub fn resumed(times: TravelTimes, vehicle: Vehicle, tour: Tour, now: Time) -> Schedule {
  proved require is_sound(times, vehicle, tour, now)

  finished = finished_count(tour, now)
  trips = tour.trips[finished..].map(trip => trip.stops())
  if tour.trips.get(finished) is some(current) and current.departure < now {
    return Schedule(times, vehicle, current.departure, trips, begun_legs(current, now))
  }

  var ready: Int = max(now, vehicle.shift.opens)
  if finished > 0 {
    ready = max(now, tour.trips[finished - 1].back_at + turnaround(vehicle))
  }

  Schedule(times, vehicle, ready, trips)
}

// The tour with the schedule's trips in place of those that could still change.
pub fn retimed(times: TravelTimes, tour: Tour, now: Time, schedule: Schedule) -> Tour {
  tour_after(times, tour.trips[..finished_count(tour, now)], schedule)
}

pub fn tour_after(times: TravelTimes, finished: [Trip], schedule: Schedule) -> Tour {
  trips = finished + timing.timed(times, schedule.vehicle, schedule.ready, schedule.trips)
  Tour.of(trips, idle_at: min(schedule.ready, schedule.vehicle.shift.closes))
}

// A trip is finished, as far as planning goes, once its vehicle has set off for the depot.
pub fn finished_count(tour: Tour, now: Time) -> Size {
  tour.trips.find_where(trip => trip.visits.any(visit => visit.end >= now)) else tour.trips.size
}

// For a trip that has left.
fn begun_legs(current: Trip, now: Time) -> Size {
  1 + (current.visits.find_where(visit => visit.end >= now) else current.visits.size)
}

// A vehicle that's due to drive on at this very moment can still be sent elsewhere.
pub spec fn has_begun(tour: Tour, number: Int, leg: Int, now: Int) -> Bool {
  0 <= number < tour.trips.size
    and 0 <= leg <= tour.trips[number].visits.size
    and tour.trips[number].leg_start(leg) < now
}

// When the slot's trip left the depot, or else the earliest that it still can.
pub spec fn ready_at(vehicle: Vehicle, tour: Tour, now: Int, slot: Int) -> Int {
  if slot % 2 == 1 and has_begun(tour, slot / 2, 0, now) { return tour.trips[slot / 2].departure }
  previous = tour.trips.get(slot / 2 - 1) else return max(now, vehicle.shift.opens)
  max(now, previous.back_at + reload_time(vehicle))
}

// Timing the tour again wouldn't move any departure.
pub spec fn leaves_just_in_time(
  times: TravelTimes,
  vehicle: Vehicle,
  tour: Tour,
  now: Int,
) -> Bool {
  every number, trip in tour.trips {
    trip.departure
      == departure_for(times, ready_at(vehicle, tour, now, 2 * number + 1), trip.visited())
  }
}

pub spec fn is_sound(times: TravelTimes, vehicle: Vehicle, tour: Tour, now: Int) -> Bool {
  times.knows_trips(tour.trip_stops())
    and tour.keeps_limits(vehicle)
    and tour.adds_up(times)
    and leaves_just_in_time(times, vehicle, tour, now)
}

pub spec fn cannot_insert(
  times: TravelTimes,
  vehicle: Vehicle,
  tour: Tour,
  now: Int,
  stop: Stop,
) -> Bool {
  every slot in 0..2 * tour.trips.size + 1 {
    every leg in 0..stops_in(tour.trip_stops(), slot).size + 1 {
      not can_insert_on(times, vehicle, tour, now, slot, leg, stop)
    }
  }
}

// The leg is still ahead, or for a new trip the next one hasn't left. With the stop there, the
// vehicle can make that trip and all the later ones. The earlier ones keep their times.
pub spec fn can_insert_on(
  times: TravelTimes,
  vehicle: Vehicle,
  tour: Tour,
  now: Int,
  slot: Int,
  leg: Int,
  stop: Stop,
) -> Bool {
  trips = tour.trip_stops()
  0 <= slot <= 2 * trips.size
    and 0 <= leg <= stops_in(trips, slot).size
    and not has_begun(tour, slot / 2, leg, now)
    and can_make_trips(
      times,
      vehicle,
      ready_at(vehicle, tour, now, slot),
      [inserted(stops_in(trips, slot), leg, stop)] + trips[(slot + 1) / 2..],
    )
}

// Each leg that either tour begins before `now` starts at the same time in the other, on the same
// trip, and leads to the same visit at the same times, or else to the depot.
pub spec fn have_same_past(a: Tour, b: Tour, now: Int) -> Bool {
  keeps_past(a, b, now) and keeps_past(b, a, now)
}

spec fn keeps_past(a: Tour, b: Tour, now: Int) -> Bool {
  every number, trip in a.trips {
    every leg in 0..trip.visits.size + 1 {
      if has_begun(a, number, leg, now) {
        number < b.trips.size
          and trip.leg_start(leg) == b.trips[number].leg_start(leg)
          and trip.visits.get(leg) == b.trips[number].visits.get(leg)
      }
    }
  }
}

pub spec fn visit_count(tours: [Tour], stop: Stop) -> Int {
  tours.sum(tour => tour.visited().count_of(stop))
}
