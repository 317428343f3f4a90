// How far a tour has got by some time, and how to take up its planning from there.
part proofs/progress

import ./insertion { fits_at, has_no_position }
import ./problem { Stop, Time, TravelTimes, Vehicle, turnaround }
import ./rules {
  can_make_trips, count_in_trips, done_at, inserted, ready_after, reload_time, removed, stops_in,
  trips_apart_from, with_stop,
}
import ./schedule { Schedule, slot_is_exact }
import ./tour { Tour, are_timings_of, stops_of, timed_trips }
import ./trip {
  Trip, departure_for, is_own_timing, legs_start_in_order, same_stops_have_same_times,
  timing_keeps_limits, travel_is_within_the_trip,
}

// The tour of a vehicle whose day hasn't begun.
pub fn planned(times: TravelTimes, schedule: Schedule) -> Tour {
  proved require schedule.is_valid(times) and schedule.begun_legs == 0
  proved require schedule.ready == schedule.vehicle.shift.opens
  claim is_sound(times, schedule.vehicle, result, 0) and result.trip_stops() == schedule.trips
  claim is_resumed(times, result.trips, 0, 0, schedule)

  retimed(times, Tour.of([], idle_at: 0), 0, schedule)
}

// The schedule has only the trips that can still change.
pub fn resumed(times: TravelTimes, vehicle: Vehicle, tour: Tour, now: Time) -> Schedule {
  proved require is_sound(times, vehicle, tour, now)
  claim result.vehicle == vehicle
    and is_resumed(times, tour.trips, finished_count(tour, now), now, result)

  finished = finished_count(tour, now)
  trips = tour.trips[finished..].map(trip => trip.stops())
  proof can_resume(times, vehicle, tour.trips, finished, now)
  prove trips == stops_of(tour.trips[finished..])
  if tour.trips.get(finished) is some(current) and current.departure < now {
    return Schedule(times, vehicle, current.departure, trips, begun_legs(current, now))
  }

  var ready: Int = max(now, vehicle.shift.opens)
  if finished > 0 {
    ready = max(now, tour.trips[finished - 1].back_at + turnaround(vehicle))
  }

  Schedule(times, vehicle, ready, trips)
}

// The tour with the schedule's trips in place of those that could still change.
pub fn retimed(times: TravelTimes, tour: Tour, now: Time, schedule: Schedule) -> Tour {
  spec count = finished_count(tour, now)

  proved require picks_up(times, tour.trips[..count], now, schedule)
  claim is_sound(times, schedule.vehicle, result, now)
  claim is_resumed(times, result.trips, count, now, schedule)
    and result.trips[..count] == tour.trips[..count]

  finished = finished_count(tour, now)
  ahead = timed_trips(times, schedule.vehicle, schedule.ready, schedule.trips)
  trips = tour.trips[..finished] + ahead
  proof resumed_trips_are_sound(times, trips, finished, now, schedule)
  proof sound_trips_are_in_order(times, schedule.vehicle, trips, now)
  Tour.of(trips, idle_at: min(schedule.ready, schedule.vehicle.shift.closes))
}

// A trip is finished, as far as planning goes, once its vehicle has set off for the depot.
pub fn finished_count(tour: Tour, now: Time) -> Size {
  claim result <= tour.trips.size and every trip in tour.trips[..result] { is_finished(trip, now) }
  claim result == tour.trips.size or not is_finished(tour.trips[result], now)

  tour.trips.find_where(trip => (trip.visits.last()?.end else trip.departure) >= now)
    else tour.trips.size
}

fn begun_legs(current: Trip, now: Time) -> Size {
  proved require current.departure < now and not is_finished(current, now)
  claim 1 <= result <= current.visits.size
    and current.leg_start(result - 1) < now <= current.leg_start(result)

  1 + (current.visits.find_where(visit => visit.end >= now) else panic("it isn't finished"))
}

pub spec fn is_finished(trip: Trip, now: Int) -> Bool { trip.leg_start(trip.visits.size) < now }

// A vehicle that's due to drive on at this very moment can still be sent elsewhere.
pub spec fn has_begun(trips: [Trip], number: Int, leg: Int, now: Int) -> Bool {
  0 <= number < trips.size
    and 0 <= leg <= trips[number].visits.size
    and trips[number].leg_start(leg) < now
}

// When the slot's trip left the depot, or else the earliest that it still can.
pub spec fn ready_at(vehicle: Vehicle, trips: [Trip], now: Int, slot: Int) -> Int {
  if slot % 2 == 1 and has_begun(trips, slot / 2, 0, now) { return trips[slot / 2].departure }
  max(now, ready_for(vehicle, trips, slot / 2))
}

// When the shift opens, or when the vehicle has reloaded after the trip before this one.
pub spec fn ready_for(vehicle: Vehicle, trips: [Trip], number: Int) -> Int {
  if 0 < number <= trips.size {
    trips[number - 1].back_at + reload_time(vehicle)
  } else {
    vehicle.shift.opens
  }
}

// Timing the tour again wouldn't move any departure.
pub spec fn leaves_just_in_time(
  times: TravelTimes,
  vehicle: Vehicle,
  tour: Tour,
  now: Int,
) -> Bool {
  every number, trip in tour.trips {
    trip.departure
      == departure_for(times, ready_at(vehicle, tour.trips, now, 2 * number + 1), trip.visited())
  }
}

pub spec fn is_sound(times: TravelTimes, vehicle: Vehicle, tour: Tour, now: Int) -> Bool {
  times.knows_trips(tour.trip_stops())
    and tour.keeps_limits(vehicle)
    and tour.adds_up(times)
    and leaves_just_in_time(times, vehicle, tour, now)
}

pub spec fn cannot_insert(
  times: TravelTimes,
  vehicle: Vehicle,
  tour: Tour,
  now: Int,
  stop: Stop,
) -> Bool {
  every slot in 0..2 * tour.trips.size + 1 {
    every leg in 0..stops_in(tour.trip_stops(), slot).size + 1 {
      not can_insert_on(times, vehicle, tour, now, slot, leg, stop)
    }
  }
}

// The leg is still ahead, or for a new trip the next one hasn't left. With the stop there, the
// vehicle can make that trip and all the later ones. The earlier ones keep their times.
pub spec fn can_insert_on(
  times: TravelTimes,
  vehicle: Vehicle,
  tour: Tour,
  now: Int,
  slot: Int,
  leg: Int,
  stop: Stop,
) -> Bool {
  trips = tour.trip_stops()
  0 <= slot <= 2 * trips.size
    and 0 <= leg <= stops_in(trips, slot).size
    and not has_begun(tour.trips, slot / 2, leg, now)
    and can_make_trips(
      times,
      vehicle,
      ready_at(vehicle, tour.trips, now, slot),
      [inserted(stops_in(trips, slot), leg, stop)] + trips[(slot + 1) / 2..],
    )
}

// With these stops in place of that trip's, the vehicle can still make it and all the later ones. A
// trip with no stop just goes.
pub spec fn can_make_instead(
  times: TravelTimes,
  vehicle: Vehicle,
  tour: Tour,
  now: Int,
  number: Int,
  stops: [Stop],
) -> Bool {
  require 0 <= number < tour.trips.size

  stops.size == 0
    or can_make_trips(
      times,
      vehicle,
      ready_at(vehicle, tour.trips, now, 2 * number + 1),
      [stops] + tour.trip_stops()[number + 1..],
    )
}

// The vehicle can do without the stop that this leg leads to.
pub spec fn can_skip(
  times: TravelTimes,
  vehicle: Vehicle,
  tour: Tour,
  now: Int,
  number: Int,
  leg: Int,
) -> Bool {
  require 0 <= number < tour.trips.size, 0 <= leg < tour.trips[number].visits.size

  can_make_instead(times, vehicle, tour, now, number, removed(tour.trips[number].visited(), leg))
}

// Each leg that either tour begins before `now` starts at the same time in the other, on the same
// trip, and leads to the same visit at the same times, or else to the depot.
pub spec fn have_same_past(a: Tour, b: Tour, now: Int) -> Bool {
  keeps_past(a, b, now) and keeps_past(b, a, now)
}

pub spec fn keeps_past(a: Tour, b: Tour, now: Int) -> Bool {
  every number, trip in a.trips {
    every leg in 0..trip.visits.size + 1 {
      if has_begun(a.trips, number, leg, now) {
        number < b.trips.size
          and trip.leg_start(leg) == b.trips[number].leg_start(leg)
          and trip.visits.get(leg) == b.trips[number].visits.get(leg)
      }
    }
  }
}

pub spec fn visit_count(tours: [Tour], stop: Stop) -> Int {
  tours.sum(tour => tour.visited().count_of(stop))
}
