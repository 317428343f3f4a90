// How far a tour has got by some time, and how to take up its planning from there.
part proofs/progress

import ./insertion { has_no_gap }
import ./problem { Stop, Time, TravelTimes, Vehicle }
import ./route { Route, count_in }
import ./rules { can_serve, done_at, inserted, meets_windows }
import ./trip { Trip, departure_for, timing_keeps_limits }

pub fn resumed(times: TravelTimes, vehicle: Vehicle, tour: Trip, now: Time) -> Route {
  proved require is_sound(times, vehicle, tour, now)
  claim is_resumed(times, vehicle, tour, now, result)

  proof can_resume(times, vehicle, tour, now)
  if not tour.is_idle() and tour.departure < now {
    var begun_legs = 1
    for leg, visit in tour.visits {
      invariant begun_legs == leg + 1 and tour.leg_start(leg) < now

      if visit.end >= now { break }
      begun_legs += 1
    }

    proof legs_start_in_order(times, tour)
    return Route(times, vehicle, tour.departure, tour.stops(), begun_legs)
  }

  // A vehicle that was idle for its whole shift has missed its only leg.
  if now > vehicle.shift.closes { return Route(times, vehicle, vehicle.shift.closes, [], 1) }
  Route(times, vehicle, max(now, vehicle.shift.opens), tour.stops())
}

// A vehicle that's due to drive on at this very moment can still be sent elsewhere.
pub spec fn has_begun(tour: Trip, leg: Int, now: Int) -> Bool {
  tour.visits.size > 0 and 0 <= leg <= tour.visits.size and tour.leg_start(leg) < now
}

// When the vehicle left the depot, or else the earliest that it still can.
pub spec fn ready_at(vehicle: Vehicle, tour: Trip, now: Int) -> Int {
  if has_begun(tour, 0, now) { tour.departure } else { max(now, vehicle.shift.opens) }
}

pub spec fn cannot_insert(
  times: TravelTimes,
  vehicle: Vehicle,
  tour: Trip,
  now: Int,
  stop: Stop,
) -> Bool {
  every leg in 0..tour.visits.size + 1 { not can_insert_on(times, vehicle, tour, now, leg, stop) }
}

// The leg is still ahead, and the vehicle can make its tour with the stop on that leg.
pub spec fn can_insert_on(
  times: TravelTimes,
  vehicle: Vehicle,
  tour: Trip,
  now: Int,
  leg: Int,
  stop: Stop,
) -> Bool {
  0 <= leg <= tour.visits.size
    and not has_begun(tour, leg, now)
    and can_serve(times, vehicle, ready_at(vehicle, tour, now), inserted(tour.visited(), leg, stop))
}

// Each leg that either tour begins before `now` starts at the same time in the other, and leads to
// the same visit at the same times, or else to the depot.
pub spec fn have_same_past(a: Trip, b: Trip, now: Int) -> Bool {
  every leg in 0..max(a.visits.size, b.visits.size) + 1 {
    if has_begun(a, leg, now) or has_begun(b, leg, now) {
      a.leg_start(leg) == b.leg_start(leg) and a.visits.get(leg) == b.visits.get(leg)
    }
  }
}

pub spec fn visit_count(tours: [Trip], stop: Stop) -> Int {
  tours.sum(tour => tour.visited().count_of(stop))
}
