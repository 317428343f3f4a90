// How far a tour has got by some time, and how to take up its planning from there.
part proofs/progress

import ./problem { Stop, Time, TravelTimes, Vehicle }
import ./route { Route }
import ./rules { can_serve, done_at, meets_windows }
import ./tour { Tour, departure_for }

pub fn resumed(times: TravelTimes, vehicle: Vehicle, tour: Tour, now: Time) -> Route {
  proved require is_sound(times, vehicle, tour, now)
  claim is_resumed(times, vehicle, tour, now, result)

  proof can_resume(times, vehicle, tour, now)
  if not tour.is_idle() and tour.departure < now {
    var begun_legs = 1
    for leg, visit in tour.visits {
      invariant begun_legs == leg + 1 and tour.leg_start(leg) < now

      if visit.end >= now { break }
      begun_legs += 1
    }

    proof legs_start_in_order(times, tour)
    return Route(times, vehicle, tour.departure, tour.stops(), begun_legs)
  }

  proof legs_start_in_order(times, tour)

  // A vehicle that was idle for its whole shift has missed its only leg.
  if now > vehicle.shift.closes { return Route(times, vehicle, vehicle.shift.closes, [], 1) }
  Route(times, vehicle, max(now, vehicle.shift.opens), tour.stops())
}

// A vehicle that's due to drive on at this very moment can still be sent elsewhere.
pub spec fn has_begun(tour: Tour, leg: Int, now: Int) -> Bool {
  tour.visits.size > 0 and 0 <= leg <= tour.visits.size and tour.leg_start(leg) < now
}

// When the vehicle left the depot, or else the earliest that it still can.
pub spec fn ready_at(vehicle: Vehicle, tour: Tour, now: Int) -> Int {
  if has_begun(tour, 0, now) { tour.departure } else { max(now, vehicle.shift.opens) }
}
