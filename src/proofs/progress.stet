// Why a tour can be turned back into a route.
part of progress

spec fn resume_time(vehicle: Vehicle, tour: Tour, now: Int) -> Int {
  min(ready_at(vehicle, tour, now), vehicle.shift.closes)
}

// Timing the tour again wouldn't move its departure.
pub spec fn leaves_just_in_time(
  times: TravelTimes,
  vehicle: Vehicle,
  tour: Tour,
  now: Int,
) -> Bool {
  tour.visits.size == 0
    or tour.departure == departure_for(times, ready_at(vehicle, tour, now), tour.visited())
}

pub spec fn is_sound(times: TravelTimes, vehicle: Vehicle, tour: Tour, now: Int) -> Bool {
  tour.keeps_limits(vehicle)
    and tour.adds_up(times)
    and leaves_just_in_time(times, vehicle, tour, now)
}

pub spec fn is_resumed(
  times: TravelTimes,
  vehicle: Vehicle,
  tour: Tour,
  now: Int,
  route: Route,
) -> Bool {
  route.is_valid(times)
    and route.vehicle == vehicle
    and route.ready == resume_time(vehicle, tour, now)
    and route.stops == tour.visited()
    and route.begun_legs <= tour.visits.size + 1
    and if tour.visits.size == 0 {
      route.begun_legs == Int(now > vehicle.shift.closes)
    } else {
      tour.is_timing_of(times, route.ready, route.stops)
        and route.ready == ready_at(vehicle, tour, now)
        and every leg in 0..tour.visits.size + 1 {
          has_begun(tour, leg, now) == (leg < route.begun_legs)
        }
    }
}

proof fn legs_start_in_order(times: TravelTimes, tour: Tour) {
  require tour.adds_up(times)
  claim every later in 0..tour.visits.size + 1 {
    every leg in 0..later + 1 { tour.leg_start(leg) <= tour.leg_start(later) }
  }

  claim tour.departure <= tour.back_at

  prove every later in 0..tour.visits.size + 1 {
    every leg in 0..later + 1 { tour.leg_start(leg) <= tour.leg_start(later) }
  }

  prove tour.leg_start(0) <= tour.leg_start(tour.visits.size)
}

proof fn can_resume(times: TravelTimes, vehicle: Vehicle, tour: Tour, now: Int) {
  require is_sound(times, vehicle, tour, now)

  spec ready = resume_time(vehicle, tour, now)
  claim can_serve(times, vehicle, ready, tour.visited())
  claim tour.visits.size == 0 or tour.is_timing_of(times, ready, tour.visited())

  legs_start_in_order(times, tour)
  prove every at in 0..tour.visits.size {
    tour.visits[at].end == done_at(times, ready, tour.visited()[..at + 1])
      and meets_windows(times, ready, tour.visited()[..at + 1])
  }
}
