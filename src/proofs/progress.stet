// Why a tour can be turned back into a route, and timed again without changing its past.
part of progress

spec fn resume_time(vehicle: Vehicle, tour: Trip, now: Int) -> Int {
  min(ready_at(vehicle, tour, now), vehicle.shift.closes)
}

// Timing the tour again wouldn't move its departure.
pub spec fn leaves_just_in_time(
  times: TravelTimes,
  vehicle: Vehicle,
  tour: Trip,
  now: Int,
) -> Bool {
  tour.visits.size == 0
    or tour.departure == departure_for(times, ready_at(vehicle, tour, now), tour.visited())
}

pub spec fn is_sound(times: TravelTimes, vehicle: Vehicle, tour: Trip, now: Int) -> Bool {
  times.knows_all(tour.visited())
    and tour.keeps_limits(vehicle)
    and tour.adds_up(times)
    and leaves_just_in_time(times, vehicle, tour, now)
}

pub spec fn is_resumed(
  times: TravelTimes,
  vehicle: Vehicle,
  tour: Trip,
  now: Int,
  route: Route,
) -> Bool {
  route.is_valid(times)
    and route.vehicle == vehicle
    and route.ready == resume_time(vehicle, tour, now)
    and route.stops == tour.visited()
    and route.begun_legs <= tour.visits.size + 1
    and if tour.visits.size == 0 {
      route.begun_legs == Int(now > vehicle.shift.closes)
    } else {
      tour.is_timing_of(times, route.ready, route.stops)
        and route.ready == ready_at(vehicle, tour, now)
        and every leg in 0..tour.visits.size + 1 {
          has_begun(tour, leg, now) == (leg < route.begun_legs)
        }
    }
}

proof fn legs_start_in_order(times: TravelTimes, tour: Trip) {
  require tour.adds_up(times)
  claim every later in 0..tour.visits.size + 1 {
    every leg in 0..later + 1 { tour.leg_start(leg) <= tour.leg_start(later) }
  }

  claim tour.departure <= tour.back_at
}

proof fn can_resume(times: TravelTimes, vehicle: Vehicle, tour: Trip, now: Int) {
  require is_sound(times, vehicle, tour, now)

  spec ready = resume_time(vehicle, tour, now)
  claim can_serve(times, vehicle, ready, tour.visited())
  claim tour.visits.size == 0 or tour.is_timing_of(times, ready, tour.visited())

  legs_start_in_order(times, tour)
  prove every at in 0..tour.visits.size {
    tour.visits[at].end == done_at(times, ready, tour.visited()[..at + 1])
      and meets_windows(times, ready, tour.visited()[..at + 1])
  }
}

// `after` is `before` with more stops, and `later` is its timing.
spec fn is_continued(times: TravelTimes, before: Route, after: Route, later: Trip) -> Bool {
  after.can_replace(times, before)
    and after.extends(before)
    and later.is_timing_of(times, after.ready, after.stops)
}

pub proof fn retiming_keeps_rules(
  times: TravelTimes,
  vehicle: Vehicle,
  now: Time,
  tour: Trip,
  before: Route,
  after: Route,
  later: Trip,
) {
  require is_sound(times, vehicle, tour, now), is_resumed(times, vehicle, tour, now, before)
  require is_continued(times, before, after, later)
  claim is_sound(times, vehicle, later, now)
  claim have_same_past(later, tour, now)
  claim every stop in tour.visited() { later.visited().has(stop) }
  claim every stop: Stop {
    if has_no_gap(times, after, stop) { cannot_insert(times, vehicle, later, now, stop) }
  }

  timing_keeps_limits(times, vehicle, after.ready, after.stops, later)
  legs_start_in_order(times, later)

  if tour.visits.size > 0 and before.begun_legs > 0 {
    same_stops_have_same_times(times, after.ready, tour, later, before.begun_legs)
    prove every leg in 0..later.visits.size + 1 {
      has_begun(later, leg, now) == (leg < before.begun_legs)
    } by {
      prove later.visits.get(before.begun_legs - 1) == tour.visits.get(before.begun_legs - 1)
    }
  }
}

proof fn same_stops_have_same_times(times: TravelTimes, ready: Int, a: Trip, b: Trip, legs: Int) {
  require a.is_timing_of(times, ready, a.visited()), b.is_timing_of(times, ready, b.visited())
  require legs > 0, every leg in 0..legs { a.visited().get(leg) == b.visited().get(leg) }
  claim a.departure == b.departure
  claim every leg in 0..legs { a.visits.get(leg) == b.visits.get(leg) }
}

pub proof fn counts_agree(tours: [Trip], routes: [Route], stop: Stop) {
  require tours.size == routes.size, every at, tour in tours { tour.visited() == routes[at].stops }
  claim visit_count(tours, stop) == count_in(routes, stop)
}
