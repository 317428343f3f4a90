// What a user must never meet, worded apart from the rules that the package's claims use. This file
// is only here for its proofs.
import ./src/progress
import ./src/rules
import ./tours { Plan, Stop, TravelTimes, Vehicle, Visit, depot }

// No customer is forgotten, or visited twice, or both visited and reported as unserved.
pub proof fn each_stop_is_listed_once(day: Plan, stop: Stop) {
  require day.stops.has(stop)
  claim day.tours.sum(tour => tour.visits.count(visit => visit.stop == stop))
      + day.unserved.count_of(stop)
    == 1

  prove every tour in day.tours {
    tour.visits.count(visit => visit.stop == stop) == tour.visited().count_of(stop)
  }
}

// A dispatcher's total is the time on the road: all that the vehicles are out, less the time that
// they spend at stops.
pub proof fn total_travel_is_time_on_the_road(day: Plan) {
  claim day.total_travel()
    == day.tours.sum(tour => tour.back_at - tour.departure - time_at_stops(tour.visits))

  prove every tour in day.tours {
    tour.travel == tour.back_at - tour.departure - time_at_stops(tour.visits)
  } by {
    prove every count in 0..tour.visits.size + 1 {
      rules.outward_travel(day.times, tour.visited()[..count])
        == tour.leg_start(count) - tour.departure - time_at_stops(tour.visits[..count])
    }
  }
}

spec fn time_at_stops(visits: [Visit]) -> Int { visits.sum(visit => visit.end - visit.arrival) }

// Before the day begins, a dispatcher can't fit an unserved stop into a tour by hand, whatever
// times they pick for its services.
pub proof fn no_timetable_fits_an_unserved_stop(
  day: Plan,
  stop: Stop,
  vehicle: Size,
  at: Size,
  starts: [Int],
) {
  require day.now == 0, day.unserved.has(stop)
  require vehicle < day.tours.size, at <= day.tours[vehicle].visits.size

  spec stops = day.tours[vehicle].visited()
  spec longer = stops[..at] + [stop] + stops[at..]

  claim not is_workable(day.times, day.fleet[vehicle], longer, starts)

  prove progress.cannot_insert(day.times, day.fleet[vehicle], day.tours[vehicle], 0, stop)
  earliest_starts_are_best(day.times, day.fleet[vehicle], longer, starts)
}

// Whether a vehicle can start each service at the time given for it.
spec fn is_workable(times: TravelTimes, vehicle: Vehicle, stops: [Stop], starts: [Int]) -> Bool {
  if stops.size == 0 or starts.size != stops.size { return false }
  last = stops.size - 1
  stops.sum(stop => stop.load) <= vehicle.capacity
    and vehicle.shift.opens + times.time(depot, stops[0].place) <= starts[0]
    and starts[last] + stops[last].service + times.time(stops[last].place, depot)
      <= vehicle.shift.closes
    and (every at, stop in stops { stop.window.opens <= starts[at] <= stop.window.closes })
    and every at in 0..last {
      starts[at] + stops[at].service + times.time(stops[at].place, stops[at + 1].place)
        <= starts[at + 1]
    }
}

proof fn earliest_starts_are_best(
  times: TravelTimes,
  vehicle: Vehicle,
  stops: [Stop],
  starts: [Int],
) {
  claim if is_workable(times, vehicle, stops, starts) {
    rules.can_serve(times, vehicle, vehicle.shift.opens, stops)
  }

  if is_workable(times, vehicle, stops, starts) {
    prove every at in 0..stops.size {
      rules.done_at(times, vehicle.shift.opens, stops[..at + 1]) <= starts[at] + stops[at].service
        and rules.meets_windows(times, vehicle.shift.opens, stops[..at + 1])
    }
  }
}
