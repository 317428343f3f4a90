// What a user must never meet, worded apart from the rules that the package's claims use. This file
// is only here for its proofs.
import ./src/rules
import ./tours { Plan, Stop, TravelTimes, Vehicle, Visit, depot }

// No customer is forgotten, or visited twice, or both visited and reported as unserved.
pub proof fn each_stop_is_listed_once(day: Plan, stop: Stop) {
  require day.stops.has(stop)
  claim day.tours.sum(tour => tour.visits.count(visit => visit.stop == stop))
      + day.unserved.count_of(stop)
    == 1

  prove every tour in day.tours {
    tour.visits.count(visit => visit.stop == stop) == tour.visited().count_of(stop)
  }
}

// A dispatcher's total is the time on the road: all that the vehicles are out, less the time that
// they spend at stops.
pub proof fn total_travel_is_time_on_the_road(day: Plan) {
  claim day.total_travel() == day.tours.sum(tour => {
    tour.trips.sum(trip => trip.back_at - trip.departure - time_at_stops(trip.visits))
  })
}

spec fn time_at_stops(visits: [Visit]) -> Int { visits.sum(visit => visit.end - visit.arrival) }

// Before the day begins, a dispatcher can't fit an unserved stop into a tour by hand, whatever
// times they pick for its services.
pub proof fn no_timetable_fits_an_unserved_stop(
  day: Plan,
  stop: Stop,
  vehicle: Size,
  slot: Size,
  at: Size,
  starts: [[Int]],
) {
  require day.now == 0, day.unserved.has(stop), vehicle < day.tours.size

  spec trips = day.tours[vehicle].trip_stops()

  require slot <= 2 * trips.size, at <= rules.stops_in(trips, slot).size

  claim not is_workable_day(
    day.times,
    day.fleet[vehicle],
    day.fleet[vehicle].shift.opens,
    rules.with_stop(trips, slot, at, stop),
    starts,
  )
}

// Whether a vehicle can keep the times given for each trip, and reload between them.
spec fn is_workable_day(
  times: TravelTimes,
  vehicle: Vehicle,
  ready: Int,
  trips: [[Stop]],
  starts: [[Int]],
) -> Bool {
  if trips.size == 0 or starts.size != trips.size { return false }
  if not is_workable(times, vehicle, ready, trips[0], starts[0]) { return false }
  if trips.size == 1 { return true }
  reload = vehicle.reload else return false
  last = trips[0][trips[0].size - 1]
  back_at = starts[0][trips[0].size - 1] + last.service + times.time(last.place, depot)
  is_workable_day(times, vehicle, back_at + reload, trips[1..], starts[1..])
}

// Whether a vehicle can start each service at the time given for it.
spec fn is_workable(
  times: TravelTimes,
  vehicle: Vehicle,
  ready: Int,
  stops: [Stop],
  starts: [Int],
) -> Bool {
  if stops.size == 0 or starts.size != stops.size { return false }
  last = stops.size - 1
  stops.sum(stop => stop.load) <= vehicle.capacity
    and ready + times.time(depot, stops[0].place) <= starts[0]
    and starts[last] + stops[last].service + times.time(stops[last].place, depot)
      <= vehicle.shift.closes
    and (every at, stop in stops { stop.window.opens <= starts[at] <= stop.window.closes })
    and every at in 0..last {
      starts[at] + stops[at].service + times.time(stops[at].place, stops[at + 1].place)
        <= starts[at + 1]
    }
}

proof fn earliest_starts_are_best(
  times: TravelTimes,
  vehicle: Vehicle,
  ready: Int,
  stops: [Stop],
  starts: [Int],
) {
  claim if is_workable(times, vehicle, ready, stops, starts) {
    rules.can_serve(times, vehicle, ready, stops)
  }

  if is_workable(times, vehicle, ready, stops, starts) {
    prove every at in 0..stops.size {
      rules.done_at(times, ready, stops[..at + 1]) <= starts[at] + stops[at].service
        and rules.meets_windows(times, ready, stops[..at + 1])
    }
  }
}
