// What a user must never meet, worded apart from the rules that the package's claims use. This file
// is only here for its proofs.
import ./src/planning
import ./src/progress
import ./src/rules
import ./src/search
import ./src/trip { legs_start_in_order }
import ./tours { Load, Plan, Stop, Time, TravelTimes, Vehicle, Visit, Window, depot }

// No customer is forgotten, or visited twice, or both visited and reported as unserved.
pub proof fn each_stop_is_listed_once(day: Plan, stop: Stop) {
  require day.stops.has(stop)
  claim day.tours.sum(tour => tour.visits.count(visit => visit.stop == stop))
      + day.unserved.count_of(stop)
    == 1

  prove every tour in day.tours {
    tour.visits.count(visit => visit.stop == stop) == tour.visited().count_of(stop)
  }
}

// Nobody drives to a customer who has cancelled, or rings them to say that they can't be served.
pub fn cancelled_stop_is_gone(edit day: Plan, id: Int, now: Time) {
  claim if succeeds {
    (every stop in day.unserved { stop.id != id }) and every tour in day.tours {
      (every visit in tour.visits { visit.stop.id != id }) and every trip in tour.trips {
        every visit in trip.visits { visit.stop.id != id }
      }
    }
  }

  _ = day.cancel(id, now)
  proof tours.listed_stops_are_known(day)
}

// Nobody is turned down for offering all the time that they offered before.
pub fn wider_window_always_fits(edit day: Plan, id: Int, window: Window, now: Time) {
  require day.stops.all(stop => stop.id != id or contains(window, stop.window))
  claim never (fails :does_not_fit(_))

  proof if now >= day.now {
    tours.listed_stops_are_known(day)
    prove every vehicle, tour in day.tours {
      every number, trip in tour.trips {
        every leg, visit in trip.visits {
          if visit.stop.id == id and not progress.has_begun(tour.trips, number, leg, now) {
            progress.can_make_instead(
              day.times,
              day.fleet[vehicle],
              tour,
              now,
              number,
              rules.revised(trip.visited(), leg, Stop { ..visit.stop, window }),
            )
          }
        }
      }
    } by {
      if visit.stop.id == id and not progress.has_begun(tour.trips, number, leg, now) {
        trip_fits_wider_window(day, now, vehicle, number, leg, window)
      }
    }

    prove every stop in day.stops { day.unserved.has(stop) or tours.is_on_a_trip(day, stop) } by {
      tours.served_stop_is_on_a_trip(day, stop)
    }
  }

  _ = day.change_window(id, window, now)
}

fn contains(outer: Window, inner: Window) -> Bool {
  outer.opens <= inner.opens and inner.closes <= outer.closes
}

proof fn trip_fits_wider_window(
  day: Plan,
  now: Time,
  vehicle: Int,
  number: Int,
  leg: Int,
  window: Window,
) {
  require now >= day.now, 0 <= vehicle < day.tours.size

  spec tour = day.tours[vehicle]

  require 0 <= number < tour.trips.size, 0 <= leg < tour.trips[number].visits.size
  require not progress.has_begun(tour.trips, number, leg, now)

  spec stops = tour.trips[number].visited()
  spec wider = rules.revised(stops, leg, Stop { ..stops[leg], window })

  require contains(window, stops[leg].window)

  claim progress.can_make_instead(day.times, day.fleet[vehicle], tour, now, number, wider)

  (times, van) = (day.times, day.fleet[vehicle])
  ready = progress.ready_at(van, tour.trips, now, 2 * number + 1)
  later = tour.trip_stops()[number + 1..]
  tours.tours_are_sound(day)
  legs_start_in_order(times, tour.trips[number])
  progress.can_resume(times, van, tour.trips, number, now)
  prove rules.can_make_trips(times, van, ready, [stops] + later)
  wider_windows_are_no_worse(times, ready, stops, wider)
  rules.being_ready_earlier_is_no_worse(
    times,
    van,
    rules.back_at(times, ready, wider) + rules.reload_time(van),
    rules.back_at(times, ready, stops) + rules.reload_time(van),
    later,
  )
}

proof fn wider_windows_are_no_worse(times: TravelTimes, ready: Int, stops: [Stop], wider: [Stop]) {
  decreases stops.size
  require wider.size == stops.size,
    every at, stop in stops {
      wider[at] == Stop { ..stop, window: wider[at].window }
        and contains(wider[at].window, stop.window)
    }

  claim rules.load_of(wider) == rules.load_of(stops)
  claim rules.done_at(times, ready, wider) <= rules.done_at(times, ready, stops)
  claim rules.back_at(times, ready, wider) <= rules.back_at(times, ready, stops)
  claim if rules.meets_windows(times, ready, stops) { rules.meets_windows(times, ready, wider) }

  if stops.size > 0 {
    wider_windows_are_no_worse(times, ready, stops[..stops.size - 1], wider[..stops.size - 1])
  }
}

// Nobody is told that their stop is needed as a shortcut, unless the direct way really is slower
// than the way through it.
pub proof fn only_a_shortcut_is_needed(
  day: Plan,
  now: Time,
  vehicle: Size,
  number: Size,
  leg: Size,
) {
  require now >= day.now, vehicle < day.tours.size

  spec tour = day.tours[vehicle]

  require number < tour.trips.size, leg < tour.trips[number].visits.size
  require not progress.has_begun(tour.trips, number, leg, now)

  spec stops = tour.trips[number].visited()

  require not is_shortcut(day.times, stops[..leg], stops[leg], stops[leg + 1..])

  claim progress.can_skip(day.times, day.fleet[vehicle], tour, now, number, leg)

  (times, van) = (day.times, day.fleet[vehicle])
  ready = progress.ready_at(van, tour.trips, now, 2 * number + 1)
  later = tour.trip_stops()[number + 1..]
  rest = rules.removed(stops, leg)
  tours.tours_are_sound(day)
  legs_start_in_order(times, tour.trips[number])
  progress.can_resume(times, van, tour.trips, number, now)
  prove rules.can_make_trips(times, van, ready, [stops] + later)
  prove stops == stops[..leg] + [stops[leg]] + stops[leg + 1..]
  direct_way_is_no_worse(times, ready, stops[..leg], stops[leg], stops[leg + 1..])
  rules.being_ready_earlier_is_no_worse(
    times,
    van,
    rules.back_at(times, ready, rest) + rules.reload_time(van),
    rules.back_at(times, ready, stops) + rules.reload_time(van),
    later,
  )
}

spec fn is_shortcut(times: TravelTimes, front: [Stop], stop: Stop, back: [Stop]) -> Bool {
  from = front.last()?.place else depot
  to = back.first()?.place else depot
  times.time(from, stop.place) + stop.service + times.time(stop.place, to) < times.time(from, to)
}

proof fn direct_way_is_no_worse(
  times: TravelTimes,
  ready: Int,
  front: [Stop],
  stop: Stop,
  back: [Stop],
) {
  decreases back.size
  require not is_shortcut(times, front, stop, back)

  spec direct = front + back
  spec detour = front + [stop] + back

  claim rules.done_at(times, ready, direct) <= rules.done_at(times, ready, detour)
  claim rules.back_at(times, ready, direct) <= rules.back_at(times, ready, detour)
  claim if rules.meets_windows(times, ready, detour) { rules.meets_windows(times, ready, direct) }

  if back.size > 1 {
    direct_way_is_no_worse(times, ready, front, stop, back[..back.size - 1])
  }
}

// A dispatcher's total is the time on the road: all that the trips last, less the time that
// they spend at stops.
pub proof fn total_travel_is_time_on_the_road(day: Plan) {
  claim day.total_travel() == day.tours.sum(tour => {
    tour.trips.sum(trip => trip.back_at - trip.departure - time_at_stops(trip.visits))
  })

  prove every tour in day.tours {
    every trip in tour.trips {
      trip.travel == trip.back_at - trip.departure - time_at_stops(trip.visits)
    }
  } by {
    prove every count in 0..trip.visits.size + 1 {
      rules.outward_travel(day.times, trip.visited()[..count])
        == trip.leg_start(count) - trip.departure - time_at_stops(trip.visits[..count])
    }
  }
}

spec fn time_at_stops(visits: [Visit]) -> Int { visits.sum(visit => visit.end - visit.arrival) }

// No driver is on two trips at once, or is sent out again with too little time to reload.
pub proof fn trips_never_overlap(day: Plan, vehicle: Size, earlier: Size, later: Size) {
  decreases later
  require vehicle < day.tours.size, earlier < later < day.tours[vehicle].trips.size

  spec trips = day.tours[vehicle].trips

  claim day.fleet[vehicle].reload is some(reload)
    and trips[earlier].back_at + reload <= trips[later].departure

  if earlier < later - 1 { trips_never_overlap(day, vehicle, earlier, later - 1) }
  legs_start_in_order(day.times, trips[later - 1])
}

// Nobody is worse off for saying that their vehicles can reload.
pub proof fn reloading_never_worsens_a_plan(
  times: TravelTimes,
  stops: [Stop],
  fleet: [Vehicle],
  plain: [Vehicle],
) {
  require plain == fleet.map(vehicle => Vehicle { ..vehicle, reload: none })
  claim if tours.plan(times, stops, fleet) returns day
      and tours.plan(times, stops, plain) returns other {
    day.unserved.size < other.unserved.size
      or (day.unserved.size == other.unserved.size and day.total_travel() <= other.total_travel())
  }

  prove plain == search.without_reloads(fleet)

  if tours.plan(times, stops, fleet) returns _ and tours.plan(times, stops, plain) returns _ {
    planning.reloading_is_no_worse(times, stops, fleet)
  }
}

// Nobody serves fewer customers for adding vehicles that are smaller than all of theirs, wherever
// those go in the list, if their own have no capacities but `a`, `b` and `c`.
pub proof fn smaller_vehicles_cost_no_stops(
  times: TravelTimes,
  stops: [Stop],
  fleet: [Vehicle],
  mine: [Vehicle],
  a: Load,
  b: Load,
  c: Load,
) {
  spec least = min(a, min(b, c))

  require mine.size > 0, mine == fleet.filter(vehicle => vehicle.capacity >= least)
  require every vehicle in mine {
    vehicle.capacity == a or vehicle.capacity == b or vehicle.capacity == c
  }

  claim if tours.plan(times, stops, fleet) returns day
      and tours.plan(times, stops, mine) returns other {
    day.unserved.size <= other.unserved.size
  }

  prove mine == planning.at_least(fleet, least)
  if tours.plan(times, stops, fleet) returns _ and tours.plan(times, stops, mine) returns _ {
    planning.smaller_vehicles_are_no_worse(times, stops, fleet, least, a, b, c)
  }
}

// Before the day begins, a dispatcher can't fit an unserved stop into a tour by hand, whatever
// times they pick for its services.
pub proof fn no_timetable_fits_an_unserved_stop(
  day: Plan,
  stop: Stop,
  vehicle: Size,
  slot: Size,
  at: Size,
  starts: [[Int]],
) {
  require day.now == 0, day.unserved.has(stop), vehicle < day.tours.size

  spec trips = day.tours[vehicle].trip_stops()

  require slot <= 2 * trips.size, at <= rules.stops_in(trips, slot).size

  claim not is_workable_day(
    day.times,
    day.fleet[vehicle],
    day.fleet[vehicle].shift.opens,
    rules.with_stop(trips, slot, at, stop),
    starts,
  )

  van = day.fleet[vehicle]
  tours.tours_are_sound(day)
  progress.whole_day_is_ahead(day.times, van, day.tours[vehicle], slot, at, stop)
  earliest_trips_are_best(
    day.times,
    van,
    van.shift.opens,
    rules.with_stop(trips, slot, at, stop),
    starts,
  )
}

// Whether a vehicle can keep the times given for each trip, and reload between them.
spec fn is_workable_day(
  times: TravelTimes,
  vehicle: Vehicle,
  ready: Int,
  trips: [[Stop]],
  starts: [[Int]],
) -> Bool {
  if trips.size == 0 or starts.size != trips.size { return false }
  if not is_workable(times, vehicle, ready, trips[0], starts[0]) { return false }
  if trips.size == 1 { return true }
  reload = vehicle.reload else return false
  is_workable_day(
    times,
    vehicle,
    return_of(times, trips[0], starts[0]) + reload,
    trips[1..],
    starts[1..],
  )
}

spec fn return_of(times: TravelTimes, stops: [Stop], starts: [Int]) -> Int {
  require 0 < stops.size <= starts.size

  last = stops.size - 1
  starts[last] + stops[last].service + times.time(stops[last].place, depot)
}

// Whether a vehicle can start each service at the time given for it.
spec fn is_workable(
  times: TravelTimes,
  vehicle: Vehicle,
  ready: Int,
  stops: [Stop],
  starts: [Int],
) -> Bool {
  if stops.size == 0 or starts.size != stops.size { return false }
  last = stops.size - 1
  stops.sum(stop => stop.load) <= vehicle.capacity
    and ready + times.time(depot, stops[0].place) <= starts[0]
    and return_of(times, stops, starts) <= vehicle.shift.closes
    and (every at, stop in stops { stop.window.opens <= starts[at] <= stop.window.closes })
    and every at in 0..last {
      starts[at] + stops[at].service + times.time(stops[at].place, stops[at + 1].place)
        <= starts[at + 1]
    }
}

proof fn earliest_trips_are_best(
  times: TravelTimes,
  vehicle: Vehicle,
  ready: Int,
  trips: [[Stop]],
  starts: [[Int]],
) {
  decreases trips.size
  claim if is_workable_day(times, vehicle, ready, trips, starts) {
    rules.can_make_trips(times, vehicle, ready, trips)
  }

  if is_workable_day(times, vehicle, ready, trips, starts) {
    earliest_starts_are_best(times, vehicle, ready, trips[0], starts[0])
    reload = rules.reload_time(vehicle)
    next_ready = return_of(times, trips[0], starts[0]) + reload
    earliest_trips_are_best(times, vehicle, next_ready, trips[1..], starts[1..])
    rules.being_ready_earlier_is_no_worse(
      times,
      vehicle,
      rules.back_at(times, ready, trips[0]) + reload,
      next_ready,
      trips[1..],
    )
  }
}

proof fn earliest_starts_are_best(
  times: TravelTimes,
  vehicle: Vehicle,
  ready: Int,
  stops: [Stop],
  starts: [Int],
) {
  claim if is_workable(times, vehicle, ready, stops, starts) {
    rules.can_serve(times, vehicle, ready, stops)
      and rules.back_at(times, ready, stops) <= return_of(times, stops, starts)
  }

  if is_workable(times, vehicle, ready, stops, starts) {
    prove every at in 0..stops.size {
      rules.done_at(times, ready, stops[..at + 1]) <= starts[at] + stops[at].service
        and rules.meets_windows(times, ready, stops[..at + 1])
    }
  }
}
