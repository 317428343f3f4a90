// Puts stops into routes where they add the least travel.
import ./problem { Stop, TravelTimes, max_amount }
import ./route { Route, are_valid, can_replace_all, count_in }
import ./rules { apart_from, can_serve, inserted, round_trip_travel }

// Somewhere a stop fits in a route: it would become stop number `at`.
pub data Gap { at: Size, extra_travel: Int }

pub fn cheapest_gap(times: TravelTimes, route: Route, stop: Stop) -> Gap? {
  proved require route.is_valid(times) and times.knows(stop.place)
  claim if result is some(gap) {
    gap.fits(times, route, stop) and costs_at_least(times, route, stop, gap.extra_travel)
  } else {
    has_no_gap(times, route, stop)
  }

  claim if result is some(gap) { -max_amount <= gap.extra_travel <= max_amount }

  if not route.has_room_for(stop) { return none }
  var best: Gap? = none
  for at in route.begun_legs..route.stops.size + 1 {
    travel = route.travel_with_stop(times, at, at, stop) else continue
    extra_travel = travel - route.travel
    if best is some(gap) and gap.extra_travel <= extra_travel { continue }
    best = Gap { at, extra_travel }
  }

  best
}

pub data Choice { vehicle: Size, gap: Gap }

// Which routes may take a stop: all of them, those that have stops already, or all but one.
pub type Takers = all_routes | in_use | other_than(Size)

pub fn Takers.include(self, vehicle: Size, route: Route) -> Bool {
  match self {
    :all_routes => true
    :in_use => not route.stops.is_empty()
    :other_than(excluded) => vehicle != excluded
  }
}

// A tie goes to the earlier vehicle, and then to the earlier position.
pub fn cheapest_choice(
  times: TravelTimes,
  routes: [Route],
  stop: Stop,
  takers: Takers = :all_routes,
) -> Choice? {
  proved require are_valid(times, routes) and times.knows(stop.place)
  claim if result is some(choice) {
    choice.vehicle < routes.size
      and takers.include(choice.vehicle, routes[choice.vehicle])
      and choice.gap.fits(times, routes[choice.vehicle], stop)
      and every vehicle, route in routes {
        if takers.include(vehicle, route) {
          costs_at_least(times, route, stop, choice.gap.extra_travel)
        }
      }
  } else {
    every vehicle, route in routes {
      if takers.include(vehicle, route) { has_no_gap(times, route, stop) }
    }
  }

  var best: Choice? = none
  for vehicle, route in routes {
    if not takers.include(vehicle, route) { continue }
    gap = cheapest_gap(times, route, stop) else continue
    if best is some(choice) and choice.gap.extra_travel <= gap.extra_travel { continue }
    best = Choice { vehicle, gap }
  }

  best
}

// Returns the vehicle that takes the stop, or none if it fits nowhere.
pub fn insert_one(times: TravelTimes, edit routes: List<Route>, stop: Stop) -> Size? {
  proved require are_valid(times, routes) and times.knows(stop.place)
  claim have_grown(times, routes, old routes)
  claim if result is none { routes == old routes and fits_nowhere(times, routes, stop) }
  claim if result is some(vehicle) {
    vehicle < routes.size
      and routes[vehicle].stops.count_of(stop) > 0
      and is_cheapest(times, old routes, stop, vehicle, routes[vehicle].stops)
  }

  claim every others: List<Stop> {
    if others.has(stop) { differ_only_in(others, routes, old routes) }
  }

  claim if result is not none {
    every other: Stop {
      count_in(routes, other) == count_in(old routes, other) + Int(other == stop)
    }
  }

  Choice { vehicle, gap } = try cheapest_choice(times, routes, stop)
  routes[vehicle].insert(times, gap.at, stop)
  vehicle
}

// Inserts the cheapest stops first, and returns those that fit nowhere. A stop that didn't fit is
// tried again after the others, since the way through one of them may be quicker.
pub fn insert_all(times: TravelTimes, edit routes: List<Route>, stops: [Stop]) -> List<Stop> {
  proved require are_valid(times, routes) and times.knows_all(stops)
  claim times.knows_all(result)
  claim have_grown(times, routes, old routes) and differ_only_in(stops, routes, old routes)
  claim every stop in result { fits_nowhere(times, routes, stop) }
  claim result.size < stops.size or (result.size == stops.size and routes == old routes)
  claim if every stop in stops { fits_nowhere(times, old routes, stop) } { routes == old routes }
  claim every stop: Stop {
    count_in(routes, stop) + result.count_of(stop)
      == count_in(old routes, stop) + stops.count_of(stop)
  }

  var waiting = copy stops
  loop {
    decreases waiting.size
    invariant waiting.size < stops.size or (waiting.size == stops.size and routes == old routes)

    invariant every stop in waiting { stops.has(stop) }
    invariant every stop: Stop {
      count_in(routes, stop) + waiting.count_of(stop)
        == count_in(old routes, stop) + stops.count_of(stop)
    }

    waiting_before = waiting.size
    candidates = take_candidates(times, routes, edit waiting)
    spec round = routes
    spec left = waiting
    for at, candidate in candidates {
      // The first candidate always fits, so fewer are waiting after each round.
      invariant if at == 0 {
        routes == round and waiting == left
      } else {
        waiting.size < left.size + at
      }

      invariant every stop: Stop {
        count_in(routes, stop) + waiting.count_of(stop) + candidates[at..].count_of(stop)
          == count_in(old routes, stop) + stops.count_of(stop)
      }

      prove stops.has(candidate)
      if insert_one(times, edit routes, candidate) is none { waiting.push(candidate) }
    }

    if waiting.size >= waiting_before { return waiting }
  }
}

// Removes the stops that would each fit by themselves, and returns them, cheapest first.
fn take_candidates(times: TravelTimes, routes: [Route], edit waiting: List<Stop>) -> List<Stop> {
  proved require are_valid(times, routes) and times.knows_all(waiting)
  claim every stop in waiting { fits_nowhere(times, routes, stop) }
  claim waiting.size + result.size == old waiting.size
  claim every stop in result { not fits_nowhere(times, routes, stop) }
  claim every stop: Stop {
    waiting.count_of(stop) + result.count_of(stop) == (old waiting).count_of(stop)
  }

  var priced = List<(Int, Stop)>(), left = List<Stop>()
  for at, stop in waiting {
    invariant every pair in priced { not fits_nowhere(times, routes, pair.1) }
    invariant every each: Stop {
      left.count_of(each) + priced.count(pair => pair.1 == each) == waiting[..at].count_of(each)
    }

    match cheapest_choice(times, routes, stop) {
      some(choice) => priced.push((choice.gap.extra_travel, stop))
      none => left.push(stop)
    }
  }

  waiting = left
  priced.sort_by(((extra_travel, _)) => extra_travel)
  priced.map(((_, stop)) => stop)
}

pub spec fn fits_at(times: TravelTimes, route: Route, at: Int, stop: Stop) -> Bool {
  route.begun_legs <= at <= route.stops.size
    and can_serve(times, route.vehicle, route.ready, inserted(route.stops, at, stop))
}

pub spec fn Gap.fits(self, times: TravelTimes, route: Route, stop: Stop) -> Bool {
  fits_at(times, route, @at, stop) and @extra_travel == extra_travel_at(times, route, @at, stop)
}

spec fn extra_travel_at(times: TravelTimes, route: Route, at: Int, stop: Stop) -> Int {
  require 0 <= at <= route.stops.size

  round_trip_travel(times, inserted(route.stops, at, stop)) - route.travel
}

// Wherever the stop fits in the route, it adds this much travel or more.
pub spec fn costs_at_least(times: TravelTimes, route: Route, stop: Stop, amount: Int) -> Bool {
  every at in 0..route.stops.size + 1 {
    if fits_at(times, route, at, stop) { extra_travel_at(times, route, at, stop) >= amount }
  }
}

// `longer` is this vehicle's stops with `stop` put where it fits, and no gap in any route is
// cheaper.
pub spec fn is_cheapest(
  times: TravelTimes,
  routes: [Route],
  stop: Stop,
  vehicle: Int,
  longer: [Stop],
) -> Bool {
  chosen = routes.get(vehicle) else return false
  extra_travel = round_trip_travel(times, longer) - chosen.travel
  (any at in 0..chosen.stops.size + 1 {
    fits_at(times, chosen, at, stop) and longer == inserted(chosen.stops, at, stop)
  }) and every route in routes { costs_at_least(times, route, stop, extra_travel) }
}

pub spec fn has_no_gap(times: TravelTimes, route: Route, stop: Stop) -> Bool {
  every at in 0..route.stops.size + 1 { not fits_at(times, route, at, stop) }
}

pub spec fn fits_nowhere(times: TravelTimes, routes: [Route], stop: Stop) -> Bool {
  every route in routes { has_no_gap(times, route, stop) }
}

pub spec fn have_grown(times: TravelTimes, routes: [Route], earlier: [Route]) -> Bool {
  can_replace_all(times, routes, earlier)
    and every at, route in routes { route.extends(earlier[at]) }
}

// Apart from `stops`, each route has the stops that it had, in the same order.
pub spec fn differ_only_in(stops: [Stop], routes: [Route], earlier: [Route]) -> Bool {
  routes.size == earlier.size and every at, route in routes {
    apart_from(route.stops, stops) == apart_from(earlier[at].stops, stops)
  }
}
