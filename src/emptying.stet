// Shares out all of a route's stops among the others. The drive from the depot and back is only
// saved when the last stop leaves, so this can help where no single move does.
import ./improve { are_no_worse, total_travel, travel_of }
import ./insertion { Choice, cheapest_choice }
import ./problem { Stop, TravelTimes }
import ./route { Route, are_valid, can_replace_all, count_in }

// Tries each route once, in the fleet's order.
pub fn empty_routes(times: TravelTimes, edit routes: List<Route>) {
  proved require are_valid(times, routes)
  claim are_no_worse(times, routes, old routes)
  claim travel_of(routes) < travel_of(old routes) or routes == old routes

  for vehicle in 0..routes.size {
    if not routes[vehicle].stops.is_empty() { empty_route(times, edit routes, vehicle) }
  }
}

// Changes nothing unless each stop fits somewhere, and the total travel falls.
fn empty_route(times: TravelTimes, edit routes: List<Route>, vehicle: Size) {
  proved require are_valid(times, routes) and vehicle < routes.size
  claim are_no_worse(times, routes, old routes)
  claim travel_of(routes) < travel_of(old routes) or routes == old routes

  // Most tries fail, and undoing one is cheaper than trying it on a copy of a large fleet.
  var originals = Map<Size, Route>()
  travel_before = total_travel(routes)
  if share_out(times, edit routes, vehicle, edit originals)
      and total_travel(routes) < travel_before {
    return
  }

  for at, original in originals { routes[at] = original }
}

// Returns whether all the stops fitted. `originals` gets each route as it was before it changed.
fn share_out(
  times: TravelTimes,
  edit routes: List<Route>,
  vehicle: Size,
  edit originals: Map<Size, Route>,
) -> Bool {
  proved require are_valid(times, routes) and vehicle < routes.size and originals.is_empty()
  claim can_replace_all(times, routes, old routes) and can_undo(routes, originals, old routes)
  claim if result {
    every stop: Stop { count_in(routes, stop) == count_in(old routes, stop) }
  }

  stops = routes[vehicle].stops
  originals[vehicle] = routes[vehicle]
  routes[vehicle].set_stops(times, [])
  for at, stop in stops {
    invariant can_replace_all(times, routes, old routes) and can_undo(routes, originals, old routes)
    invariant every each: Stop {
      count_in(routes, each) + stops[at..].count_of(each) == count_in(old routes, each)
    }

    Choice { vehicle: taker, gap } = cheapest_choice(times, routes, stop, :in_use) else return false
    if not originals.has(taker) { originals[taker] = routes[taker] }
    routes[taker].insert(times, gap.at, stop)
  }

  true
}

spec fn can_undo(routes: [Route], originals: Map<Size, Route>, earlier: [Route]) -> Bool {
  (every at, original in originals { earlier.get(at) == original })
    and every at, route in routes { originals.has(at) or earlier.get(at) == route }
}
