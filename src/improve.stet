// Makes moves until none shortens the routes.
import ./moves { have_traded }
import ./problem { Stop, TravelTimes }
import ./route { Route, are_valid, can_replace_all, count_in }

// A move depends only on the routes that it changes, so two routes need another look only if one of
// them is stale, which means that it has changed since the last look.
pub fn improve(times: TravelTimes, edit routes: List<Route>, take is_stale: List<Bool>) {
  proved require are_valid(times, routes) and is_stale.size == routes.size
  claim are_no_worse(times, routes, old routes)

  var travel = total_travel(routes)
  loop {
    decreases travel

    is_stale = make_pass(times, edit routes, is_stale)
    travel_left = total_travel(routes)
    if travel_left >= travel { return }
    travel = travel_left
  }
}

pub fn total_travel(routes: [Route]) -> i128 {
  claim result >= 0
  claim result == travel_of(routes)

  var total: i128 = 0
  for route in routes { total += route.travel }
  total
}

// Returns which routes it changed.
fn make_pass(times: TravelTimes, edit routes: List<Route>, is_stale: [Bool]) -> List<Bool> {
  proved require are_valid(times, routes) and is_stale.size == routes.size
  claim are_no_worse(times, routes, old routes) and result.size == routes.size
  claim result.has(true) == (travel_of(routes) < travel_of(old routes))

  var has_changed = List.filled(routes.size, false)
  for a in 0..routes.size {
    invariant are_no_worse(times, routes, old routes)

    if is_stale[a] and reorder(times, edit routes[a]) { has_changed[a] = true }
    for b in a + 1..routes.size {
      if not (is_stale[a] or is_stale[b]) { continue }
      if routes.edit_two(a, b, (edit first, edit second) => trade(times, edit first, edit second)) {
        has_changed[a] = true
        has_changed[b] = true
      }
    }
  }

  has_changed
}

// Tries moving each stop within its route, and returns whether any moved.
fn reorder(times: TravelTimes, edit route: Route) -> Bool {
  proved require route.is_valid(times)
  claim route.can_replace(times, old route) and route.travel <= old route.travel
  claim result == (route.travel < old route.travel)
  claim every stop: Stop {
    route.stops.count_of(stop) == (old route).stops.count_of(stop)
  }

  var has_changed = false
  for at in 0..route.stops.size {
    if moves.move_later(times, edit route, at) or moves.move_earlier(times, edit route, at) {
      has_changed = true
    }
  }

  has_changed
}

// Tries each move between two routes, and returns whether it made any.
fn trade(times: TravelTimes, edit a: Route, edit b: Route) -> Bool {
  proved require a.is_valid(times) and b.is_valid(times)
  claim have_traded(times, a, b, old a, old b)
    and a.travel + b.travel <= old a.travel + old b.travel
  claim result == (a.travel + b.travel < old a.travel + old b.travel)

  travel_before = a.travel + b.travel
  for at in 0..a.stops.size + b.stops.size + 1 {
    invariant have_traded(times, a, b, old a, old b) and a.travel + b.travel <= travel_before

    // The routes' sizes change as stops move between them.
    if at > max(a.stops.size, b.stops.size) { break }
    if at < a.stops.size { _ = moves.move_stop(times, edit a, at, edit b) }
    if at < b.stops.size { _ = moves.move_stop(times, edit b, at, edit a) }
    if at < a.stops.size { _ = moves.swap_stops(times, edit a, at, edit b) }
    if at <= a.stops.size { _ = moves.swap_tails(times, edit a, at, edit b) }
  }

  a.travel + b.travel < travel_before
}

// The routes are valid, serve the same stops, and have no more travel in all.
pub spec fn are_no_worse(times: TravelTimes, routes: [Route], earlier: [Route]) -> Bool {
  can_replace_all(times, routes, earlier)
    and travel_of(routes) <= travel_of(earlier)
    and every stop: Stop { count_in(routes, stop) == count_in(earlier, stop) }
}

pub spec fn travel_of(routes: [Route]) -> Int { routes.sum(route => route.travel) }
