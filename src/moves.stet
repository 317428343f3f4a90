// The changes that can shorten routes. Each looks for one that helps at a given position, makes it,
// and returns whether it found one. They're only for routes that haven't begun, and two routes have
// to be of different vehicles. own_trips.stet has the moves between one vehicle's trips.
import ./insertion
import ./problem { Stop, TravelTimes, max_amount }
import ./route { Route }
import ./summary { joined_travel }

// Moves a stop to the gap in another route where it adds the least travel.
pub fn move_to_best_gap(times: TravelTimes, edit from: Route, at: Size, edit to: Route) -> Bool {
  proved require from.is_valid(times) and to.is_valid(times) and at < from.stops.size
  claim if result {
    are_shorter(times, from, to, old from, old to)
  } else {
    from == old from and to == old to
  }

  stop = from.stops[at]
  gap = insertion.cheapest_gap(times, to, stop) else return false

  // Even leaving a stop out can break a limit, if the way through it was a shortcut.
  travel = from.travel_with_tail(times, at, from, at + 1) else return false
  if travel + gap.extra_travel >= from.travel { return false }

  from.set_stops(times, from.stops[..at] + from.stops[at + 1..])
  to.insert(times, gap.at, stop)
  true
}

// Has a stop change places with one in another route.
pub fn swap_stops(times: TravelTimes, edit a: Route, at: Size, edit b: Route) -> Bool {
  proved require a.is_valid(times) and b.is_valid(times) and at < a.stops.size
  claim if result { are_shorter(times, a, b, old a, old b) } else { a == old a and b == old b }

  stop = a.stops[at]
  for b_at in 0..b.stops.size {
    (a_stops, b_stops) = stop_swap(times, a, at, stop, b, b_at) else continue
    a.set_stops(times, a_stops)
    b.set_stops(times, b_stops)
    return true
  }

  false
}

// Swaps a.stops[cut..] with a tail of another route. Either tail may be empty, or a whole route.
pub fn swap_tails(times: TravelTimes, edit a: Route, cut: Size, edit b: Route) -> Bool {
  proved require a.is_valid(times) and b.is_valid(times) and cut <= a.stops.size
  claim if result { are_shorter(times, a, b, old a, old b) } else { a == old a and b == old b }

  for b_cut in 0..b.stops.size + 1 {
    (a_stops, b_stops) = tail_swap(times, a, cut, b, b_cut) else continue
    a.set_stops(times, a_stops)
    b.set_stops(times, b_stops)
    return true
  }

  false
}

// The two routes' stops once a.stops[at] and b.stops[b_at] have changed places, or none if that
// breaks a limit or saves no travel.
// `stop` is a.stops[at], which is quicker to read once, outside the caller's loop.
pub inline fn stop_swap(
  times: TravelTimes,
  a: Route,
  at: Size,
  stop: Stop,
  b: Route,
  b_at: Size,
) -> (List<Stop>, List<Stop>)? {
  proved require a.is_valid(times) and b.is_valid(times)
  proved require at < a.stops.size and stop == a.stops[at] and b_at < b.stops.size

  other = b.stops[b_at]
  a_travel = try a.travel_with_stop(times, at, at + 1, other)
  b_travel = try b.travel_with_stop(times, b_at, b_at + 1, stop)
  if a_travel + b_travel >= a.travel + b.travel { return none }
  (a.stops[..at] + [other] + a.stops[at + 1..], b.stops[..b_at] + [stop] + b.stops[b_at + 1..])
}

// The same for the tails a.stops[cut..] and b.stops[b_cut..].
pub inline fn tail_swap(
  times: TravelTimes,
  a: Route,
  cut: Size,
  b: Route,
  b_cut: Size,
) -> (List<Stop>, List<Stop>)? {
  proved require a.is_valid(times) and b.is_valid(times)
  proved require cut <= a.stops.size and b_cut <= b.stops.size

  a_travel = try a.travel_with_tail(times, cut, b, b_cut)
  b_travel = try b.travel_with_tail(times, b_cut, a, cut)
  if a_travel + b_travel >= a.travel + b.travel { return none }
  (a.stops[..cut] + b.stops[b_cut..], b.stops[..b_cut] + a.stops[cut..])
}

// Moves a stop further on in its own route.
pub fn move_later(times: TravelTimes, edit route: Route, at: Size) -> Bool {
  proved require route.is_valid(times) and at < route.stops.size
  claim if result { is_shorter(times, route, old route) } else { route == old route }

  stop = route.stops[at]
  var head = route.heads[at]
  for passed in at + 1..route.stops.size {
    invariant head.is_exact(times, route.ready)
    invariant head.stops == route.stops[..at] + route.stops[at + 1..passed]

    // The head is still on time, so its last service began by `max_amount`.
    invariant head.is_within(times, 2 * max_amount)

    head = head.followed_by(times, route.stops[passed])
    if not head.is_on_time { break }
    prove head.load <= max_amount
    travel = joined_travel(
      times,
      route.vehicle,
      head.followed_by(times, stop),
      route.tails[passed + 1],
    ) else continue
    if travel >= route.travel { continue }

    stops = route.stops
    route.set_stops(times, stops[..at] + stops[at + 1..passed + 1] + [stop] + stops[passed + 1..])
    return true
  }

  false
}

// Moves a stop toward the start of its own route.
pub fn move_earlier(times: TravelTimes, edit route: Route, at: Size) -> Bool {
  proved require route.is_valid(times) and at < route.stops.size
  claim if result { is_shorter(times, route, old route) } else { route == old route }

  stop = route.stops[at]
  var tail = route.tails[at + 1]
  for passed in reverse 0..at {
    // The tail has the stops that were passed, and those after the one that moves.
    invariant tail.stops == route.stops[passed..at] + route.stops[at + 1..]

    // The tail is two pieces of a route that fits in a shift, so its sums stay small.
    invariant tail.is_within(times, 4 * max_amount)

    tail = tail.preceded_by(times, route.stops[passed])
    proof summary.tail_with_gap_is_within(
      times, route.vehicle, route.ready, route.stops, passed, at, tail,
    )
    travel = joined_travel(times, route.vehicle, route.heads[passed].followed_by(times, stop), tail)
      else continue
    if travel >= route.travel { continue }

    stops = route.stops
    route.set_stops(times, stops[..passed] + [stop] + (stops[passed..at] + stops[at + 1..]))
    return true
  }

  false
}

// The route has the stops that it had, and less travel.
spec fn is_shorter(times: TravelTimes, route: Route, earlier: Route) -> Bool {
  route.can_replace(times, earlier)
    and route.travel < earlier.travel
    and route.stops.size == earlier.stops.size
    and every stop: Stop { route.stops.count_of(stop) == earlier.stops.count_of(stop) }
}

// Between them, the two routes have the stops that they had, and less travel.
spec fn are_shorter(times: TravelTimes, a: Route, b: Route, old_a: Route, old_b: Route) -> Bool {
  have_traded(times, a, b, old_a, old_b) and a.travel + b.travel < old_a.travel + old_b.travel
}

pub spec fn have_traded(
  times: TravelTimes,
  a: Route,
  b: Route,
  old_a: Route,
  old_b: Route,
) -> Bool {
  a.can_replace(times, old_a)
    and b.can_replace(times, old_b)
    and a.stops.size + b.stops.size == old_a.stops.size + old_b.stops.size
    and every stop: Stop {
      a.stops.count_of(stop) + b.stops.count_of(stop)
        == old_a.stops.count_of(stop) + old_b.stops.count_of(stop)
    }
}
