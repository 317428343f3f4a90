// Finds how a new stop could join a route if one of the route's own stops left it.
//
// Trying each stop that could leave with each position for the new one would be too slow for
// thousands of unserved stops. But of two heads that are on time and end at one place, the one
// that's done sooner can go on in any way that the other can. So a walk along the route only has to
// keep the soonest.
import ./problem { Stop, TravelTimes }
import ./route { Route }
import ./summary { Head, joined_travel }

// Stop number `leaving` is taken out, and then the new stop becomes number `at`.
pub data Exchange { leaving: Size, at: Size }

// A head that's on time, and differs from the route's own by a stop added or dropped at `at`.
data Variant { head: Head, at: Size }

// `may_leave` has an entry for each of the route's stops. The route needn't keep its limits between
// losing one stop and gaining the other.
pub fn find(times: TravelTimes, route: Route, may_leave: [Bool], stop: Stop) -> Exchange? {
  proved require route.is_valid(times) and times.knows(stop.place)
  proved require may_leave.size == route.stops.size

  add_then_drop(times, route, may_leave, stop) else drop_then_add(times, route, may_leave, stop)
}

// The new stop takes the position of the one that leaves, or an earlier one.
fn add_then_drop(times: TravelTimes, route: Route, may_leave: [Bool], stop: Stop) -> Exchange? {
  proved require route.is_valid(times) and times.knows(stop.place)
  proved require may_leave.size == route.stops.size

  var added_earlier: Variant? = none
  for at, own in route.stops {
    added_here = followed_by(times, Variant { head: route.heads[at], at }, stop)
    if may_leave[at] {
      if finished(times, route, added_here, at + 1) is some(added) {
        return Exchange { leaving: at, at: added }
      }

      if finished(times, route, added_earlier, at + 1) is some(added) {
        return Exchange { leaving: at, at: added }
      }
    }

    added_earlier =
      sooner(followed_by(times, added_earlier, own), followed_by(times, added_here, own))
  }

  none
}

// The new stop goes later than the one that leaves, with some others between them.
fn drop_then_add(times: TravelTimes, route: Route, may_leave: [Bool], stop: Stop) -> Exchange? {
  proved require route.is_valid(times) and times.knows(stop.place)
  proved require may_leave.size == route.stops.size

  // Only stops that free enough of the capacity are dropped, so that time alone tells heads apart.
  excess = route.tails[0].load + stop.load - route.vehicle.capacity
  var dropped: Variant? = none
  for at in 1..route.stops.size {
    dropped = followed_by(times, dropped, route.stops[at])
    if may_leave[at - 1] and route.stops[at - 1].load >= excess {
      dropped_last = Variant { head: route.heads[at - 1], at: at - 1 }
      dropped = sooner(dropped, followed_by(times, dropped_last, route.stops[at]))
    }

    if finished(times, route, followed_by(times, dropped, stop), at + 1) is some(leaving) {
      return Exchange { leaving, at }
    }
  }

  none
}

// Returns none if that misses the stop's window.
inline fn followed_by(times: TravelTimes, variant: Variant?, stop: Stop) -> Variant? {
  Variant { head, at } = try variant
  longer = head.followed_by(times, stop)
  if longer.is_on_time { Variant { head: longer, at } } else { none }
}

inline fn sooner(a: Variant?, b: Variant?) -> Variant? {
  first = a else return b
  second = b else return a
  if second.head.done_at < first.head.done_at { b } else { a }
}

// Returns the variant's `at`, if the vehicle can go on from it to route.stops[from..] and the
// depot.
inline fn finished(times: TravelTimes, route: Route, variant: Variant?, from: Size) -> Size? {
  Variant { head, at } = try variant
  _ = try joined_travel(times, route.vehicle, head, route.tails[from])
  at
}
