// Finds how a new stop could join a route if one of the route's own stops left it.
//
// Trying each stop that could leave with each position for the new one would be too slow for
// thousands of unserved stops. But of two heads that are on time and end at one place, the one
// that's done sooner can go on in any way that the other can. So a walk along the route only has to
// keep the soonest.
part proofs/exchange

import ./problem { Stop, Time, TravelTimes, Vehicle, max_amount }
import ./route { Route }
import ./rules {
  can_serve, cannot_add, done_at, inserted, last_place, load_of, meets_windows, removed,
}
import ./summary { Head, joined_travel }

// Stop number `leaving` is taken out, and then the new stop becomes number `at`.
pub data Exchange { leaving: Size, at: Size }

// A head that's on time, and differs from the route's own by a stop added or dropped at `at`.
data Variant { head: Head, at: Size }

// `may_leave` has an entry for each of the route's stops. The route needn't keep its limits between
// losing one stop and gaining the other.
pub fn find(times: TravelTimes, route: Route, may_leave: [Bool], stop: Stop) -> Exchange? {
  proved require route.is_valid(times) and times.knows(stop.place)
  proved require may_leave.size == route.stops.size
  claim if result is some(found) {
    found.fits(times, route, stop) and may_leave[found.leaving]
  } else {
    every leaving in 0..route.stops.size {
      if may_leave[leaving] {
        cannot_add(times, route.vehicle, route.ready, removed(route.stops, leaving), stop)
      }
    }
  }

  add_then_drop(times, route, may_leave, stop) else drop_then_add(times, route, may_leave, stop)
}

// The new stop takes the position of the one that leaves, or an earlier one.
fn add_then_drop(times: TravelTimes, route: Route, may_leave: [Bool], stop: Stop) -> Exchange? {
  proved require route.is_valid(times) and times.knows(stop.place)
  proved require may_leave.size == route.stops.size
  claim if result is some(found) {
    found.fits(times, route, stop) and may_leave[found.leaving]
  } else {
    none_adds_first(times, route, may_leave, stop, route.stops.size)
  }

  var added_earlier: Variant? = none
  for at, own in route.stops {
    invariant is_soonest_with(added_earlier, times, route, stop, at)

    added_here = followed_by(times, Variant { head: route.heads[at], at }, stop)
    proof adding_first_is_decided(times, route, stop, at, added_earlier, added_here)
    if may_leave[at] {
      if finished(times, route, added_here, at + 1) is some(added) {
        return Exchange { leaving: at, at: added }
      }

      if finished(times, route, added_earlier, at + 1) is some(added) {
        return Exchange { leaving: at, at: added }
      }
    }

    spec before = added_earlier
    added_earlier = sooner_after(times, added_earlier, added_here, own)
    proof soonest_with_goes_on(times, route, stop, at, before, added_here, added_earlier)
  }

  none
}

// The new stop goes later than the one that leaves, with some others between them.
fn drop_then_add(times: TravelTimes, route: Route, may_leave: [Bool], stop: Stop) -> Exchange? {
  proved require route.is_valid(times) and times.knows(stop.place)
  proved require may_leave.size == route.stops.size
  claim if result is some(found) {
    found.fits(times, route, stop) and may_leave[found.leaving]
  } else {
    none_drops_first(times, route, may_leave, stop, route.stops.size)
  }

  // Only stops that free enough of the capacity are dropped, so that time alone tells heads apart.
  excess = route.tails[0].load + stop.load - route.vehicle.capacity
  var dropped: Variant? = none
  for at, own in route.stops {
    invariant is_soonest_without(dropped, times, route, may_leave, stop, at)

    var dropped_last: Variant? = none
    if at > 0 and may_leave[at - 1] and route.stops[at - 1].load >= excess {
      dropped_last = Variant { head: route.heads[at - 1], at: at - 1 }
    }

    spec before = dropped
    dropped = sooner_after(times, dropped, dropped_last, own)
    proof soonest_without_goes_on(times, route, may_leave, stop, at, before, dropped_last, dropped)

    added = followed_by(times, dropped, stop)
    proof dropping_first_is_decided(times, route, may_leave, stop, at, dropped, added)
    if finished(times, route, added, at + 1) is some(leaving) { return Exchange { leaving, at } }
  }

  none
}

// Returns none if that misses the stop's window.
inline fn followed_by(times: TravelTimes, variant: Variant?, stop: Stop) -> Variant? {
  proved require is_small(variant, times) and times.knows(stop.place)
  claim is_step(result, times, variant, stop)

  Variant { head, at } = try variant
  longer = head.followed_by(times, stop)
  if longer.is_on_time { Variant { head: longer, at } } else { none }
}

// Follows each with the stop, and returns the one that's then done sooner.
inline fn sooner_after(times: TravelTimes, a: Variant?, b: Variant?, stop: Stop) -> Variant? {
  proved require is_small(a, times) and is_small(b, times) and times.knows(stop.place)
  claim is_sooner_step(result, times, a, b, stop)

  longer_b = followed_by(times, b, stop)
  first = followed_by(times, a, stop) else return longer_b
  if longer_b is some(second) and second.head.done_at < first.head.done_at { second } else { first }
}

// Returns the variant's `at`, if the vehicle can go on from it to route.stops[from..] and the
// depot.
inline fn finished(times: TravelTimes, route: Route, variant: Variant?, from: Size) -> Size? {
  proved require route.is_valid(times) and from <= route.stops.size
  proved require is_sound(variant, times, route.ready)
  claim (result is not none) == can_finish(variant, times, route, from)
  claim if result is some(at) { variant is some(found) and found.at == at }

  Variant { head, at } = try variant
  _ = try joined_travel(times, route.vehicle, head, route.tails[from])
  at
}

pub spec fn Exchange.fits(self, times: TravelTimes, route: Route, stop: Stop) -> Bool {
  can_exchange(times, route, @leaving, @at, stop)
}

spec fn can_exchange(times: TravelTimes, route: Route, leaving: Int, at: Int, stop: Stop) -> Bool {
  0 <= leaving < route.stops.size
    and 0 <= at < route.stops.size
    and can_serve(
      times,
      route.vehicle,
      route.ready,
      inserted(removed(route.stops, leaving), at, stop),
    )
}
