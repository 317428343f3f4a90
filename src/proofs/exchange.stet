// Why a walk that keeps only the soonest head misses no exchange.
part of exchange

spec fn is_small(variant: Variant?, times: TravelTimes) -> Bool {
  Variant { head, .. } = variant else return true
  head.is_on_time and head.is_within(times, 2 * max_amount)
}

spec fn is_sound(variant: Variant?, times: TravelTimes, ready: Int) -> Bool {
  Variant { head, .. } = variant else return true
  is_small(variant, times) and head.is_exact(times, ready)
}

// `after` is `before` followed by the stop, or none if that's late.
spec fn is_step(after: Variant?, times: TravelTimes, before: Variant?, stop: Stop) -> Bool {
  Variant { head, at } = before else return after is none
  leg = times.time(head.place, stop.place)
  start = max(head.done_at + leg, stop.window.opens)
  longer = after else return start > stop.window.closes
  longer.at == at
    and start <= stop.window.closes
    and longer.head.is_on_time
    and longer.head.place == stop.place
    and longer.head.done_at == start + stop.service
    and longer.head.load == head.load + stop.load
    and longer.head.travel == head.travel + leg
    and longer.head.stops == head.stops + [stop]
}

// `after` is done no later than `before` would be with the stop, if that's on time.
spec fn keeps_up(after: Variant?, times: TravelTimes, before: Variant?, stop: Stop) -> Bool {
  Variant { head, .. } = before else return true
  start = max(head.done_at + times.time(head.place, stop.place), stop.window.opens)
  start > stop.window.closes
    or (after is some(longer)
      and longer.head.place == stop.place
      and longer.head.done_at <= start + stop.service)
}

spec fn is_sooner_step(
  after: Variant?,
  times: TravelTimes,
  a: Variant?,
  b: Variant?,
  stop: Stop,
) -> Bool {
  (is_step(after, times, a, stop) or is_step(after, times, b, stop))
    and keeps_up(after, times, a, stop)
    and keeps_up(after, times, b, stop)
}

// If `front` is on time, the variant ends at the same place, and no later.
spec fn stands_for(variant: Variant?, times: TravelTimes, ready: Int, front: [Stop]) -> Bool {
  if not meets_windows(times, ready, front) { return true }
  Variant { head, .. } = variant else return false
  head.place == last_place(front) and head.done_at <= done_at(times, ready, front)
}

spec fn can_finish(variant: Variant?, times: TravelTimes, route: Route, from: Int) -> Bool {
  require 0 <= from <= route.stops.size

  Variant { head, .. } = variant else return false
  can_serve(times, route.vehicle, route.ready, head.stops + route.stops[from..])
}

proof fn load_with(stops: [Stop], at: Int, stop: Stop) {
  require 0 <= at <= stops.size
  claim load_of(inserted(stops, at, stop)) == load_of(stops) + stop.load
}

proof fn load_without(stops: [Stop], at: Int) {
  require 0 <= at < stops.size
  claim load_of(removed(stops, at)) == load_of(stops) - stops[at].load
}

proof fn step_is_sound(
  times: TravelTimes,
  ready: Time,
  before: Variant?,
  after: Variant?,
  stop: Stop,
) {
  require is_sound(before, times, ready),
    is_step(after, times, before, stop),
    times.knows(stop.place)
  require if after is some(longer) { load_of(longer.head.stops) <= 2 * max_amount }
  claim is_sound(after, times, ready)
}

proof fn stands_for_longer(
  times: TravelTimes,
  ready: Time,
  before: Variant?,
  after: Variant?,
  front: [Stop],
  stop: Stop,
) {
  require stands_for(before, times, ready, front), keeps_up(after, times, before, stop)
  claim stands_for(after, times, ready, front + [stop])
}

proof fn stand_in_can_finish(
  times: TravelTimes,
  route: Route,
  variant: Variant?,
  front: [Stop],
  from: Int,
) {
  require 0 <= from <= route.stops.size
  require is_sound(variant, times, route.ready), stands_for(variant, times, route.ready, front)
  require if variant is some(found) {
    load_of(found.head.stops) <= load_of(front)
      or load_of(found.head.stops) + load_of(route.stops[from..]) <= route.vehicle.capacity
  }

  claim if can_serve(times, route.vehicle, route.ready, front + route.stops[from..]) {
    can_finish(variant, times, route, from)
  }

  summary.serving_splits(times, route.vehicle, route.ready, front, route.stops[from..])
  if variant is some(found) {
    summary.serving_splits(times, route.vehicle, route.ready, found.head.stops, route.stops[from..])
  }
}

// The variant is the soonest way through the first `count` stops with `stop` before one of them.
spec fn is_soonest_with(
  variant: Variant?,
  times: TravelTimes,
  route: Route,
  stop: Stop,
  count: Int,
) -> Bool {
  require 0 <= count <= route.stops.size

  front = route.stops[..count]
  is_sound(variant, times, route.ready)
    and (if variant is some(found) {
      found.at < count and found.head.stops == inserted(front, found.at, stop)
    })
    and every at in 0..count {
      stands_for(variant, times, route.ready, inserted(front, at, stop))
    }
}

// The variant is the first `count` stops and then `stop`, or none if that's late.
spec fn is_last_with(
  variant: Variant?,
  times: TravelTimes,
  route: Route,
  stop: Stop,
  count: Int,
) -> Bool {
  require 0 <= count <= route.stops.size

  front = route.stops[..count] + [stop]
  is_sound(variant, times, route.ready)
    and (if variant is some(found) { found.at == count and found.head.stops == front })
    and stands_for(variant, times, route.ready, front)
}

// None of the first `count` stops can give way to `stop` at its own position or an earlier one.
spec fn none_adds_first(
  times: TravelTimes,
  route: Route,
  may_leave: [Bool],
  stop: Stop,
  count: Int,
) -> Bool {
  require count <= may_leave.size

  every leaving in 0..count {
    every at in 0..leaving + 1 {
      not (may_leave[leaving] and can_exchange(times, route, leaving, at, stop))
    }
  }
}

proof fn own_head_is_sound(times: TravelTimes, route: Route, count: Size) {
  require route.is_valid(times), count <= route.stops.size

  spec own = Variant { head: route.heads[count], at: count }

  claim is_sound(own, times, route.ready) and own.head.stops == route.stops[..count]
  claim stands_for(own, times, route.ready, route.stops[..count])
  claim load_of(route.stops[..count]) <= max_amount

  summary.serving_splits(
    times,
    route.vehicle,
    route.ready,
    route.stops[..count],
    route.stops[count..],
  )
}

proof fn adding_first_is_decided(
  times: TravelTimes,
  route: Route,
  stop: Stop,
  leaving: Size,
  earlier: Variant?,
  here: Variant?,
) {
  require leaving < route.stops.size
  require is_soonest_with(earlier, times, route, stop, leaving),
    is_last_with(here, times, route, stop, leaving)
  claim if here is some(found) and can_finish(here, times, route, leaving + 1) {
    can_exchange(times, route, leaving, found.at, stop)
  }

  claim if earlier is some(found) and can_finish(earlier, times, route, leaving + 1) {
    can_exchange(times, route, leaving, found.at, stop)
  }

  claim every at in 0..leaving + 1 {
    if can_exchange(times, route, leaving, at, stop) {
      can_finish(here, times, route, leaving + 1) or can_finish(earlier, times, route, leaving + 1)
    }
  } by {
    front = inserted(route.stops[..leaving], at, stop)
    stand_in_can_finish(
      times,
      route,
      if at == leaving { here } else { earlier },
      front,
      leaving + 1,
    )
  }

  prove every at in 0..leaving + 1 {
    inserted(removed(route.stops, leaving), at, stop)
      == inserted(route.stops[..leaving], at, stop) + route.stops[leaving + 1..]
  }
}

proof fn soonest_with_goes_on(
  times: TravelTimes,
  route: Route,
  stop: Stop,
  count: Size,
  earlier: Variant?,
  here: Variant?,
  after: Variant?,
) {
  require route.is_valid(times), count < route.stops.size
  require is_soonest_with(earlier, times, route, stop, count),
    is_last_with(here, times, route, stop, count)
  require is_sooner_step(after, times, earlier, here, route.stops[count])
  claim is_soonest_with(after, times, route, stop, count + 1)

  own = route.stops[count]

  if after is some(found) { load_with(route.stops[..count + 1], found.at, stop) }
  step_is_sound(
    times,
    route.ready,
    if is_step(after, times, here, own) { here } else { earlier },
    after,
    own,
  )
}

// Stop number `leaving` may leave, and the vehicle could then carry `stop`.
spec fn frees_enough(route: Route, may_leave: [Bool], stop: Stop, leaving: Int) -> Bool {
  0 <= leaving < route.stops.size
    and may_leave.get(leaving) == true
    and load_of(route.stops) - route.stops[leaving].load + stop.load <= route.vehicle.capacity
}

// The variant is the soonest way through the first `count` stops without one that frees enough, and
// that isn't the last of them.
spec fn is_soonest_without(
  variant: Variant?,
  times: TravelTimes,
  route: Route,
  may_leave: [Bool],
  stop: Stop,
  count: Int,
) -> Bool {
  require 0 <= count <= route.stops.size

  front = route.stops[..count]
  is_sound(variant, times, route.ready)
    and (if variant is some(found) {
      found.at < count - 1
        and frees_enough(route, may_leave, stop, found.at)
        and found.head.stops == removed(front, found.at)
    })
    and every leaving in 0..count - 1 {
      if frees_enough(route, may_leave, stop, leaving) {
        stands_for(variant, times, route.ready, removed(front, leaving))
      }
    }
}

// `stop` can't take any of the first `count` positions in exchange for a stop that's before it.
spec fn none_drops_first(
  times: TravelTimes,
  route: Route,
  may_leave: [Bool],
  stop: Stop,
  count: Int,
) -> Bool {
  require count <= may_leave.size

  every at in 0..count {
    every leaving in 0..at {
      not (may_leave[leaving] and can_exchange(times, route, leaving, at, stop))
    }
  }
}

proof fn soonest_without_goes_on(
  times: TravelTimes,
  route: Route,
  may_leave: [Bool],
  stop: Stop,
  count: Size,
  earlier: Variant?,
  last: Variant?,
  after: Variant?,
) {
  require route.is_valid(times), count < route.stops.size
  require is_soonest_without(earlier, times, route, may_leave, stop, count)
  require (last is not none) == frees_enough(route, may_leave, stop, count - 1)
  require if last is some(found) {
    found.at == count - 1 and identical(found.head, route.heads[found.at])
  }

  require is_sooner_step(after, times, earlier, last, route.stops[count])
  claim is_soonest_without(after, times, route, may_leave, stop, count + 1)

  own = route.stops[count]
  if count > 0 { own_head_is_sound(times, route, count - 1) }

  if after is some(found) { load_without(route.stops[..count + 1], found.at) }
  step_is_sound(
    times,
    route.ready,
    if is_step(after, times, last, own) { last } else { earlier },
    after,
    own,
  )
}

proof fn dropping_first_is_decided(
  times: TravelTimes,
  route: Route,
  may_leave: [Bool],
  stop: Stop,
  at: Size,
  dropped: Variant?,
  added: Variant?,
) {
  require route.is_valid(times),
    times.knows(stop.place),
    at < route.stops.size,
    may_leave.size == route.stops.size
  require is_soonest_without(dropped, times, route, may_leave, stop, at + 1),
    is_step(added, times, dropped, stop)
  claim is_sound(added, times, route.ready)
  claim if added is some(found) and can_finish(added, times, route, at + 1) {
    can_exchange(times, route, found.at, at, stop) and may_leave[found.at]
  }

  claim every leaving in 0..at {
    if may_leave[leaving] and can_exchange(times, route, leaving, at, stop) {
      can_finish(added, times, route, at + 1)
    }
  } by {
    front = removed(route.stops[..at + 1], leaving)
    if may_leave[leaving] and can_exchange(times, route, leaving, at, stop) {
      stands_for_longer(times, route.ready, dropped, added, front, stop)
      stand_in_can_finish(times, route, added, front + [stop], at + 1)
    }
  }

  if dropped is some(found) { load_without(route.stops[..at + 1], found.at) }

  prove every leaving in 0..at {
    inserted(removed(route.stops, leaving), at, stop)
      == removed(route.stops[..at + 1], leaving) + [stop] + route.stops[at + 1..]
  }
}
