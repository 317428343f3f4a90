// One trip's stops while they're being planned, with a summary of each head and tail.
// schedule.stet says how Route, Schedule, Trip and Tour relate.
import ./problem { Stop, Time, TravelTimes, Vehicle, max_amount }
import ./rules { can_serve, inserted, is_travel_if_served, round_trip_travel }
import ./summary { Head, Tail, joined_travel }

pub type Route {
  pub readonly vehicle: Vehicle,
  pub readonly ready: Time,
  pub readonly stops: List<Stop>,
  pub readonly begun_legs: Size,  // No stop can be inserted on a leg that the vehicle has begun.
  pub readonly travel: Time,
  pub readonly heads: List<Head>,  // heads[n] is of stops[..n].
  pub readonly tails: List<Tail>,  // tails[n] is of stops[n..].
}
  claim @heads.size == @stops.size + 1 and @tails.size == @stops.size + 1

pub fn Route.new(
  times: TravelTimes,
  vehicle: Vehicle,
  ready: Time,
  take stops: List<Stop>,
  begun_legs: Size = 0,
) -> Route {
  proved require times.knows_all(stops) and can_serve(times, vehicle, ready, stops)
  claim result.vehicle == vehicle and result.ready == ready and result.stops == old stops
  claim result.begun_legs == begun_legs and result.is_valid(times)

  var head = Head.empty(ready), heads: List<Head> = [head]
  for at, stop in stops {
    invariant heads.size == at + 1 and head.is_exact(times, ready) and head.stops == stops[..at]
    invariant every n, each in heads { each.is_exact(times, ready) and each.stops == stops[..n] }
    invariant head.is_within(times, max_amount)
      and every each in heads { each.is_within(times, max_amount) }

    head = head.followed_by(times, stop)
    proof summary.head_is_within(times, vehicle, ready, head, stops[at + 1..])
    heads.push(head)
  }

  proof summary.served_trip_is_short(times, vehicle, ready, stops)
  var tails = List.filled(stops.size + 1, Tail.empty())
  for at, stop in reverse stops {
    invariant every n in at..tails.size {
      tails[n].is_exact(times) and tails[n].stops == stops[n..]
    }

    invariant every each in tails { each.is_within(times, max_amount) }

    tails[at] = tails[at + 1].preceded_by(times, stop)
    proof summary.tail_is_within(times, stops[..at], tails[at], max_amount)
  }

  travel = head.travel + times.between(head.place, problem.depot)
  Route { vehicle, ready, stops, begun_legs, travel, heads, tails }
}

pub fn Route.set_stops(edit self, times: TravelTimes, take stops: List<Stop>) {
  proved require times.knows_all(stops) and can_serve(times, @vehicle, @ready, stops)
  claim @stops == old stops and @can_replace(times, old self)

  self = Route(times, @vehicle, @ready, stops, @begun_legs)
}

pub fn Route.insert(edit self, times: TravelTimes, at: Size, stop: Stop) {
  proved require @is_valid(times) and at <= @stops.size and times.knows(stop.place)
  proved require can_serve(times, @vehicle, @ready, inserted(@stops, at, stop))
  claim @stops == inserted(old @stops, at, stop) and @can_replace(times, old self)

  @set_stops(times, @stops[..at] + [stop] + @stops[at..])
}

// Returns the travel with `stop` in place of stops[from..to], or none if that breaks a limit.
pub inline fn Route.travel_with_stop(
  self,
  times: TravelTimes,
  from: Size,
  to: Size,
  stop: Stop,
) -> Int? {
  proved require @is_valid(times) and from <= to <= @stops.size and times.knows(stop.place)
  claim is_travel_if_served(result, times, @vehicle, @ready, @stops[..from] + [stop] + @stops[to..])

  joined_travel(times, @vehicle, @heads[from].followed_by(times, stop), @tails[to])
}

// Returns the travel with other.stops[other_cut..] in place of stops[cut..], or none if that breaks
// a limit.
pub inline fn Route.travel_with_tail(
  self,
  times: TravelTimes,
  cut: Size,
  other: Route,
  other_cut: Size,
) -> Int? {
  proved require @is_valid(times) and other.is_valid(times)
  proved require cut <= @stops.size and other_cut <= other.stops.size
  claim is_travel_if_served(
    result,
    times,
    @vehicle,
    @ready,
    @stops[..cut] + other.stops[other_cut..],
  )

  joined_travel(times, @vehicle, @heads[cut], other.tails[other_cut])
}

// Whether it has a leg that can still take a stop.
pub fn Route.is_open(self) -> Bool { @begun_legs <= @stops.size }

pub fn Route.has_room_for(self, stop: Stop) -> Bool {
  @tails[0].load <= @vehicle.capacity - stop.load
}

pub spec fn Route.is_valid(self, times: TravelTimes) -> Bool {
  times.knows_all(@stops)
    and can_serve(times, @vehicle, @ready, @stops)
    and @travel == round_trip_travel(times, @stops)
    and @has_exact_summaries(times)
    and (every head in @heads { head.is_within(times, max_amount) })
    and every tail in @tails { tail.is_within(times, max_amount) }
}

spec fn Route.has_exact_summaries(self, times: TravelTimes) -> Bool {
  opaque
  every n in 0..@stops.size + 1 {
    @heads[n].is_exact(times, @ready)
      and @heads[n].stops == @stops[..n]
      and @tails[n].is_exact(times)
      and @tails[n].stops == @stops[n..]
  }
}

pub spec fn Route.can_replace(self, times: TravelTimes, earlier: Route) -> Bool {
  @is_valid(times)
    and @vehicle == earlier.vehicle
    and @ready == earlier.ready
    and @begun_legs == earlier.begun_legs
}
