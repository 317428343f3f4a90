// Sums up the first and the last stops of a trip in a few numbers each, so that the search can
// judge any head joined to any tail in constant time.
part proofs/summary, proofs/ranges

import ./problem { Place, Stop, Time, TravelTimes, Vehicle, depot, max_amount }
import ./rules {
  can_serve, done_at, last_place, load_of, meets_windows, outward_travel, round_trip_travel,
}

// From the depot to the end of a service at `place`.
pub data Head {
  place: Place,
  done_at: Int,
  is_on_time: Bool,
  load: Int,
  travel: Int,
  stops: ProofOnly<List<Stop>>,
}

pub fn Head.empty(ready: Time) -> Head {
  claim result.stops.is_empty() and every times: TravelTimes { result.is_exact(times, ready) }

  Head { place: depot, done_at: ready, is_on_time: true, load: 0, travel: 0, stops: proof_only([]) }
}

pub inline fn Head.followed_by(self, times: TravelTimes, stop: Stop) -> Head {
  proved require @is_within(times, 2 * max_amount) and times.knows(stop.place)
  claim result.stops == @stops + [stop]
  claim every ready: Time {
    if @is_exact(times, ready) { result.is_exact(times, ready) }
  }

  leg = times.between(@place, stop.place)
  start = max(@done_at + leg, stop.window.opens)
  Head {
    place: stop.place,
    done_at: start + stop.service,
    is_on_time: @is_on_time and start <= stop.window.closes,
    load: @load + stop.load,
    travel: @travel + leg,
    stops: proof_only(@stops + [stop]),
  }
}

// From an arrival at `place` back to the depot. Nothing here depends on the vehicle, so a tail can
// be tried on one that has another shift.
pub data Tail {
  place: Place,
  latest_arrival: Int,   // It's `too_late` if no arrival meets every window.
  duration: Int,         // Travel and service, without waiting.
  earliest_return: Int,  // The windows allow no earlier one, however early the arrival is.
  load: Int,
  travel: Int,
  stops: ProofOnly<List<Stop>>,
}

const too_late = -1

pub fn Tail.empty() -> Tail {
  claim result.stops.is_empty() and every times: TravelTimes { result.is_exact(times) }

  Tail {
    place: depot,
    latest_arrival: max_amount,
    duration: 0,
    earliest_return: 0,
    load: 0,
    travel: 0,
    stops: proof_only([]),
  }
}

pub fn Tail.of(times: TravelTimes, stops: [Stop]) -> Tail {
  proved require is_short(times, stops, 2 * max_amount)
  claim result.stops == stops and result.is_exact(times) and result.is_within(times, 2 * max_amount)

  var tail = Tail.empty()
  for at, stop in reverse stops {
    tail = tail.preceded_by(times, stop)
    proof tail_is_within(times, stops[..at], tail, 2 * max_amount)
  }

  tail
}

pub inline fn Tail.preceded_by(self, times: TravelTimes, stop: Stop) -> Tail {
  proved require @is_within(times, 5 * max_amount) and times.knows(stop.place)
  claim result.stops == [stop] + @stops
  claim if @is_exact(times) { result.is_exact(times) }

  leg = times.between(stop.place, @place)
  latest_start = min(stop.window.closes, @latest_arrival - leg - stop.service)
  duration = stop.service + leg + @duration
  Tail {
    place: stop.place,
    latest_arrival: if stop.window.opens <= latest_start { latest_start } else { too_late },
    duration,
    earliest_return: max(@earliest_return, stop.window.opens + duration),
    load: @load + stop.load,
    travel: @travel + leg,
    stops: proof_only([stop] + @stops),
  }
}

// The latest that a vehicle can leave the depot for these stops, and be back by the deadline.
pub fn Tail.leave_by(self, times: TravelTimes, deadline: Time) -> Int {
  proved require @is_exact(times) and @is_within(times, 2 * max_amount)
  claim result == latest_departure(times, @stops, deadline) and result >= -3 * max_amount

  min(@latest_arrival, deadline - @duration) - times.between(depot, @place)
}

// Whether the vehicle has to wait somewhere, however late it arrives.
pub fn Tail.forces_wait(self) -> Bool {
  proved require 0 <= @duration <= 5 * max_amount and too_late <= @latest_arrival <= max_amount

  @latest_arrival + @duration < @earliest_return
}

// Returns the travel of the whole trip, or none if the vehicle can't make it.
pub inline fn joined_travel(times: TravelTimes, vehicle: Vehicle, head: Head, tail: Tail) -> Int? {
  proved require head.is_within(times, 4 * max_amount) and tail.is_within(times, 5 * max_amount)
  claim every ready: Time {
    if head.is_exact(times, ready) and tail.is_exact(times) {
      rules.is_travel_if_served(result, times, vehicle, ready, head.stops + tail.stops)
    }
  } by {
    serving_splits(times, vehicle, ready, head.stops, tail.stops)
    travel_splits(times, head.stops, tail.stops)
  }

  if not head.is_on_time or head.load + tail.load > vehicle.capacity { return none }
  leg = times.between(head.place, tail.place)
  arrival = head.done_at + leg
  if arrival > tail.latest_arrival { return none }
  if max(arrival + tail.duration, tail.earliest_return) > vehicle.shift.closes { return none }
  head.travel + leg + tail.travel
}
