// Why the sums in a head or a tail can't overflow. Each is made from parts of trips that a vehicle
// can make, or from single stops, so it's never more than a few times `max_amount`.
part of summary

pub spec fn Head.is_within(self, times: TravelTimes, limit: Int) -> Bool {
  times.knows(@place) and 0 <= @travel <= @done_at <= limit and 0 <= @load <= limit
}

pub spec fn Tail.is_within(self, times: TravelTimes, limit: Int) -> Bool {
  times.knows(@place)
    and 0 <= @travel <= @duration <= limit
    and 0 <= @load <= limit
    and too_late <= @latest_arrival <= max_amount
}

// The stops' load is within the limit, and so is the time from the first of them back to the depot.
pub spec fn is_short(times: TravelTimes, stops: [Stop], limit: Int) -> Bool {
  times.knows_all(stops) and duration_of(times, stops) <= limit and load_of(stops) <= limit
}

pub proof fn served_trip_is_short(
  times: TravelTimes,
  vehicle: Vehicle,
  ready: Time,
  stops: [Stop],
) {
  require times.knows_all(stops), can_serve(times, vehicle, ready, stops)
  claim is_short(times, stops, max_amount)

  serving_splits(times, vehicle, ready, [], stops)
}

pub proof fn head_is_within(
  times: TravelTimes,
  vehicle: Vehicle,
  ready: Time,
  head: Head,
  back: [Stop],
) {
  require head.is_exact(times, ready), times.knows_all(head.stops)
  require can_serve(times, vehicle, ready, head.stops + back)
  claim head.is_within(times, max_amount)
}

pub proof fn tail_is_within(times: TravelTimes, front: [Stop], tail: Tail, limit: Int) {
  require tail.is_exact(times), is_short(times, front + tail.stops, limit)
  claim tail.is_within(times, limit)
}

// Joining two trips, or cutting one, changes a single leg.
pub proof fn durations_split(times: TravelTimes, front: [Stop], back: [Stop]) {
  spec whole = duration_of(times, front + back)

  claim duration_of(times, back) <= whole
  claim whole <= duration_of(times, front) + duration_of(times, back) + max_amount
  claim duration_of(times, front) <= whole + max_amount

  if front.size > 0 { durations_split(times, front[1..], back) }
}

// The tail is of a trip's stops from `from` on, without the one at `gap`.
pub proof fn tail_with_gap_is_within(
  times: TravelTimes,
  vehicle: Vehicle,
  ready: Time,
  stops: [Stop],
  from: Int,
  gap: Int,
  tail: Tail,
) {
  require times.knows_all(stops), can_serve(times, vehicle, ready, stops)
  require 0 <= from <= gap < stops.size
  require tail.is_exact(times), tail.stops == stops[from..gap] + stops[gap + 1..]
  claim tail.is_within(times, 4 * max_amount)

  served_trip_is_short(times, vehicle, ready, stops)
  durations_split(times, stops[..from], stops[from..])
  durations_split(times, stops[from..gap], stops[gap..])
  durations_split(times, stops[from..gap], stops[gap + 1..])
  tail_is_within(times, [], tail, 4 * max_amount)
}

pub proof fn joined_trip_is_short(times: TravelTimes, front: Tail, back: Tail, limit: Int) {
  require front.is_exact(times), front.is_within(times, limit), times.knows_all(front.stops)
  require back.is_exact(times), back.is_within(times, limit), times.knows_all(back.stops)
  claim is_short(times, front.stops + back.stops, 2 * limit + max_amount)
}
