// What follows from the definitions for a day of several trips.
part of rules

pub proof fn leaving_earlier_is_no_worse(
  times: TravelTimes,
  earlier: Int,
  later: Int,
  stops: [Stop],
) {
  require earlier <= later
  claim done_at(times, earlier, stops) <= done_at(times, later, stops)
  claim if meets_windows(times, later, stops) { meets_windows(times, earlier, stops) }

  if stops.size > 0 {
    leaving_earlier_is_no_worse(times, earlier, later, stops[..stops.size - 1])
  }
}

pub proof fn being_ready_earlier_is_no_worse(
  times: TravelTimes,
  vehicle: Vehicle,
  earlier: Int,
  later: Int,
  trips: [[Stop]],
) {
  decreases trips.size
  require earlier <= later
  claim if can_make_trips(times, vehicle, later, trips) {
    can_make_trips(times, vehicle, earlier, trips)
  }

  if trips.first() is some(first) {
    leaving_earlier_is_no_worse(times, earlier, later, first)
    being_ready_earlier_is_no_worse(
      times,
      vehicle,
      back_at(times, earlier, first) + reload_time(vehicle),
      back_at(times, later, first) + reload_time(vehicle),
      trips[1..],
    )
  }
}

pub proof fn readiness_splits(
  times: TravelTimes,
  vehicle: Vehicle,
  ready: Int,
  front: [[Stop]],
  back: [[Stop]],
) {
  decreases back.size
  claim ready_after(times, vehicle, ready, front + back)
    == ready_after(times, vehicle, ready_after(times, vehicle, ready, front), back)

  if back.size > 0 {
    readiness_splits(times, vehicle, ready, front, back[..back.size - 1])
  }
}

pub proof fn day_splits(
  times: TravelTimes,
  vehicle: Vehicle,
  ready: Int,
  front: [[Stop]],
  back: [[Stop]],
) {
  decreases front.size
  claim can_make_trips(times, vehicle, ready, front + back)
    == (can_make_trips(times, vehicle, ready, front)
      and can_make_trips(times, vehicle, ready_after(times, vehicle, ready, front), back))

  if front.first() is some(first) {
    day_splits(
      times,
      vehicle,
      back_at(times, ready, first) + reload_time(vehicle),
      front[1..],
      back,
    )
    readiness_splits(times, vehicle, ready, [first], front[1..])
  }
}

// The same, for a day that's cut before trip number `at`.
pub proof fn day_splits_at(
  times: TravelTimes,
  vehicle: Vehicle,
  ready: Int,
  trips: [[Stop]],
  at: Int,
) {
  require 0 <= at <= trips.size

  spec then = ready_after(times, vehicle, ready, trips[..at])

  claim can_make_trips(times, vehicle, ready, trips)
    == (can_make_trips(times, vehicle, ready, trips[..at])
      and can_make_trips(times, vehicle, then, trips[at..]))

  day_splits(times, vehicle, ready, trips[..at], trips[at..])
}

pub proof fn one_more_trip(
  times: TravelTimes,
  vehicle: Vehicle,
  ready: Int,
  trips: [[Stop]],
  at: Int,
) {
  require 0 <= at < trips.size

  spec then = ready_after(times, vehicle, ready, trips[..at])

  claim ready_after(times, vehicle, ready, trips[..at + 1])
    == back_at(times, then, trips[at]) + reload_time(vehicle)
  claim can_make_trips(times, vehicle, ready, trips[..at + 1])
    == (can_make_trips(times, vehicle, ready, trips[..at])
      and trips[at].size > 0
      and can_serve(times, vehicle, then, trips[at]))
  claim if can_make_trips(times, vehicle, ready, trips) {
    can_make_trips(times, vehicle, ready, trips[..at + 1])
  }

  day_splits(times, vehicle, ready, trips[..at], [trips[at]])
}

// A change to one slot leaves the trips before it as they were.
pub proof fn earlier_trips_stay(
  times: TravelTimes,
  vehicle: Vehicle,
  ready: Int,
  trips: [[Stop]],
  slot: Int,
  stops: [Stop],
) {
  require can_make_trips(times, vehicle, ready, trips), 0 <= slot <= 2 * trips.size, stops.size > 0

  spec then = ready_after(times, vehicle, ready, trips[..slot / 2])

  claim can_make_trips(times, vehicle, ready, with_slot(trips, slot, stops))
    == can_make_trips(times, vehicle, then, [stops] + trips[(slot + 1) / 2..])

  day_splits_at(times, vehicle, ready, trips, slot / 2)
  day_splits(times, vehicle, ready, trips[..slot / 2], [stops] + trips[(slot + 1) / 2..])
}

pub proof fn reloading_is_optional(
  times: TravelTimes,
  plain: Vehicle,
  vehicle: Vehicle,
  ready: Time,
  trips: [[Stop]],
) {
  require plain == Vehicle { ..vehicle, reload: none }, can_make_trips(times, plain, ready, trips)
  claim trips.size <= 1 and can_make_trips(times, vehicle, ready, trips)
}

pub proof fn travel_takes_time(times: TravelTimes, ready: Int, stops: [Stop]) {
  claim ready + outward_travel(times, stops) <= done_at(times, ready, stops)

  if stops.size > 0 { travel_takes_time(times, ready, stops[..stops.size - 1]) }
}

pub proof fn travel_fits_the_shift(
  times: TravelTimes,
  vehicle: Vehicle,
  ready: Int,
  trips: [[Stop]],
) {
  decreases trips.size
  require can_make_trips(times, vehicle, ready, trips)
  claim 0 <= travel_of_trips(times, trips) <= max(vehicle.shift.closes - ready, 0)

  if trips.first() is some(first) {
    travel_fits_the_shift(
      times,
      vehicle,
      back_at(times, ready, first) + reload_time(vehicle),
      trips[1..],
    )
  }
}

// Changing a slot changes the day's totals by just as much.
pub proof fn slot_totals(times: TravelTimes, trips: [[Stop]], slot: Int, stops: [Stop]) {
  require 0 <= slot <= 2 * trips.size

  spec after = with_slot(trips, slot, stops)
  spec before = stops_in(trips, slot)

  claim travel_of_trips(times, after)
    == travel_of_trips(times, trips)
      - round_trip_travel(times, before)
      + round_trip_travel(times, stops)
  claim every stop: Stop {
    count_in_trips(after, stop)
      == count_in_trips(trips, stop) - before.count_of(stop) + stops.count_of(stop)
  }

  claim if times.knows_trips(trips) and times.knows_all(stops) { times.knows_trips(after) }
}

pub proof fn earlier_slots_are_kept(trips: [[Stop]], slot: Int, stops: [Stop], earlier: Int) {
  require 0 <= earlier < slot <= 2 * trips.size
  claim earlier <= 2 * with_slot(trips, slot, stops).size
  claim stops_in(with_slot(trips, slot, stops), earlier) == stops_in(trips, earlier)
}

pub proof fn two_slot_totals(
  times: TravelTimes,
  trips: [[Stop]],
  first: Int,
  a: [Stop],
  second: Int,
  b: [Stop],
) {
  require 0 <= first < second <= 2 * trips.size
  claim first <= 2 * with_slot(trips, second, b).size

  spec after = with_slot(with_slot(trips, second, b), first, a)

  claim travel_of_trips(times, after)
      + round_trip_travel(times, stops_in(trips, first))
      + round_trip_travel(times, stops_in(trips, second))
    == travel_of_trips(times, trips) + round_trip_travel(times, a) + round_trip_travel(times, b)
  claim every stop: Stop {
    count_in_trips(after, stop)
        + stops_in(trips, first).count_of(stop)
        + stops_in(trips, second).count_of(stop)
      == count_in_trips(trips, stop) + a.count_of(stop) + b.count_of(stop)
  }

  claim if times.knows_trips(trips) and times.knows_all(a) and times.knows_all(b) {
    times.knows_trips(after)
  }

  slot_totals(times, trips, second, b)
  slot_totals(times, with_slot(trips, second, b), first, a)
}

pub proof fn leaving_out_splits(front: [[Stop]], back: [[Stop]], others: [Stop]) {
  claim trips_apart_from(front + back, others)
    == trips_apart_from(front, others) + trips_apart_from(back, others)
}

pub proof fn added_stop_is_left_out(
  trips: [[Stop]],
  slot: Int,
  at: Int,
  stop: Stop,
  others: [Stop],
) {
  require 0 <= slot <= 2 * trips.size, 0 <= at <= stops_in(trips, slot).size, others.has(stop)
  claim trips_apart_from(with_stop(trips, slot, at, stop), others)
    == trips_apart_from(trips, others)

  (from, to) = (slot / 2, (slot + 1) / 2)
  longer = inserted(stops_in(trips, slot), at, stop)
  prove trips_apart_from([longer], others) == trips_apart_from(trips[from..to], others)
  leaving_out_splits(trips[..from] + [longer], trips[to..], others)
  leaving_out_splits(trips[..from] + trips[from..to], trips[to..], others)
}

pub proof fn nothing_is_left_out(trips: [[Stop]], others: [Stop]) {
  require every stops in trips { stops.size > 0 }
  require every stop in others { count_in_trips(trips, stop) == 0 }
  claim trips_apart_from(trips, others) == trips

  prove every stops in trips { apart_from(stops, others) == stops }
}

pub proof fn trips_left_out_twice(trips: [[Stop]], few: [Stop], more: [Stop]) {
  require every stop in few { more.has(stop) }
  claim trips_apart_from(trips_apart_from(trips, few), more) == trips_apart_from(trips, more)

  if trips.last() is some(last) {
    earlier = trips[..trips.size - 1]
    trips_left_out_twice(earlier, few, more)
    stops_left_out_twice(last, few, more)
    leaving_out_splits(earlier, [last], few)
    leaving_out_splits(earlier, [last], more)
    leaving_out_splits(trips_apart_from(earlier, few), trips_apart_from([last], few), more)
  }
}

proof fn stops_left_out_twice(stops: [Stop], few: [Stop], more: [Stop]) {
  require every stop in few { more.has(stop) }
  claim apart_from(apart_from(stops, few), more) == apart_from(stops, more)

  if stops.size > 0 { stops_left_out_twice(stops[..stops.size - 1], few, more) }
}

pub proof fn no_trip_is_empty(times: TravelTimes, vehicle: Vehicle, ready: Int, trips: [[Stop]]) {
  require can_make_trips(times, vehicle, ready, trips)
  claim every at, stops in trips { stops.size > 0 } by {
    one_more_trip(times, vehicle, ready, trips, at)
  }
}

pub proof fn stop_has_one_position(trips: [[Stop]], stop: Stop, trip: Int, at: Int) {
  require count_in_trips(trips, stop) <= 1, 0 <= trip < trips.size, 0 <= at < trips[trip].size
  require trips[trip][at] == stop
  claim every number, stops in trips {
    every leg, each in stops { (each == stop) == (number == trip and leg == at) }
  }

  prove trips == trips[..trip] + [trips[trip]] + trips[trip + 1..]
  prove trips[trip] == trips[trip][..at] + [stop] + trips[trip][at + 1..]
  prove count_in_trips(trips[..trip], stop) == 0 and count_in_trips(trips[trip + 1..], stop) == 0
  prove trips[trip][..at].count_of(stop) == 0 and trips[trip][at + 1..].count_of(stop) == 0
}

pub proof fn removed_stop_is_left_out(trips: [[Stop]], stop: Stop, trip: Int, at: Int) {
  require count_in_trips(trips, stop) <= 1, 0 <= trip < trips.size, 0 <= at < trips[trip].size
  require trips[trip][at] == stop, every stops in trips { stops.size > 0 }
  claim with_slot(trips, 2 * trip + 1, removed(trips[trip], at)) == trips_apart_from(trips, [stop])

  stops = trips[trip]
  prove stops == stops[..at] + [stop] + stops[at + 1..]
  prove count_in_trips(trips[..trip], stop) == 0 and count_in_trips(trips[trip + 1..], stop) == 0
  prove stops[..at].count_of(stop) == 0 and stops[at + 1..].count_of(stop) == 0
  prove apart_from(stops[..at], [stop]) == stops[..at]
  prove apart_from(stops[at + 1..], [stop]) == stops[at + 1..]
  prove apart_from(stops, [stop]) == removed(stops, at)
  nothing_is_left_out(trips[..trip], [stop])
  nothing_is_left_out(trips[trip + 1..], [stop])
  leaving_out_splits(trips[..trip], [stops], [stop])
  leaving_out_splits(trips[..trip] + [stops], trips[trip + 1..], [stop])
}

pub proof fn revising_splits(front: [[Stop]], back: [[Stop]], stop: Stop, replacement: Stop?) {
  require every stops in front { stops.size > 0 }
  require count_in_trips(front, stop) == 0
  claim revised_trips(front + back, stop, replacement)
    == front + revised_trips(back, stop, replacement)

  nothing_is_left_out(front, [stop])
}

pub proof fn one_slot_is_revised(
  trips: [[Stop]],
  stop: Stop,
  replacement: Stop?,
  trip: Int,
  at: Int,
) {
  require count_in_trips(trips, stop) <= 1, 0 <= trip < trips.size, 0 <= at < trips[trip].size
  require trips[trip][at] == stop, every stops in trips { stops.size > 0 }

  spec after = with_slot(trips, 2 * trip + 1, revised(trips[trip], at, replacement))

  claim after == revised_trips(trips, stop, replacement)

  if replacement is none { removed_stop_is_left_out(trips, stop, trip, at) }
}
