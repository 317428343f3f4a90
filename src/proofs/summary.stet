// Why a head and a tail give the same answer as driving the whole trip.
part of summary

pub spec fn Head.is_exact(self, times: TravelTimes, ready: Int) -> Bool {
  opaque
  @place == last_place(@stops)
    and @done_at == done_at(times, ready, @stops)
    and @is_on_time == meets_windows(times, ready, @stops)
    and @load == load_of(@stops)
    and @travel == outward_travel(times, @stops)
}

pub spec fn Tail.is_exact(self, times: TravelTimes) -> Bool {
  opaque
  @place == first_place(@stops)
    and @latest_arrival == latest_arrival(times, @stops)
    and @duration == duration_of(times, @stops)
    and @earliest_return == earliest_return(times, @stops)
    and @load == load_of(@stops)
    and @travel == homeward_travel(times, @stops)
}

spec fn first_place(stops: [Stop]) -> Int {
  if stops.size == 0 { depot } else { stops[0].place }
}

spec fn first_leg(times: TravelTimes, stops: [Stop]) -> Int {
  if stops.size == 0 { 0 } else { times.time(stops[0].place, first_place(stops[1..])) }
}

spec fn latest_arrival(times: TravelTimes, stops: [Stop]) -> Int {
  claim too_late <= result <= max_amount

  first = stops.first() else return max_amount
  latest = latest_arrival(times, stops[1..]) - first_leg(times, stops) - first.service
  if first.window.opens <= latest { min(latest, first.window.closes) } else { too_late }
}

spec fn duration_of(times: TravelTimes, stops: [Stop]) -> Int {
  claim 0 <= homeward_travel(times, stops) <= result

  first = stops.first() else return 0
  first.service + first_leg(times, stops) + duration_of(times, stops[1..])
}

spec fn earliest_return(times: TravelTimes, stops: [Stop]) -> Int {
  first = stops.first() else return 0
  max(earliest_return(times, stops[1..]), first.window.opens + duration_of(times, stops))
}

spec fn homeward_travel(times: TravelTimes, stops: [Stop]) -> Int {
  if stops.size == 0 { 0 } else { first_leg(times, stops) + homeward_travel(times, stops[1..]) }
}

pub proof fn serving_splits(
  times: TravelTimes,
  vehicle: Vehicle,
  ready: Time,
  front: [Stop],
  back: [Stop],
) {
  spec arrival = done_at(times, ready, front) + times.time(last_place(front), first_place(back))

  claim can_serve(times, vehicle, ready, front + back)
    == (load_of(front) + load_of(back) <= vehicle.capacity
      and meets_windows(times, ready, front)
      and arrival <= latest_arrival(times, back)
      and arrival + duration_of(times, back) <= vehicle.shift.closes
      and earliest_return(times, back) <= vehicle.shift.closes)

  timing_splits(times, ready, front, back, vehicle.shift.closes)
}

pub proof fn travel_splits(times: TravelTimes, front: [Stop], back: [Stop]) {
  decreases back.size
  claim round_trip_travel(times, front + back)
    == outward_travel(times, front)
      + times.time(last_place(front), first_place(back))
      + homeward_travel(times, back)

  if back.first() is some(next) { travel_splits(times, front + [next], back[1..]) }
}

// The latest that a vehicle can leave for these stops, and meet their windows and the deadline.
pub spec fn latest_departure(times: TravelTimes, stops: [Stop], deadline: Int) -> Int {
  claim result <= deadline

  arrival = min(latest_arrival(times, stops), deadline - duration_of(times, stops))
  arrival - times.time(depot, first_place(stops))
}

// It's only exact if some departure, here `workable`, does meet them.
pub proof fn latest_departure_is_exact(
  times: TravelTimes,
  workable: Int,
  ready: Int,
  stops: [Stop],
  deadline: Int,
) {
  require workable >= 0, ready >= 0, deadline <= max_amount
  require meets_windows(times, workable, stops), rules.back_at(times, workable, stops) <= deadline
  claim (ready <= latest_departure(times, stops, deadline))
    == (meets_windows(times, ready, stops) and rules.back_at(times, ready, stops) <= deadline)

  timing_splits(times, workable, [], stops, deadline)
  timing_splits(times, ready, [], stops, deadline)
}

proof fn timing_splits(times: TravelTimes, ready: Int, front: [Stop], back: [Stop], deadline: Int) {
  decreases back.size
  require ready >= 0, deadline <= max_amount

  spec arrival = done_at(times, ready, front) + times.time(last_place(front), first_place(back))

  claim (meets_windows(times, ready, front + back)
      and rules.back_at(times, ready, front + back) <= deadline)
    == (meets_windows(times, ready, front)
      and arrival <= latest_arrival(times, back)
      and arrival + duration_of(times, back) <= deadline
      and earliest_return(times, back) <= deadline)

  if back.first() is some(next) {
    timing_splits(times, ready, front + [next], back[1..], deadline)
  }
}
