// One vehicle's trips while they're being planned.
//
// The search works on a Route and a Schedule, and the user gets a Trip and a Tour:
//
//                        being planned    with its times
//     one round trip     Route            Trip
//     a vehicle's day    Schedule         Tour
//
// A Schedule lists the stops of each trip, and has a Route for each slot of the day (slots.stet),
// even one that has no trip yet. That Route's shift is the time that the other trips leave free. So
// any change to one slot is judged in constant time, as if it were the only trip.
//
// A Plan keeps only Tours. progress.stet times a Schedule to make one, and for each call during the
// day it turns the Tour's unfinished trips back into a Schedule.
part proofs/schedule

import ./problem { Ready, Stop, Time, TravelTimes, Vehicle, Window, depot, max_amount, turnaround }
import ./route { Route }
import ./rules {
  back_at, can_make_trips, can_serve, count_in_trips, inserted, ready_after, reload_time,
  round_trip_travel, stops_in, travel_of_trips, with_slot, with_stop,
}
import ./slots { first_trip_after, holds_trip, slot_count, slot_of_trip, trips_before }
import ./summary { Head, Tail, latest_departure }

pub type Schedule {
  pub readonly vehicle: Vehicle,
  pub readonly ready: Ready,
  pub readonly trips: List<List<Stop>>,
  pub readonly begun_legs: Size,  // Of the first trip.
  pub readonly travel: Time,
  pub slots: List<Route>,  // After editing one in place, pass its stops to `set_slot`.
}

pub fn Schedule.new(
  times: TravelTimes,
  vehicle: Vehicle,
  ready: Ready,
  take trips: List<List<Stop>>,
  begun_legs: Size = 0,
) -> Schedule {
  proved require times.knows_trips(trips) and can_make_trips(times, vehicle, ready, trips)
  proved require ready >= vehicle.shift.opens
  claim result.vehicle == vehicle and result.ready == ready and result.trips == old trips
  claim result.begun_legs == begun_legs and result.is_valid(times)

  readies = ready_times(times, vehicle, ready, trips) else panic("it can make the trips")
  deadlines = deadlines_for(times, vehicle, ready, trips)
  slots = List.filled_by(slot_count(trips.size), slot => {
    route_for(times, vehicle, readies, deadlines, trips, begun_legs, slot)
  })

  proof rules.travel_fits_the_shift(times, vehicle, ready, trips)
  var travel = 0
  for at in 0..trips.size {
    invariant travel == travel_of_trips(times, trips[..at])

    prove travel_of_trips(times, trips[..at + 1]) <= travel_of_trips(times, trips)
    travel += slots[slot_of_trip(at)].travel
  }

  Schedule { vehicle, ready, trips, begun_legs, travel, slots }
}

pub fn all_idle(times: TravelTimes, fleet: [Vehicle]) -> List<Schedule> {
  claim are_for(times, result, fleet)
  claim every stop: Stop { count_in(result, stop) == 0 }

  fleet.map(vehicle => Schedule(times, vehicle, vehicle.shift.opens, []))
}

// A trip that's given no stops goes, with its reload. The slots are then numbered afresh.
pub fn Schedule.set_slot(edit self, times: TravelTimes, slot: Size, take stops: List<Stop>) {
  proved require slot <= 2 * @trips.size and times.knows_trips(@trips) and times.knows_all(stops)
  proved require can_make_trips(times, @vehicle, @ready, with_slot(@trips, slot, stops))
  proved require @ready >= @vehicle.shift.opens
  claim @trips == with_slot(old @trips, slot, old stops) and @can_replace(times, old self)
  claim @travel
    == travel_of_trips(times, old @trips)
      - round_trip_travel(times, stops_in(old @trips, slot))
      + round_trip_travel(times, old stops)
  claim every stop: Stop {
    count_in_trips(@trips, stop)
      == count_in_trips(old @trips, stop)
        - stops_in(old @trips, slot).count_of(stop)
        + (old stops).count_of(stop)
  }

  proof rules.slot_totals(times, @trips, slot, stops)
  self = Schedule(times, @vehicle, @ready, replaced(@trips, slot, stops), @begun_legs)
}

pub fn Schedule.insert(edit self, times: TravelTimes, slot: Size, at: Size, stop: Stop) {
  proved require @is_valid(times) and slot < @slots.size and times.knows(stop.place)
  proved require @slots[slot].begun_legs <= at <= @slots[slot].stops.size
  proved require can_serve(
    times,
    @slots[slot].vehicle,
    @slots[slot].ready,
    inserted(@slots[slot].stops, at, stop),
  )
  claim @trips == with_stop(old @trips, slot, at, stop) and @can_replace(times, old self)
  claim @trips.size >= (old self).trips.size
  claim every each: Stop {
    count_in_trips(@trips, each) == count_in_trips(old @trips, each) + Int(each == stop)
  }

  stops = @slots[slot].stops
  proof slot_can_take(times, self, slot, inserted(stops, at, stop))
  @set_slot(times, slot, stops[..at] + [stop] + stops[at..])
}

pub fn replaced(
  take trips: List<List<Stop>>,
  slot: Size,
  take stops: List<Stop>,
) -> List<List<Stop>> {
  proved require slot <= 2 * trips.size
  claim result == with_slot(old trips, slot, old stops)

  trip = trips_before(slot)
  if holds_trip(slot) { trips.remove(trip) }
  if not stops.is_empty() { trips.insert(trip, stops) }
  trips
}

// When the vehicle is ready for each trip, and for one more. It's none if a trip breaks a limit.
pub fn ready_times(
  times: TravelTimes,
  vehicle: Vehicle,
  ready: Ready,
  trips: [List<Stop>],
) -> List<Ready>? {
  proved require times.knows_trips(trips)
  claim (result is not none) == can_make_trips(times, vehicle, ready, trips)
  claim if result is some(readies) {
    readies.size == trips.size + 1
      and every at, each in readies { each == ready_after(times, vehicle, ready, trips[..at]) }
  }

  var readies: List<Ready> = [ready]
  for at, stops in trips {
    invariant every n, each in readies { each == ready_after(times, vehicle, ready, trips[..n]) }

    proof rules.one_more_trip(times, vehicle, ready, trips, at)
    if stops.is_empty() { return none }
    back = try return_time(times, vehicle, readies[at], stops)
    readies.push(back + turnaround(vehicle))
  }

  readies
}

pub fn return_time(times: TravelTimes, vehicle: Vehicle, ready: Ready, stops: [Stop]) -> Time? {
  proved require times.knows_all(stops)
  claim (result is not none) == can_serve(times, vehicle, ready, stops)
  claim if result is some(back) { back == back_at(times, ready, stops) }

  if ready > vehicle.shift.closes { return none }
  var head = Head.empty(ready)
  for at, stop in stops {
    invariant head.is_exact(times, ready) and head.stops == stops[..at]
    invariant head.is_on_time
      and head.load <= vehicle.capacity
      and head.is_within(times, 2 * max_amount)

    head = head.followed_by(times, stop)
    proof summary.serving_splits(times, vehicle, ready, head.stops, stops[at + 1..])
    if not head.is_on_time or head.load > vehicle.capacity { return none }
  }

  back = head.done_at + times.between(head.place, depot)
  if back <= vehicle.shift.closes { back } else { none }
}

// Entry n is when the vehicle has to be back, if it's then to make trips[n..].
fn deadlines_for(
  times: TravelTimes,
  vehicle: Vehicle,
  ready: Ready,
  trips: [List<Stop>],
) -> List<Int> {
  proved require times.knows_trips(trips) and can_make_trips(times, vehicle, ready, trips)
  claim result.size == trips.size + 1
  claim every at, each in result { each == deadline_for(times, vehicle, trips[at..]) }

  var deadlines = List<Int>.filled(trips.size + 1, vehicle.shift.closes)
  for at, stops in reverse trips {
    invariant every n in at..deadlines.size {
      deadlines[n] == deadline_for(times, vehicle, trips[n..])
    }

    proof trip_has_time(times, vehicle, ready, trips, at)
    proof summary.served_trip_is_short(
      times,
      vehicle,
      ready_after(times, vehicle, ready, trips[..at]),
      stops,
    )
    deadlines[at] = Tail.of(times, stops).leave_by(times, deadlines[at + 1]) - turnaround(vehicle)
  }

  deadlines
}

fn route_for(
  times: TravelTimes,
  vehicle: Vehicle,
  readies: [Ready],
  deadlines: [Int],
  trips: [List<Stop>],
  begun_legs: Size,
  slot: Size,
) -> Route {
  proved require slot <= 2 * trips.size
    and readies.size == trips.size + 1
    and deadlines.size == trips.size + 1
  proved require times.knows_trips(trips) and can_make_trips(times, vehicle, readies[0], trips)
  proved require readies[slot / 2] == ready_after(times, vehicle, readies[0], trips[..slot / 2])
  proved require deadlines[(slot + 1) / 2] == deadline_for(times, vehicle, trips[(slot + 1) / 2..])
  claim result.is_valid(times) and result.stops == stops_in(trips, slot)
  claim is_route_for(result, times, vehicle, readies[0], trips, begun_legs, slot)

  trip = trips_before(slot)
  proof if holds_trip(slot) { trip_has_time(times, vehicle, readies[0], trips, trip) }
  (opens, closes) = (readies[trip], deadlines[first_trip_after(slot)])
  if opens > closes { return closed_route(times) }
  free = Vehicle { capacity: vehicle.capacity, shift: Window { opens, closes } }
  stops: List<Stop> = if holds_trip(slot) { trips[trip] } else { [] }

  // Once the first trip has left, no new one can go before it.
  Route(times, free, opens, stops, if trip == 0 { begun_legs } else { 0 })
}

// For a slot that has no time for a trip. Its only leg counts as begun, so it takes no stop.
fn closed_route(times: TravelTimes) -> Route {
  claim result.is_valid(times) and result.stops.is_empty() and result.begun_legs == 1

  Route(times, Vehicle { capacity: 0 }, 0, [], 1)
}

pub spec fn Schedule.is_valid(self, times: TravelTimes) -> Bool {
  times.knows_trips(@trips)
    and @ready >= @vehicle.shift.opens
    and can_make_trips(times, @vehicle, @ready, @trips)
    and @travel == travel_of_trips(times, @trips)
    and @slots.size == 2 * @trips.size + 1
    and every slot, each in @slots {
      each.is_valid(times)
        and each.stops == stops_in(@trips, slot)
        and is_route_for(each, times, @vehicle, @ready, @trips, @begun_legs, slot)
    }
}

pub spec fn Schedule.can_replace(self, times: TravelTimes, earlier: Schedule) -> Bool {
  @is_valid(times)
    and @vehicle == earlier.vehicle
    and @ready == earlier.ready
    and @begun_legs == earlier.begun_legs
}

// It has just the stops that it had, and no more travel.
pub spec fn Schedule.is_no_longer_than(self, times: TravelTimes, earlier: Schedule) -> Bool {
  @can_replace(times, earlier) and @travel <= earlier.travel and every stop: Stop {
    count_in_trips(@trips, stop) == count_in_trips(earlier.trips, stop)
  }
}

// It has every stop that it had, and each leg that was begun leads where it did.
pub spec fn Schedule.extends(self, earlier: Schedule) -> Bool {
  (every stop: Stop {
    count_in_trips(@trips, stop) >= count_in_trips(earlier.trips, stop)
  }) and @keeps_begun_legs(earlier)
}

pub spec fn Schedule.keeps_begun_legs(self, earlier: Schedule) -> Bool {
  every leg in 0..earlier.begun_legs {
    stops_in(@trips, 1).get(leg) == stops_in(earlier.trips, 1).get(leg)
  }
}

pub spec fn are_valid(times: TravelTimes, schedules: [Schedule]) -> Bool {
  every schedule in schedules { schedule.is_valid(times) }
}

// There's a valid schedule for each vehicle, from the start of its shift.
pub spec fn are_for(times: TravelTimes, schedules: [Schedule], fleet: [Vehicle]) -> Bool {
  schedules.size == fleet.size and every at, schedule in schedules {
    schedule.is_valid(times)
      and schedule.vehicle == fleet[at]
      and schedule.ready == fleet[at].shift.opens
      and schedule.begun_legs == 0
  }
}

pub spec fn can_replace_all(
  times: TravelTimes,
  schedules: [Schedule],
  earlier: [Schedule],
) -> Bool {
  schedules.size == earlier.size
    and every at, schedule in schedules { schedule.can_replace(times, earlier[at]) }
}

pub spec fn count_in(schedules: [Schedule], stop: Stop) -> Int {
  schedules.sum(schedule => count_in_trips(schedule.trips, stop))
}

// Between them, `schedules` and `waiting` have the same stops as before, and none has left the
// schedules.
pub spec fn keeps_stops(
  schedules: [Schedule],
  waiting: [Stop],
  earlier: [Schedule],
  waited: [Stop],
) -> Bool {
  every stop: Stop {
    count_in(schedules, stop) + waiting.count_of(stop)
        == count_in(earlier, stop) + waited.count_of(stop)
      and count_in(schedules, stop) >= count_in(earlier, stop)
  }
}
