// One vehicle's trips while they're being planned.
//
// Each slot of its day (see rules.stet) has a Route, whose shift is the time that the other trips
// leave free. So any change to one slot is judged in constant time, as if it were the only trip.
import ./problem { Ready, Stop, Time, TravelTimes, Vehicle, Window, depot, max_amount, turnaround }
import ./route { Route }
import ./rules {
  back_at, can_make_trips, can_serve, count_in_trips, inserted, ready_after, reload_time,
  round_trip_travel, stops_in, travel_of_trips, with_slot, with_stop,
}
import ./summary { Head, Tail }

pub type Schedule {
  pub readonly vehicle: Vehicle,
  pub readonly ready: Ready,
  pub readonly trips: List<List<Stop>>,
  pub readonly begun_legs: Size,  // Of the first trip.
  pub readonly travel: Time,
  pub slots: List<Route>,  // After editing one in place, pass its stops to `set_slot`.
}

pub fn Schedule.new(
  times: TravelTimes,
  vehicle: Vehicle,
  ready: Ready,
  take trips: List<List<Stop>>,
  begun_legs: Size = 0,
) -> Schedule {
  proved require times.knows_trips(trips) and can_make_trips(times, vehicle, ready, trips)
  claim result.vehicle == vehicle and result.ready == ready and result.trips == old trips
  claim result.begun_legs == begun_legs and result.is_valid(times)

  readies = ready_times(times, vehicle, ready, trips) else panic("it can make the trips")
  deadlines = deadlines_for(times, vehicle, trips)
  slots = List.filled_by(2 * trips.size + 1, slot => {
    (opens, closes) = (readies[slot / 2], deadlines[(slot + 1) / 2])
    if opens > closes { return closed_route(times) }
    free = Vehicle { capacity: vehicle.capacity, shift: Window { opens, closes } }
    Route(times, free, opens, slot_stops(trips, slot), begun_legs_in(slot, begun_legs))
  })

  var travel = 0
  for at in 0..trips.size { travel += slots[2 * at + 1].travel }
  Schedule { vehicle, ready, trips, begun_legs, travel, slots }
}

pub fn all_idle(times: TravelTimes, fleet: [Vehicle]) -> List<Schedule> {
  claim are_for(times, result, fleet)
  claim every stop: Stop { count_in(result, stop) == 0 }

  fleet.map(vehicle => Schedule(times, vehicle, vehicle.shift.opens, []))
}

// A trip that's given no stops goes, with its reload. The slots are then numbered afresh.
pub fn Schedule.set_slot(edit self, times: TravelTimes, slot: Size, take stops: List<Stop>) {
  proved require slot <= 2 * @trips.size and times.knows_trips(@trips) and times.knows_all(stops)
  proved require can_make_trips(times, @vehicle, @ready, with_slot(@trips, slot, stops))
  claim @trips == with_slot(old @trips, slot, old stops) and @can_replace(times, old self)

  self = Schedule(times, @vehicle, @ready, replaced(@trips, slot, stops), @begun_legs)
}

pub fn Schedule.insert(edit self, times: TravelTimes, slot: Size, at: Size, stop: Stop) {
  proved require @is_valid(times) and slot < @slots.size and times.knows(stop.place)
  proved require @slots[slot].begun_legs <= at <= @slots[slot].stops.size
  proved require can_serve(
    times,
    @slots[slot].vehicle,
    @slots[slot].ready,
    inserted(@slots[slot].stops, at, stop),
  )
  claim @trips == with_stop(old @trips, slot, at, stop) and @can_replace(times, old self)

  stops = @slots[slot].stops
  @set_slot(times, slot, stops[..at] + [stop] + stops[at..])
}

pub fn replaced(
  take trips: List<List<Stop>>,
  slot: Size,
  take stops: List<Stop>,
) -> List<List<Stop>> {
  proved require slot <= 2 * trips.size
  claim result == with_slot(old trips, slot, old stops)

  if slot % 2 == 1 { trips.remove(slot / 2) }
  if not stops.is_empty() { trips.insert(slot / 2, stops) }
  trips
}

// When the vehicle is ready for each trip, and for one more. It's none if a trip breaks a limit.
pub fn ready_times(
  times: TravelTimes,
  vehicle: Vehicle,
  ready: Ready,
  trips: [List<Stop>],
) -> List<Ready>? {
  proved require times.knows_trips(trips)
  claim (result is not none) == can_make_trips(times, vehicle, ready, trips)
  claim if result is some(readies) {
    readies.size == trips.size + 1
      and every at, each in readies { each == ready_after(times, vehicle, ready, trips[..at]) }
  }

  var readies: List<Ready> = [ready]
  for at, stops in trips {
    if stops.is_empty() { return none }
    back = try return_time(times, vehicle, readies[at], stops)
    readies.push(back + turnaround(vehicle))
  }

  readies
}

fn return_time(times: TravelTimes, vehicle: Vehicle, ready: Ready, stops: [Stop]) -> Time? {
  proved require times.knows_all(stops)
  claim (result is not none) == can_serve(times, vehicle, ready, stops)
  claim if result is some(back) { back == back_at(times, ready, stops) }

  if ready > vehicle.shift.closes { return none }
  var head = Head.empty(ready)
  for stop in stops {
    head = head.followed_by(times, stop)
    if not head.is_on_time or head.load > vehicle.capacity { return none }
  }

  back = head.done_at + times.between(head.place, depot)
  if back <= vehicle.shift.closes { back } else { none }
}

// Entry n is when the vehicle has to be back, if it's then to make trips[n..].
fn deadlines_for(times: TravelTimes, vehicle: Vehicle, trips: [List<Stop>]) -> List<Int> {
  var deadlines = List<Int>.filled(trips.size + 1, vehicle.shift.closes)
  for at, stops in reverse trips {
    whole = Tail.of(times, stops)
    arrival = min(whole.latest_arrival, deadlines[at + 1] - whole.duration)
    deadlines[at] = arrival - times.between(depot, whole.place) - turnaround(vehicle)
  }

  deadlines
}

// For a slot that has no time for a trip. Its only leg counts as begun, so it takes no stop.
fn closed_route(times: TravelTimes) -> Route {
  claim result.is_valid(times) and result.stops.is_empty() and result.begun_legs == 1

  Route(times, Vehicle { capacity: 0 }, 0, [], 1)
}

fn slot_stops(trips: [List<Stop>], slot: Size) -> List<Stop> {
  proved require slot <= 2 * trips.size
  claim result == stops_in(trips, slot)

  if slot % 2 == 1 { trips[slot / 2] } else { [] }
}

// Once the first trip has left, no new one can go before it.
pub fn begun_legs_in(slot: Size, begun_legs: Size) -> Size {
  if slot <= 1 { begun_legs } else { 0 }
}

pub spec fn Schedule.is_valid(self, times: TravelTimes) -> Bool {
  times.knows_trips(@trips)
    and can_make_trips(times, @vehicle, @ready, @trips)
    and @travel == travel_of_trips(times, @trips)
    and @slots.size == 2 * @trips.size + 1
    and every slot, each in @slots {
      each.is_valid(times) and each.stops == stops_in(@trips, slot)
    }
}

pub spec fn Schedule.can_replace(self, times: TravelTimes, earlier: Schedule) -> Bool {
  @is_valid(times)
    and @vehicle == earlier.vehicle
    and @ready == earlier.ready
    and @begun_legs == earlier.begun_legs
}

// It has just the stops that it had, and no more travel.
pub spec fn Schedule.is_no_longer_than(self, times: TravelTimes, earlier: Schedule) -> Bool {
  @can_replace(times, earlier) and @travel <= earlier.travel and every stop: Stop {
    count_in_trips(@trips, stop) == count_in_trips(earlier.trips, stop)
  }
}

// It has every stop that it had, and each leg that was begun leads where it did.
pub spec fn Schedule.extends(self, earlier: Schedule) -> Bool {
  (every stop: Stop {
    count_in_trips(@trips, stop) >= count_in_trips(earlier.trips, stop)
  })
    and every leg in 0..earlier.begun_legs {
      stops_in(@trips, 1).get(leg) == stops_in(earlier.trips, 1).get(leg)
    }
}

pub spec fn are_valid(times: TravelTimes, schedules: [Schedule]) -> Bool {
  every schedule in schedules { schedule.is_valid(times) }
}

// There's a valid schedule for each vehicle, from the start of its shift.
pub spec fn are_for(times: TravelTimes, schedules: [Schedule], fleet: [Vehicle]) -> Bool {
  schedules.size == fleet.size and every at, schedule in schedules {
    schedule.is_valid(times)
      and schedule.vehicle == fleet[at]
      and schedule.ready == fleet[at].shift.opens
      and schedule.begun_legs == 0
  }
}

pub spec fn can_replace_all(
  times: TravelTimes,
  schedules: [Schedule],
  earlier: [Schedule],
) -> Bool {
  schedules.size == earlier.size
    and every at, schedule in schedules { schedule.can_replace(times, earlier[at]) }
}

pub spec fn count_in(schedules: [Schedule], stop: Stop) -> Int {
  schedules.sum(schedule => count_in_trips(schedule.trips, stop))
}

// Between them, `schedules` and `waiting` have the same stops as before, and none has left the
// schedules.
pub spec fn keeps_stops(
  schedules: [Schedule],
  waiting: [Stop],
  earlier: [Schedule],
  waited: [Stop],
) -> Bool {
  every stop: Stop {
    count_in(schedules, stop) + waiting.count_of(stop)
        == count_in(earlier, stop) + waited.count_of(stop)
      and count_in(schedules, stop) >= count_in(earlier, stop)
  }
}
