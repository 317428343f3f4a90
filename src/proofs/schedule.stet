// Why a slot's route gives the same answer as driving the whole day.
part of schedule

// When the vehicle has to be back, if it's then to make these trips.
spec fn deadline_for(times: TravelTimes, vehicle: Vehicle, trips: [[Stop]]) -> Int {
  claim result <= vehicle.shift.closes

  first = trips.first() else return vehicle.shift.closes
  latest_departure(times, first, deadline_for(times, vehicle, trips[1..])) - reload_time(vehicle)
}

// The route has the slot's stops and its free time, or else the slot has no time and it's closed.
spec fn is_route_for(
  route: Route,
  times: TravelTimes,
  vehicle: Vehicle,
  ready: Int,
  trips: [[Stop]],
  begun_legs: Size,
  slot: Int,
) -> Bool {
  opaque
  if not 0 <= slot <= 2 * trips.size { return false }
  opens = ready_after(times, vehicle, ready, trips[..slot / 2])
  closes = deadline_for(times, vehicle, trips[(slot + 1) / 2..])
  if opens > closes { return not route.is_open() }
  route.vehicle.capacity == vehicle.capacity
    and route.ready == opens
    and route.vehicle.shift.closes == closes
    and route.begun_legs == if slot <= 1 { begun_legs } else { 0 }
}

// If the trips can be made after some return, they can be made after just those by the deadline.
proof fn deadline_is_exact(
  times: TravelTimes,
  vehicle: Vehicle,
  ready: Int,
  trips: [[Stop]],
  back: Int,
) {
  decreases trips.size
  require ready >= 0, back >= 0, can_make_trips(times, vehicle, ready, trips)
  claim (back <= deadline_for(times, vehicle, trips))
    == (back <= vehicle.shift.closes
      and can_make_trips(times, vehicle, back + reload_time(vehicle), trips))

  if trips.first() is some(first) {
    next = back + reload_time(vehicle)
    rest_ready = back_at(times, ready, first) + reload_time(vehicle)
    deadline_is_exact(times, vehicle, rest_ready, trips[1..], back_at(times, ready, first))
    deadline_is_exact(times, vehicle, rest_ready, trips[1..], back_at(times, next, first))
    summary.latest_departure_is_exact(
      times,
      ready,
      next,
      first,
      deadline_for(times, vehicle, trips[1..]),
    )
  }
}

proof fn slot_has_time(
  times: TravelTimes,
  vehicle: Vehicle,
  ready: Int,
  trips: [[Stop]],
  slot: Int,
  stops: [Stop],
) {
  require ready >= 0,
    can_make_trips(times, vehicle, ready, trips),
    0 <= slot <= 2 * trips.size,
    stops.size > 0

  spec opens = ready_after(times, vehicle, ready, trips[..slot / 2])

  claim can_make_trips(times, vehicle, ready, with_slot(trips, slot, stops))
    == (can_serve(times, vehicle, opens, stops)
      and back_at(times, opens, stops) <= deadline_for(times, vehicle, trips[(slot + 1) / 2..]))

  to = (slot + 1) / 2
  rules.earlier_trips_stay(times, vehicle, ready, trips, slot, stops)
  deadline_is_exact(
    times,
    vehicle,
    ready_after(times, vehicle, ready, trips[..to]),
    trips[to..],
    back_at(times, opens, stops),
  )
}

proof fn trip_has_time(times: TravelTimes, vehicle: Vehicle, ready: Int, trips: [[Stop]], at: Int) {
  require ready >= 0, can_make_trips(times, vehicle, ready, trips), 0 <= at < trips.size

  spec opens = ready_after(times, vehicle, ready, trips[..at])

  claim trips[at].size > 0 and can_serve(times, vehicle, opens, trips[at])
  claim opens <= back_at(times, opens, trips[at]) <= deadline_for(times, vehicle, trips[at + 1..])

  rules.one_more_trip(times, vehicle, ready, trips, at)
  slot_has_time(times, vehicle, ready, trips, 2 * at + 1, trips[at])
}

// A stop can go on a leg of the slot's route just if that's still ahead, and the day can be made.
pub proof fn slot_is_exact(
  times: TravelTimes,
  schedule: Schedule,
  slot: Int,
  leg: Int,
  stops: [Stop],
) {
  require schedule.is_valid(times), 0 <= slot < schedule.slots.size, stops.size > 0
  require 0 <= leg <= schedule.slots[slot].stops.size

  spec route = schedule.slots[slot]

  claim (route.begun_legs <= leg and can_serve(times, route.vehicle, route.ready, stops))
    == ((slot > 1 or schedule.begun_legs <= leg)
      and can_make_trips(
        times,
        schedule.vehicle,
        schedule.ready,
        with_slot(schedule.trips, slot, stops),
      ))

  slot_has_time(times, schedule.vehicle, schedule.ready, schedule.trips, slot, stops)
}

// Whatever the route of a trip or an open slot can be given, the day can be made with, even no
// stops at all.
pub proof fn slot_can_take(times: TravelTimes, schedule: Schedule, slot: Int, stops: [Stop]) {
  require schedule.is_valid(times), 0 <= slot < schedule.slots.size

  spec route = schedule.slots[slot]

  require stops.size == 0
    or ((slot % 2 == 1 or route.is_open()) and can_serve(times, route.vehicle, route.ready, stops))

  claim can_make_trips(
    times,
    schedule.vehicle,
    schedule.ready,
    with_slot(schedule.trips, slot, stops),
  )

  if stops.size > 0 {
    slot_has_time(times, schedule.vehicle, schedule.ready, schedule.trips, slot, stops)
    if slot % 2 == 1 {
      trip_has_time(times, schedule.vehicle, schedule.ready, schedule.trips, slot / 2)
    }
  } else {
    (vehicle, ready, trips) = (schedule.vehicle, schedule.ready, schedule.trips)
    (from, to) = (slot / 2, (slot + 1) / 2)
    rules.day_splits_at(times, vehicle, ready, trips, from)
    rules.being_ready_earlier_is_no_worse(
      times,
      vehicle,
      ready_after(times, vehicle, ready, trips[..from]),
      ready_after(times, vehicle, ready, trips[..to]),
      trips[to..],
    )
    rules.day_splits(times, vehicle, ready, trips[..from], trips[to..])
  }
}

// A trip can be joined to the one before it, if together they fit the time of both their slots.
pub proof fn trips_can_join(times: TravelTimes, schedule: Schedule, trip: Int) {
  require schedule.is_valid(times), 1 <= trip < schedule.trips.size

  spec first = schedule.slots[2 * trip - 1]
  spec second = schedule.slots[2 * trip + 1]
  spec stops = first.stops + second.stops
  spec fewer = with_slot(schedule.trips, 2 * trip + 1, [])

  require can_serve(times, second.vehicle, first.ready, stops)

  claim can_make_trips(times, schedule.vehicle, schedule.ready, fewer)
  claim can_make_trips(
    times,
    schedule.vehicle,
    schedule.ready,
    with_slot(fewer, 2 * trip - 1, stops),
  )

  slot_can_take(times, schedule, 2 * trip + 1, [])
  trip_has_time(times, schedule.vehicle, schedule.ready, schedule.trips, trip - 1)
  trip_has_time(times, schedule.vehicle, schedule.ready, schedule.trips, trip)
  prove fewer[..trip - 1] == schedule.trips[..trip - 1]
    and fewer[trip..] == schedule.trips[trip + 1..]
  slot_has_time(times, schedule.vehicle, schedule.ready, fewer, 2 * trip - 1, stops)
}

// The vehicle could make any one of its trips from the start of its shift.
pub proof fn slot_can_go_alone(times: TravelTimes, schedule: Schedule, slot: Int) {
  require schedule.is_valid(times), 0 <= slot < schedule.slots.size
  claim can_serve(times, schedule.vehicle, schedule.vehicle.shift.opens, schedule.slots[slot].stops)

  if slot % 2 == 1 {
    trip_has_time(times, schedule.vehicle, schedule.ready, schedule.trips, slot / 2)
    rules.leaving_earlier_is_no_worse(
      times,
      schedule.vehicle.shift.opens,
      ready_after(times, schedule.vehicle, schedule.ready, schedule.trips[..slot / 2]),
      schedule.trips[slot / 2],
    )
  }
}
