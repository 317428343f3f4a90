// Changes to one vehicle's day that may save no travel, but leave it more time for other stops.
import ./improve { are_no_worse }
import ./problem { Stop, TravelTimes }
import ./route { Route }
import ./rules { can_make_trips, can_serve, round_trip_travel }
import ./schedule { Schedule, are_valid, replaced, return_time, slot_can_take, trips_can_join }
import ./slots { slot_of_trip }
import ./summary { joined_travel }
import ./tour { timed_trips }

// Returns which schedules it changed.
pub fn tidy_all(times: TravelTimes, edit schedules: List<Schedule>) -> List<Bool> {
  proved require are_valid(times, schedules)
  claim are_no_worse(times, schedules, old schedules) and result.size == schedules.size
  claim result.has(true) or schedules == old schedules

  var has_changed = List.filled(schedules.size, false)
  for vehicle in 0..schedules.size {
    if tidy(times, edit schedules[vehicle]) { has_changed[vehicle] = true }
  }

  has_changed
}

// Turns trips round and joins them until neither helps, and returns whether it changed any.
fn tidy(times: TravelTimes, edit schedule: Schedule) -> Bool {
  proved require schedule.is_valid(times)
  claim schedule.is_no_longer_than(times, old schedule) and (result or schedule == old schedule)

  var has_changed = turn_trips(times, edit schedule)
  while join_trips(times, edit schedule) {
    decreases schedule.trips.size

    has_changed = true
    _ = turn_trips(times, edit schedule)
  }

  has_changed
}

// Tries each two consecutive trips once, and returns whether it joined any.
fn join_trips(times: TravelTimes, edit schedule: Schedule) -> Bool {
  proved require schedule.is_valid(times)
  claim schedule.is_no_longer_than(times, old schedule)
  claim if result {
    schedule.trips.size < (old schedule).trips.size
  } else {
    schedule == old schedule
  }

  count_before = schedule.trips.size
  for trip in reverse 1..count_before { join(times, edit schedule, trip) }

  schedule.trips.size < count_before
}

// Adds a trip's stops to the trip before it, unless that breaks a limit or adds travel.
fn join(times: TravelTimes, edit schedule: Schedule, trip: Size) {
  proved require schedule.is_valid(times) and 1 <= trip < schedule.trips.size
  claim schedule.is_no_longer_than(times, old schedule)
  claim schedule == old schedule or schedule.trips.size == (old schedule).trips.size - 1

  (first_slot, second_slot) = (slot_of_trip(trip - 1), slot_of_trip(trip))

  // The one trip could leave when the first can, and has to be back when the second must.
  (first, second) = (schedule.slots[first_slot], schedule.slots[second_slot])
  head = first.heads[first.stops.size]
  travel = joined_travel(times, second.vehicle, head, second.tails[0]) else return
  if travel > first.travel + second.travel { return }

  stops = first.stops + second.stops
  proof rules.no_trip_is_empty(times, schedule.vehicle, schedule.ready, schedule.trips)
  prove first.stops == schedule.trips[trip - 1] and stops.size > 0
  proof trips_can_join(times, schedule, trip)
  schedule.set_slot(times, second_slot, [])
  prove travel == round_trip_travel(times, stops)
  schedule.set_slot(times, first_slot, stops)
}

// Has trips driven backwards for as long as that cuts the waiting, and returns whether it did.
fn turn_trips(times: TravelTimes, edit schedule: Schedule) -> Bool {
  proved require schedule.is_valid(times)
  claim schedule.is_no_longer_than(times, old schedule) and (result or schedule == old schedule)
  claim schedule.trips.size == (old schedule).trips.size

  waiting_at_first = waiting_with(times, schedule, schedule.trips)
  var waiting = waiting_at_first
  while waiting > 0 {
    decreases waiting
    invariant schedule.is_no_longer_than(times, old schedule)
    invariant schedule.trips.size == (old schedule).trips.size

    waiting_before = waiting
    for trip in 0..schedule.trips.size {
      slot = slot_of_trip(trip)
      stops = backwards(times, schedule.slots[slot]) else continue
      proof slot_can_take(times, schedule, slot, stops)

      // The later trips may leave at other times, so their waiting counts too.
      waiting_after = waiting_with(times, schedule, replaced(copy schedule.trips, slot, stops))
      if waiting_after >= waiting { continue }
      schedule.set_slot(times, slot, stops)
      waiting = waiting_after
    }

    if waiting == waiting_before { break }
  }

  waiting < waiting_at_first
}

// The route's stops the other way round, unless that breaks a limit or adds travel.
fn backwards(times: TravelTimes, route: Route) -> List<Stop>? {
  proved require route.is_valid(times)
  claim if result is some(stops) {
    stops.size > 0
      and times.knows_all(stops)
      and can_serve(times, route.vehicle, route.ready, stops)
      and round_trip_travel(times, stops) <= route.travel
      and every stop: Stop { stops.count_of(stop) == route.stops.count_of(stop) }
  }

  if route.stops.size < 2 { return none }
  stops = route.stops.reversed()
  _ = try return_time(times, route.vehicle, route.ready, stops)
  if Route(times, route.vehicle, route.ready, stops).travel <= route.travel { stops } else { none }
}

// The time that the schedule's vehicle would wait at stops, if it made these trips.
fn waiting_with(times: TravelTimes, schedule: Schedule, trips: [List<Stop>]) -> i128 {
  proved require times.knows_trips(trips)
    and can_make_trips(times, schedule.vehicle, schedule.ready, trips)

  visits = timed_trips(times, schedule.vehicle, schedule.ready, trips).flat_map(trip => trip.visits)
  visits.sum(visit => i128(visit.start - visit.arrival))
}
