// Changes to one vehicle's day that may save no travel, but leave it more time for other stops.
import ./improve { are_no_worse }
import ./problem { TravelTimes }
import ./schedule { Schedule, are_valid, trips_can_join }
import ./summary { joined_travel }

// Returns which schedules it changed.
pub fn tidy_all(times: TravelTimes, edit schedules: List<Schedule>) -> List<Bool> {
  proved require are_valid(times, schedules)
  claim are_no_worse(times, schedules, old schedules) and result.size == schedules.size
  claim result.has(true) or schedules == old schedules

  var has_changed = List.filled(schedules.size, false)
  for vehicle in 0..schedules.size {
    invariant are_no_worse(times, schedules, old schedules)
    invariant has_changed.has(true) or schedules == old schedules

    if tidy(times, edit schedules[vehicle]) { has_changed[vehicle] = true }
  }

  has_changed
}

// Joins trips until no more can be, and returns whether it joined any.
fn tidy(times: TravelTimes, edit schedule: Schedule) -> Bool {
  proved require schedule.is_valid(times)
  claim schedule.is_no_longer_than(times, old schedule) and (result or schedule == old schedule)

  var has_changed = false
  while join_trips(times, edit schedule) {
    decreases schedule.trips.size

    has_changed = true
  }

  has_changed
}

// Tries each two consecutive trips once, and returns whether it joined any.
fn join_trips(times: TravelTimes, edit schedule: Schedule) -> Bool {
  proved require schedule.is_valid(times)
  claim schedule.is_no_longer_than(times, old schedule)
  claim if result {
    schedule.trips.size < (old schedule).trips.size
  } else {
    schedule == old schedule
  }

  count_before = schedule.trips.size
  for trip in reverse 1..count_before { join(times, edit schedule, trip) }

  schedule.trips.size < count_before
}

// Adds a trip's stops to the trip before it, unless that breaks a limit or adds travel.
fn join(times: TravelTimes, edit schedule: Schedule, trip: Size) {
  proved require schedule.is_valid(times) and 1 <= trip < schedule.trips.size
  claim schedule.is_no_longer_than(times, old schedule)
  claim schedule == old schedule or schedule.trips.size == (old schedule).trips.size - 1

  // The one trip could leave when the first can, and has to be back when the second must.
  (first, second) = (schedule.slots[2 * trip - 1], schedule.slots[2 * trip + 1])
  head = first.heads[first.stops.size]
  travel = joined_travel(times, second.vehicle, head, second.tails[0]) else return
  if travel > first.travel + second.travel { return }

  stops = first.stops + second.stops
  proof trips_can_join(times, schedule, trip)
  schedule.set_slot(times, 2 * trip + 1, [])
  schedule.set_slot(times, 2 * trip - 1, stops)
}
