// Makes moves until none shortens the schedules.
import ./moves { have_traded }
import ./own_trips
import ./problem { Stop, TravelTimes }
import ./route { Route }
import ./rules { count_in_trips }
import ./schedule { Schedule, are_valid, can_replace_all, count_in, slot_can_take }
import ./slots { holds_trip, slot_of_trip }

// A move depends only on the schedules that it changes, so two schedules need another look only if
// one of them is stale, which means that it has changed since the last look.
pub fn improve(times: TravelTimes, edit schedules: List<Schedule>, take is_stale: List<Bool>) {
  proved require are_valid(times, schedules) and is_stale.size == schedules.size
  claim are_no_worse(times, schedules, old schedules)

  var travel = total_travel(schedules)
  loop {
    decreases travel

    is_stale = make_pass(times, edit schedules, is_stale)
    travel_left = total_travel(schedules)
    if travel_left >= travel { return }
    travel = travel_left
  }
}

pub fn total_travel(schedules: [Schedule]) -> i128 {
  claim result >= 0
  claim result == travel_of(schedules)

  var total: i128 = 0
  for schedule in schedules { total += schedule.travel }
  total
}

// Returns which schedules it changed.
fn make_pass(times: TravelTimes, edit schedules: List<Schedule>, is_stale: [Bool]) -> List<Bool> {
  proved require are_valid(times, schedules) and is_stale.size == schedules.size
  claim are_no_worse(times, schedules, old schedules) and result.size == schedules.size
  claim result.has(true) == (travel_of(schedules) < travel_of(old schedules))

  var has_changed = List.filled(schedules.size, false)
  for a in 0..schedules.size {
    invariant are_no_worse(times, schedules, old schedules)

    if is_stale[a] and rearrange(times, edit schedules[a]) { has_changed[a] = true }
    for b in a + 1..schedules.size {
      if not (is_stale[a] or is_stale[b]) { continue }
      if schedules.edit_two(
        a,
        b,
        (edit first, edit second) => trade_slots(times, edit first, edit second),
      ) {
        has_changed[a] = true
        has_changed[b] = true
      }
    }
  }

  has_changed
}

// Tries the moves within each of a vehicle's trips and between them, and returns whether it made
// any.
fn rearrange(times: TravelTimes, edit schedule: Schedule) -> Bool {
  proved require schedule.is_valid(times)
  claim schedule.is_no_longer_than(times, old schedule)
  claim result == (schedule.travel < old schedule.travel)

  travel_before = schedule.travel
  for trip in 0..schedule.trips.size { reorder_in(times, edit schedule, slot_of_trip(trip)) }

  own_trips.trade(times, edit schedule)
  schedule.travel < travel_before
}

fn reorder_in(times: TravelTimes, edit schedule: Schedule, slot: Size) {
  proved require schedule.is_valid(times) and slot < schedule.slots.size and holds_trip(slot)
  claim schedule.is_no_longer_than(times, old schedule)
  claim schedule.trips.size == (old schedule).trips.size

  if reorder(times, edit schedule.slots[slot]) {
    proof slot_can_take(times, old schedule, slot, schedule.slots[slot].stops)
    schedule.set_slot(times, slot, schedule.slots[slot].stops)
  }
}

// Tries each slot of one vehicle with each of another, and returns whether it made any move.
fn trade_slots(times: TravelTimes, edit a: Schedule, edit b: Schedule) -> Bool {
  proved require a.is_valid(times) and b.is_valid(times)
  claim share_stops(times, a, b, old a, old b)
    and a.travel + b.travel <= old a.travel + old b.travel
  claim result == (a.travel + b.travel < old a.travel + old b.travel)

  travel_before = a.travel + b.travel
  for a_slot in 0..a.slots.size {
    invariant share_stops(times, a, b, old a, old b) and a.travel + b.travel <= travel_before

    for b_slot in 0..b.slots.size {
      // Trips come and go as stops move. A pair that's skipped for that is tried in the next pass.
      if a_slot >= a.slots.size or b_slot >= b.slots.size or not a.slots[a_slot].is_open() { break }
      if b.slots[b_slot].is_open() { trade_in(times, edit a, a_slot, edit b, b_slot) }
    }
  }

  a.travel + b.travel < travel_before
}

fn trade_in(times: TravelTimes, edit a: Schedule, a_slot: Size, edit b: Schedule, b_slot: Size) {
  proved require a.is_valid(times) and a_slot < a.slots.size and a.slots[a_slot].is_open()
  proved require b.is_valid(times) and b_slot < b.slots.size and b.slots[b_slot].is_open()
  claim share_stops(times, a, b, old a, old b)
    and a.travel + b.travel <= old a.travel + old b.travel

  if trade(times, edit a.slots[a_slot], edit b.slots[b_slot]) {
    // Each route has kept within its slot's free time, so each vehicle can still make its day.
    proof slot_can_take(times, old a, a_slot, a.slots[a_slot].stops)
    proof slot_can_take(times, old b, b_slot, b.slots[b_slot].stops)
    a.set_slot(times, a_slot, a.slots[a_slot].stops)
    b.set_slot(times, b_slot, b.slots[b_slot].stops)
  }
}

// Tries moving each stop within its route, and returns whether any moved.
fn reorder(times: TravelTimes, edit route: Route) -> Bool {
  proved require route.is_valid(times)
  claim route.can_replace(times, old route) and route.travel <= old route.travel
  claim result == (route.travel < old route.travel) and (result or route == old route)
  claim route.stops.size == (old route).stops.size
  claim every stop: Stop {
    route.stops.count_of(stop) == (old route).stops.count_of(stop)
  }

  var has_changed = false
  for at in 0..route.stops.size {
    if moves.move_later(times, edit route, at) or moves.move_earlier(times, edit route, at) {
      has_changed = true
    }
  }

  has_changed
}

// Tries each move between two routes, and returns whether it made any.
fn trade(times: TravelTimes, edit a: Route, edit b: Route) -> Bool {
  proved require a.is_valid(times) and b.is_valid(times)
  claim have_traded(times, a, b, old a, old b)
    and a.travel + b.travel <= old a.travel + old b.travel
  claim result == (a.travel + b.travel < old a.travel + old b.travel)
  claim result or (a == old a and b == old b)

  travel_before = a.travel + b.travel
  for at in 0..a.stops.size + b.stops.size + 1 {
    invariant have_traded(times, a, b, old a, old b) and a.travel + b.travel <= travel_before

    // The routes' sizes change as stops move between them.
    if at > max(a.stops.size, b.stops.size) { break }
    if at < a.stops.size { _ = moves.move_to_best_gap(times, edit a, at, edit b) }
    if at < b.stops.size { _ = moves.move_to_best_gap(times, edit b, at, edit a) }
    if at < a.stops.size { _ = moves.swap_stops(times, edit a, at, edit b) }
    if at <= a.stops.size { _ = moves.swap_tails(times, edit a, at, edit b) }
  }

  a.travel + b.travel < travel_before
}

// Both are valid, and between them they have the stops that they had.
spec fn share_stops(
  times: TravelTimes,
  a: Schedule,
  b: Schedule,
  old_a: Schedule,
  old_b: Schedule,
) -> Bool {
  a.can_replace(times, old_a) and b.can_replace(times, old_b) and every stop: Stop {
    count_in_trips(a.trips, stop) + count_in_trips(b.trips, stop)
      == count_in_trips(old_a.trips, stop) + count_in_trips(old_b.trips, stop)
  }
}

// The schedules are valid, serve the same stops, and have no more travel in all.
pub spec fn are_no_worse(times: TravelTimes, schedules: [Schedule], earlier: [Schedule]) -> Bool {
  can_replace_all(times, schedules, earlier)
    and travel_of(schedules) <= travel_of(earlier)
    and every stop: Stop { count_in(schedules, stop) == count_in(earlier, stop) }
}

pub spec fn travel_of(schedules: [Schedule]) -> Int { schedules.sum(schedule => schedule.travel) }
