// Moves between two slots of one vehicle. A change to either shifts the time that the other has, so
// their own routes can't judge it. Each is first tried as if it had the whole shift, which rules
// out most moves in constant time, and only then is the whole day driven.
//
// The swaps are those of moves.stet. But there a move that suits both routes is made at once, and
// here the whole day may still refuse it, so each function goes on to the next until one is taken.
import ./moves { stop_swap, tail_swap }
import ./problem { Stop, TravelTimes }
import ./route { Route }
import ./rules { count_in_trips, round_trip_travel, stops_in }
import ./schedule { Schedule, ready_times, replaced, slot_can_go_alone }
import ./slots { holds_trip }

// A slot's stops, as the vehicle's only trip.
data Alone { slot: Size, route: Route }

// Tries each pair of slots. One that's skipped because a trip went is tried in the next pass.
pub fn trade(times: TravelTimes, edit schedule: Schedule) {
  proved require schedule.is_valid(times)
  claim schedule.is_no_longer_than(times, old schedule)

  if schedule.vehicle.reload is none { return }
  var slots = each_alone(times, schedule)
  for first in 0..slots.size {
    invariant schedule.is_no_longer_than(times, old schedule)
      and are_slots_of(times, schedule, slots)

    for second in first + 1..slots.size {
      if not (holds_trip(first) or holds_trip(second)) { continue }
      while second < slots.size and make_move(times, edit schedule, slots[first], slots[second]) {
        decreases schedule.travel

        slots = each_alone(times, schedule)
      }
    }
  }
}

// Makes one move that helps, and returns whether it found one.
fn make_move(times: TravelTimes, edit schedule: Schedule, a: Alone, b: Alone) -> Bool {
  proved require are_pair(times, schedule, a, b)
  claim is_outcome(result, times, schedule, old schedule)

  move_to_first_gap(times, edit schedule, a, b)
    or move_to_first_gap(times, edit schedule, b, a)
    or try_stop_swaps(times, edit schedule, a, b)
    or try_tail_swaps(times, edit schedule, a, b)
}

fn each_alone(times: TravelTimes, schedule: Schedule) -> List<Alone> {
  proved require schedule.is_valid(times)
  claim are_slots_of(times, schedule, result)

  List.filled_by(schedule.slots.size, slot => alone(times, schedule, slot))
}

fn alone(times: TravelTimes, schedule: Schedule, slot: Size) -> Alone {
  proved require schedule.is_valid(times) and slot < schedule.slots.size
  claim result.slot == slot and result.is_of(times, schedule)

  proof slot_can_go_alone(times, schedule, slot)
  vehicle = schedule.vehicle
  Alone { slot, route: Route(times, vehicle, vehicle.shift.opens, schedule.slots[slot].stops) }
}

// Takes the first gap that helps, where `moves.move_to_best_gap` looks only at the cheapest. The
// whole day may refuse the cheapest gap and still allow another.
fn move_to_first_gap(times: TravelTimes, edit schedule: Schedule, from: Alone, to: Alone) -> Bool {
  proved require are_pair(times, schedule, from, to)
  claim is_outcome(result, times, schedule, old schedule)

  (a, b) = (from.route, to.route)
  for at, stop in a.stops {
    invariant schedule == old schedule

    a_travel = a.travel_with_tail(times, at, a, at + 1) else continue
    for gap in 0..b.stops.size + 1 {
      invariant schedule == old schedule

      b_travel = b.travel_with_stop(times, gap, gap, stop) else continue
      if a_travel + b_travel >= a.travel + b.travel { continue }

      a_stops = a.stops[..at] + a.stops[at + 1..]
      b_stops = b.stops[..gap] + [stop] + b.stops[gap..]
      if try_trade(times, edit schedule, from.slot, a_stops, to.slot, b_stops) { return true }
    }
  }

  false
}

fn try_stop_swaps(times: TravelTimes, edit schedule: Schedule, a: Alone, b: Alone) -> Bool {
  proved require are_pair(times, schedule, a, b)
  claim is_outcome(result, times, schedule, old schedule)

  for at, stop in a.route.stops {
    invariant schedule == old schedule

    for b_at in 0..b.route.stops.size {
      (a_stops, b_stops) = stop_swap(times, a.route, at, stop, b.route, b_at) else continue
      if try_trade(times, edit schedule, a.slot, a_stops, b.slot, b_stops) { return true }
    }
  }

  false
}

fn try_tail_swaps(times: TravelTimes, edit schedule: Schedule, a: Alone, b: Alone) -> Bool {
  proved require are_pair(times, schedule, a, b)
  claim is_outcome(result, times, schedule, old schedule)

  for cut in 0..a.route.stops.size + 1 {
    invariant schedule == old schedule

    for b_cut in 0..b.route.stops.size + 1 {
      (a_stops, b_stops) = tail_swap(times, a.route, cut, b.route, b_cut) else continue
      if try_trade(times, edit schedule, a.slot, a_stops, b.slot, b_stops) { return true }
    }
  }

  false
}

// Gives the two slots these stops, if the vehicle can then get through its day.
fn try_trade(
  times: TravelTimes,
  edit schedule: Schedule,
  a_slot: Size,
  take a: List<Stop>,
  b_slot: Size,
  take b: List<Stop>,
) -> Bool {
  proved require schedule.is_valid(times) and times.knows_all(a) and times.knows_all(b)
  proved require a_slot < schedule.slots.size and b_slot < schedule.slots.size and a_slot != b_slot
  proved require are_shorter(
    times,
    a,
    b,
    stops_in(schedule.trips, a_slot),
    stops_in(schedule.trips, b_slot),
  )
  claim is_outcome(result, times, schedule, old schedule)

  proof if a_slot < b_slot {
    rules.two_slot_totals(times, schedule.trips, a_slot, a, b_slot, b)
  } else {
    rules.two_slot_totals(times, schedule.trips, b_slot, b, a_slot, a)
  }

  // The later slot goes first, so that the earlier one keeps its number.
  trips = if a_slot < b_slot {
    replaced(replaced(schedule.trips, b_slot, b), a_slot, a)
  } else {
    replaced(replaced(schedule.trips, a_slot, a), b_slot, b)
  }

  if ready_times(times, schedule.vehicle, schedule.ready, trips) is none { return false }
  schedule = Schedule(times, schedule.vehicle, schedule.ready, trips, schedule.begun_legs)
  true
}

spec fn Alone.is_of(self, times: TravelTimes, schedule: Schedule) -> Bool {
  @slot < schedule.slots.size
    and @route.is_valid(times)
    and @route.stops == stops_in(schedule.trips, @slot)
}

spec fn are_slots_of(times: TravelTimes, schedule: Schedule, slots: [Alone]) -> Bool {
  slots.size == schedule.slots.size
    and every slot, each in slots { each.slot == slot and each.is_of(times, schedule) }
}

spec fn are_pair(times: TravelTimes, schedule: Schedule, a: Alone, b: Alone) -> Bool {
  schedule.is_valid(times)
    and a.is_of(times, schedule)
    and b.is_of(times, schedule)
    and a.slot != b.slot
}

// Between them, the two trips have the stops that they had, and less travel.
spec fn are_shorter(
  times: TravelTimes,
  a: [Stop],
  b: [Stop],
  old_a: [Stop],
  old_b: [Stop],
) -> Bool {
  round_trip_travel(times, a) + round_trip_travel(times, b)
      < round_trip_travel(times, old_a) + round_trip_travel(times, old_b)
    and every stop: Stop {
      a.count_of(stop) + b.count_of(stop) == old_a.count_of(stop) + old_b.count_of(stop)
    }
}

// Either a move lowered the travel, or nothing changed.
spec fn is_outcome(
  has_moved: Bool,
  times: TravelTimes,
  schedule: Schedule,
  earlier: Schedule,
) -> Bool {
  if not has_moved { return schedule == earlier }
  schedule.is_no_longer_than(times, earlier) and schedule.travel < earlier.travel
}
