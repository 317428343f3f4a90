// Shares out all of a trip's stops among the others. The drive from the depot and back is only
// saved when the last stop leaves, so this can help where no single move does.
import ./improve { are_no_worse, total_travel, travel_of }
import ./insertion { Choice, cheapest_choice }
import ./problem { Stop, TravelTimes }
import ./schedule { Schedule, are_valid, can_replace_all, count_in }
import ./slots { slot_of_trip }

// Tries each trip once, in the fleet's order, and each vehicle's last trip first.
pub fn empty_trips(times: TravelTimes, edit schedules: List<Schedule>) {
  proved require are_valid(times, schedules)
  claim are_no_worse(times, schedules, old schedules)
  claim travel_of(schedules) < travel_of(old schedules) or schedules == old schedules

  for vehicle in 0..schedules.size {
    invariant are_no_worse(times, schedules, old schedules)

    for trip in reverse 0..schedules[vehicle].trips.size {
      empty_trip(times, edit schedules, vehicle, trip)
    }
  }
}

// Changes nothing unless each stop fits somewhere, and the total travel falls.
fn empty_trip(times: TravelTimes, edit schedules: List<Schedule>, vehicle: Size, trip: Size) {
  proved require are_valid(times, schedules) and vehicle < schedules.size
  proved require trip < schedules[vehicle].trips.size
  claim schedules.size == old schedules.size and schedules[vehicle].trips.size >= trip
  claim are_no_worse(times, schedules, old schedules)
  claim travel_of(schedules) < travel_of(old schedules) or schedules == old schedules

  // Most tries fail, and undoing one is cheaper than trying it on a copy of a large fleet.
  var originals = Map<Size, Schedule>()
  travel_before = total_travel(schedules)
  if share_out(times, edit schedules, vehicle, trip, edit originals)
      and total_travel(schedules) < travel_before {
    return
  }

  for at, original in originals { schedules[at] = original }
}

// Returns whether all the stops fitted. `originals` gets each schedule as it was before it changed.
fn share_out(
  times: TravelTimes,
  edit schedules: List<Schedule>,
  vehicle: Size,
  trip: Size,
  edit originals: Map<Size, Schedule>,
) -> Bool {
  proved require are_valid(times, schedules) and vehicle < schedules.size and originals.is_empty()
  proved require trip < schedules[vehicle].trips.size
  claim schedules.size == old schedules.size and schedules[vehicle].trips.size >= trip
  claim can_replace_all(times, schedules, old schedules)
    and can_undo(schedules, originals, old schedules)
  claim if result {
    every stop: Stop { count_in(schedules, stop) == count_in(old schedules, stop) }
  }

  stops = schedules[vehicle].trips[trip]
  originals[vehicle] = schedules[vehicle]
  proof schedule.slot_can_take(times, schedules[vehicle], slot_of_trip(trip), [])
  schedules[vehicle].set_slot(times, slot_of_trip(trip), [])
  for at, stop in stops {
    invariant can_replace_all(times, schedules, old schedules)
      and can_undo(schedules, originals, old schedules)
    invariant every each: Stop {
      count_in(schedules, each) + stops[at..].count_of(each) == count_in(old schedules, each)
    }

    Choice { vehicle: taker, slot, gap } =
      cheapest_choice(times, schedules, stop, :in_use) else return false
    if not originals.has(taker) { originals[taker] = schedules[taker] }
    schedules[taker].insert(times, slot, gap.at, stop)
  }

  true
}

spec fn can_undo(
  schedules: [Schedule],
  originals: Map<Size, Schedule>,
  earlier: [Schedule],
) -> Bool {
  (every at, original in originals { earlier.get(at) == original })
    and every at, schedule in schedules { originals.has(at) or earlier.get(at) == schedule }
}
