// Makes room for unserved stops, each by moving one other stop to another vehicle.
import ./exchange { Exchange }
import ./insertion { cheapest_choice, has_no_position }
import ./problem { Stop, TravelTimes }
import ./rules { cannot_add, removed }
import ./schedule { Schedule, are_valid, can_replace_all, count_in, keeps_stops }
import ./slots { holds_trip, slot_of_trip }

// Tries each stop once in each trip, whatever travel it adds, and returns those still unserved.
pub fn make_room(times: TravelTimes, edit schedules: List<Schedule>, stops: [Stop]) -> List<Stop> {
  proved require are_valid(times, schedules) and times.knows_all(stops)
  claim has_only_gained(times, schedules, result, old schedules, stops)
  claim result.size < stops.size or every stop in stops { cannot_make_room(times, schedules, stop) }

  var waiting = copy stops
  for vehicle in 0..schedules.size {
    invariant has_only_gained(times, schedules, waiting, old schedules, stops)
    invariant waiting.size < stops.size or every stop in stops {
      every done in 0..vehicle {
        cannot_make_room_on(times, schedules, done, schedules[done].trips.size, stop)
      }
    }

    trip_count = schedules[vehicle].trips.size
    for trip in 0..trip_count {
      invariant waiting.size < stops.size or every stop in stops {
        cannot_make_room_on(times, schedules, vehicle, trip, stop) and every done in 0..vehicle {
          cannot_make_room_on(times, schedules, done, schedules[done].trips.size, stop)
        }
      }

      if waiting.is_empty() { return waiting }
      waiting = make_room_in(times, edit schedules, vehicle, slot_of_trip(trip), waiting)
    }
  }

  waiting
}

fn make_room_in(
  times: TravelTimes,
  edit schedules: List<Schedule>,
  vehicle: Size,
  slot: Size,
  stops: [Stop],
) -> List<Stop> {
  proved require are_valid(times, schedules) and times.knows_all(stops) and vehicle < schedules.size
  proved require slot < schedules[vehicle].slots.size and holds_trip(slot)
  claim schedules.size == old schedules.size
    and schedules[vehicle].trips.size == (old schedules)[vehicle].trips.size
  claim has_only_gained(times, schedules, result, old schedules, stops)
  claim result.size < stops.size
    or every stop in stops { cannot_make_room_in(times, schedules, vehicle, slot, stop) }

  var left = List<Stop>()
  var may_leave = which_fit_elsewhere(times, schedules, vehicle, slot)
  for at, stop in stops {
    invariant has_only_gained(times, schedules, left, old schedules, stops[..at])
    invariant are_flags_for(times, schedules, vehicle, slot, may_leave)
    invariant left.size < at
      or every done in stops[..at] { cannot_make_room_in(times, schedules, vehicle, slot, done) }

    match exchange.find(times, schedules[vehicle].slots[slot], may_leave, stop) {
      some(found) => {
        apply(times, edit schedules, vehicle, slot, found, stop)
        may_leave = which_fit_elsewhere(times, schedules, vehicle, slot)
      }
      none => left.push(stop)
    }
  }

  left
}

fn which_fit_elsewhere(
  times: TravelTimes,
  schedules: [Schedule],
  vehicle: Size,
  slot: Size,
) -> List<Bool> {
  proved require are_valid(times, schedules) and vehicle < schedules.size
  proved require slot < schedules[vehicle].slots.size
  claim are_flags_for(times, schedules, vehicle, slot, result)

  schedules[vehicle].slots[slot].stops.map(
    stop => cheapest_choice(times, schedules, stop, :other_than(vehicle)) is not none
  )
}

// The stop that leaves goes where it adds the least travel.
fn apply(
  times: TravelTimes,
  edit schedules: List<Schedule>,
  vehicle: Size,
  slot: Size,
  found: Exchange,
  stop: Stop,
) {
  proved require are_valid(times, schedules)
    and vehicle < schedules.size
    and times.knows(stop.place)
  proved require slot < schedules[vehicle].slots.size and holds_trip(slot)
  claim schedules.size == old schedules.size
    and schedules[vehicle].trips.size == (old schedules)[vehicle].trips.size
  proved require found.fits(times, schedules[vehicle].slots[slot], stop)
  proved require fits_elsewhere(
    times,
    schedules,
    vehicle,
    schedules[vehicle].slots[slot].stops[found.leaving],
  )
  claim can_replace_all(times, schedules, old schedules)
  claim every other: Stop {
    count_in(schedules, other) == count_in(old schedules, other) + Int(other == stop)
  }

  stops = schedules[vehicle].slots[slot].stops
  moved = stops[found.leaving]
  choice =
    cheapest_choice(times, schedules, moved, :other_than(vehicle)) else panic("it fits elsewhere")
  rest = stops[..found.leaving] + stops[found.leaving + 1..]
  proof schedule.slot_can_take(
    times,
    schedules[vehicle],
    slot,
    rules.inserted(rest, found.at, stop),
  )
  schedules[choice.vehicle].insert(times, choice.slot, choice.gap.at, moved)
  schedules[vehicle].set_slot(times, slot, rest[..found.at] + [stop] + rest[found.at..])
}

pub spec fn cannot_make_room(times: TravelTimes, schedules: [Schedule], stop: Stop) -> Bool {
  every vehicle, schedule in schedules {
    cannot_make_room_on(times, schedules, vehicle, schedule.trips.size, stop)
  }
}

// In any of the vehicle's first `count` trips.
spec fn cannot_make_room_on(
  times: TravelTimes,
  schedules: [Schedule],
  vehicle: Int,
  count: Int,
  stop: Stop,
) -> Bool {
  every trip in 0..count {
    cannot_make_room_in(times, schedules, vehicle, 2 * trip + 1, stop)
  }
}

pub spec fn cannot_make_room_in(
  times: TravelTimes,
  schedules: [Schedule],
  vehicle: Int,
  slot: Int,
  stop: Stop,
) -> Bool {
  schedule = schedules.get(vehicle) else return true
  route = schedule.slots.get(slot) else return true
  every at, moved in route.stops {
    if fits_elsewhere(times, schedules, vehicle, moved) {
      cannot_add(times, route.vehicle, route.ready, removed(route.stops, at), stop)
    }
  }
}

pub spec fn fits_elsewhere(
  times: TravelTimes,
  schedules: [Schedule],
  vehicle: Int,
  stop: Stop,
) -> Bool {
  any other, schedule in schedules {
    other != vehicle and not has_no_position(times, schedule, stop)
  }
}

spec fn are_flags_for(
  times: TravelTimes,
  schedules: [Schedule],
  vehicle: Int,
  slot: Int,
  flags: [Bool],
) -> Bool {
  schedule = schedules.get(vehicle) else return false
  route = schedule.slots.get(slot) else return false
  flags.size == route.stops.size and every at, stop in route.stops {
    flags[at] == fits_elsewhere(times, schedules, vehicle, stop)
  }
}

// The schedules are valid and have lost no stop. Either fewer stops are waiting, or nothing
// changed.
pub spec fn has_only_gained(
  times: TravelTimes,
  schedules: [Schedule],
  waiting: [Stop],
  earlier: [Schedule],
  waited: [Stop],
) -> Bool {
  can_replace_all(times, schedules, earlier)
    and times.knows_all(waiting)
    and keeps_stops(schedules, waiting, earlier, waited)
    and (waiting.size < waited.size or (waiting == waited and schedules == earlier))
}
