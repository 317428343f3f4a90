import ./model { Dice }
import ./roads { road }

const van = Vehicle { capacity: 10, shift: Window { closes: 300 }, reload: 15 }
const early = Stop { id: 1, place: 10, load: 6, service: 5, window: Window { closes: 20 } }

const late = Stop {
  id: 2,
  place: 20,
  load: 6,
  service: 5,
  window: Window { opens: 100, closes: 120 },
}

fn Schedule.free_times(self) -> List<(Int, Int)?> {
  @slots.map(each => {
    if each.begun_legs > 0 { none } else { (Int(each.ready), Int(each.vehicle.shift.closes)) }
  })
}

test "each slot has the time that the other trips and their reloads leave free" {
  day = Schedule(road(), van, 0, [[early], [late]])
  expect day.free_times() == [none, (0, 85), (40, 85), (40, 300), (140, 300)]
  expect day.travel == 60
}

test "a vehicle that can't reload has no time for a second trip" {
  day = Schedule(road(), Vehicle { ..van, reload: none }, 0, [[late]])
  expect day.free_times() == [none, (0, 300), none]
}

test "a trip that loses its last stop goes, with its reload" {
  var day = Schedule(road(), van, 0, [[early], [late]])
  day.set_slot(road(), 1, [])
  expect day.trips == [[late]] and day.free_times() == [(0, 85), (0, 300), (140, 300)]
}

test "a slot judges each position as driving the whole day does" {
  var new_trips = 0, in_later_trips = 0
  for seed in 0..2000 {
    var dice = Dice(u32(seed))
    sample = dice.sample(has_reloads: true)
    times = sample.times()
    for vehicle, trips in dice.scattered_days(sample) {
      day = Schedule(times, sample.fleet[vehicle], sample.fleet[vehicle].shift.opens, trips)
      expect day.travel == sample.day_travel(vehicle, trips)
      stop = dice.stop(sample.stops.size, sample.rows.size)
      for position in model.positions(trips, stop) {
        slot = day.slots[2 * position.trip + Int(not position.is_new)]
        travel = slot.travel_with_stop(times, position.at, position.at, stop)
        judged = if slot.begun_legs > 0 {
          none
        } else {
          travel.map(it => day.travel - slot.travel + it)
        }

        expect judged == sample.day_travel(vehicle, position.trips)
        if judged is none or position.trip == 0 { continue }
        if position.is_new { new_trips += 1 } else { in_later_trips += 1 }
      }
    }
  }

  expect new_trips > 500 and in_later_trips > 500
}
