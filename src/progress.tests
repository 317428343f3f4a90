import ./problem { Window }
import ./roads { road, stop_at }

fn tour_of(times: TravelTimes, vehicle: Vehicle, trips: List<List<Stop>>) -> Tour {
  planned(times, Schedule(times, vehicle, vehicle.shift.opens, trips))
}

const van = Vehicle { capacity: 9, shift: Window { opens: 5, closes: 50 } }

test "a leg has begun just after the time that it's due to" {
  times = road()
  first = Stop { ..stop_at(2), service: 3, window: Window { opens: 12 } }

  // Its legs start at 10, 15 and 18.
  day = tour_of(times, van, [[first, stop_at(5)]])
  (now, ready, legs) =
    each((0, 5, 0), (7, 7, 0), (10, 10, 0), (11, 10, 1), (15, 10, 1), (16, 10, 2), (18, 10, 2))
  schedule = resumed(times, van, day, now)
  expect schedule.ready == ready and schedule.begun_legs == legs
  expect retimed(times, day, now, schedule) == day
}

test "once a vehicle has set off for the depot, only a reload lets it take more" {
  times = road()
  reload = each<Time?>(none, 4)
  vehicle = Vehicle { ..van, reload }

  // Its last leg starts at 10, and it's back at 15.
  day = tour_of(times, vehicle, [[stop_at(5)]])
  (now, ready) = each((11, 19), (19, 19), (20, 20), (99, 99))
  schedule = resumed(times, vehicle, day, now)
  expect schedule.trips.is_empty() and retimed(times, day, now, schedule) == day
  expect schedule.slots[0].is_open() == (reload is not none and now <= 50)
  expect reload is none or schedule.ready == ready
}

test "an idle vehicle can be sent out until its shift ends" {
  idle = tour_of(road(), van, [])
  expect resumed(road(), van, idle, 50).slots[0].is_open()
  expect not resumed(road(), van, idle, 51).slots[0].is_open()
}
