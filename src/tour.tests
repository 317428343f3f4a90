import ./problem { Window }
import ./roads { road }

const van = Vehicle { capacity: 10, reload: 15 }
const near = Stop { id: 1, place: 10, load: 6, service: 5 }
const far = Stop { id: 2, place: 20, load: 4, service: 5 }

test "a later trip leaves just in time, but not before the vehicle has reloaded" {
  (opens, departure) = each((0, 40), (60, 40), (61, 41), (100, 80))
  trips = timed_trips(road(), van, 0, [[near], [Stop { ..far, window: Window { opens } }]])
  expect trips.map(each => (each.departure, each.back_at)) == [(0, 25), (departure, departure + 45)]
}

test "a tour covers all its trips, and has the load of the heaviest" {
  trips = timed_trips(road(), van, 7, [[far], [near], [Stop { ..far, id: 3 }]])
  day = Tour.of(trips, idle_at: 0)
  expect day.trips == trips and day.visits == trips.flat_map(each => each.visits)
  expect (day.departure, day.back_at, day.load, day.travel) == (7, 152, 6, 100)
}

test "a tour with no trips is idle" {
  day = Tour.of([], idle_at: 30)
  expect day.is_idle() and (day.departure, day.back_at, day.load, day.travel) == (30, 30, 0, 0)
}
