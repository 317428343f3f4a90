import ./problem { Window }
import ./roads { road }

test "a stop is priced where it fits, and refused where it makes a later one late" {
  times = road()
  urgent = Stop { id: 1, place: 1, window: Window { closes: 2 } }
  route = Route(times, Vehicle { capacity: 1 }, 0, [urgent])
  far = Stop { id: 2, place: 3, load: 1 }
  expect route.travel == 2
  expect route.travel_with_stop(times, 0, 0, far) is none
  expect route.travel_with_stop(times, 1, 1, far) == 6
  expect route.has_room_for(far) and not route.has_room_for(Stop { ..far, load: 2 })
}

test "a tail is judged by the shift of the vehicle that would take it" {
  times = road()
  long =
    Route(times, Vehicle { capacity: 0 }, 0, [Stop { id: 1, place: 3 }, Stop { id: 2, place: 2 }])
  short = Route(times, Vehicle { capacity: 0, shift: Window { closes: 4 } }, 0, [])
  expect short.travel_with_tail(times, 0, long, 0) is none
  expect short.travel_with_tail(times, 0, long, 1) == 4
}
