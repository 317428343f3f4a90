import ./model { road, stop_at }
import ./problem { Window }
import ./trip { timed }

const van = Vehicle { capacity: 9, shift: Window { opens: 5, closes: 50 } }

test "a leg has begun just after the time that it's due to" {
  times = road(6)
  first = Stop { ..stop_at(2), service: 3, window: Window { opens: 12 } }

  // Its legs start at 10, 15 and 18.
  day = timed(times, 5, [first, stop_at(5)])
  (now, ready, begun_legs) = each(
    (0, 5, 0),
    (7, 7, 0),
    (10, 10, 0),
    (11, 10, 1),
    (15, 10, 1),
    (16, 10, 2),
    (18, 10, 2),
    (19, 10, 3),
    (99, 10, 3),
  )
  route = resumed(times, van, day, now)
  expect route.ready == ready and route.begun_legs == begun_legs
  expect timed(times, route.ready, route.stops) == day
}

test "an idle vehicle can be sent out until its shift ends" {
  idle = timed(road(1), 5, [])
  expect resumed(road(1), van, idle, 50).begun_legs == 0
  expect resumed(road(1), van, idle, 51).begun_legs == 1
}
