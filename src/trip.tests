import ./problem { Window }

test "a vehicle leaves just in time for its first stop, and waits at later ones" {
  times = TravelTimes([[0, 10, 99], [99, 0, 7], [20, 99, 0]])
  first = Stop { id: 1, place: 1, load: 2, service: 5, window: Window { opens: 60 } }
  second = Stop { id: 2, place: 2, load: 3, service: 4, window: Window { opens: 80 } }
  expect timed(times, 0, [first, second]) == Trip {
    departure: 50,
    visits: [
      Visit { stop: first, arrival: 60, start: 60, end: 65 },
      Visit { stop: second, arrival: 72, start: 80, end: 84 },
    ],
    back_at: 104,
    load: 5,
    travel: 37,
  }
}

test "a vehicle doesn't leave before it's ready" {
  trip = timed(TravelTimes([[0, 10], [10, 0]]), 30, [Stop { id: 1, place: 1 }])
  expect trip.departure == 30 and trip.visits[0].start == 40 and trip.visits.size == 1
}

test "a trip with no stops goes nowhere" {
  trip = timed(TravelTimes([[0]]), 30, [])
  expect trip.visits.is_empty() and trip.travel == 0 and trip.back_at == trip.departure
}
