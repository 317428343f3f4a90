import ./problem { Vehicle, Window }
import ./roads { ids, road, stop_at }

fn traded(times: TravelTimes, capacity: Int, trips: List<List<Stop>>) -> List<List<Int>> {
  var schedule = Schedule(times, Vehicle { capacity, reload: 10 }, 0, trips)
  trade(times, edit schedule)
  schedule.trips.map(ids)
}

test "two full trips of one van swap stops" {
  trips = traded(road(), 2, [[stop_at(1), stop_at(8)], [stop_at(2), stop_at(9)]])
  expect trips.map(each => each.sorted()).sorted() == [[1, 2], [8, 9]]
}

test "a move can use the time of the trip that it does away with" {
  // The second trip can't leave until 14, and from then it reaches only its own stop in time.
  early = Stop { ..stop_at(2), window: Window { closes: 2 } }
  late = Stop { ..stop_at(5), window: Window { opens: 19, closes: 19 } }
  expect traded(road(), 2, [[early], [late]]) == [[2, 5]]
}

test "a move isn't made if it would make a trip in between late" {
  closes = each(23, 24)
  between = Stop { ..stop_at(2), load: 2, window: Window { opens: 14, closes } }
  first = Stop { ..stop_at(1), window: Window { closes: 1 } }
  trips = traded(road(), 2, [[first], [between], [stop_at(6)]])
  expect trips == if closes < 24 { [[1], [2], [6]] } else { [[1, 6], [2]] }
}

test "a stop gets a trip of its own if the way by the depot is shorter" {
  times = TravelTimes([[0, 1, 1], [1, 0, 9], [1, 9, 0]])
  expect traded(times, 2, [[stop_at(1), stop_at(2)]]).sorted() == [[1], [2]]
}
