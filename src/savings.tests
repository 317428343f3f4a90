import ./model { ids, road, stop_at }
import ./problem { Window }

// Returns the ids in each route, and those that are left over.
fn build(times: TravelTimes, stops: [Stop], capacities: [Int]) -> (List<List<Int>>, List<Int>) {
  var routes = route.all_idle(times, capacities.map(capacity => Vehicle { capacity }))
  left = fill_routes(times, edit routes, stops, :allowed)
  (routes.map(filled => ids(filled.stops)), ids(left))
}

test "the greatest saving is taken first, in its own direction" {
  times = TravelTimes([[0, 10, 10, 10], [10, 0, 2, 9], [10, 9, 0, 9], [10, 9, 1, 0]])
  expect build(times, [stop_at(1), stop_at(2), stop_at(3)], [2, 2]) == ([[3, 2], [1]], [])
}

test "trips aren't joined where that adds travel" {
  times = TravelTimes([[0, 1, 1], [1, 0, 5], [1, 5, 0]])
  expect build(times, [stop_at(1), stop_at(2)], [2, 2]) == ([[1], [2]], [])
}

test "windows decide which way round trips are joined" {
  urgent = Stop { ..stop_at(2), window: Window { closes: 2 } }
  later = Stop { ..stop_at(1), window: Window { opens: 5 } }
  expect build(road(3), [later, urgent], [2]) == ([[2, 1]], [])
}

test "a trip that finds no large vehicle is rebuilt for the small ones" {
  stops = List.filled_by(8, n => stop_at(n + 1))
  expect build(road(9), stops, [2, 4, 2]) == ([[5, 6], [1, 2, 3, 4], [7, 8]], [])
}

test "the only truck goes to the stop that no van can carry" {
  stops = [stop_at(1), stop_at(2), stop_at(3), stop_at(4), Stop { ..stop_at(5), load: 5 }]
  expect build(road(6), stops, [5, 2, 2]) == ([[5], [1, 2], [3, 4]], [])
}

test "when vehicles run out, they go to the most stops, and then to the least travel" {
  expect build(road(4), [stop_at(1), stop_at(2), stop_at(3)], [2]) == ([[2, 3]], [1])
  expect build(road(4), [stop_at(3), stop_at(1)], [1]) == ([[1]], [3])
}
