import ./problem { Vehicle, Window }
import ./roads { ids, road, stop_at }

fn route_by(times: TravelTimes, capacity: Int, places: [Size]) -> Route {
  Route(times, Vehicle { capacity }, 0, places.map(stop_at))
}

test "a stop moves to a route that passes it, if that has room" {
  times = road()
  var near = route_by(times, 2, [1, 4])
  var full = route_by(times, 1, [5])
  var far = route_by(times, 2, [5])
  expect not move_to_best_gap(times, edit near, 1, edit full)
  expect move_to_best_gap(times, edit near, 1, edit far)
  expect ids(near.stops) == [1] and ids(far.stops) == [4, 5]
}

test "a stop stays if it's the shortcut that keeps the next one on time" {
  times = TravelTimes([[0, 1, 3, 50], [50, 0, 1, 1], [1, 50, 0, 50], [1, 50, 50, 0]])
  closes = each(2, 3)
  next = Stop { ..stop_at(2), window: Window { closes } }
  var from = Route(times, Vehicle { capacity: 2 }, 0, [stop_at(1), next])
  var to = route_by(times, 2, [3])
  expect move_to_best_gap(times, edit from, 0, edit to) == (closes == 3)
}

test "two full routes swap stops" {
  times = road()
  var a = route_by(times, 2, [1, 8]), b = route_by(times, 2, [2, 9])
  expect swap_stops(times, edit a, 1, edit b)
  expect ids(a.stops) == [1, 2] and ids(b.stops) == [8, 9]
  expect not swap_stops(times, edit a, 1, edit b)
}

test "two routes swap tails" {
  times = road()
  var a = route_by(times, 3, [1, 8, 7]), b = route_by(times, 3, [9, 3, 2])
  expect swap_tails(times, edit a, 1, edit b)
  expect ids(a.stops) == [1, 3, 2] and ids(b.stops) == [9, 8, 7]
}

test "a stop moves either way within its route" {
  times = road()
  var a = route_by(times, 3, [3, 1, 4]), b = route_by(times, 3, [3, 1, 4])
  expect move_later(times, edit a, 1)
  expect move_earlier(times, edit b, 1)
  expect ids(a.stops) == [3, 4, 1] and ids(b.stops) == [1, 3, 4]
}
