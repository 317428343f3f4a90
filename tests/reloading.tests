// Examples of planning a day for vehicles that reload.
import tours { Plan, Stop, Time, TravelTimes, Vehicle, Window, max_amount, plan }
import /src/model { Sample }
import /src/roads { behind, call, ids, road }
import ./helpers { reloading_van, timetable, trips_of, visited_ids }
import ./plan_model { expect_rules }

const two_vanloads: List<Stop> = [call(1, 10, 6, 0, 20), call(2, 20, 6)]

test "a van reloads and goes out again" {
  shift = each(Window {}, Window { closes: 85 })
  tour = plan(road(), two_vanloads, [Vehicle { ..reloading_van, shift }]).tours[0]
  expect timetable(tour) == "0 1@10 25, 40 2@60 85"
  expect tour.trips.map(trip => (trip.load, trip.travel)) == [(6, 20), (6, 40)]
  expect (tour.departure, tour.back_at, tour.load, tour.travel) == (0, 85, 6, 60)
}

test "a second trip needs a reload time, and has to be back within the shift" {
  van = each(Vehicle { ..reloading_van, shift: Window { closes: 84 } }, Vehicle { capacity: 10 })
  expect plan(road(), two_vanloads, [van]).unserved.size == 1
}

test "a second trip leaves just in time for its first stop" {
  day = plan(road(), [two_vanloads[0], call(2, 20, 6, 100, 120)], [reloading_van])
  expect timetable(day.tours[0]) == "0 1@10 25, 80 2@100 125"
}

test "a van doesn't reload if one trip will do" {
  tour = plan(road(), [two_vanloads[0], call(2, 20, 4)], [reloading_van]).tours[0]
  expect tour.trips.map(trip => (trip.load, trip.travel)) == [(10, 40)]
}

const slow_reloader = Vehicle { capacity: 10, shift: Window { closes: 110 }, reload: 60 }

test "a van doesn't reload if one trip has the same travel, and so has time for a late request" {
  var day = plan(road(), [call(1, 10, 1), call(2, behind(10), 1)], [slow_reloader])
  expect day.tours[0].trips.size == 1 and day.total_travel() == 40 and day.tours[0].back_at == 50
  expect day.insert(call(3, 10, 1), now: 0) == :served_by(0)
  expect day.tours[0].back_at == 55
}

test "two trips are joined even if the van then waits at a door" {
  var day = plan(road(), [call(1, 10, 1, 0, 20), call(2, behind(10), 1, 400)], [reloading_van])
  expect timetable(day.tours[0]) == "0 1@10 2@400 415"
  expect day.insert(call(3, 10, 1, 60, 120), now: 30) == :unserved
}

test "two trips stay apart if the van can't carry both loads" {
  day = plan(road(), [call(1, 10, 6), call(2, behind(10), 6)], [slow_reloader])
  expect day.tours[0].trips.size == 2 and day.unserved.is_empty()
}

test "the order in which stops are listed doesn't leave a van waiting at a door" {
  (near, far) = (call(1, 10, 1), call(2, 20, 1, 400, 420))
  var day = plan(road(), each([near, far], [far, near]), [reloading_van])
  expect timetable(day.tours[0]) == "380 2@400 1@415 430"
  expect day.insert(call(3, 10, 1, 60, 120), now: 20) == :served_by(0)
  expect day.tours[0].departure == 50
}

test "a fleet may have both kinds of vehicle, and a reload time may be 0" {
  stops = [call(1, 10, 3), call(2, 20, 3), call(3, 30, 10), call(4, 40, 11)]
  day = plan(road(), stops, [Vehicle { capacity: 10 }, Vehicle { capacity: 3, reload: 0 }])
  expect visited_ids(day)[0] == [3] and trips_of(day.tours[1]).map(ids).sorted() == [[1], [2]]
  expect day.tours[1].back_at == 70 and ids(day.unserved) == [4] and day.total_travel() == 120
}

test "serving a stop at the depot's place isn't a reload" {
  stops = [call(1, 10, 6), call(2, 0, 0), call(3, 10, 6)]
  expect plan(road(), stops, [Vehicle { capacity: 10 }]).unserved.size == 1
  expect plan(road(), stops, [reloading_van]).tours[0].back_at >= 70
}

test "the longest reload time still allows a second trip, if neither takes any time" {
  stops = List.filled_by(3, id => Stop { id, place: 0, load: 1 })
  day = plan(road(), stops, [Vehicle { capacity: 1, reload: max_amount }])
  expect day.tours[0].trips.map(trip => trip.departure) == [0, max_amount]
  expect day.unserved.size == 1
}

// Six small vans for a town of 200 stops.
fn town_day(window_of: fn(Int) -> Window) -> Plan {
  points = [(0, 0)] + List.filled_by(200, at => (37 * (at + 1) % 41 - 20, 53 * (at + 1) % 43 - 21))
  rows = points.map(a => points.map(b => Time((a.0 - b.0).abs() + (a.1 - b.1).abs())))
  stops = List.filled_by(200, at => {
    n = at + 1
    Stop { id: n, place: n, load: 1 + n % 9, service: 5, window: window_of(n) }
  })

  fleet = List.filled(6, Vehicle { capacity: 80, shift: Window { closes: 600 }, reload: 20 })
  day = plan(TravelTimes(rows), stops, fleet)
  expect_rules(Sample { rows, stops, fleet }, day)
  day
}

test "six vans that reload serve the whole town" {
  day = town_day(_ => Window {})
  expect day.unserved.is_empty() and day.total_travel() <= 1100
}

test "with two-hour windows, they leave few of its stops unserved" {
  day = town_day(n => Window { opens: 60 * (n % 8), closes: 60 * (n % 8) + 120 })
  expect day.unserved.size <= 10
}
