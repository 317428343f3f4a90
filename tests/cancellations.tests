// Examples of cancellations.
import tours { Stop, Time, TravelTimes, Vehicle, Window, max_amount, plan }
import /src/roads { call, road }
import ./helpers { reloading_van, timetable }

const one_vanload: List<Stop> = [call(1, 10, 3, 0, 10), call(2, 20, 3, 0, 25), call(3, 30, 3)]

test "a van goes straight on past a cancelled stop, or straight back" {
  (id, now, expected, travel) = each(
    (2, 12, "0 1@10 3@35 70", 60),
    (3, 12, "0 1@10 2@25 50", 40),
    (2, 15, "0 1@10 3@35 70", 60),
    (1, 0, "0 2@20 3@35 70", 60),
  )
  var day = plan(road(), one_vanload, [reloading_van])
  expect timetable(day.tours[0]) == "0 1@10 2@25 3@40 75"
  expect day.cancel(id, now) == :taken_from(0)
  expect timetable(day.tours[0]) == expected
  expect day.tours[0].load == 6 and day.total_travel() == travel
}

test "it's too late to cancel a stop that the van has set off for" {
  (id, now) = each((2, 16), (1, 1), (3, 46), (3, max_amount))
  var day = plan(road(), one_vanload, [reloading_van])
  before = day
  expect day.cancel(id, now) fails :already_set_off(_)
  expect day == before
  expect day.cancel(3, now: 12) == :taken_from(0)
}

test "a trip that loses its last stop goes, with its reload" {
  (id, now, expected, travel) =
    each((2, 30, "0 1@10 25, 40 3@70 105", 80), (3, 90, "0 1@10 25, 40 2@60 85", 60))
  stops = [call(1, 10, 6, 0, 20), call(2, 20, 6, 0, 60), call(3, 30, 6)]
  var day = plan(road(), stops, [reloading_van])
  expect timetable(day.tours[0]) == "0 1@10 25, 40 2@60 85, 100 3@130 165"
  expect day.cancel(id, now) == :taken_from(0)
  expect timetable(day.tours[0]) == expected and day.total_travel() == travel
}

test "a trip may leave earlier for a cancellation, but not before it came" {
  (now, expected) = each((50, "70 2@90 115"), (80, "80 2@100 125"))
  var day = plan(road(), [call(1, 10, 1, 100, 100), call(2, 20, 1, 90, 200)], [reloading_van])
  expect day.tours[0].departure == 90
  expect day.cancel(1, now) == :taken_from(0)
  expect timetable(day.tours[0]) == expected
}

test "a van with no stop left is idle, and a cancelled id can be used again" {
  var day = plan(road(), [call(1, 10, 6, 100, 120)], [Vehicle { capacity: 10 }])
  expect day.cancel(1, now: 50) == :taken_from(0)
  expect day.tours[0].is_idle() and day.total_travel() == 0 and day.stops.is_empty()
  expect day.insert(call(1, 20, 6), now: 60) == :served_by(0)
  expect timetable(day.tours[0]) == "60 1@80 105"
}

test "an unserved stop can be cancelled once, and that moves the clock" {
  var day = plan(road(), [call(1, 10, 6), call(2, 20, 11)], [reloading_van])
  tours_before = day.tours
  expect day.cancel(2, now: 500) == :was_unserved
  expect day.unserved.is_empty() and day.tours == tours_before
  expect day.cancel(2, now: 500) fails :unknown_id(2)
  expect day.cancel(each(1, 2), now: 499) fails :earlier_than_last_request(500)
  expect day.insert(call(3, 10, 1), now: 499) fails :earlier_than_last_request(500)
}

test "a cancelled load no longer counts on a trip that has left" {
  fleet = [Vehicle { capacity: 1 }, Vehicle { capacity: 10 }]
  var day = plan(road(), [call(1, 10, 4, 0, 10), call(2, 20, 6)], fleet)
  expect day.cancel(2, now: 12) == :taken_from(1)
  expect timetable(day.tours[1]) == "0 1@10 25"
  expect day.insert(call(3, 15, 6), now: 13) == :served_by(1)
  expect timetable(day.tours[1]) == "0 1@10 3@20 40" and day.tours[1].load == 10
  expect day.cancel(3, now: 12) fails :earlier_than_last_request(13)
  expect day.cancel(3, now: 14) == :taken_from(1)
  expect timetable(day.tours[1]) == "0 1@10 25"
}

// From place 1, the depot is 20 away through place 2, and 50 away directly.
const slow_way_back: List<List<Time>> = [[0, 10, 20], [50, 0, 10], [10, 90, 0]]

test "a shortcut can be cancelled only if the slower way keeps the shift and the windows" {
  stops = [call(1, 1, 5, 0, 10), call(2, 2, 5)]
  (shift_closes, window_closes, is_needed) =
    each((115, 100, false), (114, 100, true), (115, 99, true))
  van = Vehicle { ..reloading_van, shift: Window { closes: shift_closes } }
  var day = plan(TravelTimes(slow_way_back), stops + [call(3, 2, 10, 60, window_closes)], [van])
  expect timetable(day.tours[0]) == "0 1@10 2@25 40, 55 3@75 90"
  before = day
  if is_needed {
    expect day.cancel(2, now: 12) fails :needed_as_shortcut(2)
    expect day.cancel(2, now: 16) fails :already_set_off(2)
    expect day == before
  } else {
    expect day.cancel(2, now: 12) == :taken_from(0)
    expect timetable(day.tours[0]) == "0 1@10 65, 80 3@100 115"
  }
}

test "an unserved stop takes the room that a cancellation leaves" {
  var day = plan(road(), [call(1, 10, 4, 0, 10), call(2, 20, 6)], [Vehicle { capacity: 10 }])
  expect day.insert(call(3, 15, 6), now: 5) == :unserved
  expect day.cancel(2, now: 12) == :taken_from(0)
  expect timetable(day.tours[0]) == "0 1@10 3@20 40" and day.unserved.is_empty()
}
