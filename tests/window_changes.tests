// Examples of changed windows.
import tours { Plan, Vehicle, Window, plan }
import /src/roads { behind, call, ids, road }
import ./helpers { reloading_van, timetable, van_and_bike }

test "a customer who changes their window keeps their place" {
  (window, expected) = each(
    (Window { opens: 100, closes: 130 }, "90 1@100 115"),
    (Window { closes: 60 }, "50 1@60 75"),
  )
  var day = plan(road(), [call(1, 10, 6, 100, 120), call(2, 20, 6)], [Vehicle { capacity: 10 }])
  before = day
  expect day.change_window(1, Window { closes: 59 }, now: 50) fails :does_not_fit(1)
  expect day == before
  expect day.change_window(1, window, now: 50) == :served_by(0)
  expect timetable(day.tours[0]) == expected and ids(day.unserved) == [2]
  expect day.stops[0].window == window
}

test "a window can change until the van sets off, if the stop then fits where it is" {
  stops = [call(1, 10, 1, 0, 10), call(2, 20, 1, 0, 25), call(3, 30, 1, 0, 50)]
  var day = plan(road(), stops, [Vehicle { capacity: 10 }])
  expect timetable(day.tours[0]) == "0 1@10 2@25 3@40 75"
  too_late = Window { opens: 36, closes: 60 }
  expect day.change_window(2, too_late, now: 16) fails :already_set_off(2)
  expect day.change_window(2, too_late, now: 12) fails :does_not_fit(2)
  expect day.change_window(2, Window { opens: 35, closes: 60 }, now: 12) == :served_by(0)
  expect timetable(day.tours[0]) == "0 1@10 2@35 3@50 85"

  expect day.change_window(9, too_late, now: 12) fails :unknown_id(9)
  expect day.change_window(9, too_late, now: 11) fails :earlier_than_last_request(12)
  expect day.insert(call(4, 10, 1), now: 11) fails :earlier_than_last_request(12)
  expect day.cancel(3, now: 11) fails :earlier_than_last_request(12)
}

fn two_stops_due_at_once() -> Plan {
  stops = [call(1, 10, 1, 100, 100), call(2, behind(20), 1, 100, 100)]
  plan(road(), stops, [Vehicle { capacity: 10 }])
}

test "an unserved stop takes the room that another's longer window leaves" {
  var day = two_stops_due_at_once()
  expect ids(day.unserved) == [2]
  expect day.change_window(1, Window { opens: 100, closes: 200 }, now: 50) == :served_by(0)
  expect timetable(day.tours[0]) == "80 2@100 1@135 150" and day.unserved.is_empty()
}

test "an unserved stop gets its new window, and is served if it then fits" {
  var day = two_stops_due_at_once()
  expect day.change_window(2, Window { opens: 100, closes: 134 }, now: 50) == :unserved
  expect day.unserved == [call(2, behind(20), 1, 100, 134)]
  expect day.change_window(2, Window { opens: 100, closes: 135 }, now: 50) == :served_by(0)
  expect timetable(day.tours[0]) == "90 1@100 2@135 160"
}

test "a changed window moves the later trips, if their own windows allow it" {
  stops = [call(1, 10, 6, 0, 20), call(2, 20, 6, 0, 100), call(3, 30, 6, 0, 170)]
  var day = plan(road(), stops, [reloading_van])
  as_planned = "0 1@10 25, 40 2@60 85, 100 3@130 165"
  expect timetable(day.tours[0]) == as_planned
  expect day.change_window(2, Window { opens: 101, closes: 120 }, now: 30) fails :does_not_fit(2)
  expect day.change_window(2, Window { opens: 100, closes: 120 }, now: 30) == :served_by(0)
  expect timetable(day.tours[0]) == "0 1@10 25, 80 2@100 125, 140 3@170 205"
  expect day.change_window(2, Window { closes: 200 }, now: 31) == :served_by(0)
  expect timetable(day.tours[0]) == as_planned
}

test "an unserved stop with a new window goes to the smallest vehicle, as a late request does" {
  var day = plan(road(), [call(1, 10, 1, 0, 5)], van_and_bike)
  expect ids(day.unserved) == [1]
  expect day.change_window(1, Window { closes: 10 }, now: 0) == :served_by(1)
  expect timetable(day.tours[1]) == "0 1@10 25"
}
