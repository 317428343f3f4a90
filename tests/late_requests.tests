// Examples of late requests.
import tours { Outcome, Stop, TravelTimes, Vehicle, Window, max_amount, plan }
import /src/roads { call, ids, road, stop_at }
import ./helpers { reloading_van, timetable, trips_of, van_and_bike, vans, visited_ids }

test "a late request goes behind the stop that the vehicle is driving to" {
  var day = plan(road(), [stop_at(4), stop_at(9)], [Vehicle { capacity: 9 }])
  expect visited_ids(day) == [[4, 9]]
  expect day.insert(stop_at(6), now: 3) == :served_by(0)
  expect day.insert(stop_at(2), now: 3) == :served_by(0)
  expect visited_ids(day) == [[4, 6, 9, 2]]
}

test "once a vehicle is on its way back, a late request needs an idle one" {
  van = Vehicle { capacity: 9, shift: Window { closes: 20 } }
  var day = plan(road(), [stop_at(4)], [van, van, van])
  expect day.insert(stop_at(2), now: 5) == :served_by(1)
  expect day.tours[1].departure == 5
  expect day.insert(stop_at(0), now: each(21, max_amount)) == :unserved
  expect ids(day.unserved) == [0]
}

test "a late request can open the way to a stop that was unserved" {
  times = TravelTimes([[0, 99, 1], [1, 0, 99], [1, 1, 0]])
  var day = plan(times, [stop_at(1)], [Vehicle { capacity: 9, shift: Window { closes: 9 } }])
  expect ids(day.unserved) == [1]
  expect day.insert(stop_at(2), now: 4) == :served_by(0)
  expect visited_ids(day) == [[2, 1]] and day.unserved.is_empty()
}

test "a late request takes the cheapest gap even if an unserved stop then fits" {
  times = TravelTimes([[0, 99, 1, 2], [1, 0, 99, 99], [1, 1, 0, 3], [2, 99, 1, 0]])
  van = Vehicle { capacity: 9, shift: Window { closes: 9 } }
  var day = plan(times, [stop_at(1), stop_at(3)], [van, van])
  expect visited_ids(day) == [[3], []]
  expect day.insert(stop_at(2), now: 0) == :served_by(0)
  expect visited_ids(day) == [[3, 2, 1], []]
}

test "a late request can be at a new place" {
  var day = plan(TravelTimes([[0, 1], [1, 0]]), [stop_at(1)], [Vehicle { capacity: 9 }])
  place = day.add_place(inbound: [7, 3], outbound: [5, 8])
  expect day.insert(stop_at(place), now: 1) == :served_by(0)
  expect day.tours[0].visits[1].start == 4 and day.tours[0].back_at == 9
}

test "a late request that's refused changes nothing" {
  var day = plan(TravelTimes([[0, 1, 2], [1, 0, 1], [2, 1, 0]]), [], [Vehicle { capacity: 9 }])
  _ = day.insert(stop_at(1), now: 5)
  before = day
  expect day.insert(stop_at(1), now: 6) fails :repeated_id(1)
  expect day.insert(stop_at(3), now: 6) fails :unknown_place(_)
  expect day.insert(stop_at(2), now: 4) fails :earlier_than_last_request(5)
  expect day.add_place([1, 1, 1], [1, 1]) fails :wrong_number_of_times(3)
  expect day == before
}

test "no stop moves to make room for a late request" {
  times = TravelTimes([[0, 20, 25], [20, 0, 5], [25, 5, 0]])
  var day = plan(times, [call(1, 1, 1, service: 0), call(2, 2, 3, service: 0)], vans([7, 2]))
  expect day.tours[1].is_idle() and day.total_travel() == 50
  tours_before = day.tours
  place = day.add_place(inbound: [10, 30, 35], outbound: [10, 30, 35])
  expect day.insert(Stop { id: 3, place, load: 4 }, now: 0) == :unserved
  expect day.tours == tours_before
}

test "a van that's driving home, or is there, takes a late request on a new trip" {
  (now, expected) =
    each((15, "0 1@10 2@25 50"), (16, "0 1@10 25, 40 2@60 85"), (50, "0 1@10 25, 50 2@70 95"))
  var day = plan(road(), [call(1, 10, 6)], [reloading_van])
  expect day.insert(call(2, 20, 1), now) == :served_by(0)
  expect timetable(day.tours[0]) == expected
}

test "a late request may put off a later trip, within its windows" {
  (closes, outcome, expected) = each(
    (max_amount, Outcome.served_by(0), "0 1@10 3@20 40, 55 2@75 100"),
    (74, Outcome.unserved, "0 1@10 25, 40 2@60 85"),
  )
  var day = plan(road(), [call(1, 10, 6, 0, 20), call(2, 20, 6, 0, closes)], [reloading_van])
  expect day.insert(call(3, 15, 4, 0, 30), now: 12) == outcome
  expect timetable(day.tours[0]) == expected
}

test "a late request's new trip goes first if there's time, and otherwise after" {
  (now, expected) =
    each((150, "150 2@170 195, 210 1@220 235"), (151, "190 1@200 215, 230 2@250 275"))
  var day = plan(road(), [call(1, 10, 6, 200, 220)], [reloading_van])
  expect day.tours[0].departure == 190
  expect day.insert(call(2, 20, 6), now) == :served_by(0)
  expect timetable(day.tours[0]) == expected
}

test "a tie in capacity goes to the earlier vehicle, and then to an existing trip before a new one" {
  var day = plan(road(), [call(1, 10, 6, 200, 220)], [reloading_van])
  _ = day.insert(call(2, 0, 1), now: 0)
  expect trips_of(day.tours[0]).map(ids) == [[2, 1]]

  day = plan(road(), [call(1, 10, 6)], [Vehicle { ..reloading_van, capacity: 1 }, reloading_van])
  expect day.insert(call(2, 0, 1), now: 0) == :served_by(0)

  day = plan(
    road(),
    [call(1, 10, 6)],
    [Vehicle { ..reloading_van, shift: Window { closes: 9 } }, reloading_van],
  )
  expect day.insert(call(2, 0, 1), now: 0) == :served_by(0)
}

test "a small late request goes to the bike, and leaves the van for a large one" {
  var day = plan(road(), [], van_and_bike)
  expect day.insert(call(1, 10, 1), now: 0) == :served_by(1)
  expect day.insert(call(2, 20, 10), now: 0) == :served_by(0)
}

test "a small late request still goes to the van if it adds less travel there" {
  var day = plan(road(), [call(1, 20, 5)], van_and_bike)
  expect day.insert(call(2, 10, 1), now: 0) == :served_by(0)
}
