import ./problem { Vehicle, Window }
import ./roads { ids, road, stop_at }

test "a stop goes to the route that it lengthens least" {
  times = road()
  van = Vehicle { capacity: 9 }
  var schedules: List<Schedule> = [
    Schedule(times, van, 0, [[stop_at(1)]]),
    Schedule(times, van, 0, [[stop_at(2), stop_at(5)]]),
  ]
  expect insert_one(times, edit schedules, stop_at(3)) == 1
  expect ids(schedules[1].trips[0]) == [2, 3, 5]
}

test "when there isn't room for all, the cheapest stops get it" {
  times = road()
  var schedules: List<Schedule> = [Schedule(times, Vehicle { capacity: 2 }, 0, [])]
  expect ids(insert_all(times, edit schedules, [stop_at(5), stop_at(1), stop_at(2)])) == [5]
}

test "a stop that can only be reached through another is inserted after it" {
  times = TravelTimes([[0, 99, 1], [1, 0, 99], [1, 1, 0]])
  var schedules: List<Schedule> = [
    Schedule(times, Vehicle { capacity: 9, shift: Window { closes: 3 } }, 0, []),
  ]
  expect insert_all(times, edit schedules, [stop_at(1), stop_at(2)]).is_empty()
  expect ids(schedules[0].trips[0]) == [2, 1]
}

test "no stop is inserted on a leg that has begun" {
  times = road()
  (begun_legs, expected) = each((0, "[1, 2, 5]"), (1, "[2, 5, 1]"), (2, "[2, 5, 1]"), (3, "[2, 5]"))
  var schedules: List<Schedule> = [
    Schedule(times, Vehicle { capacity: 9 }, 0, [[stop_at(2), stop_at(5)]], begun_legs),
  ]
  _ = insert_one(times, edit schedules, stop_at(1))
  expect "{ids(schedules[0].trips[0])}" == expected
}
