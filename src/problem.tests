test "a row holds the times from its place" {
  times = TravelTimes([[0, 3], [8, 0]])
  expect times.place_count() == 2
  expect times.between(depot, 1) == 3 and times.between(1, depot) == 8
}

test "travel times have to be a square with zeros on its diagonal" {
  expect TravelTimes([]) fails :no_depot
  expect TravelTimes([[0, 1], [1]]) fails :wrong_number_of_times(1)
  expect TravelTimes([[0, 1, 2], [1, 0, 2]]) fails :wrong_number_of_times(0)
  expect TravelTimes([[0, 1], [1, 9999]]) fails :nonzero_time_to_itself(1)
}
