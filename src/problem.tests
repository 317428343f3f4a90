test "a row holds the times from its place" {
  times = TravelTimes([[0, 3], [8, 0]])
  expect times.place_count() == 2
  expect times.between(depot, 1) == 3 and times.between(1, depot) == 8
}

test "travel times have to be a square with zeros on its diagonal" {
  expect TravelTimes([]) fails :no_depot
  expect TravelTimes([[0, 1], [1]]) fails :wrong_number_of_times(1)
  expect TravelTimes([[0, 1, 2], [1, 0, 2]]) fails :wrong_number_of_times(0)
  expect TravelTimes([[0, 1], [1, 9999]]) fails :nonzero_time_to_itself(1)
}

test "a window may be a single moment, but not backward or out of range" {
  expect Window.checked(5, 5) == Window { opens: 5, closes: 5 }
  (opens, closes) = each((6, 5), (-1, 5), (0, max_amount + 1))
  expect Window.checked(opens, closes) is none
}
