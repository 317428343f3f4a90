import ./model { Dice }

test "a route is emptied just as the slow model does it, or else nothing changes" {
  var emptied = 0, kept = 0
  for seed in 0..2000 {
    var dice = Dice(u32(seed))
    sample = if seed % 3 == 0 { dice.sample() } else { dice.distant_town() }
    var tours = dice.scattered_tours(sample)
    var routes = sample.routes(tours)
    for vehicle in 0..tours.size {
      if tours[vehicle].is_empty() { continue }
      empty_route(sample.times(), edit routes, vehicle)
      tours = sample.emptied(tours, vehicle) else tours
      expect routes.map(route => route.stops) == tours
      if tours[vehicle].is_empty() { emptied += 1 } else { kept += 1 }
    }
  }

  expect emptied > 1000 and kept > 1000
}
