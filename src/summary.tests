import ./model { Dice }

test "a head and a tail judge a trip as driving it does, wherever it's cut" {
  for seed in 0..2000 {
    var dice = Dice(u32(seed))
    sample = dice.sample()
    times = sample.times()
    stops = sample.stops.first_items(dice.below(4))
    for vehicle in sample.fleet {
      for cut in 0..=stops.size {
        var head = Head.empty(vehicle.shift.opens), tail = Tail.empty()
        for stop in stops[..cut] { head = head.followed_by(times, stop) }
        for stop in reverse stops[cut..] { tail = tail.preceded_by(times, stop) }
        expect joined_travel(times, vehicle, head, tail)
          == sample.drive(vehicle, vehicle.shift.opens, stops)
      }
    }
  }
}
