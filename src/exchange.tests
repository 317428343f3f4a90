import ./model { Dice }

test "an exchange is found just when trying every one would find one" {
  var found_count = 0, missing_count = 0, bridges = 0
  for seed in 0..3000 {
    var dice = Dice(u32(seed))
    sample = dice.sample(if seed % 2 == 0 { :any_times } else { :distant_town }, scale: 2)
    times = sample.times()
    for vehicle, trips in dice.scattered_days(sample) {
      // No vehicle reloads, so each has one trip at most.
      stops = trips.flatten()
      route = Route(times, sample.fleet[vehicle], sample.fleet[vehicle].shift.opens, stops)
      may_leave = stops.map(_ => dice.below(3) > 0)
      stop = dice.stop(sample.stops.size, sample.rows.size)
      if find(times, route, may_leave, stop) is some(Exchange { leaving, at }) {
        rest = stops[..leaving] + stops[leaving + 1..]
        expect may_leave[leaving]
        expect sample.day_travel(vehicle, [rest[..at] + [stop] + rest[at..]]) is not none
        found_count += 1
        bridges += Int(sample.day_travel(vehicle, [rest]) is none)
      } else {
        for at in 0..stops.size {
          expect not (may_leave[at]
            and sample.can_add(vehicle, trips, 0, stops[..at] + stops[at + 1..], stop))
        }

        missing_count += 1
      }
    }
  }

  // In some, the route would be late without either stop, since each is a shortcut.
  expect found_count > 1000 and missing_count > 1000 and bridges > 0
}
