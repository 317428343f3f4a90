import ./model { Dice }

test "a trip is emptied just as the slow model does it, or else nothing changes" {
  has_reloads = each(false, true)
  var emptied = 0, kept = 0
  for seed in 0..2000 {
    var dice = Dice(u32(seed))
    sample = dice.sample(if seed % 3 == 0 { :any_times } else { :distant_town }, has_reloads)
    var days = dice.scattered_days(sample)
    var schedules = sample.schedules(days)
    for vehicle in 0..days.size {
      for trip in reverse 0..days[vehicle].size {
        empty_trip(sample.times(), edit schedules, vehicle, trip)
        after = sample.emptied(days, vehicle, trip)
        if after is none { kept += 1 } else { emptied += 1 }
        days = after else days
        expect schedules.map(schedule => schedule.trips) == days
      }
    }
  }

  expect emptied > 1000 and kept > 1000
}
