import ./model { Dice, Layout, Sample, Trips, positions, with_trip }
import ./planning { divide }

// Each list of stops with one of them taken out.
fn removals(stops: [Stop]) -> List<(Stop, List<Stop>)> {
  List.filled_by(stops.size, at => (stops[at], stops[..at] + stops[at + 1..]))
}

// Every way to swap two trips' stops or tails.
fn swaps(a: [Stop], b: [Stop]) -> List<(List<Stop>, List<Stop>)> {
  var found = List<(List<Stop>, List<Stop>)>()
  for i in 0..=a.size {
    for j in 0..=b.size {
      found.push((a[..i] + b[j..], b[..j] + a[i..]))
      if i < a.size and j < b.size {
        found.push((a[..i] + [b[j]] + a[i + 1..], b[..j] + [a[i]] + b[j + 1..]))
      }
    }
  }

  found
}

// Every way to move a stop from one vehicle's day to another's, or to swap stops or tails.
fn trades_between(a: Trips, b: Trips) -> List<(Trips, Trips)> {
  var found = List<(Trips, Trips)>()

  // An idle vehicle can take a tail too.
  partners: Trips = if b.is_empty() { [[]] } else { b }
  for i, stops in a {
    for (stop, rest) in removals(stops) {
      for position in positions(b, stop) { found.push((with_trip(a, i, rest), position.trips)) }
    }

    for j, others in partners {
      for (a_stops, b_stops) in swaps(stops, others) {
        found.push((with_trip(a, i, a_stops), with_trip(partners, j, b_stops)))
      }
    }
  }

  found
}

// Every way to move a stop within one vehicle's day, or to swap stops or tails between its trips.
fn rearrangements(trips: Trips) -> List<Trips> {
  var found = List<Trips>()
  for i, stops in trips {
    for (stop, rest) in removals(stops) {
      for position in positions(with_trip(trips, i, rest), stop) { found.push(position.trips) }
    }

    for j in i + 1..trips.size {
      for (a, b) in swaps(stops, trips[j]) { found.push(with_trip(with_trip(trips, j, b), i, a)) }
    }
  }

  found
}

fn expect_no_move_helps(sample: Sample, days: [Trips]) {
  for i, a in days {
    a_before = sample.day_travel(i, a) else panic("it can be driven")
    for trips in rearrangements(a) {
      travel = sample.day_travel(i, trips) else continue
      expect travel >= a_before
    }

    for j, b in days {
      if i == j { continue }
      b_before = sample.day_travel(j, b) else panic("it can be driven")
      for (a_trips, b_trips) in trades_between(a, b) {
        a_travel = sample.day_travel(i, a_trips) else continue
        b_travel = sample.day_travel(j, b_trips) else continue
        expect a_travel + b_travel >= a_before + b_before
      }
    }
  }
}

fn expect_no_needless_reload(sample: Sample, vehicle: Size, trips: Trips) {
  travel_before = sample.day_travel(vehicle, trips) else panic("it can be driven")
  for at in 1..trips.size {
    joined = with_trip(with_trip(trips, at, []), at - 1, trips[at - 1] + trips[at])
    travel = sample.day_travel(vehicle, joined) else continue
    expect travel > travel_before
  }
}

fn expect_no_needless_wait(sample: Sample, vehicle: Size, trips: Trips) {
  travel_before = sample.day_travel(vehicle, trips) else panic("it can be driven")
  for at, stops in trips {
    turned = with_trip(trips, at, stops.reversed())
    travel = sample.day_travel(vehicle, turned) else continue
    expect travel > travel_before
      or sample.waiting(vehicle, turned) >= sample.waiting(vehicle, trips)
  }
}

test "the search ends only when no change that NOTES.md lists would help" {
  (scale, seeds) = each((1, 2000), (5, 200))
  layout = each(Layout.all)
  has_reloads = each(false, true)
  for seed in 0..seeds {
    var dice = Dice(u32(seed))
    sample = dice.sample(layout, has_reloads, scale)
    Division { schedules, unserved } = divide(sample.times(), sample.stops, sample.fleet)
    days = schedules.map(each => each.trips)
    expect_no_move_helps(sample, days)
    for vehicle, trips in days {
      expect_no_needless_reload(sample, vehicle, trips)
      expect_no_needless_wait(sample, vehicle, trips)
      for trip in 0..trips.size { expect sample.emptied(days, vehicle, trip) is none }
    }

    for stop in unserved { expect not sample.can_make_room(days, stop) }
  }
}

// The number of unserved stops, and then the travel. The search's own `cost` is what's being
// tested.
fn badness(sample: Sample, division: Division) -> (Int, i128) {
  (division.unserved.size, sample.total_travel(division.schedules.map(each => each.trips)))
}

test "the better of the two searches is kept, and each is sometimes the better" {
  has_reloads = each(false, true)
  var plain_wins = 0, prompt_wins = 0
  for seed in 0..2000 {
    var dice = Dice(u32(seed))
    sample = dice.sample(:any_times, has_reloads)
    waits: ForcedWaits = if sample.fleet.all(vehicle => vehicle.reload is none) {
      :avoided
    } else {
      :banned
    }

    times = sample.times()
    plain = badness(sample, savings_and_moves(times, sample.stops, sample.fleet, :allowed))
    prompt = badness(sample, savings_and_moves(times, sample.stops, sample.fleet, waits))
    kept = badness(sample, better_start(times, sample.stops, sample.fleet))
    expect kept == if prompt < plain { prompt } else { plain }
    plain_wins += Int(plain < prompt)
    prompt_wins += Int(prompt < plain)
  }

  expect plain_wins > 0 and prompt_wins > 0
}

test "no plan is worse than what either search's savings and moves come to by themselves" {
  layout = each(Layout.any_times, Layout.distant_town)
  for seed in 0..2000 {
    var dice = Dice(u32(seed))
    sample = dice.sample(layout)
    times = sample.times()
    kept = badness(sample, divide(times, sample.stops, sample.fleet))
    for waits in [ForcedWaits.allowed, ForcedWaits.avoided] {
      expect kept <= badness(sample, savings_and_moves(times, sample.stops, sample.fleet, waits))
    }
  }
}

// The plan with no trip joined or reversed, and no fallback on the larger vehicles.
fn untidy_plan(sample: Sample) -> Division {
  times = sample.times()
  reloading = search_from_scratch(times, sample.stops, sample.fleet)
  single_trips = search_from_scratch(times, sample.stops, without_reloads(sample.fleet))
  if badness(sample, reloading) <= badness(sample, single_trips) { return reloading }

  schedules = sample.schedules(single_trips.schedules.map(each => each.trips))
  var division = Division { schedules, unserved: single_trips.unserved }
  division.settle(times, List.filled(sample.fleet.size, true))
  division.rework(times)
  division
}

test "tidying and the fallbacks never make a plan worse, and sometimes make it better" {
  layout = each(Layout.all)
  var better_days = 0
  for seed in 0..1500 {
    var dice = Dice(u32(seed))
    sample = dice.sample(layout, has_reloads: true)
    kept = badness(sample, divide(sample.times(), sample.stops, sample.fleet))
    untidy = badness(sample, untidy_plan(sample))
    expect kept <= untidy
    better_days += Int(kept < untidy)
  }

  expect better_days > 0
}
