import ./model { Dice, Sample }

// Each list of stops with one of them taken out.
fn removals(stops: [Stop]) -> List<(Stop, List<Stop>)> {
  List.filled_by(stops.size, at => (stops[at], stops[..at] + stops[at + 1..]))
}

fn insertions(stops: [Stop], stop: Stop) -> List<List<Stop>> {
  List.filled_by(stops.size + 1, at => stops[..at] + [stop] + stops[at..])
}

// Every way to move a stop from a to b, to swap two stops or to swap tails.
fn trades(a: [Stop], b: [Stop]) -> List<(List<Stop>, List<Stop>)> {
  var found = List<(List<Stop>, List<Stop>)>()
  for (stop, rest) in removals(a) {
    for longer in insertions(b, stop) { found.push((rest, longer)) }
  }

  for i in 0..=a.size {
    for j in 0..=b.size {
      found.push((a[..i] + b[j..], b[..j] + a[i..]))
      if i < a.size and j < b.size {
        found.push((a[..i] + [b[j]] + a[i + 1..], b[..j] + [a[i]] + b[j + 1..]))
      }
    }
  }

  found
}

fn expect_no_move_helps(sample: Sample, routes: [Route]) {
  for i, a in routes {
    for (stop, rest) in removals(a.stops) {
      for reordered in insertions(rest, stop) {
        travel = sample.drive(a.vehicle, a.ready, reordered) else continue
        expect travel >= a.travel
      }
    }

    for j, b in routes {
      if i == j { continue }
      for (a_stops, b_stops) in trades(a.stops, b.stops) {
        a_travel = sample.drive(a.vehicle, a.ready, a_stops) else continue
        b_travel = sample.drive(b.vehicle, b.ready, b_stops) else continue
        expect a_travel + b_travel >= a.travel + b.travel
      }
    }
  }
}

test "the search ends only when no move helps, no tour is worth emptying and no room can be made" {
  (scale, seeds) = each((1, 2000), (5, 200))
  has_spare_vans = each(false, true)
  for seed in 0..seeds {
    var dice = Dice(u32(seed))
    sample = if has_spare_vans { dice.distant_town(scale) } else { dice.sample(scale) }
    Division { routes, unserved } = divide(sample.times(), sample.stops, sample.fleet)
    expect_no_move_helps(sample, routes)
    tours = routes.map(route => route.stops)
    for vehicle in 0..tours.size { expect sample.emptied(tours, vehicle) is none }
    for stop in unserved { expect not sample.can_make_room(tours, stop) }
  }
}

// The number of unserved stops, and then the travel. The search's own `cost` is what's being
// tested.
fn badness(sample: Sample, division: Division) -> (Int, i128) {
  travel = division.routes.sum(each => {
    i128(sample.drive(each.vehicle, each.ready, each.stops) else panic("a route can be driven"))
  })

  (division.unserved.size, travel)
}

test "the better of the two searches is kept, and each is sometimes the better" {
  var plain_wins = 0, prompt_wins = 0
  for seed in 0..2000 {
    var dice = Dice(u32(seed))
    sample = dice.sample()
    times = sample.times()
    plain = badness(sample, search(times, sample.stops, sample.fleet, :allowed))
    prompt = badness(sample, search(times, sample.stops, sample.fleet, :avoided))
    kept = badness(sample, better_search(times, sample.stops, sample.fleet))
    expect kept == if prompt < plain { prompt } else { plain }
    plain_wins += Int(plain < prompt)
    prompt_wins += Int(prompt < plain)
  }

  expect plain_wins > 0 and prompt_wins > 0
}

test "no plan is worse than what either search's savings and moves come to by themselves" {
  has_spare_vans = each(false, true)
  for seed in 0..2000 {
    var dice = Dice(u32(seed))
    sample = if has_spare_vans { dice.distant_town() } else { dice.sample() }
    times = sample.times()
    kept = badness(sample, divide(times, sample.stops, sample.fleet))
    for waits in ForcedWaits.all {
      expect kept <= badness(sample, search(times, sample.stops, sample.fleet, waits))
    }
  }
}
