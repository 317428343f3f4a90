// Random days, checked against the slow model and against the plans for other fleets.
import tours { Plan, Vehicle, Window, plan }
import /src/model { Dice, Layout, Sample }
import /src/roads { ids }
import ./plan_model { expect_cancels, expect_changes, expect_inserts, expect_rules }

test "plans for random problems keep the rules" {
  has_reloads = each(false, true)
  for seed in 0..2000 {
    var dice = Dice(u32(seed))
    sample = dice.sample(:any_times, has_reloads)
    expect_rules(sample, plan(sample.times(), sample.stops, sample.fleet))
  }
}

test "no day is planned worse than with no reload times" {
  var better_days = 0
  for seed in 0..4000 {
    var dice = Dice(u32(seed))
    sample = dice.sample(if seed % 3 == 0 { :distant_town } else { :any_times }, has_reloads: true)
    day = plan(sample.times(), sample.stops, sample.fleet)
    single =
      plan(sample.times(), sample.stops, sample.fleet.map(van => Vehicle { ..van, reload: none }))
    expect (day.unserved.size, day.total_travel()) <= (single.unserved.size, single.total_travel())
    better_days += Int(day.unserved.size < single.unserved.size)
  }

  expect better_days > 500
}

test "adding smaller vehicles to a fleet of up to three capacities never serves fewer stops" {
  (scale, seeds) = each((1, 1500), (3, 150))
  has_reloads = each(false, true)
  for seed in 0..seeds {
    var dice = Dice(u32(seed))
    sample = dice.sample(Layout.all[seed % 3], has_reloads, scale)
    day = plan(sample.times(), sample.stops, sample.fleet)
    expect_rules(sample, day)
    capacities = Set.of(sample.fleet.map(vehicle => vehicle.capacity)).keys().sorted()
    for least in capacities.last_items(3) {
      mine = sample.fleet.filter(vehicle => vehicle.capacity >= least)
      expect day.unserved.size <= plan(sample.times(), sample.stops, mine).unserved.size
    }
  }
}

fn add_random_place(edit dice: Dice, edit sample: Sample, edit day: Plan) {
  inbound = List.filled_by(sample.rows.size, _ => dice.amount(9))
  outbound = List.filled_by(sample.rows.size, _ => dice.amount(9))
  expect day.add_place(inbound, outbound) == sample.rows.size
  for place, time in inbound { sample.rows[place].push(time) }
  sample.rows.push(outbound + [0])
}

test "random late requests take the cheapest gap, and disturb nothing" {
  has_reloads = each(false, true)
  var ways_opened = 0
  for seed in 0..2000 {
    var dice = Dice(u32(seed))
    var sample = dice.sample(:any_times, has_reloads)
    var day = plan(sample.times(), sample.stops, sample.fleet)
    for now in List.filled_by(6, _ => dice.amount(30)).sorted() {
      if dice.below(2) == 0 { add_random_place(edit dice, edit sample, edit day) }
      request = dice.stop(sample.stops.size, sample.rows.size)
      unserved_before = day.unserved.size
      expect_inserts(edit sample, edit day, request, now)
      ways_opened += Int(day.unserved.size < unserved_before)
    }
  }

  // Some of the requests bring an unserved stop in with them.
  expect ways_opened > 0
}

test "random cancellations among late requests fail or succeed as the slow model says" {
  has_reloads = each(false, true)
  var rooms_taken = 0, shortcuts = 0, too_late = 0
  for seed in 0..2000 {
    var dice = Dice(u32(seed))
    var sample = dice.sample(:any_times, has_reloads)
    var day = plan(sample.times(), sample.stops, sample.fleet)
    id_count = sample.stops.size + 1
    for clock in List.filled_by(12, _ => dice.amount(15)).sorted() {
      id = dice.below(id_count)
      if not ids(sample.stops).has(id) and dice.below(3) > 0 {
        request = dice.stop(id, sample.rows.size)
        expect_inserts(edit sample, edit day, request, max(clock, day.now))
        continue
      }

      now = if dice.below(8) == 0 { dice.amount(15) } else { clock }
      waiting = day.unserved.count(stop => stop.id != id)
      error = expect_cancels(edit sample, edit day, id, now)
      rooms_taken += Int(day.unserved.size < waiting)
      shortcuts += Int(error is some(:needed_as_shortcut(_)))
      too_late += Int(error is some(:already_set_off(_)))
    }
  }

  expect rooms_taken > 50 and shortcuts > 50 and too_late > 50
}

test "random window changes among other calls fail or succeed as the slow model says" {
  has_reloads = each(false, true)
  var rooms_taken = 0, newly_served = 0, misfits = 0, too_late = 0
  for seed in 0..2000 {
    var dice = Dice(u32(seed))
    var sample = dice.sample(:any_times, has_reloads)
    var day = plan(sample.times(), sample.stops, sample.fleet)
    id_count = sample.stops.size + 1
    for clock in List.filled_by(12, _ => dice.amount(15)).sorted() {
      drawn = dice.stop(dice.below(id_count), sample.rows.size)
      known = sample.stops.first_where(stop => stop.id == drawn.id)?.window
      if dice.below(4) == 0 {
        if known is none {
          expect_inserts(edit sample, edit day, drawn, max(clock, day.now))
        } else {
          _ = expect_cancels(edit sample, edit day, drawn.id, clock)
        }

        continue
      }

      var window = drawn.window, is_wider = false
      if known is some(current) and dice.below(2) == 0 {
        window = Window {
          opens: min(window.opens, current.opens),
          closes: max(window.closes, current.closes),
        }

        is_wider = true
      }

      now = if dice.below(8) == 0 { dice.amount(15) } else { clock }
      waiting = ids(day.unserved)
      error = expect_changes(edit sample, edit day, drawn.id, window, now)
      expect not (is_wider and error is some(:does_not_fit(_)))
      joined = waiting.filter(id => not ids(day.unserved).has(id))
      rooms_taken += joined.count(id => id != drawn.id)
      newly_served += joined.count(id => id == drawn.id)
      misfits += Int(error is some(:does_not_fit(_)))
      too_late += Int(error is some(:already_set_off(_)))
    }
  }

  expect rooms_taken > 10 and newly_served > 50 and misfits > 50 and too_late > 50
}
