import ./src/model { Dice, Sample, ids, road, stop_at }

fn Plan.visited_ids(self) -> List<List<Int>> { @tours.map(tour => ids(tour.stops())) }

fn expect_drivable(sample: Sample, vehicle: Vehicle, tour: Tour) {
  var place = 0, clock = tour.departure
  for visit in tour.visits {
    expect visit.arrival == clock + sample.rows[place][visit.stop.place]
    expect visit.arrival <= visit.start and visit.end == visit.start + visit.stop.service
    expect visit.stop.window.opens <= visit.start <= visit.stop.window.closes
    (place, clock) = (visit.stop.place, visit.end)
  }

  expect tour.back_at == clock + sample.rows[place][0]
  expect vehicle.shift.opens <= tour.departure and tour.back_at <= vehicle.shift.closes
  expect tour.load == tour.visits.sum(visit => visit.stop.load) and tour.load <= vehicle.capacity
  expect sample.drive(vehicle, tour.departure, tour.stops()) == tour.travel
}

fn expect_rules(sample: Sample, day: Plan) {
  listed = day.tours.flat_map(tour => tour.stops()) + day.unserved
  expect listed.sorted_by(stop => stop.id) == sample.stops
  for vehicle, tour in day.tours { expect_drivable(sample, sample.fleet[vehicle], tour) }
  for stop in day.unserved { expect insertion_costs(sample, day, stop).is_empty() }
  expect ids(day.unserved).is_sorted()
}

// The extra travel of each way to insert a stop.
fn insertion_costs(sample: Sample, day: Plan, stop: Stop) -> List<Int> {
  var costs = List<Int>()
  for number, tour in day.tours {
    vehicle = sample.fleet[number]
    stops = tour.stops()
    for at in 0..=stops.size {
      travel =
        sample.drive(vehicle, vehicle.shift.opens, stops[..at] + [stop] + stops[at..]) else continue
      costs.push(travel - tour.travel)
    }
  }

  costs
}

test "plans for random problems keep the rules" {
  for seed in 0..2000 {
    var dice = Dice(u32(seed))
    sample = dice.sample()
    expect_rules(sample, plan(sample.times(), sample.stops, sample.fleet))
  }
}

test "with no stops every vehicle is idle, and with no vehicles every stop is unserved" {
  quiet = plan(road(1), [], [Vehicle { capacity: 1 }])
  expect quiet.tours[0].is_idle() and quiet.total_travel() == 0
  expect ids(plan(road(3), [stop_at(2), stop_at(1)], []).unserved) == [1, 2]
}

test "a limit may be met exactly, but not missed by one" {
  stop = Stop { id: 7, place: 3, load: 5, service: 2, window: Window { opens: 13, closes: 13 } }
  exact = Vehicle { capacity: 5, shift: Window { opens: 10, closes: 18 } }
  expect plan(road(4), [stop], [exact]).visited_ids() == [[7]]

  unfit = each(
    Vehicle { ..exact, capacity: 4 },
    Vehicle { ..exact, shift: Window { opens: 11 } },
    Vehicle { ..exact, shift: Window { closes: 17 } },
  )
  expect plan(road(4), [stop], [unfit]).unserved == [stop]
}

test "a stop needs a known place and an id of its own" {
  expect plan(road(2), [stop_at(2)], []) fails :unknown_place(Stop { id: 2, .. })
  expect plan(road(3), [stop_at(1), Stop { id: 1, place: 2 }], []) fails :repeated_id(1)
}
