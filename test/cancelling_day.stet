// With 1,000 stops, a cancellation or a window change has to be about as quick as a late request.
// It's slowest when one van has all the work, or when many unserved stops are waiting for room.
import random
import tours { Plan, Stop, Time, TravelTimes, Vehicle, Window, max_amount }

const stop_count = 1000
const change_count = 100

const greatest_ratio = 5

// Times are in minutes.
table Day      | van_count: Int | capacity: Int | closes: Int {
  plain        | 20             | 80            | 600
  too_few_vans | 2              | 80            | 900
  tiny_van     | 1              | 10            | max_amount
}

fn planned(day: Day) -> Plan {
  var rng = random.new(1)
  points = [(20, 20)] + List.filled_by(stop_count, _ => (rng.below(41), rng.below(41)))
  times = TravelTimes(points.map(a => points.map(b => Time((a.0 - b.0).abs() + (a.1 - b.1).abs()))))
  stops = List.filled_by(stop_count, n => Stop {
    id: n,
    place: n + 1,
    load: 1 + rng.below(9),
    service: 5,
  })

  van = Vehicle { capacity: day.capacity, shift: Window { closes: day.closes }, reload: 20 }
  tours.plan(times, stops, List.filled(day.van_count, van))
}

fn cancels_quickly(day: Day) -> Bool {
  var plan = planned(day)

  // A busy machine can spoil one measurement.
  for _ in 0..3 {
    stops = plan.tours.flat_map(tour => tour.stops()).first_items(change_count)
    changing_started = Clock.monotonic()
    for stop in stops {
      _ = plan.change_window(stop.id, Window { closes: day.closes }, now: 0)
    }

    started = Clock.monotonic()
    for stop in stops { _ = plan.cancel(stop.id, now: 0) }
    halfway = Clock.monotonic()
    for stop in stops { _ = plan.insert(stop, now: 0) }
    (cancelling, inserting) = (halfway - started, Clock.monotonic() - halfway)
    Log.line("{day.name}: {cancelling} to cancel {stops.size} stops, and {inserting} to ask again")
    changing = started - changing_started
    Log.line("{day.name}: {changing} to change their windows")
    if max(cancelling, changing) <= inserting * greatest_ratio { return true }
  }

  false
}

fn main() -> u8 {
  if Day.all.all(cancels_quickly) { 0 } else { 1 }
}
