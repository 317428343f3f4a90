// Falling back on the larger vehicles may make a day about four times as slow, but only if stops
// are left unserved. A fleet of one size has nothing to fall back on, so that's the yardstick,
// whatever the machine's speed.
import random
import tours { Stop, Time, TravelTimes, Vehicle, Window }

const stop_count = 1500

table Day      | van_count: Int | reloads: Bool | serves_all: Bool | slowdown_limit: Int {
  enough_vans  | 120            | false         | true             | 2
  reloading    | 30             | true          | true             | 2
  too_few_vans | 30             | false         | false            | 7
}

fn time_to_plan(day: Day, times: TravelTimes, stops: [Stop], smaller_count: Int) -> Duration {
  fleet = List.filled_by(day.van_count, n => Vehicle {
    capacity: if n < smaller_count { 79 - n } else { 80 },
    shift: Window { closes: 600 },
    reload: if day.reloads { 20 } else { none },
  })

  started = Clock.monotonic()
  plan = tours.plan(times, stops, fleet)
  if plan.unserved.is_empty() != day.serves_all { panic("it isn't the day that was meant") }
  Clock.monotonic() - started
}

fn is_quick(day: Day) -> Bool {
  var rng = random.new(1)
  points = [(20, 20)] + List.filled_by(stop_count, _ => (rng.below(41), rng.below(41)))
  times = TravelTimes(points.map(a => points.map(b => Time((a.0 - b.0).abs() + (a.1 - b.1).abs()))))
  stops = List.filled_by(stop_count, n => Stop {
    id: n,
    place: n + 1,
    load: 1 + rng.below(9),
    service: 5,
  })

  // A busy machine can spoil one measurement.
  for _ in 0..3 {
    with_mixed = time_to_plan(day, times, stops, 5)
    with_uniform = time_to_plan(day, times, stops, 0)
    Log.line("{day.name}: {with_mixed} for vans of six sizes, and {with_uniform} for one size")
    if with_mixed <= with_uniform * day.slowdown_limit { return true }
  }

  false
}

fn main() -> u8 {
  if Day.all.all(is_quick) { 0 } else { 1 }
}
