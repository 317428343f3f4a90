// 1,000 stops on 20 vans that reload have to be planned in a few seconds. It's slowest with tiny
// vans and no end to the shift, since one van then makes hundreds of trips.
import random
import tours { Stop, Time, TravelTimes, Vehicle, Window, max_amount }

const stop_count = 1000
const van_count = 20

const time_limit = 5s

// Times are in minutes.
table Day      | capacity: Int | closes: Int | has_windows: Bool {
  plain        | 80            | 600         | false
  with_windows | 80            | 900         | true
  tiny_vans    | 10            | max_amount  | false
}

fn is_planned_quickly(day: Day) -> Bool {
  var rng = random.new(1)
  points = [(20, 20)] + List.filled_by(stop_count, _ => (rng.below(41), rng.below(41)))
  times = TravelTimes(points.map(a => points.map(b => Time((a.0 - b.0).abs() + (a.1 - b.1).abs()))))
  stops = List.filled_by(stop_count, n => {
    opens = rng.below(720)
    window = if day.has_windows { Window { opens, closes: opens + 120 } } else { Window {} }
    Stop { id: n, place: n + 1, load: 1 + rng.below(9), service: 5, window }
  })

  van = Vehicle { capacity: day.capacity, shift: Window { closes: day.closes }, reload: 20 }

  // A busy machine can spoil one measurement.
  for _ in 0..3 {
    started = Clock.monotonic()
    plan = tours.plan(copy times, stops, List.filled(van_count, van))
    taken = Clock.monotonic() - started
    Log.line("{day.name}: {taken}, with {plan.unserved.size} unserved")
    if not plan.unserved.is_empty() { return false }
    if taken <= time_limit { return true }
  }

  false
}

fn main() -> u8 {
  if Day.all.all(is_planned_quickly) { 0 } else { 1 }
}
