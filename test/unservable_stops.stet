// Stops that no vehicle can serve mustn't be tried over and over. A fleet of one size gets its
// trips in a single round of savings, and one of many sizes needs many rounds, so the first is the
// yardstick for the second, whatever the machine's speed.
import random
import tours { Stop, Time, TravelTimes, Vehicle, Window }

// Times are in minutes.
const shift = Window { opens: 8 * 60, closes: 18 * 60 }
const tomorrow = Window { opens: 32 * 60, closes: 42 * 60 }

const van_count = 100
const servable_count = 400
const stop_count = 2000

const slowdown_limit = 6

// The best of a few runs, since the machine may be busy.
fn time_to_plan(times: TravelTimes, stops: [Stop], fleet: [Vehicle]) -> Duration {
  runs = List.filled_by(3, _ => {
    started = Clock.monotonic()
    _ = tours.plan(times, stops, fleet)
    Clock.monotonic() - started
  })

  runs.min() else panic("there was a run")
}

fn main() -> u8 {
  var rng = random.new(1)
  points = List.filled_by(stop_count + 1, _ => (rng.below(20), rng.below(20)))
  times = TravelTimes(points.map(a => points.map(b => Time((a.0 - b.0).abs() + (a.1 - b.1).abs()))))
  stops = List.filled_by(stop_count, id => Stop {
    id,
    place: id + 1,
    load: 20 + rng.below(60),
    service: 5,
    window: if id < servable_count { shift } else { tomorrow },
  })

  mixed = List.filled_by(van_count, n => Vehicle { capacity: 150 + 2 * n, shift })
  with_mixed = time_to_plan(times, stops, mixed)
  with_uniform = time_to_plan(times, stops, List.filled(van_count, mixed[van_count - 1]))
  if with_mixed <= with_uniform * slowdown_limit { return 0 }
  Log.line("a mixed fleet took {with_mixed}, and a fleet of one size {with_uniform}")
  1
}
