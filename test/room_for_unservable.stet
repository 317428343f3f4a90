// Looking for room mustn't make thousands of unservable stops slow. It's hardest with a long tour
// whose stops could all move. With one truck none can, so that's the yardstick for two trucks,
// whatever the machine's speed.
import random
import tours { Stop, TravelTimes, Vehicle, Window }
import ./support/stopwatch { in_three_tries, time_taken }
import ./support/town

const servable_count = 1000
const stop_count = 3000

const truck = Vehicle { capacity: 2000, shift: Window { opens: 100, closes: 100_000 } }

const slowdown_limit = 4

const unservable: List<Stop> = [
  Stop { id: 0, place: 0, load: 2001 },
  Stop { id: 0, place: 0, service: 100_000 },
  Stop { id: 0, place: 0, window: Window { closes: 99 } },
  Stop { id: 0, place: 0, window: Window { opens: 100_001 } },
]

fn time_to_plan(times: TravelTimes, stops: [Stop], fleet: [Vehicle]) -> Duration {
  time_taken(() => {
    plan = tours.plan(times, stops, fleet)
    if plan.unserved.size != stop_count - servable_count { panic("the wrong stops are served") }
  })
}

fn main() -> u8 {
  var rng = random.new(1)
  points = List.filled_by(servable_count + 1, _ => (rng.below(100), rng.below(100)))
  times = town.grid_times(points)
  stops = List.filled_by(stop_count, id => if id < servable_count {
    Stop { id, place: id + 1, load: 1, service: 5 }
  } else {
    Stop { ..unservable[id % unservable.size], id, place: 1 + rng.below(servable_count) }
  })

  is_quick = in_three_tries(() => {
    with_two = time_to_plan(times, stops, [truck, truck])
    with_one = time_to_plan(times, stops, [truck])
    Log.line("{with_two} for two trucks, and {with_one} for one")
    with_two <= with_one * slowdown_limit
  })

  if is_quick { 0 } else { 1 }
}
