// Stops that no vehicle can serve mustn't be tried over and over. A fleet of one size gets its
// trips in a single round of savings, and one of many sizes needs many rounds, so the first is the
// yardstick for the second, whatever the machine's speed.
import random
import tours { Stop, Time, TravelTimes, Vehicle, Window }
import ./support/stopwatch { in_three_tries, time_taken }

// Times are in minutes.
const shift = Window { opens: 8 * 60, closes: 18 * 60 }

const van_count = 25
const servable_count = 300
const stop_count = 1200

const truck = Vehicle { capacity: 30, shift }

const slowdown_limit = 4

// Each limit that can keep a stop off the vans. With `needs_the_truck`, it's only unservable once
// the truck has gone to another. `up` and `down` are the times between the valley and the hill.
table Obstacle    | load: Int | service: Int | opens: Int | closes: Int | up: Int | down: Int {
  too_heavy       | 31        | 5            | 0          | 1440        | 0       | 0
  needs_the_truck | 30        | 5            | 0          | 1440        | 0       | 0
  takes_too_long  | 1         | 601          | 0          | 1440        | 0       | 0
  due_earlier     | 1         | 5            | 0          | 479         | 0       | 0
  due_tomorrow    | 1         | 5            | 1920       | 2520        | 0       | 0
  too_far_out     | 1         | 5            | 0          | 1440        | 600     | 0
  too_far_back    | 1         | 5            | 0          | 1440        | 0       | 600
}

// The depot and the servable stops are in a valley, and the other stops are on a hill.
fn travel_times(obstacle: Obstacle) -> TravelTimes {
  var rng = random.new(1)
  points = List.filled_by(stop_count + 1, place => {
    (rng.below(20), rng.below(20), place > servable_count)
  })

  TravelTimes(points.map(((x, y, starts_high)) => points.map(((to_x, to_y, ends_high)) => {
    slope = if ends_high { obstacle.up } else { obstacle.down }
    Time((x - to_x).abs() + (y - to_y).abs() + if starts_high == ends_high { 0 } else { slope })
  })))
}

fn stop_at(obstacle: Obstacle, place: Size) -> Stop {
  if place <= servable_count { return Stop { id: place, place, load: 1, service: 5 } }

  window = Window { opens: obstacle.opens, closes: obstacle.closes }
  Stop { id: place, place, load: obstacle.load, service: obstacle.service, window }
}

fn time_to_plan(times: TravelTimes, stops: [Stop], vans: [Vehicle]) -> Duration {
  time_taken(() => { _ = tours.plan(times, stops, vans + [truck]) })
}

fn is_quick(obstacle: Obstacle) -> Bool {
  times = travel_times(obstacle)
  stops = List.filled_by(stop_count, n => stop_at(obstacle, n + 1))
  mixed = List.filled_by(van_count, n => Vehicle { capacity: n + 1, shift })
  uniform = List.filled(van_count, mixed[van_count - 1])
  in_three_tries(() => {
    with_mixed = time_to_plan(times, stops, mixed)
    with_uniform = time_to_plan(times, stops, uniform)
    Log.line(
      "{obstacle.name}: {with_mixed} for vans of many sizes, and {with_uniform} for one size"
    )
    with_mixed <= with_uniform * slowdown_limit
  })
}

fn main() -> u8 {
  slow = Obstacle.all.filter(obstacle => not is_quick(obstacle))
  if slow.is_empty() { return 0 }
  Log.line("too slow: {slow}")
  1
}
