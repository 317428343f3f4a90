// Falling back on the larger vehicles may make a day about four times as slow, but only if stops
// are left unserved. A fleet of one size has nothing to fall back on, so that's the yardstick,
// whatever the machine's speed.
import random
import tours { Stop, TravelTimes, Vehicle, Window }
import ./support/stopwatch { in_three_tries, time_taken }
import ./support/town

const stop_count = 1500

table Day      | van_count: Int | reloads: Bool | serves_all: Bool | slowdown_limit: Int {
  enough_vans  | 120            | false         | true             | 2
  reloading    | 30             | true          | true             | 2
  too_few_vans | 30             | false         | false            | 7
}

fn time_to_plan(day: Day, times: TravelTimes, stops: [Stop], smaller_count: Int) -> Duration {
  fleet = List.filled_by(day.van_count, n => Vehicle {
    capacity: if n < smaller_count { 79 - n } else { 80 },
    shift: Window { closes: 600 },
    reload: if day.reloads { 20 } else { none },
  })

  time_taken(() => {
    plan = tours.plan(times, stops, fleet)
    if plan.unserved.is_empty() != day.serves_all { panic("it isn't the day that was meant") }
  })
}

fn is_quick(day: Day) -> Bool {
  var rng = random.new(1)
  times = town.travel_times(edit rng, stop_count)
  stops = List.filled_by(stop_count, n => town.stop(edit rng, n))
  in_three_tries(() => {
    with_mixed = time_to_plan(day, times, stops, 5)
    with_uniform = time_to_plan(day, times, stops, 0)
    Log.line("{day.name}: {with_mixed} for vans of six sizes, and {with_uniform} for one size")
    with_mixed <= with_uniform * day.slowdown_limit
  })
}

fn main() -> u8 {
  if Day.all.all(is_quick) { 0 } else { 1 }
}
