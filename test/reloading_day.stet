// 1,000 stops on 20 vans that reload have to be planned in a few seconds. It's slowest with tiny
// vans and no end to the shift, since one van then makes hundreds of trips.
import random
import tours { Vehicle, Window, max_amount }
import ./support/stopwatch { in_three_tries, time_taken }
import ./support/town

const stop_count = 1000
const van_count = 20

const time_limit = 5s

// Times are in minutes.
table Day      | capacity: Int | closes: Int | has_windows: Bool {
  plain        | 80            | 600         | false
  with_windows | 80            | 900         | true
  tiny_vans    | 10            | max_amount  | false
}

fn is_planned_quickly(day: Day) -> Bool {
  var rng = random.new(1)
  times = town.travel_times(edit rng, stop_count)
  stops = List.filled_by(stop_count, n => {
    opens = rng.below(720)
    window = if day.has_windows { Window { opens, closes: opens + 120 } } else { Window {} }
    town.stop(edit rng, n, window)
  })

  van = Vehicle { capacity: day.capacity, shift: Window { closes: day.closes }, reload: 20 }
  in_three_tries(() => {
    taken = time_taken(() => {
      plan = tours.plan(times, stops, List.filled(van_count, van))
      if not plan.unserved.is_empty() { panic("every stop should be served") }
    })

    Log.line("{day.name}: {taken}")
    taken <= time_limit
  })
}

fn main() -> u8 {
  if Day.all.all(is_planned_quickly) { 0 } else { 1 }
}
