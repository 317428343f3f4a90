// With 1,000 stops, a cancellation or a window change has to be about as quick as a late request.
// It's slowest when one van has all the work, or when many unserved stops are waiting for room.
import random
import tours { Plan, Vehicle, Window, max_amount }
import ./support/stopwatch { in_three_tries, time_taken }
import ./support/town

const stop_count = 1000
const change_count = 100

const greatest_ratio = 5

// Times are in minutes.
table Day      | van_count: Int | capacity: Int | closes: Int {
  plain        | 20             | 80            | 600
  too_few_vans | 2              | 80            | 900
  tiny_van     | 1              | 10            | max_amount
}

fn planned(day: Day) -> Plan {
  var rng = random.new(1)
  times = town.travel_times(edit rng, stop_count)
  stops = List.filled_by(stop_count, n => town.stop(edit rng, n))
  van = Vehicle { capacity: day.capacity, shift: Window { closes: day.closes }, reload: 20 }
  tours.plan(times, stops, List.filled(day.van_count, van))
}

fn are_changes_quick(day: Day) -> Bool {
  var plan = planned(day)
  window = Window { closes: day.closes }
  in_three_tries(() => {
    stops = plan.tours.flat_map(tour => tour.stops()).first_items(change_count)
    changing = time_taken(() => {
      for stop in stops { _ = plan.change_window(stop.id, window, now: 0) }
    })

    cancelling = time_taken(() => {
      for stop in stops { _ = plan.cancel(stop.id, now: 0) }
    })

    inserting = time_taken(() => {
      for stop in stops { _ = plan.insert(stop, now: 0) }
    })

    Log.line("{day.name}: {cancelling} to cancel {stops.size} stops, and {inserting} to ask again")
    Log.line("{day.name}: {changing} to change their windows")
    max(cancelling, changing) <= inserting * greatest_ratio
  })
}

fn main() -> u8 {
  if Day.all.all(are_changes_quick) { 0 } else { 1 }
}
