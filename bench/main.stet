// Times the package on made-up towns. Its argument is the number of stops.
import random
import tours { Stop, Time, TravelTimes, Vehicle, Window }

// Times are in seconds. A town takes an hour to cross, and has its depot in the middle.
const hour = 3600
const shift_length = 10 * hour

const reload_time = 900
const late_requests = 10
const window_changes = 10
const cancellations = 10

table Scenario | stops_per_vehicle: Int | capacity: Int | capacity_spread: Int | window: Int
    | reloads: Bool {
  by_capacity   | 15  | 100  | 1   | shift_length | false
  by_windows    | 10  | 1000 | 1   | hour         | false
  by_shifts     | 50  | 1000 | 1   | shift_length | false
  too_few_vans  | 150 | 1000 | 1   | 2 * hour     | false
  all_different | 15  | 20   | 200 | shift_length | false
  too_few_mixed | 40  | 20   | 200 | 2 * hour     | false
  reloading     | 50  | 80   | 1   | shift_length | true
  timed_reloads | 50  | 80   | 1   | 2 * hour     | true
}

fn town(edit rng: random.Rng, stop_count: Size) -> TravelTimes {
  var points: List<(Int, Int)> = [(hour / 2, hour / 2)]
  for _ in 0..stop_count { points.push((rng.below(hour), rng.below(hour))) }
  TravelTimes(
    points.map(a => points.map(b => Time(((a.0 - b.0).pow(2) + (a.1 - b.1).pow(2)).isqrt())))
  )
}

fn random_stop(edit rng: random.Rng, scenario: Scenario, place: Size) -> Stop {
  opens = rng.below(shift_length - scenario.window + 1)
  window = Window { opens, closes: opens + scenario.window }
  Stop { id: place, place, load: 1 + rng.below(9), service: 300, window }
}

fn run(scenario: Scenario, stop_count: Size) {
  var rng = random.new(1)
  times = town(edit rng, stop_count)
  stops = List.filled_by(stop_count, n => random_stop(edit rng, scenario, n + 1))
  fleet = List.filled_by(stop_count.ceil_div(scenario.stops_per_vehicle), _ => Vehicle {
    capacity: scenario.capacity + rng.below(scenario.capacity_spread),
    shift: Window { closes: shift_length },
    reload: if scenario.reloads { reload_time } else { none },
  })

  started = Clock.monotonic()
  var plan = tours.plan(times, stops, fleet)
  Console.print("{scenario.name}: planned in {(Clock.monotonic() - started).ms()} ms")
  trips = plan.tours.sum(tour => tour.trips.size)
  Console.print("  {trips} trips, {plan.total_travel()} s of travel, {plan.unserved.size} unserved")

  requests_started = Clock.monotonic()
  for n in 1..=late_requests {
    stop = random_stop(edit rng, scenario, rng.below(stop_count + 1))
    _ = plan.insert(Stop { ..stop, id: stop_count + n }, now: n * 600)
  }

  Console.print(
    "  {late_requests} late requests in {(Clock.monotonic() - requests_started).ms()} ms"
  )

  visits = plan.tours.flat_map(tour => tour.visits).sorted_by(visit => visit.arrival)
  changing_started = Clock.monotonic()
  for visit in visits.last_items(window_changes) {
    _ = plan.change_window(visit.stop.id, Window {}, plan.now) catch error {
      Console.print("  {error}")
    }
  }

  Console.print(
    "  {window_changes} window changes in {(Clock.monotonic() - changing_started).ms()} ms"
  )

  cancelling_started = Clock.monotonic()
  for visit in visits.last_items(cancellations) {
    _ = plan.cancel(visit.stop.id, plan.now) catch error { Console.print("  {error}") }
  }

  Console.print(
    "  {cancellations} cancellations in {(Clock.monotonic() - cancelling_started).ms()} ms"
  )
}

fn stop_count_argument() -> Size? {
  [argument] = Env.args() else return none
  Size.of(try argument.to_int())
}

fn main() -> u8 {
  stop_count = stop_count_argument() else {
    Log.line("give the number of stops")
    return 2
  }

  for scenario in Scenario.all { run(scenario, stop_count) }
  0
}
