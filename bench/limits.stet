// Measures the limits of the search that README.md warns of.
import random
import tours { Load, Stop, Time, TravelTimes, Vehicle, Window }

// Times are in minutes.
const shift = Window { closes: 10 * 60 }

fn travel_times(points: [(Int, Int)]) -> TravelTimes {
  TravelTimes(
    points.map(a => points.map(b => Time(((a.0 - b.0).pow(2) + (a.1 - b.1).pow(2)).isqrt())))
  )
}

fn random_stop(edit rng: random.Rng, place: Size) -> Stop {
  opens = 60 + rng.below(6 * 60)
  window = if place % 2 == 0 { Window { opens, closes: opens + 120 } } else { Window {} }
  Stop { id: place, place, load: 1 + rng.below(4), service: 5, window }
}

// For 60 stops in a town 45 minutes away, returns the travel of ten vans as a percentage of that of
// two, or none if two can't serve them all.
fn spare_van_percentage(edit rng: random.Rng) -> i128? {
  times = travel_times([(-37, 8)] + List.filled_by(60, _ => (rng.below(17), rng.below(17))))
  stops = List.filled_by(60, n => random_stop(edit rng, n + 1))
  two = tours.plan(times, stops, List.filled(2, Vehicle { capacity: 100, shift }))
  ten = tours.plan(times, stops, List.filled(10, Vehicle { capacity: 100, shift }))
  if two.unserved.is_empty() { ten.total_travel() * 100 / two.total_travel() } else { none }
}

fn measure_spare_vans() {
  var rng = random.new(1)
  found = List.filled_by(300, _ => spare_van_percentage(edit rng)).filter_map(day => day).sorted()
  Console.print("ten vans against two, on {found.size} days:")
  Console.print("  median {found[found.size / 2]}%, worst {found[found.size - 1]}%")
  Console.print("  over 110% on {found.count(percentage => percentage > 110)} days")
}

// The most of these stops that two vehicles can carry, by trying every division.
// allow(may-not-terminate): each call has one stop fewer, and there are only a few.
fn most_served(stops: [Stop], a: Load, b: Load) -> Int {
  stop = stops.first() else return 0
  var most = most_served(stops[1..], a, b)
  if stop.load <= a {
    most = max(most, 1 + most_served(stops[1..], a - stop.load, b))
  }

  if stop.load <= b {
    most = max(most, 1 + most_served(stops[1..], a, b - stop.load))
  }

  most
}

// Counts the small days, with two vehicles and no windows, that serve fewer stops than is possible.
fn measure_unserved(stop_count: Size) {
  var rng = random.new(1), short_days = 0
  days = 10_000
  for _ in 0..days {
    times = travel_times(List.filled_by(stop_count + 1, _ => (rng.below(60), rng.below(60))))
    stops = List.filled_by(stop_count, n => Stop { id: n, place: n + 1, load: 1 + rng.below(5) })
    fleet = List.filled_by(2, _ => Vehicle { capacity: 1 + rng.below(10) })
    served = stop_count - tours.plan(times, stops, fleet).unserved.size
    short_days += Int(served < most_served(stops, fleet[0].capacity, fleet[1].capacity))
  }

  Console.print("{stop_count} stops: {short_days} of {days} days serve fewer than is possible")
}

// For 200 stops with two-hour windows, returns how many more are unserved by six vans that reload
// than by the same vans listed three times.
fn extra_unserved_by_reloading(edit rng: random.Rng) -> Int {
  times = travel_times([(25, 25)] + List.filled_by(200, _ => (rng.below(51), rng.below(51))))
  stops = List.filled_by(200, n => {
    opens = 60 * rng.below(8)
    window = Window { opens, closes: opens + 120 }
    Stop { id: n, place: n + 1, load: 1 + rng.below(9), service: 5, window }
  })

  reloading = List.filled(6, Vehicle { capacity: 80, shift, reload: 20 })
  listed = List.filled_by(18, n => {
    opens = n % 3 * 206
    Vehicle { capacity: 80, shift: Window { opens, closes: opens + 186 } }
  })

  tours.plan(times, stops, reloading).unserved.size - tours.plan(times, stops, listed).unserved.size
}

fn measure_reloading() {
  var rng = random.new(1)
  found = List.filled_by(200, _ => extra_unserved_by_reloading(edit rng)).sorted()
  Console.print("reloading against listing each van three times, on {found.size} days:")
  Console.print("  fewer unserved on {found.count(extra => extra < 0)} days")
  Console.print("  up to {found[found.size - 1]} more on {found.count(extra => extra > 0)} days")
}

fn main() {
  measure_spare_vans()
  measure_unserved(3)
  measure_unserved(6)
  measure_reloading()
}
