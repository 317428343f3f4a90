// The made-up town that several scripts plan for. Times are in minutes, along a grid of streets.
import random
import tours { Stop, Time, TravelTimes, Window }

// The depot is in the middle, and stop n has a place of its own, n + 1.
pub fn travel_times(edit rng: random.Rng, stop_count: Size) -> TravelTimes {
  grid_times([(20, 20)] + List.filled_by(stop_count, _ => (rng.below(41), rng.below(41))))
}

pub fn stop(edit rng: random.Rng, n: Size, window: Window = Window {}) -> Stop {
  Stop { id: n, place: n + 1, load: 1 + rng.below(9), service: 5, window }
}

pub fn grid_times(points: [(Int, Int)]) -> TravelTimes {
  TravelTimes(points.map(a => points.map(b => Time((a.0 - b.0).abs() + (a.1 - b.1).abs()))))
}
