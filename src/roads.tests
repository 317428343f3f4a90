// The road and the stops that the tests' examples are made of.
import ./problem { Load, Place, Stop, Time, TravelTimes, Window, max_amount }

const road_length = 60

// One straight road through the depot. Place n is n along it, and `behind(n)` is as far the other
// way.
pub fn road() -> TravelTimes {
  ahead = List.filled_by(road_length + 1, distance => Int(distance))
  TravelTimes(rows_along(ahead + ahead[1..].map(distance => -distance)))
}

pub fn behind(distance: Int) -> Place { road_length + distance }

// The travel times between these points of a straight road.
pub fn rows_along(points: [Int]) -> List<List<Time>> {
  points.map(from => points.map(to => Time((from - to).abs())))
}

// A stop that takes no time, and has its place's number as its id.
pub fn stop_at(place: Place) -> Stop { Stop { id: place, place, load: 1 } }

pub fn call(
  id: Int,
  place: Place,
  load: Load,
  opens: Time = 0,
  closes: Time = max_amount,
  service: Time = 5,
) -> Stop {
  Stop { id, place, load, service, window: Window { opens, closes } }
}

pub fn ids(stops: [Stop]) -> List<Int> { stops.map(stop => stop.id) }
