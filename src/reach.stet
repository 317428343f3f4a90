// Rules out the stops that a vehicle can't serve on any trip. It isn't enough to try a trip to the
// stop alone, since the way through other stops may be quicker.
import ./problem { Stop, Time, TravelTimes, Vehicle, depot }

// A stop, with the least time that any trip takes from the depot to it, and from it back.
pub type Destination { stop: Stop, way_out: Time, way_back: Time }

pub fn destinations(times: TravelTimes, stops: [Stop]) -> List<Destination> {
  proved require times.knows_all(stops)
  claim result.size == stops.size

  ways_out = quickest_ways(times, stops, :outward)
  ways_back = quickest_ways(times, stops, :homeward)
  List.filled_by(stops.size, at => Destination {
    stop: stops[at],
    way_out: ways_out[at],
    way_back: ways_back[at],
  })
}

// If it isn't, no trip that the vehicle can make has this stop.
pub fn Destination.is_in_reach_of(self, vehicle: Vehicle) -> Bool {
  start = max(vehicle.shift.opens + @way_out, @stop.window.opens)
  @stop.load <= vehicle.capacity
    and start <= @stop.window.closes
    and start + @stop.service + @way_back <= vehicle.shift.closes
}

type Direction = outward | homeward

// Dijkstra's method. A way through another stop includes that stop's service.
fn quickest_ways(times: TravelTimes, stops: [Stop], direction: Direction) -> List<Time> {
  proved require times.knows_all(stops)
  claim result.size == stops.size

  var ways = stops.map(stop => leg(times, direction, depot, stop.place))
  var unsettled = List.filled_by(stops.size, at => Size(at))
  while unsettled.find_min_by(at => ways[at]) is some(nearest) {
    decreases unsettled.size

    via = unsettled.swap_remove(nearest)
    for at in unsettled {
      onward = stops[via].service + leg(times, direction, stops[via].place, stops[at].place)
      ways[at] = min(ways[at], ways[via] + onward)
    }
  }

  ways
}

// `inner` is the end of the leg that's on the depot's side.
fn leg(times: TravelTimes, direction: Direction, inner: Size, outer: Size) -> Time {
  proved require times.knows(inner) and times.knows(outer)

  match direction {
    :outward => times.between(inner, outer)
    :homeward => times.between(outer, inner)
  }
}
