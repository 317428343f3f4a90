// Makes room for unserved stops, each by moving one other stop to another vehicle.
import ./exchange { Exchange }
import ./insertion { cheapest_choice }
import ./problem { Stop, TravelTimes }
import ./route { Route, are_valid }

// Tries each stop once in each route, whatever travel it adds, and returns those still unserved.
pub fn make_room(times: TravelTimes, edit routes: List<Route>, stops: [Stop]) -> List<Stop> {
  proved require are_valid(times, routes) and times.knows_all(stops)

  var waiting = copy stops
  for vehicle in 0..routes.size {
    if waiting.is_empty() { break }
    waiting = make_room_in(times, edit routes, vehicle, waiting)
  }

  waiting
}

fn make_room_in(
  times: TravelTimes,
  edit routes: List<Route>,
  vehicle: Size,
  stops: [Stop],
) -> List<Stop> {
  proved require are_valid(times, routes) and times.knows_all(stops) and vehicle < routes.size

  var left = List<Stop>()
  var may_leave = which_fit_elsewhere(times, routes, vehicle)
  for stop in stops {
    match exchange.find(times, routes[vehicle], may_leave, stop) {
      some(found) => {
        apply(times, edit routes, vehicle, found, stop)
        may_leave = which_fit_elsewhere(times, routes, vehicle)
      }
      none => left.push(stop)
    }
  }

  left
}

fn which_fit_elsewhere(times: TravelTimes, routes: [Route], vehicle: Size) -> List<Bool> {
  proved require are_valid(times, routes) and vehicle < routes.size

  routes[vehicle].stops.map(
    stop => cheapest_choice(times, routes, stop, :other_than(vehicle)) is not none
  )
}

// The stop that leaves goes where it adds the least travel.
fn apply(times: TravelTimes, edit routes: List<Route>, vehicle: Size, found: Exchange, stop: Stop) {
  proved require are_valid(times, routes) and vehicle < routes.size and times.knows(stop.place)

  var stops = routes[vehicle].stops
  moved = stops.remove(found.leaving)
  stops.insert(found.at, stop)
  choice =
    cheapest_choice(times, routes, moved, :other_than(vehicle)) else panic("it fits elsewhere")
  routes[choice.vehicle].insert(times, choice.gap.at, moved)
  routes[vehicle].set_stops(times, stops)
}
