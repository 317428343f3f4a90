// Makes room for unserved stops, each by moving one other stop to another vehicle.
import ./exchange { Exchange }
import ./insertion { cheapest_choice, has_no_gap }
import ./problem { Stop, TravelTimes }
import ./route { Route, are_valid, can_replace_all, count_in, keeps_stops }
import ./rules { cannot_add, removed }

// Tries each stop once in each route, whatever travel it adds, and returns those still unserved.
pub fn make_room(times: TravelTimes, edit routes: List<Route>, stops: [Stop]) -> List<Stop> {
  proved require are_valid(times, routes) and times.knows_all(stops)
  claim has_only_gained(times, routes, result, old routes, stops)
  claim result.size < stops.size or every stop in stops { cannot_make_room(times, routes, stop) }

  var waiting = copy stops
  for vehicle in 0..routes.size {
    invariant has_only_gained(times, routes, waiting, old routes, stops)
    invariant waiting.size < stops.size or every stop in stops {
      every done in 0..vehicle { cannot_make_room_in(times, routes, done, stop) }
    }

    if waiting.is_empty() { break }
    waiting = make_room_in(times, edit routes, vehicle, waiting)
  }

  waiting
}

fn make_room_in(
  times: TravelTimes,
  edit routes: List<Route>,
  vehicle: Size,
  stops: [Stop],
) -> List<Stop> {
  proved require are_valid(times, routes) and times.knows_all(stops) and vehicle < routes.size
  claim has_only_gained(times, routes, result, old routes, stops)
  claim result.size < stops.size
    or every stop in stops { cannot_make_room_in(times, routes, vehicle, stop) }

  var left = List<Stop>()
  var may_leave = which_fit_elsewhere(times, routes, vehicle)
  for at, stop in stops {
    invariant has_only_gained(times, routes, left, old routes, stops[..at])
    invariant are_flags_for(times, routes, vehicle, may_leave)
    invariant left.size < at
      or every done in stops[..at] { cannot_make_room_in(times, routes, vehicle, done) }

    match exchange.find(times, routes[vehicle], may_leave, stop) {
      some(found) => {
        apply(times, edit routes, vehicle, found, stop)
        may_leave = which_fit_elsewhere(times, routes, vehicle)
      }
      none => left.push(stop)
    }
  }

  left
}

fn which_fit_elsewhere(times: TravelTimes, routes: [Route], vehicle: Size) -> List<Bool> {
  proved require are_valid(times, routes) and vehicle < routes.size
  claim are_flags_for(times, routes, vehicle, result)

  routes[vehicle].stops.map(
    stop => cheapest_choice(times, routes, stop, :other_than(vehicle)) is not none
  )
}

// The stop that leaves goes where it adds the least travel.
fn apply(times: TravelTimes, edit routes: List<Route>, vehicle: Size, found: Exchange, stop: Stop) {
  proved require are_valid(times, routes) and vehicle < routes.size and times.knows(stop.place)
  proved require found.fits(times, routes[vehicle], stop)
  proved require fits_elsewhere(times, routes, vehicle, routes[vehicle].stops[found.leaving])
  claim can_replace_all(times, routes, old routes)
  claim every other: Stop {
    count_in(routes, other) == count_in(old routes, other) + Int(other == stop)
  }

  stops = routes[vehicle].stops
  moved = stops[found.leaving]
  choice =
    cheapest_choice(times, routes, moved, :other_than(vehicle)) else panic("it fits elsewhere")
  rest = stops[..found.leaving] + stops[found.leaving + 1..]
  routes[choice.vehicle].insert(times, choice.gap.at, moved)
  routes[vehicle].set_stops(times, rest[..found.at] + [stop] + rest[found.at..])
}

pub spec fn cannot_make_room(times: TravelTimes, routes: [Route], stop: Stop) -> Bool {
  every vehicle in 0..routes.size { cannot_make_room_in(times, routes, vehicle, stop) }
}

pub spec fn cannot_make_room_in(
  times: TravelTimes,
  routes: [Route],
  vehicle: Int,
  stop: Stop,
) -> Bool {
  route = routes.get(vehicle) else return true
  every at, moved in route.stops {
    if fits_elsewhere(times, routes, vehicle, moved) {
      cannot_add(times, route.vehicle, route.ready, removed(route.stops, at), stop)
    }
  }
}

pub spec fn fits_elsewhere(times: TravelTimes, routes: [Route], vehicle: Int, stop: Stop) -> Bool {
  any other, route in routes { other != vehicle and not has_no_gap(times, route, stop) }
}

spec fn are_flags_for(times: TravelTimes, routes: [Route], vehicle: Int, flags: [Bool]) -> Bool {
  route = routes.get(vehicle) else return false
  flags.size == route.stops.size
    and every at, stop in route.stops { flags[at] == fits_elsewhere(times, routes, vehicle, stop) }
}

// The routes are valid and have lost no stop. Either fewer stops are waiting, or nothing changed.
pub spec fn has_only_gained(
  times: TravelTimes,
  routes: [Route],
  waiting: [Stop],
  earlier: [Route],
  waited: [Stop],
) -> Bool {
  can_replace_all(times, routes, earlier)
    and times.knows_all(waiting)
    and keeps_stops(routes, waiting, earlier, waited)
    and (waiting.size < waited.size or (waiting == waited and routes == earlier))
}
