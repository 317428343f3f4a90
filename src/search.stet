// The stages of planning, in order.
import ./improve { improve }
import ./insertion { fits_nowhere }
import ./problem { Stop, TravelTimes, Vehicle }
import ./route { Route, are_for, count_in }
import ./savings

pub data Division { routes: List<Route>, unserved: List<Stop> }

pub fn divide(times: TravelTimes, stops: [Stop], fleet: [Vehicle]) -> Division {
  claim are_for(times, result.routes, fleet)
  claim every stop in result.unserved { fits_nowhere(times, result.routes, stop) }
  claim every stop: Stop {
    count_in(result.routes, stop) + result.unserved.count_of(stop) == stops.count_of(stop)
  }

  var routes = route.all_idle(times, fleet)
  left_over = savings.fill_routes(times, edit routes, stops)
  var unserved = insertion.insert_all(times, edit routes, left_over)

  // Moves can make room for an unserved stop, and a new stop can make more moves worthwhile.
  var is_stale = List.filled(routes.size, true)
  loop {
    invariant are_for(times, routes, fleet)
    invariant every stop: Stop {
      count_in(routes, stop) + unserved.count_of(stop) == stops.count_of(stop)
    }

    improve(times, edit routes, is_stale)
    sizes_before = routes.map(each => each.stops.size)
    unserved = insertion.insert_all(times, edit routes, unserved)
    is_stale = List.filled_by(routes.size, at => routes[at].stops.size > sizes_before[at])
    if not is_stale.has(true) { break }
  }

  unserved.sort_by(stop => stop.id)
  Division { routes, unserved }
}
