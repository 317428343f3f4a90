// Why the stops that follow a request into the tours leave the others in order, and why the
// cheapest gap in the routes is the cheapest leg of the tours.
part of late_request

proof fn leaving_out_more(few: [Stop], more: [Stop], routes: [Route], earlier: [Route]) {
  require differ_only_in(few, routes, earlier), every stop in few { more.has(stop) }
  claim differ_only_in(more, routes, earlier)

  prove every at, route in routes {
    apart_from(route.stops, more) == apart_from(earlier[at].stops, more)
  } by {
    leaving_out_twice(route.stops, few, more)
    leaving_out_twice(earlier[at].stops, few, more)
  }
}

proof fn leaving_out_twice(stops: [Stop], few: [Stop], more: [Stop]) {
  require every stop in few { more.has(stop) }
  claim apart_from(apart_from(stops, few), more) == apart_from(stops, more)

  if stops.size > 0 { leaving_out_twice(stops[..stops.size - 1], few, more) }
}

spec fn are_resumed(
  times: TravelTimes,
  fleet: [Vehicle],
  tours: [Trip],
  now: Int,
  routes: [Route],
) -> Bool {
  tours.size == fleet.size and routes.size == fleet.size and every at, tour in tours {
    is_sound(times, fleet[at], tour, now)
      and progress.is_resumed(times, fleet[at], tour, now, routes[at])
  }
}

proof fn gaps_are_legs(
  times: TravelTimes,
  vehicle: Vehicle,
  tour: Trip,
  now: Int,
  route: Route,
  stop: Stop,
) {
  require progress.is_resumed(times, vehicle, tour, now, route)
  claim every leg in 0..tour.visits.size + 1 {
    fits_at(times, route, leg, stop) == can_insert_on(times, vehicle, tour, now, leg, stop)
  }
}

proof fn cheapest_in_routes_is_cheapest(
  times: TravelTimes,
  fleet: [Vehicle],
  tours: [Trip],
  now: Int,
  routes: [Route],
  stop: Stop,
  vehicle: Int,
  longer: [Stop],
) {
  require are_resumed(times, fleet, tours, now, routes)
  require is_cheapest(times, routes, stop, vehicle, longer)
  claim is_cheapest_insertion(times, fleet, tours, now, stop, vehicle, longer)

  prove every at, tour in tours {
    routes[at].travel == tour.travel and every leg in 0..tour.visits.size + 1 {
      fits_at(times, routes[at], leg, stop) == can_insert_on(times, fleet[at], tour, now, leg, stop)
    }
  } by {
    gaps_are_legs(times, fleet[at], tour, now, routes[at], stop)
  }
}
