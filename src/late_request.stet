// Fits a new stop into tours that are under way.
part proofs/late_request

import ./insertion { differ_only_in, fits_at, fits_nowhere, is_cheapest }
import ./problem { Stop, Time, TravelTimes, Vehicle }
import ./progress { can_insert_on, cannot_insert, have_same_past, is_sound, visit_count }
import ./route { Route, are_valid, count_in }
import ./rules { apart_from, inserted, round_trip_travel }
import ./trip { Trip, timed }

// Returns the vehicle that takes the request, or none if it fits nowhere.
pub fn insert(
  times: TravelTimes,
  fleet: [Vehicle],
  now: Time,
  request: Stop,
  edit tours: List<Trip>,
  edit unserved: List<Stop>,
) -> Size? {
  proved require tours.size == fleet.size
  proved require every at, tour in tours { is_sound(times, fleet[at], tour, now) }
  proved require every stop in unserved { fits_no_tour(times, fleet, tours, now, stop) }
  proved require times.knows_all(unserved)
    and times.knows(request.place)
    and not unserved.has(request)
  proved require every tour in tours { apart_from(tour.visited(), unserved) == tour.visited() }
  claim if result is some(vehicle) {
    vehicle < tours.size
      and is_cheapest_insertion(
        times,
        fleet,
        old tours,
        now,
        request,
        vehicle,
        apart_from(tours[vehicle].visited(), old unserved),
      )
  } else {
    fits_no_tour(times, fleet, old tours, now, request)
      and every at, tour in tours { tour.visited() == (old tours)[at].visited() }
  }

  claim tours.size == fleet.size and problem.are_in_id_order(unserved)
  claim every at, tour in tours {
    continues(times, fleet[at], now, (old tours)[at], tour, unserved)
  }

  claim every at, tour in tours {
    apart_from(tour.visited(), old unserved + [request])
      == apart_from((old tours)[at].visited(), old unserved + [request])
  }

  claim every stop: Stop {
    visit_count(tours, stop) + unserved.count_of(stop)
      == visit_count(old tours, stop) + (old unserved).count_of(stop) + Int(stop == request)
  }

  var routes = List.filled_by(fleet.size, at => progress.resumed(times, fleet[at], tours[at], now))
  spec resumed = routes
  prove every stop: Stop { visit_count(tours, stop) == count_in(routes, stop) }

  vehicle = extend_routes(times, request, edit routes, edit unserved)
  proof if vehicle is some(taker) {
    cheapest_in_routes_is_cheapest(
      times,
      fleet,
      tours,
      now,
      resumed,
      request,
      taker,
      apart_from(routes[taker].stops, old unserved),
    )
  }

  tours = routes.map(route => timed(times, route.ready, route.stops))

  prove every stop: Stop { visit_count(tours, stop) == count_in(routes, stop) } by {
    progress.counts_agree(tours, routes, stop)
  }

  prove every at, tour in tours {
    continues(times, fleet[at], now, (old tours)[at], tour, unserved)
  } by {
    progress.retiming_keeps_rules(
      times,
      fleet[at],
      now,
      (old tours)[at],
      resumed[at],
      routes[at],
      tour,
    )
  }

  vehicle
}

fn extend_routes(
  times: TravelTimes,
  request: Stop,
  edit routes: List<Route>,
  edit unserved: List<Stop>,
) -> Size? {
  proved require are_valid(times, routes)
  proved require every stop in unserved { fits_nowhere(times, routes, stop) }
  proved require times.knows_all(unserved)
    and times.knows(request.place)
    and not unserved.has(request)
  proved require every route in routes { apart_from(route.stops, unserved) == route.stops }
  claim if result is some(vehicle) {
    vehicle < routes.size
      and is_cheapest(
        times,
        old routes,
        request,
        vehicle,
        apart_from(routes[vehicle].stops, old unserved),
      )
  } else {
    fits_nowhere(times, old routes, request) and routes == old routes
  }

  claim insertion.have_grown(times, routes, old routes) and problem.are_in_id_order(unserved)
  claim differ_only_in(old unserved + [request], routes, old routes)
  claim every stop in unserved { fits_nowhere(times, routes, stop) }
  claim every stop: Stop {
    count_in(routes, stop) + unserved.count_of(stop)
      == count_in(old routes, stop) + (old unserved).count_of(stop) + Int(stop == request)
  }

  vehicle = insertion.insert_one(times, edit routes, request)
  if vehicle is none { unserved.push(request) }
  prove if vehicle is some(taker) {
    apart_from(routes[taker].stops, unserved) == routes[taker].stops
  }

  spec with_request = routes
  spec waiting = unserved
  proof leaving_out_more([request], old unserved + [request], routes, old routes)

  // The way through the new stop may bring an unserved one within reach.
  unserved = insertion.insert_all(times, edit routes, unserved)
  proof leaving_out_more(waiting, old unserved + [request], routes, with_request)
  unserved.sort_by(stop => stop.id)
  vehicle
}

pub spec fn continues(
  times: TravelTimes,
  vehicle: Vehicle,
  now: Int,
  earlier: Trip,
  tour: Trip,
  unserved: [Stop],
) -> Bool {
  is_sound(times, vehicle, tour, now)
    and have_same_past(tour, earlier, now)
    and (every stop in earlier.visited() { tour.visited().has(stop) })
    and every stop in unserved { cannot_insert(times, vehicle, tour, now, stop) }
}

pub spec fn fits_no_tour(
  times: TravelTimes,
  fleet: [Vehicle],
  tours: [Trip],
  now: Int,
  stop: Stop,
) -> Bool {
  tours.size == fleet.size
    and every at, tour in tours { cannot_insert(times, fleet[at], tour, now, stop) }
}

// `longer` is this vehicle's tour with the stop inserted on a leg where it can be, and on no such
// leg of any tour would it add less travel.
pub spec fn is_cheapest_insertion(
  times: TravelTimes,
  fleet: [Vehicle],
  tours: [Trip],
  now: Int,
  stop: Stop,
  vehicle: Int,
  longer: [Stop],
) -> Bool {
  if tours.size != fleet.size { return false }
  chosen = tours.get(vehicle) else return false
  extra_travel = round_trip_travel(times, longer) - chosen.travel
  (any leg in 0..chosen.visits.size + 1 {
    can_insert_on(times, fleet[vehicle], chosen, now, leg, stop)
      and longer == inserted(chosen.visited(), leg, stop)
  })
    and every at, tour in tours {
      every leg in 0..tour.visits.size + 1 {
        if can_insert_on(times, fleet[at], tour, now, leg, stop) {
          round_trip_travel(times, inserted(tour.visited(), leg, stop)) - tour.travel
            >= extra_travel
        }
      }
    }
}
