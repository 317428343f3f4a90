// Fits a new stop into tours that are under way.
part proofs/late_request

import ./insertion { differ_only_in }
import ./problem { Stop, Time, TravelTimes, Vehicle }
import ./progress { cannot_insert, have_same_past, is_sound, visit_count }
import ./route { Route, are_valid, count_in }
import ./rules { apart_from }
import ./tour { Tour, timed }

pub fn insert(
  times: TravelTimes,
  fleet: [Vehicle],
  now: Time,
  request: Stop,
  edit tours: List<Tour>,
  edit unserved: List<Stop>,
) {
  proved require tours.size == fleet.size
  proved require every at, tour in tours { is_sound(times, fleet[at], tour, now) }
  claim tours.size == fleet.size and problem.are_in_id_order(unserved)
  claim every at, tour in tours {
    continues(times, fleet[at], now, (old tours)[at], tour, unserved)
  }

  claim every at, tour in tours {
    apart_from(tour.visited(), old unserved + [request])
      == apart_from((old tours)[at].visited(), old unserved + [request])
  }

  claim every stop: Stop {
    visit_count(tours, stop) + unserved.count_of(stop)
      == visit_count(old tours, stop) + (old unserved).count_of(stop) + Int(stop == request)
  }

  var routes = List.filled_by(fleet.size, at => progress.resumed(times, fleet[at], tours[at], now))
  spec resumed = routes
  prove every stop: Stop { visit_count(tours, stop) == count_in(routes, stop) }

  extend_routes(times, request, edit routes, edit unserved)
  tours = routes.map(route => timed(times, route.ready, route.stops))

  prove every stop: Stop { visit_count(tours, stop) == count_in(routes, stop) } by {
    progress.counts_agree(tours, routes, stop)
  }

  prove every at, tour in tours {
    continues(times, fleet[at], now, (old tours)[at], tour, unserved)
  } by {
    progress.retiming_keeps_rules(
      times,
      fleet[at],
      now,
      (old tours)[at],
      resumed[at],
      routes[at],
      tour,
    )
  }
}

fn extend_routes(
  times: TravelTimes,
  request: Stop,
  edit routes: List<Route>,
  edit unserved: List<Stop>,
) {
  proved require are_valid(times, routes)
  claim insertion.have_grown(times, routes, old routes) and problem.are_in_id_order(unserved)
  claim differ_only_in(old unserved + [request], routes, old routes)
  claim every stop in unserved { insertion.fits_nowhere(times, routes, stop) }
  claim every stop: Stop {
    count_in(routes, stop) + unserved.count_of(stop)
      == count_in(old routes, stop) + (old unserved).count_of(stop) + Int(stop == request)
  }

  if insertion.insert_one(times, edit routes, request) is none { unserved.push(request) }
  spec with_request = routes
  spec waiting = unserved
  prove differ_only_in(old unserved + [request], routes, old routes) by {
    prove differ_only_in([request], routes, old routes)
    leaving_out_more([request], old unserved + [request], routes, old routes)
  }

  // The way through the new stop may bring an unserved one within reach.
  unserved = insertion.insert_all(times, edit routes, unserved)
  proof leaving_out_more(waiting, old unserved + [request], routes, with_request)
  unserved.sort_by(stop => stop.id)
}

pub spec fn continues(
  times: TravelTimes,
  vehicle: Vehicle,
  now: Int,
  earlier: Tour,
  tour: Tour,
  unserved: [Stop],
) -> Bool {
  is_sound(times, vehicle, tour, now)
    and have_same_past(tour, earlier, now)
    and (every stop in earlier.visited() { tour.visited().has(stop) })
    and every stop in unserved { cannot_insert(times, vehicle, tour, now, stop) }
}
