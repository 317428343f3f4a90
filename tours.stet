// Divides stops among round trips from one depot, within capacities and time windows.

pub module

import ./src/problem
import ./src/route { Route, count_in }
import ./src/rules { can_serve, inserted }
import ./src/search { Division }
import ./src/tour as timing

pub const depot: Place = problem.depot
pub const max_amount = problem.max_amount

pub type Time = problem.Time
pub type Load = problem.Load
pub type Place = problem.Place
pub type Window = problem.Window
pub type Stop = problem.Stop
pub type Vehicle = problem.Vehicle
pub type TravelTimes = problem.TravelTimes
pub type InputError = problem.InputError
pub type Tour = timing.Tour
pub type Visit = timing.Visit

// tours[n] is the tour of fleet[n], and has no visits if that vehicle isn't needed.
pub type Plan {
  pub readonly times: TravelTimes,
  pub readonly stops: List<Stop>,
  pub readonly fleet: List<Vehicle>,
  pub readonly tours: List<Tour>,
  pub readonly unserved: List<Stop>,
}
  claim @tours.size == @fleet.size and problem.are_well_formed(@times, @stops)
  // Each stop is in one tour, once, or else in the unserved list, and nothing else is in either.
  claim every stop: Stop {
    visit_count(@tours, stop) + @unserved.count_of(stop) == @stops.count_of(stop)
  }
  // No tour breaks its capacity, a window or its shift.
  claim every vehicle, tour in @tours { tour.keeps_limits(@fleet[vehicle]) }
  // A driver can keep the times.
  claim every tour in @tours { tour.adds_up(@times) }
  // No unserved stop can be inserted anywhere.
  claim every stop in @unserved {
    every vehicle, tour in @tours { cannot_insert(@times, @fleet[vehicle], tour, stop) }
  }

// The same input always gives the same plan.
pub fn plan(take times: TravelTimes, stops: [Stop], fleet: [Vehicle]) -> Plan fails InputError {
  claim succeeds == problem.are_well_formed(old times, stops)
  claim if succeeds {
    result.times == old times and result.stops == stops and result.fleet == fleet
  }

  problem.check_stops(times, stops)
  Division { routes, unserved } = search.divide(times, stops, fleet)
  tours = routes.map(route => timing.timed(times, route.ready, route.stops))
  prove every vehicle, tour in tours { tour.keeps_limits(fleet[vehicle]) } by {
    timing.timing_keeps_limits(
      times,
      fleet[vehicle],
      routes[vehicle].ready,
      routes[vehicle].stops,
      tour,
    )
  }

  prove every stop: Stop { visit_count(tours, stop) == count_in(routes, stop) } by {
    counts_agree(tours, routes, stop)
  }

  Plan { times, stops, fleet, tours, unserved }
}

pub fn Plan.total_travel(self) -> i128 { @tours.sum(tour => i128(tour.travel)) }

spec fn visit_count(tours: [Tour], stop: Stop) -> Int {
  tours.sum(tour => tour.visited().count_of(stop))
}

spec fn cannot_insert(times: TravelTimes, vehicle: Vehicle, tour: Tour, stop: Stop) -> Bool {
  every leg in 0..tour.visits.size + 1 {
    not can_serve(times, vehicle, vehicle.shift.opens, inserted(tour.visited(), leg, stop))
  }
}

proof fn counts_agree(tours: [Tour], routes: [Route], stop: Stop) {
  require tours.size == routes.size, every at, tour in tours { tour.visited() == routes[at].stops }
  claim visit_count(tours, stop) == count_in(routes, stop)
}
