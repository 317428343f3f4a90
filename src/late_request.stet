// Fits a new stop into tours that are under way.
part proofs/late_request

import ./insertion { differ_only_in, fits_nowhere, is_cheapest }
import ./problem { Stop, Time, TravelTimes, Vehicle }
import ./progress { can_insert_on, cannot_insert, have_same_past, is_sound, visit_count }
import ./rules { count_in_trips, stops_in, travel_of_trips, trips_apart_from, with_stop }
import ./schedule { Schedule, are_valid, count_in }
import ./tour { Tour, stops_of, totals_are_of_trips }

// Returns the vehicle that takes the request, or none if it fits nowhere.
pub fn insert(
  times: TravelTimes,
  fleet: [Vehicle],
  now: Time,
  request: Stop,
  edit tours: List<Tour>,
  edit unserved: List<Stop>,
) -> Size? {
  proved require tours.size == fleet.size
  proved require every at, tour in tours { is_sound(times, fleet[at], tour, now) }
  proved require every stop in unserved { fits_no_tour(times, fleet, tours, now, stop) }
  proved require times.knows_all(unserved)
    and times.knows(request.place)
    and not unserved.has(request)
  proved require every tour in tours {
    every stop in unserved + [request] { not tour.visited().has(stop) }
  }

  claim if result is some(vehicle) {
    vehicle < tours.size
      and tours[vehicle].visited().has(request)
      and is_cheapest_insertion(
        times,
        fleet,
        old tours,
        now,
        request,
        vehicle,
        trips_apart_from(tours[vehicle].trip_stops(), old unserved),
      )
  } else {
    fits_no_tour(times, fleet, old tours, now, request)
      and every at, tour in tours { tour.trip_stops() == (old tours)[at].trip_stops() }
  }

  claim tours.size == fleet.size and problem.are_in_id_order(unserved)
  claim every at, tour in tours {
    continues(times, fleet[at], now, (old tours)[at], tour, unserved)
  }

  claim every at, tour in tours {
    trips_apart_from(tour.trip_stops(), old unserved + [request]) == (old tours)[at].trip_stops()
  }

  claim every stop: Stop {
    visit_count(tours, stop) + unserved.count_of(stop)
      == visit_count(old tours, stop) + (old unserved).count_of(stop) + Int(stop == request)
  }

  var schedules =
    List.filled_by(fleet.size, at => progress.resumed(times, fleet[at], tours[at], now))
  spec resumed = schedules
  spec earlier = tours
  spec added = unserved + [request]
  spec waited = unserved
  prove are_resumed(times, fleet, tours, tours, now, schedules)
  prove every at, schedule in schedules {
    schedule.is_valid(times) and every stop in unserved {
      count_in_trips(schedule.trips, stop) == 0 and insertion.has_no_position(times, schedule, stop)
    }
  } by {
    tour_matches_schedule(times, fleet[at], tours[at], tours[at], now, schedule)
  }

  vehicle = extend_schedules(times, request, edit schedules, edit unserved)
  prove every at, schedule in schedules {
    progress.picks_up(
      times,
      tours[at].trips[..progress.finished_count(tours[at], now)],
      now,
      schedule,
    )
  } by {
    progress.changing_keeps_its_start(
      times,
      tours[at].trips[..progress.finished_count(tours[at], now)],
      now,
      resumed[at],
      schedule,
    )
  }

  tours = List.filled_by(fleet.size, at => progress.retimed(times, tours[at], now, schedules[at]))
  prove are_resumed(times, fleet, earlier, tours, now, schedules)
  prove every at, tour in tours {
    continues(times, fleet[at], now, earlier[at], tour, unserved)
      and trips_apart_from(tour.trip_stops(), added) == earlier[at].trip_stops()
  } by {
    tour_matches_schedule(times, fleet[at], earlier[at], tour, now, schedules[at])
    absent_stops_change_nothing(times, fleet[at], earlier[at], now, resumed[at], added)
    retiming_keeps_rules(
      times,
      fleet[at],
      now,
      earlier[at],
      resumed[at],
      schedules[at],
      tour,
      added,
    )
  }

  prove every stop: Stop {
    visit_count(tours, stop) - visit_count(earlier, stop)
      == count_in(schedules, stop) - count_in(resumed, stop)
  } by {
    counts_agree(times, fleet, earlier, earlier, now, resumed, stop)
    counts_agree(times, fleet, earlier, tours, now, schedules, stop)
  }

  proof if vehicle is some(taker) {
    tour_matches_schedule(times, fleet[taker], earlier[taker], tours[taker], now, schedules[taker])
    absent_stops_change_nothing(times, fleet[taker], earlier[taker], now, resumed[taker], waited)
    rules.leaving_out_splits(finished_stops(earlier[taker], now), schedules[taker].trips, waited)
    cheapest_gap_is_cheapest_position(
      times,
      fleet,
      earlier,
      now,
      resumed,
      request,
      taker,
      trips_apart_from(schedules[taker].trips, waited),
    )
    prove tours[taker].visited().has(request)
  } else {
    prove every at, tour in tours {
      cannot_insert(times, fleet[at], earlier[at], now, request)
        and tour.trip_stops() == earlier[at].trip_stops()
    } by {
      tour_matches_schedule(times, fleet[at], earlier[at], earlier[at], now, resumed[at])
      tour_matches_schedule(times, fleet[at], earlier[at], tour, now, schedules[at])
    }
  }

  vehicle
}

fn extend_schedules(
  times: TravelTimes,
  request: Stop,
  edit schedules: List<Schedule>,
  edit unserved: List<Stop>,
) -> Size? {
  proved require are_valid(times, schedules)
  proved require every stop in unserved { fits_nowhere(times, schedules, stop) }
  proved require times.knows_all(unserved)
    and times.knows(request.place)
    and not unserved.has(request)
  proved require every schedule in schedules {
    every stop in unserved { count_in_trips(schedule.trips, stop) == 0 }
  }

  claim if result is some(vehicle) {
    vehicle < schedules.size
      and count_in_trips(schedules[vehicle].trips, request) > 0
      and is_cheapest(
        times,
        old schedules,
        request,
        vehicle,
        trips_apart_from(schedules[vehicle].trips, old unserved),
      )
  } else {
    fits_nowhere(times, old schedules, request) and schedules == old schedules
  }

  claim insertion.have_grown(times, schedules, old schedules) and problem.are_in_id_order(unserved)
  claim differ_only_in(old unserved + [request], schedules, old schedules)
  claim every stop in unserved { fits_nowhere(times, schedules, stop) }
  claim every stop: Stop {
    count_in(schedules, stop) + unserved.count_of(stop)
      == count_in(old schedules, stop) + (old unserved).count_of(stop) + Int(stop == request)
  }

  // The next request may be one that only a large vehicle can carry.
  vehicle = insertion.insert_one(times, edit schedules, request, :smallest_first)
  if vehicle is none { unserved.push(request) }

  proof if vehicle is some(taker) {
    spec taken = schedules[taker]
    rules.no_trip_is_empty(times, taken.vehicle, taken.ready, taken.trips)
    rules.nothing_is_left_out(taken.trips, unserved)
  }

  spec with_request = schedules
  spec waiting = unserved
  proof leaving_out_more([request], old unserved + [request], schedules, old schedules)

  // The way through the new stop may bring an unserved one within reach.
  unserved = insertion.insert_all(times, edit schedules, unserved)
  proof leaving_out_more(waiting, old unserved + [request], schedules, with_request)
  unserved.sort_by(stop => stop.id)
  vehicle
}

pub spec fn continues(
  times: TravelTimes,
  vehicle: Vehicle,
  now: Int,
  earlier: Tour,
  tour: Tour,
  unserved: [Stop],
) -> Bool {
  is_sound(times, vehicle, tour, now)
    and have_same_past(tour, earlier, now)
    and (every stop in earlier.visited() { tour.visited().has(stop) })
    and every stop in unserved { cannot_insert(times, vehicle, tour, now, stop) }
}

pub spec fn fits_no_tour(
  times: TravelTimes,
  fleet: [Vehicle],
  tours: [Tour],
  now: Int,
  stop: Stop,
) -> Bool {
  tours.size == fleet.size
    and every at, tour in tours { cannot_insert(times, fleet[at], tour, now, stop) }
}

// `longer` is this vehicle's trips with the stop inserted at a position where it can be, and at no
// such position in any tour would it add less travel.
pub spec fn is_cheapest_insertion(
  times: TravelTimes,
  fleet: [Vehicle],
  tours: [Tour],
  now: Int,
  stop: Stop,
  vehicle: Int,
  longer: [[Stop]],
) -> Bool {
  if tours.size != fleet.size { return false }
  chosen = tours.get(vehicle) else return false
  extra_travel = travel_of_trips(times, longer) - chosen.travel
  is_insertion(times, fleet[vehicle], chosen, now, stop, longer) and every at, tour in tours {
    adds_at_least(times, fleet[at], tour, now, stop, extra_travel)
  }
}

spec fn is_insertion(
  times: TravelTimes,
  vehicle: Vehicle,
  tour: Tour,
  now: Int,
  stop: Stop,
  longer: [[Stop]],
) -> Bool {
  any slot in 0..2 * tour.trips.size + 1 {
    any leg in 0..stops_in(tour.trip_stops(), slot).size + 1 {
      can_insert_on(times, vehicle, tour, now, slot, leg, stop)
        and longer == with_stop(tour.trip_stops(), slot, leg, stop)
    }
  }
}

spec fn adds_at_least(
  times: TravelTimes,
  vehicle: Vehicle,
  tour: Tour,
  now: Int,
  stop: Stop,
  amount: Int,
) -> Bool {
  every slot in 0..2 * tour.trips.size + 1 {
    every leg in 0..stops_in(tour.trip_stops(), slot).size + 1 {
      if can_insert_on(times, vehicle, tour, now, slot, leg, stop) {
        travel_of_trips(times, with_stop(tour.trip_stops(), slot, leg, stop)) - tour.travel
          >= amount
      }
    }
  }
}
