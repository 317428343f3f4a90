// What follows from the claims on Plan, for all its calls and for proved.stet.
part of tours

pub proof fn listed_stops_are_known(day: Plan) {
  claim day.times.knows_all(day.unserved) and every stop in day.unserved { day.stops.has(stop) }
  claim every tour in day.tours {
    every stop in tour.visited() { day.stops.has(stop) and not day.unserved.has(stop) }
  }

  claim every tour in day.tours {
    every trip in tour.trips {
      every visit in trip.visits { tour.visited().has(visit.stop) and day.stops.has(visit.stop) }
    }
  } by {
    visits_of_trips_are_listed(day.times, tour)
  }
}

proof fn stop_is_in_one_list(day: Plan, stop: Stop) {
  require day.stops.has(stop)
  claim visit_count(day.tours, stop) + day.unserved.count_of(stop) == 1
  claim every vehicle, tour in day.tours {
    if tour.visited().has(stop) {
      tour.visited().count_of(stop) == 1
        and every other, each in day.tours { other == vehicle or not each.visited().has(stop) }
    }
  }
}

pub spec fn is_on_a_trip(day: Plan, stop: Stop) -> Bool {
  any tour in day.tours {
    any trip in tour.trips {
      any visit in trip.visits { visit.stop == stop }
    }
  }
}

pub proof fn served_stop_is_on_a_trip(day: Plan, stop: Stop) {
  require day.stops.has(stop)
  claim day.unserved.has(stop) or is_on_a_trip(day, stop)

  stop_is_in_one_list(day, stop)
  prove every tour in day.tours {
    if tour.visited().has(stop) {
      any trip in tour.trips {
        any visit in trip.visits { visit.stop == stop }
      }
    }
  } by {
    totals_are_of_trips(day.times, tour)
    prove if tour.visited().has(stop) {
      any stops in tour.trip_stops() { stops.has(stop) }
    }
  }
}

pub proof fn tours_are_sound(day: Plan) {
  claim every vehicle, tour in day.tours {
    progress.is_sound(day.times, day.fleet[vehicle], tour, day.now)
  } by {
    trips_have_known_places(day.times, tour)
  }
}

proof fn tours_have_their_travel(day: Plan) {
  claim every tour in day.tours {
    tour.travel == rules.travel_of_trips(day.times, tour.trip_stops())
  } by {
    totals_are_of_trips(day.times, tour)
  }
}

proof fn waiting_opens_no_gap(day: Plan, now: Int) {
  require now >= day.now
  claim every vehicle, tour in day.tours {
    progress.is_sound(day.times, day.fleet[vehicle], tour, now)
  } by {
    progress.waiting_keeps_departures(day.times, day.fleet[vehicle], tour, day.now, now)
  }

  claim every stop in day.unserved {
    late_request.fits_no_tour(day.times, day.fleet, day.tours, now, stop)
  } by {
    prove every vehicle, tour in day.tours {
      cannot_insert(day.times, day.fleet[vehicle], tour, now, stop)
    } by {
      progress.waiting_opens_no_position(day.times, day.fleet[vehicle], tour, day.now, now, stop)
    }
  }

  tours_are_sound(day)
}

proof fn same_trips_have_no_new_id(times: TravelTimes, tours: [Tour], earlier: [Tour], id: Int) {
  require tours.size == earlier.size,
    every at, tour in tours {
      tour.adds_up(times)
        and earlier[at].adds_up(times)
        and tour.trip_stops() == earlier[at].trip_stops()
    }

  require every tour in earlier {
    every stop in tour.visited() { stop.id != id }
  }

  claim every tour in tours {
    every visit in tour.visits { visit.stop.id != id }
  }

  prove every at, tour in tours {
    every stop in tour.visited() { earlier[at].visited().has(stop) }
  } by {
    totals_are_of_trips(times, tour)
    totals_are_of_trips(times, earlier[at])
  }
}
