// What a late request relies on: a plan's served stops are neither new nor unserved, and its
// unserved ones still fit nowhere at a later time.
part of tours

proof fn served_stops_are_not_new(day: Plan, request: Stop) {
  require problem.are_well_formed(day.times, day.stops + [request])
  claim every tour in day.tours {
    every stop in day.unserved + [request] { not tour.visited().has(stop) }
  }

  claim not day.unserved.has(request) and day.times.knows_all(day.unserved)
  claim every tour in day.tours {
    every visit in tour.visits { visit.stop.id != request.id }
  }

  prove every tour in day.tours {
    every stop in tour.visited() { day.stops.has(stop) and not day.unserved.has(stop) }
  }
}

pub proof fn tours_are_sound(day: Plan) {
  claim every vehicle, tour in day.tours {
    progress.is_sound(day.times, day.fleet[vehicle], tour, day.now)
  } by {
    whole_day.trips_have_known_places(day.times, tour)
  }
}

proof fn waiting_opens_no_gap(day: Plan, now: Int) {
  require now >= day.now
  claim every vehicle, tour in day.tours {
    progress.is_sound(day.times, day.fleet[vehicle], tour, now)
  } by {
    progress.waiting_keeps_departures(day.times, day.fleet[vehicle], tour, day.now, now)
  }

  claim every stop in day.unserved {
    late_request.fits_no_tour(day.times, day.fleet, day.tours, now, stop)
  } by {
    prove every vehicle, tour in day.tours {
      cannot_insert(day.times, day.fleet[vehicle], tour, now, stop)
    } by {
      progress.waiting_opens_no_position(day.times, day.fleet[vehicle], tour, day.now, now, stop)
    }
  }

  tours_are_sound(day)
}
