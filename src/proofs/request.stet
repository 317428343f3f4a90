// What a late request relies on: a plan's served stops are neither new nor unserved, and its
// unserved ones still fit nowhere at a later time.
part of tours

proof fn served_stops_are_not_new(day: Plan, request: Stop) {
  require problem.are_well_formed(day.times, day.stops + [request])
  claim every tour in day.tours {
    rules.apart_from(tour.visited(), day.unserved + [request]) == tour.visited()
  }

  claim every tour in day.tours {
    rules.apart_from(tour.visited(), day.unserved) == tour.visited()
  }

  claim every tour in day.tours { day.times.knows_all(tour.visited()) }
  claim not day.unserved.has(request)
  claim every tour in day.tours {
    every visit in tour.visits { visit.stop.id != request.id }
  }

  prove every tour in day.tours {
    every stop in tour.visited() { day.stops.has(stop) and not day.unserved.has(stop) }
  }
}

proof fn waiting_opens_no_gap(day: Plan, now: Int) {
  require now >= day.now
  claim every stop in day.unserved {
    late_request.fits_no_tour(day.times, day.fleet, day.tours, now, stop)
  } by {
    prove every vehicle, tour in day.tours {
      cannot_insert(day.times, day.fleet[vehicle], tour, now, stop)
    } by {
      spec earlier = progress.ready_at(day.fleet[vehicle], tour, day.now)
      spec later = progress.ready_at(day.fleet[vehicle], tour, now)
      prove every leg in 0..tour.visits.size + 1 {
        not progress.can_insert_on(day.times, day.fleet[vehicle], tour, now, leg, stop)
      } by {
        leaving_earlier_is_no_worse(
          day.times,
          earlier,
          later,
          rules.inserted(tour.visited(), leg, stop),
        )
      }
    }
  }
}

proof fn leaving_earlier_is_no_worse(times: TravelTimes, earlier: Int, later: Int, stops: [Stop]) {
  require earlier <= later
  claim rules.done_at(times, earlier, stops) <= rules.done_at(times, later, stops)
  claim if rules.meets_windows(times, later, stops) { rules.meets_windows(times, earlier, stops) }

  if stops.size > 0 {
    leaving_earlier_is_no_worse(times, earlier, later, stops[..stops.size - 1])
  }
}
