// Why a plan's own stops can be told from a late request and from the unserved ones.
part of tours

proof fn served_stops_are_not_new(day: Plan, request: Stop) {
  require problem.are_well_formed(day.times, day.stops + [request])
  claim every tour in day.tours {
    rules.apart_from(tour.visited(), day.unserved + [request]) == tour.visited()
  }

  prove every tour in day.tours {
    rules.apart_from(tour.visited(), day.unserved + [request]) == tour.visited()
  } by {
    prove every stop in tour.visited() { not (day.unserved + [request]).has(stop) } by {
      listed_once(day.times, day.stops + [request], stop)
      prove visit_count(day.tours, stop) >= 1
    }

    filter_all(tour.visited(), stop => not (day.unserved + [request]).has(stop))
  }
}

proof fn listed_once(times: TravelTimes, stops: [Stop], stop: Stop) {
  require problem.are_well_formed(times, stops)
  claim stops.count_of(stop) <= 1
}
