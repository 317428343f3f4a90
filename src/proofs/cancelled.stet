// What a cancellation relies on: an id names one stop, and the plan lists that in one place.
part of tours

proof fn id_names_one_stop(times: TravelTimes, stops: [Stop], at: Int) {
  require problem.are_well_formed(times, stops), 0 <= at < stops.size

  spec stop = stops[at]
  spec rest = rules.removed(stops, at)

  claim every each in stops { (each.id == stop.id) == (each == stop) }
  claim stops.filter(each => each.id == stop.id) == [stop]
  claim stops.filter(each => each.id != stop.id) == rest
  claim problem.are_well_formed(times, rest)
  claim every each: Stop {
    rest.count_of(each) + Int(each == stop) == stops.count_of(each)
  }

  prove every each in stops[..at] { each.id != stop.id }
  prove every each in stops[at + 1..] { each.id != stop.id }
}

pub proof fn listed_stops_are_known(day: Plan) {
  claim day.times.knows_all(day.unserved) and every stop in day.unserved { day.stops.has(stop) }
  claim every tour in day.tours {
    every stop in day.unserved { not tour.visited().has(stop) }
  }

  claim every tour in day.tours {
    every trip in tour.trips {
      every visit in trip.visits { tour.visited().has(visit.stop) and day.stops.has(visit.stop) }
    }
  } by {
    whole_day.visits_of_trips_are_listed(day.times, tour)
  }
}

proof fn stop_is_in_one_list(day: Plan, stop: Stop) {
  require day.stops.has(stop)
  claim visit_count(day.tours, stop) + day.unserved.count_of(stop) == 1
  claim every vehicle, tour in day.tours {
    if tour.visited().has(stop) {
      tour.visited().count_of(stop) == 1
        and every other, each in day.tours { other == vehicle or not each.visited().has(stop) }
    }
  }
}
