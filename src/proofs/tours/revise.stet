// What a cancellation or a window change relies on: an id names one stop, and no other is lost.
part of tours

proof fn id_names_one_stop(times: TravelTimes, stops: [Stop], at: Int, change: Change) {
  require problem.are_well_formed(times, stops), 0 <= at < stops.size

  spec stop = stops[at]
  spec replacement = change.replacement_for(stop)
  spec after = if replacement is some(changed) {
    stops.with_item_at(at, changed)
  } else {
    rules.removed(stops, at)
  }

  claim every each in stops { (each.id == stop.id) == (each == stop) }
  claim stops.filter(each => each.id == stop.id) == [stop]
  claim match change {
    :cancel => after == stops.filter(each => each.id != stop.id)
    :new_window(window) =>
      after == stops.map(each => if each.id == stop.id { Stop { ..each, window } } else { each })
  }

  claim problem.are_well_formed(times, after)
  claim every each: Stop {
    after.count_of(each) + Int(each == stop) == stops.count_of(each) + Int(replacement == each)
  }
}

proof fn no_other_stop_has_its_id(day: Plan, stop: Stop) {
  require day.stops.has(stop)
  claim every each in day.unserved { each.id != stop.id or each == stop }
  claim every tour in day.tours {
    every each in tour.visited() { each.id != stop.id or each == stop }
  }

  listed_stops_are_known(day)
}

// Once an unserved stop has left its list, nothing has its id.
proof fn unserved_stop_takes_its_id(day: Plan, stop: Stop) {
  require day.stops.has(stop), every tour in day.tours { not tour.visited().has(stop) }

  spec rest = day.unserved.filter(each => each != stop)

  claim every each: Stop {
    rest.count_of(each) + Int(each == stop) == day.unserved.count_of(each)
  }

  claim every each in rest { day.unserved.has(each) and each.id != stop.id }
  claim every tour in day.tours {
    every each in tour.visited() { each.id != stop.id }
  }

  claim every tour in day.tours {
    every trip in tour.trips {
      every visit in trip.visits { visit.stop.id != stop.id }
    }
  }

  listed_stops_are_known(day)
}

proof fn revision_loses_no_stop(
  day: Plan,
  now: Int,
  owner: Int,
  stop: Stop,
  change: Change,
  tour: Tour,
  unserved: [Stop],
) {
  require 0 <= owner < day.tours.size, day.stops.has(stop)

  spec earlier = day.tours[owner]
  spec replacement = change.replacement_for(stop)

  require earlier.visited().has(stop)
  require revision.is_revision(
    day.times,
    day.fleet[owner],
    now,
    stop,
    replacement,
    earlier,
    day.unserved,
    tour,
    unserved,
  )

  claim if replacement is some(changed) {
    tour.visited().has(changed) and any visit in tour.visits { visit.stop.id == stop.id }
  }

  claim every each in earlier.visited() { each == stop or tour.visited().has(each) }

  listed_stops_are_known(day)
  no_other_stop_has_its_id(day, stop)
  if replacement is some(changed) {
    prove not day.unserved.has(changed) and unserved.count_of(changed) == 0
  }
}
