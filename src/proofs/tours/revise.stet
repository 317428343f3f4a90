// What a cancellation or a window change relies on: an id names one stop, and no other is lost.
part of tours

proof fn id_names_one_stop(times: TravelTimes, stops: [Stop], at: Int) {
  require problem.are_well_formed(times, stops), 0 <= at < stops.size

  spec stop = stops[at]
  spec rest = rules.removed(stops, at)

  claim every each in stops { (each.id == stop.id) == (each == stop) }
  claim stops.filter(each => each.id == stop.id) == [stop]
  claim stops.filter(each => each.id != stop.id) == rest
  claim problem.are_well_formed(times, rest)
  claim every each: Stop {
    rest.count_of(each) + Int(each == stop) == stops.count_of(each)
  }
}

proof fn id_keeps_its_place(times: TravelTimes, stops: [Stop], at: Int, window: Window) {
  require problem.are_well_formed(times, stops), 0 <= at < stops.size

  spec stop = stops[at]
  spec changed = Stop { ..stop, window }
  spec after = stops.with_item_at(at, changed)

  claim stops.map(each => if each.id == stop.id { Stop { ..each, window } } else { each }) == after
  claim problem.are_well_formed(times, after)
  claim every each: Stop {
    after.count_of(each) + Int(each == stop) == stops.count_of(each) + Int(each == changed)
  }
}

proof fn revision_loses_no_stop(
  day: Plan,
  now: Int,
  owner: Int,
  stop: Stop,
  changed: Stop,
  tour: Tour,
  unserved: [Stop],
) {
  require 0 <= owner < day.tours.size, day.stops.has(stop), changed.id == stop.id

  spec earlier = day.tours[owner]

  require earlier.visited().has(stop)
  require revision.is_revision(
    day.times,
    day.fleet[owner],
    now,
    stop,
    changed,
    earlier,
    day.unserved,
    tour,
    unserved,
  )

  claim tour.visited().has(changed) and any visit in tour.visits { visit.stop.id == stop.id }
  claim every each in earlier.visited() { each == stop or tour.visited().has(each) } by {
    prove not day.unserved.has(each) and unserved.count_of(each) == 0
    prove earlier.visited().count_of(each) > 0
  }

  listed_stops_are_known(day)
  no_other_stop_has_its_id(day, stop)
  prove not day.unserved.has(changed) and unserved.count_of(changed) == 0
  prove earlier.visited().count_of(stop) > 0
}

// Once an unserved stop has left its list, nothing has its id.
proof fn unserved_stop_takes_its_id(day: Plan, stop: Stop) {
  require day.stops.has(stop), every tour in day.tours { not tour.visited().has(stop) }

  spec rest = day.unserved.filter(each => each != stop)

  claim every each: Stop {
    rest.count_of(each) + Int(each == stop) == day.unserved.count_of(each)
  }

  claim every each in rest { day.unserved.has(each) and each.id != stop.id }
  claim every tour in day.tours {
    every each in tour.visited() { each.id != stop.id }
  }

  claim every tour in day.tours {
    every trip in tour.trips {
      every visit in trip.visits { visit.stop.id != stop.id }
    }
  }

  listed_stops_are_known(day)
  no_other_stop_has_its_id(day, stop)
}
