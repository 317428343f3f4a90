// Why adding a place leaves a plan's rules true: none of its stops is there.
part of tours

proof fn rules_survive_new_places(day: Plan, more: TravelTimes) {
  require more.extends(day.times)
  claim every vehicle, tour in day.tours { survives(day, more, day.fleet[vehicle], tour) }

  prove every vehicle, tour in day.tours { survives(day, more, day.fleet[vehicle], tour) } by {
    tour_survives(day, more, day.fleet[vehicle], tour)
  }
}

spec fn survives(day: Plan, times: TravelTimes, vehicle: Vehicle, tour: Tour) -> Bool {
  progress.is_sound(times, vehicle, tour, day.now)
    and every stop in day.unserved { cannot_insert(times, vehicle, tour, day.now, stop) }
}

proof fn tour_survives(day: Plan, more: TravelTimes, vehicle: Vehicle, tour: Tour) {
  require more.extends(day.times), survives(day, day.times, vehicle, tour)
  require day.times.knows_all(day.unserved)
  claim survives(day, more, vehicle, tour)

  ready = progress.ready_at(vehicle, tour, day.now)
  prove every stop in day.unserved { cannot_insert(more, vehicle, tour, day.now, stop) } by {
    prove every leg in 0..tour.visits.size + 1 {
      progress.has_begun(tour, leg, day.now)
        or not rules.can_serve(more, vehicle, ready, rules.inserted(tour.visited(), leg, stop))
    } by {
      trip_is_unchanged(day.times, more, vehicle, ready, rules.inserted(tour.visited(), leg, stop))
    }
  }
}

proof fn trip_is_unchanged(
  times: TravelTimes,
  more: TravelTimes,
  vehicle: Vehicle,
  ready: Int,
  stops: [Stop],
) {
  require more.extends(times), times.knows_all(stops)
  claim rules.done_at(more, ready, stops) == rules.done_at(times, ready, stops)
  claim rules.meets_windows(more, ready, stops) == rules.meets_windows(times, ready, stops)
  claim rules.outward_travel(more, stops) == rules.outward_travel(times, stops)
  claim rules.can_serve(more, vehicle, ready, stops)
    == rules.can_serve(times, vehicle, ready, stops)

  if stops.size > 0 {
    trip_is_unchanged(times, more, vehicle, ready, stops[..stops.size - 1])
  }
}
