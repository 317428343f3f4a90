// Why adding a place leaves a plan's rules true: none of its stops is there.
part of tours

proof fn rules_survive_new_places(day: Plan, more: TravelTimes) {
  require more.extends(day.times)
  claim every vehicle, tour in day.tours { survives(day, more, day.fleet[vehicle], tour) }

  tours_are_sound(day)
  prove every vehicle, tour in day.tours { survives(day, more, day.fleet[vehicle], tour) } by {
    tour_survives(day, more, day.fleet[vehicle], tour)
  }
}

spec fn survives(day: Plan, times: TravelTimes, vehicle: Vehicle, tour: Tour) -> Bool {
  progress.is_sound(times, vehicle, tour, day.now)
    and every stop in day.unserved { cannot_insert(times, vehicle, tour, day.now, stop) }
}

proof fn tour_survives(day: Plan, more: TravelTimes, vehicle: Vehicle, tour: Tour) {
  require more.extends(day.times), survives(day, day.times, vehicle, tour)
  require day.times.knows_all(day.unserved)
  claim survives(day, more, vehicle, tour)

  trips = tour.trip_stops()
  prove every number, trip in tour.trips {
    trip.adds_up(more) and more.knows_all(trip.visited())
  } by {
    prove day.times.knows_all(trips[number])
    trip_is_unchanged(day.times, more, vehicle, 0, trip.visited())
  }

  prove every stop in day.unserved { cannot_insert(more, vehicle, tour, day.now, stop) } by {
    prove every slot in 0..2 * tour.trips.size + 1 {
      every leg in 0..stops_in(trips, slot).size + 1 {
        not progress.can_insert_on(more, vehicle, tour, day.now, slot, leg, stop)
      }
    } by {
      trips_are_unchanged(
        day.times,
        more,
        vehicle,
        progress.ready_at(vehicle, tour.trips, day.now, slot),
        [rules.inserted(stops_in(trips, slot), leg, stop)] + trips[(slot + 1) / 2..],
      )
    }
  }
}

proof fn trips_are_unchanged(
  times: TravelTimes,
  more: TravelTimes,
  vehicle: Vehicle,
  ready: Int,
  trips: [[Stop]],
) {
  decreases trips.size
  require more.extends(times), times.knows_trips(trips)
  claim rules.can_make_trips(more, vehicle, ready, trips)
    == rules.can_make_trips(times, vehicle, ready, trips)

  if trips.first() is some(first) {
    trips_are_unchanged(
      times,
      more,
      vehicle,
      rules.back_at(times, ready, first) + rules.reload_time(vehicle),
      trips[1..],
    )
  }
}

proof fn trip_is_unchanged(
  times: TravelTimes,
  more: TravelTimes,
  vehicle: Vehicle,
  ready: Int,
  stops: [Stop],
) {
  require more.extends(times), times.knows_all(stops)
  claim rules.done_at(more, ready, stops) == rules.done_at(times, ready, stops)
  claim rules.meets_windows(more, ready, stops) == rules.meets_windows(times, ready, stops)
  claim rules.outward_travel(more, stops) == rules.outward_travel(times, stops)
  claim rules.can_serve(more, vehicle, ready, stops)
    == rules.can_serve(times, vehicle, ready, stops)

  if stops.size > 0 {
    trip_is_unchanged(times, more, vehicle, ready, stops[..stops.size - 1])
  }
}
