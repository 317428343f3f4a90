// Why what's true of the search's schedules is true of the timed tours that `plan` returns.
part of tours

proof fn timing_keeps_the_division(
  times: TravelTimes,
  fleet: [Vehicle],
  schedules: [Schedule],
  unserved: [Stop],
  tours: [Tour],
) {
  require are_for(times, schedules, fleet), tours.size == schedules.size
  require every stop in unserved { insertion.fits_nowhere(times, schedules, stop) }
  require every vehicle, tour in tours {
    progress.is_sound(times, fleet[vehicle], tour, 0)
      and tour.trip_stops() == schedules[vehicle].trips
      and progress.is_resumed(times, tour.trips, 0, 0, schedules[vehicle])
  }

  claim every vehicle, tour in tours {
    tour.travel == schedules[vehicle].travel and every stop: Stop {
      tour.visited().count_of(stop) == count_in_trips(schedules[vehicle].trips, stop)
    }
  } by {
    totals_are_of_trips(times, tour)
  }

  claim every stop: Stop { visit_count(tours, stop) == count_in(schedules, stop) }
  claim every stop in unserved {
    every vehicle, tour in tours { cannot_insert(times, fleet[vehicle], tour, 0, stop) }
  } by {
    progress.no_position_is_no_gap(times, tour, 0, 0, schedules[vehicle], stop)
  }
}

proof fn timing_makes_no_room(day: Plan, schedules: [Schedule]) {
  require are_for(day.times, schedules, day.fleet)
  require every stop in day.unserved { room.cannot_make_room(day.times, schedules, stop) }
  require every vehicle, tour in day.tours { tour.trip_stops() == schedules[vehicle].trips }
  claim every stop in day.unserved { day.cannot_make_room_for(stop) } by {
    timing_makes_no_room_for(day, schedules, stop)
  }
}

proof fn timing_makes_no_room_for(day: Plan, schedules: [Schedule], stop: Stop) {
  require are_for(day.times, schedules, day.fleet),
    room.cannot_make_room(day.times, schedules, stop)
  require every vehicle, tour in day.tours { tour.trip_stops() == schedules[vehicle].trips }
  claim day.cannot_make_room_for(stop)

  prove every vehicle, tour in day.tours {
    every trip, stops in tour.trip_stops() {
      every at, moved in stops {
        day.cannot_add(vehicle, 2 * trip + 1, rules.removed(stops, at), stop)
          or every taker in 0..day.tours.size { taker == vehicle or day.cannot_take(taker, moved) }
      }
    }
  } by {
    route = schedules[vehicle].slots[2 * trip + 1]
    prove route.stops == stops
    if room.fits_elsewhere(day.times, schedules, vehicle, moved) {
      no_gap_in_route(
        day,
        vehicle,
        schedules[vehicle],
        2 * trip + 1,
        rules.removed(stops, at),
        stop,
      )
    } else {
      prove every taker in 0..day.tours.size {
        taker == vehicle or day.cannot_take(taker, moved)
      } by {
        if taker != vehicle { no_position_in_schedule(day, taker, schedules[taker], moved) }
      }
    }
  }
}

spec fn is_planned_from(day: Plan, vehicle: Int, source: Schedule) -> Bool {
  0 <= vehicle < day.tours.size
    and source.is_valid(day.times)
    and source.vehicle == day.fleet[vehicle]
    and source.ready == source.vehicle.shift.opens
    and source.begun_legs == 0
    and source.trips == day.tours[vehicle].trip_stops()
}

proof fn no_gap_in_route(
  day: Plan,
  vehicle: Int,
  source: Schedule,
  slot: Int,
  stops: [Stop],
  stop: Stop,
) {
  require is_planned_from(day, vehicle, source), 0 <= slot < source.slots.size

  spec route = source.slots[slot]

  require route.begun_legs > 0
    or rules.cannot_add(day.times, route.vehicle, route.ready, stops, stop)

  claim day.cannot_add(vehicle, slot, stops, stop)

  prove every at in 0..stops.size + 1 {
    not rules.can_make_trips(
      day.times,
      source.vehicle,
      source.ready,
      rules.with_slot(source.trips, slot, rules.inserted(stops, at, stop)),
    )
  } by {
    schedule.slot_is_exact(day.times, source, slot, 0, rules.inserted(stops, at, stop))
  }
}

proof fn no_position_in_schedule(day: Plan, vehicle: Int, source: Schedule, stop: Stop) {
  require is_planned_from(day, vehicle, source), insertion.has_no_position(day.times, source, stop)
  claim day.cannot_take(vehicle, stop)

  prove every slot, route in source.slots { day.cannot_add(vehicle, slot, route.stops, stop) } by {
    no_gap_in_route(day, vehicle, source, slot, route.stops, stop)
  }
}
