// Why what's true of the schedules, before and after a request, is true of the tours.
part of late_request

// Each schedule has the trips of a tour that weren't finished in `earlier`.
spec fn are_resumed(
  times: TravelTimes,
  fleet: [Vehicle],
  earlier: [Tour],
  tours: [Tour],
  now: Time,
  schedules: [Schedule],
) -> Bool {
  earlier.size == fleet.size
    and tours.size == fleet.size
    and schedules.size == fleet.size
    and every at, tour in tours {
      is_resumed_from(times, fleet[at], earlier[at], tour, now, schedules[at])
    }
}

pub spec fn is_resumed_from(
  times: TravelTimes,
  vehicle: Vehicle,
  earlier: Tour,
  tour: Tour,
  now: Time,
  schedule: Schedule,
) -> Bool {
  opaque
  count = progress.finished_count(earlier, now)
  schedule.vehicle == vehicle
    and is_sound(times, vehicle, tour, now)
    and progress.is_resumed(times, tour.trips, count, now, schedule)
    and tour.trips[..count] == earlier.trips[..count]
}

pub spec fn finished_stops(tour: Tour, now: Time) -> [[Stop]] {
  stops_of(tour.trips[..progress.finished_count(tour, now)])
}

pub proof fn tour_matches_schedule(
  times: TravelTimes,
  vehicle: Vehicle,
  earlier: Tour,
  tour: Tour,
  now: Time,
  schedule: Schedule,
) {
  require is_resumed_from(times, vehicle, earlier, tour, now, schedule)

  spec finished = finished_stops(earlier, now)

  claim schedule.is_valid(times) and is_sound(times, vehicle, tour, now)
  claim tour.trip_stops() == finished + schedule.trips
  claim tour.travel == travel_of_trips(times, finished) + schedule.travel
  claim every stop: Stop {
    tour.visited().count_of(stop)
      == count_in_trips(finished, stop) + count_in_trips(schedule.trips, stop)
  }

  claim every stop: Stop {
    cannot_insert(times, vehicle, tour, now, stop)
      == insertion.has_no_position(times, schedule, stop)
  } by {
    progress.no_position_is_no_gap(
      times,
      tour,
      progress.finished_count(earlier, now),
      now,
      schedule,
      stop,
    )
  }

  progress.resumed_stops(times, tour.trips, progress.finished_count(earlier, now), now, schedule)
  totals_are_of_trips(times, tour)
}

// A stop that a tour doesn't have is in neither part of it.
proof fn absent_stops_change_nothing(
  times: TravelTimes,
  vehicle: Vehicle,
  tour: Tour,
  now: Time,
  schedule: Schedule,
  others: [Stop],
) {
  require is_resumed_from(times, vehicle, tour, tour, now, schedule)
  require every stop in others { not tour.visited().has(stop) }
  claim trips_apart_from(finished_stops(tour, now), others) == finished_stops(tour, now)
  claim trips_apart_from(tour.trip_stops(), others) == tour.trip_stops()
  claim every stop in others { count_in_trips(schedule.trips, stop) == 0 }

  finished = finished_stops(tour, now)
  tour_matches_schedule(times, vehicle, tour, tour, now, schedule)
  prove every stop in others {
    count_in_trips(finished, stop) == 0 and count_in_trips(schedule.trips, stop) == 0
  }

  rules.nothing_is_left_out(tour.trip_stops(), others)
}

proof fn retiming_keeps_rules(
  times: TravelTimes,
  vehicle: Vehicle,
  now: Time,
  earlier: Tour,
  before: Schedule,
  after: Schedule,
  tour: Tour,
  others: [Stop],
) {
  require is_resumed_from(times, vehicle, earlier, earlier, now, before)
  require is_resumed_from(times, vehicle, earlier, tour, now, after)
  require after.can_replace(times, before), after.extends(before)
  require trips_apart_from(after.trips, others) == trips_apart_from(before.trips, others)
  claim have_same_past(tour, earlier, now)
  claim every stop in earlier.visited() { tour.visited().has(stop) }
  claim trips_apart_from(tour.trip_stops(), others)
    == trips_apart_from(earlier.trip_stops(), others)

  count = progress.finished_count(earlier, now)
  tour_matches_schedule(times, vehicle, earlier, earlier, now, before)
  tour_matches_schedule(times, vehicle, earlier, tour, now, after)
  progress.retiming_keeps_the_past(times, earlier, tour, count, now, before, after)
  progress.retiming_keeps_the_past(times, tour, earlier, count, now, after, before)
}

proof fn counts_agree(
  times: TravelTimes,
  fleet: [Vehicle],
  earlier: [Tour],
  tours: [Tour],
  now: Time,
  schedules: [Schedule],
  stop: Stop,
) {
  require are_resumed(times, fleet, earlier, tours, now, schedules)
  claim visit_count(tours, stop)
    == earlier.sum(tour => count_in_trips(finished_stops(tour, now), stop))
      + count_in(schedules, stop)

  if fleet.size > 0 {
    last = fleet.size - 1
    counts_agree(times, fleet[..last], earlier[..last], tours[..last], now, schedules[..last], stop)
    tour_matches_schedule(times, fleet[last], earlier[last], tours[last], now, schedules[last])
  }
}

proof fn leaving_out_more(few: [Stop], more: [Stop], schedules: [Schedule], earlier: [Schedule]) {
  require differ_only_in(few, schedules, earlier), every stop in few { more.has(stop) }
  claim differ_only_in(more, schedules, earlier)

  prove every at, schedule in schedules {
    trips_apart_from(schedule.trips, more) == trips_apart_from(earlier[at].trips, more)
  } by {
    rules.trips_left_out_twice(schedule.trips, few, more)
    rules.trips_left_out_twice(earlier[at].trips, few, more)
  }
}

proof fn gaps_cost_what_positions_do(
  times: TravelTimes,
  vehicle: Vehicle,
  tour: Tour,
  now: Time,
  schedule: Schedule,
  stop: Stop,
  amount: Int,
) {
  require is_resumed_from(times, vehicle, tour, tour, now, schedule)
  require every route in schedule.slots { insertion.costs_at_least(times, route, stop, amount) }
  claim adds_at_least(times, vehicle, tour, now, stop, amount)

  count = progress.finished_count(tour, now)
  trips = tour.trip_stops()
  tour_matches_schedule(times, vehicle, tour, tour, now, schedule)
  totals_are_of_trips(times, tour)
  prove every slot in 0..2 * tour.trips.size + 1 {
    every leg in 0..stops_in(trips, slot).size + 1 {
      if can_insert_on(times, vehicle, tour, now, slot, leg, stop) {
        travel_of_trips(times, with_stop(trips, slot, leg, stop)) - tour.travel >= amount
      }
    }
  } by {
    progress.positions_are_gaps(times, tour, count, now, schedule, slot, leg, stop)
    if can_insert_on(times, vehicle, tour, now, slot, leg, stop) {
      progress.slots_are_shifted(finished_stops(tour, now), schedule.trips, slot - 2 * count, [])
      rules.slot_totals(times, trips, slot, rules.inserted(stops_in(trips, slot), leg, stop))
      prove insertion.costs_at_least(times, schedule.slots[slot - 2 * count], stop, amount)
    }
  }
}

proof fn gap_is_a_position(
  times: TravelTimes,
  vehicle: Vehicle,
  tour: Tour,
  now: Time,
  schedule: Schedule,
  stop: Stop,
  slot: Int,
  leg: Int,
) {
  require is_resumed_from(times, vehicle, tour, tour, now, schedule)
  require 0 <= slot <= 2 * schedule.trips.size, 0 <= leg <= stops_in(schedule.trips, slot).size
  require slot < schedule.slots.size, insertion.fits_at(times, schedule.slots[slot], leg, stop)
  claim is_insertion(
    times,
    vehicle,
    tour,
    now,
    stop,
    finished_stops(tour, now) + with_stop(schedule.trips, slot, leg, stop),
  )

  count = progress.finished_count(tour, now)
  progress.positions_are_gaps(times, tour, count, now, schedule, 2 * count + slot, leg, stop)
  prove with_stop(tour.trip_stops(), 2 * count + slot, leg, stop)
    == finished_stops(tour, now) + with_stop(schedule.trips, slot, leg, stop)
}

proof fn cheapest_gap_is_cheapest_position(
  times: TravelTimes,
  fleet: [Vehicle],
  tours: [Tour],
  now: Time,
  schedules: [Schedule],
  stop: Stop,
  vehicle: Int,
  longer: [[Stop]],
) {
  require are_resumed(times, fleet, tours, tours, now, schedules), 0 <= vehicle < tours.size
  require is_cheapest(times, schedules, stop, vehicle, longer)

  spec whole = finished_stops(tours[vehicle], now) + longer

  claim is_cheapest_insertion(times, fleet, tours, now, stop, vehicle, whole)

  chosen = schedules[vehicle]
  amount = travel_of_trips(times, longer) - chosen.travel
  tour_matches_schedule(times, fleet[vehicle], tours[vehicle], tours[vehicle], now, chosen)
  prove every at, tour in tours { adds_at_least(times, fleet[at], tour, now, stop, amount) } by {
    gaps_cost_what_positions_do(times, fleet[at], tour, now, schedules[at], stop, amount)
  }

  prove every slot in 0..2 * chosen.trips.size + 1 {
    every leg in 0..stops_in(chosen.trips, slot).size + 1 {
      if insertion.fits_at(times, chosen.slots[slot], leg, stop)
          and longer == with_stop(chosen.trips, slot, leg, stop) {
        is_insertion(times, fleet[vehicle], tours[vehicle], now, stop, whole)
      }
    }
  } by {
    if insertion.fits_at(times, chosen.slots[slot], leg, stop) {
      gap_is_a_position(times, fleet[vehicle], tours[vehicle], now, chosen, stop, slot, leg)
    }
  }
}
