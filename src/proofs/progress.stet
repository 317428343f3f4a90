// Why a tour can be turned back into a schedule, and timed again without changing its past.
part of progress

// All that `is_sound` says of one trip.
pub spec fn is_sound_at(
  times: TravelTimes,
  vehicle: Vehicle,
  trips: [Trip],
  now: Int,
  number: Int,
) -> Bool {
  trip = trips.get(number) else return false
  trip.visits.size > 0
    and times.knows_all(trip.visited())
    and trip.keeps_limits(vehicle)
    and trip.adds_up(times)
    and trip.departure >= ready_for(vehicle, trips, number)
    and trip.departure
      == departure_for(times, ready_at(vehicle, trips, now, 2 * number + 1), trip.visited())
}

pub spec fn are_sound(times: TravelTimes, vehicle: Vehicle, trips: [Trip], now: Int) -> Bool {
  every number in 0..trips.size { is_sound_at(times, vehicle, trips, now, number) }
}

// The schedule starts where the finished trips leave off, and its begun legs are those that start
// before `now`.
pub spec fn picks_up(times: TravelTimes, finished: [Trip], now: Int, schedule: Schedule) -> Bool {
  earliest = ready_for(schedule.vehicle, finished, finished.size)
  (ready, legs, first) = (schedule.ready, schedule.begun_legs, stops_in(schedule.trips, 1))
  schedule.is_valid(times)
    and are_sound(times, schedule.vehicle, finished, now)
    and (every trip in finished { is_finished(trip, now) })
    and if legs == 0 {
      ready == max(now, earliest)
    } else {
      legs <= first.size
        and earliest <= ready
        and ready == departure_for(times, ready, first)
        and done_at(times, ready, first[..legs - 1]) < now <= done_at(times, ready, first[..legs])
    }
}

// The first `count` trips are finished, and the others are the schedule's.
pub spec fn is_resumed(
  times: TravelTimes,
  trips: [Trip],
  count: Int,
  now: Int,
  schedule: Schedule,
) -> Bool {
  0 <= count <= trips.size
    and picks_up(times, trips[..count], now, schedule)
    and are_timings_of(trips[count..], times, schedule.vehicle, schedule.ready, schedule.trips)
}

proof fn sound_trips_are_in_order(times: TravelTimes, vehicle: Vehicle, trips: [Trip], now: Int) {
  require are_sound(times, vehicle, trips, now)
  claim every trip in trips {
    trip.load >= 0 and 0 <= trip.travel <= trip.back_at - trip.departure
  } by {
    travel_is_within_the_trip(times, trip)
  }

  claim every at in 1..trips.size {
    trips[at - 1].back_at + reload_time(vehicle) <= trips[at].departure
  }

  claim every trip in trips {
    trip.visits.size > 0 and trip.keeps_limits(vehicle) and trip.adds_up(times)
  }

  claim times.knows_trips(stops_of(trips))
}

// The sound trips from `count` up to `end` are what timing their stops again would give.
proof fn trips_are_own_timings(
  times: TravelTimes,
  vehicle: Vehicle,
  trips: [Trip],
  count: Int,
  now: Int,
  end: Int,
) {
  decreases end
  require are_sound(times, vehicle, trips, now),
    0 <= count < end <= trips.size,
    not is_finished(trips[count], now)

  spec ready = ready_at(vehicle, trips, now, 2 * count + 1)
  spec stops = stops_of(trips[count..])

  claim can_make_trips(times, vehicle, ready, stops[..end - count])
  claim ready_for(vehicle, trips, end) == ready_after(times, vehicle, ready, stops[..end - count])
  claim ready_for(vehicle, trips, end) >= now
  claim trips[end - 1].is_timing_of(
    times,
    ready_after(times, vehicle, ready, stops[..end - count - 1]),
    stops[end - count - 1],
  )

  if end > count + 1 {
    trips_are_own_timings(times, vehicle, trips, count, now, end - 1)
  }

  then = ready_after(times, vehicle, ready, stops[..end - count - 1])
  is_own_timing(times, vehicle, then, trips[end - 1])
  rules.one_more_trip(times, vehicle, ready, stops, end - count - 1)
}

pub proof fn can_resume(times: TravelTimes, vehicle: Vehicle, trips: [Trip], count: Int, now: Int) {
  require are_sound(times, vehicle, trips, now), 0 <= count <= trips.size
  require count == trips.size or not is_finished(trips[count], now)

  spec ready = ready_at(vehicle, trips, now, 2 * count + 1)
  spec stops = stops_of(trips[count..])

  claim times.knows_trips(stops) and can_make_trips(times, vehicle, ready, stops)
  claim are_timings_of(trips[count..], times, vehicle, ready, stops)
  claim are_sound(times, vehicle, trips[..count], now)
  claim ready >= ready_for(vehicle, trips, count) >= vehicle.shift.opens
  claim count == trips.size or trips[count].is_timing_of(times, ready, stops[0])

  sound_trips_are_in_order(times, vehicle, trips, now)

  if count < trips.size {
    trips_are_own_timings(times, vehicle, trips, count, now, trips.size)
    prove every at, trip in trips[count..] {
      trip.is_timing_of(times, ready_after(times, vehicle, ready, stops[..at]), stops[at])
    } by {
      trips_are_own_timings(times, vehicle, trips, count, now, count + at + 1)
    }
  }
}

// What the times of a resumed tour say about its schedule's trip number `at`.
proof fn resumed_trip(
  times: TravelTimes,
  trips: [Trip],
  count: Int,
  now: Int,
  schedule: Schedule,
  at: Int,
) {
  decreases at
  require is_resumed(times, trips, count, now, schedule), 0 <= at < schedule.trips.size

  spec vehicle = schedule.vehicle
  spec then = ready_after(times, vehicle, schedule.ready, schedule.trips[..at])

  claim count + at < trips.size and trips[count + at].is_timing_of(times, then, schedule.trips[at])
  claim every leg in 0..trips[count + at].visits.size + 1 {
    has_begun(trips, count + at, leg, now) == (at == 0 and leg < schedule.begun_legs)
  }

  claim ready_at(vehicle, trips, now, 2 * (count + at) + 1) == then
  claim then >= ready_for(vehicle, trips, count + at)
  claim ready_for(vehicle, trips, count + at + 1)
    == ready_after(times, vehicle, schedule.ready, schedule.trips[..at + 1])
  claim ready_for(vehicle, trips, count + at + 1) >= now

  trip = trips[count + at]
  if at > 0 { resumed_trip(times, trips, count, now, schedule, at - 1) }
  legs_start_in_order(times, trip)
  if at == 0 and schedule.begun_legs > 0 {
    prove trip.leg_start(schedule.begun_legs - 1) < now <= trip.leg_start(schedule.begun_legs)
  }
}

proof fn resumed_trips_are_sound(
  times: TravelTimes,
  trips: [Trip],
  count: Int,
  now: Int,
  schedule: Schedule,
) {
  require is_resumed(times, trips, count, now, schedule)
  claim are_sound(times, schedule.vehicle, trips, now)

  prove every number in 0..trips.size {
    is_sound_at(times, schedule.vehicle, trips, now, number)
  } by {
    if number >= count {
      at = number - count
      resumed_trip(times, trips, count, now, schedule, at)
      rules.one_more_trip(times, schedule.vehicle, schedule.ready, schedule.trips, at)
      then = ready_after(times, schedule.vehicle, schedule.ready, schedule.trips[..at])
      timing_keeps_limits(times, schedule.vehicle, then, schedule.trips[at], trips[number])
    }
  }
}

pub proof fn resumed_stops(
  times: TravelTimes,
  trips: [Trip],
  count: Int,
  now: Int,
  schedule: Schedule,
) {
  require is_resumed(times, trips, count, now, schedule)
  claim stops_of(trips) == stops_of(trips[..count]) + schedule.trips
}

// A tour's slots are those of its finished trips, and then those of its schedule.
pub proof fn slots_are_shifted(front: [[Stop]], back: [[Stop]], slot: Int, stops: [Stop]) {
  require 0 <= slot <= 2 * back.size
  claim stops_in(front + back, 2 * front.size + slot) == stops_in(back, slot)
  claim rules.with_slot(front + back, 2 * front.size + slot, stops)
    == front + rules.with_slot(back, slot, stops)
  claim (front + back)[(2 * front.size + slot + 1) / 2..] == back[(slot + 1) / 2..]
}

// The positions that are still ahead in a tour are just the gaps in its schedule.
pub proof fn positions_are_gaps(
  times: TravelTimes,
  tour: Tour,
  count: Int,
  now: Int,
  schedule: Schedule,
  slot: Int,
  leg: Int,
  stop: Stop,
) {
  require is_resumed(times, tour.trips, count, now, schedule)

  spec own = slot - 2 * count

  claim can_insert_on(times, schedule.vehicle, tour, now, slot, leg, stop)
    == (0 <= own < schedule.slots.size and fits_at(times, schedule.slots[own], leg, stop))

  resumed_stops(times, tour.trips, count, now, schedule)
  if 0 <= slot < 2 * count {
    legs_start_in_order(times, tour.trips[slot / 2])
  } else if 0 <= own < schedule.slots.size {
    if 0 <= leg <= stops_in(schedule.trips, own).size {
      longer = inserted(stops_in(schedule.trips, own), leg, stop)
      slot_is_ahead(times, tour.trips, count, now, schedule, own, leg)
      slot_is_exact(times, schedule, own, leg, longer)
      rules.earlier_trips_stay(times, schedule.vehicle, schedule.ready, schedule.trips, own, longer)
    }
  }
}

// A stop's route says whether the vehicle has set off for it, and whether its trip could have other
// stops.
pub proof fn route_judges_revising(
  times: TravelTimes,
  tour: Tour,
  count: Int,
  now: Int,
  schedule: Schedule,
  trip: Int,
  leg: Int,
  stops: [Stop],
) {
  require is_resumed(times, tour.trips, count, now, schedule)
  require 0 <= trip < schedule.trips.size, 0 <= leg < schedule.trips[trip].size

  spec route = schedule.slots[2 * trip + 1]

  claim count + trip < tour.trips.size and tour.trips[count + trip].visited() == route.stops
  claim has_begun(tour.trips, count + trip, leg, now) == (leg < route.begun_legs)
  claim (leg < route.begun_legs) == (trip == 0 and leg < schedule.begun_legs)
  claim if leg >= route.begun_legs {
    can_make_instead(times, schedule.vehicle, tour, now, count + trip, stops)
      == rules.can_serve(times, route.vehicle, route.ready, stops)
  }

  slot = 2 * trip + 1
  resumed_stops(times, tour.trips, count, now, schedule)
  resumed_trip(times, tour.trips, count, now, schedule, trip)
  prove rules.with_slot(schedule.trips, slot, route.stops) == schedule.trips
  slot_is_exact(times, schedule, slot, leg, route.stops)
  if stops.size > 0 {
    slot_is_exact(times, schedule, slot, leg, stops)
    rules.earlier_trips_stay(times, schedule.vehicle, schedule.ready, schedule.trips, slot, stops)
  }
}

proof fn slot_is_ahead(
  times: TravelTimes,
  trips: [Trip],
  count: Int,
  now: Int,
  schedule: Schedule,
  slot: Int,
  leg: Int,
) {
  require is_resumed(times, trips, count, now, schedule)
  require 0 <= slot <= 2 * schedule.trips.size, 0 <= leg <= stops_in(schedule.trips, slot).size

  spec is_ahead = slot > 1 or schedule.begun_legs <= leg

  claim has_begun(trips, (2 * count + slot) / 2, leg, now) != is_ahead
  claim if is_ahead {
    ready_at(schedule.vehicle, trips, now, 2 * count + slot)
      == ready_after(times, schedule.vehicle, schedule.ready, schedule.trips[..slot / 2])
  }

  if slot / 2 < schedule.trips.size { resumed_trip(times, trips, count, now, schedule, slot / 2) }
  if slot / 2 > 0 {
    resumed_trip(times, trips, count, now, schedule, slot / 2 - 1)
  }
}

pub proof fn no_position_is_no_gap(
  times: TravelTimes,
  tour: Tour,
  count: Int,
  now: Int,
  schedule: Schedule,
  stop: Stop,
) {
  require is_resumed(times, tour.trips, count, now, schedule)
  claim cannot_insert(times, schedule.vehicle, tour, now, stop)
    == has_no_position(times, schedule, stop)

  if has_no_position(times, schedule, stop) {
    prove every slot in 0..2 * tour.trips.size + 1 {
      every leg in 0..stops_in(tour.trip_stops(), slot).size + 1 {
        not can_insert_on(times, schedule.vehicle, tour, now, slot, leg, stop)
      }
    } by {
      positions_are_gaps(times, tour, count, now, schedule, slot, leg, stop)
    }
  }

  if cannot_insert(times, schedule.vehicle, tour, now, stop) {
    prove every slot, route in schedule.slots {
      every leg in 0..route.stops.size + 1 { not fits_at(times, route, leg, stop) }
    } by {
      positions_are_gaps(times, tour, count, now, schedule, 2 * count + slot, leg, stop)
    }
  }
}

pub proof fn changing_keeps_its_start(
  times: TravelTimes,
  finished: [Trip],
  now: Int,
  before: Schedule,
  after: Schedule,
) {
  require picks_up(times, finished, now, before),
    after.can_replace(times, before),
    after.keeps_begun_legs(before)
  claim picks_up(times, finished, now, after)
}

pub proof fn retiming_keeps_the_past(
  times: TravelTimes,
  a: Tour,
  b: Tour,
  count: Int,
  now: Int,
  of_a: Schedule,
  of_b: Schedule,
) {
  require is_resumed(times, a.trips, count, now, of_a), is_resumed(times, b.trips, count, now, of_b)
  require a.trips[..count] == b.trips[..count],
    of_a.ready == of_b.ready,
    of_a.begun_legs == of_b.begun_legs
  require every leg in 0..of_a.begun_legs {
    stops_in(of_a.trips, 1).get(leg) == stops_in(of_b.trips, 1).get(leg)
  }

  claim keeps_past(a, b, now)

  if of_a.begun_legs > 0 {
    same_stops_have_same_times(times, of_a.ready, a.trips[count], b.trips[count], of_a.begun_legs)
  }

  prove every number, trip in a.trips {
    every leg in 0..trip.visits.size + 1 {
      if has_begun(a.trips, number, leg, now) {
        number < b.trips.size
          and trip.leg_start(leg) == b.trips[number].leg_start(leg)
          and trip.visits.get(leg) == b.trips[number].visits.get(leg)
      }
    }
  } by {
    if number >= count {
      resumed_trip(times, a.trips, count, now, of_a, number - count)
    }
  }
}

// Before the day begins, a position is judged by the whole day from the start of the shift.
pub proof fn whole_day_is_ahead(
  times: TravelTimes,
  vehicle: Vehicle,
  tour: Tour,
  slot: Int,
  leg: Int,
  stop: Stop,
) {
  spec trips = tour.trip_stops()

  require is_sound(times, vehicle, tour, 0),
    0 <= slot <= 2 * trips.size,
    0 <= leg <= stops_in(trips, slot).size

  claim can_insert_on(times, vehicle, tour, 0, slot, leg, stop)
    == can_make_trips(times, vehicle, vehicle.shift.opens, with_stop(trips, slot, leg, stop))

  can_resume(times, vehicle, tour.trips, 0, 0)
  if slot / 2 > 0 {
    trips_are_own_timings(times, vehicle, tour.trips, 0, 0, slot / 2)
  }

  rules.earlier_trips_stay(
    times,
    vehicle,
    vehicle.shift.opens,
    trips,
    slot,
    inserted(stops_in(trips, slot), leg, stop),
  )
}

pub proof fn waiting_keeps_departures(
  times: TravelTimes,
  vehicle: Vehicle,
  tour: Tour,
  earlier: Int,
  now: Int,
) {
  require is_sound(times, vehicle, tour, earlier), earlier <= now
  claim is_sound(times, vehicle, tour, now)
}

pub proof fn waiting_opens_no_position(
  times: TravelTimes,
  vehicle: Vehicle,
  tour: Tour,
  earlier: Int,
  now: Int,
  stop: Stop,
) {
  require is_sound(times, vehicle, tour, earlier),
    earlier <= now,
    cannot_insert(times, vehicle, tour, earlier, stop)
  claim cannot_insert(times, vehicle, tour, now, stop)

  trips = tour.trip_stops()
  prove every slot in 0..2 * tour.trips.size + 1 {
    every leg in 0..stops_in(trips, slot).size + 1 {
      not can_insert_on(times, vehicle, tour, now, slot, leg, stop)
    }
  } by {
    rules.being_ready_earlier_is_no_worse(
      times,
      vehicle,
      ready_at(vehicle, tour.trips, earlier, slot),
      ready_at(vehicle, tour.trips, now, slot),
      [inserted(stops_in(trips, slot), leg, stop)] + trips[(slot + 1) / 2..],
    )
  }
}
