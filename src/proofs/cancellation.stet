// Why what's true of a schedule, before and after a cancellation, is true of its tour.
part of cancellation

proof fn finished_stop_is_made(
  times: TravelTimes,
  vehicle: Vehicle,
  tour: Tour,
  now: Time,
  schedule: Schedule,
  stop: Stop,
) {
  require is_resumed_from(times, vehicle, tour, tour, now, schedule)
  claim if every stops in schedule.trips { not stops.has(stop) } {
    every number, trip in tour.trips {
      every leg, visit in trip.visits {
        if visit.stop == stop { has_begun(tour.trips, number, leg, now) }
      }
    }
  }

  count = progress.finished_count(tour, now)
  prove every number, trip in tour.trips {
    every leg, visit in trip.visits {
      if number < count {
        has_begun(tour.trips, number, leg, now)
      } else {
        schedule.trips[number - count].has(visit.stop)
      }
    }
  } by {
    one_trip.legs_start_in_order(times, trip)
  }
}

proof fn route_judges_the_stop(
  times: TravelTimes,
  vehicle: Vehicle,
  tour: Tour,
  now: Time,
  schedule: Schedule,
  stop: Stop,
  trip: Int,
  at: Int,
) {
  require is_resumed_from(times, vehicle, tour, tour, now, schedule)
  require tour.visited().count_of(stop) == 1, 0 <= trip < schedule.trips.size
  require 0 <= at < schedule.trips[trip].size, schedule.trips[trip][at] == stop

  spec route = schedule.slots[2 * trip + 1]

  claim count_in_trips(schedule.trips, stop) <= 1
  claim (at < route.begun_legs) == (trip == 0 and at < schedule.begun_legs)
  claim every number, each in tour.trips {
    every leg, visit in each.visits {
      if visit.stop == stop {
        has_begun(tour.trips, number, leg, now) == (at < route.begun_legs)
          and (at < route.begun_legs
            or can_skip(times, vehicle, tour, now, number, leg)
              == rules.can_serve(times, route.vehicle, route.ready, removed(route.stops, at)))
      }
    }
  }

  count = progress.finished_count(tour, now)
  tour_matches_schedule(times, vehicle, tour, tour, now, schedule)
  progress.route_judges_skipping(times, tour, count, now, schedule, trip, at)
  rules.stop_has_one_position(tour.trip_stops(), stop, count + trip, at)
  prove every number, each in tour.trips {
    every leg, visit in each.visits {
      if visit.stop == stop { number == count + trip and leg == at }
    }
  } by {
    prove tour.trip_stops()[number][leg] == visit.stop
  }
}

spec fn is_shortened(times: TravelTimes, before: Schedule, after: Schedule, stop: Stop) -> Bool {
  after.can_replace(times, before)
    and after.keeps_begun_legs(before)
    and after.trips == trips_apart_from(before.trips, [stop])
    and every each: Stop {
      count_in_trips(after.trips, each) + Int(each == stop) == count_in_trips(before.trips, each)
    }
}

proof fn removal_shortens(
  times: TravelTimes,
  before: Schedule,
  after: Schedule,
  stop: Stop,
  trip: Int,
  at: Int,
) {
  require before.is_valid(times), after.can_replace(times, before)
  require 0 <= trip < before.trips.size, 0 <= at < before.trips[trip].size
  require before.trips[trip][at] == stop, count_in_trips(before.trips, stop) <= 1
  require trip > 0 or at >= before.begun_legs

  spec rest = removed(before.trips[trip], at)

  require after.trips == rules.with_slot(before.trips, 2 * trip + 1, rest)

  claim is_shortened(times, before, after, stop)

  rules.no_trip_is_empty(times, before.vehicle, before.ready, before.trips)
  rules.removed_stop_is_left_out(before.trips, stop, trip, at)
  rules.slot_totals(times, before.trips, 2 * trip + 1, rest)
}

spec fn is_refilled(
  times: TravelTimes,
  before: Schedule,
  waited: [Stop],
  after: Schedule,
  unserved: [Stop],
) -> Bool {
  after.can_replace(times, before)
    and after.extends(before)
    and trips_apart_from(after.trips, waited) == trips_apart_from(before.trips, waited)
    and (every each in unserved { insertion.has_no_position(times, after, each) })
    and every each: Stop {
      count_in_trips(after.trips, each) + unserved.count_of(each)
        == count_in_trips(before.trips, each) + waited.count_of(each)
    }
}

proof fn tour_follows_schedule(
  times: TravelTimes,
  vehicle: Vehicle,
  now: Time,
  stop: Stop,
  earlier: Tour,
  waited: [Stop],
  tour: Tour,
  unserved: [Stop],
  resumed: Schedule,
  shortened: Schedule,
  refilled: Schedule,
) {
  require is_resumed_from(times, vehicle, earlier, earlier, now, resumed)
  require is_resumed_from(times, vehicle, earlier, tour, now, refilled)
  require earlier.visited().count_of(stop) == 1,
    every each in waited { not earlier.visited().has(each) }
  require is_shortened(times, resumed, shortened, stop),
    is_refilled(times, shortened, waited, refilled, unserved)
  claim goes_on_without(times, vehicle, now, stop, earlier, waited, tour, unserved)

  count = progress.finished_count(earlier, now)
  finished = finished_stops(earlier, now)
  tour_matches_schedule(times, vehicle, earlier, earlier, now, resumed)
  tour_matches_schedule(times, vehicle, earlier, tour, now, refilled)
  progress.retiming_keeps_the_past(times, earlier, tour, count, now, resumed, refilled)
  progress.retiming_keeps_the_past(times, tour, earlier, count, now, refilled, resumed)
  prove every each in waited {
    count_in_trips(finished, each) == 0 and count_in_trips(shortened.trips, each) == 0
  }

  prove count_in_trips(finished, stop) == 0
  rules.no_trip_is_empty(times, vehicle, shortened.ready, shortened.trips)
  rules.nothing_is_left_out(shortened.trips, waited)
  rules.nothing_is_left_out(finished, waited)
  rules.nothing_is_left_out(finished, [stop])
  rules.leaving_out_splits(finished, refilled.trips, waited)
  rules.leaving_out_splits(finished, resumed.trips, [stop])
}
