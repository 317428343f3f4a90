// Why what's true of a schedule, before and after a revision, is true of its tour.
part of revision

proof fn finished_stop_is_made(
  times: TravelTimes,
  vehicle: Vehicle,
  tour: Tour,
  now: Time,
  schedule: Schedule,
  stop: Stop,
) {
  require is_resumed_from(times, vehicle, tour, tour, now, schedule)
  claim if every stops in schedule.trips { not stops.has(stop) } {
    every number, trip in tour.trips {
      every leg, visit in trip.visits {
        if visit.stop == stop { has_begun(tour.trips, number, leg, now) }
      }
    }
  }

  count = progress.finished_count(tour, now)
  prove every number, trip in tour.trips {
    every leg, visit in trip.visits {
      if number < count {
        has_begun(tour.trips, number, leg, now)
      } else {
        schedule.trips[number - count].has(visit.stop)
      }
    }
  } by {
    legs_start_in_order(times, trip)
  }
}

proof fn route_judges_the_stop(
  times: TravelTimes,
  vehicle: Vehicle,
  tour: Tour,
  now: Time,
  schedule: Schedule,
  stop: Stop,
  replacement: Stop?,
  trip: Int,
  at: Int,
) {
  require is_resumed_from(times, vehicle, tour, tour, now, schedule)
  require tour.visited().count_of(stop) == 1, 0 <= trip < schedule.trips.size
  require 0 <= at < schedule.trips[trip].size, schedule.trips[trip][at] == stop

  spec route = schedule.slots[2 * trip + 1]
  spec stops = revised(schedule.trips[trip], at, replacement)

  claim count_in_trips(schedule.trips, stop) <= 1
  claim (at < route.begun_legs) == (trip == 0 and at < schedule.begun_legs)
  claim every number, each in tour.trips {
    every leg, visit in each.visits {
      if visit.stop == stop {
        has_begun(tour.trips, number, leg, now) == (at < route.begun_legs)
          and (at < route.begun_legs
            or can_make_instead(
              times,
              vehicle,
              tour,
              now,
              number,
              revised(each.visited(), leg, replacement),
            ) == rules.can_serve(times, route.vehicle, route.ready, stops))
      }
    }
  }

  count = progress.finished_count(tour, now)
  tour_matches_schedule(times, vehicle, tour, tour, now, schedule)
  progress.route_judges_revising(times, tour, count, now, schedule, trip, at, stops)
  rules.stop_has_one_position(tour.trip_stops(), stop, count + trip, at)
  prove every number, each in tour.trips {
    every leg, visit in each.visits {
      if visit.stop == stop { number == count + trip and leg == at }
    }
  } by {
    prove tour.trip_stops()[number][leg] == visit.stop
  }
}

spec fn is_revised(
  times: TravelTimes,
  before: Schedule,
  after: Schedule,
  stop: Stop,
  replacement: Stop?,
) -> Bool {
  after.can_replace(times, before)
    and after.keeps_begun_legs(before)
    and after.trips == revised_trips(before.trips, stop, replacement)
    and every each: Stop {
      count_in_trips(after.trips, each) + Int(each == stop)
        == count_in_trips(before.trips, each) + Int(replacement == each)
    }
}

proof fn slot_is_revised(
  times: TravelTimes,
  before: Schedule,
  after: Schedule,
  stop: Stop,
  replacement: Stop?,
  trip: Int,
  at: Int,
) {
  require before.is_valid(times), after.can_replace(times, before)
  require 0 <= trip < before.trips.size, 0 <= at < before.trips[trip].size
  require before.trips[trip][at] == stop, count_in_trips(before.trips, stop) <= 1
  require trip > 0 or at >= before.begun_legs

  spec stops = revised(before.trips[trip], at, replacement)

  require after.trips == rules.with_slot(before.trips, 2 * trip + 1, stops)

  claim is_revised(times, before, after, stop, replacement)

  rules.no_trip_is_empty(times, before.vehicle, before.ready, before.trips)
  rules.one_slot_is_revised(before.trips, stop, replacement, trip, at)
  rules.slot_totals(times, before.trips, 2 * trip + 1, stops)
}

spec fn is_refilled(
  times: TravelTimes,
  before: Schedule,
  waited: [Stop],
  after: Schedule,
  unserved: [Stop],
) -> Bool {
  after.can_replace(times, before)
    and after.extends(before)
    and trips_apart_from(after.trips, waited) == trips_apart_from(before.trips, waited)
    and (every each in unserved { insertion.has_no_position(times, after, each) })
    and every each: Stop {
      count_in_trips(after.trips, each) + unserved.count_of(each)
        == count_in_trips(before.trips, each) + waited.count_of(each)
    }
}

proof fn tour_follows_schedule(
  times: TravelTimes,
  vehicle: Vehicle,
  now: Time,
  stop: Stop,
  replacement: Stop?,
  earlier: Tour,
  waited: [Stop],
  tour: Tour,
  unserved: [Stop],
  resumed: Schedule,
  changed: Schedule,
  refilled: Schedule,
) {
  require is_resumed_from(times, vehicle, earlier, earlier, now, resumed)
  require is_resumed_from(times, vehicle, earlier, tour, now, refilled)
  require earlier.visited().count_of(stop) == 1,
    every each in waited { not earlier.visited().has(each) }
  require if replacement is some(other) { not waited.has(other) }
  require count_in_trips(resumed.trips, stop) > 0
  require is_revised(times, resumed, changed, stop, replacement),
    is_refilled(times, changed, waited, refilled, unserved)
  claim is_revision(times, vehicle, now, stop, replacement, earlier, waited, tour, unserved)

  count = progress.finished_count(earlier, now)
  finished = finished_stops(earlier, now)
  tour_matches_schedule(times, vehicle, earlier, earlier, now, resumed)
  tour_matches_schedule(times, vehicle, earlier, tour, now, refilled)
  progress.retiming_keeps_the_past(times, earlier, tour, count, now, resumed, refilled)
  progress.retiming_keeps_the_past(times, tour, earlier, count, now, refilled, resumed)
  prove count_in_trips(resumed.trips, stop) == 1
  prove every each in unserved { waited.has(each) } by {
    prove count_in_trips(refilled.trips, each) >= count_in_trips(changed.trips, each)
    prove unserved.count_of(each) > 0
  }

  prove every each in waited {
    count_in_trips(finished, each) == 0 and count_in_trips(changed.trips, each) == 0
  }

  prove count_in_trips(finished, stop) == 0
  rules.no_trip_is_empty(times, vehicle, changed.ready, changed.trips)
  rules.nothing_is_left_out(changed.trips, waited)
  rules.nothing_is_left_out(finished, waited)
  rules.leaving_out_splits(finished, refilled.trips, waited)
  rules.revising_splits(finished, resumed.trips, stop, replacement)
}
