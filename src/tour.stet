// A vehicle's whole day with its times, as the user gets it.
// schedule.stet says how Route, Schedule, Trip and Tour relate.
import ./problem { Ready, Stop, Time, TravelTimes, Vehicle, max_amount, turnaround }
import ./rules { can_make_trips, count_in_trips, ready_after, reload_time, travel_of_trips }
import ./trip { Trip, Visit }

// The departure, visits, return and travel cover all the trips, and the load is the heaviest one's.
pub data Tour {
  departure: Time,
  visits: List<Visit>,
  back_at: Time,
  load: Int,
  travel: Int,
  trips: List<Trip> = [],
}

pub fn Tour.is_idle(self) -> Bool { @visits.is_empty() }

pub fn Tour.stops(self) -> List<Stop> {
  claim result == @visited()

  @visits.map(visit => visit.stop)
}

// With no trips, the tour begins and ends at `idle_at`.
pub fn Tour.of(take trips: List<Trip>, idle_at: Time) -> Tour {
  proved require every each in trips {
    each.load >= 0 and 0 <= each.travel <= each.back_at - each.departure
  }

  proved require every at in 1..trips.size { trips[at - 1].back_at <= trips[at].departure }
  claim result.trips == old trips and result.covers_its_trips()
  claim result.trips.size > 0 or result.departure == idle_at

  var visits = List<Visit>(), load = 0, travel = 0
  for at, each in trips {
    invariant visits == trips[..at].flat_map(done => done.visits)
    invariant travel == trips[..at].sum(done => done.travel)
    invariant 0 <= travel <= if at == 0 { 0 } else { trips[at - 1].back_at }
    invariant every done in trips[..at] { done.load <= load }
    invariant if at == 0 {
      load == 0
    } else {
      any done in trips[..at] { done.load == load }
    }

    visits.extend(each.visits)
    load = max(load, each.load)
    travel += each.travel
  }

  departure = trips.first()?.departure else idle_at
  back_at = trips.last()?.back_at else idle_at
  Tour { departure, visits, back_at, load, travel, trips }
}

// Each trip is timed from when the vehicle is ready for it.
pub fn timed_trips(
  times: TravelTimes,
  vehicle: Vehicle,
  ready: Ready,
  trips: [List<Stop>],
) -> List<Trip> {
  proved require times.knows_trips(trips) and can_make_trips(times, vehicle, ready, trips)
  claim are_timings_of(result, times, vehicle, ready, trips)

  var timings = List<Trip>(), next_ready = ready
  for at, stops in trips {
    invariant next_ready == ready_after(times, vehicle, ready, trips[..at])

    proof rules.one_more_trip(times, vehicle, ready, trips, at)
    timing = trip.timed(times, next_ready, stops)
    next_ready = timing.back_at + turnaround(vehicle)
    timings.push(timing)
  }

  timings
}

pub spec fn Tour.visited(self) -> [Stop] { @visits.map(visit => visit.stop) }

// The stops of each trip.
pub spec fn Tour.trip_stops(self) -> [[Stop]] { stops_of(@trips) }

pub spec fn stops_of(trips: [Trip]) -> [[Stop]] { trips.map(each => each.visited()) }

pub spec fn Tour.keeps_limits(self, vehicle: Vehicle) -> Bool {
  vehicle.shift.opens <= @departure
    and @back_at <= vehicle.shift.closes
    and (every each in @trips { each.keeps_limits(vehicle) })
    and every at in 1..@trips.size {
      @trips[at].departure >= @trips[at - 1].back_at + reload_time(vehicle)
    }
}

// The times allow for all travel, waiting and service, and the totals are right.
pub spec fn Tour.adds_up(self, times: TravelTimes) -> Bool {
  @covers_its_trips() and every each in @trips { each.visits.size > 0 and each.adds_up(times) }
}

pub spec fn Tour.covers_its_trips(self) -> Bool {
  @visits == @trips.flat_map(each => each.visits)
    and @travel == @trips.sum(each => each.travel)
    and (every each in @trips { each.load <= @load })
    and if @trips.size == 0 {
      @back_at == @departure and @load == 0
    } else {
      @departure == @trips[0].departure
        and @back_at == @trips[@trips.size - 1].back_at
        and any each in @trips { each.load == @load }
    }
}

pub spec fn are_timings_of(
  timings: [Trip],
  times: TravelTimes,
  vehicle: Vehicle,
  ready: Int,
  trips: [[Stop]],
) -> Bool {
  timings.size == trips.size and every at, timing in timings {
    timing.is_timing_of(times, ready_after(times, vehicle, ready, trips[..at]), trips[at])
  }
}

pub proof fn totals_are_of_trips(times: TravelTimes, day: Tour) {
  require day.adds_up(times)
  claim day.travel == travel_of_trips(times, day.trip_stops())
  claim every stop: Stop {
    day.visited().count_of(stop) == count_in_trips(day.trip_stops(), stop)
  } by {
    visits_add_up(day.trips, stop)
  }
}

pub proof fn visits_of_trips_are_listed(times: TravelTimes, day: Tour) {
  require day.adds_up(times)
  claim every number, each in day.trips {
    every leg, visit in each.visits { day.visited().has(visit.stop) }
  } by {
    prove day.trip_stops()[number][leg] == visit.stop
  }
}

pub proof fn trips_have_known_places(times: TravelTimes, day: Tour) {
  require day.adds_up(times), times.knows_all(day.visited())
  claim times.knows_trips(day.trip_stops())

  totals_are_of_trips(times, day)
}

proof fn visits_add_up(trips: [Trip], stop: Stop) {
  claim trips.flat_map(each => each.visits).map(visit => visit.stop).count_of(stop)
    == count_in_trips(stops_of(trips), stop)

  if trips.size > 0 { visits_add_up(trips[..trips.size - 1], stop) }
}
