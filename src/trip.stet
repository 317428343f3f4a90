// A round trip with its times, as the user gets it.
// schedule.stet says how Route, Schedule, Trip and Tour relate.
part proofs/trip

import ./problem { Stop, Time, TravelTimes, Vehicle, depot, max_amount }
import ./rules {
  can_serve, done_at, last_place, load_of, meets_windows, outward_travel, round_trip_travel,
}

// A vehicle that arrives early waits until `start`, and it drives on at `end`.
pub data Visit { stop: Stop, arrival: Time, start: Time, end: Time }

// `travel` is the time spent driving, without waiting and service.
pub data Trip { departure: Time, visits: List<Visit>, back_at: Time, load: Int, travel: Int }

pub fn Trip.stops(self) -> List<Stop> {
  claim result == @visited()

  @visits.map(visit => visit.stop)
}

// Starts each service as early as it can be. The vehicle leaves just in time for the first, since
// it can still be sent elsewhere while it's at the depot.
pub fn timed(times: TravelTimes, ready: Time, stops: [Stop]) -> Trip {
  proved require times.knows_all(stops)
  proved require can_serve(times, Vehicle { capacity: max_amount }, ready, stops)
  claim result.is_timing_of(times, ready, stops)

  var departure = ready
  if stops.first() is some(first) {
    departure = max(ready, first.window.opens - times.between(depot, first.place))
  }

  var visits = List<Visit>(), place = depot, clock = departure, load = 0, travel = 0
  for at, stop in stops {
    invariant visits.size == at and place == last_place(stops[..at])
    invariant clock == if at == 0 { departure } else { visits[at - 1].end }
    invariant load == load_of(stops[..at]) and travel == outward_travel(times, stops[..at])
    invariant every i in 0..at { visits[i].stop == stops[i] }
    invariant every i in 0..at {
      visits[i].follows(
        times,
        last_place(stops[..i]),
        if i == 0 { departure } else { visits[i - 1].end },
      )
    }

    proof earlier_services_end_earlier(times, ready, stops, at + 1)
    leg = times.between(place, stop.place)
    start = max(clock + leg, stop.window.opens)
    visits.push(Visit { stop, arrival: clock + leg, start, end: start + stop.service })
    place = stop.place
    clock = start + stop.service
    load += stop.load
    travel += leg
  }

  way_back = times.between(place, depot)
  Trip { departure, visits, back_at: clock + way_back, load, travel: travel + way_back }
}

pub spec fn Trip.visited(self) -> [Stop] { @visits.map(visit => visit.stop) }

// Leg n is the drive to visit n, and the last leg is the drive back to the depot.
pub spec fn Trip.leg_start(self, leg: Int) -> Int {
  if 0 < leg <= @visits.size { @visits[leg - 1].end } else { @departure }
}

pub spec fn Trip.keeps_limits(self, vehicle: Vehicle) -> Bool {
  load_of(@visited()) <= vehicle.capacity
    and vehicle.shift.opens <= @departure
    and @back_at <= vehicle.shift.closes
    and every visit in @visits {
      visit.stop.window.opens <= visit.start <= visit.stop.window.closes
    }
}

// The times allow for all travel, waiting and service, and the totals are right.
pub spec fn Trip.adds_up(self, times: TravelTimes) -> Bool {
  @load == load_of(@visited())
    and @travel == round_trip_travel(times, @visited())
    and @back_at == @leg_start(@visits.size) + times.time(last_place(@visited()), depot)
    and every leg, visit in @visits {
      visit.follows(times, last_place(@visited()[..leg]), @leg_start(leg))
    }
}

spec fn Visit.follows(self, times: TravelTimes, from: Int, left_at: Int) -> Bool {
  @arrival == left_at + times.time(from, @stop.place)
    and @start == max(@arrival, @stop.window.opens)
    and @end == @start + @stop.service
}

pub spec fn Trip.is_timing_of(self, times: TravelTimes, ready: Int, stops: [Stop]) -> Bool {
  @visited() == stops
    and @visits.size == stops.size
    and @departure == departure_for(times, ready, stops)
    and @adds_up(times)
    and every at, visit in @visits { visit.end == done_at(times, ready, stops[..at + 1]) }
}

pub spec fn departure_for(times: TravelTimes, ready: Int, stops: [Stop]) -> Int {
  first = stops.first() else return ready
  max(ready, first.window.opens - times.time(depot, first.place))
}
