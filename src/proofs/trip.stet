// What follows from a trip's times.
part of trip

pub proof fn timing_keeps_limits(
  times: TravelTimes,
  vehicle: Vehicle,
  ready: Int,
  stops: [Stop],
  trip: Trip,
) {
  require trip.is_timing_of(times, ready, stops)
  require ready >= vehicle.shift.opens, can_serve(times, vehicle, ready, stops)
  claim trip.keeps_limits(vehicle)

  prove every at, visit in trip.visits { visit.start <= visit.stop.window.closes } by {
    earlier_windows_are_met(times, ready, stops, at + 1)
  }
}

proof fn earlier_windows_are_met(times: TravelTimes, ready: Int, stops: [Stop], count: Int) {
  require 0 <= count <= stops.size, meets_windows(times, ready, stops)
  claim meets_windows(times, ready, stops[..count])

  if count < stops.size {
    earlier_windows_are_met(times, ready, stops[..stops.size - 1], count)
  }
}

proof fn earlier_services_end_earlier(times: TravelTimes, ready: Int, stops: [Stop], count: Int) {
  require 0 <= count <= stops.size
  claim done_at(times, ready, stops[..count]) <= done_at(times, ready, stops)

  if count < stops.size {
    earlier_services_end_earlier(times, ready, stops[..stops.size - 1], count)
  }
}

pub proof fn legs_start_in_order(times: TravelTimes, trip: Trip) {
  require trip.adds_up(times)
  claim every later in 0..trip.visits.size + 1 {
    every leg in 0..later + 1 { trip.leg_start(leg) <= trip.leg_start(later) }
  }

  claim trip.leg_start(trip.visits.size) <= trip.back_at
}

pub proof fn travel_is_within_the_trip(times: TravelTimes, trip: Trip) {
  require trip.adds_up(times)
  claim trip.load >= 0 and 0 <= trip.travel <= trip.back_at - trip.departure

  prove every count in 0..trip.visits.size + 1 {
    outward_travel(times, trip.visited()[..count]) <= trip.leg_start(count) - trip.departure
  }
}

// A trip that keeps the rules is just what timing its stops again would give.
pub proof fn is_own_timing(times: TravelTimes, vehicle: Vehicle, ready: Int, trip: Trip) {
  require trip.adds_up(times), trip.keeps_limits(vehicle), trip.visits.size > 0
  require trip.departure == departure_for(times, ready, trip.visited())
  claim trip.is_timing_of(times, ready, trip.visited())
    and can_serve(times, vehicle, ready, trip.visited())
  claim trip.back_at == rules.back_at(times, ready, trip.visited())

  prove every at in 0..trip.visits.size {
    trip.visits[at].end == done_at(times, ready, trip.visited()[..at + 1])
      and meets_windows(times, ready, trip.visited()[..at + 1])
  }
}

pub proof fn same_stops_have_same_times(
  times: TravelTimes,
  ready: Int,
  a: Trip,
  b: Trip,
  legs: Int,
) {
  require a.is_timing_of(times, ready, a.visited()), b.is_timing_of(times, ready, b.visited())
  require legs > 0, every leg in 0..legs { a.visited().get(leg) == b.visited().get(leg) }
  claim a.departure == b.departure
  claim every leg in 0..legs { a.visits.get(leg) == b.visits.get(leg) }
}
