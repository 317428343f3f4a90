// What it means for a vehicle to be able to serve some stops in order. Only claims use these
// definitions, and they share nothing with the shortcuts that the search takes.
part proofs/trips

import ./problem { Stop, Time, TravelTimes, Vehicle, depot, max_amount }

// Whether a vehicle that's ready to leave the depot at `ready` can make this round trip.
pub spec fn can_serve(times: TravelTimes, vehicle: Vehicle, ready: Int, stops: [Stop]) -> Bool {
  load_of(stops) <= vehicle.capacity
    and meets_windows(times, ready, stops)
    and back_at(times, ready, stops) <= vehicle.shift.closes
}

// Whether the vehicle can make these trips in order, and reload between them.
pub spec fn can_make_trips(
  times: TravelTimes,
  vehicle: Vehicle,
  ready: Int,
  trips: [[Stop]],
) -> Bool {
  first = trips.first() else return true
  first.size > 0
    and can_serve(times, vehicle, ready, first)
    and can_make_trips(
      times,
      vehicle,
      back_at(times, ready, first) + reload_time(vehicle),
      trips[1..],
    )
}

// When the vehicle can leave again after these trips.
pub spec fn ready_after(times: TravelTimes, vehicle: Vehicle, ready: Int, trips: [[Stop]]) -> Int {
  claim result >= ready

  last = trips.last() else return ready
  back_at(times, ready_after(times, vehicle, ready, trips[..trips.size - 1]), last)
    + reload_time(vehicle)
}

// A vehicle that has no reload time isn't ready again within any shift.
pub spec fn reload_time(vehicle: Vehicle) -> Int {
  if vehicle.reload is some(time) { time } else { max_amount + 1 }
}

pub spec fn back_at(times: TravelTimes, ready: Int, stops: [Stop]) -> Int {
  done_at(times, ready, stops) + times.time(last_place(stops), depot)
}

// Whether `answer` is the trip's travel if the vehicle can make it, and none if it can't.
pub spec fn is_travel_if_served(
  answer: Int?,
  times: TravelTimes,
  vehicle: Vehicle,
  ready: Int,
  stops: [Stop],
) -> Bool {
  travel = answer else return not can_serve(times, vehicle, ready, stops)
  can_serve(times, vehicle, ready, stops) and travel == round_trip_travel(times, stops)
}

pub spec fn load_of(stops: [Stop]) -> Int { stops.sum(stop => stop.load) }

pub spec fn meets_windows(times: TravelTimes, ready: Int, stops: [Stop]) -> Bool {
  last = stops.last() else return true
  meets_windows(times, ready, stops[..stops.size - 1])
    and done_at(times, ready, stops) - last.service <= last.window.closes
}

// When the last service ends, if each starts as early as it can.
pub spec fn done_at(times: TravelTimes, ready: Int, stops: [Stop]) -> Int {
  claim result >= ready

  last = stops.last() else return ready
  earlier = stops[..stops.size - 1]
  arrival = done_at(times, ready, earlier) + times.time(last_place(earlier), last.place)
  max(arrival, last.window.opens) + last.service
}

pub spec fn round_trip_travel(times: TravelTimes, stops: [Stop]) -> Int {
  outward_travel(times, stops) + times.time(last_place(stops), depot)
}

pub spec fn outward_travel(times: TravelTimes, stops: [Stop]) -> Int {
  claim result >= 0

  last = stops.last() else return 0
  earlier = stops[..stops.size - 1]
  outward_travel(times, earlier) + times.time(last_place(earlier), last.place)
}

pub spec fn last_place(stops: [Stop]) -> Int {
  if stops.size == 0 { depot } else { stops[stops.size - 1].place }
}

pub spec fn inserted(stops: [Stop], at: Int, stop: Stop) -> [Stop] {
  require 0 <= at <= stops.size

  stops[..at] + [stop] + stops[at..]
}

pub spec fn removed(stops: [Stop], at: Int) -> [Stop] {
  require 0 <= at < stops.size

  stops[..at] + stops[at + 1..]
}

// With the replacement as stop number `at`, or with no stop there if it's none.
pub spec fn revised(stops: [Stop], at: Int, replacement: Stop?) -> [Stop] {
  require 0 <= at < stops.size

  other = replacement else return removed(stops, at)
  stops[..at] + [other] + stops[at + 1..]
}

// Wherever `stop` is put among these, the vehicle can't make the trip. It needn't be able to make
// the trip without it.
pub spec fn cannot_add(
  times: TravelTimes,
  vehicle: Vehicle,
  ready: Int,
  stops: [Stop],
  stop: Stop,
) -> Bool {
  every at in 0..stops.size + 1 {
    not can_serve(times, vehicle, ready, inserted(stops, at, stop))
  }
}

pub spec fn travel_of_trips(times: TravelTimes, trips: [[Stop]]) -> Int {
  trips.sum(stops => round_trip_travel(times, stops))
}

pub spec fn count_in_trips(trips: [[Stop]], stop: Stop) -> Int {
  trips.sum(stops => stops.count_of(stop))
}

// Slot 2n + 1 is trip n, and slot 2n is just before it and has no stops (see slots.stet).
pub spec fn stops_in(trips: [[Stop]], slot: Int) -> [Stop] {
  if 0 <= slot < 2 * trips.size and slot % 2 == 1 { trips[slot / 2] } else { [] }
}

// The day with these stops in the slot. If there are none, the slot has no trip.
pub spec fn with_slot(trips: [[Stop]], slot: Int, stops: [Stop]) -> [[Stop]] {
  require 0 <= slot <= 2 * trips.size

  trips[..slot / 2] + (if stops.size == 0 { [] } else { [stops] }) + trips[(slot + 1) / 2..]
}

pub spec fn with_stop(trips: [[Stop]], slot: Int, at: Int, stop: Stop) -> [[Stop]] {
  require 0 <= slot <= 2 * trips.size, 0 <= at <= stops_in(trips, slot).size

  with_slot(trips, slot, inserted(stops_in(trips, slot), at, stop))
}

// The stops that aren't among `others`, in the order that they had.
pub spec fn apart_from(stops: [Stop], others: [Stop]) -> [Stop] {
  stops.filter(stop => not others.has(stop))
}

// The same for each trip, leaving out those that then have no stops.
pub spec fn trips_apart_from(trips: [[Stop]], others: [Stop]) -> [[Stop]] {
  trips.map(stops => apart_from(stops, others)).filter(stops => stops.size > 0)
}

// The trips with the replacement wherever they have `stop`, or without that if it's none.
pub spec fn revised_trips(trips: [[Stop]], stop: Stop, replacement: Stop?) -> [[Stop]] {
  other = replacement else return trips_apart_from(trips, [stop])
  trips.map(stops => stops.map(each => if each == stop { other } else { each }))
}
