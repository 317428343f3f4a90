// Puts stops into the vehicles' schedules where they add the least travel.
part proofs/insertion

import ./problem { Stop, TravelTimes, max_amount }
import ./route { Route }
import ./rules {
  can_serve, count_in_trips, inserted, round_trip_travel, stops_in, travel_of_trips,
  trips_apart_from, with_stop,
}
import ./schedule { Schedule, are_valid, can_replace_all, count_in }
import ./slots { holds_trip }

// Somewhere a stop fits in a route: it would become stop number `at`.
pub data Gap { at: Size, extra_travel: Int }

pub fn cheapest_gap(times: TravelTimes, route: Route, stop: Stop) -> Gap? {
  proved require route.is_valid(times) and times.knows(stop.place)
  claim if result is some(gap) {
    gap.fits(times, route, stop) and costs_at_least(times, route, stop, gap.extra_travel)
  } else {
    has_no_gap(times, route, stop)
  }

  claim if result is some(gap) { -max_amount <= gap.extra_travel <= max_amount }

  if not route.has_room_for(stop) { return none }
  var best: Gap? = none
  for at in route.begun_legs..route.stops.size + 1 {
    travel = route.travel_with_stop(times, at, at, stop) else continue
    extra_travel = travel - route.travel
    if best is some(gap) and gap.extra_travel <= extra_travel { continue }
    best = Gap { at, extra_travel }
  }

  best
}

pub data Choice { vehicle: Size, slot: Size, gap: Gap }

// Which slots may take a stop: all of them, those that have stops already, or those of all the
// vehicles but one.
pub type Takers = all_slots | in_use | other_than(Size)

pub fn Takers.include(self, vehicle: Size, route: Route) -> Bool {
  match self {
    :all_slots => true
    :in_use => not route.stops.is_empty()
    :other_than(excluded) => vehicle != excluded
  }
}

// Whether a tie in travel goes first of all to the vehicle with the least capacity.
pub type Ties = in_fleet_order | smallest_first

// Any tie that's left goes to the earlier vehicle, then to an existing trip before a new one, and
// then to the earlier position.
pub fn cheapest_choice(
  times: TravelTimes,
  schedules: [Schedule],
  stop: Stop,
  takers: Takers = :all_slots,
  ties: Ties = :in_fleet_order,
) -> Choice? {
  proved require are_valid(times, schedules) and times.knows(stop.place)
  claim if result is some(choice) { choice.fits(times, schedules, stop, takers) }
  claim every vehicle, schedule in schedules {
    every route in schedule.slots {
      if takers.include(vehicle, route) { has_none_cheaper(times, route, stop, result) }
    }
  }

  var best: Choice? = none
  for vehicle, schedule in schedules {
    // No earlier vehicle has a cheaper gap than `best`.
    invariant every done in 0..vehicle {
      every route in schedules[done].slots {
        if takers.include(done, route) { has_none_cheaper(times, route, stop, best) }
      }
    }

    for slot, route in schedule.slots {
      invariant every done in 0..vehicle {
        every each in schedules[done].slots {
          if takers.include(done, each) { has_none_cheaper(times, each, stop, best) }
        }
      }

      // Nor has an earlier slot of this one.
      invariant every done in 0..slot {
        if takers.include(vehicle, schedule.slots[done]) {
          has_none_cheaper(times, schedule.slots[done], stop, best)
        }
      }

      if not (route.is_open() and takers.include(vehicle, route)) { continue }
      gap = cheapest_gap(times, route, stop) else continue
      choice = Choice { vehicle, slot, gap }
      if best is some(earlier) and earlier.rank(schedules, ties) <= choice.rank(schedules, ties) {
        continue
      }

      best = choice
    }
  }

  best
}

// The least is the best.
fn Choice.rank(self, schedules: [Schedule], ties: Ties) -> (Int, Int, Size, Bool) {
  proved require @vehicle < schedules.size

  capacity = if ties is :smallest_first { schedules[@vehicle].vehicle.capacity } else { 0 }
  is_new_trip = not holds_trip(@slot)
  (@gap.extra_travel, capacity, @vehicle, is_new_trip)
}

// Returns the vehicle that takes the stop, or none if it fits nowhere.
pub fn insert_one(
  times: TravelTimes,
  edit schedules: List<Schedule>,
  stop: Stop,
  ties: Ties = :in_fleet_order,
) -> Size? {
  proved require are_valid(times, schedules) and times.knows(stop.place)
  claim have_grown(times, schedules, old schedules)
  claim if result is none {
    schedules == old schedules and fits_nowhere(times, schedules, stop)
  }

  claim if result is some(vehicle) {
    vehicle < schedules.size
      and count_in_trips(schedules[vehicle].trips, stop) > 0
      and is_cheapest(times, old schedules, stop, vehicle, schedules[vehicle].trips)
  }

  claim every others: List<Stop> {
    if others.has(stop) { differ_only_in(others, schedules, old schedules) }
  }

  claim if result is some(vehicle) {
    every other: Stop {
      count_in(schedules, other) == count_in(old schedules, other) + Int(other == stop)
        and count_in_trips(schedules[vehicle].trips, other)
          == count_in_trips((old schedules)[vehicle].trips, other) + Int(other == stop)
    }
  }

  Choice { vehicle, slot, gap } = try cheapest_choice(times, schedules, stop, :all_slots, ties)
  spec before = schedules[vehicle]
  schedules[vehicle].insert(times, slot, gap.at, stop)
  proof {
    insertion_extends(times, before, schedules[vehicle], slot, gap.at, stop)
    insertion_is_cheapest(times, old schedules, stop, vehicle, slot, gap)
    prove every others: List<Stop> {
      if others.has(stop) {
        trips_apart_from(schedules[vehicle].trips, others) == trips_apart_from(before.trips, others)
      }
    } by {
      rules.added_stop_is_left_out(before.trips, slot, gap.at, stop, others)
    }
  }

  vehicle
}

// Inserts the cheapest stops first, and returns those that fit nowhere. A stop that didn't fit is
// tried again after the others, since the way through one of them may be quicker.
pub fn insert_all(times: TravelTimes, edit schedules: List<Schedule>, stops: [Stop]) -> List<Stop> {
  proved require are_valid(times, schedules) and times.knows_all(stops)
  claim times.knows_all(result)
  claim have_grown(times, schedules, old schedules)
    and differ_only_in(stops, schedules, old schedules)
  claim every stop in result { fits_nowhere(times, schedules, stop) }
  claim result.size < stops.size or (result.size == stops.size and schedules == old schedules)
  claim if every stop in stops { fits_nowhere(times, old schedules, stop) } {
    schedules == old schedules
  }

  claim every stop: Stop {
    count_in(schedules, stop) + result.count_of(stop)
      == count_in(old schedules, stop) + stops.count_of(stop)
  }

  var waiting = copy stops
  loop {
    decreases waiting.size
    invariant waiting.size < stops.size
      or (waiting.size == stops.size and schedules == old schedules)

    invariant every stop in waiting { stops.has(stop) }
    invariant every stop: Stop {
      count_in(schedules, stop) + waiting.count_of(stop)
        == count_in(old schedules, stop) + stops.count_of(stop)
    }

    waiting_before = waiting.size
    candidates = take_candidates(times, schedules, edit waiting)
    spec round = schedules
    spec left = waiting
    for at, candidate in candidates {
      // The first candidate always fits, so fewer are waiting after each round.
      invariant if at == 0 {
        schedules == round and waiting == left
      } else {
        waiting.size < left.size + at
      }

      invariant every stop: Stop {
        count_in(schedules, stop) + waiting.count_of(stop) + candidates[at..].count_of(stop)
          == count_in(old schedules, stop) + stops.count_of(stop)
      }

      prove stops.has(candidate)
      if insert_one(times, edit schedules, candidate) is none { waiting.push(candidate) }
    }

    if waiting.size >= waiting_before { return waiting }
  }
}

// Removes the stops that would each fit by themselves, and returns them, cheapest first.
fn take_candidates(
  times: TravelTimes,
  schedules: [Schedule],
  edit waiting: List<Stop>,
) -> List<Stop> {
  proved require are_valid(times, schedules) and times.knows_all(waiting)
  claim every stop in waiting { fits_nowhere(times, schedules, stop) }
  claim waiting.size + result.size == old waiting.size
  claim every stop in result { not fits_nowhere(times, schedules, stop) }
  claim every stop: Stop {
    waiting.count_of(stop) + result.count_of(stop) == (old waiting).count_of(stop)
  }

  var priced = List<(Int, Stop)>(), left = List<Stop>()
  for at, stop in waiting {
    invariant every pair in priced { not fits_nowhere(times, schedules, pair.1) }
    invariant every each: Stop {
      left.count_of(each) + priced.count(pair => pair.1 == each) == waiting[..at].count_of(each)
    }

    match cheapest_choice(times, schedules, stop) {
      some(choice) => priced.push((choice.gap.extra_travel, stop))
      none => left.push(stop)
    }
  }

  waiting = left
  priced.sort_by(((extra_travel, _)) => extra_travel)
  priced.map(((_, stop)) => stop)
}

pub spec fn fits_at(times: TravelTimes, route: Route, at: Int, stop: Stop) -> Bool {
  route.begun_legs <= at <= route.stops.size
    and can_serve(times, route.vehicle, route.ready, inserted(route.stops, at, stop))
}

pub spec fn Gap.fits(self, times: TravelTimes, route: Route, stop: Stop) -> Bool {
  fits_at(times, route, @at, stop) and @extra_travel == extra_travel_at(times, route, @at, stop)
}

spec fn extra_travel_at(times: TravelTimes, route: Route, at: Int, stop: Stop) -> Int {
  require 0 <= at <= route.stops.size

  round_trip_travel(times, inserted(route.stops, at, stop)) - route.travel
}

// Wherever the stop fits in the route, it adds this much travel or more.
pub spec fn costs_at_least(times: TravelTimes, route: Route, stop: Stop, amount: Int) -> Bool {
  every at in 0..route.stops.size + 1 {
    if fits_at(times, route, at, stop) { extra_travel_at(times, route, at, stop) >= amount }
  }
}

pub spec fn Choice.fits(
  self,
  times: TravelTimes,
  schedules: [Schedule],
  stop: Stop,
  takers: Takers,
) -> Bool {
  @vehicle < schedules.size
    and @slot < schedules[@vehicle].slots.size
    and takers.include(@vehicle, schedules[@vehicle].slots[@slot])
    and @gap.fits(times, schedules[@vehicle].slots[@slot], stop)
}

// No gap in the route is cheaper than `best`, and if that's none there's no gap at all.
pub spec fn has_none_cheaper(times: TravelTimes, route: Route, stop: Stop, best: Choice?) -> Bool {
  choice = best else return has_no_gap(times, route, stop)
  costs_at_least(times, route, stop, choice.gap.extra_travel)
}

// `longer` is this vehicle's trips with `stop` put where it fits, and no position is cheaper.
pub spec fn is_cheapest(
  times: TravelTimes,
  schedules: [Schedule],
  stop: Stop,
  vehicle: Int,
  longer: [[Stop]],
) -> Bool {
  chosen = schedules.get(vehicle) else return false
  extra_travel = travel_of_trips(times, longer) - chosen.travel
  (any slot in 0..2 * chosen.trips.size + 1 {
    any at in 0..stops_in(chosen.trips, slot).size + 1 {
      slot < chosen.slots.size
        and fits_at(times, chosen.slots[slot], at, stop)
        and longer == with_stop(chosen.trips, slot, at, stop)
    }
  })
    and every schedule in schedules {
      every route in schedule.slots { costs_at_least(times, route, stop, extra_travel) }
    }
}

pub spec fn has_no_gap(times: TravelTimes, route: Route, stop: Stop) -> Bool {
  every at in 0..route.stops.size + 1 { not fits_at(times, route, at, stop) }
}

pub spec fn has_no_position(times: TravelTimes, schedule: Schedule, stop: Stop) -> Bool {
  every route in schedule.slots { has_no_gap(times, route, stop) }
}

pub spec fn fits_nowhere(times: TravelTimes, schedules: [Schedule], stop: Stop) -> Bool {
  every schedule in schedules { has_no_position(times, schedule, stop) }
}

pub spec fn have_grown(times: TravelTimes, schedules: [Schedule], earlier: [Schedule]) -> Bool {
  can_replace_all(times, schedules, earlier)
    and every at, schedule in schedules { schedule.extends(earlier[at]) }
}

// Apart from `stops`, each vehicle has the trips that it had, with their stops in the same order.
pub spec fn differ_only_in(stops: [Stop], schedules: [Schedule], earlier: [Schedule]) -> Bool {
  schedules.size == earlier.size and every at, schedule in schedules {
    trips_apart_from(schedule.trips, stops) == trips_apart_from(earlier[at].trips, stops)
  }
}
