// How the plans for two fleets compare, when one has smaller vehicles or reload times as well.
part of planning

proof fn filtering_twice(fleet: [Vehicle], first: Int, second: Int) {
  claim at_least(at_least(fleet, first), second) == at_least(fleet, max(first, second))

  if fleet.size > 0 { filtering_twice(fleet[..fleet.size - 1], first, second) }
}

proof fn filtering_keeps_order(fleet: [Vehicle], least: Int, at: Int) {
  require 0 <= at < fleet.size

  spec count = at_least(fleet[..at], least).size

  claim at_least(fleet[..at + 1], least).size == count + Int(fleet[at].capacity >= least)
  claim if fleet[at].capacity >= least { at_least(fleet, least).get(count) == fleet[at] }
}

proof fn without_reloads_twice(fleet: [Vehicle]) {
  spec plain = without_reloads(fleet)

  claim without_reloads(plain) == plain and not can_any_reload(plain)
}

proof fn reloads_are_not_capacities(fleet: [Vehicle], least: Int) {
  claim at_least(without_reloads(fleet), least) == without_reloads(at_least(fleet, least))
  claim can_any_reload(fleet) or not can_any_reload(at_least(fleet, least))

  if fleet.size > 0 { reloads_are_not_capacities(fleet[..fleet.size - 1], least) }
}

// With no reload times, a fleet can't serve more load than it can carry at once.
proof fn one_trip_each_is_a_limit(
  times: TravelTimes,
  stops: [Stop],
  fleet: [Vehicle],
  division: Division,
) {
  require division.keeps_rules(times, stops, without_reloads(fleet)), division.unserved.size == 0
  claim rules.load_of(stops) <= fleet.sum(vehicle => vehicle.capacity)

  served = served_by(division.schedules)
  one_trip_each(times, division.schedules, fleet)
  prove is_permutation(served, stops)
}

spec fn served_by(schedules: [Schedule]) -> [Stop] {
  schedules.flat_map(each => rules.stops_in(each.trips, 1))
}

proof fn one_trip_each(times: TravelTimes, schedules: [Schedule], fleet: [Vehicle]) {
  require are_for(times, schedules, without_reloads(fleet))
  claim rules.load_of(served_by(schedules)) <= fleet.sum(vehicle => vehicle.capacity)
  claim every stop: Stop {
    served_by(schedules).count_of(stop) == count_in(schedules, stop)
  }

  if schedules.last() is some(last) {
    at = schedules.size - 1
    one_trip_each(times, schedules[..at], fleet[..at])
    rules.reloading_is_optional(times, last.vehicle, fleet[at], last.ready, last.trips)
    prove served_by(schedules) == served_by(schedules[..at]) + rules.stops_in(last.trips, 1)
  }
}

proof fn reloads_keep_the_next_capacity(fleet: [Vehicle], limit: Int) {
  claim next_capacity(fleet, limit) == next_capacity(without_reloads(fleet), limit)
}

spec fn have_same_single_trips(a: Fallback, b: Fallback) -> Bool {
  a.least == b.least and identical(a.plans.single_trips, b.plans.single_trips)
}

proof fn next_fallback_ignores_reloads(
  times: TravelTimes,
  stops: [Stop],
  fleet: [Vehicle],
  a: Fallback,
  b: Fallback,
) {
  spec plain = without_reloads(fleet)

  require times.knows_all(stops), stops.size <= u32.max_value()
  require a.is_for(times, stops, fleet), b.is_for(times, stops, plain), have_same_single_trips(a, b)
  require next_fallback(times, stops, fleet, a) returns _,
    next_fallback(times, stops, plain, b) returns _

  claim have_same_single_trips(
    next_fallback(times, stops, fleet, a),
    next_fallback(times, stops, plain, b),
  )

  reloads_keep_the_next_capacity(fleet, a.least)
  if next_capacity(fleet, a.least) is some(least) {
    reloads_are_not_capacities(fleet, least)
    (larger, plain_larger) = (at_least(fleet, least), at_least(plain, least))
    (next_a, next_b) =
      (next_fallback(times, stops, fleet, a), next_fallback(times, stops, plain, b))
    prove next_a.least == least and next_b.least == least
    prove without_reloads(plain_larger) == without_reloads(larger)
    filtering_twice(fleet, least, a.least)
    filtering_twice(plain, least, a.least)
  }
}

proof fn fallbacks_ignore_reloads(times: TravelTimes, stops: [Stop], fleet: [Vehicle]) {
  spec plain = without_reloads(fleet)

  require times.knows_all(stops), stops.size <= u32.max_value()
  require third_fallback(times, stops, fleet) returns _,
    third_fallback(times, stops, plain) returns _

  claim have_same_single_trips(
    third_fallback(times, stops, fleet),
    third_fallback(times, stops, plain),
  )

  start = no_vehicles(stops)
  next_fallback_ignores_reloads(times, stops, fleet, start, start)
  (a, b) = (next_fallback(times, stops, fleet, start), next_fallback(times, stops, plain, start))
  next_fallback_ignores_reloads(times, stops, fleet, a, b)
  next_fallback_ignores_reloads(
    times,
    stops,
    fleet,
    next_fallback(times, stops, fleet, a),
    next_fallback(times, stops, plain, b),
  )
}

pub proof fn reloading_is_no_worse(times: TravelTimes, stops: [Stop], fleet: [Vehicle]) {
  spec plain = without_reloads(fleet)

  require times.knows_all(stops), stops.size <= u32.max_value()
  require best_division(times, stops, fleet) returns _, best_division(times, stops, plain) returns _

  claim best_division(times, stops, fleet).cost() <= best_division(times, stops, plain).cost()

  without_reloads_twice(fleet)
  (given, other) = (best_division(times, stops, fleet), best_division(times, stops, plain))
  (own, plain_own) = (
    search_with_and_without_reloads(times, stops, fleet),
    search_with_and_without_reloads(times, stops, plain),
  )
  prove identical(own.single_trips, plain_own.single_trips)
  if own.single_trips.unserved.size == 0 {
    prove identical(other, plain_own.as_given)
    prove given.cost() <= other.cost()
  } else if own.as_given.unserved.size > 0 {
    fallbacks_ignore_reloads(times, stops, fleet)
    a = catch_up_with_fallback(times, stops, fleet, own, third_fallback(times, stops, fleet))
    b = catch_up_with_fallback(times, stops, plain, plain_own, third_fallback(times, stops, plain))
    prove identical(given, a.as_given)
    prove identical(other, b.as_given)
    prove identical(a.single_trips, b.single_trips)
    prove given.cost() <= other.cost()
  } else if outweighs_fleet(stops, fleet) {
    if other.unserved.size == 0 { one_trip_each_is_a_limit(times, stops, fleet, other) }
    prove given.unserved.size < other.unserved.size
  } else {
    b = catch_up_with_fallback(times, stops, plain, plain_own, third_fallback(times, stops, plain))
    prove identical(other, b.as_given)
    prove given.cost() <= b.single_trips.cost()
    prove given.cost() <= other.cost()
  }
}

// The fallback for a fleet's larger vehicles takes the same steps as the whole fleet's, and the
// whole fleet's then takes one more, which is their own plan.
proof fn fallbacks_pass_through(
  times: TravelTimes,
  stops: [Stop],
  fleet: [Vehicle],
  least: Int,
  fallback: Fallback,
) {
  spec mine = at_least(fleet, least)

  require times.knows_all(stops), stops.size <= u32.max_value()
  require fallback.is_for(times, stops, fleet), fallback.is_for(times, stops, mine)
  require any vehicle in fleet { vehicle.capacity < least }
  require any vehicle in mine { vehicle.capacity < fallback.least }

  claim if next_capacity(mine, fallback.least) is some(next) {
    next_capacity(fleet, fallback.least) == next and at_least(fleet, next) == at_least(mine, next)
  } else {
    next_capacity(fleet, fallback.least) is some(next) and at_least(fleet, next) == mine
  }

  prove every vehicle in mine { fleet.has(vehicle) and vehicle.capacity >= least }
  if next_capacity(fleet, fallback.least) is some(next) {
    filtering_twice(fleet, least, next)
    if next_capacity(mine, fallback.least) is none {
      prove every vehicle in fleet { (vehicle.capacity >= next) == (vehicle.capacity >= least) }
    }
  }
}

pub proof fn smaller_vehicles_are_no_worse(
  times: TravelTimes,
  stops: [Stop],
  fleet: [Vehicle],
  least: Int,
  a: Int,
  b: Int,
  c: Int,
) {
  spec mine = at_least(fleet, least)

  require times.knows_all(stops), stops.size <= u32.max_value(), mine.size > 0
  require best_division(times, stops, fleet) returns _, best_division(times, stops, mine) returns _
  require every vehicle in mine {
    vehicle.capacity == a or vehicle.capacity == b or vehicle.capacity == c
  }

  claim best_division(times, stops, fleet).unserved.size
    <= best_division(times, stops, mine).unserved.size

  // Otherwise the two fleets are the same.
  if fleet.any(vehicle => vehicle.capacity < least) {
    (whole, part) = (best_division(times, stops, fleet), best_division(times, stops, mine))
    if search_with_and_without_reloads(times, stops, fleet).as_given.unserved.size > 0 {
      start = no_vehicles(stops)
      first = next_fallback(times, stops, fleet, start)
      second = next_fallback(times, stops, fleet, first)
      third = next_fallback(times, stops, fleet, second)
      prove whole.unserved.size <= third.plans.as_given.unserved.size
      prove mine[0].capacity < start.least
      fallbacks_pass_through(times, stops, fleet, least, start)
      if next_capacity(mine, start.least) is none {
        prove first.plans.as_given.unserved.size <= part.unserved.size
      } else {
        prove identical(first, next_fallback(times, stops, mine, start))
        fallbacks_pass_through(times, stops, fleet, least, first)
        if next_capacity(mine, first.least) is none {
          prove second.plans.as_given.unserved.size <= part.unserved.size
        } else {
          prove identical(second, next_fallback(times, stops, mine, first))
          prove next_capacity(mine, second.least) is none
          fallbacks_pass_through(times, stops, fleet, least, second)
          prove third.plans.as_given.unserved.size <= part.unserved.size
        }
      }
    }
  }
}
