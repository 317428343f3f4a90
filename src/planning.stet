// Decides which searches to run for a day. search.stet has the stages of each.
//
// More freedom can lead a search to a worse end, so a fleet is also searched with less:
//
// 1. Every fleet is searched with no reload times. If any vehicle reloads, it's searched as given
//    too.
// 2. If stops are left unserved, step 1 is repeated for each *fallback*: the vehicles of the
//    greatest capacity, of the two greatest and of the three greatest, unless that's the whole
//    fleet.
// 3. If every stop is served, but only by reloading, the fallbacks are searched with no reload
//    times alone. `fallbacks_to_search` says when even that can be left out.
//
// Wherever less freedom did better, a `catch_up_with_` function has the search go on from that
// plan, with the whole fleet and its reload times.
part proofs/planning

import ./problem { Stop, TravelTimes, Vehicle, max_amount }
import ./rules
import ./schedule { Schedule, are_for, count_in }
import ./search {
  Division, can_any_reload, search_from_scratch, search_on_with_reloads, without_reloads,
}

// A fleet's plan, and the one for the same vehicles with no reload times.
data Plans { as_given: Division, single_trips: Division }

// The plans for only those vehicles whose capacity is `least` or more.
data Fallback { least: Int, plans: Plans }

pub fn divide(times: TravelTimes, stops: [Stop], fleet: [Vehicle]) -> Division {
  proved require times.knows_all(stops) and stops.size <= u32.max_value()
  claim result.is_plan_for(times, stops, fleet) and problem.are_in_id_order(result.unserved)
  claim result.cost() == best_division(times, stops, fleet).cost()

  var division = best_division(times, stops, fleet)
  division.unserved.sort_by(stop => stop.id)
  division
}

pub fn best_division(times: TravelTimes, stops: [Stop], fleet: [Vehicle]) -> Division {
  proved require times.knows_all(stops) and stops.size <= u32.max_value()
  claim result.is_plan_for(times, stops, fleet)

  own = search_with_and_without_reloads(times, stops, fleet)
  match fallbacks_to_search(stops, fleet, own) {
    :no_fallbacks => own.as_given
    :with_and_without_reloads => after_fallbacks(times, stops, fleet, own).as_given
    :without_reloads => {
      single_trips = single_trips_after_fallbacks(times, stops, fleet, own.single_trips)
      catch_up_with_single_trips(times, stops, fleet, own.as_given, single_trips).as_given
    }
  }
}

type FallbackSearches = no_fallbacks | with_and_without_reloads | without_reloads

// A fallback is only taken if it serves more stops. So a plan that serves them all needs none for
// its own sake. But it mustn't be worse than the plan for the same fleet with no reload times,
// which may come to serve them all by a fallback, and with less travel.
fn fallbacks_to_search(stops: [Stop], fleet: [Vehicle], own: Plans) -> FallbackSearches {
  if not own.as_given.unserved.is_empty() { return :with_and_without_reloads }
  if own.single_trips.unserved.is_empty() or outweighs_fleet(stops, fleet) { return :no_fallbacks }
  :without_reloads
}

// If the loads are more than the fleet can carry at once, no plan without reloading serves them
// all, so it would be a waste to search for one. `one_trip_each_is_a_limit` proves that.
fn outweighs_fleet(stops: [Stop], fleet: [Vehicle]) -> Bool {
  stops.sum(stop => i128(stop.load)) > fleet.sum(vehicle => i128(vehicle.capacity))
}

fn search_with_and_without_reloads(times: TravelTimes, stops: [Stop], fleet: [Vehicle]) -> Plans {
  proved require times.knows_all(stops) and stops.size <= u32.max_value()
  claim result.are_plans_for(times, stops, fleet)
  claim identical(
    result.single_trips,
    search_from_scratch(times, stops, without_reloads(fleet)).tidied(times),
  )

  untidy = search_from_scratch(times, stops, without_reloads(fleet))
  single_trips = untidy.tidied(times)
  if not can_any_reload(fleet) { return Plans { as_given: single_trips, single_trips } }

  // Tidying can change which of the two is the better, so they're compared before it and after.
  reloading = search_from_scratch(times, stops, fleet)
  as_given = if untidy.cost() < reloading.cost() {
    search_on_with_reloads(times, untidy, fleet)
  } else {
    reloading.tidied(times)
  }

  catch_up_with_single_trips(times, stops, fleet, as_given, single_trips)
}

// If the plan with no reload times is the better, goes on from it with them.
fn catch_up_with_single_trips(
  times: TravelTimes,
  stops: [Stop],
  fleet: [Vehicle],
  take as_given: Division,
  take single_trips: Division,
) -> Plans {
  proved require times.knows_all(stops)
    and can_any_reload(fleet)
    and as_given.is_plan_for(times, stops, fleet)
  proved require single_trips.is_plan_for(times, stops, without_reloads(fleet))
  claim result.are_plans_for(times, stops, fleet)
    and identical(result.single_trips, old single_trips)
  claim result.as_given.cost() <= (old as_given).cost()

  if single_trips.cost() < as_given.cost() {
    as_given = search_on_with_reloads(times, single_trips, fleet)
  }

  Plans { as_given, single_trips }
}

fn after_fallbacks(times: TravelTimes, stops: [Stop], fleet: [Vehicle], own: Plans) -> Plans {
  proved require times.knows_all(stops) and stops.size <= u32.max_value()
  proved require own.are_plans_for(times, stops, fleet)

  catch_up_with_fallback(times, stops, fleet, own, third_fallback(times, stops, fleet))
}

// What `best_division` gives for the fleet with no reload times, if its own search leaves stops
// unserved.
fn single_trips_after_fallbacks(
  times: TravelTimes,
  stops: [Stop],
  fleet: [Vehicle],
  own: Division,
) -> Division {
  proved require times.knows_all(stops) and stops.size <= u32.max_value()
  proved require own.is_plan_for(times, stops, without_reloads(fleet))

  plans = Plans { as_given: own, single_trips: own }
  after_fallbacks(times, stops, without_reloads(fleet), plans).single_trips
}

// Each fallback has one more capacity than the one before, and falls back on that in its turn. So
// it serves just as many stops as it would if it were the whole fleet.
//
// The three are written out for the proofs in proofs/planning.stet, which compare two fleets'
// fallbacks step by step. They can't follow a loop or a recursion through code that allocates.
fn third_fallback(times: TravelTimes, stops: [Stop], fleet: [Vehicle]) -> Fallback {
  proved require times.knows_all(stops) and stops.size <= u32.max_value()
  claim result.is_for(times, stops, fleet)

  first = next_fallback(times, stops, fleet, no_vehicles(stops))
  second = next_fallback(times, stops, fleet, first)
  next_fallback(times, stops, fleet, second)
}

fn no_vehicles(stops: [Stop]) -> Fallback {
  claim result.least == max_amount + 1
  claim every times: TravelTimes { result.plans.are_plans_for(times, stops, []) }

  division = Division { schedules: [], unserved: stops }
  Fallback { least: max_amount + 1, plans: Plans { as_given: division, single_trips: division } }
}

// Lets in the vehicles of the next capacity down and searches with them, unless that would be the
// whole fleet.
fn next_fallback(
  times: TravelTimes,
  stops: [Stop],
  fleet: [Vehicle],
  fallback: Fallback,
) -> Fallback {
  proved require times.knows_all(stops) and stops.size <= u32.max_value()
  proved require fallback.is_for(times, stops, fleet)
  claim result.is_for(times, stops, fleet)
  claim result.plans.as_given.unserved.size <= fallback.plans.as_given.unserved.size
  claim if next_capacity(fleet, fallback.least) is some(least) {
    larger = at_least(fleet, least)
    result.least == least
      and identical(
        result.plans,
        catch_up_with_fallback(
          times,
          stops,
          larger,
          search_with_and_without_reloads(times, stops, larger),
          fallback,
        ),
      )
  } else {
    identical(result, fallback)
  }

  least = next_capacity(fleet, fallback.least) else return fallback
  larger = at_least(fleet, least)
  proof filtering_twice(fleet, least, fallback.least)
  own = search_with_and_without_reloads(times, stops, larger)
  Fallback { least, plans: catch_up_with_fallback(times, stops, larger, own, fallback) }
}

// The greatest capacity below `limit`, or none if there's no smaller one than that.
fn next_capacity(fleet: [Vehicle], limit: Int) -> Int? {
  claim is_next_capacity(result, fleet, limit)

  below = fleet.filter(vehicle => vehicle.capacity < limit)
  next = (try below.max_by(vehicle => vehicle.capacity)).capacity
  if fleet.any(vehicle => vehicle.capacity < next) { next } else { none }
}

pub fn at_least(fleet: [Vehicle], least: Int) -> List<Vehicle> {
  fleet.filter(vehicle => vehicle.capacity >= least)
}

// Has each of the two plans catch up with its like in the fallback.
fn catch_up_with_fallback(
  times: TravelTimes,
  stops: [Stop],
  fleet: [Vehicle],
  own: Plans,
  fallback: Fallback,
) -> Plans {
  proved require times.knows_all(stops)
    and own.are_plans_for(times, stops, fleet)
    and fallback.is_for(times, stops, fleet)
  claim result.are_plans_for(times, stops, fleet)
  claim result.as_given.unserved.size
    <= min(own.as_given.unserved.size, fallback.plans.as_given.unserved.size)
  claim identical(
    result.single_trips,
    catch_up_with_larger(
      times,
      stops,
      without_reloads(fleet),
      own.single_trips,
      fallback.least,
      fallback.plans.single_trips,
    ),
  )

  Fallback { least, plans: larger } = fallback
  proof reloads_are_not_capacities(fleet, least)
  single_trips = catch_up_with_larger(
    times,
    stops,
    without_reloads(fleet),
    own.single_trips,
    least,
    larger.single_trips,
  )
  if not can_any_reload(fleet) { return Plans { as_given: single_trips, single_trips } }
  as_given = catch_up_with_larger(times, stops, fleet, own.as_given, least, larger.as_given)
  catch_up_with_single_trips(times, stops, fleet, as_given, single_trips)
}

// If the plan for the larger vehicles serves more stops, goes on from it with the others idle.
fn catch_up_with_larger(
  times: TravelTimes,
  stops: [Stop],
  fleet: [Vehicle],
  own: Division,
  least: Int,
  larger: Division,
) -> Division {
  proved require times.knows_all(stops) and own.is_plan_for(times, stops, fleet)
  proved require larger.is_plan_for(times, stops, at_least(fleet, least))
  claim result.is_plan_for(times, stops, fleet)
  claim result.unserved.size <= min(own.unserved.size, larger.unserved.size)

  if own.unserved.size <= larger.unserved.size { return own }
  schedules = with_smaller_idle(times, fleet, least, larger.schedules)
  Division { schedules, unserved: larger.unserved }.search_on(times)
}

fn with_smaller_idle(
  times: TravelTimes,
  fleet: [Vehicle],
  least: Int,
  larger: [Schedule],
) -> List<Schedule> {
  proved require are_for(times, larger, at_least(fleet, least))
  claim are_for(times, result, fleet)
  claim every stop: Stop { count_in(result, stop) == count_in(larger, stop) }

  var schedules = List<Schedule>(), taken = 0
  for at, vehicle in fleet {
    invariant taken == fleet[..at].filter(each => each.capacity >= least).size
      and taken <= larger.size
    invariant are_for(times, schedules, fleet[..at])
    invariant every stop: Stop { count_in(schedules, stop) == count_in(larger[..taken], stop) }

    proof filtering_keeps_order(fleet, least, at)
    if vehicle.capacity >= least {
      schedules.push(larger[taken])
      taken += 1
    } else {
      schedules.push(Schedule(times, vehicle, vehicle.shift.opens, []))
    }
  }

  schedules
}

spec fn Plans.are_plans_for(self, times: TravelTimes, stops: [Stop], fleet: [Vehicle]) -> Bool {
  @as_given.is_plan_for(times, stops, fleet)
    and @single_trips.is_plan_for(times, stops, without_reloads(fleet))
    and @as_given.cost() <= @single_trips.cost()
    and (can_any_reload(fleet) or @as_given.cost() == @single_trips.cost())
}

spec fn Fallback.is_for(self, times: TravelTimes, stops: [Stop], fleet: [Vehicle]) -> Bool {
  @plans.are_plans_for(times, stops, at_least(fleet, @least))
}

spec fn is_next_capacity(answer: Int?, fleet: [Vehicle], limit: Int) -> Bool {
  next = answer else return every a in fleet {
    every b in fleet { not (a.capacity < b.capacity < limit) }
  }

  next < limit
    and (any vehicle in fleet { vehicle.capacity == next })
    and (any vehicle in fleet { vehicle.capacity < next })
    and every vehicle in fleet { not (next < vehicle.capacity < limit) }
}
