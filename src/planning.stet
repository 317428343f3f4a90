// More freedom can lead the search to a worse end. So the day is also planned with no reload times,
// and with only the larger vehicles, and if one of those is better the search goes on from it.
import ./problem { Stop, TravelTimes, Vehicle }
import ./schedule { Schedule, are_for, count_in }
import ./search { Division, can_any_reload, continued, full_search, without_reloads }

// Each of these takes one more search, when stops are left unserved.
const most_fallbacks = 3

// A fleet's plan, and the one for the same vehicles with no reload times.
data Plans { as_given: Division, single_trips: Division }

pub fn divide(times: TravelTimes, stops: [Stop], fleet: [Vehicle]) -> Division {
  proved require times.knows_all(stops) and stops.size <= u32.max_value()
  claim result.keeps_rules(times, stops, fleet) and result.has_no_room(times)
  claim problem.are_in_id_order(result.unserved)

  var plans = searched(times, stops, fleet)
  if plans.could_gain(stops, fleet) {
    plans = with_fallback(times, fleet, plans, plans_for_larger(times, stops, fleet))
  }

  var division = plans.as_given
  division.unserved.sort_by(stop => stop.id)
  division
}

// Even if every stop is served, a better plan with no reload times might serve them with less
// travel. It can't if they're more than one trip each could carry.
fn Plans.could_gain(self, stops: [Stop], fleet: [Vehicle]) -> Bool {
  if @single_trips.unserved.is_empty() { return false }
  not @as_given.unserved.is_empty()
    or stops.sum(stop => i128(stop.load)) <= fleet.sum(vehicle => i128(vehicle.capacity))
}

fn searched(times: TravelTimes, stops: [Stop], fleet: [Vehicle]) -> Plans {
  proved require times.knows_all(stops) and stops.size <= u32.max_value()
  claim result.keep_rules(times, stops, fleet)

  untidy = full_search(times, stops, without_reloads(fleet))
  single_trips = untidy.tidied(times)
  if not can_any_reload(fleet) { return Plans { as_given: single_trips, single_trips } }

  // Tidying can change which of the two is the better, so they're compared before it and after.
  reloading = full_search(times, stops, fleet)
  as_given = if untidy.cost() < reloading.cost() {
    continued(times, untidy, fleet)
  } else {
    reloading.tidied(times)
  }

  paired(times, fleet, as_given, single_trips)
}

fn paired(
  times: TravelTimes,
  fleet: [Vehicle],
  take as_given: Division,
  take single_trips: Division,
) -> Plans {
  if single_trips.cost() < as_given.cost() { as_given = continued(times, single_trips, fleet) }
  Plans { as_given, single_trips }
}

// The plans for `larger_vehicles(fleet)`. They fall back on their own larger vehicles in turn, just
// as they would if they were the whole fleet.
fn plans_for_larger(times: TravelTimes, stops: [Stop], fleet: [Vehicle]) -> Plans {
  proved require times.knows_all(stops) and stops.size <= u32.max_value()

  var fleets = List<List<Vehicle>>(), larger = larger_vehicles(fleet)
  while not larger.is_empty() {
    decreases larger.size

    fleets.push(larger)
    larger = larger_vehicles(larger)
  }

  none_served = Division { schedules: [], unserved: stops }
  var plans = Plans { as_given: none_served, single_trips: none_served }
  for each in reverse fleets {
    plans = with_fallback(times, each, searched(times, stops, each), plans)
  }

  plans
}

// `larger` has the plans for `larger_vehicles(fleet)`.
fn with_fallback(times: TravelTimes, fleet: [Vehicle], own: Plans, larger: Plans) -> Plans {
  single_trips = serving_most(times, without_reloads(fleet), own.single_trips, larger.single_trips)
  if not can_any_reload(fleet) { return Plans { as_given: single_trips, single_trips } }
  paired(times, fleet, serving_most(times, fleet, own.as_given, larger.as_given), single_trips)
}

fn serving_most(times: TravelTimes, fleet: [Vehicle], own: Division, larger: Division) -> Division {
  if own.unserved.size <= larger.unserved.size { return own }

  // The smaller vehicles start out idle.
  least = least_of_larger(fleet)
  var schedules = schedule.all_idle(times, fleet), taken = 0
  for at, vehicle in fleet {
    if vehicle.capacity < least { continue }
    schedules[at] = larger.schedules[taken]
    taken += 1
  }

  Division { schedules, unserved: copy larger.unserved }.finished(times)
}

// Leaves out those of the least capacity, and any that don't have one of the three greatest.
fn larger_vehicles(fleet: [Vehicle]) -> List<Vehicle> {
  least = least_of_larger(fleet)
  fleet.filter(vehicle => vehicle.capacity >= least)
}

// It's more than any capacity if they're all the same.
fn least_of_larger(fleet: [Vehicle]) -> Int {
  var least = problem.max_amount + 1
  for _ in 0..most_fallbacks {
    next =
      fleet.map(vehicle => vehicle.capacity).filter(capacity => capacity < least).max() else break
    if fleet.any(vehicle => vehicle.capacity < next) { least = next }
  }

  least
}

spec fn Plans.keep_rules(self, times: TravelTimes, stops: [Stop], fleet: [Vehicle]) -> Bool {
  @as_given.keeps_rules(times, stops, fleet)
    and @as_given.has_no_room(times)
    and @single_trips.keeps_rules(times, stops, without_reloads(fleet))
    and @single_trips.has_no_room(times)
}
