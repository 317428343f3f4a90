// One search for one fleet. planning.stet decides which searches to run. The stages are:
//
// 1. `savings_and_moves` builds trips by savings and settles them, by moves and insertions. If some
//    windows don't overlap, `better_start` runs it twice and keeps the better.
// 2. `rework` makes room for unserved stops and empties trips.
// 3. `tidied` joins and reverses trips.
//
// Whenever a stage changes something, the search settles again and repeats the stages before it.
// `search_from_scratch` runs 1 and 2, and leaves 3 to its caller. `search_on` takes another
// search's trips in place of those from savings, and runs the rest.
import ./emptying
import ./improve { improve, total_travel, travel_of }
import ./insertion { fits_nowhere }
import ./problem { Stop, TravelTimes, Vehicle }
import ./room { cannot_make_room }
import ./rules
import ./savings { ForcedWaits }
import ./schedule { Schedule, are_for, are_valid, can_replace_all, count_in, keeps_stops }
import ./tidying

pub data Division { schedules: List<Schedule>, unserved: List<Stop> }

// Serving a stop comes before saving any amount of travel.
pub fn Division.cost(self) -> (Int, i128) { (@unserved.size, total_travel(@schedules)) }

pub fn without_reloads(fleet: [Vehicle]) -> List<Vehicle> {
  fleet.map(vehicle => Vehicle { ..vehicle, reload: none })
}

pub fn can_any_reload(fleet: [Vehicle]) -> Bool { fleet.any(vehicle => vehicle.reload is not none) }

pub fn search_from_scratch(times: TravelTimes, stops: [Stop], fleet: [Vehicle]) -> Division {
  proved require times.knows_all(stops) and stops.size <= u32.max_value()
  claim result.is_plan_for(times, stops, fleet)
  claim never panics
  claim terminates

  var division = better_start(times, stops, fleet)
  division.rework(times)
  division
}

// Takes a division that some other search made through the stages that follow savings.
pub fn Division.search_on(take self, times: TravelTimes) -> Division {
  proved require are_valid(times, @schedules) and times.knows_all(@unserved)
  claim result.is_no_worse_than(times, old self) and result.has_no_room(times)

  var division = self
  division.settle(times, List.filled(division.schedules.size, true))
  division.rework(times)
  division.tidied(times)
}

// The same, from a division that was made as if no vehicle of the fleet could reload.
pub fn search_on_with_reloads(
  times: TravelTimes,
  single_trips: Division,
  fleet: [Vehicle],
) -> Division {
  proved require are_for(times, single_trips.schedules, without_reloads(fleet))
    and times.knows_all(single_trips.unserved)
  claim are_for(times, result.schedules, fleet) and result.has_no_room(times)
  claim keeps_stops(
    result.schedules, result.unserved, single_trips.schedules, single_trips.unserved,
  )
  claim result.cost() <= single_trips.cost()

  schedules = List.filled_by(fleet.size, at => {
    proof rules.reloading_is_optional(
      times,
      single_trips.schedules[at].vehicle,
      fleet[at],
      fleet[at].shift.opens,
      single_trips.schedules[at].trips,
    )
    Schedule(times, fleet[at], fleet[at].shift.opens, single_trips.schedules[at].trips)
  })

  prove every at, each in schedules {
    each.trips == single_trips.schedules[at].trips
      and each.travel == single_trips.schedules[at].travel
  }

  Division { schedules, unserved: single_trips.unserved }.search_on(times)
}

fn better_start(times: TravelTimes, stops: [Stop], fleet: [Vehicle]) -> Division {
  proved require times.knows_all(stops) and stops.size <= u32.max_value()
  claim result.keeps_rules(times, stops, fleet)

  // Savings count only travel, so they can fill a vehicle's day with a few neighbors whose windows
  // are hours apart. Avoiding that often ends far better, but not always, so both are tried.
  plain = savings_and_moves(times, stops, fleet, :allowed)
  if all_windows_overlap(stops) { return plain }

  // Any wait is time that a vehicle which reloads could have spent on another trip.
  prompt =
    savings_and_moves(times, stops, fleet, if can_any_reload(fleet) { :banned } else { :avoided })
  if prompt.cost() < plain.cost() { prompt } else { plain }
}

fn all_windows_overlap(stops: [Stop]) -> Bool {
  last_to_open = stops.max_by(stop => stop.window.opens) else return true
  stops.all(stop => last_to_open.window.opens <= stop.window.closes)
}

fn savings_and_moves(
  times: TravelTimes,
  stops: [Stop],
  fleet: [Vehicle],
  waits: ForcedWaits,
) -> Division {
  proved require times.knows_all(stops) and stops.size <= u32.max_value()
  claim result.keeps_rules(times, stops, fleet)

  var schedules = schedule.all_idle(times, fleet)
  left_over = savings.fill_slots(times, edit schedules, stops, waits)
  unserved = insertion.insert_all(times, edit schedules, left_over)
  var division = Division { schedules, unserved }
  division.settle(times, List.filled(fleet.size, true))
  division
}

// Makes moves and inserts stops until neither helps. Moves can open a gap for an unserved stop, and
// a new stop can make more moves worthwhile.
fn Division.settle(edit self, times: TravelTimes, take is_stale: List<Bool>) {
  proved require are_valid(times, @schedules) and times.knows_all(@unserved)
  proved require is_stale.size == @schedules.size
  claim @is_no_worse_than(times, old self) and @has_no_gaps(times)

  loop {
    decreases @unserved.size
    invariant @is_no_worse_than(times, old self)

    improve(times, edit @schedules, is_stale)
    trips_before = @schedules.map(each => each.trips)
    unserved_before = @unserved.size
    @unserved = insertion.insert_all(times, edit @schedules, @unserved)
    if @unserved.size >= unserved_before { return }
    is_stale = List.filled_by(@schedules.size, at => @schedules[at].trips != trips_before[at])
  }
}

// Makes room and empties trips until neither helps. It starts from a settled division and only
// betters it. If these came sooner, they could lead the moves to a worse end than they reach alone.
fn Division.rework(edit self, times: TravelTimes) {
  proved require are_valid(times, @schedules) and times.knows_all(@unserved) and @has_no_gaps(times)
  claim @is_no_worse_than(times, old self) and @has_no_room(times)

  loop {
    decreases (@unserved.size, travel_of(@schedules))
    invariant @is_no_worse_than(times, old self) and @has_no_gaps(times)

    cost_before = @cost()
    trips_before = @schedules.map(each => each.trips)
    @unserved = room.make_room(times, edit @schedules, @unserved)
    emptying.empty_trips(times, edit @schedules)
    if @cost() >= cost_before { return }
    @settle(times, List.filled_by(@schedules.size, at => @schedules[at].trips != trips_before[at]))
  }
}

// Tidies each vehicle's day, and goes on with the search if that lets it. It comes last, for the
// same reason that `rework` comes late.
pub fn Division.tidied(take self, times: TravelTimes) -> Division {
  proved require are_valid(times, @schedules) and times.knows_all(@unserved) and @has_no_room(times)
  claim result.is_no_worse_than(times, old self) and result.has_no_room(times)

  var division = self
  loop {
    decreases (division.unserved.size, travel_of(division.schedules))
    invariant division.is_no_worse_than(times, old self) and division.has_no_room(times)

    is_stale = tidying.tidy_all(times, edit division.schedules)
    if not is_stale.has(true) { return division }
    cost_before = division.cost()
    division.settle(times, is_stale)
    division.rework(times)
    if division.cost() >= cost_before { return division }
  }
}

pub spec fn Division.keeps_rules(
  self,
  times: TravelTimes,
  stops: [Stop],
  fleet: [Vehicle],
) -> Bool {
  are_for(times, @schedules, fleet) and @has_no_gaps(times) and every stop: Stop {
    count_in(@schedules, stop) + @unserved.count_of(stop) == stops.count_of(stop)
  }
}

pub spec fn Division.is_plan_for(
  self,
  times: TravelTimes,
  stops: [Stop],
  fleet: [Vehicle],
) -> Bool {
  @keeps_rules(times, stops, fleet) and @has_no_room(times)
}

spec fn Division.has_no_gaps(self, times: TravelTimes) -> Bool {
  every stop in @unserved { fits_nowhere(times, @schedules, stop) }
}

// No unserved stop fits anywhere, even if another stop moves to make room.
pub spec fn Division.has_no_room(self, times: TravelTimes) -> Bool {
  @has_no_gaps(times) and every stop in @unserved { cannot_make_room(times, @schedules, stop) }
}

// It serves every stop that `earlier` did, and either more stops or with no more travel.
pub spec fn Division.is_no_worse_than(self, times: TravelTimes, earlier: Division) -> Bool {
  can_replace_all(times, @schedules, earlier.schedules)
    and times.knows_all(@unserved)
    and keeps_stops(@schedules, @unserved, earlier.schedules, earlier.unserved)
    and @unserved.size <= earlier.unserved.size
    and (@unserved.size < earlier.unserved.size
      or travel_of(@schedules) <= travel_of(earlier.schedules))
}
