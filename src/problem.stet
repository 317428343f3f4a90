// What the user brings: stops, vehicles and the travel times between places.

// The search adds up a few times or loads at once, and nine of these still fit in an Int.
pub const max_amount = 1_000_000_000_000_000_000

// A moment or a length of time, in one unit of the user's choice.
pub type Time = Int where 0 <= it <= max_amount
pub type Load = Int where 0 <= it <= max_amount

// A row and column of the travel times.
pub type Place = Size

pub const depot: Place = 0

// Both ends are included.
pub data Window { opens: Time = 0, closes: Time = max_amount } where opens <= closes

// For times from outside. Returns none if either isn't a Time, or if they're the wrong way round.
pub fn Window.checked(opens: Int, closes: Int) -> Window? {
  claim if result is some(window) {
    window.opens == opens and window.closes == closes
  } else {
    opens < 0 or closes < opens or closes > max_amount
  }

  if 0 <= opens <= closes <= max_amount { Window { opens, closes } } else { none }
}

// The id is the user's own. Service has to start within the window, but may end after it.
pub data Stop {
  id: Int,
  place: Place,
  load: Load = 0,
  service: Time = 0,
  window: Window = Window {},
}

// A vehicle leaves the depot and is back there within its shift. With a `reload` time it may go out
// again that long after each return, and without one it makes one trip at most.
pub data Vehicle { capacity: Load, shift: Window = Window {}, reload: Time? = none }

// When a vehicle can next leave the depot, which may be after every shift has closed.
pub type Ready = Int where 0 <= it <= 2 * max_amount + 1

// The least time between two trips. For a vehicle that can't reload, it's longer than any shift.
pub fn turnaround(vehicle: Vehicle) -> Int {
  if vehicle.reload is some(time) { time } else { max_amount + 1 }
}

pub type InputError =
  | no_depot
  | wrong_number_of_times(Place)
  | nonzero_time_to_itself(Place)
  | unknown_place(Stop)
  | repeated_id(Int)
  | earlier_than_last_request(Time)

InputError is Shown {
  fn text(self) -> Text {
    match self {
      :no_depot => "the travel times need a row for the depot"
      :wrong_number_of_times(place) => "place {place} needs one travel time for each place"
      :nonzero_time_to_itself(place) => "the travel time from place {place} to itself isn't 0"
      :unknown_place(stop) => "stop {stop.id} is at place {stop.place}, which has no travel times"
      :repeated_id(id) => "two stops have the id {id}"
      :earlier_than_last_request(last) => "the last request came at {last}, and this one is earlier"
    }
  }
}

// The times may differ by direction, and a detour may be quicker than the direct way.
pub type TravelTimes { rows: List<List<Time>> } where rows.all(row => row.size == rows.size)
  claim @rows.size > 0 and @rows[depot][depot] == 0

// rows[from][to] is the time from one place to another.
pub fn TravelTimes.new(take rows: List<List<Time>>) -> TravelTimes fails InputError {
  spec given = old rows

  claim succeeds
    == (given.size > 0 and every at, row in given { row.size == given.size and row[at] == 0 })
  claim if succeeds { result.rows == given }

  if rows.is_empty() { fail :no_depot }
  for place, row in rows {
    if row.size != rows.size { fail :wrong_number_of_times(place) }

    // Some tools put a huge number here, which would silently keep stops at one place apart.
    if row[place] != 0 { fail :nonzero_time_to_itself(place) }
  }

  TravelTimes { rows }
}

// Each list has a time for every place so far: from there to the new place, and the other way.
pub fn TravelTimes.add_place(edit self, inbound: [Time], outbound: [Time]) -> Place
    fails InputError {
  spec count = (old self).place_count()

  claim succeeds == (inbound.size == count and outbound.size == count)
  claim if succeeds { result == count and @place_count() == count + 1 } else { self == old self }
  claim @extends(old self)
  claim if succeeds { @has_times(result, inbound, outbound) }

  place = @rows.size
  if inbound.size != place or outbound.size != place { fail :wrong_number_of_times(place) }
  for other in 0..place { @rows[other].push(inbound[other]) }

  @rows.push(outbound + [0])
  place
}

pub fn TravelTimes.place_count(self) -> Size {
  claim every place: Place { @knows(place) == (place < result) }

  @rows.size
}

pub fn TravelTimes.between(self, from: Place, to: Place) -> Time {
  require from < @place_count() and to < @place_count()
  claim result == @time(from, to)

  @rows[from][to]
}

// What claims say for `between`, since they need a value for any two numbers.
pub spec fn TravelTimes.time(self, from: Int, to: Int) -> Int {
  claim 0 <= result <= max_amount
  claim if from == depot and to == depot { result == 0 }

  if 0 <= from < @rows.size and 0 <= to < @rows[from].size { @rows[from][to] } else { 0 }
}

pub spec fn TravelTimes.knows(self, place: Int) -> Bool { 0 <= place < @rows.size }

pub spec fn TravelTimes.knows_all(self, stops: [Stop]) -> Bool {
  every stop in stops { @knows(stop.place) }
}

pub spec fn TravelTimes.knows_trips(self, trips: [[Stop]]) -> Bool {
  every stops in trips { @knows_all(stops) }
}

// It has all the places of `earlier`, with the same times between them.
pub spec fn TravelTimes.extends(self, earlier: TravelTimes) -> Bool {
  @rows.size >= earlier.rows.size and every from in 0..earlier.rows.size {
    every to in 0..earlier.rows.size { @time(from, to) == earlier.time(from, to) }
  }
}

pub spec fn TravelTimes.has_times(self, place: Int, inbound: [Time], outbound: [Time]) -> Bool {
  (every other, time in inbound { @time(other, place) == time })
    and every other, time in outbound { @time(place, other) == time }
}

pub fn check_stops(times: TravelTimes, stops: [Stop]) fails InputError {
  claim succeeds == are_well_formed(times, stops)

  // A Set can't hold more ids than that.
  claim if succeeds { stops.size <= u32.max_value() }

  var ids = Set<Int>()
  for at, stop in stops {
    invariant ids.size == at
    invariant every id: Int {
      ids.has(id) == any earlier in stops[..at] { earlier.id == id }
    }

    if stop.place >= times.place_count() { fail :unknown_place(stop) }
    if ids.has(stop.id) { fail :repeated_id(stop.id) }
    ids.add(stop.id)
  }
}

pub spec fn are_well_formed(times: TravelTimes, stops: [Stop]) -> Bool {
  every at, stop in stops {
    stop.place < times.place_count() and every earlier in 0..at { stops[earlier].id != stop.id }
  }
}

pub spec fn are_in_id_order(stops: [Stop]) -> Bool {
  every at, stop in stops {
    every earlier in 0..at { stops[earlier].id <= stop.id }
  }
}
