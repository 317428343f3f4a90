// Random problems, and a slow, plain model of a vehicle's day to compare the package with.
import random
import ./problem { Stop, Time, TravelTimes, Vehicle, Window, max_amount }
import ./roads { rows_along }
import ./schedule { Schedule }

pub data Sample { rows: List<List<Time>>, stops: List<Stop>, fleet: List<Vehicle> }

pub fn Sample.times(self) -> TravelTimes { TravelTimes(@rows) }

// Draws amounts in a few coarse units, so that ties and exact fits are common. One seed in four has
// units so large that amounts reach the greatest that's allowed.
pub type Dice { rng: random.Rng, unit: Int }

const day = 40

pub fn Dice.new(seed: u32) -> Dice {
  Dice { rng: random.new(seed), unit: if seed % 4 == 3 { max_amount / day } else { 1 } }
}

pub fn Dice.below(edit self, limit: Int) -> Int { @rng.below(limit) }

pub fn Dice.amount(edit self, usual_limit: Int) -> Time {
  @unit * if @below(30) == 0 { day } else { @below(usual_limit + 1) }
}

fn Dice.window(edit self) -> Window {
  if @below(3) == 0 { return Window {} }
  (a, b) = (@amount(day / 2), @amount(day))
  Window { opens: min(a, b), closes: max(a, b) }
}

pub fn Dice.stop(edit self, id: Int, place_count: Size) -> Stop {
  Stop { id, place: @below(place_count), load: @amount(4), service: @amount(2), window: @window() }
}

pub type Layout = any_times | distant_town | along_a_road

// `scale` multiplies the greatest number of places, stops and vehicles.
pub fn Dice.sample(
  edit self,
  layout: Layout = :any_times,
  has_reloads: Bool = false,
  scale: Int = 1,
) -> Sample {
  sample = match layout {
    :any_times => @any_times(scale)
    :distant_town => @distant_town(scale)
    :along_a_road => @along_a_road(scale)
  }

  if has_reloads { @with_reloads(sample) } else { sample }
}

// The travel times are neither symmetric nor shortest, and the vehicles all differ.
fn Dice.any_times(edit self, scale: Int) -> Sample {
  place_count = 1 + @below(9 * scale)
  var sample = Sample { rows: List.filled(place_count, []), stops: [], fleet: [] }
  for from in 0..place_count {
    for to in 0..place_count {
      sample.rows[from].push(if from == to { 0 } else { @amount(9) })
    }
  }

  for id in 0..@below(16 * scale) { sample.stops.push(@stop(id, place_count)) }
  for _ in 0..@below(5 * scale) {
    sample.fleet.push(Vehicle { capacity: @amount(16), shift: @window() })
  }

  sample
}

// The same, but with the depot far from the other places, and more vans than are likely to be
// needed.
fn Dice.distant_town(edit self, scale: Int) -> Sample {
  var sample = @any_times(scale)
  for from, row in copy sample.rows {
    for to, time in row {
      sample.rows[from][to] = time / 4 + if (from == 0) != (to == 0) { 8 * @unit } else { 0 }
    }
  }

  for _ in 0..4 * scale { sample.fleet.push(Vehicle { capacity: @amount(16) }) }
  sample
}

// Along one road, many ways to drive the same stops tie in travel.
fn Dice.along_a_road(edit self, scale: Int) -> Sample {
  var sample = @any_times(scale)
  points = List.filled_by(sample.rows.size, _ => @unit * @below(7))
  sample.rows = rows_along(points)
  sample
}

// Most of the vehicles get a reload time, and less room so that they need it.
fn Dice.with_reloads(edit self, take sample: Sample) -> Sample {
  for edit vehicle in sample.fleet {
    if @below(4) == 0 { continue }
    vehicle.reload = @amount(3)
    vehicle.capacity /= 2
  }

  sample
}

// One vehicle's trips, in order.
pub type Trips = List<List<Stop>>

// `trips` is the day with a stop as number `at` of its trip number `trip`.
pub data Position { is_new: Bool, trip: Size, at: Size, trips: Trips }

// Every position for the stop, whether or not it fits there. Of two that tie, the earlier wins.
pub fn positions(trips: Trips, stop: Stop) -> List<Position> {
  var found = List<Position>()
  for trip, stops in trips {
    for at in 0..=stops.size {
      var longer = copy trips
      longer[trip].insert(at, stop)
      found.push(Position { is_new: false, trip, at, trips: longer })
    }
  }

  for trip in 0..=trips.size {
    var longer = copy trips
    longer.insert(trip, [stop])
    found.push(Position { is_new: true, trip, at: 0, trips: longer })
  }

  found
}

// Days that can be driven, but that nothing has improved. Each stop gets a few tries at random.
pub fn Dice.scattered_days(edit self, sample: Sample) -> List<Trips> {
  var days = List<Trips>.filled(sample.fleet.size, [])
  for stop in sample.stops {
    for _ in 0..2 * days.size {
      vehicle = @below(days.size)
      ways = positions(days[vehicle], stop)
      longer = ways[@below(ways.size)].trips
      if sample.day_travel(vehicle, longer) is none { continue }
      days[vehicle] = longer
      break
    }
  }

  days
}

pub fn Sample.schedules(self, days: [Trips]) -> List<Schedule> {
  times = @times()
  List.filled_by(days.size, at => Schedule(times, @fleet[at], @fleet[at].shift.opens, days[at]))
}

// The day with `stops` in place of one trip, which goes if there are none.
pub fn with_trip(take trips: Trips, trip: Size, stops: [Stop]) -> Trips {
  trips[trip] = stops
  trips.filter(each => not each.is_empty())
}

// Drives the trip one stop at a time. Returns its travel and its return, or none if it breaks a
// limit.
pub fn Sample.drive_trip(self, vehicle: Vehicle, ready: Int, stops: [Stop]) -> (Int, Int)? {
  var clock = ready, place = 0, load = 0, travel = 0
  for stop in stops {
    travel += @rows[place][stop.place]
    clock += @rows[place][stop.place]
    if clock < stop.window.opens { clock = stop.window.opens }
    load += stop.load
    if clock > stop.window.closes or load > vehicle.capacity { return none }
    clock += stop.service
    place = stop.place
  }

  if clock + @rows[place][0] > vehicle.shift.closes { return none }
  (travel + @rows[place][0], clock + @rows[place][0])
}

pub fn Sample.drive(self, vehicle: Vehicle, ready: Int, stops: [Stop]) -> Int? {
  (travel, _) = try @drive_trip(vehicle, ready, stops)
  travel
}

// Returns the travel of all the trips, or none if they break a limit. The first few have left
// already, at `departures`, and the others can't leave before `now`.
pub fn Sample.day_travel(
  self,
  number: Size,
  trips: Trips,
  now: Int = 0,
  departures: [Time] = [],
) -> Int? {
  vehicle = @fleet[number]
  var ready: Int = vehicle.shift.opens, total = 0
  for at, stops in trips {
    if at > 0 { ready += try vehicle.reload }
    ready = if at < departures.size { departures[at] } else { max(ready, now) }
    (travel, back_at) = try @drive_trip(vehicle, ready, stops)
    total += travel
    ready = back_at
  }

  total
}

// The time that a vehicle waits at stops, on a day that it can get through. It waits for each
// trip's first stop at the depot, which doesn't count.
pub fn Sample.waiting(self, number: Size, trips: Trips) -> Int {
  var clock: Int = @fleet[number].shift.opens, total = 0
  for stops in trips {
    var place = 0
    for at, stop in stops {
      clock += @rows[place][stop.place]
      wait = max(stop.window.opens - clock, 0)
      if at > 0 { total += wait }
      (place, clock) = (stop.place, clock + wait + stop.service)
    }

    clock += @rows[place][0] + (@fleet[number].reload else 0)
  }

  total
}

pub fn Sample.total_travel(self, days: [Trips]) -> i128 {
  var total: i128 = 0
  for vehicle, trips in days {
    total += @day_travel(vehicle, trips) else panic("it can be driven")
  }

  total
}

// The days once this trip has been emptied, or none if it stays whole.
pub fn Sample.emptied(self, days: [Trips], vehicle: Size, trip: Size) -> List<Trips>? {
  var after = copy days
  for stop in after[vehicle].remove(trip) {
    // Each is the travel that's added, the vehicle and its new day.
    var ways = List<(Int, Int, Trips)>()
    for other, trips in after {
      for position in positions(trips, stop) {
        if position.is_new { continue }
        travel = @day_travel(other, position.trips) else continue
        ways.push((travel - try @day_travel(other, trips), other, position.trips))
      }
    }

    (_, other, trips) = try ways.min_by(way => way.0)
    after[other] = trips
  }

  if @total_travel(after) < @total_travel(days) { after } else { none }
}

// Whether the vehicle can get through its day with `stop` somewhere among `stops`, in place of
// that trip.
pub fn Sample.can_add(
  self,
  vehicle: Size,
  trips: Trips,
  trip: Size,
  stops: [Stop],
  stop: Stop,
) -> Bool {
  for at in 0..=stops.size {
    longer = with_trip(trips, trip, stops[..at] + [stop] + stops[at..])
    if @day_travel(vehicle, longer) is not none { return true }
  }

  false
}

fn Sample.can_take(self, vehicle: Size, trips: Trips, stop: Stop) -> Bool {
  positions(trips, stop).any(position => @day_travel(vehicle, position.trips) is not none)
}

// Whether moving one stop to another vehicle's tour lets `stop` into the trip that it left.
pub fn Sample.can_make_room(self, days: [Trips], stop: Stop) -> Bool {
  for vehicle, trips in days {
    for trip, stops in trips {
      for at, moved in stops {
        if not @can_add(vehicle, trips, trip, stops[..at] + stops[at + 1..], stop) { continue }
        for taker, taker_trips in days {
          if taker != vehicle and @can_take(taker, taker_trips, moved) { return true }
        }
      }
    }
  }

  false
}
