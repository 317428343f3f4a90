import ./model { Dice, Sample }
import ./problem { Window }
import ./roads { ids, road, stop_at }

// Returns the ids for each vehicle, and those that are left over.
fn build(times: TravelTimes, stops: [Stop], capacities: [Int]) -> (List<List<Int>>, List<Int>) {
  var schedules = schedule.all_idle(times, capacities.map(capacity => Vehicle { capacity }))
  left = fill_slots(times, edit schedules, stops, :allowed)
  (schedules.map(filled => ids(filled.trips.flatten())), ids(left))
}

test "the greatest saving is taken first, in its own direction" {
  times = TravelTimes([[0, 10, 10, 10], [10, 0, 2, 9], [10, 9, 0, 9], [10, 9, 1, 0]])
  expect build(times, [stop_at(1), stop_at(2), stop_at(3)], [2, 2]) == ([[3, 2], [1]], [])
}

test "trips aren't joined where that adds travel" {
  times = TravelTimes([[0, 1, 1], [1, 0, 5], [1, 5, 0]])
  expect build(times, [stop_at(1), stop_at(2)], [2, 2]) == ([[1], [2]], [])
}

test "windows decide which way round trips are joined" {
  urgent = Stop { ..stop_at(2), window: Window { closes: 2 } }
  later = Stop { ..stop_at(1), window: Window { opens: 5 } }
  expect build(road(), [later, urgent], [2]) == ([[2, 1]], [])
}

test "a trip that finds no large vehicle is rebuilt for the small ones" {
  stops = List.filled_by(8, n => stop_at(n + 1))
  expect build(road(), stops, [2, 4, 2]) == ([[5, 6], [1, 2, 3, 4], [7, 8]], [])
}

test "the only truck goes to the stop that no van can carry" {
  stops = [stop_at(1), stop_at(2), stop_at(3), stop_at(4), Stop { ..stop_at(5), load: 5 }]
  expect build(road(), stops, [5, 2, 2]) == ([[5], [1, 2], [3, 4]], [])
}

test "when vehicles run out, they go to the most stops, and then to the least travel" {
  expect build(road(), [stop_at(1), stop_at(2), stop_at(3)], [2]) == ([[2, 3]], [1])
  expect build(road(), [stop_at(3), stop_at(1)], [1]) == ([[1]], [3])
}

test "a trip's travel includes the drive to its first stop" {
  times = TravelTimes([[0, 5, 90], [7, 0, 99], [5, 99, 0]])
  expect build(times, [stop_at(1), stop_at(2)], [1]) == ([[1]], [2])
}

test "of two vehicles that can make a trip, the smaller gets it, and then the shorter shift" {
  times = road()
  small = Vehicle { capacity: 2, shift: Window { opens: 1, closes: 30 } }
  brief = Vehicle { capacity: 2, shift: Window { opens: 40, closes: 50 } }
  large = Vehicle { capacity: 3, shift: Window { closes: 4 } }
  var schedules = schedule.all_idle(times, [large, small, brief])
  expect fill_slots(times, edit schedules, [stop_at(2)], :allowed).is_empty()
  expect schedules.map(filled => ids(filled.trips.flatten())) == [[], [], [2]]
}

test "a wait is banned even if no two neighbors force it" {
  early = Stop { ..stop_at(1), window: Window { closes: 1 } }
  late = Stop { ..stop_at(3), window: Window { opens: 50 } }
  (waits, expected) =
    each((ForcedWaits.avoided, "[[1, 2, 3]]"), (ForcedWaits.banned, "[[1], [2, 3]]"))
  var schedules = schedule.all_idle(road(), [Vehicle { capacity: 3, reload: 5 }])
  expect fill_slots(road(), edit schedules, [early, stop_at(2), late], waits).is_empty()
  expect "{schedules[0].trips.map(ids)}" == expected
}

// What follows is a slow model of the savings method, as NOTES.md words it. It drives each trip in
// full, and keeps no index of the trips' ends.

fn Sample.can_drive(self, vehicle: Vehicle, trip: [Stop]) -> Bool {
  @drive(vehicle, vehicle.shift.opens, trip) is not none
}

fn Sample.travel_of(self, trip: [Stop]) -> Int {
  places = [0] + trip.map(stop => Int(stop.place)) + [0]
  List.filled_by(trip.size + 1, leg => @rows[places[leg]][places[leg + 1]]).sum()
}

fn Sample.saving(self, from: Stop, to: Stop) -> Int {
  @travel_of([from]) + @travel_of([to]) - @travel_of([from, to])
}

fn Sample.forces_wait(self, from: Stop, to: Stop) -> Bool {
  from.window.closes + from.service + @rows[from.place][to.place] < to.window.opens
}

// Whether some stop's window opens too late to reach it from an earlier one without waiting.
fn Sample.must_wait(self, trip: [Stop]) -> Bool {
  for from, first in trip {
    var latest: Int = first.window.closes
    for to in from + 1..trip.size {
      latest += trip[to - 1].service + @rows[trip[to - 1].place][trip[to].place]
      if latest < trip[to].window.opens { return true }
    }
  }

  false
}

fn Sample.model_trips(
  self,
  unplaced: [Stop],
  idle: [Vehicle],
  waits: ForcedWaits,
) -> List<List<Stop>> {
  var pairs = @stops.flat_map(from => @stops.map(to => (from, to)))
  pairs.sort_by(((from, to)) => -@saving(from, to))

  var trips = unplaced.map(stop => List.filled(1, stop))
  for (from, to) in pairs {
    if @saving(from, to) <= 0 or (waits is :avoided and @forces_wait(from, to)) { continue }
    front = trips.find_where(trip => trip.last() == from) else continue
    back = trips.find_where(trip => trip.first() == to) else continue
    joined = trips[front] + trips[back]
    if front == back or not idle.any(vehicle => @can_drive(vehicle, joined)) { continue }
    if waits is :banned and @must_wait(joined) { continue }
    trips[front] = joined
    _ = trips.remove(back)
  }

  trips
}

// The trip with the least of these chooses its vehicle first.
fn Sample.priority(self, trip: [Stop], idle: [Vehicle]) -> (Int, Int, Int) {
  kinds = Set.of(idle)
  choices = trip.map(stop => Int(kinds.count(vehicle => @can_drive(vehicle, [stop]))))
  (choices.min() else panic("a trip has a stop"), -trip.size, @travel_of(trip))
}

// Returns each vehicle's stops, and those that are left over.
fn Sample.model_fill(self, waits: ForcedWaits) -> (List<List<Stop>>, List<Stop>) {
  var given = List<List<Stop>>.filled(@fleet.size, []), unplaced = copy @stops
  var idle = List.filled_by(@fleet.size, number => number)
  loop {
    vehicles = idle.map(number => @fleet[number])
    var left = List<Stop>()
    for trip in @model_trips(unplaced, vehicles, waits)
        .sorted_by(trip => @priority(trip, vehicles)) {
      able = idle.filter(number => @can_drive(@fleet[number], trip))
      smallest = able.min_by(number => {
        Vehicle { capacity, shift, .. } = @fleet[number]
        (capacity, shift.closes - shift.opens)
      }) else {
        left.extend(trip)
        continue
      }

      given[smallest] = trip
      idle.retain(number => number != smallest)
    }

    if left.size == unplaced.size { return (given, left) }
    unplaced = left
  }
}

test "random problems get the same trips and vehicles as in a slow model" {
  (scale, seeds) = each((1, 2000), (3, 200))
  waits = each(ForcedWaits.all)
  for seed in 0..seeds {
    var dice = Dice(u32(seed))
    var sample = dice.sample(scale: scale)

    // Random vehicles all differ, so some fleets get several of one kind.
    if dice.below(2) == 0 {
      sample.fleet = sample.fleet + sample.fleet.first_items(dice.below(4))
    }

    times = sample.times()
    var schedules = schedule.all_idle(times, sample.fleet)
    left = fill_slots(times, edit schedules, sample.stops, waits)
    expect (schedules.map(filled => filled.trips.flatten()), left) == sample.model_fill(waits)
  }
}
