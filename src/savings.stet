// Builds the first trips by Clarke and Wright's savings method. Each stop starts as a trip of its
// own, and trips are joined end to start, wherever that saves the most travel.
part proofs/savings

import ./problem { Stop, TravelTimes, Vehicle, depot, max_amount }
import ./reach
import ./route { Route }
import ./rules { can_serve, round_trip_travel }
import ./schedule { Schedule, are_valid, can_replace_all, count_in }
import ./summary { Head, Tail, is_short, joined_travel }

// The travel that's saved by going straight from one stop to another, and not by the depot. Here
// stops are named by their positions in the user's list.
data Saving { amount: Int, from: u32, to: u32 }

// A trip that has no vehicle yet. Its tail has all its stops, but not the drive to the first.
data DraftTrip { members: List<Size>, tail: Tail }

// The fewest kinds of vehicle that any of a trip's stops can choose from, its number of stops
// negated, and its travel. The least goes first.
type Rank = (Int, Int, Int)

// Whether to join two stops whose windows are so far apart that the vehicle has to wait between
// them. `avoided` looks only at the two stops that meet, and `banned` at any two of the joined
// trip.
pub type ForcedWaits = allowed | avoided | banned

// Gives trips to the free slots, and returns the stops that are left over. Here a free slot counts
// as an idle vehicle, whose shift is the time that its real vehicle's other trips leave.
//
// Several trips may be built with the same large vehicle in mind. Those that don't get one are
// taken apart, and the next round builds trips for the vehicles that remain.
pub fn fill_slots(
  times: TravelTimes,
  edit schedules: List<Schedule>,
  stops: [Stop],
  waits: ForcedWaits,
) -> List<Stop> {
  proved require are_valid(times, schedules)
    and times.knows_all(stops)
    and stops.size <= u32.max_value()
  claim times.knows_all(result)
  claim can_replace_all(times, schedules, old schedules)
  claim every stop: Stop {
    count_in(schedules, stop) + result.count_of(stop)
      == count_in(old schedules, stop) + stops.count_of(stop)
  }

  destinations = reach.destinations(times, stops)
  var savings = ranked_savings(times, stops, waits)
  var unplaced = List.filled_by(stops.size, member => Size(member))
  loop {
    invariant every stop: Stop {
      count_in(schedules, stop) + count_among(stops, unplaced, stop)
        == count_in(old schedules, stop) + stops.count_of(stop)
    }

    kinds = free_kinds(schedules)

    // Otherwise every round would try each pair of unservable stops on every kind of vehicle.
    in_reach =
      unplaced.filter(member => kinds.any(kind => destinations[member].is_in_reach_of(kind)))
    keep_savings_among(stops, in_reach, edit savings)

    var trips = joined_trips(times, stops, unplaced, savings, kinds, waits)
    sort_by_need(times, stops, kinds, edit trips)
    left = assign(times, stops, trips, edit schedules)
    if left.size >= unplaced.size { return stops_of(stops, left) }
    unplaced = left
  }
}

// Lists the greatest savings first. It leaves out the pairs that their own windows rule out.
fn ranked_savings(times: TravelTimes, stops: [Stop], waits: ForcedWaits) -> List<Saving> {
  proved require times.knows_all(stops) and stops.size <= u32.max_value()
  claim every saving in result { saving.is_right(times, stops, waits) }
  claim every at in 1..result.size { result[at - 1].amount >= result[at].amount }
  claim every from in 0..stops.size { lists_savings(times, stops, waits, result, from, stops.size) }

  var savings = List<Saving>()
  for from, first in stops {
    way_back = times.between(first.place, depot)
    for to, second in stops {
      invariant every saving in savings { saving.is_right(times, stops, waits) }
      invariant every done in 0..from {
        lists_savings(times, stops, waits, savings, done, stops.size)
      }

      invariant lists_savings(times, stops, waits, savings, from, to)

      leg = times.between(first.place, second.place)
      amount = way_back + times.between(depot, second.place) - leg
      if from == to or amount <= 0 { continue }

      interval = first.service + leg
      if first.window.opens + interval > second.window.closes { continue }
      if waits is not :allowed and first.window.closes + interval < second.window.opens { continue }
      savings.push(Saving { amount, from: u32(from), to: u32(to) })
    }
  }

  savings.sort_by_int(saving => -saving.amount)
  savings
}

fn keep_savings_among(stops: [Stop], members: [Size], edit savings: List<Saving>) {
  proved require are_members(stops, members) and are_among(stops, savings)
  claim are_among(stops, savings)

  var is_member = List.filled(stops.size, false)
  for member in members { is_member[member] = true }
  savings.retain(saving => is_member[saving.from] and is_member[saving.to])
}

// One of each kind of vehicle that a free slot stands for.
fn free_kinds(schedules: [Schedule]) -> List<Vehicle> {
  var kinds = Set<Vehicle>()
  for schedule in schedules {
    for route in schedule.slots {
      if is_free(route) { kinds.add(route.vehicle) }
    }
  }

  kinds.keys()
}

fn is_free(route: Route) -> Bool { route.stops.is_empty() and route.is_open() }

fn joined_trips(
  times: TravelTimes,
  stops: [Stop],
  unplaced: [Size],
  savings: [Saving],
  kinds: [Vehicle],
  waits: ForcedWaits,
) -> List<DraftTrip> {
  proved require times.knows_all(stops)
    and are_members(stops, unplaced)
    and are_among(stops, savings)
  claim every trip in result { trip.is_valid(times, stops) }
  claim every stop: Stop {
    count_in_drafts(stops, result, stop) == count_among(stops, unplaced, stop)
  }

  var trips = unplaced.map(member => DraftTrip.to_one(times, stops, member))

  // For each stop, the trip that starts with it and the trip that ends with it.
  var starting = List<Size?>.filled(stops.size, none)
  for trip, member in unplaced {
    invariant are_starts(starting, trips) and are_ends(starting, trips)

    starting[member] = trip
  }

  var ending = copy starting

  for saving in savings {
    invariant every trip in trips { trip.members.is_empty() or trip.is_valid(times, stops) }
    invariant starting.size == stops.size and are_starts(starting, trips)
    invariant ending.size == stops.size and are_ends(ending, trips)
    invariant every stop: Stop {
      count_in_drafts(stops, trips, stop) == count_among(stops, unplaced, stop)
    }

    front = ending[saving.from] else continue
    back = starting[saving.to] else continue
    if front == back { continue }

    tail = joined_tail(times, stops, trips[front], trips[back])
    if waits is :banned and tail.forces_wait() { continue }
    if not can_any_make(times, kinds, tail) { continue }

    last = trips[back].members[trips[back].members.size - 1]
    join(times, stops, edit trips, front, back, tail)
    ending[saving.from] = none
    starting[saving.to] = none
    ending[last] = front
  }

  trips.retain(trip => not trip.members.is_empty())
  trips
}

// Moves the stops of trips[back] to the end of trips[front]. `tail` is of them all.
fn join(
  times: TravelTimes,
  stops: [Stop],
  edit trips: List<DraftTrip>,
  front: Size,
  back: Size,
  tail: Tail,
) {
  proved require front < trips.size and back < trips.size and front != back
  proved require trips[front].is_valid(times, stops) and trips[back].is_valid(times, stops)
  proved require tail.is_exact(times) and tail.is_within(times, max_amount)
  proved require tail.stops == trips[front].tail.stops + trips[back].tail.stops

  spec before = old trips

  claim trips.size == before.size
  claim every at, trip in trips { at == front or at == back or identical(trip, before[at]) }
  claim trips[front].members == before[front].members + before[back].members
  claim trips[front].is_valid(times, stops) and trips[back].members.is_empty()
  claim every stop: Stop {
    count_in_drafts(stops, trips, stop) == count_in_drafts(stops, before, stop)
  }

  moved = replace(edit trips[back].members, [])
  trips[front].members.extend(moved)
  trips[front].tail = tail
}

fn DraftTrip.to_one(times: TravelTimes, stops: [Stop], member: Size) -> DraftTrip {
  proved require member < stops.size and times.knows_all(stops)
  claim result.members == [member] and result.is_valid(times, stops)

  DraftTrip { members: [member], tail: Tail.of(times, [stops[member]]) }
}

fn joined_tail(times: TravelTimes, stops: [Stop], front: DraftTrip, back: DraftTrip) -> Tail {
  proved require front.is_valid(times, stops) and back.is_valid(times, stops)
  claim result.is_exact(times) and result.stops == front.tail.stops + back.tail.stops
  claim result.is_within(times, 5 * max_amount)

  proof summary.joined_trip_is_short(times, front.tail, back.tail, 2 * max_amount)
  var tail = back.tail
  for at, member in reverse front.members {
    tail = tail.preceded_by(times, stops[member])
    proof summary.tail_is_within(times, front.tail.stops[..at], tail, 5 * max_amount)
  }

  tail
}

// A trip goes first if it has a stop that few kinds of vehicle can serve, since the others can
// still be split among the rest. Ties go to the most stops, and then to the least travel.
fn sort_by_need(times: TravelTimes, stops: [Stop], kinds: [Vehicle], edit trips: List<DraftTrip>) {
  proved require times.knows_all(stops) and every trip in trips { trip.is_valid(times, stops) }
  claim every trip in trips { trip.is_valid(times, stops) }
  claim every at in 1..trips.size {
    may_go_before(times, kinds, trips[at - 1].tail.stops, trips[at].tail.stops)
  }

  claim every stop: Stop {
    count_in_drafts(stops, trips, stop) == count_in_drafts(stops, old trips, stop)
  }

  choices = stops.map(stop => count_able(times, kinds, stop))
  var ranked = trips.map(trip => (trip.rank(times, choices), trip))
  prove every pair in ranked {
    pair.1.is_valid(times, stops) and is_rank_of(times, kinds, pair.0, pair.1.tail.stops)
  } by {
    rank_is_of_stops(times, stops, kinds, choices, pair.1, pair.0)
  }

  ranked.sort_by(((rank, _)) => rank)
  trips = ranked.map(((_, trip)) => trip)
  prove every at in 1..trips.size {
    may_go_before(times, kinds, trips[at - 1].tail.stops, trips[at].tail.stops)
  } by {
    ranks_decide(
      times,
      kinds,
      ranked[at - 1].0,
      ranked[at].0,
      trips[at - 1].tail.stops,
      trips[at].tail.stops,
    )
  }
}

fn count_able(times: TravelTimes, kinds: [Vehicle], stop: Stop) -> Int {
  proved require times.knows(stop.place)
  claim result == choices_for(times, kinds, stop)

  alone = Tail.of(times, [stop])
  var count = 0
  for vehicle in kinds {
    if can_make(times, vehicle, alone) { count += 1 }
  }

  count
}

// `choices` says how many kinds of vehicle can serve each stop.
fn DraftTrip.rank(self, times: TravelTimes, choices: [Int]) -> Rank {
  proved require @tail.is_exact(times) and @tail.is_within(times, 2 * max_amount)
  proved require @members.size > 0 and every member in @members { member < choices.size }
  claim @has_rank(times, choices, result)

  var fewest = choices[@members[0]]
  for member in @members { fewest = min(fewest, choices[member]) }

  proof summary.travel_splits(times, [], @tail.stops)
  (fewest, -@members.size, times.between(depot, @tail.place) + @tail.travel)
}

// Gives each trip in turn a vehicle, and returns the members of those that get none.
fn assign(
  times: TravelTimes,
  stops: [Stop],
  trips: [DraftTrip],
  edit schedules: List<Schedule>,
) -> List<Size> {
  proved require every trip in trips { trip.is_valid(times, stops) }
  claim are_members(stops, result)
  proved require are_valid(times, schedules)
  claim can_replace_all(times, schedules, old schedules)
  claim every stop: Stop {
    count_in(schedules, stop) + count_among(stops, result, stop)
      == count_in(old schedules, stop) + count_in_drafts(stops, trips, stop)
  }

  var left = List<Size>()
  for trip in trips {
    trip_stops = stops_of(stops, trip.members)
    prove trip_stops == trip.tail.stops
    match smallest_free_slot(times, schedules, trip_stops) {
      some((vehicle, slot)) => {
        proof schedule.slot_can_take(times, schedules[vehicle], slot, trip_stops)
        schedules[vehicle].set_slot(times, slot, trip_stops)
      }
      none => left.extend(trip.members)
    }
  }

  left
}

// Of those that can take the trip, picks the least capacity, and then the least time. Returns its
// vehicle and its number.
fn smallest_free_slot(times: TravelTimes, schedules: [Schedule], stops: [Stop]) -> (Size, Size)? {
  proved require are_valid(times, schedules) and is_short(times, stops, 2 * max_amount)
  claim if result is some((vehicle, slot)) { can_take_in(times, schedules, vehicle, slot, stops) }

  claim every schedule in schedules {
    every route in schedule.slots {
      if can_take(times, route, stops) {
        result is some((vehicle, slot))
          and is_no_larger(schedules[vehicle].slots[slot].vehicle, route.vehicle)
      }
    }
  }

  whole = Tail.of(times, stops)
  var able = List<(Size, Size)>()
  for vehicle, schedule in schedules {
    invariant every each in able { can_take_in(times, schedules, each.0, each.1, stops) }

    for slot, route in schedule.slots {
      invariant every done in 0..vehicle {
        lists_able(times, schedules, able, done, schedules[done].slots.size, stops)
      }

      invariant lists_able(times, schedules, able, vehicle, slot, stops)

      if not is_free(route) { continue }
      if joined_travel(times, route.vehicle, Head.empty(route.ready), whole) is not none {
        able.push((vehicle, slot))
      }
    }
  }

  able.min_by(((vehicle, slot)) => size_of(schedules[vehicle].slots[slot].vehicle))
}

fn size_of(vehicle: Vehicle) -> (Int, Int) {
  (vehicle.capacity, vehicle.shift.closes - vehicle.shift.opens)
}

fn can_any_make(times: TravelTimes, kinds: [Vehicle], whole: Tail) -> Bool {
  proved require whole.is_exact(times) and whole.is_within(times, 5 * max_amount)
  claim if result { whole.is_within(times, max_amount) }

  kinds.any(vehicle => can_make(times, vehicle, whole))
}

fn can_make(times: TravelTimes, vehicle: Vehicle, whole: Tail) -> Bool {
  proved require whole.is_exact(times) and whole.is_within(times, 5 * max_amount)
  claim result == can_serve(times, vehicle, vehicle.shift.opens, whole.stops)
  claim if result { whole.is_within(times, max_amount) }

  joined_travel(times, vehicle, Head.empty(vehicle.shift.opens), whole) is not none
}

fn stops_of(stops: [Stop], members: [Size]) -> List<Stop> {
  proved require are_members(stops, members)
  claim every stop: Stop { result.count_of(stop) == count_among(stops, members, stop) }

  members.map(member => stops[member])
}

spec fn are_members(stops: [Stop], members: [Size]) -> Bool {
  every member in members { member < stops.size }
}

spec fn are_among(stops: [Stop], savings: [Saving]) -> Bool {
  every saving in savings { saving.from < stops.size and saving.to < stops.size }
}

// It has some stops, and its tail sums up just those.
spec fn DraftTrip.is_valid(self, times: TravelTimes, stops: [Stop]) -> Bool {
  @members.size > 0
    and @tail.is_exact(times)
    and @tail.is_within(times, 2 * max_amount)
    and times.knows_all(@tail.stops)
    and @tail.stops.size == @members.size
    and every at, member in @members { member < stops.size and @tail.stops[at] == stops[member] }
}

spec fn are_starts(starting: [Size?], trips: [DraftTrip]) -> Bool {
  every member, entry in starting {
    if entry is some(trip) { trip < trips.size and trips[trip].members.first() == member }
  }
}

spec fn are_ends(ending: [Size?], trips: [DraftTrip]) -> Bool {
  every member, entry in ending {
    if entry is some(trip) { trip < trips.size and trips[trip].members.last() == member }
  }
}

spec fn count_among(stops: [Stop], members: [Size], stop: Stop) -> Int {
  members.count(member => stops.get(member) == stop)
}

spec fn count_in_drafts(stops: [Stop], trips: [DraftTrip], stop: Stop) -> Int {
  trips.sum(trip => count_among(stops, trip.members, stop))
}

// Both stops exist, and the amount is what one trip to the two saves over a trip to each.
spec fn Saving.is_right(self, times: TravelTimes, stops: [Stop], waits: ForcedWaits) -> Bool {
  @from < stops.size
    and @to < stops.size
    and @from != @to
    and is_worth_trying(times, stops[@from], stops[@to], waits)
    and @amount == travel_saved(times, stops[@from], stops[@to])
}

spec fn travel_saved(times: TravelTimes, first: Stop, second: Stop) -> Int {
  round_trip_travel(times, [first])
    + round_trip_travel(times, [second])
    - round_trip_travel(times, [first, second])
}

spec fn is_worth_trying(times: TravelTimes, first: Stop, second: Stop, waits: ForcedWaits) -> Bool {
  interval = first.service + times.time(first.place, second.place)
  travel_saved(times, first, second) > 0
    and first.window.opens + interval <= second.window.closes
    and (waits is :allowed or first.window.closes + interval >= second.window.opens)
}

// It has each join that's worth trying from this stop to one of the first `count`.
spec fn lists_savings(
  times: TravelTimes,
  stops: [Stop],
  waits: ForcedWaits,
  savings: [Saving],
  from: Int,
  count: Int,
) -> Bool {
  require 0 <= from < stops.size, count <= stops.size

  every to in 0..count {
    if from != to and is_worth_trying(times, stops[from], stops[to], waits) {
      any saving in savings { saving.from == from and saving.to == to }
    }
  }
}

spec fn choices_for(times: TravelTimes, kinds: [Vehicle], stop: Stop) -> Int {
  kinds.count(vehicle => can_serve(times, vehicle, vehicle.shift.opens, [stop]))
}

// One of a's stops has fewer kinds of vehicle to choose from than any of b's.
spec fn is_needier(times: TravelTimes, kinds: [Vehicle], a: [Stop], b: [Stop]) -> Bool {
  any stop in a {
    every other in b {
      choices_for(times, kinds, stop) < choices_for(times, kinds, other)
    }
  }
}

spec fn may_go_before(times: TravelTimes, kinds: [Vehicle], a: [Stop], b: [Stop]) -> Bool {
  if is_needier(times, kinds, a, b) { return true }
  if is_needier(times, kinds, b, a) { return false }
  if a.size != b.size { return a.size > b.size }
  round_trip_travel(times, a) <= round_trip_travel(times, b)
}

spec fn can_take(times: TravelTimes, route: Route, stops: [Stop]) -> Bool {
  is_free(route) and can_serve(times, route.vehicle, route.ready, stops)
}

spec fn can_take_in(
  times: TravelTimes,
  schedules: [Schedule],
  vehicle: Int,
  slot: Int,
  stops: [Stop],
) -> Bool {
  0 <= vehicle < schedules.size
    and 0 <= slot < schedules[vehicle].slots.size
    and can_take(times, schedules[vehicle].slots[slot], stops)
}

// It has each of the vehicle's first `count` slots that can take the stops.
spec fn lists_able(
  times: TravelTimes,
  schedules: [Schedule],
  able: [(Size, Size)],
  vehicle: Int,
  count: Int,
  stops: [Stop],
) -> Bool {
  every slot in 0..count {
    if can_take_in(times, schedules, vehicle, slot, stops) {
      any each in able { each.0 == vehicle and each.1 == slot }
    }
  }
}

spec fn is_no_larger(a: Vehicle, b: Vehicle) -> Bool {
  if a.capacity != b.capacity { return a.capacity < b.capacity }
  a.shift.closes - a.shift.opens <= b.shift.closes - b.shift.opens
}
