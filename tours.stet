// Divides stops among round trips from one depot, within capacities and time windows.

pub module

// A late request that panicked or never ended would lose the day's plan.
must not panic
must terminate

part src/proofs/tours/every_plan, src/proofs/tours/plan
part src/proofs/tours/revise, src/proofs/tours/add_place

import ./src/insertion
import ./src/late_request
import ./src/planning
import ./src/problem
import ./src/progress { cannot_insert, have_same_past, visit_count }
import ./src/revision
import ./src/room
import ./src/rules { count_in_trips, stops_in, trips_apart_from }
import ./src/schedule { Schedule, are_for, count_in }
import ./src/search { Division }
import ./src/tour { totals_are_of_trips, trips_have_known_places, visits_of_trips_are_listed }
import ./src/trip

pub const depot: Place = problem.depot
pub const max_amount = problem.max_amount

pub type Time = problem.Time
pub type Load = problem.Load
pub type Place = problem.Place
pub type Window = problem.Window
pub type Stop = problem.Stop
pub type Vehicle = problem.Vehicle
pub type TravelTimes = problem.TravelTimes
pub type InputError = problem.InputError
pub type CancelError = revision.CancelError
pub type WindowError = revision.WindowError
pub type Tour = tour.Tour
pub type Trip = trip.Trip
pub type Visit = trip.Visit

// tours[n] is the whole day of fleet[n], and has no visits if that vehicle isn't needed.
pub type Plan {
  pub readonly times: TravelTimes,
  pub readonly stops: List<Stop>,
  pub readonly fleet: List<Vehicle>,
  pub readonly tours: List<Tour>,
  pub readonly unserved: List<Stop>,
  pub readonly now: Time = 0,  // When the last late request, cancellation or window change came.
}
  claim @tours.size == @fleet.size and problem.are_well_formed(@times, @stops)
  // Each stop is in one tour, once, or else in the unserved list, and nothing else is in either.
  claim every stop: Stop {
    visit_count(@tours, stop) + @unserved.count_of(stop) == @stops.count_of(stop)
  }
  // No trip breaks its capacity, a window or its shift, or leaves before its vehicle has reloaded.
  claim every vehicle, tour in @tours { tour.keeps_limits(@fleet[vehicle]) }
  // A driver can keep the times.
  claim every tour in @tours { tour.adds_up(@times) }
  // No vehicle leaves the depot only to wait at its first stop.
  claim every vehicle, tour in @tours {
    progress.leaves_just_in_time(@times, @fleet[vehicle], tour, @now)
  }
  // No unserved stop can be inserted anywhere that's still ahead.
  claim every stop in @unserved {
    every vehicle, tour in @tours { cannot_insert(@times, @fleet[vehicle], tour, @now, stop) }
  }
  claim problem.are_in_id_order(@unserved)

// The same input always gives the same plan.
pub fn plan(take times: TravelTimes, stops: [Stop], fleet: [Vehicle]) -> Plan fails InputError {
  claim succeeds == problem.are_well_formed(old times, stops)
  claim if succeeds {
    result.times == old times and result.stops == stops and result.fleet == fleet
  }

  // Nothing has begun, so the claim about unserved stops covers the whole of each tour.
  claim if succeeds { result.now == 0 }

  // No stop is unserved that moving one other stop to another vehicle would make room for.
  claim if succeeds {
    every stop in result.unserved { result.cannot_make_room_for(stop) }
  }

  // proved.stet uses this to compare the plans for two fleets.
  claim if succeeds {
    (result.unserved.size, result.total_travel()) == planning.divide(old times, stops, fleet).cost()
  }

  problem.check_stops(times, stops)
  Division { schedules, unserved } = planning.divide(times, stops, fleet)
  tours = schedules.map(each => progress.planned(times, each))
  proof timing_keeps_the_division(times, fleet, schedules, unserved, tours)
  day = Plan { times, stops, fleet, tours, unserved }
  proof timing_makes_no_room(day, schedules)
  day
}

// What became of a late request, or of a stop whose window changed. `served_by` holds its vehicle's
// position in the fleet.
pub type Outcome = served_by(Size) | unserved

// Adds a late request where it costs the least travel, or else to the unserved list. The vehicles
// are taken to have followed the plan until `now`. Stops that are still ahead keep their trips
// and their order, but their times may move within their windows.
pub fn Plan.insert(edit self, request: Stop, now: Time) -> Outcome fails InputError {
  spec before = old self

  claim succeeds
    == (now >= before.now and problem.are_well_formed(@times, before.stops + [request]))
  claim if succeeds {
    @stops == before.stops + [request] and @now == now
  } else {
    identical(self, before)
  }

  claim @times == before.times and @fleet == before.fleet

  // What's already done isn't changed, and nothing new is planned in the past.
  claim every vehicle, tour in @tours { have_same_past(tour, before.tours[vehicle], now) }

  // No stop loses its place in a tour.
  claim every vehicle, tour in @tours {
    every stop in before.tours[vehicle].visited() { tour.visited().has(stop) }
  }

  // Without the request and the stops that were unserved, each tour has just the trips that it had,
  // with their stops in the same order.
  claim if succeeds {
    every vehicle, tour in @tours {
      trips_apart_from(tour.trip_stops(), before.unserved + [request])
        == before.tours[vehicle].trip_stops()
    }
  }

  claim if succeeds { @is_outcome(result, request.id) }

  // The request goes where it adds the least travel, before any unserved stop follows it in. It's
  // only unserved if it fits nowhere, and then no tour gets a stop.
  claim if succeeds {
    match result {
      :served_by(vehicle) => vehicle < @tours.size
        and late_request.is_cheapest_insertion(
          @times,
          @fleet,
          before.tours,
          now,
          request,
          vehicle,
          trips_apart_from(@tours[vehicle].trip_stops(), before.unserved),
        )
      :unserved => late_request.fits_no_tour(@times, @fleet, before.tours, now, request)
        and every vehicle, tour in @tours {
          tour.trip_stops() == before.tours[vehicle].trip_stops()
        }
    }
  }

  if now < @now { fail :earlier_than_last_request(@now) }
  stops = @stops + [request]
  problem.check_stops(@times, stops)

  proof listed_stops_are_known(self)
  proof waiting_opens_no_gap(self, now)
  vehicle = late_request.insert(@times, @fleet, now, request, edit @tours, edit @unserved)
  proof if vehicle is none {
    same_trips_have_no_new_id(@times, @tours, before.tours, request.id)
  }

  @stops = stops
  @now = now
  if vehicle is some(taker) { :served_by(taker) } else { :unserved }
}

// Where a cancelled stop was. `taken_from` holds its vehicle's position in the fleet.
pub type Cancellation = taken_from(Size) | was_unserved

// Forgets a stop, unless its vehicle has set off for it by `now`. That vehicle's other stops keep
// their trips and their order, and the rest of its day is timed afresh. Unserved stops that then
// fit join its tour.
pub fn Plan.cancel(edit self, id: Int, now: Time) -> Cancellation fails CancelError {
  spec before = old self
  spec cancelled = before.stops.filter(stop => stop.id == id)

  // The first error that applies is given. With neither of these, the stop's position decides.
  claim (fails :earlier_than_last_request(_)) == (now < before.now)
  claim (fails :unknown_id(_))
    == (now >= before.now and every stop in before.stops { stop.id != id })
  claim every stop in before.unserved {
    if stop.id == id and now >= before.now { succeeds and result == :was_unserved }
  }

  claim every vehicle, tour in before.tours {
    every number, trip in tour.trips {
      every leg, visit in trip.visits {
        if visit.stop.id == id and now >= before.now {
          if progress.has_begun(tour.trips, number, leg, now) {
            fails :already_set_off(_)
          } else if progress.can_skip(before.times, before.fleet[vehicle], tour, now, number, leg) {
            succeeds and result == :taken_from(vehicle)
          } else {
            fails :needed_as_shortcut(_)
          }
        }
      }
    }
  }

  claim if succeeds {
    @stops == before.stops.filter(stop => stop.id != id) and @now == now
  } else {
    identical(self, before)
  }

  claim @times == before.times and @fleet == before.fleet

  // What's already done isn't changed, and nothing new is planned in the past.
  claim every vehicle, tour in @tours { have_same_past(tour, before.tours[vehicle], now) }

  // Only the tour that the answer names has changed. Without the stops that were unserved, it has
  // the trips that it had, in their order, less the cancelled stop.
  claim if succeeds {
    every vehicle, tour in @tours {
      if result == :taken_from(vehicle) {
        trips_apart_from(tour.trip_stops(), before.unserved)
          == trips_apart_from(before.tours[vehicle].trip_stops(), cancelled)
      } else {
        tour == before.tours[vehicle]
      }
    }
  }

  match @revise(id, :cancel, now) {
    :on_tour(vehicle) => :taken_from(vehicle)
    :on_no_tour => :was_unserved
    :too_early => fail :earlier_than_last_request(@now)
    :unknown_id => fail :unknown_id(id)
    :already_set_off => fail :already_set_off(id)
    :does_not_fit => fail :needed_as_shortcut(id)
  }
}

// Gives a stop a new window, unless its vehicle has set off for it by `now`. A served stop keeps
// its vehicle, its trip and its place in the order, and the rest of that day is timed afresh. An
// unserved one is placed like a late request. Other unserved stops then join if they fit.
pub fn Plan.change_window(edit self, id: Int, window: Window, now: Time) -> Outcome
    fails WindowError {
  spec before = old self

  // The first error that applies is given. With neither of these, the stop's position decides.
  claim (fails :earlier_than_last_request(_)) == (now < before.now)
  claim (fails :unknown_id(_))
    == (now >= before.now and every stop in before.stops { stop.id != id })
  claim every stop in before.unserved {
    if stop.id == id and now >= before.now {
      succeeds and @has_placed_again(before, stop, Stop { ..stop, window }, result)
    }
  }

  claim every vehicle, tour in before.tours {
    every number, trip in tour.trips {
      every leg, visit in trip.visits {
        if visit.stop.id == id and now >= before.now {
          changed = Stop { ..visit.stop, window }
          stops = rules.revised(trip.visited(), leg, changed)
          if progress.has_begun(tour.trips, number, leg, now) {
            fails :already_set_off(_)
          } else if progress.can_make_instead(
            before.times,
            before.fleet[vehicle],
            tour,
            now,
            number,
            stops,
          ) {
            succeeds
              and result == :served_by(vehicle)
              and @has_swapped(before, vehicle, visit.stop, changed)
          } else {
            fails :does_not_fit(_)
          }
        }
      }
    }
  }

  claim if succeeds {
    @stops == before.stops.map(stop => if stop.id == id { Stop { ..stop, window } } else { stop })
      and @now == now
      and @is_outcome(result, id)
  } else {
    identical(self, before)
  }

  claim @times == before.times and @fleet == before.fleet

  // What's already done isn't changed, and nothing new is planned in the past.
  claim every vehicle, tour in @tours { have_same_past(tour, before.tours[vehicle], now) }

  // No stop loses its place in a tour.
  claim if succeeds {
    every vehicle, tour in @tours {
      every stop in before.tours[vehicle].visited() {
        tour.visited().has(if stop.id == id { Stop { ..stop, window } } else { stop })
      }
    }
  }

  match @revise(id, :new_window(window), now) {
    :on_tour(vehicle) => :served_by(vehicle)
    :on_no_tour => :unserved
    :too_early => fail :earlier_than_last_request(@now)
    :unknown_id => fail :unknown_id(id)
    :already_set_off => fail :already_set_off(id)
    :does_not_fit => fail :does_not_fit(id)
  }
}

type Change = cancel | new_window(Window)

// The stop that takes this one's place, if any does.
fn Change.replacement_for(self, stop: Stop) -> Stop? {
  match self {
    :cancel => none
    :new_window(window) => Stop { ..stop, window }
  }
}

// The first two say where a cancelled stop was, or where a changed one is now. The rest are
// refusals, which each call words as its own error.
type Answer = on_tour(Size) | on_no_tour | too_early | unknown_id | already_set_off | does_not_fit

// Does the work of `cancel` and `change_window`.
fn Plan.revise(edit self, id: Int, change: Change, now: Time) -> Answer {
  proof listed_stops_are_known(self)
  if now < @now { return :too_early }
  at = @stops.find_where(stop => stop.id == id) else return :unknown_id
  stop = @stops[at]
  replacement = change.replacement_for(stop)
  proof {
    id_names_one_stop(@times, @stops, at, change)
    stop_is_in_one_list(self, stop)
    no_other_stop_has_its_id(self, stop)
    waiting_opens_no_gap(self, now)
  }

  var vehicle = @tours.find_where(tour => tour.stops().has(stop))
  if vehicle is some(owner) {
    match revision.revise(
      @times,
      @fleet[owner],
      now,
      stop,
      replacement,
      edit @tours[owner],
      edit @unserved,
    ) {
      :done => {}
      :already_set_off => return :already_set_off
      :does_not_fit => return :does_not_fit
    }

    proof revision_loses_no_stop(old self, now, owner, stop, change, @tours[owner], @unserved)
  } else {
    proof unserved_stop_takes_its_id(self, stop)
    @unserved.retain(each => each != stop)
    if replacement is some(changed) {
      vehicle = late_request.insert(@times, @fleet, now, changed, edit @tours, edit @unserved)
      proof if vehicle is none { same_trips_have_no_new_id(@times, @tours, old @tours, id) }
    }
  }

  if replacement is some(changed) { @stops[at] = changed } else { @stops.remove(at) }
  @now = now
  if vehicle is some(number) { :on_tour(number) } else { :on_no_tour }
}

// Adds a place for a late request to name. Each list has a time for every place so far: from there
// to the new place, and the other way.
pub fn Plan.add_place(edit self, inbound: [Time], outbound: [Time]) -> Place fails InputError {
  spec before = old self
  spec count = before.times.place_count()

  claim @tours == before.tours and @unserved == before.unserved and @times.extends(before.times)
  claim @stops == before.stops and @fleet == before.fleet and @now == before.now
  claim succeeds == (inbound.size == count and outbound.size == count)
  claim if succeeds { result == count and @times.place_count() == count + 1 }
  claim if succeeds { @times.has_times(result, inbound, outbound) } else { identical(self, before) }

  place = @times.add_place(inbound, outbound)
  proof rules_survive_new_places(old self, @times)
  place
}

// The time that all the vehicles spend driving, from the depot to each trip's stops in order and
// back.
pub fn Plan.total_travel(self) -> i128 {
  claim result == @tours.sum(tour => tour.travel)
  claim result == @tours.sum(tour => rules.travel_of_trips(@times, tour.trip_stops()))

  proof tours_have_their_travel(self)
  @tours.sum(tour => i128(tour.travel))
}

// Each served stop either fits in no other tour, or leaves no gap for `stop` in its own trip.
spec fn Plan.cannot_make_room_for(self, stop: Stop) -> Bool {
  every vehicle, tour in @tours {
    every trip, stops in tour.trip_stops() {
      every at, moved in stops {
        @cannot_add(vehicle, 2 * trip + 1, rules.removed(stops, at), stop)
          or every taker in 0..@tours.size { taker == vehicle or @cannot_take(taker, moved) }
      }
    }
  }
}

spec fn Plan.cannot_take(self, vehicle: Int, stop: Stop) -> Bool {
  require 0 <= vehicle < @tours.size

  trips = @tours[vehicle].trip_stops()
  every slot in 0..2 * trips.size + 1 { @cannot_add(vehicle, slot, stops_in(trips, slot), stop) }
}

// With `stops` in the slot, and `stop` anywhere among them, the vehicle can't get through its day.
spec fn Plan.cannot_add(self, vehicle: Int, slot: Int, stops: [Stop], stop: Stop) -> Bool {
  require 0 <= vehicle < @tours.size, 0 <= slot <= 2 * @tours[vehicle].trips.size

  every at in 0..stops.size + 1 {
    trips = rules.with_slot(@tours[vehicle].trip_stops(), slot, rules.inserted(stops, at, stop))
    not rules.can_make_trips(@times, @fleet[vehicle], @fleet[vehicle].shift.opens, trips)
  }
}

// Only this vehicle's tour has changed. Without the stops that were unserved, it has the trips that
// it had, in their order, with `changed` in the place of `stop`.
spec fn Plan.has_swapped(self, before: Plan, vehicle: Int, stop: Stop, changed: Stop) -> Bool {
  @tours.size == before.tours.size and every at, tour in @tours {
    if at == vehicle {
      trips_apart_from(tour.trip_stops(), before.unserved)
        == rules.revised_trips(before.tours[at].trip_stops(), stop, changed)
    } else {
      tour == before.tours[at]
    }
  }
}

// The unserved `stop` has given way to `changed`, which was placed as `insert` claims of a request.
spec fn Plan.has_placed_again(
  self,
  before: Plan,
  stop: Stop,
  changed: Stop,
  outcome: Outcome,
) -> Bool {
  others = before.unserved.filter(each => each != stop)
  @tours.size == before.tours.size
    and (every at, tour in @tours {
      trips_apart_from(tour.trip_stops(), others + [changed]) == before.tours[at].trip_stops()
    })
    and match outcome {
      :served_by(vehicle) => vehicle < @tours.size
        and late_request.is_cheapest_insertion(
          @times,
          @fleet,
          before.tours,
          @now,
          changed,
          vehicle,
          trips_apart_from(@tours[vehicle].trip_stops(), others),
        )
      :unserved => late_request.fits_no_tour(@times, @fleet, before.tours, @now, changed)
    }
}

spec fn Plan.is_outcome(self, outcome: Outcome, id: Int) -> Bool {
  match outcome {
    :served_by(vehicle) => vehicle < @tours.size
      and any visit in @tours[vehicle].visits { visit.stop.id == id }
    :unserved => every tour in @tours {
      every visit in tour.visits { visit.stop.id != id }
    }
  }
}
