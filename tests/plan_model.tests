// A slow model of a Plan and its calls. Each `expect_` function checks the package against it.
// src/model.tests has the model of one vehicle's day that this builds on.
import tours { CancelError, Plan, Stop, Time, Tour, Trip, Vehicle, Visit, Window, WindowError }
import /src/model { Position, Sample, Trips, positions }
import /src/roads { ids }
import ./helpers { trips_of, visited_ids }

pub fn expect_rules(sample: Sample, day: Plan) {
  listed = day.tours.flat_map(tour => tour.stops()) + day.unserved
  expect listed.sorted_by(stop => stop.id) == sample.stops.sorted_by(stop => stop.id)
  for vehicle, tour in day.tours {
    expect_whole_day(sample, sample.fleet[vehicle], tour, day.now)
  }

  for stop in day.unserved { expect insertions(sample, day, day.now, stop).is_empty() }

  expect ids(day.unserved).is_sorted()
}

fn expect_whole_day(sample: Sample, vehicle: Vehicle, tour: Tour, now: Int) {
  var ready: Int = vehicle.shift.opens
  for at, trip in tour.trips {
    expect_drivable(sample, vehicle, trip)
    if at > 0 {
      ready += vehicle.reload else panic("it can't make a second trip")
    }

    expect trip.departure >= ready

    // It waits at the depot only for its first stop's window, or for a request.
    first = trip.visits[0]
    expect first.arrival == first.start
    expect trip.departure <= max(ready, now) or first.start == first.stop.window.opens
    ready = trip.back_at
  }

  expect vehicle.shift.opens <= tour.departure and tour.back_at <= vehicle.shift.closes
  expect tour.departure == (tour.trips.first()?.departure else tour.back_at)
  expect tour.back_at == (tour.trips.last()?.back_at else tour.departure)
  expect tour.visits == tour.trips.flat_map(trip => trip.visits)
  expect tour.travel == tour.trips.sum(trip => trip.travel)
  expect tour.load == (tour.trips.map(trip => trip.load).max() else 0)
}

fn expect_drivable(sample: Sample, vehicle: Vehicle, trip: Trip) {
  var place = 0, clock = trip.departure
  for visit in trip.visits {
    expect visit.arrival == clock + sample.rows[place][visit.stop.place]
    expect visit.arrival <= visit.start and visit.end == visit.start + visit.stop.service
    expect visit.stop.window.opens <= visit.start <= visit.stop.window.closes
    (place, clock) = (visit.stop.place, visit.end)
  }

  expect trip.back_at == clock + sample.rows[place][0]
  expect vehicle.shift.opens <= trip.departure and trip.back_at <= vehicle.shift.closes
  expect trip.load == trip.visits.sum(visit => visit.stop.load) and trip.load <= vehicle.capacity
  expect sample.drive(vehicle, trip.departure, trip.stops()) == trip.travel
}

pub fn expect_inserts(edit sample: Sample, edit day: Plan, request: Stop, now: Time) {
  before = day
  ways = insertions(sample, before, now, request)
  outcome = day.insert(request, now)
  sample.stops.push(request)
  expect_rules(sample, day)
  match outcome {
    :served_by(vehicle) => {
      // The request is placed first, so it's priced without the unserved stops that followed it in.
      trips = only(trips_of(day.tours[vehicle]), stop => not before.unserved.has(stop))
      best = ways.min_by(way => (way.extra_travel, sample.fleet[way.vehicle].capacity))
        else panic("it fitted nowhere")
      extra_travel = best.extra_travel
      expect best == Insertion { vehicle, trips, extra_travel }
      if day.unserved == before.unserved {
        expect day.total_travel() == before.total_travel() + extra_travel
      }
    }
    :unserved => {
      expect ways.is_empty()
      expect day.unserved == (before.unserved + [request]).sorted_by(stop => stop.id)
      expect visited_ids(day) == visited_ids(before)
    }
  }

  for vehicle, earlier in before.tours {
    expect past_of(day.tours[vehicle], now) == past_of(earlier, now)
    expect only(trips_of(day.tours[vehicle]), stop => earlier.stops().has(stop))
      == trips_of(earlier)
  }
}

// `trips` is the vehicle's day with the new stop in it.
data Insertion { vehicle: Size, trips: Trips, extra_travel: Int }

// Each way to insert a stop. Of two that tie in travel and capacity, the earlier wins.
fn insertions(sample: Sample, day: Plan, now: Int, stop: Stop) -> List<Insertion> {
  var found = List<Insertion>()
  for vehicle, tour in day.tours {
    departures = departures_before(tour, now)
    for Position { trip, at, trips, .. } in positions(trips_of(tour), stop) {
      has_left = trip < departures.size
      if has_left and (at == 0 or tour.trips[trip].visits[at - 1].end < now) { continue }
      travel = sample.day_travel(vehicle, trips, now, departures) else continue
      found.push(Insertion { vehicle, trips, extra_travel: travel - tour.travel })
    }
  }

  found
}

// Returns the error, if the cancellation fails.
pub fn expect_cancels(edit sample: Sample, edit day: Plan, id: Int, now: Time) -> CancelError? {
  before = day
  expected_error: CancelError? = match refusal(sample, before, id, none, now) {
    none => none
    some(:too_early) => :earlier_than_last_request(before.now)
    some(:unknown_id) => :unknown_id(id)
    some(:already_set_off) => :already_set_off(id)
    some(:breaks_a_limit) => :needed_as_shortcut(id)
  }

  answer = day.cancel(id, now) catch error {
    expect expected_error == error and day == before
    return error
  }

  expect expected_error is none
  sample.stops.retain(stop => stop.id != id)
  expect_rules(sample, day)
  expect day.now == now and day.stops == sample.stops
  expect (answer is :was_unserved) == ids(before.unserved).has(id)
  expect answer
    == if owner_of(before, id) is some(vehicle) { :taken_from(vehicle) } else { :was_unserved }
  expect_revised(before, day, id, none, now)
  none
}

// Returns the error, if the change fails.
pub fn expect_changes(
  edit sample: Sample,
  edit day: Plan,
  id: Int,
  window: Window,
  now: Time,
) -> WindowError? {
  before = day
  expected_error: WindowError? = match refusal(sample, before, id, window, now) {
    none => none
    some(:too_early) => :earlier_than_last_request(before.now)
    some(:unknown_id) => :unknown_id(id)
    some(:already_set_off) => :already_set_off(id)
    some(:breaks_a_limit) => :does_not_fit(id)
  }

  outcome = day.change_window(id, window, now) catch error {
    expect expected_error == error and day == before
    return error
  }

  expect expected_error is none
  sample.stops = with_window(sample.stops, id, window)
  expect_rules(sample, day)
  expect day.now == now and day.stops == sample.stops
  expect outcome == if owner_of(day, id) is some(vehicle) { :served_by(vehicle) } else { :unserved }

  // An unserved stop has no room to lose, so it's as if it were cancelled and asked for again.
  if before.unserved.first_where(stop => stop.id == id) is some(stop) {
    var twin = copy before
    _ = twin.cancel(id, now)
    _ = twin.insert(Stop { ..stop, window }, now)
    expect day.tours == twin.tours and day.unserved == twin.unserved
  } else {
    expect_revised(before, day, id, window, now)
  }

  none
}

// Only the tour that had the stop has changed, by the revision and by gaining unserved stops.
fn expect_revised(before: Plan, day: Plan, id: Int, new_window: Window?, now: Time) {
  for vehicle, earlier in before.tours {
    tour = day.tours[vehicle]
    expect ids(earlier.stops()).has(id) or tour == earlier
    expect past_of(tour, now) == past_of(earlier, now)
    expect only(trips_of(tour), stop => not before.unserved.has(stop))
      == revised_trips(earlier, id, new_window)
  }
}

type Refusal = too_early | unknown_id | already_set_off | breaks_a_limit

// Why the stop can't have the new window, or can't be cancelled if there's none.
fn refusal(sample: Sample, day: Plan, id: Int, new_window: Window?, now: Time) -> Refusal? {
  if now < day.now { return :too_early }
  if not ids(sample.stops).has(id) { return :unknown_id }
  for vehicle, tour in day.tours {
    if past_of(tour, now).any(((_, visit)) => visit?.stop.id == id) { return :already_set_off }
    trips = revised_trips(tour, id, new_window)
    if sample.day_travel(vehicle, trips, now, departures_before(tour, now)) is none {
      return :breaks_a_limit
    }
  }

  none
}

// The tour's trips once the stop has the new window, or has been cancelled if there's none.
fn revised_trips(tour: Tour, id: Int, new_window: Window?) -> Trips {
  window = new_window else return only(trips_of(tour), stop => stop.id != id)
  trips_of(tour).map(stops => with_window(stops, id, window))
}

fn with_window(stops: [Stop], id: Int, window: Window) -> List<Stop> {
  stops.map(stop => if stop.id == id { Stop { ..stop, window } } else { stop })
}

// When each leg that began before `now` did so, and where it led.
fn past_of(tour: Tour, now: Int) -> List<(Int, Visit?)> {
  var past = List<(Int, Visit?)>()
  for trip in tour.trips {
    for leg, start in [trip.departure] + trip.visits.map(visit => visit.end) {
      if start < now { past.push((start, trip.visits.get(leg))) }
    }
  }

  past
}

fn departures_before(tour: Tour, now: Int) -> List<Time> {
  tour.trips.map(trip => trip.departure).filter(departure => departure < now)
}

fn owner_of(day: Plan, id: Int) -> Size? { day.tours.find_where(tour => ids(tour.stops()).has(id)) }

fn only(trips: Trips, is_kept: fn(Stop) -> Bool) -> Trips {
  trips.map(stops => stops.filter(is_kept)).filter(stops => not stops.is_empty())
}
