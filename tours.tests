import /src/model { Sample }
import /src/roads { behind, call, ids, road, stop_at }
import /tests/helpers { reloading_van, timetable, trips_of, van_and_bike, vans, visited_ids }
import /tests/plan_model { expect_rules }

test "with no stops every vehicle is idle, and with no vehicles every stop is unserved" {
  quiet = plan(road(), [], [Vehicle { capacity: 1 }])
  expect quiet.tours[0].is_idle() and quiet.total_travel() == 0
  expect ids(plan(road(), [stop_at(2), stop_at(1)], []).unserved) == [1, 2]
}

test "a limit may be met exactly, but not missed by one" {
  stop = Stop { id: 7, place: 3, load: 5, service: 2, window: Window { opens: 13, closes: 13 } }
  exact = Vehicle { capacity: 5, shift: Window { opens: 10, closes: 18 } }
  expect visited_ids(plan(road(), [stop], [exact])) == [[7]]

  unfit = each(
    Vehicle { ..exact, capacity: 4 },
    Vehicle { ..exact, shift: Window { opens: 11 } },
    Vehicle { ..exact, shift: Window { closes: 17 } },
  )
  expect plan(road(), [stop], [unfit]).unserved == [stop]
}

test "the greatest times and loads can be planned and added up" {
  half = max_amount / 2
  stops = List.filled_by(20, id => Stop { id, place: 1, load: max_amount })
  day = plan(TravelTimes([[0, half], [half, 0]]), stops, List.filled(20, Vehicle {
    capacity: max_amount,
  }))

  expect day.total_travel() == i128(max_amount) * 20
}

test "a stop needs a known place and an id of its own" {
  expect plan(TravelTimes([[0, 1], [1, 0]]), [stop_at(2)], []) fails :unknown_place(Stop {
    id: 2,
    ..,
  })

  expect plan(road(), [stop_at(1), Stop { id: 1, place: 2 }], []) fails :repeated_id(1)
}

// Which stops share a tour, whatever their order and their vehicle.
fn groups(day: Plan) -> List<List<Int>> { visited_ids(day).map(tour => tour.sorted()).sorted() }

// The first three stops' windows are far apart, and the rest have none.
fn spread_over_the_day(places: [Place]) -> List<Stop> {
  List.filled_by(places.size, at => {
    window = if at < 3 {
      Window { opens: 100 * (at + 1), closes: 100 * (at + 1) + 20 }
    } else {
      Window {}
    }

    Stop { id: at + 1, place: places[at], load: 1, service: 10, window }
  })
}

test "listing a spare van adds no driving to four stops that one van can serve" {
  day = plan(road(), spread_over_the_day([55, 45, 55, 45]), vans(List.filled(each(1, 2), 10)))
  expect groups(day).last() == [1, 2, 3, 4] and day.total_travel() == 130
}

test "a tour stays whole if one of its stops fits in no other" {
  day = plan(road(), spread_over_the_day([55, 45, 55, 45]), vans([3, 3]))
  expect day.unserved.is_empty() and day.tours.all(tour => not tour.is_idle())
  expect day.total_travel() == 200
}

test "an emptied tour's stops may go to different vans" {
  stops = [
    call(1, 55, 3, service: 0),
    call(2, 50, 7, service: 0),
    call(3, 55, 6, service: 0),
    call(4, 45, 4, service: 0),
  ]
  day = plan(road(), stops, vans([10, 10, 10]))
  expect groups(day) == [[], [1, 2], [3, 4]] and day.total_travel() == 220
}

test "a tour stays whole if emptying it would add travel" {
  day = plan(road(), spread_over_the_day([10, behind(10), 10]), vans([10, 10]))
  expect groups(day) == [[1, 3], [2]] and day.total_travel() == 40
}

test "a stop moves to an idle van, so that the truck has room for an unserved one" {
  stops = [
    call(1, behind(10), 4, service: 0),
    call(2, 20, 1, service: 0),
    call(3, 25, 3, service: 0),
  ]
  day = plan(road(), stops, vans([7, 2]))
  expect visited_ids(day).map(tour => tour.sorted()) == [[1, 3], [2]]
  expect day.total_travel() == 110
}

test "a stop moves to an idle van, so that its own has time for an unserved one" {
  stops = [
    call(1, 30, 1, 50, 50, service: 10),
    call(2, behind(10), 1, 80, 80, service: 10),
    call(3, behind(10), 1, 70, 70, service: 10),
    call(4, 10, 1, 30, 30, service: 10),
  ]
  day = plan(road(), stops, vans([10, 10]))
  expect visited_ids(day).sorted() == [[1], [4, 3, 2]] and day.total_travel() == 100
}

fn ten_small_stops_and_a_heavy_one() -> List<Stop> {
  List.filled_by(10, at => call(at + 1, 10, 1)) + [call(11, 20, 10)]
}

test "an extra bike doesn't cost the van its ten stops" {
  day = plan(road(), ten_small_stops_and_a_heavy_one(), vans(each([10, 1], [1, 10])))
  expect ids(day.unserved) == [11] and day.total_travel() == 20
}

test "nor does it cost two vans of different sizes theirs" {
  stops = List.filled_by(18, at => if at < 15 { call(at + 1, 10, 1) } else { call(at + 1, 20, 5) })
  day = plan(road(), stops, vans(each<List<Load>>([10, 5], [10, 5, 1])))
  expect ids(day.unserved) == [16, 17, 18]
}

test "a bike that planning leaves idle still takes a late request" {
  var day = plan(road(), ten_small_stops_and_a_heavy_one(), van_and_bike.reversed())
  expect day.tours[0].is_idle() and day.tours[1].visits.size == 10 and ids(day.unserved) == [11]
  expect day.insert(call(12, 10, 1), now: 0) == :served_by(0)
  expect ids(day.unserved) == [11] and day.total_travel() == 40
}

test "beside a bike, a van reloads for the heavy stop if its shift has time" {
  shift = Window { closes: each(70, 130) }
  fleet = [Vehicle { ..reloading_van, shift }, Vehicle { capacity: 1, shift }]
  day = plan(road(), ten_small_stops_and_a_heavy_one(), fleet)
  if shift.closes == 70 {
    expect ids(day.unserved) == [11] and day.total_travel() == 20
  } else {
    expect day.tours[0].visits.size == 11 and day.tours[0].trips.size == 2
    expect day.tours[0].back_at == 130 and day.tours[1].is_idle() and day.total_travel() == 60
  }
}

test "with a large number for no road, stops can be unserved that one trip would serve" {
  // The only roads make a one-way ring.
  no_road = 1_000_000_000
  times = TravelTimes([
    [0, 10, no_road, no_road],
    [no_road, 0, 10, no_road],
    [no_road, no_road, 0, 10],
    [10, no_road, no_road, 0],
  ])
  stops = [call(1, 1, 1), call(2, 2, 1), call(3, 3, 1)]
  expect timetable(plan(times, stops, [Vehicle { capacity: 10 }]).tours[0]) == "0 1@10 2@25 3@40 55"

  with_shift = plan(times, stops, [Vehicle { capacity: 10, shift: Window { closes: 480 } }])
  expect ids(with_shift.unserved) == [1, 2, 3]
}

test "no stop moves to make room for a late request" {
  times = TravelTimes([[0, 20, 25], [20, 0, 5], [25, 5, 0]])
  var day = plan(times, [call(1, 1, 1, service: 0), call(2, 2, 3, service: 0)], vans([7, 2]))
  expect day.tours[1].is_idle() and day.total_travel() == 50
  tours_before = day.tours
  place = day.add_place(inbound: [10, 30, 35], outbound: [10, 30, 35])
  expect day.insert(Stop { id: 3, place, load: 4 }, now: 0) == :unserved
  expect day.tours == tours_before
}

test "a late request goes behind the stop that the vehicle is driving to" {
  var day = plan(road(), [stop_at(4), stop_at(9)], [Vehicle { capacity: 9 }])
  expect visited_ids(day) == [[4, 9]]
  expect day.insert(stop_at(6), now: 3) == :served_by(0)
  expect day.insert(stop_at(2), now: 3) == :served_by(0)
  expect visited_ids(day) == [[4, 6, 9, 2]]
}

test "once a vehicle is on its way back, a late request needs an idle one" {
  van = Vehicle { capacity: 9, shift: Window { closes: 20 } }
  var day = plan(road(), [stop_at(4)], [van, van, van])
  expect day.insert(stop_at(2), now: 5) == :served_by(1)
  expect day.tours[1].departure == 5
  expect day.insert(stop_at(0), now: each(21, max_amount)) == :unserved
  expect ids(day.unserved) == [0]
}

test "a late request can open the way to a stop that was unserved" {
  times = TravelTimes([[0, 99, 1], [1, 0, 99], [1, 1, 0]])
  var day = plan(times, [stop_at(1)], [Vehicle { capacity: 9, shift: Window { closes: 9 } }])
  expect ids(day.unserved) == [1]
  expect day.insert(stop_at(2), now: 4) == :served_by(0)
  expect visited_ids(day) == [[2, 1]] and day.unserved.is_empty()
}

test "a late request takes the cheapest gap even if an unserved stop then fits" {
  times = TravelTimes([[0, 99, 1, 2], [1, 0, 99, 99], [1, 1, 0, 3], [2, 99, 1, 0]])
  van = Vehicle { capacity: 9, shift: Window { closes: 9 } }
  var day = plan(times, [stop_at(1), stop_at(3)], [van, van])
  expect visited_ids(day) == [[3], []]
  expect day.insert(stop_at(2), now: 0) == :served_by(0)
  expect visited_ids(day) == [[3, 2, 1], []]
}

test "a late request can be at a new place" {
  var day = plan(TravelTimes([[0, 1], [1, 0]]), [stop_at(1)], [Vehicle { capacity: 9 }])
  place = day.add_place(inbound: [7, 3], outbound: [5, 8])
  expect day.insert(stop_at(place), now: 1) == :served_by(0)
  expect day.tours[0].visits[1].start == 4 and day.tours[0].back_at == 9
}

test "a late request that's refused changes nothing" {
  var day = plan(TravelTimes([[0, 1, 2], [1, 0, 1], [2, 1, 0]]), [], [Vehicle { capacity: 9 }])
  _ = day.insert(stop_at(1), now: 5)
  before = day
  expect day.insert(stop_at(1), now: 6) fails :repeated_id(1)
  expect day.insert(stop_at(3), now: 6) fails :unknown_place(_)
  expect day.insert(stop_at(2), now: 4) fails :earlier_than_last_request(5)
  expect day.add_place([1, 1, 1], [1, 1]) fails :wrong_number_of_times(3)
  expect day == before
}

const two_vanloads: List<Stop> = [call(1, 10, 6, 0, 20), call(2, 20, 6)]

test "a van reloads and goes out again" {
  shift = each(Window {}, Window { closes: 85 })
  tour = plan(road(), two_vanloads, [Vehicle { ..reloading_van, shift }]).tours[0]
  expect timetable(tour) == "0 1@10 25, 40 2@60 85"
  expect tour.trips.map(trip => (trip.load, trip.travel)) == [(6, 20), (6, 40)]
  expect (tour.departure, tour.back_at, tour.load, tour.travel) == (0, 85, 6, 60)
}

test "a second trip needs a reload time, and has to be back within the shift" {
  van = each(Vehicle { ..reloading_van, shift: Window { closes: 84 } }, Vehicle { capacity: 10 })
  expect plan(road(), two_vanloads, [van]).unserved.size == 1
}

test "a second trip leaves just in time for its first stop" {
  day = plan(road(), [two_vanloads[0], call(2, 20, 6, 100, 120)], [reloading_van])
  expect timetable(day.tours[0]) == "0 1@10 25, 80 2@100 125"
}

test "a van doesn't reload if one trip will do" {
  tour = plan(road(), [two_vanloads[0], call(2, 20, 4)], [reloading_van]).tours[0]
  expect tour.trips.map(trip => (trip.load, trip.travel)) == [(10, 40)]
}

const slow_reloader = Vehicle { capacity: 10, shift: Window { closes: 110 }, reload: 60 }

test "a van doesn't reload if one trip has the same travel, and so has time for a late request" {
  var day = plan(road(), [call(1, 10, 1), call(2, behind(10), 1)], [slow_reloader])
  expect day.tours[0].trips.size == 1 and day.total_travel() == 40 and day.tours[0].back_at == 50
  expect day.insert(call(3, 10, 1), now: 0) == :served_by(0)
  expect day.tours[0].back_at == 55
}

test "two trips are joined even if the van then waits at a door" {
  var day = plan(road(), [call(1, 10, 1, 0, 20), call(2, behind(10), 1, 400)], [reloading_van])
  expect timetable(day.tours[0]) == "0 1@10 2@400 415"
  expect day.insert(call(3, 10, 1, 60, 120), now: 30) == :unserved
}

test "two trips stay apart if the van can't carry both loads" {
  day = plan(road(), [call(1, 10, 6), call(2, behind(10), 6)], [slow_reloader])
  expect day.tours[0].trips.size == 2 and day.unserved.is_empty()
}

test "the order in which stops are listed doesn't leave a van waiting at a door" {
  (near, far) = (call(1, 10, 1), call(2, 20, 1, 400, 420))
  var day = plan(road(), each([near, far], [far, near]), [reloading_van])
  expect timetable(day.tours[0]) == "380 2@400 1@415 430"
  expect day.insert(call(3, 10, 1, 60, 120), now: 20) == :served_by(0)
  expect day.tours[0].departure == 50
}

test "a fleet may have both kinds of vehicle, and a reload time may be 0" {
  stops = [call(1, 10, 3), call(2, 20, 3), call(3, 30, 10), call(4, 40, 11)]
  day = plan(road(), stops, [Vehicle { capacity: 10 }, Vehicle { capacity: 3, reload: 0 }])
  expect visited_ids(day)[0] == [3] and trips_of(day.tours[1]).map(ids).sorted() == [[1], [2]]
  expect day.tours[1].back_at == 70 and ids(day.unserved) == [4] and day.total_travel() == 120
}

test "serving a stop at the depot's place isn't a reload" {
  stops = [call(1, 10, 6), call(2, 0, 0), call(3, 10, 6)]
  expect plan(road(), stops, [Vehicle { capacity: 10 }]).unserved.size == 1
  expect plan(road(), stops, [reloading_van]).tours[0].back_at >= 70
}

test "the longest reload time still allows a second trip, if neither takes any time" {
  stops = List.filled_by(3, id => Stop { id, place: 0, load: 1 })
  day = plan(road(), stops, [Vehicle { capacity: 1, reload: max_amount }])
  expect day.tours[0].trips.map(trip => trip.departure) == [0, max_amount]
  expect day.unserved.size == 1
}

test "a van that's driving home, or is there, takes a late request on a new trip" {
  (now, expected) =
    each((15, "0 1@10 2@25 50"), (16, "0 1@10 25, 40 2@60 85"), (50, "0 1@10 25, 50 2@70 95"))
  var day = plan(road(), [call(1, 10, 6)], [reloading_van])
  expect day.insert(call(2, 20, 1), now) == :served_by(0)
  expect timetable(day.tours[0]) == expected
}

test "a late request may put off a later trip, within its windows" {
  (closes, outcome, expected) = each(
    (max_amount, Outcome.served_by(0), "0 1@10 3@20 40, 55 2@75 100"),
    (74, Outcome.unserved, "0 1@10 25, 40 2@60 85"),
  )
  var day = plan(road(), [call(1, 10, 6, 0, 20), call(2, 20, 6, 0, closes)], [reloading_van])
  expect day.insert(call(3, 15, 4, 0, 30), now: 12) == outcome
  expect timetable(day.tours[0]) == expected
}

test "a late request's new trip goes first if there's time, and otherwise after" {
  (now, expected) =
    each((150, "150 2@170 195, 210 1@220 235"), (151, "190 1@200 215, 230 2@250 275"))
  var day = plan(road(), [call(1, 10, 6, 200, 220)], [reloading_van])
  expect day.tours[0].departure == 190
  expect day.insert(call(2, 20, 6), now) == :served_by(0)
  expect timetable(day.tours[0]) == expected
}

test "a tie in capacity goes to the earlier vehicle, and then to an existing trip before a new one" {
  var day = plan(road(), [call(1, 10, 6, 200, 220)], [reloading_van])
  _ = day.insert(call(2, 0, 1), now: 0)
  expect trips_of(day.tours[0]).map(ids) == [[2, 1]]

  day = plan(road(), [call(1, 10, 6)], [Vehicle { ..reloading_van, capacity: 1 }, reloading_van])
  expect day.insert(call(2, 0, 1), now: 0) == :served_by(0)

  day = plan(
    road(),
    [call(1, 10, 6)],
    [Vehicle { ..reloading_van, shift: Window { closes: 9 } }, reloading_van],
  )
  expect day.insert(call(2, 0, 1), now: 0) == :served_by(0)
}

test "a small late request goes to the bike, and leaves the van for a large one" {
  var day = plan(road(), [], van_and_bike)
  expect day.insert(call(1, 10, 1), now: 0) == :served_by(1)
  expect day.insert(call(2, 20, 10), now: 0) == :served_by(0)
}

test "a small late request still goes to the van if it adds less travel there" {
  var day = plan(road(), [call(1, 20, 5)], van_and_bike)
  expect day.insert(call(2, 10, 1), now: 0) == :served_by(0)
}

// Six small vans for a town of 200 stops.
fn town_day(window_of: fn(Int) -> Window) -> Plan {
  points = [(0, 0)] + List.filled_by(200, at => (37 * (at + 1) % 41 - 20, 53 * (at + 1) % 43 - 21))
  rows = points.map(a => points.map(b => Time((a.0 - b.0).abs() + (a.1 - b.1).abs())))
  stops = List.filled_by(200, at => {
    n = at + 1
    Stop { id: n, place: n, load: 1 + n % 9, service: 5, window: window_of(n) }
  })

  fleet = List.filled(6, Vehicle { capacity: 80, shift: Window { closes: 600 }, reload: 20 })
  day = plan(TravelTimes(rows), stops, fleet)
  expect_rules(Sample { rows, stops, fleet }, day)
  day
}

test "six vans that reload serve the whole town" {
  day = town_day(_ => Window {})
  expect day.unserved.is_empty() and day.total_travel() <= 1100
}

test "with two-hour windows, they leave few of its stops unserved" {
  day = town_day(n => Window { opens: 60 * (n % 8), closes: 60 * (n % 8) + 120 })
  expect day.unserved.size <= 10
}

const one_vanload: List<Stop> = [call(1, 10, 3, 0, 10), call(2, 20, 3, 0, 25), call(3, 30, 3)]

test "a van goes straight on past a cancelled stop, or straight back" {
  (id, now, expected, travel) = each(
    (2, 12, "0 1@10 3@35 70", 60),
    (3, 12, "0 1@10 2@25 50", 40),
    (2, 15, "0 1@10 3@35 70", 60),
    (1, 0, "0 2@20 3@35 70", 60),
  )
  var day = plan(road(), one_vanload, [reloading_van])
  expect timetable(day.tours[0]) == "0 1@10 2@25 3@40 75"
  expect day.cancel(id, now) == :taken_from(0)
  expect timetable(day.tours[0]) == expected
  expect day.tours[0].load == 6 and day.total_travel() == travel
}

test "it's too late to cancel a stop that the van has set off for" {
  (id, now) = each((2, 16), (1, 1), (3, 46), (3, max_amount))
  var day = plan(road(), one_vanload, [reloading_van])
  before = day
  expect day.cancel(id, now) fails :already_set_off(_)
  expect day == before
  expect day.cancel(3, now: 12) == :taken_from(0)
}

test "a trip that loses its last stop goes, with its reload" {
  (id, now, expected, travel) =
    each((2, 30, "0 1@10 25, 40 3@70 105", 80), (3, 90, "0 1@10 25, 40 2@60 85", 60))
  stops = [call(1, 10, 6, 0, 20), call(2, 20, 6, 0, 60), call(3, 30, 6)]
  var day = plan(road(), stops, [reloading_van])
  expect timetable(day.tours[0]) == "0 1@10 25, 40 2@60 85, 100 3@130 165"
  expect day.cancel(id, now) == :taken_from(0)
  expect timetable(day.tours[0]) == expected and day.total_travel() == travel
}

test "a trip may leave earlier for a cancellation, but not before it came" {
  (now, expected) = each((50, "70 2@90 115"), (80, "80 2@100 125"))
  var day = plan(road(), [call(1, 10, 1, 100, 100), call(2, 20, 1, 90, 200)], [reloading_van])
  expect day.tours[0].departure == 90
  expect day.cancel(1, now) == :taken_from(0)
  expect timetable(day.tours[0]) == expected
}

test "a van with no stop left is idle, and a cancelled id can be used again" {
  var day = plan(road(), [call(1, 10, 6, 100, 120)], [Vehicle { capacity: 10 }])
  expect day.cancel(1, now: 50) == :taken_from(0)
  expect day.tours[0].is_idle() and day.total_travel() == 0 and day.stops.is_empty()
  expect day.insert(call(1, 20, 6), now: 60) == :served_by(0)
  expect timetable(day.tours[0]) == "60 1@80 105"
}

test "an unserved stop can be cancelled once, and that moves the clock" {
  var day = plan(road(), [call(1, 10, 6), call(2, 20, 11)], [reloading_van])
  tours_before = day.tours
  expect day.cancel(2, now: 500) == :was_unserved
  expect day.unserved.is_empty() and day.tours == tours_before
  expect day.cancel(2, now: 500) fails :unknown_id(2)
  expect day.cancel(each(1, 2), now: 499) fails :earlier_than_last_request(500)
  expect day.insert(call(3, 10, 1), now: 499) fails :earlier_than_last_request(500)
}

test "a cancelled load no longer counts on a trip that has left" {
  fleet = [Vehicle { capacity: 1 }, Vehicle { capacity: 10 }]
  var day = plan(road(), [call(1, 10, 4, 0, 10), call(2, 20, 6)], fleet)
  expect day.cancel(2, now: 12) == :taken_from(1)
  expect timetable(day.tours[1]) == "0 1@10 25"
  expect day.insert(call(3, 15, 6), now: 13) == :served_by(1)
  expect timetable(day.tours[1]) == "0 1@10 3@20 40" and day.tours[1].load == 10
  expect day.cancel(3, now: 12) fails :earlier_than_last_request(13)
  expect day.cancel(3, now: 14) == :taken_from(1)
  expect timetable(day.tours[1]) == "0 1@10 25"
}

// From place 1, the depot is 20 away through place 2, and 50 away directly.
const slow_way_back: List<List<Time>> = [[0, 10, 20], [50, 0, 10], [10, 90, 0]]

test "a shortcut can be cancelled only if the slower way keeps the shift and the windows" {
  stops = [call(1, 1, 5, 0, 10), call(2, 2, 5)]
  (shift_closes, window_closes, is_needed) =
    each((115, 100, false), (114, 100, true), (115, 99, true))
  van = Vehicle { ..reloading_van, shift: Window { closes: shift_closes } }
  var day = plan(TravelTimes(slow_way_back), stops + [call(3, 2, 10, 60, window_closes)], [van])
  expect timetable(day.tours[0]) == "0 1@10 2@25 40, 55 3@75 90"
  before = day
  if is_needed {
    expect day.cancel(2, now: 12) fails :needed_as_shortcut(2)
    expect day.cancel(2, now: 16) fails :already_set_off(2)
    expect day == before
  } else {
    expect day.cancel(2, now: 12) == :taken_from(0)
    expect timetable(day.tours[0]) == "0 1@10 65, 80 3@100 115"
  }
}

test "an unserved stop takes the room that a cancellation leaves" {
  var day = plan(road(), [call(1, 10, 4, 0, 10), call(2, 20, 6)], [Vehicle { capacity: 10 }])
  expect day.insert(call(3, 15, 6), now: 5) == :unserved
  expect day.cancel(2, now: 12) == :taken_from(0)
  expect timetable(day.tours[0]) == "0 1@10 3@20 40" and day.unserved.is_empty()
}

test "a customer who changes their window keeps their place" {
  (window, expected) = each(
    (Window { opens: 100, closes: 130 }, "90 1@100 115"),
    (Window { closes: 60 }, "50 1@60 75"),
  )
  var day = plan(road(), [call(1, 10, 6, 100, 120), call(2, 20, 6)], [Vehicle { capacity: 10 }])
  before = day
  expect day.change_window(1, Window { closes: 59 }, now: 50) fails :does_not_fit(1)
  expect day == before
  expect day.change_window(1, window, now: 50) == :served_by(0)
  expect timetable(day.tours[0]) == expected and ids(day.unserved) == [2]
  expect day.stops[0].window == window
}

test "a window can change until the van sets off, if the stop then fits where it is" {
  stops = [call(1, 10, 1, 0, 10), call(2, 20, 1, 0, 25), call(3, 30, 1, 0, 50)]
  var day = plan(road(), stops, [Vehicle { capacity: 10 }])
  expect timetable(day.tours[0]) == "0 1@10 2@25 3@40 75"
  too_late = Window { opens: 36, closes: 60 }
  expect day.change_window(2, too_late, now: 16) fails :already_set_off(2)
  expect day.change_window(2, too_late, now: 12) fails :does_not_fit(2)
  expect day.change_window(2, Window { opens: 35, closes: 60 }, now: 12) == :served_by(0)
  expect timetable(day.tours[0]) == "0 1@10 2@35 3@50 85"

  expect day.change_window(9, too_late, now: 12) fails :unknown_id(9)
  expect day.change_window(9, too_late, now: 11) fails :earlier_than_last_request(12)
  expect day.insert(call(4, 10, 1), now: 11) fails :earlier_than_last_request(12)
  expect day.cancel(3, now: 11) fails :earlier_than_last_request(12)
}

fn two_stops_due_at_once() -> Plan {
  stops = [call(1, 10, 1, 100, 100), call(2, behind(20), 1, 100, 100)]
  plan(road(), stops, [Vehicle { capacity: 10 }])
}

test "an unserved stop takes the room that another's longer window leaves" {
  var day = two_stops_due_at_once()
  expect ids(day.unserved) == [2]
  expect day.change_window(1, Window { opens: 100, closes: 200 }, now: 50) == :served_by(0)
  expect timetable(day.tours[0]) == "80 2@100 1@135 150" and day.unserved.is_empty()
}

test "an unserved stop gets its new window, and is served if it then fits" {
  var day = two_stops_due_at_once()
  expect day.change_window(2, Window { opens: 100, closes: 134 }, now: 50) == :unserved
  expect day.unserved == [call(2, behind(20), 1, 100, 134)]
  expect day.change_window(2, Window { opens: 100, closes: 135 }, now: 50) == :served_by(0)
  expect timetable(day.tours[0]) == "90 1@100 2@135 160"
}

test "a changed window moves the later trips, if their own windows allow it" {
  stops = [call(1, 10, 6, 0, 20), call(2, 20, 6, 0, 100), call(3, 30, 6, 0, 170)]
  var day = plan(road(), stops, [reloading_van])
  as_planned = "0 1@10 25, 40 2@60 85, 100 3@130 165"
  expect timetable(day.tours[0]) == as_planned
  expect day.change_window(2, Window { opens: 101, closes: 120 }, now: 30) fails :does_not_fit(2)
  expect day.change_window(2, Window { opens: 100, closes: 120 }, now: 30) == :served_by(0)
  expect timetable(day.tours[0]) == "0 1@10 25, 80 2@100 125, 140 3@170 205"
  expect day.change_window(2, Window { closes: 200 }, now: 31) == :served_by(0)
  expect timetable(day.tours[0]) == as_planned
}

test "an unserved stop with a new window goes to the smallest vehicle, as a late request does" {
  var day = plan(road(), [call(1, 10, 1, 0, 5)], van_and_bike)
  expect ids(day.unserved) == [1]
  expect day.change_window(1, Window { closes: 10 }, now: 0) == :served_by(1)
  expect timetable(day.tours[1]) == "0 1@10 25"
}

// The text of the error that the call fails with.
fn error_text<T, E: Shown>(action: fn() -> T fails E) -> Text {
  _ = action() catch error { return "{error}" }
  panic("the call succeeded")
}

test "the same window again moves only the clock, and each refusal says why" {
  var day = plan(road(), [call(1, 10, 1, 100, 120)], [Vehicle { capacity: 10 }])
  tours_before = day.tours
  window = Window { opens: 100, closes: 120 }
  expect day.change_window(1, window, now: 50) == :served_by(0)
  expect day.tours == tours_before

  expect error_text(() => day.insert(call(2, 10, 1), now: 49))
    == "the last request came at 50, and this one is earlier"
  expect error_text(() => day.cancel(1, now: 49))
    == "the last request or cancellation came at 50, and this one is earlier"
  expect error_text(() => day.change_window(1, window, now: 49))
    == "the last request, cancellation or change came at 50, and this one is earlier"
  expect error_text(() => day.cancel(9, now: 50)) == "no stop has the id 9"
  expect error_text(() => day.change_window(1, Window { closes: 59 }, now: 50))
    == "with that window for stop 1, its vehicle would miss a window or overrun its shift"
  expect error_text(() => day.cancel(1, now: 91)) == "the vehicle has already set off for stop 1"
}

test "a mistyped time moves the clock for good, but not in a copy of the plan" {
  van = Vehicle { capacity: 10, shift: Window { closes: 480 } }
  var day = plan(road(), [call(1, 10, 1, 100, 200)], [van])
  var kept = copy day
  expect day.insert(call(2, 20, 1), now: 5000) == :unserved
  expect day.cancel(1, now: 51) fails :earlier_than_last_request(5000)
  expect kept.cancel(1, now: 51) == :taken_from(0)
  expect kept.tours[0].is_idle()
}
