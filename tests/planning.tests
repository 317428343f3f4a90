// Examples of planning a day.
import tours { Load, Place, Plan, Stop, TravelTimes, Vehicle, Window, max_amount, plan }
import /src/roads { behind, call, ids, road, stop_at }
import ./helpers { reloading_van, timetable, van_and_bike, vans, visited_ids }

test "with no stops every vehicle is idle, and with no vehicles every stop is unserved" {
  quiet = plan(road(), [], [Vehicle { capacity: 1 }])
  expect quiet.tours[0].is_idle() and quiet.total_travel() == 0
  expect ids(plan(road(), [stop_at(2), stop_at(1)], []).unserved) == [1, 2]
}

test "a limit may be met exactly, but not missed by one" {
  stop = Stop { id: 7, place: 3, load: 5, service: 2, window: Window { opens: 13, closes: 13 } }
  exact = Vehicle { capacity: 5, shift: Window { opens: 10, closes: 18 } }
  expect visited_ids(plan(road(), [stop], [exact])) == [[7]]

  unfit = each(
    Vehicle { ..exact, capacity: 4 },
    Vehicle { ..exact, shift: Window { opens: 11 } },
    Vehicle { ..exact, shift: Window { closes: 17 } },
  )
  expect plan(road(), [stop], [unfit]).unserved == [stop]
}

test "the greatest times and loads can be planned and added up" {
  half = max_amount / 2
  stops = List.filled_by(20, id => Stop { id, place: 1, load: max_amount })
  day = plan(TravelTimes([[0, half], [half, 0]]), stops, List.filled(20, Vehicle {
    capacity: max_amount,
  }))

  expect day.total_travel() == i128(max_amount) * 20
}

test "a stop needs a known place and an id of its own" {
  expect plan(TravelTimes([[0, 1], [1, 0]]), [stop_at(2)], []) fails :unknown_place(Stop {
    id: 2,
    ..,
  })

  expect plan(road(), [stop_at(1), Stop { id: 1, place: 2 }], []) fails :repeated_id(1)
}

// Which stops share a tour, whatever their order and their vehicle.
fn groups(day: Plan) -> List<List<Int>> { visited_ids(day).map(tour => tour.sorted()).sorted() }

// The first three stops' windows are far apart, and the rest have none.
fn spread_over_the_day(places: [Place]) -> List<Stop> {
  List.filled_by(places.size, at => {
    window = if at < 3 {
      Window { opens: 100 * (at + 1), closes: 100 * (at + 1) + 20 }
    } else {
      Window {}
    }

    Stop { id: at + 1, place: places[at], load: 1, service: 10, window }
  })
}

test "listing a spare van adds no driving to four stops that one van can serve" {
  day = plan(road(), spread_over_the_day([55, 45, 55, 45]), vans(List.filled(each(1, 2), 10)))
  expect groups(day).last() == [1, 2, 3, 4] and day.total_travel() == 130
}

test "a tour stays whole if one of its stops fits in no other" {
  day = plan(road(), spread_over_the_day([55, 45, 55, 45]), vans([3, 3]))
  expect day.unserved.is_empty() and day.tours.all(tour => not tour.is_idle())
  expect day.total_travel() == 200
}

test "an emptied tour's stops may go to different vans" {
  stops = [
    call(1, 55, 3, service: 0),
    call(2, 50, 7, service: 0),
    call(3, 55, 6, service: 0),
    call(4, 45, 4, service: 0),
  ]
  day = plan(road(), stops, vans([10, 10, 10]))
  expect groups(day) == [[], [1, 2], [3, 4]] and day.total_travel() == 220
}

test "a tour stays whole if emptying it would add travel" {
  day = plan(road(), spread_over_the_day([10, behind(10), 10]), vans([10, 10]))
  expect groups(day) == [[1, 3], [2]] and day.total_travel() == 40
}

test "a stop moves to an idle van, so that the truck has room for an unserved one" {
  stops = [
    call(1, behind(10), 4, service: 0),
    call(2, 20, 1, service: 0),
    call(3, 25, 3, service: 0),
  ]
  day = plan(road(), stops, vans([7, 2]))
  expect visited_ids(day).map(tour => tour.sorted()) == [[1, 3], [2]]
  expect day.total_travel() == 110
}

test "a stop moves to an idle van, so that its own has time for an unserved one" {
  stops = [
    call(1, 30, 1, 50, 50, service: 10),
    call(2, behind(10), 1, 80, 80, service: 10),
    call(3, behind(10), 1, 70, 70, service: 10),
    call(4, 10, 1, 30, 30, service: 10),
  ]
  day = plan(road(), stops, vans([10, 10]))
  expect visited_ids(day).sorted() == [[1], [4, 3, 2]] and day.total_travel() == 100
}

fn ten_small_stops_and_a_heavy_one() -> List<Stop> {
  List.filled_by(10, at => call(at + 1, 10, 1)) + [call(11, 20, 10)]
}

test "an extra bike doesn't cost the van its ten stops" {
  day = plan(road(), ten_small_stops_and_a_heavy_one(), vans(each([10, 1], [1, 10])))
  expect ids(day.unserved) == [11] and day.total_travel() == 20
}

test "nor does it cost two vans of different sizes theirs" {
  stops = List.filled_by(18, at => if at < 15 { call(at + 1, 10, 1) } else { call(at + 1, 20, 5) })
  day = plan(road(), stops, vans(each<List<Load>>([10, 5], [10, 5, 1])))
  expect ids(day.unserved) == [16, 17, 18]
}

test "a bike that planning leaves idle still takes a late request" {
  var day = plan(road(), ten_small_stops_and_a_heavy_one(), van_and_bike.reversed())
  expect day.tours[0].is_idle() and day.tours[1].visits.size == 10 and ids(day.unserved) == [11]
  expect day.insert(call(12, 10, 1), now: 0) == :served_by(0)
  expect ids(day.unserved) == [11] and day.total_travel() == 40
}

test "beside a bike, a van reloads for the heavy stop if its shift has time" {
  shift = Window { closes: each(70, 130) }
  fleet = [Vehicle { ..reloading_van, shift }, Vehicle { capacity: 1, shift }]
  day = plan(road(), ten_small_stops_and_a_heavy_one(), fleet)
  if shift.closes == 70 {
    expect ids(day.unserved) == [11] and day.total_travel() == 20
  } else {
    expect day.tours[0].visits.size == 11 and day.tours[0].trips.size == 2
    expect day.tours[0].back_at == 130 and day.tours[1].is_idle() and day.total_travel() == 60
  }
}

test "with a large number for no road, stops can be unserved that one trip would serve" {
  // The only roads make a one-way ring.
  no_road = 1_000_000_000
  times = TravelTimes([
    [0, 10, no_road, no_road],
    [no_road, 0, 10, no_road],
    [no_road, no_road, 0, 10],
    [10, no_road, no_road, 0],
  ])
  stops = [call(1, 1, 1), call(2, 2, 1), call(3, 3, 1)]
  expect timetable(plan(times, stops, [Vehicle { capacity: 10 }]).tours[0]) == "0 1@10 2@25 3@40 55"

  with_shift = plan(times, stops, [Vehicle { capacity: 10, shift: Window { closes: 480 } }])
  expect ids(with_shift.unserved) == [1, 2, 3]
}
