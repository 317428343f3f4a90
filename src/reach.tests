import ./model { Dice }
import ./problem { Window }
import ./roads { stop_at }

test "a stop may be in reach only by way of others, out and back" {
  // The only quick roads make a one-way ring.
  times = TravelTimes([[0, 1, 99, 99], [99, 0, 2, 99], [99, 99, 0, 3], [4, 99, 99, 0]])
  stops = [1, 2, 3].map(place => Stop { ..stop_at(place), service: 10 })
  found = destinations(times, stops)
  expect found.map(member => (member.way_out, member.way_back)) == [(1, 29), (13, 17), (26, 4)]

  closes = each(39, 40)
  van = Vehicle { capacity: 1, shift: Window { closes } }
  for destination in found { expect destination.is_in_reach_of(van) == (closes == 40) }
}

test "no stop of a trip that a vehicle can make is out of its reach" {
  var shortcuts = 0
  for seed in 0..2000 {
    var dice = Dice(u32(seed))
    sample = dice.sample()
    found = destinations(sample.times(), sample.stops)
    for vehicle in sample.fleet {
      for size in 1..=4 {
        for trip in found.chunks(size) {
          if sample.drive(vehicle, vehicle.shift.opens, trip.map(member => member.stop)) is none {
            continue
          }

          for member in trip {
            expect member.is_in_reach_of(vehicle)
            shortcuts += Int(sample.drive(vehicle, vehicle.shift.opens, [member.stop]) is none)
          }
        }
      }
    }
  }

  // Some of those stops can't be served alone.
  expect shortcuts > 0
}
