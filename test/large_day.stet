// Plans a large day whose best answer is known. With stops along one road, the farthest vanload
// should share a tour, and so should the next farthest, and so on.
import tours { Stop, Time, TravelTimes, Vehicle }

const van_count = 40
const capacity = 50
const stop_count = van_count * capacity

fn main() -> u8 {
  places = List.filled_by(stop_count + 1, place => place)
  times = TravelTimes(places.map(from => places.map(to => Time((from - to).abs()))))
  stops = places[1..].map(place => Stop { id: place, place, load: 1 })
  plan = tours.plan(times, stops, List.filled(van_count, Vehicle { capacity }))

  least_travel = capacity * van_count * (van_count + 1)
  if plan.unserved.is_empty() and plan.total_travel() == least_travel { return 0 }
  Log.line("{plan.unserved.size} unserved, and {plan.total_travel()} of travel for {least_travel}")
  1
}
