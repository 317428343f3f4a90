// A laundry's morning pickups, with an order that comes in after the vans have left. Times are
// minutes since midnight, and loads are bags.
import tours { Plan, Stop, Time, TravelTimes, Vehicle, Window }

const place_names: List<Text> = [
  "Laundry", "Cafe", "School", "Hotel", "Market", "Clinic", "Farm", "Deli",
]

fn at(hour: Int, minute: Int = 0) -> Time { hour * 60 + minute }

fn clock(time: Time) -> Text { "{time / 60}:{(time % 60).zero_pad(2)}" }

fn order(place: Size, bags: Int, opens: Time, closes: Time) -> Stop {
  Stop { id: place, place, load: bags, service: 10, window: Window { opens, closes } }
}

fn print_plan(plan: Plan) {
  for van, tour in plan.tours {
    if tour.is_idle() { continue }
    Console.print(
      "Van {van + 1}, {tour.load} bags, {clock(tour.departure)} to {clock(tour.back_at)}"
    )
    for visit in tour.visits {
      Console.print("  {clock(visit.start)} {place_names[visit.stop.place]}")
    }
  }

  for stop in plan.unserved { Console.print("Unserved: {place_names[stop.place]}") }
}

fn main() {
  times = TravelTimes([
    [0, 10, 15, 20, 12, 18, 50],
    [10, 0, 8, 14, 20, 26, 55],
    [15, 8, 0, 9, 25, 30, 60],
    [20, 14, 9, 0, 28, 35, 65],
    [12, 20, 25, 28, 0, 7, 40],
    [18, 26, 30, 35, 7, 0, 35],
    [50, 55, 60, 65, 40, 35, 0],
  ])
  orders = [
    order(1, 3, at(6, 30), at(7)),
    order(2, 4, at(7), at(8)),
    order(3, 3, at(7, 30), at(9)),
    order(4, 6, at(6), at(7)),
    order(5, 2, at(7), at(9)),
    order(6, 1, at(6), at(6, 30)),
  ]
  van = Vehicle { capacity: 12, shift: Window { opens: at(6), closes: at(10) } }

  var plan = tours.plan(times, orders, [van, van])
  print_plan(plan)

  minutes_away: List<Time> = [14, 12, 10, 7, 22, 28, 58]
  deli = plan.add_place(inbound: minutes_away, outbound: minutes_away)
  match plan.insert(order(deli, 2, at(7), at(9)), now: at(7, 15)) {
    :served_by(vehicle) =>
      Console.print("\nThe deli calls at 7:15, and van {vehicle + 1} takes it.")
    :unserved => Console.print("\nThe deli calls at 7:15, but no van can take it.")
  }

  print_plan(plan)
}
