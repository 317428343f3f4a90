# tours
This Stet package plans a day of deliveries, collections or inspections from one depot. You give it the travel times, the stops and your vehicles. It returns a timed tour for each vehicle, within the capacities and the time windows, and lists the stops that it couldn't serve. During the day it takes late requests, cancellations and changed windows.

It tries first to serve as many stops as it can, and then to drive as little as it can. It builds trips by the savings method and improves them by exchanging stops, so its plans are good, but not always the best.

## Planning a day
Add the package with `stet add DIR local/tours`, where DIR is this folder. That checks its proofs, which takes a few minutes the first time on a machine.

```stet
import local/tours { Stop, TravelTimes, Vehicle, Window }

fn main() {
  // Each row has the times from one place. Place 0 is the depot.
  times = TravelTimes([[0, 10, 15], [10, 0, 8], [15, 8, 0]])
  stops = [
    Stop { id: 1, place: 1, load: 6, service: 5, window: Window { closes: 20 } },
    Stop { id: 2, place: 2, load: 6, service: 5 },
    Stop { id: 3, place: 2, load: 50 },
  ]
  plan = tours.plan(times, stops, [Vehicle { capacity: 10, reload: 15 }])

  for van, tour in plan.tours {
    for trip in tour.trips {
      Console.print("Van {van} is out from {trip.departure} to {trip.back_at}")
      for visit in trip.visits { Console.print("  stop {visit.stop.id} at {visit.start}") }
    }
  }

  for stop in plan.unserved { Console.print("Stop {stop.id} is unserved") }
}
```
```text
Van 0 is out from 0 to 25
  stop 1 at 10
Van 0 is out from 40 to 75
  stop 2 at 55
Stop 3 is unserved
```

- Times and loads are whole numbers from 0 to 10^18, in units of your choice. Travel times may differ by direction, and the time from a place to itself has to be 0.
- A service has to start within its window, ends included, and may finish after it. A vehicle that's early waits. A stop with no window can be served at any time.
- A vehicle's trips lie within its `shift`, if you give it one. With a `reload` time, even 0, it may make any number of trips, and without one it makes one at most. Reloading doesn't count as travel.
- Capacity applies to each trip, and no stop's load is split. A trip's loads are added up, so plan deliveries or collections, and not a mix.
- A number out of range panics, as does a Window that closes before it opens, so read outside data with `Time.of`, `Load.of`, `Place.of` and `Window.checked`. Other bad input, such as a repeated id or an unknown place, fails with an `InputError`.

`plan.tours` has a Tour for each vehicle, in the fleet's order, and an unused vehicle's tour `is_idle()`. Each of its `trips` has a `departure`, `visits`, `back_at`, `load` and `travel`. The Tour has the same fields for the whole day, with the load of its heaviest trip. A Visit has its `stop`, `arrival`, `start` and `end`. `plan.unserved` is in order of id, and `plan.total_travel()` is the time that all the vehicles spend driving. The same input always gives the same plan.

`stet run demo/main.stet` runs a longer example.

## During the day
| Call | What it does |
|-|-|
| `plan.insert(stop, now)` | It puts a late request where it adds the least travel. It returns `:served_by(vehicle)`, or lists the stop as unserved and returns `:unserved`. |
| `plan.cancel(id, now)` | It forgets a stop, so that its id is free again. It returns `:taken_from(vehicle)` or `:was_unserved`. |
| `plan.change_window(id, window, now)` | It gives a stop a new window, and answers as `insert` does. A served stop keeps its place, and an unserved one is placed like a late request. |
| `plan.add_place(inbound, outbound)` | It returns a new place for a late request, given the times to it from each place so far, and from it to each. |

The vehicles are taken to have followed the plan until `now`. A stop is *made* once its vehicle has set off for it, even if it has hours to wait there, and then it can't change. The stops that are still ahead keep their order, but are timed afresh. An unserved stop joins a tour as soon as it fits, and the call's answer doesn't mention it, so read `plan.tours` again. A vehicle that's already out may take a stop without going back to the depot, so a late delivery has to be of goods that it carries anyway.

`cancel` fails with a `CancelError`, and `change_window` with a `WindowError`. Each gives the first of these that applies.

| Error | When it's given |
|-|-|
| `:earlier_than_last_request(last)` | `now` is earlier than that of the last late request, cancellation or window change that succeeded. `insert` fails for this too. |
| `:unknown_id(id)` | The plan has no such stop. |
| `:already_set_off(id)` | The stop is made. |
| `:needed_as_shortcut(id)` | The way through the cancelled stop is quicker than the direct way, and without it the vehicle would miss a window or overrun its shift. |
| `:does_not_fit(id)` | With the new window, and the stop where it is, its vehicle would miss a window or overrun its shift. |

A changed window is refused if the stop would need another place in the order, as most moves to a later hour did on trial days. You can then cancel the stop and ask again. Do that on a copy of the plan, and keep the copy only if the stop is served, since it may fit nowhere, or an unserved stop may take its room.

```stet
import local/tours { Stop, TravelTimes, Vehicle, Window }

fn main() {
  times = TravelTimes([[0, 10, 15], [10, 0, 8], [15, 8, 0]])
  first = Stop { id: 1, place: 1, window: Window { opens: 100, closes: 110 } }
  second = Stop { id: 2, place: 2, window: Window { opens: 105, closes: 150 } }
  var plan = tours.plan(times, [first, second], [Vehicle { capacity: 10 }])

  later = Window { opens: 200, closes: 220 }
  _ = plan.change_window(first.id, later, now: 50) catch :does_not_fit(_) {
    var trial = copy plan
    _ = trial.cancel(first.id, now: 50)
    if trial.insert(Stop { ..first, window: later }, now: 50) is :served_by(_) { plan = trial }
  }

  for visit in plan.tours[0].visits { Console.print("stop {visit.stop.id} at {visit.start}") }
}
```
```text
stop 2 at 105
stop 1 at 200
```

## Limits
- **A Plan can't be saved.** After a restart, plan the same input again and repeat your calls in order.
- **A mistyped `now` moves the clock for good,** and calls with the right time then fail. Only a copy of the plan, kept from before, undoes it.
- **Give the time of the quickest way between two places,** and never a large number for no road. Otherwise stops that can only be reached through one another may all be unserved, though one trip could serve them.
- **Memory grows with the square of the number of stops,** however few the places. 5,000 stops took about 1 GB, and 20,000 at only 100 places took 9 GB.
- **Planning slows down on large days.** In bench/main.stet, 1,000 stops took a second or two at most, and 5,000 took from 6 to 100 seconds. Very long tours with windows can take minutes, and a fleet of several capacities can take about five times as long as a fleet of one. With 5,000 stops, a call during the day takes a few milliseconds, or a fifth of a second if thousands are unserved.
- **A plan may serve fewer stops than is possible,** since room is only made by moving one stop, and only before the day begins. An extra vehicle can cost travel, and even stops, except as proved below. bench/limits.stet measures some of this.
- **Only stops and travel count.** One van may make many trips while another stands idle, and two trips may be joined though the van then waits at a door for hours. A vehicle's reload time is the same for any load, and the depot can reload any number at once.

## What's proved
These hold for every Plan, at any time of the day.
- Each stop that isn't cancelled is in exactly one tour, once, or else in the unserved list.
- No trip exceeds its capacity, starts a service outside its window, leaves its shift, or sets off before its vehicle has reloaded.
- The times allow for all travel, waiting and service, and the loads and the travel are added up correctly.
- No unserved stop can be inserted in any trip, or on a new trip of its own, while the other stops keep their trips and order. During the day, that covers the drives that haven't begun.

These hold when `tours.plan` returns.
- No stop is unserved that moving one other stop to another vehicle would make room for.
- Reload times never make a plan worse: it serves more stops than without them, or as many with no more travel.
- Adding vehicles that are smaller than all of yours never serves fewer stops, if yours have one, two or three different capacities.

These hold for late requests, cancellations and window changes.
- A call fails only for the reasons given above, and then changes nothing. A window that contains the old one is never refused for not fitting.
- No call changes a stop that's made, or plans anything in the past. Each served stop that isn't cancelled keeps its vehicle, its trip and its place in the order.
- The stop is added, removed or changed as asked, and the answer names the right vehicle. Cancelling a stop, or changing a served stop's window, changes no other vehicle's tour.
- A late request, or an unserved stop with a new window, goes where it adds the least travel, and is unserved only if it fits nowhere.

Every call ends, and none panics, unless memory runs out, you make a number or a Window that's out of range, or you ask `TravelTimes.between` about a place that it doesn't have.

Some steps of the search are proved one by one. The savings have the right amounts and order, trips are sorted for their choice of vehicle as NOTES.md says, and the vehicle that's picked for a trip is the smallest free one that can make it. Moves, swaps and emptying a trip never add travel, and neither they nor making room, joining or reversing trips lose a served stop.

## What's only tested
A slip in these would give worse or slower plans, and break none of the rules above.
- Slow models check, on thousands of random days, that the savings method's steps together make the right joins and give each trip the right vehicle in a fleet with no reload times, that the search goes on until none of its changes helps, that the better of its searches is kept, and that ties go as NOTES.md says.
- Examples check that the cheapest left-over stop is inserted first, that some large days get good tours, and the errors' texts.
- The scripts in test/ check the speed of planning and of the day's calls, with 1,000 to 3,000 stops.
