# tours
A Stet package that divides stops among round trips from one depot, within the vehicles' capacities and the stops' time windows. It builds trips by savings, and then moves stops, swaps stops and swaps route tails until none of those helps. It also empties a whole trip into the others if that saves travel, and moves a stop to another vehicle if that makes room for an unserved one. A vehicle may reload and go out again. Where it adds no travel, two trips are joined, and a trip is driven backwards if that cuts the waiting. It returns timed tours and the unserved stops, and takes late requests, cancellations and changed windows during the day.

Add it with `stet add DIR local/tours`, where DIR is this folder. That checks the proof that no call panics, which takes about three minutes the first time on a machine.

```stet
import local/tours { Stop, TravelTimes, Vehicle, Window }

fn main() {
  // Each row has the times from one place. Place 0 is the depot.
  times = TravelTimes([[0, 10, 15], [10, 0, 8], [15, 8, 0]])
  stops = [
    Stop { id: 101, place: 1, load: 3, service: 5, window: Window { opens: 0, closes: 20 } },
    Stop { id: 102, place: 2, load: 4, service: 5 },
    Stop { id: 103, place: 2, load: 50 },
  ]
  var plan = tours.plan(times, stops, [Vehicle { capacity: 10 }])

  // At time 12, a request comes in from somewhere new.
  place = plan.add_place(inbound: [14, 5, 4], outbound: [14, 5, 4])
  if plan.insert(Stop { id: 104, place, load: 2 }, now: 12) is :unserved {
    Console.print("Sorry, not today")
  }

  for vehicle, tour in plan.tours {
    for visit in tour.visits { Console.print("vehicle {vehicle}: {visit.stop.id} at {visit.start}") }
  }

  for stop in plan.unserved { Console.print("unserved: {stop.id}") }
}
```
```text
vehicle 0: 101 at 10
vehicle 0: 104 at 20
vehicle 0: 102 at 24
unserved: 103
```
demo/main.stet is a longer example, which `stet run demo/main.stet` builds and runs.

## Reloading
Give a vehicle a `reload` time, and the planner may send it out any number of times. Its tour is its whole day, and lists the trips.

```stet
import local/tours { Stop, TravelTimes, Vehicle, Window }

fn main() {
  times = TravelTimes([[0, 10, 20], [10, 0, 10], [20, 10, 0]])
  stops = [
    Stop { id: 1, place: 1, load: 6, service: 5, window: Window { closes: 20 } },
    Stop { id: 2, place: 2, load: 6, service: 5 },
  ]
  plan = tours.plan(times, stops, [Vehicle { capacity: 10, reload: 15 }])
  for trip in plan.tours[0].trips {
    Console.print("{trip.departure} to {trip.back_at}: {trip.stops().map(stop => stop.id)}")
  }
}
```
```text
0 to 25: [1]
40 to 85: [2]
```

`Vehicle.reload` and `Tour.trips` are new fields, so a pattern that lists all of either type's fields needs a `..`, and a Tour that you build by hand needs its `trips` to equal a planned one.

## Cancelling
A customer can cancel until the vehicle sets off for their stop.

```stet
import local/tours { Stop, TravelTimes, Vehicle, Window }

fn main() {
  times = TravelTimes([[0, 10, 20], [10, 0, 10], [20, 10, 0]])
  stops = [
    Stop { id: 1, place: 1, service: 5, window: Window { closes: 10 } },
    Stop { id: 2, place: 2, service: 5 },
  ]
  var plan = tours.plan(times, stops, [Vehicle { capacity: 10 }])
  for id in [1, 2] {
    answer = plan.cancel(id, now: 12) catch error {
      Console.print("Sorry, {error}")
      continue
    }

    match answer {
      :taken_from(van) => Console.print("Ring driver {van}: back at {plan.tours[van].back_at}")
      :was_unserved => Console.print("No driver had stop {id}")
    }
  }
}
```
```text
Sorry, the vehicle has already set off for stop 1
Ring driver 0: back at 25
```

The vehicle goes straight on, and the cancelled load no longer counts. Its other stops keep their trips and order, and the rest of its day is timed afresh. A trip with no stop left goes, with its reload. Unserved stops that now fit join that vehicle's tour, so read its driver the new list. No other tour changes.

A cancellation that fails changes nothing, and gives the first `CancelError` that applies.

| Error | When |
|-|-|
| `:earlier_than_last_request(last)` | `now` is earlier than the last late request, cancellation or window change. They share one clock. |
| `:unknown_id(id)` | The plan has no such stop, or it's already cancelled. |
| `:already_set_off(id)` | The vehicle set off for the stop before `now`. |
| `:needed_as_shortcut(id)` | The direct way is so much slower than the way through the stop that the vehicle would miss a window or overrun its shift. It can't happen if your travel times have no detour that's quicker than the direct way. |

## Changing a window
Use `change_window`. If you cancel the stop and ask again, an unserved stop may take its room in between.

```stet
import local/tours { Stop, TravelTimes, Vehicle, Window }

fn main() {
  times = TravelTimes([[0, 10, 20], [10, 0, 10], [20, 10, 0]])
  stops = [
    Stop { id: 1, place: 1, load: 6, service: 5, window: Window { opens: 100, closes: 120 } },
    Stop { id: 2, place: 2, load: 6, service: 5 },
  ]
  var plan = tours.plan(times, stops, [Vehicle { capacity: 10 }])
  for closes in [59, 60] {
    answer = plan.change_window(1, Window { closes }, now: 50) catch error {
      Console.print("Sorry, {error}")
      continue
    }

    match answer {
      :served_by(van) => Console.print("Ring driver {van}: leave at {plan.tours[van].departure}")
      :unserved => Console.print("Still no room")
    }
  }
}
```
```text
Sorry, with that window for stop 1, its vehicle would miss a window or overrun its shift
Ring driver 0: leave at 50
```

A served stop keeps its vehicle, its trip and its place in the order, and the rest of that vehicle's day is timed afresh. An unserved stop gets the new window, and is then placed like a late request. Either way, other unserved stops then join if they fit.

A change that fails changes nothing, and gives the first `WindowError` that applies.

| Error | When |
|-|-|
| `:earlier_than_last_request(last)`, `:unknown_id(id)`, `:already_set_off(id)` | As for a cancellation, and in that order. |
| `:does_not_fit(id)` | With the stop where it is, its vehicle would miss a window or overrun its shift, even if the stop would fit somewhere else. It can't happen for an unserved stop, or for a window that contains the old one. |

## Calls
| Call | What it does |
|-|-|
| `TravelTimes(rows)` | Takes a square of times with zeros on its diagonal. They may differ by direction, and a detour may be quicker than the direct way. |
| `tours.plan(times, stops, fleet)` | Returns a Plan. The same input always gives the same one. |
| `plan.tours` | One Tour for each vehicle, in the fleet's order, with its `trips` in order. A Trip has its `departure`, `visits`, `back_at`, `load` and `travel`. A Tour has the same for the whole day, and its `load` is the heaviest trip's. A Visit has its `stop`, `arrival`, `start` and `end`. An unused vehicle's tour `is_idle()`. |
| `plan.unserved` | The stops that fit nowhere, in order of id. |
| `plan.total_travel()` | The time that all the vehicles spend driving. |
| `plan.insert(stop, now)` | Puts a late request where it adds the least travel, and on a tie gives it to the vehicle with the least capacity. It returns `:served_by(vehicle)`, or lists the stop as unserved and returns `:unserved`. |
| `plan.cancel(id, now)` | Forgets a stop. It returns `:taken_from(vehicle)`, or `:was_unserved`. |
| `plan.change_window(id, window, now)` | Gives a stop a new window. It returns `:served_by(vehicle)`, or `:unserved` for a stop that was unserved and still is. |
| `plan.add_place(inbound, outbound)` | Adds a place, given the times to it from each place so far, and from it to each. |

- Times and loads are whole numbers from 0 to 10^18, in units of your choice. A number out of range panics, as does a Window that closes before it opens, so read outside data with `Time.of`, `Load.of`, `Place.of` and `Window.checked`. Other bad input, such as a repeated id or an unknown place, fails with an `InputError` and changes nothing.
- A service has to start within its window, ends included, and may finish after it. A vehicle that's early waits. A stop with no window can be served at any time.
- A vehicle's trips lie within its `shift`, if you give it one. Without a `reload` time it makes one at most. With one, even 0, it's ready again that long after each return. Reloading isn't travel.
- Capacity applies to each trip alone, and no stop's load is split. A trip's loads are added up, so plan deliveries or collections, and not a mix.
- A late request takes the vehicles to have followed the plan until `now`. A stop that its vehicle has set off for keeps its times, and nothing goes before it, even if the vehicle has hours to wait there. Later ones keep their trip and order, but their times may move within their windows. So no trip is split, joined or emptied after a late request, and no room is made for one.
- A vehicle that's already out can take a late request without going back to the depot, so a late delivery has to be of goods that it carries anyway. One that reloads can also take it on a new trip, which leaves no earlier than `now`.
- `:unserved` isn't final. If a late request opens a shortcut to an unserved stop, that stop joins a tour too, even one that's under way. Only `plan.unserved` and `plan.tours` show it.

The search is a heuristic: some other division may have less travel, or serve more stops. bench/limits.stet measures the last two of these ways that it shows.
- Extra vehicles can cost stops or travel. A plan serves at least as many stops as with only its vehicles of the greatest capacity, of the two greatest, or of the three greatest. But any other extra vehicle can still cost stops: one that's as large as some of yours, or a smaller one if yours have four capacities or more. And any extra vehicle can cost travel.
- Spare vehicles can add travel, since a trip is only emptied whole, in one way, and only if that pays at once. For 60 stops in a town 45 minutes away, half of them with two-hour windows, ten vans drove a median 1.01 times as much as two. On 6 of 300 days it was over 1.1 times, and at worst 1.14. Other kinds of day can be worse.
- Room is only made by moving one stop. Two stops aren't swapped for it, and a heavy stop isn't given up for two light ones, so an overloaded fleet may serve fewer stops than it could. With loads of 1 to 5 and two vehicles for 1 to 10, that happened on 2 in 10,000 days of three stops, and on 12% of days of six.

Reloading has limits of its own.
- A vehicle has one reload time, whatever the load, and the depot can reload any number of vehicles at once.
- Work isn't shared out evenly. Only travel counts, so one van may make many trips while another stands idle.
- Two trips are joined whenever that keeps the limits and adds no travel, even if the van then waits at a stop for hours.
- No move shifts a whole trip to another time of day, or puts two trips in the other order, unless that saves travel. So with tight windows a day that's cut by hand can still do better. In bench/limits.stet, for 200 towns of 200 stops with two-hour windows, six reloading vans left fewer stops unserved than the same vans listed three times on 159 days, and up to four more on 15.

In bench/main.stet, 1,000 stops took under a second, and 5,000 took 4 to 70 seconds and up to 1 GB. 1,000 stops on 20 reloading vans took up to two seconds, when one van made hundreds of trips. With 5,000 stops a late request took a few milliseconds, or a sixth of a second when thousands of stops were unserved. A cancellation or a window change took about as long or less, but each unserved stop that it lets in costs about one more request. Very long tours with windows are slower: 5,000 stops on five vehicles took up to three minutes.

A fleet of several capacities that leaves stops unserved is planned up to four times, with fewer vehicles each time, and so can take about four times as long. If it serves every stop, but only by reloading, and has the capacity to carry them all at once, it takes up to three more searches with no reload times. And when trips are joined or reversed the search goes on, which on a few days with very long trips has doubled the time.

## What's proved
These hold for every Plan, before and after late requests, cancellations and window changes.
- Each stop that isn't cancelled is in exactly one tour, once, or else in the unserved list, which is in order of id.
- No trip exceeds its capacity, starts a service outside its window or leaves its shift.
- Each of a vehicle's trips has a stop, and leaves at least the reload time after the one before is back. A vehicle with no reload time has one trip at most.
- A trip's times allow for all its travel, waiting and service, and its load and travel are added up correctly. A tour's departure, visits, return, load and travel agree with its trips. `total_travel` is all the time that the trips last, less the time that's spent at stops.
- No unserved stop can be inserted in any gap of any trip, or on a new trip of its own, while the other stops keep their trips and order. After a late request, a cancellation or a window change, that covers only the drives that hadn't begun by its `now`, and new trips from then on.

These hold when `tours.plan` returns, but may not after a later call.
- No stop is unserved that moving one other stop to another vehicle would make room for. That covers any gap in the trip that it leaves, and any position in the other vehicle's day, new trips included.
- The plan serves more stops than the one for the same fleet with no reload times, or as many with no more travel. It may still end later, and leave less room for late requests.
- Adding vehicles that are smaller than all of yours, anywhere in the list, never serves fewer stops, if yours have one, two or three different capacities. They may not be the same stops.

These hold for every late request.
- It's refused only for a repeated id, an unknown place or a `now` that's earlier than `plan.now`, and then nothing changes.
- It changes no visit that a vehicle has set off for, and plans nothing in the past. A trip's other stops stay on it, in their order, and no trip is split, joined or reordered.
- It goes where it adds the least travel, of all the positions still ahead where it fits, and the outcome names that vehicle. This is the request's own travel, before any unserved stop follows it in.
- It's unserved only if it fits nowhere, and then no tour gets a stop.

These hold for every cancellation.
- It fails if any of the four errors applies, and only then. It gives the first that does, and changes nothing.
- A stop is only needed as a shortcut if the direct way takes longer than driving through it and serving it.
- If the cancellation succeeds, the stop is gone from the tours, `plan.unserved` and `plan.stops`, and the answer says where it was.
- It changes no visit that a vehicle has set off for, and plans nothing in the past.
- The vehicle's other stops stay on their trips, in their order. It gains only stops that were unserved, and no other tour changes. Its day isn't always shorter: the direct way may be slower, and an unserved stop may join even a trip that has left without its goods.

These hold for every window change.
- It fails if any of the four errors applies, and only then. It gives the first that does, and changes nothing.
- A window that contains the old one is never refused for not fitting.
- If the change succeeds, the stop has the new window and nothing else about it changes. The answer names its vehicle, or says rightly that it has none.
- It changes no visit that a vehicle has set off for, and plans nothing in the past.
- Every served stop stays on its vehicle and its trip, in its order. If the changed stop was served, its vehicle gains only stops that were unserved, and no other tour changes.
- If it was unserved, it goes where it adds the least travel, and stays unserved only if it fits nowhere.

Every call ends, and none panics. That leaves out running out of memory, and two mistakes of a caller's, which are checked at run time: making a Time, Load, Place or Window that's out of range, and asking `TravelTimes.between` about a place that it doesn't have. Nothing is proved about how long a call takes.

These steps of the search are proved one by one. That the savings method puts its steps together rightly is only tested.
- The list of savings has the right amounts, greatest first. It has every join that saves travel, unless the two stops' windows rule it out. If some windows don't overlap, a second search is tried, whose list also leaves out the joins that force a wait between the two stops.
- Trips are sorted for their choice of vehicle as NOTES.md says, and the vehicle that's picked for a trip is the smallest free one that can make it.
- The moves and swaps never add to the total travel, and a trip is only emptied if that lowers it.
- Emptying, joining and reversing trips and making room lose no served stop. The plan that they end with serves more stops than the one that they began with, or as many with no more travel.

## What's only tested
A slip in these would give worse tours, and break none of the rules above.
- Against slow models, on thousands of random problems: that the steps of the savings method, put together, make the right joins and give each trip the right vehicle, in a fleet with no reload times; that they pass over no stop that a vehicle could serve; that a trip's stops go where NOTES.md says when it's emptied; that the search ends only when no move or swap helps and no trip is worth emptying, between one vehicle's trips too; that it leaves no two trips that could be joined, and no trip that would wait less if driven backwards; that a late request's ties go as NOTES.md says; that the better of the two searches is kept; and that joining, reversing and falling back on the larger vehicles never give a worse plan than the search without them.
- By examples: that when several left-over stops fit, the cheapest goes first, that 2,000 stops along a road get the best tours, that six reloading vans serve a town of 200 stops, that 1,000 stops on 20 of them take a few seconds at most, that a cancellation or a window change among 1,000 stops is about as quick as a late request, that a mixed fleet with stops unserved is only a few times slower to plan than one of a single size, and that unservable stops don't make a mixed fleet's plan, or the search for room, much slower.
