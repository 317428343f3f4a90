# Notes

## Rules that must always hold
1. Each of my stops is in exactly one tour, once, or else in the unserved list. A cancelled stop is in neither.
2. No vehicle is given more than it can carry on one trip, no service starts outside its window, and no vehicle is out outside its shift.
3. A driver can keep the times: they allow for all travel, waiting and service, and each trip leaves at least the reload time after the one before is back. A vehicle with no reload time makes one trip at most.
4. A stop is left unserved only if it fits at no position in the returned tours. Once the day has begun, that covers the positions still ahead, idle vehicles included.
5. When the day is planned, no stop is unserved that moving one other stop to another vehicle would make room for.
6. Moves, swaps and emptying a trip never add travel. Neither they nor making room lose a served stop.
7. A day is never planned worse than with no reload times, even where that takes more searches: it serves more stops, or as many with no more travel.
8. Adding vehicles that are smaller than all of mine never serves fewer stops, if mine have three different capacities at most.
9. A late request, a cancellation or a window change alters nothing that a vehicle has set off for, and plans nothing in the past. Every served stop that isn't cancelled keeps its vehicle, its trip and its place in the order, and no trip is split or joined. A call that fails changes nothing.
10. A late request goes where it adds the least travel.
11. A window that contains the old one is never refused for not fitting.
12. No call panics or runs forever, so the day's plan is never lost.

## Other rules

### Trips and their times
- A trip has at least one stop. Serving a stop at the depot's own place isn't a reload.
- A vehicle is ready when its shift opens, and again when the reload time has passed since its last return, even if the request that sends it out came later. No reload comes before the first trip or after the last. A trip that loses its last stop goes, with its reload, and a vehicle with no trip left is idle like any other.
- A vehicle leaves the depot just in time for each trip's first stop, but never before it's ready, or before the call that it was timed for. After that it drives on as each service ends, and waits at the next stop.
- A position is any gap in any trip, an idle vehicle's first trip, or a new trip before, between or after a reloading vehicle's trips. A stop fits there if the vehicle's whole day, timed afresh, keeps its capacity, windows and shift.
- A stop that fits is served, however much travel it adds, and using another vehicle or trip costs nothing but its travel.

### During the day
- A trip that has left keeps its departure, and nothing goes before it. A vehicle that's due to drive on at exactly `now` can still be sent elsewhere. One that's on its way back to the depot takes nothing more on that trip.
- A late request's load counts with all the others of its own trip, made or not. A cancelled load no longer counts, even on a trip that has left.
- A late request is placed by its own travel alone, before the unserved stops are tried again. A tie goes to the vehicle with the least capacity, then to the earlier vehicle, then to an existing trip before a new one, and then to the earlier position.
- Whether a stop is needed as a shortcut is judged before any unserved stop is tried in its place.
- A stop whose window changes keeps its place in `plan.stops`.

### Planning
- When trips compete for vehicles, one with a stop that few kinds of vehicle can serve goes first, then the one with the most stops, then the one with the least travel from the depot and back. Each gets the smallest vehicle that can make it: the least capacity, and then the shortest shift. For a vehicle that reloads, each free time before, between or after its trips counts here as a shift of its own.
- If some windows don't overlap, a second search leaves out the joins that force a wait between the two stops that meet, or anywhere in the trip if any vehicle reloads. The plan that serves more stops is kept, or else the one with less travel. Only that one has trips emptied and room made.
- Planning doesn't end while any of these would help:
  - Moving a stop to any position, or swapping two trips' stops or tails, even if both trips are one vehicle's. It helps if the total travel falls.
  - Emptying a trip. Its stops go in visiting order, each where it adds the least travel in the other trips that exist, its own vehicle's included, with a tie going to the earlier vehicle and then the earlier position. If one fits nowhere, or the total travel wouldn't fall, the trip stays whole.
  - Driving two consecutive trips of one vehicle as one, with their stops in the same order. It helps if it keeps the limits and adds no travel, even if the vehicle then waits at a door.
  - Driving one trip backwards. It helps if it keeps the limits, adds no travel, and cuts that vehicle's total waiting at stops. Waiting at the depot doesn't count.
- To make room, one stop moves to any position in another vehicle's tour, idle or not, and the unserved stop takes any position in the trip that it left. Only the two finished tours have to keep their limits, and it's done however much travel it adds.
- Emptying, making room, and joining and reversing trips belong to planning alone. They never give a worse plan than savings and the moves reach by themselves.
- If any vehicle reloads, the day is also planned as if none could. If that plan is the better, planning goes on from it with the reload times.
- If stops are left unserved, the day is also planned with only the vehicles of the greatest capacity, of the two greatest and of the three greatest, in the fleet's order. If one of those plans serves more stops, planning goes on from it with the other vehicles idle, whichever trips would have gone first.
