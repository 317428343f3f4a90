# Notes

## Open questions
- Should two trips be joined if the van then waits at a door? With a stop at 10 that closes at 20, and one at -10 that opens at 400, one trip has the same travel as two. So the rule for joining has the van wait six hours at the second stop, where it would have been free at the depot, and a request at 30 for 60 to 120 is unserved. For now they're joined, as the rule says.
- May a day that serves every stop take longer to plan, to keep rule 13? If it needs reloading to do so, though the fleet could carry the whole load at once, the larger vehicles' plans with no reload times have to be tried too. That's up to five searches in place of two. For now rule 13 comes first.

## Rules that must always hold
1. Each of my stops that isn't cancelled is in exactly one tour, once, or else in the unserved list.
2. No vehicle is given more than it can carry on one trip.
3. No service starts outside its window, and no vehicle is out outside its shift.
4. A driver can keep the times: they allow for all travel, waiting and service.
5. A stop is left unserved only if it fits at no position in the returned tours.
6. A late request doesn't disturb a stop that's already made, and takes no stop off its trip or out of its order. It splits no trip and joins none.
7. Moves, swaps and emptying a trip never add travel or drop a stop.
8. A late request goes where it adds the least travel, and is unserved only if it fits nowhere.
9. No call panics or runs forever, so the day's plan is never lost.
10. Neither emptying a trip nor making room loses a served stop, or breaks a capacity, a window or a shift.
11. When the day is planned, no stop is unserved that moving one other stop to another vehicle would make room for.
12. A vehicle's trips never overlap: each leaves at least the reload time after the one before is back, and all lie within the shift. A vehicle with no reload time makes one trip at most.
13. A day is never planned worse than with no reload times: it serves more stops, or as many with no more travel.
14. A cancelled stop is in no tour, and isn't in the unserved list.
15. A cancellation changes nothing that a vehicle has set off for, and plans nothing in the past.
16. A cancellation that fails changes nothing.
17. Adding vehicles that are smaller than all of mine never serves fewer stops, if mine have three different capacities at most.
18. Changing a window never costs any served stop its place, changes nothing that a vehicle has set off for, and plans nothing in the past. A change that fails changes nothing.
19. A window that contains the old one is never refused for not fitting.

## Other rules
- A vehicle that has a reload time, even 0, may make any number of trips. A trip has at least one stop, and no stop's load is split. Serving a stop at the depot's own place isn't a reload.
- A vehicle is ready when its shift opens, and again when the reload time has passed since its last return, even if the request that sends it out came later. No reload comes before the first trip or after the last, and reloading isn't travel.
- A position is any gap in any trip, an idle vehicle's first trip, or a new trip before, between or after a reloading vehicle's trips. A stop fits there if the vehicle's whole day, timed afresh, keeps its capacity, windows and shift.
- A stop is made once its vehicle has set off for it, by the plan's own times, even if the vehicle then waits there.
- Once the day has begun, rule 5 covers the positions still ahead, idle vehicles included. A trip that has left keeps its departure, and nothing goes before it.
- A late request needs no goods from the depot, and its load counts with all the others of its own trip, made or not.
- An unserved stop joins a tour as soon as it fits, even in the gap that a cancellation or a changed window leaves. The answers of `insert`, `cancel` and `change_window` speak only of the stop that they were given.
- A vehicle leaves the depot just in time for each trip's first stop, but never before it's ready, or before the request, cancellation or window change that it was timed for. After that it drives on as each service ends, and waits at the next stop.
- A vehicle that's due to drive on at exactly `now` can still be sent elsewhere. One that's on its way back to the depot takes nothing more on that trip.
- Late requests, cancellations and window changes share one clock: `now` can't be earlier than the last of them that succeeded.
- The plan forgets a cancelled stop, so its id is free again, and its load no longer counts even on a trip that has left. A stop that's made can't be cancelled.
- After a cancellation the vehicle's other stops keep their trip and order, and the rest of its day is timed afresh. A trip that loses its last stop goes, with its reload. No other vehicle's tour changes.
- A cancellation fails for the first of these that applies: a time that's too early, an unknown id, a stop that's made, and a stop that's needed as a shortcut. The last is judged before any unserved stop is tried in its place.
- When a served stop's window changes, it keeps its vehicle, its trip and its place in the order, and the rest of that vehicle's day is timed afresh. No other vehicle's tour changes. An unserved stop gets the new window, and is then placed like a late request. Either keeps its place in `plan.stops`.
- A window change fails for the first of these that applies: a time that's too early, an unknown id, a stop that's made, and a new window with which the stop's vehicle would miss a window or overrun its shift. The last is judged with the stop where it is, even if it would fit elsewhere, and never applies to an unserved stop.
- A late request is placed by its own travel alone, before the unserved stops are tried again. A tie goes to the vehicle with the least capacity, then to the earlier vehicle, then to an existing trip before a new one, and then to the earlier position.
- A stop that fits is served, however much travel it adds, and using another vehicle or trip costs nothing but its travel.
- Planning doesn't end while the total travel would fall by moving a stop to any position, or by swapping two trips' stops or tails, even if both trips are one vehicle's. A trip that loses its last stop goes, with its reload.
- Nor does it end while emptying a trip would lower the total travel. Its stops go in visiting order, each where it adds the least travel in the other trips that exist, its own vehicle's included, with a tie going to the earlier vehicle and then the earlier position. If one fits nowhere, or the travel wouldn't fall, the trip stays whole. A vehicle with no trip left is idle like any other.
- Nor does it end while two consecutive trips of one vehicle could be driven as one, with their stops in the same order, within its limits and with no more travel.
- Nor while driving one trip backwards would keep its vehicle's limits, add no travel, and cut that vehicle's total waiting at stops. Waiting at the depot doesn't count.
- To make room, one stop moves to any position in another vehicle's tour, idle or not, and the unserved stop takes any position in the trip that it left. Only the two finished tours have to keep their limits, and it's done however much travel it adds.
- Emptying, making room, and joining and reversing trips belong to planning alone, and never to a late request, a cancellation or a window change. They never give a worse plan than savings and the moves reach by themselves: it serves more stops, or as many with no more travel.
- When trips compete for vehicles, one with a stop that few kinds of vehicle can serve goes first, then the one with the most stops, then the one with the least travel from the depot and back. Each gets the smallest vehicle that can make it: the least capacity, and then the shortest shift. For a vehicle that reloads, each free time before, between or after its trips counts here as a shift of its own.
- If some windows don't overlap, a second search leaves out the joins that force a wait between the two stops that meet, or anywhere in the trip if any vehicle reloads. The plan that serves more stops is kept, or else the one with less travel. Only that one has trips emptied and room made.
- If any vehicle reloads, the day is also planned as if none could. If that plan is the better, planning goes on from it with the reload times.
- If stops are left unserved, the day is also planned with only the vehicles of the greatest capacity, of the two greatest and of the three greatest, in the fleet's order. If one of those plans serves more stops, planning goes on from it with the other vehicles idle, whichever trips would have gone first.
