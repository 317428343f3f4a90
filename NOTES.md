# Notes

## Open questions
None.

## Rules that must always hold
1. Each of my stops is in exactly one tour, once, or else in the unserved list.
2. No vehicle is given more than it can carry.
3. No service starts outside its window, and no vehicle is out outside its shift.
4. A driver can keep the times: they allow for all travel, waiting and service.
5. A stop is left unserved only if it can't be inserted anywhere in the returned tours.
6. A late request doesn't disturb a stop that's already made, and takes no stop off its tour or out of its order.
7. Moves, swaps and emptying a tour never add travel or drop a stop.
8. A late request goes where it adds the least travel, and is unserved only if it fits nowhere.
9. No call panics or runs forever, so the day's plan is never lost.
10. Neither emptying a tour nor making room loses a served stop, or breaks a capacity, a window or a shift.
11. When the day is planned, no stop is unserved that moving one other stop to another vehicle would make room for.

## Other rules
- A vehicle makes one tour, so a van that's back at 8:20 takes no request at 9:00, however long its shift. To allow two, list it twice, with shifts that don't overlap.
- A stop is made once its vehicle has set off for it, by the plan's own times, even if the vehicle then waits there.
- Once the day has begun, "anywhere" in rule 5 means anywhere still ahead, idle vehicles included.
- A late request needs no goods from the depot, and its load counts with all the tour's others, made or not.
- An unserved stop joins a tour as soon as it fits, and `insert`'s outcome speaks only of the request.
- A vehicle leaves the depot just in time for its first stop. After that it drives on as each service ends, and waits at the next stop.
- A vehicle that's due to drive on at exactly `now` can still be sent elsewhere. One that's on its way back to the depot takes nothing more.
- A late request's `now` can't be earlier than the last one's.
- A late request is placed by its own travel alone, before the unserved stops are tried again.
- A stop that fits is served, however much travel it adds, and using another vehicle costs nothing but its travel.
- Planning doesn't end while emptying a tour would lower the total travel. Its stops go in visiting order, each where it adds the least travel in the other tours that have stops, with a tie going to the earlier vehicle and then the earlier position. If one fits nowhere, or the travel wouldn't fall, the tour stays whole. An emptied vehicle is idle like any other.
- To make room, one stop moves to any position in another vehicle's tour, idle or not, and the unserved stop takes any position in the tour that it left. Only the two finished tours have to keep their limits, and it's done however much travel it adds.
- Emptying and making room belong to planning alone, and never to a late request. They never give a worse plan than savings and the moves reach by themselves: it serves more stops, or as many with no more travel.
- When trips compete for vehicles, one with a stop that few kinds of vehicle can serve goes first, then the one with the most stops, then the one with the least travel from the depot and back. Each gets the smallest vehicle that can make it: the least capacity, and then the shortest shift.
- If some windows don't overlap, a second search leaves out the joins that force a wait, and the plan that serves more stops is kept, or else the one with less travel. Only that one has tours emptied and room made.
