# Notes

## Open questions
- **May a vehicle reload and go out again?** Taken as no: each makes at most one tour. To allow two, list it twice, with shifts that don't overlap.
- **When is a stop "already made"?** Taken as soon as its vehicle has set off for it, by the plan's own times, since travel times say nothing about turning round between two places.
- **What does "anywhere in the returned tours" mean once the day has begun?** Taken as anywhere that's still ahead. Idle vehicles count too.
- **Does a late request need goods from the depot?** Taken as no, so a vehicle that's out may take it. Its load still counts with all the tour's others, made or not.

## Rules that must always hold
1. Each of my stops is in exactly one tour, once, or else in the unserved list.
2. No vehicle is given more than it can carry.
3. No service starts outside its window, and no vehicle is out outside its shift.
4. A driver can keep the times: they allow for all travel, waiting and service.
5. A stop is left unserved only if it can't be inserted anywhere in the returned tours.
6. A late request doesn't disturb a stop that's already made, and takes no stop off its tour or out of its order.
7. Improving the tours never adds travel or drops a stop.
8. A late request goes where it adds the least travel, and is unserved only if it fits nowhere.
9. No call panics or runs forever, so the day's plan is never lost.

## Other rules
- A vehicle leaves the depot just in time for its first stop. After that it drives on as each service ends, and waits at the next stop.
- A vehicle that's due to drive on at exactly `now` can still be sent elsewhere. One that's on its way back to the depot takes nothing more.
- A late request's `now` can't be earlier than the last one's.
- After each late request the unserved stops are tried again, so one of them may join a tour. The request is placed first, by its own travel alone.
- Serving a stop comes before saving travel, and using another vehicle costs nothing but its travel.
- When trips compete for vehicles, one with a stop that few kinds of vehicle can serve goes first, then the one with the most stops, then the one with the least travel from the depot and back. Each gets the smallest vehicle that can make it: the least capacity, and then the shortest shift.
- If some windows don't overlap, a second search leaves out the joins that force a wait, and the better plan is kept.
