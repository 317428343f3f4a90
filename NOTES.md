# Notes

## Open questions
- **May a vehicle reload and go out again?** Taken as no: each makes at most one tour. To allow two, list it twice, with shifts that don't overlap.
- **When is a stop "already made"?** Taken as soon as its vehicle has set off for it, by the plan's own times, since travel times say nothing about turning round between two places.
- **What does "anywhere in the returned tours" mean once the day has begun?** Taken as anywhere that's still ahead. Idle vehicles count too.

## Rules that must always hold
1. Each of my stops is in exactly one tour, once, or else in the unserved list.
2. No vehicle is given more than it can carry.
3. No service starts outside its window, and no vehicle is out outside its shift.
4. A driver can keep the times: they allow for all travel, waiting and service.
5. A stop is left unserved only if it can't be inserted anywhere in the returned tours.
6. A late request doesn't disturb a stop that's already made, and takes no stop off its tour.
7. Improving the tours never adds travel or drops a stop.
