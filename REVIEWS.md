# Reviews

## 2027-01-08, at 34a2008
No bug was found.

### What was tried
- About 95,000 random days of up to 14 stops, each with 20 late requests, cancellations and new places, against a model that was written apart from the project's. They had many ties, zero times, amounts up to 10^18, detours that beat the direct way, reused and extreme ids, and calls just before, at and just after a vehicle sets off. Every plan kept its limits, and every later answer, error and timetable agreed.
- 600 days of 60 stops, built from a known timetable that serves them all. With windows of two hours all were served. With 30 minutes up to two weren't, and with single moments up to seven, which a heuristic allows.
- Sixteen awkward kinds of day, such as all stops at one place, one van on hundreds of trips, and a vehicle for every stop. With 1,000 stops, planning took 2 s at most, and a cancellation averaged 13 ms at most, or about three late requests. With 2,000 the slowest plan took 28 s, for stops that can only be reached through their neighbors. Four days of 5,000 stops on reloading vans took 7 to 34 s.
- README.md's three examples, which print what it says.

### For the owner to decide
Each of these follows the written rules, but could hurt a user. The worst is first. Unless a case gives travel times, its stops lie along a road with the depot at 0, and have service 5. Unless it gives a fleet, there's one van with capacity 10 and no reload time.

1. **Changing a window can cost a customer their place.** Stop 1 is at 10, with load 6 and the window 100 to 120. Stop 2 is at 20, with load 6, and is unserved. At 50, stop 1 is cancelled and asked for again with the wider window 100 to 130, which is the ticket's way to change one. Stop 2 takes the van between the two calls, and stop 1 is unserved. Should the customer have the first claim on their own room?
2. **A cancellation can send a van to deliver goods that it never loaded.** Stops at 10, 20 and -30 have load 5 each, and stop 1 has the window 0 to 10. Stop 3 is unserved when the van leaves. At 12 stop 2 is cancelled, and stop 3 joins the trip that's under way. The van is back at 90, where it was due at 50 and going straight home gives 25. The answer is just `:taken_from(0)`. Rule 5 asks for this, and it suits collections. Should a stop that was left behind join a trip that has left?
3. **A cancellation in good time can be refused** (the open question in NOTES.md). The times are `[[0, 10, 21], [10, 0, 10], [21, 10, 0]]`, stops 1 and 2 are at places 1 and 2 with no service, and stop 2's window closes at 20. Cancelling stop 1 at 0 fails with `:needed_as_shortcut`. Rounding alone can cause it: with straight-line times rounded to minutes, 1 of 3,000 cancellations was refused when stops had no service, and none when they had a minute.
4. **Without a window or a shift, a shortcut is cancelled at any cost.** The times are `[[0, 10, 1000000000], [10, 0, 10], [20, 10, 0]]`, where the large number stands for no road, and stops 1 and 2 are at places 1 and 2 with no service. Cancelling stop 1 at 0 succeeds, and the total travel goes from 40 to 1,000,000,020.
5. **A van may reload for nothing.** Stops at 10 and -10 have load 1 each, and the van has the shift 0 to 110 and reload time 60. It makes two trips and is back at 110, though one trip has the same travel and is back at 50. A request at 0, for a stop at 10 with load 1, is then unserved. With no reload time it's served. Should a tie in travel go to fewer trips? In the same way, with two reloading vans and four full loads at 10, one van makes all four trips.
6. **It can be too late to cancel hours before the window opens.** Stop 1 is at 10 with the window 0 to 10, and stop 2 is at 20 with 480 to 500. The van sets off for stop 2 at 15, and waits there from 25. At 16 it's too late to cancel it, and a request at 10 for 100 to 200 is unserved.
7. **Stops are left unserved that a dispatcher could fit in by hand,** as README.md says. Of a stop at 1 with load 10, and stops at 10 and -10 with load 5, only the first is served. Nor is room made during the day: with a stop at 10 with load 4 on the van, a request at 20 with load 7 stays unserved, though nothing has left and an idle van with capacity 4 could take the first stop.
