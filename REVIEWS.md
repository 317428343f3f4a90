# Reviews

## 2027-01-08, at 34a2008
No bug was found.

### What was tried
- About 95,000 random days of up to 14 stops, each with 20 late requests, cancellations and new places, against a model that was written apart from the project's. They had many ties, zero times, amounts up to 10^18, detours that beat the direct way, reused and extreme ids, and calls just before, at and just after a vehicle sets off. Every plan kept its limits, and every later answer, error and timetable agreed.
- 600 days of 60 stops, built from a known timetable that serves them all. With windows of two hours all were served. With 30 minutes up to two weren't, and with single moments up to seven, which a heuristic allows.
- Sixteen awkward kinds of day, such as all stops at one place, one van on hundreds of trips, and a vehicle for every stop. With 1,000 stops, planning took 2 s at most, and a cancellation averaged 13 ms at most, or about three late requests. With 2,000 the slowest plan took 28 s, for stops that can only be reached through their neighbors. Four days of 5,000 stops on reloading vans took 7 to 34 s.
- README.md's three examples, which print what it says.

### For the owner to decide
Each of these follows the written rules, but could hurt a user. The worst is first. Unless a case gives travel times, its stops lie along a road with the depot at 0, and have service 5. Unless it gives a fleet, there's one van with capacity 10 and no reload time.

1. **Changing a window can cost a customer their place.** Stop 1 is at 10, with load 6 and the window 100 to 120. Stop 2 is at 20, with load 6, and is unserved. At 50, stop 1 is cancelled and asked for again with the wider window 100 to 130, which is the ticket's way to change one. Stop 2 takes the van between the two calls, and stop 1 is unserved. Should the customer have the first claim on their own room?
2. **A cancellation can send a van to deliver goods that it never loaded.** Stops at 10, 20 and -30 have load 5 each, and stop 1 has the window 0 to 10. Stop 3 is unserved when the van leaves. At 12 stop 2 is cancelled, and stop 3 joins the trip that's under way. The van is back at 90, where it was due at 50 and going straight home gives 25. The answer is just `:taken_from(0)`. Rule 5 asks for this, and it suits collections. Should a stop that was left behind join a trip that has left?
3. **A cancellation in good time can be refused** (the open question in NOTES.md). The times are `[[0, 10, 21], [10, 0, 10], [21, 10, 0]]`, stops 1 and 2 are at places 1 and 2 with no service, and stop 2's window closes at 20. Cancelling stop 1 at 0 fails with `:needed_as_shortcut`. Rounding alone can cause it: with straight-line times rounded to minutes, 1 of 3,000 cancellations was refused when stops had no service, and none when they had a minute.
4. **Without a window or a shift, a shortcut is cancelled at any cost.** The times are `[[0, 10, 1000000000], [10, 0, 10], [20, 10, 0]]`, where the large number stands for no road, and stops 1 and 2 are at places 1 and 2 with no service. Cancelling stop 1 at 0 succeeds, and the total travel goes from 40 to 1,000,000,020.
5. **A van may reload for nothing.** Stops at 10 and -10 have load 1 each, and the van has the shift 0 to 110 and reload time 60. It makes two trips and is back at 110, though one trip has the same travel and is back at 50. A request at 0, for a stop at 10 with load 1, is then unserved. With no reload time it's served. Should a tie in travel go to fewer trips? In the same way, with two reloading vans and four full loads at 10, one van makes all four trips.
6. **It can be too late to cancel hours before the window opens.** Stop 1 is at 10 with the window 0 to 10, and stop 2 is at 20 with 480 to 500. The van sets off for stop 2 at 15, and waits there from 25. At 16 it's too late to cancel it, and a request at 10 for 100 to 200 is unserved.
7. **Stops are left unserved that a dispatcher could fit in by hand,** as README.md says. Of a stop at 1 with load 10, and stops at 10 and -10 with load 5, only the first is served. Nor is room made during the day: with a stop at 10 with load 4 on the van, a request at 20 with load 7 stays unserved, though nothing has left and an idle van with capacity 4 could take the first stop.

## 2027-01-08, at b1a757e
No bug was found. The review above looked hardest at late requests and cancellations, so this one looked at planning, and at the package as another project gets it from `stet add`.

### What was tried
- 12,000 random days of 15 to 60 stops, with mixed and reloading fleets, against a separate checker of when the search may end. No move, swap, swap of tails or emptied trip would have saved travel in any.
- 3,000 days of 100 stops, each planned again with one thing changed. The trips stayed the same with every amount multiplied by 10^9, the clock moved on by 1.8 × 10^12, or the places renumbered. Another order of stops or vehicles, an extra vehicle or a looser limit sometimes gave a worse plan, as in cases 1, 2 and 7.
- 3,000 days of up to 300 stops, built from a known timetable for unlike vehicles with up to six trips each and little time to spare. About half were served in full, and 4.6% of all stops were unserved. The worst had only deadlines or only opening times: 50 of 300 unserved, and 11 of 30.
- Timings, over random mixes of geography, windows, loads and fleets. Each of 900 days of 1,000 stops took under 2 s. Of 318 days of 2,500, some with half their roads missing or a shift for each vehicle, the slowest took 34 s. Five of the slower kinds took 21 to 100 s and up to 1.6 GB with 5,000 stops. Memory grows with the square of the stops, however few the places: 20,000 parcels for 100 lockers took 10 s, but 9 GB.
- A day that began with no stops, and got 5,000 new places and requests and 1,386 cancellations, took 3 s in all. A copy of its first plan stayed empty.
- A caller can't forge a Plan or edit its fields. One can reach the undocumented `Tour.of`, and overflow it with made-up overlapping trips, but `stet prove` refuses that caller.

### For the owner to decide
Each of these follows the written rules, but could hurt a user. The worst is first. The road, the service and the van are as in the review above.

1. **Adding a small vehicle can turn most customers away.** Ten stops at 10 have load 1, and one at 20 has load 10. The van alone serves ten of the eleven. Add a bike with capacity 1, and only two are served: the van takes the heavy stop, as NOTES.md's rule for competing trips says, and the bike takes one other. On one random day of 100 stops, a small extra vehicle took the unserved from 8 to 37. README.md warns that an overloaded fleet may serve fewer than it could, but says of spare vehicles only that they add a little travel. Should one heavy stop outrank a full trip?
2. **The order of the stops can cost a van its day.** The van has reload time 15. Stop 1 is at 10, and stop 2 is at 20 with the window 400 to 420, each with load 1. The van leaves at 0, waits at stop 2 from 25, and is back at 425. At 20, a request for a stop at 10 with load 1 and the window 60 to 120 is unserved. List the two stops the other way round, and the van is out from 380 to 430 with the same travel, and serves that request. Should a tie in travel go to less waiting?
3. **One mistyped time ends the day's dispatching.** The van has the shift 0 to 480, and stop 1 is at 10 with the window 100 to 200. A request is entered with `now` 5000 in place of 50. It's unserved, but it moves the clock, so a cancellation and a request at 51 both fail for their time. Only a copy kept beforehand, or planning again and repeating every call, undoes it. Should a time after every shift has closed move the clock?
4. **A plan can't be saved and read back.** `json.encode(plan)` doesn't compile, nor does building a Plan from its saved fields. After a restart, a program has to plan the morning's input again and repeat every call in order, which README.md doesn't say. A version with a different search could then give the drivers other tours. Should there be a call that takes up saved tours?
5. **A small late request can use up the only large vehicle.** The day has no stops, vehicle 0 has capacity 10, and vehicle 1 has capacity 1. At 0, a request at 10 with load 1 goes to vehicle 0, and one at 20 with load 10 is then unserved. With the fleet listed the other way round, both are served. Should a tie go to the smallest vehicle, as it does in planning?
6. **A van can stand idle though it could serve every stop.** The roads are a one-way ring from the depot through places 1, 2 and 3, each leg takes 10, and every other time between places is 10^9. There's a stop with load 1 at each. With no shift, the van serves all three and is back at 55. With the shift 0 to 480, all three are unserved, since no one or two of them make a trip. README.md's tested rule that the steps of savings "pass over no stop that a vehicle could serve" reads as if this couldn't happen. Should it tell users to give the time of the quickest way, and never a large number for no road?
7. **A spare van can add more travel than README.md's 1.14 times.** Stops at 20, 20, 10 and 30 have loads 3, 5, 6 and 5. Stops 1 and 3 have the window 0 to 60, and stop 2 has 60 to 120. Two vans with the shift 0 to 240 and reload time 15 drive 100. With three, one drives 120 and two stand idle. Among the days of 100 stops the worst was 1.34 times, and on 12 of the 3,000 a spare van left up to five more stops unserved.
