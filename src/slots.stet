// How the slots of a vehicle's day are numbered. A slot is one of its trips, or the place for a new
// trip before, between or after them. A day with two trips has five:
//
//     slot 0    slot 1    slot 2    slot 3    slot 4
//     (new)     trip 0    (new)     trip 1    (new)
//
// So adding or removing a trip renumbers the slots after it. Claims do this arithmetic for
// themselves, as in rules.stet, so that they don't share a slip with the code.

pub fn slot_count(trip_count: Size) -> Int { 2 * trip_count + 1 }

pub fn slot_of_trip(trip: Size) -> Int { 2 * trip + 1 }

pub fn holds_trip(slot: Size) -> Bool { slot % 2 == 1 }

// This is also the number of the slot's own trip, or the one that a new trip there would get.
pub fn trips_before(slot: Size) -> Size { slot / 2 }

// After the last trip, this is the number of trips.
pub fn first_trip_after(slot: Size) -> Size { (slot + 1) / 2 }
