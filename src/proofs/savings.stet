// Why sorting trips by rank puts the neediest first.
part of savings

spec fn DraftTrip.has_rank(self, times: TravelTimes, choices: [Int], rank: Rank) -> Bool {
  (every member in @members { member < choices.size and rank.0 <= choices[member] })
    and (any member in @members { choices.get(member) == rank.0 })
    and rank.1 == -@members.size
    and rank.2 == round_trip_travel(times, @tail.stops)
}

spec fn is_rank_of(times: TravelTimes, kinds: [Vehicle], rank: Rank, stops: [Stop]) -> Bool {
  (every stop in stops { rank.0 <= choices_for(times, kinds, stop) })
    and (any stop in stops { rank.0 == choices_for(times, kinds, stop) })
    and rank.1 == -stops.size
    and rank.2 == round_trip_travel(times, stops)
}

proof fn rank_is_of_stops(
  times: TravelTimes,
  stops: [Stop],
  kinds: [Vehicle],
  choices: [Int],
  trip: DraftTrip,
  rank: Rank,
) {
  require trip.is_valid(times, stops), trip.has_rank(times, choices, rank)
  require choices.size == stops.size,
    every at, stop in stops { choices[at] == choices_for(times, kinds, stop) }
  claim is_rank_of(times, kinds, rank, trip.tail.stops)
}

proof fn ranks_decide(
  times: TravelTimes,
  kinds: [Vehicle],
  a_rank: Rank,
  b_rank: Rank,
  a: [Stop],
  b: [Stop],
) {
  require is_rank_of(times, kinds, a_rank, a), is_rank_of(times, kinds, b_rank, b), a_rank <= b_rank
  claim may_go_before(times, kinds, a, b)
}
