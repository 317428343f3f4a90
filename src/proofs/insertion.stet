// What one insertion does to a schedule.
part of insertion

proof fn insertion_extends(
  times: TravelTimes,
  before: Schedule,
  after: Schedule,
  slot: Int,
  at: Int,
  stop: Stop,
) {
  require before.is_valid(times), 0 <= slot < before.slots.size
  require fits_at(times, before.slots[slot], at, stop),
    after.trips == with_stop(before.trips, slot, at, stop)
  claim after.extends(before)

  longer = inserted(before.slots[slot].stops, at, stop)
  schedule.slot_is_exact(times, before, slot, at, longer)
  rules.slot_totals(times, before.trips, slot, longer)
  if slot > 1 { rules.earlier_slots_are_kept(before.trips, slot, longer, 1) }
}

proof fn insertion_is_cheapest(
  times: TravelTimes,
  schedules: [Schedule],
  stop: Stop,
  vehicle: Int,
  slot: Int,
  gap: Gap,
) {
  require are_valid(times, schedules), 0 <= vehicle < schedules.size

  spec chosen = schedules[vehicle]

  require 0 <= slot < chosen.slots.size, gap.fits(times, chosen.slots[slot], stop)
  require every each in schedules {
    every route in each.slots { costs_at_least(times, route, stop, gap.extra_travel) }
  }

  claim is_cheapest(times, schedules, stop, vehicle, with_stop(chosen.trips, slot, gap.at, stop))

  rules.slot_totals(times, chosen.trips, slot, inserted(chosen.slots[slot].stops, gap.at, stop))
}
