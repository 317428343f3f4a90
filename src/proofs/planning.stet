// How the plans for two fleets compare, when one has smaller vehicles or reload times as well.
part of planning

proof fn filtering_twice(fleet: [Vehicle], first: Int, second: Int) {
  claim at_least(at_least(fleet, first), second) == at_least(fleet, max(first, second))

  if fleet.size > 0 { filtering_twice(fleet[..fleet.size - 1], first, second) }
}

proof fn filtering_keeps_order(fleet: [Vehicle], least: Int, at: Int) {
  require 0 <= at < fleet.size

  spec count = at_least(fleet[..at], least).size

  claim at_least(fleet[..at + 1], least).size == count + Int(fleet[at].capacity >= least)
  claim if fleet[at].capacity >= least { at_least(fleet, least).get(count) == fleet[at] }

  prove at_least(fleet, least)
    == at_least(fleet[..at], least)
      + at_least([fleet[at]], least)
      + at_least(fleet[at + 1..], least)
}

proof fn reloads_are_not_capacities(fleet: [Vehicle], least: Int) {
  claim at_least(without_reloads(fleet), least) == without_reloads(at_least(fleet, least))
  claim can_any_reload(fleet) or not can_any_reload(at_least(fleet, least))

  if fleet.size > 0 { reloads_are_not_capacities(fleet[..fleet.size - 1], least) }
}
