// What the scripts here and in slow/ have in common. It has no `main`, so it isn't a script itself.

import netgrow { Habits, Network, Newcomer, Recipe }

pub type Role = person | page | bot

pub const every_habit = Habits { popularity: 1, copying: 1, triangle_closing: 1 }

pub fn check(holds: Bool, rule: Str) {
  if not holds { panic("broken: {rule}") }
}

pub fn people() -> Recipe<Role> {
  Recipe { newcomers: [Newcomer { kind: :person, links: 3 }], habits: every_habit, rewiring: 0.1 }
}

pub fn kinds_of(network: Network<Role>) -> List<Role> {
  List.filled_by(network.node_count(), node => network.kind(node))
}

pub fn degrees_of(network: Network<Role>) -> List<Int> {
  List.filled_by(network.node_count(), node => network.degree(node))
}
