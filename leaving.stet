// Chooses who leaves a growing network, and which of its neighbors then find each other.

import random { Rng }
import ./draws { draws_per_search }
import ./lottery { Lottery }
import ./recipes { Leavers }
import ./topology { Node, Topology }

// Picks a present node that's neither the newcomer nor of a kind that never leaves. Returns none
// only if there's no such node.
pub fn draw_leaver<K: Key + Copy + Owned>(
  topology: Topology<K>,
  lottery: Lottery<K>,
  newcomer: Node,
  leavers: Leavers,
  never_leave: [K],
  edit rng: Rng,
) -> Node? {
  proved require lottery.counts_all_nodes(topology)
  claim if result is some(node) {
    topology.is_present(node) and node != newcomer and not never_leave.has(topology.kinds[node])
  }

  groups = lottery.groups
  among = groups.all_except(never_leave)
  if groups.member_count(among) == Int(among.has(groups.of_node[newcomer])) { return none }

  loop {
    drawn = match leavers {
      :anyone | :loners => groups.random_member(among, edit rng)
      :hubs => lottery.try_ticket(topology, among, edit rng)
    }

    node = drawn else continue
    if node == newcomer { continue }

    // On average, finding a loner takes one draw for each link that it has to lose, and one more.
    if leavers != :loners or rng.below(topology.degree(node) + 1) == 0 { return node }
  }
}

// Picks one of a leaver's former neighbors that the one at this position can be linked to, each
// equally likely. It gives up if they're rare, or else each would cost a pass over all the others.
pub fn fellow_neighbor<K: Key + Copy + Owned>(
  topology: Topology<K>,
  former: [Node],
  at: Size,
  edit rng: Rng,
) -> Node? {
  require at < former.size

  if former.size == 1 { return none }
  for _ in 0..draws_per_search {
    drawn = rng.below(former.size - 1)
    other = former[if drawn < at { drawn } else { drawn + 1 }]
    if topology.can_link(former[at], other) { return other }
  }

  none
}
