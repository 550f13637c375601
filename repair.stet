// Finishes a network in which pairing rules have left some nodes short of their degrees.
//
// Two nodes that are short can't always be linked to each other. So one of them takes over a link
// from some other node, which is then short instead. This goes on at random until two that can be
// linked are short together.

import random { Rng }
import ./draws
import ./groups { Group, Groups }
import ./topology { Node, Topology }

// Never takes a node past its degree. It stops when none is short, or when it has gained no link
// in `patience` tries for each node and link of the finished network.
pub fn repair<K: Key + Copy + Owned>(
  edit topology: Topology<K>,
  groups: Groups<K>,
  degrees: [Int],
  patience: u32,
  edit rng: Rng,
) {
  claim topology.has_same_nodes(old topology)
  claim if (old topology).has_degrees(degrees) { identical(topology, old topology) }

  if topology.has_degrees(degrees) { return }

  // For each group, its nodes that have too few links.
  var short = groups.members.map(members => {
    Set.of(members.filter(node => topology.degree(node) < degrees[node]))
  })

  allowed_tries = i128(patience) * i128(degrees.size + degrees.sum() / 2)
  var fruitless_tries = 0
  while fruitless_tries < allowed_tries {
    fruitless_tries += 1
    node = random_short_node(short, groups.all, edit rng) else return
    partner = propose_partner(topology, groups, short, node, edit rng) else continue
    if topology.degree(partner) < degrees[partner] {
      fruitless_tries = 0
    } else {
      loser = topology.random_neighbor(partner, edit rng) else continue
      topology.unlink(partner, loser)
      short[groups.of_node[loser]].add(loser)
    }

    topology.link(node, partner)
    for end in [node, partner] {
      if topology.degree(end) == degrees[end] { short[groups.of_node[end]].swap_remove(end) }
    }
  }
}

// Tries a node that's short too, and then any node of an allowed kind.
fn propose_partner<K: Key + Copy + Owned>(
  topology: Topology<K>,
  groups: Groups<K>,
  short: [Set<Node>],
  node: Node,
  edit rng: Rng,
) -> Node? {
  claim if result is some(partner) { topology.can_link(node, partner) }

  also_short = random_short_node(short, groups.open_to(node), edit rng)
  if also_short is some(partner) and topology.can_link(node, partner) { return partner }

  candidate = try groups.random_candidate(node, edit rng)
  if topology.can_link(node, candidate) { candidate } else { none }
}

fn random_short_node(short: [Set<Node>], among: [Group], edit rng: Rng) -> Node? {
  group = try draws.weighted(among, each => short[each].size, edit rng)
  short[group].key_at(rng.below(short[group].size))
}
