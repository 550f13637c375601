// The last stage of a build, which takes over links at random until two nodes that can be linked
// are short together.

import random { Rng }
import ./draws
import ./groups { Group, Groups }
import ./topology { Node, Topology }

// Never takes a node past its degree. It stops when none is short, or when it has gained no link
// in `patience` tries for each node and link of the finished network.
pub fn search_at_random<K: Key + Copy + Owned>(
  edit topology: Topology<K>,
  groups: Groups<K>,
  degrees: [Int],
  patience: u32,
  edit rng: Rng,
) {
  proved require groups.opens_allowed_pairs(topology) and topology.is_within(degrees)
  claim topology.has_same_nodes(old topology)
  claim never panics except [prelude.Slice.sum]
  claim terminates
  claim if (old topology).has_degrees(degrees) { identical(topology, old topology) }

  if topology.has_degrees(degrees) { return }

  var short = find_short(topology, groups, degrees)
  allowed_tries = i128(patience) * i128(degrees.size + degrees.sum() / 2)
  var fruitless_tries = i128(0)
  while fruitless_tries < allowed_tries {
    invariant topology.has_same_nodes(old topology)
    invariant are_short(short, topology, groups, degrees)
    decreases (degrees.sum() - topology.end_count(), allowed_tries - fruitless_tries)

    prove topology.end_count() <= degrees.sum()
    fruitless_tries += 1
    node = random_short_node(short, groups.all, edit rng) else return
    partner = propose_partner(topology, groups, short, node, edit rng) else continue
    if topology.degree(partner) < degrees[partner] {
      fruitless_tries = 0
    } else {
      loser = topology.random_neighbor(partner, edit rng) else continue
      remove_link(edit topology, edit short, groups, degrees, partner, loser)
    }

    add_link(edit topology, edit short, groups, degrees, node, partner)
  }
}

// For each group, its nodes that have too few links.
fn find_short<K: Key + Copy + Owned>(
  topology: Topology<K>,
  groups: Groups<K>,
  degrees: [Int],
) -> List<Set<Node>> {
  proved require groups.opens_allowed_pairs(topology) and topology.is_within(degrees)
  claim are_short(result, topology, groups, degrees)

  var short = List.filled(groups.count(), Set<Node>())
  for node, degree in degrees {
    invariant are_short(short, topology, groups, degrees)

    if topology.degree(node) < degree { short[groups.of_node[node]].add(node) }
  }

  short
}

// The partner isn't noted as short, since it's about to get another link.
fn remove_link<K: Key + Copy + Owned>(
  edit topology: Topology<K>,
  edit short: List<Set<Node>>,
  groups: Groups<K>,
  degrees: [Int],
  partner: Node,
  loser: Node,
) {
  proved require topology.are_linked(partner, loser)
  proved require are_short(short, topology, groups, degrees)
  claim are_short(short, topology, groups, degrees)
  claim topology.end_count() == (old topology).end_count() - 2

  topology.unlink(partner, loser)
  short[groups.of_node[loser]].add(loser)
}

fn add_link<K: Key + Copy + Owned>(
  edit topology: Topology<K>,
  edit short: List<Set<Node>>,
  groups: Groups<K>,
  degrees: [Int],
  a: Node,
  b: Node,
) {
  proved require topology.can_link(a, b) and are_short(short, topology, groups, degrees)
  proved require topology.degree(a) < degrees[a] and topology.degree(b) < degrees[b]
  claim are_short(short, topology, groups, degrees)
  claim topology.end_count() == (old topology).end_count() + 2

  topology.link(a, b)
  if topology.degree(a) == degrees[a] { short[groups.of_node[a]].swap_remove(a) }
  if topology.degree(b) == degrees[b] { short[groups.of_node[b]].swap_remove(b) }
}

// Whether no node has too many links, and each set holds only nodes of its group that have too few.
spec fn are_short<K: Key + Copy + Owned>(
  short: [Set<Node>],
  topology: Topology<K>,
  groups: Groups<K>,
  degrees: [Int],
) -> Bool {
  topology.is_within(degrees)
    and groups.of_node.size == degrees.size
    and short.size == groups.count()
    and every group, nodes in short {
      every node: Node {
        if nodes.has(node) {
          node < degrees.size
            and groups.of_node[node] == group
            and topology.degree(node) < degrees[node]
        }
      }
    }
}

// Tries a node that's short too, and then any node of an allowed kind.
fn propose_partner<K: Key + Copy + Owned>(
  topology: Topology<K>,
  groups: Groups<K>,
  short: [Set<Node>],
  node: Node,
  edit rng: Rng,
) -> Node? {
  proved require node < groups.of_node.size and short.size == groups.count()
  claim never panics except [prelude.Slice.sum]
  claim if result is some(partner) { topology.can_link(node, partner) }

  also_short = random_short_node(short, groups.open_to(node), edit rng)
  if also_short is some(partner) and topology.can_link(node, partner) { return partner }

  candidate = try groups.random_candidate(node, edit rng)
  if topology.can_link(node, candidate) { candidate } else { none }
}

fn random_short_node(short: [Set<Node>], among: [Group], edit rng: Rng) -> Node? {
  proved require every group in among { group < short.size }
  claim never panics except [prelude.Slice.sum]
  claim if result is some(node) {
    any nodes in short { nodes.has(node) }
  }

  group = try draws.weighted(among, each => short[each].size, edit rng)
  short[group].key_at(rng.below(short[group].size))
}
