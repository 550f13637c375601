// Finds the plain reasons that pairing rules bar a list of degrees. A list that has none of them
// may still be out of reach.

part proofs/bars

import ./degree_lists { Table, has_degrees, links_below, links_between }
import ./groups { Group, Groups, amount_of }
import ./pairing { Pairing }
import ./topology { Node, Topology }

// Why no network has some list of degrees under its pairing rules.
pub type Bar =
  // This node asks for more links than there are other nodes that it may be linked to.
  | node_asks_too_much(Shortage)

  // This node's kind may not be linked to itself, and asks for more links in total than all the
  // kinds that it may be linked to.
  | kind_asks_too_much(Shortage)

// `node` is the lowest node for which the reason holds.
pub data Shortage { node: Node, asked: Int, available: Int }

Bar is Shown {
  fn text(self) -> Text {
    match self {
      :node_asks_too_much(Shortage { node, asked, available }) => {
        partners = available.with_noun("possible partner")
        "node {node} asks for {asked.with_noun("link")}, and has {partners}"
      }
      :kind_asks_too_much(Shortage { node, asked, available }) => {
        links = asked.with_noun("link")
        "node {node}'s kind asks for {links}, and its partners for {available.with_commas()}"
      }
    }
  }
}

// Returns the first reason that applies. The topology supplies the rules and the kinds.
pub fn find_bar<K: Key + Copy + Owned>(
  topology: Topology<K>,
  groups: Groups<K>,
  degrees: [Int],
) -> Bar? {
  proved require groups.opens_allowed_pairs(topology) and degrees.size == topology.node_count()
  proved require groups.has_everyone()
  claim if result is not none { is_barred(topology.pairing, topology.kinds, degrees) }
  claim never panics except [prelude.Slice.sum]

  ones = List.filled(degrees.size, 1)
  candidates = groups.open_totals(ones)
  for node, group in groups.of_node {
    proof node_shortage_bars(topology, groups, degrees, ones, node)
    kind = topology.kinds[node]
    asked = degrees[node]
    available = candidates[group] - Int(topology.pairing.allows(kind, kind))
    if asked > available {
      return :node_asks_too_much(Shortage { node, asked, available })
    }
  }

  // A kind that may be linked to itself counts on both sides, so it never asks for too much.
  own_totals = groups.totals(degrees)
  open_totals = groups.open_totals(degrees)
  for node, group in groups.of_node {
    proof kind_shortage_bars(topology, groups, degrees, node)
    (asked, available) = (own_totals[group], open_totals[group])
    if asked > available {
      return :kind_asks_too_much(Shortage { node, asked, available })
    }
  }

  none
}

// Whether no simple network has these degrees and keeps the pairing rules.
pub spec fn is_barred<K: Key + Copy + Owned>(
  pairing: Pairing<K>,
  kinds: [K],
  degrees: [Int],
) -> Bool {
  every table: Table { not is_solution(table, pairing, kinds, degrees) }
}

pub spec fn is_solution<K: Key + Copy + Owned>(
  table: Table,
  pairing: Pairing<K>,
  kinds: [K],
  degrees: [Int],
) -> Bool {
  kinds.size == degrees.size
    and has_degrees(table, degrees)
    and every a in 0..kinds.size, b in 0..kinds.size {
      links_between(table, a, b) == 0 or pairing.allows(kinds[a], kinds[b])
    }
}
