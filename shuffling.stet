// Shuffles a network's links by swapping their ends, which leaves each node's degree as it was.

import random { Rng }
import ./chains { Move, try_chain }
import ./link_ends { LinkEnds }
import ./topology { Node, Topology }

pub const default_rounds = 10

// Each round tries one swap for each link. A swap is as likely as the one that undoes it, so in the
// long run every network that swaps can reach is equally likely. Without pairing restrictions,
// swaps of two links reach them all. With them, it can take a longer chain.
pub fn shuffle<K: Key + Copy + Owned>(edit topology: Topology<K>, rounds: Size, edit rng: Rng) {
  claim topology.has_same_nodes_and_degrees(old topology)
  claim never panics except [prelude.Slice.sum]

  // No degree changes, so this stays right.
  ends = LinkEnds.new(topology)
  link_count = topology.link_count()
  for _ in 0..rounds {
    invariant topology.has_same_nodes_and_degrees(old topology)

    for _ in 0..link_count {
      a = ends.pick(edit rng) else panic("there's a link")

      // A neighbor of a is listed too, and its group is open to a.
      prove topology.are_linked(a, topology.neighbors[a].key_at(0))
      c = ends.pick_open_to(a, edit rng) else panic("a has a link")
      b = topology.random_neighbor(a, edit rng) else panic("a listed node has a link")
      d = topology.random_neighbor(c, edit rng) else panic("a listed node has a link")
      if not topology.can_link(a, c) { continue }
      if topology.can_link(b, d) {
        swap_ends(edit topology, a, b, c, d)
      } else if topology.keeps_apart(b, d) and not topology.pairing.is_unrestricted() {
        try_chain(edit topology, ends, Move { keeper: a, from: b, to: c }, d, edit rng)
      }
    }
  }
}

// Replaces the links a-b and c-d with a-c and b-d.
fn swap_ends<K: Key + Copy + Owned>(
  edit topology: Topology<K>,
  a: Node,
  b: Node,
  c: Node,
  d: Node,
) {
  proved require topology.are_linked(a, b) and topology.are_linked(c, d)
  proved require topology.can_link(a, c) and topology.can_link(b, d)
  claim topology.has_same_nodes_and_degrees(old topology)

  topology.unlink(a, b)
  topology.unlink(c, d)
  topology.link(a, c)
  topology.link(b, d)
}
