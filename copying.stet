// The habit of copying: a newcomer links to a node that its model is linked to. The model is its
// first neighbor, or failing that a peer.

import random { Rng }
import ./draws { draws_per_search }
import ./growth_tables { GrowthTables }
import ./topology { Node, Topology }

pub data Copied { partner: Node, model: Node }

// Returns none if the newcomer has no link yet, or if neither search finds a partner.
pub fn find_link_to_copy<K: Key + Copy + Owned>(
  topology: Topology<K>,
  edit tables: GrowthTables<K>,
  newcomer: Node,
  edit rng: Rng,
) -> Copied? {
  claim if result is some(copied) { topology.are_linked(copied.model, copied.partner) }
  claim identical(tables.lottery, old tables.lottery)

  if topology.degree(newcomer) == 0 { return none }

  // A newcomer only gains links while it chooses them, so they're in the order it made them.
  first = topology.neighbors[newcomer].key_at(0)
  copy_neighbor(topology, newcomer, first, edit rng)
    else copy_peer(topology, edit tables, newcomer, first, edit rng)
}

fn copy_neighbor<K: Key + Copy + Owned>(
  topology: Topology<K>,
  newcomer: Node,
  first: Node,
  edit rng: Rng,
) -> Copied? {
  for _ in 0..draws_per_search {
    partner = topology.random_neighbor(first, edit rng) else panic("a neighbor has a link")
    if topology.can_link(newcomer, partner) { return Copied { partner, model: first } }
  }

  none
}

// Searches the neighbors of a newcomer's peers, if its kind may not be linked to itself.
fn copy_peer<K: Key + Copy + Owned>(
  topology: Topology<K>,
  edit tables: GrowthTables<K>,
  newcomer: Node,
  first: Node,
  edit rng: Rng,
) -> Copied? {
  kind = topology.kinds[newcomer]
  if topology.pairing.allows(kind, kind) { return none }

  // Where the other side is tiny, a search for nobody would double the time that growing takes.
  if topology.degree(newcomer) == tables.lottery.groups.candidate_count(newcomer) { return none }

  for _ in 0..draws_per_search {
    peer = try tables.pick_peer(topology, newcomer, first, edit rng)
    partner = topology.random_neighbor(peer, edit rng) else panic("a peer has a link")
    if topology.can_link(newcomer, partner) { return Copied { partner, model: peer } }
  }

  none
}
