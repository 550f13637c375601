// The tables that growth keeps between calls, so that a newcomer needn't read the whole network.
// Only growing fills them, so they cost other networks nothing.
//
// Each `note_` method is called just after the topology has changed, and tells the tables that
// care.

import random { Rng }
import ./lottery { Lottery }
import ./peers { Peers }
import ./strangers { Strangers }
import ./topology { Node, Topology }

pub type GrowthTables<K: Key + Copy + Owned> {
  pub readonly lottery: Lottery<K> = Lottery.empty(),
  peers: Peers<K> = Peers.empty(),
  strangers: Strangers = Strangers.empty(),
}

pub fn GrowthTables.empty() -> GrowthTables<K> { GrowthTables {} }

// Lets the nodes that have joined since the last call be drawn by popularity. The other two tables
// read the topology when they're drawn from.
pub fn GrowthTables.add_new_nodes(edit self, topology: Topology<K>) {
  proved require @lottery.counts_first_nodes(topology)

  @lottery.add_new_nodes(topology)
}

// A new link only takes a stranger away. Each draw weeds those out, so `strangers` isn't told.
pub fn GrowthTables.note_link(edit self, topology: Topology<K>, a: Node, b: Node) {
  @lottery.note_link(a, b)
  @peers.note_link(topology, a, b)
}

pub fn GrowthTables.note_unlink(edit self, topology: Topology<K>, a: Node, b: Node) {
  @lottery.note_unlink(a, b)
  @peers.note_unlink(topology, a, b)
  @strangers.note_unlink(a, b)
}

// The node has already lost its links.
pub fn GrowthTables.note_left(edit self, node: Node) {
  proved require node >= @lottery.node_count() or @lottery.groups.is_member(node)

  @lottery.note_left(node)
  @peers.note_left(node)
  @strangers.note_left(node)
}

// A draw of a peer or a stranger may add to its table, which is why these two edit.
pub fn GrowthTables.pick_peer(
  edit self,
  topology: Topology<K>,
  node: Node,
  hub: Node,
  edit rng: Rng,
) -> Node? {
  @peers.pick(topology, node, hub, edit rng)
}

pub fn GrowthTables.pick_stranger(
  edit self,
  topology: Topology<K>,
  node: Node,
  edit rng: Rng,
) -> Node? {
  proved require @lottery.counts_all_nodes(topology)

  @strangers.pick(topology, @lottery, node, edit rng)
}
