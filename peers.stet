// Draws a node's peers, which are the other nodes of its kind that share one of its neighbors.

import random { Rng }
import ./draws { draws_per_search }
import ./topology { Node, Topology }

pub type Peers<K: Key + Copy + Owned> {
  // A node's neighbors of each kind that has turned out to be rare among them. They're kept because
  // finding them again would mean reading all of a hub's links for each newcomer.
  rare: Map<Node, Map<K, Set<Node>>>,
}

pub fn Peers.new() -> Peers<K> { Peers { rare: Map() } }

// Picks another node of this one's kind that's linked to the hub, each equally likely. Returns none
// only if there's no such node.
pub fn Peers.draw(edit self, topology: Topology<K>, node: Node, hub: Node, edit rng: Rng) -> Node? {
  require topology.are_linked(node, hub)

  kind = topology.kinds[node]
  for _ in 0..draws_per_search {
    other = topology.random_neighbor(hub, edit rng) else panic("the hub is linked to the node")
    if other != node and topology.kinds[other] == kind { return other }
  }

  edit same_kind = @rare.get_or_insert(hub, Map()).get_or_insert_by(
    kind,
    () => topology.neighbors[hub].filter(each => topology.kinds[each] == kind),
  )
  if same_kind.size == 1 { return none }

  // The node is one of these itself. If it's drawn, the last one stands in for it.
  last = same_kind.size - 1
  drawn = same_kind.key_at(rng.below(last))
  if drawn == node { same_kind.key_at(last) } else { drawn }
}

// Notes that a link between these nodes has just been made or removed.
pub fn Peers.note_change(edit self, topology: Topology<K>, a: Node, b: Node) {
  if @rare.is_empty() { return }  // This is usual, and saves two lookups for each link.

  for (hub, other) in [(a, b), (b, a)] {
    edit by_kind = @rare.get(hub) else continue
    edit same_kind = by_kind.get(topology.kinds[other]) else continue
    if topology.are_linked(a, b) { same_kind.add(other) } else { same_kind.swap_remove(other) }
  }
}

// Frees what was kept for a hub that has left.
pub fn Peers.forget(edit self, hub: Node) { _ = @rare.swap_remove(hub) }
