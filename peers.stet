// Draws a node's peers, which are the other nodes of its kind that share one of its neighbors.

import random { Rng }
import ./draws { draws_per_search }
import ./topology { Node, Topology }

pub type Peers<K: Key + Copy + Owned> {
  // A node's neighbors of each kind that has turned out to be rare among them. They're kept because
  // finding them again would mean reading all of a hub's links for each newcomer.
  rare: Map<Node, Map<K, Set<Node>>>,
}

pub fn Peers.empty() -> Peers<K> { Peers { rare: Map() } }

// Picks another node of this one's kind that's linked to the hub, each equally likely. Returns none
// only if there's no such node.
pub fn Peers.pick(edit self, topology: Topology<K>, node: Node, hub: Node, edit rng: Rng) -> Node? {
  require topology.are_linked(node, hub)

  kind = topology.kinds[node]
  for _ in 0..draws_per_search {
    other = topology.random_neighbor(hub, edit rng) else panic("the hub is linked to the node")
    if other != node and topology.kinds[other] == kind { return other }
  }

  edit same_kind = @rare.get_or_insert(hub, Map()).get_or_insert_by(
    kind,
    () => topology.neighbors[hub].filter(each => topology.kinds[each] == kind),
  )
  if same_kind.size == 1 { return none }

  // The node is one of these itself. If it's drawn, the last one stands in for it.
  last = same_kind.size - 1
  drawn = same_kind.key_at(rng.below(last))
  if drawn == node { same_kind.key_at(last) } else { drawn }
}

pub fn Peers.note_link(edit self, topology: Topology<K>, a: Node, b: Node) {
  if @rare.is_empty() { return }  // This is usual, and saves two lookups for each link.

  if edit @kept(a, topology.kinds[b]) is some(same_kind) { same_kind.add(b) }
  if edit @kept(b, topology.kinds[a]) is some(same_kind) { same_kind.add(a) }
}

pub fn Peers.note_unlink(edit self, topology: Topology<K>, a: Node, b: Node) {
  if @rare.is_empty() { return }

  if edit @kept(a, topology.kinds[b]) is some(same_kind) { same_kind.swap_remove(b) }
  if edit @kept(b, topology.kinds[a]) is some(same_kind) { same_kind.swap_remove(a) }
}

// Frees what was kept for a hub that has left.
pub fn Peers.note_left(edit self, hub: Node) { _ = @rare.swap_remove(hub) }

// A hub's neighbors of this kind, if they're being kept.
fn Peers.kept(self, hub: Node, kind: K) -> edit Set<Node>? { (try @rare.get(hub)).get(kind) }
