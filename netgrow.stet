// Grows synthetic networks that have hubs and cliques, as real ones do.
//
// No network has a self-link, a duplicate link, or a link that its Pairing forbids.

pub module

import ./pairing as pairings
import ./topology as topologies { Topology }

pub type Pairing<K: Key + Copy + Owned> = pairings.Pairing<K>
pub type Node = topologies.Node
pub type Link = topologies.Link
pub type LinkError = topologies.LinkError

// A network whose nodes each have a kind of type K.
pub type Network<K: Key + Copy + Owned> { topology: Topology<K> }

// Returns a network that has no nodes yet.
pub fn Network.new(take pairing: Pairing<K>) -> Network<K> {
  Network { topology: Topology.new(pairing) }
}

pub fn Network.pairing(self) -> read Pairing<K> { @topology.pairing }

pub fn Network.node_count(self) -> Size { @topology.node_count() }

pub fn Network.kind(self, node: Node) -> read K {
  require node < @node_count()

  @topology.kinds[node]
}

pub fn Network.neighbors(self, node: Node) -> read Set<Node> {
  require node < @node_count()

  @topology.neighbors[node]
}

// The number of links that a node has.
pub fn Network.degree(self, node: Node) -> Size {
  require node < @node_count()

  @topology.degree(node)
}

// Returns false if either node doesn't exist.
pub fn Network.are_linked(self, a: Int, b: Int) -> Bool { @topology.are_linked(a, b) }

// Lists each link once.
pub fn Network.links(self) -> List<Link> {
  claim every link: Link {
    result.count_of(link) == Int(@are_linked(link.low, link.high))
  }

  @topology.links()
}

// Adds a node that has no links.
pub fn Network.add_node(edit self, take kind: K) -> Node { @topology.add_node(kind) }

pub fn Network.link(edit self, a: Int, b: Int) fails LinkError {
  if @topology.link_refusal(a, b) is some(reason) { fail reason }
  @topology.link(a, b)
}

// Removes a link. Returns false if there wasn't one.
pub fn Network.unlink(edit self, a: Int, b: Int) -> Bool {
  if not @are_linked(a, b) { return false }
  @topology.unlink(a, b)
  true
}
