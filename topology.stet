// The nodes and links of a network, without its history. Every change to a link goes through this
// module, so the claims on Topology hold for every network.

import random { Rng }
import ./pairing { Pairing }
import ./roster { Roster }

// Nodes are numbered from 0, in the order that they joined. One that leaves keeps its number.
pub type Node = Size

// A link has no direction, so it's always written with its lower node first.
pub data Link { low: Node, high: Node } where low < high

pub fn Link.between(a: Node, b: Node) -> Link {
  require a != b

  Link { low: min(a, b), high: max(a, b) }
}

// Why two nodes can't be linked.
pub type LinkError = no_such_node(Int) | self_link | duplicate | forbidden_pairing | has_left(Node)

LinkError is Shown {
  fn text(self) -> Text {
    match self {
      :no_such_node(node) => "the network has no node {node}"
      :self_link => "a node can't be linked to itself"
      :duplicate => "those nodes are already linked"
      :forbidden_pairing => "nodes of those kinds may not be linked"
      :has_left(node) => "node {node} has left the network"
    }
  }
}

// Why one node can't be merged into another.
pub type MergeError = no_such_node(Int) | has_left(Node) | same_node

MergeError is Shown {
  fn text(self) -> Text {
    match self {
      :no_such_node(node) => "the network has no node {node}"
      :has_left(node) => "node {node} has left the network"
      :same_node => "a node can't be merged into itself"
    }
  }
}

// A node's neighbors are a Set, so there's no way to hold a link twice.
pub type Topology<K: Key + Copy + Owned> {
  pub readonly pairing: Pairing<K>,
  pub readonly kinds: List<K>,
  pub readonly neighbors: List<Set<Node>>,
  pub readonly roster: Roster,
}
  claim @kinds.size == @neighbors.size and @roster.presence.size == @neighbors.size

  // A node that has left has no links.
  claim every node, others in @neighbors { @roster.presence[node] or others.is_empty() }

  // Both ends know of a link, they're different nodes, and their kinds may be paired.
  claim every a in 0..@neighbors.size {
    every b: Node {
      if @neighbors[a].has(b) {
        b < @neighbors.size
          and @neighbors[b].has(a)
          and a != b
          and @pairing.allows(@kinds[a], @kinds[b])
      }
    }
  }

pub fn Topology.new(take pairing: Pairing<K>) -> Topology<K> {
  Topology { pairing, kinds: [], neighbors: [], roster: Roster.new() }
}

pub fn Topology.node_count(self) -> Size { @neighbors.size }

pub fn Topology.has_node(self, node: Int) -> Bool { 0 <= node < @neighbors.size }

pub fn Topology.is_present(self, node: Int) -> Bool { @roster.is_present(node) }

pub spec fn Topology.has_left(self, node: Node) -> Bool {
  @has_node(node) and not @is_present(node)
}

pub fn Topology.degree(self, node: Node) -> Size { @neighbors[node].size }

pub fn Topology.are_linked(self, a: Int, b: Int) -> Bool {
  @has_node(a) and @has_node(b) and @neighbors[a].has(b)
}

pub fn Topology.has_link(self, link: Link) -> Bool { @are_linked(link.low, link.high) }

pub fn Topology.has_degrees(self, degrees: [Int]) -> Bool {
  degrees.size == @node_count() and every node, degree in degrees { @degree(node) == degree }
}

pub fn Topology.link_count(self) -> Int { @neighbors.sum(others => others.size) / 2 }

pub fn Topology.random_neighbor(self, node: Node, edit rng: Rng) -> Node? {
  require node < @node_count()
  claim if result is some(other) { @are_linked(node, other) } else { @degree(node) == 0 }

  others = @neighbors[node]
  if others.is_empty() { none } else { others.key_at(rng.below(others.size)) }
}

// Lists each link once.
pub fn Topology.links(self) -> List<Link> {
  claim every link: Link { result.count_of(link) == Int(@has_link(link)) }

  var links = List<Link>()
  for low, others in @neighbors {
    invariant every link: Link {
      links.count_of(link) == Int(link.low < low and @has_link(link))
    }

    for high in others {
      invariant every link: Link {
        is_done = link.low < low or (link.low == low and not _rest.has(link.high))
        links.count_of(link) == Int(is_done and @has_link(link))
      }

      if low < high { links.push(Link { low, high }) }
    }
  }

  links
}

// Returns the reason that these nodes can't be linked, or none if they can.
pub fn Topology.link_refusal(self, a: Int, b: Int) -> LinkError? {
  if not @has_node(a) { return :no_such_node(a) }
  if not @has_node(b) { return :no_such_node(b) }
  if not @is_present(a) { return :has_left(a) }
  if not @is_present(b) { return :has_left(b) }
  if a == b { return :self_link }
  if not @pairing.allows(@kinds[a], @kinds[b]) { return :forbidden_pairing }
  if @neighbors[a].has(b) { return :duplicate }
  none
}

pub fn Topology.can_link(self, a: Int, b: Int) -> Bool { @link_refusal(a, b) is none }

// Returns the reason that one of these nodes can't be merged into the other, or none if it can.
pub fn Topology.merge_refusal(self, node: Int, into: Int) -> MergeError? {
  if not @has_node(node) { return :no_such_node(node) }
  if not @has_node(into) { return :no_such_node(into) }
  if not @is_present(node) { return :has_left(node) }
  if not @is_present(into) { return :has_left(into) }
  if node == into { return :same_node }
  none
}

// Whether these nodes can never be linked, whatever other links there are.
pub fn Topology.keeps_apart(self, a: Node, b: Node) -> Bool {
  a == b or not @pairing.allows(@kinds[a], @kinds[b])
}

pub fn Topology.add_node(edit self, take kind: K) -> Node {
  @kinds.push(kind)
  @neighbors.push(Set())
  @roster.add()
  @neighbors.size - 1
}

pub fn Topology.remove_node(edit self, node: Node) {
  proved require @is_present(node) and @degree(node) == 0
  claim identical(@pairing, old @pairing) and identical(@kinds, old @kinds)
  claim @is_without(node, old self)

  @neighbors[node] = Set()  // This frees the memory that its links took.
  @roster.remove(node)
}

pub fn Topology.link(edit self, a: Node, b: Node) {
  proved require @can_link(a, b)
  claim @has_same_nodes(old self)
  claim every node in 0..@node_count() {
    @degree(node) == (old self).degree(node) + Int(node == a or node == b)
  }

  claim every c: Node, d: Node {
    @are_linked(c, d) == ((old self).are_linked(c, d) or (c == a and d == b) or (c == b and d == a))
  }

  @neighbors[a].add(b)
  @neighbors[b].add(a)
}

pub fn Topology.unlink(edit self, a: Node, b: Node) {
  proved require @are_linked(a, b)

  @neighbors[a].swap_remove(b)
  @neighbors[b].swap_remove(a)
}

// Whether no node has left.
pub spec fn Topology.has_everyone(self) -> Bool {
  every is_present in @roster.presence { is_present }
}

pub spec fn Topology.has_no_links(self) -> Bool {
  every others in @neighbors { others.is_empty() }
}

// Whether no node has more links than its degree in the list.
pub spec fn Topology.is_within(self, degrees: [Int]) -> Bool {
  degrees.size == @node_count() and every node, degree in degrees { @degree(node) <= degree }
}

// Each link has two ends.
pub spec fn Topology.end_count(self) -> Int { @neighbors.sum(others => others.size) }

// Whether both ends of this link exist, and their kinds may be paired.
pub spec fn Topology.allows(self, link: Link) -> Bool {
  link.high < @kinds.size and @pairing.allows(@kinds[link.low], @kinds[link.high])
}

// Whether two topologies differ in nothing but their links.
pub spec fn Topology.has_same_nodes(self, other: Topology<K>) -> Bool {
  identical(@pairing, other.pairing)
    and identical(@kinds, other.kinds)
    and identical(@roster, other.roster)
}

pub spec fn Topology.has_same_nodes_and_degrees(self, other: Topology<K>) -> Bool {
  @has_same_nodes(other) and every node in 0..@node_count() { @degree(node) == other.degree(node) }
}

// Whether this has the earlier topology's pairing, and all of its nodes with the same kinds, and
// none of them has come back.
pub spec fn Topology.extends(self, earlier: Topology<K>) -> Bool {
  identical(@pairing, earlier.pairing)
    and @kinds.size >= earlier.kinds.size
    and every node, kind in earlier.kinds { identical(@kinds[node], kind) }
    and every node, was_present in earlier.roster.presence { was_present or not @is_present(node) }
}

// Whether the same nodes are present as in an earlier topology, apart from this one.
spec fn Topology.has_lost_just(self, node: Node, earlier: Topology<K>) -> Bool {
  every each: Node {
    @is_present(each) == (earlier.is_present(each) and each != node)
  }
}

// Whether this is an earlier topology from which just this node and its links have gone.
pub spec fn Topology.is_without(self, node: Node, earlier: Topology<K>) -> Bool {
  @has_lost_just(node, earlier) and every a: Node, b: Node {
    @are_linked(a, b) == (earlier.are_linked(a, b) and a != node and b != node)
  }
}

// Whether this is an earlier topology from which just this node has gone, and in which `into` has
// taken over each of its links that the rules allow.
pub spec fn Topology.has_merged(self, node: Node, into: Node, earlier: Topology<K>) -> Bool {
  @has_lost_just(node, earlier) and every other: Node {
    if earlier.are_linked(node, other) and earlier.can_link(into, other) {
      @are_linked(into, other)
    }
  }
}

// Whether this has an earlier topology's links, and just the legal ones from this node to these
// others besides.
pub spec fn Topology.adds_links(self, node: Node, others: [Node], earlier: Topology<K>) -> Bool {
  every a: Node, b: Node {
    is_offered = (a == node and others.has(b)) or (b == node and others.has(a))
    @are_linked(a, b) == (earlier.are_linked(a, b) or (is_offered and earlier.can_link(a, b)))
  }
}
