// Measures of a network's shape, for comparing it with a real one.
//
// Clustering needs the number of triangles at each node. Each node is either quiet or busy, so a
// triangle at a node fits exactly one of these rows, and that row's function counts it once.
//
//   The node   The other two corners   Counted by
//   quiet      any                     triangles_at_quiet_node
//   busy       at least one quiet      triangles_with_a_quiet_corner
//   busy       both busy               count_busy_triangles

import ./topology { Node, Topology }

// A node is busy if it has more links than this. Lookups in sets are too slow for the triangles
// among busy nodes, but for the rest they cost less than setting up a quicker count.
const most_quiet_links = 16

// The busy nodes, and by their positions there, how many all-busy triangles each is in.
data BusyTriangles { nodes: Set<Node>, counts: List<Int> }

pub fn average_clustering<K: Key + Copy + Owned>(topology: Topology<K>) -> F64 {
  nodes = topology.roster.present_nodes()
  if nodes.is_empty() { return 0.0 }

  busy = count_busy_triangles(topology, nodes)
  var total = 0.0
  for node in nodes { total += clustering_at(topology, busy, node) }
  total / F64(nodes.size)
}

// The share of the pairs of a node's neighbors that are linked. Each such pair makes a triangle.
fn clustering_at<K: Key + Copy + Owned>(
  topology: Topology<K>,
  busy: BusyTriangles,
  node: Node,
) -> F64 {
  degree = topology.degree(node)
  if degree < 2 { return 0.0 }

  pairs = degree * (degree - 1) / 2
  F64(triangles_at(topology, busy, node)) / F64(pairs)
}

fn triangles_at<K: Key + Copy + Owned>(
  topology: Topology<K>,
  busy: BusyTriangles,
  node: Node,
) -> Int {
  if is_busy(topology, node) {
    triangles_with_a_quiet_corner(topology, node) + busy.counts[position_in(busy.nodes, node)]
  } else {
    triangles_at_quiet_node(topology, node)
  }
}

fn is_busy<K: Key + Copy + Owned>(topology: Topology<K>, node: Node) -> Bool {
  topology.degree(node) > most_quiet_links
}

fn position_in(busy: Set<Node>, node: Node) -> Size {
  busy.position(node) else panic("every busy node is listed")
}

fn triangles_at_quiet_node<K: Key + Copy + Owned>(topology: Topology<K>, node: Node) -> Int {
  friends = topology.neighbors[node]
  var sightings = 0
  for friend in friends {
    sightings += shared_count(friends, topology.neighbors[friend])
  }

  // Each triangle is seen from both of its other corners.
  sightings / 2
}

// This loops over the smaller set, or a hub's neighbors would be read again for each of them.
fn shared_count(a: Set<Node>, b: Set<Node>) -> Int {
  if a.size <= b.size { a.count(node => b.has(node)) } else { b.count(node => a.has(node)) }
}

// Each of a busy node's triangles is counted from its quiet corner, or from the lower if it has
// two.
fn triangles_with_a_quiet_corner<K: Key + Copy + Owned>(topology: Topology<K>, node: Node) -> Int {
  friends = topology.neighbors[node]
  var triangles = 0
  for friend in friends {
    if is_busy(topology, friend) { continue }
    for other in topology.neighbors[friend] {
      if friends.has(other) and (friend < other or is_busy(topology, other)) { triangles += 1 }
    }
  }

  triangles
}

fn count_busy_triangles<K: Key + Copy + Owned>(
  topology: Topology<K>,
  present: [Node],
) -> BusyTriangles {
  nodes = Set.of(present.filter(node => is_busy(topology, node)))
  counts = count_by_marking(upward_links(topology, nodes))
  BusyTriangles { nodes, counts }
}

// Lists each link between busy nodes once, at the end that has fewer links, so that not even a hub
// has a long list. Nodes go by their positions in `busy`.
fn upward_links<K: Key + Copy + Owned>(topology: Topology<K>, busy: Set<Node>) -> List<List<Size>> {
  busy.map(node => {
    rank = (topology.degree(node), node)
    topology.neighbors[node].filter_map(other => {
      if (topology.degree(other), other) > rank { some(position_in(busy, other)) } else { none }
    })
  })
}

// Returns how many triangles each node is in. Each is found once, from its lowest corner, and is
// credited to all three.
fn count_by_marking(upward: [List<Size>]) -> List<Int> {
  var triangles = List.filled(upward.size, 0), is_above_low = List.filled(upward.size, false)
  for low, middles in upward {
    for middle in middles { is_above_low[middle] = true }
    for middle in middles {
      var found = 0
      for high in upward[middle] {
        // A branch here would be hard to predict.
        closes = Int(is_above_low[high])
        found += closes
        triangles[high] += closes
      }

      triangles[low] += found
      triangles[middle] += found
    }

    for middle in middles { is_above_low[middle] = false }
  }

  triangles
}
