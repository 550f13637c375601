// Measures of a network's shape, for comparing it with a real one.

import ./topology { Node, Topology }

// A node is busy if it has more links than this. Lookups in sets are too slow for the triangles
// among busy nodes, but for the rest they cost less than setting up a quicker count.
const most_quiet_links = 16

pub fn average_clustering<K: Key + Copy + Owned>(topology: Topology<K>) -> F64 {
  nodes = topology.roster.present_nodes()
  if nodes.is_empty() { return 0.0 }

  busy = Set.of(nodes.filter(node => is_busy(topology, node)))
  busy_triangles = count_triangles(upward_links(topology, busy))

  var total = 0.0
  for node in nodes {
    friends = topology.neighbors[node]
    if friends.size < 2 { continue }

    // Both of these count each pair in both orders.
    pairs = friends.size * (friends.size - 1)
    linked_pairs = if is_busy(topology, node) {
      2 * busy_triangles[position_in(busy, node)]
        + linked_pairs_with_a_quiet_node(topology, friends)
    } else {
      linked_pairs_among(topology, friends)
    }

    total += F64(linked_pairs) / F64(pairs)
  }

  total / F64(nodes.size)
}

fn is_busy<K: Key + Copy + Owned>(topology: Topology<K>, node: Node) -> Bool {
  topology.degree(node) > most_quiet_links
}

fn position_in(busy: Set<Node>, node: Node) -> Size {
  busy.position(node) else panic("every busy node is listed")
}

fn linked_pairs_among<K: Key + Copy + Owned>(topology: Topology<K>, friends: Set<Node>) -> Int {
  var count = 0
  for friend in friends { count += shared_count(friends, topology.neighbors[friend]) }
  count
}

// This loops over the smaller set, or a hub's neighbors would be read again for each of them.
fn shared_count(a: Set<Node>, b: Set<Node>) -> Int {
  if a.size <= b.size { a.count(node => b.has(node)) } else { b.count(node => a.has(node)) }
}

fn linked_pairs_with_a_quiet_node<K: Key + Copy + Owned>(
  topology: Topology<K>,
  friends: Set<Node>,
) -> Int {
  var count = 0
  for friend in friends {
    if is_busy(topology, friend) { continue }
    for other in topology.neighbors[friend] {
      // A busy friend is skipped, so its pair is counted here in both orders.
      if friends.has(other) {
        count += if is_busy(topology, other) { 2 } else { 1 }
      }
    }
  }

  count
}

// Lists each link between busy nodes once, at the end that has fewer links, so that not even a hub
// has a long list. Nodes go by their positions in `busy`.
fn upward_links<K: Key + Copy + Owned>(topology: Topology<K>, busy: Set<Node>) -> List<List<Size>> {
  busy.map(node => {
    rank = (topology.degree(node), node)
    topology.neighbors[node].filter_map(other => {
      if (topology.degree(other), other) > rank { some(position_in(busy, other)) } else { none }
    })
  })
}

// Returns how many triangles each node is in. Each is found once, from its lowest corner.
fn count_triangles(upward: [List<Size>]) -> List<Int> {
  var triangles = List.filled(upward.size, 0), is_above_low = List.filled(upward.size, false)
  for low, middles in upward {
    for middle in middles { is_above_low[middle] = true }
    for middle in middles {
      var found = 0
      for high in upward[middle] {
        // A branch here would be hard to predict.
        closes = Int(is_above_low[high])
        found += closes
        triangles[high] += closes
      }

      triangles[low] += found
      triangles[middle] += found
    }

    for middle in middles { is_above_low[middle] = false }
  }

  triangles
}
