// Measures of a network's shape, for comparing it with a real one.

import ./topology { Node, Topology }

pub fn average_clustering<K: Key + Copy + Owned>(topology: Topology<K>) -> F64 {
  nodes = topology.roster.present_nodes()
  if nodes.is_empty() { return 0.0 }

  var total = 0.0
  for node in nodes {
    friends = topology.neighbors[node]
    if friends.size < 2 { continue }

    // Both of these count each pair in both orders.
    pairs = friends.size * (friends.size - 1)
    var linked_pairs = 0
    for friend in friends {
      linked_pairs += shared_count(friends, topology.neighbors[friend])
    }

    total += F64(linked_pairs) / F64(pairs)
  }

  total / F64(nodes.size)
}

// This loops over the smaller set, or a hub's neighbors would be read again for each of them.
fn shared_count(a: Set<Node>, b: Set<Node>) -> Int {
  if a.size <= b.size { a.count(node => b.has(node)) } else { b.count(node => a.has(node)) }
}
