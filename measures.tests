import random
import ./netgrow { Network, Pairing }

fn clustering(node_count: Size, links: [(Int, Int)], leavers: [Int] = []) -> F64 {
  var network = Network.new(Pairing<Int>.unrestricted())
  for _ in 0..node_count { _ = network.add_node(0) }
  for (a, b) in links { network.link(a, b) }
  for node in leavers { expect network.leave(node) }
  network.average_clustering()
}

test "clustering is 1 in a clique, and 0 without triangles" {
  expect clustering(3, [(0, 1), (1, 2), (2, 0)]) == 1.0
  expect clustering(4, [(0, 1), (1, 2), (2, 3), (3, 0)]) == 0.0
  expect clustering(0, []) == 0.0
}

test "a node with fewer than two links counts as 0" {
  expect clustering(5, [(0, 1), (1, 2), (2, 0), (2, 3)]) == (1.0 + 1.0 + 1.0 / 3.0) / 5.0
}

test "nodes that have left don't count, and clustering is 0 once they all have" {
  expect clustering(5, [(0, 1), (1, 2), (2, 0), (2, 3)], leavers: [3]) == 3.0 / 4.0
  expect clustering(3, [(0, 1), (1, 2), (2, 0)], leavers: [0, 1, 2]) == 0.0
}

test "a leaver's triangles go with it" {
  links = [(0, 1), (0, 2), (1, 2), (2, 3), (0, 5), (1, 5)]
  expect (clustering(6, links, leavers: [5]) - 7.0 / 15.0).abs() < 1e-12
}

test "triangles are counted once where busy and quiet nodes meet" {
  var links = List<(Int, Int)>()
  for b in 2..18 {
    for a in 0..b { links.push((a, b)) }
  }

  // Nodes 0 and 1 have 16 links and the rest have 17, until one leaves.
  expect (clustering(18, links) - 152.0 / 153.0).abs() < 1e-12
  expect (clustering(18, links, leavers: [2]) - 135.0 / 136.0).abs() < 1e-12
}

// The larger networks have both busy and quiet nodes.
type NodeCount = Int where 1 <= it <= 50

test "clustering agrees with a look at each pair of each node's neighbors" (
  count: NodeCount,
  seed: Int,
) {
  var rng = random.new(seed), links = Set<(Int, Int)>()
  appeals = List.filled_by(count, _ => 1.5 * rng.float())
  for b in 0..count {
    for a in 0..b {
      if rng.chance(appeals[a] * appeals[b]) { links.add((a, b)) }
    }
  }

  var present = List.filled_by(count, node => Int(node))
  rng.shuffle(edit present)
  leavers = present.split_off(each(count, rng.between(1, count)))

  var total = 0.0
  for node in present {
    friends = present.filter(other => links.has((min(node, other), max(node, other))))
    linked_pairs = friends.sum(a => friends.count(b => links.has((a, b))))
    if friends.size >= 2 {
      total += F64(linked_pairs) / F64(friends.size * (friends.size - 1) / 2)
    }
  }

  expect (clustering(count, links.keys(), leavers) - total / F64(present.size)).abs() < 1e-12
}
