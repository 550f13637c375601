import ./netgrow { Network, Pairing }

fn clustering(node_count: Size, links: [(Int, Int)], leavers: [Int] = []) -> F64 {
  var network = Network.new(Pairing<Int>.unrestricted())
  for _ in 0..node_count { _ = network.add_node(0) }
  for (a, b) in links { network.link(a, b) }
  for node in leavers { expect network.leave(node) }
  network.average_clustering()
}

test "clustering is 1 in a clique, and 0 without triangles" {
  expect clustering(3, [(0, 1), (1, 2), (2, 0)]) == 1.0
  expect clustering(4, [(0, 1), (1, 2), (2, 3), (3, 0)]) == 0.0
  expect clustering(0, []) == 0.0
}

test "a node with fewer than two links counts as 0" {
  expect clustering(5, [(0, 1), (1, 2), (2, 0), (2, 3)]) == (1.0 + 1.0 + 1.0 / 3.0) / 5.0
}

test "nodes that have left don't count, and clustering is 0 once they all have" {
  expect clustering(5, [(0, 1), (1, 2), (2, 0), (2, 3)], leavers: [3]) == 3.0 / 4.0
  expect clustering(3, [(0, 1), (1, 2), (2, 0)], leavers: [0, 1, 2]) == 0.0
}
