import ./netgrow { Network, Pairing }

pub type Role = person | page | bot

// Checks the spec's three prohibitions, against the pairs themselves and not the network's Pairing.
pub fn expect_well_formed(network: Network<Role>, forbidden: [(Role, Role)]) {
  links = network.links()
  expect Set.of(links).size == links.size

  var degrees = List.filled(network.node_count(), 0)
  for link in links {
    (a, b) = (network.kind(link.low), network.kind(link.high))
    expect not forbidden.has((a, b)) and not forbidden.has((b, a))
    expect network.are_linked(link.low, link.high) and network.are_linked(link.high, link.low)
    degrees[link.low] += 1
    degrees[link.high] += 1
  }

  for node, degree in degrees {
    expect network.degree(node) == degree and not network.neighbors(node).has(node)
  }
}
