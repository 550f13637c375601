// The package's promises, stated with only the calls that its users have. This file is here for its
// proofs, and users can't import it.

import ./degree_lists { Table, has_degrees, is_impossible }
import ./netgrow { Network, Node }

// This holds for every network, however it was made.
pub proof fn every_link_is_legal(network: Network<Text>, a: Node, b: Node) {
  claim if network.are_linked(a, b) {
    a != b
      and network.are_linked(b, a)
      and network.pairing().allows(network.kind(a), network.kind(b))
  }

  claim if a < network.node_count() { network.neighbors(a).has(b) == network.are_linked(a, b) }
}

// If no table could meet `has_degrees`, every list would count as impossible, and the proofs about
// refusals would say nothing.
pub proof fn a_triangle_is_possible() {
  claim not is_impossible([2, 2, 2])

  triangle: Table = [[false, true, true], [true, false, true], [true, true, false]]
  prove has_degrees(triangle, [2, 2, 2])
}
