// The package's promises, stated with only the calls that its users have. This file is here for its
// proofs, and users can't import it.

import ./bars { is_barred, is_solution }
import ./degree_lists { Table, has_degrees, is_impossible }
import ./netgrow { Link, Network, Node, Pairing }
import ./timeline { is_linked_after }

// This holds for every network, however it was made.
pub proof fn every_link_is_legal(network: Network<Text>, a: Node, b: Node) {
  claim if network.are_linked(a, b) {
    a != b
      and network.are_linked(b, a)
      and network.pairing().allows(network.kind(a), network.kind(b))
  }

  claim if a < network.node_count() { network.neighbors(a).has(b) == network.are_linked(a, b) }
  claim if a < network.node_count() { network.degree(a) == network.neighbors(a).size }
}

// Each call leaves a network that continues the one before it, so the same is true of any number
// of calls.
pub proof fn calls_add_up(first: Network<Text>, second: Network<Text>, third: Network<Text>) {
  claim first.continues(first)
  claim if second.continues(first) and third.continues(second) { third.continues(first) }
}

// Whatever calls came later, `as_of` gives back the network as it was.
pub proof fn the_past_is_kept(then: Network<Text>, now: Network<Text>, a: Node, b: Node) {
  require now.continues(then)

  spec seen = now.as_of(then.step_count)
  claim seen.step_count == then.step_count and seen.history == then.history
  claim seen.node_count() == then.node_count() and identical(seen.pairing(), then.pairing())
  claim if a < then.node_count() { seen.kind(a) == then.kind(a) }
  claim seen.are_linked(a, b) == then.are_linked(a, b)
  claim seen.is_present(a) == then.is_present(a)

  if a != b {
    prove seen.topology.has_link(Link.between(a, b)) == then.topology.has_link(Link.between(a, b))
  }
}

// Whatever calls come later, a node that has left stays gone, keeps its kind and has no links.
pub proof fn a_departure_is_final(
  then: Network<Text>,
  now: Network<Text>,
  node: Node,
  other: Node,
) {
  require now.continues(then) and node < then.node_count() and not then.is_present(node)
  claim not now.is_present(node) and now.kind(node) == then.kind(node)
  claim now.degree(node) == 0 and not now.are_linked(other, node)
}

// Just before a link was copied, the node named in its cause was linked to the newcomer's partner.
pub proof fn a_copied_link_had_a_model(network: Network<Text>, at: Size) {
  require at < network.history.size
  claim if network.history[at].change is :linked(link, :copying(model)) {
    model != link.low and is_linked_after(network.history[..at], Link.between(model, link.low))
  }
}

// If no table could meet `has_degrees`, every list would count as impossible, and the proofs about
// refusals would say nothing.
pub proof fn a_triangle_is_possible() {
  claim not is_impossible([2, 2, 2])

  triangle: Table = [[false, true, true], [true, false, true], [true, true, false]]
  prove has_degrees(triangle, [2, 2, 2])
}

// The same goes for `is_solution` and the lists that count as barred.
pub proof fn an_allowed_link_is_not_barred(pairing: Pairing<Text>, a: Text, b: Text) {
  require pairing.allows(a, b)
  claim not is_barred(pairing, [a, b], [1, 1])

  prove is_solution([[false, true], [true, false]], pairing, [a, b], [1, 1])
}
