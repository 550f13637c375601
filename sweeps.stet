// Finds links for the nodes that pairing rules have left short, by the shortest routes.
//
// A node that's short takes over a link, as in a repair, and the loser is then short instead. But
// the links that lead anywhere may be too few to find by chance. So a sweep has half of the missing
// links wait where they are, works out how far each node is from those, and moves the rest toward
// them. That reads the network about once, however many links are missing.

import random { Rng }
import ./groups { Groups }
import ./topology { Node, Topology }

// A sweep can gain nothing just because the wrong nodes waited, but hardly this often in a row.
const most_fruitless_sweeps = 8

// Nodes that are open to a new link, each with the neighbors that it may drop to make room.
type Offers = Map<Node, List<Node>>

// The takers can each be linked to a node that makes one of the offers. Whoever is dropped for that
// is a taker in the layer before, and the first layer's offers come from the nodes that wait.
data Layer { offers: Offers, takers: List<Node> }

// Never takes a node past its degree. It stops when none is short, or sweeps no longer gain links.
pub fn sweep_while_it_helps<K: Key + Copy + Owned>(
  edit topology: Topology<K>,
  groups: Groups<K>,
  degrees: [Int],
  patience: u32,
  edit rng: Rng,
) {
  proved require groups.opens_allowed_pairs(topology) and topology.is_within(degrees)
  claim topology.has_same_nodes(old topology) and topology.is_within(degrees)
  claim if (old topology).has_degrees(degrees) { identical(topology, old topology) }
  claim never panics except [prelude.Slice.sum]
  claim terminates

  var fruitless_sweeps = 0
  while fruitless_sweeps < min(patience, most_fruitless_sweeps)
      and not topology.has_degrees(degrees) {
    decreases (degrees.sum() - topology.end_count(), most_fruitless_sweeps - fruitless_sweeps)

    prove topology.end_count() <= degrees.sum()
    before = topology.link_count()
    sweep(edit topology, groups, degrees, edit rng)
    fruitless_sweeps = if topology.link_count() > before { 0 } else { fruitless_sweeps + 1 }
  }
}

fn sweep<K: Key + Copy + Owned>(
  edit topology: Topology<K>,
  groups: Groups<K>,
  degrees: [Int],
  edit rng: Rng,
) {
  proved require groups.of_node.size == degrees.size and topology.is_within(degrees)
  claim is_no_worse(topology, old topology, degrees)

  waiting = choose_waiting(topology, degrees, edit rng)
  layers = find_layers(topology, groups, waiting)
  for layer in reverse layers {
    invariant is_no_worse(topology, old topology, degrees)

    var offers = List.filled(groups.count(), Offers())
    for partner, losers in layer.offers { offers[groups.of_node[partner]][partner] = losers }
    for taker in layer.takers {
      goal = degrees[taker] - waiting[taker]
      for group in groups.open_to(taker) {
        take_offers(edit topology, edit offers[group], taker, goal, degrees, edit rng)
      }
    }
  }
}

// Picks half of the missing links, and returns how many of those each node has.
fn choose_waiting<K: Key + Copy + Owned>(
  topology: Topology<K>,
  degrees: [Int],
  edit rng: Rng,
) -> List<Int> {
  proved require topology.is_within(degrees)
  claim result.size == degrees.size and every links in result { links >= 0 }

  var ends = List<Node>()
  for node, degree in degrees { ends.grow_by(degree - topology.degree(node), node) }
  rng.shuffle(edit ends)

  var waiting = List.filled(degrees.size, 0)
  for node in ends[..ends.size / 2] { waiting[node] += 1 }

  waiting
}

// This is a breadth-first search from the nodes that wait.
fn find_layers<K: Key + Copy + Owned>(
  topology: Topology<K>,
  groups: Groups<K>,
  waiting: [Int],
) -> List<Layer> {
  proved require groups.of_node.size == waiting.size and waiting.size == topology.node_count()
  claim every layer in result { layer.is_below(waiting.size) }
  claim terminates

  var layers = List<Layer>(), unreached = copy groups.members
  var has_offered = List.filled(topology.node_count(), false)
  var offers = Offers()
  for node, links in waiting {
    if links > 0 { offers[node] = [] }
  }

  while not offers.is_empty() {
    invariant every partner, _ in offers { partner < waiting.size and not has_offered[partner] }
    decreases has_offered.count(has => not has)

    spec yet_to_offer = has_offered.count(has => not has)
    for at in 0..offers.size {
      invariant has_offered.count(has => not has) <= yet_to_offer - min(at, 1)
      invariant at > 0 or not has_offered[offers.key_at(0)]

      has_offered[offers.key_at(at)] = true
    }

    takers = find_takers(topology, groups, offers, edit unreached)
    next = find_offers(topology, takers, has_offered)
    layers.push(Layer { offers: replace(edit offers, next), takers })
  }

  layers
}

// Removes and returns the unreached nodes that can be linked to a node that makes an offer. A node
// passes over only itself and its neighbors, so this doesn't look at every pair.
fn find_takers<K: Key + Copy + Owned>(
  topology: Topology<K>,
  groups: Groups<K>,
  offers: Offers,
  edit unreached: List<List<Node>>,
) -> List<Node> {
  proved require unreached.size == groups.count()
  proved require every partner, _ in offers { partner < groups.of_node.size }
  claim unreached.size == groups.count() and every node in result { node < topology.node_count() }

  var takers = List<Node>()
  for partner, _ in offers {
    for group in groups.open_to(partner) {
      takers += unreached[group].filter(node => topology.can_link(partner, node))
      unreached[group].retain(node => not topology.can_link(partner, node))
    }
  }

  takers
}

// Each neighbor of the losers offers to drop them, unless it has made an offer already.
fn find_offers<K: Key + Copy + Owned>(
  topology: Topology<K>,
  losers: [Node],
  has_offered: [Bool],
) -> Offers {
  proved require has_offered.size == topology.node_count()
  proved require every loser in losers { loser < topology.node_count() }
  claim every partner, _ in result { partner < has_offered.size and not has_offered[partner] }

  var offers = Offers()
  for loser in losers {
    for partner in topology.neighbors[loser] {
      if not has_offered[partner] { offers.get_or_insert(partner, []).push(loser) }
    }
  }

  offers
}

// Links a taker to nodes that make offers, until it has `goal` links. A spent offer is removed, so
// that later takers don't look at it.
fn take_offers<K: Key + Copy + Owned>(
  edit topology: Topology<K>,
  edit offers: Offers,
  taker: Node,
  goal: Int,
  degrees: [Int],
  edit rng: Rng,
) {
  proved require topology.is_within(degrees) and taker < degrees.size and goal <= degrees[taker]
  claim is_no_worse(topology, old topology, degrees)

  var at = 0
  while at < offers.size and topology.degree(taker) < goal {
    invariant is_no_worse(topology, old topology, degrees)
    decreases (goal - topology.degree(taker), offers.size - at)

    partner = offers.key_at(at)
    if not topology.can_link(taker, partner) {
      at += 1
    } else if make_room(edit topology, partner, edit offers.value_at(at), degrees, edit rng) {
      spec ends = topology.end_count()
      prove topology.degree(taker) < goal
      topology.link(taker, partner)
      prove topology.end_count() == ends + 2
      prove topology.is_within(degrees)
    } else {
      offers.swap_remove(partner)
    }
  }
}

// Has a node that isn't short drop one of the losers. Returns false if none is still linked to it.
// The choice is random, or many nodes would drop the same hub, which can't pass all that on.
fn make_room<K: Key + Copy + Owned>(
  edit topology: Topology<K>,
  partner: Node,
  edit losers: List<Node>,
  degrees: [Int],
  edit rng: Rng,
) -> Bool {
  proved require topology.is_within(degrees) and partner < degrees.size
  claim topology.has_same_nodes(old topology) and topology.is_within(degrees)
  claim topology.end_count() >= (old topology).end_count() - if result { 2 } else { 0 }
  claim every node in 0..degrees.size { topology.degree(node) <= (old topology).degree(node) }
  claim if result { topology.degree(partner) < degrees[partner] }

  if topology.degree(partner) < degrees[partner] { return true }
  while not losers.is_empty() {
    invariant identical(topology, old topology)

    loser = losers.swap_remove(rng.below(losers.size))
    if not topology.are_linked(partner, loser) { continue }
    topology.unlink(partner, loser)
    return true
  }

  false
}

// Whether a topology has an earlier one's nodes and at least as many links, and no node has too
// many.
spec fn is_no_worse<K: Key + Copy + Owned>(
  topology: Topology<K>,
  earlier: Topology<K>,
  degrees: [Int],
) -> Bool {
  topology.has_same_nodes(earlier)
    and topology.end_count() >= earlier.end_count()
    and topology.is_within(degrees)
}

spec fn Layer.is_below(self, node_count: Int) -> Bool {
  every partner, _ in @offers { partner < node_count }
    and every taker in @takers { taker < node_count }
}
