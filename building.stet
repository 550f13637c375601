// Links the nodes of a network so that each has an exact degree. A list that's impossible or barred
// is refused first. Then come three stages, each of which only has work if a node is still short.
//
// 1. The greedy pass, below, makes nearly all the links. Without pairing restrictions, or between
//    two sides, it makes every one. Otherwise it can leave nodes short that may not be linked to
//    each other.
// 2. Sweeps (sweeps.stet) mend that by takeovers. A short node is linked to one that's full, which
//    drops a neighbor to make room. That neighbor is then short instead, and so on, until two short
//    nodes can be linked. Sweeps follow the shortest such routes, which may be too few to find by
//    chance. But they can be lured by a route that would use one link twice.
// 3. The random search (random_search.stet) makes the same takeovers with no plan. It's slower, but
//    can find a route that sweeps miss.
//
// `patience` limits how long each of the last two goes on without gaining a link, and 0 skips both.

import random { Rng }
import ./bars { Bar, find_bar, is_barred }
import ./degree_lists { Obstacle, find_obstacle, is_balanced, is_impossible, is_turn }
import ./groups { Group, Groups }
import ./queues { Need, Queues }
import ./random_search { search_at_random }
import ./sweeps { sweep_while_it_helps }
import ./topology { Node, Topology }

pub type BuildError =
  // No simple network has these degrees, whatever pairings are allowed.
  | impossible(Obstacle)

  // A simple network has them, but none was found that also keeps the pairing rules. One may exist.
  | not_found

  // A simple network has them, but none that also keeps the pairing rules.
  | barred(Bar)

BuildError is Shown {
  fn text(self) -> Text {
    match self {
      :impossible(obstacle) => "no network has these link counts: {obstacle}"
      :not_found => "found no network with these link counts that keeps the pairing rules"
      :barred(bar) => "the pairing rules bar these link counts: {bar}"
    }
  }
}

// Gives each node its degree. The topology starts with no links.
pub fn build<K: Key + Copy + Owned>(
  edit topology: Topology<K>,
  degrees: [Int],
  patience: u32,
  edit rng: Rng,
) fails BuildError {
  require degrees.size == topology.node_count()
  proved require topology.has_no_links() and topology.has_everyone()
  claim topology.has_same_nodes(old topology)
  claim if succeeds {
    every node, degree in degrees { topology.degree(node) == degree }
  }

  claim if fails :impossible(_) { is_impossible(degrees) }
  claim if fails :barred(_) { is_barred(topology.pairing, topology.kinds, degrees) }
  claim if fails :not_found { not topology.pairing.is_unrestricted() }

  if find_obstacle(degrees) is some(obstacle) { fail :impossible(obstacle) }
  groups = Groups.new(topology)
  if find_bar(topology, groups, degrees) is some(bar) { fail :barred(bar) }
  link_greedily(edit topology, groups, degrees)
  sweep_while_it_helps(edit topology, groups, degrees, patience, edit rng)
  search_at_random(edit topology, groups, degrees, patience, edit rng)
  if not topology.has_degrees(degrees) { fail :not_found }
}

// This is the Havel–Hakimi method: each node in turn takes all the links that it still needs, from
// the allowed nodes that need the most. It never gets stuck on a possible list if all pairs are
// allowed, or if the rules just split the nodes into two sides. Otherwise it may leave some short.
fn link_greedily<K: Key + Copy + Owned>(
  edit topology: Topology<K>,
  groups: Groups<K>,
  degrees: [Int],
) {
  proved require groups.opens_allowed_pairs(topology)
    and topology.has_no_links()
    and topology.has_everyone()
  proved require degrees.size == topology.node_count() and is_balanced(degrees)
  claim topology.has_same_nodes(old topology) and topology.is_within(degrees)
  claim if topology.pairing.is_unrestricted() { topology.has_degrees(degrees) }
  claim terminates

  proof degree_lists.balanced_needs_are_not_negative(degrees)
  var queues = Queues.new(groups.count(), groups.of_node)
  for node, links in degrees {
    invariant queues.group_of == groups.of_node and queues.group_count() == groups.count()
    invariant every each, need in queues.needs {
      need == if each < node { degrees[each] } else { 0 }
    }

    queues.push(Need { node, links })
  }

  prove queues.needs == degrees

  // The groups with the least choice go first, before others use up their partners.
  turns =
    groups.all.sorted_by(each => (groups.partners[each].size, groups.partners[each].has(each)))
  prove every group in groups.of_node { turns.has(groups.all[group]) }
  for at, group in turns {
    invariant topology.has_same_nodes(old topology)
    invariant queues.group_of == groups.of_node and queues.group_count() == groups.count()
    invariant is_on_track(topology, queues.needs, degrees)
    invariant every node, links in queues.needs {
      links == 0 or not turns[..at].has(groups.of_node[node])
    }

    while queues.pop(group) is some(need) {
      decreases queues.needs.sum()
      invariant topology.has_same_nodes(old topology)
      invariant queues.group_of == groups.of_node and queues.group_count() == groups.count()
      invariant is_on_track(topology, queues.needs, degrees)
      invariant every node, links in queues.needs {
        links == 0 or not turns[..at].has(groups.of_node[node])
      }

      take_turn(edit topology, edit queues, groups, need, degrees)
    }
  }
}

// Links a node that has left its queue to the neediest nodes that it may be linked to.
fn take_turn<K: Key + Copy + Owned>(
  edit topology: Topology<K>,
  edit queues: Queues,
  groups: Groups<K>,
  taker: Need,
  degrees: [Int],
) {
  proved require groups.opens_allowed_pairs(topology) and topology.has_everyone()
  proved require queues.group_of == groups.of_node and queues.group_count() == groups.count()
  proved require taker.node < queues.needs.size
    and queues.needs[taker.node] == 0
    and taker.links > 0
  proved require is_on_track(topology, queues.needs.with_item_at(taker.node, taker.links), degrees)
  claim topology.has_same_nodes(old topology) and queues.has_same_groups(old queues)
  claim is_on_track(topology, queues.needs, degrees)
  claim every node, links in queues.needs { links <= (old queues.needs)[node] }
  claim queues.needs.sum() <= (old queues.needs).sum()

  spec waiting = queues.needs
  spec before = waiting.with_item_at(taker.node, taker.links)

  // Without this step, each caller's release would need a long search for the next one.
  prove if topology.pairing.is_unrestricted() {
    taker.links <= waiting.count(links => links > 0)
  } by {
    degree_lists.has_enough_partners(before, taker.node)
    prove before.count(links => links > 0) == waiting.count(links => links > 0) + 1
  }

  partners = queues.take_neediest(groups.open_to(taker.node), taker.links)
  spec passed_over = queues.needs
  prove if topology.pairing.is_unrestricted() { partners.size == taker.links } by {
    prove every group in groups.of_node { groups.open_to(taker.node).has(group) }
    prove partners.size == taker.links or every links in passed_over { links == 0 }
    prove partners.size == taker.links or passed_over.count(links => links > 0) == 0
  }

  for at, partner in partners {
    invariant topology.has_same_nodes(old topology) and queues.has_same_groups(old queues)
    invariant every node, links in queues.needs {
      is_done = partners[..at].any(each => each.node == node)
      links == (if is_done { waiting[node] - 1 } else { passed_over[node] })
        and topology.degree(node)
          == (old topology).degree(node) + if node == taker.node { at } else { Int(is_done) }
        and (topology.are_linked(taker.node, node)
          == (is_done or (old topology).are_linked(taker.node, node)))
    }

    invariant every a: Node, b: Node {
      a == taker.node
        or b == taker.node
        or topology.are_linked(a, b) == (old topology).are_linked(a, b)
    }

    invariant queues.needs.sum() == waiting.sum() - partners[at..].sum(each => each.links) - at

    topology.link(taker.node, partner.node)
    queues.push(Need { ..partner, links: partner.links - 1 })
  }

  prove if topology.pairing.is_unrestricted() { is_balanced(queues.needs) } by {
    prove every group in groups.of_node { groups.open_to(taker.node).has(group) }
    prove is_turn(before, queues.needs, taker.node)
    degree_lists.a_turn_keeps_the_balance(before, queues.needs, taker.node)
  }
}

// A node leaves its queue for good when it takes its turn, so no two that need links are linked.
// Without restrictions, the needs are just what's missing, and they can still be met.
spec fn is_on_track<K: Key + Copy + Owned>(
  topology: Topology<K>,
  needs: [Int],
  degrees: [Int],
) -> Bool {
  needs.size == topology.node_count()
    and degrees.size == topology.node_count()
    and every a in 0..needs.size, b in 0..needs.size {
      needs[a] == 0 or needs[b] == 0 or not topology.are_linked(a, b)
    }
    and every node, links in needs { topology.degree(node) + links <= degrees[node] }
    and if topology.pairing.is_unrestricted() {
      is_balanced(needs)
        and every node, links in needs { topology.degree(node) + links == degrees[node] }
    }
}
