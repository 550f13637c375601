// The second stage of a build, which finds missing links by the shortest routes.
//
// A sweep holds half of the missing links where they are, and works out how many takeovers away
// from those each node is. It then moves the other missing links toward them, a hop at a time. That
// reads the network about once, however many links are missing.
//
// Say that a and d are each a link short, d's is held, and a may be linked to b, and c to d. If b
// is linked to c, there are two hops. In the farther one, the seeker a is linked to the host b,
// which drops c to make room. In the nearer one, the seeker c is linked to the host d.

import random { Rng }
import ./groups { Groups }
import ./topology { Node, Topology }

// A sweep can gain nothing just because it held the wrong links, but hardly this often in a row.
const most_fruitless_sweeps = 8

// Nodes that can accept a new link, each with the neighbors that it may drop to make room.
type Hosts = Map<Node, List<Node>>

// Each seeker can be linked to one of the hosts. A node that's dropped for that is a seeker in the
// next nearer hop. The nearest hop's hosts are the nodes with held links, which have room already.
data Hop { hosts: Hosts, seekers: List<Node> }

// Never takes a node past its degree. It stops when none is short, or when `patience` sweeps in a
// row have gained no link, or `most_fruitless_sweeps` if that's fewer.
pub fn sweep_while_it_helps<K: Key + Copy + Owned>(
  edit topology: Topology<K>,
  groups: Groups<K>,
  degrees: [Int],
  patience: u32,
  edit rng: Rng,
) {
  proved require groups.opens_allowed_pairs(topology) and topology.is_within(degrees)
  claim topology.has_same_nodes(old topology) and topology.is_within(degrees)
  claim if (old topology).has_degrees(degrees) { identical(topology, old topology) }
  claim never panics except [prelude.Slice.sum]
  claim terminates

  var fruitless_sweeps = 0
  while fruitless_sweeps < min(patience, most_fruitless_sweeps)
      and not topology.has_degrees(degrees) {
    decreases (degrees.sum() - topology.end_count(), most_fruitless_sweeps - fruitless_sweeps)

    prove topology.end_count() <= degrees.sum()
    before = topology.link_count()
    sweep(edit topology, groups, degrees, edit rng)
    fruitless_sweeps = if topology.link_count() > before { 0 } else { fruitless_sweeps + 1 }
  }
}

fn sweep<K: Key + Copy + Owned>(
  edit topology: Topology<K>,
  groups: Groups<K>,
  degrees: [Int],
  edit rng: Rng,
) {
  proved require groups.of_node.size == degrees.size and topology.is_within(degrees)
  claim is_no_worse(topology, old topology, degrees)

  held = choose_held_links(topology, degrees, edit rng)
  hops = find_hops(topology, groups, held)
  for hop in reverse hops {
    invariant is_no_worse(topology, old topology, degrees)

    var hosts = List.filled(groups.count(), Hosts())
    for host, droppable in hop.hosts { hosts[groups.of_node[host]][host] = droppable }
    for seeker in hop.seekers {
      goal = degrees[seeker] - held[seeker]
      for group in groups.open_to(seeker) {
        link_to_hosts(edit topology, edit hosts[group], seeker, goal, degrees, edit rng)
      }
    }
  }
}

// Picks half of the missing links, and returns how many of those each node has.
fn choose_held_links<K: Key + Copy + Owned>(
  topology: Topology<K>,
  degrees: [Int],
  edit rng: Rng,
) -> List<Int> {
  proved require topology.is_within(degrees)
  claim result.size == degrees.size and every links in result { links >= 0 }

  var ends = List<Node>()
  for node, degree in degrees { ends.grow_by(degree - topology.degree(node), node) }
  rng.shuffle(edit ends)

  var held = List.filled(degrees.size, 0)
  for node in ends[..ends.size / 2] { held[node] += 1 }

  held
}

// This is a breadth-first search from the nodes with held links, so the nearest hop comes first.
fn find_hops<K: Key + Copy + Owned>(
  topology: Topology<K>,
  groups: Groups<K>,
  held: [Int],
) -> List<Hop> {
  proved require groups.of_node.size == held.size and held.size == topology.node_count()
  claim every hop in result { hop.is_below(held.size) }
  claim terminates

  var hops = List<Hop>(), unreached = copy groups.members
  var has_hosted = List.filled(topology.node_count(), false)
  var hosts = Hosts()
  for node, links in held {
    if links > 0 { hosts[node] = [] }
  }

  while not hosts.is_empty() {
    invariant every host, _ in hosts { host < held.size and not has_hosted[host] }
    decreases has_hosted.count(has => not has)

    spec yet_to_host = has_hosted.count(has => not has)
    for at in 0..hosts.size {
      invariant has_hosted.count(has => not has) <= yet_to_host - min(at, 1)
      invariant at > 0 or not has_hosted[hosts.key_at(0)]

      has_hosted[hosts.key_at(at)] = true
    }

    seekers = find_seekers(topology, groups, hosts, edit unreached)
    next = find_hosts(topology, seekers, has_hosted)
    hops.push(Hop { hosts: replace(edit hosts, next), seekers })
  }

  hops
}

// Removes and returns the unreached nodes that can be linked to a host. A host passes over only
// itself and its neighbors, so this doesn't look at every pair.
fn find_seekers<K: Key + Copy + Owned>(
  topology: Topology<K>,
  groups: Groups<K>,
  hosts: Hosts,
  edit unreached: List<List<Node>>,
) -> List<Node> {
  proved require unreached.size == groups.count()
  proved require every host, _ in hosts { host < groups.of_node.size }
  claim unreached.size == groups.count() and every node in result { node < topology.node_count() }

  var seekers = List<Node>()
  for host, _ in hosts {
    for group in groups.open_to(host) {
      seekers += unreached[group].filter(node => topology.can_link(host, node))
      unreached[group].retain(node => not topology.can_link(host, node))
    }
  }

  seekers
}

// Returns the hosts of the next farther hop: the seekers' neighbors that haven't been hosts yet.
fn find_hosts<K: Key + Copy + Owned>(
  topology: Topology<K>,
  seekers: [Node],
  has_hosted: [Bool],
) -> Hosts {
  proved require has_hosted.size == topology.node_count()
  proved require every seeker in seekers { seeker < topology.node_count() }
  claim every host, _ in result { host < has_hosted.size and not has_hosted[host] }

  var hosts = Hosts()
  for seeker in seekers {
    for host in topology.neighbors[seeker] {
      if not has_hosted[host] { hosts.get_or_insert(host, []).push(seeker) }
    }
  }

  hosts
}

// Links a seeker to hosts until it has `goal` links. A host that can make no more room is removed,
// so that later seekers don't look at it.
fn link_to_hosts<K: Key + Copy + Owned>(
  edit topology: Topology<K>,
  edit hosts: Hosts,
  seeker: Node,
  goal: Int,
  degrees: [Int],
  edit rng: Rng,
) {
  proved require topology.is_within(degrees) and seeker < degrees.size and goal <= degrees[seeker]
  claim is_no_worse(topology, old topology, degrees)

  var at = 0
  while at < hosts.size and topology.degree(seeker) < goal {
    invariant is_no_worse(topology, old topology, degrees)
    decreases (goal - topology.degree(seeker), hosts.size - at)

    host = hosts.key_at(at)
    if not topology.can_link(seeker, host) {
      at += 1
    } else if make_room(edit topology, host, edit hosts.value_at(at), degrees, edit rng) {
      spec ends = topology.end_count()
      prove topology.degree(seeker) < goal
      topology.link(seeker, host)
      prove topology.end_count() == ends + 2
      prove topology.is_within(degrees)
    } else {
      hosts.swap_remove(host)
    }
  }
}

// Has a host that isn't short drop a neighbor. Returns false if none of those that it may drop is
// still linked to it. The choice is random, or many hosts would drop the same hub, which can't pass
// all that on.
fn make_room<K: Key + Copy + Owned>(
  edit topology: Topology<K>,
  host: Node,
  edit droppable: List<Node>,
  degrees: [Int],
  edit rng: Rng,
) -> Bool {
  proved require topology.is_within(degrees) and host < degrees.size
  claim topology.has_same_nodes(old topology) and topology.is_within(degrees)
  claim topology.end_count() >= (old topology).end_count() - if result { 2 } else { 0 }
  claim every node in 0..degrees.size { topology.degree(node) <= (old topology).degree(node) }
  claim if result { topology.degree(host) < degrees[host] }

  if topology.degree(host) < degrees[host] { return true }
  while not droppable.is_empty() {
    invariant identical(topology, old topology)

    dropped = droppable.swap_remove(rng.below(droppable.size))
    if not topology.are_linked(host, dropped) { continue }
    topology.unlink(host, dropped)
    return true
  }

  false
}

// Whether a topology has an earlier one's nodes and at least as many links, and no node has too
// many.
spec fn is_no_worse<K: Key + Copy + Owned>(
  topology: Topology<K>,
  earlier: Topology<K>,
  degrees: [Int],
) -> Bool {
  topology.has_same_nodes(earlier)
    and topology.end_count() >= earlier.end_count()
    and topology.is_within(degrees)
}

spec fn Hop.is_below(self, node_count: Int) -> Bool {
  every host, _ in @hosts { host < node_count } and every seeker in @seekers { seeker < node_count }
}
