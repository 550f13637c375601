// Finds a new partner for a node that reconnects. Its strangers are the nodes that it can still be
// linked to. A hub that never leaves can end up with hardly any, and looks for one each time that a
// neighbor leaves.

import random { Rng }
import ./draws
import ./lottery { Lottery }
import ./topology { Node, Topology }

// A node gets a shortlist only if fewer than one in this many of its candidates is a stranger. It's
// then linked to nearly all of them, so the list is small beside its own links, and making one
// costs about as much as reading those. A change here would change what seeds give.
const candidates_per_rare_stranger = 32

// All of a hub's strangers among the nodes below `end`, and some that have stopped being strangers.
type Shortlist { nodes: Set<Node> = Set(), end: Node = 0 }

// These are kept because finding them again would mean reading the network for each departure.
pub type Strangers { of_hub: Map<Node, Shortlist> }

pub fn Strangers.empty() -> Strangers { Strangers { of_hub: Map() } }

// Picks one of a node's strangers, each as likely as its links plus one. Returns none only if it
// has none.
pub fn Strangers.pick<K: Key + Copy + Owned>(
  edit self,
  topology: Topology<K>,
  lottery: Lottery<K>,
  node: Node,
  edit rng: Rng,
) -> Node? {
  proved require lottery.counts_all_nodes(topology)

  kind = topology.kinds[node]
  candidates = lottery.groups.candidate_count(node)
  count = candidates - topology.degree(node) - Int(topology.pairing.allows(kind, kind))
  if count == 0 { return none }

  // The lottery takes up to tickets / count draws on average, and a list takes `count` reads.
  is_rare = count < candidates / candidates_per_rare_stranger
    and count < lottery.ticket_count_open_to(node) / count
  if not is_rare { return lottery.pick_partner(topology, node, edit rng) }

  edit shortlist = @of_hub.get_or_insert(node, Shortlist {})
  shortlist.update(topology, lottery, node)
  draws.weighted(shortlist.nodes.keys(), each => 1 + topology.degree(each), edit rng)
}

// Leaves just the hub's strangers in the list, and all of them.
fn Shortlist.update<K: Key + Copy + Owned>(
  edit self,
  topology: Topology<K>,
  lottery: Lottery<K>,
  hub: Node,
) {
  // After many generations, the nodes that have joined since may far outnumber the present ones.
  unread: List<Node> = if topology.node_count() - @end <= lottery.groups.candidate_count(hub) {
    List.filled_by(topology.node_count() - @end, at => @end + at)
  } else {
    lottery.groups.open_to(hub).flat_map(group => lottery.groups.members[group])
  }

  @nodes.retain(node => topology.can_link(hub, node))
  @nodes.extend(unread.filter(node => topology.can_link(hub, node)))
  @end = topology.node_count()
}

pub fn Strangers.note_unlink(edit self, a: Node, b: Node) {
  if @of_hub.is_empty() { return }  // This is usual, and saves two lookups for each link.

  if edit @of_hub.get(a) is some(shortlist) { shortlist.nodes.add(b) }
  if edit @of_hub.get(b) is some(shortlist) { shortlist.nodes.add(a) }
}

// Frees what was kept for a hub that has left.
pub fn Strangers.note_left(edit self, hub: Node) { _ = @of_hub.swap_remove(hub) }
