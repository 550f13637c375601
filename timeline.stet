// The history of a network, as a list of events.

import ./topology { Link, Node, Topology }

// Why a link was made or removed. `copying` holds the neighbor or peer whose link was copied, and
// `triangle_closing` holds the friend that the two nodes had in common. `leaving`, `reconnecting`
// and `merging` hold the node that left.
pub type Cause =
  | by_hand
  | popularity
  | copying(Node)
  | triangle_closing(Node)
  | rewiring
  | shuffling
  | degree_list
  | leaving(Node)
  | reconnecting(Node)
  | merging(Node)

pub type Change = joined(Node) | linked(Link, Cause) | unlinked(Link, Cause) | left(Node)

// Steps count from 1. The changes that belong together share a step.
pub data Event { step: Size, change: Change }

// One unbroken stretch of a link's existence. `removed_at` is none if the link is still there.
pub data Lifetime { link: Link, cause: Cause, made_at: Size, removed_at: Size? }

// Pairs each link's making with its removal, in the order that they were made.
pub fn lifetimes(history: [Event]) -> List<Lifetime> {
  var found = List<Lifetime>(), positions = Map<Link, Size>()
  for event in history {
    match event.change {
      :joined(_) | :left(_) => {}
      :linked(link, cause) => {
        positions[link] = found.size
        found.push(Lifetime { link, cause, made_at: event.step, removed_at: none })
      }
      :unlinked(link, _) => {
        at = positions.swap_remove(link) else panic("a link is made before it's removed")
        found[at].removed_at = event.step
      }
    }
  }

  found
}

// A node's time in the network. `left_at` is none if it's still present.
pub data Stay { joined_at: Size, left_at: Size? }

// Returns each node's stay, at the node's own number.
pub fn stays(history: [Event]) -> List<Stay> {
  var found = List<Stay>()
  for event in history {
    match event.change {
      :joined(_) => found.push(Stay { joined_at: event.step, left_at: none })
      :left(node) => found[node].left_at = event.step
      :linked(_, _) | :unlinked(_, _) => {}
    }
  }

  found
}

// Records the removals, and then the additions, that turn one topology's links into another's.
pub fn record_differences<K: Key + Copy + Owned>(
  edit history: List<Event>,
  before: Topology<K>,
  after: Topology<K>,
  step: Size,
  cause: Cause,
) {
  proved require accounts_for(history, before) and after.has_same_nodes(before)
  proved require cause is not :copying(_)
  claim accounts_for(history, after)
  claim adds_to_step(history, old history, step)

  old_links = before.links()
  for at, link in old_links {
    invariant every node: Node { has_left_after(history, node) == after.has_left(node) }
    invariant every each: Link {
      is_removed = old_links[..at].has(each) and not after.has_link(each)
      is_linked_after(history, each) == (before.has_link(each) and not is_removed)
    }

    prove not old_links[..at].has(link) and before.has_link(link)
    if not after.has_link(link) { history.push(Event { step, change: :unlinked(link, cause) }) }
  }

  new_links = after.links()
  for at, link in new_links {
    invariant every node: Node { has_left_after(history, node) == after.has_left(node) }
    invariant is_legal(history, after) and node_count_after(history) == after.node_count()
    invariant every each: Link {
      is_recorded = before.has_link(each) or new_links[..at].has(each)
      is_linked_after(history, each) == (after.has_link(each) and is_recorded)
    }

    prove new_links.count_of(link) == 1
    prove not new_links[..at].has(link) and after.has_link(link)
    prove after.allows(link)
    if not before.has_link(link) { history.push(Event { step, change: :linked(link, cause) }) }
  }
}

// Whether a history is an earlier one, followed only by events of this step.
pub spec fn adds_to_step(history: [Event], earlier: [Event], step: Int) -> Bool {
  earlier.is_prefix_of(history)
    and every at in earlier.size..history.size { history[at].step == step }
}

// Whether the events from `start` on remove this many links because the node is leaving, and then
// say that it left.
pub spec fn has_departure(history: [Event], start: Size, node: Node, links: Size) -> Bool {
  start + links < history.size
    and history[start + links].change == :left(node)
    and every at in start..start + links {
      history[at].change is :unlinked(_, cause) and cause == :leaving(node)
    }
}

// Whether the events' steps are from 1 to `step_count`, and never go back.
pub spec fn is_in_order(history: [Event], step_count: Int) -> Bool {
  every at, event in history {
    1 <= event.step <= step_count and every earlier in 0..at { history[earlier].step <= event.step }
  }
}

// Whether this history leaves exactly the nodes, departures and links that the topology has, and
// each of its changes was legal when it was made.
pub spec fn accounts_for<K: Key + Copy + Owned>(history: [Event], topology: Topology<K>) -> Bool {
  node_count_after(history) == topology.node_count()
    and every link: Link { is_linked_after(history, link) == topology.has_link(link) }
    and every node: Node { has_left_after(history, node) == topology.has_left(node) }
    and is_legal(history, topology)
}

spec fn is_legal<K: Key + Copy + Owned>(history: [Event], topology: Topology<K>) -> Bool {
  every at, event in history { can_follow(history[..at], event.change, topology) }
}

// The topology supplies the rules and the kinds, which events don't hold.
spec fn can_follow<K: Key + Copy + Owned>(
  history: [Event],
  change: Change,
  topology: Topology<K>,
) -> Bool {
  match change {
    :joined(node) => node == node_count_after(history) and topology.has_node(node)
    :linked(link, cause) => link.high < node_count_after(history)
      and not is_linked_after(history, link)
      and not has_left_after(history, link.low)
      and not has_left_after(history, link.high)
      and topology.allows(link)
      and if cause is :copying(model) { can_copy(history, model, link) }
    :unlinked(link, _) => is_linked_after(history, link)
    :left(node) => node < node_count_after(history)
      and not has_left_after(history, node)
      and every link: Link {
        if is_linked_after(history, link) { link.low != node and link.high != node }
      }
  }
}

// A history only speaks of links, and a departure needs a degree of 0.
pub proof fn a_leaver_has_no_links<K: Key + Copy + Owned>(
  history: [Event],
  topology: Topology<K>,
  node: Node,
) {
  require accounts_for(history, topology) and can_follow(history, :left(node), topology)
  claim topology.is_present(node) and topology.degree(node) == 0

  if topology.degree(node) > 0 {
    other = topology.neighbors[node].key_at(0)
    prove is_linked_after(history, Link.between(node, other))
  }
}

// A newcomer is its link's high end, so the model has to be linked to the low one.
spec fn can_copy(history: [Event], model: Node, link: Link) -> Bool {
  model != link.low and is_linked_after(history, Link.between(model, link.low))
}

pub spec fn node_count_after(history: [Event]) -> Int {
  history.count(event => event.change is :joined(_))
}

pub spec fn has_left_after(history: [Event], node: Node) -> Bool {
  claim every event in history { result or event.change != :left(node) }

  last = history.last() else return false
  last.change == :left(node) or has_left_after(history[..history.size - 1], node)
}

// Whether the last event that mentions this link made it.
pub spec fn is_linked_after(history: [Event], link: Link) -> Bool {
  last = history.last() else return false
  if last.change is :linked(made, _) and made == link { return true }
  if last.change is :unlinked(removed, _) and removed == link { return false }
  is_linked_after(history[..history.size - 1], link)
}
