// Draws nodes by popularity. One draw's time doesn't depend on the network's size. A node holds one
// ticket for being a member, so that it can win its first link, and one more for each of its links.

import random { Rng }
import ./draws
import ./groups { Group, Groups }
import ./topology { Node, Topology }

// How many random candidates a search looks at before it tries something else. If a quarter of
// them would do, it misses about once in 10,000 searches.
pub const draws_per_search = 32

pub type Lottery<K: Key + Copy + Owned> {
  groups: Groups<K>,

  // For each group, its nodes, each repeated as often as it has links.
  link_tickets: List<List<Node>>,
}
  claim @link_tickets.size == @groups.count()

// One of the link tickets. It's only good until the lottery next changes.
pub type LinkTicket { pub readonly holder: Node, position: Size }

pub fn Lottery.new(topology: Topology<K>) -> Lottery<K> {
  claim result.describes(topology)

  groups = Groups.new(topology)
  var link_tickets = List.filled(groups.count(), List<Node>())
  for node, group in groups.of_node {
    invariant every done in 0..node {
      topology.degree(done) == 0 or link_tickets[groups.of_node[done]].size > 0
    }

    link_tickets[group].grow_by(topology.degree(node), node)
  }

  Lottery { groups, link_tickets }
}

// Whether only nodes that have links hold link tickets, and each such node's group has one.
pub spec fn Lottery.describes(self, topology: Topology<K>) -> Bool {
  @groups.describes(topology)
    and every holders in @link_tickets {
      every holder in holders { topology.has_node(holder) and topology.degree(holder) > 0 }
    }
    and every node, group in @groups.of_node {
      topology.degree(node) == 0 or @link_tickets[group].size > 0
    }
}

pub spec fn Lottery.has_link_ticket(self, node: Node) -> Bool {
  any holders in @link_tickets { holders.has(node) }
}

pub fn Lottery.add_new_nodes(edit self, topology: Topology<K>) {
  @groups.add_new_nodes(topology)
  @link_tickets.grow_to(@groups.count(), [])
}

// Notes that a node has gained a link.
pub fn Lottery.add_link_ticket(edit self, node: Node) {
  @link_tickets[@groups.of_node[node]].push(node)
}

// Picks a link ticket, each equally likely. Returns none if there are no links.
pub fn Lottery.draw_link_ticket(self, edit rng: Rng) -> LinkTicket? {
  claim if result is some(ticket) {
    @has_link_ticket(ticket.holder)
  } else {
    every holders in @link_tickets { holders.is_empty() }
  }

  @draw_link_ticket_from(@groups.all, edit rng)
}

// Does the same among just the groups that this node may be linked to.
pub fn Lottery.draw_link_ticket_open_to(self, node: Node, edit rng: Rng) -> LinkTicket? {
  claim if result is some(ticket) {
    @has_link_ticket(ticket.holder)
  } else {
    every group in @groups.open_to(node) { @link_tickets[group].is_empty() }
  }

  @draw_link_ticket_from(@groups.open_to(node), edit rng)
}

fn Lottery.draw_link_ticket_from(self, among: [Group], edit rng: Rng) -> LinkTicket? {
  proved require every group in among { group < @link_tickets.size }
  claim if result is some(ticket) {
    @has_link_ticket(ticket.holder)
  } else {
    every group in among { @link_tickets[group].is_empty() }
  }

  claim never panics except [prelude.Slice.sum]

  group = try draws.weighted(among, each => @link_tickets[each].size, edit rng)
  position = rng.below(@link_tickets[group].size)
  LinkTicket { holder: @link_tickets[group][position], position }
}

// How many tickets `draw_link_ticket_open_to` picks from.
pub fn Lottery.link_ticket_count_open_to(self, node: Node) -> Int {
  @groups.open_to(node).sum(group => @link_tickets[group].size)
}

// Notes that the ticket's holder has lost a link, and that another node has gained one.
pub fn Lottery.hand_over(edit self, ticket: LinkTicket, to: Node) {
  _ = @link_tickets[@groups.of_node[ticket.holder]].swap_remove(ticket.position)
  @add_link_ticket(to)
}

// Picks one of the nodes that this one can be linked to, each equally likely. It gives up if
// they're rare, or else a hub that's linked to nearly everyone would cost a pass over the network
// each time.
pub fn Lottery.any_partner(self, topology: Topology<K>, node: Node, edit rng: Rng) -> Node? {
  for _ in 0..draws_per_search {
    candidate = try @groups.random_candidate(node, edit rng)
    if topology.can_link(node, candidate) { return candidate }
  }

  none
}

// Picks one of the nodes that this one can be linked to, each as likely as its number of tickets.
// Returns none only if there's no such node.
pub fn Lottery.popular_partner(self, topology: Topology<K>, node: Node, edit rng: Rng) -> Node? {
  open = @groups.open_to(node)

  // The last resort reads every candidate, so it waits until the draws have cost as much.
  candidate_count = open.sum(group => @groups.members[group].size)
  for _ in 0..max(draws_per_search, candidate_count) {
    group = try draws.weighted(open, each => @ticket_count(each), edit rng)
    winner = @ticket_holder(group, rng.below(@ticket_count(group)))
    if topology.can_link(node, winner) { return winner }
  }

  // The node is linked to most of the ticket holders already, so draw among just the rest.
  rest =
    open.flat_map(group => @groups.members[group].filter(each => topology.can_link(node, each)))
  draws.weighted(rest, each => 1 + topology.degree(each), edit rng)
}

fn Lottery.ticket_count(self, group: Group) -> Int {
  @groups.members[group].size + @link_tickets[group].size
}

fn Lottery.ticket_holder(self, group: Group, ticket: Size) -> Node {
  members = @groups.members[group]
  if ticket < members.size { members[ticket] } else { @link_tickets[group][ticket - members.size] }
}
