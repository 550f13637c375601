// Draws nodes by popularity while a network grows. One draw's time doesn't depend on the network's
// size. A node holds one ticket for being a member, so that it can win its first link, and one more
// for each of its links.
//
// Some tickets are spare, and win nothing. `try_ticket` draws just once, so it may come back empty.
// Each `pick_` method goes on until it has a node, and returns none only if there's none to pick.

import random { Rng }
import ./draws { draws_per_search }
import ./groups { Group, Groups }
import ./topology { Node, Topology }

// It holds the first nodes of a topology. The rest take no part until `add_new_nodes` is called.
pub type Lottery<K: Key + Copy + Owned> {
  pub readonly groups: Groups<K> = Groups.empty(),

  // For each group, its nodes, each repeated as often as it has links and spare tickets.
  link_tickets: List<List<Node>> = [],

  // A node that loses a link keeps the ticket for a while, because an index to find it by would
  // slow down every new link. This counts each node's spare tickets.
  spares: List<Size> = [],

  // For each group, how many links its nodes have lost since its spare tickets were last dropped.
  losses: List<Size> = [],
}
  claim @link_tickets.size == @groups.count() and @losses.size == @groups.count()
  claim @spares.size == @groups.of_node.size
  claim every group, lost in @losses { 2 * lost <= @link_tickets[group].size }
  claim every group, holders in @link_tickets {
    every holder in holders { holder < @spares.size and @groups.of_node[holder] == group }
  }

pub fn Lottery.empty() -> Lottery<K> { Lottery {} }

pub spec fn Lottery.node_count(self) -> Int { @groups.of_node.size }

// How many of a node's link tickets aren't spare.
pub spec fn Lottery.link_count(self, node: Node) -> Int {
  require node < @node_count()

  @link_tickets[@groups.of_node[node]].count_of(node) - @spares[node]
}

// Whether each node that it holds has just one ticket for each link, apart from its spare ones.
pub spec fn Lottery.counts_first_nodes(self, topology: Topology<K>) -> Bool {
  @groups.lists_first_nodes(topology)
    and every node in 0..@node_count() { @link_count(node) == topology.degree(node) }
}

// Whether that's so, and it holds every node of the topology.
pub spec fn Lottery.counts_all_nodes(self, topology: Topology<K>) -> Bool {
  @counts_first_nodes(topology) and @node_count() == topology.node_count()
}

// Whether this is an earlier lottery in which just this node's number of links has changed.
spec fn Lottery.differs_by(self, earlier: Lottery<K>, node: Node, links: Int) -> Bool {
  identical(@groups, earlier.groups) and every each in 0..@node_count() {
    @link_count(each) == earlier.link_count(each) + if each == node { links } else { 0 }
  }
}

// Adds the nodes that have joined the topology since the last call, with tickets for their links.
pub fn Lottery.add_new_nodes(edit self, topology: Topology<K>) {
  proved require @counts_first_nodes(topology)
  claim @counts_all_nodes(topology)
  claim every node in (old self).node_count()..@node_count() { @spares[node] == 0 }

  first_new = @spares.size
  @groups.add_new_nodes(topology)
  @link_tickets.grow_to(@groups.count(), [])
  @spares.grow_to(topology.node_count(), 0)
  @losses.grow_to(@groups.count(), 0)
  for node in first_new..topology.node_count() {
    invariant every group, holders in @link_tickets {
      every holder in holders { holder < node and @groups.of_node[holder] == group }
    }

    invariant every done in 0..node {
      @link_tickets[@groups.of_node[done]].count_of(done) == topology.degree(done) + @spares[done]
    }

    @link_tickets[@groups.of_node[node]].grow_by(topology.degree(node), node)
  }
}

pub fn Lottery.note_link(edit self, a: Node, b: Node) {
  @add_link_ticket(a)
  @add_link_ticket(b)
}

pub fn Lottery.note_unlink(edit self, a: Node, b: Node) {
  @cancel_link_ticket(a)
  @cancel_link_ticket(b)
}

// The node has already lost its links, so any link tickets that it holds are spare.
pub fn Lottery.note_left(edit self, node: Node) {
  proved require node >= @node_count() or @groups.is_member(node)

  @groups.remove_member(node)
}

fn Lottery.add_link_ticket(edit self, node: Node) {
  claim @differs_by(old self, node, 1)

  group = @groups.of_node.get(node) else return
  if @spares[node] == 0 { @link_tickets[group].push(node) } else { @spares[node] -= 1 }
}

fn Lottery.cancel_link_ticket(edit self, node: Node) {
  claim @differs_by(old self, node, -1)

  group = @groups.of_node.get(node) else return
  @spares[node] += 1
  @losses[group] += 1

  // So at most half of the draws are wasted, and this reads under two tickets for each loss.
  if 2 * @losses[group] > @link_tickets[group].size {
    @link_tickets[group] = without_spares(@link_tickets[group], edit @spares)
    @losses[group] = 0
  }
}

// Leaves out each holder's spare tickets, and takes those off its count.
fn without_spares(holders: [Node], edit spares: [Size]) -> List<Node> {
  proved require every holder in holders { holder < spares.size }
  claim every holder in result { holders.has(holder) }
  claim every node, left in spares {
    result.count_of(node) - left == holders.count_of(node) - (old spares)[node]
  }

  var kept = List<Node>()
  for holder in holders {
    if spares[holder] == 0 { kept.push(holder) } else { spares[holder] -= 1 }
  }

  kept
}

// Picks a node, each as likely as its number of links.
pub fn Lottery.pick_link_end(self, topology: Topology<K>, edit rng: Rng) -> Node? {
  loop {
    holder = try draws.from_lists(@link_tickets, @groups.all, edit rng)
    if not @is_spare(topology, holder, edit rng) { return holder }
  }
}

// Picks one of the nodes that this one can be linked to, each as likely as its links plus one.
pub fn Lottery.pick_partner(self, topology: Topology<K>, node: Node, edit rng: Rng) -> Node? {
  proved require @counts_all_nodes(topology)

  open = @groups.open_to(node)
  candidates = @groups.candidate_count(node)
  if candidates == 0 { return none }

  // The last resort reads every candidate, so it waits until the draws have cost as much.
  for _ in 0..max(draws_per_search, candidates) {
    winner = @try_ticket(topology, open, edit rng) else continue
    if topology.can_link(node, winner) { return winner }
  }

  // The node is linked to most of the ticket holders already, so draw among just the rest.
  rest =
    open.flat_map(group => @groups.members[group].filter(each => topology.can_link(node, each)))
  draws.weighted(rest, each => 1 + topology.degree(each), edit rng)
}

// Draws one of all these groups' tickets. Returns none if it's a spare one, or they have none.
pub fn Lottery.try_ticket(self, topology: Topology<K>, among: [Group], edit rng: Rng) -> Node? {
  proved require @counts_all_nodes(topology)
  claim if result is some(node) { @groups.is_among(node, among) and topology.is_present(node) }

  group = try draws.weighted(among, each => @ticket_count(each), edit rng)
  members = @groups.members[group]
  ticket = rng.below(@ticket_count(group))
  if ticket < members.size { return members[ticket] }

  holder = @link_tickets[group][ticket - members.size]
  if @is_spare(topology, holder, edit rng) { none } else { holder }
}

// Decides whether a link ticket that was just drawn is one of its holder's spare ones.
fn Lottery.is_spare(self, topology: Topology<K>, holder: Node, edit rng: Rng) -> Bool {
  spares = @spares[holder]
  spares > 0 and rng.below(spares + topology.degree(holder)) < spares
}

// How many tickets `pick_partner` draws from.
pub fn Lottery.ticket_count_open_to(self, node: Node) -> Int {
  @groups.open_to(node).sum(group => @ticket_count(group))
}

fn Lottery.ticket_count(self, group: Group) -> Int {
  @groups.members[group].size + @link_tickets[group].size
}
