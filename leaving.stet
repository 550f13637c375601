// A node's departure. For growth, this also chooses who leaves, and how its neighbors reconnect.

part of netgrow

// Removes a node's links, and then the node. Returns its former neighbors, lowest first.
fn Network.disconnect_and_remove(edit self, node: Node) -> List<Node> {
  require @is_present(node)
  proved require @step_count > 0
  claim @adds_to_step_of(old self)
  claim @node_count() == (old self).node_count()
    and @tables.lottery.node_count() == (old self).tables.lottery.node_count()
  claim @topology.is_without(node, (old self).topology)
  claim every other: Node { result.has(other) == (old self).are_linked(node, other) }
  claim every other in 0..@node_count() {
    other == node
      or @degree(other) == (old self).degree(other) - Int((old self).are_linked(node, other))
  }

  claim @history.size == (old @history).size + (old self).degree(node) + 1
    and timeline.has_departure(@history, (old @history).size, node, (old self).degree(node))

  former = @neighbors(node).keys().sorted()
  for at, other in former {
    invariant @adds_to_step_of(old self) and @topology.has_same_nodes((old self).topology)
    invariant @tables.lottery.node_count() == (old self).tables.lottery.node_count()
    invariant @degree(node) == former.size - at and @history.size == (old @history).size + at
    invariant every each in (old @history).size..@history.size {
      @history[each].change is :unlinked(_, cause) and cause == :leaving(node)
    }

    invariant every a: Node, b: Node {
      a == node or b == node or @are_linked(a, b) == (old self).are_linked(a, b)
    }

    invariant every each in 0..@node_count() {
      is_unlinked = (old self).are_linked(node, each) and not @are_linked(node, each)
      each == node or @degree(each) == (old self).degree(each) - Int(is_unlinked)
    }

    @record_unlink(node, other, :leaving(node))
  }

  @record_left(node)
  former
}

// Makes a node other than the newcomer leave, if there's one that may, and lets its neighbors
// reconnect.
fn Network.run_turnover(edit self, newcomer: Node, recipe: Recipe<K>, edit rng: Rng) {
  proved require @step_count > 0 and @tables.lottery.node_count() == @node_count()
  proved require recipe.leaving > 0.0
  claim @adds_to_step_of(old self) and @node_count() == (old self).node_count()
  claim allows_departures(recipe, (old self).topology, @topology)
  claim @is_present(newcomer) == (old self).is_present(newcomer)

  leaver = @pick_leaver(newcomer, recipe, edit rng) else return
  former = @disconnect_and_remove(leaver)
  @reconnect(leaver, former, recipe.reconnecting, edit rng)
}

// Picks a present node that's neither the newcomer nor of a kind that never leaves. Returns none
// only if there's no such node.
fn Network.pick_leaver(self, newcomer: Node, recipe: Recipe<K>, edit rng: Rng) -> Node? {
  proved require @tables.lottery.node_count() == @node_count()
  claim if result is some(node) {
    @is_present(node) and node != newcomer and not recipe.never_leave.has(@topology.kinds[node])
  }

  groups = @tables.lottery.groups
  among = groups.all_except(recipe.never_leave)
  if groups.member_count(among) == Int(among.has(groups.of_node[newcomer])) { return none }

  loop {
    drawn = match recipe.leavers {
      :anyone | :loners => groups.random_member(among, edit rng)
      :hubs => @tables.lottery.try_ticket(@topology, among, edit rng)
    }

    node = drawn else continue
    if node == newcomer { continue }

    // On average, finding a loner takes one draw for each link that it has to lose, and one more.
    if recipe.leavers != :loners or rng.below(@degree(node) + 1) == 0 { return node }
  }
}

// Gives each of a leaver's former neighbors, in order, this chance of making one new link.
fn Network.reconnect(edit self, leaver: Node, former: [Node], chance: F64, edit rng: Rng) {
  proved require @step_count > 0 and @tables.lottery.node_count() == @node_count()
  claim @adds_to_step_of(old self) and @topology.has_same_nodes((old self).topology)

  for at, node in former {
    if not rng.chance(chance) { continue }
    partner = fellow_neighbor(@topology, former, at, edit rng)
      else @tables.pick_stranger(@topology, node, edit rng)
      else continue
    @record_link(node, partner, :reconnecting(leaver))
  }
}

// Picks one of a leaver's former neighbors that the one at this position can be linked to, each
// equally likely. It gives up if they're rare, or else each would cost a pass over all the others.
fn fellow_neighbor<K: Key + Copy + Owned>(
  topology: Topology<K>,
  former: [Node],
  at: Size,
  edit rng: Rng,
) -> Node? {
  require at < former.size

  if former.size == 1 { return none }
  for _ in 0..draws_per_search {
    drawn = rng.below(former.size - 1)
    other = former[if drawn < at { drawn } else { drawn + 1 }]
    if topology.can_link(former[at], other) { return other }
  }

  none
}
