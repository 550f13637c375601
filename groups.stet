// Groups a network's nodes by kind, so that a search for a partner can skip the forbidden kinds.

part proofs/groups

import random { Rng }
import ./draws
import ./topology { Node, Topology }

// A kind's position in `kinds`.
pub type Group = Size

pub type Groups<K: Key + Copy + Owned> {
  kinds: Set<K> = Set(),
  pub readonly all: List<Group> = [],
  pub readonly of_node: List<Group> = [],

  // For each group, its nodes that are present.
  pub readonly members: List<List<Node>> = [],

  // Each node's position among its group's members, or none if it has left.
  positions: List<Size?> = [],

  // For each group, the groups that it may be linked to.
  pub readonly partners: List<List<Group>> = [],
}
  claim @kinds.size == @members.size
    and @partners.size == @members.size
    and @all.size == @members.size
  claim every at, group in @all { group == at }
  claim every group in @of_node { group < @members.size }
  claim every open in @partners {
    every group in open { group < @members.size }
  }
  claim every group, nodes in @members {
    every node in nodes { node < @of_node.size and @of_node[node] == group }
  }

  claim @positions.size == @of_node.size
  claim every node, group in @of_node {
    if @positions[node] is some(at) { at < @members[group].size and @members[group][at] == node }
  }

  // Nothing is listed twice, and no member is left out.
  claim every node, group in @of_node {
    @members[group].count_of(node) == Int(@positions[node] is not none)
  }
  claim every open in @partners {
    every group: Group { open.count_of(group) <= 1 }
  }

// Whether these are the groups of the topology's first nodes, and the members are those that are
// present. Growth relies on this, since it adds nodes as they join.
pub spec fn Groups.lists_first_nodes(self, topology: Topology<K>) -> Bool {
  @of_node.size <= topology.node_count()
    and every node, group in @of_node { @kinds.key_at(group) == topology.kinds[node] }
    and every node, at in @positions { (at is not none) == topology.is_present(node) }
    and every a in 0..@partners.size, b in 0..@partners.size {
      @partners[a].has(b) == topology.pairing.allows(@kinds.key_at(a), @kinds.key_at(b))
    }
}

// Whether each node has a group, and just the groups that it may be linked to are open to it.
// That's all that a build or a shuffle relies on.
pub spec fn Groups.opens_allowed_pairs(self, topology: Topology<K>) -> Bool {
  @of_node.size == topology.node_count() and every a, group in @of_node {
    every b, other in @of_node {
      @partners[group].has(other) == topology.pairing.allows(topology.kinds[a], topology.kinds[b])
    }
  }
}

pub spec fn Groups.is_member(self, node: Node) -> Bool {
  node < @positions.size and @positions[node] is not none
}

pub spec fn Groups.has_everyone(self) -> Bool {
  every at in @positions { at is not none }
}

pub fn Groups.empty() -> Groups<K> { Groups {} }

pub fn Groups.new(topology: Topology<K>) -> Groups<K> {
  claim result.opens_allowed_pairs(topology)
  claim if topology.has_everyone() { result.has_everyone() }

  var groups = Groups<K>.empty()
  groups.add_new_nodes(topology)
  groups
}

pub fn Groups.count(self) -> Size { @members.size }

// The groups that this node may be linked to.
pub fn Groups.open_to(self, node: Node) -> [Group] {
  require node < @of_node.size

  @partners[@of_node[node]]
}

// The groups of all kinds but these.
pub fn Groups.all_except(self, kinds: [K]) -> List<Group> {
  claim every group: Group {
    result.has(group) == (group < @count() and not kinds.has(@kinds.key_at(group)))
  }

  var is_kept = List.filled(@count(), true)
  for kind in kinds {
    if @kinds.position(kind) is some(group) { is_kept[group] = false }
  }

  @all.filter(group => is_kept[group])
}

pub fn Groups.member_count(self, among: [Group]) -> Int { among.sum(group => @members[group].size) }

// How many present nodes are of the kinds that this one may be linked to.
pub fn Groups.candidate_count(self, node: Node) -> Int { @member_count(@open_to(node)) }

// Given an amount for each node, returns the total of each group's members.
pub fn Groups.totals(self, amounts: [Int]) -> List<Int> {
  proved require amounts.size == @of_node.size and @has_everyone()
  claim result.size == @count()
    and every group, total in result { total == @total_of([group], amounts) }

  prove every group, nodes in @members {
    nodes.sum(node => amount_of(amounts, node)) == @total_of([group], amounts)
  } by {
    sum_by_node(nodes, amounts)
  }

  @members.map(nodes => nodes.sum(node => amounts[node]))
}

// Does the same for all the nodes that are open to each group.
pub fn Groups.open_totals(self, amounts: [Int]) -> List<Int> {
  proved require amounts.size == @of_node.size and @has_everyone()
  claim result.size == @count()
    and every group, total in result { total == @total_of(@partners[group], amounts) }

  totals = @totals(amounts)
  prove every open in @partners {
    open.sum(group => amount_of(totals, group)) == @total_of(open, amounts)
  } by {
    sum_by_group(self, open, amounts, totals)
  }

  @partners.map(open => open.sum(group => totals[group]))
}

// The total amount of the nodes in these groups.
pub spec fn Groups.total_of(self, among: [Group], amounts: [Int]) -> Int {
  range_list(0, amounts.size)
    .sum(node => if @is_among(node, among) { amount_of(amounts, node) } else { 0 })
}

// The amount that's listed for a node or a group, or 0 if there's no such one.
pub spec fn amount_of(amounts: [Int], at: Int) -> Int {
  if 0 <= at < amounts.size { amounts[at] } else { 0 }
}

pub spec fn Groups.is_among(self, node: Int, among: [Group]) -> Bool {
  0 <= node < @of_node.size and among.has(@of_node[node])
}

// Picks a member of the groups that are open to this node, each equally likely. That may be the
// node itself, or one of its neighbors.
pub fn Groups.random_candidate(self, node: Node, edit rng: Rng) -> Node? {
  require node < @of_node.size

  @random_member(@open_to(node), edit rng)
}

// Picks a member of these groups, each equally likely.
pub fn Groups.random_member(self, among: [Group], edit rng: Rng) -> Node? {
  proved require every group in among { group < @count() }
  claim if result is some(node) { @is_among(node, among) and @is_member(node) }

  group = try draws.weighted(among, each => @members[each].size, edit rng)
  rng.choice(@members[group])
}

// Adds the nodes that have joined the topology since the last call.
pub fn Groups.add_new_nodes(edit self, topology: Topology<K>) {
  claim @count() >= (old self).count()
  claim if (old self).lists_first_nodes(topology) {
    @lists_first_nodes(topology) and @of_node.size == topology.node_count()
  }

  for node in @of_node.size..topology.node_count() {
    invariant @of_node.size == node

    kind = topology.kinds[node]
    group = @kinds.position(kind) else @add_kind(kind, topology)
    @of_node.push(group)
    if topology.is_present(node) {
      @positions.push(@members[group].size)
      @members[group].push(node)
    } else {
      @positions.push(none)
    }
  }
}

// Notes that a node has left. One that hasn't been added yet will be left out when it is.
pub fn Groups.remove_member(edit self, node: Node) {
  proved require node >= @of_node.size or @is_member(node)

  group = @of_node.get(node) else return
  at = @positions[node] else panic("a node leaves only once")
  @positions[node] = none
  @members[group].swap_remove(at)
  if @members[group].get(at) is some(moved) { @positions[moved] = at }
}

fn Groups.add_kind(edit self, kind: K, topology: Topology<K>) -> Group {
  proved require not @kinds.has(kind)
  claim result < @count() and @kinds.key_at(result) == kind and @of_node == old @of_node
  claim if (old self).lists_first_nodes(topology) { @lists_first_nodes(topology) }

  group = @count()
  @kinds.add(kind)
  @all.push(group)
  @members.push([])
  @partners.push([])
  for other in 0..group + 1 {
    invariant every a in 0..group + 1, b in 0..group + 1 {
      @partners[a].has(b)
        == if a < group and b < group {
          (old @partners)[a].has(b)
        } else {
          min(a, b) < other and topology.pairing.allows(kind, @kinds.key_at(min(a, b)))
        }
    }

    invariant every open in @partners {
      every each: Group { open.count_of(each) <= 1 }
    }

    if not topology.pairing.allows(kind, @kinds.key_at(other)) { continue }
    @partners[group].push(other)
    if other != group { @partners[other].push(group) }
  }

  group
}
