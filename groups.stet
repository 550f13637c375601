// Groups a network's nodes by kind, so that a search for a partner can skip the forbidden kinds.

import random { Rng }
import ./draws
import ./topology { Node, Topology }

// A kind's position in `kinds`.
pub type Group = Size

pub type Groups<K: Key + Copy + Owned> {
  kinds: Set<K> = Set(),
  pub readonly all: List<Group> = [],
  pub readonly of_node: List<Group> = [],
  pub readonly members: List<List<Node>> = [],

  // For each group, the groups that it may be linked to.
  pub readonly partners: List<List<Group>> = [],
}

pub fn Groups.new(topology: Topology<K>) -> Groups<K> {
  var groups = Groups<K> {}
  groups.add_new_nodes(topology)
  groups
}

pub fn Groups.count(self) -> Size { @members.size }

// The groups that this node may be linked to.
pub fn Groups.open_to(self, node: Node) -> [Group] { @partners[@of_node[node]] }

// Picks a member of the groups that are open to this node, each equally likely. That may be the
// node itself, or one of its neighbors.
pub fn Groups.random_candidate(self, node: Node, edit rng: Rng) -> Node? {
  group = try draws.weighted(@open_to(node), each => @members[each].size, edit rng)
  rng.choice(@members[group])
}

// Adds the nodes that have joined the topology since the last call.
pub fn Groups.add_new_nodes(edit self, topology: Topology<K>) {
  for node in @of_node.size..topology.node_count() {
    kind = topology.kinds[node]
    group = @kinds.position(kind) else @add_kind(kind, topology)
    @of_node.push(group)
    @members[group].push(node)
  }
}

fn Groups.add_kind(edit self, kind: K, topology: Topology<K>) -> Group {
  group = @count()
  @kinds.add(kind)
  @all.push(group)
  @members.push([])
  @partners.push([])
  for other in 0..=group {
    if not topology.pairing.allows(kind, @kinds.key_at(other)) { continue }
    @partners[group].push(other)
    if other != group { @partners[other].push(group) }
  }

  group
}
