// Draws nodes for a shuffle, each as likely as its number of links. A shuffle changes no node's
// number, so this table is never updated. Growth, which does change them, has a Lottery instead.

import random { Rng }
import ./draws
import ./groups { Groups }
import ./topology { Node, Topology }

pub type LinkEnds<K: Key + Copy + Owned> {
  groups: Groups<K>,

  // For each group, its nodes, each repeated as often as it has links.
  by_group: List<List<Node>>,
}
  claim @by_group.size == @groups.count()

pub fn LinkEnds.new(topology: Topology<K>) -> LinkEnds<K> {
  claim result.lists_linked_nodes(topology)

  groups = Groups.new(topology)
  var by_group = List.filled(groups.count(), List<Node>())
  for node, group in groups.of_node { by_group[group].grow_by(topology.degree(node), node) }

  LinkEnds { groups, by_group }
}

// Whether only nodes that have links are listed, and no such node's group has an empty list.
pub spec fn LinkEnds.lists_linked_nodes(self, topology: Topology<K>) -> Bool {
  @groups.opens_allowed_pairs(topology)
    and every nodes in @by_group {
      every node in nodes { topology.has_node(node) and topology.degree(node) > 0 }
    }
    and every node, group in @groups.of_node {
      topology.degree(node) == 0 or @by_group[group].size > 0
    }
}

pub spec fn LinkEnds.has(self, node: Node) -> Bool {
  any nodes in @by_group { nodes.has(node) }
}

// Picks one end of a link, and returns its node. Returns none only if there are no links.
pub fn LinkEnds.pick(self, edit rng: Rng) -> Node? {
  claim if result is some(node) {
    @has(node)
  } else {
    every nodes in @by_group { nodes.is_empty() }
  }

  draws.from_lists(@by_group, @groups.all, edit rng)
}

// Does the same among just the groups that this node may be linked to.
pub fn LinkEnds.pick_open_to(self, node: Node, edit rng: Rng) -> Node? {
  claim if result is some(other) {
    @has(other)
  } else {
    every group in @groups.open_to(node) { @by_group[group].is_empty() }
  }

  draws.from_lists(@by_group, @groups.open_to(node), edit rng)
}

// How many ends `pick_open_to` picks from.
pub fn LinkEnds.count_open_to(self, node: Node) -> Int {
  @groups.open_to(node).sum(group => @by_group[group].size)
}
