// Moves the ends of random links while a network grows, which makes shortcuts and loosens cliques.

part of netgrow

// Each link that a newcomer made has this chance of setting off one move.
fn Network.rewire(edit self, links_made: Size, chance: F64, edit rng: Rng) {
  proved require @step_count > 0
  claim @adds_to_step_of(old self) and @topology.has_same_nodes((old self).topology)
  claim @tables.lottery.node_count() == (old self).tables.lottery.node_count()

  for _ in 0..links_made {
    if rng.chance(chance) { @rewire_one_link(edit rng) }
  }
}

// Moves one end of a random link. The link stays as it is if no new partner is found.
fn Network.rewire_one_link(edit self, edit rng: Rng) {
  proved require @step_count > 0
  claim @adds_to_step_of(old self)
  claim @topology.has_same_nodes((old self).topology)
  claim @tables.lottery.node_count() == (old self).tables.lottery.node_count()

  // This makes each end of each link equally likely.
  loser = @tables.lottery.pick_link_end(@topology, edit rng) else panic("a link was just made")
  keeper = @topology.random_neighbor(loser, edit rng) else panic("a link has two ends")

  partner = any_partner(@topology, @tables.lottery.groups, keeper, edit rng) else return
  @record_unlink(keeper, loser, :rewiring)
  @record_link(keeper, partner, :rewiring)
}

// Picks one of the nodes that this one can be linked to, each equally likely. It gives up if
// they're rare, or else a hub that's linked to nearly everyone would cost a pass over the network
// each time.
fn any_partner<K: Key + Copy + Owned>(
  topology: Topology<K>,
  groups: Groups<K>,
  node: Node,
  edit rng: Rng,
) -> Node? {
  for _ in 0..draws_per_search {
    candidate = try groups.random_candidate(node, edit rng)
    if topology.can_link(node, candidate) { return candidate }
  }

  none
}
