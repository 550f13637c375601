// Adds newcomers to a network, one step for each.

part of netgrow

fn Network.add_newcomers(edit self, count: Size, recipe: Recipe<K>, edit rng: Rng) {
  require recipe.refusal() is none
  claim @continues(old self)
  claim @node_count() == (old self).node_count() + count
  claim @step_count == old @step_count + count
  claim allows_departures(recipe, (old self).topology, @topology)

  for _ in 0..count { @add_newcomer(recipe, edit rng) }
}

// This is one step. Its claims protect the steps that end in the middle of a call of `grow`.
fn Network.add_newcomer(edit self, recipe: Recipe<K>, edit rng: Rng) {
  claim @continues(old self)
  claim @node_count() == (old self).node_count() + 1
  claim @step_count == old @step_count + 1
  claim allows_departures(recipe, (old self).topology, @topology)
  claim @is_present((old self).node_count())

  newcomer = draws.weighted(recipe.newcomers, each => each.share, edit rng)
    else panic("a recipe has a newcomer")

  @begin_step()
  node = @record_node(newcomer.kind)
  @tables.add_new_nodes(@topology)
  @link_newcomer(node, newcomer.links, recipe, edit rng)

  // Drawing a number for a chance of 0 would change the network that a seed gives.
  if recipe.leaving > 0.0 and rng.chance(recipe.leaving) { @run_turnover(node, recipe, edit rng) }
}

// Makes a newcomer's links, and then does the rewiring that they set off.
fn Network.link_newcomer(edit self, node: Node, links: Size, recipe: Recipe<K>, edit rng: Rng) {
  proved require @step_count > 0 and @tables.lottery.node_count() == @node_count()
  proved require node == @node_count() - 1
  claim @adds_to_step_of(old self) and @topology.has_same_nodes((old self).topology)
  claim @tables.lottery.node_count() == @node_count()

  for _ in 0..links {
    (partner, cause) =
      choose_partner(@topology, edit @tables, node, recipe.habits, edit rng) else break
    @record_link(node, partner, cause)
  }

  links_made = @degree(node)
  for _ in 0..links_made {
    if rng.chance(recipe.rewiring) { @rewire(edit rng) }
  }
}

// Moves one end of a random link. The link stays as it is if no new partner is found.
fn Network.rewire(edit self, edit rng: Rng) {
  proved require @step_count > 0
  claim @adds_to_step_of(old self)
  claim @topology.has_same_nodes((old self).topology)
  claim @tables.lottery.node_count() == (old self).tables.lottery.node_count()

  // This makes each end of each link equally likely.
  loser = @tables.lottery.pick_link_end(@topology, edit rng) else panic("a link was just made")
  keeper = @topology.random_neighbor(loser, edit rng) else panic("a link has two ends")

  partner = any_partner(@topology, @tables.lottery.groups, keeper, edit rng) else return
  @record_unlink(keeper, loser, :rewiring)
  @record_link(keeper, partner, :rewiring)
}

// Picks one of the nodes that this one can be linked to, each equally likely. It gives up if
// they're rare, or else a hub that's linked to nearly everyone would cost a pass over the network
// each time.
fn any_partner<K: Key + Copy + Owned>(
  topology: Topology<K>,
  groups: Groups<K>,
  node: Node,
  edit rng: Rng,
) -> Node? {
  for _ in 0..draws_per_search {
    candidate = try groups.random_candidate(node, edit rng)
    if topology.can_link(node, candidate) { return candidate }
  }

  none
}
