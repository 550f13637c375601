// Adds newcomers to a network. In each step one joins and makes its links, some links may be
// rewired, and then another node may leave.

part of netgrow

fn Network.add_newcomers(edit self, count: Size, recipe: Recipe<K>, edit rng: Rng) {
  require recipe.refusal() is none
  claim @continues(old self)
  claim @node_count() == (old self).node_count() + count
  claim @step_count == old @step_count + count
  claim allows_departures(recipe, (old self).topology, @topology)

  for _ in 0..count { @add_newcomer(recipe, edit rng) }
}

// This is one step. Its claims protect the steps that end in the middle of a call of `grow`.
fn Network.add_newcomer(edit self, recipe: Recipe<K>, edit rng: Rng) {
  claim @continues(old self)
  claim @node_count() == (old self).node_count() + 1
  claim @step_count == old @step_count + 1
  claim allows_departures(recipe, (old self).topology, @topology)
  claim @is_present((old self).node_count())

  newcomer = draws.weighted(recipe.newcomers, each => each.share, edit rng)
    else panic("a recipe has a newcomer")

  node = @admit(newcomer.kind)
  @link_newcomer(node, newcomer.links, recipe.habits, edit rng)
  @rewire(@degree(node), recipe.rewiring, edit rng)

  // Drawing a number for a chance of 0 would change the network that a seed gives.
  if recipe.leaving > 0.0 and rng.chance(recipe.leaving) { @run_turnover(node, recipe, edit rng) }
}

// Begins a newcomer's step, in which it joins, and brings the tables up to date.
fn Network.admit(edit self, take kind: K) -> Node {
  claim @continues(old self) and @step_count == old @step_count + 1
  claim result == (old self).node_count() and @node_count() == result + 1
  claim every node: Node {
    @is_present(node) == ((old self).is_present(node) or node == result)
  }

  claim @tables.lottery.node_count() == @node_count()

  @begin_step()
  node = @record_node(kind)
  @tables.add_new_nodes(@topology)
  node
}

// Makes this many links, or as many as the newcomer has possible partners.
fn Network.link_newcomer(edit self, node: Node, links: Size, habits: Habits, edit rng: Rng) {
  proved require @step_count > 0 and @tables.lottery.node_count() == @node_count()
  proved require node == @node_count() - 1
  claim @adds_to_step_of(old self) and @topology.has_same_nodes((old self).topology)
  claim @tables.lottery.node_count() == @node_count()

  for _ in 0..links {
    (partner, cause) = choose_partner(@topology, edit @tables, node, habits, edit rng) else break
    @record_link(node, partner, cause)
  }
}
