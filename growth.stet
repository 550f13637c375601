// Adds newcomers to a network, one step for each.

part of netgrow

fn Network.add_newcomers(edit self, count: Size, recipe: Recipe<K>, edit rng: Rng) {
  require recipe.refusal() is none
  claim @continues(old self)
  claim @node_count() == (old self).node_count() + count
  claim @step_count == old @step_count + count
  claim allows_departures(recipe, (old self).topology, @topology)

  for _ in 0..count { @add_newcomer(recipe, edit rng) }
}

// This is one step. Its claims protect the steps that end in the middle of a call of `grow`.
fn Network.add_newcomer(edit self, recipe: Recipe<K>, edit rng: Rng) {
  claim @continues(old self)
  claim @node_count() == (old self).node_count() + 1
  claim @step_count == old @step_count + 1
  claim allows_departures(recipe, (old self).topology, @topology)
  claim @is_present((old self).node_count())

  newcomer = draws.weighted(recipe.newcomers, each => each.share, edit rng)
    else panic("a recipe has a newcomer")

  @begin_step()
  node = @record_node(newcomer.kind)
  @tables.add_new_nodes(@topology)
  @link_newcomer(node, newcomer.links, recipe, edit rng)

  // Drawing a number for a chance of 0 would change the network that a seed gives.
  if recipe.leaving > 0.0 and rng.chance(recipe.leaving) { @run_turnover(node, recipe, edit rng) }
}

// Makes a newcomer's links, and then does the rewiring that they set off.
fn Network.link_newcomer(edit self, node: Node, links: Size, recipe: Recipe<K>, edit rng: Rng) {
  proved require @step_count > 0 and @tables.lottery.node_count() == @node_count()
  proved require node == @node_count() - 1
  claim @adds_to_step_of(old self) and @topology.has_same_nodes((old self).topology)
  claim @tables.lottery.node_count() == @node_count()

  for _ in 0..links {
    (partner, cause) = @choose_partner(node, recipe.habits, edit rng) else break
    @record_link(node, partner, cause)
  }

  links_made = @degree(node)
  for _ in 0..links_made {
    if rng.chance(recipe.rewiring) { @rewire(edit rng) }
  }
}

type Habit = popularity | copying | triangle_closing

fn weight_of(habit: Habit, habits: Habits) -> u32 {
  match habit {
    :popularity => habits.popularity
    :copying => habits.copying
    :triangle_closing => habits.triangle_closing
  }
}

// A habit that finds nobody gives way to popularity, as it must for a newcomer's first link.
fn Network.choose_partner(edit self, node: Node, habits: Habits, edit rng: Rng) -> (Node, Cause)? {
  proved require @tables.lottery.node_count() == @node_count()
  claim if result is some((partner, :copying(model))) { @are_linked(model, partner) }
  claim identical(@topology, (old self).topology)
    and identical(@tables.lottery, (old self).tables.lottery)
  claim @history == (old self).history and @step_count == old @step_count

  habit = draws.weighted(Habit.all, each => weight_of(each, habits), edit rng)
    else panic("a recipe has a habit")

  for _ in 0..draws_per_search {
    (partner, cause) = introduction(@topology, node, habit, edit rng) else break
    if @topology.can_link(node, partner) { return (partner, cause) }
  }

  if habit == :copying and @copy_peer(node, edit rng) is some(choice) { return choice }

  (try @tables.lottery.pick_partner(@topology, node, edit rng), :popularity)
}

// Suggests a neighbor of a neighbor, if the habit works that way and the node has a neighbor.
fn introduction<K: Key + Copy + Owned>(
  topology: Topology<K>,
  node: Node,
  habit: Habit,
  edit rng: Rng,
) -> (Node, Cause)? {
  match habit {
    :popularity => none
    :copying => {
      model = try first_neighbor(topology, node)
      (try topology.random_neighbor(model, edit rng), :copying(model))
    }
    :triangle_closing => {
      friend = try topology.random_neighbor(node, edit rng)
      (try topology.random_neighbor(friend, edit rng), :triangle_closing(friend))
    }
  }
}

// Searches the neighbors of a newcomer's peers, if its kind may not be linked to itself.
fn Network.copy_peer(edit self, node: Node, edit rng: Rng) -> (Node, Cause)? {
  first = try first_neighbor(@topology, node)
  kind = @kind(node)
  if @pairing().allows(kind, kind) { return none }

  // Where the other side is tiny, a search for nobody would double the time that growing takes.
  if @degree(node) == @tables.lottery.groups.candidate_count(node) { return none }

  for _ in 0..draws_per_search {
    peer = try @tables.pick_peer(@topology, node, first, edit rng)
    partner = @topology.random_neighbor(peer, edit rng) else panic("a peer has a link")
    if @topology.can_link(node, partner) { return (partner, :copying(peer)) }
  }

  none
}

// A newcomer only gains links while it chooses them, so they're in the order it made them.
fn first_neighbor<K: Key + Copy + Owned>(topology: Topology<K>, newcomer: Node) -> Node? {
  if topology.degree(newcomer) == 0 { none } else { topology.neighbors[newcomer].key_at(0) }
}

// Moves one end of a random link. The link stays as it is if no new partner is found.
fn Network.rewire(edit self, edit rng: Rng) {
  proved require @step_count > 0
  claim @adds_to_step_of(old self)
  claim @topology.has_same_nodes((old self).topology)
  claim @tables.lottery.node_count() == (old self).tables.lottery.node_count()

  // This makes each end of each link equally likely.
  loser = @tables.lottery.pick_link_end(@topology, edit rng) else panic("a link was just made")
  keeper = @topology.random_neighbor(loser, edit rng) else panic("a link has two ends")

  partner = any_partner(@topology, @tables.lottery.groups, keeper, edit rng) else return
  @record_unlink(keeper, loser, :rewiring)
  @record_link(keeper, partner, :rewiring)
}

// Picks one of the nodes that this one can be linked to, each equally likely. It gives up if
// they're rare, or else a hub that's linked to nearly everyone would cost a pass over the network
// each time.
fn any_partner<K: Key + Copy + Owned>(
  topology: Topology<K>,
  groups: Groups<K>,
  node: Node,
  edit rng: Rng,
) -> Node? {
  for _ in 0..draws_per_search {
    candidate = try groups.random_candidate(node, edit rng)
    if topology.can_link(node, candidate) { return candidate }
  }

  none
}
