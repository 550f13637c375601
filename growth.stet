// Adds newcomers to a network, chooses their links, and lets other nodes leave.

import random { Rng }
import ./draws { draws_per_search }
import ./groups { Groups }
import ./leaving { draw_leaver, fellow_neighbor }
import ./netgrow { Network }
import ./recipes { Habits, Recipe, allows_departures }
import ./timeline { Cause }
import ./topology { Node, Topology }

pub fn grow<K: Key + Copy + Owned>(
  edit network: Network<K>,
  count: Size,
  recipe: Recipe<K>,
  edit rng: Rng,
) {
  require recipe.refusal() is none
  claim network.continues(old network)
  claim network.node_count() == (old network).node_count() + count
  claim network.step_count == old network.step_count + count
  claim allows_departures(recipe, (old network).topology, network.topology)

  for _ in 0..count { add_newcomer(edit network, recipe, edit rng) }
}

// This is one step. Its claims protect the steps that end in the middle of a call of `grow`.
fn add_newcomer<K: Key + Copy + Owned>(edit network: Network<K>, recipe: Recipe<K>, edit rng: Rng) {
  claim network.continues(old network)
  claim network.node_count() == (old network).node_count() + 1
  claim network.step_count == old network.step_count + 1
  claim allows_departures(recipe, (old network).topology, network.topology)
  claim network.is_present((old network).node_count())

  newcomer = draws.weighted(recipe.newcomers, each => each.share, edit rng)
    else panic("a recipe has a newcomer")

  network.begin_step()
  node = network.record_node(newcomer.kind)
  network.update_lottery()
  link_newcomer(edit network, node, newcomer.links, recipe, edit rng)

  // Drawing a number for a chance of 0 would change the network that a seed gives.
  if recipe.leaving > 0.0 and rng.chance(recipe.leaving) {
    remove_leaver(edit network, node, recipe, edit rng)
  }
}

// Makes a newcomer's links, and then does the rewiring that they set off.
fn link_newcomer<K: Key + Copy + Owned>(
  edit network: Network<K>,
  node: Node,
  links: Size,
  recipe: Recipe<K>,
  edit rng: Rng,
) {
  proved require network.step_count > 0
    and network.tables.lottery.node_count() == network.node_count()
  proved require node == network.node_count() - 1
  claim network.adds_to_step_of(old network)
    and network.topology.has_same_nodes((old network).topology)
  claim network.tables.lottery.node_count() == network.node_count()

  for _ in 0..links {
    (partner, cause) = choose_partner(edit network, node, recipe.habits, edit rng) else break
    network.record_link(node, partner, cause)
  }

  links_made = network.degree(node)
  for _ in 0..links_made {
    if rng.chance(recipe.rewiring) { rewire(edit network, edit rng) }
  }
}

// Makes a node other than the newcomer leave, if there's one that may, and lets its neighbors
// reconnect.
fn remove_leaver<K: Key + Copy + Owned>(
  edit network: Network<K>,
  newcomer: Node,
  recipe: Recipe<K>,
  edit rng: Rng,
) {
  proved require network.step_count > 0
    and network.tables.lottery.node_count() == network.node_count()
  proved require recipe.leaving > 0.0
  claim network.adds_to_step_of(old network) and network.node_count() == (old network).node_count()
  claim allows_departures(recipe, (old network).topology, network.topology)
  claim network.is_present(newcomer) == (old network).is_present(newcomer)

  leaver = draw_leaver(
    network.topology,
    network.tables.lottery,
    newcomer,
    recipe.leavers,
    recipe.never_leave,
    edit rng,
  ) else return
  former = network.record_departure(leaver)
  for at, node in former {
    if not rng.chance(recipe.reconnecting) { continue }
    partner = fellow_neighbor(network.topology, former, at, edit rng)
      else network.draw_stranger(node, edit rng)
      else continue
    network.record_link(node, partner, :reconnecting(leaver))
  }
}

type Habit = popularity | copying | triangle_closing

fn weight_of(habit: Habit, habits: Habits) -> u32 {
  match habit {
    :popularity => habits.popularity
    :copying => habits.copying
    :triangle_closing => habits.triangle_closing
  }
}

// A habit that finds nobody gives way to popularity, as it must for a newcomer's first link.
fn choose_partner<K: Key + Copy + Owned>(
  edit network: Network<K>,
  node: Node,
  habits: Habits,
  edit rng: Rng,
) -> (Node, Cause)? {
  proved require network.tables.lottery.node_count() == network.node_count()
  claim if result is some((partner, :copying(model))) { network.are_linked(model, partner) }
  claim identical(network.topology, (old network).topology)
    and identical(network.tables.lottery, (old network).tables.lottery)
  claim network.history == (old network).history and network.step_count == old network.step_count

  habit = draws.weighted(Habit.all, each => weight_of(each, habits), edit rng)
    else panic("a recipe has a habit")

  for _ in 0..draws_per_search {
    (partner, cause) = introduction(network.topology, node, habit, edit rng) else break
    if network.topology.can_link(node, partner) { return (partner, cause) }
  }

  if habit == :copying and copy_peer(edit network, node, edit rng) is some(choice) { return choice }

  (try network.tables.lottery.pick_partner(network.topology, node, edit rng), :popularity)
}

// Suggests a neighbor of a neighbor, if the habit works that way and the node has a neighbor.
fn introduction<K: Key + Copy + Owned>(
  topology: Topology<K>,
  node: Node,
  habit: Habit,
  edit rng: Rng,
) -> (Node, Cause)? {
  match habit {
    :popularity => none
    :copying => {
      model = try first_neighbor(topology, node)
      (try topology.random_neighbor(model, edit rng), :copying(model))
    }
    :triangle_closing => {
      friend = try topology.random_neighbor(node, edit rng)
      (try topology.random_neighbor(friend, edit rng), :triangle_closing(friend))
    }
  }
}

// Searches the neighbors of a newcomer's peers, if its kind may not be linked to itself.
fn copy_peer<K: Key + Copy + Owned>(
  edit network: Network<K>,
  node: Node,
  edit rng: Rng,
) -> (Node, Cause)? {
  first = try first_neighbor(network.topology, node)
  kind = network.kind(node)
  if network.pairing().allows(kind, kind) { return none }

  // Where the other side is tiny, a search for nobody would double the time that growing takes.
  if network.degree(node) == network.tables.lottery.groups.candidate_count(node) { return none }

  for _ in 0..draws_per_search {
    peer = try network.draw_peer(node, first, edit rng)
    partner = network.topology.random_neighbor(peer, edit rng) else panic("a peer has a link")
    if network.topology.can_link(node, partner) { return (partner, :copying(peer)) }
  }

  none
}

// A newcomer only gains links while it chooses them, so they're in the order it made them.
fn first_neighbor<K: Key + Copy + Owned>(topology: Topology<K>, newcomer: Node) -> Node? {
  if topology.degree(newcomer) == 0 { none } else { topology.neighbors[newcomer].key_at(0) }
}

// Moves one end of a random link. The link stays as it is if no new partner is found.
fn rewire<K: Key + Copy + Owned>(edit network: Network<K>, edit rng: Rng) {
  proved require network.step_count > 0
  claim network.adds_to_step_of(old network)
  claim network.topology.has_same_nodes((old network).topology)
  claim network.tables.lottery.node_count() == (old network).tables.lottery.node_count()

  // This makes each end of each link equally likely.
  loser = network.tables.lottery.pick_link_end(network.topology, edit rng)
    else panic("a link was just made")
  keeper = network.topology.random_neighbor(loser, edit rng) else panic("a link has two ends")

  partner =
    any_partner(network.topology, network.tables.lottery.groups, keeper, edit rng) else return
  network.record_unlink(keeper, loser, :rewiring)
  network.record_link(keeper, partner, :rewiring)
}

// Picks one of the nodes that this one can be linked to, each equally likely. It gives up if
// they're rare, or else a hub that's linked to nearly everyone would cost a pass over the network
// each time.
fn any_partner<K: Key + Copy + Owned>(
  topology: Topology<K>,
  groups: Groups<K>,
  node: Node,
  edit rng: Rng,
) -> Node? {
  for _ in 0..draws_per_search {
    candidate = try groups.random_candidate(node, edit rng)
    if topology.can_link(node, candidate) { return candidate }
  }

  none
}
