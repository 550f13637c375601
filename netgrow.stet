// Grows synthetic networks that have hubs and cliques, as real ones do.
//
// No network has a self-link, a duplicate link, or a link that its Pairing forbids.
//
// This file has the public calls. Only a type's own module can change its fields, so the code that
// does that for them is in this module's parts.

pub module

part recording, growth, rewiring, leaving, merging

import random { Rng }
import ./bars
import ./building
import ./degree_lists
import ./draws { draws_per_search }
import ./groups { Groups }
import ./growth_tables { GrowthTables }
import ./habits { choose_partner }
import ./measures
import ./pairing as pairings
import ./recipes { allows_departures }
import ./shuffling
import ./timeline
import ./topology as topologies { Topology }

pub type Pairing<K: Key + Copy + Owned> = pairings.Pairing<K>
pub type Node = topologies.Node
pub type Link = topologies.Link
pub type LinkError = topologies.LinkError
pub type MergeError = topologies.MergeError
pub type Event = timeline.Event
pub type Change = timeline.Change
pub type Cause = timeline.Cause
pub type Lifetime = timeline.Lifetime
pub type Stay = timeline.Stay
pub type Recipe<K: Key + Copy + Owned> = recipes.Recipe<K>
pub type Newcomer<K: Key + Copy + Owned> = recipes.Newcomer<K>
pub type Habits = recipes.Habits
pub type Leavers = recipes.Leavers
pub type RecipeError = recipes.RecipeError
pub type BuildError = building.BuildError
pub type Obstacle = degree_lists.Obstacle
pub type Bar = bars.Bar
pub type Shortage = bars.Shortage

// A network whose nodes each have a kind of type K, with the history of how it came to be.
pub type Network<K: Key + Copy + Owned> {
  internal readonly topology: Topology<K>,
  pub readonly history: List<Event> = [],
  pub readonly step_count: Size = 0,
  tables: GrowthTables<K> = GrowthTables.empty(),
}
  claim timeline.accounts_for(@history, @topology)
  claim timeline.is_in_order(@history, @step_count)
  claim @tables.lottery.counts_first_nodes(@topology)

  // Nothing can make a link legal by changing the rules, or a node's kind.
  claim every method { @topology.extends((old self).topology) }

  // No call changes a step that has ended.
  claim every pub method { @continues(old self) }

// Whether this is an earlier network with later steps added, or with none.
pub spec fn Network.continues(self, earlier: Network<K>) -> Bool {
  @topology.extends(earlier.topology)
    and @step_count >= earlier.step_count
    and earlier.history.is_prefix_of(@history)
    and every at in earlier.history.size..@history.size { @history[at].step > earlier.step_count }
}

// Whether this is an earlier network with one more step, which has just this change.
pub spec fn Network.added_step(self, earlier: Network<K>, change: Change) -> Bool {
  @step_count == earlier.step_count + 1
    and @history == earlier.history + [Event { step: @step_count, change }]
}

// Returns a network that has no nodes yet.
pub fn Network.new(take pairing: Pairing<K>) -> Network<K> {
  claim result.node_count() == 0
    and result.step_count == 0
    and identical(result.pairing(), old pairing)

  Network { topology: Topology.new(pairing) }
}

// Builds a random network in which node i has the kind `kinds[i]` and exactly `degrees[i]` links.
// The whole of it is step 1. Without pairing restrictions, this fails only if there's no such
// network.
//
// With restrictions it fails at once with :barred if a node or a kind asks for more links than its
// partners can give. Otherwise it may have to search. It sweeps the network for the shortest routes
// to the missing links, until `patience` sweeps in a row, or at most 8, have gained none. Then it
// tries at random, and gives up with :not_found once it has gained none in `patience` tries for
// each node and link.
//
// It ends with a shuffle of ten rounds, which is too few for some networks, as `shuffle` says.
pub fn Network.from_degrees(
  pairing: Pairing<K>,
  kinds: [K],
  degrees: [Int],
  edit rng: Rng,
  patience: u32 = 50,
) -> Network<K> fails BuildError uses nothing {
  require kinds.size == degrees.size
  claim if succeeds {
    result.node_count() == degrees.size
      and result.topology.has_everyone()
      and result.step_count == 1
      and identical(result.pairing(), pairing)
      and every node, degree in degrees {
        result.degree(node) == degree and identical(result.kind(node), kinds[node])
      }
  }

  claim if fails :impossible(_) { degree_lists.is_impossible(degrees) }
  claim if fails :barred(_) { bars.is_barred(pairing, kinds, degrees) }
  claim if fails and pairing.is_unrestricted() { degree_lists.is_impossible(degrees) }

  // To a caller, a panic or a hang would be a refusal too. The exception is a total that overflows
  // an Int, which takes billions of nodes.
  claim never panics except [prelude.Slice.sum]
  claim terminates

  var network = Network.new(pairing)
  network.begin_step()
  for at, kind in kinds {
    invariant identical(network.topology.kinds, kinds[..at])
      and identical(network.pairing(), pairing)
    invariant network.topology.has_everyone() and network.topology.has_no_links()
    invariant network.step_count == 1

    _ = network.record_node(kind)
  }

  var built = copy network.topology
  building.build(edit built, degrees, patience, edit rng)

  // The builder joins hubs to each other far more often than chance would.
  shuffling.shuffle(edit built, shuffling.default_rounds, edit rng)
  network.record_new_links(built, :degree_list)
  network
}

pub fn Network.pairing(self) -> read Pairing<K> { @topology.pairing }

// Counts every node that has ever joined, including those that have left.
pub fn Network.node_count(self) -> Size { @topology.node_count() }

// Returns false if the node has left, or doesn't exist.
pub fn Network.is_present(self, node: Int) -> Bool { @topology.is_present(node) }

pub fn Network.present_count(self) -> Size { @topology.roster.present_count }

// Lists the nodes that haven't left, lowest first.
pub fn Network.present_nodes(self) -> List<Node> {
  claim every node: Node { result.count_of(node) == Int(@is_present(node)) }

  @topology.roster.present_nodes()
}

pub fn Network.kind(self, node: Node) -> read K {
  require node < @node_count()

  @topology.kinds[node]
}

pub fn Network.neighbors(self, node: Node) -> read Set<Node> {
  require node < @node_count()

  @topology.neighbors[node]
}

// The number of links that a node has.
pub fn Network.degree(self, node: Node) -> Size {
  require node < @node_count()

  @topology.degree(node)
}

// Returns false if either node doesn't exist.
pub fn Network.are_linked(self, a: Int, b: Int) -> Bool { @topology.are_linked(a, b) }

// Lists each link once.
pub fn Network.links(self) -> List<Link> {
  claim every link: Link {
    result.count_of(link) == Int(@are_linked(link.low, link.high))
  }

  @topology.links()
}

// How cliquish the network is, from 0 to 1: the share of the pairs of a node's neighbors that are
// linked to each other, averaged over the present nodes. A node with fewer than two links counts as
// 0, and so does a network in which nobody is present.
pub fn Network.average_clustering(self) -> F64 { measures.average_clustering(@topology) }

// Says when and why each link was made, and when it was removed, in the order that they were made.
// A link that was removed and made again is listed each time.
pub fn Network.lifetimes(self) -> List<Lifetime> { timeline.lifetimes(@history) }

// Says when each node joined and left. Node i's stay is item i. This reads the whole history.
pub fn Network.stays(self) -> List<Stay> { timeline.stays(@history) }

// Returns the network as it was when this step ended, with its history up to there. Step 0 gives
// the empty network.
//
// The same random numbers may grow or shuffle it differently from the original. So to try a change,
// compare two networks that were both taken as of the step.
pub fn Network.as_of(self, step: Size) -> Network<K> {
  require step <= @step_count
  claim result.step_count == step and @continues(result)
  claim never panics

  var past = Network.new(copy @topology.pairing)
  for at, event in @history {
    invariant past.history == @history[..at] and past.step_count <= step

    // So taking the next event's step never goes back in time.
    invariant past.step_count == if at == 0 { 0 } else { @history[at - 1].step }
    invariant @topology.extends(past.topology)

    if event.step > step { break }
    past.step_count = event.step
    match event.change {
      :joined(node) => _ = past.record_node(@kind(node))
      :linked(link, cause) => past.record_link(link.low, link.high, cause)
      :unlinked(link, cause) => past.record_unlink(link.low, link.high, cause)
      :left(node) => {
        proof timeline.a_leaver_has_no_links(past.history, past.topology, node)
        past.record_left(node)
      }
    }
  }

  past.step_count = step
  past
}

// Adds `count` newcomers, each as one step. A newcomer makes fewer links than the recipe says only
// if no other node may be linked to it. A node that the recipe makes leave goes in the same step.
//
// The first call after a shuffle, a build or `as_of` reads the whole network. Later calls don't, so
// it's fine to add one newcomer at a time, and to edit the network in between.
pub fn Network.grow(edit self, count: Size, recipe: Recipe<K>, edit rng: Rng) fails RecipeError
    uses nothing {
  claim succeeds
    == (recipe.newcomers.any(newcomer => newcomer.share > 0)
      and recipe.habits != Habits {}
      and 0.0 <= recipe.rewiring <= 1.0
      and 0.0 <= recipe.leaving <= 1.0
      and 0.0 <= recipe.reconnecting <= 1.0)
  claim if fails {
    identical(self, old self)
  } else {
    @node_count() == (old self).node_count() + count and @step_count == old @step_count + count
  }

  claim allows_departures(recipe, (old self).topology, @topology)

  if recipe.refusal() is some(reason) { fail reason }
  @add_newcomers(count, recipe, edit rng)
}

// Rearranges the links at random, as one step, and leaves each node with as many as it had. Each
// round tries to swap the ends of as many pairs of links as there are links. The history gets only
// the net change.
//
// Few swaps are possible if nearly every pair is linked, or nearly everyone is linked to the same
// few hubs. Such networks need many more rounds, and README.md says how to tell.
pub fn Network.shuffle(edit self, edit rng: Rng, rounds: Size = shuffling.default_rounds)
    uses nothing {
  claim @step_count == old @step_count + 1
  claim @node_count() == (old self).node_count() and identical(@pairing(), (old self).pairing())
  claim every node in 0..@node_count() {
    @degree(node) == (old self).degree(node) and identical(@kind(node), (old self).kind(node))
  }

  claim every node: Node { @is_present(node) == (old self).is_present(node) }

  var shuffled = copy @topology
  shuffling.shuffle(edit shuffled, rounds, edit rng)
  @begin_step()
  @record_new_links(shuffled, :shuffling)
}

// Adds a node that has no links, as one step.
pub fn Network.add_node(edit self, take kind: K) -> Node {
  claim result == (old self).node_count() and identical(@kind(result), old kind)
  claim @added_step(old self, :joined(result))

  @begin_step()
  @record_node(kind)
}

// Adds a link, as one step.
pub fn Network.link(edit self, a: Int, b: Int) fails LinkError {
  claim succeeds
    == ((old self).is_present(a)
      and (old self).is_present(b)
      and a != b
      and not (old self).are_linked(a, b)
      and @pairing().allows(@kind(a), @kind(b)))
  claim if fails { identical(self, old self) } else { @are_linked(a, b) }
  claim if succeeds { @added_step(old self, :linked(Link.between(a, b), :by_hand)) }

  if @topology.link_refusal(a, b) is some(reason) { fail reason }
  @begin_step()
  @record_link(a, b, :by_hand)
}

// Removes a link, as one step. If there isn't one, it returns false and takes no step.
pub fn Network.unlink(edit self, a: Int, b: Int) -> Bool {
  claim result == (old self).are_linked(a, b) and not @are_linked(a, b)
  claim if result {
    @added_step(old self, :unlinked(Link.between(a, b), :by_hand))
  } else {
    identical(self, old self)
  }

  if not @are_linked(a, b) { return false }
  @begin_step()
  @record_unlink(a, b, :by_hand)
  true
}

// Makes a node leave for good, as one step. It loses its links, and keeps its number and kind. If
// it doesn't exist or has already left, this returns false and takes no step.
pub fn Network.leave(edit self, node: Int) -> Bool {
  claim result == (old self).is_present(node) and not @is_present(node)
  claim if result {
    @step_count == old @step_count + 1 and @topology.is_without(node, (old self).topology)
  } else {
    identical(self, old self)
  }

  // The step has one removal for each link, and then the departure.
  claim if result {
    @history.size == (old @history).size + (old self).degree(node) + 1
      and timeline.has_departure(@history, (old @history).size, node, (old self).degree(node))
  }

  if not @is_present(node) { return false }
  @begin_step()
  _ = @disconnect_and_remove(node)
  true
}

// Makes `node` leave and gives its links to `into`, as one step. Returns how many links `into`
// gained. It gains none to itself, to a node that it's already linked to, or to one whose kind it
// may not be linked to. Both nodes keep their numbers and kinds.
pub fn Network.merge(edit self, node: Int, into: Int) -> Size fails MergeError uses nothing {
  claim succeeds == ((old self).is_present(node) and (old self).is_present(into) and node != into)
  claim if fails {
    identical(self, old self)
  } else {
    @step_count == old @step_count + 1
      and @node_count() == (old self).node_count()
      and @topology.has_merged(node, into, (old self).topology)
      and @degree(into) == (old self).degree(into) - Int((old self).are_linked(node, into)) + result
  }

  // Only the first node's links are lost, and no link is made but to hand one of those over.
  claim every a: Node, b: Node {
    if (old self).are_linked(a, b) {
      @are_linked(a, b) or a == node or b == node
    } else if @are_linked(a, b) {
      (a == into and (old self).are_linked(node, b))
        or (b == into and (old self).are_linked(node, a))
    }
  }

  // The step has the departure, as `leave` records it, and then each link that was gained.
  claim if succeeds {
    departure = (old @history).size + (old self).degree(node)
    @history.size == departure + 1 + result
      and timeline.has_departure(@history, (old @history).size, node, (old self).degree(node))
      and every at in departure + 1..@history.size {
        @history[at].change is :linked(_, cause) and cause == :merging(node)
      }
  }

  if @topology.merge_refusal(node, into) is some(reason) { fail reason }
  @begin_step()
  former = @disconnect_and_remove(node)
  @hand_over_links(node, former, into)
}
