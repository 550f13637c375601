// Makes arbitrary calls on a network, for the tests of what has to hold whatever calls came before.

import random { Rng }
import ./draws
import ./helpers {
  Few, Role, degrees_of, every_habit, every_kind, expect_true_history, expect_well_formed, kinds_of,
}
import ./netgrow { Leavers, Network, Pairing, Recipe }

// Each chance is in fifths.
pub data Growth {
  count: Few,
  links: Few,
  leaving: Few = 0,
  reconnecting: Few = 0,
  leavers: Leavers = :anyone,
  never_leave: List<Role> = [],
}

pub type Rounds = Int where 1 <= it <= 10

// A call names a node by its place in a list of six that the test chooses. There are few of them,
// so that calls often name the same ones.
pub type Call =
  | add(Role)
  | toggle(Few, Few)
  | leave(Few)
  | merge(Few, Few)
  | grow(Growth)
  | shuffle(Rounds)
  | go_back(Few)
  | go_back_anywhere
  | rebuild

// A link or a merge that would be refused is skipped.
pub fn make_call(edit network: Network<Role>, call: Call, nodes: [Int], edit rng: Rng) {
  match call {
    :add(kind) => _ = network.add_node(kind)
    :toggle(first, second) => {
      (a, b) = (nodes[first], nodes[second])
      if not network.unlink(a, b) and network.topology.can_link(a, b) { network.link(a, b) }
    }
    :leave(at) => _ = network.leave(nodes[at])
    :merge(first, second) => {
      (node, into) = (nodes[first], nodes[second])
      if network.topology.merge_refusal(node, into) is none { _ = network.merge(node, into) }
    }
    :grow(growth) => {
      staying = network.present_nodes().filter(node => growth.never_leave.has(network.kind(node)))
      network.grow(growth.count, recipe_for(growth), edit rng)
      expect staying.all(node => network.is_present(node))
    }
    :shuffle(rounds) => network.shuffle(edit rng, rounds)
    :go_back(steps) => network = network.as_of(max(0, network.step_count - steps))
    :go_back_anywhere => network = network.as_of(rng.between(1, network.step_count))
    :rebuild => {
      network =
        Network.from_degrees(network.pairing(), kinds_of(network), degrees_of(network), edit rng)
    }
  }
}

fn recipe_for(growth: Growth) -> Recipe<Role> {
  Recipe {
    newcomers: every_kind(growth.links),
    habits: every_habit,
    rewiring: 0.5,
    leaving: F64(growth.leaving) / 5.0,
    leavers: growth.leavers,
    never_leave: growth.never_leave,
    reconnecting: F64(growth.reconnecting) / 5.0,
  }
}

// The weights of the calls that make a node leave.
pub table Departures | leaves: Size | merges: Size {
  nobody             | 0            | 0
  by_hand            | 2            | 0
  by_hand_or_merging | 2            | 3
}

// Draws a call from the seed, for a test whose inputs can't be generated. It may name any nodes.
pub fn make_random_call(edit network: Network<Role>, departures: Departures, edit rng: Rng) {
  nodes = List.filled_by(6, _ => rng.below(network.node_count()))
  choices: List<(Call, Size)> = [
    (:add(Role.all[rng.below(3)]), 2),
    (:toggle(0, 1), 12),
    (:leave(0), if network.present_count() > 1 { departures.leaves } else { 0 }),
    (:merge(0, 1), departures.merges),
    (:grow(Growth { count: rng.below(3), links: 2 }), 3),
    (:shuffle(10), 1),
    (:go_back_anywhere, 1),
    (:rebuild, 1),
  ]

  (call, _) = draws.weighted(choices, choice => choice.1, edit rng) else panic("there are weights")
  make_call(edit network, call, nodes, edit rng)
}

// These two would throw away most of the history that's to be checked.
type CallThatKeepsHistory = Call where it is not :go_back_anywhere | :rebuild
type Calls = List<CallThatKeepsHistory> where it.size <= 24

fn after_calls(forbidden: [(Role, Role)], calls: Calls, seed: Int) -> Network<Role> {
  var network = Network.new(Pairing.except(forbidden)), rng = random.new(seed)
  network.grow(8, Recipe { newcomers: every_kind(2) }, edit rng)
  for call in calls {
    newest = List.filled_by(6, age => network.node_count() - 1 - age)
    make_call(edit network, call, newest, edit rng)
  }

  network
}

test "any calls leave a legal network, with a true history, and the same one for a seed" (
  forbidden: List<(Role, Role)>,
  calls: Calls,
  seed: Int,
) {
  network = after_calls(forbidden, calls, seed)
  expect_well_formed(network, forbidden)
  expect_true_history(network)
  expect after_calls(forbidden, calls, seed).history == network.history
}
