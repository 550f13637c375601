import random
import ./helpers {
  Role, degrees_of, each_set_of_rules, every_degree_list, every_list, expect_true_history,
  expect_well_formed, fingerprint, is_forbidden, pairs_of, topology_of,
}
import ./netgrow { Network, Pairing, Shortage }
import ./shuffling

fn built(forbidden: [(Role, Role)], kinds: [Role], degrees: [Int], seed: Int = 1) -> Network<Role> {
  var rng = random.new(seed)
  Network.from_degrees(Pairing.except(forbidden), kinds, degrees, edit rng)
}

// Links each allowed pair of nodes with a chance that depends on both, so some are hubs.
fn possible_degrees(forbidden: [(Role, Role)], kinds: [Role], seed: Int) -> List<Int> {
  var rng = random.new(seed), degrees = List.filled(kinds.size, 0)
  appeals = List.filled_by(kinds.size, _ => 1.5 * rng.float())
  for b in 0..kinds.size {
    for a in 0..b {
      if is_forbidden(forbidden, kinds[a], kinds[b]) { continue }
      if not rng.chance(appeals[a] * appeals[b]) { continue }
      degrees[a] += 1
      degrees[b] += 1
    }
  }

  degrees
}

// The ring of kinds gives none of them less choice than the others. The greedy pass links a to b,
// which leaves d and e with no allowed partner.
fn ring_of_kinds(copies: Size) -> (Pairing<Text>, List<Text>, List<Int>) {
  pairing = Pairing<Text>.only([("a", "b"), ("b", "d"), ("d", "c"), ("c", "e"), ("e", "a")])
  names: List<Text> = ["a", "b", "c", "d", "e"]
  kinds = List.filled_by(5 * copies, node => names[node % 5])
  degrees = kinds.map(kind => Int(kind != "c"))
  (pairing, kinds, degrees)
}

test "without restrictions, a small list is built exactly when some network has it" {
  kinds = List.filled_by(each(0..=5), node => Role.all[node % 3])
  possible = every_degree_list(kinds, [])
  for degrees in every_list(kinds.size) {
    if possible.has(degrees) {
      expect degrees_of(built([], kinds, degrees)) == degrees
    } else {
      expect built([], kinds, degrees) fails :impossible(_)
    }
  }
}

// Forbidding these leaves people on one side, and pages and bots on the other.
const within_sides: List<(Role, Role)> = [
  (:person, :person),
  (:page, :page),
  (:bot, :bot),
  (:page, :bot),
]

test "the degrees of any network are built, if it has no rules or two sides" (
  kinds: List<Role>,
  seed: Int,
) {
  forbidden = each(List<(Role, Role)>(), within_sides)
  degrees = possible_degrees(forbidden, kinds, seed)
  network = built(forbidden, kinds, degrees, seed)
  expect degrees_of(network) == degrees and network.step_count == 1
  expect network.lifetimes().all(life => life.cause == :degree_list and life.removed_at is none)
  expect_well_formed(network, forbidden)
  expect_true_history(network)
  expect built(forbidden, kinds, degrees, seed).history == network.history

  // These need no search.
  var rng = random.new(seed)
  expect Network.from_degrees(Pairing.except(forbidden), kinds, degrees, edit rng, 0) succeeds
}

test "a list that only the rules prevent isn't called impossible" {
  expect built([(:page, :page)], [:page, :page], [1, 1]) fails :barred(_)
  expect built([(:page, :page)], [:page, :page], [1, 0]) fails :impossible(:odd_total)
}

test "different seeds build different networks" {
  kinds = List.filled(100, Role.person)
  degrees = List.filled(100, 3)
  other = built([], kinds, degrees, 2)
  expect built([], kinds, degrees, 1).links().count(link => other.are_linked(link.low, link.high))
    < 15
}

test "without restrictions, a seed builds the network that it always has" {
  kinds = List.filled_by(60, node => Role.all[node % 3])
  var rng = random.new(1)
  fingerprints = [List.filled(60, 3), possible_degrees([], kinds, 1)].map(degrees => {
    network = Network.from_degrees(Pairing<Role>.unrestricted(), kinds, degrees, edit rng)
    fingerprint(network, edit rng)
  })

  expect fingerprints == [12379764281826944560, 13891931539743743456]
}

test "a build that needs sweeps gives the network that's pinned for its seed" {
  (pairing, kinds, degrees) = ring_of_kinds(3)
  var rng = random.new(1)
  network = Network.from_degrees(pairing, kinds, degrees, edit rng)
  expect pairs_of(network.links()) == [(0, 4), (1, 3), (5, 9), (6, 13), (8, 11), (10, 14)]
  expect rng.below(1_000_000) == 330_980

  rng = random.new(1)
  expect Network.from_degrees(pairing, kinds, degrees, edit rng, patience: 0) fails :not_found
}

test "builds under random rules give the networks that are pinned for their seeds" {
  var total = u64(0)
  for seed in 0..60 {
    var rng = random.new(seed)
    forbidden = List.filled_by(3, _ => (Role.all[rng.below(3)], Role.all[rng.below(3)]))
    kinds = List.filled_by(20, _ => Role.all[rng.below(3)])
    degrees = possible_degrees(forbidden, kinds, seed)
    network = Network.from_degrees(Pairing.except(forbidden), kinds, degrees, edit rng)
    total = total +% fingerprint(network, edit rng)
  }

  expect total == 11987433453369525146
}

test "under each set of rules for two kinds, four nodes are built exactly when they can be" {
  var forbidden = List<(Role, Role)>()
  for pair in [(Role.person, Role.person), (:person, :page), (:page, :page)] {
    if each(false, true) { forbidden.push(pair) }
  }

  kinds: List<Role> = [:person, each(Role.person, :page), :page, :person]
  possible = every_degree_list(kinds, forbidden)
  possible_without_rules = every_degree_list(kinds, [])
  for degrees in every_list(4) {
    if possible.has(degrees) {
      network = built(forbidden, kinds, degrees)
      expect degrees_of(network) == degrees
      expect_well_formed(network, forbidden)
    } else if possible_without_rules.has(degrees) {
      expected =
        plain_bar(forbidden, kinds, degrees).map(bar => BuildError.barred(bar)) else :not_found
      expect failure(Pairing.except(forbidden), kinds, degrees, 50) == expected
    } else {
      expect built(forbidden, kinds, degrees) fails :impossible(_)
    }
  }
}

// The search may give up, so this tries fixed seeds and not generated ones.
test "the degrees of networks with random rules are built" {
  seed = each(0..150)
  var rng = random.new(seed)
  forbidden = List.filled_by(3, _ => (Role.all[rng.below(3)], Role.all[rng.below(3)]))
  kinds = List.filled_by(20, _ => Role.all[rng.below(3)])
  degrees = possible_degrees(forbidden, kinds, seed)
  network = built(forbidden, kinds, degrees, seed)
  expect degrees_of(network) == degrees
  expect_well_formed(network, forbidden)
}

test "a search mends a greedy choice, unless it has no patience" {
  (pairing, kinds, degrees) = ring_of_kinds(1)
  var rng = random.new(1)
  expect Network.from_degrees(pairing, kinds, degrees, edit rng, patience: 0) fails :not_found
  network = Network.from_degrees(pairing, kinds, degrees, edit rng)
  expect network.are_linked(0, 4) and network.are_linked(1, 3)
}

// Before its shuffle, the builder has linked nearly every pair of hubs.
test "a built network's hubs are linked to each other no more often than chance would have it" {
  degrees = List.filled_by(1640, node => if node < 40 { 20 } else { 2 })
  network = built([], List.filled(1640, Role.person), degrees, each(1..=3))

  // The hubs hold a fifth of the 4,000 ends, so about a 25th of the 2,000 links join two of them.
  expect 55 < network.links().count(link => link.high < 40) < 95
}

test "a built network is shuffled for ten rounds" (seed: Int) {
  kinds = List.filled_by(20, node => Role.all[node % 3])
  degrees = possible_degrees([], kinds, seed)
  var expected = topology_of(kinds, []), rng = random.new(seed)
  build(edit expected, degrees, 0, edit rng)
  shuffling.shuffle(edit expected, 10, edit rng)
  expect built([], kinds, degrees, seed).links() == expected.links()
}

// The search has 100 choices to mend, which takes more tries than a patience of 1 allows in a row.
test "a search goes on for as long as it makes progress" {
  (pairing, kinds, degrees) = ring_of_kinds(100)
  var rng = random.new(each(1..=3))
  expect Network.from_degrees(pairing, kinds, degrees, edit rng, patience: 1) succeeds

  // So does the random search alone, with no sweeps before it.
  var topology = Topology.new(pairing)
  for kind in kinds { _ = topology.add_node(kind) }
  groups = Groups.new(topology)
  link_greedily(edit topology, groups, degrees)
  search_at_random(edit topology, groups, degrees, 1, edit rng)
  expect topology.has_degrees(degrees)
}

// Hardly any other network has the same degrees as one of these.
test "under each set of rules for three kinds, hubs get nearly every partner if they need to" {
  forbidden = each_set_of_rules()
  pairing = Pairing.except(forbidden)
  nodes = List.filled_by(30, node => node)
  kinds = nodes.map(node => Role.all[node % 3])
  degrees = nodes.map(
    a => Int(nodes.count(b => a != b and a + b >= 30 and pairing.allows(kinds[a], kinds[b])))
  )
  network = built(forbidden, kinds, degrees)
  expect degrees_of(network) == degrees
  expect_well_formed(network, forbidden)
}

// Each node has a kind of its own, and the greedy pass leaves 20 and 21 short. The way between them
// is along the row from 0 to 7. Three triangles each seem to offer a shorter one, which would have
// to go in and out by the same link.
test "the random search finds a network that sweeps are lured away from" {
  var pairs = List.filled_by(7, kind => (Int(kind), kind + 1)) + [(20, 0), (7, 21)]
  for a in 8..20 by 4 {
    (b, c, gate) = (a + 1, a + 2, a + 3)
    pairs += [(a, b), (b, c), (c, a), (c, gate), (gate, 20), (gate, 21)]
  }

  kinds = List.filled_by(22, node => Int(node))
  var next_numbers = List<Int>()
  for seed in 1..=3 {
    var rng = random.new(seed)
    network = Network.from_degrees(Pairing.only(pairs), kinds, List.filled(22, 1), edit rng)
    expect network.are_linked(20, 0) and network.are_linked(7, 21)
    next_numbers.push(rng.below(1_000_000))
  }

  // This pins the search's draws.
  expect next_numbers == [136_284, 880_853, 493_073]
}

// No swap of two links can change how many links join people to pages here. Of all the networks
// with these degrees, nearly every one has about 89.
test "pages that stand between people and bots are built with links to both" {
  kinds = List.filled_by(300, node => Role.all[node % 3])
  degrees = kinds.map(kind => [4, 2, 6][Int(kind)])
  network = built([(:person, :bot), (:page, :page)], kinds, degrees, each(1..=3))
  to_people = network.links()
    .count(link => Set.of([kinds[link.low], kinds[link.high]]) == Set.of([Role.person, :page]))
  expect 65 < to_people < 113
}

// The builder pairs these kinds off, and it takes a chain of nine links to join the pairs.
test "nine kinds in a row are built with links between each and the next" {
  pairs = List.filled_by(8, kind => (Int(kind), kind + 1)) + [(0, 0), (8, 8)]
  kinds = List.filled_by(900, node => node / 100)
  var rng = random.new(each(1..=3))
  network = Network.from_degrees(Pairing.only(pairs), kinds, List.filled(900, 1), edit rng)
  expect Set.of(network.links().map(link => (kinds[link.low], kinds[link.high]))) == Set.of(pairs)
}

fn failure(pairing: Pairing<Role>, kinds: [Role], degrees: [Int], patience: u32) -> BuildError? {
  var rng = random.new(1)
  _ = Network.from_degrees(pairing, kinds, degrees, edit rng, patience) catch e { return e }
  none
}

// What a caller would print.
fn outcome(forbidden: [(Role, Role)], kinds: [Role], degrees: [Int]) -> Text {
  _ = built(forbidden, kinds, degrees) catch e { return "{e}" }
  "built"
}

test "a list that no simple network has is refused with its reason" {
  kinds = List.filled(3, Role.person)
  expect outcome([], kinds, [1, 1, 1])
    == "no network has these link counts: the counts add up to an odd number"
  expect outcome([], kinds, [1, 3, -1])
    == "no network has these link counts: node 1's count is negative, or more than there are other nodes"
}

test "a node that asks for more links than it has possible partners is named" {
  expect outcome(within_sides, [:person, :person, :person, :page, :page], [1, 3, 2, 2, 2])
    == "the pairing rules bar these link counts: node 1 asks for 3 links, and has 2 possible partners"
}

test "a kind that asks for more links than all its partners is named" {
  forbidden = [(Role.page, Role.page)]
  kinds = [Role.person, :person, :page, :page]
  expect outcome(forbidden, kinds, [1, 1, 2, 2])
    == "the pairing rules bar these link counts: node 2's kind asks for 4 links, and its partners for 2"
  expect outcome(forbidden, kinds, [2, 2, 1, 1]) == "built"
  expect outcome(forbidden, kinds, [2, 2, 2, 2]) == "built"
  expect built(forbidden, kinds, [1, 0, 2, 2]) fails :impossible(_)
}

// A plain model of the two reasons, which compares each node with every other.
fn plain_bar(forbidden: [(Role, Role)], kinds: [Role], degrees: [Int]) -> Bar? {
  pairing = Pairing.except(forbidden)
  nodes = List.filled_by(kinds.size, node => node)
  for node, asked in degrees {
    available = nodes.count(other => other != node and pairing.allows(kinds[node], kinds[other]))
    if asked > available {
      return :node_asks_too_much(Shortage { node, asked, available })
    }
  }

  for node, kind in kinds {
    if pairing.allows(kind, kind) { continue }
    asked = nodes.filter(other => kinds[other] == kind).sum(other => degrees[other])
    available =
      nodes.filter(other => pairing.allows(kind, kinds[other])).sum(other => degrees[other])
    if asked > available {
      return :kind_asks_too_much(Shortage { node, asked, available })
    }
  }

  none
}

// A search with the most patience would never end.
test "under each set of rules for three kinds, a list is barred for its first reason, with no search" {
  forbidden = each_set_of_rules()
  pairing = Pairing.except(forbidden)
  var rng = random.new(1)
  for seed in 0..200 {
    kinds = List.filled_by(rng.below(13), _ => Role.all[rng.below(3)])
    degrees = possible_degrees([], kinds, seed)
    if plain_bar(forbidden, kinds, degrees) is some(bar) {
      for patience in [0, u32.max_value()] {
        expect failure(pairing, kinds, degrees, patience) == :barred(bar)
      }
    } else {
      expect failure(pairing, kinds, degrees, 0) is none | some(:not_found)
    }
  }
}

// The two people need both of the pages that have links, and one of those only has one.
test "a list that no network has, but for neither plain reason, is still searched" {
  kinds = [Role.person, :person, :page, :page, :page, :person]
  expect built(within_sides, kinds, [2, 2, 3, 1, 0, 0]) fails :not_found
  expect outcome(within_sides, kinds, [2, 2, 3, 1, 0, 0])
    == "found no network with these link counts that keeps the pairing rules"
}
