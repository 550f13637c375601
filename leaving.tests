import random
import ./helpers {
  Role, expect_counts, expect_even_counts, grown, last_changes, network_of, next_links, pairs_of,
  people, tally, two_sides,
}

// Four nodes are all linked to each other by step 10, and node 1 leaves at step 11.
fn after_node_1_leaves() -> Network<Role> {
  var network = Network.new(Pairing<Role>.unrestricted())
  for kind in [Role.person, :bot, :person, :person] { _ = network.add_node(kind) }
  for (a, b) in [(1, 3), (0, 1), (1, 2), (0, 2), (0, 3), (2, 3)] { network.link(a, b) }
  expect network.leave(1)
  network
}

test "a node leaves in one step, which first removes its links, lowest neighbor first" {
  network = after_node_1_leaves()
  expect network.step_count == 11
    and network.history[10..] == [
      Event { step: 11, change: :unlinked(Link.between(0, 1), :leaving(1)) },
      Event { step: 11, change: :unlinked(Link.between(1, 2), :leaving(1)) },
      Event { step: 11, change: :unlinked(Link.between(1, 3), :leaving(1)) },
      Event { step: 11, change: :left(1) },
    ]

  expect network.node_count() == 4 and network.kind(1) == :bot and network.degree(1) == 0
  expect network.present_count() == 3 and network.present_nodes() == [0, 2, 3]
  expect network.average_clustering() == 1.0
  expect network.stays()[..2]
    == [Stay { joined_at: 1, left_at: none }, Stay { joined_at: 2, left_at: 11 }]
  expect network.lifetimes()[0]
    == Lifetime { link: Link.between(1, 3), cause: :by_hand, made_at: 5, removed_at: 11 }
  expect network.as_of(10).is_present(1) and network.as_of(10).degree(1) == 3
}

test "a node that isn't present can't leave" {
  var network = after_node_1_leaves()
  node = each(1, 9, -1)
  expect not network.is_present(node) and not network.leave(node)
  expect network.step_count == 11 and network.history == after_node_1_leaves().history
}

test "a link to a node that has left is refused, unless the other doesn't exist, for that reason" {
  var network = after_node_1_leaves()
  expect network.link(0, 1) fails :has_left(1)
  expect network.link(1, 1) fails :has_left(1)
  expect network.link(1, 9) fails :no_such_node(9)

  expect network.leave(3)
  expect network.link(1, 3) fails :has_left(1)
  expect network.link(3, 1) fails :has_left(3)
}

test "a newcomer passes over a node that has left, but not in the network as it was before" (
  seed: Int,
) {
  var network = after_node_1_leaves(), past = network.as_of(10), rng = random.new(seed)
  if each(false, true) { network.shuffle(edit rng) }
  expect network.present_nodes() == [0, 2, 3] and network.degree(1) == 0

  network.grow(1, people(5), edit rng)
  past.grow(1, people(5), edit rng)
  expect network.neighbors(4).keys().sorted() == [0, 2, 3]
  expect past.neighbors(4).keys().sorted() == [0, 1, 2, 3]
}

// If the nodes that have left were drawn and passed over, about half of the searches would give up.
test "nodes that have left use up none of rewiring's tries" {
  var network = grown(Pairing.unrestricted(), 5000, people(0), 1), rng = random.new(1)
  for node in 50..5000 { expect network.leave(node) }
  if each(false, true) { network = network.as_of(network.step_count) }

  network.grow(100, Recipe { ..people(1), rewiring: 1.0 }, edit rng)
  expect network.lifetimes().count(life => life.cause == :rewiring) == 100
}

// Somebody leaves for each person who joins.
fn turnover(links: Size) -> Recipe<Role> { Recipe { ..people(links), leaving: 1.0 } }

// Adds one newcomer to many copies of a network, and compares who left with the weights.
fn expect_odds_of_leaving(start: Network<Role>, recipe: Recipe<Role>, weights: [F64]) {
  var rng = random.new(1), counts = List.filled(start.node_count(), 0)
  for _ in 0..2000 {
    var network = copy start
    network.grow(1, recipe, edit rng)
    :left(node) = network.history[network.history.size - 1].change else panic("somebody leaves")
    counts[node] += 1
  }

  for node, count in counts {
    chance = weights[node] / weights.sum()
    expect (F64(count) - 2000.0 * chance).abs() <= 4.0 * (2000.0 * chance * (1.0 - chance)).sqrt()
  }
}

test "the leaver is anyone, a hub or a loner, as the recipe says" {
  start = network_of([:page, :person, :person, :person], [(0, 1), (0, 2)])
  attack = Recipe { ..turnover(0), leavers: :hubs }
  expect_odds_of_leaving(start, turnover(0), [1.0, 1.0, 1.0, 1.0])
  expect_odds_of_leaving(start, attack, [3.0, 2.0, 2.0, 1.0])
  expect_odds_of_leaving(start, Recipe { ..turnover(0), leavers: :loners }, [2.0, 3.0, 3.0, 6.0])
  expect_odds_of_leaving(start, Recipe { ..attack, never_leave: [:page] }, [0.0, 2.0, 2.0, 1.0])
}

test "after generations of turnover, the odds of leaving go by the links that nodes have now" {
  leavers = each(Leavers.all)
  never_leave: List<Role> = if each(false, true) { [:person, :person] } else { [] }
  newcomers = Role.all.map(kind => Newcomer { kind, links: 1 + Int(kind) })
  var start = network_of([], []), rng = random.new(each(1..=3))
  start.grow(50, Recipe { newcomers, rewiring: 0.3, leaving: 0.7 }, edit rng)
  expect start.leave(start.present_nodes()[0])

  weights = List.filled_by(start.node_count(), node => {
    if not start.is_present(node) or never_leave.has(start.kind(node)) { return 0.0 }
    match leavers {
      :anyone => 1.0
      :hubs => F64(start.degree(node) + 1)
      :loners => 1.0 / F64(start.degree(node) + 1)
    }
  })

  expect_odds_of_leaving(start, Recipe { ..turnover(0), leavers, never_leave }, weights)
}

test "the newcomer's links count toward the odds of leaving" {
  start = network_of([:page, :person, :person, :person], [(0, 1), (0, 2)])
  expect_odds_of_leaving(start, Recipe { ..turnover(4), leavers: :loners }, [3.0, 4.0, 4.0, 6.0])
}

test "the newcomer itself never leaves" (leavers: Leavers, seed: Int) {
  var network = network_of([], []), rng = random.new(seed)
  network.grow(10, Recipe { ..turnover(3), leavers }, edit rng)
  expect network.as_of(1).present_nodes() == [0]
  expect network.step_count == 10 and network.present_nodes() == [9] and network.links().is_empty()
}

test "nobody leaves if all the others are of kinds that never do, though they can by hand" {
  var network = network_of([:page, :bot], []), rng = random.new(1)
  recipe = Recipe { ..turnover(2), leavers: each(Leavers.all), never_leave: [:page, :bot] }
  network.grow(1, recipe, edit rng)
  expect network.present_count() == 3 and network.leave(0)
}

test "nodes leave as often as the recipe says" {
  var network = network_of([], []), rng = random.new(1)
  network.grow(4000, Recipe { ..turnover(2), leaving: 0.25 }, edit rng)
  expect 2900 < network.present_count() < 3100
}

// People stay, so a page leaves, and all of its followers reconnect.
fn page_closes() -> Recipe<Role> {
  Recipe { ..turnover(0), never_leave: [:person], reconnecting: 1.0 }
}

test "a leaver's neighbors reconnect to each other, or else by popularity" {
  start = network_of([:page, :person, :person, :person], [(0, 1), (0, 2), (0, 3)])
  var counts = Map<List<(Int, Int)>, Int>()
  for seed in 0..2000 {
    var network = copy start, rng = random.new(seed)
    network.grow(1, page_closes(), edit rng)
    counts.increment(pairs_of(network.links()))
    expect network.lifetimes()[3..].all(life => life.cause == :reconnecting(0))
  }

  triangle: List<(Int, Int)> = [(1, 2), (1, 3), (2, 3)]
  star: List<(Int, Int)> = [(1, 3), (2, 3), (3, 4)]
  expect counts.keys().sorted() == [triangle, star] and 430 < counts[star] < 570
}

test "between two sides, followers move to another page, or go without if there's none" (
  seed: Int,
) {
  var network = Network.new(two_sides()), rng = random.new(seed)
  page = network.add_node(:page)
  for _ in 0..2 { network.link(page, network.add_node(:person)) }

  kind = each(Role.page, :person)
  network.grow(1, Recipe { ..page_closes(), newcomers: [Newcomer { kind, links: 0 }] }, edit rng)
  var expected: List<Change> = [
    :joined(3),
    :unlinked(Link.between(0, 1), :leaving(0)),
    :unlinked(Link.between(0, 2), :leaving(0)),
    :left(0),
  ]
  if kind == :page {
    for person in 1..=2 {
      expected.push(:linked(Link.between(person, 3), :reconnecting(0)))
    }
  }

  expect last_changes(network) == expected
}

test "a former neighbor picks evenly among the others that are free, even if one is a hub" {
  var start = network_of([:page], []), rng = random.new(1)
  for _ in 1..=5 { start.link(0, start.add_node(:person)) }
  start.link(1, 3)
  for _ in 0..6 { start.link(2, start.add_node(:person)) }

  counts = tally(6, 1500, () => next_links(start, page_closes(), edit rng)[0].link.high)
  expect_even_counts([counts[2], counts[4], counts[5]], 500, margin: 70)
}

test "a leaver's only neighbor picks by links plus one" {
  start = network_of([:page, :person, :person, :person, :person], [(0, 1), (2, 3), (2, 4)])
  var rng = random.new(1)
  counts = tally(6, 4000, () => {
    var network = copy start
    network.grow(1, page_closes(), edit rng)
    network.neighbors(1).key_at(0)
  })

  expect_counts(counts, [0, 0, 1500, 1000, 1000, 500], margin: 110)
}

test "neighbors reconnect as often as the recipe says, and that sets off no rewiring" {
  var network = network_of([:page], []), rng = random.new(1)
  for _ in 0..2000 { network.link(0, network.add_node(:person)) }
  network.grow(1, Recipe { ..page_closes(), reconnecting: 0.25, rewiring: 1.0 }, edit rng)
  made = network.lifetimes()[2000..]
  expect 430 < made.size < 570 and made.all(life => life.cause == :reconnecting(0))
}

test "a step has the newcomer's links, the rewiring, the departure and the reconnecting, in order" (
  seed: Int,
) {
  var network = network_of(List.filled(10, Role.person), []), rng = random.new(seed)
  network.grow(20, Recipe { ..turnover(3), rewiring: 0.5, reconnecting: 0.5 }, edit rng)
  phases = network.history.map(event => {
    phase = match event.change {
      :joined(_) => 0
      :linked(_, :rewiring) | :unlinked(_, :rewiring) => 2
      :unlinked(_, _) => 3
      :left(_) => 4
      :linked(_, :reconnecting(_)) => 5
      :linked(_, _) => 1
    }

    (event.step, phase)
  })

  expect phases.is_sorted() and network.step_count == 30
}
