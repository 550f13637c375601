import random
import ./helpers {
  Few, Role, degrees_of, each_set_of_rules, every_kind, expect_counts, expect_even_counts,
  expect_true_history, expect_well_formed, is_forbidden, pairs_of, topology_of,
}
import ./netgrow { Event, Habits, Network, Pairing, Recipe }

fn with_cliques(
  forbidden: [(Role, Role)],
  count: Size,
  links: Size,
  edit rng: Rng,
) -> Network<Role> {
  recipe = Recipe { newcomers: every_kind(links), habits: Habits { triangle_closing: 1 } }
  var network = Network.new(Pairing.except(forbidden))
  network.grow(count, recipe, edit rng)
  network
}

test "a shuffle keeps the degrees, the rules and the past" (
  forbidden: List<(Role, Role)>,
  size: Few,
  links: Few,
  rounds: Few,
  seed: Int,
) {
  var rng = random.new(seed)
  before = with_cliques(forbidden, 4 * size, links, edit rng)
  var network = copy before, twin = copy before, twin_rng = copy rng
  network.shuffle(edit rng, rounds)
  expect degrees_of(network) == degrees_of(before)
  expect network.step_count == before.step_count + 1
  expect network.as_of(before.step_count).history == before.history
  expect_well_formed(network, forbidden)
  expect_true_history(network)

  twin.shuffle(edit twin_rng, rounds)
  expect twin.history == network.history
}

test "a shuffle moves nearly every link, and breaks up cliques" {
  var rng = random.new(1)
  var network = with_cliques([(:page, :page), (:bot, :bot), (:bot, :page)], 1000, 3, edit rng)
  link_count = network.links().size
  expect network.average_clustering() > 0.6

  // Hubs this large form triangles by chance, so even a very long shuffle leaves about 0.11.
  var long_shuffled = copy network
  long_shuffled.shuffle(edit rng, 50)
  network.shuffle(edit rng)
  expect network.average_clustering() < 0.13
  expect (network.average_clustering() - long_shuffled.average_clustering()).abs() < 0.02
  expect network.lifetimes().count(life => life.cause == :shuffling) > link_count * 9 / 10
}

test "every arrangement is about equally likely, even where kinds have different choices" {
  var start = Network.new(Pairing<Role>.except([(:page, :page)])), rng = random.new(1)
  for kind in [Role.person, :person, :person, :person, :page, :page] { _ = start.add_node(kind) }
  for (a, b) in [(0, 1), (2, 4), (3, 5)] { start.link(a, b) }

  var counts = Map<List<(Int, Int)>, Int>()
  for _ in 0..2400 {
    var network = copy start
    network.shuffle(edit rng)
    counts.increment(pairs_of(network.links()))
  }

  // Six nodes can be paired off in 15 ways, and 3 of those put the pages together.
  expect_counts(counts.values(), List.filled(12, 200), margin: 50)
}

// Every network in which these nodes have these degrees, each as a sorted list of its links.
fn every_arrangement(
  kinds: [Role],
  degrees: [Int],
  forbidden: [(Role, Role)],
) -> List<List<(Int, Int)>> {
  var found: List<List<(Int, Int)>> = [[]]
  for a in 0..kinds.size {
    for b in a + 1..kinds.size {
      if is_forbidden(forbidden, kinds[a], kinds[b]) { continue }
      found += found.map(links => links + [(a, b)])
    }

    found.retain(links => links.count(link => link.0 == a or link.1 == a) == degrees[a])
  }

  found
}

// This counts random outcomes, so it uses a fixed seed and not generated ones.
test "under each set of rules for three kinds, shuffles reach every arrangement equally often" {
  set_time_limit(120s)

  forbidden = each_set_of_rules()
  degrees = each([1, 1, 1, 1, 1, 1], [1, 1, 2, 1, 1], [1, 2, 1, 1, 3, 1, 1])
  kinds = List.filled_by(degrees.size, node => Role.all[node % 3])
  arrangements = every_arrangement(kinds, degrees, forbidden)
  start = arrangements.first() else return

  var topology = topology_of(kinds, start, Pairing.except(forbidden)), rng = random.new(1)
  var counts = Map<List<(Int, Int)>, Int>()
  for _ in 0..100 * arrangements.size {
    shuffle(edit topology, 20, edit rng)
    counts.increment(pairs_of(topology.links()))
  }

  expect counts.keys().sorted() == arrangements.sorted()
  expect_even_counts(counts.values(), 100, margin: 45)
}

fn shared_link_count(a: Network<Role>, b: Network<Role>) -> Int {
  a.links().count(link => b.are_linked(link.low, link.high))
}

// A round tries one swap for each link, and a swap moves two, so a link sits out a whole round with
// a chance of 1 in e².
test "each round moves its share of the links, and no round moves none" {
  var start = Network.new(Pairing<Role>.unrestricted()), rng = random.new(1)
  for _ in 0..4000 { start.link(start.add_node(:person), start.add_node(:person)) }

  for (rounds, fewest, most) in [(0, 4000, 4000), (1, 470, 610), (2, 45, 105)] {
    var network = copy start
    network.shuffle(edit rng, rounds)
    expect fewest <= shared_link_count(start, network) <= most
    expect network.step_count == start.step_count + 1
  }
}

test "a shuffle runs just the rounds that it's asked for, or else ten" {
  var rng = random.new(1)
  start = with_cliques([(:page, :page)], 30, 2, edit rng)
  rounds = each(0..=12)

  var stepwise = copy start, stepwise_rng = copy rng
  for _ in 0..rounds { stepwise.shuffle(edit stepwise_rng, 1) }

  var by_default = copy start, default_rng = copy rng
  by_default.shuffle(edit default_rng)
  expect (by_default.links() == stepwise.links()) == (rounds == 10)

  var at_once = copy start
  at_once.shuffle(edit rng, rounds)
  expect at_once.links() == stepwise.links()
}

test "a shuffle's history has the links that went, and then those that came" (
  forbidden: List<(Role, Role)>,
  rounds: Few,
  seed: Int,
) {
  var rng = random.new(seed)
  before = with_cliques(forbidden, 12, 2, edit rng)
  var after = copy before
  after.shuffle(edit rng, rounds)

  went = before.links().filter(link => not after.are_linked(link.low, link.high))
  came = after.links().filter(link => not before.are_linked(link.low, link.high))
  expect after.history
    == before.history
      + went.map(link => Event { step: 13, change: :unlinked(link, :shuffling) })
      + came.map(link => Event { step: 13, change: :linked(link, :shuffling) })
}
