import random
import ./helpers { Role, degrees_of, expect_true_history, expect_well_formed }
import ./netgrow { Habits, Link, Network, Newcomer, Pairing, Recipe }

type Few = Int where 0 <= it <= 5

fn grown(forbidden: [(Role, Role)], count: Size, links: Size, edit rng: Rng) -> Network<Role> {
  newcomers = Role.all.map(kind => Newcomer { kind, links })
  var network = Network.new(Pairing.except(forbidden))
  network.grow(count, Recipe { newcomers, habits: Habits { triangle_closing: 1 } }, edit rng)
  network
}

test "a shuffle keeps the degrees, the rules and the past" (
  forbidden: List<(Role, Role)>,
  size: Few,
  links: Few,
  rounds: Few,
  seed: Int,
) {
  var rng = random.new(seed)
  before = grown(forbidden, 4 * size, links, edit rng)
  var network = copy before, twin = copy before, twin_rng = copy rng
  network.shuffle(edit rng, rounds)
  expect degrees_of(network) == degrees_of(before)
  expect network.step_count == before.step_count + 1
  expect network.as_of(before.step_count).history == before.history
  expect_well_formed(network, forbidden)
  expect_true_history(network)

  twin.shuffle(edit twin_rng, rounds)
  expect twin.history == network.history
}

test "a shuffle moves nearly every link, and breaks up cliques" {
  var rng = random.new(1)
  var network = grown([(:page, :page), (:bot, :bot), (:bot, :page)], 1000, 3, edit rng)
  link_count = network.links().size
  expect network.average_clustering() > 0.6

  // Hubs this large form triangles by chance, so even a very long shuffle leaves about 0.11.
  var long_shuffled = copy network
  long_shuffled.shuffle(edit rng, 50)
  network.shuffle(edit rng)
  expect network.average_clustering() < 0.13
  expect (network.average_clustering() - long_shuffled.average_clustering()).abs() < 0.02
  expect network.lifetimes().count(life => life.cause == :shuffling) > link_count * 9 / 10
}

test "every arrangement is about equally likely, even where kinds have different choices" {
  var start = Network.new(Pairing<Role>.except([(:page, :page)])), rng = random.new(1)
  for kind in [Role.person, :person, :person, :person, :page, :page] { _ = start.add_node(kind) }
  for (a, b) in [(0, 1), (2, 4), (3, 5)] { start.link(a, b) }

  var counts = Map<List<(Node, Node)>, Int>()
  for _ in 0..2400 {
    var network = copy start
    network.shuffle(edit rng)
    counts.increment(network.links().map(link => (link.low, link.high)).sorted())
  }

  // Six nodes can be paired off in 15 ways, and 3 of those put the pages together.
  expect counts.size == 12 and counts.all((_, count) => 150 < count < 250)
}
