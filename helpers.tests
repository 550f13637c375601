// What the tests have in common: small networks and recipes, and checks that many of them make.

import random { Rng }
import ./netgrow { Change, Habits, Lifetime, Link, Network, Newcomer, Node, Pairing, Recipe }
import ./topology { Topology }

pub type Role = person | page | bot

pub type Few = Int where 0 <= it <= 5

pub const every_habit = Habits { popularity: 1, copying: 1, triangle_closing: 1 }

pub fn two_sides() -> Pairing<Role> { Pairing<Role>.only([(:person, :page)]) }

// This reads the pairs themselves, so that a test needn't trust Pairing.
pub fn is_forbidden(forbidden: [(Role, Role)], a: Role, b: Role) -> Bool {
  forbidden.has((a, b)) or forbidden.has((b, a))
}

pub fn people(links: Size, habits: Habits = Habits { popularity: 1 }) -> Recipe<Role> {
  Recipe { newcomers: [Newcomer { kind: :person, links }], habits }
}

pub fn every_kind(links: Size) -> List<Newcomer<Role>> {
  Role.all.map(kind => Newcomer { kind, links })
}

pub fn grown(
  pairing: Pairing<Role>,
  count: Size,
  recipe: Recipe<Role>,
  seed: Int,
) -> Network<Role> {
  var network = Network.new(pairing), rng = random.new(seed)
  network.grow(count, recipe, edit rng)
  network
}

pub fn network_of(
  kinds: [Role],
  links: [(Int, Int)],
  pairing: Pairing<Role> = Pairing<Role>.unrestricted(),
) -> Network<Role> {
  var network = Network.new(pairing)
  for kind in kinds { _ = network.add_node(kind) }
  for (a, b) in links { network.link(a, b) }
  network
}

pub fn topology_of(
  kinds: [Role],
  links: [(Int, Int)],
  pairing: Pairing<Role> = Pairing<Role>.unrestricted(),
) -> Topology<Role> {
  network_of(kinds, links, pairing).topology
}

// Node 0 is a page with `fans` people linked to it. Then come a page with one fan, and one with
// none.
pub fn three_pages(fans: Size) -> Topology<Role> {
  var topology = topology_of([:page, :page, :page], [], two_sides())
  for _ in 0..fans { topology.link(topology.add_node(:person), 0) }
  topology.link(topology.add_node(:person), 1)
  topology
}

pub fn clique(size: Size) -> Network<Role> {
  var network = network_of([], [])
  for node in 0..size {
    _ = network.add_node(:person)
    for earlier in 0..node { network.link(earlier, node) }
  }

  network
}

// The links that one more newcomer would make, in order.
pub fn next_links(
  take network: Network<Role>,
  recipe: Recipe<Role>,
  edit rng: Rng,
) -> List<Lifetime> {
  network.grow(1, recipe, edit rng)
  network.lifetimes().filter(life => life.made_at == network.step_count)
}

pub fn last_changes(network: Network<Role>) -> List<Change> {
  network.history.filter(event => event.step == network.step_count).map(event => event.change)
}

pub fn kinds_of(network: Network<Role>) -> List<Role> {
  List.filled_by(network.node_count(), node => network.kind(node))
}

pub fn degrees_of(network: Network<Role>) -> List<Int> {
  List.filled_by(network.node_count(), node => network.degree(node))
}

pub fn pairs_of(links: [Link]) -> List<(Int, Int)> {
  links.map(link => (Int(link.low), Int(link.high))).sorted()
}

// Draws this many times, and counts how often each number in 0..size came up.
pub fn tally(size: Size, draws: Size, draw: fn() -> Int) -> List<Int> {
  var counts = List.filled(size, 0)
  for _ in 0..draws { counts[draw()] += 1 }
  counts
}

// Each count has to differ from the one that the odds give by less than the margin.
pub fn expect_counts(counts: [Int], expected: [Int], margin: Int) {
  expect counts.size == expected.size
  for at, count in counts { expect expected[at] - margin < count < expected[at] + margin }
}

pub fn expect_even_counts(counts: [Int], expected: Int, margin: Int) {
  expect_counts(counts, List.filled(counts.size, expected), margin)
}

// This changes if the history does, or if a different count of random numbers was drawn.
pub fn fingerprint(network: Network<Role>, edit rng: Rng) -> u64 {
  var hash = rng.next()
  for byte in "{network.history}".bytes { hash = hash *% 31 +% u64(byte) }
  hash
}

// Checks the spec's three prohibitions, against the pairs themselves and not the network's Pairing.
pub fn expect_well_formed(network: Network<Role>, forbidden: [(Role, Role)]) {
  links = network.links()
  expect Set.of(links).size == links.size

  var degrees = List.filled(network.node_count(), 0)
  for link in links {
    expect not is_forbidden(forbidden, network.kind(link.low), network.kind(link.high))
    expect network.are_linked(link.low, link.high) and network.are_linked(link.high, link.low)
    degrees[link.low] += 1
    degrees[link.high] += 1
  }

  for node, degree in degrees {
    expect network.degree(node) == degree and not network.neighbors(node).has(node)
    expect network.is_present(node) or degree == 0
  }
}

// Replays the history on plain Sets, and compares that with each other view of the past.
pub fn expect_true_history(network: Network<Role>) {
  lifetimes = network.lifetimes()
  stays = network.stays()
  expect stays.size == network.node_count()

  var links = Set<Link>(), present = Set<Node>(), node_count = 0, replayed = 0
  for step in 0..=network.step_count {
    while network.history.get(replayed) is some(event) and event.step == step {
      match event.change {
        :joined(node) => {
          expect node == node_count
          node_count += 1
          present.add(node)
        }
        :linked(link, _) => {
          expect link.high < node_count and not links.has(link)
          expect present.has(link.low) and present.has(link.high)
          links.add(link)
        }
        :unlinked(link, _) => {
          expect links.has(link)
          links.swap_remove(link)
        }
        :left(node) => {
          expect present.has(node) and links.all(link => link.low != node and link.high != node)
          present.swap_remove(node)
        }
      }

      replayed += 1
    }

    past = network.as_of(step)
    expect past.step_count == step and past.history == network.history[..replayed]
    expect past.node_count() == node_count and Set.of(past.links()) == links
    expect past.present_nodes() == present.keys().sorted() and past.present_count() == present.size
    for node in 0..node_count {
      expect past.kind(node) == network.kind(node) and past.is_present(node) == present.has(node)
    }

    alive = lifetimes.filter(life => life.made_at <= step < (life.removed_at else step + 1))
    expect alive.size == links.size and alive.all(life => links.has(life.link))
    for node, stay in stays {
      expect present.has(node) == (stay.joined_at <= step < (stay.left_at else step + 1))
    }
  }

  expect replayed == network.history.size
  expect node_count == network.node_count() and Set.of(network.links()) == links
  expect network.present_nodes() == present.keys().sorted()
}

// The degrees of every network that these nodes can form.
pub fn every_degree_list(kinds: [Role], forbidden: [(Role, Role)]) -> Set<List<Int>> {
  var found = Set.of([List.filled(kinds.size, 0)])
  for b in 0..kinds.size {
    for a in 0..b {
      if is_forbidden(forbidden, kinds[a], kinds[b]) { continue }

      // Each network so far may have this link too.
      for without in found.keys() {
        var degrees = copy without
        degrees[a] += 1
        degrees[b] += 1
        found.add(degrees)
      }
    }
  }

  found
}

// Every list of this size whose numbers are in 0..size.
pub fn every_list(size: Size) -> List<List<Int>> {
  List.filled_by(size.pow(size), code => List.filled_by(size, at => code / size.pow(at) % size))
}

// Makes the test run once for each of the 64 sets of forbidden pairs.
pub fn each_set_of_rules() -> List<(Role, Role)> {
  var forbidden = List<(Role, Role)>()
  for at, a in Role.all {
    for b in Role.all[at..] {
      if each(false, true) { forbidden.push((a, b)) }
    }
  }

  forbidden
}
