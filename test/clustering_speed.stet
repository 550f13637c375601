// Times average clustering, in dense networks and in sparse ones.

import netgrow { Habits, Network, Newcomer, Pairing, Recipe }
import random
import ./support { check }

fn by_popularity(count: Size, links: Size) -> Network<Text> {
  var network = Network.new(Pairing<Text>.unrestricted()), rng = random.new(1)
  network.grow(count, Recipe { newcomers: [Newcomer { kind: "person", links }] }, edit rng)
  network
}

fn measure_within(limit: Duration, network: Network<Text>) -> F64 {
  start = Clock.monotonic()
  clustering = network.average_clustering()
  taken = Clock.monotonic() - start
  Console.print("{network.present_count()} nodes: {clustering} in {taken}, of {limit} allowed")
  check(taken < limit, "clustering is measured within {limit}")
  clustering
}

// Growing and measuring each take 2 or 3 seconds, so growing is the yardstick, to suit any
// machine.
fn try_sparse_million() {
  start = Clock.monotonic()
  network = by_popularity(1_000_000, 3)
  _ = measure_within((Clock.monotonic() - start) * 3 / 2, network)
}

// What a caller would write, from `neighbors`.
fn own_count(network: Network<Text>) -> F64 {
  lists = List.filled_by(network.node_count(), node => network.neighbors(node).keys())
  var is_friend = List.filled(lists.size, false), total = 0.0
  for friends in lists {
    if friends.size < 2 { continue }
    for friend in friends { is_friend[friend] = true }
    linked_pairs = friends.sum(friend => lists[friend].count(other => is_friend[other]))
    total += F64(linked_pairs) / F64(friends.size * (friends.size - 1))
    for friend in friends { is_friend[friend] = false }
  }

  total / F64(network.present_count())
}

// The caller's own count is the yardstick, to suit any machine.
fn try_random_recipe(links: Size) {
  var network = Network.new(Pairing<Text>.unrestricted()), rng = random.new(links)
  recipe = Recipe<Text> {
    newcomers: [
      Newcomer { kind: "person", links },
      Newcomer { kind: "page", links: rng.below(links) },
    ],
    habits: Habits {
      popularity: 1,
      copying: u32(rng.below(3)),
      triangle_closing: u32(rng.below(3)),
    },
    leaving: 0.2 * rng.float(),
  }

  network.grow(500_000 / links, recipe, edit rng)
  start = Clock.monotonic()
  expected = own_count(network)
  clustering = measure_within((Clock.monotonic() - start) * 3 + 500ms, network)
  check((clustering - expected).abs() < 1e-9, "the answer is the same as a caller's own count")
}

// A wheel's hub has too many pairs of neighbors to look at, wherever it comes among the nodes.
fn try_wheel(hub: Size) {
  var wheel = by_popularity(200_001, 0)
  rim = wheel.present_nodes().filter(node => node != hub)
  for at, node in rim {
    wheel.link(node, hub)
    wheel.link(node, rim[(at + 1) % rim.size])
  }

  check(
    measure_within(2s, wheel).to_fixed(4) == "0.6667",
    "two of a rim node's three pairs are linked",
  )
}

fn main() {
  check(
    measure_within(5s, by_popularity(20_000, 150)).to_fixed(9) == "0.050093646",
    "the answer is right",
  )
  check(
    measure_within(20s, by_popularity(10_000, 500)).to_fixed(9) == "0.192743323",
    "the answer is right",
  )
  try_sparse_million()
  for links in [2, 8, 32, 128, 256, 512] { try_random_recipe(links) }
  for hub in [0, 100_000, 200_000] { try_wheel(hub) }
}
