// Runs steady populations through many generations, and times them.

import netgrow { Leavers, Network, Newcomer, Node, Pairing, Recipe }
import random { Rng }
import ./support { Role, check, people }

fn population(size: Size, edit rng: Rng) -> Network<Role> {
  var site = Network.new(Pairing<Role>.unrestricted())
  site.grow(size, people(), edit rng)
  site
}

fn turn_over(size: Size, leavers: Leavers, edit rng: Rng) {
  var site = population(size, edit rng)
  start = Clock.monotonic()
  site.grow(300_000, Recipe { ..people(), leaving: 1.0, leavers, reconnecting: 0.5 }, edit rng)
  time = Clock.monotonic() - start
  rewired = site.history.count(event => event.step > size and event.change is :linked(_, :rewiring))
  Console.print("{size} nodes, {leavers} leaving: {time}, with {rewired} links rewired")
  check(time < 10s, "300,000 nodes come and go in under 10 seconds")
  check(site.present_count() == size, "the population is steady")
  if leavers == :anyone {
    check(85_000 <= rewired <= 95_000, "rewiring keeps its rate")
  }
}

fn largest_piece(site: Network<Role>) -> Int {
  var seen = Set<Node>(), largest = 0
  for first in site.present_nodes() {
    seen_before = seen.size
    var waiting: List<Node> = [first]
    while waiting.pop() is some(node) {
      if seen.add(node) { waiting.append(site.neighbors(node).keys()) }
    }

    largest = max(largest, seen.size - seen_before)
  }

  largest
}

fn largest_piece_after_attack(reconnecting: F64, edit rng: Rng) -> Int {
  var site = population(1000, edit rng)
  site.grow(20_000, Recipe { ..people(), leaving: 1.0, leavers: :hubs, reconnecting }, edit rng)
  size = largest_piece(site)
  Console.print("reconnecting {reconnecting}: the largest piece has {size} nodes")
  size
}

// One newcomer joins at a time, and a node that's picked from those present leaves by hand.
fn time_by_hand(edit site: Network<Role>, count: Size, edit rng: Rng) -> Duration {
  recipe = people()
  start = Clock.monotonic()
  for _ in 0..count {
    site.grow(1, recipe, edit rng)
    check(site.leave(site.present_nodes()[rng.below(site.present_count())]), "a node leaves")
  }

  Clock.monotonic() - start
}

// The first generations are the yardstick. By the last, 25 times as many nodes have left.
fn age_by_hand(edit rng: Rng) {
  var site = population(100, edit rng)
  times = List.filled_by(15, _ => time_by_hand(edit site, 30_000, edit rng))
  Console.print("by hand: {times}")
  check(
    times.last_items(3).any(time => time < times[0] * 4),
    "steps don't slow down as nodes leave",
  )
}

fn retire_oldest(edit rng: Rng) {
  var site = population(300_000, edit rng)
  recipe = people()
  start = Clock.monotonic()
  for oldest in 0..200_000 {
    site.grow(1, recipe, edit rng)
    check(site.leave(oldest), "a node leaves")
    check(Clock.monotonic() - start < 10s, "leaving by hand doesn't read the whole network")
  }

  Console.print("200,000 of the oldest, by hand: {Clock.monotonic() - start}")
}

// All but a few people follow one page, so it's hard for the page to find one to reconnect to.
fn replace_followers(pairing: Pairing<Role>, unlinked: Size, links: Size, edit rng: Rng) {
  var site = Network.new(pairing)
  page = site.add_node(:page)
  for _ in 0..100_000 { site.link(page, site.add_node(:person)) }
  for _ in 0..unlinked { _ = site.add_node(:person) }

  recipe = Recipe<Role> {
    newcomers: [Newcomer { kind: :person, links }],
    leaving: 1.0,
    never_leave: [:page],
    reconnecting: 1.0,
  }

  start = Clock.monotonic()
  for _ in 0..20_000 {
    site.grow(1, recipe, edit rng)
    check(Clock.monotonic() - start < 10s, "a hub reconnects without reading the whole network")
  }

  Console.print("{unlinked} don't follow, newcomers make {links}: {Clock.monotonic() - start}")
}

fn main() {
  var rng = random.new(1)
  for size in [1000, 300_000] {
    for leavers in Leavers.all { turn_over(size, leavers, edit rng) }
  }

  for _ in 0..3 {
    check(largest_piece_after_attack(0.5, edit rng) > 930, "reconnecting holds a network together")
    check(largest_piece_after_attack(0.0, edit rng) < 820, "an attack breaks a network up")
  }

  age_by_hand(edit rng)
  retire_oldest(edit rng)
  for pairing in [Pairing<Role>.unrestricted(), Pairing<Role>.only([(:person, :page)])] {
    replace_followers(pairing, 0, 1, edit rng)
    for unlinked in [0, 10, 300, 1000] { replace_followers(pairing, unlinked, 0, edit rng) }
  }
}
