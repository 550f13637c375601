// Runs each operation on networks that are too large for the other tests, including the lopsided
// ones in which a careless search would take quadratic time.

import netgrow { Network, Newcomer, Pairing, Recipe, Shortage }
import random { Rng }
import ./support { Role, check, degrees_of, every_habit, kinds_of }

const node_count = 100_000

fn shuffle_and_rebuild(take network: Network<Role>, edit rng: Rng) {
  kinds = kinds_of(network)
  degrees = degrees_of(network)
  grown_at = network.step_count
  links = Set.of(network.links())

  network.shuffle(edit rng)
  check(degrees_of(network) == degrees, "a shuffle keeps the degrees")
  check(Set.of(network.as_of(grown_at).links()) == links, "a shuffle keeps the past")
  check(network.lifetimes().count(life => life.removed_at is none) == links.size, "links are alive")

  rebuilt = Network.from_degrees(network.pairing(), kinds, degrees, edit rng)
  check(degrees_of(rebuilt) == degrees, "a built network has its degrees")
}

fn social_site(edit rng: Rng) {
  recipe = Recipe<Role> {
    newcomers: [Newcomer { kind: :person, share: 9, links: 3 }, Newcomer { kind: :page, links: 1 }],
    habits: every_habit,
    rewiring: 0.1,
  }

  var site = Network.new(Pairing<Role>.except([(:page, :page)]))
  site.grow(node_count, recipe, edit rng)
  check(site.average_clustering() > 0.2, "there are cliques")
  check(degrees_of(site).any(degree => degree > 300), "there are hubs")
  shuffle_and_rebuild(site, edit rng)
}

// Everyone wants three links, but there's only one page to follow, and no link can move.
fn one_page(edit rng: Rng) {
  recipe = Recipe<Role> {
    newcomers: [Newcomer { kind: :person, links: 3 }],
    habits: every_habit,
    rewiring: 1.0,
  }

  var star = Network.new(Pairing<Role>.only([(:person, :page)]))
  page = star.add_node(:page)
  star.grow(node_count, recipe, edit rng)
  check(star.degree(page) == node_count and star.average_clustering() == 0.0, "it's a star")
  shuffle_and_rebuild(star, edit rng)
}

// People ask for twice as many links as the pages that they would follow.
fn unequal_sides(edit rng: Rng) {
  kinds = List.filled_by(node_count, node => Role.all[node % 2])
  degrees = kinds.map(kind => if kind == :person { 4 } else { 2 })
  start = Clock.monotonic()
  _ = Network.from_degrees(
    Pairing<Role>.only([(:person, :page)]),
    kinds,
    degrees,
    edit rng,
  ) catch e {
    check(Clock.monotonic() - start < 1s, "a list is barred within a second")
    shortage = Shortage { node: 0, asked: 200_000, available: 100_000 }
    check(e == :barred(:kind_asks_too_much(shortage)), "a barred list has its reason")
    return
  }

  panic("broken: unequal sides are refused")
}

// README.md warns that ten rounds don't mix this network, and says that more do.
fn five_hubs(edit rng: Rng) {
  var site = Network.new(Pairing<Role>.unrestricted())
  for _ in 0..2000 { _ = site.add_node(:person) }
  for person in 0..80 by 2 { site.link(person, person + 1) }
  friendships = site.links()
  for _ in 0..5 {
    page = site.add_node(:page)
    for person in 0..2000 { site.link(person, page) }
  }

  var mixed = copy site
  site.shuffle(edit rng)
  mixed.shuffle(edit rng, 2000)
  check(
    friendships.count(link => site.are_linked(link.low, link.high)) > 20,
    "ten rounds keep most",
  )
  check(friendships.count(link => mixed.are_linked(link.low, link.high)) <= 5, "2,000 keep few")
}

fn main() {
  var rng = random.new(1)
  social_site(edit rng)
  one_page(edit rng)
  unequal_sides(edit rng)
  five_hubs(edit rng)
}
