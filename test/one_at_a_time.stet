// Times loops that grow one newcomer at a time, with edits between the calls.

import netgrow { Network, Newcomer, Pairing, Recipe }
import random { Rng }
import ./support { Role, check, degrees_of, kinds_of, people }

fn relink_node_0(edit site: Network<Role>) {
  if site.degree(0) == 0 { return }
  neighbor = site.neighbors(0).key_at(0)
  _ = site.unlink(0, neighbor)
  site.link(0, neighbor)
}

fn grow_from_empty(edit rng: Rng) {
  recipe = people()
  var site = Network.new(Pairing<Role>.unrestricted())
  start = Clock.monotonic()
  for _ in 0..200_000 {
    site.grow(1, recipe, edit rng)
    relink_node_0(edit site)
    check(Clock.monotonic() - start < 10s, "200,000 calls take under 10 seconds")
  }

  Console.print("200,000 calls: {Clock.monotonic() - start}")
}

type Origin = grown | shuffled | built | recalled
type Feature = nothing | new_bot | relink | newcomer_unfollows | hub_shrinks | other_recipe

// Five pages share 100,000 bots, so a pass over the network or over one page's links is slow.
fn crowded_site(pairing: Pairing<Role>, origin: Origin, edit rng: Rng) -> Network<Role> {
  var site = Network.new(pairing)
  for _ in 0..5 { _ = site.add_node(:page) }
  for at in 0..100_000 { site.link(site.add_node(:bot), at % 5) }
  site.grow(1, people(), edit rng)
  match origin {
    :grown => {}
    :shuffled => site.shuffle(edit rng, 1)
    :built => site = Network.from_degrees(pairing, kinds_of(site), degrees_of(site), edit rng)
    :recalled => site = site.as_of(site.step_count - 1)
  }

  site
}

fn try_feature(edit site: Network<Role>, feature: Feature, edit rng: Rng) {
  newcomer = site.node_count() - 1
  match feature {
    :nothing => {}
    :new_bot => site.link(site.add_node(:bot), 0)
    :relink => relink_node_0(edit site)
    :newcomer_unfollows => {
      for other in site.neighbors(newcomer).keys() { _ = site.unlink(newcomer, other) }
    }
    :hub_shrinks => _ = site.unlink(0, site.neighbors(0).key_at(rng.below(site.degree(0))))
    :other_recipe =>
      site.grow(1, Recipe { newcomers: [Newcomer { kind: :bot, links: 1 }] }, edit rng)
  }
}

// This is the yardstick, to suit any machine.
fn time_for_one_large_call(edit rng: Rng) -> Duration {
  var site = Network.new(Pairing<Role>.unrestricted())
  start = Clock.monotonic()
  site.grow(500_000, people(), edit rng)
  Clock.monotonic() - start
}

// This adds a fiftieth as many newcomers as the large call.
fn grow_within(take site: Network<Role>, feature: Feature, limit: Duration, edit rng: Rng) {
  recipe = people()
  site.grow(1, recipe, edit rng)  // The first call may read the whole network.
  start = Clock.monotonic()
  for _ in 0..10_000 {
    site.grow(1, recipe, edit rng)
    try_feature(edit site, feature, edit rng)
    check(Clock.monotonic() - start <= limit, "a call's time suits what it changes")
  }

  Console.print("  {feature}: {Clock.monotonic() - start}")
}

fn main() {
  var rng = random.new(1)
  limit = time_for_one_large_call(edit rng)
  for pairing in [
    Pairing<Role>.unrestricted(),
    Pairing<Role>.only([(:person, :page), (:bot, :page)]),
  ] {
    for origin in Origin.all {
      Console.print("{origin}, within {limit}:")
      site = crowded_site(pairing, origin, edit rng)
      for feature in Feature.all { grow_within(site, feature, limit, edit rng) }
    }
  }

  grow_from_empty(edit rng)
}
