// Times loops that grow one newcomer at a time, with edits between the calls.

import netgrow { Habits, Network, Newcomer, Pairing, Recipe }
import random { Rng }

type Role = person | page | bot

fn people() -> Recipe<Role> {
  Recipe {
    newcomers: [Newcomer { kind: :person, links: 3 }],
    habits: Habits { popularity: 1, copying: 1, triangle_closing: 1 },
    rewiring: 0.1,
  }
}

fn relink_node_0(edit site: Network<Role>) {
  if site.degree(0) == 0 { return }
  neighbor = site.neighbors(0).key_at(0)
  _ = site.unlink(0, neighbor)
  site.link(0, neighbor)
}

fn grow_from_empty(edit rng: Rng) {
  recipe = people()
  var site = Network.new(Pairing<Role>.unrestricted())
  start = Clock.monotonic()
  for _ in 0..200_000 {
    site.grow(1, recipe, edit rng)
    relink_node_0(edit site)
    if Clock.monotonic() - start >= 10s { panic("broken: 200,000 calls take under 10 seconds") }
  }

  Console.print("200,000 calls: {Clock.monotonic() - start}")
}

fn main() {
  var rng = random.new(1)
  grow_from_empty(edit rng)
}
