// Times merges in a large network, with a newcomer before each one.

import netgrow { Network, Newcomer, Pairing, Recipe }
import random { Rng }
import ./support { check, every_habit }

fn routers() -> Recipe<Text> {
  Recipe { newcomers: [Newcomer { kind: "router", links: 3 }], habits: every_habit }
}

fn large_mesh(edit rng: Rng) -> Network<Text> {
  var mesh = Network.new(Pairing<Text>.unrestricted())
  mesh.grow(300_000, routers(), edit rng)
  mesh
}

fn replace_oldest(edit rng: Rng) {
  recipe = routers()
  start = Clock.monotonic()
  var mesh = large_mesh(edit rng)
  for oldest in 0..100_000 {
    mesh.grow(1, recipe, edit rng)
    degree = mesh.degree(oldest)
    check(mesh.merge(oldest, mesh.add_node("router")) == degree, "a new node takes over every link")
    check(Clock.monotonic() - start < 10s, "100,000 nodes are replaced in under 10 seconds")
  }

  Console.print("100,000 of the oldest, into new nodes: {Clock.monotonic() - start}")
  check(mesh.present_count() == 400_000 and mesh.node_count() == 500_000, "each old node has left")
}

// The hub ends up linked to most of the network, so a pass over its links would be slow too.
fn absorb_oldest(edit rng: Rng) {
  recipe = routers()
  var mesh = large_mesh(edit rng)
  start = Clock.monotonic()
  for oldest in 1..=100_000 {
    mesh.grow(1, recipe, edit rng)
    _ = mesh.merge(oldest, 0)
    check(Clock.monotonic() - start < 10s, "a hub absorbs 100,000 nodes in under 10 seconds")
  }

  Console.print(
    "100,000 of the oldest, into a hub of {mesh.degree(0)}: {Clock.monotonic() - start}"
  )
}

fn main() {
  var rng = random.new(1)
  replace_oldest(edit rng)
  absorb_oldest(edit rng)
}
