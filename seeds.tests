// Tests that the same calls and random numbers give the same network, and pins what some seeds
// give.

import random { Rng }
import ./calls { make_random_call }
import ./helpers { Role, every_habit, every_kind, fingerprint, grown, people, two_sides }
import ./netgrow { Leavers, Network, Newcomer, Pairing, Recipe }

fn expect_same_growth(
  edit first: Network<Role>,
  edit second: Network<Role>,
  count: Size,
  recipe: Recipe<Role>,
) {
  var first_rng = random.new(1), second_rng = random.new(1)
  first.grow(count, recipe, edit first_rng)
  second.grow(count, recipe, edit second_rng)
  expect first.links() == second.links() and first.history == second.history
}

test "two networks taken as of one step grow alike, and so do a network and its copy" {
  var original = Network.new(Pairing<Role>.unrestricted()), rng = random.new(7)
  original.grow(1000, people(3), edit rng)
  var taken = original.as_of(1000)
  original.grow(50, people(3), edit rng)
  var taken_later = original.as_of(1000), twin = copy original

  expect_same_growth(edit taken, edit taken_later, 100, people(3))
  expect taken.links().count(link => link.high >= 1000) == 300
  expect_same_growth(edit original, edit twin, 100, people(3))
}

fn expect_same_future(
  edit first: Network<Role>,
  edit second: Network<Role>,
  leavers: Leavers,
  seed: Int,
) {
  recipe = Recipe {
    ..people(3, every_habit),
    rewiring: 0.3,
    leaving: 0.5,
    leavers,
    reconnecting: 0.5,
  }

  expect_same_growth(edit first, edit second, 10, recipe)

  var first_rng = random.new(seed), second_rng = random.new(seed)
  for _ in 0..20 {
    make_random_call(edit first, :by_hand_or_merging, edit first_rng)
    make_random_call(edit second, :by_hand_or_merging, edit second_rng)
    expect first.links() == second.links() and first.history == second.history
  }
}

test "a copy, or a second network taken as of a step, agrees whatever calls come before and after" (
  forbidden: List<(Role, Role)>,
  leavers: Leavers,
  seed: Int,
) {
  newcomers = every_kind(2)
  recipe = Recipe { newcomers, habits: every_habit, rewiring: 0.3 }
  var original = grown(Pairing.except(forbidden), 20, recipe, seed), rng = random.new(seed)
  for _ in 0..20 {
    make_random_call(edit original, :by_hand_or_merging, edit rng)
  }

  step = rng.between(1, original.step_count)
  var taken = original.as_of(step)
  original.shuffle(edit rng)
  original.grow(10, recipe, edit rng)
  var taken_later = original.as_of(step), twin = copy original

  expect_same_future(edit taken, edit taken_later, leavers, seed)
  expect_same_future(edit original, edit twin, leavers, seed)
}

test "where nobody leaves, a seed gives the history that it always has" {
  (pairing, expected) = each(
    (Pairing<Role>.unrestricted(), u64(16666896679874003937)),
    (two_sides(), u64(7966457360735939727)),
    (Pairing<Role>.except([(:page, :page), (:person, :bot)]), u64(13944350050342091195)),
  )
  newcomers = Role.all.map(kind => Newcomer { kind, links: 4 - Int(kind) })
  recipe = Recipe { newcomers, habits: every_habit, rewiring: 0.3 }
  var network = Network.new(pairing), rng = random.new(1)
  network.grow(200, recipe, edit rng)
  for other in network.neighbors(3).keys() { expect network.unlink(3, other) }
  network.grow(100, recipe, edit rng)
  network.shuffle(edit rng, 1)
  network.grow(100, recipe, edit rng)
  network = network.as_of(network.step_count - 50)
  network.grow(100, recipe, edit rng)
  expect fingerprint(network, edit rng) == expected
}

test "where nodes leave and nothing is merged, a seed gives the history that it always has" {
  (pairing, leavers, expected) = each(
    (Pairing<Role>.unrestricted(), Leavers.anyone, u64(17866667627887778857)),
    (two_sides(), Leavers.hubs, u64(12228296459914477301)),
    (
      Pairing<Role>.except([(:page, :page), (:person, :bot)]),
      Leavers.loners,
      u64(3333909321115877775),
    ),
  )
  newcomers = Role.all.map(kind => Newcomer { kind, links: 4 - Int(kind) })
  recipe = Recipe {
    newcomers,
    habits: every_habit,
    rewiring: 0.3,
    leaving: 0.5,
    leavers,
    reconnecting: 0.5,
  }

  var network = Network.new(pairing), rng = random.new(1)
  network.grow(200, recipe, edit rng)
  for node in network.present_nodes()[..5] { expect network.leave(node) }
  network.grow(100, recipe, edit rng)
  network.shuffle(edit rng, 1)
  network.grow(100, recipe, edit rng)
  expect fingerprint(network, edit rng) == expected
}
