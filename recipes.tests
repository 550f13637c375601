import random { Rng }
import ./helpers { Role, grown, network_of, people }
import ./netgrow { Network, Pairing }

// What a caller would print, after growing no newcomers.
fn outcome(edit network: Network<Role>, recipe: Recipe<Role>, edit rng: Rng) -> Text {
  network.grow(0, recipe, edit rng) catch e { return "{e}" }
  "grown"
}

test "a recipe is refused for its first fault, even if there's nobody to add" {
  var network = Network.new(Pairing<Role>.unrestricted()), rng = random.new(1)
  var recipe = Recipe<Role> {
    newcomers: [Newcomer { kind: :person, share: 0, links: 1 }],
    habits: Habits {},
    rewiring: 2.0,
  }

  expect outcome(edit network, recipe, edit rng)
    == "the recipe needs a kind of newcomer whose share is above 0"
  recipe.newcomers[0].share = 1
  expect outcome(edit network, recipe, edit rng)
    == "the recipe needs a habit whose weight is above 0"
  recipe.habits.popularity = 1
  expect outcome(edit network, recipe, edit rng) == "the chance of rewiring has to be from 0 to 1"
  recipe.rewiring = 0.0
  expect outcome(edit network, recipe, edit rng) == "grown" and network.step_count == 0

  network.shuffle(edit rng)
  expect network.step_count == 1 and network.history.is_empty()
}

test "a chance of rewiring that isn't from 0 to 1 is refused" {
  recipe = Recipe { ..people(1), rewiring: each(-0.1, 1.1, 0.0 / 0.0) }
  expect grown(Pairing.unrestricted(), 5, recipe, 1) fails :rewiring_out_of_range
}

test "a chance of leaving that isn't from 0 to 1 is refused, after a chance of rewiring" {
  var network = network_of([:person], []), rng = random.new(1)
  recipe = Recipe { ..people(3), leaving: each(-0.1, 1.5, 0.0 / 0.0) }
  expect network.grow(10, recipe, edit rng) fails :leaving_out_of_range
  expect network.grow(10, Recipe { ..recipe, rewiring: 2.0 }, edit rng) fails :rewiring_out_of_range
  expect network.step_count == 1 and network.present_nodes() == [0]
}

test "a chance of reconnecting that isn't from 0 to 1 is refused, after a chance of leaving" {
  var network = network_of([:person], []), rng = random.new(1)
  recipe = Recipe { ..people(3), leaving: 1.0, reconnecting: each(-0.1, 1.5, 0.0 / 0.0) }
  expect network.grow(10, recipe, edit rng) fails :reconnecting_out_of_range
  expect network.grow(10, Recipe { ..recipe, leaving: 1.5 }, edit rng) fails :leaving_out_of_range
  expect network.step_count == 1 and network.present_nodes() == [0]
}
