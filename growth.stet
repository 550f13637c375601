// Adds newcomers to a network, and chooses their links.

import random { Rng }
import ./draws
import ./lottery { Lottery }
import ./netgrow { Network }

// One kind of newcomer. `share` is how often it arrives, compared with the others in a recipe, and
// `links` is how many links it makes on arrival.
pub data Newcomer<K: Key + Copy + Owned> { kind: K, share: u32 = 1, links: Size }

pub data Recipe<K: Key + Copy + Owned> { newcomers: List<Newcomer<K>> }

pub type RecipeError = no_newcomers

RecipeError is Shown {
  fn text(self) -> Text {
    match self {
      :no_newcomers => "the recipe needs a kind of newcomer whose share is above 0"
    }
  }
}

pub fn Recipe.refusal(self) -> RecipeError? {
  if @newcomers.all(newcomer => newcomer.share == 0) { :no_newcomers } else { none }
}

pub fn grow<K: Key + Copy + Owned>(
  edit network: Network<K>,
  count: Size,
  recipe: Recipe<K>,
  edit rng: Rng,
) {
  require recipe.refusal() is none

  var lottery = Lottery.new(network.topology)
  for _ in 0..count {
    newcomer = draws.weighted(recipe.newcomers, each => each.share, edit rng)
      else panic("a recipe has a newcomer")

    network.begin_step()
    node = network.record_node(newcomer.kind)
    lottery.add_new_nodes(network.topology)
    for _ in 0..newcomer.links {
      partner = lottery.popular_partner(network.topology, node, edit rng) else break
      network.record_link(node, partner, :popularity)
      lottery.add_link_ticket(node)
      lottery.add_link_ticket(partner)
    }
  }
}
