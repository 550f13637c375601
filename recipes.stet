// What a caller asks of growth, and the reasons that it may be refused.

import ./topology { Topology }

// One kind of newcomer. `share` is how often it arrives, compared with the others in a recipe, and
// `links` is how many links it makes on arrival.
pub data Newcomer<K: Key + Copy + Owned> { kind: K, share: u32 = 1, links: Size }

// How often a newcomer follows each habit, compared with the others. It draws one for each link.
pub data Habits {
  // Link to any node, with a chance in proportion to its number of links plus one.
  popularity: u32 = 0,

  // Copy one of the links of the newcomer's first neighbor. Failing that, a newcomer whose kind may
  // not be linked to itself copies a peer: another node of its kind that's linked to that neighbor.
  copying: u32 = 0,

  // Pick any one of the newcomer's friends, and link to a friend of theirs.
  triangle_closing: u32 = 0,
}

// How a leaver is drawn, by each node's links at that moment.
pub type Leavers =
  // Each node is equally likely.
  | anyone

  // In proportion to its links plus one, as in an attack.
  | hubs

  // In proportion to 1 / (links + 1), as when the friendless quit.
  | loners

pub data Recipe<K: Key + Copy + Owned> {
  newcomers: List<Newcomer<K>>,
  habits: Habits = Habits { popularity: 1 },

  // The chance, for each link that a newcomer makes, that some link in the network is then rewired.
  // A rewired link keeps one end, and its other end moves to a node that's chosen evenly.
  rewiring: F64 = 0.0,

  // The chance that another node leaves, after a newcomer's links and rewiring. It's drawn as
  // `leavers` says, from the kinds that aren't in `never_leave`.
  leaving: F64 = 0.0,
  leavers: Leavers = :anyone,
  never_leave: List<K> = [],

  // The chance, for each of that leaver's former neighbors, that it makes one new link. It looks
  // among the other former neighbors first, and then goes by popularity.
  reconnecting: F64 = 0.0,
}

pub type RecipeError =
  | no_newcomers
  | no_habits
  | rewiring_out_of_range
  | leaving_out_of_range
  | reconnecting_out_of_range

RecipeError is Shown {
  fn text(self) -> Text {
    match self {
      :no_newcomers => "the recipe needs a kind of newcomer whose share is above 0"
      :no_habits => "the recipe needs a habit whose weight is above 0"
      :rewiring_out_of_range => "the chance of rewiring has to be from 0 to 1"
      :leaving_out_of_range => "the chance of leaving has to be from 0 to 1"
      :reconnecting_out_of_range => "the chance of reconnecting has to be from 0 to 1"
    }
  }
}

pub fn Recipe.refusal(self) -> RecipeError? {
  if @newcomers.all(newcomer => newcomer.share == 0) { return :no_newcomers }
  if @habits == Habits { popularity: 0, copying: 0, triangle_closing: 0 } { return :no_habits }
  if not (0.0 <= @rewiring <= 1.0) { return :rewiring_out_of_range }
  if not (0.0 <= @leaving <= 1.0) { return :leaving_out_of_range }
  if not (0.0 <= @reconnecting <= 1.0) { return :reconnecting_out_of_range }
  none
}

// Whether each node that has left since the earlier topology is one that the recipe lets leave.
pub spec fn allows_departures<K: Key + Copy + Owned>(
  recipe: Recipe<K>,
  earlier: Topology<K>,
  later: Topology<K>,
) -> Bool {
  every node, kind in later.kinds {
    if later.has_left(node) and not earlier.has_left(node) {
      recipe.leaving > 0.0 and not recipe.never_leave.has(kind)
    }
  }
}
