// Chooses the partner for each of a newcomer's links, by one of the recipe's habits.

import random { Rng }
import ./copying { find_link_to_copy }
import ./draws { draws_per_search }
import ./growth_tables { GrowthTables }
import ./recipes { Habits }
import ./timeline { Cause }
import ./topology { Node, Topology }

type Habit = popularity | copying | triangle_closing

// A habit that finds nobody gives way to popularity, as it must for a newcomer's first link. This
// returns none only if the newcomer can be linked to nobody.
pub fn choose_partner<K: Key + Copy + Owned>(
  topology: Topology<K>,
  edit tables: GrowthTables<K>,
  newcomer: Node,
  habits: Habits,
  edit rng: Rng,
) -> (Node, Cause)? {
  proved require tables.lottery.counts_all_nodes(topology)
  claim if result is some((partner, :copying(model))) { topology.are_linked(model, partner) }
  claim identical(tables.lottery, old tables.lottery)

  habit = draws.weighted(Habit.all, each => weight_of(each, habits), edit rng)
    else panic("a recipe has a habit")

  match habit {
    :popularity => {}
    :copying => if find_link_to_copy(topology, edit tables, newcomer, edit rng) is some(copied) {
      return (copied.partner, :copying(copied.model))
    }
    :triangle_closing => if close_triangle(topology, newcomer, edit rng) is some(choice) {
      return choice
    }
  }

  (try tables.lottery.pick_partner(topology, newcomer, edit rng), :popularity)
}

fn weight_of(habit: Habit, habits: Habits) -> u32 {
  match habit {
    :popularity => habits.popularity
    :copying => habits.copying
    :triangle_closing => habits.triangle_closing
  }
}

// Searches the friends of a newcomer's friends.
fn close_triangle<K: Key + Copy + Owned>(
  topology: Topology<K>,
  newcomer: Node,
  edit rng: Rng,
) -> (Node, Cause)? {
  for _ in 0..draws_per_search {
    friend = try topology.random_neighbor(newcomer, edit rng)
    partner = topology.random_neighbor(friend, edit rng) else panic("a friend has a link")
    if topology.can_link(newcomer, partner) { return (partner, :triangle_closing(friend)) }
  }

  none
}
