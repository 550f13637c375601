// Swaps the ends of three or more links at once, which leaves each node's degree as it was.
//
// Pairing rules can block every swap of two links on the way from one network to another. If people
// may not be linked to bots, nor pages to pages, it takes three to turn person-person, page-bot and
// page-bot into person-page, person-page and bot-bot.

import random { Rng }
import ./link_ends { LinkEnds }
import ./topology { Node, Topology }

// This bounds the work of a try. A draw would hardly ever find a longer chain that was needed.
const longest_chain = 16

// The keeper's link to `from` becomes a link to `to`.
pub data Move { keeper: Node, from: Node, to: Node }

// Goes on with a swap whose second link can't be made. After `first`, its `to` has a link too many,
// and gives up the one to `neighbor`, which can never be linked to the node that's left short.
pub fn try_chain<K: Key + Copy + Owned>(
  edit topology: Topology<K>,
  ends: LinkEnds<K>,
  first: Move,
  neighbor: Node,
  edit rng: Rng,
) {
  proved require ends.lists_linked_nodes(topology)
  proved require topology.are_linked(first.keeper, first.from)
  proved require topology.are_linked(first.to, neighbor)
  claim topology.has_same_nodes_and_degrees(old topology)
  claim never panics except [prelude.Slice.sum]

  chain = draw_chain(topology, ends, first, neighbor, edit rng) else return
  if can_make(topology, chain) { make_moves(edit topology, chain) }
}

// Each node that loses a link takes over another, until one may be linked to the node that's short.
fn draw_chain<K: Key + Copy + Owned>(
  topology: Topology<K>,
  ends: LinkEnds<K>,
  first: Move,
  neighbor: Node,
  edit rng: Rng,
) -> List<Move>? {
  proved require ends.lists_linked_nodes(topology)
  proved require topology.are_linked(first.keeper, first.from)
  proved require topology.are_linked(first.to, neighbor)
  claim if result is some(moves) { is_closed(moves) }
  claim never panics except [prelude.Slice.sum]

  var chain: List<Move> = [first]
  var keeper = neighbor, from = first.to
  while topology.keeps_apart(keeper, first.from) {
    invariant topology.are_linked(from, keeper)
    invariant 0 < chain.size < longest_chain and chain[0] == first
    invariant every at, move in chain {
      move.to == if at + 1 < chain.size { chain[at + 1].from } else { from }
    }

    decreases longest_chain - chain.size

    if chain.size + 1 == longest_chain { return none }
    prove topology.are_linked(keeper, from)
    to = ends.pick_open_to(keeper, edit rng) else panic("a keeper has a link")
    chain.push(Move { keeper, from, to })
    keeper = topology.random_neighbor(to, edit rng) else panic("a listed node has a link")
    from = to
  }

  chain.push(Move { keeper, from, to: first.from })

  // The chain that undoes this one has the same draws, but one for the last keeper in place of the
  // first. Dropping some of the likelier of the two makes them equally likely (Metropolis's rule).
  first_choices = ends.count_open_to(first.keeper)
  last_choices = ends.count_open_to(keeper)
  if rng.chance(F64(first_choices) / F64(last_choices)) { chain } else { none }
}

// Whether each move is legal, and no two remove the same link or make the same one.
fn can_make<K: Key + Copy + Owned>(topology: Topology<K>, moves: [Move]) -> Bool {
  every at, move in moves {
    topology.are_linked(move.keeper, move.from)
      and topology.can_link(move.keeper, move.to)
      and every earlier in 0..at { not move.clashes_with(moves[earlier]) }
  }
}

fn Move.clashes_with(self, other: Move) -> Bool {
  is_same_pair((@keeper, @from), (other.keeper, other.from))
    or is_same_pair((@keeper, @to), (other.keeper, other.to))
}

fn is_same_pair(a: (Node, Node), b: (Node, Node)) -> Bool { a == b or a == (b.1, b.0) }

fn make_moves<K: Key + Copy + Owned>(edit topology: Topology<K>, chain: [Move]) {
  proved require is_closed(chain) and can_make(topology, chain)
  claim topology.has_same_nodes_and_degrees(old topology)

  for at, move in chain {
    invariant topology.has_same_nodes(old topology)
    invariant every later in at..chain.size {
      topology.are_linked(chain[later].keeper, chain[later].from)
        and topology.can_link(chain[later].keeper, chain[later].to)
    }

    invariant every node in 0..topology.node_count() {
      topology.degree(node) - (old topology).degree(node)
        == if at < chain.size {
          Int(node == chain[at].from) - Int(node == chain[0].from)
        } else {
          0
        }
    }

    topology.unlink(move.keeper, move.from)
    topology.link(move.keeper, move.to)
  }
}

// Whether the node that gains a link in each move loses one in the next, all the way around.
spec fn is_closed(chain: [Move]) -> Bool {
  every at, move in chain {
    move.to == chain[if at + 1 < chain.size { at + 1 } else { 0 }].from
  }
}
