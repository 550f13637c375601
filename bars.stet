// Finds the plain reasons that pairing rules bar a list of degrees. A list that has none of them
// may still be out of reach.

import ./groups { Groups }
import ./topology { Node }

// Why no network has some list of degrees under its pairing rules.
pub type Bar =
  // This node asks for more links than there are other nodes that it may be linked to.
  | node_asks_too_much(Shortage)

  // This node's kind may not be linked to itself, and asks for more links in total than all the
  // kinds that it may be linked to.
  | kind_asks_too_much(Shortage)

// `node` is the lowest node for which the reason holds.
pub data Shortage { node: Node, asked: Int, available: Int }

Bar is Shown {
  fn text(self) -> Text {
    match self {
      :node_asks_too_much(Shortage { node, asked, available }) => {
        partners = available.with_noun("possible partner")
        "node {node} asks for {asked.with_noun("link")}, and has {partners}"
      }
      :kind_asks_too_much(Shortage { node, asked, available }) => {
        links = asked.with_noun("link")
        "node {node}'s kind asks for {links}, and its partners for {available.with_commas()}"
      }
    }
  }
}

pub fn find_bar<K: Key + Copy + Owned>(groups: Groups<K>, degrees: [Int]) -> Bar? {
  candidates = groups.open_totals(List.filled(degrees.size, 1))
  for node, group in groups.of_node {
    asked = degrees[node]
    available = candidates[group] - Int(groups.partners[group].has(group))
    if asked > available {
      return :node_asks_too_much(Shortage { node, asked, available })
    }
  }

  // A kind that may be linked to itself counts on both sides, so it never asks for too much.
  own_totals = groups.totals(degrees)
  open_totals = groups.open_totals(degrees)
  for node, group in groups.of_node {
    (asked, available) = (own_totals[group], open_totals[group])
    if asked > available {
      return :kind_asks_too_much(Shortage { node, asked, available })
    }
  }

  none
}
