// Decides whether any simple network has a given list of degrees, by the Erdős–Gallai theorem.

part proofs/degree_lists, proofs/sufficiency, proofs/turns

import ./topology { Node }

// Why no simple network has some list of degrees.
pub type Obstacle =
  // This node's degree is negative, or more than the number of other nodes.
  | out_of_range(Node)

  // Each link has two ends, so the degrees have to add up to an even number.
  | odd_total

  // The nodes with at least this degree need more links than each other and the rest can give.
  | too_few_partners(Int)

Obstacle is Shown {
  fn text(self) -> Text {
    match self {
      :out_of_range(node) => "node {node}'s count is negative, or more than there are other nodes"
      :odd_total => "the counts add up to an odd number"
      :too_few_partners(degree) => "the nodes with {degree} or more links have too few partners"
    }
  }
}

pub fn find_obstacle(degrees: [Int]) -> Obstacle? {
  claim if result is not none { is_impossible(degrees) } else { is_balanced(degrees) }

  if degrees.find_where(degree => not (0 <= degree < degrees.size)) is some(node) {
    return :out_of_range(node)
  }

  if degrees.sum() % 2 != 0 {
    prove every table: Table { not has_degrees(table, degrees) } by {
      total_is_even(table, degrees)
    }

    return :odd_total
  }

  // It's enough to split the nodes between two different degrees (Tripathi and Vijay, 2003).
  var thresholds = degrees.sorted()
  thresholds.dedup()
  for at, threshold in reverse thresholds {
    invariant every done in at..thresholds.size { not is_crowded(degrees, thresholds[done]) }

    if has_too_few_partners(degrees, threshold) { return :too_few_partners(threshold) }
  }

  proof no_obstacle_is_balanced(degrees)
  none
}

// Call the nodes with at least this degree the hubs. A hub can take a link from each other hub, and
// any other node can take one from each hub, up to its own degree.
fn has_too_few_partners(degrees: [Int], threshold: Int) -> Bool {
  claim result == is_crowded(degrees, threshold)
  claim if result { is_impossible(degrees) }

  hubs = degrees.count(degree => degree >= threshold)
  needed = degrees.sum(degree => if degree >= threshold { degree } else { 0 })
  offered = degrees.sum(degree => if degree >= threshold { hubs - 1 } else { min(degree, hubs) })
  prove every table: Table {
    if has_degrees(table, degrees) { needed <= offered }
  } by {
    hubs_have_partners(table, degrees, threshold, hubs)
  }

  needed > offered
}

spec fn is_crowded(degrees: [Int], threshold: Int) -> Bool {
  hubs = degrees.count(degree => degree >= threshold)
  needed_by_hubs(degrees, threshold) > offered_to_hubs(degrees, threshold, hubs)
}

spec fn needed_by_hubs(degrees: [Int], threshold: Int) -> Int {
  degrees.sum(degree => if degree >= threshold { degree } else { 0 })
}

spec fn offered_to_hubs(degrees: [Int], threshold: Int, hubs: Int) -> Int {
  degrees.sum(degree => if degree >= threshold { hubs - 1 } else { min(degree, hubs) })
}

// Whether nodes that need these numbers of links can get them all from each other. Whatever links a
// circle's members can't get inside it, the nodes outside have to supply.
pub spec fn is_balanced(needs: [Int]) -> Bool {
  opaque
  needs.sum() % 2 == 0 and every need in needs { need >= 0 } and every circle: Circle {
    if circle.members.size == needs.size { shortfall(needs, circle) <= 0 }
  }
}

// Whether one node has taken all the links that it needed, each from a different node, and passed
// over none that needed more than one that it chose.
pub spec fn is_turn(before: [Int], after: [Int], taker: Int) -> Bool {
  0 <= taker < before.size
    and after.size == before.size
    and after[taker] == 0
    and after.sum() == before.sum() - 2 * before[taker]
    and every node in 0..before.size {
      node == taker or max(before[node] - 1, 0) <= after[node] <= before[node]
    }
    and every chosen in 0..before.size, other in 0..before.size {
      if is_chosen(before, after, taker, chosen)
          and other != taker
          and after[other] == before[other] {
        before[chosen] >= before[other]
      }
    }
}

spec fn is_chosen(before: [Int], after: [Int], taker: Int, node: Int) -> Bool {
  node != taker and need_of(after, node) < need_of(before, node)
}

// Any set of nodes.
spec data Circle { members: List<Bool> }

spec fn Circle.has(self, node: Int) -> Bool { 0 <= node < @members.size and @members[node] }

// The number of members in 0..end.
spec fn Circle.size_below(self, end: Int) -> Int { range_list(0, end).count(node => @has(node)) }

// The links that a circle needs from outside, less those that the nodes outside can supply.
spec fn shortfall(needs: [Int], circle: Circle) -> Int {
  shortfall_below(needs, circle, circle.size_below(needs.size), needs.size)
}

// The part of that which comes from the nodes in 0..end, if the circle has `size` members.
spec fn shortfall_below(needs: [Int], circle: Circle, size: Int, end: Int) -> Int {
  range_list(0, end).sum(node => shortfall_of(need_of(needs, node), circle.has(node), size))
}

spec fn shortfall_of(need: Int, is_member: Bool, size: Int) -> Int {
  if is_member { max(need - (size - 1), 0) } else { -need }
}

spec fn need_of(needs: [Int], node: Int) -> Int {
  if 0 <= node < needs.size { needs[node] } else { 0 }
}

// The definitions below say what a simple network is without using any of the package's code.

// Row a and column b say whether nodes a and b are linked, so there's no way to link them twice.
pub type Table = List<List<Bool>>

pub spec fn is_impossible(degrees: [Int]) -> Bool {
  every table: Table { not has_degrees(table, degrees) }
}

// Whether the table has no self-link, is symmetric, and gives each node its degree.
pub spec fn has_degrees(table: Table, degrees: [Int]) -> Bool {
  every a in 0..degrees.size {
    links_between(table, a, a) == 0
      and links_below(table, a, degrees.size) == degrees[a]
      and every b in 0..degrees.size { links_between(table, a, b) == links_between(table, b, a) }
  }
}

// The number of links that node a has to the nodes in 0..end.
pub spec fn links_below(table: Table, a: Int, end: Int) -> Int {
  range_list(0, end).sum(b => links_between(table, a, b))
}

pub spec fn links_between(table: Table, a: Int, b: Int) -> Int {
  claim 0 <= result <= 1

  Int(0 <= a < table.size and 0 <= b < table[a].size and table[a][b])
}
