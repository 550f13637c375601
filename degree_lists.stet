// Decides whether any simple network has a given list of degrees, by the Erdős–Gallai theorem.

part proofs/degree_lists

import ./topology { Node }

// Why no simple network has some list of degrees.
pub type Obstacle =
  // This node's degree is negative, or more than the number of other nodes.
  | out_of_range(Node)

  // Each link has two ends, so the degrees have to add up to an even number.
  | odd_total

  // The nodes with at least this degree need more links than each other and the rest can give.
  | too_few_partners(Int)

Obstacle is Shown {
  fn text(self) -> Text {
    match self {
      :out_of_range(node) => "node {node}'s count is negative, or more than there are other nodes"
      :odd_total => "the counts add up to an odd number"
      :too_few_partners(degree) => "the nodes with {degree} or more links have too few partners"
    }
  }
}

// That an obstacle rules out every network is proved. That a list without one has a network is the
// other half of the theorem, which is only tested.
pub fn find_obstacle(degrees: [Int]) -> Obstacle? {
  claim if result is not none { is_impossible(degrees) }

  if degrees.find_where(degree => not (0 <= degree < degrees.size)) is some(node) {
    return :out_of_range(node)
  }

  if degrees.sum() % 2 != 0 {
    prove every table: Table { not has_degrees(table, degrees) } by {
      total_is_even(table, degrees)
    }

    return :odd_total
  }

  // It's enough to split the nodes between two different degrees (Tripathi and Vijay, 2003).
  var thresholds = degrees.sorted()
  thresholds.dedup()
  for threshold in reverse thresholds {
    if has_too_few_partners(degrees, threshold) { return :too_few_partners(threshold) }
  }

  none
}

// Call the nodes with at least this degree the hubs. A hub can take a link from each other hub, and
// any other node can take one from each hub, up to its own degree.
fn has_too_few_partners(degrees: [Int], threshold: Int) -> Bool {
  claim if result { is_impossible(degrees) }

  hubs = degrees.count(degree => degree >= threshold)
  needed = degrees.sum(degree => if degree >= threshold { degree } else { 0 })
  offered = degrees.sum(degree => if degree >= threshold { hubs - 1 } else { min(degree, hubs) })
  prove every table: Table {
    if has_degrees(table, degrees) { needed <= offered }
  } by {
    hubs_have_partners(table, degrees, threshold, hubs)
  }

  needed > offered
}

// The definitions below say what a simple network is without using any of the package's code.

// Row a and column b say whether nodes a and b are linked, so there's no way to link them twice.
pub type Table = List<List<Bool>>

pub spec fn is_impossible(degrees: [Int]) -> Bool {
  every table: Table { not has_degrees(table, degrees) }
}

// Whether the table has no self-link, is symmetric, and gives each node its degree.
pub spec fn has_degrees(table: Table, degrees: [Int]) -> Bool {
  every a in 0..degrees.size {
    links_between(table, a, a) == 0
      and links_below(table, a, degrees.size) == degrees[a]
      and every b in 0..degrees.size { links_between(table, a, b) == links_between(table, b, a) }
  }
}

// The number of links that node a has to the nodes in 0..end.
spec fn links_below(table: Table, a: Int, end: Int) -> Int {
  range_list(0, end).sum(b => links_between(table, a, b))
}

spec fn links_between(table: Table, a: Int, b: Int) -> Int {
  claim 0 <= result <= 1

  Int(0 <= a < table.size and 0 <= b < table[a].size and table[a][b])
}
