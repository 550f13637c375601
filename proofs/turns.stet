// Proves that the Havel–Hakimi method never gets stuck on a balanced list: a node always has enough
// partners for its turn, and the needs that are left are balanced again.

part of degree_lists

// The circle of all the nodes that need a link gets nothing from outside.
pub proof fn has_enough_partners(needs: [Int], taker: Int) {
  require is_balanced(needs), 0 <= taker < needs.size, needs[taker] > 0
  claim needs[taker] < needs.count(need => need > 0)

  circle = Circle { members: needs.map(need => need > 0) }

  // So no member, such as the taker, needs more links than there are other members.
  balance_holds_for(needs, circle)
  nothing_comes_from_outside(needs, circle, taker, circle.size_below(needs.size), needs.size)
}

pub proof fn balanced_needs_are_not_negative(needs: [Int]) {
  require is_balanced(needs)
  claim every need in needs { need >= 0 }
}

proof fn balance_holds_for(needs: [Int], circle: Circle) {
  require is_balanced(needs), circle.members.size == needs.size
  claim shortfall(needs, circle) <= 0 and needs.sum() % 2 == 0
  claim every need in needs { need >= 0 }
}

proof fn nothing_comes_from_outside(needs: [Int], circle: Circle, taker: Int, size: Int, end: Int) {
  require 0 <= taker < needs.size, 0 <= end <= needs.size, needs[taker] > 0
  require every node in 0..needs.size { needs[node] >= 0 and circle.has(node) == (needs[node] > 0) }
  claim circle.size_below(end) == needs[..end].count(need => need > 0)
  claim shortfall_below(needs, circle, size, end)
    >= if taker < end { max(needs[taker] - (size - 1), 0) } else { 0 }

  if end > 0 {
    nothing_comes_from_outside(needs, circle, taker, size, end - 1)
  }
}

pub proof fn a_turn_keeps_the_balance(before: [Int], after: [Int], taker: Int) {
  require is_balanced(before), is_turn(before, after, taker)
  claim is_balanced(after)

  prove every circle: Circle {
    if circle.members.size == after.size { shortfall(after, circle) <= 0 }
  } by {
    circle_is_still_served(before, after, taker, circle)
  }
}

// The number of nodes in 0..end that are members or were chosen, but not both.
spec fn mismatches(before: [Int], after: [Int], taker: Int, circle: Circle, end: Int) -> Int {
  range_list(0, end).count(node => circle.has(node) != is_chosen(before, after, taker, node))
}

proof fn one_mismatch_fewer(
  before: [Int],
  after: [Int],
  taker: Int,
  circle: Circle,
  node: Int,
  end: Int,
) {
  require 0 <= node < circle.members.size, 0 <= end
  require circle.has(node) != is_chosen(before, after, taker, node)

  spec changed = circle.with_member(node, not circle.has(node))
  claim mismatches(before, after, taker, changed, end)
    == mismatches(before, after, taker, circle, end) - Int(node < end)

  if end > 0 {
    one_mismatch_fewer(before, after, taker, circle, node, end - 1)
  }
}

// If a circle were short, so would be one that's more like the set of chosen nodes. In the end one
// of the two holds the other, and then the circle was short before the turn.
proof fn circle_is_still_served(before: [Int], after: [Int], taker: Int, circle: Circle) {
  require is_balanced(before), is_turn(before, after, taker), circle.members.size == before.size
  decreases mismatches(before, after, taker, circle, before.size)
  claim shortfall(after, circle) <= 0

  nodes = range_list(0, before.size)
  left_out =
    nodes.first_where(node => is_chosen(before, after, taker, node) and not circle.has(node))
  passed_over =
    nodes.first_where(node => circle.has(node) and not is_chosen(before, after, taker, node))
  if circle.has(taker) {
    one_mismatch_fewer(before, after, taker, circle, taker, before.size)
    circle_is_still_served(before, after, taker, circle.with_member(taker, false))
    node_leaves(after, circle, taker)
  } else if left_out is some(outsider) and passed_over is some(member) {
    // Either move leaves one mismatch fewer, so the induction covers both.
    one_mismatch_fewer(before, after, taker, circle, outsider, before.size)
    circle_is_still_served(before, after, taker, circle.with_member(outsider, true))
    one_mismatch_fewer(before, after, taker, circle, member, before.size)
    circle_is_still_served(before, after, taker, circle.with_member(member, false))
    one_move_keeps_it_short(after, circle, member, outsider)
  } else {
    nested_circle_is_served(before, after, taker, circle)
  }
}

proof fn node_leaves(needs: [Int], circle: Circle, node: Int) {
  require circle.members.size == needs.size, 0 <= node < needs.size, circle.has(node)

  spec size = circle.size_below(needs.size)
  claim size > 0
  claim if needs[node] < size {
    shortfall(needs, circle.with_member(node, false))
      >= shortfall(needs, circle) + needy_below(needs, circle, size, needs.size) - needs[node]
  }

  one_member_changes(needs, circle, node, false, size - 1, needs.size)
  more_room(needs, circle, size - 1, needs.size)
  one_more_is_needy(needs, circle, node, size, needs.size)
}

proof fn one_more_is_needy(needs: [Int], circle: Circle, node: Int, size: Int, end: Int) {
  require 0 <= node < needs.size, circle.has(node), 0 <= end
  claim needy_below(needs, circle, size - 1, end)
    >= needy_below(needs, circle, size, end) + Int(node < end and needs[node] == size - 1)

  if end > 0 { one_more_is_needy(needs, circle, node, size, end - 1) }
}

// A circle that's short stays so if the member leaves, or else if the outsider joins. In one case
// joining lowers the shortfall by 1, but there it's even, and so at least 2.
proof fn one_move_keeps_it_short(needs: [Int], circle: Circle, member: Int, outsider: Int) {
  require circle.members.size == needs.size, needs.sum() % 2 == 0
  require 0 <= member < needs.size, 0 <= outsider < needs.size
  require circle.has(member), not circle.has(outsider), needs[outsider] >= needs[member] - 1
  claim if shortfall(needs, circle) > 0 {
    shortfall(needs, circle.with_member(member, false)) > 0
      or shortfall(needs, circle.with_member(outsider, true)) > 0
  }

  size = circle.size_below(needs.size)
  node_joins(needs, circle, outsider)
  node_leaves(needs, circle, member)
  if needy_below(needs, circle, size, needs.size) == size {
    every_member_is_needy(needs, circle, size, needs.size)
    pairs_are_even(size)
    prove shortfall(needs, circle) % 2 == 0
  }
}

spec fn need_outside(needs: [Int], circle: Circle, end: Int) -> Int {
  range_list(0, end).sum(node => if circle.has(node) { 0 } else { need_of(needs, node) })
}

proof fn every_member_is_needy(needs: [Int], circle: Circle, size: Int, end: Int) {
  require 0 <= end <= needs.size, needy_below(needs, circle, size, end) == circle.size_below(end)
  claim shortfall_below(needs, circle, size, end)
    == needs[..end].sum()
      - circle.size_below(end) * (size - 1)
      - 2 * need_outside(needs, circle, end)

  if end > 0 {
    more_room(needs, circle, size, end - 1)
    every_member_is_needy(needs, circle, size, end - 1)
  }
}

proof fn pairs_are_even(size: Int) {
  require size >= 0
  claim size * (size - 1) % 2 == 0

  if size > 0 { pairs_are_even(size - 1) }
}

// Compares the circle after the turn with the same one before it, with or without the taker.
proof fn nested_circle_is_served(before: [Int], after: [Int], taker: Int, circle: Circle) {
  require is_balanced(before), is_turn(before, after, taker), circle.members.size == before.size
  require not circle.has(taker)
  require holds_only_chosen(before, after, taker, circle)
    or holds_all_chosen(before, after, taker, circle)
  claim shortfall(after, circle) <= 0

  size = circle.size_below(before.size)
  balance_holds_for(before, circle)
  balance_holds_for(before, circle.with_member(taker, true))
  node_joins(before, circle, taker)
  compare_shortfalls(before, after, taker, circle, size, before.size)
}

spec fn holds_only_chosen(before: [Int], after: [Int], taker: Int, circle: Circle) -> Bool {
  every node in 0..before.size {
    if circle.has(node) { is_chosen(before, after, taker, node) }
  }
}

spec fn holds_all_chosen(before: [Int], after: [Int], taker: Int, circle: Circle) -> Bool {
  every node in 0..before.size {
    if is_chosen(before, after, taker, node) { circle.has(node) }
  }
}

proof fn compare_shortfalls(
  before: [Int],
  after: [Int],
  taker: Int,
  circle: Circle,
  size: Int,
  end: Int,
) {
  require is_turn(before, after, taker), not circle.has(taker), 0 <= end <= before.size
  require every need in before { need >= 0 }

  spec now = shortfall_below(after, circle, size, end)
  spec without_taker = shortfall_below(before, circle, size, end)
  spec with_taker = shortfall_below(before, circle, size + 1, end)
  spec taken = if taker < end { before[taker] } else { 0 }
  spec given = before[..end].sum() - after[..end].sum() - taken
  spec has_small_choice = any node in 0..before.size {
    is_chosen(before, after, taker, node) and before[node] < size
  }

  claim if holds_only_chosen(before, after, taker, circle) {
    now == with_taker + taken + given - circle.size_below(end)
  }

  claim if holds_all_chosen(before, after, taker, circle) {
    if has_small_choice { now <= with_taker + taken } else { now == without_taker + taken - given }
  }

  if end > 0 {
    compare_shortfalls(before, after, taker, circle, size, end - 1)
  }
}
