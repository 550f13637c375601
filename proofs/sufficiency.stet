// Proves the other half of the Erdős–Gallai theorem, in the form that the builder needs: a list
// with no obstacle is balanced, and it stays balanced as each node takes its links.

part of degree_lists

// Circles

spec fn Circle.with_member(self, node: Int, is_member: Bool) -> Circle {
  if 0 <= node < @members.size {
    Circle { members: @members.with_item_at(node, is_member) }
  } else {
    self
  }
}

// How many of the members in 0..end need at least `size` links.
spec fn needy_below(needs: [Int], circle: Circle, size: Int, end: Int) -> Int {
  range_list(0, end).count(node => circle.has(node) and need_of(needs, node) >= size)
}

proof fn one_member_changes(
  needs: [Int],
  circle: Circle,
  node: Int,
  is_member: Bool,
  size: Int,
  end: Int,
) {
  require 0 <= node < circle.members.size, 0 <= end

  spec changed = circle.with_member(node, is_member)
  spec change = shortfall_of(need_of(needs, node), is_member, size)
    - shortfall_of(need_of(needs, node), circle.has(node), size)
  claim shortfall_below(needs, changed, size, end)
    == shortfall_below(needs, circle, size, end) + if node < end { change } else { 0 }
  claim changed.size_below(end)
    == circle.size_below(end) + if node < end { Int(is_member) - Int(circle.has(node)) } else { 0 }

  if end > 0 {
    one_member_changes(needs, circle, node, is_member, size, end - 1)
  }
}

// With room for one more, each member that was short is short of one link fewer.
proof fn more_room(needs: [Int], circle: Circle, size: Int, end: Int) {
  require 0 <= end
  claim shortfall_below(needs, circle, size + 1, end)
    == shortfall_below(needs, circle, size, end) - needy_below(needs, circle, size, end)
  claim 0 <= needy_below(needs, circle, size, end) <= circle.size_below(end)

  if end > 0 { more_room(needs, circle, size, end - 1) }
}

proof fn node_joins(needs: [Int], circle: Circle, node: Int) {
  require circle.members.size == needs.size, 0 <= node < needs.size, not circle.has(node)

  spec size = circle.size_below(needs.size)
  spec needy = needy_below(needs, circle, size, needs.size)
  claim 0 <= needy <= size
  claim circle.with_member(node, true).size_below(needs.size) == size + 1
  claim shortfall(needs, circle.with_member(node, true))
    == shortfall_below(needs, circle, size + 1, needs.size)
      + needs[node]
      + max(needs[node] - size, 0)
  claim shortfall_below(needs, circle, size + 1, needs.size) == shortfall(needs, circle) - needy

  one_member_changes(needs, circle, node, true, size + 1, needs.size)
  more_room(needs, circle, size, needs.size)
}

// A list with no obstacle is balanced

proof fn no_obstacle_is_balanced(degrees: [Int]) {
  require every degree in degrees {
    0 <= degree < degrees.size and not is_crowded(degrees, degree)
  }

  require degrees.sum() % 2 == 0
  claim is_balanced(degrees)

  prove every circle: Circle {
    if circle.members.size == degrees.size { shortfall(degrees, circle) <= 0 }
  } by {
    circle_is_served(degrees, circle)
  }
}

// Taking in an outsider that needs as many links as the circle has members makes it no better off.
// Once there's none, the circle holds all the hubs for that threshold.
proof fn circle_is_served(degrees: [Int], circle: Circle) {
  require every degree in degrees {
    0 <= degree < degrees.size and not is_crowded(degrees, degree)
  }

  require circle.members.size == degrees.size
  decreases degrees.size - circle.size_below(degrees.size)
  claim shortfall(degrees, circle) <= 0

  size = circle.size_below(degrees.size)
  if range_list(0, degrees.size)
        .first_where(node => not circle.has(node) and need_of(degrees, node) >= size)
      is some(outsider) {
    node_joins(degrees, circle, outsider)
    circle_is_served(degrees, circle.with_member(outsider, true))
  } else {
    hubs = degrees.count(degree => degree >= size)
    no_threshold_is_crowded(degrees, size)
    hubs_bound_the_circle(degrees, circle, size, hubs, degrees.size)
  }
}

// A threshold that no node has picks the same hubs as the next one up.
proof fn no_threshold_is_crowded(degrees: [Int], threshold: Int) {
  require every degree in degrees {
    0 <= degree < degrees.size and not is_crowded(degrees, degree)
  }

  decreases max(degrees.size - threshold, 0)
  claim not is_crowded(degrees, threshold)

  if threshold < degrees.size and not degrees.has(threshold) {
    no_threshold_is_crowded(degrees, threshold + 1)
  }
}

proof fn hubs_bound_the_circle(degrees: [Int], circle: Circle, size: Int, hubs: Int, end: Int) {
  require 0 <= end <= degrees.size
  require every node in 0..degrees.size { circle.has(node) or degrees[node] < size }
  claim shortfall_below(degrees, circle, size, end)
      + degrees[..end].count(degree => degree >= size) * size
      - circle.size_below(end) * hubs
    <= needed_by_hubs(degrees[..end], size) - offered_to_hubs(degrees[..end], size, hubs)

  if end > 0 { hubs_bound_the_circle(degrees, circle, size, hubs, end - 1) }
}
