// Proves that a simple network's degrees have none of the three obstacles.

part of degree_lists

proof fn total_is_even(table: Table, degrees: [Int]) {
  claim if has_degrees(table, degrees) { degrees.sum() % 2 == 0 }

  if has_degrees(table, degrees) { ends_are_even(table, degrees, degrees.size) }
}

// The number of links from the first `rows` nodes to the first `columns`.
spec fn ends_among(table: Table, rows: Int, columns: Int) -> Int {
  range_list(0, rows).sum(a => links_below(table, a, columns))
}

// Each node in turn adds two ends for each of its links to the nodes before it.
proof fn ends_are_even(table: Table, degrees: [Int], end: Int) {
  require has_degrees(table, degrees), 0 <= end <= degrees.size
  claim ends_among(table, end, end) % 2 == 0

  if end > 0 {
    last = end - 1
    ends_are_even(table, degrees, last)
    column_mirrors_row(table, degrees, last, last)
    prove links_below(table, last, end) == links_below(table, last, last)
  }
}

proof fn column_mirrors_row(table: Table, degrees: [Int], rows: Int, column: Int) {
  require has_degrees(table, degrees), 0 <= rows <= column < degrees.size
  claim ends_among(table, rows, column + 1)
    == ends_among(table, rows, column) + links_below(table, column, rows)

  if rows > 0 { column_mirrors_row(table, degrees, rows - 1, column) }
}

// This counts the hubs' links twice: from the hubs' side, and from their partners'.
proof fn hubs_have_partners(table: Table, degrees: [Int], threshold: Int, hubs: Int) {
  require has_degrees(table, degrees), hubs == degrees.count(degree => degree >= threshold)
  claim degrees.sum(degree => if degree >= threshold { degree } else { 0 })
    <= degrees.sum(degree => if degree >= threshold { hubs - 1 } else { min(degree, hubs) })

  count = degrees.size
  nodes = range_list(0, count)
  sum_by_rows_or_columns(
    nodes,
    nodes,
    (a, b) => if is_hub(degrees, threshold, a) { links_between(table, a, b) } else { 0 },
    a => if is_hub(degrees, threshold, a) { links_below(table, a, count) } else { 0 },
    b => links_from_hubs(table, degrees, threshold, b, count),
  )

  prove every b in 0..count {
    links_from_hubs(table, degrees, threshold, b, count)
      <= if degrees[b] >= threshold { hubs - 1 } else { min(degrees[b], hubs) }
  } by {
    links_from_hubs_bound(table, degrees, threshold, b, count)
  }

  prove degrees.sum(degree => if degree >= threshold { degree } else { 0 })
    == nodes.sum(a => if is_hub(degrees, threshold, a) { links_below(table, a, count) } else { 0 })
}

spec fn is_hub(degrees: [Int], threshold: Int, node: Int) -> Bool {
  0 <= node < degrees.size and degrees[node] >= threshold
}

// The number of links that node b has from the hubs in 0..end.
spec fn links_from_hubs(table: Table, degrees: [Int], threshold: Int, b: Int, end: Int) -> Int {
  range_list(0, end)
    .sum(a => if is_hub(degrees, threshold, a) { links_between(table, a, b) } else { 0 })
}

proof fn links_from_hubs_bound(table: Table, degrees: [Int], threshold: Int, b: Int, end: Int) {
  require has_degrees(table, degrees), 0 <= b < degrees.size, 0 <= end <= degrees.size
  claim links_from_hubs(table, degrees, threshold, b, end) <= links_below(table, b, end)
  claim links_from_hubs(table, degrees, threshold, b, end)
    <= degrees[..end].count(degree => degree >= threshold)
      - Int(b < end and degrees[b] >= threshold)

  if end > 0 { links_from_hubs_bound(table, degrees, threshold, b, end - 1) }
}
