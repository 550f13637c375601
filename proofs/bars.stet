// Proves that no network which keeps the pairing rules has either kind of shortage.

part of bars

proof fn node_shortage_bars<K: Key + Copy + Owned>(
  topology: Topology<K>,
  groups: Groups<K>,
  degrees: [Int],
  ones: [Int],
  node: Node,
) {
  require groups.opens_allowed_pairs(topology),
    degrees.size == topology.node_count(),
    node < degrees.size
  require ones.size == degrees.size, every one in ones { one == 1 }

  spec candidates = groups.total_of(groups.open_to(node), ones)
  spec kind = topology.kinds[node]
  claim candidates >= 0
  claim if degrees[node] > candidates - Int(topology.pairing.allows(kind, kind)) {
    is_barred(topology.pairing, topology.kinds, degrees)
  }

  prove every table: Table {
    if is_solution(table, topology.pairing, topology.kinds, degrees) {
      degrees[node] + Int(topology.pairing.allows(kind, kind)) <= candidates
    }
  } by {
    nodes = range_list(0, degrees.size)
    own = Int(topology.pairing.allows(kind, kind))
    sum_le(
      nodes,
      b => if b == node { own } else { links_between(table, node, b) },
      b => if groups.is_among(b, groups.open_to(node)) { amount_of(ones, b) } else { 0 },
    )
  }
}

proof fn kind_shortage_bars<K: Key + Copy + Owned>(
  topology: Topology<K>,
  groups: Groups<K>,
  degrees: [Int],
  node: Node,
) {
  require groups.opens_allowed_pairs(topology),
    degrees.size == topology.node_count(),
    node < degrees.size

  spec own = [groups.of_node[node]]
  spec open = groups.open_to(node)
  claim if groups.total_of(own, degrees) > groups.total_of(open, degrees) {
    is_barred(topology.pairing, topology.kinds, degrees)
  }

  prove every table: Table {
    if is_solution(table, topology.pairing, topology.kinds, degrees) {
      groups.total_of(own, degrees) <= groups.total_of(open, degrees)
    }
  } by {
    partners_take_the_links(table, groups, degrees, own, open)
  }
}

// This counts the links of some groups twice: from their own side, and from their partners'.
proof fn partners_take_the_links<K: Key + Copy + Owned>(
  table: Table,
  groups: Groups<K>,
  degrees: [Int],
  own: [Group],
  open: [Group],
) {
  require has_degrees(table, degrees)
  require every a in 0..degrees.size, b in 0..degrees.size {
    if groups.is_among(a, own) and links_between(table, a, b) > 0 { groups.is_among(b, open) }
  }

  claim groups.total_of(own, degrees) <= groups.total_of(open, degrees)

  count = degrees.size
  nodes = range_list(0, count)
  sum_by_rows_or_columns(
    nodes,
    nodes,
    (a, b) => if groups.is_among(a, own) { links_between(table, a, b) } else { 0 },
    a => if groups.is_among(a, own) { amount_of(degrees, a) } else { 0 },
    b => links_from(table, groups, own, b, count),
  )

  // Only a partner has such links, and no more of them than it has in all.
  prove every b in 0..count {
    links_from(table, groups, own, b, count)
      <= if groups.is_among(b, open) { links_below(table, b, count) } else { 0 }
  }

  sum_le(
    nodes,
    b => links_from(table, groups, own, b, count),
    b => if groups.is_among(b, open) { amount_of(degrees, b) } else { 0 },
  )
}

// The number of links that node b has from the nodes in 0..end that are in these groups.
spec fn links_from<K: Key + Copy + Owned>(
  table: Table,
  groups: Groups<K>,
  among: [Group],
  b: Int,
  end: Int,
) -> Int {
  range_list(0, end)
    .sum(a => if groups.is_among(a, among) { links_between(table, a, b) } else { 0 })
}
