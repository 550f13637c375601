// Proves that adding up group by group counts each node once.

part of groups

proof fn sum_by_node(nodes: [Node], amounts: [Int]) {
  require every node: Node { nodes.count_of(node) <= 1 }
  claim nodes.sum(node => amount_of(amounts, node))
    == range_list(0, amounts.size).sum(node => amount_if_listed(nodes, amounts, node))

  if nodes.last() is some(last) {
    rest = nodes[..nodes.size - 1]
    sum_by_node(rest, amounts)
    if last < amounts.size {
      sum_differs_at(
        range_list(0, amounts.size),
        last,
        node => amount_if_listed(rest, amounts, node),
        node => amount_if_listed(nodes, amounts, node),
      )
    }
  }
}

spec fn amount_if_listed(nodes: [Node], amounts: [Int], node: Int) -> Int {
  if nodes.any(each => each == node) { amount_of(amounts, node) } else { 0 }
}

proof fn sum_by_group<K: Key + Copy + Owned>(
  groups: Groups<K>,
  among: [Group],
  amounts: [Int],
  totals: [Int],
) {
  require every group: Group { among.count_of(group) <= 1 }
  require every group in among {
    amount_of(totals, group) == groups.total_of([group], amounts)
  }

  claim among.sum(group => amount_of(totals, group)) == groups.total_of(among, amounts)

  if among.last() is some(last) {
    rest = among[..among.size - 1]
    sum_by_group(groups, rest, amounts, totals)
    prove not rest.has(last)
    prove groups.total_of(among, amounts)
      == groups.total_of(rest, amounts) + groups.total_of([last], amounts)
  }
}
