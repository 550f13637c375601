// The nodes that are waiting for links, with each group's neediest first.

import ./groups { Group }
import ./topology { Node }

// A node, and how many more links it needs.
pub data Need { node: Node, links: Int }

fn is_needier(a: Need, b: Need) -> Bool { (a.links, b.node) > (b.links, a.node) }

pub type Queues {
  heaps: List<Heap<Need>>,
  pub readonly group_of: List<Group>,

  // What each node is waiting for, which is 0 if it's in no queue.
  pub readonly needs: ProofOnly<List<Int>>,
}
  claim @needs.size == @group_of.size and every links in @needs { links >= 0 }
  claim every group in @group_of { group < @heaps.size }
  claim every heap in @heaps { is_heap(heap.items(), is_needier) }
  claim every group, heap in @heaps {
    every need: Need {
      heap.items().count_of(need) == Int(
        need.node < @needs.size
          and @group_of[need.node] == group
          and need.links == @needs[need.node]
          and need.links > 0
      )
    }
  }

// Returns empty queues for nodes that are in these groups.
pub fn Queues.new(group_count: Size, take group_of: List<Group>) -> Queues {
  proved require every group in group_of { group < group_count }
  claim result.group_count() == group_count and result.group_of == old group_of
  claim every links in result.needs { links == 0 }

  spec needs = group_of.map(_ => 0)
  Queues { heaps: List.filled(group_count, Heap()), group_of, needs: proof_only(needs) }
}

pub spec fn Queues.group_count(self) -> Int { @heaps.size }

pub spec fn Queues.has_same_groups(self, other: Queues) -> Bool {
  @group_of == other.group_of and @group_count() == other.group_count()
}

// A node that needs nothing stays out of its queue.
pub fn Queues.push(edit self, need: Need) {
  proved require need.node < @needs.size and @needs[need.node] == 0 and need.links >= 0
  claim @has_same_groups(old self) and @needs == (old @needs).with_item_at(need.node, need.links)

  if need.links == 0 { return }
  @heaps[@group_of[need.node]].push(need, is_needier)
  @needs = proof_only(@needs.with_item_at(need.node, need.links))
}

// The most links that any node of this group is waiting for.
fn Queues.greatest_need(self, group: Group) -> Int {
  proved require group < @group_count()
  claim every node, links in @needs {
    if @group_of[node] == group { links <= result }
  }

  claim result >= 0

  prove every node, links in @needs {
    if @group_of[node] == group and links > 0 {
      @heaps[group].items().count_of(Need { node, links }) == 1
    }
  }

  @heaps[group].peek()?.links else 0
}

// Returns the group whose greatest need is the largest, or the first of them in a tie. This doesn't
// call `max_by`, since its claim would then be proved here, but not in a caller's release.
fn Queues.neediest_group(self, among: [Group]) -> Group? {
  proved require every group in among { group < @group_count() }
  claim if result is some(group) {
    among.has(group) and every other in among { @greatest_need(other) <= @greatest_need(group) }
  } else {
    among.is_empty()
  }

  var neediest = try among.first()
  for at, group in among {
    // No group so far is needier.
    invariant among.has(neediest)
      and every other in among[..at] { @greatest_need(other) <= @greatest_need(neediest) }

    if @greatest_need(group) > @greatest_need(neediest) { neediest = group }
  }

  neediest
}

// Removes the neediest node of a group.
pub fn Queues.pop(edit self, group: Group) -> Need? {
  proved require group < @group_count()
  claim @has_same_groups(old self)
  claim if result is some(need) {
    need.node < @needs.size
      and @group_of[need.node] == group
      and need.links == (old @needs)[need.node]
      and need.links > 0
      and need.links == (old self).greatest_need(group)
      and @needs == (old @needs).with_item_at(need.node, 0)
  } else {
    @needs == old @needs and (old self).greatest_need(group) == 0 and every node, links in @needs {
      if @group_of[node] == group { links == 0 }
    }
  }

  spec items = @heaps[group].items()
  prove every node, links in @needs {
    if @group_of[node] == group and links > 0 { items.count_of(Need { node, links }) == 1 }
  }

  need = try @heaps[group].pop(is_needier)
  @needs = proof_only(@needs.with_item_at(need.node, 0))
  need
}

// Removes the `count` neediest nodes from these groups' queues, or all of them if there are fewer.
pub fn Queues.take_neediest(edit self, among: [Group], count: Int) -> List<Need> {
  proved require count >= 0 and every group in among { group < @group_count() }
  claim @has_same_groups(old self) and @gave_neediest(result, old self, among)
  claim result.size <= count
  claim result.size == count or every node, links in @needs {
    if among.has(@group_of[node]) { links == 0 }
  }

  var taken = List<Need>()
  while taken.size < count {
    // Each node that's been taken needs at least as much as any that's left.
    invariant taken.size <= count
      and @has_same_groups(old self)
      and @gave_neediest(taken, old self, among)

    group = @neediest_group(among) else break
    taken.push(@pop(group) else break)
  }

  taken
}

// Whether these queues are the earlier ones without the taken nodes, which were the neediest in
// these groups.
pub spec fn Queues.gave_neediest(self, taken: [Need], earlier: Queues, among: [Group]) -> Bool {
  @needs.size == earlier.needs.size
    and @needs.sum() == earlier.needs.sum() - taken.sum(need => need.links)
    and @needs.count(links => links > 0) == earlier.needs.count(links => links > 0) - taken.size
    and every node, links in @needs {
      links == if taken.any(need => need.node == node) { 0 } else { earlier.needs[node] }
    }
    and every at, need in taken {
      need.node < @needs.size
        and need.links == earlier.needs[need.node]
        and need.links > 0
        and among.has(@group_of[need.node])
        and every before in 0..at { taken[before].node != need.node }
        and every node, links in @needs {
          if among.has(@group_of[node]) { links <= need.links }
        }
    }
}
