// Keeps track of which nodes are present, and which have left.

import ./topology { Node }

pub type Roster {
  // For each node that has ever joined, whether it's still here.
  pub readonly presence: List<Bool> = [],
  pub readonly present_count: Size = 0,

  // The present nodes in order, among some that have left since those were last cleared out.
  listed: List<Node> = [],
}
  claim @present_count == @presence.count(is_present => is_present)
  claim every node in @listed { node < @presence.size }
  claim every node, is_present in @presence { not is_present or @listed.count_of(node) == 1 }

pub fn Roster.new() -> Roster { Roster {} }

pub fn Roster.is_present(self, node: Int) -> Bool { 0 <= node < @presence.size and @presence[node] }

pub fn Roster.present_nodes(self) -> List<Node> {
  claim every node: Node { result.count_of(node) == Int(@is_present(node)) }

  @listed.filter(node => @presence[node])
}

// Adds the node that has the next number.
pub fn Roster.add(edit self) {
  @listed.push(@presence.size)
  @presence.push(true)
  @present_count += 1
}

pub fn Roster.remove(edit self, node: Node) {
  proved require @is_present(node)

  @presence[node] = false
  @present_count -= 1

  // So the time that it takes to list the present nodes doesn't depend on how many have left.
  if @listed.size > 2 * @present_count { @listed = @present_nodes() }
}
