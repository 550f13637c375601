// Links the nodes of a network so that each has an exact degree.

import random { Rng }
import ./degree_lists { Obstacle, find_obstacle, is_impossible }
import ./groups { Group, Groups }
import ./repair { repair }
import ./topology { Node, Topology }

pub type BuildError =
  // No simple network has these degrees, whatever pairings are allowed.
  | impossible(Obstacle)

  // A simple network has them, but none was found that also keeps the pairing rules. One may exist.
  | not_found

BuildError is Shown {
  fn text(self) -> Text {
    match self {
      :impossible(obstacle) => "no network has these link counts: {obstacle}"
      :not_found => "found no network with these link counts that keeps the pairing rules"
    }
  }
}

// Gives each node its degree. The topology starts with no links.
pub fn build<K: Key + Copy + Owned>(
  edit topology: Topology<K>,
  degrees: [Int],
  patience: u32,
  edit rng: Rng,
) fails BuildError {
  require degrees.size == topology.node_count()
  claim topology.has_same_nodes(old topology)
  claim if succeeds {
    every node, degree in degrees { topology.degree(node) == degree }
  }

  claim if fails :impossible(_) { is_impossible(degrees) }
  claim if fails :not_found { not topology.pairing.is_unrestricted() }

  if find_obstacle(degrees) is some(obstacle) { fail :impossible(obstacle) }
  groups = Groups.new(topology)
  link_greedily(edit topology, groups, degrees)
  repair(edit topology, groups, degrees, patience, edit rng)
  for node, degree in degrees {
    if topology.degree(node) == degree { continue }
    if topology.pairing.is_unrestricted() { panic("Havel–Hakimi builds any list with no obstacle") }
    fail :not_found
  }
}

// A node, and how many more links it needs.
data Need { node: Node, links: Int }

fn is_needier(a: Need, b: Need) -> Bool { (a.links, b.node) > (b.links, a.node) }

// This is the Havel–Hakimi method: each node in turn takes all the links that it still needs, from
// the allowed nodes that need the most. It never gets stuck on a possible list if all pairs are
// allowed, or if the rules just split the nodes into two sides. Otherwise it may leave some short.
fn link_greedily<K: Key + Copy + Owned>(
  edit topology: Topology<K>,
  groups: Groups<K>,
  degrees: [Int],
) {
  claim topology.has_same_nodes(old topology)

  // A node leaves its queue for good when it takes its turn, so no two in the queues are linked.
  var queues = groups.members.map(members => {
    needs = members.map(node => Need { node, links: degrees[node] })
    Heap.of(needs.filter(need => need.links > 0), is_needier)
  })

  // The groups with the least choice go first, before others use up their partners.
  turns =
    groups.all.sorted_by(each => (groups.partners[each].size, groups.partners[each].has(each)))
  for group in turns {
    while queues[group].pop(is_needier) is some(need) {
      for partner in take_neediest(edit queues, groups.partners[group], need.links) {
        if not topology.can_link(need.node, partner.node) {
          panic("queued nodes aren't linked yet")
        }

        topology.link(need.node, partner.node)
        rest = Need { ..partner, links: partner.links - 1 }
        if rest.links > 0 { queues[groups.of_node[rest.node]].push(rest, is_needier) }
      }
    }
  }
}

// Removes the `count` neediest nodes from these groups' queues, or all of them if there are fewer.
fn take_neediest(edit queues: List<Heap<Need>>, among: [Group], count: Int) -> List<Need> {
  var taken = List<Need>()
  while taken.size < count {
    group = among.max_by(each => queues[each].peek()?.links else 0) else break
    taken.push(queues[group].pop(is_needier) else break)
  }

  taken
}
