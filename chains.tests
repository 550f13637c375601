import random
import ./helpers { Role }
import ./pairing { Pairing }

// Node 0 is a page, nodes 1 and 2 are people, and the other six are bots.
fn with_links(links: [(Node, Node)]) -> Topology<Role> {
  var topology = Topology.new(Pairing<Role>.except([(:person, :bot)]))
  for kind in [Role.page, :person, :person] { _ = topology.add_node(kind) }
  for _ in 0..6 { _ = topology.add_node(:bot) }
  for (a, b) in links { topology.link(a, b) }
  topology
}

// How many of 32,000 chains that begin by moving the keeper's link to the page end at the goal.
fn arrivals(start: Topology<Role>, keeper: Node, goal: Topology<Role>) -> Int {
  ends = LinkEnds.new(start)
  var rng = random.new(1), count = 0
  for _ in 0..32_000 {
    to = ends.pick_open_to(keeper, edit rng) else panic("there are links")
    neighbor = start.random_neighbor(to, edit rng) else panic("each node has a link")
    if not start.can_link(keeper, to) { continue }

    var topology = copy start
    try_chain(edit topology, ends, Move { keeper, from: 0, to }, neighbor, edit rng)
    count += Int(topology.neighbors == goal.neighbors)
  }

  count
}

// A bot draws from twice as many ends as a person does. It has to draw 1 of its 8, and then the
// page 2 of its 10, which happens 800 times.
test "a chain is as likely as the one that undoes it, though one starts with more choice" {
  by_people = with_links([(0, 1), (0, 2), (3, 4), (5, 6), (7, 8)])
  by_bots = with_links([(1, 2), (0, 3), (0, 4), (5, 6), (7, 8)])
  expect 710 < arrivals(by_people, 1, by_bots) < 890
  expect 710 < arrivals(by_bots, 4, by_people) < 890
}
