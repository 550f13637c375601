import random
import ./helpers { Role }
import ./pairing { Pairing }

// Node 0 is a page with `fans` people linked to it. Then come a page with one fan, and one with
// none.
fn three_pages(fans: Size) -> Topology<Role> {
  var topology = Topology.new(Pairing<Role>.only([(:person, :page)]))
  for _ in 0..3 { _ = topology.add_node(:page) }
  for _ in 0..fans { topology.link(topology.add_node(:person), 0) }
  topology.link(topology.add_node(:person), 1)
  topology
}

fn wins(topology: Topology<Role>, node: Node, rounds: Size) -> List<Int> {
  lottery = Lottery.new(topology)
  var rng = random.new(1), counts = List.filled(3, 0)
  for _ in 0..rounds {
    counts[lottery.popular_partner(topology, node, edit rng) else panic("a page is free")] += 1
  }

  counts
}

test "a node's chance is its number of links plus one" {
  var topology = three_pages(2)
  newcomer = topology.add_node(:person)
  counts = wins(topology, newcomer, 6000)
  for page, expected in [3000, 2000, 1000] { expect (counts[page] - expected).abs() < 150 }
}

test "the chances are the same when a hub that's already linked wins nearly every draw" {
  counts = wins(three_pages(2000), 3, 1500)
  expect counts[0] == 0 and (counts[1] - 1000).abs() < 75
}

test "there's no partner once every allowed node is linked" {
  var topology = three_pages(1), rng = random.new(1)
  topology.link(3, 1)
  topology.link(3, 2)
  bot = topology.add_node(:bot)
  lottery = Lottery.new(topology)
  expect lottery.popular_partner(topology, 3, edit rng) is none
  expect lottery.popular_partner(topology, bot, edit rng) is none
}

test "a ticket that's handed over counts for its new holder, even in another group" (seed: Int) {
  topology = three_pages(2)
  var lottery = Lottery.new(topology), rng = random.new(seed)
  var expected = List.filled_by(topology.node_count(), node => Int(topology.degree(node)))
  for to in [2, 4, 0] {
    ticket = try lottery.draw_link_ticket(edit rng)
    expected[ticket.holder] -= 1
    expected[to] += 1
    lottery.hand_over(ticket, to)
  }

  for node, count in expected {
    expect lottery.link_tickets[lottery.groups.of_node[node]].count(each => each == node) == count
  }
}

test "a partner for rewiring is chosen evenly" {
  var topology = three_pages(50), rng = random.new(1), counts = List.filled(3, 0)
  newcomer = topology.add_node(:person)
  lottery = Lottery.new(topology)
  for _ in 0..3000 {
    counts[try lottery.any_partner(topology, newcomer, edit rng)] += 1
  }

  expect counts.all(count => 900 < count < 1100)
}

test "a partner for rewiring is chosen evenly, however many nodes each kind has" {
  var topology = Topology.new(Pairing<Role>.unrestricted()), rng = random.new(1), counts = [0; 5]
  for kind in [Role.page, :person, :person, :person, :person] { _ = topology.add_node(kind) }
  newcomer = topology.add_node(:bot)
  lottery = Lottery.new(topology)
  for _ in 0..5000 {
    counts[try lottery.any_partner(topology, newcomer, edit rng)] += 1
  }

  expect counts.all(count => 900 < count < 1100)
}
