import random
import ./helpers { Few, Role, expect_counts, tally, three_pages }

fn lottery_of(topology: Topology<Role>) -> Lottery<Role> {
  var lottery = Lottery<Role>.empty()
  lottery.add_new_nodes(topology)
  lottery
}

fn wins(topology: Topology<Role>, node: Node, rounds: Size) -> List<Int> {
  lottery = lottery_of(topology)
  var rng = random.new(1)
  tally(
    3,
    rounds,
    () => lottery.pick_partner(topology, node, edit rng) else panic("a page is free"),
  )
}

test "a node's chance is its number of links plus one" {
  var topology = three_pages(2)
  newcomer = topology.add_node(:person)
  expect_counts(wins(topology, newcomer, 6000), [3000, 2000, 1000], margin: 150)
}

test "the chances are the same when a hub that's already linked wins nearly every draw" {
  counts = wins(three_pages(2000), 3, 1500)
  expect counts[0] == 0 and (counts[1] - 1000).abs() < 75
}

test "there's no partner once every allowed node is linked" {
  var topology = three_pages(1), rng = random.new(1)
  topology.link(3, 1)
  topology.link(3, 2)
  bot = topology.add_node(:bot)
  lottery = lottery_of(topology)
  expect lottery.pick_partner(topology, 3, edit rng) is none
  expect lottery.pick_partner(topology, bot, edit rng) is none
}

test "tickets follow the links as they come and go, and at most half of a group's are spare" (
  toggled: List<(Few, Few)>,
) {
  var topology = three_pages(2), lottery = lottery_of(topology)
  for (a, b) in toggled {
    if topology.are_linked(a, b) {
      topology.unlink(a, b)
      lottery.note_unlink(a, b)
    } else if topology.can_link(a, b) {
      topology.link(a, b)
      lottery.note_link(a, b)
    }

    for group, holders in lottery.link_tickets {
      members = lottery.groups.members[group]
      expect holders.size <= 2 * members.sum(node => topology.degree(node))
      for node in members {
        expect holders.count(each => each == node) == topology.degree(node) + lottery.spares[node]
      }
    }
  }
}

test "spare tickets change no odds" {
  var topology = three_pages(5), rng = random.new(1)
  newcomer = topology.add_node(:person)
  var lottery = lottery_of(topology)
  for (person, page) in [(3, 0), (4, 0), (8, 1)] {
    topology.unlink(person, page)
    lottery.note_unlink(person, page)
  }

  expect lottery.spares.sum() == 6
  var partners = [0; 3], ends = [0; 10]
  for _ in 0..6000 {
    partners[try lottery.pick_partner(topology, newcomer, edit rng)] += 1
    ends[try lottery.pick_link_end(topology, edit rng)] += 1
  }

  expect_counts(partners, [4000, 1000, 1000], margin: 150)
  expect_counts(ends, List.filled_by(10, node => 1000 * topology.degree(node)), margin: 150)
}
