import random
import ./helpers { expect_even_counts, grown, people, tally, three_pages, topology_of }

test "rewiring moves one end of a link, as often as the recipe says" {
  network = grown(Pairing.unrestricted(), 2000, Recipe { ..people(3), rewiring: 0.25 }, 1)
  expect network.links().size == 3 * 2000 - 6

  var moves = 0
  for at, event in network.history {
    :unlinked(before, :rewiring) = event.change else continue
    :linked(after, :rewiring) =
      network.history[at + 1].change else panic("a removed link is replaced")
    expect Set.of([before.low, before.high, after.low, after.high]).size == 3
    moves += 1
  }

  expect 1350 < moves < 1650
}

test "rewiring breaks up cliques" {
  recipe = Recipe { ..people(3, Habits { triangle_closing: 1 }), rewiring: 1.0 }
  expect grown(Pairing.unrestricted(), 2000, recipe, 1).average_clustering() < 0.3
}

test "a link that has nowhere to go stays" {
  network = grown(Pairing.unrestricted(), 6, Recipe { ..people(5), rewiring: 1.0 }, 1)
  expect network.lifetimes().size == 15 and network.links().size == 15
}

// Older nodes have more links, so a choice by popularity would lean toward the first quarter.
test "rewiring chooses its link, the end that stays and the new partner evenly" {
  network = grown(Pairing.unrestricted(), 1000, Recipe { ..people(4), rewiring: 1.0 }, 1)
  var links = List<Link>(), by_link_age = [0; 4], by_end = [0; 2], by_partner_age = [0; 4]
  for at, event in network.history {
    if event.change is :linked(link, _) { links.push(link) }
    :unlinked(before, _) = event.change else continue
    :linked(after, _) = network.history[at + 1].change else panic("a removed link is replaced")
    keeps_low = before.low == after.low or before.low == after.high
    partner = after.low + after.high - if keeps_low { before.low } else { before.high }
    position = try links.find(before)

    by_link_age[4 * position / links.size] += 1
    by_end[Int(keeps_low)] += 1
    by_partner_age[4 * partner / event.step] += 1
    links.remove(position)
  }

  expect_even_counts(by_link_age, 1000, margin: 110)
  expect_even_counts(by_end, 2000, margin: 130)
  expect_even_counts(by_partner_age, 1000, margin: 110)
}

test "a partner for rewiring is chosen evenly" {
  var topology = three_pages(50), rng = random.new(1)
  newcomer = topology.add_node(:person)
  groups = Groups.new(topology)
  counts = tally(
    3,
    3000,
    () => any_partner(topology, groups, newcomer, edit rng) else panic("a page is free"),
  )
  expect_even_counts(counts, 1000, margin: 100)
}

test "a partner for rewiring is chosen evenly, however many nodes each kind has" {
  var topology = topology_of([:page, :person, :person, :person, :person], []), rng = random.new(1)
  newcomer = topology.add_node(:bot)
  groups = Groups.new(topology)
  counts = tally(
    5,
    5000,
    () => any_partner(topology, groups, newcomer, edit rng) else panic("a node is free"),
  )
  expect_even_counts(counts, 1000, margin: 100)
}
