import random
import ./calls { Departures, make_random_call }
import ./helpers {
  Role, clique, degrees_of, every_habit, expect_counts, expect_even_counts, grown, next_links,
  people, tally,
}
import ./netgrow { Network, Newcomer, Pairing, Recipe }

// If partners were chosen evenly, the largest node would have about 30 links.
test "popularity makes hubs" {
  network = grown(Pairing.unrestricted(), 5000, people(3), each(1..=3))
  expect degrees_of(network).any(degree => degree > 80)
}

test "growing in stages gives the same odds to the nodes that are already there" {
  var network = Network.new(Pairing<Role>.only([(:person, :page)])), rng = random.new(1)
  known = network.add_node(:page)
  unknown = network.add_node(:page)
  for _ in 0..200 { network.link(network.add_node(:person), known) }
  network.grow(100, people(1), edit rng)
  expect network.degree(known) + network.degree(unknown) == 300 and network.degree(unknown) < 10
}

// Node 2 links to node 0 or 1, which then has 3 of the 7 tickets. The other two have 2 each.
test "a link counts toward the popularity of both its ends, from the next step on" {
  var counts = [0, 0, 0]
  for seed in 0..2800 {
    made = grown(Pairing.unrestricted(), 4, people(1), seed).lifetimes()
    (hub, chosen) = (made[1].link.low, made[2].link.low)
    counts[if chosen == hub { 0 } else if chosen == 2 { 2 } else { 1 }] += 1
  }

  expect_counts(counts, [1200, 800, 800], margin: 90)
}

test "popularity follows the links that were made and removed by hand since the last newcomer" {
  var start = Network.new(Pairing<Role>.unrestricted()), rng = random.new(1)
  for _ in 0..3 { _ = start.add_node(:person) }
  start.link(0, 1)
  start.grow(1, people(0), edit rng)
  start.link(0, 2)
  start.link(0, 3)
  expect start.unlink(0, 1)

  counts = tally(4, 8000, () => next_links(start, people(1), edit rng)[0].link.low)
  expect_counts(counts, [3000, 1000, 2000, 2000], margin: 150)
}

test "popularity goes by each node's present links plus one, whatever calls came before" {
  var start = clique(4), rng = random.new(each(0..30))
  departures = each(Departures.all)
  for _ in 0..30 { make_random_call(edit start, departures, edit rng) }

  var counts = List.filled(start.node_count(), 0)
  weights =
    List.filled_by(start.node_count(), node => start.degree(node) + Int(start.is_present(node)))
  for _ in 0..100 * weights.sum() {
    var joined = copy start
    joined.grow(1, people(1), edit rng)
    counts[joined.neighbors(start.node_count()).key_at(0)] += 1
  }

  for node, weight in weights {
    if weight == 0 {
      expect counts[node] == 0
    } else {
      expect (counts[node] - 100 * weight).abs() < 4 * (100 * weight).isqrt()
    }
  }
}

test "copying and triangle closing make cliques, and popularity doesn't" {
  habits = each(Habits { copying: 1 }, Habits { triangle_closing: 1 })
  expect grown(Pairing.unrestricted(), 2000, people(3, habits), 1).average_clustering() > 0.5
  expect grown(Pairing.unrestricted(), 2000, people(3), 1).average_clustering() < 0.05
}

test "a link's cause names the neighbor that it came through" (seed: Int) {
  network = grown(Pairing.unrestricted(), 30, people(4, every_habit), seed)
  var made = List.filled(30, List<Node>())
  for life in network.lifetimes() {
    (partner, node) = (life.link.low, life.link.high)
    expect life.made_at == node + 1
    match life.cause {
      :copying(model) => expect made[node].first() == model and network.are_linked(model, partner)
      :triangle_closing(friend) =>
        expect made[node].has(friend) and network.are_linked(friend, partner)
      else => expect life.cause == :popularity
    }

    made[node].push(partner)
  }
}

test "after a newcomer's first link, habits are followed in proportion to their weights" {
  habits = Habits { popularity: 1, copying: 2, triangle_closing: 3 }
  lifetimes = grown(Pairing.unrestricted(), 3000, people(3, habits), 1).lifetimes()
  expect 1850 < lifetimes.count(life => life.cause is :copying(_)) < 2150
  expect 2850 < lifetimes.count(life => life.cause is :triangle_closing(_)) < 3150
}

test "where every triangle is forbidden, triangle closing gives way to popularity" {
  recipe = Recipe<Role> {
    newcomers: [Newcomer { kind: :person, share: 4, links: 3 }, Newcomer { kind: :page, links: 1 }],
    habits: Habits { triangle_closing: 1 },
  }

  network = grown(Pairing.only([(Role.person, Role.page)]), 200, recipe, 1)
  expect network.links().size > 400 and network.lifetimes().all(life => life.cause == :popularity)
}

// In a clique, each friend has as many others to offer.
test "triangle closing goes through each of a newcomer's friends equally often" {
  start = clique(5)
  var rng = random.new(1), counts = [0, 0, 0]
  for _ in 0..1500 {
    made = next_links(start, people(4, Habits { triangle_closing: 1 }), edit rng)
    counts[try made.find_where(life => made[3].cause == :triangle_closing(life.link.low))] += 1
  }

  expect_even_counts(counts, 500, margin: 70)
}

test "copying and triangle closing choose evenly among a friend's friends, even if one is a hub" {
  // The page has three fans, and node 1 is the hub among them.
  var start = Network.new(Pairing<Role>.except([(:bot, :bot)])), rng = random.new(1)
  page = start.add_node(:page)
  for _ in 0..3 { start.link(page, start.add_node(:person)) }
  for _ in 0..6 { start.link(1, start.add_node(:bot)) }

  habits = each(Habits { copying: 1 }, Habits { triangle_closing: 1 })
  recipe = Recipe<Role> { newcomers: [Newcomer { kind: :bot, links: 2 }], habits }
  var counts = [0, 0, 0]
  while counts.sum() < 600 {
    made = next_links(start, recipe, edit rng)
    if made[0].link.low == page { counts[made[1].link.low - 1] += 1 }
  }

  expect_even_counts(counts, 200, margin: 45)
}
