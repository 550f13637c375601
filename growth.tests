import random
import ./calls { Departures, make_random_call }
import ./helpers {
  Few, Role, clique, degrees_of, each_set_of_rules, every_habit, every_kind, expect_counts,
  expect_even_counts, expect_true_history, expect_well_formed, grown, is_forbidden, kinds_of,
  next_links, people, tally, three_pages, topology_of, two_sides,
}

type NodeCount = Int where 0 <= it <= 30
data Arrival { kind: Role, share: Few, links: Few }

test "any recipe grows a legal network, with a true history, and the same one for a seed" (
  forbidden: List<(Role, Role)>,
  arrivals: List<Arrival>,
  habits: Habits,
  rewiring_fifths: Few,
  count: NodeCount,
  seed: Int,
) {
  newcomers =
    arrivals.map(each => Newcomer { kind: each.kind, share: u32(each.share), links: each.links })
  recipe = Recipe { newcomers, habits, rewiring: F64(rewiring_fifths) / 5.0 }
  if arrivals.all(each => each.share == 0) {
    expect grown(Pairing.except(forbidden), count, recipe, seed) fails :no_newcomers
    return
  }

  if habits == Habits {} {
    expect grown(Pairing.except(forbidden), count, recipe, seed) fails :no_habits
    return
  }

  network = grown(Pairing.except(forbidden), count, recipe, seed)
  expect network.node_count() == count and network.step_count == count
  expect_well_formed(network, forbidden)
  expect_true_history(network)
  expect grown(Pairing.except(forbidden), count, recipe, seed).history == network.history
}

test "a newcomer makes all its links, unless it runs out of allowed partners" (
  forbidden: List<(Role, Role)>,
  links: [Few; 3],
  seed: Int,
) {
  newcomers = Role.all.map(kind => Newcomer { kind, links: links[Int(kind)] })
  network = grown(Pairing.except(forbidden), 20, Recipe { newcomers, habits: every_habit }, seed)
  for node in 0..20 {
    kind = network.kind(node)
    var allowed = 0
    for earlier in 0..node {
      allowed += Int(not is_forbidden(forbidden, kind, network.kind(earlier)))
    }

    expect network.as_of(node + 1).degree(node) == min(links[Int(kind)], allowed)
  }
}

test "a newcomer that wants more links than there are nodes links to them all" {
  expect grown(Pairing.unrestricted(), 60, people(1 << 56), 1).links().size == 60 * 59 / 2
}

test "kinds arrive in proportion to their shares" {
  recipe = Recipe<Role> {
    newcomers: [
      Newcomer { kind: :person, share: 3, links: 0 },
      Newcomer { kind: :bot, share: 0, links: 0 },
      Newcomer { kind: :page, links: 0 },
    ],
  }

  network = grown(Pairing.unrestricted(), 4000, recipe, 1)
  kinds = kinds_of(network)
  expect not kinds.has(:bot) and 900 < kinds.count(kind => kind == :page) < 1100
}

// If partners were chosen evenly, the largest node would have about 30 links.
test "popularity makes hubs" {
  network = grown(Pairing.unrestricted(), 5000, people(3), each(1..=3))
  expect degrees_of(network).any(degree => degree > 80)
}

test "growing in stages gives the same odds to the nodes that are already there" {
  var network = Network.new(Pairing<Role>.only([(:person, :page)])), rng = random.new(1)
  known = network.add_node(:page)
  unknown = network.add_node(:page)
  for _ in 0..200 { network.link(network.add_node(:person), known) }
  network.grow(100, people(1), edit rng)
  expect network.degree(known) + network.degree(unknown) == 300 and network.degree(unknown) < 10
}

test "copying and triangle closing make cliques, and popularity doesn't" {
  habits = each(Habits { copying: 1 }, Habits { triangle_closing: 1 })
  expect grown(Pairing.unrestricted(), 2000, people(3, habits), 1).average_clustering() > 0.5
  expect grown(Pairing.unrestricted(), 2000, people(3), 1).average_clustering() < 0.05
}

test "a link's cause names the neighbor that it came through" (seed: Int) {
  network = grown(Pairing.unrestricted(), 30, people(4, every_habit), seed)
  var made = List.filled(30, List<Node>())
  for life in network.lifetimes() {
    (partner, node) = (life.link.low, life.link.high)
    expect life.made_at == node + 1
    match life.cause {
      :copying(model) => expect made[node].first() == model and network.are_linked(model, partner)
      :triangle_closing(friend) =>
        expect made[node].has(friend) and network.are_linked(friend, partner)
      else => expect life.cause == :popularity
    }

    made[node].push(partner)
  }
}

test "after a newcomer's first link, habits are followed in proportion to their weights" {
  habits = Habits { popularity: 1, copying: 2, triangle_closing: 3 }
  lifetimes = grown(Pairing.unrestricted(), 3000, people(3, habits), 1).lifetimes()
  expect 1850 < lifetimes.count(life => life.cause is :copying(_)) < 2150
  expect 2850 < lifetimes.count(life => life.cause is :triangle_closing(_)) < 3150
}

test "where every triangle is forbidden, triangle closing gives way to popularity" {
  recipe = Recipe<Role> {
    newcomers: [Newcomer { kind: :person, share: 4, links: 3 }, Newcomer { kind: :page, links: 1 }],
    habits: Habits { triangle_closing: 1 },
  }

  network = grown(Pairing.only([(Role.person, Role.page)]), 200, recipe, 1)
  expect network.links().size > 400 and network.lifetimes().all(life => life.cause == :popularity)
}

test "rewiring moves one end of a link, as often as the recipe says" {
  network = grown(Pairing.unrestricted(), 2000, Recipe { ..people(3), rewiring: 0.25 }, 1)
  expect network.links().size == 3 * 2000 - 6

  var moves = 0
  for at, event in network.history {
    :unlinked(before, :rewiring) = event.change else continue
    :linked(after, :rewiring) =
      network.history[at + 1].change else panic("a removed link is replaced")
    expect Set.of([before.low, before.high, after.low, after.high]).size == 3
    moves += 1
  }

  expect 1350 < moves < 1650
}

test "rewiring breaks up cliques" {
  recipe = Recipe { ..people(3, Habits { triangle_closing: 1 }), rewiring: 1.0 }
  expect grown(Pairing.unrestricted(), 2000, recipe, 1).average_clustering() < 0.3
}

test "a link that has nowhere to go stays" {
  network = grown(Pairing.unrestricted(), 6, Recipe { ..people(5), rewiring: 1.0 }, 1)
  expect network.lifetimes().size == 15 and network.links().size == 15
}

// In a clique, each friend has as many others to offer.
test "triangle closing goes through each of a newcomer's friends equally often" {
  start = clique(5)
  var rng = random.new(1), counts = [0, 0, 0]
  for _ in 0..1500 {
    made = next_links(start, people(4, Habits { triangle_closing: 1 }), edit rng)
    counts[try made.find_where(life => made[3].cause == :triangle_closing(life.link.low))] += 1
  }

  expect_even_counts(counts, 500, margin: 70)
}

test "copying and triangle closing choose evenly among a friend's friends, even if one is a hub" {
  // The page has three fans, and node 1 is the hub among them.
  var start = Network.new(Pairing<Role>.except([(:bot, :bot)])), rng = random.new(1)
  page = start.add_node(:page)
  for _ in 0..3 { start.link(page, start.add_node(:person)) }
  for _ in 0..6 { start.link(1, start.add_node(:bot)) }

  habits = each(Habits { copying: 1 }, Habits { triangle_closing: 1 })
  recipe = Recipe<Role> { newcomers: [Newcomer { kind: :bot, links: 2 }], habits }
  var counts = [0, 0, 0]
  while counts.sum() < 600 {
    made = next_links(start, recipe, edit rng)
    if made[0].link.low == page { counts[made[1].link.low - 1] += 1 }
  }

  expect_even_counts(counts, 200, margin: 45)
}

// Node 2 links to node 0 or 1, which then has 3 of the 7 tickets. The other two have 2 each.
test "a link counts toward the popularity of both its ends, from the next step on" {
  var counts = [0, 0, 0]
  for seed in 0..2800 {
    made = grown(Pairing.unrestricted(), 4, people(1), seed).lifetimes()
    (hub, chosen) = (made[1].link.low, made[2].link.low)
    counts[if chosen == hub { 0 } else if chosen == 2 { 2 } else { 1 }] += 1
  }

  expect_counts(counts, [1200, 800, 800], margin: 90)
}

// Older nodes have more links, so a choice by popularity would lean toward the first quarter.
test "rewiring chooses its link, the end that stays and the new partner evenly" {
  network = grown(Pairing.unrestricted(), 1000, Recipe { ..people(4), rewiring: 1.0 }, 1)
  var links = List<Link>(), by_link_age = [0; 4], by_end = [0; 2], by_partner_age = [0; 4]
  for at, event in network.history {
    if event.change is :linked(link, _) { links.push(link) }
    :unlinked(before, _) = event.change else continue
    :linked(after, _) = network.history[at + 1].change else panic("a removed link is replaced")
    keeps_low = before.low == after.low or before.low == after.high
    partner = after.low + after.high - if keeps_low { before.low } else { before.high }
    position = try links.find(before)

    by_link_age[4 * position / links.size] += 1
    by_end[Int(keeps_low)] += 1
    by_partner_age[4 * partner / event.step] += 1
    links.remove(position)
  }

  expect_even_counts(by_link_age, 1000, margin: 110)
  expect_even_counts(by_end, 2000, margin: 130)
  expect_even_counts(by_partner_age, 1000, margin: 110)
}

test "a partner for rewiring is chosen evenly" {
  var topology = three_pages(50), rng = random.new(1)
  newcomer = topology.add_node(:person)
  groups = Groups.new(topology)
  counts = tally(
    3,
    3000,
    () => any_partner(topology, groups, newcomer, edit rng) else panic("a page is free"),
  )
  expect_even_counts(counts, 1000, margin: 100)
}

test "a partner for rewiring is chosen evenly, however many nodes each kind has" {
  var topology = topology_of([:page, :person, :person, :person, :person], []), rng = random.new(1)
  newcomer = topology.add_node(:bot)
  groups = Groups.new(topology)
  counts = tally(
    5,
    5000,
    () => any_partner(topology, groups, newcomer, edit rng) else panic("a node is free"),
  )
  expect_even_counts(counts, 1000, margin: 100)
}

const copying_alone = Habits { copying: 1 }

// Nodes 0 to 3 are pages. Then comes a person for each list, who follows the pages in it.
fn four_pages(follows: [List<Node>], pairing: Pairing<Role> = two_sides()) -> Network<Role> {
  var network = Network.new(pairing)
  for _ in 0..4 { _ = network.add_node(:page) }
  for pages in follows {
    person = network.add_node(:person)
    for page in pages { network.link(person, page) }
  }

  network
}

test "between two sides, a newcomer copies someone who follows its first page" {
  start = four_pages([[0, 1], [2, 3]])
  var copied = 0
  for seed in 0..1000 {
    var rng = random.new(seed)
    made = next_links(start, people(2, copying_alone), edit rng)
    pages = made.map(life => life.link.low).sorted()
    copied += Int(pages == [0, 1] and made[1].cause == :copying(4))
    copied += Int(pages == [2, 3] and made[1].cause == :copying(5))
  }

  expect copied >= 990
}

// If only the peer's page were drawn again, the chances would be 1/2, 1/4 and 1/4.
test "a newcomer that can't link to a peer's page draws both the peer and the page again" {
  start = four_pages([[0, 1], [0, 2, 3]])
  var rng = random.new(1), counts = [0; 4]
  while counts.sum() < 3500 {
    made = next_links(start, people(2, copying_alone), edit rng)
    if made[0].link.low == 0 { counts[made[1].link.low] += 1 }
  }

  expect_counts(counts, [0, 1500, 1000, 1000], margin: 100)
}

test "two sides that grow by copying alone have nearly all their later links copied" {
  recipe = Recipe<Role> {
    newcomers: [Newcomer { kind: :person, links: 4 }, Newcomer { kind: :page, links: 1 }],
    habits: copying_alone,
  }

  lifetimes = grown(two_sides(), 5000, recipe, each(1..=3)).lifetimes()
  later_links = lifetimes.size - Set.of(lifetimes.map(life => life.made_at)).size
  expect 100 * lifetimes.count(life => life.cause is :copying(_)) > 95 * later_links
}

// For each (model, partner), the chance that one draw picks them and the partner is free.
fn draw_chances(
  network: Network<Role>,
  models: [Node],
  newcomer: Node,
) -> List<((Node, Node), F64)> {
  models.flat_map(model => {
    chance = 1.0 / F64(models.size * network.degree(model))
    network.neighbors(model)
      .filter(partner => network.topology.can_link(newcomer, partner))
      .map(partner => ((model, partner), chance))
  })
}

// A plain model of copying. It gives the chance of each (model, partner) for a newcomer's next
// link.
fn copying_chances(network: Network<Role>, newcomer: Node, first: Node) -> Map<(Node, Node), F64> {
  kind = network.kind(newcomer)
  var searches: List<List<Node>> = [[first]]
  if not network.pairing().allows(kind, kind) {
    others = network.neighbors(first).keys()
    searches.push(others.filter(other => other != newcomer and network.kind(other) == kind))
  }

  var chances = Map<(Node, Node), F64>(), still_looking = 1.0
  for models in searches {
    one_draw = draw_chances(network, models, newcomer)
    hit = one_draw.map(each => each.1).sum()
    found = still_looking * (1.0 - (1.0 - hit).powi(32))
    for (pair, chance) in one_draw { chances[pair] = found * chance / hit }
    still_looking -= found
  }

  chances
}

test "under each set of rules for three kinds, links are copied with the odds of a plain model" {
  forbidden = each_set_of_rules()
  newcomers = every_kind(3)
  start = grown(Pairing.except(forbidden), 14, Recipe { newcomers, rewiring: 0.5 }, 1)
  recipe = Recipe { newcomers, habits: copying_alone }
  var rng = random.new(1), expected = Map<(Node, Node), F64>(), seen = Map<(Node, Node), Int>()
  for _ in 0..400 {
    var joined = copy start, replayed = copy start
    joined.grow(1, recipe, edit rng)
    newcomer = replayed.add_node(joined.kind(start.node_count()))
    made = joined.lifetimes().filter(life => life.link.high == newcomer)
    for at, life in made {
      if at > 0 {
        chances = copying_chances(replayed, newcomer, made[0].link.low)
        for pair, chance in chances { expected.get_or_insert(pair, 0.0) += chance }
      }

      if life.cause is :copying(model) { seen.increment((model, life.link.low)) }
      replayed.link(newcomer, life.link.low)
    }
  }

  expect seen.all((pair, _) => expected.has(pair))
  for pair, mean in expected {
    expect (F64(seen.get(pair) else 0) - mean).abs() < 2.0 + 4.0 * mean.sqrt()
  }
}

test "peers are drawn evenly, however many nodes of another kind share their page" {
  var start = four_pages([[0, 1], [0, 2]], Pairing.only([(Role.person, Role.page), (:bot, :page)]))
  for _ in 0..each(1, 30, 300) { start.link(start.add_node(:bot), 0) }

  var rng = random.new(1), causes = List<Cause>()
  while causes.size < 400 {
    made = next_links(start, people(2, copying_alone), edit rng)
    if made[0].link.low == 0 { causes.push(made[1].cause) }
  }

  expect Set.of(causes) == Set.of([Cause.copying(4), :copying(5)])
  expect 165 < causes.count(cause => cause == :copying(4)) < 235
}

test "popularity follows the links that were made and removed by hand since the last newcomer" {
  var start = Network.new(Pairing<Role>.unrestricted()), rng = random.new(1)
  for _ in 0..3 { _ = start.add_node(:person) }
  start.link(0, 1)
  start.grow(1, people(0), edit rng)
  start.link(0, 2)
  start.link(0, 3)
  expect start.unlink(0, 1)

  counts = tally(4, 8000, () => next_links(start, people(1), edit rng)[0].link.low)
  expect_counts(counts, [3000, 1000, 2000, 2000], margin: 150)
}

test "popularity goes by each node's present links plus one, whatever calls came before" {
  var start = clique(4), rng = random.new(each(0..30))
  departures = each(Departures.all)
  for _ in 0..30 { make_random_call(edit start, departures, edit rng) }

  var counts = List.filled(start.node_count(), 0)
  weights =
    List.filled_by(start.node_count(), node => start.degree(node) + Int(start.is_present(node)))
  for _ in 0..100 * weights.sum() {
    var joined = copy start
    joined.grow(1, people(1), edit rng)
    counts[joined.neighbors(start.node_count()).key_at(0)] += 1
  }

  for node, weight in weights {
    if weight == 0 {
      expect counts[node] == 0
    } else {
      expect (counts[node] - 100 * weight).abs() < 4 * (100 * weight).isqrt()
    }
  }
}

test "a newcomer's peers are a page's present followers, after edits, a merge or a shuffle" {
  var start = four_pages([[0, 1], [2, 3]], Pairing.only([(Role.person, Role.page), (:bot, :page)]))
  for at in 0..200 { start.link(start.add_node(:bot), at % 2) }

  var rng = random.new(1), models = Set<Node>()
  start.grow(6, people(2, copying_alone), edit rng)
  if each(false, true) {
    start.shuffle(edit rng)
  } else if each(false, true) {
    expect start.merge(4, 5) == 2
  } else {
    expect start.unlink(4, 0)
    start.link(0, 5)
  }

  // A page of their own gives each follower something to be copied.
  followers = start.neighbors(0).filter(node => start.kind(node) == :person)
  for person in followers { start.link(person, start.add_node(:page)) }
  for _ in 0..400 {
    made = next_links(start, people(2, copying_alone), edit rng)
    if made[0].link.low == 0 and made[1].cause is :copying(model) { models.add(model) }
  }

  expect models == followers
}
