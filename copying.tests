import random
import ./helpers {
  Role, each_set_of_rules, every_kind, expect_counts, grown, next_links, people, two_sides,
}
import ./netgrow { Cause, Habits, Network, Newcomer, Pairing, Recipe }

const copying_alone = Habits { copying: 1 }

// Nodes 0 to 3 are pages. Then comes a person for each list, who follows the pages in it.
fn four_pages(follows: [List<Node>], pairing: Pairing<Role> = two_sides()) -> Network<Role> {
  var network = Network.new(pairing)
  for _ in 0..4 { _ = network.add_node(:page) }
  for pages in follows {
    person = network.add_node(:person)
    for page in pages { network.link(person, page) }
  }

  network
}

test "between two sides, a newcomer copies someone who follows its first page" {
  start = four_pages([[0, 1], [2, 3]])
  var copied = 0
  for seed in 0..1000 {
    var rng = random.new(seed)
    made = next_links(start, people(2, copying_alone), edit rng)
    pages = made.map(life => life.link.low).sorted()
    copied += Int(pages == [0, 1] and made[1].cause == :copying(4))
    copied += Int(pages == [2, 3] and made[1].cause == :copying(5))
  }

  expect copied >= 990
}

// If only the peer's page were drawn again, the chances would be 1/2, 1/4 and 1/4.
test "a newcomer that can't link to a peer's page draws both the peer and the page again" {
  start = four_pages([[0, 1], [0, 2, 3]])
  var rng = random.new(1), counts = [0; 4]
  while counts.sum() < 3500 {
    made = next_links(start, people(2, copying_alone), edit rng)
    if made[0].link.low == 0 { counts[made[1].link.low] += 1 }
  }

  expect_counts(counts, [0, 1500, 1000, 1000], margin: 100)
}

test "two sides that grow by copying alone have nearly all their later links copied" {
  recipe = Recipe<Role> {
    newcomers: [Newcomer { kind: :person, links: 4 }, Newcomer { kind: :page, links: 1 }],
    habits: copying_alone,
  }

  lifetimes = grown(two_sides(), 5000, recipe, each(1..=3)).lifetimes()
  later_links = lifetimes.size - Set.of(lifetimes.map(life => life.made_at)).size
  expect 100 * lifetimes.count(life => life.cause is :copying(_)) > 95 * later_links
}

// For each (model, partner), the chance that one draw picks them and the partner is free.
fn draw_chances(
  network: Network<Role>,
  models: [Node],
  newcomer: Node,
) -> List<((Node, Node), F64)> {
  models.flat_map(model => {
    chance = 1.0 / F64(models.size * network.degree(model))
    network.neighbors(model)
      .filter(partner => network.topology.can_link(newcomer, partner))
      .map(partner => ((model, partner), chance))
  })
}

// A plain model of copying. It gives the chance of each (model, partner) for a newcomer's next
// link.
fn copying_chances(network: Network<Role>, newcomer: Node, first: Node) -> Map<(Node, Node), F64> {
  kind = network.kind(newcomer)
  var searches: List<List<Node>> = [[first]]
  if not network.pairing().allows(kind, kind) {
    others = network.neighbors(first).keys()
    searches.push(others.filter(other => other != newcomer and network.kind(other) == kind))
  }

  var chances = Map<(Node, Node), F64>(), still_looking = 1.0
  for models in searches {
    one_draw = draw_chances(network, models, newcomer)
    hit = one_draw.map(each => each.1).sum()
    found = still_looking * (1.0 - (1.0 - hit).powi(32))
    for (pair, chance) in one_draw { chances[pair] = found * chance / hit }
    still_looking -= found
  }

  chances
}

test "under each set of rules for three kinds, links are copied with the odds of a plain model" {
  forbidden = each_set_of_rules()
  newcomers = every_kind(3)
  start = grown(Pairing.except(forbidden), 14, Recipe { newcomers, rewiring: 0.5 }, 1)
  recipe = Recipe { newcomers, habits: copying_alone }
  var rng = random.new(1), expected = Map<(Node, Node), F64>(), seen = Map<(Node, Node), Int>()
  for _ in 0..400 {
    var joined = copy start, replayed = copy start
    joined.grow(1, recipe, edit rng)
    newcomer = replayed.add_node(joined.kind(start.node_count()))
    made = joined.lifetimes().filter(life => life.link.high == newcomer)
    for at, life in made {
      if at > 0 {
        chances = copying_chances(replayed, newcomer, made[0].link.low)
        for pair, chance in chances { expected.get_or_insert(pair, 0.0) += chance }
      }

      if life.cause is :copying(model) { seen.increment((model, life.link.low)) }
      replayed.link(newcomer, life.link.low)
    }
  }

  expect seen.all((pair, _) => expected.has(pair))
  for pair, mean in expected {
    expect (F64(seen.get(pair) else 0) - mean).abs() < 2.0 + 4.0 * mean.sqrt()
  }
}

test "peers are drawn evenly, however many nodes of another kind share their page" {
  var start = four_pages([[0, 1], [0, 2]], Pairing.only([(Role.person, Role.page), (:bot, :page)]))
  for _ in 0..each(1, 30, 300) { start.link(start.add_node(:bot), 0) }

  var rng = random.new(1), causes = List<Cause>()
  while causes.size < 400 {
    made = next_links(start, people(2, copying_alone), edit rng)
    if made[0].link.low == 0 { causes.push(made[1].cause) }
  }

  expect Set.of(causes) == Set.of([Cause.copying(4), :copying(5)])
  expect 165 < causes.count(cause => cause == :copying(4)) < 235
}

test "a newcomer's peers are a page's present followers, after edits, a merge or a shuffle" {
  var start = four_pages([[0, 1], [2, 3]], Pairing.only([(Role.person, Role.page), (:bot, :page)]))
  for at in 0..200 { start.link(start.add_node(:bot), at % 2) }

  var rng = random.new(1), models = Set<Node>()
  start.grow(6, people(2, copying_alone), edit rng)
  if each(false, true) {
    start.shuffle(edit rng)
  } else if each(false, true) {
    expect start.merge(4, 5) == 2
  } else {
    expect start.unlink(4, 0)
    start.link(0, 5)
  }

  // A page of their own gives each follower something to be copied.
  followers = start.neighbors(0).filter(node => start.kind(node) == :person)
  for person in followers { start.link(person, start.add_node(:page)) }
  for _ in 0..400 {
    made = next_links(start, people(2, copying_alone), edit rng)
    if made[0].link.low == 0 and made[1].cause is :copying(model) { models.add(model) }
  }

  expect models == followers
}
