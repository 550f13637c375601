import random
import ./helpers { Role, expect_true_history, expect_well_formed }
import ./netgrow { Pairing }

type Few = Int where 0 <= it <= 5
type NodeCount = Int where 0 <= it <= 30
data Arrival { kind: Role, share: Few, links: Few }

fn grown(pairing: Pairing<Role>, count: Size, recipe: Recipe<Role>, seed: Int) -> Network<Role> {
  var network = Network.new(pairing), rng = random.new(seed)
  network.grow(count, recipe, edit rng)
  network
}

fn people(links: Size) -> Recipe<Role> { Recipe { newcomers: [Newcomer { kind: :person, links }] } }

fn largest_degree(network: Network<Role>) -> Int {
  List.filled_by(network.node_count(), node => network.degree(node)).max() else 0
}

test "any recipe grows a legal network, with a true history, and the same one for a seed" (
  forbidden: List<(Role, Role)>,
  arrivals: List<Arrival>,
  count: NodeCount,
  seed: Int,
) {
  newcomers =
    arrivals.map(each => Newcomer { kind: each.kind, share: u32(each.share), links: each.links })
  recipe = Recipe { newcomers }
  if arrivals.all(each => each.share == 0) {
    expect grown(Pairing.except(forbidden), count, recipe, seed) fails :no_newcomers
    return
  }

  network = grown(Pairing.except(forbidden), count, recipe, seed)
  expect network.node_count() == count and network.step_count == count
  expect_well_formed(network, forbidden)
  expect_true_history(network)
  expect grown(Pairing.except(forbidden), count, recipe, seed).history == network.history
}

test "a newcomer makes all its links, unless it runs out of allowed partners" (
  forbidden: List<(Role, Role)>,
  links: [Few; 3],
  seed: Int,
) {
  newcomers = Role.all.map(kind => Newcomer { kind, links: links[Int(kind)] })
  network = grown(Pairing.except(forbidden), 20, Recipe { newcomers }, seed)
  for node in 0..20 {
    kind = network.kind(node)
    var allowed = 0
    for earlier in 0..node {
      other = network.kind(earlier)
      allowed += Int(not forbidden.has((kind, other)) and not forbidden.has((other, kind)))
    }

    expect network.as_of(node + 1).degree(node) == min(links[Int(kind)], allowed)
  }
}

test "a newcomer that wants more links than there are nodes links to them all" {
  expect grown(Pairing.unrestricted(), 60, people(1 << 56), 1).links().size == 60 * 59 / 2
}

test "kinds arrive in proportion to their shares" {
  recipe = Recipe<Role> {
    newcomers: [
      Newcomer { kind: :person, share: 3, links: 0 },
      Newcomer { kind: :bot, share: 0, links: 0 },
      Newcomer { kind: :page, links: 0 },
    ],
  }

  network = grown(Pairing.unrestricted(), 4000, recipe, 1)
  kinds = List.filled_by(4000, node => network.kind(node))
  expect not kinds.has(:bot) and 900 < kinds.count(kind => kind == :page) < 1100
}

// If partners were chosen evenly, the largest node would have about 30 links.
test "popularity makes hubs" {
  expect largest_degree(grown(Pairing.unrestricted(), 5000, people(3), each(1..=3))) > 80
}

test "growing in stages gives the same odds to the nodes that are already there" {
  var network = Network.new(Pairing<Role>.only([(:person, :page)])), rng = random.new(1)
  known = network.add_node(:page)
  unknown = network.add_node(:page)
  for _ in 0..200 { network.link(network.add_node(:person), known) }
  network.grow(100, people(1), edit rng)
  expect network.degree(known) + network.degree(unknown) == 300 and network.degree(unknown) < 10
}
