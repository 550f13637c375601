import ./helpers {
  Few, Role, every_habit, expect_true_history, expect_well_formed, grown, is_forbidden, kinds_of,
  people,
}

type NodeCount = Int where 0 <= it <= 30
data Arrival { kind: Role, share: Few, links: Few }

test "any recipe grows a legal network, with a true history, and the same one for a seed" (
  forbidden: List<(Role, Role)>,
  arrivals: List<Arrival>,
  habits: Habits,
  rewiring_fifths: Few,
  count: NodeCount,
  seed: Int,
) {
  newcomers =
    arrivals.map(each => Newcomer { kind: each.kind, share: u32(each.share), links: each.links })
  recipe = Recipe { newcomers, habits, rewiring: F64(rewiring_fifths) / 5.0 }
  if arrivals.all(each => each.share == 0) {
    expect grown(Pairing.except(forbidden), count, recipe, seed) fails :no_newcomers
    return
  }

  if habits == Habits {} {
    expect grown(Pairing.except(forbidden), count, recipe, seed) fails :no_habits
    return
  }

  network = grown(Pairing.except(forbidden), count, recipe, seed)
  expect network.node_count() == count and network.step_count == count
  expect_well_formed(network, forbidden)
  expect_true_history(network)
  expect grown(Pairing.except(forbidden), count, recipe, seed).history == network.history
}

test "a newcomer makes all its links, unless it runs out of allowed partners" (
  forbidden: List<(Role, Role)>,
  links: [Few; 3],
  seed: Int,
) {
  newcomers = Role.all.map(kind => Newcomer { kind, links: links[Int(kind)] })
  network = grown(Pairing.except(forbidden), 20, Recipe { newcomers, habits: every_habit }, seed)
  for node in 0..20 {
    kind = network.kind(node)
    var allowed = 0
    for earlier in 0..node {
      allowed += Int(not is_forbidden(forbidden, kind, network.kind(earlier)))
    }

    expect network.as_of(node + 1).degree(node) == min(links[Int(kind)], allowed)
  }
}

test "a newcomer that wants more links than there are nodes links to them all" {
  expect grown(Pairing.unrestricted(), 60, people(1 << 56), 1).links().size == 60 * 59 / 2
}

test "kinds arrive in proportion to their shares" {
  recipe = Recipe<Role> {
    newcomers: [
      Newcomer { kind: :person, share: 3, links: 0 },
      Newcomer { kind: :bot, share: 0, links: 0 },
      Newcomer { kind: :page, links: 0 },
    ],
  }

  network = grown(Pairing.unrestricted(), 4000, recipe, 1)
  kinds = kinds_of(network)
  expect not kinds.has(:bot) and 900 < kinds.count(kind => kind == :page) < 1100
}
