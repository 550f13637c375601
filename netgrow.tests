import random
import ./calls { Call }
import ./helpers {
  Role, expect_counts, expect_true_history, expect_well_formed, is_forbidden, last_changes,
  network_of, next_links, pairs_of, people, tally,
}

test "a link is refused with its reason" {
  var network = Network<Role>.new(Pairing<Role>.except([(:page, :page)]))
  ann = network.add_node(:person)
  news = network.add_node(:page)
  shop = network.add_node(:page)
  network.link(news, ann)
  expect network.link(ann, ann) fails :self_link
  expect network.link(ann, news) fails :duplicate
  expect network.link(news, shop) fails :forbidden_pairing
  expect network.link(ann, 3) fails :no_such_node(3)
  expect network.link(-1, ann) fails :no_such_node(-1)
  expect network.links() == [Link { low: ann, high: news }]
}

test "a self-link is refused before a forbidden pairing, and the first missing node is named" {
  var network = network_of([:page], [], Pairing<Role>.except([(:page, :page)]))
  expect network.link(0, 0) fails :self_link
  expect network.link(7, -1) fails :no_such_node(7)
  expect network.step_count == 1
}

type Edit = Call where it is :add(_) | :toggle(_, _) | :leave(_) | :merge(_, _)

// A plain model of a merge, which moves one end of each link and keeps those that are legal.
fn links_gained(
  links: [(Int, Int)],
  kinds: [Role],
  forbidden: [(Role, Role)],
  node: Int,
  into: Int,
) -> List<(Int, Int)> {
  others = links.filter(((a, b)) => a == node or b == node).map(((a, b)) => a + b - node)
  others.map(other => (min(other, into), max(other, into))).filter(((a, b)) => {
    a != b and not links.has((a, b)) and not is_forbidden(forbidden, kinds[a], kinds[b])
  })
}

test "edits agree with a plain list of links" (forbidden: List<(Role, Role)>, edits: List<Edit>) {
  var network = Network<Role>.new(Pairing<Role>.except(forbidden))
  var kinds = List<Role>(), links = List<(Int, Int)>(), gone = List<Int>()
  nodes = [-1, 0, 1, 2, 3, 4]  // Some of these don't exist.
  first_edits: List<Edit> = [:add(:person), :add(:page), :add(:person)]
  for change in first_edits + edits {
    match change {
      :add(kind) => {
        expect network.add_node(kind) == kinds.size
        kinds.push(kind)
      }
      :toggle(first, second) => {
        (a, b) = (nodes[first], nodes[second])
        pair = (min(a, b), max(a, b))
        is_allowed = 0 <= pair.0 < pair.1 < kinds.size
          and not links.has(pair)
          and not gone.has(a)
          and not gone.has(b)
          and not is_forbidden(forbidden, kinds[a], kinds[b])

        // Each toggle tries both calls, and at most one of them does anything.
        if is_allowed {
          expect not network.unlink(a, b)
          network.link(a, b)
          links.push(pair)
        } else {
          expect network.link(a, b) fails _
          expect network.unlink(a, b) == links.has(pair)
          links.retain(other => other != pair)
        }
      }
      :leave(at) => {
        node = nodes[at]
        was_present = 0 <= node < kinds.size and not gone.has(node)
        expect network.leave(node) == was_present
        if was_present { gone.push(node) }
        links.retain(((a, b)) => a != node and b != node)
      }
      :merge(first, second) => {
        (node, into) = (nodes[first], nodes[second])
        if node != into
            and [node, into].all(each => 0 <= each < kinds.size and not gone.has(each)) {
          gained = links_gained(links, kinds, forbidden, node, into)
          expect network.merge(node, into) == gained.size
          gone.push(node)
          links = links.filter(((a, b)) => a != node and b != node) + gained
        } else {
          expect network.merge(node, into) fails _
        }
      }
      else => panic("an Edit is made by hand")
    }

    expect pairs_of(network.links()) == links.sorted()
    expect_well_formed(network, forbidden)
  }

  expect_true_history(network)
}

test "a link that comes back has two lifetimes" {
  var network = Network<Role>.new(Pairing<Role>.unrestricted())
  ann = network.add_node(:person)
  bo = network.add_node(:person)
  network.link(ann, bo)
  expect network.unlink(bo, ann)
  expect not network.unlink(bo, ann)
  network.link(bo, ann)

  link = Link.between(ann, bo)
  expect network.lifetimes() == [
    Lifetime { link, cause: :by_hand, made_at: 3, removed_at: 4 },
    Lifetime { link, cause: :by_hand, made_at: 5, removed_at: none },
  ]

  expect network.as_of(0).node_count() == 0
  expect network.as_of(3).are_linked(ann, bo) and not network.as_of(4).are_linked(ann, bo)
}

test "failures say what was wrong" {
  expect "{LinkError.no_such_node(7)}" == "the network has no node 7"
  expect "{LinkError.has_left(7)}" == "node 7 has left the network"
  expect "{MergeError.no_such_node(-1)}" == "the network has no node -1"
  expect "{MergeError.has_left(7)}" == "node 7 has left the network"
  expect "{MergeError.same_node}" == "a node can't be merged into itself"
  expect "{RecipeError.no_habits}" == "the recipe needs a habit whose weight is above 0"
  expect "{BuildError.impossible(:too_few_partners(3))}"
    == "no network has these link counts: the nodes with 3 or more links have too few partners"
}

// Four nodes are all linked to each other by step 10, and node 1 leaves at step 11.
fn after_node_1_leaves() -> Network<Role> {
  var network = Network.new(Pairing<Role>.unrestricted())
  for kind in [Role.person, :bot, :person, :person] { _ = network.add_node(kind) }
  for (a, b) in [(1, 3), (0, 1), (1, 2), (0, 2), (0, 3), (2, 3)] { network.link(a, b) }
  expect network.leave(1)
  network
}

test "a node leaves in one step, which first removes its links, lowest neighbor first" {
  network = after_node_1_leaves()
  expect network.step_count == 11
    and network.history[10..] == [
      Event { step: 11, change: :unlinked(Link.between(0, 1), :leaving(1)) },
      Event { step: 11, change: :unlinked(Link.between(1, 2), :leaving(1)) },
      Event { step: 11, change: :unlinked(Link.between(1, 3), :leaving(1)) },
      Event { step: 11, change: :left(1) },
    ]

  expect network.node_count() == 4 and network.kind(1) == :bot and network.degree(1) == 0
  expect network.present_count() == 3 and network.present_nodes() == [0, 2, 3]
  expect network.average_clustering() == 1.0
  expect network.stays()[..2]
    == [Stay { joined_at: 1, left_at: none }, Stay { joined_at: 2, left_at: 11 }]
  expect network.lifetimes()[0]
    == Lifetime { link: Link.between(1, 3), cause: :by_hand, made_at: 5, removed_at: 11 }
  expect network.as_of(10).is_present(1) and network.as_of(10).degree(1) == 3
}

test "a node that isn't present can't leave" {
  var network = after_node_1_leaves()
  node = each(1, 9, -1)
  expect not network.is_present(node) and not network.leave(node)
  expect network.step_count == 11 and network.history == after_node_1_leaves().history
}

test "a link to a node that has left is refused, unless the other doesn't exist, for that reason" {
  var network = after_node_1_leaves()
  expect network.link(0, 1) fails :has_left(1)
  expect network.link(1, 1) fails :has_left(1)
  expect network.link(1, 9) fails :no_such_node(9)

  expect network.leave(3)
  expect network.link(1, 3) fails :has_left(1)
  expect network.link(3, 1) fails :has_left(3)
}

test "a newcomer passes over a node that has left, but not in the network as it was before" (
  seed: Int,
) {
  var network = after_node_1_leaves(), past = network.as_of(10), rng = random.new(seed)
  if each(false, true) { network.shuffle(edit rng) }
  expect network.present_nodes() == [0, 2, 3] and network.degree(1) == 0

  network.grow(1, people(5), edit rng)
  past.grow(1, people(5), edit rng)
  expect network.neighbors(4).keys().sorted() == [0, 2, 3]
  expect past.neighbors(4).keys().sorted() == [0, 1, 2, 3]
}

// Five nodes have four links by step 9, and node 1 is merged into node 2 at step 10.
fn after_node_1_merges() -> Network<Role> {
  var network = network_of(List.filled(5, Role.person), [(1, 4), (0, 1), (2, 3), (0, 4)])
  expect network.merge(1, 2) == 2
  network
}

test "a merge is one step, with the departure and then the new links, lowest neighbor first" {
  network = after_node_1_merges()
  expect network.step_count == 10
    and last_changes(network) == [
      :unlinked(Link.between(0, 1), :leaving(1)),
      :unlinked(Link.between(1, 4), :leaving(1)),
      :left(1),
      :linked(Link.between(0, 2), :merging(1)),
      :linked(Link.between(2, 4), :merging(1)),
    ]

  expect network.present_nodes() == [0, 2, 3, 4]
  expect pairs_of(network.links()) == [(0, 2), (0, 4), (2, 3), (2, 4)]
  expect network.stays()[1] == Stay { joined_at: 2, left_at: 10 }
  expect network.lifetimes()[0]
    == Lifetime { link: Link.between(1, 4), cause: :by_hand, made_at: 6, removed_at: 10 }

  past = network.as_of(9)
  expect past.is_present(1) and past.degree(1) == 2 and past.degree(2) == 1
}

test "a merge is refused with the first reason that applies, and takes no step" {
  var network = after_node_1_merges()
  expect network.merge(1, 9) fails :no_such_node(9)
  expect network.merge(-1, 9) fails :no_such_node(-1)
  expect network.merge(1, 0) fails :has_left(1)
  expect network.merge(0, 1) fails :has_left(1)
  expect network.merge(1, 1) fails :has_left(1)
  expect network.merge(3, 3) fails :same_node
  expect network.step_count == 10 and network.history == after_node_1_merges().history

  expect network.leave(3)
  expect network.merge(1, 3) fails :has_left(1)
  expect network.merge(3, 1) fails :has_left(3)
}

test "a node that took over links can be merged in turn, and so can one that has none" {
  var network = after_node_1_merges()
  expect network.add_node(:person) == 5
  expect network.merge(2, 5) == 3 and network.step_count == 12
  expect last_changes(network)[3..] == [
    :left(2),
    :linked(Link.between(0, 5), :merging(2)),
    :linked(Link.between(3, 5), :merging(2)),
    :linked(Link.between(4, 5), :merging(2)),
  ]

  expect network.add_node(:person) == 6
  expect network.merge(6, 5) == 0 and network.step_count == 14
  expect last_changes(network) == [:left(6)]
}

test "after a merge, a newcomer goes by the links that nodes have now" {
  start = after_node_1_merges()
  var rng = random.new(1)
  counts = tally(5, 6000, () => next_links(start, people(1), edit rng)[0].link.low)
  expect counts[1] == 0
  expect_counts(counts, [1500, 0, 2000, 1000, 1500], margin: 130)
}

test "nodes of different kinds can be merged, and each keeps its kind" {
  var network = network_of(
    [:page, :person, :person, :person, :page],
    [(0, 1), (0, 2), (3, 4)],
    Pairing<Role>.except([(:page, :page)]),
  )
  expect network.merge(0, 3) == 2
  expect pairs_of(network.links()) == [(1, 3), (2, 3), (3, 4)]
  expect network.kind(3) == :person and network.kind(0) == :page
}

test "a merge drops the link between its two nodes, and leaves alone one that both had" {
  var network = network_of(List.filled(4, Role.person), [(1, 2), (0, 1), (0, 2), (0, 3)])
  expect network.merge(0, 1) == 1
  expect network.lifetimes().filter(life => life.removed_at is none) == [
    Lifetime { link: Link.between(1, 2), cause: :by_hand, made_at: 5, removed_at: none },
    Lifetime { link: Link.between(1, 3), cause: :merging(0), made_at: 9, removed_at: none },
  ]
}

test "a merge drops a link that the second node's kind may not have" {
  var network = network_of(
    [:person, :page, :page, :person],
    [(0, 2), (0, 3)],
    Pairing<Role>.except([(:page, :page)]),
  )
  expect network.merge(0, 1) == 1
  expect pairs_of(network.links()) == [(1, 3)]
}

test "a build, a merge and a newcomer are one step each, and the past has them all" (seed: Int) {
  var rng = random.new(seed)
  var network = Network.from_degrees(
    Pairing<Role>.unrestricted(),
    List.filled(4, Role.person),
    [3, 1, 1, 1],
    edit rng,
  )
  expect network.merge(0, 1) == 2
  network.grow(1, people(5), edit rng)

  expect network.step_count == 3
    and pairs_of(network.links()) == [(1, 2), (1, 3), (1, 4), (2, 4), (3, 4)]
  expect pairs_of(network.as_of(1).links()) == [(0, 1), (0, 2), (0, 3)]
  expect pairs_of(network.as_of(2).links()) == [(1, 2), (1, 3)]
  expect network.stays()[0] == Stay { joined_at: 1, left_at: 2 }
  expect network.stays()[4] == Stay { joined_at: 3, left_at: none }
}
