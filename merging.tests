import random
import ./helpers {
  Role, expect_counts, last_changes, network_of, next_links, pairs_of, people, tally,
}

// Five nodes have four links by step 9, and node 1 is merged into node 2 at step 10.
fn after_node_1_merges() -> Network<Role> {
  var network = network_of(List.filled(5, Role.person), [(1, 4), (0, 1), (2, 3), (0, 4)])
  expect network.merge(1, 2) == 2
  network
}

test "a merge is one step, with the departure and then the new links, lowest neighbor first" {
  network = after_node_1_merges()
  expect network.step_count == 10
    and last_changes(network) == [
      :unlinked(Link.between(0, 1), :leaving(1)),
      :unlinked(Link.between(1, 4), :leaving(1)),
      :left(1),
      :linked(Link.between(0, 2), :merging(1)),
      :linked(Link.between(2, 4), :merging(1)),
    ]

  expect network.present_nodes() == [0, 2, 3, 4]
  expect pairs_of(network.links()) == [(0, 2), (0, 4), (2, 3), (2, 4)]
  expect network.stays()[1] == Stay { joined_at: 2, left_at: 10 }
  expect network.lifetimes()[0]
    == Lifetime { link: Link.between(1, 4), cause: :by_hand, made_at: 6, removed_at: 10 }

  past = network.as_of(9)
  expect past.is_present(1) and past.degree(1) == 2 and past.degree(2) == 1
}

test "a merge is refused with the first reason that applies, and takes no step" {
  var network = after_node_1_merges()
  expect network.merge(1, 9) fails :no_such_node(9)
  expect network.merge(-1, 9) fails :no_such_node(-1)
  expect network.merge(1, 0) fails :has_left(1)
  expect network.merge(0, 1) fails :has_left(1)
  expect network.merge(1, 1) fails :has_left(1)
  expect network.merge(3, 3) fails :same_node
  expect network.step_count == 10 and network.history == after_node_1_merges().history

  expect network.leave(3)
  expect network.merge(1, 3) fails :has_left(1)
  expect network.merge(3, 1) fails :has_left(3)
}

test "a node that took over links can be merged in turn, and so can one that has none" {
  var network = after_node_1_merges()
  expect network.add_node(:person) == 5
  expect network.merge(2, 5) == 3 and network.step_count == 12
  expect last_changes(network)[3..] == [
    :left(2),
    :linked(Link.between(0, 5), :merging(2)),
    :linked(Link.between(3, 5), :merging(2)),
    :linked(Link.between(4, 5), :merging(2)),
  ]

  expect network.add_node(:person) == 6
  expect network.merge(6, 5) == 0 and network.step_count == 14
  expect last_changes(network) == [:left(6)]
}

test "after a merge, a newcomer goes by the links that nodes have now" {
  start = after_node_1_merges()
  var rng = random.new(1)
  counts = tally(5, 6000, () => next_links(start, people(1), edit rng)[0].link.low)
  expect counts[1] == 0
  expect_counts(counts, [1500, 0, 2000, 1000, 1500], margin: 130)
}

test "nodes of different kinds can be merged, and each keeps its kind" {
  var network = network_of(
    [:page, :person, :person, :person, :page],
    [(0, 1), (0, 2), (3, 4)],
    Pairing<Role>.except([(:page, :page)]),
  )
  expect network.merge(0, 3) == 2
  expect pairs_of(network.links()) == [(1, 3), (2, 3), (3, 4)]
  expect network.kind(3) == :person and network.kind(0) == :page
}

test "a merge drops the link between its two nodes, and leaves alone one that both had" {
  var network = network_of(List.filled(4, Role.person), [(1, 2), (0, 1), (0, 2), (0, 3)])
  expect network.merge(0, 1) == 1
  expect network.lifetimes().filter(life => life.removed_at is none) == [
    Lifetime { link: Link.between(1, 2), cause: :by_hand, made_at: 5, removed_at: none },
    Lifetime { link: Link.between(1, 3), cause: :merging(0), made_at: 9, removed_at: none },
  ]
}

test "a merge drops a link that the second node's kind may not have" {
  var network = network_of(
    [:person, :page, :page, :person],
    [(0, 2), (0, 3)],
    Pairing<Role>.except([(:page, :page)]),
  )
  expect network.merge(0, 1) == 1
  expect pairs_of(network.links()) == [(1, 3)]
}
