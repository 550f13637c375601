import random
import ./helpers { Role, expect_true_history, expect_well_formed }

test "a link is refused with its reason" {
  var network = Network<Role>.new(Pairing<Role>.except([(:page, :page)]))
  ann = network.add_node(:person)
  news = network.add_node(:page)
  shop = network.add_node(:page)
  network.link(news, ann)
  expect network.link(ann, ann) fails :self_link
  expect network.link(ann, news) fails :duplicate
  expect network.link(news, shop) fails :forbidden_pairing
  expect network.link(ann, 3) fails :no_such_node(3)
  expect network.link(-1, ann) fails :no_such_node(-1)
  expect network.links() == [Link { low: ann, high: news }]
}

// There are few of these, so that edits often name the same nodes. Some don't exist.
type Pick = Int where -1 <= it <= 4
type Edit = add(Role) | link(Pick, Pick) | unlink(Pick, Pick) | leave(Pick)

test "edits agree with a plain list of links" (forbidden: List<(Role, Role)>, edits: List<Edit>) {
  var network = Network<Role>.new(Pairing<Role>.except(forbidden))
  var kinds = List<Role>(), links = List<(Int, Int)>(), gone = List<Int>()
  for change in [Edit.add(:person), :add(:page), :add(:person)] + edits {
    match change {
      :add(kind) => {
        expect network.add_node(kind) == kinds.size
        kinds.push(kind)
      }
      :link(a, b) => {
        pair: (Int, Int) = (min(a, b), max(a, b))
        is_allowed = 0 <= pair.0 < pair.1 < kinds.size
          and not links.has(pair)
          and not gone.has(a)
          and not gone.has(b)
          and not forbidden.has((kinds[a], kinds[b]))
          and not forbidden.has((kinds[b], kinds[a]))

        if is_allowed {
          network.link(a, b)
          links.push(pair)
        } else {
          expect network.link(a, b) fails _
        }
      }
      :unlink(a, b) => {
        pair: (Int, Int) = (min(a, b), max(a, b))
        expect network.unlink(a, b) == links.has(pair)
        links.retain(other => other != pair)
      }
      :leave(node) => {
        was_present = 0 <= node < kinds.size and not gone.has(node)
        expect network.leave(node) == was_present
        if was_present { gone.push(node) }
        links.retain(((a, b)) => a != node and b != node)
      }
    }

    expect network.links().map(link => (Int(link.low), Int(link.high))).sorted() == links.sorted()
    expect_well_formed(network, forbidden)
  }

  expect_true_history(network)
}

test "a link that comes back has two lifetimes" {
  var network = Network<Role>.new(Pairing<Role>.unrestricted())
  ann = network.add_node(:person)
  bo = network.add_node(:person)
  network.link(ann, bo)
  expect network.unlink(bo, ann)
  expect not network.unlink(bo, ann)
  network.link(bo, ann)

  link = Link.between(ann, bo)
  expect network.lifetimes() == [
    Lifetime { link, cause: :by_hand, made_at: 3, removed_at: 4 },
    Lifetime { link, cause: :by_hand, made_at: 5, removed_at: none },
  ]

  expect network.as_of(0).node_count() == 0
  expect network.as_of(3).are_linked(ann, bo) and not network.as_of(4).are_linked(ann, bo)
}

test "failures say what was wrong" {
  expect "{LinkError.no_such_node(7)}" == "the network has no node 7"
  expect "{LinkError.has_left(7)}" == "node 7 has left the network"
  expect "{RecipeError.no_habits}" == "the recipe needs a habit whose weight is above 0"
  expect "{BuildError.impossible(:too_few_partners(3))}"
    == "no network has these link counts: the nodes with 3 or more links have too few partners"
}

// Four nodes are all linked to each other by step 10, and node 1 leaves at step 11.
fn after_node_1_leaves() -> Network<Role> {
  var network = Network.new(Pairing<Role>.unrestricted())
  for kind in [Role.person, :bot, :person, :person] { _ = network.add_node(kind) }
  for (a, b) in [(1, 3), (0, 1), (1, 2), (0, 2), (0, 3), (2, 3)] { network.link(a, b) }
  expect network.leave(1)
  network
}

test "a node leaves in one step, which first removes its links, lowest neighbor first" {
  network = after_node_1_leaves()
  expect network.step_count == 11
    and network.history[10..] == [
      Event { step: 11, change: :unlinked(Link.between(0, 1), :leaving(1)) },
      Event { step: 11, change: :unlinked(Link.between(1, 2), :leaving(1)) },
      Event { step: 11, change: :unlinked(Link.between(1, 3), :leaving(1)) },
      Event { step: 11, change: :left(1) },
    ]

  expect network.node_count() == 4 and network.kind(1) == :bot and network.degree(1) == 0
  expect network.present_count() == 3 and network.present_nodes() == [0, 2, 3]
  expect network.average_clustering() == 1.0
  expect network.stays()[..2]
    == [Stay { joined_at: 1, left_at: none }, Stay { joined_at: 2, left_at: 11 }]
  expect network.lifetimes()[0]
    == Lifetime { link: Link.between(1, 3), cause: :by_hand, made_at: 5, removed_at: 11 }
  expect network.as_of(10).is_present(1) and network.as_of(10).degree(1) == 3
}

test "a node that isn't present can't leave" {
  var network = after_node_1_leaves()
  node = each(1, 9, -1)
  expect not network.is_present(node) and not network.leave(node)
  expect network.step_count == 11 and network.history == after_node_1_leaves().history
}

test "a link to a node that has left is refused, unless the other doesn't exist, for that reason" {
  var network = after_node_1_leaves()
  expect network.link(0, 1) fails :has_left(1)
  expect network.link(1, 1) fails :has_left(1)
  expect network.link(1, 9) fails :no_such_node(9)

  expect network.leave(3)
  expect network.link(1, 3) fails :has_left(1)
  expect network.link(3, 1) fails :has_left(3)
}

test "a newcomer passes over a node that has left, but not in the network as it was before" (
  seed: Int,
) {
  var network = after_node_1_leaves(), past = network.as_of(10), rng = random.new(seed)
  if each(false, true) { network.shuffle(edit rng) }
  expect network.present_nodes() == [0, 2, 3] and network.degree(1) == 0

  recipe = Recipe<Role> { newcomers: [Newcomer { kind: :person, links: 5 }] }
  network.grow(1, recipe, edit rng)
  past.grow(1, recipe, edit rng)
  expect network.neighbors(4).keys().sorted() == [0, 2, 3]
  expect past.neighbors(4).keys().sorted() == [0, 1, 2, 3]
}
