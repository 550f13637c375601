import random
import ./calls { Call }
import ./helpers {
  Role, expect_true_history, expect_well_formed, is_forbidden, network_of, pairs_of, people,
}

test "a link is refused with its reason" {
  var network = Network<Role>.new(Pairing<Role>.except([(:page, :page)]))
  ann = network.add_node(:person)
  news = network.add_node(:page)
  shop = network.add_node(:page)
  network.link(news, ann)
  expect network.link(ann, ann) fails :self_link
  expect network.link(ann, news) fails :duplicate
  expect network.link(news, shop) fails :forbidden_pairing
  expect network.link(ann, 3) fails :no_such_node(3)
  expect network.link(-1, ann) fails :no_such_node(-1)
  expect network.links() == [Link { low: ann, high: news }]
}

test "a self-link is refused before a forbidden pairing, and the first missing node is named" {
  var network = network_of([:page], [], Pairing<Role>.except([(:page, :page)]))
  expect network.link(0, 0) fails :self_link
  expect network.link(7, -1) fails :no_such_node(7)
  expect network.step_count == 1
}

type Edit = Call where it is :add(_) | :toggle(_, _) | :leave(_) | :merge(_, _)

// A plain model of a merge, which moves one end of each link and keeps those that are legal.
fn links_gained(
  links: [(Int, Int)],
  kinds: [Role],
  forbidden: [(Role, Role)],
  node: Int,
  into: Int,
) -> List<(Int, Int)> {
  others = links.filter(((a, b)) => a == node or b == node).map(((a, b)) => a + b - node)
  others.map(other => (min(other, into), max(other, into))).filter(((a, b)) => {
    a != b and not links.has((a, b)) and not is_forbidden(forbidden, kinds[a], kinds[b])
  })
}

test "edits agree with a plain list of links" (forbidden: List<(Role, Role)>, edits: List<Edit>) {
  var network = Network<Role>.new(Pairing<Role>.except(forbidden))
  var kinds = List<Role>(), links = List<(Int, Int)>(), gone = List<Int>()
  nodes = [-1, 0, 1, 2, 3, 4]  // Some of these don't exist.
  first_edits: List<Edit> = [:add(:person), :add(:page), :add(:person)]
  for change in first_edits + edits {
    match change {
      :add(kind) => {
        expect network.add_node(kind) == kinds.size
        kinds.push(kind)
      }
      :toggle(first, second) => {
        (a, b) = (nodes[first], nodes[second])
        pair = (min(a, b), max(a, b))
        is_allowed = 0 <= pair.0 < pair.1 < kinds.size
          and not links.has(pair)
          and not gone.has(a)
          and not gone.has(b)
          and not is_forbidden(forbidden, kinds[a], kinds[b])

        // Each toggle tries both calls, and at most one of them does anything.
        if is_allowed {
          expect not network.unlink(a, b)
          network.link(a, b)
          links.push(pair)
        } else {
          expect network.link(a, b) fails _
          expect network.unlink(a, b) == links.has(pair)
          links.retain(other => other != pair)
        }
      }
      :leave(at) => {
        node = nodes[at]
        was_present = 0 <= node < kinds.size and not gone.has(node)
        expect network.leave(node) == was_present
        if was_present { gone.push(node) }
        links.retain(((a, b)) => a != node and b != node)
      }
      :merge(first, second) => {
        (node, into) = (nodes[first], nodes[second])
        if node != into
            and [node, into].all(each => 0 <= each < kinds.size and not gone.has(each)) {
          gained = links_gained(links, kinds, forbidden, node, into)
          expect network.merge(node, into) == gained.size
          gone.push(node)
          links = links.filter(((a, b)) => a != node and b != node) + gained
        } else {
          expect network.merge(node, into) fails _
        }
      }
      else => panic("an Edit is made by hand")
    }

    expect pairs_of(network.links()) == links.sorted()
    expect_well_formed(network, forbidden)
  }

  expect_true_history(network)
}

test "a link that comes back has two lifetimes" {
  var network = Network<Role>.new(Pairing<Role>.unrestricted())
  ann = network.add_node(:person)
  bo = network.add_node(:person)
  network.link(ann, bo)
  expect network.unlink(bo, ann)
  expect not network.unlink(bo, ann)
  network.link(bo, ann)

  link = Link.between(ann, bo)
  expect network.lifetimes() == [
    Lifetime { link, cause: :by_hand, made_at: 3, removed_at: 4 },
    Lifetime { link, cause: :by_hand, made_at: 5, removed_at: none },
  ]

  expect network.as_of(0).node_count() == 0
  expect network.as_of(3).are_linked(ann, bo) and not network.as_of(4).are_linked(ann, bo)
}

test "failures say what was wrong" {
  expect "{LinkError.no_such_node(7)}" == "the network has no node 7"
  expect "{LinkError.has_left(7)}" == "node 7 has left the network"
  expect "{MergeError.no_such_node(-1)}" == "the network has no node -1"
  expect "{MergeError.has_left(7)}" == "node 7 has left the network"
  expect "{MergeError.same_node}" == "a node can't be merged into itself"
  expect "{RecipeError.no_habits}" == "the recipe needs a habit whose weight is above 0"
  expect "{BuildError.impossible(:too_few_partners(3))}"
    == "no network has these link counts: the nodes with 3 or more links have too few partners"
}

test "a build, a merge and a newcomer are one step each, and the past has them all" (seed: Int) {
  var rng = random.new(seed)
  var network = Network.from_degrees(
    Pairing<Role>.unrestricted(),
    List.filled(4, Role.person),
    [3, 1, 1, 1],
    edit rng,
  )
  expect network.merge(0, 1) == 2
  network.grow(1, people(5), edit rng)

  expect network.step_count == 3
    and pairs_of(network.links()) == [(1, 2), (1, 3), (1, 4), (2, 4), (3, 4)]
  expect pairs_of(network.as_of(1).links()) == [(0, 1), (0, 2), (0, 3)]
  expect pairs_of(network.as_of(2).links()) == [(1, 2), (1, 3)]
  expect network.stays()[0] == Stay { joined_at: 1, left_at: 2 }
  expect network.stays()[4] == Stay { joined_at: 3, left_at: none }
}

// Draws a partner as a node that reconnects would. It's here because it needs the private tables.
pub fn next_stranger(edit network: Network<Role>, node: Node, edit rng: Rng) -> Node? {
  network.tables.add_new_nodes(network.topology)
  network.tables.pick_stranger(network.topology, node, edit rng)
}
