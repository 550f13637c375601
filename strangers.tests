import random
import ./calls { Call, make_call }
import ./helpers { Role, expect_counts, two_sides }
import ./netgrow { Network, Newcomer, Pairing, Recipe, next_stranger }

type CallThatKeepsTheHub = Call where it is not :go_back(_) | :go_back_anywhere | :rebuild
type Calls = List<CallThatKeepsTheHub> where it.size <= 10

// Nodes 0 and 1 are pages. Of 400 people, the first two follow page 1, and the rest page 0.
fn crowded_page(pairing: Pairing<Role>) -> Network<Role> {
  var network = Network.new(pairing)
  for _ in 0..2 { _ = network.add_node(:page) }
  for at in 0..400 { network.link(network.add_node(:person), Int(at < 2)) }
  network
}

// How often each node is drawn as page 0's new partner.
fn wins(edit network: Network<Role>, rounds: Size, edit rng: Rng) -> Map<Node, Int> {
  var counts = Map<Node, Int>()
  for _ in 0..rounds {
    counts.increment(next_stranger(edit network, 0, edit rng) else break)
  }

  counts
}

test "a hub's few strangers are all found, and nobody else is, whatever edits come between" (
  calls: Calls,
  has_two_sides: Bool,
  seed: Int,
) {
  pairing = if has_two_sides { two_sides() } else { Pairing<Role>.unrestricted() }
  var network = crowded_page(pairing), rng = random.new(seed)
  followers = [2, 3, 4, 5, 6, 7]
  first_calls: Calls = [:add(:bot)]
  for call in first_calls + calls {
    match call {
      // Only the hub's own links change who its strangers are.
      :toggle(at, _) => if network.is_present(followers[at]) {
        (a, b) = if at % 2 == 0 { (0, followers[at]) } else { (followers[at], 0) }
        if not network.unlink(a, b) { network.link(a, b) }
      }

      // More nodes come and go than are present, and the hub stays.
      :grow(_) => {
        _ = network.add_node(:person)
        for _ in 0..500 { expect network.leave(network.add_node(:person)) }
      }
      else => make_call(edit network, call, followers, edit rng)
    }

    free = network.present_nodes().filter(node => {
      node != 0 and not network.are_linked(0, node) and pairing.allows(:page, network.kind(node))
    })

    expect wins(edit network, 500, edit rng).keys().sorted() == free
  }
}

test "a hub's few strangers are drawn by their present links plus one" {
  var network = crowded_page(Pairing.unrestricted()), rng = random.new(1)
  before = wins(edit network, 7000, edit rng)
  expect_counts([before[1], before[2], before[3]], [3000, 2000, 2000], margin: 150)

  expect network.unlink(1, 3)
  after = wins(edit network, 5000, edit rng)
  expect_counts([after[1], after[2], after[3]], [2000, 2000, 1000], margin: 150)
}

test "a page that everyone follows replaces each leaver with the newcomer" {
  var network = Network.new(two_sides()), rng = random.new(1)
  page = network.add_node(:page)
  for _ in 0..400 { network.link(page, network.add_node(:person)) }

  links = each(0, 1)
  newcomers: List<Newcomer<Role>> = [Newcomer { kind: :person, links }]
  network.grow(
    1000,
    Recipe { newcomers, leaving: 1.0, never_leave: [:page], reconnecting: 1.0 },
    edit rng,
  )
  expect network.degree(page) == 400 and network.present_count() == 401
  expect network.lifetimes().count(life => life.cause is :reconnecting(_)) == 1000 * (1 - links)
}
