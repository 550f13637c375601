import random
import ./helpers { Role, expect_counts, two_sides }
import ./netgrow { Network, Newcomer, Pairing, Recipe }

type Follower = Int where 2 <= it <= 7

type Edit =
  | toggle(Follower)
  | leave(Follower)
  | merge(Follower, Follower)
  | add(Role)
  | generations_pass
  | shuffle

type Edits = List<Edit> where it.size <= 10

// Nodes 0 and 1 are pages. Of 400 people, the first two follow page 1, and the rest page 0.
fn crowded_page(pairing: Pairing<Role>) -> Network<Role> {
  var network = Network.new(pairing)
  for _ in 0..2 { _ = network.add_node(:page) }
  for at in 0..400 { network.link(network.add_node(:person), Int(at < 2)) }
  network
}

// How often each node is drawn as page 0's new partner.
fn wins(edit network: Network<Role>, rounds: Size, edit rng: Rng) -> Map<Node, Int> {
  network.update_lottery()
  var counts = Map<Node, Int>()
  for _ in 0..rounds {
    counts.increment(network.draw_stranger(0, edit rng) else break)
  }

  counts
}

test "a hub's few strangers are all found, and nobody else is, whatever edits come between" (
  edits: Edits,
  has_two_sides: Bool,
  seed: Int,
) {
  pairing = if has_two_sides { two_sides() } else { Pairing<Role>.unrestricted() }
  var network = crowded_page(pairing), rng = random.new(seed)
  for change in [Edit.add(:bot)] + edits {
    match change {
      :toggle(node) => if network.is_present(node) {
        (a, b) = if node % 2 == 0 { (0, Int(node)) } else { (Int(node), 0) }
        if not network.unlink(a, b) { network.link(a, b) }
      }
      :leave(node) => _ = network.leave(node)
      :merge(node, into) => if network.topology.merge_refusal(node, into) is none {
        _ = network.merge(node, into)
      }
      :add(kind) => _ = network.add_node(kind)
      :generations_pass => {
        _ = network.add_node(:person)
        for _ in 0..500 { expect network.leave(network.add_node(:person)) }
      }
      :shuffle => network.shuffle(edit rng, 1)
    }

    free = network.present_nodes().filter(node => {
      node != 0 and not network.are_linked(0, node) and pairing.allows(:page, network.kind(node))
    })

    expect wins(edit network, 500, edit rng).keys().sorted() == free
  }
}

test "a hub's few strangers are drawn by their present links plus one" {
  var network = crowded_page(Pairing.unrestricted()), rng = random.new(1)
  before = wins(edit network, 7000, edit rng)
  expect_counts([before[1], before[2], before[3]], [3000, 2000, 2000], margin: 150)

  expect network.unlink(1, 3)
  after = wins(edit network, 5000, edit rng)
  expect_counts([after[1], after[2], after[3]], [2000, 2000, 1000], margin: 150)
}

test "a page that everyone follows replaces each leaver with the newcomer" {
  var network = Network.new(two_sides()), rng = random.new(1)
  page = network.add_node(:page)
  for _ in 0..400 { network.link(page, network.add_node(:person)) }

  links = each(0, 1)
  newcomers: List<Newcomer<Role>> = [Newcomer { kind: :person, links }]
  network.grow(
    1000,
    Recipe { newcomers, leaving: 1.0, never_leave: [:page], reconnecting: 1.0 },
    edit rng,
  )
  expect network.degree(page) == 400 and network.present_count() == 401
  expect network.lifetimes().count(life => life.cause is :reconnecting(_)) == 1000 * (1 - links)
}
