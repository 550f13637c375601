import ./helpers { Role, expect_true_history, expect_well_formed }

test "a link is refused with its reason" {
  var network = Network<Role>.new(Pairing<Role>.except([(:page, :page)]))
  ann = network.add_node(:person)
  news = network.add_node(:page)
  shop = network.add_node(:page)
  network.link(news, ann)
  expect network.link(ann, ann) fails :self_link
  expect network.link(ann, news) fails :duplicate
  expect network.link(news, shop) fails :forbidden_pairing
  expect network.link(ann, 3) fails :no_such_node(3)
  expect network.link(-1, ann) fails :no_such_node(-1)
  expect network.links() == [Link { low: ann, high: news }]
}

// There are few of these, so that edits often name the same nodes. Some don't exist.
type Pick = Int where -1 <= it <= 4
type Edit = add(Role) | link(Pick, Pick) | unlink(Pick, Pick)

test "edits agree with a plain list of links" (forbidden: List<(Role, Role)>, edits: List<Edit>) {
  var network = Network<Role>.new(Pairing<Role>.except(forbidden))
  var kinds = List<Role>(), links = List<(Int, Int)>()
  for change in [Edit.add(:person), :add(:page), :add(:person)] + edits {
    match change {
      :add(kind) => {
        expect network.add_node(kind) == kinds.size
        kinds.push(kind)
      }
      :link(a, b) => {
        pair: (Int, Int) = (min(a, b), max(a, b))
        is_allowed = 0 <= pair.0 < pair.1 < kinds.size
          and not links.has(pair)
          and not forbidden.has((kinds[a], kinds[b]))
          and not forbidden.has((kinds[b], kinds[a]))

        if is_allowed {
          network.link(a, b)
          links.push(pair)
        } else {
          expect network.link(a, b) fails _
        }
      }
      :unlink(a, b) => {
        pair: (Int, Int) = (min(a, b), max(a, b))
        expect network.unlink(a, b) == links.has(pair)
        links.retain(other => other != pair)
      }
    }

    expect network.links().map(link => (Int(link.low), Int(link.high))).sorted() == links.sorted()
    expect_well_formed(network, forbidden)
  }

  expect_true_history(network)
}

test "a link that comes back has two lifetimes" {
  var network = Network<Role>.new(Pairing<Role>.unrestricted())
  ann = network.add_node(:person)
  bo = network.add_node(:person)
  network.link(ann, bo)
  expect network.unlink(bo, ann)
  expect not network.unlink(bo, ann)
  network.link(bo, ann)

  link = Link.between(ann, bo)
  expect network.lifetimes() == [
    Lifetime { link, cause: :by_hand, made_at: 3, removed_at: 4 },
    Lifetime { link, cause: :by_hand, made_at: 5, removed_at: none },
  ]

  expect network.as_of(0).node_count() == 0
  expect network.as_of(3).are_linked(ann, bo) and not network.as_of(4).are_linked(ann, bo)
}

test "failures say what was wrong" {
  expect "{LinkError.no_such_node(7)}" == "the network has no node 7"
  expect "{RecipeError.no_habits}" == "the recipe needs a habit whose weight is above 0"
  expect "{BuildError.impossible(:too_few_partners(3))}"
    == "no network has these link counts: the nodes with 3 or more links have too few partners"
}
