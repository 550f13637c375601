// Times builds for people, pages and groups, where nearly every link has to have a person, though
// pages may be linked to groups too.

import netgrow { Network, Newcomer, Pairing, Recipe }
import random { Rng }
import ../test/support { check }

data Request { kind: Text, links: Int }

const orders: List<List<Text>> = [
  ["person", "page", "group"],
  ["person", "group", "page"],
  ["page", "person", "group"],
  ["page", "group", "person"],
  ["group", "person", "page"],
  ["group", "page", "person"],
]

fn rules() -> Pairing<Text> {
  Pairing<Text>.except([("person", "person"), ("page", "page"), ("group", "group")])
}

fn requests_of(site: Network<Text>) -> List<Request> {
  List.filled_by(site.node_count(), node => Request {
    kind: site.kind(node),
    links: site.degree(node),
  })
}

fn grown_requests(count: Size, edit rng: Rng) -> List<Request> {
  recipe = Recipe<Text> {
    newcomers: [
      Newcomer { kind: "person", share: 2, links: 2 },
      Newcomer { kind: "page", links: 0 },
      Newcomer { kind: "group", links: 0 },
    ],
  }

  var site = Network.new(rules())
  for kind in ["page", "group"] { _ = site.add_node(kind) }
  site.grow(count, recipe, edit rng)
  requests_of(site)
}

// The lowest pages and the lowest groups, `count` of each, ask for one more link.
fn with_more_links(take requests: List<Request>, count: Size) -> List<Request> {
  var seen = Map<Text, Int>()
  for edit request in requests {
    seen.increment(request.kind)
    if request.kind != "person" and seen[request.kind] <= count { request.links += 1 }
  }

  requests
}

fn build_within(limit: Duration, requests: [Request], edit rng: Rng) -> Network<Text> {
  kinds = requests.map(request => request.kind)
  start = Clock.monotonic()
  site = Network.from_degrees(rules(), kinds, requests.map(request => request.links), edit rng)
  taken = Clock.monotonic() - start
  Console.print("{kinds.size} nodes, from a {kinds[0]} to a {kinds[kinds.size - 1]}: {taken}")
  check(taken < limit, "the list is built within {limit}")
  check(requests_of(site) == requests, "every node has its count")
  site
}

fn build_in_each_order(requests: [Request], page_group_links: Size, edit rng: Rng) {
  sorted = orders.map(
    order => requests.sorted_by(
      request => order.find(request.kind) else panic("an order has every kind")
    )
  )
  for list in [copy requests] + sorted {
    site = build_within(5s, list, edit rng)
    between = site.links()
      .count(link => site.kind(link.low) != "person" and site.kind(link.high) != "person")
    check(between == page_group_links, "{page_group_links} links join a page to a group")
  }
}

fn main() {
  for seed in 1..=3 {
    var rng = random.new(seed)
    requests = grown_requests(100_000, edit rng)
    build_in_each_order(requests, 0, edit rng)
    build_in_each_order(with_more_links(requests, 100), 100, edit rng)
  }

  var rng = random.new(1)
  requests = grown_requests(400_000, edit rng)
  totals = orders[0].map(kind => requests.filter(each => each.kind == kind).sum(each => each.links))
  check(totals == [399_922, 200_074, 199_848], "the seed gives the totals that it always has")
  _ = build_within(30s, requests, edit rng)
}
