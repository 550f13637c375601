// Grows a small social site with each habit in turn, and shows what the habit does to its shape.

import netgrow { Event, Habits, Network, Newcomer, Pairing, Recipe }
import random

type Role = person | page

// People befriend each other and follow pages, but pages don't follow pages.
fn site_rules() -> Pairing<Role> { Pairing<Role>.except([(:page, :page)]) }

fn grow_site(habits: Habits, rewiring: F64 = 0.0) -> Network<Role> {
  recipe = Recipe<Role> {
    newcomers: [Newcomer { kind: :person, share: 9, links: 4 }, Newcomer { kind: :page, links: 1 }],
    habits,
    rewiring,
  }

  var site = Network.new(site_rules()), rng = random.new(2027)
  site.grow(5000, recipe, edit rng)
  site
}

fn degrees_of(site: Network<Role>) -> List<Int> {
  List.filled_by(site.node_count(), node => site.degree(node))
}

fn print_row(title: Str, site: Network<Role>) {
  links = "{site.links().size}".pad_start(6)
  clustering = site.average_clustering().to_fixed(2).pad_start(11)
  hubs = degrees_of(site).sorted().last_items(3).reversed()
  Console.print("{title.pad_end(26)}{links} {clustering}  {hubs}")
}

fn describe(site: Network<Role>, event: Event) -> Text {
  match event.change {
    :joined(node) => "{site.kind(node)} {node} joins"
    :linked(link, cause) => "+ {link.low}-{link.high} by {cause}"
    :unlinked(link, cause) => "- {link.low}-{link.high} by {cause}"
    :left(node) => "{site.kind(node)} {node} leaves"
  }
}

fn main() {
  Console.print("5,000 nodes                links  clustering  largest hubs")
  print_row("popularity", grow_site(Habits { popularity: 1 }))
  print_row("copying", grow_site(Habits { copying: 1 }))
  print_row("triangle closing", grow_site(Habits { triangle_closing: 1 }))

  site = grow_site(Habits { popularity: 1, copying: 2, triangle_closing: 2 }, rewiring: 0.1)
  print_row("all three, with rewiring", site)

  var shuffled = copy site, rng = random.new(1)
  shuffled.shuffle(edit rng)
  print_row("  shuffled", shuffled)

  kinds = List.filled_by(site.node_count(), node => site.kind(node))
  rebuilt = Network.from_degrees(site_rules(), kinds, degrees_of(site), edit rng)
  print_row("  rebuilt from its degrees", rebuilt)
  print_row("  as of step 500", site.as_of(500))

  Console.print("\nIts last three steps:")
  for event in site.history.filter(each => each.step > site.step_count - 3) {
    Console.print("{event.step}  {describe(site, event)}")
  }
}
