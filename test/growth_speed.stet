// Times growth in networks where a few hubs hold nearly all the popularity.

import netgrow { Network, Newcomer, Pairing, Recipe }
import random { Rng }
import ./support { Role, check }

const early_links = 2_000_000
const late_links = 100_000

fn time_to_add(
  edit site: Network<Role>,
  count: Size,
  newcomer: Newcomer<Role>,
  edit rng: Rng,
) -> Duration {
  start = Clock.monotonic()
  site.grow(count, Recipe { newcomers: [newcomer] }, edit rng)
  Clock.monotonic() - start
}

// Everyone follows all of a site's first pages. Then more pages open, and more people join, who
// make a twentieth as many links. The early people's time is the yardstick, to suit any machine.
fn late_pages(first_pages: Size, more_pages: Size, links: Size, edit rng: Rng) {
  var site = Network.new(Pairing<Role>.only([(:person, :page)]))
  for _ in 0..first_pages { _ = site.add_node(:page) }
  early_person = Newcomer<Role> { kind: :person, links: first_pages }
  early = time_to_add(edit site, early_links / first_pages, early_person, edit rng)

  for _ in 0..more_pages { _ = site.add_node(:page) }
  late = time_to_add(edit site, late_links / links, Newcomer { kind: :person, links }, edit rng)
  Console.print("{first_pages} pages, {more_pages} more, {links} links each: {early}, then {late}")
  check(late <= early * 4, "growth doesn't slow down once the hubs are taken")
}

fn main() {
  var rng = random.new(1)
  for first_pages in [5, 20, 100] {
    // The new pages hold from none of the popularity to a fifth of it.
    for more_pages in [0, 500, 50_000, 500_000] {
      late_pages(first_pages, more_pages, 2 * first_pages, edit rng)
    }
  }
}
