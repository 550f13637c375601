# netgrow
netgrow is a Stet package that grows synthetic networks with hubs and cliques like real ones. Use it
when you need such a network to test a social feature or a routing idea. It can also build or
shuffle a network so that each node has an exact number of links, which is called its degree.

Each node has a kind, and you say which kinds may be linked. No network ever has a self-link, a
duplicate link or a link that your rules forbid. Every network keeps the history of its nodes and
links, so you can see it as it was at any step.

## A first network
Add the package to your project with `stet add PATH/TO/netgrow local/netgrow`. This program grows a
site of people and pages, in which no page is linked to another. Save it as src/main.stet, and run
it with `stet run`.

```stet
import random
import local/netgrow { Habits, Network, Newcomer, Pairing, Recipe }

type Role = person | page  // Any key can be a kind, such as a Text or an Int.

fn main() {
  rules = Pairing<Role>.except([(:page, :page)])
  recipe = Recipe<Role> {
    newcomers: [Newcomer { kind: :person, share: 9, links: 4 }, Newcomer { kind: :page, links: 1 }],
    habits: Habits { popularity: 1, copying: 2, triangle_closing: 2 },
    rewiring: 0.1,
  }

  var site = Network.new(rules), rng = random.new(7)  // The same seed gives the same network.
  site.grow(1000, recipe, edit rng)

  Console.print("{site.node_count()} nodes have {site.links().size} links.")
  Console.print("Node 0 has {site.degree(0)}, and had {site.as_of(100).degree(0)} at step 100.")
  Console.print("The average clustering is {site.average_clustering().to_fixed(2)}.")
}
```

It prints:

```text
1000 nodes have 3670 links.
Node 0 has 42, and had 17 at step 100.
The average clustering is 0.29.
```

Nodes are numbered from 0, in the order that they join. A link has no direction, and nor does a rule
about a pair of kinds.

demo/main.stet is a longer example, which compares the habits and prints part of a timeline. Build
it with `stet build demo/main.stet -o tmp/demo`, and run `tmp/demo`.

## Growing
`grow(count, recipe, edit rng)` adds newcomers to any network, one in each step. The recipe's
`newcomers` say which kinds arrive. A kind's `share` is how often it arrives, compared with the
others, and `links` is how many links it makes.

For each of its links, a newcomer draws one of the recipe's habits by their weights.

| Habit | The newcomer links to | It makes |
|-|-|-|
| `popularity` | Any node, with a chance in proportion to its degree plus one | Hubs |
| `copying` | A node that its first neighbor, or else a peer, is linked to | Cliques, or shared tastes |
| `triangle_closing` | A friend of any of its friends | Cliques |

If a newcomer's kind may not be linked to itself, and copying finds nobody among its first
neighbor's links, it copies a peer: another node of its kind that's linked to that neighbor. So with
only person-page links, a person follows the pages of other people who follow its first page. The
link's cause names the peer.

A first link is always made by popularity, and so is one for which the habit finds nobody. So the
other habits do nothing if newcomers make one link each, and triangle closing does nothing if the
rules just make two sides.

`rewiring` is the chance, for each new link, that some link has one end moved to a random node. That
makes shortcuts and loosens cliques, and it can cut a node off.

A recipe needs a share above 0, a habit whose weight is above 0, and chances that are from 0 to 1.
Otherwise `grow` fails with a `RecipeError`, and leaves the network alone.

## Building from degrees
`Network.from_degrees` takes a kind and a degree for each node, and builds a random network with
exactly those. The two lists have to be the same size, or it panics.

```stet
import random
import local/netgrow { Network, Pairing }

fn main() {
  var rng = random.new(7)
  rules = Pairing<Text>.except([("page", "page")])
  kinds: List<Text> = ["page", "page", "person", "person", "person"]
  site = Network.from_degrees(rules, kinds, [2, 1, 2, 2, 1], edit rng)
  for link in site.links() { Console.print("{link.low}-{link.high}") }

  _ = Network.from_degrees(rules, kinds, [2, 2, 1, 1, 0], edit rng) catch e { Console.print("{e}") }
}
```

It prints:

```text
0-3
0-2
1-2
3-4
the pairing rules bar these link counts: node 0's kind asks for 4 links, and its partners for 2
```

`from_degrees` fails with the first of these that applies. All but `:impossible` need pairing
restrictions. You can print a failure, or read it as data.

| Failure | What it means |
|-|-|
| `:impossible(reason)` | No simple network has the degrees, whatever the rules. |
| `:barred(:node_asks_too_much(shortage))` | A node asks for more links than there are other nodes that it may be linked to. |
| `:barred(:kind_asks_too_much(shortage))` | A kind that may not be linked to itself asks for more links than all its partners ask for together. |
| `:not_found` | The search gave up. |

`:barred` comes before any search, and means that no network has the degrees under your rules. Its
`Shortage` holds the lowest such `node`, and the two numbers as `asked` and `available`.

After `:not_found` a network may still exist, and a larger `patience` searches for longer. That's
the last argument, and it's 50 by default. The search first sweeps the network for the shortest
routes to the missing links, until `patience` sweeps in a row, or at most 8, have gained none. It
then tries at random, until it has gained none in `patience` tries for each node and link. A
patience of 0 means no search.

A build ends with a shuffle of ten rounds, or its hubs would be linked to each other far more often
than by chance. For some networks [that's too few](#when-ten-rounds-are-too-few).

## Shuffling
`shuffle` rearranges a network's links at random, and keeps every node's degree and your rules.
Compare a network with its shuffle to see which of its patterns the degrees alone don't explain.

```stet
import random
import local/netgrow { Habits, Network, Newcomer, Pairing, Recipe }

fn describe(site: Network<Text>) {
  clustering = site.average_clustering().to_fixed(2)
  Console.print("Node 0 has {site.degree(0)} links, and the clustering is {clustering}.")
}

fn main() {
  recipe = Recipe<Text> {
    newcomers: [Newcomer { kind: "person", links: 3 }],
    habits: Habits { triangle_closing: 1 },
  }

  var site = Network.new(Pairing<Text>.unrestricted()), rng = random.new(7)
  site.grow(1000, recipe, edit rng)
  describe(site)
  site.shuffle(edit rng)
  describe(site)
}
```

It prints:

```text
Node 0 has 90 links, and the clustering is 0.60.
Node 0 has 90 links, and the clustering is 0.03.
```

A shuffle works in rounds, each of which tries as many swaps of links' ends as there are links. It
runs ten, which [can be too few](#when-ten-rounds-are-too-few), and `shuffle(edit rng, 100)` runs a
hundred. The history gets only the net change.

## Leaving
A node can leave as the network grows, or when you call `leave(node)`.

```stet
import random
import local/netgrow { Network, Newcomer, Pairing, Recipe }

fn main() {
  var rng = random.new(7), mesh = Network.new(Pairing<Text>.unrestricted())
  gateway = mesh.add_node("gateway")
  growing = Recipe<Text> { newcomers: [Newcomer { kind: "router", links: 3 }] }
  mesh.grow(999, growing, edit rng)

  // A busy router fails for each that joins, and about half of its neighbors make a new link.
  failing =
    Recipe { ..growing, leaving: 1.0, leavers: :hubs, never_leave: ["gateway"], reconnecting: 0.5 }
  mesh.grow(5000, failing, edit rng)
  Console.print("{mesh.present_count()} of {mesh.node_count()} are present")  // 1000 of 6000

  if mesh.leave(gateway) { Console.print("the gateway left at step {mesh.step_count}") }
}
```

A node that has left keeps its number and kind, has no links, and never gets another. The history
has the removal of each link, with the cause `:leaving(node)`, and then `:left(node)`.

`leaving` is the chance that one other node leaves after each newcomer's links and rewiring. It's
drawn from the kinds that aren't in `never_leave`.

| `leavers` | A node's chance is in proportion to | As when |
|-|-|-|
| `:anyone`, the default | 1 | Routers fail at random |
| `:hubs` | Its degree plus one | A network is attacked |
| `:loners` | 1 / (its degree plus one) | The friendless quit |

`reconnecting` is the chance that each of that leaver's former neighbors makes one new link. It
picks evenly among the other former neighbors, or by popularity if it finds none that it can be
linked to. Either way, the cause is `:reconnecting(leaver)`. Nobody reconnects after `leave`. Both
chances are 0 by default. With `reconnecting` at 1 every lost link is replaced, so a steady
population gets ever denser, and its steps take longer.

## Merging
`merge(node, into)` makes the first node leave and gives its links to the second, in one step.

```stet
import local/netgrow { Network, Pairing }

fn main() {
  var site = Network.new(Pairing<Text>.unrestricted())
  for _ in 0..5 { _ = site.add_node("account") }
  for (a, b) in [(1, 4), (0, 1), (2, 3), (0, 4)] { site.link(a, b) }

  gained = site.merge(1, 2)  // Node 1 leaves, and node 2 takes over its links to 0 and 4.
  Console.print("node 2 gained {gained} links at step {site.step_count}")  // 2 links at step 10
}
```

The history has the first node's departure, just as for `leave`, and then each link that the second
gains, lowest neighbor first, with the cause `:merging(node)`. The two may be of different kinds,
and each keeps its number and kind. Nobody reconnects, and nothing is rewired.

The second node may gain fewer links than the first had. A link between the two is dropped, and so
is one to a neighbor that they share. **So is one to a node that the second's kind may not be linked
to,** and the merge still succeeds.

A merge fails with a `MergeError`, which is the first of `:no_such_node(node)`, `:has_left(node)`
and `:same_node` that applies. If a reason fits both nodes, it names the first. A merge that fails
takes no step, and leaves the network alone.

## Calls
| Call | What it does |
|-|-|
| `Pairing.unrestricted()`, `.only(pairs)`, `.except(pairs)` | Says which kinds may be linked. |
| `Network.new(pairing)` | Starts an empty network. Its nodes will be numbered from 0. |
| `Network.from_degrees(pairing, kinds, degrees, edit rng, patience = 50)` | Builds a random network with exactly those degrees. |
| `grow(count, recipe, edit rng)` | Adds newcomers to any network. |
| `shuffle(edit rng, rounds = 10)` | Rearranges the links, and keeps every degree. |
| `add_node(kind)`, `link(a, b)`, `unlink(a, b)`, `leave(node)` | Edits by hand. An illegal link fails with its reason. The last two return false if nothing happened. |
| `merge(node, into)` | Makes the first node leave, and gives its links to the second. Returns how many that gained. |
| `node_count()`, `kind(node)`, `degree(node)`, `neighbors(node)`, `are_linked(a, b)`, `links()` | Reads the network. The count includes nodes that have left. |
| `pairing()` | Returns the network's rules. Their `allows(a, b)` says whether two kinds may be linked. |
| `is_present(node)`, `present_count()`, `present_nodes()` | Says who hasn't left. |
| `average_clustering()` | Measures how cliquish the present nodes are, from 0 to 1. |
| `history`, `step_count` | Lists every change, with its step and cause. Each newcomer, hand edit, merge, shuffle or build is one step. |
| `lifetimes()` | Says when and why each link was made, and when it was removed. |
| `stays()` | Lists the steps at which each node joined and left. |
| `as_of(step)` | Returns the network as it was then. |

## Time and memory
| Job | How long it takes |
|-|-|
| Growing a million nodes with three million links | About 2 seconds |
| Shuffling that network, or building it from degrees | About 45 seconds |
| 200,000 calls of `grow(1, …)` | Under a second |
| Replacing 300,000 nodes, with 3 links each and `reconnecting` at 0.5 | 1 or 2 seconds in a population of 1,000, and about 4 in one of 300,000 |
| Replacing the 100,000 oldest of 300,000 nodes by merges, with a newcomer before each | About 3 seconds |
| `average_clustering`, for a million nodes with 3 links each | About 2 seconds |
| `average_clustering`, for 10,000 nodes with 500 links each | 2 or 3 seconds |

Growing, shuffling or building a million such nodes needs about 1 GB. Each draw looks at every kind,
so keep to a few hundred kinds.

You can call `grow(1, …)` in a loop, with `add_node`, `link` and `unlink` in between. Only the first
`grow` after a shuffle, a build or `as_of` reads the whole network. A link is slower if the newcomer
is already linked to nodes that hold nearly all the popularity. A loop whose edits kept it that way
took 0.5 seconds for 200,000 calls, and 5 for 800,000.

Growing and hand edits get no slower as more nodes leave. Memory does grow, since the history keeps
everything, and a kind still counts toward the few hundred once its nodes have all left. `links`,
`shuffle` and the first `grow` after a shuffle pass over every node that ever joined, and `stays`,
`lifetimes` and `as_of` read the history.

On average, a merge's time goes by the first node's number of links. Like any removal, it clears out
a table once about half of the links or nodes in it have gone.

In a build, a search that succeeds usually adds little time, whichever kind comes first. But a list
that no network has under your rules, and that isn't barred, gets the whole search, even between two
sides. For a million nodes, that refusal can take minutes.

## Going back to try a change
**Growing from `as_of(step)` doesn't repeat the original run, even with the same random numbers.**
It has the same nodes, links and history, and the odds are the same, but a given number may draw
another node. In one trial, only 49 of 300 new links agreed. A shuffle may differ too.

These do give the same results from the same calls and random numbers:
- A network and a copy of it.
- Two networks that were both taken by `as_of`, and have the same rules, kinds and history.

So to try one change fairly, go back for both runs, and don't compare with the original:

```stet
import random
import local/netgrow { Network, Newcomer, Pairing, Recipe }

fn main() {
  recipe = Recipe<Text> { newcomers: [Newcomer { kind: "router", links: 3 }] }
  var rng = random.new(7), mesh = Network.new(Pairing<Text>.unrestricted())
  mesh.grow(1100, recipe, edit rng)

  for seed in 1..=10 {
    var baseline = mesh.as_of(1000), baseline_rng = random.new(seed)
    var changed = mesh.as_of(1000), changed_rng = random.new(seed)
    _ = changed.leave(0)  // Without this, the two runs would be the same.

    baseline.grow(100, recipe, edit baseline_rng)
    changed.grow(100, recipe, edit changed_rng)
    Console.print("node 1 has {baseline.degree(1)} links, or {changed.degree(1)} if node 0 leaves")
  }
}
```

The change also shifts which nodes later numbers draw, so part of any difference is still chance.
Compare over many seeds before you call it an effect.

## When ten rounds are too few
`shuffle` runs ten rounds unless you ask for more, and `from_degrees` always ends with ten. **For
both, that's too few if:**
- Nearly everyone is linked to the same few hubs, however sparse the network is.
- Nearly every pair is linked.
- The rules put more than about ten kinds in a row or a ring. From about 16 in a row, even many more
  rounds may leave two allowed kinds unlinked.

Nothing fails, but the result is still much like what the shuffle started from, so you could put a
real pattern down to chance. Where 100,000 people all follow the same 5 pages, ten rounds keep about
950 of 1,000 friendships, 100 rounds keep about 670, and 2,000 keep a few.

To tell whether your network needs more rounds, shuffle it again for ten and then a hundred times as
many, and watch the figure that you care about:

```stet
import random
import local/netgrow { Network, Pairing }

fn main() {
  var rng = random.new(1), site = Network.new(Pairing<Text>.unrestricted())
  people = List.filled_by(2000, _ => site.add_node("person"))
  for _ in 0..5 {
    page = site.add_node("page")
    for person in people { site.link(person, page) }
  }

  friendships = List.filled_by(40, at => (people[2 * at], people[2 * at + 1]))
  for (a, b) in friendships { site.link(a, b) }

  for rounds in [10, 100, 1000, 10_000] {
    var shuffled = copy site
    shuffled.shuffle(edit rng, rounds)
    kept = friendships.count(((a, b)) => shuffled.are_linked(a, b))
    Console.print("{rounds} rounds keep {kept} of the 40 friendships")  // 39, 10, 0 and 0
  }
}
```

If the figure drifts by more than it varies between seeds, go on until it settles, and use that many
rounds. Also count, as above, how many of the links that matter to you are kept. A figure can look
settled only because they've barely begun to move. Don't go by the share of all links that are kept,
since a hub that's linked to everyone keeps its links in any shuffle.

For a build, do the same with the network that `from_degrees` returns. If it needs more rounds, call
`shuffle` with that many after each build.

## What's proved
Stet's prover has checked these statements for every input, within the limits under "Where the
proofs stop".

**Every network**
- It has no self-link, duplicate link or forbidden pairing, and no call changes its rules or a
  node's kind.
- A node that has left has no links, and no later call gives it one or brings it back.
- A call that's refused leaves the network alone.

**Editing by hand**
- `link` accepts every legal link, and no other.
- `leave` accepts just the present nodes. It removes that node and its links, and nothing else.
- `merge` accepts just two different nodes that are present. It removes the first node and its
  links, and nothing else.
- A merge links the second node to each of the first's former neighbors where that's legal. It makes
  no other link, and returns how many it made.

**Growing**
- `grow` accepts just the recipes that have a share above 0, a habit whose weight is above 0, and
  all three chances from 0 to 1.
- It makes nobody leave if the chance of leaving is 0. It never removes a node of a kind in
  `never_leave`, or a newcomer in its own step.
- A copied link goes to a node that the one named in its cause was linked to at that moment.
- The link counts that are kept for popularity are right for every present node, whatever calls came
  before. That partners are drawn in proportion to those counts plus one is only tested.

**Shuffling and building**
- A shuffle leaves every node's degree as it was, and the same nodes present.
- A network from `from_degrees` has exactly the degrees and kinds that were asked for.
- Without pairing restrictions, `from_degrees` builds every list that a simple network has, and
  refuses all others.
- With them, it says `:impossible` only if no simple network has the list, and `:barred` only if no
  network has it under your rules. It may say `:not_found` though a network exists.

**The history**
- Replaying it gives exactly the network's present nodes and links. Its steps are in order, and each
  change was legal when it was made.
- Each hand edit, merge, newcomer, shuffle or build is one step.
- `add_node`, `link` and `unlink` each record their one change. `leave` records the removal of each
  link, and then the departure. A merge records the same, and then its new links. The cause of each
  of those removals and new links names the node that left.
- A step's history never changes once the step has ended. So `as_of(step)` has the nodes,
  departures, kinds, links and history that the network had then.

**Where the proofs stop:**
- The code is generic in the kind, and the proofs are checked for sample types of kind, such as the
  demo's. They take the claims of Stet's own libraries as given.
- "Without pairing restrictions" means `Pairing.unrestricted()` or `.except([])`, and not other
  rules that happen to allow every pair.
- `from_degrees` always ends, and its only panics are for lists of different sizes, or a total that
  overflows an Int. A test shows that huge counts are refused before they're added up, so that total
  would take billions of nodes.
- `as_of` never panics for a step that has happened.
- For the other calls, the proofs cover those that return or fail, and don't rule out a panic or
  a call that never ends.
- No proof covers running out of memory, or how long a call takes.

**Checked by the compiler:** `grow`, `shuffle` and `from_degrees` can't read the clock, or any
random numbers but yours. `merge` can't read the clock, or any random numbers at all.

**Checked on every call:** under pairing restrictions, `from_degrees` compares each node's degree
with the list, and that's what decides whether its search succeeded.

## What's only tested
The tests check each of these, and no proof covers them.
- How often a build's search succeeds, and how soon. If the rules just make two sides, a list that a
  network has needs no search.
- That every list with one of the two `:barred` reasons is refused before any search.
- That newcomers' kinds follow the recipe's shares, and that each makes as many of its links as it
  can.
- The odds of each choice that the habits and rewiring make, and the hubs and cliques that result.
- How often a node leaves while growing, and the odds of which one.
- Who reconnects to whom, and that a node goes without only if it can be linked to nobody. That
  includes a hub that's already linked to nearly everyone.
- That a leaver's neighbors lose their links, and reconnect, lowest first.
- That a merge's links come lowest neighbor first, and that merges and the newcomers after them stay
  fast in a large network.
- When a peer is copied, and that the node named is the first neighbor or a peer.
- How many rounds a shuffle or a build runs, and that they move links and mix them evenly. Evenness
  is counted on small networks, under every set of rules for three kinds.
- That growth stays fast when a few hubs hold nearly all the links, newcomers come one at a time,
  or many generations have left.
- The causes that growing, shuffling and building record, and that a shuffle records just its net
  change.
- `lifetimes`, `stays`, `average_clustering`, and which reason, node and numbers a refusal gives.
- That a copy goes on just as its original does, and so do two networks taken as of the same step.
- That a seed always gives the same network and history. Tests pin what some seeds give.
- That a program that uses the package can be released from its own project, with numbers, texts,
  records or variants as kinds. Its first release proves the package's claims again, which can take
  a minute.

## Working on the package
netgrow.stet has the public calls, and each file begins by saying what it's for. Most tests are in
the .tests file of the same name, and the scripts in test/ try large networks. A change has to pass
`stet prove --thorough` and `stet test --thorough --scripts`.

The checks in slow/ take too long for `stet test --scripts`. Run `slow/releases.sh` after any change
to the code or the examples above, and `stet run --release slow/three_kinds.stet` after one to the
builder.
