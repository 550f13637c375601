# Reviews

## 2027-01-07: independent review

### Bugs, both fixed
1. **Some rules made a "random" network come in separate pieces.** Keep people from bots and pages
   from pages, and ask `from_degrees` for 100 people with 4 links, 100 pages with 2 and 100 bots
   with 6. About 89 links should join people to pages. There were none, for any seed and after any
   number of shuffles.
2. **Growth took quadratic time once a newcomer had linked to all the hubs.** With 100,000 people
   following 20 pages, and 50,000 new pages, 2,500 more people with 40 links each took 8 seconds.
   They now take 0.2.

### Put to the owner, and since settled
Items 2 and 3 are fixed, and so is the slow refusal in item 1. The rest stay, and README.md warns of
them.
1. **Under restrictions, `from_degrees` can miss a network that exists.** Give node i of 30 the kind
   i % 3, keep kinds 0 and 2 apart, and link each allowed pair with i + j >= 30. That network's own
   degrees get `:not_found` 20 times in 20, and 15 times with 100 times the patience. So did 3 of 60
   sparse networks of 3,000 nodes, in which three hubs were linked to everyone allowed. A list that
   the rules plainly bar, with two sides whose totals differ, takes 10 seconds to refuse at 100,000
   nodes. An exact method (Edmonds's matching) would settle both, but is a large piece of work.
2. **Copying does nothing between two sides, with no warning.** A recipe of just copying made all
   the links of 5,000 people and pages by popularity. A newcomer could instead copy the pages of
   someone who follows its first page.
3. **Growing one newcomer at a time is quadratic.** 40,000 calls of `grow(1, …)` take 12 seconds,
   where one call takes under 0.1. A network could keep its tables between calls, at the cost of
   memory, and of every edit having to keep them right.
4. **Ten rounds don't mix every built network.** Two builds of 100 nodes with 97 links each had 39
   of their 100 unlinked pairs in common, where chance gives 2. With 12 kinds in a row, and one link
   for each node, some pairs of kinds got 694 links and others 306, where each should get about 500.
   With 20 in a row, the network stays in pieces. The builder could choose its rounds by the input,
   and take longer, though the last case would need another method.

### What the claims permit
They rule out an illegal link, a wrong degree, a false history and a wrong `:impossible`. They'd
still hold if `grow` made no links, if `shuffle` moved none, or if `from_degrees` said `:not_found`
to every list under restrictions, and they don't bound time. Tests cover those, as README.md says.

### Tried, with nothing found
- README.md's example from another project, which can't change a network except by its calls.
- Rebuilding some 45,000 grown networks of 12 to 20,000 nodes, under random rules for 3 to 6 kinds.
- 30,000 random runs of 30 calls, with lists of texts as kinds and the largest weights. None
  panicked, or made a forbidden link.
- README.md's times for growing and shuffling a million nodes.

## 2027-01-08: review after leaving and merging

No bug was found.

### For the owner to decide
1. **A merge across kinds can lose every link, and still succeed.** Allow only person-page links,
   give a page 1,000 followers, and merge it into one of them. The call returns 0, and no links
   remain. A harmless merge, of two nodes with the same neighbors, returns 0 too. README.md warns of
   this, and NOTES.md asks whether such a merge should be refused.
2. **Growing from `as_of` doesn't repeat the original run, even with the same random numbers.** Grow
   1,000 nodes with 3 links from seed 7, and take `as_of(1000)`, whose history and links are the
   same. Grow 100 more on each, from seed 1. Only 49 of the 300 new links agree, where a copy of the
   network agrees in all. Someone who goes back to try one change would take that for its effect.
   README.md doesn't say so. Should the runs agree, or is a warning enough?
3. **A two-sided list that no network has can still take minutes to refuse.** Allow only person-page
   links. Of 500,000 pages, one asks for 500,000 links, one for 1 and the rest for 2. Of 500,000
   people, one asks for none and the rest for 3, so the first page is a follower short. That gets
   `:not_found` after 120 seconds, or 5 at a tenth of the size. You asked that such lists be searched
   as before, but between two sides no search or `patience` can help.

### What the claims permit
They fix which links `leave` and `merge` remove and make, but not their order. They'd still hold if
`grow` made nobody leave or reconnect, gave newcomers the wrong kinds, or ignored the link counts
that it keeps for popularity. Tests cover those.

### Tried, with nothing found
- README.md's three examples, from another project.
- 6,000 random runs of 50 calls, against a separate model. They mixed growth, hand edits, 42,000
  merges, shuffles and going back by `as_of`, under random rules for 1 to 4 kinds. They included
  nodes that had left, the least and greatest Int as nodes, and newcomers that want a trillion links.
  The histories, refusals, `stays`, `lifetimes` and clustering all agreed, and nothing panicked.
- The odds in those runs of popularity, each way of leaving and both ways of reconnecting, over at
  least 39,000 draws each.
- 100 calls of `grow(1, …)` against one call for them all, which gave the same history.
- Growing 50,000 and 200,000 nodes, replacing them, merging down to 500 and growing again, for 27
  mixes of rules, leavers and kinds that never leave. Nothing took quadratic time.
- A gateway whose million neighbors leave or merge into it until 1,000 remain. Later growth is about
  as fast as if there had only ever been 1,000.
- Rebuilding the degrees of 12 networks with three kinds, after turnover and merges.
- README.md's warning about `reconnecting` at 1. Replacing 50,000 nodes in a population of 1,000
  takes 5 seconds and leaves 153,000 links, against 0.06 seconds and 3,000 links at 0.5.

## 2027-01-08: second review, of releasing a caller, building and measuring

### Bugs
1. **A program that calls `from_degrees` can't be released.** Make a project by `stet new app tool`,
   and add this package as README.md says. Empty src/ and test/, save README.md's first example as
   src/main.stet, and run `stet release`. It should release, as the other two examples do, since
   SPEC.md asks for a package that other programs import. It fails, as does `stet prove --thorough`:
   "2 claims aren't proved (deps/local.netgrow/queues.stet:106, deps/local.netgrow/queues.stet:108)".
   A second try fails too, and so does a program that just builds
   `Network.from_degrees(Pairing<Int>.unrestricted(), [0, 0], [1, 1], edit rng)`. `stet run` and
   `stet build` work, and the package proves in its own folder, so the gate doesn't notice.
2. **`from_degrees` takes minutes or seconds on one list, by the order of its nodes.** Take people,
   pages and groups, and forbid just the links within each kind. Add a page and then a group by hand.
   From seed 1, grow 400,000 by popularity: people with a share of 2 and 2 links, then pages and
   groups, each with a share of 1 and no links. With the same generator, ask for that network's own
   kinds and degrees. It should take about 10 seconds, as it does to build them once nodes 0 and 5
   are swapped, so that a person comes first. It takes 244 seconds, and says `:not_found`. The
   refusal is allowed, but the time is quadratic: 4 seconds at 50,000 nodes, and 58 at 200,000. No
   hub is short of partners, since the largest has 3,930 links.
3. **`average_clustering` takes minutes where nodes have many links.** With no restrictions, grow
   10,000 nodes with 500 links each from seed 1, which takes 2 seconds. The call takes 140. It should
   take seconds: a caller's own count of triangles, from `neighbors`, gives the same answer in 7.
   For 20,000 nodes with 150 links each, it's 23 seconds against 1. README.md doesn't warn of this.

### For the owner to decide
1. **Ten rounds don't mix a sparse network in which nearly everyone follows a few hubs.** With no
   restrictions, link each of 100,000 people to the same 5 pages, and pair off 2,000 of them in 1,000
   friendships. A shuffle keeps 950 of those friendships, where 100 rounds keep 671, and 2,000 keep 3.
   Builds of its degrees from seeds 1 and 2 share 916 of 1,010. If each page has 90% of the people, a
   shuffle still keeps 380. Someone who compares with the shuffle would put the friendships down to
   chance. You chose to keep ten rounds, but README.md warns only of nearly complete networks and long
   rows of kinds. Is one more warning enough?

### Tried, with nothing found
- Releasing README.md's examples of leaving and merging from another project.
- Ints at their limits, empty and look-alike texts, tuples, records and variants as kinds, with
  repeats in the rules, newcomers and `never_leave`. All gave the same histories for one seed.
- Rebuilding 800 networks with 3 to 5 kinds of very different sizes, under random rules. All were
  built, and 200 more rounds moved under 3% of the links to other pairs of kinds.
- Growing and rebuilding 736 networks of 20,000 nodes, with rare kinds and newcomers that make no
  links. None was slow to grow. Three got `:not_found`, one of which led to bug 2.
- Builds of 18 grown networks' degrees, for each habit and three sets of rules. They were as mixed
  as after 500 more rounds.
- The times for 300 kinds against 3, and of `lifetimes` and `as_of` at three million links.
