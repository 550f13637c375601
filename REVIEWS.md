# Reviews

## 2027-01-07: independent review

### Bugs, both fixed
1. **Some rules made a "random" network come in separate pieces.** Keep people from bots and pages
   from pages, and ask `from_degrees` for 100 people with 4 links, 100 pages with 2 and 100 bots
   with 6. About 89 links should join people to pages. There were none, for any seed and after any
   number of shuffles.
2. **Growth took quadratic time once a newcomer had linked to all the hubs.** With 100,000 people
   following 20 pages, and 50,000 new pages, 2,500 more people with 40 links each took 8 seconds.
   They now take 0.2.

### Put to the owner, and since settled
Items 2 and 3 are fixed, and so is the slow refusal in item 1. The rest stay, and README.md warns of
them.
1. **Under restrictions, `from_degrees` can miss a network that exists.** Give node i of 30 the kind
   i % 3, keep kinds 0 and 2 apart, and link each allowed pair with i + j >= 30. That network's own
   degrees get `:not_found` 20 times in 20, and 15 times with 100 times the patience. So did 3 of 60
   sparse networks of 3,000 nodes, in which three hubs were linked to everyone allowed. A list that
   the rules plainly bar, with two sides whose totals differ, takes 10 seconds to refuse at 100,000
   nodes. An exact method (Edmonds's matching) would settle both, but is a large piece of work.
2. **Copying does nothing between two sides, with no warning.** A recipe of just copying made all
   the links of 5,000 people and pages by popularity. A newcomer could instead copy the pages of
   someone who follows its first page.
3. **Growing one newcomer at a time is quadratic.** 40,000 calls of `grow(1, …)` take 12 seconds,
   where one call takes under 0.1. A network could keep its tables between calls, at the cost of
   memory, and of every edit having to keep them right.
4. **Ten rounds don't mix every built network.** Two builds of 100 nodes with 97 links each had 39
   of their 100 unlinked pairs in common, where chance gives 2. With 12 kinds in a row, and one link
   for each node, some pairs of kinds got 694 links and others 306, where each should get about 500.
   With 20 in a row, the network stays in pieces. The builder could choose its rounds by the input,
   and take longer, though the last case would need another method.

### What the claims permit
They rule out an illegal link, a wrong degree, a false history and a wrong `:impossible`. They'd
still hold if `grow` made no links, if `shuffle` moved none, or if `from_degrees` said `:not_found`
to every list under restrictions, and they don't bound time. Tests cover those, as README.md says.

### Tried, with nothing found
- README.md's example from another project, which can't change a network except by its calls.
- Rebuilding some 45,000 grown networks of 12 to 20,000 nodes, under random rules for 3 to 6 kinds.
- 30,000 random runs of 30 calls, with lists of texts as kinds and the largest weights. None
  panicked, or made a forbidden link.
- README.md's times for growing and shuffling a million nodes.
