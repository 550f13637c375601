# Notes

## Open questions
None.

## Rules that must always hold
1. No node is linked to itself, and no two nodes are linked twice.
2. No link joins two kinds that my rules keep apart.
3. Shuffling leaves every node with exactly the number of links that it had.
4. A network built from my link counts gives every node exactly its count.
5. Without pairing restrictions, my link counts are refused only if no simple network has them.
   With them, I'm told that my rules bar a list only if no network has it under those rules.
6. The history is the whole story: replaying it gives who was present, and their links, at any step.
7. The same calls and random numbers give me the same network and history. That holds from the
   start, for a network and its copy, and for two that were both taken as of a step and have the
   same rules, kinds and history. Those two needn't agree with the original.
8. A copied link goes to a node that the one named in its cause was linked to at that moment.
9. Popularity goes by each present node's current number of links plus one, whatever calls came
   before.
10. A node that has left has no links, and no later call gives it one. It keeps its number and kind.
11. A merge removes only the first node's links, and each link that it makes joins the second node
    to a former neighbor of the first.
12. A program that uses any of the package's calls can be released from its own project.

## Other rules
- A newcomer makes fewer links than its recipe says only when no other node may be linked to it, as
  happens to the first few.
- Copying and triangle closing look at 32 random candidates before they give way to popularity, and
  the history then gives popularity as the cause. A newcomer that may copy a peer first looks at 32
  more among its peers' neighbors. Its peers are always found, however rare they are.
- Rewiring happens after a newcomer has made its links, in the same step, and may move one of those.
  If 32 random candidates give no new partner, the link stays.
- If a recipe has several faults, I'm told the first of these: its shares, its habits' weights, and
  its chances of rewiring, leaving and reconnecting.
- Linking a node that has left fails with a reason that names it, or the first given if both have.
  That comes after "no such node", and before the other reasons.
- No habit, rewiring or shuffle picks a node that has left, and it uses up none of a search's tries.
- In growth, nobody leaves if no node but the newcomer may.
- A leaver's former neighbor looks at 32 random others among them before it gives way to popularity,
  and takes its turn even if another has just linked to it. These links set off no rewiring.
- A departure or a merge doesn't read the whole network or its history, or make the next newcomer
  do so.
- A shuffle's history has first the links that went, and then those that came. It takes a step even
  if nothing moved.
- A shuffle swaps the ends of two links at a time, or of up to 16 where the rules block that.
- A negative link count is refused as impossible, and an empty list builds an empty network.
- It's the caller's mistake, and a panic, to ask for the kind, degree or neighbors of a node that
  doesn't exist, or to ask `as_of` for a step that hasn't happened.
