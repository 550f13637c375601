# Notes

## Open questions
- **Are links directed?** The spec doesn't say. Its "simple network" and single count for each node
  suggest not, so a link, and a rule about a pair of kinds, goes both ways.
- **May a list of link counts be refused under pairing restrictions, though a network has it?** The
  spec only promises an exact answer without restrictions. With them, the builder searches, and if
  it gives up it says so, and doesn't call the list impossible.

## Rules that must always hold
1. No node is linked to itself, and no two nodes are linked twice.
2. No link joins two kinds that my rules keep apart.
3. Shuffling leaves every node with exactly the number of links that it had.
4. A network built from my link counts gives every node exactly its count.
5. Without pairing restrictions, my link counts are refused only if no simple network has them.
6. The history is the whole story: replaying it gives the network as it was at any step.
7. The same inputs and random numbers give me the same network and history.
