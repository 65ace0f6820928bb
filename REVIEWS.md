# Reviews

## 2027-01-07, after usual hubs (b43b0c7)
I found one small bug, and three things for the owner to decide.

### Bug: of two nodes that are 0 apart, the wrong one can get its way
**Input.** Three hubs are 0 away from a junction, node 1.

```stet
tree = Tree(4, [(0, 1), (1, 2), (1, 3)])
service = tree.serve([0, 2, 3], [0, 0, 0], usual_hubs: [3, none, 3, 3])
```

**Right answer.** The nodes' hubs are 3, 3, 3, 3. Node 0 wants hub 3, through node 1, and node 1 wants hub 0, through node 0. README.md and NOTES.md both say that the one that's fewer links from node 0 then gets its way. Of the 81 ways to give these nodes hubs, this is the only one that meets all of their rules.

**What it did.** The hubs are 0, 0, 0, 3, so node 1 gets its way, and nodes 0 and 2 lose their usual hub. The hubs serve 3, 0, 1 in place of 0, 0, 4, and the links carry 2, 1, 0 in place of 1, 1, 3. Journeys are right. Serving from just hubs 0, 3 does give 3, 3, 3, 3, so opening hub 2, which serves nobody, moves three nodes from hub 3 to hub 0.

The same rule is broken on a line of 3 with lengths 0, 0, hubs 0, 1, 2 and usual hubs 2, 0, 2, which gives 0, 0, 2. But there no answer meets all the rules: node 0 can only get its way if node 1 passes over a lower hub that it can join, itself.

### For the owner to decide
These are all documented, and I saw each happen.

1. **A tied village can still lose its usual hub,** though the ticket says that it keeps it (NOTES.md, questions 1 and 2). This needs no length of 0. Take the ticket's case 3, and make node 1 an empty junction, with weight 0 and no usual hub. The hubs are 0, 0, 2, 0, 2, 2, so node 3's 400 people move to the new hub for no shorter a journey, and nothing in the answer says so. It also works the other way: with usual hubs 0, 2, 2, 0, 2, 2, node 3 goes to hub 2, though it would have had its usual hub 0 with no list at all. Passing the hubs of an earlier `serve` for every node avoids both.
2. **A `combine` that depends on order or grouping gives no warning.** With `(a + b) / 2`, the same tree gave different answers when two nodes swapped numbers. SPEC.md allows that.
3. **A branch that grows takes quadratic memory.** A list with an Int for each neighbor took 780 MB on a star with 10,000 leaves. SPEC.md speaks of thousands of neighbors, but only promises a linear number of calls.

### What I tried
Everything ran from another project that imports the package.
- 200,000 random calls on up to 9 nodes, against a separate brute-force model: refusals, a fold that records every crossing, its numbers of calls, the ready-made folds, rebuilding, serving, and both plans. They had many ties, and amounts that were 0, negative or near the largest Int. All agreed. Where first choices would split an area, the model only asked for nearest hubs, connected areas and totals to match.
- Shuffling and repeating hubs and sites in 109,000 of those calls changed nothing. In 86,000 more, I opened or replaced a hub and passed the earlier hubs as usual ones. Nobody moved unless their hub closed or their journey got shorter.
- Scores that are floats, tuples, lists and records with a NaN in them, text and Bools. Absurd node counts, usual hubs of the wrong size, entries that aren't nodes, and a `finish` that fails at each of its calls in turn. All behaved as documented.
- A path, a star, a broom, a binary tree and a random tree of a million nodes, numbered at random. The ready-made folds and serving took up to about 0.2 s, rebuilding 0.8 s, and plans 3.6 s.
