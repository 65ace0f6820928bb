# Reviews

## 2027-01-07, after usual hubs (b43b0c7)
I found one small bug, and three things for the owner to decide.

### Bug: of two nodes that are 0 apart, the wrong one can get its way
**Input.** Three hubs are 0 away from a junction, node 1.

```stet
tree = Tree(4, [(0, 1), (1, 2), (1, 3)])
service = tree.serve([0, 2, 3], [0, 0, 0], usual_hubs: [3, none, 3, 3])
```

**Right answer.** The nodes' hubs are 3, 3, 3, 3. Node 0 wants hub 3, through node 1, and node 1 wants hub 0, through node 0. README.md and NOTES.md both say that the one that's fewer links from node 0 then gets its way. Of the 81 ways to give these nodes hubs, this is the only one that meets all of their rules.

**What it did.** The hubs are 0, 0, 0, 3, so node 1 gets its way, and nodes 0 and 2 lose their usual hub. The hubs serve 3, 0, 1 in place of 0, 0, 4, and the links carry 2, 1, 0 in place of 1, 1, 3. Journeys are right. Serving from just hubs 0, 3 does give 3, 3, 3, 3, so opening hub 2, which serves nobody, moves three nodes from hub 3 to hub 0.

The same rule is broken on a line of 3 with lengths 0, 0, hubs 0, 1, 2 and usual hubs 2, 0, 2, which gives 0, 0, 2. But there no answer meets all the rules: node 0 can only get its way if node 1 passes over a lower hub that it can join, itself.

### For the owner to decide
These are all documented, and I saw each happen.

1. **A tied village can still lose its usual hub,** though the ticket says that it keeps it (NOTES.md, questions 1 and 2). This needs no length of 0. Take the ticket's case 3, and make node 1 an empty junction, with weight 0 and no usual hub. The hubs are 0, 0, 2, 0, 2, 2, so node 3's 400 people move to the new hub for no shorter a journey, and nothing in the answer says so. It also works the other way: with usual hubs 0, 2, 2, 0, 2, 2, node 3 goes to hub 2, though it would have had its usual hub 0 with no list at all. Passing the hubs of an earlier `serve` for every node avoids both.
2. **A `combine` that depends on order or grouping gives no warning.** With `(a + b) / 2`, the same tree gave different answers when two nodes swapped numbers. SPEC.md allows that.
3. **A branch that grows takes quadratic memory.** A list with an Int for each neighbor took 780 MB on a star with 10,000 leaves. SPEC.md speaks of thousands of neighbors, but only promises a linear number of calls.

### What I tried
Everything ran from another project that imports the package.
- 200,000 random calls on up to 9 nodes, against a separate brute-force model: refusals, a fold that records every crossing, its numbers of calls, the ready-made folds, rebuilding, serving, and both plans. They had many ties, and amounts that were 0, negative or near the largest Int. All agreed. Where first choices would split an area, the model only asked for nearest hubs, connected areas and totals to match.
- Shuffling and repeating hubs and sites in 109,000 of those calls changed nothing. In 86,000 more, I opened or replaced a hub and passed the earlier hubs as usual ones. Nobody moved unless their hub closed or their journey got shorter.
- Scores that are floats, tuples, lists and records with a NaN in them, text and Bools. Absurd node counts, usual hubs of the wrong size, entries that aren't nodes, and a `finish` that fails at each of its calls in turn. All behaved as documented.
- A path, a star, a broom, a binary tree and a random tree of a million nodes, numbered at random. The ready-made folds and serving took up to about 0.2 s, rebuilding 0.8 s, and plans 3.6 s.

## 2027-01-07, a second look (5934f7b)
I found no new bug. The one above is still there, and reaches further than its examples show.

### The same bug, with hubs that are well apart
**Input.** Nodes 0, 1 and 2 are 0 apart, and each has a road of 5 to a different hub.

```stet
tree = Tree(6, [(0, 1), (1, 2), (0, 3), (2, 4), (1, 5)])
service = tree.serve([3, 4, 5], [0, 0, 5, 5, 5], usual_hubs: [5, none, 5, none, none, none])
```

**Right answer.** The hubs are 5, 5, 5, 3, 4, 5. Nodes 0 and 1 would each go through the other, so node 0 gets its way. Node 2 can then join its usual hub too.

**What it did.** The hubs are 3, 3, 3, 3, 4, 5. Without hub 4, nodes 0 to 2 do go to hub 5. Journeys are right.

One link of length 0 is enough for the case in which no answer meets all the rules. Take links (0, 1), (0, 2), (1, 3), (1, 4), lengths 0, 5, 5, 5 and hubs 2, 3, 4, where node 0's usual hub is 4. It gives 2, 2, 2, 3, 4, and node 0 could only get its way if node 1 passed over hub 3.

### For the owner to decide
I saw each of these happen. The first four follow from what's documented.

1. **One NaN can make node 0 the winner, with no warning.** Fold total distances as floats on a line of 5 with lengths 1, 1, 1, NaN. Every answer is a NaN, so `rooted_at_lowest` picks node 0, at the end of the line. An Int length of -1 for "unknown" would have been refused.
2. **Rounding can settle a tie between float scores.** With that fold on a line of 4 with lengths 0.3, 0.2, 0.1, nodes 1 and 2 should tie. They get 0.8 and 0.7999999999999999, so node 2 wins.
3. **Tied plans can differ greatly in total travel.** On a line of 2 with length 10 and weights 1, 100,000, a budget of 1 builds at node 0. People travel 1,000,000 in all, where node 1 would make it 10, with the same longest journey.
4. **A plan can succeed where serving it fails.** On a line of 3 with lengths 1, `Int.max_value()` and weights 5, 5, 0, a budget of 1 builds at node 0. Serving from there fails with `too_large`, for the journey of the node that doesn't count. A user might give that length to a closed road.
5. **Importers have to prove the package's claims again, if they rely on them.** `stet publish` passes, but says so, since `Tree`'s claim and several `proved require`s use terms from proofs/. My small importers took up to 15 s to prove. It also says that there's no LICENSE.

### What I tried
Everything ran from other projects that import the package, or on a copy of it.
- 40,000 random trees of 10 to 70 nodes, half in a JavaScript build and half in Wasm, against a separate model of the ready-made folds, rebuilding, serving and both plans. It found the best plans by dynamic programming. In 12,000, first choices would have split an area, and each node got the best hub that it could join. The bug above was the only mismatch, and never came up in 459 such clashes with just two hubs.
- On those trees, shuffling and reversing the links changed no node's hub and no plan for a budget. Dropping usual hubs that aren't nearest, or passing a service's own hubs back, gave the same service.
- Folds with optional answers and branches, a branch with no fields, an answer that can't be copied, and a fold inside a fold. Also 16 tasks that plan and serve on one tree at once.
- Refusing a million links that were chosen to be slow: rings, long chains of merges, and node numbers that are multiples of 2^42. Each took under 0.1 s. On a path and a star of a million nodes, a plan for a budget took 0.6 s in Wasm, and 13 to 18 s in JavaScript.
- Releasing the package and the README's example, and `stet prove deps`. In an importer, I proved claims with eight types of score, and `never panics` for two folds of my own and for calls that feed each other. All passed. Under `must only panic explicitly`, the README's example leaves two guards unproved: its `+ 1`, and the size of `totals`.
