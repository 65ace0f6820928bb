# Notes

## Open questions
The spec is a short brief, so these were decided without its owner.
- **What is the traffic across a link?** Here it's the number of pairs of nodes whose path uses the link, with each pair counted once. If nodes have weights, a pair counts as the product of its two.
- **Who is the winner?** The node with the lowest score, on a score that the caller chooses. A tie goes to the lowest node number. The tree can also be rebuilt around any node that the caller names.
- **What does a node with no branches get?** The spec names three functions and no neutral value, so `finish` gets `none` there.
- **Is a tree with no nodes a tree?** No. It has no root and no winner, so it's refused.
- **Should weights be refused if their total doesn't fit, even though every answer would?** They are. On two nodes with weights `[Int.max_value(), 1]`, `traffic` and `total_distances` fail with `too_large`, though no answer is above the largest Int. The alternative is to add weights up in 128 bits.
- **Should a negative length or weight be refused?** It is, since it's usually a marker for "unknown". The alternative is to allow it, as for a link that pays a rebate. A partial total could then overflow where no answer does.

## Rules that must always hold
1. If my combining function ignores order and grouping, each node's answer is what I'd get from a separate fold rooted there.
2. On the same terms, each side of a link is what I'd get by cutting the link and folding that part, rooted at the link's end.
3. My functions are called a number of times that's linear in the number of nodes, even when one node has thousands of neighbors.
4. Input with a loop or a disconnected part is refused, and every real tree is accepted.
5. The rebuilt tree has the root that I asked for, and exactly the links that I gave. Its `children` and `order` have each node in its place, once.
6. A ready-made fold gives me exact numbers, or else it fails. It never gives a wrong one, and only fails for a negative amount, or for an answer or a total weight that doesn't fit in an Int.

## Other rules
- Input with several faults is refused for the first of these: no nodes, a link to a node that doesn't exist, a loop, a disconnected part.
- A negative length is reported before a negative weight, and either before a number that's too large.
- A link from a node to itself is a loop, and so is a second link between the same two nodes.
- The order in which the three functions are called isn't promised, and nor is the order in which branches are combined.
- A node counts as being 0 away from itself, so it can be its own farthest node if it's alone or all lengths are 0.
- A score that holds a NaN never wins, unless they all do. Then node 0 wins.
- A rebuilt tree lists each node's children in order of their numbers.
