# Notes

## Open questions
None.

## Rules that must always hold
1. If my combining function ignores order and grouping, each node's answer is what I'd get from a separate fold rooted there.
2. On the same terms, each side of a link is what I'd get by cutting the link and folding that part, rooted at the link's end.
3. My functions are called a number of times that's linear in the number of nodes, even when one node has thousands of neighbors.
4. Input with a loop or a disconnected part is refused, and every real tree is accepted.
5. The rebuilt tree has the root that I asked for, and exactly the links that I gave. Its `children` and `order` have each node in its place, once.
6. A ready-made fold gives me exact numbers, or else it fails. It never gives a wrong one, and only fails for a negative amount, or for an answer or a total weight that doesn't fit in an Int.
7. Every node is served by a nearest hub, and every node along its route is served by that same hub, so each hub's area is one connected piece. Usual hubs never split an area.
8. A plan builds only at allowed sites, keeps to my limit or budget, and states its true longest journey. No other plan beats it.
9. Serving and planning give me exact numbers, or else fail for the first of these that applies: a negative length, a negative weight, a negative limit or budget, no hub, a node that's out of reach, and a number in the answer (or, for serving, a total weight) that doesn't fit in an Int. A distance that's no part of the answer never causes a failure.
10. Nobody travels farther for a list of usual hubs. Every journey, the sum, and the node with the longest journey are just as they'd be without it, and it causes no new failure.
11. If I leave out the usual hubs, or every entry is none, a tie goes to the lowest hub number.
12. Every node goes to the one hub that README.md's tie rule gives it, however many hubs tie and however many lengths are 0.
13. If I open a hub and pass everyone's present hub as their usual one, only those whose journey gets shorter move.

## Other rules
- The traffic across a link is the number of pairs of nodes whose path uses it, with each pair counted once. If nodes have weights, a pair counts as the product of its two.
- The winner is the node with the lowest score, on a score that the caller chooses. A tie goes to the lowest node number. The tree can also be rebuilt around any node that the caller names.
- For a node with no branches, `finish` gets `none`.
- A tree with no nodes is refused.
- A negative length or weight is refused, since it's usually a marker for "unknown".
- `total_distances`, `traffic` and `serve` refuse weights whose total doesn't fit in an Int, even if every answer would, as with `[Int.max_value(), 1]` on two nodes. A plan only asks whether each weight is above 0, so it accepts them.
- Input with several faults is refused for the first of these: no nodes, a link to a node that doesn't exist, a loop, a disconnected part.
- A negative length is reported before a negative weight, and either before a number that's too large.
- A link from a node to itself is a loop, and so is a second link between the same two nodes.
- The order in which the three functions are called isn't promised, and nor is the order in which branches are combined.
- A node counts as being 0 away from itself, so it can be its own farthest node if it's alone or all lengths are 0.
- A score that holds a NaN never wins, unless they all do. Then node 0 wins.
- A rebuilt tree lists each node's children in order of their numbers.
- A node's first choice is its usual hub if that's one of its nearest hubs, and otherwise the lowest of those. Any node may have a usual hub, even if it doesn't count or is a hub itself.
- A node gets its first choice if that's also the first choice of every node on the way. So everyone does, unless that would break rule 7.
- Otherwise a node chooses in the same way among the nearest hubs that it can join: itself, and the hubs of those neighbors whose routes don't come through it.
- Where first choices would split an area, the node that's farther along from the hubs gives way, whatever it weighs, and even if the node on its way has no usual hub.
- A hub is a node like any other, so it can be served by another that's 0 away. It's still listed, and serves a weight of 0.
- Serving gives a journey for every node, so it fails if one doesn't fit, even at a node that doesn't count. A plan ignores such a node.
- An empty list of sites allows none, which differs from leaving the list out.
- A hub, usual hub or site that isn't a node, or a list of the wrong size, panics even if the call would also have failed.
