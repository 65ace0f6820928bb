# Notes

## Open questions
None.

## Rules that must always hold
1. If my combining function ignores order and grouping, each node's answer is what I'd get from a separate fold rooted there. Each side of a link is what I'd get by cutting the link and folding that part, rooted at the link's end.
2. My functions are called a number of times that's linear in the number of nodes, even when one node has thousands of neighbors.
3. Input with a loop or a disconnected part is refused, and every real tree is accepted.
4. The rebuilt tree has the root that I asked for, and exactly the links that I gave. Its `children` and `order` have each node in its place, once.
5. The ready-made folds, serving and planning give me exact numbers, or else fail for the first of these that applies: a negative length, a negative weight, a negative limit or budget, no hub, a node that's out of reach, and a number in the answer (or, except in a plan, a total weight) that doesn't fit in an Int. A distance that's no part of the answer never causes a failure.
6. Every node is served by a nearest hub, and every node along its route is served by that same hub, so each hub's area is one connected piece. Among its nearest hubs, it goes to the one that README.md's tie rule gives it, however many tie and however many lengths are 0. That's the lowest if nobody has a usual hub. Usual hubs only settle ties: they never split an area, cause a failure, or change a journey, the sum of journeys or the worst-served node.
7. If I open a hub and pass everyone's present hub as their usual one, only those whose journey gets shorter move.
8. A plan builds only at allowed sites, keeps to my limit or budget, and states its true longest journey. No other plan beats it.

## Other rules
- Input with several faults is refused for the first of these: no nodes, a link to a node that doesn't exist, a loop, a disconnected part.
- A link from a node to itself is a loop, and so is a second link between the same two nodes.
- The order in which a fold's three functions are called isn't promised, and nor is the order in which branches are combined.
- Traffic counts each pair of nodes once, and not once in each direction.
- A node counts as being 0 away from itself, so it can be its own farthest node if it's alone or all lengths are 0.
- A score that holds a NaN anywhere, as a tuple may, is treated as a NaN.
- A rebuilt tree lists each node's children in order of their numbers.
- A hub, usual hub or site that isn't a node, or a list of the wrong size, panics even if the call would also have failed.
