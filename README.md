# reroot
Computes a fold over a tree as seen from every node at once, in linear time, along with the two sides of every link. Use it to choose a hub in a branching network, or whenever you'd otherwise run the same recursion from each possible root.

Add it with `stet add DIR local/reroot`, where DIR is this folder.

```stet
import local/reroot { Tree }

fn main() {
  // 0 - 1 - 2 - 3, with 4 also linked to 2.
  tree = Tree(5, [(0, 1), (1, 2), (2, 3), (4, 2)])
  lengths = [4, 1, 2, 7]

  totals = tree.total_distances(lengths)
  rooted = tree.rooted_at_lowest(totals)
  Console.print("{totals}, so the hub is {rooted.root}")  // [28, 16, 15, 21, 36], so the hub is 2

  // A fold of your own: how many links is it to the deepest node?
  heights = tree.fold<Int, Int>(
    (height, _crossing) => height + 1,     // Cross a link.
    (a, b) => max(a, b),                   // Combine branches.
    (_node, branches) => branches else 0,  // Finish a node.
  )

  Console.print("{heights.answers}")   // [3, 2, 2, 3, 3]
  Console.print("{heights.sides[0]}")  // (0, 2), at nodes 0 and 1 if their link is cut
}
```

Nodes are numbered from 0, and a link's number is its place in your list. Keep names and other data in your own lists, indexed by those numbers. demo/main.stet does that to place a clinic among some villages.

| Call | What it gives |
|-|-|
| `Tree(node_count, links)` | A tree. It fails with `NotATree`, which names the link that closes a loop or leads nowhere, or a node that's disconnected. |
| `fold(cross, combine, finish)` | `answers`, with one for each node, and `sides`, with a pair for each link. |
| `total_distances(lengths, weights)` | For each node, the sum of its distances to the others, each multiplied by the other's weight. |
| `farthest_nodes(lengths)` | For each node, the `node` that's farthest from it, and its `distance`. |
| `traffic(weights)` | For each link, the number of pairs of nodes whose path uses it. A pair counts as the product of its weights. |
| `rooted_at(node)` | The tree rebuilt around a node: each node's `parent()`, `up` link, `children` and `depth`, and a depth-first `order`. |
| `rooted_at_lowest(scores)` | The same, around the node with the lowest score. |

Lengths and weights are Ints, and are all 1 if you leave them out. A negative one fails with `MeasureError`, and so does an answer or a total weight that doesn't fit in an Int. Ties go to the lowest node number. Passing a list of the wrong size, or a root that isn't a node, panics.

## Writing a fold
A fold has two types, written `fold<Answer, Branch>`, which are often the same.
- `cross(answer, crossing)` carries a part's answer over link `crossing.link`, from node `crossing.from` to node `crossing.to`, and returns a branch. The two directions can differ.
- `combine(a, b)` merges branches of one node. It needs no inverse and no neutral value, so `max` will do. **It has to ignore order and grouping,** and nothing checks that it does. A sum of floats only nearly does, so its last bits may differ from a separate fold's.
- `finish(node, branches)` returns the answer at a node. `branches` is none if there aren't any.

For a link `(a, b)`, `sides[link].0` is the fold of a's part with a as its root, once the link is cut, and `.1` is the same for b. If one of your functions fails, the fold stops and passes the failure on.

With m links, there are 2m calls of `cross`, 3m + 1 of `finish` and at most 3m of `combine`, whatever the tree's shape. Nothing is recursive, so depth is no problem. A ready-made fold takes 0.1 to 0.3 s on a million nodes.

## What's proved
These hold for every call that returns.
- A tree that's accepted has the nodes and links that you gave, with no loop and no disconnected part.
- If `combine` ignores order and grouping, each node's answer and both sides of each link equal a separate recursive fold (`separate_fold`, in terms.stet). That's proved for any three functions that have no effects, and that can't fail or panic on any arguments, with Ints and with a Text answer and a List branch. It doesn't cover a `+` that could overflow.
- A fold that succeeds makes the number of calls given above.
- A rebuilt tree has the root that you asked for. Every other node hangs from its parent by one of the tree's links, one level deeper, and no link is left out.
- For Int and float scores, `rooted_at_lowest` picks the first node with the lowest.

## What's only tested
- That every real tree is accepted, and that a refusal names the right link or node. Every list of up to four links on up to five nodes is compared with a plain check, and larger trees are generated.
- The three ready-made folds, against walking every path, and at the edge of overflow.
- Folds whose functions could fail or overflow, and a rebuilt tree's `children` and `order`.
- That no call panics on valid input. test/large.stet runs each on a million nodes, and prints its time.
