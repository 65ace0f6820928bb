# reroot
This Stet package asks the same question from every node of a tree, and gets all the answers in linear time. The question is a *fold*: a recursion that works from the leaves to a root. Use it to choose a hub in a branching network, or whenever you'd otherwise run the same recursion from each possible root. It can also serve a network from several hubs, and plan where to build more.

## A first example
Run these commands in this folder, to make a project beside it that imports the package:

```sh
package=$PWD
stet new ../app tool empty
cd ../app
stet add "$package" local/reroot
```

Put this program in the new project's src/main.stet. It asks how many links it is from each node to the farthest one.

```stet
import local/reroot { Tree }

fn main() {
  // 0 - 1 - 2 - 3, with 4 also linked to 2.
  tree = Tree(5, [(0, 1), (1, 2), (2, 3), (4, 2)])
  heights = tree.fold<Int, Int>(
    (height, _crossing) => height + 1,     // Cross a link.
    (a, b) => max(a, b),                   // Combine branches.
    (_node, branches) => branches else 0,  // Finish a node.
  )

  Console.print("From each node: {heights.answers}")
  Console.print("From nodes 0 and 1, if their link is cut: {heights.sides[0]}")
}
```

Then `stet run src/main.stet` prints:

```text
From each node: [3, 2, 2, 3, 3]
From nodes 0 and 1, if their link is cut: (0, 2)
```

The other examples on this page run in the same way. [What's proved](#whats-proved) and [what's only tested](#whats-only-tested) are at the end.

## Making a tree
`Tree(node_count, links)` makes a tree. It fails with `NotATree` if there are no nodes, a link leads nowhere or closes a loop, or a node is disconnected. The failure names that link or node.

Nodes are numbered from 0, and a link's number is its place in your list. Keep names and other data in your own lists, indexed by those numbers. demo/main.stet does that to place clinics among some villages.

In any call on a tree, a list of the wrong size panics, and so does a root, hub, usual hub or site that isn't a node.

## Writing a fold
`fold(cross, combine, finish)` returns `answers`, with one for each node as the root, and `sides`, with a pair for each link. A fold has two types, written `fold<Answer, Branch>`, which are often the same.
- `cross(answer, crossing)` carries a part's answer over link `crossing.link`, from node `crossing.from` to node `crossing.to`, and returns a branch. The two directions can differ.
- `combine(a, b)` merges branches of one node. It needs no inverse and no neutral value, so `max` will do. **It has to ignore order and grouping.** A sum of floats only nearly does, so its last bits may differ from a separate fold's.
- `finish(node, branches)` returns the answer at a node. `branches` is none if there aren't any.

For a link `(a, b)`, `sides[link].0` is the fold of a's part with a as its root, once the link is cut, and `.1` is the same for b. If one of your functions fails, the fold stops and passes the failure on.

With m links, there are 2m calls of `cross`, 3m + 1 of `finish` and at most 3m of `combine`, whatever the tree's shape. Nothing is recursive, so depth is no problem.

**Keep branches small.** The fold keeps a partial combination at each link, so a branch that grows as it's combined takes quadratic time and memory. A list with an Int for each neighbor takes about 800 MB at a node that has 10,000.

## Choosing one hub
The package comes with three ready-made folds, and can rebuild the tree around the node that wins.

```stet
import local/reroot { Tree }

fn main() {
  tree = Tree(5, [(0, 1), (1, 2), (2, 3), (4, 2)])
  lengths = [4, 1, 2, 7]
  totals = tree.total_distances(lengths)
  rooted = tree.rooted_at_lowest(totals)
  Console.print("The totals are {totals}, so the hub is {rooted.root}.")
}
```

```text
The totals are [28, 16, 15, 21, 36], so the hub is 2.
```

| Call | What it gives |
|-|-|
| `total_distances(lengths, weights)` | For each node, the sum of its distances to the others, each multiplied by the other's weight. |
| `farthest_nodes(lengths)` | For each node, the `node` that's farthest from it, and its `distance`. |
| `traffic(weights)` | For each link, the number of pairs of nodes whose path uses it. A pair counts as the product of its weights. |
| `rooted_at(node)` | The tree rebuilt around a node: each node's `parent()`, `up` link, `children` and `depth`, and a depth-first `order`. |
| `rooted_at_lowest(scores)` | The same, around the node with the lowest score. |

Each link has a length and each node has a weight. They're Ints, and are all 1 if you leave them out. A negative one is usually a marker for "unknown", so the call fails with `MeasureError`. It also fails if an answer doesn't fit in an Int, or if the total weight doesn't, even when every answer would.

A ready-made fold takes 0.1 to 0.3 s on a million nodes.

## Serving from several hubs
`serve(hubs, lengths, weights, usual_hubs)` sends each node to its nearest hub. Lengths and weights are as above. [Ties](#ties) says what happens if several hubs are equally near, and what `usual_hubs` is for.

```stet
import local/reroot { Tree }

fn main() {
  tree = Tree(5, [(0, 1), (1, 2), (2, 3), (4, 2)])
  lengths = [4, 1, 2, 7]
  service = tree.serve([0, 2, 4], lengths)
  Console.print("The nodes go to hubs {service.routes.map(route => route.hub)}.")
}
```

```text
The nodes go to hubs [0, 2, 2, 2, 4].
```

A node *counts* if its weight is above 0. Its *journey* is its distance to the nearest hub. The *longest journey* is among the nodes that count, and is 0 if none does. Order and repeats in a list of hubs or sites make no difference.

| Field of a `Service` | What it holds |
|-|-|
| `routes` | For every node, its `hub`, its `journey` and the `first_link` of its route, which is none if it's its own hub. |
| `areas` | For each hub, in order of number, the `hub` and the total `weight` that it serves. |
| `link_weights` | For each link, the total weight of the nodes whose routes cross it. |
| `total_journey` | The sum of each journey times its node's weight. |
| `worst_served` | The first counting node with the longest journey, or none if no node counts. |

Serving takes linear time, which is 0.1 to 0.2 s on a million nodes.

## Planning new hubs
A plan says where to build so that the longest journey is short. You give either a limit on that journey or a budget of hubs.

| Call | What it gives |
|-|-|
| `plan_for_limit(limit, lengths, weights, open, sites)` | The fewest new hubs that make the longest journey at most `limit`, and among those plans, one whose longest journey is least. |
| `plan_for_budget(budget, lengths, weights, open, sites)` | At most `budget` new hubs that make the longest journey least, and among those plans, one with the fewest. |

```stet
import local/reroot { Tree }

fn main() {
  tree = Tree(5, [(0, 1), (1, 2), (2, 3), (4, 2)])
  lengths = [4, 1, 2, 7]

  // With a hub open at node 0, where should more go so that nobody travels more than 3?
  plan = tree.plan_for_limit(3, lengths, open: [0])
  Console.print("Build at {plan.new_hubs}, for a longest journey of {plan.longest_journey}.")

  // And if there's only money for one, at node 1 or node 3?
  cheaper = tree.plan_for_budget(1, lengths, open: [0], sites: [1, 3])
  Console.print("Build at {cheaper.new_hubs}, for a longest journey of {cheaper.longest_journey}.")
}
```

```text
Build at [2, 4], for a longest journey of 2.
Build at [1], for a longest journey of 8.
```

A `Plan` has the `new_hubs`, in order of number, and the `longest_journey` to an open or new hub. The hubs in `open` stay, cost nothing and needn't be allowed sites. New ones go only at `sites`, which is every node if you leave it out, and no node if it's empty.

**A plan ignores total travel,** and uses weights only to see who counts: for two nodes that are 10 apart and weigh 1 and 100,000, it builds at the first, where people travel 1,000,000 in all, though the second would make that 10. To compare two plans' totals, work out `tree.serve(open + new_hubs, lengths, weights).total_journey` for each.

**A plan can succeed where serving from its hubs fails.** A plan ignores a node that doesn't count, but `serve` gives every node a journey, and fails with `too_large` if any of them doesn't fit in an Int.

A plan makes up to 64 linear passes, however many hubs it needs, and takes up to 4 s on a million nodes.

## When serving or planning fails
A call fails for the first of these that applies:

| Failure | When |
|-|-|
| `MeasureError.negative_length(link)`, then `.negative_weight(node)` | An amount is below 0. It names the first. |
| `HubError.negative_limit` or `.negative_budget` | The limit or the budget is below 0. |
| `HubError.no_hub` | You serve from an empty list, or plan for a budget where a node counts and no hub is open or can be opened. |
| `HubError.out_of_reach(node)` | A counting node has no open hub or allowed site within the limit. It names the first. |
| `MeasureError.too_large` | A number in the answer doesn't fit in an Int or, for `serve`, the total weight doesn't. No other distance causes a failure. |

## Ties
**A tie between nodes goes to the lowest number.** That settles the farthest node, the lowest score, the worst-served node and, unless you give usual hubs, the nearest hub. A hub is a node like any other, so it can be served by another that's 0 away, and then it serves nobody. If plans tie, the same input always gives the same one.

**Rounding can settle a tie between floating-point scores,** since `rooted_at_lowest` compares them exactly. If you fold total distances as floats on a line of 4 with lengths 0.3, 0.2, 0.1, nodes 1 and 2 score 0.8 and 0.7999999999999999 and node 2 wins, so use whole units where ties matter.

The rest of this section only matters if you give `serve` usual hubs.

### Keeping a usual hub
A node that's equally near to two hubs can keep the one that it has always used.

```stet
import local/reroot { Tree }

fn main() {
  // Every link is 1 long, so node 1 is as near to hub 0 as to hub 2.
  tree = Tree(5, [(0, 1), (1, 2), (2, 3), (4, 2)])
  plain = tree.serve([0, 2])
  kept = tree.serve([0, 2], usual_hubs: [none, 2, 2, 2, 2])
  Console.print("Without usual hubs: {plain.routes.map(route => route.hub)}")
  Console.print("With them: {kept.routes.map(route => route.hub)}")
}
```

```text
Without usual hubs: [0, 0, 2, 2, 2]
With them: [0, 2, 2, 2, 2]
```

`usual_hubs` has an entry for each node: its usual hub, or none. Any node may have one, even if it doesn't count or is a hub itself. A node's *first choice* is its usual hub if that's one of its nearest hubs, and otherwise the lowest of those. So a usual hub that's farther away, or isn't in `hubs`, is ignored. The list changes no journey, and causes no failure.

**Each hub's area stays one connected piece, even if that costs a node its first choice.** A node gets its first choice if that's also the first choice of every node on the way. Otherwise it chooses in the same way among the nearest hubs that it can join: itself, and the hubs of those neighbors whose routes don't come through it. So a village whose only road is through a tied junction goes where the junction does, whatever it weighs, and even if the junction has no usual hub. You should give junctions usual hubs too.

### The tie rule
If two nodes that are 0 apart would each go through the other, the rules above can allow more than one answer. The tie rule gives every node exactly one hub, on any input, and keeps all of those rules.

Of two hubs, the *better* for a node is the nearer, or in a tie its usual hub, or else the lower. Hang the tree from node 0, and go over it twice:
1. **Going up,** each node *picks* the best out of itself, if it's a hub, and the picks of the nodes just below it. It has no pick if there's no hub at or below it.
2. **Going down,** node 0 goes to its pick. Every other node goes to the better of its own pick and the hub that the node just above it goes to.

**The rule's limit is that a node passes up only its own pick.** So even node 0 can miss a usual hub that the other rules would allow. Take links (0, 1), (1, 2), (1, 3), all of length 0, and hubs 0, 2, 3:

| Node | Usual hub | Going up, it picks | Going down, it goes to |
|-|-|-|-|
| 0 | 3 | 0, out of 0 and 2 | 0 |
| 1 | none | 2, out of 2 and 3 | 0, out of 2 and 0 |
| 2 | 3 | 2 | 0, out of 2 and 0 |
| 3 | 3 | 3 | 3, out of 3 and 0 |

All four could have gone to hub 3, but node 1 doesn't pass it up. They do if you make it node 1's usual hub too.

### Opening another hub
**Opening a hub can move a tied node between two other hubs.** Take links (0, 1), (0, 2), (1, 3), (1, 4) with lengths 0, 5, 5, 5, where only node 0 has a usual hub, which is 4. With hubs 2 and 4, node 0 goes to hub 4. Open hub 3, and node 1 picks that in place of hub 4, so node 0 goes to hub 2. It can happen with no length of 0, too.

To avoid that, pass every node's present hub as its usual one: `usual_hubs: service.routes.map(route => some(route.hub))`. Then only those whose journey gets shorter move.

## What's proved
`stet prove` checks the claims behind this section. The terms that the claims use are defined in terms/, which has a file for each subject.

**Making a tree.** It's accepted exactly when it has at least one node, links only between its nodes, no loop and no disconnected part. It keeps the nodes and links that you gave, and a refusal names the first fault.

**The ready-made folds.** Each gives exactly the numbers in [their table](#choosing-one-hub). The claims state those as sums and comparisons over the paths between nodes, with no fold in them. A call succeeds exactly when no amount is negative, and the answers and the total weight fit in an Int. A negative amount is refused by naming the first one.

**A rebuilt tree.** It has the root that you asked for. Every other node hangs from its parent by one of the tree's links, one level deeper, and no link is left out. `children` has just the nodes that hang from a node, in order, and `order` has every node once, depth first. For Int and float scores, `rooted_at_lowest` rebuilds the tree around the first node with the lowest. A NaN never wins over a number, and node 0 wins if every score is a NaN.

**Serving.** The claims on `Tree.serve`, in serve.stet, are labeled with these names, and with *Failures* and *No panics* from below:
- *Nearest hub.* Each node goes to one of its nearest hubs, with the right journey and first link.
- *Connected areas.* Every node along its route has that same hub.
- *Lowest hub.* If the list of usual hubs is left out, or every entry is none, each node goes to the lowest of its nearest hubs.
- *First choice.* A node gets its [first choice](#keeping-a-usual-hub) if that's also the first choice of every node on the way.
- *Best hub left.* Otherwise it may lose its usual hub, even in a tie. It gets the best hub that it can join, given where its neighbors went.
- *Tie rule.* Every node goes to the hub that [the tie rule](#the-tie-rule) gives it, and that rule allows no other.
- *Totals.* The other fields of a `Service` are exactly as in their table.

**Usual hubs.** With any list of them, every journey, their sum and the worst-served node are the same as without it, and so is any failure.

**Opening hubs.** If you add hubs, keep the same lengths and weights, and pass every node's present hub as its usual one, a node moves exactly when its journey gets shorter.

**A plan.** Its new hubs are allowed sites, in order and with no repeats. It keeps to your limit or budget, and states its true longest journey. No other list of allowed sites beats it, on the first aim or, in a tie, on the second.

**Failures.** Serving and planning fail exactly when one of the reasons in [their table](#when-serving-or-planning-fails) applies, and with the first that does.

**No panics.** Making or rebuilding a tree, the ready-made folds, serving and planning never panic, given lists of the right size and roots, hubs, usual hubs and sites that are nodes.

**A fold of your own,** when it returns:
- If `combine` ignores order and grouping, each node's answer and both sides of each link equal a separate recursive fold (`separate_fold`, in terms/fold.stet). If your functions can fail or panic, the separate fold uses *models* of them. A model always returns, and gives the same result whenever your function returns, as `+%` does for `+`. Then it's the model of `combine` that has to ignore order and grouping.
- Whatever `combine` does, every node goes into each answer exactly once, and only a side's own nodes go into that side.
- It makes the number of calls given above. The proof counts the calls that go through three helpers in fold.stet. That there are no others is only tested.

Those proofs only cover the types that this package folds with. The match with separate folds is proved for a copy of the example at the top of this page, for the demo's fold, and for any functions, even ones that can fail, with a `Text` answer and a `List<Int>` branch. To prove something about another fold, cite a lemma from laws.stet in a function of your own:

| Lemma | What it shows |
|-|-|
| `equals_separate_folds` | The results equal separate folds. See `count_people` in demo/main.stet, and test/importer.sh. |
| `counts_each_node_once` | If each function keeps a result right for a set of nodes, the answers are right for the whole tree. The ready-made folds are proved this way, as is `last_nodes` in test/importer.sh. |
| `never_stops` | The fold doesn't fail, if no function fails on such results. |

**A fold whose function fails** stops there, and passes that failure on. It never fails otherwise. That's proved for one fold, `sizes` in proved.stet, all three of whose functions can fail.

**`fold` itself** never panics or runs forever, unless one of your functions does. That's proved for any functions with a `Text` answer and a `List<Int>` branch. For others, write `claim never panics` on the function that calls it.

## What's checked as it runs
A list of the wrong size, or a root, hub, usual hub or site that isn't a node, panics. Nothing checks that your `combine` ignores order and grouping, unless you prove it.

## What's only tested
- Folds whose functions have effects, such as changing a variable. The claims about answers leave those out.
- That a ready-made fold reports an overflow as `too_large`, and not as another `MeasureError`.
- That order and repeats in `open` or `sites` don't change which of several tied plans you get.
- Scores of other types, and the wording of each refusal.
- Time. The proofs count calls of your functions, and not other work. test/large.stet runs each call on a million nodes, and prints how long it took.

The tests also compare trees, folds, rebuilt trees and services with plain versions, and plans with every choice of sites on up to 9 nodes. That would catch a slip in the terms that the claims are written in.
