// Computes a fold over a tree as seen from every node at once, in linear time.

pub module

import graph

// The code.
part fold, rooted, amounts, measures, hubs, serve, plan

// The terms that its claims are written in, and the lemmas that callers cite. Neither is compiled.
part terms/fold, terms/tree, terms/rooted, terms/measures, terms/serve, terms/ties, terms/plan
part terms/paths, terms/amounts, laws

// The proofs.
part proofs/bounds, proofs/peel, proofs/parts, proofs/paths, proofs/cuts, proofs/outline
part proofs/calls, proofs/counting, proofs/progress, proofs/combining, proofs/separate
part proofs/sums, proofs/weights, proofs/distances
part proofs/detours, proofs/offers, proofs/nearest, proofs/usual, proofs/ties, proofs/areas
part proofs/survey, proofs/covering, proofs/fewest, proofs/search

// An unrooted tree. Its nodes are numbered from 0, and a link's number is its index in `links`.
// Keep names, lengths and other data in your own lists, indexed by those numbers.
pub type Tree {
  pub readonly node_count: Size,
  pub readonly links: List<(Int, Int)>,
  // Every link, crossed toward node 0. A node is left only after all that lead into it.
  inward: List<Crossing>,
}
  claim @node_count == @links.size + 1 and @inward.size == @links.size
  claim are_in_range(@links) and is_peeling(@links, @inward, 0)

// A link, and a direction along it.
pub data Crossing { link: Size, from: Size, to: Size }

// Why some nodes and links aren't a tree. If there are several reasons, it's the first one here.
pub type NotATree =
  | no_nodes
  | no_such_node(Int)  // The first link that has an end outside the tree.
  | has_loop(Int)      // The first link whose ends the earlier links already connect.
  | disconnected(Int)  // The first node that has no path to node 0.

NotATree is Shown {
  fn text(self) -> Text {
    match self {
      :no_nodes => "a tree needs at least one node"
      :no_such_node(link) => "link {link} leads to a node that doesn't exist"
      :has_loop(link) => "link {link} closes a loop"
      :disconnected(node) => "node {node} isn't connected to node 0"
    }
  }
}

// Makes a tree of the nodes in `0..node_count`. Links can come in any order and either direction.
pub fn Tree.new(node_count: Int, links: [(Int, Int)]) -> Tree fails NotATree {
  claim if succeeds { result.node_count == node_count and result.links == links }
  claim succeeds == is_tree(node_count, links)
  claim if fails fault { is_first_fault(node_count, links, fault) }
  claim never panics
  claim terminates

  if node_count < 1 { fail :no_nodes }
  for link, (a, b) in links {
    if not (0 <= a < node_count and 0 <= b < node_count) { fail :no_such_node(link) }
  }

  proof if is_tree(node_count, links) { real_tree_has_no_fault(links, node_count) }
  proof has_one_link_fewer(links, node_count)

  // This comes before anything is allocated for the nodes, since their count may be absurd.
  if links.size != node_count - 1 { fail find_fault(node_count, links) }

  inward = peel(links, 0) else fail find_fault(node_count, links)
  proof peeled_is_tree(links, inward)
  Tree { node_count, links, inward }
}

// The links that a node still has. Once there's only one, `xor` is its number, so finding it takes
// no list of neighbors.
data Remaining { count: Int = 0, xor: Int = 0 }

// Removes one leaf after another until only the root is left, and returns the link that each leaf
// hung by. It returns none if it runs out of leaves, as it does when there's a loop.
fn peel(links: [(Int, Int)], root: Size) -> List<Crossing>? {
  proved require are_in_range(links)
  claim if result is some(steps) { steps.size == links.size and is_peeling(links, steps, root) }
  claim if closes_no_loop(links, links.size) { result is not none }
  claim terminates

  spec var is_left = range_list(0, links.size).map(_ => true)
  var remaining = List.filled(links.size + 1, Remaining {}), inward = List<Crossing>()
  for link, (a, b) in links {
    invariant remaining.size == links.size + 1 and is_tally(remaining, links, is_left, link)

    remaining[a].change(link, 1)
    remaining[b].change(link, 1)
  }

  for start in 0..remaining.size {
    invariant remaining.size == links.size + 1 and are_clear_of(links, is_left, inward)
    invariant is_tally(remaining, links, is_left, links.size) and is_peeling(links, inward, root)
    invariant inward.size + is_left.count(it => it) == links.size

    // No leaf is left behind, so links only remain at the end if there's a loop.
    invariant every node in 0..start { node == root or remaining[node].count != 1 }

    var leaf = start
    while leaf != root and remaining[leaf].count == 1 {
      invariant remaining.size == links.size + 1 and are_clear_of(links, is_left, inward)
      invariant is_tally(remaining, links, is_left, links.size) and is_peeling(links, inward, root)
      invariant inward.size + is_left.count(it => it) == links.size and 0 <= leaf <= links.size
      invariant every node in 0..=start {
        node == root or node == leaf or remaining[node].count != 1
      }

      decreases is_left.count(it => it)

      proof finds_last_link(links, is_left, leaf, links.size)
      link = remaining[leaf].xor
      (a, b) = links[link]
      parent = if a == leaf { b } else { a }
      remaining[a].change(link, -1)
      remaining[b].change(link, -1)
      inward.push(Crossing { link, from: leaf, to: parent })
      leaf = parent

      spec rest = is_left.with_item_at(link, false)
      prove every node, tally in remaining {
        tally.count == count_left(links, rest, node, links.size)
          and tally.xor == xor_left(links, rest, node, links.size)
      } by {
        removes_link(links, is_left, link, node, links.size)
      }

      spec is_left = rest
    }
  }

  proof if closes_no_loop(links, links.size) { has_a_leaf(links, is_left, root) }
  if inward.size == links.size { inward } else { none }
}

fn Remaining.change(edit self, link: Int, amount: Int) {
  @count += amount
  @xor ^= link
}

// Says what's wrong with links that are known not to make a tree.
fn find_fault(node_count: Int, links: [(Int, Int)]) -> NotATree {
  proved require node_count >= 1 and are_within(links, node_count)
  proved require not (closes_no_loop(links, links.size) and reaches_all(links, node_count))
  claim is_first_fault(node_count, links, result)

  // Nodes are numbered again as they're met, so that memory depends only on the links.
  var numbers = Map<Int, Int>(), parts = graph.UnionFind.new()
  numbers[0] = 0
  for link, (a, b) in links {
    invariant numbers.get(0) == 0 and has_same_parts(links, link, numbers, parts)
    invariant closes_no_loop(links, link)

    first = numbers.get_or_insert(a, numbers.size)
    second = numbers.get_or_insert(b, numbers.size)
    prove has_same_parts(links, link, numbers, parts)
    if not parts.union(first, second) { return :has_loop(link) }
  }

  proof stays_in_range(links, links.size, node_count, 0)
  for node in 1..node_count {
    invariant has_same_parts(links, links.size, numbers, parts) and reaches_all(links, node)

    number = numbers.get(node) else return :disconnected(node)
    if parts.find(number) != parts.find(0) { return :disconnected(node) }
  }

  panic("links that connect every node without a loop were taken for something other than a tree")
}
