import reroot { Crossing, Rooted, RootedNode, Tree }
import ./shapes { Shape, SmallCount, line, shuffled_tree }

test "a tree is rebuilt around the given node" {
  rooted = Tree(4, [(0, 1), (3, 1), (1, 2)]).rooted_at(2)
  expect rooted.root == 2 and rooted.order == [2, 1, 0, 3]
  expect rooted.nodes == [
    RootedNode { up: Crossing { link: 0, from: 0, to: 1 }, depth: 2 },
    RootedNode { up: Crossing { link: 2, from: 1, to: 2 }, children: [0, 3], depth: 1 },
    RootedNode { children: [1] },
    RootedNode { up: Crossing { link: 1, from: 3, to: 1 }, depth: 2 },
  ]
}

fn outline(rooted: Rooted, node: Int) -> List<Int> {
  [node] + rooted.nodes[node].children.flat_map(child => outline(rooted, child))
}

test "a tree rebuilt around any root has the same links" (
  shape: Shape,
  count: SmallCount,
  seed: u64,
) {
  tree = shuffled_tree(shape, count, seed)
  all_nodes = List.filled_by(count, node => node)
  for root in all_nodes {
    rooted = tree.rooted_at(root)
    expect rooted.root == root and rooted.nodes.size == count
    expect rooted.nodes[root].up is none and rooted.nodes[root].depth == 0
    expect rooted.order.sorted() == all_nodes and rooted.order == outline(rooted, root)
    expect rooted.nodes.filter_map(node => node.up?.link).sorted() == all_nodes[..count - 1]

    for at, number in rooted.order {
      node = rooted.nodes[number]
      expect node.children == all_nodes.filter(other => rooted.nodes[other].parent() == number)
      up = node.up else continue
      expect up.from == number and rooted.order[..at].has(up.to)
      expect tree.links[up.link] == (number, up.to) or tree.links[up.link] == (up.to, number)
      expect node.depth == rooted.nodes[up.to].depth + 1
    }
  }
}

test "the lowest score wins, and a tie goes to the first node" {
  tree = line(4)
  expect tree.rooted_at_lowest([5, 4, 3, 2]) == tree.rooted_at(3)
  expect tree.rooted_at_lowest([5, 3, 3, 4]).root == 1
  expect tree.rooted_at_lowest([(1, 9), (2, 0), (1, 8), (3, 0)]).root == 2
  expect tree.rooted_at_lowest([0.5, 0.75, 0.25, 0.25]).root == 2
  expect line(1).rooted_at_lowest([7]).order == [0]
}

test "scores can be text" {
  rooted = line(3).rooted_at_lowest<Text>(["pear", "apple", "apple"])
  expect rooted.root == 1 and rooted.order == [1, 0, 2]
}

test "rounding can settle a tie between float scores" {
  km = [0.3, 0.2, 0.1]

  // A part is its number of nodes, and their total distance.
  parts = line(4).fold<(Int, F64), (Int, F64)>(
    ((count, total), crossing) => (count, total + F64(count) * km[crossing.link]),
    (a, b) => (a.0 + b.0, a.1 + b.1),
    (_, branches) => if branches is some((count, total)) { (count + 1, total) } else { (1, 0.0) },
  )

  scores = parts.answers.map(answer => answer.1)
  expect scores[1] == 0.8 and scores[2] == 0.7999999999999999
  expect line(4).rooted_at_lowest(scores).root == 2
  expect line(4).rooted_at_lowest(line(4).total_distances([3, 2, 1])).root == 1
}

test "a NaN doesn't win over a number" {
  tree = line(3)
  nan = 0.0 / 0.0
  expect tree.rooted_at_lowest([nan, 2.0, 1.0]).root == 2
  expect tree.rooted_at_lowest([nan, nan, nan]).root == 0
  expect tree.rooted_at_lowest([(0, nan), (2, 1.0), (1, 1.0)]).root == 2
  expect tree.rooted_at_lowest([(3, nan), (2, nan), (1, nan)]).root == 0
}

test "a long path needs no deep stack" {
  rooted = line(100_000).rooted_at(99_999)
  expect rooted.nodes[0].depth == 99_999
}
