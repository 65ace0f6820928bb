// Why a stack of waiting nodes visits each node once, in the order of an outline.

part of reroot

// Whether every node but the root is one level below its parent, which lists it as a child.
spec fn is_hung(nodes: [RootedNode], root: Int) -> Bool {
  0 <= root < nodes.size
    and nodes[root].up is none
    and nodes[root].depth == 0
    and (every node, item in nodes {
      0 <= item.depth < nodes.size
        and (node == root
          or (item.up is some(up) and up.to < nodes.size and item.depth == nodes[up.to].depth + 1))
    })
    and every node, item in nodes { item.children == children_of(nodes, node, nodes.size) }
}

proof fn lists_children_once(nodes: [RootedNode], parent: Int, size: Int) {
  require 0 <= size <= nodes.size
  decreases size
  claim every child in children_of(nodes, parent, size) {
    0 <= child < size and nodes[child].up?.to == parent
  }

  claim every node in 0..nodes.size {
    children_of(nodes, parent, size).count_of(node)
      == Int(node < size and nodes[node].up?.to == parent)
  }

  if size > 0 { lists_children_once(nodes, parent, size - 1) }
}

// Whether the nodes that have been visited or are waiting are the root and the visited nodes'
// children.
spec fn are_reached(nodes: [RootedNode], order: [Int], waiting: [Int]) -> Bool {
  (every node in order { 0 <= node < nodes.size })
    and (every node in waiting { 0 <= node < nodes.size })
    and every node, item in nodes {
      order.count_of(node) + waiting.count_of(node)
        == if item.up is some(up) { order.count_of(up.to) } else { 1 }
    }
}

proof fn is_reached_once(nodes: [RootedNode], root: Int, order: [Int], waiting: [Int], node: Int) {
  require is_hung(nodes, root), are_reached(nodes, order, waiting), 0 <= node < nodes.size
  decreases nodes[node].depth
  claim order.count_of(node) + waiting.count_of(node) <= 1
  claim if waiting.size == 0 { order.count_of(node) == 1 }

  if nodes[node].up is some(up) { is_reached_once(nodes, root, order, waiting, up.to) }
}

// A list's size is the total of how often it has each number.
proof fn adds_up_counts(numbers: [Int], limit: Int) {
  require limit >= 0, every number in numbers { 0 <= number < limit }
  decreases numbers.size
  claim range_list(0, limit).sum(number => numbers.count_of(number)) == numbers.size

  if numbers.last() is some(last) {
    spec rest = numbers[..numbers.size - 1]
    adds_up_counts(rest, limit)
    sum_differs_at(
      range_list(0, limit),
      last,
      number => numbers.count_of(number),
      number => rest.count_of(number),
    )
  }
}

// The stack runs out just when every node has been visited.
proof fn waits_until_done(nodes: [RootedNode], root: Int, order: [Int], waiting: [Int]) {
  require is_hung(nodes, root), are_reached(nodes, order, waiting)
  claim (waiting.size == 0) == (order.size == nodes.size)
  claim if waiting.size == 0 {
    every node in 0..nodes.size { order.count_of(node) == 1 }
  }

  spec all = order + waiting
  prove every node in 0..nodes.size {
    all.count_of(node) <= 1 and (waiting.size > 0 or all.count_of(node) == 1)
  } by {
    is_reached_once(nodes, root, order, waiting, node)
  }

  adds_up_counts(all, nodes.size)
  sum_bounds(range_list(0, nodes.size), node => all.count_of(node), Int(waiting.size == 0), 1)
}

// The rest of the outline, which begins with the node that's on top of the stack.
spec fn still_to_list(nodes: [RootedNode], waiting: [Int]) -> [Int] {
  decreases waiting.size

  node = waiting.last() else return []
  outline_of(nodes, [node], nodes.size - (nodes.get(node)?.depth else 0))
    + still_to_list(nodes, waiting[..waiting.size - 1])
}
