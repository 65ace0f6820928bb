// Rebuilds a tree around one of its nodes.

part of reroot

// A tree that hangs from one node. Nodes and links keep their numbers.
pub data Rooted {
  root: Size,
  nodes: List<RootedNode>,
  // Every node, depth first as in an outline. Go through it backward to meet children first.
  order: List<Int>,
}

pub data RootedNode {
  up: Crossing? = none,      // The link that leads from here to the parent. Only the root has none.
  children: List<Int> = [],  // In order of their numbers.
  depth: Int = 0,            // The number of links between here and the root.
}

pub fn RootedNode.parent(self) -> Size? { @up?.to }

pub fn Tree.rooted_at(self, root: Int) -> Rooted {
  require 0 <= root < @node_count
  claim result.root == root and result.nodes.size == @node_count
  claim result.nodes[root].up is none and result.nodes[root].depth == 0
  claim every node in 0..@node_count {
    node == root or hangs_from_parent(@links, result.nodes, node)
  }

  claim every link in 0..@links.size {
    any node in result.nodes { node.up?.link == link }
  }

  claim every node, item in result.nodes {
    item.children == children_of(result.nodes, node, @node_count)
  }

  claim result.order == outline_of(result.nodes, [root], @node_count)
  claim result.order.size == @node_count
    and every node in 0..@node_count { result.order.count_of(node) == 1 }
  claim never panics
  claim terminates

  proof has_no_fault(self)
  inward = peel(@links, root) else panic("a tree can be peeled down to any of its nodes")
  var nodes = List.filled(@node_count, RootedNode {})
  for at, crossing in reverse inward {
    invariant nodes.size == @node_count and nodes[root].up is none and nodes[root].depth == 0
    invariant every item in nodes {
      0 <= item.depth <= inward.size - at and item.children.size == 0
    }

    invariant every done in at..inward.size {
      nodes[inward[done].from].up == inward[done]
        and nodes[inward[done].from].depth == nodes[inward[done].to].depth + 1
    }

    nodes[crossing.from].up = crossing
    nodes[crossing.from].depth = nodes[crossing.to].depth + 1
  }

  proof removes_every_node(@links, inward, root)
  proof crosses_every_link(@links, inward, root)
  prove every node in 0..@node_count { node == root or hangs_from_parent(@links, nodes, node) }

  spec hung = nodes
  for node in 0..@node_count {
    invariant nodes.size == hung.size
      and every at, item in nodes { item.up == hung[at].up and item.depth == hung[at].depth }
    invariant every at, item in nodes { item.children == children_of(hung, at, node) }

    if nodes[node].parent() is some(parent) { nodes[parent].children.push(node) }
  }

  prove every node in 0..@node_count {
    children_of(nodes, node, @node_count) == children_of(hung, node, @node_count)
  } by {
    filter_same(
      range_list(0, @node_count),
      at => nodes.get(at)?.up?.to == node,
      at => hung.get(at)?.up?.to == node,
    )
  }

  order = depth_first(nodes, root)
  Rooted { root, nodes, order }
}

fn depth_first(nodes: [RootedNode], root: Int) -> List<Int> {
  proved require is_hung(nodes, root)
  claim result == outline_of(nodes, [root], nodes.size)
  claim result.size == nodes.size and every node in 0..nodes.size { result.count_of(node) == 1 }

  var order = List<Int>(), waiting: List<Int> = [root]
  for visited in 0..nodes.size {
    invariant order.size == visited and are_reached(nodes, order, waiting)
    invariant order + still_to_list(nodes, waiting) == outline_of(nodes, [root], nodes.size)

    proof waits_until_done(nodes, root, order, waiting)
    node = waiting.pop() else panic("every node hangs from the root")
    order.push(node)

    spec others = waiting
    spec children = nodes[node].children
    spec levels = nodes.size - nodes[node].depth - 1
    proof lists_children_once(nodes, node, nodes.size)
    for at, child in reverse nodes[node].children {
      invariant waiting == others + children[at..].reversed()
      invariant still_to_list(nodes, waiting)
        == outline_of(nodes, children[at..], levels) + still_to_list(nodes, others)

      waiting.push(child)
    }
  }

  proof waits_until_done(nodes, root, order, waiting)
  order
}

// Rebuilds the tree around the node that has the lowest score, or the first such node in a tie.
// A score with a NaN in it is passed over, unless they all have one.
pub fn Tree.rooted_at_lowest<Score: Ordered + Copy>(self, scores: [Score]) -> Rooted {
  require scores.size == @node_count
  claim result.root < @node_count and every node, score in scores {
    if score == score {
      scores[result.root] < score or (scores[result.root] == score and result.root <= node)
    }
  }

  claim identical(result, @rooted_at(result.root))
  claim never panics

  @rooted_at(scores.find_min_by(score => score) else panic("a tree has at least one node"))
}
