// Rebuilds a tree around one of its nodes.

part of reroot

// A tree that hangs from one node. Nodes and links keep their numbers.
pub data Rooted {
  root: Size,
  nodes: List<RootedNode>,
  // Every node, depth first as in an outline. Go through it backward to meet children first.
  order: List<Int>,
}

pub data RootedNode {
  up: Crossing? = none,      // The link that leads from here to the parent. Only the root has none.
  children: List<Int> = [],  // In order of their numbers.
  depth: Int = 0,            // The number of links between here and the root.
}

pub fn RootedNode.parent(self) -> Size? { @up?.to }

pub fn Tree.rooted_at(self, root: Int) -> Rooted {
  require 0 <= root < @node_count
  claim result.root == root and result.nodes.size == @node_count
  claim result.nodes[root].up is none and result.nodes[root].depth == 0
  claim every node in 0..@node_count {
    node == root or hangs_from_parent(@links, result.nodes, node)
  }

  claim every link in 0..@links.size {
    any node in result.nodes { node.up?.link == link }
  }

  inward = peel(@links, root) else panic("a tree can be peeled down to any of its nodes")
  var nodes = List.filled(@node_count, RootedNode {})
  for at, crossing in reverse inward {
    invariant nodes.size == @node_count and nodes[root].up is none and nodes[root].depth == 0
    invariant every done in at..inward.size {
      nodes[inward[done].from].up == inward[done]
        and nodes[inward[done].from].depth == nodes[inward[done].to].depth + 1
    }

    nodes[crossing.from].up = crossing
    nodes[crossing.from].depth = nodes[crossing.to].depth + 1
  }

  spec hung = nodes
  for node in 0..@node_count {
    invariant nodes.size == hung.size
      and every at, item in nodes { item.up == hung[at].up and item.depth == hung[at].depth }

    if nodes[node].parent() is some(parent) { nodes[parent].children.push(node) }
  }

  proof removes_every_node(@links, inward, root)
  proof crosses_every_link(@links, inward, root)

  order = depth_first(nodes, root)
  Rooted { root, nodes, order }
}

fn depth_first(nodes: [RootedNode], root: Int) -> List<Int> {
  var order = List<Int>(), waiting: List<Int> = [root]
  for _ in nodes {
    node = waiting.pop() else panic("every node hangs from the root")
    order.push(node)
    for child in reverse nodes[node].children { waiting.push(child) }
  }

  order
}

// Rebuilds the tree around the node that has the lowest score, or the first such node in a tie.
// A score with a NaN in it is passed over, unless they all have one.
pub fn Tree.rooted_at_lowest<Score: Ordered + Copy>(self, scores: [Score]) -> Rooted {
  require scores.size == @node_count
  claim result.root < @node_count and every node, score in scores {
    if score == score {
      scores[result.root] < score or (scores[result.root] == score and result.root <= node)
    }
  }

  @rooted_at(scores.find_min_by(score => score) else panic("a tree has at least one node"))
}
