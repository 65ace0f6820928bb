// The terms in the claims of `Tree.rooted_at`.

part of reroot

// Whether one of the tree's links leads from a node to its parent, which is one level nearer the
// root.
pub spec fn hangs_from_parent(links: [(Int, Int)], nodes: [RootedNode], node: Int) -> Bool {
  nodes.get(node) is some(child)
    and child.up is some(up)
    and up.from == node
    and follows_link(links, up)
    and nodes.get(up.to) is some(parent)
    and child.depth == parent.depth + 1
}

// Which of the first `size` nodes hang from a parent, in order of their numbers.
pub spec fn children_of(nodes: [RootedNode], parent: Int, size: Int) -> [Int] {
  range_list(0, size).filter(node => nodes.get(node)?.up?.to == parent)
}

// Each of some nodes, followed by the outline of its children, down to so many levels.
pub spec fn outline_of(nodes: [RootedNode], tops: [Int], levels: Int) -> [Int] {
  decreases (max(levels, 0), tops.size)

  if levels <= 0 or tops.size == 0 { return [] }
  first = nodes.get(tops[0]) else return []
  [tops[0]] + outline_of(nodes, first.children, levels - 1) + outline_of(nodes, tops[1..], levels)
}
