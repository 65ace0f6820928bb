// The terms that the package's claims are written in. None of this is compiled.

part of reroot

// Whether a crossing goes from one end of its link to the other.
pub spec fn follows_link(links: [(Int, Int)], crossing: Crossing) -> Bool {
  Crossing { link, from, to } = crossing
  link < links.size and (links[link] == (from, to) or links[link] == (to, from))
}

// Whether a walk leads from one node to another, without using any link twice.
pub spec fn is_path(links: [(Int, Int)], walk: [Crossing], from: Int, to: Int) -> Bool {
  if walk.size == 0 { return from == to }
  walk[0].from == from
    and walk[walk.size - 1].to == to
    and (every i in 1..walk.size { walk[i - 1].to == walk[i].from })
    and (every step in walk { follows_link(links, step) })
    and walk.all_distinct(step => step.link)
}

// Whether a walk comes back to where it began, without using any link twice.
pub spec fn is_loop(links: [(Int, Int)], walk: [Crossing]) -> Bool {
  walk.size > 0
    and walk[walk.size - 1].to == walk[0].from
    and (every i in 1..walk.size { walk[i - 1].to == walk[i].from })
    and (every step in walk { follows_link(links, step) })
    and walk.all_distinct(step => step.link)
}

// Whether the nodes that are marked are cut off from node 0, with no link to one that isn't marked.
pub spec fn is_island(links: [(Int, Int)], is_marked: [Bool]) -> Bool {
  is_marked.has(true)
    and not is_marked[0]
    and every ends in links { is_marked.get(ends.0) == is_marked.get(ends.1) }
}

// A mark for each node. Unlike a plain list, it can cover more nodes than would fit in memory.
pub spec data Marks { is_marked: List<Bool> }

pub spec fn Marks.has(self, node: Int) -> Bool { @is_marked.get(node) == true }

// Whether there's at least one node, no loop and no disconnected part.
pub spec fn is_tree(node_count: Int, links: [(Int, Int)]) -> Bool {
  node_count >= 1
    and are_within(links, node_count)
    and (every walk: List<Crossing> { not is_loop(links, walk) })
    and every marks: Marks {
      marks.is_marked.size != node_count or not is_island(links, marks.is_marked)
    }
}

// A slip in either definition could make it match nothing, and then ruling it out would be no use.
pub proof fn loops_and_islands_exist() {
  claim is_loop([(0, 0)], [Crossing { link: 0, from: 0, to: 0 }])
  claim is_loop(
    [(0, 1), (2, 1), (2, 0)],
    [
      Crossing { link: 0, from: 0, to: 1 },
      Crossing { link: 1, from: 1, to: 2 },
      Crossing { link: 2, from: 2, to: 0 },
    ],
  )
  claim is_island([(0, 1), (2, 3)], [false, false, true, true])
}

pub spec fn are_within(links: [(Int, Int)], node_count: Int) -> Bool {
  every ends in links { 0 <= ends.0 < node_count and 0 <= ends.1 < node_count }
}

// The lowest node that the first `size` links connect a node to, if link `cut` is left out.
pub spec fn part_of(links: [(Int, Int)], size: Int, cut: Int?, node: Int) -> Int {
  decreases size

  if size <= 0 { return node }
  own = part_of(links, size - 1, cut, node)
  (a, b) = links.get(size - 1) else return own
  (first, second) = (part_of(links, size - 1, cut, a), part_of(links, size - 1, cut, b))
  if size - 1 != cut and (own == first or own == second) { min(first, second) } else { own }
}

// Whether the earlier links already connect a link's ends.
pub spec fn closes_loop(links: [(Int, Int)], link: Int) -> Bool {
  links.get(link) is some((a, b)) and part_of(links, link, none, a) == part_of(links, link, none, b)
}

pub spec fn closes_no_loop(links: [(Int, Int)], size: Int) -> Bool {
  every link in 0..size { not closes_loop(links, link) }
}

// Whether the links connect each of the first `node_count` nodes to node 0.
pub spec fn reaches_all(links: [(Int, Int)], node_count: Int) -> Bool {
  every node in 0..node_count { part_of(links, links.size, none, node) == 0 }
}

// Whether a node is still connected to a link's first end once that link is cut.
pub spec fn is_on_first_side(links: [(Int, Int)], link: Int, node: Int) -> Bool {
  links.get(link) is some((first, _))
    and part_of(links, links.size, link, node) == part_of(links, links.size, link, first)
}

// Whether two nodes are on different sides of a link.
pub spec fn separates(links: [(Int, Int)], link: Int, a: Int, b: Int) -> Bool {
  is_on_first_side(links, link, a) != is_on_first_side(links, link, b)
}

// Whether a link is one of a node's own, and has another node beyond it.
pub spec fn leads_to(links: [(Int, Int)], link: Int, node: Int, other: Int) -> Bool {
  links.get(link) is some((a, b))
    and (a == node or b == node)
    and separates(links, link, node, other)
}

pub spec fn nodes_where(tree: Tree, is_wanted: fn(Int) -> Bool) -> Marks {
  Marks { is_marked: range_list(0, tree.node_count).map(is_wanted) }
}

pub spec fn all_nodes(tree: Tree) -> Marks { nodes_where(tree, _ => true) }

// The nodes that are on the same side of a link as this one.
pub spec fn side_of(tree: Tree, link: Int, node: Int) -> Marks {
  nodes_where(tree, other => not separates(tree.links, link, node, other))
}

// Any two nodes of a tree have a path between them, which uses just the links that separate them.
pub proof fn paths_use_separating_links(tree: Tree, a: Int, b: Int) {
  require 0 <= a < tree.node_count, 0 <= b < tree.node_count
  claim any path: List<Crossing> { is_path(tree.links, path, a, b) }
  claim every path: List<Crossing> {
    every link in 0..tree.links.size {
      if is_path(tree.links, path, a, b) {
        separates(tree.links, link, a, b) == any step in path { step.link == link }
      }
    }
  } by {
    separates_along(tree, path, a, b, link)
  }

  has_no_fault(tree)
  spec found = path_between(tree.links, tree.links.size, none, a, b)
  pigeonhole_in_range(found, step => step.link, 0, tree.links.size)
}

// Whether the input has this fault, and none that comes before it.
pub spec fn is_first_fault(node_count: Int, links: [(Int, Int)], fault: NotATree) -> Bool {
  are_nodes_right = node_count >= 1 and are_within(links, node_count)
  match fault {
    :no_nodes => node_count < 1
    :no_such_node(link) => node_count >= 1
      and 0 <= link < links.size
      and are_within(links[..link], node_count)
      and not are_within([links[link]], node_count)
    :has_loop(link) => are_nodes_right and closes_no_loop(links, link) and closes_loop(links, link)
    :disconnected(node) => are_nodes_right
      and closes_no_loop(links, links.size)
      and 0 <= node < node_count
      and reaches_all(links, node)
      and part_of(links, links.size, none, node) != 0
  }
}

// Whether one of the tree's links leads from a node to its parent, which is one level nearer the
// root.
pub spec fn hangs_from_parent(links: [(Int, Int)], nodes: [RootedNode], node: Int) -> Bool {
  nodes.get(node) is some(child)
    and child.up is some(up)
    and up.from == node
    and follows_link(links, up)
    and nodes.get(up.to) is some(parent)
    and child.depth == parent.depth + 1
}

// Which of the first `size` nodes hang from a parent, in order of their numbers.
pub spec fn children_of(nodes: [RootedNode], parent: Int, size: Int) -> [Int] {
  range_list(0, size).filter(node => nodes.get(node)?.up?.to == parent)
}

// Each of some nodes, followed by the outline of its children, down to so many levels.
pub spec fn outline_of(nodes: [RootedNode], tops: [Int], levels: Int) -> [Int] {
  decreases (max(levels, 0), tops.size)

  if levels <= 0 or tops.size == 0 { return [] }
  first = nodes.get(tops[0]) else return []
  [tops[0]] + outline_of(nodes, first.children, levels - 1) + outline_of(nodes, tops[1..], levels)
}
