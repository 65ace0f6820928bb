// The terms that all the others are built on: paths, the two sides of a link, and sets of nodes.

part of reroot

// Paths.

// Whether a walk leads from one node to another, without using any link twice.
pub spec fn is_path(links: [(Int, Int)], walk: [Crossing], from: Int, to: Int) -> Bool {
  if walk.size == 0 { return from == to }
  walk[0].from == from
    and walk[walk.size - 1].to == to
    and (every i in 1..walk.size { walk[i - 1].to == walk[i].from })
    and (every step in walk { follows_link(links, step) })
    and walk.all_distinct(step => step.link)
}

// Whether a crossing goes from one end of its link to the other.
pub spec fn follows_link(links: [(Int, Int)], crossing: Crossing) -> Bool {
  Crossing { link, from, to } = crossing
  link < links.size and (links[link] == (from, to) or links[link] == (to, from))
}

// The sides of a link, and how they match paths.

// Whether two nodes are on different sides of a link.
pub spec fn separates(links: [(Int, Int)], link: Int, a: Int, b: Int) -> Bool {
  is_on_first_side(links, link, a) != is_on_first_side(links, link, b)
}

// Whether a node is still connected to a link's first end once that link is cut.
pub spec fn is_on_first_side(links: [(Int, Int)], link: Int, node: Int) -> Bool {
  links.get(link) is some((first, _))
    and part_of(links, links.size, link, node) == part_of(links, links.size, link, first)
}

// The lowest node that the first `size` links connect a node to, if link `cut` is left out.
pub spec fn part_of(links: [(Int, Int)], size: Int, cut: Int?, node: Int) -> Int {
  decreases size

  if size <= 0 { return node }
  own = part_of(links, size - 1, cut, node)
  (a, b) = links.get(size - 1) else return own
  (first, second) = (part_of(links, size - 1, cut, a), part_of(links, size - 1, cut, b))
  if size - 1 != cut and (own == first or own == second) { min(first, second) } else { own }
}

// Whether a link is one of a node's own, and has another node beyond it.
pub spec fn leads_to(links: [(Int, Int)], link: Int, node: Int, other: Int) -> Bool {
  links.get(link) is some((a, b))
    and (a == node or b == node)
    and separates(links, link, node, other)
}

// Any two nodes of a tree have a path between them, which uses just the links that separate them.
pub proof fn paths_use_separating_links(tree: Tree, a: Int, b: Int) {
  require 0 <= a < tree.node_count, 0 <= b < tree.node_count
  claim any path: List<Crossing> { is_path(tree.links, path, a, b) }
  claim every path: List<Crossing> {
    every link in 0..tree.links.size {
      if is_path(tree.links, path, a, b) {
        separates(tree.links, link, a, b) == any step in path { step.link == link }
      }
    }
  } by {
    separates_along(tree, path, a, b, link)
  }

  has_no_fault(tree)
  spec found = path_between(tree.links, tree.links.size, none, a, b)
  pigeonhole_in_range(found, step => step.link, 0, tree.links.size)
}

// Sets of nodes.

// A mark for each node. Unlike a plain list, it can cover more nodes than would fit in memory.
pub spec data Marks { is_marked: List<Bool> }

pub spec fn Marks.has(self, node: Int) -> Bool { @is_marked.get(node) == true }

pub spec fn nodes_where(tree: Tree, is_wanted: fn(Int) -> Bool) -> Marks {
  Marks { is_marked: range_list(0, tree.node_count).map(is_wanted) }
}

pub spec fn all_nodes(tree: Tree) -> Marks { nodes_where(tree, _ => true) }

// The nodes that are on the same side of a link as this one.
pub spec fn side_of(tree: Tree, link: Int, node: Int) -> Marks {
  nodes_where(tree, other => not separates(tree.links, link, node, other))
}
