// What cutting one of a tree's links does.

part of reroot

// A link separates its own ends, and no other link does.
proof fn separates_own_ends(tree: Tree, cut: Int, link: Int) {
  require 0 <= cut < tree.links.size, 0 <= link < tree.links.size
  claim separates(tree.links, cut, tree.links[link].0, tree.links[link].1) == (cut == link)

  has_no_fault(tree)
  if cut != link {
    joins_ends(tree.links, tree.links.size, cut, link)
  } else if not separates(tree.links, cut, tree.links[link].0, tree.links[link].1) {
    finds_loop(tree.links, tree.links.size, cut, link)
  }
}

proof fn separates_along(tree: Tree, path: [Crossing], from: Int, to: Int, link: Int) {
  require is_path(tree.links, path, from, to), 0 <= link < tree.links.size
  decreases path.size
  claim separates(tree.links, link, from, to) == any step in path { step.link == link }

  if path.last() is some(last) {
    separates_along(tree, path[..path.size - 1], from, last.from, link)
    separates_own_ends(tree, link, last.link)
  }
}
