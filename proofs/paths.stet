// Parts, paths, loops and islands all describe the same connections.

part of reroot

// Once a link has been counted, its ends stay in one part.
proof fn joins_ends(links: [(Int, Int)], size: Int, cut: Int?, link: Int) {
  require 0 <= link < size <= links.size, link != cut
  decreases size
  claim part_of(links, size, cut, links[link].0) == part_of(links, size, cut, links[link].1)

  if link < size - 1 { joins_ends(links, size - 1, cut, link) }
}

// Whether a path uses only the first `size` links apart from `cut`, and stays in one part of them.
spec fn stays_in(links: [(Int, Int)], size: Int, cut: Int?, path: [Crossing], part: Int) -> Bool {
  every step in path {
    step.link < size and step.link != cut and part_of(links, size, cut, step.from) == part
  }
}

// Two paths in different parts can't share a link.
proof fn joins_paths(
  links: [(Int, Int)],
  cut: Int?,
  from: Int,
  before: [Crossing],
  middle: Crossing,
  after: [Crossing],
  to: Int,
) {
  spec size = middle.link

  require is_path(links, before, from, middle.from), is_path(links, after, middle.to, to)
  require follows_link(links, middle)
  require stays_in(links, size, cut, before, part_of(links, size, cut, from))
  require stays_in(links, size, cut, after, part_of(links, size, cut, to))
  require part_of(links, size, cut, from) != part_of(links, size, cut, to)

  claim is_path(links, before + [middle] + after, from, to)
}

// A path between two nodes that the first `size` links connect.
spec fn path_between(links: [(Int, Int)], size: Int, cut: Int?, from: Int, to: Int) -> [Crossing] {
  require 0 <= size <= links.size, links.size <= max_list_size, are_within(links, max_size)
  require part_of(links, size, cut, from) == part_of(links, size, cut, to)
  decreases size
  claim is_path(links, result, from, to)
  claim stays_in(links, size, cut, result, part_of(links, size, cut, from))

  if size == 0 { return [] }
  link = size - 1
  if part_of(links, link, cut, from) == part_of(links, link, cut, to) {
    return path_between(links, link, cut, from, to)
  }

  (a, b) = links[link]
  middle = if part_of(links, link, cut, from) == part_of(links, link, cut, a) {
    Crossing { link, from: a, to: b }
  } else {
    Crossing { link, from: b, to: a }
  }

  before = path_between(links, link, cut, from, middle.from)
  after = path_between(links, link, cut, middle.to, to)
  proof joins_paths(links, cut, from, before, middle, after, to)
  before + [middle] + after
}

// If a link's ends are connected without it, then it's on a loop.
proof fn finds_loop(links: [(Int, Int)], size: Int, cut: Int?, link: Int) {
  require 0 <= size <= links.size, links.size <= max_list_size, are_within(links, max_size)
  require 0 <= link < links.size, link == size or link == cut
  require part_of(links, size, cut, links[link].0) == part_of(links, size, cut, links[link].1)
  claim any walk: List<Crossing> { is_loop(links, walk) }

  spec (a, b) = links[link]
  spec loop_walk = path_between(links, size, cut, a, b) + [Crossing { link, from: b, to: a }]
  pigeonhole_in_range(loop_walk, step => step.link, 0, links.size)
}

// The nodes that aren't in node 0's part are an island.
proof fn finds_island(links: [(Int, Int)], node_count: Int) {
  require node_count >= 1, are_within(links, node_count)
  require not reaches_all(links, node_count)
  claim any marks: Marks {
    marks.is_marked.size == node_count and is_island(links, marks.is_marked)
  }

  spec marks = range_list(0, node_count).map(node => part_of(links, links.size, none, node) != 0)
  stays_in_range(links, links.size, node_count, 0)
  prove every link, ends in links { marks.get(ends.0) == marks.get(ends.1) } by {
    joins_ends(links, links.size, none, link)
  }

  spec island = Marks { is_marked: marks }
  prove is_island(links, island.is_marked)
}

proof fn real_tree_has_no_fault(links: [(Int, Int)], node_count: Int) {
  require links.size <= max_list_size, is_tree(node_count, links)
  claim closes_no_loop(links, links.size) and reaches_all(links, node_count)

  if not reaches_all(links, node_count) { finds_island(links, node_count) }
  counts_parts(links, links.size, node_count)
  prove every link in 0..links.size { not closes_loop(links, link) } by {
    finds_loop(links, link, none, link)
  }
}

proof fn has_no_fault(tree: Tree) {
  claim is_tree(tree.node_count, tree.links)
  claim closes_no_loop(tree.links, tree.links.size) and reaches_all(tree.links, tree.node_count)

  peeled_is_tree(tree.links, tree.inward)
  real_tree_has_no_fault(tree.links, tree.node_count)
}
