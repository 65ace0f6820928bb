// A detour is never shorter, and a stop at either end of a link on the way is no detour.

part of reroot

proof fn is_a_distance(tree: Tree, lengths: [Int]?, a: Int, b: Int) {
  require has_no_negative(lengths)
  claim tree.distance(lengths, a, b) >= 0 and tree.distance(lengths, a, a) == 0
  claim tree.distance(lengths, a, b) == tree.distance(lengths, b, a)
}

proof fn no_shortcut(tree: Tree, lengths: [Int]?, a: Int, stop: Int, b: Int) {
  require has_no_negative(lengths)

  spec legs = tree.distance(lengths, a, stop) + tree.distance(lengths, stop, b)
  claim tree.distance(lengths, a, b) <= legs
  claim if is_on_the_way(tree, a, stop, b) { tree.distance(lengths, a, b) == legs }
}

// Whether a node is across both links from where the other one is.
spec fn is_beyond_both(tree: Tree, first: Int, second: Int, node: Int) -> Bool {
  tree.links.get(first) is some((a, _))
    and tree.links.get(second) is some((b, _))
    and separates(tree.links, first, b, node)
    and separates(tree.links, second, a, node)
}

proof fn none_beyond_both(tree: Tree, first: Int, second: Int, node: Int) {
  require 0 <= first < tree.links.size, 0 <= second < tree.links.size, first != second
  require 0 <= node < tree.node_count
  claim not is_beyond_both(tree, first, second, node)

  has_no_fault(tree)

  spreads(tree.links, tree.links.size, at => is_beyond_both(tree, first, second, at), node)
  spreads(
    tree.links,
    tree.links.size,
    at => is_beyond_both(tree, first, second, at),
    tree.links[first].0,
  )
}

spec fn is_end_of(tree: Tree, link: Int, node: Int) -> Bool {
  tree.links.get(link) is some((a, b)) and (node == a or node == b)
}

proof fn passes_end(tree: Tree, lengths: [Int]?, link: Int, a: Int, end: Int, b: Int) {
  require has_no_negative(lengths), 0 <= a < tree.node_count, 0 <= b < tree.node_count
  require is_end_of(tree, link, end), separates(tree.links, link, a, b)
  claim tree.distance(lengths, a, b)
    == tree.distance(lengths, a, end) + tree.distance(lengths, end, b)

  prove every other in 0..tree.links.size {
    not (separates(tree.links, other, a, end) and separates(tree.links, other, end, b))
  } by {
    if other != link {
      none_beyond_both(tree, link, other, a)
      none_beyond_both(tree, link, other, b)
    }
  }
}

// Crossing a link adds its length for each node that's behind it, and takes it off for the others.
proof fn crosses_length(tree: Tree, lengths: [Int]?, crossing: Crossing, other: Int) {
  require follows_link(tree.links, crossing), 0 <= other < tree.node_count

  spec length = amount_at(lengths, crossing.link)
  spec is_ahead = separates(tree.links, crossing.link, crossing.from, other)
  claim is_ahead != separates(tree.links, crossing.link, crossing.to, other)
  claim tree.distance(lengths, crossing.to, other)
    == tree.distance(lengths, crossing.from, other) + if is_ahead { -length } else { length }

  separates_own_ends(tree, crossing.link, crossing.link)
  adds_length(tree, lengths, if is_ahead { crossing.reversed() } else { crossing }, other)
}

// The link by which one node reaches another, if they differ.
spec fn link_toward(tree: Tree, node: Int, other: Int) -> Int {
  range_list(0, tree.links.size).find_where(link => leads_to(tree.links, link, node, other)) else -1
}

// A step toward a node leaves one link fewer to go, so a proof can follow a path to its end.
proof fn steps_toward(tree: Tree, lengths: [Int]?, node: Int, other: Int) {
  require 0 <= node < tree.node_count, 0 <= other < tree.node_count, node != other

  spec link = link_toward(tree, node, other)
  spec next = other_end(tree.links.get(link) else (node, node), node)
  claim leads_to(tree.links, link, node, other) and 0 <= next < tree.node_count
  claim every cut in 0..tree.links.size { separates(tree.links, cut, node, next) == (cut == link) }
  claim 0 <= tree.distance(none, next, other) < tree.distance(none, node, other)
  claim tree.distance(lengths, node, other)
    == tree.distance(lengths, next, other) + amount_at(lengths, link)

  some_link_leads(tree, node, other)
  crosses_one_cut(tree)
  crosses_length(tree, lengths, Crossing { link, from: node, to: next }, other)
  crosses_length(tree, none, Crossing { link, from: node, to: next }, other)
  is_a_distance(tree, none, next, other)
}
