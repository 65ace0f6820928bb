// What cutting one of a tree's links does.

part of reroot

// A link separates its own ends, and no other link does.
proof fn separates_own_ends(tree: Tree, cut: Int, link: Int) {
  require 0 <= cut < tree.links.size, 0 <= link < tree.links.size
  claim separates(tree.links, cut, tree.links[link].0, tree.links[link].1) == (cut == link)

  has_no_fault(tree)
  if cut != link {
    joins_ends(tree.links, tree.links.size, cut, link)
  } else if not separates(tree.links, cut, tree.links[link].0, tree.links[link].1) {
    finds_loop(tree.links, tree.links.size, cut, link)
  }
}

proof fn separates_along(tree: Tree, path: [Crossing], from: Int, to: Int, link: Int) {
  require is_path(tree.links, path, from, to), 0 <= link < tree.links.size
  decreases path.size
  claim separates(tree.links, link, from, to) == any step in path { step.link == link }

  if path.last() is some(last) {
    separates_along(tree, path[..path.size - 1], from, last.from, link)
    separates_own_ends(tree, link, last.link)
  }
}

// What no link changes is the same all over a part.
proof fn spreads(links: [(Int, Int)], size: Int, holds: fn(Int) -> Bool, node: Int) {
  require 0 <= size <= links.size, every ends in links { holds(ends.0) == holds(ends.1) }
  decreases size
  claim holds(part_of(links, size, none, node)) == holds(node)

  if size > 0 {
    spreads(links, size - 1, holds, node)
    spreads(links, size - 1, holds, links[size - 1].0)
    spreads(links, size - 1, holds, links[size - 1].1)
  }
}

// Crossing a link only changes which side of that link a node is on.
proof fn crosses_one_cut(tree: Tree) {
  claim every cut in 0..tree.links.size {
    every link, ends in tree.links { separates(tree.links, cut, ends.0, ends.1) == (cut == link) }
  }

  prove every cut in 0..tree.links.size {
    every link, ends in tree.links { separates(tree.links, cut, ends.0, ends.1) == (cut == link) }
  } by {
    separates_own_ends(tree, cut, link)
  }
}

spec fn is_led_to(links: [(Int, Int)], node: Int, other: Int) -> Bool {
  other == node or any link in 0..links.size { leads_to(links, link, node, other) }
}

proof fn some_link_leads(tree: Tree, node: Int, other: Int) {
  require 0 <= node < tree.node_count, 0 <= other < tree.node_count
  claim is_led_to(tree.links, node, other)

  has_no_fault(tree)
  crosses_one_cut(tree)
  prove every link, ends in tree.links {
    is_led_to(tree.links, node, ends.0) == is_led_to(tree.links, node, ends.1)
  } by {
    // One of the node's own links leads to its other end, and any other link changes nothing.
    if ends.0 == node { prove leads_to(tree.links, link, node, ends.1) }
    if ends.1 == node { prove leads_to(tree.links, link, node, ends.0) }
  }

  spreads(tree.links, tree.links.size, at => is_led_to(tree.links, node, at), node)
  spreads(tree.links, tree.links.size, at => is_led_to(tree.links, node, at), other)
}

spec fn both_lead(links: [(Int, Int)], first: Int, second: Int, node: Int, other: Int) -> Bool {
  leads_to(links, first, node, other) and leads_to(links, second, node, other)
}

proof fn one_link_leads(tree: Tree, first: Int, second: Int, node: Int, other: Int) {
  require 0 <= node < tree.node_count, 0 <= other < tree.node_count
  claim first == second or not both_lead(tree.links, first, second, node, other)

  if first != second and both_lead(tree.links, first, second, node, other) {
    has_no_fault(tree)

    // Neither link has an end that's beyond both, so no step from `node` ever gets there.
    prove every ends in tree.links {
      both_lead(tree.links, first, second, node, ends.0)
        == both_lead(tree.links, first, second, node, ends.1)
    } by {
      crosses_one_cut(tree)
    }

    spreads(tree.links, tree.links.size, at => both_lead(tree.links, first, second, node, at), node)
    spreads(
      tree.links,
      tree.links.size,
      at => both_lead(tree.links, first, second, node, at),
      other,
    )
  }
}

// Where `inward` has the link by which a node reaches another, or -1 if they're the same.
spec fn step_toward(tree: Tree, node: Int, other: Int) -> Int {
  opaque
  tree.inward.find_where(step => leads_to(tree.links, step.link, node, other)) else -1
}

// So a node's links divide all the other nodes among them.
proof fn divides_nodes(tree: Tree, node: Int, other: Int) {
  require 0 <= node < tree.node_count, 0 <= other < tree.node_count

  spec toward = step_toward(tree, node, other)
  claim -1 <= toward < tree.inward.size and (toward < 0) == (other == node)
  claim every at, step in tree.inward {
    (toward == at)
      == ((step.from == node or step.to == node) and separates(tree.links, step.link, node, other))
  }

  some_link_leads(tree, node, other)
  crosses_every_link(tree.links, tree.inward, 0)
  prove every at, step in tree.inward {
    (toward == at) == leads_to(tree.links, step.link, node, other)
  } by {
    if toward >= 0 {
      one_link_leads(tree, step.link, tree.inward[toward].link, node, other)
    }
  }
}
