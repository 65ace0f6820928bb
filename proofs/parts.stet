// What follows from the way that links join nodes into parts.

part of reroot

// A part is named after one of its own nodes.
proof fn is_own_part(links: [(Int, Int)], size: Int, node: Int) {
  require 0 <= size <= links.size
  decreases size
  claim part_of(links, size, none, part_of(links, size, none, node))
    == part_of(links, size, none, node)

  if size > 0 {
    is_own_part(links, size - 1, node)
    is_own_part(links, size - 1, links[size - 1].0)
    is_own_part(links, size - 1, links[size - 1].1)
  }
}

proof fn stays_in_range(links: [(Int, Int)], size: Int, node_count: Int, node: Int) {
  require 0 <= size <= links.size, are_within(links, node_count), node >= 0
  decreases size
  claim 0 <= part_of(links, size, none, node) <= node

  if size > 0 {
    stays_in_range(links, size - 1, node_count, node)
    stays_in_range(links, size - 1, node_count, links[size - 1].0)
    stays_in_range(links, size - 1, node_count, links[size - 1].1)
  }
}

spec fn names_part(links: [(Int, Int)], size: Int, node: Int) -> Int {
  Int(part_of(links, size, none, node) == node)
}

// Each link leaves one part fewer, unless it closes a loop.
proof fn counts_parts(links: [(Int, Int)], size: Int, node_count: Int) {
  require 0 <= size <= links.size, node_count >= 0, are_within(links, node_count)
  decreases size

  spec count = range_list(0, node_count).sum(node => names_part(links, size, node))
  claim count >= node_count - size
  claim if closes_no_loop(links, size) { count == node_count - size }

  spec nodes = range_list(0, node_count)
  if size > 0 {
    spec (a, b) = links[size - 1]
    spec lost = max(part_of(links, size - 1, none, a), part_of(links, size - 1, none, b))
    counts_parts(links, size - 1, node_count)
    is_own_part(links, size - 1, a)
    stays_in_range(links, size - 1, node_count, a)

    // The higher of the two parts that the link joins is the only one to lose its name.
    sum_differs_at(
      nodes,
      lost,
      node => names_part(links, size, node),
      node => names_part(links, size - 1, node),
    )
  }
}

proof fn has_one_link_fewer(links: [(Int, Int)], node_count: Int) {
  require node_count >= 1, are_within(links, node_count)
  claim if closes_no_loop(links, links.size) and reaches_all(links, node_count) {
    links.size == node_count - 1
  }

  if closes_no_loop(links, links.size) and reaches_all(links, node_count) {
    spec nodes = range_list(0, node_count)
    counts_parts(links, links.size, node_count)
    sum_differs_at(nodes, 0, node => names_part(links, links.size, node), _ => 0)
  }
}

// A leaf at the far end of a node's links, or the node itself if it has none left.
spec fn leaf_beyond(links: [(Int, Int)], is_left: [Bool], node: Int, size: Int) -> Int {
  require 0 <= size <= links.size, size <= is_left.size, closes_no_loop(links, size)
  require are_in_range(links), 0 <= node <= links.size
  decreases size
  claim 0 <= result <= links.size
  claim part_of(links, size, none, result) == part_of(links, size, none, node)
  claim if count_left(links, is_left, node, size) == 0 {
    result == node
  } else {
    result != node and count_left(links, is_left, result, size) == 1
  }

  if count_left(links, is_left, node, size) == 0 { return node }
  (a, b) = links[size - 1]
  prove not closes_loop(links, size - 1)
  if not is_left[size - 1] or part_of(links, size, none, node) != part_of(links, size, none, a) {
    return leaf_beyond(links, is_left, node, size - 1)
  }

  first = leaf_beyond(links, is_left, a, size - 1)
  if first != node { first } else { leaf_beyond(links, is_left, b, size - 1) }
}

// Links with no loop have at least two leaves, so one of them isn't the root.
proof fn has_a_leaf(links: [(Int, Int)], is_left: [Bool], root: Int) {
  require are_in_range(links), is_left.size == links.size, closes_no_loop(links, links.size)
  require links.size <= max_size
  claim not is_left.has(true) or any node in 0..=links.size {
    node != root and count_left(links, is_left, node, links.size) == 1
  }

  if is_left.find(true) is some(link) {
    finds_last_link(links, is_left, links[link].0, links.size)
    spec first = leaf_beyond(links, is_left, links[link].0, links.size)
    spec second = leaf_beyond(links, is_left, first, links.size)
    prove count_left(links, is_left, first, links.size) == 1
    prove count_left(links, is_left, second, links.size) == 1 and first != second
  }
}

// Whether a union-find over the nodes' new numbers has the parts that the first `size` links make.
spec fn has_same_parts(
  links: [(Int, Int)],
  size: Int,
  numbers: Map<Int, Int>,
  parts: graph.UnionFind,
) -> Bool {
  (every _, number in numbers {
    0 <= number < numbers.size and parts.smallest_in_set(number) < numbers.size
  })
    and (every a, first in numbers {
      every b, second in numbers {
        (parts.smallest_in_set(first) == parts.smallest_in_set(second))
          == (part_of(links, size, none, a) == part_of(links, size, none, b))
      }
    })
    and (every number: Int {
      number < numbers.size or parts.smallest_in_set(number) == number
    })
    and every node: Int {
      if numbers.has(node) {
        numbers.has(part_of(links, size, none, node))
      } else {
        part_of(links, size, none, node) == node
      }
    }
}
