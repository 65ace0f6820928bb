// Why peeling off leaves finds a tree.

part of reroot

spec fn are_in_range(links: [(Int, Int)]) -> Bool {
  every ends in links { 0 <= ends.0 <= links.size and 0 <= ends.1 <= links.size }
}

// Whether no link is crossed twice, and nothing touches a node after a crossing has left it.
spec fn is_peeling(links: [(Int, Int)], inward: [Crossing], root: Int) -> Bool {
  (every step in inward {
    follows_link(links, step) and step.from != step.to and step.from != root
  })
    and every j in 0..inward.size {
      every i in 0..j {
        inward[i].link != inward[j].link
          and inward[i].from != inward[j].from
          and inward[i].from != inward[j].to
      }
    }
}

// How many of a link's ends are at a node.
spec fn ends_at(ends: (Int, Int), node: Int) -> Int { Int(ends.0 == node) + Int(ends.1 == node) }

// What a node's `Remaining` holds, if only the first `size` links are counted.
spec fn count_left(links: [(Int, Int)], is_left: [Bool], node: Int, size: Int) -> Int {
  require size <= links.size, size <= is_left.size
  claim result >= 0

  if size <= 0 { return 0 }
  count_left(links, is_left, node, size - 1)
    + if is_left[size - 1] { ends_at(links[size - 1], node) } else { 0 }
}

spec fn xor_left(links: [(Int, Int)], is_left: [Bool], node: Int, size: Int) -> Int {
  require size <= links.size, size <= is_left.size, size <= max_size
  claim 0 <= result < max_size

  if size <= 0 { return 0 }
  earlier = xor_left(links, is_left, node, size - 1)
  if is_left[size - 1] and ends_at(links[size - 1], node) == 1 {
    earlier ^ (size - 1)
  } else {
    earlier
  }
}

proof fn xor_cancels(a: Int, b: Int) {
  require 0 <= a < max_size, 0 <= b < max_size
  claim (a ^ b) ^ b == a
}

proof fn xor_swaps(a: Int, b: Int, c: Int) {
  require 0 <= a < max_size, 0 <= b < max_size, 0 <= c < max_size
  claim (a ^ b) ^ c == (a ^ c) ^ b
}

// If a node has one link left, then the xor is that link's number.
proof fn finds_last_link(links: [(Int, Int)], is_left: [Bool], node: Int, size: Int) {
  require 0 <= size <= links.size, size <= is_left.size, size <= max_size

  spec count = count_left(links, is_left, node, size)
  spec xor = xor_left(links, is_left, node, size)
  claim if count == 0 { xor == 0 }
  claim if count == 1 {
    xor < size and is_left[xor] and ends_at(links[xor], node) == 1
  }

  claim every link in 0..size {
    if is_left[link] and ends_at(links[link], node) > 0 {
      count > 1 or (count == 1 and link == xor)
    }
  }

  if size > 0 { finds_last_link(links, is_left, node, size - 1) }
}

proof fn removes_link(links: [(Int, Int)], is_left: [Bool], link: Int, node: Int, size: Int) {
  require 0 <= size <= links.size <= max_size, size <= is_left.size
  require 0 <= link < links.size, link < is_left.size, is_left[link]

  spec rest = is_left.with_item_at(link, false)
  spec lost = if link < size { ends_at(links[link], node) } else { 0 }
  spec xor = xor_left(links, is_left, node, size)
  claim count_left(links, rest, node, size) == count_left(links, is_left, node, size) - lost
  claim xor_left(links, rest, node, size) == if lost == 1 { xor ^ link } else { xor }

  if size > 0 {
    removes_link(links, is_left, link, node, size - 1)
    xor_cancels(xor_left(links, is_left, node, size - 1), link)
    xor_swaps(xor_left(links, is_left, node, size - 1), link, size - 1)
  }
}

spec fn is_tally(remaining: [Remaining], links: [(Int, Int)], is_left: [Bool], size: Int) -> Bool {
  require size <= links.size, size <= is_left.size, size <= max_size

  every node, tally in remaining {
    tally.count == count_left(links, is_left, node, size)
      and tally.xor == xor_left(links, is_left, node, size)
  }
}

// Whether the links that are left are others than those crossed, and touch no node that was
// removed.
spec fn are_clear_of(links: [(Int, Int)], is_left: [Bool], inward: [Crossing]) -> Bool {
  is_left.size == links.size and every step in inward {
    every link in 0..links.size {
      if is_left[link] { link != step.link and ends_at(links[link], step.from) == 0 }
    }
  }
}

// There's one node more than there are links, so every node but the root is removed.
proof fn removes_every_node(links: [(Int, Int)], inward: [Crossing], root: Int) {
  require are_in_range(links), is_peeling(links, inward, root), inward.size == links.size
  require 0 <= root <= links.size
  claim every node in 0..=links.size {
    node == root or any step in inward { step.from == node }
  }

  spec nodes = inward.map(step => Int(step.from)) + [root]
  pigeonhole_in_range(nodes, node => node, 0, links.size + 1)
}

proof fn crosses_every_link(links: [(Int, Int)], inward: [Crossing], root: Int) {
  require is_peeling(links, inward, root), inward.size == links.size
  claim every link in 0..links.size {
    any step in inward { step.link == link }
  }

  pigeonhole_in_range(inward, step => step.link, 0, links.size)
}

// Each node is marked as its parent is, and so as node 0 is.
proof fn reaches_root(links: [(Int, Int)], inward: [Crossing], is_marked: [Bool], at: Int) {
  require are_in_range(links), is_peeling(links, inward, 0), inward.size == links.size
  require is_marked.size == links.size + 1, is_island(links, is_marked), 0 <= at < inward.size
  decreases inward.size - at
  claim is_marked.get(inward[at].from) == false

  removes_every_node(links, inward, 0)
  if inward.find_where(step => step.from == inward[at].to) is some(next) {
    reaches_root(links, inward, is_marked, next)
  }
}

proof fn has_no_island(links: [(Int, Int)], inward: [Crossing], is_marked: [Bool]) {
  require are_in_range(links), is_peeling(links, inward, 0), inward.size == links.size
  claim is_marked.size != links.size + 1 or not is_island(links, is_marked)

  if is_marked.size == links.size + 1 and is_island(links, is_marked) {
    removes_every_node(links, inward, 0)
    prove every at in 0..inward.size { is_marked.get(inward[at].from) == false } by {
      reaches_root(links, inward, is_marked, at)
    }
  }
}

// A loop through the link that a leaf hung by has another link at that leaf, which must have been
// removed earlier. So none of a loop's links can be the first to go.
proof fn is_off_loop(links: [(Int, Int)], inward: [Crossing], walk: [Crossing], at: Int, i: Int) {
  require is_peeling(links, inward, 0), inward.size == links.size, is_loop(links, walk)
  require 0 <= at < inward.size, 0 <= i < walk.size
  decreases at
  claim walk[i].link != inward[at].link

  if walk[i].link == inward[at].link {
    spec previous = if i == 0 { walk.size - 1 } else { i - 1 }
    spec next = if i == walk.size - 1 { 0 } else { i + 1 }
    spec other = if walk[i].from == inward[at].from { previous } else { next }
    crosses_every_link(links, inward, 0)
    if inward.find_where(step => step.link == walk[other].link) is some(earlier) {
      is_off_loop(links, inward, walk, earlier, other)
    }
  }
}

proof fn has_no_loop(links: [(Int, Int)], inward: [Crossing], walk: [Crossing]) {
  require is_peeling(links, inward, 0), inward.size == links.size
  claim not is_loop(links, walk)

  if is_loop(links, walk) {
    crosses_every_link(links, inward, 0)
    if inward.find_where(step => step.link == walk[0].link) is some(at) {
      is_off_loop(links, inward, walk, at, 0)
    }
  }
}

proof fn peeled_is_tree(links: [(Int, Int)], inward: [Crossing]) {
  require are_in_range(links), is_peeling(links, inward, 0), inward.size == links.size
  claim is_tree(links.size + 1, links)

  prove every walk: List<Crossing> { not is_loop(links, walk) } by {
    has_no_loop(links, inward, walk)
  }

  prove every marks: Marks {
    marks.is_marked.size != links.size + 1 or not is_island(links, marks.is_marked)
  } by {
    has_no_island(links, inward, marks.is_marked)
  }
}
