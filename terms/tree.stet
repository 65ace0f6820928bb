// The terms in the claims of `Tree.new`.

part of reroot

// Which input is accepted.

// Whether there's at least one node, no loop and no disconnected part.
pub spec fn is_tree(node_count: Int, links: [(Int, Int)]) -> Bool {
  node_count >= 1
    and are_within(links, node_count)
    and (every walk: List<Crossing> { not is_loop(links, walk) })
    and every marks: Marks {
      marks.is_marked.size != node_count or not is_island(links, marks.is_marked)
    }
}

pub spec fn are_within(links: [(Int, Int)], node_count: Int) -> Bool {
  every ends in links { 0 <= ends.0 < node_count and 0 <= ends.1 < node_count }
}

// Whether a walk comes back to where it began, without using any link twice.
pub spec fn is_loop(links: [(Int, Int)], walk: [Crossing]) -> Bool {
  walk.size > 0
    and walk[walk.size - 1].to == walk[0].from
    and (every i in 1..walk.size { walk[i - 1].to == walk[i].from })
    and (every step in walk { follows_link(links, step) })
    and walk.all_distinct(step => step.link)
}

// Whether the nodes that are marked are cut off from node 0, with no link to one that isn't marked.
pub spec fn is_island(links: [(Int, Int)], is_marked: [Bool]) -> Bool {
  is_marked.has(true)
    and not is_marked[0]
    and every ends in links { is_marked.get(ends.0) == is_marked.get(ends.1) }
}

// A slip in either definition could make it match nothing, and then ruling it out would be no use.
pub proof fn loops_and_islands_exist() {
  claim is_loop([(0, 0)], [Crossing { link: 0, from: 0, to: 0 }])
  claim is_loop(
    [(0, 1), (2, 1), (2, 0)],
    [
      Crossing { link: 0, from: 0, to: 1 },
      Crossing { link: 1, from: 1, to: 2 },
      Crossing { link: 2, from: 2, to: 0 },
    ],
  )
  claim is_island([(0, 1), (2, 3)], [false, false, true, true])
}

// Which fault a refusal names.

// Whether the input has this fault, and none that comes before it.
pub spec fn is_first_fault(node_count: Int, links: [(Int, Int)], fault: NotATree) -> Bool {
  are_nodes_right = node_count >= 1 and are_within(links, node_count)
  match fault {
    :no_nodes => node_count < 1
    :no_such_node(link) => node_count >= 1
      and 0 <= link < links.size
      and are_within(links[..link], node_count)
      and not are_within([links[link]], node_count)
    :has_loop(link) => are_nodes_right and closes_no_loop(links, link) and closes_loop(links, link)
    :disconnected(node) => are_nodes_right
      and closes_no_loop(links, links.size)
      and 0 <= node < node_count
      and reaches_all(links, node)
      and part_of(links, links.size, none, node) != 0
  }
}

// Whether the earlier links already connect a link's ends.
pub spec fn closes_loop(links: [(Int, Int)], link: Int) -> Bool {
  links.get(link) is some((a, b)) and part_of(links, link, none, a) == part_of(links, link, none, b)
}

pub spec fn closes_no_loop(links: [(Int, Int)], size: Int) -> Bool {
  every link in 0..size { not closes_loop(links, link) }
}

// Whether the links connect each of the first `node_count` nodes to node 0.
pub spec fn reaches_all(links: [(Int, Int)], node_count: Int) -> Bool {
  every node in 0..node_count { part_of(links, links.size, none, node) == 0 }
}
