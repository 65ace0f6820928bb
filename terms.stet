// The terms that the package's claims are written in. None of this is compiled.

part of reroot

// Whether a crossing goes from one end of its link to the other.
pub spec fn follows_link(links: [(Int, Int)], crossing: Crossing) -> Bool {
  Crossing { link, from, to } = crossing
  link < links.size and (links[link] == (from, to) or links[link] == (to, from))
}

// Whether a walk leads from one node to another, without using any link twice.
pub spec fn is_path(links: [(Int, Int)], walk: [Crossing], from: Int, to: Int) -> Bool {
  if walk.size == 0 { return from == to }
  walk[0].from == from
    and walk[walk.size - 1].to == to
    and (every i in 1..walk.size { walk[i - 1].to == walk[i].from })
    and (every step in walk { follows_link(links, step) })
    and walk.all_distinct(step => step.link)
}

// Whether a walk comes back to where it began, without using any link twice.
pub spec fn is_loop(links: [(Int, Int)], walk: [Crossing]) -> Bool {
  walk.size > 0
    and walk[walk.size - 1].to == walk[0].from
    and (every i in 1..walk.size { walk[i - 1].to == walk[i].from })
    and (every step in walk { follows_link(links, step) })
    and walk.all_distinct(step => step.link)
}

// Whether the nodes that are marked are cut off from node 0, with no link to one that isn't marked.
pub spec fn is_island(links: [(Int, Int)], is_marked: [Bool]) -> Bool {
  is_marked.has(true)
    and not is_marked[0]
    and every ends in links { is_marked.get(ends.0) == is_marked.get(ends.1) }
}

// A mark for each node. Unlike a plain list, it can cover more nodes than would fit in memory.
pub spec data Marks { is_marked: List<Bool> }

pub spec fn Marks.has(self, node: Int) -> Bool { @is_marked.get(node) == true }

// Whether there's at least one node, no loop and no disconnected part.
pub spec fn is_tree(node_count: Int, links: [(Int, Int)]) -> Bool {
  node_count >= 1
    and are_within(links, node_count)
    and (every walk: List<Crossing> { not is_loop(links, walk) })
    and every marks: Marks {
      marks.is_marked.size != node_count or not is_island(links, marks.is_marked)
    }
}

// A slip in either definition could make it match nothing, and then ruling it out would be no use.
pub proof fn loops_and_islands_exist() {
  claim is_loop([(0, 0)], [Crossing { link: 0, from: 0, to: 0 }])
  claim is_loop(
    [(0, 1), (2, 1), (2, 0)],
    [
      Crossing { link: 0, from: 0, to: 1 },
      Crossing { link: 1, from: 1, to: 2 },
      Crossing { link: 2, from: 2, to: 0 },
    ],
  )
  claim is_island([(0, 1), (2, 3)], [false, false, true, true])
}

pub spec fn are_within(links: [(Int, Int)], node_count: Int) -> Bool {
  every ends in links { 0 <= ends.0 < node_count and 0 <= ends.1 < node_count }
}

// The lowest node that the first `size` links connect a node to, if link `cut` is left out.
pub spec fn part_of(links: [(Int, Int)], size: Int, cut: Int?, node: Int) -> Int {
  decreases size

  if size <= 0 { return node }
  own = part_of(links, size - 1, cut, node)
  (a, b) = links.get(size - 1) else return own
  (first, second) = (part_of(links, size - 1, cut, a), part_of(links, size - 1, cut, b))
  if size - 1 != cut and (own == first or own == second) { min(first, second) } else { own }
}

// Whether the earlier links already connect a link's ends.
pub spec fn closes_loop(links: [(Int, Int)], link: Int) -> Bool {
  links.get(link) is some((a, b)) and part_of(links, link, none, a) == part_of(links, link, none, b)
}

pub spec fn closes_no_loop(links: [(Int, Int)], size: Int) -> Bool {
  every link in 0..size { not closes_loop(links, link) }
}

// Whether the links connect each of the first `node_count` nodes to node 0.
pub spec fn reaches_all(links: [(Int, Int)], node_count: Int) -> Bool {
  every node in 0..node_count { part_of(links, links.size, none, node) == 0 }
}

// Whether a node is still connected to a link's first end once that link is cut.
pub spec fn is_on_first_side(links: [(Int, Int)], link: Int, node: Int) -> Bool {
  links.get(link) is some((first, _))
    and part_of(links, links.size, link, node) == part_of(links, links.size, link, first)
}

// Whether two nodes are on different sides of a link.
pub spec fn separates(links: [(Int, Int)], link: Int, a: Int, b: Int) -> Bool {
  is_on_first_side(links, link, a) != is_on_first_side(links, link, b)
}

// Whether a link is one of a node's own, and has another node beyond it.
pub spec fn leads_to(links: [(Int, Int)], link: Int, node: Int, other: Int) -> Bool {
  links.get(link) is some((a, b))
    and (a == node or b == node)
    and separates(links, link, node, other)
}

pub spec fn nodes_where(tree: Tree, is_wanted: fn(Int) -> Bool) -> Marks {
  Marks { is_marked: range_list(0, tree.node_count).map(is_wanted) }
}

pub spec fn all_nodes(tree: Tree) -> Marks { nodes_where(tree, _ => true) }

// The nodes that are on the same side of a link as this one.
pub spec fn side_of(tree: Tree, link: Int, node: Int) -> Marks {
  nodes_where(tree, other => not separates(tree.links, link, node, other))
}

// Any two nodes of a tree have a path between them, which uses just the links that separate them.
pub proof fn paths_use_separating_links(tree: Tree, a: Int, b: Int) {
  require 0 <= a < tree.node_count, 0 <= b < tree.node_count
  claim any path: List<Crossing> { is_path(tree.links, path, a, b) }
  claim every path: List<Crossing> {
    every link in 0..tree.links.size {
      if is_path(tree.links, path, a, b) {
        separates(tree.links, link, a, b) == any step in path { step.link == link }
      }
    }
  } by {
    separates_along(tree, path, a, b, link)
  }

  has_no_fault(tree)
  spec found = path_between(tree.links, tree.links.size, none, a, b)
  pigeonhole_in_range(found, step => step.link, 0, tree.links.size)
}

// Whether the input has this fault, and none that comes before it.
pub spec fn is_first_fault(node_count: Int, links: [(Int, Int)], fault: NotATree) -> Bool {
  are_nodes_right = node_count >= 1 and are_within(links, node_count)
  match fault {
    :no_nodes => node_count < 1
    :no_such_node(link) => node_count >= 1
      and 0 <= link < links.size
      and are_within(links[..link], node_count)
      and not are_within([links[link]], node_count)
    :has_loop(link) => are_nodes_right and closes_no_loop(links, link) and closes_loop(links, link)
    :disconnected(node) => are_nodes_right
      and closes_no_loop(links, links.size)
      and 0 <= node < node_count
      and reaches_all(links, node)
      and part_of(links, links.size, none, node) != 0
  }
}

// Whether one of the tree's links leads from a node to its parent, which is one level nearer the
// root.
pub spec fn hangs_from_parent(links: [(Int, Int)], nodes: [RootedNode], node: Int) -> Bool {
  nodes.get(node) is some(child)
    and child.up is some(up)
    and up.from == node
    and follows_link(links, up)
    and nodes.get(up.to) is some(parent)
    and child.depth == parent.depth + 1
}

// Which of the first `size` nodes hang from a parent, in order of their numbers.
pub spec fn children_of(nodes: [RootedNode], parent: Int, size: Int) -> [Int] {
  range_list(0, size).filter(node => nodes.get(node)?.up?.to == parent)
}

// Each of some nodes, followed by the outline of its children, down to so many levels.
pub spec fn outline_of(nodes: [RootedNode], tops: [Int], levels: Int) -> [Int] {
  decreases (max(levels, 0), tops.size)

  if levels <= 0 or tops.size == 0 { return [] }
  first = nodes.get(tops[0]) else return []
  [tops[0]] + outline_of(nodes, first.children, levels - 1) + outline_of(nodes, tops[1..], levels)
}

// A link's length or a node's weight.
pub spec fn amount_at(amounts: [Int]?, at: Int) -> Int {
  if amounts is some(given) { given.get(at) else 0 } else { 1 }
}

pub spec fn has_no_negative(amounts: [Int]?) -> Bool {
  if amounts is some(given) {
    every amount in given { amount >= 0 }
  } else {
    true
  }
}

pub spec fn fits(number: Int) -> Bool { number <= Int.max_value() }

pub spec fn total_weight(weights: [Int]?, node_count: Int) -> Int {
  range_list(0, node_count).sum(node => amount_at(weights, node))
}

pub spec fn is_first_negative(amounts: [Int]?, at: Int) -> Bool {
  amount_at(amounts, at) < 0 and every earlier in 0..at { amount_at(amounts, earlier) >= 0 }
}

// The total length of the links on the path between two nodes.
pub spec fn distance_between(links: [(Int, Int)], lengths: [Int]?, a: Int, b: Int) -> Int {
  range_list(0, links.size)
    .sum(link => if separates(links, link, a, b) { amount_at(lengths, link) } else { 0 })
}

pub spec fn total_distance(tree: Tree, lengths: [Int]?, weights: [Int]?, node: Int) -> Int {
  range_list(0, tree.node_count)
    .sum(other => amount_at(weights, other) * distance_between(tree.links, lengths, node, other))
}

pub spec fn totals_fit(tree: Tree, lengths: [Int]?, weights: [Int]?) -> Bool {
  fits(total_weight(weights, tree.node_count))
    and every node in 0..tree.node_count { fits(total_distance(tree, lengths, weights, node)) }
}

pub spec fn distances_fit(tree: Tree, lengths: [Int]?) -> Bool {
  every a in 0..tree.node_count, b in 0..tree.node_count {
    fits(distance_between(tree.links, lengths, a, b))
  }
}

// Whether no node is farther from this one, and no earlier node is as far.
pub spec fn is_farthest(tree: Tree, lengths: [Int]?, node: Int, far: Farthest) -> Bool {
  0 <= far.node < tree.node_count
    and far.distance == distance_between(tree.links, lengths, node, far.node)
    and every other in 0..tree.node_count {
      distance = distance_between(tree.links, lengths, node, other)
      distance < far.distance or (distance == far.distance and far.node <= other)
    }
}

// What a pair of nodes adds to a link's traffic.
pub spec fn pair_traffic(links: [(Int, Int)], weights: [Int]?, link: Int, a: Int, b: Int) -> Int {
  if separates(links, link, a, b) { amount_at(weights, a) * amount_at(weights, b) } else { 0 }
}

pub spec fn traffic_across(
  links: [(Int, Int)],
  weights: [Int]?,
  link: Int,
  node_count: Int,
) -> Int {
  range_list(0, node_count)
    .sum(b => range_list(0, b).sum(a => pair_traffic(links, weights, link, a, b)))
}

pub spec fn traffic_fits(tree: Tree, weights: [Int]?) -> Bool {
  fits(total_weight(weights, tree.node_count)) and every link in 0..tree.links.size {
    fits(traffic_across(tree.links, weights, link, tree.node_count))
  }
}

// The same as `distance_between`, for proofs that needn't look at its sum.
pub spec fn Tree.distance(self, lengths: [Int]?, a: Int, b: Int) -> Int {
  opaque
  distance_between(@links, lengths, a, b)
}

pub spec fn is_allowed(tree: Tree, sites: [Int]?, node: Int) -> Bool {
  0 <= node < tree.node_count and if sites is some(given) { given.has(node) } else { true }
}

// Whether one of these hubs is within a limit of a node.
pub spec fn is_covered(tree: Tree, lengths: [Int]?, hubs: [Int], limit: Int, node: Int) -> Bool {
  any hub in hubs { tree.distance(lengths, node, hub) <= limit }
}

// What a plan is made for.
pub spec data Network { tree: Tree, lengths: [Int]?, weights: [Int]?, open: [Int], sites: [Int]? }

// Whether a node counts, and has no open hub within a limit.
pub spec fn Network.needs_hub(self, limit: Int, node: Int) -> Bool {
  amount_at(@weights, node) > 0 and not is_covered(@tree, @lengths, @open, limit, node)
}

// Whether some new hubs are at allowed sites, and with the open ones, leave no counting node's
// journey over a limit.
pub spec fn Network.is_plan(self, new_hubs: [Int], limit: Int) -> Bool {
  (every hub in new_hubs { is_allowed(@tree, @sites, hub) }) and every node in 0..@tree.node_count {
    if @needs_hub(limit, node) { is_covered(@tree, @lengths, new_hubs, limit, node) }
  }
}

// Whether some new hubs are a plan whose longest journey is less than this one.
pub spec fn Network.is_shorter(self, new_hubs: [Int], journey: Int) -> Bool {
  journey > 0 and @is_plan(new_hubs, journey - 1)
}

// Whether a plan lists allowed sites in order, and its longest journey is just what it states.
pub spec fn Network.is_plan_as_stated(self, plan: Plan) -> Bool {
  Plan { new_hubs, longest_journey } = plan
  (every i in 1..new_hubs.size { new_hubs[i - 1] < new_hubs[i] })
    and longest_journey >= 0
    and @is_plan(new_hubs, longest_journey)
    and not @is_shorter(new_hubs, longest_journey)
}

pub spec fn Network.is_best_for_limit(self, plan: Plan, limit: Int) -> Bool {
  plan.longest_journey <= limit and every other: List<Int> {
    if other.size < plan.new_hubs.size {
      not @is_plan(other, limit)
    } else {
      other.size > plan.new_hubs.size or not @is_shorter(other, plan.longest_journey)
    }
  }
}

pub spec fn Network.is_best_for_budget(self, plan: Plan, budget: Int) -> Bool {
  plan.new_hubs.size <= budget and every other: List<Int> {
    (other.size > budget or not @is_shorter(other, plan.longest_journey))
      and (other.size >= plan.new_hubs.size or not @is_plan(other, plan.longest_journey))
  }
}

pub spec fn Network.is_out_of_reach(self, limit: Int, node: Int) -> Bool {
  @needs_hub(limit, node) and every site in 0..@tree.node_count {
    if is_allowed(@tree, @sites, site) { @tree.distance(@lengths, node, site) > limit }
  }
}

// Whether no node with a number below `end` is out of reach.
pub spec fn Network.reaches_all_before(self, limit: Int, end: Int) -> Bool {
  every node in 0..end { not @is_out_of_reach(limit, node) }
}

// Whether a node counts, and no hub is open or can be opened.
pub spec fn Network.lacks_hub(self, budget: Int) -> Bool {
  (any node in 0..@tree.node_count { amount_at(@weights, node) > 0 })
    and @open.size == 0
    and (budget == 0 or every site in 0..@tree.node_count { not is_allowed(@tree, @sites, site) })
}

// Whether any plan within a budget has a longest journey that fits in an Int.
pub spec fn Network.has_plan_that_fits(self, budget: Int) -> Bool {
  any new_hubs: List<Int> {
    new_hubs.size <= budget and @is_plan(new_hubs, Int.max_value())
  }
}
