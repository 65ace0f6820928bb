// The terms in the claims of the ready-made folds. They speak of paths, and have no fold in them.

part of reroot

// For `Tree.total_distances`.

pub spec fn total_distance(tree: Tree, lengths: [Int]?, weights: [Int]?, node: Int) -> Int {
  range_list(0, tree.node_count)
    .sum(other => amount_at(weights, other) * distance_between(tree.links, lengths, node, other))
}

pub spec fn totals_fit(tree: Tree, lengths: [Int]?, weights: [Int]?) -> Bool {
  fits(total_weight(weights, tree.node_count))
    and every node in 0..tree.node_count { fits(total_distance(tree, lengths, weights, node)) }
}

// For `Tree.farthest_nodes`.

// Whether no node is farther from this one, and no earlier node is as far.
pub spec fn is_farthest(tree: Tree, lengths: [Int]?, node: Int, far: Farthest) -> Bool {
  0 <= far.node < tree.node_count
    and far.distance == distance_between(tree.links, lengths, node, far.node)
    and every other in 0..tree.node_count {
      distance = distance_between(tree.links, lengths, node, other)
      distance < far.distance or (distance == far.distance and far.node <= other)
    }
}

pub spec fn distances_fit(tree: Tree, lengths: [Int]?) -> Bool {
  every a in 0..tree.node_count, b in 0..tree.node_count {
    fits(distance_between(tree.links, lengths, a, b))
  }
}

// For `Tree.traffic`.

pub spec fn traffic_across(
  links: [(Int, Int)],
  weights: [Int]?,
  link: Int,
  node_count: Int,
) -> Int {
  range_list(0, node_count)
    .sum(b => range_list(0, b).sum(a => pair_traffic(links, weights, link, a, b)))
}

// What a pair of nodes adds to a link's traffic.
pub spec fn pair_traffic(links: [(Int, Int)], weights: [Int]?, link: Int, a: Int, b: Int) -> Int {
  if separates(links, link, a, b) { amount_at(weights, a) * amount_at(weights, b) } else { 0 }
}

pub spec fn traffic_fits(tree: Tree, weights: [Int]?) -> Bool {
  fits(total_weight(weights, tree.node_count)) and every link in 0..tree.links.size {
    fits(traffic_across(tree.links, weights, link, tree.node_count))
  }
}
