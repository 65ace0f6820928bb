// Why the fold for traffic adds up the right weights.

part of reroot

// Each node on one side of a link makes a pair with each node on the other.
proof fn multiplies_sides(tree: Tree, weights: [Int]?, link: Int, size: Int) {
  require 0 <= link < tree.links.size, 0 <= size <= tree.node_count
  decreases size

  spec first = side_of(tree, link, tree.links[link].0)
  spec second = side_of(tree, link, tree.links[link].1)
  claim traffic_across(tree.links, weights, link, size)
    == weight_of(weights, first, size) * weight_of(weights, second, size)

  if size > 0 {
    spec last = size - 1
    spec across = if first.has(last) { second } else { first }
    multiplies_sides(tree, weights, link, last)
    separates_own_ends(tree, link, link)
    sum_scaled(
      range_list(0, last),
      amount_at(weights, last),
      node => if across.has(node) { amount_at(weights, node) } else { 0 },
      node => pair_traffic(tree.links, weights, link, node, last),
    )
    spec weight = amount_at(weights, last)
    prove traffic_across(tree.links, weights, link, size)
      == traffic_across(tree.links, weights, link, last) + weight * weight_of(weights, across, last)
    prove weight_of(weights, first, size)
      == weight_of(weights, first, last) + if first.has(last) { weight } else { 0 }
    prove weight_of(weights, second, size)
      == weight_of(weights, second, last) + if first.has(last) { 0 } else { weight }
  }
}

proof fn weights_stay_right(tree: Tree, weights: [Int]?) {
  require has_size(weights, tree.node_count)

  spec size = tree.node_count
  claim keep_right<Int, Int, MeasureError>(
    tree,
    unchanged,
    add,
    (node, branches) => with_weight(weights, node, branches),
    (_, nodes, total) => total == weight_of(weights, nodes, size),
    (_, nodes, total) => total == weight_of(weights, nodes, size),
  )
  claim if has_no_negative(weights) and fits(total_weight(weights, size)) {
    return_when_fair<Int, Int, MeasureError>(
      tree,
      unchanged,
      add,
      (node, branches) => with_weight(weights, node, branches),
      (_, nodes, total) => total == weight_of(weights, nodes, size),
      (_, nodes, total) => total == weight_of(weights, nodes, size),
    )
  }

  prove every call: CombineCall<Int> {
    if call.is_fair(tree, (_, nodes, total) => total == weight_of(weights, nodes, size)) {
      call.a + call.b == weight_of(weights, call.nodes, size)
    }
  }

  prove every call: FinishCall<Int> {
    if call.is_fair(tree, (_, nodes, total) => total == weight_of(weights, nodes, size)) {
      amount_at(weights, call.node) + (call.branches else 0) == weight_of(weights, call.nodes, size)
    }
  } by {
    sums_finished(call, size, node => amount_at(weights, node))
  }

  prove every nodes: Marks {
    if has_no_negative(weights) {
      0 <= weight_of(weights, nodes, size) <= total_weight(weights, size)
    }
  }
}

proof fn weights_never_stop(tree: Tree, weights: [Int]?) {
  require has_size(weights, tree.node_count), has_no_negative(weights), traffic_fits(tree, weights)
  claim not fold_stops<Int, Int, MeasureError>(
    tree,
    unchanged,
    add,
    (node, branches) => with_weight(weights, node, branches),
  )

  spec size = tree.node_count
  weights_stay_right(tree, weights)
  never_stops<Int, Int, MeasureError>(
    tree,
    unchanged,
    add,
    (node, branches) => with_weight(weights, node, branches),
    (_, nodes, total) => total == weight_of(weights, nodes, size),
    (_, nodes, total) => total == weight_of(weights, nodes, size),
  )
}

proof fn traffic_is_right(tree: Tree, weights: [Int]?, totals: Folded<Int>) {
  require has_size(weights, tree.node_count), has_no_negative(weights)
  require is_fold_of<Int, Int, MeasureError>(
    tree,
    totals,
    unchanged,
    add,
    (node, branches) => with_weight(weights, node, branches),
  )
  claim totals.answers.get(0) == total_weight(weights, tree.node_count)
  claim every link, (a, b) in totals.sides {
    a >= 0 and b >= 0 and a * b == traffic_across(tree.links, weights, link, tree.node_count)
  }

  spec size = tree.node_count
  weights_stay_right(tree, weights)
  counts_each_node_once<Int, Int, MeasureError>(
    tree,
    totals,
    unchanged,
    add,
    (node, branches) => with_weight(weights, node, branches),
    (_, nodes, total) => total == weight_of(weights, nodes, size),
    (_, nodes, total) => total == weight_of(weights, nodes, size),
  )
  prove every link, (a, b) in totals.sides {
    a >= 0 and b >= 0 and a * b == traffic_across(tree.links, weights, link, size)
  } by {
    multiplies_sides(tree, weights, link, size)
    sums_no_more(
      side_of(tree, link, tree.links[link].0),
      size,
      node => amount_at(weights, node),
      node => amount_at(weights, node),
    )
  }
}
