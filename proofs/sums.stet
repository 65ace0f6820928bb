// Why the ready-made folds add up the right weights.

part of reroot

// The total weight of some nodes, out of the first `size`.
spec fn weight_of(weights: [Int]?, nodes: Marks, size: Int) -> Int {
  range_list(0, size).sum(node => if nodes.has(node) { amount_at(weights, node) } else { 0 })
}

proof fn weighs_combined<Branch>(weights: [Int]?, call: CombineCall<Branch>, size: Int) {
  require size >= 0,
    every other in 0..size {
      Int(call.nodes.has(other)) == Int(call.a_nodes.has(other)) + Int(call.b_nodes.has(other))
    }

  claim weight_of(weights, call.nodes, size)
    == weight_of(weights, call.a_nodes, size) + weight_of(weights, call.b_nodes, size)

  if size > 0 { weighs_combined(weights, call, size - 1) }
}

proof fn weighs_finished<Branch>(weights: [Int]?, call: FinishCall<Branch>, size: Int) {
  require size >= 0,
    every other in 0..size {
      Int(call.nodes.has(other)) == Int(call.others.has(other)) + Int(other == call.node)
    }

  claim weight_of(weights, call.nodes, size)
    == weight_of(weights, call.others, size)
      + if 0 <= call.node < size { amount_at(weights, call.node) } else { 0 }
  claim if every other in 0..size { not call.others.has(other) } {
    weight_of(weights, call.others, size) == 0
  }

  if size > 0 { weighs_finished(weights, call, size - 1) }
}

// Each node on one side of a link makes a pair with each node on the other.
proof fn multiplies_sides(tree: Tree, weights: [Int]?, link: Int, size: Int) {
  require 0 <= link < tree.links.size, 0 <= size <= tree.node_count
  decreases size

  spec first = side_of(tree, link, tree.links[link].0)
  spec second = side_of(tree, link, tree.links[link].1)
  claim traffic_across(tree.links, weights, link, size)
    == weight_of(weights, first, size) * weight_of(weights, second, size)

  if size > 0 {
    spec last = size - 1
    spec across = if first.has(last) { second } else { first }
    multiplies_sides(tree, weights, link, last)
    separates_own_ends(tree, link, link)
    sum_scaled(
      range_list(0, last),
      amount_at(weights, last),
      node => if across.has(node) { amount_at(weights, node) } else { 0 },
      node => pair_traffic(tree.links, weights, link, node, last),
    )
  }
}

proof fn weighs_no_more(weights: [Int]?, nodes: Marks, size: Int) {
  require has_no_negative(weights)
  claim 0 <= weight_of(weights, nodes, size) <= total_weight(weights, size)

  if size > 0 { weighs_no_more(weights, nodes, size - 1) }
}

proof fn weights_stay_right(tree: Tree, weights: [Int]?) {
  require has_size(weights, tree.node_count)

  spec size = tree.node_count
  claim keep_right<Int, Int, MeasureError>(
    tree,
    unchanged,
    add,
    (node, branches) => with_weight(weights, node, branches),
    (_, nodes, total) => total == weight_of(weights, nodes, size),
    (_, nodes, total) => total == weight_of(weights, nodes, size),
  )
  claim if has_no_negative(weights) and fits(total_weight(weights, size)) {
    return_when_fair<Int, Int, MeasureError>(
      tree,
      unchanged,
      add,
      (node, branches) => with_weight(weights, node, branches),
      (_, nodes, total) => total == weight_of(weights, nodes, size),
      (_, nodes, total) => total == weight_of(weights, nodes, size),
    )
  }

  prove every call: CombineCall<Int> {
    if call.is_fair(tree, (_, nodes, total) => total == weight_of(weights, nodes, size)) {
      call.a + call.b == weight_of(weights, call.nodes, size)
    }
  }

  prove every call: FinishCall<Int> {
    if call.is_fair(tree, (_, nodes, total) => total == weight_of(weights, nodes, size)) {
      amount_at(weights, call.node) + (call.branches else 0) == weight_of(weights, call.nodes, size)
    }
  } by {
    weighs_finished(weights, call, size)
  }

  prove every nodes: Marks {
    if has_no_negative(weights) {
      0 <= weight_of(weights, nodes, size) <= total_weight(weights, size)
    }
  }
}

proof fn weights_never_stop(tree: Tree, weights: [Int]?) {
  require has_size(weights, tree.node_count), has_no_negative(weights), traffic_fits(tree, weights)
  claim not fold_stops<Int, Int, MeasureError>(
    tree,
    unchanged,
    add,
    (node, branches) => with_weight(weights, node, branches),
  )

  spec size = tree.node_count
  weights_stay_right(tree, weights)
  never_stops<Int, Int, MeasureError>(
    tree,
    unchanged,
    add,
    (node, branches) => with_weight(weights, node, branches),
    (_, nodes, total) => total == weight_of(weights, nodes, size),
    (_, nodes, total) => total == weight_of(weights, nodes, size),
  )
}

proof fn traffic_is_right(tree: Tree, weights: [Int]?, totals: Folded<Int>) {
  require has_size(weights, tree.node_count), has_no_negative(weights)
  require is_fold_of<Int, Int, MeasureError>(
    tree,
    totals,
    unchanged,
    add,
    (node, branches) => with_weight(weights, node, branches),
  )
  claim totals.answers.get(0) == total_weight(weights, tree.node_count)
  claim every link, (a, b) in totals.sides {
    a >= 0 and b >= 0 and a * b == traffic_across(tree.links, weights, link, tree.node_count)
  }

  spec size = tree.node_count
  weights_stay_right(tree, weights)
  counts_each_node_once<Int, Int, MeasureError>(
    tree,
    totals,
    unchanged,
    add,
    (node, branches) => with_weight(weights, node, branches),
    (_, nodes, total) => total == weight_of(weights, nodes, size),
    (_, nodes, total) => total == weight_of(weights, nodes, size),
  )
  prove every link, (a, b) in totals.sides {
    a >= 0 and b >= 0 and a * b == traffic_across(tree.links, weights, link, size)
  } by {
    multiplies_sides(tree, weights, link, size)
    weighs_no_more(weights, side_of(tree, link, tree.links[link].0), size)
  }
}
