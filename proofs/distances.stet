// Why the ready-made folds find the right distances.

part of reroot

proof fn is_no_way_off(tree: Tree, lengths: [Int]?, node: Int) {
  claim distance_between(tree.links, lengths, node, node) == 0
}

// Crossing a link adds its length to the distance of each node that's behind it.
proof fn adds_length(tree: Tree, lengths: [Int]?, crossing: Crossing, other: Int) {
  require follows_link(tree.links, crossing), side_of(tree, crossing.link, crossing.from).has(other)
  claim distance_between(tree.links, lengths, crossing.to, other)
    == distance_between(tree.links, lengths, crossing.from, other)
      + amount_at(lengths, crossing.link)

  crosses_one_cut(tree)
  sum_differs_at(
    range_list(0, tree.links.size),
    crossing.link,
    link => if separates(tree.links, link, crossing.to, other) {
      amount_at(lengths, link)
    } else {
      0
    },
    link => if separates(tree.links, link, crossing.from, other) {
      amount_at(lengths, link)
    } else {
      0
    },
  )
}

// What another node adds to this one's total distance.
spec fn travel_of(tree: Tree, lengths: [Int]?, weights: [Int]?, node: Int, other: Int) -> Int {
  amount_at(weights, other) * distance_between(tree.links, lengths, node, other)
}

// The total weighted distance from one node to some others, out of the first `size`.
spec fn distance_to(
  tree: Tree,
  lengths: [Int]?,
  weights: [Int]?,
  node: Int,
  nodes: Marks,
  size: Int,
) -> Int {
  sum_over(nodes, size, other => travel_of(tree, lengths, weights, node, other))
}

spec fn is_load(
  tree: Tree,
  lengths: [Int]?,
  weights: [Int]?,
  node: Int,
  nodes: Marks,
  load: Load,
) -> Bool {
  load.weight == weight_of(weights, nodes, tree.node_count)
    and load.distance == distance_to(tree, lengths, weights, node, nodes, tree.node_count)
}

proof fn moves_load(tree: Tree, lengths: [Int]?, weights: [Int]?, crossing: Crossing, size: Int) {
  require follows_link(tree.links, crossing), size >= 0

  spec nodes = side_of(tree, crossing.link, crossing.from)
  claim distance_to(tree, lengths, weights, crossing.to, nodes, size)
    == distance_to(tree, lengths, weights, crossing.from, nodes, size)
      + weight_of(weights, nodes, size) * amount_at(lengths, crossing.link)

  if size > 0 {
    moves_load(tree, lengths, weights, crossing, size - 1)
    if nodes.has(size - 1) { adds_length(tree, lengths, crossing, size - 1) }
    spec last = size - 1
    prove if nodes.has(last) {
      travel_of(tree, lengths, weights, crossing.to, last)
        == travel_of(tree, lengths, weights, crossing.from, last)
          + amount_at(weights, last) * amount_at(lengths, crossing.link)
    }
  }
}

proof fn loads_stay_right(tree: Tree, lengths: [Int]?, weights: [Int]?) {
  require has_size(lengths, tree.links.size), has_size(weights, tree.node_count)
  claim keep_right<Load, Load, MeasureError>(
    tree,
    (load, crossing) => load.moved(amount(lengths, crossing.link)),
    (a, b) => a.plus(b),
    (node, branches) => load_at(weights, node, branches),
    (node, nodes, load) => is_load(tree, lengths, weights, node, nodes, load),
    (node, nodes, load) => is_load(tree, lengths, weights, node, nodes, load),
  )

  spec size = tree.node_count
  prove every call: CrossCall<Load> {
    if call.is_fair(
      tree,
      (node, nodes, load) => is_load(tree, lengths, weights, node, nodes, load),
    ) {
      distance_to(tree, lengths, weights, call.crossing.to, call.nodes, size)
        == call.answer.distance + call.answer.weight * amount_at(lengths, call.crossing.link)
    }
  } by {
    moves_load(tree, lengths, weights, call.crossing, size)
  }

  prove every call: CombineCall<Load> {
    if call.is_fair(
      tree,
      (node, nodes, load) => is_load(tree, lengths, weights, node, nodes, load),
    ) {
      weight_of(weights, call.nodes, size) == call.a.weight + call.b.weight
        and distance_to(tree, lengths, weights, call.node, call.nodes, size)
          == call.a.distance + call.b.distance
    }
  } by {
    sums_combined(call, size, other => travel_of(tree, lengths, weights, call.node, other))
  }

  prove every call: FinishCall<Load> {
    if call.is_fair(
      tree,
      (node, nodes, load) => is_load(tree, lengths, weights, node, nodes, load),
    ) {
      weight_of(weights, call.nodes, size)
          == amount_at(weights, call.node) + (call.branches?.weight else 0)
        and distance_to(tree, lengths, weights, call.node, call.nodes, size)
          == (call.branches?.distance else 0)
    }
  } by {
    sums_finished(call, size, other => amount_at(weights, other))
    sums_finished(call, size, other => travel_of(tree, lengths, weights, call.node, other))
    is_no_way_off(tree, lengths, call.node)
  }
}

// A part's load is no more than the whole tree's.
proof fn load_fits(tree: Tree, lengths: [Int]?, weights: [Int]?, node: Int, nodes: Marks) {
  require has_no_negative(lengths), has_no_negative(weights), totals_fit(tree, lengths, weights)
  require 0 <= node < tree.node_count
  claim 0 <= weight_of(weights, nodes, tree.node_count) <= Int.max_value()
  claim 0 <= distance_to(tree, lengths, weights, node, nodes, tree.node_count) <= Int.max_value()

  spec size = tree.node_count
  prove every other in 0..size { travel_of(tree, lengths, weights, node, other) >= 0 }

  // No term is negative, so each sum is at most the whole tree's, which fits.
  sums_no_more(nodes, size, other => amount_at(weights, other), other => amount_at(weights, other))
  sums_no_more(
    nodes,
    size,
    other => travel_of(tree, lengths, weights, node, other),
    other => travel_of(tree, lengths, weights, node, other),
  )
  prove range_list(0, size).sum(other => travel_of(tree, lengths, weights, node, other))
    == total_distance(tree, lengths, weights, node)
}

proof fn loads_never_stop(tree: Tree, lengths: [Int]?, weights: [Int]?) {
  require has_size(lengths, tree.links.size), has_size(weights, tree.node_count)
  require has_no_negative(lengths), has_no_negative(weights), totals_fit(tree, lengths, weights)
  claim not fold_stops<Load, Load, MeasureError>(
    tree,
    (load, crossing) => load.moved(amount(lengths, crossing.link)),
    (a, b) => a.plus(b),
    (node, branches) => load_at(weights, node, branches),
  )

  spec size = tree.node_count
  prove every call: CrossCall<Load> {
    if call.is_fair(
      tree,
      (node, nodes, load) => is_load(tree, lengths, weights, node, nodes, load),
    ) {
      call.answer.moved(amount(lengths, call.crossing.link)) returns _
    }
  } by {
    moves_load(tree, lengths, weights, call.crossing, size)
    load_fits(tree, lengths, weights, call.crossing.from, call.nodes)
    load_fits(tree, lengths, weights, call.crossing.to, call.nodes)
  }

  prove every call: CombineCall<Load> {
    if call.is_fair(
      tree,
      (node, nodes, load) => is_load(tree, lengths, weights, node, nodes, load),
    ) {
      call.a.plus(call.b) returns _
    }
  } by {
    sums_combined(call, size, other => amount_at(weights, other))
    sums_combined(call, size, other => travel_of(tree, lengths, weights, call.node, other))
    load_fits(tree, lengths, weights, call.node, call.nodes)
  }

  prove every call: FinishCall<Load> {
    if call.is_fair(
      tree,
      (node, nodes, load) => is_load(tree, lengths, weights, node, nodes, load),
    ) {
      load_at(weights, call.node, call.branches) returns _
    }
  } by {
    sums_finished(call, size, other => amount_at(weights, other))
  }

  loads_stay_right(tree, lengths, weights)
  never_stops<Load, Load, MeasureError>(
    tree,
    (load, crossing) => load.moved(amount(lengths, crossing.link)),
    (a, b) => a.plus(b),
    (node, branches) => load_at(weights, node, branches),
    (node, nodes, load) => is_load(tree, lengths, weights, node, nodes, load),
    (node, nodes, load) => is_load(tree, lengths, weights, node, nodes, load),
  )
}

proof fn totals_are_right(tree: Tree, lengths: [Int]?, weights: [Int]?, loads: Folded<Load>) {
  require has_size(lengths, tree.links.size), has_size(weights, tree.node_count)
  require is_fold_of<Load, Load, MeasureError>(
    tree,
    loads,
    (load, crossing) => load.moved(amount(lengths, crossing.link)),
    (a, b) => a.plus(b),
    (node, branches) => load_at(weights, node, branches),
  )
  claim every node, load in loads.answers {
    load.distance == total_distance(tree, lengths, weights, node)
      and load.weight == total_weight(weights, tree.node_count)
  }

  loads_stay_right(tree, lengths, weights)
  counts_each_node_once<Load, Load, MeasureError>(
    tree,
    loads,
    (load, crossing) => load.moved(amount(lengths, crossing.link)),
    (a, b) => a.plus(b),
    (node, branches) => load_at(weights, node, branches),
    (node, nodes, load) => is_load(tree, lengths, weights, node, nodes, load),
    (node, nodes, load) => is_load(tree, lengths, weights, node, nodes, load),
  )
}

// Whether this is the first of the farthest among some nodes.
spec fn is_farthest_of(
  tree: Tree,
  lengths: [Int]?,
  node: Int,
  nodes: Marks,
  far: Farthest,
) -> Bool {
  0 <= far.node < tree.node_count
    and nodes.has(far.node)
    and far.distance == distance_between(tree.links, lengths, node, far.node)
    and every other in 0..tree.node_count {
      distance = distance_between(tree.links, lengths, node, other)
      not nodes.has(other)
        or distance < far.distance
        or (distance == far.distance and far.node <= other)
    }
}

proof fn farthest_stay_right(tree: Tree, lengths: [Int]?) {
  require has_size(lengths, tree.links.size)
  claim keep_right<Farthest, Farthest, MeasureError>(
    tree,
    (far, crossing) => far.moved(amount(lengths, crossing.link)),
    farther,
    farthest_at,
    (node, nodes, far) => is_farthest_of(tree, lengths, node, nodes, far),
    (node, nodes, far) => is_farthest_of(tree, lengths, node, nodes, far),
  )

  prove every crossing: Crossing {
    every other in 0..tree.node_count {
      if follows_link(tree.links, crossing)
          and side_of(tree, crossing.link, crossing.from).has(other) {
        distance_between(tree.links, lengths, crossing.to, other)
          == distance_between(tree.links, lengths, crossing.from, other)
            + amount_at(lengths, crossing.link)
      }
    }
  } by {
    adds_length(tree, lengths, crossing, other)
  }

  prove every node in 0..tree.node_count { distance_between(tree.links, lengths, node, node) == 0 }
}

proof fn farthest_never_stop(tree: Tree, lengths: [Int]?) {
  require has_size(lengths, tree.links.size), has_no_negative(lengths), distances_fit(tree, lengths)
  claim not fold_stops<Farthest, Farthest, MeasureError>(
    tree,
    (far, crossing) => far.moved(amount(lengths, crossing.link)),
    farther,
    farthest_at,
  )

  prove every call: CrossCall<Farthest> {
    if call.is_fair(tree, (node, nodes, far) => is_farthest_of(tree, lengths, node, nodes, far)) {
      call.answer.moved(amount(lengths, call.crossing.link)) returns _
    }
  } by {
    adds_length(tree, lengths, call.crossing, call.answer.node)
  }

  farthest_stay_right(tree, lengths)
  never_stops<Farthest, Farthest, MeasureError>(
    tree,
    (far, crossing) => far.moved(amount(lengths, crossing.link)),
    farther,
    farthest_at,
    (node, nodes, far) => is_farthest_of(tree, lengths, node, nodes, far),
    (node, nodes, far) => is_farthest_of(tree, lengths, node, nodes, far),
  )
}

proof fn farthest_are_right(tree: Tree, lengths: [Int]?, farthest: Folded<Farthest>) {
  require has_size(lengths, tree.links.size)
  require is_fold_of<Farthest, Farthest, MeasureError>(
    tree,
    farthest,
    (far, crossing) => far.moved(amount(lengths, crossing.link)),
    farther,
    farthest_at,
  )
  claim every node, far in farthest.answers { is_farthest(tree, lengths, node, far) }

  farthest_stay_right(tree, lengths)
  counts_each_node_once<Farthest, Farthest, MeasureError>(
    tree,
    farthest,
    (far, crossing) => far.moved(amount(lengths, crossing.link)),
    farther,
    farthest_at,
    (node, nodes, far) => is_farthest_of(tree, lengths, node, nodes, far),
    (node, nodes, far) => is_farthest_of(tree, lengths, node, nodes, far),
  )
}
