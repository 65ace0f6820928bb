// Why serving adds up the right weights for each hub and each link.

part of reroot

// What a node brings to a hub, which is its weight if it goes there.
spec fn sent_to(weights: [Int]?, routes: [Route], hub: Int?, node: Int) -> Int {
  if hub_of(routes, node) == hub { amount_at(weights, node) } else { 0 }
}

// Whether this is the weight that some nodes bring to one node's hub.
spec fn is_share(weights: [Int]?, routes: [Route], node: Int, nodes: Marks, weight: Int) -> Bool {
  weight
    == sum_over(nodes, routes.size, other => sent_to(weights, routes, hub_of(routes, node), other))
}

spec fn weighs_areas(tree: Tree, weights: [Int]?, routes: [Route], served: Folded<Int>) -> Bool {
  are_right(tree, served, (node, nodes, weight) => is_share(weights, routes, node, nodes, weight))
}

// If a node behind a link has the hub of its far end, one of their two routes crosses the link.
proof fn ends_at_border(
  tree: Tree,
  weights: [Int]?,
  routes: [Route],
  crossing: Crossing,
  size: Int,
) {
  require routes.size == tree.node_count, stay_in_areas(tree, routes), 0 <= size <= routes.size
  require follows_link(tree.links, crossing)
  require hub_of(routes, crossing.from) != hub_of(routes, crossing.to)

  spec behind = side_of(tree, crossing.link, crossing.from)
  claim sum_over(behind, size, node => sent_to(weights, routes, hub_of(routes, crossing.to), node))
    == 0

  if size > 0 {
    ends_at_border(tree, weights, routes, crossing, size - 1)
    separates_own_ends(tree, crossing.link, crossing.link)
  }
}

proof fn shares_stay_right(tree: Tree, weights: [Int]?, routes: [Route]) {
  require routes.size == tree.node_count, routes.size <= max_list_size
  require has_size(weights, tree.node_count), stay_in_areas(tree, routes)
  claim keep_right<Int, Int, MeasureError>(
    tree,
    (weight, crossing) => within_area(routes, weight, crossing),
    add,
    (node, branches) => with_weight(weights, node, branches),
    (node, nodes, weight) => is_share(weights, routes, node, nodes, weight),
    (node, nodes, weight) => is_share(weights, routes, node, nodes, weight),
  )

  prove every call: CrossCall<Int> {
    if call.is_fair(tree, (node, nodes, weight) => is_share(weights, routes, node, nodes, weight))
        and hub_of(routes, call.crossing.from) != hub_of(routes, call.crossing.to) {
      is_share(weights, routes, call.crossing.to, call.nodes, 0)
    }
  } by {
    ends_at_border(tree, weights, routes, call.crossing, routes.size)
  }

  prove every call: FinishCall<Int> {
    if call.is_fair(tree, (node, nodes, weight) => is_share(weights, routes, node, nodes, weight)) {
      is_share(
        weights,
        routes,
        call.node,
        call.nodes,
        amount_at(weights, call.node) + (call.branches else 0),
      )
    }
  } by {
    sums_finished(
      call,
      routes.size,
      other => sent_to(weights, routes, hub_of(routes, call.node), other),
    )
  }
}

proof fn fold_weighs_areas(tree: Tree, weights: [Int]?, routes: [Route], served: Folded<Int>) {
  require routes.size == tree.node_count, routes.size <= max_list_size
  require has_size(weights, tree.node_count), stay_in_areas(tree, routes)
  require is_fold_of<Int, Int, MeasureError>(
    tree,
    served,
    (weight, crossing) => within_area(routes, weight, crossing),
    add,
    (node, branches) => with_weight(weights, node, branches),
  )
  claim weighs_areas(tree, weights, routes, served)

  shares_stay_right(tree, weights, routes)
  counts_each_node_once<Int, Int, MeasureError>(
    tree,
    served,
    (weight, crossing) => within_area(routes, weight, crossing),
    add,
    (node, branches) => with_weight(weights, node, branches),
    (node, nodes, weight) => is_share(weights, routes, node, nodes, weight),
    (node, nodes, weight) => is_share(weights, routes, node, nodes, weight),
  )
}

proof fn shares_never_stop(tree: Tree, weights: [Int]?, routes: [Route]) {
  require routes.size == tree.node_count, routes.size <= max_list_size
  require has_size(weights, tree.node_count), stay_in_areas(tree, routes)
  require has_no_negative(weights), fits(total_weight(weights, tree.node_count))
  claim not fold_stops<Int, Int, MeasureError>(
    tree,
    (weight, crossing) => within_area(routes, weight, crossing),
    add,
    (node, branches) => with_weight(weights, node, branches),
  )

  prove every call: CombineCall<Int> {
    if call.is_fair(tree, (node, nodes, weight) => is_share(weights, routes, node, nodes, weight)) {
      0 <= call.a + call.b <= Int.max_value()
    }
  } by {
    sums_combined(
      call,
      routes.size,
      other => sent_to(weights, routes, hub_of(routes, call.node), other),
    )
    sums_no_more(
      call.nodes,
      routes.size,
      other => sent_to(weights, routes, hub_of(routes, call.node), other),
      other => amount_at(weights, other),
    )
  }

  prove every call: FinishCall<Int> {
    if call.is_fair(tree, (node, nodes, weight) => is_share(weights, routes, node, nodes, weight)) {
      0 <= amount_at(weights, call.node) + (call.branches else 0) <= Int.max_value()
    }
  } by {
    sums_finished(
      call,
      routes.size,
      other => sent_to(weights, routes, hub_of(routes, call.node), other),
    )
  }

  shares_stay_right(tree, weights, routes)
  never_stops<Int, Int, MeasureError>(
    tree,
    (weight, crossing) => within_area(routes, weight, crossing),
    add,
    (node, branches) => with_weight(weights, node, branches),
    (node, nodes, weight) => is_share(weights, routes, node, nodes, weight),
    (node, nodes, weight) => is_share(weights, routes, node, nodes, weight),
  )
}

// A hub that serves any node serves itself.
proof fn serves_itself(tree: Tree, hubs: [Int], lengths: [Int]?, routes: [Route], node: Int) {
  require every hub in hubs { 0 <= hub < tree.node_count }
  require are_shortest(tree, hubs, lengths, routes),
    stay_in_areas(tree, routes),
    0 <= node < routes.size
  claim hub_of(routes, routes[node].hub) == routes[node].hub

  spec hub = routes[node].hub
  if hub != node { steps_toward(tree, lengths, hub, node) }
}

spec fn is_listed(routes: [Route], area_weights: [Int], area: Area) -> Bool {
  area_weights.get(area.hub) is some(weight)
    and area.weight == if hub_of(routes, area.hub) == area.hub { weight } else { 0 }
}

proof fn weighs_hub(
  tree: Tree,
  hubs: [Int],
  lengths: [Int]?,
  weights: [Int]?,
  routes: [Route],
  hub: Int,
) {
  require every other in hubs { 0 <= other < tree.node_count }
  require are_shortest(tree, hubs, lengths, routes), stay_in_areas(tree, routes)

  spec served = served_by(weights, routes, hub)
  claim if hub_of(routes, hub) == hub {
    is_share(weights, routes, hub, all_nodes(tree), served)
  } else {
    served == 0
  }

  if hub_of(routes, hub) != hub {
    prove every node in 0..routes.size { hub_of(routes, node) != hub } by {
      serves_itself(tree, hubs, lengths, routes, node)
    }
  }
}

// An end's route starts with a link just if it crosses it.
proof fn starts_route(tree: Tree, lengths: [Int]?, routes: [Route], link: Int, end: Int) {
  require routes.size == tree.node_count, is_end_of(tree, link, end)
  require follows_path(tree, lengths, end, routes[end]), 0 <= routes[end].hub < tree.node_count
  claim (routes[end].first_link == link) == is_on_route(tree, routes, link, end)

  if routes[end].first_link is some(first) {
    one_link_leads(tree, first, link, end, routes[end].hub)
  }
}

// The routes that cross a link are those of the nodes in one end's area, on that end's side.
proof fn weighs_side(tree: Tree, weights: [Int]?, routes: [Route], link: Int, end: Int) {
  require routes.size == tree.node_count, stay_in_areas(tree, routes), is_end_of(tree, link, end)
  require is_on_route(tree, routes, link, end)
  claim is_share(
    weights,
    routes,
    end,
    side_of(tree, link, end),
    carried_by(tree, weights, routes, link),
  )
}

proof fn weighs_unused(tree: Tree, weights: [Int]?, routes: [Route], link: Int) {
  require routes.size == tree.node_count, stay_in_areas(tree, routes), 0 <= link < tree.links.size
  require not is_on_route(tree, routes, link, tree.links[link].0)
  require not is_on_route(tree, routes, link, tree.links[link].1)
  claim carried_by(tree, weights, routes, link) == 0

  separates_own_ends(tree, link, link)
  prove every node in 0..routes.size { not is_on_route(tree, routes, link, node) }
}

proof fn areas_are_right(
  tree: Tree,
  hubs: [Int],
  lengths: [Int]?,
  weights: [Int]?,
  routes: [Route],
  served: Folded<Int>,
) {
  require every hub in hubs { 0 <= hub < tree.node_count }
  require are_shortest(tree, hubs, lengths, routes), stay_in_areas(tree, routes)
  require weighs_areas(tree, weights, routes, served), routes.size <= max_list_size
  claim every hub, weight in served.answers {
    served_by(weights, routes, hub) == if hub_of(routes, hub) == hub { weight } else { 0 }
  } by {
    weighs_hub(tree, hubs, lengths, weights, routes, hub)
  }

  claim every link, ends in tree.links {
    carried(routes, link, ends, served.sides[link]) == carried_by(tree, weights, routes, link)
  } by {
    starts_route(tree, lengths, routes, link, ends.0)
    starts_route(tree, lengths, routes, link, ends.1)
    if is_on_route(tree, routes, link, ends.0) {
      weighs_side(tree, weights, routes, link, ends.0)
    } else if is_on_route(tree, routes, link, ends.1) {
      // The same holds from the other end.
      weighs_side(tree, weights, routes, link, ends.1)
    } else {
      weighs_unused(tree, weights, routes, link)
    }
  }
}

proof fn journeys_add_up(weights: [Int]?, routes: [Route], size: Int) {
  require has_no_negative(weights), every route in routes { route.journey >= 0 }
  require 0 <= size <= routes.size
  claim total_journey_of(weights, routes, size) <= total_journey_of(weights, routes, routes.size)
}
