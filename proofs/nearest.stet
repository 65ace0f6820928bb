// Why the two passes find each node's nearest hub.

part of reroot

spec fn is_no_better(tree: Tree, lengths: [Int]?, node: Int, found: Route?, hub: Int) -> Bool {
  if found is some(route) {
    is_as_good(tree, lengths, node, route, hub)
  } else {
    not fits(tree.distance(lengths, node, hub))
  }
}

spec fn is_nearest(tree: Tree, is_hub: [Bool], lengths: [Int]?, node: Int, found: Route?) -> Bool {
  (if found is some(route) {
    is_hub.get(route.hub) == true and follows_path(tree, lengths, node, route)
  } else {
    true
  })
    and every hub, is_one in is_hub {
      if is_one { is_no_better(tree, lengths, node, found, hub) }
    }
}

spec fn are_nearest(tree: Tree, is_hub: [Bool], lengths: [Int]?, routes: [Route?]) -> Bool {
  routes.size == tree.node_count
    and every node, found in routes { is_nearest(tree, is_hub, lengths, node, found) }
}

spec fn are_marks_of(tree: Tree, nodes: [Int], is_marked: [Bool]) -> Bool {
  (every node in nodes { 0 <= node < tree.node_count })
    and is_marked.size == tree.node_count
    and every node, mark in is_marked { mark == nodes.has(node) }
}

proof fn routes_are_right(
  tree: Tree,
  hubs: [Int],
  is_hub: [Bool],
  lengths: [Int]?,
  routes: [Route],
) {
  require are_marks_of(tree, hubs, is_hub), routes.size == tree.node_count
  require every node, route in routes { is_nearest(tree, is_hub, lengths, node, route) }
  claim are_routes(tree, hubs, lengths, routes)
}

// If a node on the way had a better hub, that one would be better for the whole route too.
proof fn shares_hub(
  tree: Tree,
  hubs: [Int],
  lengths: [Int]?,
  routes: [Route],
  link: Int,
  node: Int,
  end: Int,
) {
  require has_no_negative(lengths), every hub in hubs { 0 <= hub < tree.node_count }
  require are_routes(tree, hubs, lengths, routes)
  require is_on_route(tree, routes, link, node), is_end_of(tree, link, end)
  claim hub_of(routes, end) == hub_of(routes, node)

  passes_end(tree, lengths, link, node, end, routes[node].hub)
  no_shortcut(tree, lengths, node, end, routes[end].hub)
}

proof fn routes_stay_in_areas(tree: Tree, hubs: [Int], lengths: [Int]?, routes: [Route]) {
  require has_no_negative(lengths), every hub in hubs { 0 <= hub < tree.node_count }
  require are_routes(tree, hubs, lengths, routes)
  claim stay_in_areas(tree, routes) by {
    prove every node in 0..tree.node_count {
      every link, (a, b) in tree.links {
        if is_on_route(tree, routes, link, node) {
          hub_of(routes, a) == hub_of(routes, node) and hub_of(routes, b) == hub_of(routes, node)
        }
      }
    } by {
      shares_hub(tree, hubs, lengths, routes, link, node, a)
      shares_hub(tree, hubs, lengths, routes, link, node, b)
    }
  }
}

proof fn finds_journeys(
  tree: Tree,
  hubs: [Int],
  is_hub: [Bool],
  lengths: [Int]?,
  routes: [Route?],
) {
  require are_marks_of(tree, hubs, is_hub),
    are_nearest(tree, is_hub, lengths, routes),
    hubs.size > 0
  claim every node in 0..tree.node_count {
    (routes[node] is not none) == fits(journey_to(tree, hubs, lengths, node))
  }
}

proof fn totals_journeys(
  tree: Tree,
  hubs: [Int],
  lengths: [Int]?,
  weights: [Int]?,
  routes: [Route],
) {
  require has_no_negative(lengths), are_routes(tree, hubs, lengths, routes)
  claim every node, route in routes { route.journey >= 0 } by {
    is_a_distance(tree, lengths, node, route.hub)
  }

  claim total_journey_of(weights, routes, routes.size)
    == total_journey_to(tree, hubs, lengths, weights)

  prove every node, route in routes { route.journey == journey_to(tree, hubs, lengths, node) }
}
