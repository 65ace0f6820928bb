// Why routes that are settled along every link lead to nearest hubs, and stay in their areas.

part of reroot

// Whether a recorded distance is no more than a true one. None stands for any that doesn't fit.
spec fn is_at_most(recorded: Int?, distance: Int) -> Bool {
  if recorded is some(known) { known <= distance } else { not fits(distance) }
}

// The same as `are_shortest`, but a node may have no route if no hub's distance fits in an Int.
spec fn are_shortest_or_too_long(
  tree: Tree,
  is_hub: [Bool],
  lengths: [Int]?,
  routes: [Route?],
) -> Bool {
  routes.size == tree.node_count and every node, found in routes {
    (found is not some(route)
        or (is_hub.get(route.hub) == true and follows_path(tree, lengths, node, route)))
      and every hub, is_one in is_hub {
        if is_one {
          is_at_most(found?.journey, tree.distance(lengths, node, hub))
        }
      }
  }
}

// The next node toward a hub has a route that's as short, and has either offered it or been offered
// this node's.
proof fn hears_of_hub(
  tree: Tree,
  is_hub: [Bool],
  lengths: [Int]?,
  usual_hubs: [Int?]?,
  routes: [Route?],
  node: Int,
  hub: Int,
) {
  require are_sound(tree, is_hub, lengths, usual_hubs, routes), has_no_negative(lengths)
  require are_settled(tree, lengths, usual_hubs, routes)
  require 0 <= node < tree.node_count, is_hub.get(hub) == true
  decreases tree.distance(none, node, hub)
  claim is_at_most(routes[node]?.journey, tree.distance(lengths, node, hub))

  if node != hub {
    steps_toward(tree, lengths, node, hub)
    spec link = link_toward(tree, node, hub)
    spec next = other_end(tree.links[link], node)
    hears_of_hub(tree, is_hub, lengths, usual_hubs, routes, next, hub)
    prove is_settled(lengths, usual_hubs, routes, link, node, next)
    prove is_settled(lengths, usual_hubs, routes, link, next, node)
    if routes[next] is some(route) and route.first_link == link {
      crosses_length(tree, lengths, Crossing { link, from: next, to: node }, route.hub)
    }
  }
}

proof fn nearest_are_right(
  tree: Tree,
  is_hub: [Bool],
  lengths: [Int]?,
  usual_hubs: [Int?]?,
  routes: [Route?],
) {
  require are_sound(tree, is_hub, lengths, usual_hubs, routes), has_no_negative(lengths)
  require are_settled(tree, lengths, usual_hubs, routes)
  claim are_shortest_or_too_long(tree, is_hub, lengths, routes)

  prove every node, found in routes {
    every hub, is_one in is_hub {
      if is_one {
        is_at_most(found?.journey, tree.distance(lengths, node, hub))
      }
    }
  } by {
    hears_of_hub(tree, is_hub, lengths, usual_hubs, routes, node, hub)
  }
}

spec fn are_marks_of(tree: Tree, nodes: [Int], is_marked: [Bool]) -> Bool {
  (every node in nodes { 0 <= node < tree.node_count })
    and is_marked.size == tree.node_count
    and every node, mark in is_marked { mark == nodes.has(node) }
}

spec fn are_all_found(found: [Route?], routes: [Route]) -> Bool {
  routes.size == found.size and every node, route in routes { found[node] == route }
}

proof fn routes_are_right(
  tree: Tree,
  hubs: [Int],
  is_hub: [Bool],
  lengths: [Int]?,
  found: [Route?],
  routes: [Route],
) {
  require are_marks_of(tree, hubs, is_hub), are_all_found(found, routes)
  require are_shortest_or_too_long(tree, is_hub, lengths, found)
  claim are_shortest(tree, hubs, lengths, routes)
}

// A node has the hub of the next one on its route, and so on to the end.
proof fn shares_hub(
  tree: Tree,
  is_hub: [Bool],
  lengths: [Int]?,
  usual_hubs: [Int?]?,
  found: [Route?],
  routes: [Route],
  link: Int,
  node: Int,
) {
  require are_sound(tree, is_hub, lengths, usual_hubs, found), are_all_found(found, routes)
  require are_settled(tree, lengths, usual_hubs, found)
  require 0 <= link < tree.links.size, is_on_route(tree, routes, link, node)
  decreases tree.distance(none, node, routes[node].hub)
  claim hub_of(routes, tree.links[link].0) == hub_of(routes, node)
  claim hub_of(routes, tree.links[link].1) == hub_of(routes, node)

  spec hub = routes[node].hub
  steps_toward(tree, lengths, node, hub)
  spec first = link_toward(tree, node, hub)
  spec next = other_end(tree.links[first], node)
  if routes[node].first_link is some(given) { one_link_leads(tree, first, given, node, hub) }
  prove hub_of(routes, next) == hub
  if first != link {
    shares_hub(tree, is_hub, lengths, usual_hubs, found, routes, link, next)
  }
}

proof fn routes_stay_in_areas(
  tree: Tree,
  is_hub: [Bool],
  lengths: [Int]?,
  usual_hubs: [Int?]?,
  found: [Route?],
  routes: [Route],
) {
  require are_sound(tree, is_hub, lengths, usual_hubs, found), are_all_found(found, routes)
  require are_settled(tree, lengths, usual_hubs, found)
  claim stay_in_areas(tree, routes) by {
    prove every node in 0..tree.node_count {
      every link, (a, b) in tree.links {
        if is_on_route(tree, routes, link, node) {
          hub_of(routes, a) == hub_of(routes, node) and hub_of(routes, b) == hub_of(routes, node)
        }
      }
    } by {
      shares_hub(tree, is_hub, lengths, usual_hubs, found, routes, link, node)
    }
  }
}

proof fn finds_journeys(
  tree: Tree,
  hubs: [Int],
  is_hub: [Bool],
  lengths: [Int]?,
  routes: [Route?],
) {
  require are_marks_of(tree, hubs, is_hub),
    are_shortest_or_too_long(tree, is_hub, lengths, routes),
    hubs.size > 0
  claim every node in 0..tree.node_count {
    (routes[node] is not none) == fits(journey_to(tree, hubs, lengths, node))
  }
}

proof fn totals_journeys(
  tree: Tree,
  hubs: [Int],
  lengths: [Int]?,
  weights: [Int]?,
  routes: [Route],
) {
  require has_no_negative(lengths), are_shortest(tree, hubs, lengths, routes)
  claim every node, route in routes { route.journey >= 0 } by {
    is_a_distance(tree, lengths, node, route.hub)
  }

  claim total_journey_of(weights, routes, routes.size)
    == total_journey_to(tree, hubs, lengths, weights)
}
