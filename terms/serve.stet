// The terms in the claims of `Tree.serve`, under the names of its promises. Those about ties are in
// ties.stet.

part of reroot

// Nearest hub.

// Whether each node's route leads to one of its nearest hubs.
pub spec fn are_shortest(tree: Tree, hubs: [Int], lengths: [Int]?, routes: [Route]) -> Bool {
  routes.size == tree.node_count and every node, route in routes {
    hubs.has(route.hub)
      and follows_path(tree, lengths, node, route)
      and route.journey == journey_to(tree, hubs, lengths, node)
  }
}

// Whether a route has the length and the first link of the path from a node to the route's hub.
pub spec fn follows_path(tree: Tree, lengths: [Int]?, node: Int, route: Route) -> Bool {
  route.journey == tree.distance(lengths, node, route.hub)
    and if route.first_link is some(link) {
      leads_to(tree.links, link, node, route.hub)
    } else {
      route.hub == node
    }
}

// The distance from a node to the nearest of some hubs.
pub spec fn journey_to(tree: Tree, hubs: [Int], lengths: [Int]?, node: Int) -> Int {
  claim every hub in hubs { result <= tree.distance(lengths, node, hub) }
  claim hubs.size == 0 or any hub in hubs { result == tree.distance(lengths, node, hub) }

  last = hubs.last() else return 0
  distance = tree.distance(lengths, node, last)
  if hubs.size == 1 { return distance }
  min(distance, journey_to(tree, hubs[..hubs.size - 1], lengths, node))
}

// Connected areas.

// Whether both ends of each link on a node's route have the same hub as that node.
pub spec fn stay_in_areas(tree: Tree, routes: [Route]) -> Bool {
  every node in 0..tree.node_count {
    every link, (a, b) in tree.links {
      if is_on_route(tree, routes, link, node) {
        hub_of(routes, a) == hub_of(routes, node) and hub_of(routes, b) == hub_of(routes, node)
      }
    }
  }
}

// Whether a link is on the path from a node to its hub.
pub spec fn is_on_route(tree: Tree, routes: [Route], link: Int, node: Int) -> Bool {
  routes.get(node) is some(route) and separates(tree.links, link, node, route.hub)
}

pub spec fn hub_of(routes: [Route], node: Int) -> Int? { routes.get(node)?.hub }

// Totals.

pub spec fn served_by(weights: [Int]?, routes: [Route], hub: Int) -> Int {
  range_list(0, routes.size)
    .sum(node => if hub_of(routes, node) == hub { amount_at(weights, node) } else { 0 })
}

pub spec fn carried_by(tree: Tree, weights: [Int]?, routes: [Route], link: Int) -> Int {
  range_list(0, routes.size)
    .sum(node => if is_on_route(tree, routes, link, node) { amount_at(weights, node) } else { 0 })
}

// The total weighted journey of the first `size` nodes.
pub spec fn total_journey_of(weights: [Int]?, routes: [Route], size: Int) -> Int {
  range_list(0, size).sum(node => amount_at(weights, node) * (routes.get(node)?.journey else 0))
}

// Whether this is the first of the counting nodes with the longest journey, or none counts.
pub spec fn is_worst_served(weights: [Int]?, routes: [Route], found: Int?) -> Bool {
  worst = found else return every node in 0..routes.size { amount_at(weights, node) <= 0 }
  0 <= worst < routes.size and amount_at(weights, worst) > 0 and every node, route in routes {
    amount_at(weights, node) <= 0
      or route.journey < routes[worst].journey
      or (route.journey == routes[worst].journey and worst <= node)
  }
}

// Failures.

pub spec fn service_fits(tree: Tree, hubs: [Int], lengths: [Int]?, weights: [Int]?) -> Bool {
  fits(total_weight(weights, tree.node_count))
    and (every node in 0..tree.node_count { fits(journey_to(tree, hubs, lengths, node)) })
    and fits(total_journey_to(tree, hubs, lengths, weights))
}

pub spec fn total_journey_to(tree: Tree, hubs: [Int], lengths: [Int]?, weights: [Int]?) -> Int {
  range_list(0, tree.node_count)
    .sum(node => amount_at(weights, node) * journey_to(tree, hubs, lengths, node))
}
