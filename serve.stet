// Serves each node from the nearest of several hubs. `Tree.nearest`, in hubs.stet, finds the
// routes, and this file adds up the weight that travels along them.

part of reroot

pub data Service {
  routes: List<Route>,      // For each node, whether or not it counts.
  areas: List<Area>,        // For each hub, in order of number.
  link_weights: List<Int>,  // For each link, the total weight of the nodes whose routes cross it.
  total_journey: Int,       // The sum of each journey times its node's weight.
  // The first counting node that has the longest journey, or none if no node counts.
  worst_served: Int?,
}

// A hub, and the total weight of the nodes that it serves.
pub data Area { hub: Int, weight: Int }

// Sends each node to its nearest hub. A tie goes to the node's entry in `usual_hubs`, if that's one
// of the nearest, and otherwise to the lowest. But a route never passes a node that has another
// hub, so a node whose way is barred like that chooses among the hubs that it can still join.
// README.md has the tie rule in full, and `Tree.nearest` carries it out.
//
// A node counts if its weight is above 0. Order and repeats in `hubs` make no difference.
pub fn Tree.serve(
  self,
  hubs: [Int],
  lengths: [Int]? = none,
  weights: [Int]? = none,
  usual_hubs: [Int?]? = none,
) -> Service fails MeasureError | HubError {
  require are_nodes(hubs, @node_count)
  require has_size(lengths, @links.size), has_size(weights, @node_count)
  require are_usual_hubs(usual_hubs, @node_count)

  // Each claim's comment begins with the name of its promise in README.md, under "What's proved".

  // Nearest hub: each node goes to one of its nearest, with the right journey and first link.
  claim if succeeds { are_shortest(self, hubs, lengths, result.routes) }

  // Connected areas: every node along a route has that route's hub.
  claim if succeeds { stay_in_areas(self, result.routes) }

  // Lowest hub: if nobody has a usual hub, a tie goes to the lowest.
  claim if succeeds and has_no_usual(self, usual_hubs) {
    ties_go_to_lowest(self, hubs, lengths, result.routes)
  }

  // First choice: a node gets it if it's also the first choice of every node on the way.
  claim if succeeds {
    keep_first_choices(self, hubs, lengths, usual_hubs, result.routes)
  }

  // Best hub left: each node gets the best that it can join, given where its neighbors went.
  claim if succeeds {
    join_best_areas(self, hubs, lengths, usual_hubs, result.routes)
  }

  spec tie_rule = TieRule { tree: self, hubs, lengths, usual_hubs }

  // Tie rule: every node goes to the hub that the rule gives it.
  claim if succeeds { tie_rule.is_followed(result.routes) }

  // Totals: there's an area for each hub, in order, with the weight of the nodes that it serves.
  claim if succeeds {
    result.areas.map(area => area.hub) == range_list(0, @node_count).filter(node => hubs.has(node))
  }

  claim if succeeds {
    every area in result.areas { area.weight == served_by(weights, result.routes, area.hub) }
  }

  // Totals: each link carries the weight of the nodes whose routes cross it.
  claim if succeeds {
    result.link_weights.size == @links.size and every link, weight in result.link_weights {
      weight == carried_by(self, weights, result.routes, link)
    }
  }

  // Totals: the sum of the journeys and the worst-served node are right.
  claim if succeeds {
    result.total_journey == total_journey_of(weights, result.routes, @node_count)
      and is_worst_served(weights, result.routes, result.worst_served)
  }

  spec is_valid = has_no_negative(lengths) and has_no_negative(weights)

  // Failures: it succeeds exactly when no amount is negative, there's a hub, and the numbers fit.
  claim succeeds == (is_valid and hubs.size > 0 and service_fits(self, hubs, lengths, weights))

  // Failures: it reports a negative length, then a negative weight, then no hub, then too large.
  claim every link in 0..@links.size {
    if is_first_negative(lengths, link) { fails MeasureError.negative_length(link) }
  }

  claim every node in 0..@node_count {
    if has_no_negative(lengths) and is_first_negative(weights, node) {
      fails MeasureError.negative_weight(node)
    }
  }

  claim if is_valid and hubs.size == 0 { fails HubError.no_hub }
  claim if is_valid and hubs.size > 0 { succeeds or fails MeasureError.too_large }

  // No panics: given what it requires, it always returns or fails.
  claim never panics
  claim terminates

  check_lengths(lengths)
  check_weights(weights)
  if hubs.is_empty() { fail HubError.no_hub }
  check_total(weights, @node_count)

  // Find each node's route.
  is_hub = marked(hubs, @node_count)
  nearest = @nearest(is_hub, lengths, usual_hubs)
  proof finds_journeys(self, hubs, is_hub, lengths, nearest)
  routes = all_in_range(nearest)
  proof routes_are_right(self, hubs, is_hub, lengths, nearest, routes)
  proof first_choices_are_kept(self, hubs, lengths, usual_hubs, routes)
  proof if has_no_usual(self, usual_hubs) {
    lowest_win_ties(self, hubs, lengths, usual_hubs, routes)
  }

  proof follows_tie_rule(tie_rule, is_hub, nearest, routes)
  proof totals_journeys(self, hubs, lengths, weights, routes)
  proof routes_stay_in_areas(self, is_hub, lengths, usual_hubs, nearest, routes)

  // Add up what those routes bring to each hub and each link.
  served = @weigh_areas(routes, weights)
  proof areas_are_right(self, hubs, lengths, weights, routes, served)
  areas = list_areas(is_hub, routes, served.answers)
  link_weights =
    List.filled_by(@links.size, link => carried(routes, link, @links[link], served.sides[link]))

  total_journey = add_journeys(routes, weights)
  worst_served = find_worst_served(routes, weights)
  Service { routes, areas, link_weights, total_journey, worst_served }
}

fn all_in_range(routes: [Route?]) -> List<Route> {
  claim if every route in routes { route is not none } {
    succeeds
      and result.size == routes.size
      and every node, route in result { routes[node] == route }
  } else {
    fails MeasureError.too_large
  }

  routes.map(route => route else fail MeasureError.too_large)
}

// From each root, the weight of the nodes that share its hub. An area is one connected piece, so
// none of them is beyond a link that leaves it.
fn Tree.weigh_areas(self, routes: [Route], weights: [Int]?) -> Folded<Int> {
  proved require routes.size == @node_count and has_size(weights, @node_count)
  proved require has_no_negative(weights) and fits(total_weight(weights, @node_count))
  proved require stay_in_areas(self, routes)
  claim succeeds and weighs_areas(self, weights, routes, result)

  proof shares_never_stop(self, weights, routes)
  served = @fold<Int, Int>(
    (weight, crossing) => within_area(routes, weight, crossing),
    add,
    (node, branches) => with_weight(weights, node, branches),
  )

  proof fold_weighs_areas(self, weights, routes, served)
  served
}

fn within_area(routes: [Route], weight: Int, crossing: Crossing) -> Int {
  if routes[crossing.from].hub == routes[crossing.to].hub { weight } else { 0 }
}

fn list_areas(is_hub: [Bool], routes: [Route], area_weights: [Int]) -> List<Area> {
  proved require is_hub.size == routes.size and area_weights.size == routes.size
  claim result.map(area => area.hub)
    == range_list(0, routes.size).filter(node => is_hub.get(node) == true)
  claim every area in result { is_listed(routes, area_weights, area) }

  var areas = List<Area>()
  for hub, route in routes {
    if is_hub[hub] {
      areas.push(Area { hub, weight: if route.hub == hub { area_weights[hub] } else { 0 } })
    }
  }

  areas
}

// If one end's route starts with this link, it carries all of the area that's on that end's side.
fn carried(routes: [Route], link: Int, ends: (Int, Int), sides: (Int, Int)) -> Int {
  if routes[ends.0].first_link == link { return sides.0 }
  if routes[ends.1].first_link == link { sides.1 } else { 0 }
}

fn add_journeys(routes: [Route], weights: [Int]?) -> Int {
  proved require has_size(weights, routes.size)
  proved require has_no_negative(weights) and every route in routes { route.journey >= 0 }

  spec exact = total_journey_of(weights, routes, routes.size)
  claim if fits(exact) { succeeds and result == exact } else { fails MeasureError.too_large }

  var total = 0
  for node, route in routes {
    invariant total == total_journey_of(weights, routes, node) and total >= 0

    proof journeys_add_up(weights, routes, node + 1)
    total = add(total, multiply(amount(weights, node), route.journey))
  }

  total
}

fn find_worst_served(routes: [Route], weights: [Int]?) -> Int? {
  proved require has_size(weights, routes.size)
  claim is_worst_served(weights, routes, result)

  var worst: Int? = none
  for node, route in routes {
    is_worse = if worst is some(other) { route.journey > routes[other].journey } else { true }
    if is_worse and amount(weights, node) > 0 { worst = node }
  }

  worst
}
