// What serving and planning share: their failures, lists of hubs, and finding the nearest hub.

part of reroot

// Serving and planning also fail with a MeasureError, for a negative length or weight, or a number
// that's too large.
pub type HubError =
  | negative_limit
  | negative_budget
  | no_hub             // There's no hub to go to, and none can be built.
  | out_of_reach(Int)  // The first counting node with no open hub or allowed site within the limit.

HubError is Shown {
  fn text(self) -> Text {
    match self {
      :negative_limit => "the limit is negative"
      :negative_budget => "the budget is negative"
      :no_hub => "there's no hub to go to"
      :out_of_reach(node) => "node {node} has no open hub or allowed site within the limit"
    }
  }
}

// How a node gets to its hub.
pub data Route {
  hub: Int,
  journey: Int,
  first_link: Size? = none,  // It's none if the node is its own hub.
}

fn are_nodes(nodes: [Int], node_count: Int) -> Bool { nodes.all(node => 0 <= node < node_count) }

fn are_usual_hubs(usual_hubs: [Int?]?, node_count: Int) -> Bool {
  given = usual_hubs else return true
  given.size == node_count and given.all(usual => usual is not some(hub) or 0 <= hub < node_count)
}

fn marked(nodes: [Int], node_count: Size) -> List<Bool> {
  proved require are_nodes(nodes, node_count)
  claim result.size == node_count and every node, mark in result { mark == nodes.has(node) }

  var is_marked = List.filled(node_count, false)
  for node in nodes { is_marked[node] = true }
  is_marked
}

// Each node's route to its nearest hub, or none if no hub's distance fits in an Int. A route that
// grows too long is dropped, and isn't a failure, since a nearer hub may still turn up.
//
// Its two loops are the two halves of README.md's tie rule, with the tree hung from node 0. They
// aren't a fold, where each node would choose by itself. Here a node only ever takes a route that
// its neighbor keeps, so areas stay connected however ties are broken.
fn Tree.nearest(self, is_hub: [Bool], lengths: [Int]?, usual_hubs: [Int?]? = none) -> List<Route?> {
  proved require is_hub.size == @node_count and are_usual_hubs(usual_hubs, @node_count)
  proved require has_size(lengths, @links.size) and has_no_negative(lengths)
  claim are_sound(self, is_hub, lengths, usual_hubs, result)
  claim are_settled(self, lengths, usual_hubs, result)
  claim come_from_picks(self, is_hub, lengths, usual_hubs, result)
  claim are_shortest_or_too_long(self, is_hub, lengths, result)

  var routes = List<Route?>.filled_by(@node_count, node => own_route(is_hub, node))
  prove every node in 0..@node_count { @distance(lengths, node, node) == 0 }

  // Going up, each node picks the best out of itself, if it's a hub, and the picks just below it.
  for at, crossing in @inward {
    invariant are_sound(self, is_hub, lengths, usual_hubs, routes)
    invariant are_offered(self, lengths, usual_hubs, routes, at, @inward.size)

    spec before = routes
    offer(edit routes, lengths, usual_hubs, crossing)
    proof stays_sound(self, is_hub, lengths, usual_hubs, before, routes, crossing)
    proof offers_inward(self, lengths, usual_hubs, before, routes, at)
  }

  spec picked = routes
  prove are_picked(self, is_hub, lengths, usual_hubs, picked)

  // Going down, each node takes the better of its pick and the hub of the node just above it.
  for at, crossing in reverse @inward {
    invariant are_sound(self, is_hub, lengths, usual_hubs, routes)
    invariant are_offered(self, lengths, usual_hubs, routes, @inward.size, at)
    invariant improve_on(self, usual_hubs, picked, routes)

    spec before = routes
    offer(edit routes, lengths, usual_hubs, crossing.reversed())
    proof stays_sound(self, is_hub, lengths, usual_hubs, before, routes, crossing.reversed())
    proof offers_outward(self, lengths, usual_hubs, before, routes, at)
    proof keeps_improving(self, lengths, usual_hubs, picked, before, routes, at)
  }

  proof ends_settled(self, lengths, usual_hubs, routes)
  proof nearest_are_right(self, is_hub, lengths, usual_hubs, routes)
  routes
}

// Even a hub may leave this for another route, since another hub may be 0 away.
fn own_route(is_hub: [Bool], node: Int) -> Route? {
  if is_hub[node] { Route { hub: node, journey: 0 } } else { none }
}

// Offers one node's route to its neighbor, unless it already leads through that neighbor.
fn offer(edit routes: [Route?], lengths: [Int]?, usual_hubs: [Int?]?, crossing: Crossing) {
  proved require amount_at(lengths, crossing.link) >= 0
  claim is_offer(lengths, usual_hubs, old routes, routes, crossing.link, crossing.from, crossing.to)

  Crossing { link, from, to } = crossing
  if routes[from]?.first_link == link { return }
  offered = extended(routes[from], link, amount(lengths, link))
  usual = if usual_hubs is some(given) { given[to] } else { none }
  routes[to] = preferred(routes[to], offered, usual)
}

// The same route, starting one link earlier, or none if its journey no longer fits in an Int.
fn extended(route: Route?, link: Size, length: Int) -> Route? {
  Route { hub, journey, .. } = try route
  Route { hub, journey: try journey.checked_add(length), first_link: link }
}

// The tie rule's better route. The tuples put the shorter journey first, then the usual hub (since
// false comes before true), and then the lower hub.
fn preferred(first: Route?, second: Route?, usual: Int?) -> Route? {
  a = first else return second
  b = second else return first
  if (a.journey, a.hub != usual, a.hub) < (b.journey, b.hub != usual, b.hub) { a } else { b }
}
