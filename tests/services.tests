// What serve.tests and usual.tests share: ways to read a service, and a plain model of serving.
import reroot { Area, Route, Service, Tree }
import ./shapes { most, path_length, paths_from }

pub fn hubs_of(service: Service) -> List<Int> { service.routes.map(route => route.hub) }
pub fn weights_of(service: Service) -> List<Int> { service.areas.map(area => area.weight) }

// Each node's first choice, found by walking to every hub.
pub fn first_choices(tree: Tree, hubs: [Int], lengths: [Int], usual_hubs: [Int?]) -> List<Int> {
  List.filled_by(tree.node_count, node => {
    paths = paths_from(tree, node)
    journey = hubs.map(hub => path_length(paths[hub], lengths)).min()
    nearest = hubs.filter(hub => path_length(paths[hub], lengths) == journey)
    if usual_hubs[node] is some(usual) and nearest.has(usual) { return usual }
    nearest.min() else panic("there's a hub")
  })
}

// Walks from each node to its chosen hub. It returns none if a number is too large.
pub fn plain_service(
  tree: Tree,
  hubs: [Int],
  lengths: [Int],
  weights: [Int],
  chosen: [Int],
) -> Service? {
  var total_weight = i128(0)
  for weight in weights { total_weight += weight }
  if total_weight > most { return none }

  var routes = List<Route>(), link_weights = List.filled(tree.links.size, 0), total = i128(0)
  for node, weight in weights {
    paths = paths_from(tree, node)
    hub = chosen[node]
    journey = try Int.of(path_length(paths[hub], lengths))
    routes.push(Route { hub, journey, first_link: paths[hub].first().map(Size) })
    for link in paths[hub] { link_weights[link] += weight }
    total += i128(journey) * weight
  }

  nodes = List.filled_by(tree.node_count, node => node)
  areas = nodes.filter(node => hubs.has(node)).map(hub => Area {
    hub,
    weight: nodes.filter(node => routes[node].hub == hub).sum(node => weights[node]),
  })

  counting = nodes.filter(node => weights[node] > 0)
  worst_served = counting.min_by(node => (-routes[node].journey, node))
  Service { routes, areas, link_weights, total_journey: try Int.of(total), worst_served }
}

pub fn service_if_it_fits(
  tree: Tree,
  hubs: [Int],
  lengths: [Int],
  weights: [Int],
  usual_hubs: [Int?]? = none,
) -> Service? {
  tree.serve(hubs, lengths, weights, usual_hubs) catch :too_large { return none }
}
