import random
import reroot { Area, HubError, Route, Service, Tree }
import ./services { first_choices, hubs_of, plain_service, service_if_it_fits }
import ./shapes { Scale, Shape, SmallCount, line, most, path_length, paths_from, random_amounts }
import ./shapes { random_nodes, shuffled_tree, valley, valley_km, valley_people }

test "the valley is served from two hubs" {
  service = valley().serve([4, 0, 4], valley_km, valley_people)
  expect hubs_of(service) == [0, 0, 4, 0, 4, 4]
  expect service.routes.map(route => route.journey) == [0, 4, 5, 7, 0, 17]
  expect service.routes.map(route => route.first_link) == [none, 0, 3, 2, none, 4]
  expect service.areas == [Area { hub: 0, weight: 1600 }, Area { hub: 4, weight: 350 }]
  expect service.link_weights == [700, 0, 400, 250, 50]
  expect service.total_journey == 5850 and service.worst_served == 5
  expect valley().serve([4, 0, 4], valley_km, [900, 300, 200, 400, 100, 0]).worst_served == 3
}

test "a lone node serves itself" {
  expect line(1).serve([0], weights: [7]) == Service {
    routes: [Route { hub: 0, journey: 0, first_link: none }],
    areas: [Area { hub: 0, weight: 7 }],
    link_weights: [],
    total_journey: 0,
    worst_served: 0,
  }
}

test "a tie goes to the lowest hub" {
  service = line(5).serve([4, 0])
  expect hubs_of(service) == [0, 0, 0, 4, 4]
  expect service.areas == [Area { hub: 0, weight: 3 }, Area { hub: 4, weight: 2 }]
  expect service.link_weights == [2, 1, 0, 1]
  expect service.total_journey == 4 and service.worst_served == 2
}

test "a hub that's 0 away from a lower one is served by it, and serves nobody" {
  service = line(3).serve([0, 1], [0, 5])
  expect service.routes[1] == Route { hub: 0, journey: 0, first_link: 0 }
  expect service.areas == [Area { hub: 0, weight: 3 }, Area { hub: 1, weight: 0 }]
  expect service.link_weights == [2, 1]
}

test "nodes that don't count still have routes" {
  service = valley().serve([1], valley_km, List.filled(6, 0))
  expect service.routes.map(route => route.journey) == [4, 0, 6, 3, 11, 18]
  expect service.total_journey == 0 and service.worst_served is none
}

test "serving fails for the first reason that applies" {
  expect valley().serve([], valley_km, valley_people) fails :no_hub
  expect line(3).serve([], [1, -1], [-1, 1, 1]) fails :negative_length(1)
  expect line(3).serve([], [1, 1], [most, most, -1]) fails :negative_weight(2)
  expect line(3).serve([], [most, most], [most, most, most]) fails :no_hub
  expect line(3).serve([], weights: [0, 0, 0]) fails :no_hub
  expect "{HubError.no_hub}" == "there's no hub to go to"
}

test "only a number in the answer, or the total weight, can be too large" {
  service = line(4).serve([0, 1, 3], [most, most, 1])
  expect hubs_of(service) == [0, 1, 3, 3]
  expect service.routes.map(route => route.journey) == [0, 0, 1, 0] and service.total_journey == 1
  expect line(4).serve([0], [most, most, 1]) fails :too_large

  expect line(3).serve([0], [most, 0], [1, 1, 0]).total_journey == most
  expect line(3).serve([0], [most, 1], [1, 1, 0]) fails :too_large  // A journey,
  expect line(3).serve([0], [most, 0], [0, 1, 1]) fails :too_large  // their sum,
  expect line(2).serve([0], [most], [0, 2]) fails :too_large        // one of its terms,
  expect line(2).serve([0, 1], [1], [most, 1]) fails :too_large     // and the total weight.
  expect line(2).serve([0], [1], [most - 1, 1]).areas == [Area { hub: 0, weight: most }]
}

// Whether every node on the way from this one to its chosen hub has chosen the same.
fn has_clear_way(tree: Tree, chosen: [Int], node: Int) -> Bool {
  paths_from(tree, node)[chosen[node]]
    .map(link => tree.links[link])
    .all(((a, b)) => chosen[a] == chosen[node] and chosen[b] == chosen[node])
}

test "serving agrees with walking to every hub" (shape: Shape, count: SmallCount, seed: u64) {
  tree = shuffled_tree(shape, count, seed)
  var rng = random.new(seed)
  lengths = random_amounts(edit rng, count - 1, each(Scale.all))
  weights = random_amounts(edit rng, count, each(Scale.all))
  hub_count = each(1, 3, count, 2 * count)
  hubs = random_nodes(edit rng, hub_count, tree)
  no_usual = List<Int?>.filled(count, none)
  lowest = first_choices(tree, hubs, lengths, no_usual)
  plain = plain_service(tree, hubs, lengths, weights, lowest)
  expect service_if_it_fits(tree, hubs, lengths, weights) == plain
  expect service_if_it_fits(tree, hubs, lengths, weights, no_usual) == plain
}

// The hub that a node would choose out of itself and those of its neighbors that don't go through
// it.
fn best_to_join(
  tree: Tree,
  hubs: [Int],
  lengths: [Int],
  routes: [Route],
  node: Int,
  usual: Int?,
) -> Int? {
  var options = hubs.filter(hub => hub == node).map(hub => (i128(0), hub))
  for link, (a, b) in tree.links {
    if a != node and b != node { continue }
    Route { hub, journey, first_link } = routes[a + b - node]
    if first_link != link { options.push((i128(journey) + lengths[link], hub)) }
  }

  options.min_by(((journey, hub)) => (journey, hub != usual, hub))?.1
}

// Each node's hub, by the README's tie rule as a reader would apply it.
fn hubs_by_tie_rule(tree: Tree, hubs: [Int], lengths: [Int], usual_hubs: [Int?]) -> List<Int> {
  nodes = List.filled_by(tree.node_count, node => node)
  paths = nodes.map(node => paths_from(tree, node))
  depths = paths[0].map(path => path.size)
  downward = nodes.sorted_by(node => depths[node])
  neighbors = nodes.map(node => nodes.filter(other => paths[node][other].size == 1))
  best_first = nodes.map(node => {
    hubs.sorted_by(hub => (path_length(paths[node][hub], lengths), hub != usual_hubs[node], hub))
  })

  var picks = List<Int?>.filled(nodes.size, none)
  for node in reverse downward {
    below = neighbors[node].filter(other => depths[other] > depths[node])
    picks[node] =
      best_first[node].first_where(hub => hub == node or below.any(other => picks[other] == hub))
  }

  var chosen = Map<Int, Int>()
  for node in downward {
    above = neighbors[node].filter(other => depths[other] < depths[node])
    chosen[node] = best_first[node].first_where(
      hub => hub == picks[node] or above.any(other => chosen[other] == hub)
    ) else panic("there's a hub")
  }

  nodes.map(node => chosen[node])
}

fn expect_usual_rules(tree: Tree, hubs: [Int], lengths: [Int], weights: [Int], usual_hubs: [Int?]) {
  found = service_if_it_fits(tree, hubs, lengths, weights, usual_hubs)
  without = service_if_it_fits(tree, hubs, lengths, weights)
  expect (found is none) == (without is none)
  service = found else return
  expect service.routes.map(route => route.journey) == without?.routes.map(route => route.journey)
  expect service.total_journey == without?.total_journey
  expect service.worst_served == without?.worst_served

  chosen = hubs_of(service)
  expect chosen == hubs_by_tie_rule(tree, hubs, lengths, usual_hubs)
  expect service == plain_service(tree, hubs, lengths, weights, chosen)

  wanted = first_choices(tree, hubs, lengths, usual_hubs)
  for node, hub in chosen {
    expect hubs.has(hub) and has_clear_way(tree, chosen, node)
    expect hub == wanted[node] or not has_clear_way(tree, wanted, node)
    expect hub == best_to_join(tree, hubs, lengths, service.routes, node, usual_hubs[node])
  }
}

// Most are hubs, and the rest are none or any node.
fn random_usual_hubs(edit rng: random.Rng, count: Int, hubs: [Int]) -> List<Int?> {
  List<Int?>.filled_by(count, _ => match rng.below(5) {
    0 => none
    1 => rng.below(count)
    else => hubs[rng.below(hubs.size)]
  })
}

test "usual hubs are kept as far as areas stay connected" (
  shape: Shape,
  count: SmallCount,
  seed: u64,
) {
  tree = shuffled_tree(shape, count, seed)
  var rng = random.new(seed)
  lengths = random_amounts(edit rng, count - 1, each(:tiny, :huge))
  weights = random_amounts(edit rng, count, each(:tiny, :huge))
  hubs = random_nodes(edit rng, each(3, count), tree)
  expect_usual_rules(tree, hubs, lengths, weights, random_usual_hubs(edit rng, count, hubs))
}

test "every node follows the tie rule, with three or more hubs and many lengths of 0" (
  shape: Shape,
  seed: u64,
) {
  var rng = random.new(seed)
  count = rng.between(3, each(7, 24))
  tree = shuffled_tree(shape, count, seed)
  share_of_zeros = each(0.5, 0.8, 1.0)
  lengths = List.filled_by(count - 1, _ => if rng.chance(share_of_zeros) { 0 } else { 1 })
  weights = random_amounts(edit rng, count, :varied)

  var nodes = List.filled_by(count, node => node)
  rng.shuffle(edit nodes)
  hubs = nodes[..rng.between(3, each(3, count))]
  expect_usual_rules(tree, hubs, lengths, weights, random_usual_hubs(edit rng, count, hubs))
}

// Links of length 0 let a route run either way, so this tries every mix of them on four nodes.
test "that holds for every choice of hubs and usual hubs on a small tree" {
  tree = each(
    line(4),
    Tree(4, [(2, 0), (0, 3), (1, 3)]),
    Tree(4, [(1, 0), (1, 2), (3, 1)]),
    Tree(4, [(0, 1), (0, 2), (0, 3)]),
  )
  lengths = [each(0, 1), each(0, 1), each(0, 1)]
  for marks in 1..16 {
    hubs = [0, 1, 2, 3].filter(node => (marks >> node) % 2 == 1)
    options: List<Int?> = hubs.map(hub => some(hub)) + [none]
    for pick in 0..options.size.pow(4) {
      usual_hubs = List.filled_by(4, node => options[pick / options.size.pow(node) % options.size])
      expect_usual_rules(tree, hubs, lengths, [1, 2, 4, 8], usual_hubs)
    }
  }
}

test "if all have their present hubs, new ones move just those whose journey gets shorter" (
  shape: Shape,
  count: SmallCount,
  seed: u64,
) {
  tree = shuffled_tree(shape, count, seed)
  var rng = random.new(seed)
  lengths = List.filled_by(count - 1, _ => rng.below(2))
  hubs = random_nodes(edit rng, each(3, count), tree)
  before = tree.serve(hubs, lengths, usual_hubs: random_usual_hubs(edit rng, count, hubs)).routes

  more_hubs = hubs + random_nodes(edit rng, each(1, 3), tree)
  after = tree.serve(more_hubs, lengths, usual_hubs: before.map(route => some(route.hub))).routes
  for node, route in after {
    expect (route.hub != before[node].hub) == (route.journey < before[node].journey)
  }
}

test "following first links leads to the hub, without leaving its area" (
  shape: Shape,
  count: SmallCount,
  seed: u64,
) {
  tree = shuffled_tree(shape, count, seed)
  var rng = random.new(seed)
  lengths = random_amounts(edit rng, count - 1, :tiny)
  routes = tree.serve(random_nodes(edit rng, 1 + count / 3, tree), lengths).routes
  for start, route in routes {
    var node = start, walked = List<Int>()
    while routes[node].first_link is some(link) {
      (a, b) = tree.links[link]
      expect (node == a or node == b) and not walked.has(link)
      walked.push(link)
      node = a + b - node
      expect routes[node].hub == route.hub
    }

    expect node == route.hub and path_length(walked, lengths) == route.journey
  }
}
