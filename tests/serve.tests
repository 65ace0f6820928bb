// Serving, when no node has a usual hub. usual.tests has the rest.
import random
import reroot { Area, HubError, Route, Service }
import ./services { first_choices, hubs_of, plain_service, service_if_it_fits }
import ./shapes { Scale, Shape, SmallCount, line, most, path_length, random_amounts, random_nodes }
import ./shapes { shuffled_tree, valley, valley_km, valley_people }

test "the valley is served from two hubs" {
  service = valley().serve([4, 0, 4], valley_km, valley_people)
  expect hubs_of(service) == [0, 0, 4, 0, 4, 4]
  expect service.routes.map(route => route.journey) == [0, 4, 5, 7, 0, 17]
  expect service.routes.map(route => route.first_link) == [none, 0, 3, 2, none, 4]
  expect service.areas == [Area { hub: 0, weight: 1600 }, Area { hub: 4, weight: 350 }]
  expect service.link_weights == [700, 0, 400, 250, 50]
  expect service.total_journey == 5850 and service.worst_served == 5
  expect valley().serve([4, 0, 4], valley_km, [900, 300, 200, 400, 100, 0]).worst_served == 3
}

test "a lone node serves itself" {
  expect line(1).serve([0], weights: [7]) == Service {
    routes: [Route { hub: 0, journey: 0, first_link: none }],
    areas: [Area { hub: 0, weight: 7 }],
    link_weights: [],
    total_journey: 0,
    worst_served: 0,
  }
}

test "a tie goes to the lowest hub" {
  service = line(5).serve([4, 0])
  expect hubs_of(service) == [0, 0, 0, 4, 4]
  expect service.areas == [Area { hub: 0, weight: 3 }, Area { hub: 4, weight: 2 }]
  expect service.link_weights == [2, 1, 0, 1]
  expect service.total_journey == 4 and service.worst_served == 2
}

test "a hub that's 0 away from a lower one is served by it, and serves nobody" {
  service = line(3).serve([0, 1], [0, 5])
  expect service.routes[1] == Route { hub: 0, journey: 0, first_link: 0 }
  expect service.areas == [Area { hub: 0, weight: 3 }, Area { hub: 1, weight: 0 }]
  expect service.link_weights == [2, 1]
}

test "nodes that don't count still have routes" {
  service = valley().serve([1], valley_km, List.filled(6, 0))
  expect service.routes.map(route => route.journey) == [4, 0, 6, 3, 11, 18]
  expect service.total_journey == 0 and service.worst_served is none
}

test "serving fails for the first reason that applies" {
  expect valley().serve([], valley_km, valley_people) fails :no_hub
  expect line(3).serve([], [1, -1], [-1, 1, 1]) fails :negative_length(1)
  expect line(3).serve([], [1, 1], [most, most, -1]) fails :negative_weight(2)
  expect line(3).serve([], [most, most], [most, most, most]) fails :no_hub
  expect line(3).serve([], weights: [0, 0, 0]) fails :no_hub
  expect "{HubError.no_hub}" == "there's no hub to go to"
}

test "only a number in the answer, or the total weight, can be too large" {
  service = line(4).serve([0, 1, 3], [most, most, 1])
  expect hubs_of(service) == [0, 1, 3, 3]
  expect service.routes.map(route => route.journey) == [0, 0, 1, 0] and service.total_journey == 1
  expect line(4).serve([0], [most, most, 1]) fails :too_large

  expect line(3).serve([0], [most, 0], [1, 1, 0]).total_journey == most
  expect line(3).serve([0], [most, 1], [1, 1, 0]) fails :too_large  // A journey,
  expect line(3).serve([0], [most, 0], [0, 1, 1]) fails :too_large  // their sum,
  expect line(2).serve([0], [most], [0, 2]) fails :too_large        // one of its terms,
  expect line(2).serve([0, 1], [1], [most, 1]) fails :too_large     // and the total weight.
  expect line(2).serve([0], [1], [most - 1, 1]).areas == [Area { hub: 0, weight: most }]
}

test "serving agrees with walking to every hub" (shape: Shape, count: SmallCount, seed: u64) {
  tree = shuffled_tree(shape, count, seed)
  var rng = random.new(seed)
  lengths = random_amounts(edit rng, count - 1, each(Scale.all))
  weights = random_amounts(edit rng, count, each(Scale.all))
  hub_count = each(1, 3, count, 2 * count)
  hubs = random_nodes(edit rng, hub_count, tree)
  no_usual = List<Int?>.filled(count, none)
  lowest = first_choices(tree, hubs, lengths, no_usual)
  plain = plain_service(tree, hubs, lengths, weights, lowest)
  expect service_if_it_fits(tree, hubs, lengths, weights) == plain
  expect service_if_it_fits(tree, hubs, lengths, weights, no_usual) == plain
}

test "following first links leads to the hub, without leaving its area" (
  shape: Shape,
  count: SmallCount,
  seed: u64,
) {
  tree = shuffled_tree(shape, count, seed)
  var rng = random.new(seed)
  lengths = random_amounts(edit rng, count - 1, :tiny)
  routes = tree.serve(random_nodes(edit rng, 1 + count / 3, tree), lengths).routes
  for start, route in routes {
    var node = start, walked = List<Int>()
    while routes[node].first_link is some(link) {
      (a, b) = tree.links[link]
      expect (node == a or node == b) and not walked.has(link)
      walked.push(link)
      node = a + b - node
      expect routes[node].hub == route.hub
    }

    expect node == route.hub and path_length(walked, lengths) == route.journey
  }
}
