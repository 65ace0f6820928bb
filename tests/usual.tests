// Serving, when nodes have usual hubs.
import random
import reroot { Area, Route, Tree }
import ./services { first_choices, hubs_of, plain_service, service_if_it_fits, weights_of }
import ./shapes { Shape, SmallCount, line, most, path_length, paths_from, random_amounts }
import ./shapes { random_nodes, shuffled_tree, valley, valley_people }

// Node 0, with three others around it.
fn star() -> Tree { Tree(4, [(0, 1), (0, 2), (0, 3)]) }

test "a tied node keeps its usual hub" {
  service = line(5).serve([0, 4], usual_hubs: [none, none, 4, none, none])
  expect hubs_of(service) == [0, 0, 4, 4, 4]
  expect service.routes.map(route => route.first_link) == [none, 0, 2, 3, none]
  expect service.areas == [Area { hub: 0, weight: 2 }, Area { hub: 4, weight: 3 }]
  expect service.link_weights == [1, 0, 1, 2]
  expect service.total_journey == 4 and service.worst_served == 2
}

test "a usual hub changes nothing if it's the lowest, or farther, or not a hub" {
  lists: List<List<Int?>> = [
    [none, none, none, none, none],
    [0, 0, 0, 0, 0],
    [none, 4, none, none, none],
    [none, none, 3, none, none],
  ]

  service = line(5).serve([0, 4], usual_hubs: lists[each(0..4)])
  expect hubs_of(service) == [0, 0, 0, 4, 4] and service == line(5).serve([0, 4])
}

test "a new hub takes nobody whose journey is no shorter" {
  km = [6, 6, 3, 5, 12]
  service = valley().serve([0, 2], km, valley_people, [2, 2, 2, 2, 2, 2])
  expect hubs_of(service) == [0, 2, 2, 2, 2, 2]
  expect service.routes.map(route => route.journey) == [0, 6, 0, 9, 5, 12]
  expect service.areas == [Area { hub: 0, weight: 900 }, Area { hub: 2, weight: 1050 }]
  expect service.link_weights == [0, 700, 400, 100, 50]
  expect service.total_journey == 6500 and service.worst_served == 5

  without = valley().serve([0, 2], km, valley_people)
  expect hubs_of(without) == [0, 0, 2, 0, 2, 2]
  expect without.total_journey == 6500 and without.worst_served == 5
}

test "a usual hub wins a tie of three, even for a node that doesn't count" {
  service = star().serve([1, 2, 3], usual_hubs: [2, none, none, none])
  expect service.routes[0] == Route { hub: 2, journey: 1, first_link: 1 }
  expect weights_of(service) == [1, 2, 1]

  weightless = star().serve([1, 2, 3], weights: [0, 1, 1, 1], usual_hubs: [2, none, none, none])
  expect weightless.routes[0].hub == 2 and weights_of(weightless) == [1, 1, 1]

  expect star().serve([1, 2, 3], [1, 1, 2], usual_hubs: [3, none, none, none]).routes[0].hub == 1
}

test "a hub can keep itself, though a lower one is 0 away" {
  service = line(2).serve([0, 1], [0], [10, 500], [none, 1])
  expect service.routes == [Route { hub: 0, journey: 0 }, Route { hub: 1, journey: 0 }]
  expect weights_of(service) == [10, 500] and service.link_weights == [0]
  expect weights_of(line(2).serve([0, 1], [0], [10, 500])) == [510, 0]
}

test "a usual hub settles a tie between the longest journeys that fit" {
  service = line(3).serve([0, 2], [most, most], usual_hubs: [none, 2, none])
  expect hubs_of(service) == [0, 2, 2] and service.link_weights == [0, 1]
  expect service.total_journey == most and service.worst_served == 1

  without = line(3).serve([0, 2], [most, most])
  expect hubs_of(without) == [0, 0, 2] and without.link_weights == [1, 0]
  expect without.total_journey == most and without.worst_served == 1
}

test "usual hubs don't stand in for hubs" {
  expect line(5).serve([], usual_hubs: [0, 0, 0, 0, 0]) fails :no_hub
}

test "a node loses its usual hub if the way there is through another area" {
  service = star().serve([1, 2], usual_hubs: [none, none, none, 2])
  expect hubs_of(service) == [1, 1, 2, 1]
  expect weights_of(service) == [3, 1] and service.link_weights == [2, 0, 1]
}

test "a heavy node loses its usual hub even to an empty junction that has none" {
  service = star().serve([1, 2], weights: [0, 1, 1, 100_000], usual_hubs: [none, none, none, 2])
  expect hubs_of(service) == [1, 1, 2, 1]
}

test "a node follows a junction to the junction's usual hub, so that no area is split" {
  service = star().serve([1, 2], usual_hubs: [2, none, none, each(none, some(1))])
  expect hubs_of(service) == [2, 1, 2, 2]
  expect weights_of(service) == [1, 3] and service.link_weights == [0, 2, 1]
}

test "a node whose way is barred takes the lowest hub that it can join" {
  // Node 0 reaches hubs 1 and 3 through node 4, and hub 2 directly.
  tree = Tree(5, [(0, 4), (4, 1), (4, 3), (0, 2)])
  km = [1, 1, 1, 2]
  expect hubs_of(tree.serve([1, 2, 3], km, usual_hubs: [3, none, none, none, 1])) == [1, 1, 2, 3, 1]
  expect hubs_of(tree.serve([1, 2, 3], km, usual_hubs: [1, none, none, none, 3])) == [2, 1, 2, 3, 3]
}

test "if two hubs that are 0 apart each want the other, both go to the upper one's pick" {
  service = line(2).serve([0, 1], [0], [10, 500], [1, 0])
  expect service.routes
    == [Route { hub: 1, journey: 0, first_link: 0 }, Route { hub: 1, journey: 0 }]
  expect weights_of(service) == [0, 510] and service.link_weights == [10]

  bent = Tree(3, [(0, 2), (2, 1)])
  expect hubs_of(bent.serve([1, 2], [1, 0], usual_hubs: [none, 2, 1])) == [1, 1, 1]
}

// Node 0 misses its usual hub, though it could have had it without splitting an area.
test "a junction passes up only its own pick, when three hubs are 0 away" {
  tree = Tree(4, [(0, 1), (1, 2), (1, 3)])
  km = [0, 0, 0]
  service = tree.serve([0, 2, 3], km, usual_hubs: [3, none, 3, 3])
  expect hubs_of(service) == [0, 0, 0, 3]
  expect weights_of(service) == [3, 0, 1] and service.link_weights == [2, 1, 0]

  expect hubs_of(tree.serve([0, 3], km, usual_hubs: [3, none, 3, 3])) == [3, 3, 3, 3]
  expect hubs_of(tree.serve([0, 2, 3], km, usual_hubs: [3, 3, 3, 3])) == [3, 3, 3, 3]
}

// Node 0 could have reached hub 5 through node 1, but node 1 picks hub 4, which is lower.
test "a junction passes up only its own pick, when the hubs are well apart" {
  tree = Tree(6, [(0, 1), (1, 2), (0, 3), (2, 4), (1, 5)])
  service = tree.serve([3, 4, 5], [0, 0, 5, 5, 5], usual_hubs: [5, none, 5, none, none, none])
  expect hubs_of(service) == [3, 3, 3, 3, 4, 5]
  expect weights_of(service) == [4, 1, 1] and service.total_journey == 15
}

test "node 0 can't have its usual hub through a hub that would rather serve itself" {
  expect hubs_of(line(3).serve([0, 1, 2], [0, 0], usual_hubs: [2, 0, 2])) == [0, 0, 2]
}

// Whether every node on the way from this one to its chosen hub has chosen the same.
fn has_clear_way(tree: Tree, chosen: [Int], node: Int) -> Bool {
  paths_from(tree, node)[chosen[node]]
    .map(link => tree.links[link])
    .all(((a, b)) => chosen[a] == chosen[node] and chosen[b] == chosen[node])
}

// The hub that a node would choose out of itself and those of its neighbors that don't go through
// it.
fn best_to_join(
  tree: Tree,
  hubs: [Int],
  lengths: [Int],
  routes: [Route],
  node: Int,
  usual: Int?,
) -> Int? {
  var options = hubs.filter(hub => hub == node).map(hub => (i128(0), hub))
  for link, (a, b) in tree.links {
    if a != node and b != node { continue }
    Route { hub, journey, first_link } = routes[a + b - node]
    if first_link != link { options.push((i128(journey) + lengths[link], hub)) }
  }

  options.min_by(((journey, hub)) => (journey, hub != usual, hub))?.1
}

// Each node's hub, by the README's tie rule as a reader would apply it.
fn hubs_by_tie_rule(tree: Tree, hubs: [Int], lengths: [Int], usual_hubs: [Int?]) -> List<Int> {
  nodes = List.filled_by(tree.node_count, node => node)
  paths = nodes.map(node => paths_from(tree, node))
  depths = paths[0].map(path => path.size)
  downward = nodes.sorted_by(node => depths[node])
  neighbors = nodes.map(node => nodes.filter(other => paths[node][other].size == 1))
  best_first = nodes.map(node => {
    hubs.sorted_by(hub => (path_length(paths[node][hub], lengths), hub != usual_hubs[node], hub))
  })

  var picks = List<Int?>.filled(nodes.size, none)
  for node in reverse downward {
    below = neighbors[node].filter(other => depths[other] > depths[node])
    picks[node] =
      best_first[node].first_where(hub => hub == node or below.any(other => picks[other] == hub))
  }

  var chosen = Map<Int, Int>()
  for node in downward {
    above = neighbors[node].filter(other => depths[other] < depths[node])
    chosen[node] = best_first[node].first_where(
      hub => hub == picks[node] or above.any(other => chosen[other] == hub)
    ) else panic("there's a hub")
  }

  nodes.map(node => chosen[node])
}

// Checks that usual hubs change no journey, that the tie rule is followed, that areas are
// connected, and that each node gets its first choice or else the best hub that it can join.
fn expect_usual_rules(tree: Tree, hubs: [Int], lengths: [Int], weights: [Int], usual_hubs: [Int?]) {
  found = service_if_it_fits(tree, hubs, lengths, weights, usual_hubs)
  without = service_if_it_fits(tree, hubs, lengths, weights)
  expect (found is none) == (without is none)
  service = found else return
  expect service.routes.map(route => route.journey) == without?.routes.map(route => route.journey)
  expect service.total_journey == without?.total_journey
  expect service.worst_served == without?.worst_served

  chosen = hubs_of(service)
  expect chosen == hubs_by_tie_rule(tree, hubs, lengths, usual_hubs)
  expect service == plain_service(tree, hubs, lengths, weights, chosen)

  wanted = first_choices(tree, hubs, lengths, usual_hubs)
  for node, hub in chosen {
    expect hubs.has(hub) and has_clear_way(tree, chosen, node)
    expect hub == wanted[node] or not has_clear_way(tree, wanted, node)
    expect hub == best_to_join(tree, hubs, lengths, service.routes, node, usual_hubs[node])
  }
}

// Most are hubs, and the rest are none or any node.
fn random_usual_hubs(edit rng: random.Rng, count: Int, hubs: [Int]) -> List<Int?> {
  List<Int?>.filled_by(count, _ => match rng.below(5) {
    0 => none
    1 => rng.below(count)
    else => hubs[rng.below(hubs.size)]
  })
}

test "usual hubs are kept as far as areas stay connected" (
  shape: Shape,
  count: SmallCount,
  seed: u64,
) {
  tree = shuffled_tree(shape, count, seed)
  var rng = random.new(seed)
  lengths = random_amounts(edit rng, count - 1, each(:tiny, :huge))
  weights = random_amounts(edit rng, count, each(:tiny, :huge))
  hubs = random_nodes(edit rng, each(3, count), tree)
  expect_usual_rules(tree, hubs, lengths, weights, random_usual_hubs(edit rng, count, hubs))
}

test "every node follows the tie rule, with three or more hubs and many lengths of 0" (
  shape: Shape,
  seed: u64,
) {
  var rng = random.new(seed)
  count = rng.between(3, each(7, 24))
  tree = shuffled_tree(shape, count, seed)
  share_of_zeros = each(0.5, 0.8, 1.0)
  lengths = List.filled_by(count - 1, _ => if rng.chance(share_of_zeros) { 0 } else { 1 })
  weights = random_amounts(edit rng, count, :varied)

  var nodes = List.filled_by(count, node => node)
  rng.shuffle(edit nodes)
  hubs = nodes[..rng.between(3, each(3, count))]
  expect_usual_rules(tree, hubs, lengths, weights, random_usual_hubs(edit rng, count, hubs))
}

// Links of length 0 let a route run either way, so this tries every mix of them on four nodes.
test "every node follows the tie rule, for every choice of hubs and usual hubs on four nodes" {
  tree = each(
    line(4),
    Tree(4, [(2, 0), (0, 3), (1, 3)]),
    Tree(4, [(1, 0), (1, 2), (3, 1)]),
    Tree(4, [(0, 1), (0, 2), (0, 3)]),
  )
  lengths = [each(0, 1), each(0, 1), each(0, 1)]
  for marks in 1..16 {
    hubs = [0, 1, 2, 3].filter(node => (marks >> node) % 2 == 1)
    options: List<Int?> = hubs.map(hub => some(hub)) + [none]
    for pick in 0..options.size.pow(4) {
      usual_hubs = List.filled_by(4, node => options[pick / options.size.pow(node) % options.size])
      expect_usual_rules(tree, hubs, lengths, [1, 2, 4, 8], usual_hubs)
    }
  }
}

test "opening a hub can move a node between two others, unless all have their present hubs" {
  tree = Tree(5, [(0, 1), (0, 2), (1, 3), (1, 4)])
  km = [0, 5, 5, 5]
  usual_hubs: List<Int?> = [4, none, none, none, none]
  expect hubs_of(tree.serve([2, 4], km, usual_hubs: usual_hubs)) == [4, 4, 2, 4, 4]
  expect hubs_of(tree.serve([2, 3, 4], km, usual_hubs: usual_hubs)) == [2, 2, 2, 3, 4]
  expect hubs_of(tree.serve([2, 3, 4], km, usual_hubs: [4, 4, 2, 4, 4])) == [4, 4, 2, 3, 4]

  no_zeros = [1, 6, 5, 5]
  expect hubs_of(tree.serve([2, 4], no_zeros, usual_hubs: usual_hubs)) == [4, 4, 2, 4, 4]
  expect hubs_of(tree.serve([2, 3, 4], no_zeros, usual_hubs: usual_hubs)) == [2, 3, 2, 3, 4]
}

test "if all have their present hubs, new ones move just those whose journey gets shorter" (
  shape: Shape,
  count: SmallCount,
  seed: u64,
) {
  tree = shuffled_tree(shape, count, seed)
  var rng = random.new(seed)
  lengths = List.filled_by(count - 1, _ => rng.below(2))
  hubs = random_nodes(edit rng, each(3, count), tree)
  before = tree.serve(hubs, lengths, usual_hubs: random_usual_hubs(edit rng, count, hubs)).routes

  more_hubs = hubs + random_nodes(edit rng, each(1, 3), tree)
  after = tree.serve(more_hubs, lengths, usual_hubs: before.map(route => some(route.hub))).routes
  for node, route in after {
    expect (route.hub != before[node].hub) == (route.journey < before[node].journey)
  }
}
