// Runs every call on large trees, checks answers that can be worked out another way, and prints
// the times. An argument sets the number of nodes.
import random
import reroot { NotATree, Plan, Service, Tree }

type Shape = path | star | bushy
data WrongAnswer { check: Text }
data NotANumber {}

// The links are shuffled, so that they aren't already in a convenient order.
fn links_of(shape: Shape, node_count: Int) -> List<(Int, Int)> {
  var rng = random.new(1), links = List<(Int, Int)>()
  for node in 1..node_count {
    parent = match shape {
      :path => node - 1
      :star => 0
      :bushy => rng.below(node)
    }

    links.push((node, parent))
  }

  rng.shuffle(edit links)
  links
}

fn timed<T: Owned, E>(name: Str, work: fn() -> T fails E) -> T fails E {
  start = Clock.monotonic()
  value = work()
  Console.print("  {name}: {(Clock.monotonic() - start).ms()} ms")
  value
}

fn check(name: Str, holds: Bool) {
  if not holds { fail WrongAnswer { check: name } }
}

fn run(shape: Shape, node_count: Int) {
  Console.print("{shape.name}, {node_count} nodes")
  var links = links_of(shape, node_count)
  tree = timed("new", () => Tree(node_count, links))
  totals = timed("total_distances", () => tree.total_distances())
  farthest = timed("farthest_nodes", () => tree.farthest_nodes())
  traffic = timed("traffic", () => tree.traffic())
  rooted = timed("rooted_at_lowest", () => tree.rooted_at_lowest(totals))

  depths = rooted.nodes.map(node => node.depth)
  check("the hub's total is the sum of the depths", totals[rooted.root] == depths.sum())
  check("its farthest node is the deepest", farthest[rooted.root].distance == depths.max())
  check("each path is counted from both ends", exact_sum(totals) == 2 * exact_sum(traffic))

  service = timed("serve, from one hub", () => tree.serve([rooted.root]))
  check("one hub's journeys are the depths", service.routes.map(route => route.journey) == depths)
  run_hubs(tree)
  run_usual_hubs(tree)

  missing = timed("refusing a stray node", () => fault_in(node_count + 1, links))
  check("a last node with no link is found", missing == :disconnected(node_count))

  links.push(links[0])
  fault = timed("refusing a loop", () => fault_in(node_count, links))
  check("a repeated link is refused", fault == :has_loop(links.size - 1))
}

// Every third node doesn't count, a few hubs are open, and half of the nodes are allowed sites.
fn run_hubs(tree: Tree) {
  var rng = random.new(2)
  lengths = List.filled_by(tree.links.size, _ => rng.below(1_000_000))
  weights = List.filled_by(tree.node_count, node => node % 3)
  open = List.filled_by(10, _ => rng.below(tree.node_count))
  sites = List.filled_by(tree.node_count.ceil_div(2), half => 2 * half)

  service = timed("serve, from every site", () => tree.serve(sites, lengths, weights))
  check("all the weight is served", service.areas.sum(area => area.weight) == weights.sum())
  travel = List.filled_by(lengths.size, link => lengths[link] * service.link_weights[link])
  check("the links carry every journey", travel.sum() == service.total_journey)

  budget = tree.node_count / 100
  plan = timed("plan_for_budget", () => tree.plan_for_budget(budget, lengths, weights, open, sites))
  check("the plan keeps to its budget", plan.new_hubs.size <= budget)
  check("its journey is true", is_longest(plan, tree.serve(open + plan.new_hubs, lengths, weights)))

  limit = plan.longest_journey
  same = timed("plan_for_limit", () => tree.plan_for_limit(limit, lengths, weights, open, sites))
  check("that journey takes as many hubs", same.new_hubs.size == plan.new_hubs.size)
  check("they can't do better", same.longest_journey == limit)

  // This is the longest search: no limit is out of reach, and the answer is huge.
  huge = lengths.map(length => length * 1_000_000)
  center = timed("plan_for_limit, with no limit", () => tree.plan_for_limit(Int.max_value(), huge))
  radius = tree.farthest_nodes(huge).map(far => far.distance).min()
  check(
    "one hub goes at the center",
    center.new_hubs.size == 1 and center.longest_journey == radius,
  )
}

// Short links make for many ties. Half of the nodes are hubs, and each node's usual one is where it
// went when only the higher half of those were open.
fn run_usual_hubs(tree: Tree) {
  var rng = random.new(3)
  lengths = List.filled_by(tree.links.size, _ => rng.below(2))
  hubs = List.filled_by(tree.node_count.ceil_div(2), half => 2 * half)
  before = tree.serve(hubs[hubs.size / 2..], lengths).routes
  usual_hubs = before.map(route => some(route.hub))

  service = timed("serve, with usual hubs", () => tree.serve(hubs, lengths, usual_hubs: usual_hubs))
  check("everyone is served", service.areas.sum(area => area.weight) == tree.node_count)
  for node, route in tree.serve(hubs, lengths).routes {
    check("nobody travels farther", service.routes[node].journey == route.journey)
    is_moved = service.routes[node].hub != before[node].hub
    check("a node only moves to a nearer hub", is_moved == (route.journey < before[node].journey))
  }
}

fn is_longest(plan: Plan, service: Service) -> Bool {
  plan.longest_journey == (service.worst_served.map(node => service.routes[node].journey) else 0)
}

fn fault_in(node_count: Int, links: [(Int, Int)]) -> NotATree? {
  _ = Tree(node_count, links) catch e { return e }
  none
}

fn exact_sum(numbers: [Int]) -> i128 {
  var total = i128(0)
  for number in numbers { total += number }
  total
}

fn main() {
  var node_count = 1_000_000
  if Env.args().first() is some(arg) { node_count = arg.to_int() else fail NotANumber {} }
  for shape in Shape.all { run(shape, node_count) }
}
