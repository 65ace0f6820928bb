// Runs every call on large trees, checks answers that can be worked out another way, and prints
// the times. An argument sets the number of nodes.
import random
import reroot { NotATree, Tree }

type Shape = path | star | bushy
data WrongAnswer { check: Text }
data NotANumber {}

// The links are shuffled, so that they aren't already in a convenient order.
fn links_of(shape: Shape, node_count: Int) -> List<(Int, Int)> {
  var rng = random.new(1), links = List<(Int, Int)>()
  for node in 1..node_count {
    parent = match shape {
      :path => node - 1
      :star => 0
      :bushy => rng.below(node)
    }

    links.push((node, parent))
  }

  rng.shuffle(edit links)
  links
}

fn timed<T: Owned, E>(name: Str, work: fn() -> T fails E) -> T fails E {
  start = Clock.monotonic()
  value = work()
  Console.print("  {name}: {(Clock.monotonic() - start).ms()} ms")
  value
}

fn check(name: Str, holds: Bool) {
  if not holds { fail WrongAnswer { check: name } }
}

fn run(shape: Shape, node_count: Int) {
  Console.print("{shape.name}, {node_count} nodes")
  var links = links_of(shape, node_count)
  tree = timed("new", () => Tree(node_count, links))
  totals = timed("total_distances", () => tree.total_distances())
  farthest = timed("farthest_nodes", () => tree.farthest_nodes())
  traffic = timed("traffic", () => tree.traffic())
  rooted = timed("rooted_at_lowest", () => tree.rooted_at_lowest(totals))

  depths = rooted.nodes.map(node => node.depth)
  check("the hub's total is the sum of the depths", totals[rooted.root] == depths.sum())
  check("its farthest node is the deepest", farthest[rooted.root].distance == depths.max())
  check("each path is counted from both ends", exact_sum(totals) == 2 * exact_sum(traffic))

  missing = timed("refusing a stray node", () => fault_in(node_count + 1, links))
  check("a last node with no link is found", missing == :disconnected(node_count))

  links.push(links[0])
  fault = timed("refusing a loop", () => fault_in(node_count, links))
  check("a repeated link is refused", fault == :has_loop(links.size - 1))
}

fn fault_in(node_count: Int, links: [(Int, Int)]) -> NotATree? {
  _ = Tree(node_count, links) catch e { return e }
  none
}

fn exact_sum(numbers: [Int]) -> i128 {
  var total = i128(0)
  for number in numbers { total += number }
  total
}

fn main() {
  var node_count = 1_000_000
  if Env.args().first() is some(arg) { node_count = arg.to_int() else fail NotANumber {} }
  for shape in Shape.all { run(shape, node_count) }
}
