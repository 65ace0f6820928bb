// Trees and amounts for the other tests to use.
import random
import reroot { Tree }

pub type Shape = path | star | binary | broom | bushy | stringy

// A tree of the given shape, with its nodes, its links and their directions all shuffled.
pub fn shuffled_tree(shape: Shape, node_count: Int, seed: u64) -> Tree {
  var rng = random.new(seed), names = List.filled_by(node_count, node => node)
  rng.shuffle(edit names)

  var links = List<(Int, Int)>()
  for node in 1..node_count {
    parent = match shape {
      :path => node - 1
      :star => 0
      :binary => (node - 1) / 2
      :broom => min(node - 1, node_count / 2)
      :bushy => rng.below(node)
      :stringy => rng.between(max(node - 3, 0), node - 1)
    }

    (a, b) = (names[node], names[parent])
    links.push(if rng.chance(0.5) { (a, b) } else { (b, a) })
  }

  rng.shuffle(edit links)
  Tree(node_count, links)
}

// Few enough nodes for a quadratic or cubic model to be quick.
pub type SmallCount = Int where 1 <= it <= 24

// The links on the path from one node to each of the others.
pub fn paths_from(tree: Tree, start: Int) -> List<List<Int>> {
  var paths = Map<Int, List<Int>>()
  paths[start] = []
  while paths.size < tree.node_count {
    for link, (a, b) in tree.links {
      if paths.has(a) and not paths.has(b) { paths[b] = paths[a] + [link] }
      if paths.has(b) and not paths.has(a) { paths[a] = paths[b] + [link] }
    }
  }

  List.filled_by(tree.node_count, node => paths[node])
}

pub fn line(node_count: Int) -> Tree {
  Tree(node_count, List.filled_by(node_count - 1, node => (node, node + 1)))
}

pub fn valley() -> Tree { Tree(6, [(0, 1), (1, 2), (3, 1), (2, 4), (2, 5)]) }

pub const valley_km: List<Int> = [4, 6, 3, 5, 12]
pub const valley_people: List<Int> = [900, 300, 200, 400, 100, 50]

pub const most = Int.max_value()

// Small amounts make for many ties and zeros, and huge ones for totals on both sides of the limit.
pub type Scale = tiny | varied | huge

pub fn random_amounts(edit rng: random.Rng, size: Int, scale: Scale) -> List<Int> {
  edges = [0, 0, 1, 1, 2, most / 3, most / 2, most / 2 + 1, most - 1, most]
  List.filled_by(size, _ => match scale {
    :tiny => rng.below(3)
    :varied => rng.below(1000)
    :huge => edges[rng.below(edges.size)]
  })
}

// Nodes in no order, and perhaps with repeats.
pub fn random_nodes(edit rng: random.Rng, size: Int, tree: Tree) -> List<Int> {
  List.filled_by(size, _ => rng.below(tree.node_count))
}

pub fn path_length(path: [Int], lengths: [Int]) -> i128 {
  var total = i128(0)
  for link in path { total += lengths[link] }
  total
}
