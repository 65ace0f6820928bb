// Trees for the other tests to use.
import random
import reroot { Tree }

pub type Shape = path | star | binary | broom | bushy | stringy

// A tree of the given shape, with its nodes, its links and their directions all shuffled.
pub fn shuffled_tree(shape: Shape, node_count: Int, seed: u64) -> Tree {
  var rng = random.new(seed), names = List.filled_by(node_count, node => node)
  rng.shuffle(edit names)

  var links = List<(Int, Int)>()
  for node in 1..node_count {
    parent = match shape {
      :path => node - 1
      :star => 0
      :binary => (node - 1) / 2
      :broom => min(node - 1, node_count / 2)
      :bushy => rng.below(node)
      :stringy => rng.between(max(node - 3, 0), node - 1)
    }

    (a, b) = (names[node], names[parent])
    links.push(if rng.chance(0.5) { (a, b) } else { (b, a) })
  }

  rng.shuffle(edit links)
  Tree(node_count, links)
}

// Few enough nodes for a quadratic or cubic model to be quick.
pub type SmallCount = Int where 1 <= it <= 24
