// The ready-made folds. Each takes a length for each link or a weight for each node, and counts
// every one as 1 if they're left out.

part of reroot

// Some nodes' total weight, and their total weighted distance from one place.
data Load { weight: Int = 0, distance: Int = 0 }

// For each node, the sum of its distances to all the others, each multiplied by the other's weight.
pub fn Tree.total_distances(self, lengths: [Int]? = none, weights: [Int]? = none) -> List<Int>
    fails MeasureError {
  require has_size(lengths, @links.size), has_size(weights, @node_count)
  claim if succeeds {
    result.size == @node_count
      and every node, total in result { total == total_distance(self, lengths, weights, node) }
  }

  claim succeeds
    == (has_no_negative(lengths)
      and has_no_negative(weights)
      and totals_fit(self, lengths, weights))
  claim every link in 0..@links.size {
    if is_first_negative(lengths, link) { fails :negative_length(link) }
  }

  claim every node in 0..@node_count {
    if has_no_negative(lengths) and is_first_negative(weights, node) {
      fails :negative_weight(node)
    }
  }

  claim never panics
  claim terminates

  check_lengths(lengths)
  check_weights(weights)
  proof if totals_fit(self, lengths, weights) { loads_never_stop(self, lengths, weights) }
  loads = @fold<Load, Load>(
    (load, crossing) => load.moved(amount(lengths, crossing.link)),
    (a, b) => a.plus(b),
    (node, branches) => load_at(weights, node, branches),
  )

  proof totals_are_right(self, lengths, weights, loads)
  loads.answers.map(load => load.distance)
}

fn load_at(weights: [Int]?, node: Int, branches: Load?) -> Load {
  Load { weight: amount(weights, node) }.plus(branches else Load {})
}

fn Load.moved(self, length: Int) -> Load {
  Load { weight: @weight, distance: add(@distance, multiply(@weight, length)) }
}

fn Load.plus(self, other: Load) -> Load {
  Load { weight: add(@weight, other.weight), distance: add(@distance, other.distance) }
}

pub data Farthest { node: Int, distance: Int }

// For each node, the node that's farthest from it, or the first such node in a tie. A node is at a
// distance of 0 from itself, so it's its own answer if it's alone.
pub fn Tree.farthest_nodes(self, lengths: [Int]? = none) -> List<Farthest> fails MeasureError {
  require has_size(lengths, @links.size)
  claim if succeeds {
    result.size == @node_count
      and every node, far in result { is_farthest(self, lengths, node, far) }
  }

  claim succeeds == (has_no_negative(lengths) and distances_fit(self, lengths))
  claim every link in 0..@links.size {
    if is_first_negative(lengths, link) { fails :negative_length(link) }
  }

  claim never panics
  claim terminates

  check_lengths(lengths)
  proof if distances_fit(self, lengths) { farthest_never_stop(self, lengths) }
  farthest = @fold<Farthest, Farthest>(
    (far, crossing) => far.moved(amount(lengths, crossing.link)),
    farther,
    farthest_at,
  )

  proof farthest_are_right(self, lengths, farthest)
  farthest.answers
}

fn farthest_at(node: Int, branches: Farthest?) -> Farthest {
  itself = Farthest { node, distance: 0 }
  if branches is some(far) { farther(itself, far) } else { itself }
}

fn Farthest.moved(self, length: Int) -> Farthest {
  Farthest { node: @node, distance: add(@distance, length) }
}

// Breaking ties by the node's number is what makes this ignore order and grouping.
fn farther(a: Farthest, b: Farthest) -> Farthest {
  if a.distance > b.distance or (a.distance == b.distance and a.node < b.node) { a } else { b }
}

// For each link, the number of pairs of nodes whose path uses it. A pair counts once, as the
// product of its two weights.
pub fn Tree.traffic(self, weights: [Int]? = none) -> List<Int> fails MeasureError {
  require has_size(weights, @node_count)
  claim if succeeds {
    result.size == @links.size and every link, pairs in result {
      pairs == traffic_across(@links, weights, link, @node_count)
    }
  }

  claim succeeds == (has_no_negative(weights) and traffic_fits(self, weights))
  claim every node in 0..@node_count {
    if is_first_negative(weights, node) { fails :negative_weight(node) }
  }

  claim never panics
  claim terminates

  check_weights(weights)
  proof if traffic_fits(self, weights) { weights_never_stop(self, weights) }
  totals = @fold<Int, Int>(unchanged, add, (node, branches) => with_weight(weights, node, branches))
  proof traffic_is_right(self, weights, totals)
  totals.sides.map(((a, b)) => multiply(a, b))
}

fn unchanged(weight: Int, _crossing: Crossing) -> Int { weight }
