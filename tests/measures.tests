import random
import reroot { Farthest, MeasureError, Tree }
import ./shapes { Shape, SmallCount, line, most, paths_from, shuffled_tree }

// 0 - 1 - 2, with 3 also linked to 1.
fn fork() -> Tree { Tree(4, [(0, 1), (1, 2), (3, 1)]) }

test "lengths and weights that are left out are all 1" {
  expect fork().total_distances() == [5, 3, 5, 5]
  expect fork().total_distances([2, 3, 4]) == [13, 9, 15, 17]
  expect fork().total_distances(weights: [10, 0, 0, 1]) == [2, 11, 22, 20]
  expect fork().farthest_nodes().map(far => (far.node, far.distance))
    == [(2, 2), (0, 1), (0, 2), (0, 2)]
  expect fork().traffic() == [3, 3, 3]
}

test "a lone node has no distance to go and no traffic" {
  tree = line(1)
  expect tree.total_distances() == [0] and tree.traffic().is_empty()
  expect tree.farthest_nodes() == [Farthest { node: 0, distance: 0 }]
}

test "if every length is 0, node 0 is the farthest from every node" {
  expect line(3).farthest_nodes([0, 0]) == List.filled(3, Farthest { node: 0, distance: 0 })
}

test "a negative length or weight is refused" {
  expect fork().total_distances([1, -1, -2]) fails :negative_length(1)
  expect fork().total_distances(weights: [1, 1, 1, -1]) fails :negative_weight(3)
  expect fork().farthest_nodes([-1, 1, 1]) fails :negative_length(0)
  expect fork().traffic([1, 1, -1, 1]) fails :negative_weight(2)
}

test "a negative length is reported first, then a negative weight, and then a total" {
  expect line(3).total_distances([1, -1], [-1, 1, 1]) fails :negative_length(1)
  expect line(3).total_distances([most, most], [1, 1, -1]) fails :negative_weight(2)
}

test "each refusal says what's wrong" {
  expect "{MeasureError.negative_length(3)}" == "link 3 has a negative length"
  expect "{MeasureError.negative_weight(5)}" == "node 5 has a negative weight"
  expect "{MeasureError.too_large}" == "a total doesn't fit in 64 bits"
}

test "the largest Int is a valid answer, and one more is refused" {
  path = line(3)
  expect path.farthest_nodes([most - 1, 1])[0] == Farthest { node: 2, distance: most }
  expect path.farthest_nodes([most, 1]) fails :too_large
  expect path.total_distances([1, most / 2])[2] == most
  expect path.total_distances([2, most / 2]) fails :too_large
  expect path.total_distances([most, 0], [2, 0, 0]) fails :too_large
  expect path.traffic([7, 0, most / 7]) == [most, most]
  expect path.traffic([7, 0, most / 7 + 1]) fails :too_large
}

test "weights whose total doesn't fit are refused" {
  pair = line(2)
  expect pair.total_distances([0], [most, 1]) fails :too_large
  expect pair.traffic([most, 1]) fails :too_large
}

test "a total that only overflows where two branches meet is refused" {
  vee = Tree(3, [(0, 1), (0, 2)])
  expect vee.total_distances([most, most], [0, 1, 1]) fails :too_large
  expect vee.total_distances([0, 0], [0, most, 1]) fails :too_large
  expect vee.total_distances([most - 1, 1], [0, 1, 1]) == [most, most, most]
  expect vee.traffic([0, most, 1]) fails :too_large
  expect vee.traffic([0, most - 1, 1]) == [most - 1, most - 1]
}

test "each fold agrees with walking every path" (shape: Shape, count: SmallCount, seed: u64) {
  tree = shuffled_tree(shape, count, seed)
  var rng = random.new(seed)
  limit = each(3, 1_000_000)  // The small one makes for many ties and zeros.
  lengths = List.filled_by(count - 1, _ => rng.below(limit))
  weights = List.filled_by(count, _ => rng.below(limit))

  var totals = List<Int>(), farthest = List<Farthest>(), traffic = List.filled(count - 1, 0)
  for start in 0..count {
    var total = 0, far = Farthest { node: -1, distance: -1 }
    for end, path in paths_from(tree, start) {
      distance = path.sum(link => lengths[link])
      total += distance * weights[end]
      if distance > far.distance { far = Farthest { node: end, distance } }
      if start < end {
        for link in path { traffic[link] += weights[start] * weights[end] }
      }
    }

    totals.push(total)
    farthest.push(far)
  }

  expect tree.total_distances(lengths, weights) == totals
  expect tree.farthest_nodes(lengths) == farthest
  expect tree.traffic(weights) == traffic
}

// Numbers that are at the limit once they're added, doubled or squared.
table Edge | value: Int {
  zero     | 0
  one      | 1
  two      | 2
  root     | 3_037_000_499
  half     | 4_611_686_018_427_387_903
  largest  | most
}

// The model stops counting here, so that its own products fit.
fn capped(number: i128) -> i128 { min(number, i128(1) << 63) }

fn if_all_fit(numbers: [i128]) -> List<Int>? {
  if numbers.all(number => number <= most) { numbers.map(Int) } else { none }
}

fn unless_too_large(measure: fn() -> List<Int> fails MeasureError) -> List<Int>?
    fails MeasureError {
  measure() catch :too_large { return none }
}

test "near the limit, a fold fails exactly when a number doesn't fit" {
  set_time_limit(120s)
  tree = each(fork(), Tree(4, [(1, 0), (0, 2), (3, 2)]))
  paths = List.filled_by(4, start => paths_from(tree, start))
  lengths = each([0, 0, 0], [1, 1, 1], [2, 0, 1], [0, Edge.root.value, 1], [1, 1, Edge.half.value])
  for code in 0..6.pow(4) {
    weights = List.filled_by(4, node => Edge.all[code / 6.pow(node) % 6].value)
    var totals = List.filled(4, i128(0)), traffic = List.filled(3, i128(0)), weight = i128(0)
    for start in 0..4 {
      weight += weights[start]
      for end, path in paths[start] {
        for link in path {
          totals[start] = capped(totals[start] + i128(lengths[link]) * weights[end])
          if start < end {
            traffic[link] = capped(traffic[link] + i128(weights[start]) * weights[end])
          }
        }
      }
    }

    is_too_heavy = weight > most
    expect unless_too_large(() => tree.total_distances(lengths, weights))
      == if is_too_heavy { none } else { if_all_fit(totals) }
    expect unless_too_large(() => tree.traffic(weights))
      == if is_too_heavy { none } else { if_all_fit(traffic) }
  }
}
