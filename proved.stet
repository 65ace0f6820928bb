// This file is only here for its proofs, and the package's users can't import it.
import ./reroot {
  Crossing, Folded, Rooted, Service, Tree, are_separate_folds, equals_separate_folds,
}

pub data Stopped { at: Int }

// The main rule, for any functions that may fail or panic, and any others that always return and
// agree with them. A generic function is proved for the types that it's given. These two differ,
// and own memory.
pub fn fold_texts(
  tree: Tree,
  cross: fn(Text, Crossing) -> List<Int> fails Stopped,
  combine: fn(List<Int>, List<Int>) -> List<Int> fails Stopped,
  finish: fn(Int, List<Int>?) -> Text fails Stopped,
  _cross: fn(Text, Crossing) -> List<Int>,
  _combine: fn(List<Int>, List<Int>) -> List<Int>,
  _finish: fn(Int, List<Int>?) -> Text,
) -> Folded<Text> fails Stopped {
  spec are_lawful = reroot.agree_with(cross, combine, finish, _cross, _combine, _finish)
    and reroot.always_return(_cross, _combine, _finish)
    and reroot.ignores_order_and_grouping(_combine)
  claim if succeeds and are_lawful { are_separate_folds(tree, result, _cross, _combine, _finish) }

  // These two are about the fold's own code, whether or not the functions are lawful.
  claim never panics
  claim terminates

  folded = tree.fold(cross, combine, finish)
  proof if are_lawful {
    reroot.models_stand_in(tree, folded, cross, combine, finish, _cross, _combine, _finish)
    equals_separate_folds(tree, folded, _cross, _combine, _finish)
  }

  folded
}

// The README's fold, whose `+` could overflow.
pub fn heights(tree: Tree) -> Folded<Int> {
  claim are_separate_folds<Int, Int>(
    tree,
    result,
    (height, _) => height +% 1,
    (a, b) => max(a, b),
    (_, branches) => branches else 0,
  )

  folded = tree.fold<Int, Int>(
    (height, _crossing) => height + 1,
    (a, b) => max(a, b),
    (_node, branches) => branches else 0,
  )

  proof equals_separate_folds<Int, Int>(
    tree,
    folded,
    (height, _) => height +% 1,
    (a, b) => max(a, b),
    (_, branches) => branches else 0,
  )
  folded
}

// Counts the nodes. Each function can fail, at a link that's closed or a count that's over the
// limit.
pub fn sizes(tree: Tree, closed_link: Int?, limit: Int) -> Folded<Int> fails Stopped {
  claim if succeeds {
    are_separate_folds(tree, result, unchanged, wrapping_sum, wrapping_size)
  }

  // It fails just when one of them does, with the same failure, and calls none of them after that.
  claim fails == has_stopped()
  claim if fails error {
    checked_cross failed error or checked_sum failed error or checked_size failed error
  }

  claim before checked_cross { not has_stopped() }
  claim before checked_sum { not has_stopped() }
  claim before checked_size { not has_stopped() }

  folded = tree.fold<Int, Int>(
    (size, crossing) => checked_cross(size, crossing, closed_link),
    (a, b) => checked_sum(a, b, limit),
    (_, branches) => checked_size(branches, limit),
  )

  proof equals_separate_folds(tree, folded, unchanged, wrapping_sum, wrapping_size)
  folded
}

spec fn has_stopped() -> Bool {
  checked_cross failed or checked_sum failed or checked_size failed
}

fn checked_cross(size: Int, crossing: Crossing, closed_link: Int?) -> Int {
  if crossing.link == closed_link { fail Stopped { at: crossing.link } }
  size
}

fn checked_sum(a: Int, b: Int, limit: Int) -> Int { at_most(a + b, limit) }
fn checked_size(branches: Int?, limit: Int) -> Int { at_most(1 + (branches else 0), limit) }

fn at_most(size: Int, limit: Int) -> Int {
  if size > limit { fail Stopped { at: size } }
  size
}

fn unchanged(size: Int, _crossing: Crossing) -> Int { size }
fn wrapping_sum(a: Int, b: Int) -> Int { a +% b }
fn wrapping_size(_node: Int, branches: Int?) -> Int { 1 +% (branches else 0) }

// Floats need a proof of their own, since a NaN is neither above nor below any other score.
pub fn rooted_at_lowest_float(tree: Tree, scores: [F64]) -> Rooted {
  require scores.size == tree.node_count
  claim every node, score in scores {
    if not score.is_nan() {
      scores[result.root] < score or (scores[result.root] == score and result.root <= node)
    }
  }

  claim if scores.all(score => score.is_nan()) { result.root == 0 }
  claim identical(result, tree.rooted_at(result.root))
  claim never panics

  tree.rooted_at_lowest(scores)
}

// Nobody travels farther for a list of usual hubs.
pub fn serve_both_ways(
  tree: Tree,
  hubs: [Int],
  lengths: [Int]?,
  weights: [Int]?,
  usual_hubs: [Int?],
) -> (Service, Service) {
  claim if succeeds {
    (kept, plain) = result
    kept.routes.map(route => route.journey) == plain.routes.map(route => route.journey)
      and kept.total_journey == plain.total_journey
      and kept.worst_served == plain.worst_served
  }

  (tree.serve(hubs, lengths, weights, usual_hubs), tree.serve(hubs, lengths, weights))
}

// If everyone's present hub is their usual one, new hubs move just those whose journey gets
// shorter.
pub fn open_hubs(
  tree: Tree,
  hubs: [Int],
  new_hubs: [Int],
  lengths: [Int]?,
  weights: [Int]?,
  usual_hubs: [Int?]?,
) -> (Service, Service) {
  claim if succeeds {
    (before, after) = (result.0.routes, result.1.routes)
    every node in 0..tree.node_count {
      (after[node].hub != before[node].hub) == (after[node].journey < before[node].journey)
    }
  }

  first = tree.serve(hubs, lengths, weights, usual_hubs)
  more_hubs = hubs + new_hubs
  present = first.routes.map(route => some(route.hub))
  second = tree.serve(more_hubs, lengths, weights, present)
  prove every node in 0..tree.node_count {
    (second.routes[node].hub != first.routes[node].hub)
      == (second.routes[node].journey < first.routes[node].journey)
  } by {
    reroot.moves_only_if_nearer(
      tree, hubs, more_hubs, lengths, present, first.routes, second.routes, node,
    )
  }

  (first, second)
}
