// This file is only here for its proofs, and the package's users can't import it.
import ./reroot { Crossing, Folded, Rooted, Tree, are_separate_folds, equals_separate_folds }

pub data Stopped {}

// The main rule, for any functions that may fail or panic, and any others that always return and
// agree with them. A generic function is proved for the types that it's given. These two differ,
// and own memory.
pub fn fold_texts(
  tree: Tree,
  cross: fn(Text, Crossing) -> List<Int> fails Stopped,
  combine: fn(List<Int>, List<Int>) -> List<Int> fails Stopped,
  finish: fn(Int, List<Int>?) -> Text fails Stopped,
  _cross: fn(Text, Crossing) -> List<Int>,
  _combine: fn(List<Int>, List<Int>) -> List<Int>,
  _finish: fn(Int, List<Int>?) -> Text,
) -> Folded<Text> fails Stopped {
  spec are_lawful = reroot.agree_with(cross, combine, finish, _cross, _combine, _finish)
    and reroot.always_return(_cross, _combine, _finish)
    and reroot.ignores_order_and_grouping(_combine)
  claim if succeeds and are_lawful { are_separate_folds(tree, result, _cross, _combine, _finish) }

  folded = tree.fold(cross, combine, finish)
  proof if are_lawful {
    reroot.models_stand_in(tree, folded, cross, combine, finish, _cross, _combine, _finish)
    equals_separate_folds(tree, folded, _cross, _combine, _finish)
  }

  folded
}

// The README's fold, whose `+` could overflow.
pub fn heights(tree: Tree) -> Folded<Int> {
  claim are_separate_folds<Int, Int>(
    tree,
    result,
    (height, _) => height +% 1,
    (a, b) => max(a, b),
    (_, branches) => branches else 0,
  )

  folded = tree.fold<Int, Int>(
    (height, _crossing) => height + 1,
    (a, b) => max(a, b),
    (_node, branches) => branches else 0,
  )

  proof equals_separate_folds<Int, Int>(
    tree,
    folded,
    (height, _) => height +% 1,
    (a, b) => max(a, b),
    (_, branches) => branches else 0,
  )
  folded
}

// A fold with named functions that can fail, which counts the nodes.
pub fn sizes(tree: Tree) -> Folded<Int> fails Stopped {
  claim if succeeds {
    are_separate_folds(tree, result, unchanged, wrapping_sum, wrapping_size)
  }

  folded = tree.fold(unchanged, checked_sum, checked_size)
  proof equals_separate_folds(tree, folded, unchanged, wrapping_sum, wrapping_size)
  folded
}

fn unchanged(size: Int, _crossing: Crossing) -> Int { size }
fn checked_sum(a: Int, b: Int) -> Int { a.checked_add(b) else fail Stopped {} }
fn checked_size(_node: Int, branches: Int?) -> Int { checked_sum(1, branches else 0) }
fn wrapping_sum(a: Int, b: Int) -> Int { a +% b }
fn wrapping_size(_node: Int, branches: Int?) -> Int { 1 +% (branches else 0) }

// Floats need a proof of their own, since a NaN is neither above nor below any other score.
pub fn rooted_at_lowest_float(tree: Tree, scores: [F64]) -> Rooted {
  require scores.size == tree.node_count
  claim every node, score in scores {
    if not score.is_nan() {
      scores[result.root] < score or (scores[result.root] == score and result.root <= node)
    }
  }

  claim if scores.all(score => score.is_nan()) { result.root == 0 }
  claim identical(result, tree.rooted_at(result.root))
  claim never panics

  tree.rooted_at_lowest(scores)
}
