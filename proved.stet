// This file is only here for its proofs, and the package's users can't import it.
import ./reroot { Crossing, Folded, Rooted, Tree, always_return, ignores_order_and_grouping }

// A generic function is proved for the types that it's given. These two differ, and own memory.
pub fn fold_texts(
  tree: Tree,
  cross: fn(Text, Crossing) -> List<Int>,
  combine: fn(List<Int>, List<Int>) -> List<Int>,
  finish: fn(Int, List<Int>?) -> Text,
) -> Folded<Text> {
  tree.fold(cross, combine, finish)
}

pub fn rooted_at_lowest_float(tree: Tree, scores: [F64]) -> Rooted {
  require scores.size == tree.node_count

  tree.rooted_at_lowest(scores)
}

// Real functions can meet the fold's conditions, so its claims aren't empty. These find the
// highest-numbered node.
pub proof fn conditions_can_be_met() {
  claim always_return(unchanged, higher, highest_at) and ignores_order_and_grouping(higher)
}

fn unchanged(node: Int, _crossing: Crossing) -> Int { node }
fn higher(a: Int, b: Int) -> Int { max(a, b) }
fn highest_at(node: Int, branches: Int?) -> Int { max(node, branches else node) }
