#!/bin/sh
# Another project adds the package, and proves the main rule for named functions and a type of its
# own. The package's proofs are made again there, with less assumed than they have here.
set -eu

package=$PWD
work=$(mktemp -d)
trap 'rm -rf "$work"' EXIT
cd "$work"
stet new app tool empty
cd app
stet add "$package" local/reroot

cat > src/main.stet <<'END'
import local/reroot { Crossing, Folded, Tree, are_separate_folds, equals_separate_folds }

data Shape { size: Int, height: Int }

fn deeper(shape: Shape, _crossing: Crossing) -> Shape { Shape { ..shape, height: shape.height + 1 } }

fn merge(a: Shape, b: Shape) -> Shape {
  Shape { size: a.size + b.size, height: max(a.height, b.height) }
}

fn close(_node: Int, below: Shape?) -> Shape {
  Shape { size: 1 + (below?.size else 0), height: below?.height else 0 }
}

fn model_deeper(shape: Shape, _crossing: Crossing) -> Shape {
  Shape { ..shape, height: shape.height +% 1 }
}

fn model_merge(a: Shape, b: Shape) -> Shape {
  Shape { size: a.size +% b.size, height: max(a.height, b.height) }
}

fn model_close(_node: Int, below: Shape?) -> Shape {
  Shape { size: 1 +% (below?.size else 0), height: below?.height else 0 }
}

fn shapes(tree: Tree) -> Folded<Shape> {
  claim are_separate_folds(tree, result, model_deeper, model_merge, model_close)

  folded = tree.fold(deeper, merge, close)
  proof equals_separate_folds(tree, folded, model_deeper, model_merge, model_close)
  folded
}

fn first_total(tree: Tree) -> Int {
  claim if succeeds { result == reroot.total_distance(tree, none, none, 0) }

  tree.total_distances()[0]
}

fn main() {
  tree = Tree(3, [(0, 1), (1, 2)])
  Console.print("{shapes(tree).answers} {first_total(tree)}")
}
END
stet prove --thorough

# Subtraction depends on the order, so the same proof has to be refused, and for that reason.
sed 's/a\.size +/a.size -/' src/main.stet > subtracting
mv subtracting src/main.stet
if stet prove > report 2>&1; then
  echo "a combining function that subtracts was proved to ignore order" >&2
  exit 1
fi

grep ignores_order_and_grouping report
