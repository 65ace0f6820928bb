#!/bin/sh
# Another project adds the package, runs the README's examples, and cites each lemma that the README
# offers. The package's proofs are made again there, with less assumed than they have here.
set -eu

package=$PWD
work=$(mktemp -d)
trap 'rm -rf "$work"' EXIT
cd "$work"
stet new app tool empty
cd app
stet add "$package" local/reroot

# Prints the README's nth block of code in a language.
block() {
  awk -v fence="\`\`\`$1" -v n="$2" '
    $0 == "```" { is_inside = 0 }
    is_inside { print }
    $0 == fence { is_inside = (++seen == n) }
  ' "$package/README.md"
}

# Each example has to print just the text that's shown after it.
examples=$(grep -c '^```stet$' "$package/README.md")
for n in $(seq "$examples"); do
  block stet "$n" > src/main.stet
  stet run src/main.stet > printed
  block text "$n" | diff - printed
done

cat > src/main.stet <<'END'
import local/reroot { Crossing, Folded, Marks, Tree, are_separate_folds, equals_separate_folds }

data Shape { size: Int, height: Int }

fn deeper(shape: Shape, _crossing: Crossing) -> Shape { Shape { ..shape, height: shape.height + 1 } }

fn merge(a: Shape, b: Shape) -> Shape {
  Shape { size: a.size + b.size, height: max(a.height, b.height) }
}

fn close(_node: Int, below: Shape?) -> Shape {
  Shape { size: 1 + (below?.size else 0), height: below?.height else 0 }
}

fn model_deeper(shape: Shape, _crossing: Crossing) -> Shape {
  Shape { ..shape, height: shape.height +% 1 }
}

fn model_merge(a: Shape, b: Shape) -> Shape {
  Shape { size: a.size +% b.size, height: max(a.height, b.height) }
}

fn model_close(_node: Int, below: Shape?) -> Shape {
  Shape { size: 1 +% (below?.size else 0), height: below?.height else 0 }
}

fn shapes(tree: Tree) -> Folded<Shape> {
  claim are_separate_folds(tree, result, model_deeper, model_merge, model_close)

  folded = tree.fold(deeper, merge, close)
  proof equals_separate_folds(tree, folded, model_deeper, model_merge, model_close)
  folded
}

fn first_total(tree: Tree) -> Int {
  claim if succeeds { result == reroot.total_distance(tree, none, none, 0) }

  tree.total_distances()[0]
}

data MetTwice {}

fn unchanged(node: Int, _crossing: Crossing) -> Int { node }
fn later(a: Int, b: Int) -> Int { if a == b { fail MetTwice {} } else { max(a, b) } }
fn last_at(node: Int, below: Int?) -> Int { max(node, below else node) }

spec fn is_last(tree: Tree, nodes: Marks, last: Int) -> Bool {
  0 <= last < tree.node_count
    and nodes.has(last)
    and every other in 0..tree.node_count { other <= last or not nodes.has(other) }
}

// No node is met twice, so this can't fail, and the last node is found from every root.
fn last_nodes(tree: Tree) -> Folded<Int> fails MetTwice {
  claim succeeds and every last in result.answers { last == tree.node_count - 1 }
  claim never panics

  proof reroot.never_stops(
    tree,
    unchanged,
    later,
    last_at,
    (_, nodes, last) => is_last(tree, nodes, last),
    (_, nodes, last) => is_last(tree, nodes, last),
  )
  folded = tree.fold(unchanged, later, last_at)
  proof reroot.counts_each_node_once(
    tree,
    folded,
    unchanged,
    later,
    last_at,
    (_, nodes, last) => is_last(tree, nodes, last),
    (_, nodes, last) => is_last(tree, nodes, last),
  )
  prove reroot.all_nodes(tree).has(tree.node_count - 1)
  folded
}

// A planner can rely on what's claimed of a plan: one hub, at the only site that they allow.
fn only_site(tree: Tree) -> List<Int> {
  claim if succeeds { result.size <= 1 and every hub in result { hub == 0 } }

  tree.plan_for_budget(1, sites: [0]).new_hubs
}

fn main() {
  tree = Tree(3, [(0, 1), (1, 2)])
  Console.print("{only_site(tree)} {tree.plan_for_limit(1).new_hubs} {tree.serve([1]).total_journey}")
  Console.print("{shapes(tree).answers} {first_total(tree)} {last_nodes(tree).answers}")
}
END
stet prove --thorough

# Subtraction depends on the order, so the same proof has to be refused, and for that reason.
sed 's/a\.size +/a.size -/' src/main.stet > subtracting
mv subtracting src/main.stet
if stet prove > report 2>&1; then
  echo "a combining function that subtracts was proved to ignore order" >&2
  exit 1
fi

grep ignores_order_and_grouping report
