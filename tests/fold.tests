import reroot { Crossing, Tree }
import ./shapes { Shape, SmallCount, line, shuffled_tree }

test "counting nodes gives the whole at each node, and the two parts at each link" {
  tree = Tree(4, [(0, 1), (2, 1), (1, 3)])
  sizes =
    tree.fold<Int, Int>((size, _) => size, (a, b) => a + b, (_, branches) => 1 + (branches else 0))

  expect sizes.answers == [4, 4, 4, 4]
  expect sizes.sides == [(1, 3), (1, 3), (3, 1)]
}

test "the two directions of a link can differ" {
  climbs = line(3).fold<Int, Int>(
    (climb, crossing) => climb + if crossing.to > crossing.from { 5 } else { 1 },
    (a, b) => max(a, b),
    (_, branches) => branches else 0,
  )

  expect climbs.answers == [2, 5, 10] and climbs.sides == [(0, 1), (5, 0)]
}

// This fold writes out all that it's given, so two answers are equal only if they were made from
// the same nodes, links and directions, nested in the same way.
fn describe_link(answer: Text, crossing: Crossing) -> List<Text> {
  ["{crossing.link}:{crossing.from}>{crossing.to} {answer}"]
}

fn merge(a: List<Text>, b: List<Text>) -> List<Text> { (a + b).sorted() }

fn describe_node(node: Int, branches: List<Text>?) -> Text {
  if branches is some(texts) { "{node}({texts.join(", ")})" } else { "{node}" }
}

test "a lone node is finished with no branches" {
  folded = line(1).fold(describe_link, merge, describe_node)
  expect folded.answers == ["0"] and folded.sides.is_empty()
}

test "each function is told which node or crossing it's at" {
  folded = Tree(3, [(1, 0), (1, 2)]).fold(describe_link, merge, describe_node)
  expect folded.answers[0] == "0(0:1>0 1(1:2>1 2))"
  expect folded.answers[1] == "1(0:0>1 0, 1:2>1 2)"
  expect folded.sides == [("1(1:2>1 2)", "0"), ("1(0:0>1 0)", "2")]
}

// The usual recursive fold from one root, which leaves out the link that it came by.
fn plain_fold(links: [(Int, Int)], node: Int, came_by: Int?) -> Text {
  var branches: List<Text>? = none
  for link, (a, b) in links {
    if link == came_by or (a != node and b != node) { continue }
    neighbor = if a == node { b } else { a }
    crossing = Crossing { link, from: neighbor, to: node }
    branch = describe_link(plain_fold(links, neighbor, link), crossing)
    branches = if branches is some(others) { merge(others, branch) } else { branch }
  }

  describe_node(node, branches)
}

test "every answer and side is a separate fold" (shape: Shape, count: SmallCount, seed: u64) {
  tree = shuffled_tree(shape, count, seed)
  folded = tree.fold(describe_link, merge, describe_node)
  expect folded.answers == List.filled_by(count, node => plain_fold(tree.links, node, none))
  expect folded.sides.size == tree.links.size
  for link, (a, b) in tree.links {
    expect folded.sides[link] == (plain_fold(tree.links, a, link), plain_fold(tree.links, b, link))
  }
}

test "the number of calls is linear, however wide or deep the tree is" {
  count = each(1, 2, 3, 50_000)
  tree = shuffled_tree(each(Shape.all), count, 1)
  var crossed = 0, combined = 0, finished = 0
  sizes = tree.fold<Int, Int>(
    (size, _) => {
      crossed += 1
      size
    },
    (a, b) => {
      combined += 1
      a + b
    },
    (_, branches) => {
      finished += 1
      1 + (branches else 0)
    },
  )

  expect sizes.answers.all(size => size == count)
  expect crossed == 2 * (count - 1) and finished == 3 * count - 2 and combined <= 3 * (count - 1)
}

data Stopped { call: Int }

// Closures can't share a variable, so the three functions number their calls through a port.
port Counter {
  next() -> Int
}

type Tally { calls: Int = 0 }

Tally is Counter {
  fn next(edit self) -> Int {
    @calls += 1
    @calls
  }
}

fn fail_at(last: Int) -> Int {
  call = Counter.next()
  if call == last { fail Stopped { call } }
  0
}

fn fold_until(tree: Tree, edit tally: Tally, last: Int) {
  with Counter = edit tally {
    _ = tree.fold<Int, Int>(
      (_, _) => fail_at(last),
      (_, _) => fail_at(last),
      (_, _) => fail_at(last),
    )
  }
}

test "whichever call fails, it's the last, and its failure is the fold's" {
  tree = shuffled_tree(each(Shape.all), each(1, 2, 6, 12), 1)
  var whole = Tally {}
  fold_until(tree, edit whole, 0)
  expect whole.calls >= tree.node_count
  for last in 1..=whole.calls {
    var tally = Tally {}
    expect fold_until(tree, edit tally, last) fails Stopped { call: last }
    expect tally.calls == last
  }
}

test "a branch that's itself none still counts as a branch" {
  folded =
    line(2).fold<Bool, Int?>((_, _) => none, (a, _) => a, (_, branches) => branches is not none)

  expect folded.answers == [true, true] and folded.sides == [(false, false)]
}
