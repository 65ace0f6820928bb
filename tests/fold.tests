import reroot { Crossing, Tree }
import ./shapes { Shape, SmallCount, shuffled_tree }

test "counting nodes gives the whole at each node, and the two parts at each link" {
  tree = Tree(4, [(0, 1), (2, 1), (1, 3)])
  sizes =
    tree.fold<Int, Int>((size, _) => size, (a, b) => a + b, (_, branches) => 1 + (branches else 0))

  expect sizes.answers == [4, 4, 4, 4]
  expect sizes.sides == [(1, 3), (1, 3), (3, 1)]
}

// This fold writes out all that it's given, so two answers are equal only if they were made from
// the same nodes, links and directions, nested in the same way.
fn describe_link(answer: Text, crossing: Crossing) -> List<Text> {
  ["{crossing.link}:{crossing.from}>{crossing.to} {answer}"]
}

fn merge(a: List<Text>, b: List<Text>) -> List<Text> { (a + b).sorted() }

fn describe_node(node: Int, branches: List<Text>?) -> Text {
  if branches is some(texts) { "{node}({texts.join(", ")})" } else { "{node}" }
}

test "a lone node is finished with no branches" {
  folded = Tree(1, []).fold(describe_link, merge, describe_node)
  expect folded.answers == ["0"] and folded.sides.is_empty()
}

test "each function is told which node or crossing it's at" {
  folded = Tree(3, [(1, 0), (1, 2)]).fold(describe_link, merge, describe_node)
  expect folded.answers[0] == "0(0:1>0 1(1:2>1 2))"
  expect folded.answers[1] == "1(0:0>1 0, 1:2>1 2)"
  expect folded.sides == [("1(1:2>1 2)", "0"), ("1(0:0>1 0)", "2")]
}

// The usual recursive fold from one root, which leaves out the link that it came by.
fn plain_fold(links: [(Int, Int)], node: Int, came_by: Int?) -> Text {
  var branches: List<Text>? = none
  for link, (a, b) in links {
    if link == came_by or (a != node and b != node) { continue }
    neighbor = if a == node { b } else { a }
    crossing = Crossing { link, from: neighbor, to: node }
    branch = describe_link(plain_fold(links, neighbor, link), crossing)
    branches = if branches is some(others) { merge(others, branch) } else { branch }
  }

  describe_node(node, branches)
}

test "every answer and side is a separate fold" (shape: Shape, count: SmallCount, seed: u64) {
  tree = shuffled_tree(shape, count, seed)
  folded = tree.fold(describe_link, merge, describe_node)
  expect folded.answers == List.filled_by(count, node => plain_fold(tree.links, node, none))
  expect folded.sides.size == tree.links.size
  for link, (a, b) in tree.links {
    expect folded.sides[link] == (plain_fold(tree.links, a, link), plain_fold(tree.links, b, link))
  }
}

test "the number of calls is linear, however wide or deep the tree is" {
  count = each(1, 2, 3, 50_000)
  tree = shuffled_tree(each(Shape.all), count, 1)
  var crossed = 0, combined = 0, finished = 0
  sizes = tree.fold<Int, Int>(
    (size, _) => {
      crossed += 1
      size
    },
    (a, b) => {
      combined += 1
      a + b
    },
    (_, branches) => {
      finished += 1
      1 + (branches else 0)
    },
  )

  expect sizes.answers.all(size => size == count)
  expect crossed == 2 * (count - 1) and finished == 3 * count - 2 and combined <= 3 * (count - 1)
}

data Stopped { call: Int }

fn count_call(edit calls: Int, last: Int) -> Int {
  calls += 1
  if calls == last { fail Stopped { call: calls } }
  0
}

test "the first failure of any of the three functions ends the fold" {
  // This tree takes at least ten calls of each function.
  tree = Tree(6, [(0, 1), (1, 2), (1, 3), (1, 4), (1, 5)])
  last = each(1..=10)
  (cross_at, combine_at, finish_at) = each((last, 0, 0), (0, last, 0), (0, 0, last))
  var crossed = 0, combined = 0, finished = 0
  expect tree.fold<Int, Int>(
    (_, _) => count_call(edit crossed, cross_at),
    (_, _) => count_call(edit combined, combine_at),
    (_, _) => count_call(edit finished, finish_at),
  ) fails Stopped { .. }

  expect last == if cross_at > 0 { crossed } else if combine_at > 0 { combined } else { finished }
}

test "a branch that's itself none still counts as a branch" {
  folded = Tree(2, [(0, 1)]).fold<Bool, Int?>(
    (_, _) => none,
    (a, _) => a,
    (_, branches) => branches is not none,
  )

  expect folded.answers == [true, true] and folded.sides == [(false, false)]
}
