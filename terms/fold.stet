// The terms for the package's main promise: if `combine` ignores order and grouping, a fold's
// results are separate folds. `equals_separate_folds`, in laws.stet, states it.

part of reroot

pub spec fn are_separate_folds<Answer: Owned, Branch: Owned + Copy>(
  tree: Tree,
  folded: Folded<Answer>,
  cross: fn(Answer, Crossing) -> Branch,
  combine: fn(Branch, Branch) -> Branch,
  finish: fn(Int, Branch?) -> Answer,
) -> Bool {
  require always_return(cross, combine, finish)

  // No path has as many links as this, so the separate folds cover the whole tree.
  depth = tree.node_count
  folded.answers.size == tree.node_count
    and folded.sides.size == tree.links.size
    and (every node, answer in folded.answers {
      identical(answer, separate_fold(tree.links, node, none, depth, cross, combine, finish))
    })
    and every link, (a, b) in tree.links {
      identical(
        folded.sides[link].0,
        separate_fold(tree.links, a, link, depth, cross, combine, finish),
      )
        and identical(
          folded.sides[link].1,
          separate_fold(tree.links, b, link, depth, cross, combine, finish),
        )
    }
}

// The usual recursive fold from one root, which looks at every link to find a node's branches. It
// leaves out the link that it came by, and goes at most `depth` links deep.
pub spec fn separate_fold<Answer: Owned, Branch: Owned + Copy>(
  links: [(Int, Int)],
  node: Size,
  came_by: Int?,
  depth: Int,
  cross: fn(Answer, Crossing) -> Branch,
  combine: fn(Branch, Branch) -> Branch,
  finish: fn(Int, Branch?) -> Answer,
) -> Answer {
  require always_return(cross, combine, finish)
  decreases (max(depth, 0), 1)

  if depth <= 0 { return finish(node, none) }
  branches = range_list(0, links.size)
    .map(link => branch_over(links, link, node, came_by, depth, cross, combine, finish))
  finish(node, combine_all(branches, combine))
}

// The branch that a link gives a node, if it's one of that node's links.
pub spec fn branch_over<Answer: Owned, Branch: Owned + Copy>(
  links: [(Int, Int)],
  link: Int,
  node: Size,
  came_by: Int?,
  depth: Int,
  cross: fn(Answer, Crossing) -> Branch,
  combine: fn(Branch, Branch) -> Branch,
  finish: fn(Int, Branch?) -> Answer,
) -> Branch? {
  require always_return(cross, combine, finish), depth > 0
  decreases (depth, 0)

  (a, b) = try links.get(link)
  if link == came_by or (a != node and b != node) { return none }
  neighbor = if a == node { b } else { a }
  crossing = Crossing { link: try Size.of(link), from: try Size.of(neighbor), to: node }
  cross(
    separate_fold(links, crossing.from, crossing.link, depth - 1, cross, combine, finish),
    crossing,
  )
}

// Combines the branches that are there, from first to last.
pub spec fn combine_all<Branch: Owned + Copy>(
  branches: [Branch?],
  combine: fn(Branch, Branch) -> Branch,
) -> Branch? {
  require always_combines(combine)

  if branches.size == 0 { return none }
  combine_two(
    combine_all(branches[..branches.size - 1], combine),
    branches[branches.size - 1],
    combine,
  )
}

pub spec fn combine_two<Branch: Owned + Copy>(
  first: Branch?,
  second: Branch?,
  combine: fn(Branch, Branch) -> Branch,
) -> Branch? {
  require always_combines(combine)

  if first is some(a) and second is some(b) {
    some(combine(a, b))
  } else if first is none {
    second
  } else {
    first
  }
}

// What the promise asks of the three functions.

pub spec fn ignores_order_and_grouping<Branch: Owned + Copy>(
  combine: fn(Branch, Branch) -> Branch,
) -> Bool {
  every a: Branch {
    every b: Branch {
      identical(combine(a, b), combine(b, a)) and every c: Branch {
        identical(combine(combine(a, b), c), combine(a, combine(b, c)))
      }
    }
  }
}

// Whether the three functions give a result for any arguments, and never panic or run forever.
pub spec fn always_return<Answer: Owned, Branch: Owned + Copy>(
  cross: fn(Answer, Crossing) -> Branch,
  combine: fn(Branch, Branch) -> Branch,
  finish: fn(Int, Branch?) -> Answer,
) -> Bool {
  (every answer: Answer {
    every crossing: Crossing { call_cross(answer, crossing, cross) returns _ }
  })
    and always_combines(combine)
    and every node: Int {
      every branches: Branch? { call_finish(node, branches, finish) returns _ }
    }
}

pub spec fn always_combines<Branch: Owned + Copy>(combine: fn(Branch, Branch) -> Branch) -> Bool {
  every a: Branch {
    every b: Branch { call_combine(a, b, combine) returns _ }
  }
}

// What `Tree.fold` itself claims, which is a record of the calls that it made. The lemmas in
// laws.stet start from these.

// Whether the two passes come to this result with these functions.
pub spec fn is_fold_of<Answer: Owned, Branch: Owned + Copy, E>(
  tree: Tree,
  folded: Folded<Answer>,
  cross: fn(Answer, Crossing) -> Branch fails E,
  combine: fn(Branch, Branch) -> Branch fails E,
  finish: fn(Int, Branch?) -> Answer fails E,
) -> Bool {
  any pass: Outward<Answer, Branch> { ended_with(tree, folded, pass, cross, combine, finish) }
}

// Whether the two passes come to a call that doesn't return.
pub spec fn fold_stops<Answer: Owned, Branch: Owned + Copy, E>(
  tree: Tree,
  cross: fn(Answer, Crossing) -> Branch fails E,
  combine: fn(Branch, Branch) -> Branch fails E,
  finish: fn(Int, Branch?) -> Answer fails E,
) -> Bool {
  ever_stops_inward(tree.inward, cross, combine, finish) or any pass: Outward<Answer, Branch> {
    stops_outward(tree.inward, pass, cross, combine, finish)
  }
}

// Whether a call of `cross` returns this branch, and doesn't fail, panic or run forever. The next
// two say the same of the other functions.
pub spec fn crosses<Answer: Owned, Branch: Owned, E>(
  answer: Answer,
  crossing: Crossing,
  branch: Branch,
  cross: fn(Answer, Crossing) -> Branch fails E,
) -> Bool {
  call_cross(answer, crossing, cross) returns _
    and call_cross(answer, crossing, cross) returns value
    and identical(value, branch)
}

pub spec fn combines<Branch: Owned, E>(
  a: Branch,
  b: Branch,
  both: Branch,
  combine: fn(Branch, Branch) -> Branch fails E,
) -> Bool {
  call_combine(a, b, combine) returns _
    and call_combine(a, b, combine) returns value
    and identical(value, both)
}

pub spec fn finishes<Answer: Owned, Branch: Owned, E>(
  node: Int,
  branches: Branch?,
  answer: Answer,
  finish: fn(Int, Branch?) -> Answer fails E,
) -> Bool {
  call_finish(node, branches, finish) returns _
    and call_finish(node, branches, finish) returns value
    and identical(value, answer)
}
