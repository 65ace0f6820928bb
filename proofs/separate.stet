// Why the two passes give the same answers as separate folds.

part of reroot

// The branch that the passes bring to a node over one link.
spec fn branch_at<Answer: Owned, Branch: Owned + Copy>(
  inward: [Crossing],
  at: Int,
  node: Int,
  cross: fn(Answer, Crossing) -> Branch,
  combine: fn(Branch, Branch) -> Branch,
  finish: fn(Int, Branch?) -> Answer,
) -> Branch? {
  require always_return(cross, combine, finish), 0 <= at < inward.size

  step = inward[at]
  if step.to == node {
    return some(cross(outer_side(inward, at, cross, combine, finish), step))
  }

  if step.from == node {
    return some(cross(inner_side(inward, at, cross, combine, finish), step.reversed()))
  }

  none
}

// Whether `branches` has a node's branches in the order of `inward`, apart from the one at
// `skipped`.
spec fn are_branches<Answer: Owned, Branch: Owned + Copy>(
  branches: [Branch?],
  inward: [Crossing],
  node: Int,
  skipped: Int,
  cross: fn(Answer, Crossing) -> Branch,
  combine: fn(Branch, Branch) -> Branch,
  finish: fn(Int, Branch?) -> Answer,
) -> Bool {
  require always_return(cross, combine, finish)

  branches.size == inward.size and every at, branch in branches {
    if at == skipped {
      branch is none
    } else {
      identical(branch, branch_at(inward, at, node, cross, combine, finish))
    }
  }
}

proof fn gathers_before<Answer: Owned, Branch: Owned + Copy>(
  branches: [Branch?],
  inward: [Crossing],
  node: Int,
  skipped: Int,
  at: Int,
  cross: fn(Answer, Crossing) -> Branch,
  combine: fn(Branch, Branch) -> Branch,
  finish: fn(Int, Branch?) -> Answer,
) {
  require always_return(cross, combine, finish),
    are_branches(branches, inward, node, skipped, cross, combine, finish)
  require 0 <= at <= skipped < inward.size, every i in 0..at { inward[i].from != node }
  decreases at
  claim identical(
    combine_all(branches[..at], combine),
    gathered_before(inward, node, at, cross, combine, finish),
  )

  if at > 0 {
    gathers_before(branches, inward, node, skipped, at - 1, cross, combine, finish)
  }
}

proof fn gathers_nothing<Answer: Owned, Branch: Owned + Copy>(
  inward: [Crossing],
  node: Int,
  at: Int,
  cross: fn(Answer, Crossing) -> Branch,
  combine: fn(Branch, Branch) -> Branch,
  finish: fn(Int, Branch?) -> Answer,
) {
  require always_return(cross, combine, finish), 0 <= at <= inward.size
  require every i in at..inward.size { inward[i].from != node and inward[i].to != node }
  decreases inward.size - at
  claim gathered_from(inward, node, at, cross, combine, finish) is none

  if at < inward.size {
    gathers_nothing(inward, node, at + 1, cross, combine, finish)
  }
}

proof fn gathers_from<Answer: Owned, Branch: Owned + Copy>(
  branches: [Branch?],
  tree: Tree,
  node: Int,
  skipped: Int,
  at: Int,
  cross: fn(Answer, Crossing) -> Branch,
  combine: fn(Branch, Branch) -> Branch,
  finish: fn(Int, Branch?) -> Answer,
) {
  require always_return(cross, combine, finish), ignores_order_and_grouping(combine)
  require are_branches(branches, tree.inward, node, skipped, cross, combine, finish),
    0 <= at <= branches.size,
    skipped < at
  decreases branches.size - at
  claim identical(
    combine_all(branches, combine),
    combine_two(
      combine_all(branches[..at], combine),
      gathered_from(tree.inward, node, at, cross, combine, finish),
      combine,
    ),
  )

  if at < branches.size {
    gathers_from(branches, tree, node, skipped, at + 1, cross, combine, finish)
    if tree.inward[at].from == node {
      gathers_nothing(tree.inward, node, at + 1, cross, combine, finish)
    }
  }
}

// Whether the passes and a separate fold agree on both sides of a link, as far as `depth` reaches.
// A side can't be deeper than the number of sides that the passes work out before it.
spec fn sides_agree<Answer: Owned, Branch: Owned + Copy>(
  tree: Tree,
  at: Int,
  depth: Int,
  cross: fn(Answer, Crossing) -> Branch,
  combine: fn(Branch, Branch) -> Branch,
  finish: fn(Int, Branch?) -> Answer,
) -> Bool {
  require always_return(cross, combine, finish), 0 <= at < tree.inward.size

  Crossing { link, from, to } = tree.inward[at]
  (depth <= at
      or identical(
        outer_side(tree.inward, at, cross, combine, finish),
        separate_fold(tree.links, from, link, depth, cross, combine, finish),
      ))
    and (depth < 2 * tree.inward.size - at
      or identical(
        inner_side(tree.inward, at, cross, combine, finish),
        separate_fold(tree.links, to, link, depth, cross, combine, finish),
      ))
}

// A separate fold at a node, given that its branches are what the passes have. It leaves out the
// link at `skipped`, or none if that's -1.
proof fn folds_node<Answer: Owned, Branch: Owned + Copy>(
  tree: Tree,
  node: Size,
  skipped: Int,
  came_by: Int?,
  depth: Int,
  cross: fn(Answer, Crossing) -> Branch,
  combine: fn(Branch, Branch) -> Branch,
  finish: fn(Int, Branch?) -> Answer,
) {
  require always_return(cross, combine, finish),
    ignores_order_and_grouping(combine),
    depth > 0,
    -1 <= skipped < tree.inward.size
  require if skipped < 0 { came_by is none } else { came_by == tree.inward[skipped].link }
  require skipped < 0 or tree.inward[skipped].from == node or tree.inward[skipped].to == node
  require every at, step in tree.inward {
    sides_agree(tree, at, depth - 1, cross, combine, finish)
      and (at == skipped
        or ((step.to != node or at < depth - 1)
          and (step.from != node or 2 * tree.inward.size - at < depth)))
  }

  claim identical(
    separate_fold(tree.links, node, came_by, depth, cross, combine, finish),
    finish(
      node,
      combine_two(
        gathered_before(tree.inward, node, max(skipped, 0), cross, combine, finish),
        gathered_from(tree.inward, node, skipped + 1, cross, combine, finish),
        combine,
      ),
    ),
  )

  spec by_link = range_list(0, tree.links.size)
    .map(link => branch_over(tree.links, link, node, came_by, depth, cross, combine, finish))
  spec by_step = tree.inward.map(step => by_link[step.link])
  crosses_every_link(tree.links, tree.inward, 0)
  reorders(by_step, by_link, tree.inward, combine)
  prove every at, step in tree.inward {
    if at == skipped {
      by_step[at] is none
    } else {
      identical(by_step[at], branch_at(tree.inward, at, node, cross, combine, finish))
    }
  } by {
    prove identical(
      by_step[at],
      branch_over(tree.links, step.link, node, came_by, depth, cross, combine, finish),
    )
    prove sides_agree(tree, at, depth - 1, cross, combine, finish)
    prove follows_link(tree.links, step)
  }

  gathers_from(by_step, tree, node, skipped, skipped + 1, cross, combine, finish)
  if skipped >= 0 {
    gathers_before(by_step, tree.inward, node, skipped, skipped, cross, combine, finish)
    prove identical(by_step[..skipped + 1][..skipped], by_step[..skipped])
  }
}

proof fn all_sides_agree<Answer: Owned, Branch: Owned + Copy>(
  tree: Tree,
  depth: Int,
  cross: fn(Answer, Crossing) -> Branch,
  combine: fn(Branch, Branch) -> Branch,
  finish: fn(Int, Branch?) -> Answer,
) {
  require always_return(cross, combine, finish), ignores_order_and_grouping(combine), depth >= 0
  decreases depth
  claim every at in 0..tree.inward.size { sides_agree(tree, at, depth, cross, combine, finish) }

  if depth > 0 {
    all_sides_agree(tree, depth - 1, cross, combine, finish)
    prove every at, step in tree.inward {
      sides_agree(tree, at, depth, cross, combine, finish)
    } by {
      if depth > at {
        folds_node(tree, step.from, at, step.link, depth, cross, combine, finish)
        gathers_nothing(tree.inward, step.from, at + 1, cross, combine, finish)
      }

      if depth >= 2 * tree.inward.size - at {
        folds_node(tree, step.to, at, step.link, depth, cross, combine, finish)
      }
    }
  }
}

proof fn passes_match_separate_folds<Answer: Owned, Branch: Owned + Copy>(
  tree: Tree,
  folded: Folded<Answer>,
  cross: fn(Answer, Crossing) -> Branch,
  combine: fn(Branch, Branch) -> Branch,
  finish: fn(Int, Branch?) -> Answer,
) {
  require always_return(cross, combine, finish), ignores_order_and_grouping(combine)
  require folded.answers.size == tree.node_count, folded.sides.size == tree.links.size
  require every node, answer in folded.answers {
    identical(answer, finish(node, gathered_from(tree.inward, node, 0, cross, combine, finish)))
  }

  require every at, step in tree.inward {
    identical(
      folded.sides[step.link],
      both_sides(tree.links, tree.inward, at, cross, combine, finish),
    )
  }

  spec depth = 2 * tree.node_count
  claim every node, answer in folded.answers {
    identical(answer, separate_fold(tree.links, node, none, depth, cross, combine, finish))
  }

  claim every link, ends in tree.links {
    identical(
      folded.sides[link].0,
      separate_fold(tree.links, ends.0, link, depth, cross, combine, finish),
    )
      and identical(
        folded.sides[link].1,
        separate_fold(tree.links, ends.1, link, depth, cross, combine, finish),
      )
  }

  all_sides_agree(tree, depth - 1, cross, combine, finish)
  prove every node, answer in folded.answers {
    identical(answer, separate_fold(tree.links, node, none, depth, cross, combine, finish))
  } by {
    folds_node(tree, node, -1, none, depth, cross, combine, finish)
  }

  all_sides_agree(tree, depth, cross, combine, finish)
  crosses_every_link(tree.links, tree.inward, 0)
}
