// Why the two passes give the same answers as separate folds.

part of reroot

// How many nodes are marked. A fold of them is never deeper than that.
spec fn size_of(tree: Tree, nodes: Marks) -> Int {
  claim 0 <= result <= tree.node_count

  weight_of(none, nodes, tree.node_count)
}

spec fn other_end(ends: (Int, Int), node: Int) -> Int {
  if ends.0 == node { ends.1 } else { ends.0 }
}

// A separate fold's branches at a node, for just those links that lead to some nodes.
spec fn branches_among<Answer: Owned, Branch: Owned + Copy>(
  tree: Tree,
  node: Int,
  nodes: Marks,
  depth: Int,
  cross: fn(Answer, Crossing) -> Branch,
  combine: fn(Branch, Branch) -> Branch,
  finish: fn(Int, Branch?) -> Answer,
) -> [Branch?] {
  require always_return(cross, combine, finish), depth > 0, 0 <= node < tree.node_count

  range_list(0, tree.links.size).map(link => if nodes.has(other_end(tree.links[link], node)) {
    branch_over(tree.links, link, node, none, depth, cross, combine, finish)
  } else {
    none
  })
}

spec fn is_separate_answer<Answer: Owned, Branch: Owned + Copy>(
  tree: Tree,
  node: Int,
  nodes: Marks,
  answer: Answer,
  cross: fn(Answer, Crossing) -> Branch,
  combine: fn(Branch, Branch) -> Branch,
  finish: fn(Int, Branch?) -> Answer,
) -> Bool {
  always_return(cross, combine, finish)
    and 0 <= node < tree.node_count
    and size_of(tree, nodes) > 0
    and every depth in size_of(tree, nodes)..=tree.node_count {
      identical(
        answer,
        finish(
          node,
          combine_all(branches_among(tree, node, nodes, depth, cross, combine, finish), combine),
        ),
      )
    }
}

spec fn is_separate_branch<Answer: Owned, Branch: Owned + Copy>(
  tree: Tree,
  node: Int,
  nodes: Marks,
  branch: Branch,
  cross: fn(Answer, Crossing) -> Branch,
  combine: fn(Branch, Branch) -> Branch,
  finish: fn(Int, Branch?) -> Answer,
) -> Bool {
  always_return(cross, combine, finish)
    and 0 <= node < tree.node_count
    and every depth in size_of(tree, nodes) + 1..=tree.node_count {
      identical(
        some(branch),
        combine_all(branches_among(tree, node, nodes, depth, cross, combine, finish), combine),
      )
    }
}

// A node's side of a link has all of its neighbors but the one across that link.
proof fn folds_side<Answer: Owned, Branch: Owned + Copy>(
  tree: Tree,
  node: Size,
  cut: Int?,
  answer: Answer,
  depth: Int,
  cross: fn(Answer, Crossing) -> Branch,
  combine: fn(Branch, Branch) -> Branch,
  finish: fn(Int, Branch?) -> Answer,
) {
  require cut is not some(link)
    or (0 <= link < tree.links.size and ends_at(tree.links[link], node) > 0)

  spec nodes = if cut is some(link) { side_of(tree, link, node) } else { all_nodes(tree) }

  require is_separate_answer(tree, node, nodes, answer, cross, combine, finish),
    size_of(tree, nodes) <= depth <= tree.node_count

  claim identical(answer, separate_fold(tree.links, node, cut, depth, cross, combine, finish))

  crosses_one_cut(tree)
  prove identical(
    branches_among(tree, node, nodes, depth, cross, combine, finish),
    range_list(0, tree.links.size)
      .map(link => branch_over(tree.links, link, node, cut, depth, cross, combine, finish)),
  )
}

proof fn crosses_separately<Answer: Owned, Branch: Owned + Copy>(
  tree: Tree,
  call: CrossCall<Answer>,
  depth: Int,
  cross: fn(Answer, Crossing) -> Branch,
  combine: fn(Branch, Branch) -> Branch,
  finish: fn(Int, Branch?) -> Answer,
) {
  require always_return(cross, combine, finish),
    call.is_fair(
      tree,
      (at, part, answer) => is_separate_answer(tree, at, part, answer, cross, combine, finish),
    )
  require size_of(tree, call.nodes) < depth <= tree.node_count

  spec branches = branches_among(tree, call.crossing.to, call.nodes, depth, cross, combine, finish)
  claim identical(combine_all(branches, combine), some(cross(call.answer, call.crossing)))

  crosses_one_cut(tree)
  folds_side(
    tree,
    call.crossing.from,
    call.crossing.link,
    call.answer,
    depth - 1,
    cross,
    combine,
    finish,
  )
  combines_one(branches, call.crossing.link, combine)
}

proof fn combines_separately<Answer: Owned, Branch: Owned + Copy>(
  tree: Tree,
  call: CombineCall<Branch>,
  depth: Int,
  cross: fn(Answer, Crossing) -> Branch,
  combine: fn(Branch, Branch) -> Branch,
  finish: fn(Int, Branch?) -> Answer,
) {
  require always_return(cross, combine, finish),
    ignores_order_and_grouping(combine),
    call.is_fair(
      tree,
      (at, part, branch) => is_separate_branch(tree, at, part, branch, cross, combine, finish),
    )
  require size_of(tree, call.nodes) < depth <= tree.node_count

  spec branches = branches_among(tree, call.node, call.nodes, depth, cross, combine, finish)
  claim identical(combine_all(branches, combine), some(combine(call.a, call.b)))

  sums_combined(call, tree.node_count, other => amount_at(none, other))
  combines_halves(
    branches_among(tree, call.node, call.a_nodes, depth, cross, combine, finish),
    branches_among(tree, call.node, call.b_nodes, depth, cross, combine, finish),
    branches,
    combine,
  )
}

proof fn finishes_separately<Answer: Owned, Branch: Owned + Copy>(
  tree: Tree,
  call: FinishCall<Branch>,
  depth: Int,
  cross: fn(Answer, Crossing) -> Branch,
  combine: fn(Branch, Branch) -> Branch,
  finish: fn(Int, Branch?) -> Answer,
) {
  require always_return(cross, combine, finish),
    call.is_fair(
      tree,
      (at, part, branch) => is_separate_branch(tree, at, part, branch, cross, combine, finish),
    )
  require max(size_of(tree, call.nodes), 1) <= depth <= tree.node_count

  spec branches = branches_among(tree, call.node, call.nodes, depth, cross, combine, finish)
  claim identical(combine_all(branches, combine), call.branches)

  sums_finished(call, tree.node_count, other => amount_at(none, other))
  crosses_one_cut(tree)

  prove identical(
    branches,
    branches_among(tree, call.node, call.others, depth, cross, combine, finish),
  )
  if call.branches is none { combines_nothing(branches, combine) }
}

proof fn keep_separate_folds<Answer: Owned, Branch: Owned + Copy>(
  tree: Tree,
  cross: fn(Answer, Crossing) -> Branch,
  combine: fn(Branch, Branch) -> Branch,
  finish: fn(Int, Branch?) -> Answer,
) {
  require always_return(cross, combine, finish), ignores_order_and_grouping(combine)
  claim keep_right(
    tree,
    cross,
    combine,
    finish,
    (at, part, answer) => is_separate_answer(tree, at, part, answer, cross, combine, finish),
    (at, part, branch) => is_separate_branch(tree, at, part, branch, cross, combine, finish),
  )

  prove every call: CrossCall<Answer> {
    if call.is_fair(
      tree,
      (at, part, answer) => is_separate_answer(tree, at, part, answer, cross, combine, finish),
    ) {
      is_separate_branch(
        tree,
        call.crossing.to,
        call.nodes,
        cross(call.answer, call.crossing),
        cross,
        combine,
        finish,
      )
    }
  } by {
    prove every depth in size_of(tree, call.nodes) + 1..=tree.node_count {
      identical(
        combine_all(
          branches_among(tree, call.crossing.to, call.nodes, depth, cross, combine, finish),
          combine,
        ),
        some(cross(call.answer, call.crossing)),
      )
    } by {
      crosses_separately(tree, call, depth, cross, combine, finish)
    }
  }

  prove every call: CombineCall<Branch> {
    if call.is_fair(
      tree,
      (at, part, branch) => is_separate_branch(tree, at, part, branch, cross, combine, finish),
    ) {
      is_separate_branch(
        tree,
        call.node,
        call.nodes,
        combine(call.a, call.b),
        cross,
        combine,
        finish,
      )
    }
  } by {
    prove every depth in size_of(tree, call.nodes) + 1..=tree.node_count {
      identical(
        combine_all(
          branches_among(tree, call.node, call.nodes, depth, cross, combine, finish),
          combine,
        ),
        some(combine(call.a, call.b)),
      )
    } by {
      combines_separately(tree, call, depth, cross, combine, finish)
    }
  }

  prove every call: FinishCall<Branch> {
    if call.is_fair(
      tree,
      (at, part, branch) => is_separate_branch(tree, at, part, branch, cross, combine, finish),
    ) {
      is_separate_answer(
        tree,
        call.node,
        call.nodes,
        finish(call.node, call.branches),
        cross,
        combine,
        finish,
      )
    }
  } by {
    sums_finished(call, tree.node_count, other => amount_at(none, other))
    prove every depth in size_of(tree, call.nodes)..=tree.node_count {
      identical(
        combine_all(
          branches_among(tree, call.node, call.nodes, depth, cross, combine, finish),
          combine,
        ),
        call.branches,
      )
    } by {
      finishes_separately(tree, call, depth, cross, combine, finish)
    }
  }
}

proof fn passes_match_separate_folds<Answer: Owned, Branch: Owned + Copy>(
  tree: Tree,
  folded: Folded<Answer>,
  cross: fn(Answer, Crossing) -> Branch,
  combine: fn(Branch, Branch) -> Branch,
  finish: fn(Int, Branch?) -> Answer,
) {
  require always_return(cross, combine, finish),
    ignores_order_and_grouping(combine),
    is_fold_of(tree, folded, cross, combine, finish)
  claim are_separate_folds(tree, folded, cross, combine, finish)

  spec depth = tree.node_count
  keep_separate_folds(tree, cross, combine, finish)
  counts_each_node_once(
    tree,
    folded,
    cross,
    combine,
    finish,
    (at, part, answer) => is_separate_answer(tree, at, part, answer, cross, combine, finish),
    (at, part, branch) => is_separate_branch(tree, at, part, branch, cross, combine, finish),
  )
  prove every node, answer in folded.answers {
    identical(answer, separate_fold(tree.links, node, none, depth, cross, combine, finish))
  } by {
    folds_side(tree, node, none, answer, depth, cross, combine, finish)
  }

  prove every link, (a, b) in tree.links {
    identical(
      folded.sides[link].0,
      separate_fold(tree.links, a, link, depth, cross, combine, finish),
    )
      and identical(
        folded.sides[link].1,
        separate_fold(tree.links, b, link, depth, cross, combine, finish),
      )
  } by {
    folds_side(tree, a, link, folded.sides[link].0, depth, cross, combine, finish)
    folds_side(tree, b, link, folded.sides[link].1, depth, cross, combine, finish)
  }
}
