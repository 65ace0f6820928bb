// Why a pass can always take its next step, if fair calls return.

part of reroot

proof fn joins_fairly<Answer: Owned, Branch: Owned + Copy, E>(
  tree: Tree,
  node: Int,
  first: Branch?,
  second: Branch?,
  a_nodes: Marks,
  b_nodes: Marks,
  cross: fn(Answer, Crossing) -> Branch fails E,
  combine: fn(Branch, Branch) -> Branch fails E,
  finish: fn(Int, Branch?) -> Answer fails E,
  is_answer: fn(Int, Marks, Answer) -> Bool,
  is_branch: fn(Int, Marks, Branch) -> Bool,
) {
  require return_when_fair(tree, cross, combine, finish, is_answer, is_branch),
    0 <= node < tree.node_count
  require are_branches_for(tree, node, a_nodes, first, is_branch)
  require are_branches_for(tree, node, b_nodes, second, is_branch)
  require every other in 0..tree.node_count { not (a_nodes.has(other) and b_nodes.has(other)) }
  claim can_join(first, second, combine)

  if first is some(a) and second is some(b) {
    spec nodes = nodes_where(tree, other => a_nodes.has(other) or b_nodes.has(other))
    spec call = CombineCall { node, a, b, a_nodes, b_nodes, nodes }
    prove call.is_fair(tree, is_branch)
    if call_combine(a, b, combine) returns both { prove joins(first, second, some(both), combine) }
  } else {
    prove joins(first, second, if first is none { second } else { first }, combine)
  }
}

proof fn goes_on_inward<Answer: Owned, Branch: Owned + Copy, E>(
  tree: Tree,
  saved: [Saved<Answer, Branch>],
  pass: Inward<Branch>,
  cross: fn(Answer, Crossing) -> Branch fails E,
  combine: fn(Branch, Branch) -> Branch fails E,
  finish: fn(Int, Branch?) -> Answer fails E,
  is_answer: fn(Int, Marks, Answer) -> Bool,
  is_branch: fn(Int, Marks, Branch) -> Bool,
) {
  require keep_right(tree, cross, combine, finish, is_answer, is_branch),
    return_when_fair(tree, cross, combine, finish, is_answer, is_branch)
  require went_in(tree.inward, saved, pass, cross, combine, finish), saved.size < tree.inward.size
  claim not stops_inward(tree.inward, saved, pass, cross, combine, finish)

  spec at = saved.size
  spec step = tree.inward[at]
  spec was = pass.gathered[at]
  spec nodes = side_of(tree, step.link, step.from)
  goes_in_right(tree, saved, pass, at, cross, combine, finish, is_answer, is_branch)
  finds_sides(tree, at)
  divides_all(tree, step.from)
  spec finishing = FinishCall {
    node: step.from,
    branches: was[step.from],
    others: reached(tree, step.from, 0, at),
    nodes,
  }

  prove finishing.is_fair(tree, is_branch)
  if call_finish(step.from, was[step.from], finish) returns side {
    prove finishes(step.from, was[step.from], side, finish)
    spec crossing = CrossCall { answer: side, crossing: step, nodes }
    prove crossing.is_fair(tree, is_answer)
    if call_cross(side, step, cross) returns branch {
      prove crosses(side, step, branch, cross)
      joins_fairly(
        tree,
        step.to,
        was[step.to],
        some(branch),
        reached(tree, step.to, 0, at),
        nodes,
        cross,
        combine,
        finish,
        is_answer,
        is_branch,
      )
    }
  }
}

proof fn goes_on_outward<Answer: Owned, Branch: Owned + Copy, E>(
  tree: Tree,
  pass: Outward<Answer, Branch>,
  cross: fn(Answer, Crossing) -> Branch fails E,
  combine: fn(Branch, Branch) -> Branch fails E,
  finish: fn(Int, Branch?) -> Answer fails E,
  is_answer: fn(Int, Marks, Answer) -> Bool,
  is_branch: fn(Int, Marks, Branch) -> Bool,
) {
  require keep_right(tree, cross, combine, finish, is_answer, is_branch),
    return_when_fair(tree, cross, combine, finish, is_answer, is_branch)
  require went_out(tree.inward, pass, cross, combine, finish)
  claim not stops_outward(tree.inward, pass, cross, combine, finish)

  spec end = tree.inward.size
  spec at = end - 1 - pass.returned.size
  spec was = pass.gathered[pass.returned.size]
  goes_out_right(tree, pass, pass.returned.size, cross, combine, finish, is_answer, is_branch)
  if at < 0 {
    prove every node, branches in was { call_finish(node, branches, finish) returns _ } by {
      spec call = FinishCall {
        node,
        branches,
        others: reached(tree, node, 0, end),
        nodes: all_nodes(tree),
      }

      divides_all(tree, node)
      prove call.is_fair(tree, is_branch)
    }
  } else {
    takes_step_out(
      tree,
      at,
      pass.saved[at],
      was[tree.inward[at].to],
      cross,
      combine,
      finish,
      is_answer,
      is_branch,
    )
  }
}

proof fn takes_step_out<Answer: Owned, Branch: Owned + Copy, E>(
  tree: Tree,
  at: Int,
  saved: Saved<Answer, Branch>,
  gathered: Branch?,
  cross: fn(Answer, Crossing) -> Branch fails E,
  combine: fn(Branch, Branch) -> Branch fails E,
  finish: fn(Int, Branch?) -> Answer fails E,
  is_answer: fn(Int, Marks, Answer) -> Bool,
  is_branch: fn(Int, Marks, Branch) -> Bool,
) {
  require keep_right(tree, cross, combine, finish, is_answer, is_branch),
    return_when_fair(tree, cross, combine, finish, is_answer, is_branch)
  require 0 <= at < tree.inward.size, is_right_saved(tree, at, saved, is_answer, is_branch)

  spec step = tree.inward[at]
  spec later = reached(tree, step.to, at + 1, tree.inward.size)

  require are_branches_for(tree, step.to, later, gathered, is_branch)

  claim can_step_out(step, saved, gathered, cross, combine, finish)

  spec nodes = side_of(tree, step.link, step.to)
  spec earlier = reached(tree, step.to, 0, at)
  spec rest = reached_without(tree, step.to, at)
  finds_sides(tree, at)
  divides_all(tree, step.to)
  joins_fairly(
    tree,
    step.to,
    some(saved.branch),
    gathered,
    side_of(tree, step.link, step.from),
    later,
    cross,
    combine,
    finish,
    is_answer,
    is_branch,
  )
  joins_fairly(
    tree, step.to, saved.earlier, gathered, earlier, later, cross, combine, finish, is_answer,
    is_branch,
  )
  prove every others: Branch? {
    if joins(saved.earlier, gathered, others, combine) {
      any side: Answer, branch: Branch {
        finishes(step.to, others, side, finish) and crosses(side, step.reversed(), branch, cross)
      }
    }
  } by {
    joins_right(
      tree, step.to, saved.earlier, gathered, others, earlier, later, rest, cross, combine, finish,
      is_answer, is_branch,
    )
    spec finishing = FinishCall { node: step.to, branches: others, others: rest, nodes }
    prove finishing.is_fair(tree, is_branch)
    if call_finish(step.to, others, finish) returns found {
      prove finishes(step.to, others, found, finish)
      spec crossing = CrossCall { answer: found, crossing: step.reversed(), nodes }
      prove crossing.is_fair(tree, is_answer)
      if call_cross(found, step.reversed(), cross) returns carried {
        prove crosses(found, step.reversed(), carried, cross)
      }
    }
  }
}
