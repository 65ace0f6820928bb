// What a fold's results are. Cite these lemmas to prove something about a fold of your own.

part of reroot

// If `combine` ignores order and grouping, each answer and side equals a separate fold.
//
// The functions that you give here have to return for any arguments, but those that you folded with
// needn't. It's enough that they agree with these whenever they do return, as `+` does with `+%`.
// The prover usually sees that by itself. If it doesn't, cite `models_stand_in` first.
pub proof fn equals_separate_folds<Answer: Owned, Branch: Owned + Copy>(
  tree: Tree,
  folded: Folded<Answer>,
  cross: fn(Answer, Crossing) -> Branch,
  combine: fn(Branch, Branch) -> Branch,
  finish: fn(Int, Branch?) -> Answer,
) {
  require always_return(cross, combine, finish),
    ignores_order_and_grouping(combine),
    is_fold_of(tree, folded, cross, combine, finish)
  claim are_separate_folds(tree, folded, cross, combine, finish)

  passes_match_separate_folds(tree, folded, cross, combine, finish)
}

// A fold is also the fold of any functions that agree with its own.
pub proof fn models_stand_in<Answer: Owned, Branch: Owned + Copy, E>(
  tree: Tree,
  folded: Folded<Answer>,
  cross: fn(Answer, Crossing) -> Branch fails E,
  combine: fn(Branch, Branch) -> Branch fails E,
  finish: fn(Int, Branch?) -> Answer fails E,
  model_cross: fn(Answer, Crossing) -> Branch,
  model_combine: fn(Branch, Branch) -> Branch,
  model_finish: fn(Int, Branch?) -> Answer,
) {
  require is_fold_of(tree, folded, cross, combine, finish),
    agree_with(cross, combine, finish, model_cross, model_combine, model_finish)
  claim is_fold_of(tree, folded, model_cross, model_combine, model_finish)

  prove every pass: Outward<Answer, Branch> {
    if ended_with(tree, folded, pass, cross, combine, finish) {
      ended_with(tree, folded, pass, model_cross, model_combine, model_finish)
    }
  } by {
    prove every first: Inward<Branch> {
      if went_in(tree.inward, pass.saved, first, cross, combine, finish) {
        went_in(tree.inward, pass.saved, first, model_cross, model_combine, model_finish)
      }
    }
  }
}

// Whether each model returns what its function does, whenever that one returns.
pub spec fn agree_with<Answer: Owned, Branch: Owned + Copy, E>(
  cross: fn(Answer, Crossing) -> Branch fails E,
  combine: fn(Branch, Branch) -> Branch fails E,
  finish: fn(Int, Branch?) -> Answer fails E,
  model_cross: fn(Answer, Crossing) -> Branch,
  model_combine: fn(Branch, Branch) -> Branch,
  model_finish: fn(Int, Branch?) -> Answer,
) -> Bool {
  (every answer: Answer, crossing: Crossing, branch: Branch {
    if crosses(answer, crossing, branch, cross) { crosses(answer, crossing, branch, model_cross) }
  })
    and (every a: Branch, b: Branch, both: Branch {
      if combines(a, b, both, combine) { combines(a, b, both, model_combine) }
    })
    and every node: Int, branches: Branch?, answer: Answer {
      if finishes(node, branches, answer, finish) { finishes(node, branches, answer, model_finish) }
    }
}

// Each node is counted exactly once. Say what a right answer is for some set of nodes, seen from
// one node, and likewise a right branch. If each of the three functions keeps them right whenever
// it returns, then each answer is right for the whole tree, and each side for its own nodes.
pub proof fn counts_each_node_once<Answer: Owned, Branch: Owned + Copy, E>(
  tree: Tree,
  folded: Folded<Answer>,
  cross: fn(Answer, Crossing) -> Branch fails E,
  combine: fn(Branch, Branch) -> Branch fails E,
  finish: fn(Int, Branch?) -> Answer fails E,
  is_answer: fn(Int, Marks, Answer) -> Bool,
  is_branch: fn(Int, Marks, Branch) -> Bool,
) {
  require is_fold_of(tree, folded, cross, combine, finish)
  require keep_right(tree, cross, combine, finish, is_answer, is_branch)
  claim are_right(tree, folded, is_answer)

  prove every pass: Outward<Answer, Branch> {
    if ended_with(tree, folded, pass, cross, combine, finish) { are_right(tree, folded, is_answer) }
  } by {
    ends_right(tree, folded, pass, cross, combine, finish, is_answer, is_branch)
  }
}

// A fold can't fail if its functions return whenever their arguments are right.
pub proof fn never_stops<Answer: Owned, Branch: Owned + Copy, E>(
  tree: Tree,
  cross: fn(Answer, Crossing) -> Branch fails E,
  combine: fn(Branch, Branch) -> Branch fails E,
  finish: fn(Int, Branch?) -> Answer fails E,
  is_answer: fn(Int, Marks, Answer) -> Bool,
  is_branch: fn(Int, Marks, Branch) -> Bool,
) {
  require keep_right(tree, cross, combine, finish, is_answer, is_branch),
    return_when_fair(tree, cross, combine, finish, is_answer, is_branch)
  claim not fold_stops(tree, cross, combine, finish)

  prove every saved: List<Saved<Answer, Branch>>, pass: Inward<Branch> {
    not stops_inward(tree.inward, saved, pass, cross, combine, finish)
  } by {
    if stops_inward(tree.inward, saved, pass, cross, combine, finish) {
      goes_on_inward(tree, saved, pass, cross, combine, finish, is_answer, is_branch)
    }
  }

  prove every pass: Outward<Answer, Branch> {
    not stops_outward(tree.inward, pass, cross, combine, finish)
  } by {
    if stops_outward(tree.inward, pass, cross, combine, finish) {
      goes_on_outward(tree, pass, cross, combine, finish, is_answer, is_branch)
    }
  }
}

pub spec fn are_right<Answer: Owned>(
  tree: Tree,
  folded: Folded<Answer>,
  is_answer: fn(Int, Marks, Answer) -> Bool,
) -> Bool {
  folded.answers.size == tree.node_count
    and folded.sides.size == tree.links.size
    and (every node, answer in folded.answers { is_answer(node, all_nodes(tree), answer) })
    and every link, (a, b) in tree.links {
      is_answer(a, side_of(tree, link, a), folded.sides[link].0)
        and is_answer(b, side_of(tree, link, b), folded.sides[link].1)
    }
}

pub spec fn keep_right<Answer: Owned, Branch: Owned + Copy, E>(
  tree: Tree,
  cross: fn(Answer, Crossing) -> Branch fails E,
  combine: fn(Branch, Branch) -> Branch fails E,
  finish: fn(Int, Branch?) -> Answer fails E,
  is_answer: fn(Int, Marks, Answer) -> Bool,
  is_branch: fn(Int, Marks, Branch) -> Bool,
) -> Bool {
  (every call: CrossCall<Answer>, branch: Branch {
    if call.is_fair(tree, is_answer) and crosses(call.answer, call.crossing, branch, cross) {
      is_branch(call.crossing.to, call.nodes, branch)
    }
  })
    and (every call: CombineCall<Branch>, both: Branch {
      if call.is_fair(tree, is_branch) and combines(call.a, call.b, both, combine) {
        is_branch(call.node, call.nodes, both)
      }
    })
    and every call: FinishCall<Branch>, answer: Answer {
      if call.is_fair(tree, is_branch) and finishes(call.node, call.branches, answer, finish) {
        is_answer(call.node, call.nodes, answer)
      }
    }
}

pub spec fn return_when_fair<Answer: Owned, Branch: Owned + Copy, E>(
  tree: Tree,
  cross: fn(Answer, Crossing) -> Branch fails E,
  combine: fn(Branch, Branch) -> Branch fails E,
  finish: fn(Int, Branch?) -> Answer fails E,
  is_answer: fn(Int, Marks, Answer) -> Bool,
  is_branch: fn(Int, Marks, Branch) -> Bool,
) -> Bool {
  (every call: CrossCall<Answer> {
    if call.is_fair(tree, is_answer) { call_cross(call.answer, call.crossing, cross) returns _ }
  })
    and (every call: CombineCall<Branch> {
      if call.is_fair(tree, is_branch) { call_combine(call.a, call.b, combine) returns _ }
    })
    and every call: FinishCall<Branch> {
      if call.is_fair(tree, is_branch) { call_finish(call.node, call.branches, finish) returns _ }
    }
}

// The arguments of a call, and the nodes that its result will stand for. A fold only makes calls
// that are fair.

pub spec data CrossCall<Answer> { answer: Answer, crossing: Crossing, nodes: Marks }

// The answer is right for all that's behind the crossing.
pub spec fn CrossCall.is_fair(self, tree: Tree, is_answer: fn(Int, Marks, Answer) -> Bool) -> Bool {
  follows_link(tree.links, @crossing)
    and @nodes == side_of(tree, @crossing.link, @crossing.from)
    and is_answer(@crossing.from, @nodes, @answer)
}

pub spec data CombineCall<Branch> {
  node: Int,
  a: Branch,
  b: Branch,
  a_nodes: Marks,
  b_nodes: Marks,
  nodes: Marks,
}

// The two branches are right for different nodes.
pub spec fn CombineCall.is_fair(
  self,
  tree: Tree,
  is_branch: fn(Int, Marks, Branch) -> Bool,
) -> Bool {
  0 <= @node < tree.node_count
    and (every other in 0..tree.node_count {
      Int(@nodes.has(other)) == Int(@a_nodes.has(other)) + Int(@b_nodes.has(other))
    })
    and is_branch(@node, @a_nodes, @a)
    and is_branch(@node, @b_nodes, @b)
}

pub spec data FinishCall<Branch> { node: Int, branches: Branch?, others: Marks, nodes: Marks }

// The branches are right for some other nodes, if there are any.
pub spec fn FinishCall.is_fair(
  self,
  tree: Tree,
  is_branch: fn(Int, Marks, Branch) -> Bool,
) -> Bool {
  0 <= @node < tree.node_count
    and (every other in 0..tree.node_count {
      Int(@nodes.has(other)) == Int(@others.has(other)) + Int(other == @node)
    })
    and are_branches_for(tree, @node, @others, @branches, is_branch)
}

pub spec fn are_branches_for<Branch>(
  tree: Tree,
  node: Int,
  nodes: Marks,
  branches: Branch?,
  is_branch: fn(Int, Marks, Branch) -> Bool,
) -> Bool {
  if branches is some(branch) {
    is_branch(node, nodes, branch)
  } else {
    every other in 0..tree.node_count { not nodes.has(other) }
  }
}
