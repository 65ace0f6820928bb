// Why each value in the two passes stands for the right nodes. `at` is an index in `inward`.

part of reroot

// The nodes that a node reaches by its links in `inward[from..to]`.
spec fn reached(tree: Tree, node: Int, from: Int, to: Int) -> Marks {
  nodes_where(tree, other => from <= step_toward(tree, node, other) < to)
}

// The nodes that it reaches by any link but the one at `at`.
spec fn reached_without(tree: Tree, node: Int, at: Int) -> Marks {
  nodes_where(tree, other => other != node and step_toward(tree, node, other) != at)
}

proof fn divides_all(tree: Tree, node: Int) {
  require 0 <= node < tree.node_count
  claim every other in 0..tree.node_count {
    toward = step_toward(tree, node, other)
    -1 <= toward < tree.inward.size
      and (toward < 0) == (other == node)
      and (toward < 0 or tree.inward[toward].from == node or tree.inward[toward].to == node)
  } by {
    divides_nodes(tree, node, other)
  }
}

// Each side of a link is what the other end reaches by it, and all that its own end doesn't.
proof fn finds_sides(tree: Tree, at: Int) {
  require 0 <= at < tree.inward.size

  spec step = tree.inward[at]
  claim every other in 0..tree.node_count {
    is_outer = side_of(tree, step.link, step.from).has(other)
    side_of(tree, step.link, step.to).has(other) == not is_outer
      and (step_toward(tree, step.to, other) == at) == is_outer
      and (step_toward(tree, step.from, other) == at) == not is_outer
  } by {
    separates_own_ends(tree, step.link, step.link)
    divides_nodes(tree, step.from, other)
    divides_nodes(tree, step.to, other)
  }
}

// A step only changes what its own ends have reached, and nothing touches a node that it has left.
proof fn reaches_by_step(tree: Tree, at: Int) {
  require 0 <= at < tree.inward.size

  spec step = tree.inward[at]
  spec end = tree.inward.size
  claim reached(tree, step.from, at, end) == side_of(tree, step.link, step.to)
  claim every node in 0..tree.node_count {
    if node != step.from and node != step.to {
      reached(tree, node, 0, at) == reached(tree, node, 0, at + 1)
        and reached(tree, node, at, end) == reached(tree, node, at + 1, end)
    }
  }

  finds_sides(tree, at)
}

proof fn joins_right<Answer: Owned, Branch: Owned + Copy, E>(
  tree: Tree,
  node: Int,
  first: Branch?,
  second: Branch?,
  joined: Branch?,
  a_nodes: Marks,
  b_nodes: Marks,
  nodes: Marks,
  cross: fn(Answer, Crossing) -> Branch fails E,
  combine: fn(Branch, Branch) -> Branch fails E,
  finish: fn(Int, Branch?) -> Answer fails E,
  is_answer: fn(Int, Marks, Answer) -> Bool,
  is_branch: fn(Int, Marks, Branch) -> Bool,
) {
  require keep_right(tree, cross, combine, finish, is_answer, is_branch),
    0 <= node < tree.node_count
  require joins(first, second, joined, combine)
  require are_branches_for(tree, node, a_nodes, first, is_branch)
  require are_branches_for(tree, node, b_nodes, second, is_branch)
  require a_nodes.is_marked.size == tree.node_count, b_nodes.is_marked.size == tree.node_count
  require nodes.is_marked.size == tree.node_count,
    every other in 0..tree.node_count {
      Int(nodes.has(other)) == Int(a_nodes.has(other)) + Int(b_nodes.has(other))
    }

  claim are_branches_for(tree, node, nodes, joined, is_branch)

  if first is some(a) and second is some(b) {
    spec call = CombineCall { node, a, b, a_nodes, b_nodes, nodes }
    prove call.is_fair(tree, is_branch)
  } else if first is none {
    prove nodes == b_nodes
  } else {
    prove nodes == a_nodes
  }
}

// Whether each node that hasn't been left has gathered what it reaches by the first `at` steps.
spec fn is_right_inward<Branch>(
  tree: Tree,
  at: Int,
  gathered: [Branch?],
  is_branch: fn(Int, Marks, Branch) -> Bool,
) -> Bool {
  require 0 <= at <= tree.inward.size

  every node, branches in gathered {
    (any done in 0..at { tree.inward[done].from == node })
      or are_branches_for(tree, node, reached(tree, node, 0, at), branches, is_branch)
  }
}

spec fn is_right_saved<Answer, Branch>(
  tree: Tree,
  at: Int,
  saved: Saved<Answer, Branch>,
  is_answer: fn(Int, Marks, Answer) -> Bool,
  is_branch: fn(Int, Marks, Branch) -> Bool,
) -> Bool {
  require 0 <= at < tree.inward.size

  Crossing { link, from, to } = tree.inward[at]
  is_answer(from, side_of(tree, link, from), saved.side)
    and is_branch(to, side_of(tree, link, from), saved.branch)
    and are_branches_for(tree, to, reached(tree, to, 0, at), saved.earlier, is_branch)
}

proof fn steps_in_right<Answer: Owned, Branch: Owned + Copy, E>(
  tree: Tree,
  at: Int,
  saved: Saved<Answer, Branch>,
  was: [Branch?],
  now: [Branch?],
  cross: fn(Answer, Crossing) -> Branch fails E,
  combine: fn(Branch, Branch) -> Branch fails E,
  finish: fn(Int, Branch?) -> Answer fails E,
  is_answer: fn(Int, Marks, Answer) -> Bool,
  is_branch: fn(Int, Marks, Branch) -> Bool,
) {
  require keep_right(tree, cross, combine, finish, is_answer, is_branch), 0 <= at < tree.inward.size
  require was.size == tree.node_count, is_right_inward(tree, at, was, is_branch)
  require steps_in(tree.inward[at], saved, was, now, cross, combine, finish)
  claim is_right_inward(tree, at + 1, now, is_branch)
  claim is_right_saved(tree, at, saved, is_answer, is_branch)

  Crossing { link, from, to } = tree.inward[at]
  spec nodes = side_of(tree, link, from)
  finds_sides(tree, at)
  divides_all(tree, from)
  reaches_by_step(tree, at)
  spec finishing = FinishCall {
    node: from,
    branches: was[from],
    others: reached(tree, from, 0, at),
    nodes,
  }

  prove finishing.is_fair(tree, is_branch)
  spec crossing = CrossCall { answer: saved.side, crossing: tree.inward[at], nodes }
  prove crossing.is_fair(tree, is_answer)
  joins_right(
    tree,
    to,
    was[to],
    some(saved.branch),
    now[to],
    reached(tree, to, 0, at),
    nodes,
    reached(tree, to, 0, at + 1),
    cross,
    combine,
    finish,
    is_answer,
    is_branch,
  )
}

proof fn goes_in_right<Answer: Owned, Branch: Owned + Copy, E>(
  tree: Tree,
  saved: [Saved<Answer, Branch>],
  pass: Inward<Branch>,
  at: Int,
  cross: fn(Answer, Crossing) -> Branch fails E,
  combine: fn(Branch, Branch) -> Branch fails E,
  finish: fn(Int, Branch?) -> Answer fails E,
  is_answer: fn(Int, Marks, Answer) -> Bool,
  is_branch: fn(Int, Marks, Branch) -> Bool,
) {
  require keep_right(tree, cross, combine, finish, is_answer, is_branch), 0 <= at <= saved.size
  require went_in(tree.inward, saved, pass, cross, combine, finish)
  decreases at
  claim is_right_inward(tree, at, pass.gathered[at], is_branch)
  claim every done in 0..at {
    is_right_saved(tree, done, saved[done], is_answer, is_branch)
  }

  if at > 0 {
    goes_in_right(tree, saved, pass, at - 1, cross, combine, finish, is_answer, is_branch)
    steps_in_right(
      tree,
      at - 1,
      saved[at - 1],
      pass.gathered[at - 1],
      pass.gathered[at],
      cross,
      combine,
      finish,
      is_answer,
      is_branch,
    )
  }
}

// Whether each node has gathered what it reaches by the steps from `at` on.
spec fn is_right_outward<Branch>(
  tree: Tree,
  at: Int,
  gathered: [Branch?],
  is_branch: fn(Int, Marks, Branch) -> Bool,
) -> Bool {
  every node, branches in gathered {
    are_branches_for(tree, node, reached(tree, node, at, tree.inward.size), branches, is_branch)
  }
}

proof fn steps_out_right<Answer: Owned, Branch: Owned + Copy, E>(
  tree: Tree,
  at: Int,
  saved: Saved<Answer, Branch>,
  returned: Returned<Answer, Branch>,
  was: [Branch?],
  now: [Branch?],
  cross: fn(Answer, Crossing) -> Branch fails E,
  combine: fn(Branch, Branch) -> Branch fails E,
  finish: fn(Int, Branch?) -> Answer fails E,
  is_answer: fn(Int, Marks, Answer) -> Bool,
  is_branch: fn(Int, Marks, Branch) -> Bool,
) {
  require keep_right(tree, cross, combine, finish, is_answer, is_branch), 0 <= at < tree.inward.size
  require was.size == tree.node_count, is_right_outward(tree, at + 1, was, is_branch)
  require is_right_saved(tree, at, saved, is_answer, is_branch)
  require steps_out(tree.inward[at], saved, returned, was, now, cross, combine, finish)

  spec step = tree.inward[at]
  spec nodes = side_of(tree, step.link, step.to)
  claim is_right_outward(tree, at, now, is_branch) and is_answer(step.to, nodes, returned.side)

  spec to = step.to
  spec later = reached(tree, to, at + 1, tree.inward.size)
  spec others = reached_without(tree, to, at)
  finds_sides(tree, at)
  divides_all(tree, to)
  reaches_by_step(tree, at)
  joins_right(
    tree,
    to,
    saved.earlier,
    was[to],
    returned.others,
    reached(tree, to, 0, at),
    later,
    others,
    cross,
    combine,
    finish,
    is_answer,
    is_branch,
  )
  spec finishing = FinishCall { node: to, branches: returned.others, others, nodes }
  prove finishing.is_fair(tree, is_branch)
  spec crossing = CrossCall { answer: returned.side, crossing: step.reversed(), nodes }
  prove crossing.is_fair(tree, is_answer)
  joins_right(
    tree,
    to,
    some(saved.branch),
    was[to],
    now[to],
    side_of(tree, step.link, step.from),
    later,
    reached(tree, to, at, tree.inward.size),
    cross,
    combine,
    finish,
    is_answer,
    is_branch,
  )
}

proof fn goes_out_right<Answer: Owned, Branch: Owned + Copy, E>(
  tree: Tree,
  pass: Outward<Answer, Branch>,
  done: Int,
  cross: fn(Answer, Crossing) -> Branch fails E,
  combine: fn(Branch, Branch) -> Branch fails E,
  finish: fn(Int, Branch?) -> Answer fails E,
  is_answer: fn(Int, Marks, Answer) -> Bool,
  is_branch: fn(Int, Marks, Branch) -> Bool,
) {
  require keep_right(tree, cross, combine, finish, is_answer, is_branch),
    0 <= done <= pass.returned.size
  require went_out(tree.inward, pass, cross, combine, finish)
  decreases done

  spec end = tree.inward.size
  claim every at, saved in pass.saved { is_right_saved(tree, at, saved, is_answer, is_branch) }
  claim is_right_outward(tree, end - done, pass.gathered[done], is_branch)
  claim every at in end - done..end {
    Crossing { link, to, .. } = tree.inward[at]
    is_answer(to, side_of(tree, link, to), pass.returned[end - 1 - at].side)
  }

  if done == 0 {
    prove every first: Inward<Branch> {
      if went_in(tree.inward, pass.saved, first, cross, combine, finish) {
        every at, saved in pass.saved { is_right_saved(tree, at, saved, is_answer, is_branch) }
      }
    } by {
      goes_in_right(tree, pass.saved, first, end, cross, combine, finish, is_answer, is_branch)
    }
  } else {
    goes_out_right(tree, pass, done - 1, cross, combine, finish, is_answer, is_branch)
    steps_out_right(
      tree,
      end - done,
      pass.saved[end - done],
      pass.returned[done - 1],
      pass.gathered[done - 1],
      pass.gathered[done],
      cross,
      combine,
      finish,
      is_answer,
      is_branch,
    )
  }
}

proof fn ends_right<Answer: Owned, Branch: Owned + Copy, E>(
  tree: Tree,
  folded: Folded<Answer>,
  pass: Outward<Answer, Branch>,
  cross: fn(Answer, Crossing) -> Branch fails E,
  combine: fn(Branch, Branch) -> Branch fails E,
  finish: fn(Int, Branch?) -> Answer fails E,
  is_answer: fn(Int, Marks, Answer) -> Bool,
  is_branch: fn(Int, Marks, Branch) -> Bool,
) {
  require keep_right(tree, cross, combine, finish, is_answer, is_branch)
  require ended_with(tree, folded, pass, cross, combine, finish)
  claim are_right(tree, folded, is_answer)

  spec end = tree.inward.size
  goes_out_right(tree, pass, end, cross, combine, finish, is_answer, is_branch)
  prove every node, answer in folded.answers { is_answer(node, all_nodes(tree), answer) } by {
    spec others = reached(tree, node, 0, end)
    spec call = FinishCall {
      node,
      branches: pass.gathered[end][node],
      others,
      nodes: all_nodes(tree),
    }

    divides_all(tree, node)
    prove call.is_fair(tree, is_branch)
  }

  crosses_every_link(tree.links, tree.inward, 0)
}
