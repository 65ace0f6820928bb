// The calls that the two passes make, and what each returned. This holds of functions that may fail
// or panic, since it says nothing of calls that weren't made.

part of reroot

spec fn joins<Branch: Owned + Copy, E>(
  first: Branch?,
  second: Branch?,
  joined: Branch?,
  combine: fn(Branch, Branch) -> Branch fails E,
) -> Bool {
  a = first else return identical(joined, second)
  b = second else return identical(joined, first)
  joined is some(both) and combines(a, b, both, combine)
}

// What each node had gathered before each step of the inward pass, and after the last.
spec data Inward<Branch> { gathered: List<List<Branch?>> }

// Whether the inward pass saved these, as far as it got.
spec fn went_in<Answer: Owned, Branch: Owned + Copy, E>(
  inward: [Crossing],
  saved: [Saved<Answer, Branch>],
  pass: Inward<Branch>,
  cross: fn(Answer, Crossing) -> Branch fails E,
  combine: fn(Branch, Branch) -> Branch fails E,
  finish: fn(Int, Branch?) -> Answer fails E,
) -> Bool {
  saved.size <= inward.size
    and pass.gathered.size == saved.size + 1
    and (every gathered in pass.gathered { gathered.size == inward.size + 1 })
    and (every branches in pass.gathered[0] { branches is none })
    and every at, item in saved {
      steps_in(inward[at], item, pass.gathered[at], pass.gathered[at + 1], cross, combine, finish)
    }
}

spec fn steps_in<Answer: Owned, Branch: Owned + Copy, E>(
  step: Crossing,
  saved: Saved<Answer, Branch>,
  was: [Branch?],
  now: [Branch?],
  cross: fn(Answer, Crossing) -> Branch fails E,
  combine: fn(Branch, Branch) -> Branch fails E,
  finish: fn(Int, Branch?) -> Answer fails E,
) -> Bool {
  step.from < was.size
    and step.to < was.size
    and now.size == was.size
    and finishes(step.from, was[step.from], saved.side, finish)
    and crosses(saved.side, step, saved.branch, cross)
    and identical(saved.earlier, was[step.to])
    and joins(was[step.to], some(saved.branch), now[step.to], combine)
    and every node, branches in now { node == step.to or identical(branches, was[node]) }
}

// What the outward pass works out at a link.
spec data Returned<Answer, Branch> {
  others: Branch?,  // All the other branches of the link's nearer end.
  side: Answer,     // The fold of the part that has node 0 in it.
}

// The steps of the outward pass, in the order that it takes them.
spec data Outward<Answer, Branch> {
  saved: List<Saved<Answer, Branch>>,
  returned: List<Returned<Answer, Branch>>,
  gathered: List<List<Branch?>>,
}

// Whether the inward pass ended, and the outward one did this, as far as it got.
spec fn went_out<Answer: Owned, Branch: Owned + Copy, E>(
  inward: [Crossing],
  pass: Outward<Answer, Branch>,
  cross: fn(Answer, Crossing) -> Branch fails E,
  combine: fn(Branch, Branch) -> Branch fails E,
  finish: fn(Int, Branch?) -> Answer fails E,
) -> Bool {
  pass.saved.size == inward.size
    and (any first: Inward<Branch> { went_in(inward, pass.saved, first, cross, combine, finish) })
    and pass.returned.size <= inward.size
    and pass.gathered.size == pass.returned.size + 1
    and (every gathered in pass.gathered { gathered.size == inward.size + 1 })
    and (every branches in pass.gathered[0] { branches is none })
    and every done, returned in pass.returned {
      at = inward.size - 1 - done
      (was, now) = (pass.gathered[done], pass.gathered[done + 1])
      steps_out(inward[at], pass.saved[at], returned, was, now, cross, combine, finish)
    }
}

spec fn steps_out<Answer: Owned, Branch: Owned + Copy, E>(
  step: Crossing,
  saved: Saved<Answer, Branch>,
  returned: Returned<Answer, Branch>,
  was: [Branch?],
  now: [Branch?],
  cross: fn(Answer, Crossing) -> Branch fails E,
  combine: fn(Branch, Branch) -> Branch fails E,
  finish: fn(Int, Branch?) -> Answer fails E,
) -> Bool {
  step.from < was.size
    and step.to < was.size
    and now.size == was.size
    and joins(saved.earlier, was[step.to], returned.others, combine)
    and finishes(step.to, returned.others, returned.side, finish)
    and now[step.from] is some(branch)
    and crosses(returned.side, step.reversed(), branch, cross)
    and joins(some(saved.branch), was[step.to], now[step.to], combine)
    and every node, branches in now {
      node == step.from or node == step.to or identical(branches, was[node])
    }
}

// Both sides of the link at `at` in `inward`, in the order of its ends.
spec fn sides_at<Answer: Owned, Branch: Owned + Copy>(
  tree: Tree,
  pass: Outward<Answer, Branch>,
  at: Int,
) -> (Answer, Answer) {
  require 0 <= at < tree.inward.size, at < pass.saved.size
  require tree.inward.size - at <= pass.returned.size

  (outer, inner) = (pass.saved[at].side, pass.returned[tree.inward.size - 1 - at].side)
  step = tree.inward[at]
  if tree.links[step.link].0 == step.from { (outer, inner) } else { (inner, outer) }
}

// Whether both passes ended, and these are their results.
spec fn ended_with<Answer: Owned, Branch: Owned + Copy, E>(
  tree: Tree,
  folded: Folded<Answer>,
  pass: Outward<Answer, Branch>,
  cross: fn(Answer, Crossing) -> Branch fails E,
  combine: fn(Branch, Branch) -> Branch fails E,
  finish: fn(Int, Branch?) -> Answer fails E,
) -> Bool {
  went_out(tree.inward, pass, cross, combine, finish)
    and pass.returned.size == tree.inward.size
    and folded.answers.size == tree.node_count
    and folded.sides.size == tree.links.size
    and (every node, answer in folded.answers {
      finishes(node, pass.gathered[tree.inward.size][node], answer, finish)
    })
    and every at, step in tree.inward {
      identical(folded.sides[step.link], sides_at(tree, pass, at))
    }
}

spec fn can_join<Branch: Owned + Copy, E>(
  first: Branch?,
  second: Branch?,
  combine: fn(Branch, Branch) -> Branch fails E,
) -> Bool {
  any joined: Branch? { joins(first, second, joined, combine) }
}

// Whether the calls of a step inward all return.
spec fn can_step_in<Answer: Owned, Branch: Owned + Copy, E>(
  step: Crossing,
  was: [Branch?],
  cross: fn(Answer, Crossing) -> Branch fails E,
  combine: fn(Branch, Branch) -> Branch fails E,
  finish: fn(Int, Branch?) -> Answer fails E,
) -> Bool {
  step.from < was.size and step.to < was.size and any side: Answer, branch: Branch {
    finishes(step.from, was[step.from], side, finish)
      and crosses(side, step, branch, cross)
      and can_join(was[step.to], some(branch), combine)
  }
}

spec fn can_step_out<Answer: Owned, Branch: Owned + Copy, E>(
  step: Crossing,
  saved: Saved<Answer, Branch>,
  gathered: Branch?,
  cross: fn(Answer, Crossing) -> Branch fails E,
  combine: fn(Branch, Branch) -> Branch fails E,
  finish: fn(Int, Branch?) -> Answer fails E,
) -> Bool {
  can_join(some(saved.branch), gathered, combine)
    and any others: Branch?, side: Answer, branch: Branch {
      joins(saved.earlier, gathered, others, combine)
        and finishes(step.to, others, side, finish)
        and crosses(side, step.reversed(), branch, cross)
    }
}

// Whether the inward pass gets as far as a step that it can't take.
spec fn stops_inward<Answer: Owned, Branch: Owned + Copy, E>(
  inward: [Crossing],
  saved: [Saved<Answer, Branch>],
  pass: Inward<Branch>,
  cross: fn(Answer, Crossing) -> Branch fails E,
  combine: fn(Branch, Branch) -> Branch fails E,
  finish: fn(Int, Branch?) -> Answer fails E,
) -> Bool {
  went_in(inward, saved, pass, cross, combine, finish)
    and saved.size < inward.size
    and not can_step_in(inward[saved.size], pass.gathered[saved.size], cross, combine, finish)
}

spec fn ever_stops_inward<Answer: Owned, Branch: Owned + Copy, E>(
  inward: [Crossing],
  cross: fn(Answer, Crossing) -> Branch fails E,
  combine: fn(Branch, Branch) -> Branch fails E,
  finish: fn(Int, Branch?) -> Answer fails E,
) -> Bool {
  any saved: List<Saved<Answer, Branch>>, pass: Inward<Branch> {
    stops_inward(inward, saved, pass, cross, combine, finish)
  }
}

// The same for the outward pass, or for the last call of `finish` at some node.
spec fn stops_outward<Answer: Owned, Branch: Owned + Copy, E>(
  inward: [Crossing],
  pass: Outward<Answer, Branch>,
  cross: fn(Answer, Crossing) -> Branch fails E,
  combine: fn(Branch, Branch) -> Branch fails E,
  finish: fn(Int, Branch?) -> Answer fails E,
) -> Bool {
  if not went_out(inward, pass, cross, combine, finish) { return false }
  was = pass.gathered[pass.returned.size]
  at = inward.size - 1 - pass.returned.size
  if at < 0 {
    return any node, branches in was { not (call_finish(node, branches, finish) returns _) }
  }

  was.get(inward[at].to) is some(gathered)
    and not can_step_out(inward[at], pass.saved[at], gathered, cross, combine, finish)
}
