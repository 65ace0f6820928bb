// The fold itself: one pass in toward node 0, and one back out.

part of reroot

pub data Folded<Answer> {
  // For each node, the fold of the whole tree with that node as its root.
  answers: List<Answer>,
  // For each link (a, b), the folds of the two parts that cutting it would leave: first a's part
  // with a as its root, and then b's with b as its root.
  sides: List<(Answer, Answer)>,
}

// Folds the tree from every root at once.
//
// - `cross` carries the answer for the part behind `crossing.from` over a link, which makes it a
//   branch of `crossing.to`.
// - `combine` merges branches of one node. Its result mustn't depend on their order or grouping.
// - `finish` turns a node and its combined branches into an answer. It gets none if there are no
//   branches, as at a leaf.
//
// The fold stops at the first call that fails, and passes that failure on.
pub fn Tree.fold<Answer: Owned, Branch: Owned + Copy, E>(
  self,
  cross: fn(Answer, Crossing) -> Branch fails E,
  combine: fn(Branch, Branch) -> Branch fails E,
  finish: fn(Int, Branch?) -> Answer fails E,
) -> Folded<Answer> fails E {
  claim if succeeds {
    result.answers.size == @node_count and result.sides.size == @links.size
  }

  // These two record the calls that were made. The lemmas in laws.stet say what follows from them.
  claim if succeeds { is_fold_of(self, result, cross, combine, finish) }
  claim if fails { fold_stops(self, cross, combine, finish) }

  claim if succeeds { call_cross.calls.size == 2 * @links.size }
  claim if succeeds { call_combine.calls.size <= 3 * @links.size }
  claim if succeeds { call_finish.calls.size == @node_count + 2 * @links.size }

  var saved = pass_inward(@inward, cross, combine, finish)

  // The outward pass meets each node's branches in the opposite order. So what it has gathered and
  // what was saved make up every branch but the current one, and nothing has to be taken back out.
  var gathered = List<Branch?>.filled(@node_count, none)
  var sides = List<(Answer, Answer)?>.filled_by(@links.size, _ => none)
  spec var pass = Outward<Answer, Branch> { saved, returned: [], gathered: [gathered] }
  for at, crossing in reverse @inward {
    invariant saved.size == at and gathered.size == @node_count and sides.size == @links.size
    invariant call_cross.calls.size == 2 * @links.size - at
      and call_finish.calls.size == 2 * @links.size - at
    invariant call_combine.calls.size <= 3 * @links.size - 2 * at
    invariant went_out(@inward, pass, cross, combine, finish)
      and pass.returned.size == @links.size - at
    invariant identical(saved, pass.saved[..at])
      and identical(gathered, pass.gathered[@links.size - at])
    invariant every done in at..@inward.size {
      identical(sides[@inward[done].link], some(sides_at(self, pass, done)))
    }

    Crossing { link, from: child, to: parent } = crossing
    Saved { side, branch, earlier } = saved.pop() else panic("each link was crossed inward")
    prove can_step_out(crossing, pass.saved[at], gathered[parent], cross, combine, finish)
      or stops_outward(@inward, pass, cross, combine, finish)
    others = join(earlier, gathered[parent], combine)
    far_side = call_finish(parent, others, finish)
    gathered[child] = call_cross(far_side, crossing.reversed(), cross)
    gathered[parent] = join(branch, gathered[parent], combine)
    spec pass = Outward {
      saved: pass.saved,
      returned: pass.returned + [Returned { others, side: far_side }],
      gathered: pass.gathered + [gathered],
    }

    sides[link] = if @links[link].0 == child { (side, far_side) } else { (far_side, side) }
  }

  answers = List.filled_by(@node_count, node => call_finish(node, gathered[node], finish))
  proof crosses_every_link(@links, @inward, 0)
  folded = Folded { answers, sides: unwrap_all(sides) }
  prove ended_with(self, folded, pass, cross, combine, finish)
  folded
}

// What the inward pass leaves at a link for the outward one.
data Saved<Answer, Branch> {
  side: Answer,      // The fold of the part that's farther from node 0.
  branch: Branch,    // That side, carried over the link.
  earlier: Branch?,  // The branches that had reached the nearer end before this one.
}

fn pass_inward<Answer: Owned, Branch: Owned + Copy, E>(
  inward: [Crossing],
  cross: fn(Answer, Crossing) -> Branch fails E,
  combine: fn(Branch, Branch) -> Branch fails E,
  finish: fn(Int, Branch?) -> Answer fails E,
) -> List<Saved<Answer, Branch>> fails E {
  claim if succeeds { result.size == inward.size }
  claim if succeeds {
    call_cross.calls.size == inward.size
      and call_finish.calls.size == inward.size
      and call_combine.calls.size <= inward.size
  }

  claim if succeeds {
    any pass: Inward<Branch> { went_in(inward, result, pass, cross, combine, finish) }
  }

  claim if fails { ever_stops_inward(inward, cross, combine, finish) }

  var gathered = List<Branch?>.filled(inward.size + 1, none), saved = List<Saved<Answer, Branch>>()
  spec var pass = Inward<Branch> { gathered: [gathered] }
  for at, crossing in inward {
    invariant call_cross.calls.size == at
      and call_finish.calls.size == at
      and call_combine.calls.size <= at
    invariant saved.size == at
    invariant went_in(inward, saved, pass, cross, combine, finish)
      and identical(gathered, pass.gathered[at])

    prove can_step_in(crossing, gathered, cross, combine, finish)
      or stops_inward(inward, saved, pass, cross, combine, finish)
    prove can_step_in(crossing, gathered, cross, combine, finish)
      or ever_stops_inward(inward, cross, combine, finish)
    side = call_finish(crossing.from, gathered[crossing.from], finish)
    branch = call_cross(side, crossing, cross)
    joined = join(gathered[crossing.to], branch, combine)
    saved.push(Saved { side, branch, earlier: replace(edit gathered[crossing.to], joined) })
    spec pass = Inward { gathered: pass.gathered + [gathered] }
  }

  saved
}

// Combines two groups of branches, either of which may be empty.
fn join<Branch: Owned + Copy, E>(
  first: Branch?,
  second: Branch?,
  combine: fn(Branch, Branch) -> Branch fails E,
) -> Branch? fails E {
  a = first else return second
  b = second else return first
  call_combine(a, b, combine)
}

fn Crossing.reversed(self) -> Crossing { Crossing { link: @link, from: @to, to: @from } }

fn unwrap_all<T: Owned>(take items: List<T?>) -> List<T> {
  proved require every item in items { item is not none }
  claim result.size == (old items).size
  claim every at, value in result { identical(some(value), (old items)[at]) }

  var values = List<T>()
  for item in take items {
    values.push(item else panic("each link was crossed outward"))
  }

  values
}

// A claim can't ask about a function parameter's calls, so they go through these.

fn call_cross<Answer: Owned, Branch: Owned, E>(
  answer: Answer,
  crossing: Crossing,
  cross: fn(Answer, Crossing) -> Branch fails E,
) -> Branch fails E {
  cross(answer, crossing)
}

fn call_combine<Branch: Owned, E>(
  a: Branch,
  b: Branch,
  combine: fn(Branch, Branch) -> Branch fails E,
) -> Branch fails E {
  combine(a, b)
}

fn call_finish<Answer: Owned, Branch: Owned, E>(
  node: Int,
  branches: Branch?,
  finish: fn(Int, Branch?) -> Answer fails E,
) -> Answer fails E {
  finish(node, branches)
}
