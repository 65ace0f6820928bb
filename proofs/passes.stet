// What the two passes work out, whatever the three functions are. `at` is an index in `inward`.

part of reroot

// The side of a link that's farther from node 0.
spec fn outer_side<Answer: Owned, Branch: Owned + Copy>(
  inward: [Crossing],
  at: Int,
  cross: fn(Answer, Crossing) -> Branch,
  combine: fn(Branch, Branch) -> Branch,
  finish: fn(Int, Branch?) -> Answer,
) -> Answer {
  require always_return(cross, combine, finish), 0 <= at < inward.size
  decreases (at, 1)

  finish(inward[at].from, gathered_before(inward, inward[at].from, at, cross, combine, finish))
}

// The branches that have come in to a node before the inward pass gets to `at`.
spec fn gathered_before<Answer: Owned, Branch: Owned + Copy>(
  inward: [Crossing],
  node: Int,
  at: Int,
  cross: fn(Answer, Crossing) -> Branch,
  combine: fn(Branch, Branch) -> Branch,
  finish: fn(Int, Branch?) -> Answer,
) -> Branch? {
  require always_return(cross, combine, finish), 0 <= at <= inward.size
  decreases (at, 0)

  if at == 0 { return none }
  earlier = gathered_before(inward, node, at - 1, cross, combine, finish)
  if inward[at - 1].to != node { return earlier }
  combine_two(
    earlier,
    some(cross(outer_side(inward, at - 1, cross, combine, finish), inward[at - 1])),
    combine,
  )
}

// The side of a link that has node 0 in it.
spec fn inner_side<Answer: Owned, Branch: Owned + Copy>(
  inward: [Crossing],
  at: Int,
  cross: fn(Answer, Crossing) -> Branch,
  combine: fn(Branch, Branch) -> Branch,
  finish: fn(Int, Branch?) -> Answer,
) -> Answer {
  require always_return(cross, combine, finish), 0 <= at < inward.size
  decreases (inward.size - at, 0)

  node = inward[at].to
  earlier = gathered_before(inward, node, at, cross, combine, finish)
  finish(
    node,
    combine_two(earlier, gathered_from(inward, node, at + 1, cross, combine, finish), combine),
  )
}

// The branches that a node has once the outward pass has got back to `at`.
spec fn gathered_from<Answer: Owned, Branch: Owned + Copy>(
  inward: [Crossing],
  node: Int,
  at: Int,
  cross: fn(Answer, Crossing) -> Branch,
  combine: fn(Branch, Branch) -> Branch,
  finish: fn(Int, Branch?) -> Answer,
) -> Branch? {
  require always_return(cross, combine, finish), 0 <= at <= inward.size
  decreases (inward.size - at, 1)

  if at == inward.size { return none }
  step = inward[at]
  later = gathered_from(inward, node, at + 1, cross, combine, finish)
  if step.to == node {
    return combine_two(
      some(cross(outer_side(inward, at, cross, combine, finish), step)),
      later,
      combine,
    )
  }

  if step.from == node {
    return some(cross(inner_side(inward, at, cross, combine, finish), step.reversed()))
  }

  later
}

spec fn is_saved<Answer: Owned, Branch: Owned + Copy>(
  saved: [Saved<Answer, Branch>],
  inward: [Crossing],
  cross: fn(Answer, Crossing) -> Branch,
  combine: fn(Branch, Branch) -> Branch,
  finish: fn(Int, Branch?) -> Answer,
) -> Bool {
  require always_return(cross, combine, finish)

  saved.size <= inward.size and every at, item in saved {
    identical(item.side, outer_side(inward, at, cross, combine, finish))
      and identical(item.branch, cross(item.side, inward[at]))
      and identical(
        item.earlier,
        gathered_before(inward, inward[at].to, at, cross, combine, finish),
      )
  }
}

// Both sides of a link, in the order of its ends.
spec fn both_sides<Answer: Owned, Branch: Owned + Copy>(
  links: [(Int, Int)],
  inward: [Crossing],
  at: Int,
  cross: fn(Answer, Crossing) -> Branch,
  combine: fn(Branch, Branch) -> Branch,
  finish: fn(Int, Branch?) -> Answer,
) -> (Answer, Answer) {
  require always_return(cross, combine, finish), 0 <= at < inward.size, inward[at].link < links.size

  outer = outer_side(inward, at, cross, combine, finish)
  inner = inner_side(inward, at, cross, combine, finish)
  if links[inward[at].link].0 == inward[at].from { (outer, inner) } else { (inner, outer) }
}

// What's true when the inward pass has crossed as many links as it has saved.
spec fn is_partly_in<Answer: Owned, Branch: Owned + Copy>(
  saved: [Saved<Answer, Branch>],
  gathered: [Branch?],
  inward: [Crossing],
  cross: fn(Answer, Crossing) -> Branch,
  combine: fn(Branch, Branch) -> Branch,
  finish: fn(Int, Branch?) -> Answer,
) -> Bool {
  if not always_return(cross, combine, finish) { return true }
  is_saved(saved, inward, cross, combine, finish) and every node, branches in gathered {
    identical(branches, gathered_before(inward, node, saved.size, cross, combine, finish))
  }
}

// What's true when the outward pass has crossed the links that are no longer saved.
spec fn is_partly_out<Answer: Owned, Branch: Owned + Copy>(
  saved: [Saved<Answer, Branch>],
  gathered: [Branch?],
  sides: [(Answer, Answer)?],
  tree: Tree,
  cross: fn(Answer, Crossing) -> Branch,
  combine: fn(Branch, Branch) -> Branch,
  finish: fn(Int, Branch?) -> Answer,
) -> Bool {
  if not always_return(cross, combine, finish) { return true }
  sides.size == tree.links.size
    and is_saved(saved, tree.inward, cross, combine, finish)
    and (every node, branches in gathered {
      identical(branches, gathered_from(tree.inward, node, saved.size, cross, combine, finish))
    })
    and every at in saved.size..tree.inward.size {
      identical(
        sides[tree.inward[at].link],
        some(both_sides(tree.links, tree.inward, at, cross, combine, finish)),
      )
    }
}
