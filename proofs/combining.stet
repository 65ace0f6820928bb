// What follows if the combining function ignores order and grouping.

part of reroot

proof fn combines_nothing<Branch: Owned + Copy>(
  branches: [Branch?],
  combine: fn(Branch, Branch) -> Branch,
) {
  require always_combines(combine), every branch in branches { branch is none }
  claim combine_all(branches, combine) is none

  if branches.size > 0 { combines_nothing(branches[..branches.size - 1], combine) }
}

// Any branch can be combined last.
proof fn moves_to_end<Branch: Owned + Copy>(
  branches: [Branch?],
  at: Int,
  combine: fn(Branch, Branch) -> Branch,
) {
  require always_combines(combine), ignores_order_and_grouping(combine), 0 <= at < branches.size
  claim identical(
    combine_all(branches, combine),
    combine_two(combine_all(branches.with_item_at(at, none), combine), branches[at], combine),
  )

  spec last = branches.size - 1
  if at < last { moves_to_end(branches[..last], at, combine) }
}

// Branches give the same result in the order of some crossings as in the order of their links.
proof fn reorders<Branch: Owned + Copy>(
  by_step: [Branch?],
  by_link: [Branch?],
  steps: [Crossing],
  combine: fn(Branch, Branch) -> Branch,
) {
  require always_combines(combine), ignores_order_and_grouping(combine)
  require by_step.size == steps.size, steps.all_distinct(step => step.link)
  require every at, step in steps {
    step.link < by_link.size and identical(by_step[at], by_link[step.link])
  }

  require every link, branch in by_link {
    branch is none or any step in steps { step.link == link }
  }

  decreases steps.size
  claim identical(combine_all(by_step, combine), combine_all(by_link, combine))

  if steps.size == 0 {
    combines_nothing(by_link, combine)
  } else {
    spec last = steps.size - 1
    moves_to_end(by_link, steps[last].link, combine)
    reorders(by_step[..last], by_link.with_item_at(steps[last].link, none), steps[..last], combine)
  }
}
