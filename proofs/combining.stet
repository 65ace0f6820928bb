// What follows if the combining function ignores order and grouping.

part of reroot

proof fn combines_nothing<Branch: Owned + Copy>(
  branches: [Branch?],
  combine: fn(Branch, Branch) -> Branch,
) {
  require always_combines(combine), every branch in branches { branch is none }
  claim combine_all(branches, combine) is none

  if branches.size > 0 { combines_nothing(branches[..branches.size - 1], combine) }
}

proof fn combines_one<Branch: Owned + Copy>(
  branches: [Branch?],
  only: Int,
  combine: fn(Branch, Branch) -> Branch,
) {
  require always_combines(combine), 0 <= only < branches.size
  require every at, branch in branches { at == only or branch is none }
  claim identical(combine_all(branches, combine), branches[only])

  spec last = branches.size - 1
  if only < last { combines_one(branches[..last], only, combine) }
}

// Branches can be dealt into two groups in any way, and each group combined first.
proof fn combines_halves<Branch: Owned + Copy>(
  first: [Branch?],
  second: [Branch?],
  both: [Branch?],
  combine: fn(Branch, Branch) -> Branch,
) {
  require always_combines(combine), ignores_order_and_grouping(combine)
  require first.size == both.size, second.size == both.size
  require every at, branch in both {
    (identical(first[at], branch) and second[at] is none)
      or (first[at] is none and identical(second[at], branch))
  }

  decreases both.size
  claim identical(
    combine_all(both, combine),
    combine_two(combine_all(first, combine), combine_all(second, combine), combine),
  )

  spec last = both.size - 1
  if last >= 0 {
    combines_halves(first[..last], second[..last], both[..last], combine)
  }
}
