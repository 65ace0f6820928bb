// Sums over some of the nodes. The folds for traffic, total distances and areas each add up a
// different term, and share these lemmas.

part of reroot

// The sum of a term for each of some nodes, out of the first `size`.
spec fn sum_over(nodes: Marks, size: Int, term: fn(Int) -> Int) -> Int {
  range_list(0, size).sum(node => if nodes.has(node) { term(node) } else { 0 })
}

spec fn weight_of(weights: [Int]?, nodes: Marks, size: Int) -> Int {
  sum_over(nodes, size, node => amount_at(weights, node))
}

// Two branches stand for different nodes, so their sums add up.
proof fn sums_combined<Branch>(call: CombineCall<Branch>, size: Int, term: fn(Int) -> Int) {
  require size >= 0,
    every other in 0..size {
      Int(call.nodes.has(other)) == Int(call.a_nodes.has(other)) + Int(call.b_nodes.has(other))
    }

  claim sum_over(call.nodes, size, term)
    == sum_over(call.a_nodes, size, term) + sum_over(call.b_nodes, size, term)

  if size > 0 { sums_combined(call, size - 1, term) }
}

// Finishing a node adds its own term to the sum of its branches, which is 0 if there are none.
proof fn sums_finished<Branch>(call: FinishCall<Branch>, size: Int, term: fn(Int) -> Int) {
  require size >= 0,
    every other in 0..size {
      Int(call.nodes.has(other)) == Int(call.others.has(other)) + Int(other == call.node)
    }

  spec others = sum_over(call.others, size, term)
  claim sum_over(call.nodes, size, term)
    == others + if 0 <= call.node < size { term(call.node) } else { 0 }
  claim if every other in 0..size { not call.others.has(other) } { others == 0 }

  if size > 0 { sums_finished(call, size - 1, term) }
}

// If each term is between 0 and its bound, a sum over some nodes is at most that of all the bounds.
proof fn sums_no_more(nodes: Marks, size: Int, term: fn(Int) -> Int, bound: fn(Int) -> Int) {
  require every node in 0..size { 0 <= term(node) <= bound(node) }
  claim 0 <= sum_over(nodes, size, term) <= range_list(0, size).sum(bound)

  if size > 0 { sums_no_more(nodes, size - 1, term, bound) }
}

// With no negative term, a partial sum only overflows if the whole one would.
proof fn grows_with_size(size: Int, whole: Int, term: fn(Int) -> Int) {
  require 0 <= size <= whole, every at in 0..whole { term(at) >= 0 }
  decreases whole
  claim 0 <= range_list(0, size).sum(term) <= range_list(0, whole).sum(term)

  if whole > 0 { grows_with_size(min(size, whole - 1), whole - 1, term) }
}
