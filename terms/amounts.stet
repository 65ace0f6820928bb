// The terms for lengths, weights and distances, which the ready-made folds, serving and plans
// share.

part of reroot

// A link's length or a node's weight.
pub spec fn amount_at(amounts: [Int]?, at: Int) -> Int {
  if amounts is some(given) { given.get(at) else 0 } else { 1 }
}

pub spec fn has_no_negative(amounts: [Int]?) -> Bool {
  if amounts is some(given) {
    every amount in given { amount >= 0 }
  } else {
    true
  }
}

pub spec fn is_first_negative(amounts: [Int]?, at: Int) -> Bool {
  amount_at(amounts, at) < 0 and every earlier in 0..at { amount_at(amounts, earlier) >= 0 }
}

pub spec fn fits(number: Int) -> Bool { number <= Int.max_value() }

pub spec fn total_weight(weights: [Int]?, node_count: Int) -> Int {
  range_list(0, node_count).sum(node => amount_at(weights, node))
}

// The total length of the links on the path between two nodes.
pub spec fn distance_between(links: [(Int, Int)], lengths: [Int]?, a: Int, b: Int) -> Int {
  range_list(0, links.size)
    .sum(link => if separates(links, link, a, b) { amount_at(lengths, link) } else { 0 })
}

// The same as `distance_between`, for proofs that needn't look at its sum.
pub spec fn Tree.distance(self, lengths: [Int]?, a: Int, b: Int) -> Int {
  opaque
  distance_between(@links, lengths, a, b)
}
