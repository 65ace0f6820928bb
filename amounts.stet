// Lengths and weights, as the ready-made folds, serving and plans all take them: reading them,
// checking them and adding them up. A list that's left out stands for one of all 1s.

part of reroot

pub type MeasureError =
  | negative_length(Int)  // The first link whose length is below 0.
  | negative_weight(Int)  // The first node whose weight is below 0.
  | too_large             // An answer, or the total of the weights, doesn't fit in an Int.

MeasureError is Shown {
  fn text(self) -> Text {
    match self {
      :negative_length(link) => "link {link} has a negative length"
      :negative_weight(node) => "node {node} has a negative weight"
      :too_large => "a total doesn't fit in 64 bits"
    }
  }
}

fn has_size(amounts: [Int]?, size: Int) -> Bool {
  if amounts is some(given) { given.size == size } else { true }
}

fn amount(amounts: [Int]?, at: Int) -> Int {
  if amounts is some(given) { given[at] } else { 1 }
}

// A negative amount is almost always a marker such as -1 for "unknown", which would quietly skew
// the choice of a hub. Without any, a partial total only overflows if a final one would.
fn first_negative(amounts: [Int]?) -> Int? { (try amounts).find_where(amount => amount < 0) }

fn check_lengths(lengths: [Int]?) {
  if first_negative(lengths) is some(link) { fail MeasureError.negative_length(link) }
}

fn check_weights(weights: [Int]?) {
  if first_negative(weights) is some(node) { fail MeasureError.negative_weight(node) }
}

fn check_total(weights: [Int]?, node_count: Size) {
  proved require has_size(weights, node_count) and has_no_negative(weights)
  claim if fits(total_weight(weights, node_count)) {
    succeeds
  } else {
    fails MeasureError.too_large
  }

  var total = 0
  for node in 0..node_count {
    proof grows_with_size(node + 1, node_count, other => amount_at(weights, other))
    total = add(total, amount(weights, node))
  }
}

fn add(a: Int, b: Int) -> Int { a.checked_add(b) else fail MeasureError.too_large }
fn multiply(a: Int, b: Int) -> Int { a.checked_mul(b) else fail MeasureError.too_large }

// Finishes a node in a fold that adds up weights.
fn with_weight(weights: [Int]?, node: Int, branches: Int?) -> Int {
  add(amount(weights, node), branches else 0)
}
