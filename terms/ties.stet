// The terms in the claims of `Tree.serve` about ties, under the names of its promises.

part of reroot

// How a node ranks hubs.

// Whether a node with this usual hub likes one journey to a hub at least as well as another.
pub spec fn is_no_worse(
  usual: Int?,
  journey: Int,
  hub: Int,
  other_journey: Int,
  other: Int,
) -> Bool {
  journey < other_journey
    or (journey == other_journey and (hub == usual or (other != usual and hub <= other)))
}

pub spec fn usual_at(usual_hubs: [Int?]?, node: Int) -> Int? {
  if usual_hubs is some(given) { given.get(node) else none } else { none }
}

// Lowest hub.

// Whether no hub that's just as near to a node has a lower number than the one that it goes to.
pub spec fn ties_go_to_lowest(tree: Tree, hubs: [Int], lengths: [Int]?, routes: [Route]) -> Bool {
  every node, route in routes {
    every hub in hubs {
      if tree.distance(lengths, node, hub) == route.journey { route.hub <= hub }
    }
  }
}

pub spec fn has_no_usual(tree: Tree, usual_hubs: [Int?]?) -> Bool {
  every node in 0..tree.node_count { usual_at(usual_hubs, node) is none }
}

// First choice.

pub spec fn keep_first_choices(
  tree: Tree,
  hubs: [Int],
  lengths: [Int]?,
  usual_hubs: [Int?]?,
  routes: [Route],
) -> Bool {
  every node, route in routes {
    every hub in hubs {
      if is_agreed(tree, hubs, lengths, usual_hubs, node, hub) { route.hub == hub }
    }
  }
}

// Whether a hub is the first choice of a node, and of every node on the way there.
pub spec fn is_agreed(
  tree: Tree,
  hubs: [Int],
  lengths: [Int]?,
  usual_hubs: [Int?]?,
  node: Int,
  hub: Int,
) -> Bool {
  every stop in 0..tree.node_count {
    if is_on_the_way(tree, node, stop, hub) {
      is_first_choice(tree, hubs, lengths, usual_hubs, stop, hub)
    }
  }
}

// Whether a hub is a node's usual one and among its nearest, or else the lowest of its nearest.
pub spec fn is_first_choice(
  tree: Tree,
  hubs: [Int],
  lengths: [Int]?,
  usual_hubs: [Int?]?,
  node: Int,
  hub: Int,
) -> Bool {
  (usual, journey) = (usual_at(usual_hubs, node), tree.distance(lengths, node, hub))
  hubs.has(hub) and every other in hubs {
    is_no_worse(usual, journey, hub, tree.distance(lengths, node, other), other)
  }
}

// Whether no link has a stop on one side, and both the start and the end on the other.
pub spec fn is_on_the_way(tree: Tree, a: Int, stop: Int, b: Int) -> Bool {
  every link in 0..tree.links.size {
    not (separates(tree.links, link, a, stop) and separates(tree.links, link, stop, b))
  }
}

// Best hub left.

// Whether no node would rather serve itself, or join a neighbor that doesn't go through it.
pub spec fn join_best_areas(
  tree: Tree,
  hubs: [Int],
  lengths: [Int]?,
  usual_hubs: [Int?]?,
  routes: [Route],
) -> Bool {
  every node, route in routes {
    usual = usual_at(usual_hubs, node)
    (not hubs.has(node) or is_no_worse(usual, route.journey, route.hub, 0, node))
      and every link, (a, b) in tree.links {
        if (a == node or b == node)
            and routes.get(a + b - node) is some(onward)
            and onward.first_link != link {
          journey = onward.journey + amount_at(lengths, link)
          is_no_worse(usual, route.journey, route.hub, journey, onward.hub)
        }
      }
  }
}

// Tie rule.

// What the tie rule is applied to.
pub spec data TieRule { tree: Tree, hubs: [Int], lengths: [Int]?, usual_hubs: [Int?]? }

// Whether node 0 goes to its pick, and every other node to the better of its pick and the hub of
// the node just above it.
pub spec fn TieRule.is_followed(self, routes: [Route]) -> Bool {
  hub_of(routes, 0) == @pick(0)
    and every node in 0..@tree.node_count, upper in 0..@tree.node_count {
      if is_just_below(@tree, node, upper) {
        hub_of(routes, node) == @better(node, @pick(node), hub_of(routes, upper))
      }
    }
}

pub spec fn TieRule.pick(self, node: Int) -> Int? { @pick_among(node, @tree.node_count) }

// What a node picks going up, if it only looks below it at the first `size` nodes.
pub spec fn TieRule.pick_among(self, node: Int, size: Int) -> Int? {
  decreases (@tree.node_count - depth_of(@tree, node), size)

  if size <= 0 {
    return if @hubs.has(node) { node } else { none }
  }

  earlier = @pick_among(node, size - 1)
  if not is_just_below(@tree, size - 1, node) { return earlier }
  @better(node, earlier, @pick_among(size - 1, @tree.node_count))
}

// The hub that's nearer to a node, or in a tie its usual one, or else the lower.
pub spec fn TieRule.better(self, node: Int, first: Int?, second: Int?) -> Int? {
  a = first else return second
  b = second else return first
  (to_a, to_b) = (@tree.distance(@lengths, node, a), @tree.distance(@lengths, node, b))
  if is_no_worse(usual_at(@usual_hubs, node), to_a, a, to_b, b) { a } else { b }
}

// Whether one node hangs from another, when the tree is hung from node 0.
pub spec fn is_just_below(tree: Tree, lower: Int, upper: Int) -> Bool {
  (tree.links.has((lower, upper)) or tree.links.has((upper, lower)))
    and depth_of(tree, lower) == depth_of(tree, upper) + 1
}

// How many links a node is from node 0.
pub spec fn depth_of(tree: Tree, node: Int) -> Int {
  claim 0 <= result <= tree.links.size

  tree.distance(none, node, 0)
}

// The rule leaves no choice, at any node.
pub proof fn tie_rule_has_one_answer(rule: TieRule, first: [Route], second: [Route], node: Int) {
  require rule.is_followed(first), rule.is_followed(second), 0 <= node < rule.tree.node_count
  decreases depth_of(rule.tree, node)
  claim hub_of(first, node) == hub_of(second, node)

  removes_every_node(rule.tree.links, rule.tree.inward, 0)
  if rule.tree.inward.find_where(step => step.from == node) is some(at) {
    leads_up(rule.tree, at)
    tie_rule_has_one_answer(rule, first, second, rule.tree.inward[at].to)
  }
}
