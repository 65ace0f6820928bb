// The terms in the claims of `Tree.plan_for_limit` and `Tree.plan_for_budget`.

part of reroot

// What a plan is made for.
pub spec data Network { tree: Tree, lengths: [Int]?, weights: [Int]?, open: [Int], sites: [Int]? }

// What a plan is.

// Whether a plan lists allowed sites in order, and its longest journey is just what it states.
pub spec fn Network.is_plan_as_stated(self, plan: Plan) -> Bool {
  Plan { new_hubs, longest_journey } = plan
  (every i in 1..new_hubs.size { new_hubs[i - 1] < new_hubs[i] })
    and longest_journey >= 0
    and @is_plan(new_hubs, longest_journey)
    and not @is_shorter(new_hubs, longest_journey)
}

// Whether some new hubs are at allowed sites, and with the open ones, leave no counting node's
// journey over a limit.
pub spec fn Network.is_plan(self, new_hubs: [Int], limit: Int) -> Bool {
  (every hub in new_hubs { is_allowed(@tree, @sites, hub) }) and every node in 0..@tree.node_count {
    if @needs_hub(limit, node) { is_covered(@tree, @lengths, new_hubs, limit, node) }
  }
}

// Whether some new hubs are a plan whose longest journey is less than this one.
pub spec fn Network.is_shorter(self, new_hubs: [Int], journey: Int) -> Bool {
  journey > 0 and @is_plan(new_hubs, journey - 1)
}

// Whether a node counts, and has no open hub within a limit.
pub spec fn Network.needs_hub(self, limit: Int, node: Int) -> Bool {
  amount_at(@weights, node) > 0 and not is_covered(@tree, @lengths, @open, limit, node)
}

// Whether one of these hubs is within a limit of a node.
pub spec fn is_covered(tree: Tree, lengths: [Int]?, hubs: [Int], limit: Int, node: Int) -> Bool {
  any hub in hubs { tree.distance(lengths, node, hub) <= limit }
}

pub spec fn is_allowed(tree: Tree, sites: [Int]?, node: Int) -> Bool {
  0 <= node < tree.node_count and if sites is some(given) { given.has(node) } else { true }
}

// When a plan for a limit is best, and when there is none.

pub spec fn Network.is_best_for_limit(self, plan: Plan, limit: Int) -> Bool {
  plan.longest_journey <= limit and every other: List<Int> {
    if other.size < plan.new_hubs.size {
      not @is_plan(other, limit)
    } else {
      other.size > plan.new_hubs.size or not @is_shorter(other, plan.longest_journey)
    }
  }
}

// Whether no node with a number below `end` is out of reach.
pub spec fn Network.reaches_all_before(self, limit: Int, end: Int) -> Bool {
  every node in 0..end { not @is_out_of_reach(limit, node) }
}

pub spec fn Network.is_out_of_reach(self, limit: Int, node: Int) -> Bool {
  @needs_hub(limit, node) and every site in 0..@tree.node_count {
    if is_allowed(@tree, @sites, site) { @tree.distance(@lengths, node, site) > limit }
  }
}

// When a plan for a budget is best, and when there is none.

pub spec fn Network.is_best_for_budget(self, plan: Plan, budget: Int) -> Bool {
  plan.new_hubs.size <= budget and every other: List<Int> {
    (other.size > budget or not @is_shorter(other, plan.longest_journey))
      and (other.size >= plan.new_hubs.size or not @is_plan(other, plan.longest_journey))
  }
}

// Whether any plan within a budget has a longest journey that fits in an Int.
pub spec fn Network.has_plan_that_fits(self, budget: Int) -> Bool {
  any new_hubs: List<Int> {
    new_hubs.size <= budget and @is_plan(new_hubs, Int.max_value())
  }
}

// Whether a node counts, and no hub is open or can be opened.
pub spec fn Network.lacks_hub(self, budget: Int) -> Bool {
  (any node in 0..@tree.node_count { amount_at(@weights, node) > 0 })
    and @open.size == 0
    and (budget == 0 or every site in 0..@tree.node_count { not is_allowed(@tree, @sites, site) })
}
