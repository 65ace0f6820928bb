// Why the search over limits ends with the best plan.

part of reroot

// Whether a plan keeps to a budget, and has the fewest hubs that keep to the limit that it states.
spec fn is_affordable(
  tree: Tree,
  lengths: [Int]?,
  places: [Place],
  budget: Int,
  plan: Plan,
) -> Bool {
  plan.longest_journey >= 0
    and plan.new_hubs.size <= budget
    and covers(tree, lengths, places, plan.longest_journey, plan.new_hubs)
    and are_fewest(tree, lengths, places, plan.longest_journey, plan.new_hubs)
}

spec fn is_over_budget(
  tree: Tree,
  lengths: [Int]?,
  places: [Place],
  limit: Int,
  budget: Int,
) -> Bool {
  every hubs: List<Int> {
    hubs.size > budget or not covers(tree, lengths, places, limit, hubs)
  }
}

spec fn is_tightest(tree: Tree, lengths: [Int]?, places: [Place], budget: Int, plan: Plan) -> Bool {
  Plan { new_hubs, longest_journey } = plan
  is_affordable(tree, lengths, places, budget, plan)
    and (every i in 1..new_hubs.size { new_hubs[i - 1] < new_hubs[i] })
    and (longest_journey == 0 or is_over_budget(tree, lengths, places, longest_journey - 1, budget))
}

proof fn sorts_plan(
  tree: Tree,
  lengths: [Int]?,
  places: [Place],
  budget: Int,
  unsorted: Plan,
  sorted: Plan,
) {
  require is_affordable(tree, lengths, places, budget, unsorted)
  require sorted.longest_journey == unsorted.longest_journey
  require is_permutation(sorted.new_hubs, unsorted.new_hubs)
  claim is_affordable(tree, lengths, places, budget, sorted)
}

spec fn Network.has_survey(self, places: [Place]) -> Bool {
  is_survey(@tree, @lengths, @weights, @open, @sites, places)
}

proof fn has_same_plans(network: Network, places: [Place], limit: Int) {
  require network.has_survey(places), fits(limit)
  claim every hubs: List<Int> {
    network.is_plan(hubs, limit) == covers(network.tree, network.lengths, places, limit, hubs)
  }
}

proof fn suits_budget(network: Network, places: [Place], budget: Int, plan: Plan) {
  require network.has_survey(places),
    is_tightest(network.tree, network.lengths, places, budget, plan)
  claim network.is_plan_as_stated(plan) and network.is_best_for_budget(plan, budget)
}

proof fn suits_limit(network: Network, places: [Place], limit: Int, budget: Int, plan: Plan) {
  require network.has_survey(places), plan.longest_journey <= limit <= Int.max_value()
  require is_over_budget(network.tree, network.lengths, places, limit, budget - 1)
  require is_tightest(network.tree, network.lengths, places, budget, plan)
  claim network.is_plan_as_stated(plan) and network.is_best_for_limit(plan, limit)
}

proof fn has_same_reach(network: Network, places: [Place], limit: Int) {
  require network.has_survey(places), fits(limit)
  require every node in 0..places.size {
    has_nearest_site(network.tree, network.lengths, places, node)
  }

  claim every node, place in places {
    network.is_out_of_reach(limit, node)
      == (is_in_need(places, limit, node)
        and not (place.to_site is some(distance) and distance <= limit))
  }
}
