// Chooses where to build new hubs. One pass finds the fewest that keep to a given limit, and a
// binary search over limits finds the least one that so many hubs can keep to.

part of reroot

pub data Plan {
  new_hubs: List<Int>,  // In order of number.
  // The longest journey of a counting node to an open or new hub, or 0 if no node counts.
  longest_journey: Int,
}

// The fewest new hubs that bring each counting node within `limit` of a hub. Among those plans, it
// gives one whose longest journey is least.
//
// A node counts if its weight is above 0. The hubs in `open` stay, and cost nothing. New ones can
// only be built at `sites`, which is every node if it's left out.
pub fn Tree.plan_for_limit(
  self,
  limit: Int,
  lengths: [Int]? = none,
  weights: [Int]? = none,
  open: [Int] = [],
  sites: [Int]? = none,
) -> Plan fails MeasureError | HubError {
  require has_size(lengths, @links.size), has_size(weights, @node_count)
  require are_nodes(open, @node_count), are_nodes(sites else [], @node_count)

  spec network = Network { tree: self, lengths, weights, open, sites }
  claim if succeeds {
    network.is_plan_as_stated(result) and network.is_best_for_limit(result, limit)
  }

  spec is_valid = has_no_negative(lengths) and has_no_negative(weights)
  claim succeeds == (is_valid and limit >= 0 and network.reaches_all_before(limit, @node_count))
  claim every link in 0..@links.size {
    if is_first_negative(lengths, link) { fails MeasureError.negative_length(link) }
  }

  claim every node in 0..@node_count {
    if has_no_negative(lengths) and is_first_negative(weights, node) {
      fails MeasureError.negative_weight(node)
    }
  }

  claim if is_valid and limit < 0 { fails HubError.negative_limit }
  claim every node in 0..@node_count {
    if is_valid
        and limit >= 0
        and network.reaches_all_before(limit, node)
        and network.is_out_of_reach(limit, node) {
      fails HubError.out_of_reach(node)
    }
  }

  claim never panics
  claim terminates

  check_lengths(lengths)
  check_weights(weights)
  if limit < 0 { fail HubError.negative_limit }

  places = @survey(lengths, weights, open, sites)
  proof has_same_reach(network, places, limit)
  if first_out_of_reach(places, limit) is some(node) { fail HubError.out_of_reach(node) }
  hubs = @fewest_hubs(lengths, places, limit)
  budget = hubs.size
  plan = @tighten(lengths, places, budget, Plan { new_hubs: hubs, longest_journey: limit })
  proof suits_limit(network, places, limit, budget, plan)
  plan
}

// At most `budget` new hubs that make the longest journey least. Among those plans, it gives one
// with the fewest. The other arguments are as for `plan_for_limit`.
pub fn Tree.plan_for_budget(
  self,
  budget: Int,
  lengths: [Int]? = none,
  weights: [Int]? = none,
  open: [Int] = [],
  sites: [Int]? = none,
) -> Plan fails MeasureError | HubError {
  require has_size(lengths, @links.size), has_size(weights, @node_count)
  require are_nodes(open, @node_count), are_nodes(sites else [], @node_count)

  spec network = Network { tree: self, lengths, weights, open, sites }
  claim if succeeds {
    network.is_plan_as_stated(result) and network.is_best_for_budget(result, budget)
  }

  spec is_valid = has_no_negative(lengths) and has_no_negative(weights)
  claim succeeds == (is_valid and budget >= 0 and network.has_plan_that_fits(budget))
  claim every link in 0..@links.size {
    if is_first_negative(lengths, link) { fails MeasureError.negative_length(link) }
  }

  claim every node in 0..@node_count {
    if has_no_negative(lengths) and is_first_negative(weights, node) {
      fails MeasureError.negative_weight(node)
    }
  }

  claim if is_valid and budget < 0 { fails HubError.negative_budget }
  claim if is_valid and budget >= 0 {
    if network.lacks_hub(budget) {
      fails HubError.no_hub
    } else {
      succeeds or fails MeasureError.too_large
    }
  }

  claim never panics
  claim terminates

  check_lengths(lengths)
  check_weights(weights)
  if budget < 0 { fail HubError.negative_budget }

  places = @survey(lengths, weights, open, sites)
  can_build = budget > 0 and sites?.size != 0
  prove can_build
      == (budget > 0 and any site in 0..@node_count { is_allowed(self, sites, site) }) by {
    if sites?.size != 0 { prove is_allowed(self, sites, sites?.first() else 0) }
  }

  if open.is_empty() and not can_build and places.any(place => place.counts) {
    fail HubError.no_hub
  }

  limit = Int.max_value()
  proof has_same_plans(network, places, limit)
  hubs = @hubs_within(lengths, places, limit, budget) else fail MeasureError.too_large
  plan = @tighten(lengths, places, budget, Plan { new_hubs: hubs, longest_journey: limit })
  proof suits_budget(network, places, budget, plan)
  plan
}

// What a plan needs to know about a node. A distance is none if there's nothing to go to, or if it
// doesn't fit in an Int, which puts it beyond any limit.
data Place {
  counts: Bool,
  is_site: ProofOnly<Bool>,  // The claims use this to say which plans are allowed.
  to_open: Int?,             // The distance to the nearest open hub.
  to_site: Int?,             // The distance to the nearest allowed site,
  site: Int?,                // and which that is.
}

fn Place.new(weight: Int, is_site: Bool, to_open: Route?, to_site: Route?) -> Place {
  Place {
    counts: weight > 0,
    is_site: proof_only(is_site),
    to_open: to_open?.journey,
    to_site: to_site?.journey,
    site: to_site?.hub,
  }
}

fn Tree.survey(self, lengths: [Int]?, weights: [Int]?, open: [Int], sites: [Int]?) -> List<Place> {
  proved require has_size(lengths, @links.size) and has_no_negative(lengths)
  proved require are_nodes(open, @node_count) and are_nodes(sites else [], @node_count)
  proved require has_size(weights, @node_count)
  claim knows_sites(self, lengths, result)
    and is_survey(self, lengths, weights, open, sites, result)

  is_site = if sites is some(given) {
    marked(given, @node_count)
  } else {
    List.filled(@node_count, true)
  }

  is_open = marked(open, @node_count)
  to_open = @nearest(is_open, lengths)
  to_site = @nearest(is_site, lengths)
  places = List.filled_by(
    @node_count,
    node => Place(amount(weights, node), is_site[node], to_open[node], to_site[node]),
  )

  proof surveys_sites(self, lengths, is_site, to_site, places)
  places
}

fn is_within(distance: Int?, limit: Int) -> Bool { distance is some(known) and known <= limit }

fn Place.needs_hub(self, limit: Int) -> Bool { @counts and not is_within(@to_open, limit) }

fn first_out_of_reach(places: [Place], limit: Int) -> Int? {
  places.find_where(place => place.needs_hub(limit) and not is_within(place.to_site, limit))
}

// What the inward pass has gathered at a node, from itself and the nodes behind it.
data Demand {
  // How much farther than here the nodes that are still waiting for a hub can all go.
  slack: Int? = none,
  to_hub: Int? = none,  // The distance to the nearest of the hubs that were built for them.
}

// The fewest new hubs that keep to a limit at which no node is out of reach.
//
// Going inward, it puts off building for as long as the waiting nodes could still reach a site by
// way of the next node. When they can't, it builds at the site that's nearest to where they've got
// to. That serves them all, and no site that could is nearer to the rest of the tree.
fn Tree.fewest_hubs(self, lengths: [Int]?, places: [Place], limit: Int) -> List<Int> {
  proved require can_cover(self, lengths, places, limit)
  claim covers(self, lengths, places, limit, result)
  claim are_fewest(self, lengths, places, limit, result)

  var hubs = List<Int>()
  var demands =
    places.map(place => Demand { slack: if place.needs_hub(limit) { limit } else { none } })
  proof starts_covering(self, lengths, places, limit, demands)
  proof starts_thrifty(self, lengths, places, limit, demands)
  spec var evidence = Evidence { witnesses: [], neediest: range_list(0, places.size) }
  for at, Crossing { link, from, to } in @inward {
    invariant is_covering(self, lengths, places, limit, at, hubs, demands)
    invariant is_thrifty(self, lengths, places, limit, at, hubs, demands, evidence)

    length = amount(lengths, link)
    if demands[from].unmet() is some(slack) and not is_within(places[to].to_site, slack - length) {
      proof covers_by_building(self, lengths, places, limit, at, hubs, demands, from)
      proof builds_thriftily(self, lengths, places, limit, at, hubs, demands, evidence, from)
      spec evidence = evidence.after_building(from)
      hubs.push(places[from].nearest_site())
      demands[from] = Demand { to_hub: places[from].to_site }
    }

    spec before = demands
    demands[to] = demands[to].plus(demands[from].moved(length))
    proof covers_by_moving(self, lengths, places, limit, at, hubs, before, demands)
    proof moves_thriftily(self, lengths, places, limit, at, hubs, before, evidence, demands)
    spec evidence = evidence.after_moving(@inward[at], before, demands)
  }

  if demands[0].unmet() is not none {
    proof covers_by_building(self, lengths, places, limit, @inward.size, hubs, demands, 0)
    proof builds_thriftily(self, lengths, places, limit, @inward.size, hubs, demands, evidence, 0)
    spec evidence = evidence.after_building(0)
    hubs.push(places[0].nearest_site())
    demands[0] = Demand { to_hub: places[0].to_site }
  }

  proof ends_covered(self, lengths, places, limit, hubs, demands)
  proof witnesses_show_fewest(self, lengths, places, limit, evidence.witnesses, hubs)
  hubs
}

fn Place.nearest_site(self) -> Int { @site else panic("nodes only wait where a site is in reach") }

// The slack of the waiting nodes, unless there are none or a hub is near enough for them all.
fn Demand.unmet(self) -> Int? {
  slack = try @slack
  if is_within(@to_hub, slack) { none } else { slack }
}

fn Demand.moved(self, length: Int) -> Demand {
  Demand { slack: @unmet().map(slack => slack - length), to_hub: @to_hub?.checked_add(length) }
}

fn Demand.plus(self, other: Demand) -> Demand {
  Demand { slack: least(@slack, other.slack), to_hub: least(@to_hub, other.to_hub) }
}

fn least(first: Int?, second: Int?) -> Int? {
  a = first else return second
  b = second else return first
  min(a, b)
}

// Lowers a plan's limit as far as the budget allows. No plan keeps to one less, so the limit that
// it ends with is the true longest journey. There are at most 63 passes.
fn Tree.tighten(self, lengths: [Int]?, places: [Place], budget: Int, take start: Plan) -> Plan {
  proved require knows_sites(self, lengths, places)
  proved require is_affordable(self, lengths, places, budget, start)
  claim is_tightest(self, lengths, places, budget, result)
  claim result.longest_journey <= (old start).longest_journey

  var best = start, lowest = 0
  while lowest < best.longest_journey {
    invariant 0 <= lowest <= best.longest_journey <= (old start).longest_journey

    // The budget is enough for `best`, and isn't enough for a limit just below `lowest`.
    invariant is_affordable(self, lengths, places, budget, best)
    invariant lowest == 0 or is_over_budget(self, lengths, places, lowest - 1, budget)
    decreases best.longest_journey - lowest

    limit = lowest + (best.longest_journey - lowest) / 2
    if @hubs_within(lengths, places, limit, budget) is some(hubs) {
      best = Plan { new_hubs: hubs, longest_journey: limit }
    } else {
      lowest = limit + 1
    }
  }

  spec unsorted = best
  best.new_hubs.sort()
  proof sorts_plan(self, lengths, places, budget, unsorted, best)
  best
}

// The fewest new hubs that keep to a limit, or none if that can't be done within the budget.
fn Tree.hubs_within(self, lengths: [Int]?, places: [Place], limit: Int, budget: Int) -> List<Int>? {
  proved require knows_sites(self, lengths, places) and limit >= 0
  claim if result is some(hubs) {
    hubs.size <= budget
      and covers(self, lengths, places, limit, hubs)
      and are_fewest(self, lengths, places, limit, hubs)
  } else {
    is_over_budget(self, lengths, places, limit, budget)
  }

  if first_out_of_reach(places, limit) is not none { return none }
  hubs = @fewest_hubs(lengths, places, limit)
  if hubs.size <= budget { hubs } else { none }
}
