// Why the planning pass keeps to its limit. `at` is the number of steps of `inward` that are done.

part of reroot

// The node that another's demand has moved to.
spec fn gathered_at(tree: Tree, at: Int, node: Int) -> Int {
  decreases at

  step = tree.inward.get(at - 1) else return node
  earlier = gathered_at(tree, at - 1, node)
  if earlier == step.from { step.to } else { earlier }
}

spec fn has_been_left(tree: Tree, at: Int, node: Int) -> Bool {
  any done in 0..at { tree.inward.get(done)?.from == node }
}

proof fn moves_inward(tree: Tree, at: Int, node: Int) {
  require 0 <= at <= tree.inward.size, 0 <= node < tree.node_count
  decreases at

  spec place = gathered_at(tree, at, node)
  claim 0 <= place < tree.node_count and not has_been_left(tree, at, place)
  claim has_been_left(tree, at, node) or place == node

  if at > 0 { moves_inward(tree, at - 1, node) }
}

proof fn ends_at_root(tree: Tree, node: Int) {
  require 0 <= node < tree.node_count
  claim gathered_at(tree, tree.inward.size, node) == 0

  moves_inward(tree, tree.inward.size, node)
  removes_every_node(tree.links, tree.inward, 0)
}

// A demand that has left a node is on its side of each link that's still to be crossed.
proof fn stays_on_side(tree: Tree, at: Int, next: Int, node: Int) {
  require 0 <= at <= next < tree.inward.size
  decreases at
  claim not separates(tree.links, tree.inward[next].link, node, gathered_at(tree, at, node))

  if at > 0 {
    stays_on_side(tree, at - 1, next, node)
    separates_own_ends(tree, tree.inward[next].link, tree.inward[at - 1].link)
  }
}

// Once a link has been crossed, the nodes that haven't been left are all on node 0's side of it.
proof fn stays_with_root(tree: Tree, at: Int, later: Int, node: Int) {
  require 0 <= at < later <= tree.inward.size, 0 <= node < tree.node_count
  require not has_been_left(tree, at + 1, node)
  decreases later
  claim not separates(tree.links, tree.inward[at].link, node, gathered_at(tree, later, node))

  if later == at + 1 {
    moves_inward(tree, later, node)
  } else {
    stays_with_root(tree, at, later - 1, node)
    separates_own_ends(tree, tree.inward[at].link, tree.inward[later - 1].link)
  }
}

// So what crosses a link is the demand of just the nodes that are behind it.
proof fn gathers_side(tree: Tree, at: Int, node: Int) {
  require 0 <= at < tree.inward.size, 0 <= node < tree.node_count

  spec step = tree.inward[at]
  claim (gathered_at(tree, at, node) == step.from)
    == not separates(tree.links, step.link, step.from, node)

  spec place = gathered_at(tree, at, node)
  moves_inward(tree, at, node)
  stays_on_side(tree, at, at, node)
  if place != step.from {
    stays_with_root(tree, at, tree.inward.size, place)
    stays_with_root(tree, at, tree.inward.size, step.to)
    ends_at_root(tree, place)
    separates_own_ends(tree, step.link, step.link)
  }
}

// Each of those is one link farther from where its demand is.
proof fn moves_away(tree: Tree, lengths: [Int]?, at: Int, node: Int) {
  require 0 <= at < tree.inward.size, 0 <= node < tree.node_count, has_no_negative(lengths)

  spec step = tree.inward[at]
  claim if gathered_at(tree, at, node) == step.from {
    tree.distance(lengths, node, step.to)
      == tree.distance(lengths, node, step.from) + amount_at(lengths, step.link)
  }

  gathers_side(tree, at, node)
  crosses_length(tree, lengths, step, node)
  is_a_distance(tree, lengths, node, step.from)
  is_a_distance(tree, lengths, node, step.to)
}

// Whether a demand's slack can reach a site, and its distance to a hub is no less than a true one.
spec fn is_sound(
  tree: Tree,
  lengths: [Int]?,
  hubs: [Int],
  node: Int,
  place: Place,
  demand: Demand,
) -> Bool {
  (if demand.slack is some(slack) {
    place.to_site is some(distance) and 0 <= distance <= slack and place.site is not none
  } else {
    true
  })
    and if demand.to_hub is some(distance) {
      distance >= 0 and is_covered(tree, lengths, hubs, distance, node)
    } else {
      true
    }
}

// Whether a node could go to where its demand is, and then as far again as the slack there.
spec fn is_waiting(
  tree: Tree,
  lengths: [Int]?,
  limit: Int,
  at: Int,
  demands: [Demand],
  node: Int,
) -> Bool {
  place = gathered_at(tree, at, node)
  demands.get(place)?.slack is some(slack) and tree.distance(lengths, node, place) + slack <= limit
}

spec fn is_covering(
  tree: Tree,
  lengths: [Int]?,
  places: [Place],
  limit: Int,
  at: Int,
  hubs: [Int],
  demands: [Demand],
) -> Bool {
  demands.size == places.size
    and (every hub in hubs { is_site_in(places, hub) })
    and (every node, demand in demands {
      is_sound(tree, lengths, hubs, node, places[node], demand)
    })
    and every node in 0..places.size {
      if is_in_need(places, limit, node) {
        is_covered(tree, lengths, hubs, limit, node)
          or is_waiting(tree, lengths, limit, at, demands, node)
      }
    }
}

spec fn are_first_demands(places: [Place], limit: Int, demands: [Demand]) -> Bool {
  demands.size == places.size and every node, demand in demands {
    demand.to_hub is none
      and if is_in_need(places, limit, node) { demand.slack == limit } else { demand.slack is none }
  }
}

proof fn starts_covering(
  tree: Tree,
  lengths: [Int]?,
  places: [Place],
  limit: Int,
  demands: [Demand],
) {
  require can_cover(tree, lengths, places, limit), are_first_demands(places, limit, demands)
  claim is_covering(tree, lengths, places, limit, 0, [], demands)
}

proof fn covers_via(
  tree: Tree,
  lengths: [Int]?,
  hubs: [Int],
  node: Int,
  stop: Int,
  rest: Int,
  limit: Int,
) {
  require has_no_negative(lengths)
  claim if is_covered(tree, lengths, hubs, rest, stop)
      and tree.distance(lengths, node, stop) + rest <= limit {
    is_covered(tree, lengths, hubs, limit, node)
  }

  if hubs.first_where(hub => tree.distance(lengths, stop, hub) <= rest) is some(hub) {
    no_shortcut(tree, lengths, node, stop, hub)
  }
}

spec fn after_building(places: [Place], demands: [Demand], node: Int) -> [Demand] {
  require 0 <= node < demands.size, node < places.size

  demands.with_item_at(node, Demand { to_hub: places[node].to_site })
}

proof fn covers_by_building(
  tree: Tree,
  lengths: [Int]?,
  places: [Place],
  limit: Int,
  at: Int,
  hubs: [Int],
  demands: [Demand],
  node: Int,
) {
  require knows_sites(tree, lengths, places), 0 <= node < tree.node_count
  require is_covering(tree, lengths, places, limit, at, hubs, demands)
  require demands[node].slack is not none

  spec site = places[node].site else 0
  spec next = after_building(places, demands, node)
  claim is_covering(tree, lengths, places, limit, at, hubs + [site], next)

  prove every other in 0..places.size {
    if is_in_need(places, limit, other) {
      is_covered(tree, lengths, hubs + [site], limit, other)
        or is_waiting(tree, lengths, limit, at, next, other)
    }
  } by {
    no_shortcut(tree, lengths, other, node, site)
  }
}

// Whether `next` is what the demands are once step `at` is taken.
spec fn has_moved(tree: Tree, lengths: [Int]?, at: Int, demands: [Demand], next: [Demand]) -> Bool {
  tree.inward.get(at) is some(step)
    and demands.get(step.from) is some(behind)
    and demands.get(step.to) is some(ahead)
    and behind.moved(amount_at(lengths, step.link)) returns _
    and next
      == demands.with_item_at(step.to, ahead.plus(behind.moved(amount_at(lengths, step.link))))
}

proof fn covers_by_moving(
  tree: Tree,
  lengths: [Int]?,
  places: [Place],
  limit: Int,
  at: Int,
  hubs: [Int],
  demands: [Demand],
  next: [Demand],
) {
  require knows_sites(tree, lengths, places), has_moved(tree, lengths, at, demands, next)
  require is_covering(tree, lengths, places, limit, at, hubs, demands)

  spec step = tree.inward[at]
  spec length = amount_at(lengths, step.link)

  require if demands[step.from].unmet() is some(slack) {
    places[step.to].to_site is some(distance) and distance <= slack - length
  }

  claim is_covering(tree, lengths, places, limit, at + 1, hubs, next)

  spec to_hub = demands[step.from].to_hub else 0
  prove is_sound(tree, lengths, hubs, step.to, places[step.to], next[step.to]) by {
    crosses_length(tree, lengths, step, step.from)
    is_a_distance(tree, lengths, step.from, step.from)
    covers_via(tree, lengths, hubs, step.to, step.from, to_hub, to_hub + length)
  }

  prove every node in 0..places.size {
    if is_in_need(places, limit, node) {
      is_covered(tree, lengths, hubs, limit, node)
        or is_waiting(tree, lengths, limit, at + 1, next, node)
    }
  } by {
    moves_away(tree, lengths, at, node)
    covers_via(tree, lengths, hubs, node, step.from, to_hub, limit)
  }
}

proof fn ends_covered(
  tree: Tree,
  lengths: [Int]?,
  places: [Place],
  limit: Int,
  hubs: [Int],
  demands: [Demand],
) {
  require knows_sites(tree, lengths, places)
  require is_covering(tree, lengths, places, limit, tree.inward.size, hubs, demands)
  require demands[0].unmet() is none
  claim covers(tree, lengths, places, limit, hubs)

  prove every node in 0..places.size {
    if is_in_need(places, limit, node) { is_covered(tree, lengths, hubs, limit, node) }
  } by {
    ends_at_root(tree, node)
    covers_via(tree, lengths, hubs, node, 0, demands[0].to_hub else 0, limit)
  }
}
