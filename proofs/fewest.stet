// Why the planning pass builds the fewest hubs. Each is built for a node, its witness, and no site
// is within the limit of two witnesses. So any plan needs a hub for each of them.

part of reroot

spec data Evidence {
  witnesses: List<Int>,  // For each hub, the node that couldn't wait any longer.
  neediest: List<Int>,   // For each demand, the waiting node that has the least slack.
}

spec fn can_serve(
  tree: Tree,
  lengths: [Int]?,
  places: [Place],
  limit: Int,
  site: Int,
  node: Int,
) -> Bool {
  is_site_in(places, site) and tree.distance(lengths, node, site) <= limit
}

// Whether a site could serve one of the witnesses.
spec fn is_taken(
  tree: Tree,
  lengths: [Int]?,
  places: [Place],
  limit: Int,
  witnesses: [Int],
  site: Int,
) -> Bool {
  any witness in witnesses { can_serve(tree, lengths, places, limit, site, witness) }
}

spec fn are_witnesses(
  tree: Tree,
  lengths: [Int]?,
  places: [Place],
  limit: Int,
  witnesses: [Int],
  hubs: [Int],
) -> Bool {
  witnesses.size == hubs.size
    and (every i, witness in witnesses {
      is_in_need(places, limit, witness)
        and can_serve(tree, lengths, places, limit, hubs[i], witness)
    })
    and every site in 0..places.size {
      every j in 0..witnesses.size {
        every i in 0..j {
          not (can_serve(tree, lengths, places, limit, site, witnesses[i])
            and can_serve(tree, lengths, places, limit, site, witnesses[j]))
        }
      }
    }
}

// Whether a hub is at least as near as this site to where the site's demand is.
spec fn is_matched(tree: Tree, lengths: [Int]?, at: Int, demands: [Demand], site: Int) -> Bool {
  place = gathered_at(tree, at, site)
  demands.get(place) is some(demand)
    and is_at_most(demand.to_hub, tree.distance(lengths, site, place))
}

// Whether the slack at a node comes from this waiting node, and is enough to reach each taken site
// that has been gathered there and could serve it.
spec fn is_neediest(
  tree: Tree,
  lengths: [Int]?,
  places: [Place],
  limit: Int,
  at: Int,
  witnesses: [Int],
  node: Int,
  slack: Int,
  waiting: Int,
) -> Bool {
  is_in_need(places, limit, waiting)
    and gathered_at(tree, at, waiting) == node
    and tree.distance(lengths, waiting, node) + slack == limit
    and every site in 0..places.size {
      if gathered_at(tree, at, site) == node
          and is_taken(tree, lengths, places, limit, witnesses, site)
          and tree.distance(lengths, waiting, site) <= limit {
        tree.distance(lengths, site, node) <= slack
      }
    }
}

spec fn is_thrifty(
  tree: Tree,
  lengths: [Int]?,
  places: [Place],
  limit: Int,
  at: Int,
  hubs: [Int],
  demands: [Demand],
  evidence: Evidence,
) -> Bool {
  Evidence { witnesses, neediest } = evidence
  demands.size == places.size
    and neediest.size == places.size
    and are_witnesses(tree, lengths, places, limit, witnesses, hubs)
    and (every site in 0..places.size {
      if is_taken(tree, lengths, places, limit, witnesses, site) {
        is_matched(tree, lengths, at, demands, site)
      }
    })
    and every node, demand in demands {
      if not has_been_left(tree, at, node) and demand.slack is some(slack) {
        is_neediest(tree, lengths, places, limit, at, witnesses, node, slack, neediest[node])
      }
    }
}

proof fn starts_thrifty(
  tree: Tree,
  lengths: [Int]?,
  places: [Place],
  limit: Int,
  demands: [Demand],
) {
  require knows_sites(tree, lengths, places), are_first_demands(places, limit, demands)

  spec evidence = Evidence { witnesses: [], neediest: range_list(0, places.size) }
  claim is_thrifty(tree, lengths, places, limit, 0, [], demands, evidence)
}

// Whether the nodes that wait here can't go on, since this is node 0 at the end, or since no site
// is near enough to the next node.
spec fn must_build(
  tree: Tree,
  lengths: [Int]?,
  places: [Place],
  at: Int,
  node: Int,
  slack: Int,
) -> Bool {
  step = tree.inward.get(at) else return node == 0
  step.from == node
    and not (places.get(step.to)?.to_site is some(distance)
      and distance <= slack - amount_at(lengths, step.link))
}

// Then each site that could serve the neediest of them has been gathered here.
proof fn is_cornered(
  tree: Tree,
  lengths: [Int]?,
  places: [Place],
  at: Int,
  node: Int,
  slack: Int,
  waiting: Int,
  site: Int,
) {
  require knows_sites(tree, lengths, places), 0 <= at <= tree.inward.size, fits(slack)
  require must_build(tree, lengths, places, at, node, slack)
  require 0 <= waiting < tree.node_count, gathered_at(tree, at, waiting) == node
  claim if is_site_in(places, site)
      and tree.distance(lengths, waiting, site) <= tree.distance(lengths, waiting, node) + slack {
    gathered_at(tree, at, site) == node
  }

  if is_site_in(places, site) and gathered_at(tree, at, site) != node {
    ends_at_root(tree, site)

    spec step = tree.inward[at]
    gathers_side(tree, at, waiting)
    gathers_side(tree, at, site)
    moves_away(tree, lengths, at, waiting)
    passes_end(tree, lengths, step.link, waiting, step.to, site)
  }
}

spec fn Evidence.after_building(self, node: Int) -> Evidence {
  Evidence { witnesses: @witnesses + [@neediest.get(node) else 0], neediest: @neediest }
}

proof fn takes_more(
  tree: Tree,
  lengths: [Int]?,
  places: [Place],
  limit: Int,
  witnesses: [Int],
  waiting: Int,
) {
  claim every site in 0..places.size {
    is_taken(tree, lengths, places, limit, witnesses + [waiting], site)
      == (is_taken(tree, lengths, places, limit, witnesses, site)
        or can_serve(tree, lengths, places, limit, site, waiting))
  }
}

proof fn builds_thriftily(
  tree: Tree,
  lengths: [Int]?,
  places: [Place],
  limit: Int,
  at: Int,
  hubs: [Int],
  demands: [Demand],
  evidence: Evidence,
  node: Int,
) {
  require knows_sites(tree, lengths, places),
    0 <= node < tree.node_count,
    0 <= at <= tree.inward.size
  require is_thrifty(tree, lengths, places, limit, at, hubs, demands, evidence)
  require is_sound(tree, lengths, hubs, node, places[node], demands[node])
  require demands[node].unmet() is some(left) and must_build(tree, lengths, places, at, node, left)

  spec hub = places[node].site else 0
  spec next = after_building(places, demands, node)
  claim is_thrifty(
    tree,
    lengths,
    places,
    limit,
    at,
    hubs + [hub],
    next,
    evidence.after_building(node),
  )

  spec (waiting, slack) = (evidence.neediest[node], demands[node].slack else 0)
  spec witnesses = evidence.witnesses + [waiting]
  takes_more(tree, lengths, places, limit, evidence.witnesses, waiting)

  // If a taken site could serve it, then so could the hub that matches that site.
  prove every site in 0..places.size {
    if can_serve(tree, lengths, places, limit, site, waiting) {
      gathered_at(tree, at, site) == node
        and not is_taken(tree, lengths, places, limit, evidence.witnesses, site)
    }
  } by {
    is_cornered(tree, lengths, places, at, node, slack, waiting, site)
  }

  prove are_witnesses(tree, lengths, places, limit, witnesses, hubs + [hub]) by {
    no_shortcut(tree, lengths, waiting, node, hub)
  }

  prove every site in 0..places.size {
    if is_taken(tree, lengths, places, limit, witnesses, site) {
      is_matched(tree, lengths, at, next, site)
    }
  } by {
    is_a_distance(tree, lengths, site, node)
  }
}

spec fn Evidence.after_moving(self, step: Crossing, demands: [Demand], next: [Demand]) -> Evidence {
  require step.from < @neediest.size, step.to < @neediest.size

  if next.get(step.to)?.slack == demands.get(step.to)?.slack { return self }
  Evidence {
    witnesses: @witnesses,
    neediest: @neediest.with_item_at(step.to, @neediest[step.from]),
  }
}

// The way between nodes that were gathered at the two ends of a link is through its inner end.
proof fn meets_at_end(tree: Tree, lengths: [Int]?, at: Int, a: Int, b: Int) {
  require 0 <= at < tree.inward.size, has_no_negative(lengths)
  require 0 <= a < tree.node_count, 0 <= b < tree.node_count

  spec step = tree.inward[at]
  claim if (gathered_at(tree, at, a) == step.from) != (gathered_at(tree, at, b) == step.from) {
    tree.distance(lengths, a, b)
      == tree.distance(lengths, a, step.to) + tree.distance(lengths, b, step.to)
  }

  gathers_side(tree, at, a)
  is_a_distance(tree, lengths, b, step.to)
  if separates(tree.links, step.link, a, b) { passes_end(tree, lengths, step.link, a, step.to, b) }
}

proof fn moves_thriftily(
  tree: Tree,
  lengths: [Int]?,
  places: [Place],
  limit: Int,
  at: Int,
  hubs: [Int],
  demands: [Demand],
  evidence: Evidence,
  next: [Demand],
) {
  require knows_sites(tree, lengths, places), has_moved(tree, lengths, at, demands, next)
  require is_thrifty(tree, lengths, places, limit, at, hubs, demands, evidence)

  spec step = tree.inward[at]
  spec after = evidence.after_moving(step, demands, next)
  claim is_thrifty(tree, lengths, places, limit, at + 1, hubs, next, after)

  spec witnesses = evidence.witnesses
  prove every site in 0..places.size {
    if is_taken(tree, lengths, places, limit, witnesses, site) {
      is_matched(tree, lengths, at + 1, next, site)
    }
  } by {
    moves_away(tree, lengths, at, site)
  }

  if next[step.to].slack is some(slack) {
    spec waiting = after.neediest[step.to]
    prove every site in 0..places.size {
      if gathered_at(tree, at + 1, site) == step.to
          and is_taken(tree, lengths, places, limit, witnesses, site)
          and tree.distance(lengths, waiting, site) <= limit {
        tree.distance(lengths, site, step.to) <= slack
      }
    } by {
      meets_at_end(tree, lengths, at, waiting, site)
    }
  }
}

// Whether no fewer hubs would do, and none is listed twice.
spec fn are_fewest(tree: Tree, lengths: [Int]?, places: [Place], limit: Int, hubs: [Int]) -> Bool {
  hubs.all_distinct(hub => hub) and every other: List<Int> {
    if covers(tree, lengths, places, limit, other) { other.size >= hubs.size }
  }
}

// Where some hubs have the first that's within a limit of a node.
spec fn first_within(tree: Tree, lengths: [Int]?, hubs: [Int], limit: Int, node: Int) -> Int {
  claim if is_covered(tree, lengths, hubs, limit, node) {
    0 <= result < hubs.size and tree.distance(lengths, node, hubs[result]) <= limit
  }

  hubs.find_where(hub => tree.distance(lengths, node, hub) <= limit) else -1
}

proof fn witnesses_show_fewest(
  tree: Tree,
  lengths: [Int]?,
  places: [Place],
  limit: Int,
  witnesses: [Int],
  hubs: [Int],
) {
  require are_witnesses(tree, lengths, places, limit, witnesses, hubs)
  claim are_fewest(tree, lengths, places, limit, hubs)

  prove every other: List<Int> {
    if covers(tree, lengths, places, limit, other) { other.size >= hubs.size }
  } by {
    pigeonhole_in_range(
      witnesses,
      witness => first_within(tree, lengths, other, limit, witness),
      0,
      other.size,
    )
  }
}
