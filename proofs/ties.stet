// Why the two passes of offers give each node the hub that the tie rule does. The rule compares
// exact distances, in no order of links, while the passes drop a route that's too long to fit.

part of reroot

// Each of the tree's crossings leads from a node to the one just above it.
proof fn leads_up(tree: Tree, at: Int) {
  require 0 <= at < tree.inward.size
  decreases tree.inward.size - at

  spec step = tree.inward[at]
  claim every earlier in 0..=at {
    not separates(tree.links, tree.inward[earlier].link, step.to, 0)
  }

  claim is_just_below(tree, step.from, step.to)

  crosses_one_cut(tree)
  removes_every_node(tree.links, tree.inward, 0)
  if tree.inward.find_where(other => other.from == step.to) is some(next) { leads_up(tree, next) }
  crosses_length(tree, none, step, 0)
}

// And there's a crossing for every such pair.
proof fn has_step_up(tree: Tree, lower: Int, upper: Int) {
  require is_just_below(tree, lower, upper)
  claim any step in tree.inward { step.from == lower and step.to == upper }

  crosses_every_link(tree.links, tree.inward, 0)
  if tree.inward.find_where(step => step.from == upper and step.to == lower) is some(at) {
    leads_up(tree, at)
  }
}

// Whether these are the routes that the inward pass leaves.
spec fn are_picked(
  tree: Tree,
  is_hub: [Bool],
  lengths: [Int]?,
  usual_hubs: [Int?]?,
  picked: [Route?],
) -> Bool {
  are_sound(tree, is_hub, lengths, usual_hubs, picked)
    and are_offered(tree, lengths, usual_hubs, picked, tree.inward.size, tree.inward.size)
}

// Whether each node has the route that it picked, or one that leads up and is no worse.
spec fn improve_on(tree: Tree, usual_hubs: [Int?]?, picked: [Route?], routes: [Route?]) -> Bool {
  found_at(routes, 0) == found_at(picked, 0) and every step in tree.inward {
    (had, has) = (found_at(picked, step.from), found_at(routes, step.from))
    usual = usual_at(usual_hubs, step.from)
    has == had
      or (starts_by(routes, step.from, step.link)
        and (had is not some(left) or is_content(has, usual, left.journey, left.hub)))
  }
}

spec fn come_from_picks(
  tree: Tree,
  is_hub: [Bool],
  lengths: [Int]?,
  usual_hubs: [Int?]?,
  routes: [Route?],
) -> Bool {
  any picked: List<Route?> {
    are_picked(tree, is_hub, lengths, usual_hubs, picked)
      and improve_on(tree, usual_hubs, picked, routes)
  }
}

proof fn keeps_improving(
  tree: Tree,
  lengths: [Int]?,
  usual_hubs: [Int?]?,
  picked: [Route?],
  before: [Route?],
  after: [Route?],
  at: Int,
) {
  require 0 <= at < tree.inward.size, before.size == tree.node_count
  require improve_on(tree, usual_hubs, picked, before)

  spec step = tree.inward[at]

  require is_offer(lengths, usual_hubs, before, after, step.link, step.to, step.from)

  claim improve_on(tree, usual_hubs, picked, after)
}

// A pick is one of the hubs that a node had to pick from, and none of them is better.
proof fn picks_best(rule: TieRule, node: Int, size: Int) {
  decreases size

  spec pick = rule.pick_among(node, size)
  claim pick is none or (pick == node and rule.hubs.has(node)) or any lower in 0..size {
    is_just_below(rule.tree, lower, node) and pick == rule.pick(lower)
  }

  claim if rule.hubs.has(node) { rule.better(node, pick, node) == pick }
  claim every lower in 0..size {
    if is_just_below(rule.tree, lower, node) { rule.better(node, pick, rule.pick(lower)) == pick }
  }

  if size > 0 { picks_best(rule, node, size - 1) }
}

// Whether a node's route leads to its pick, or it has none and no pick that's near enough to fit.
spec fn has_pick(rule: TieRule, picked: [Route?], node: Int) -> Bool {
  if found_at(picked, node) is some(route) {
    rule.pick(node) == route.hub
  } else {
    rule.pick(node) is not some(hub) or not fits(rule.tree.distance(rule.lengths, node, hub))
  }
}

// A node's pick is at or below it, so the node above is farther from it by just their link.
proof fn picks_below(rule: TieRule, at: Int) {
  spec tree = rule.tree

  require 0 <= at < tree.inward.size, every hub in rule.hubs { 0 <= hub < tree.node_count }
  decreases at

  spec step = tree.inward[at]
  claim if rule.pick(step.from) is some(hub) {
    0 <= hub < tree.node_count
      and separates(tree.links, step.link, step.to, hub)
      and tree.distance(rule.lengths, step.to, hub)
        == tree.distance(rule.lengths, step.from, hub) + amount_at(rule.lengths, step.link)
  }

  if rule.pick(step.from) is some(hub) {
    picks_by_step(rule, step.from)
    if step_with_pick(rule, step.from) is some(earlier) {
      picks_below(rule, earlier)
      one_link_leads(tree, step.link, tree.inward[earlier].link, step.from, hub)
    }

    crosses_length(tree, rule.lengths, step, hub)
  }
}

// Where `inward` has the crossing that brings a node its pick.
spec fn step_with_pick(rule: TieRule, node: Int) -> Int? {
  rule.tree.inward.find_where(step => step.to == node and rule.pick(step.from) == rule.pick(node))
}

// A node picks itself, or else one of the tree's crossings brings it its pick.
proof fn picks_by_step(rule: TieRule, node: Int) {
  spec pick = rule.pick(node)
  claim pick is none
    or (pick == node and rule.hubs.has(node))
    or step_with_pick(rule, node) is not none

  picks_best(rule, node, rule.tree.node_count)
  prove every lower in 0..rule.tree.node_count {
    if is_just_below(rule.tree, lower, node) and pick == rule.pick(lower) {
      step_with_pick(rule, node) is not none
    }
  } by {
    has_step_up(rule.tree, lower, node)
  }
}

// The nodes just below have their picks, so a node's route and its pick are each as good as the
// other.
proof fn finds_pick(rule: TieRule, is_hub: [Bool], picked: [Route?], node: Int) {
  spec tree = rule.tree

  require are_marks_of(tree, rule.hubs, is_hub), has_no_negative(rule.lengths)
  require are_picked(tree, is_hub, rule.lengths, rule.usual_hubs, picked)
  require 0 <= node < tree.node_count
  decreases tree.node_count - depth_of(tree, node)

  claim has_pick(rule, picked, node)

  spec usual = usual_at(rule.usual_hubs, node)
  prove if rule.pick(node) is some(hub) {
    is_content(picked[node], usual, tree.distance(rule.lengths, node, hub), hub)
  } by {
    picks_by_step(rule, node)
    is_a_distance(tree, rule.lengths, node, node)
    if step_with_pick(rule, node) is some(at) {
      leads_up(tree, at)
      picks_below(rule, at)
      finds_pick(rule, is_hub, picked, tree.inward[at].from)
    }
  }

  if picked[node] is some(route) {
    prove rule.better(node, rule.pick(node), route.hub) == rule.pick(node) by {
      picks_best(rule, node, tree.node_count)
      crosses_every_link(tree.links, tree.inward, 0)
      if tree.inward.find_where(step => route.first_link == step.link) is some(at) {
        leads_up(tree, at)
        prove tree.inward[at].to == node
        finds_pick(rule, is_hub, picked, tree.inward[at].from)
      }
    }
  }
}

proof fn takes_better(
  rule: TieRule,
  is_hub: [Bool],
  picked: [Route?],
  found: [Route?],
  routes: [Route],
  node: Int,
  upper: Int,
) {
  spec (tree, lengths, usual_hubs) = (rule.tree, rule.lengths, rule.usual_hubs)

  require are_sound(tree, is_hub, lengths, usual_hubs, picked), has_pick(rule, picked, node)
  require are_sound(tree, is_hub, lengths, usual_hubs, found), are_all_found(found, routes)
  require are_settled(tree, lengths, usual_hubs, found), improve_on(tree, usual_hubs, picked, found)
  require is_just_below(tree, node, upper)

  claim hub_of(routes, node) == rule.better(node, rule.pick(node), hub_of(routes, upper))

  has_step_up(tree, node, upper)
  if tree.inward.find_where(step => step.from == node and step.to == upper) is some(at) {
    spec link = tree.inward[at].link
    spec onward = routes[upper]
    prove is_settled(lengths, usual_hubs, found, link, node, upper)
    prove is_settled(lengths, usual_hubs, found, link, upper, node)
    crosses_length(tree, lengths, tree.inward[at], onward.hub)
    if onward.first_link is some(first) { one_link_leads(tree, first, link, upper, onward.hub) }
  }
}

proof fn follows_tie_rule(rule: TieRule, is_hub: [Bool], found: [Route?], routes: [Route]) {
  spec (tree, lengths, usual_hubs) = (rule.tree, rule.lengths, rule.usual_hubs)

  require are_marks_of(tree, rule.hubs, is_hub), has_no_negative(lengths)
  require are_sound(tree, is_hub, lengths, usual_hubs, found), are_all_found(found, routes)
  require are_settled(tree, lengths, usual_hubs, found)
  require come_from_picks(tree, is_hub, lengths, usual_hubs, found)

  claim rule.is_followed(routes)

  prove every picked: List<Route?> {
    if are_picked(tree, is_hub, lengths, usual_hubs, picked)
        and improve_on(tree, usual_hubs, picked, found) {
      rule.is_followed(routes)
    }
  } by {
    finds_pick(rule, is_hub, picked, 0)
    prove every node in 0..tree.node_count, upper in 0..tree.node_count {
      if is_just_below(tree, node, upper) {
        hub_of(routes, node) == rule.better(node, rule.pick(node), hub_of(routes, upper))
      }
    } by {
      // The inward pass finds the node's pick, and the outward one offers it the hub from above.
      finds_pick(rule, is_hub, picked, node)
      takes_better(rule, is_hub, picked, found, routes, node, upper)
    }
  }
}
