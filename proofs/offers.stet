// Why two passes of offers leave no node with a reason to change its route.

part of reroot

spec fn found_at(routes: [Route?], node: Int) -> Route? { routes.get(node) else none }

spec fn starts_by(routes: [Route?], node: Int, link: Int) -> Bool {
  found_at(routes, node) is some(route) and route.first_link == link
}

// Whether a node wouldn't give up what it has found for this journey to this hub.
spec fn is_content(found: Route?, usual: Int?, journey: Int, hub: Int) -> Bool {
  if found is some(route) {
    is_no_worse(usual, route.journey, route.hub, journey, hub)
  } else {
    not fits(journey)
  }
}

// Whether each route really leads to a hub, and no hub would do better to serve itself.
spec fn are_sound(
  tree: Tree,
  is_hub: [Bool],
  lengths: [Int]?,
  usual_hubs: [Int?]?,
  routes: [Route?],
) -> Bool {
  routes.size == tree.node_count
    and is_hub.size == tree.node_count
    and every node, found in routes {
      (if found is some(route) {
        is_hub.get(route.hub) == true and follows_path(tree, lengths, node, route)
      } else {
        true
      }) and (not is_hub[node] or is_content(found, usual_at(usual_hubs, node), 0, node))
    }
}

// Whether `to` has taken or turned down the route that `from` has now.
spec fn is_settled(
  lengths: [Int]?,
  usual_hubs: [Int?]?,
  routes: [Route?],
  link: Int,
  from: Int,
  to: Int,
) -> Bool {
  if found_at(routes, from) is some(onward) and onward.first_link != link {
    journey = onward.journey + amount_at(lengths, link)
    is_content(found_at(routes, to), usual_at(usual_hubs, to), journey, onward.hub)
      and (not starts_by(routes, to, link) or found_at(routes, to)?.hub == onward.hub)
  } else {
    not starts_by(routes, to, link)
  }
}

// The first `inward` of the tree's crossings are settled toward node 0, and those from `outward` on
// are settled away from it too. No route starts by a link that it hasn't been offered.
spec fn are_offered(
  tree: Tree,
  lengths: [Int]?,
  usual_hubs: [Int?]?,
  routes: [Route?],
  inward: Int,
  outward: Int,
) -> Bool {
  every at, step in tree.inward {
    (if at < inward {
      is_settled(lengths, usual_hubs, routes, step.link, step.from, step.to)
    } else {
      not starts_by(routes, step.to, step.link)
    })
      and if at >= outward {
        is_settled(lengths, usual_hubs, routes, step.link, step.to, step.from)
      } else {
        not starts_by(routes, step.from, step.link)
      }
  }
}

spec fn are_settled(tree: Tree, lengths: [Int]?, usual_hubs: [Int?]?, routes: [Route?]) -> Bool {
  every link, (a, b) in tree.links {
    is_settled(lengths, usual_hubs, routes, link, a, b)
      and is_settled(lengths, usual_hubs, routes, link, b, a)
  }
}

// Whether `after` is what an offer along a link leaves.
spec fn is_offer(
  lengths: [Int]?,
  usual_hubs: [Int?]?,
  before: [Route?],
  after: [Route?],
  link: Int,
  from: Int,
  to: Int,
) -> Bool {
  (had, has) = (found_at(before, to), found_at(after, to))
  usual = usual_at(usual_hubs, to)
  after.size == before.size
    and (every node, found in before { node == to or after[node] == found })
    and if found_at(before, from) is some(onward) and onward.first_link != link {
      journey = onward.journey + amount_at(lengths, link)
      (has == had and is_content(had, usual, journey, onward.hub))
        or (has is some(taken)
          and taken.hub == onward.hub
          and taken.journey == journey
          and taken.first_link == link
          and (had is not some(left) or is_content(has, usual, left.journey, left.hub)))
    } else {
      has == had
    }
}

// A route that doesn't start by a link doesn't cross it later, so it can be extended over it.
proof fn stays_sound(
  tree: Tree,
  is_hub: [Bool],
  lengths: [Int]?,
  usual_hubs: [Int?]?,
  before: [Route?],
  after: [Route?],
  crossing: Crossing,
) {
  spec (link, from, to) = (crossing.link, crossing.from, crossing.to)

  require follows_link(tree.links, crossing), are_sound(tree, is_hub, lengths, usual_hubs, before)
  require is_offer(lengths, usual_hubs, before, after, link, from, to)

  claim are_sound(tree, is_hub, lengths, usual_hubs, after)

  if found_at(before, from) is some(onward) {
    crosses_length(tree, lengths, crossing, onward.hub)
    if onward.first_link is some(first) { one_link_leads(tree, first, link, from, onward.hub) }
  }
}

proof fn offers_inward(
  tree: Tree,
  lengths: [Int]?,
  usual_hubs: [Int?]?,
  before: [Route?],
  after: [Route?],
  at: Int,
) {
  require 0 <= at < tree.inward.size, before.size == tree.node_count
  require are_offered(tree, lengths, usual_hubs, before, at, tree.inward.size)

  spec step = tree.inward[at]

  require is_offer(lengths, usual_hubs, before, after, step.link, step.from, step.to)

  claim are_offered(tree, lengths, usual_hubs, after, at + 1, tree.inward.size)
}

proof fn offers_outward(
  tree: Tree,
  lengths: [Int]?,
  usual_hubs: [Int?]?,
  before: [Route?],
  after: [Route?],
  at: Int,
) {
  require 0 <= at < tree.inward.size, before.size == tree.node_count
  require are_offered(tree, lengths, usual_hubs, before, tree.inward.size, at + 1)

  spec step = tree.inward[at]

  require is_offer(lengths, usual_hubs, before, after, step.link, step.to, step.from)

  claim are_offered(tree, lengths, usual_hubs, after, tree.inward.size, at)
}

proof fn ends_settled(tree: Tree, lengths: [Int]?, usual_hubs: [Int?]?, routes: [Route?]) {
  require are_offered(tree, lengths, usual_hubs, routes, tree.inward.size, 0)
  claim are_settled(tree, lengths, usual_hubs, routes)

  crosses_every_link(tree.links, tree.inward, 0)
}
