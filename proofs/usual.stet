// Why a node gets its first choice, unless a node on the way has another.

part of reroot

// The next node on the way gets that hub, so this one can join it.
proof fn gets_first_choice(
  tree: Tree,
  hubs: [Int],
  lengths: [Int]?,
  usual_hubs: [Int?]?,
  routes: [Route],
  node: Int,
  hub: Int,
) {
  require are_shortest(tree, hubs, lengths, routes)
  require join_best_areas(tree, hubs, lengths, usual_hubs, routes)
  require 0 <= node < tree.node_count, 0 <= hub < tree.node_count
  require is_agreed(tree, hubs, lengths, usual_hubs, node, hub)
  decreases tree.distance(none, node, hub)
  claim routes[node].hub == hub

  prove is_on_the_way(tree, node, node, hub)
  prove is_first_choice(tree, hubs, lengths, usual_hubs, node, hub)

  if node != hub {
    steps_toward(tree, lengths, node, hub)
    spec link = link_toward(tree, node, hub)
    spec next = other_end(tree.links[link], node)

    gets_first_choice(tree, hubs, lengths, usual_hubs, routes, next, hub)
  }
}

proof fn first_choices_are_kept(
  tree: Tree,
  hubs: [Int],
  lengths: [Int]?,
  usual_hubs: [Int?]?,
  routes: [Route],
) {
  require every hub in hubs { 0 <= hub < tree.node_count }
  require are_shortest(tree, hubs, lengths, routes)
  require join_best_areas(tree, hubs, lengths, usual_hubs, routes)
  claim keep_first_choices(tree, hubs, lengths, usual_hubs, routes) by {
    prove every node, route in routes {
      every hub in hubs {
        if is_agreed(tree, hubs, lengths, usual_hubs, node, hub) { route.hub == hub }
      }
    } by {
      gets_first_choice(tree, hubs, lengths, usual_hubs, routes, node, hub)
    }
  }
}

// With no usual hubs, the lowest of a node's nearest hubs is the first choice of every node on the
// way there, since a hub that one of them preferred would be as near to this node.
proof fn gets_lowest(
  tree: Tree,
  hubs: [Int],
  lengths: [Int]?,
  usual_hubs: [Int?]?,
  routes: [Route],
  node: Int,
  hub: Int,
) {
  require has_no_negative(lengths), has_no_usual(tree, usual_hubs), 0 <= node < tree.node_count
  require every other in hubs { 0 <= other < tree.node_count }
  require are_shortest(tree, hubs, lengths, routes)
  require keep_first_choices(tree, hubs, lengths, usual_hubs, routes)
  require hubs.has(hub), tree.distance(lengths, node, hub) == routes[node].journey
  decreases hub
  claim routes[node].hub <= hub

  spec journey = routes[node].journey
  if hubs.find_where(other => other < hub and tree.distance(lengths, node, other) == journey)
      is some(at) {
    gets_lowest(tree, hubs, lengths, usual_hubs, routes, node, hubs[at])
  } else {
    prove every stop in 0..tree.node_count {
      if is_on_the_way(tree, node, stop, hub) {
        is_first_choice(tree, hubs, lengths, usual_hubs, stop, hub)
      }
    } by {
      no_shortcut(tree, lengths, node, stop, hub)
      prove every other in hubs {
        is_no_worse(
          none,
          tree.distance(lengths, stop, hub),
          hub,
          tree.distance(lengths, stop, other),
          other,
        )
      } by {
        no_shortcut(tree, lengths, node, stop, other)
      }
    }
  }
}

proof fn lowest_win_ties(
  tree: Tree,
  hubs: [Int],
  lengths: [Int]?,
  usual_hubs: [Int?]?,
  routes: [Route],
) {
  require has_no_negative(lengths), has_no_usual(tree, usual_hubs)
  require every hub in hubs { 0 <= hub < tree.node_count }
  require are_shortest(tree, hubs, lengths, routes)
  require keep_first_choices(tree, hubs, lengths, usual_hubs, routes)
  claim ties_go_to_lowest(tree, hubs, lengths, routes) by {
    prove every node, route in routes {
      every hub in hubs {
        if tree.distance(lengths, node, hub) == route.journey { route.hub <= hub }
      }
    } by {
      gets_lowest(tree, hubs, lengths, usual_hubs, routes, node, hub)
    }
  }
}

// A stop on a node's route has the same hub.
proof fn shares_hub_with_stop(tree: Tree, routes: [Route], node: Int, stop: Int) {
  require routes.size == tree.node_count, stay_in_areas(tree, routes)
  require 0 <= node < tree.node_count, 0 <= stop < tree.node_count
  require is_on_the_way(tree, node, stop, routes[node].hub)
  claim routes[stop].hub == routes[node].hub

  if stop != node { steps_toward(tree, none, stop, node) }
}

// If a node's present hub is still among its nearest, the same goes for every node on the way, and
// so it's the first choice of them all.
internal proof fn moves_only_if_nearer(
  tree: Tree,
  hubs: [Int],
  more_hubs: [Int],
  lengths: [Int]?,
  present: [Int?]?,
  before: [Route],
  after: [Route],
  node: Int,
) {
  require has_no_negative(lengths), 0 <= node < tree.node_count
  require every hub in hubs { 0 <= hub < tree.node_count and more_hubs.has(hub) }
  require are_shortest(tree, hubs, lengths, before), stay_in_areas(tree, before)
  require every other, route in before { usual_at(present, other) == route.hub }
  require are_shortest(tree, more_hubs, lengths, after)
  require keep_first_choices(tree, more_hubs, lengths, present, after)
  claim (after[node].hub != before[node].hub) == (after[node].journey < before[node].journey)

  spec hub = before[node].hub
  if after[node].journey >= before[node].journey {
    prove every stop in 0..tree.node_count {
      if is_on_the_way(tree, node, stop, hub) {
        is_first_choice(tree, more_hubs, lengths, present, stop, hub)
      }
    } by {
      shares_hub_with_stop(tree, before, node, stop)
      no_shortcut(tree, lengths, node, stop, hub)
      prove every other in more_hubs {
        tree.distance(lengths, stop, hub) <= tree.distance(lengths, stop, other)
      } by {
        no_shortcut(tree, lengths, node, stop, other)
      }
    }
  }
}
