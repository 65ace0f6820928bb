// Why a node gets its first choice, unless a node on the way has another.

part of reroot

// The next node on the way gets that hub, so this one can join it.
proof fn gets_first_choice(
  tree: Tree,
  hubs: [Int],
  lengths: [Int]?,
  usual_hubs: [Int?]?,
  routes: [Route],
  node: Int,
  hub: Int,
) {
  require are_shortest(tree, hubs, lengths, routes)
  require join_best_areas(tree, hubs, lengths, usual_hubs, routes)
  require 0 <= node < tree.node_count, 0 <= hub < tree.node_count
  require is_agreed(tree, hubs, lengths, usual_hubs, node, hub)
  decreases tree.distance(none, node, hub)
  claim routes[node].hub == hub

  prove is_on_the_way(tree, node, node, hub)
  prove is_first_choice(tree, hubs, lengths, usual_hubs, node, hub)

  if node != hub {
    steps_toward(tree, lengths, node, hub)
    spec link = link_toward(tree, node, hub)
    spec next = other_end(tree.links[link], node)

    gets_first_choice(tree, hubs, lengths, usual_hubs, routes, next, hub)
  }
}

proof fn first_choices_are_kept(
  tree: Tree,
  hubs: [Int],
  lengths: [Int]?,
  usual_hubs: [Int?]?,
  routes: [Route],
) {
  require every hub in hubs { 0 <= hub < tree.node_count }
  require are_shortest(tree, hubs, lengths, routes)
  require join_best_areas(tree, hubs, lengths, usual_hubs, routes)
  claim keep_first_choices(tree, hubs, lengths, usual_hubs, routes) by {
    prove every node, route in routes {
      every hub in hubs {
        if is_agreed(tree, hubs, lengths, usual_hubs, node, hub) { route.hub == hub }
      }
    } by {
      gets_first_choice(tree, hubs, lengths, usual_hubs, routes, node, hub)
    }
  }
}
