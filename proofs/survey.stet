// What a survey knows, and what a plan is in its terms.

part of reroot

spec fn is_site_in(places: [Place], node: Int) -> Bool {
  places.get(node) is some(place) and place.is_site
}

spec fn is_in_need(places: [Place], limit: Int, node: Int) -> Bool {
  places.get(node) is some(place)
    and place.counts
    and not (place.to_open is some(distance) and distance <= limit)
}

spec fn has_nearest_site(tree: Tree, lengths: [Int]?, places: [Place], node: Int) -> Bool {
  places.get(node) is some(place)
    and (if place.to_site is some(distance) {
      place.site is some(site)
        and is_site_in(places, site)
        and distance == tree.distance(lengths, node, site)
        and distance >= 0
    } else {
      true
    })
    and every site in 0..places.size {
      if is_site_in(places, site) {
        is_at_most(place.to_site, tree.distance(lengths, node, site))
      }
    }
}

spec fn knows_sites(tree: Tree, lengths: [Int]?, places: [Place]) -> Bool {
  places.size == tree.node_count
    and has_size(lengths, tree.links.size)
    and has_no_negative(lengths)
    and every node in 0..places.size { has_nearest_site(tree, lengths, places, node) }
}

spec fn is_nearest_open(tree: Tree, lengths: [Int]?, open: [Int], node: Int, found: Int?) -> Bool {
  (if found is some(distance) { is_covered(tree, lengths, open, distance, node) } else { true })
    and every hub in open { is_at_most(found, tree.distance(lengths, node, hub)) }
}

spec fn is_survey(
  tree: Tree,
  lengths: [Int]?,
  weights: [Int]?,
  open: [Int],
  sites: [Int]?,
  places: [Place],
) -> Bool {
  places.size == tree.node_count and every node, place in places {
    place.counts == (amount_at(weights, node) > 0)
      and place.is_site == is_allowed(tree, sites, node)
      and is_nearest_open(tree, lengths, open, node, place.to_open)
  }
}

proof fn surveys_sites(
  tree: Tree,
  lengths: [Int]?,
  is_site: [Bool],
  routes: [Route?],
  places: [Place],
) {
  require has_no_negative(lengths), are_shortest_or_too_long(tree, is_site, lengths, routes)
  require is_site.size == tree.node_count, places.size == tree.node_count
  require every node, place in places {
    place.is_site == is_site[node]
      and place.to_site == routes[node]?.journey
      and place.site == routes[node]?.hub
  }

  claim every node in 0..places.size { has_nearest_site(tree, lengths, places, node) }
}

// Whether no node is out of reach.
spec fn can_cover(tree: Tree, lengths: [Int]?, places: [Place], limit: Int) -> Bool {
  knows_sites(tree, lengths, places)
    and 0 <= limit <= Int.max_value()
    and every node, place in places {
      if is_in_need(places, limit, node) { place.to_site is some(distance) and distance <= limit }
    }
}

// Whether some new hubs are at sites, and keep to a limit.
spec fn covers(tree: Tree, lengths: [Int]?, places: [Place], limit: Int, hubs: [Int]) -> Bool {
  (every hub in hubs { is_site_in(places, hub) }) and every node in 0..places.size {
    if is_in_need(places, limit, node) { is_covered(tree, lengths, hubs, limit, node) }
  }
}
