// The terms that the package's claims are written in. None of this is compiled.

part of reroot

// Whether a crossing goes from one end of its link to the other.
pub spec fn follows_link(links: [(Int, Int)], crossing: Crossing) -> Bool {
  Crossing { link, from, to } = crossing
  link < links.size and (links[link] == (from, to) or links[link] == (to, from))
}

// Whether a walk comes back to where it began, without using any link twice.
pub spec fn is_loop(links: [(Int, Int)], walk: [Crossing]) -> Bool {
  walk.size > 0
    and walk[walk.size - 1].to == walk[0].from
    and (every i in 1..walk.size { walk[i - 1].to == walk[i].from })
    and (every step in walk { follows_link(links, step) })
    and walk.all_distinct(step => step.link)
}

// Whether the nodes that are marked are cut off from node 0, with no link to one that isn't marked.
pub spec fn is_island(links: [(Int, Int)], is_marked: [Bool]) -> Bool {
  is_marked.has(true)
    and not is_marked[0]
    and every ends in links { is_marked.get(ends.0) == is_marked.get(ends.1) }
}

// A slip in either definition could make it match nothing, and then ruling it out would be no use.
pub proof fn loops_and_islands_exist() {
  claim is_loop([(0, 0)], [Crossing { link: 0, from: 0, to: 0 }])
  claim is_loop(
    [(0, 1), (2, 1), (2, 0)],
    [
      Crossing { link: 0, from: 0, to: 1 },
      Crossing { link: 1, from: 1, to: 2 },
      Crossing { link: 2, from: 2, to: 0 },
    ],
  )
  claim is_island([(0, 1), (2, 3)], [false, false, true, true])
}
