// A caller's mistakes panic, and never get an answer.
import sim
import tasks
import ./shapes { line, most }

fn panics<T: Owned + Copy, E: Copy>(call: concurrent fn() -> T fails E) -> Bool fails E {
  sim.allow_panics(1)
  _ = tasks.isolated(f: call) catch tasks.StopReport(report) { return report.reason == :panic }
  false
}

fn ones(size: Int) -> List<Int> { List.filled(size, 1) }

test "a list panics unless it has one item for each link, or for each node" {
  tree = each(line(1), line(3))
  size = each(0..=4)
  expect panics(() => tree.total_distances(ones(size))) == (size != tree.links.size)
  expect panics(() => tree.farthest_nodes(ones(size))) == (size != tree.links.size)
  expect panics(() => tree.total_distances(weights: ones(size))) == (size != tree.node_count)
  expect panics(() => tree.traffic(ones(size))) == (size != tree.node_count)
  expect panics(() => tree.rooted_at_lowest(ones(size))) == (size != tree.node_count)
  expect panics(() => tree.serve([0], ones(size))) == (size != tree.links.size)
  expect panics(() => tree.serve([0], weights: ones(size))) == (size != tree.node_count)
  usual_hubs = List<Int?>.filled(size, none)
  expect panics(() => tree.serve([0], usual_hubs: usual_hubs)) == (size != tree.node_count)
  expect panics(() => tree.plan_for_limit(1, ones(size))) == (size != tree.links.size)
  expect panics(() => tree.plan_for_limit(1, weights: ones(size))) == (size != tree.node_count)
  expect panics(() => tree.plan_for_budget(1, ones(size))) == (size != tree.links.size)
  expect panics(() => tree.plan_for_budget(1, weights: ones(size))) == (size != tree.node_count)
}

test "a root panics unless it's a node" {
  root = each(Int.min_value(), -1, 0, 2, 3, most)
  tree = line(3)
  expect panics(() => tree.rooted_at(root)) == not (0 <= root < 3)
}

test "a hub or a site panics unless it's a node" {
  node = each(Int.min_value(), -1, 0, 2, 3, most)
  tree = line(3)
  expect panics(() => tree.serve([1, node])) == not (0 <= node < 3)
  expect panics(() => tree.serve([1], usual_hubs: [none, 1, node])) == not (0 <= node < 3)
  expect panics(() => tree.plan_for_limit(1, open: [1, node])) == not (0 <= node < 3)
  expect panics(() => tree.plan_for_limit(1, sites: [1, node])) == not (0 <= node < 3)
  expect panics(() => tree.plan_for_budget(1, open: [1, node])) == not (0 <= node < 3)
  expect panics(() => tree.plan_for_budget(1, sites: [1, node])) == not (0 <= node < 3)
}

test "a mistake panics even if the call would have failed" {
  tree = line(2)
  expect panics(() => tree.serve([2], [-1]))
  expect panics(() => tree.serve([], [1, 1]))
  expect panics(() => tree.serve([], usual_hubs: [none]))
  expect panics(() => tree.serve([0], [-1], usual_hubs: [none, 2]))
  expect panics(() => tree.plan_for_limit(-1, sites: [2]))
  expect panics(() => tree.plan_for_budget(-1, open: [2]))
}

test "a line of 5 panics for 4 usual hubs, or for one that's 5 or -1" {
  expect panics(() => line(5).serve([0, 4], usual_hubs: [0, 0, 0, 0]))
  expect panics(() => line(5).serve([0, 4], usual_hubs: [0, 0, 5, 0, 0]))
  expect panics(() => line(5).serve([0, 4], usual_hubs: [0, 0, -1, 0, 0]))
}
