import random
import reroot { HubError, Plan, Tree }
import ./shapes { Scale, Shape, line, most, path_length, paths_from, random_amounts }
import ./shapes { random_nodes, shuffled_tree, valley, valley_km, valley_people }

const nobody: List<Int> = [0, 0, 0, 0, 0, 0]

fn plan(take new_hubs: List<Int>, longest_journey: Int) -> Plan {
  Plan { new_hubs, longest_journey }
}

test "the valley is planned for a limit" {
  expect valley().plan_for_limit(each(100, 12), valley_km, valley_people) == plan([2], 12)
  expect valley().plan_for_limit(11, valley_km, valley_people) == plan([2, 5], 10)
  tied = valley().plan_for_limit(5, valley_km, valley_people)
  expect tied == plan([1, 2, 5], 5) or tied == plan([1, 4, 5], 5)
  expect valley().plan_for_limit(0, valley_km, nobody) == plan([], 0)
  expect line(6).plan_for_limit(1) == plan([1, 4], 1)
}

test "a plan for a limit uses open hubs, and builds only at allowed sites" {
  expect valley().plan_for_limit(12, valley_km, valley_people, [0], [2, 3]) == plan([2], 12)
  expect valley().plan_for_limit(11, valley_km, valley_people, [0], [2, 3]) fails :out_of_reach(5)
  expect valley().plan_for_limit(4, valley_km, valley_people, [0], [2, 3]) fails :out_of_reach(4)

  without_last = [900, 300, 200, 400, 100, 0]
  expect valley().plan_for_limit(11, valley_km, without_last, [0], [2, 3]) == plan([2], 7)
  expect valley().plan_for_limit(15, valley_km, without_last, [0], [2, 3]) == plan([], 15)
}

test "a limit of 0 is met by any hub that's 0 away" {
  expect line(4).plan_for_limit(0, [0, 0, 0], sites: [2]) == plan([2], 0)
  expect line(4).plan_for_limit(0, [0, 0, 0], open: [3], sites: [2]) == plan([], 0)
}

test "a plan for a limit fails for the first reason that applies" {
  expect valley().plan_for_limit(-1, valley_km, valley_people) fails :negative_limit
  expect valley().plan_for_limit(-1, [4, 6, 3, -1, 12], valley_people) fails :negative_length(3)
  expect line(2).plan_for_limit(-1, [-1], [-1, 1]) fails :negative_length(0)
  expect line(2).plan_for_limit(-1, [1], [1, -1]) fails :negative_weight(1)
  expect line(2).plan_for_limit(Int.min_value(), sites: []) fails :negative_limit
  expect line(2).plan_for_limit(most, weights: [0, 1], sites: []) fails :out_of_reach(1)
  expect "{HubError.negative_limit}" == "the limit is negative"
  expect "{HubError.out_of_reach(4)}" == "node 4 has no open hub or allowed site within the limit"
}

test "no distance or weight is too large for a plan for a limit" {
  tied = line(4).plan_for_limit(1, [most, most, 1])
  expect tied == plan([0, 1, 2], 1) or tied == plan([0, 1, 3], 1)
  expect line(4).plan_for_limit(most, [most, most, 1], sites: [0]) fails :out_of_reach(2)
  expect line(3).plan_for_limit(most, [most, most], [most, most, most]) == plan([1], most)
}

test "the valley is planned for a budget" {
  expect valley().plan_for_budget(2, valley_km, valley_people) == plan([2, 5], 10)
  expect valley().plan_for_budget(4, valley_km, valley_people) == plan([1, 2, 4, 5], 4)
  expect valley().plan_for_budget(0, valley_km, valley_people, [0], [1, 2, 3, 4]) == plan([], 22)
  expect valley().plan_for_budget(100, valley_km, valley_people, [0], [1, 2, 3, 4]) == plan([2], 12)
  expect valley().plan_for_budget(0, valley_km, nobody) == plan([], 0)
  expect line(6).plan_for_budget(2) == plan([1, 4], 1)
}

test "a lone node that counts needs a budget of 1" {
  expect line(1).plan_for_budget(1, weights: [7]) == plan([0], 0)
  expect line(1).plan_for_budget(0, weights: [7]) fails :no_hub
}

test "a plan for a budget fails for the first reason that applies" {
  expect line(2).plan_for_budget(-1, [-1], [-1, 1]) fails :negative_length(0)
  expect line(2).plan_for_budget(-1, [1], [1, -1]) fails :negative_weight(1)
  expect line(2).plan_for_budget(each(-1, Int.min_value()), sites: []) fails :negative_budget
  expect valley().plan_for_budget(0, valley_km, valley_people) fails :no_hub
  expect line(4).plan_for_budget(1, [most, most, 1], sites: []) fails :no_hub
  expect line(4).plan_for_budget(1, [most, most, 1]) fails :too_large
  expect "{HubError.negative_budget}" == "the budget is negative"
}

test "a plan ignores total travel, which serving from its hubs gives" {
  (km, people) = ([10], [1, 100_000])
  expect line(2).plan_for_budget(1, km, people) == plan([0], 10)
  expect line(2).plan_for_limit(10, km, people) == plan([0], 10)
  expect line(2).serve([0], km, people).total_journey == 1_000_000
  expect line(2).serve([1], km, people).total_journey == 10
}

test "a plan can succeed where serving fails, for a node that doesn't count" {
  (km, people) = ([1, most], [5, 5, 0])
  expect line(3).plan_for_budget(1, km, people, sites: [0]) == plan([0], 1)
  expect line(3).serve([0], km, people) fails :too_large
  expect line(3).serve([1], km, people).total_journey == 5
}

test "a plan for a budget is only too large if its longest journey is" {
  expect line(3).plan_for_budget(1, [most, most], [most, most, most]) == plan([1], most)
  expect line(3).plan_for_budget(0, [most, most], [1, 1, 0], [0]) == plan([], most)
  expect line(3).plan_for_budget(0, [most, 1], open: [0]) fails :too_large
  expect line(3).plan_for_budget(most, [most, most]) == plan([0, 1, 2], 0)
}

// Few enough nodes to try every set of them.
type TinyCount = Int where 1 <= it <= 9

data Problem {
  tree: Tree,
  lengths: List<Int>,
  weights: List<Int>,
  open: List<Int>,
  sites: List<Int>?,
  distances: List<List<i128>>,
}

fn random_problem(shape: Shape, count: Int, scale: Scale, seed: u64) -> Problem {
  tree = shuffled_tree(shape, count, seed)
  var rng = random.new(seed)
  lengths = random_amounts(edit rng, count - 1, scale)
  weights = random_amounts(edit rng, count, scale)
  (open_count, site_count) = (max(rng.below(4) - 1, 0), rng.below(2 * count))
  open = random_nodes(edit rng, open_count, tree)
  sites: List<Int>? = if rng.chance(0.7) { random_nodes(edit rng, site_count, tree) } else { none }
  distances =
    List.filled_by(count, node => paths_from(tree, node).map(path => path_length(path, lengths)))

  Problem { tree, lengths, weights, open, sites, distances }
}

// The journey of a node that has no hub at all.
const endless: i128 = i128.max_value()

fn Problem.allowed(self) -> List<Int> {
  List.filled_by(@tree.node_count, node => node).filter(node => @sites?.has(node) else true)
}

// Each node's journey, or 0 if it doesn't count.
fn Problem.journeys(self, new_hubs: [Int]) -> List<i128> {
  List.filled_by(@tree.node_count, node => if @weights[node] > 0 {
    (@open + new_hubs).map(hub => @distances[node][hub]).min() else endless
  } else {
    i128(0)
  })
}

data Score { size: Int, longest: i128 }

fn Problem.score(self, new_hubs: [Int]) -> Score {
  Score { size: new_hubs.size, longest: @journeys(new_hubs).max() else 0 }
}

fn Problem.every_score(self) -> List<Score> {
  var choices: List<List<Int>> = [[]]
  for site in @allowed() { choices.append(choices.map(hubs => hubs + [site])) }
  choices.map(hubs => @score(hubs))
}

fn Problem.expect_best(self, found: Plan, best: Score) {
  expect @score(found.new_hubs) == best and found.longest_journey == best.longest
  expect found.new_hubs == @allowed().filter(site => found.new_hubs.has(site))
}

fn Problem.for_limit(self, limit: Int) -> Plan {
  @tree.plan_for_limit(limit, @lengths, @weights, @open, @sites)
}

fn Problem.for_budget(self, budget: Int) -> Plan {
  @tree.plan_for_budget(budget, @lengths, @weights, @open, @sites)
}

test "no choice of sites beats a plan for a limit" (shape: Shape, count: TinyCount, seed: u64) {
  problem = random_problem(shape, count, each(Scale.all), seed)
  scores = problem.every_score()

  // The answer can only change at a limit that's some plan's longest journey.
  edges = scores.flat_map(score => [score.longest - 1, score.longest]).filter_map(Int.of)
  for limit in Set.of(edges.filter(edge => edge >= 0) + [0, most]) {
    keeping = scores.filter(score => score.longest <= limit)
    if keeping.min_by(score => (score.size, score.longest)) is some(best) {
      problem.expect_best(problem.for_limit(limit), best)
    } else {
      first = problem.journeys(problem.allowed()).find_where(journey => journey > limit)
      expect problem.for_limit(limit) fails :out_of_reach(node) and node == first
    }
  }
}

test "no choice of sites beats a plan for a budget" (shape: Shape, count: TinyCount, seed: u64) {
  problem = random_problem(shape, count, each(Scale.all), seed)
  scores = problem.every_score()
  for budget in 0..=count + 1 {
    affordable = scores.filter(score => score.size <= budget)
    best = affordable.min_by(score => (score.longest, score.size)) else panic("0 is affordable")
    if best.longest == endless {
      expect problem.for_budget(budget) fails :no_hub
    } else if best.longest > most {
      expect problem.for_budget(budget) fails :too_large
    } else {
      problem.expect_best(problem.for_budget(budget), best)
    }
  }
}

fn Problem.with_lists_jumbled(self) -> Problem {
  Problem { ..self, open: @open.reversed() + @open, sites: @allowed().reversed() + @allowed() }
}

test "order and repeats in open hubs and sites make no difference to a plan" (
  shape: Shape,
  count: TinyCount,
  seed: u64,
) {
  problem = random_problem(shape, count, :tiny, seed)
  jumbled = problem.with_lists_jumbled()
  limit = Int.of(problem.score(problem.allowed()).longest) else return
  expect jumbled.for_limit(limit) == problem.for_limit(limit)
  expect jumbled.for_budget(2) == problem.for_budget(2)
}
