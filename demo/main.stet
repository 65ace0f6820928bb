// Chooses the village in a valley where a clinic would save people the most travel, and then plans
// more clinics beside one that's already open.
import reroot { Crossing, Folded, Plan, Service, Tree, are_separate_folds, equals_separate_folds }

data Village { name: Text, people: Int }
data Road { ends: (Int, Int), km: Int }

const villages: List<Village> = [
  Village { name: "Ash", people: 900 },
  Village { name: "Bridge", people: 300 },
  Village { name: "Cross", people: 200 },
  Village { name: "Dale", people: 400 },
  Village { name: "Edge", people: 100 },
  Village { name: "Fell", people: 50 },
]

const roads: List<Road> = [
  Road { ends: (0, 1), km: 4 },
  Road { ends: (1, 2), km: 6 },
  Road { ends: (3, 1), km: 3 },
  Road { ends: (2, 4), km: 5 },
  Road { ends: (2, 5), km: 12 },
]

// A fold of our own. Each side of a road says how many people live on it.
fn count_people(tree: Tree, people: [Int]) -> Folded<Int> {
  claim are_separate_folds(
    tree,
    result,
    unchanged,
    wrapped_sum,
    (node, branches) => wrapped_count(people, node, branches),
  )

  counted = tree.fold<Int, Int>(
    (count, _) => count,
    (a, b) => a + b,
    (node, branches) => people[node] + (branches else 0),
  )

  proof equals_separate_folds(
    tree,
    counted,
    unchanged,
    wrapped_sum,
    (node, branches) => wrapped_count(people, node, branches),
  )
  counted
}

// The claim's separate folds use these. They agree with the closures, but never panic.
fn unchanged(count: Int, _crossing: Crossing) -> Int { count }
fn wrapped_sum(a: Int, b: Int) -> Int { a +% b }

fn wrapped_count(people: [Int], node: Int, branches: Int?) -> Int {
  (people.get(node) else 0) +% (branches else 0)
}

fn describe(plan: Plan) -> Text {
  names = plan.new_hubs.map(hub => villages[hub].name).join(" and ")
  "build in {names}, and the longest journey is {plan.longest_journey} km"
}

fn print_service(service: Service) {
  for area in service.areas {
    Console.print("The clinic in {villages[area.hub].name} serves {area.weight} people:")
    for node, route in service.routes {
      if route.hub == area.hub {
        Console.print("  {villages[node].name}, {route.journey} km away")
      }
    }
  }
}

fn main() {
  tree = Tree(villages.size, roads.map(road => road.ends))
  lengths = roads.map(road => road.km)
  people = villages.map(village => village.people)

  totals = tree.total_distances(lengths, people)
  for node, far in tree.farthest_nodes(lengths) {
    longest = "{far.distance} km from {villages[far.node].name}"
    Console.print("{villages[node].name}: {totals[node]} km for everyone, and {longest}")
  }

  rooted = tree.rooted_at_lowest(totals)
  Console.print("\nThe clinic goes in {villages[rooted.root].name}:")
  for node in rooted.order {
    indent = "  ".repeat(rooted.nodes[node].depth + 1)
    Console.print("{indent}{villages[node].name}")
  }

  counted = count_people(tree, people)
  Console.print("")
  for link, pairs in tree.traffic(people) {
    (a, b) = roads[link].ends
    (near, far) = counted.sides[link]
    Console.print("{villages[a].name}-{villages[b].name} joins {near} to {far}: {pairs} pairs")
  }

  open = [0]         // Ash has a clinic already,
  sites = [2, 3, 5]  // and there's land in Cross, Dale and Fell.
  one_more = tree.plan_for_budget(1, lengths, people, open, sites)
  Console.print("\nWith a clinic in Ash and money for one more, {describe(one_more)}.")

  within_ten = tree.plan_for_limit(10, lengths, people, open, sites)
  Console.print("To bring everyone within 10 km, {describe(within_ten)}.")
  print_service(tree.serve(open + within_ten.new_hubs, lengths, people))
}
