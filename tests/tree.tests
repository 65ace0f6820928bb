import reroot { NotATree, Tree }
import ./shapes { most }

test "a tree keeps its links as they were given" {
  tree = Tree(4, [(2, 1), (0, 1), (1, 3)])
  expect tree.node_count == 4 and tree.links == [(2, 1), (0, 1), (1, 3)]
}

expect Tree(1, []) succeeds
expect Tree(0, []) fails :no_nodes
expect Tree(Int.min_value(), [(0, 1)]) fails :no_nodes
expect Tree(3, [(0, 1), (1, 3)]) fails :no_such_node(1)
expect Tree(3, [(-1, 1), (1, 2)]) fails :no_such_node(0)
expect Tree(3, [(0, 1), (1, 2), (2, 0)]) fails :has_loop(2)
expect Tree(2, [(1, 1)]) fails :has_loop(0)
expect Tree(3, [(0, 1), (1, 0)]) fails :has_loop(1)
expect Tree(4, [(0, 1), (2, 3)]) fails :disconnected(2)

test "a loop is refused even when the number of links is right for a tree" {
  expect Tree(5, [(0, 1), (2, 3), (3, 4), (4, 2)]) fails :has_loop(3)
}

test "a link to a node that doesn't exist is reported before an earlier loop" {
  expect Tree(4, [(0, 0), (1, 9)]) fails :no_such_node(1)
}

test "an absurd number of nodes is refused without making room for them" {
  expect Tree(most, [(0, 1), (most - 1, 1)]) fails :disconnected(2)
}

test "each refusal says where to look" {
  expect "{NotATree.no_nodes}" == "a tree needs at least one node"
  expect "{NotATree.no_such_node(4)}" == "link 4 leads to a node that doesn't exist"
  expect "{NotATree.has_loop(2)}" == "link 2 closes a loop"
  expect "{NotATree.disconnected(7)}" == "node 7 isn't connected to node 0"
}

// Paints each connected part in one color, a link at a time.
fn plain_fault(node_count: Size, links: [(Int, Int)]) -> NotATree? {
  var colors = List.filled_by(node_count, node => node)
  for link, (a, b) in links {
    (kept, lost) = (colors[a], colors[b])
    if kept == lost { return :has_loop(link) }
    colors = colors.map(color => if color == lost { kept } else { color })
  }

  :disconnected(try colors.find_where(color => color != colors[0]))
}

fn fault(node_count: Size, links: [(Int, Int)]) -> NotATree? {
  _ = Tree(node_count, links) catch e { return e }
  none
}

test "every list of up to four links on up to five nodes is judged as a plain check judges it" {
  set_time_limit(120s)
  node_count = each(1..=5)
  link_count = each(0..=4)
  for code in 0..node_count.pow(2 * link_count) {
    ends = List.filled_by(2 * link_count, at => code / node_count.pow(at) % node_count)
    links = List.filled_by(link_count, link => (ends[2 * link], ends[2 * link + 1]))
    expect fault(node_count, links) == plain_fault(node_count, links)
  }
}
