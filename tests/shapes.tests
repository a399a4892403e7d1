// These tests read the shapes of trees of a user's own, and see only what the package's users do.
import randomtrees { BadShape, BinaryTree, OrderedTree }

// Counts a visit to `node`, and fails the test before a read that has run away can use up memory.
fn visited(edit visits: Int, node: Int) -> Int {
  visits += 1
  expect visits <= 1_000_000
  node
}

test "reading an ordered cycle stops" {
  children: List<List<Int>> = [[1], [2], [0]]
  var visits = 0
  expect OrderedTree.shape_of(
    0,
    1_000_000,
    node => children[visited(edit visits, node)],
  ) fails :over_limit(1_000_000)
}

test "reading an ordered cycle by position stops" {
  children: List<List<Int>> = [[1], [2], [0]]
  var visits = 0
  expect OrderedTree.shape_by_position(
    0,
    1_000_000,
    node => children[visited(edit visits, node)].size,
    (node, at) => children[node][at],
  ) fails :over_limit(1_000_000)
}

test "reading a binary cycle stops" {
  lefts: List<Int?> = [1, none]
  rights: List<Int?> = [none, 0]
  var visits = 0
  expect BinaryTree.shape_of(
    0,
    1_000_000,
    node => lefts[visited(edit visits, node)],
    node => rights[node],
  ) fails :over_limit(1_000_000)
}

fn by_position(children: [List<Int>], limit: Int) -> OrderedTree {
  OrderedTree.shape_by_position(
    0,
    limit,
    node => children[node].size,
    (node, at) => children[node][at],
  )
}

test "a node that's reached twice counts twice" {
  children: List<List<Int>> = [[1, 1], [2, 2], []]
  expect OrderedTree.shape_of(0, 7, node => children[node]).encode() == [2, 2, 0, 0, 2, 0, 0]
  expect OrderedTree.shape_of(0, 6, node => children[node]) fails :over_limit(6)
  expect by_position(children, 7).encode() == [2, 2, 0, 0, 2, 0, 0]
  expect by_position(children, 6) fails :over_limit(6)
}

test "a lone leaf fits any limit from 1 up" {
  limit = each(1, Int.max_value())
  expect OrderedTree.shape_of(0, limit, _ => []).encode() == [0]
  expect by_position([[]], limit).encode() == [0]
  expect BinaryTree.shape_of(0, limit, _ => none, _ => none).encode() == [:leaf]
}

test "nothing fits a limit below 1" {
  limit = each(0, -5, Int.min_value())
  failure: BadShape = :over_limit(limit)
  expect OrderedTree.shape_of(0, limit, _ => []) fails given and given == failure
  expect by_position([[]], limit) fails given and given == failure
  expect star(-1, limit) fails given and given == failure
  expect BinaryTree.shape_of(0, limit, _ => none, _ => none) fails given and given == failure
}

test "children that are still waiting count toward the limit" {
  children = List.filled(100_000, 0)
  var listed = 0
  expect OrderedTree.shape_of(0, 1_000_000, _ => {
    expect listed < 1_000_000
    listed += children.size
    children
  }) fails :over_limit(1_000_000)

  var fetched = 0
  expect OrderedTree.shape_by_position(
    0,
    1_000_000,
    _ => children.size,
    (_, at) => {
      fetched += 1
      expect fetched < 1_000_000
      children[at]
    },
  ) fails :over_limit(1_000_000)
}

// Reads a root that says it has `count` children, each of which is a leaf.
fn star(count: Int, limit: Int) -> OrderedTree {
  OrderedTree.shape_by_position(0, limit, node => if node == 0 { count } else { 0 }, (_, _) => 1)
}

test "a node can say that it has any number of children" {
  expect star(3, 1_000).encode() == [3, 0, 0, 0]
  expect star(Int.max_value(), 1_000) fails :over_limit(1_000)
  expect star(-1, 1_000) fails :negative_children(-1)

  (least, most) = (Int.min_value(), Int.max_value())
  expect star(most, most) fails :over_limit(limit) and limit == most
  expect star(least, most) fails :negative_children(count) and count == least
}

test "the faults of a shape read well" {
  expect "{BadShape.over_limit(3)}" == "the tree has more nodes than the limit of 3, or has a cycle"
  expect "{BadShape.negative_children(-1)}" == "a node says that its number of children is -1"
}
