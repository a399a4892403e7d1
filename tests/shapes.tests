// These tests read the shapes of trees of a user's own, and see only what the package's users do.
import random
import randomtrees { BadShape, BinaryTree, Branches, OrderedTree }
import ./helpers/own_types { Expression, Fork, Nest, expression_of, fork_of, nest_of }

// Counts a visit to `node`, and fails the test before a read that has run away can use up memory.
fn visited(edit visits: Int, node: Int) -> Int {
  visits += 1
  expect visits <= 1_000_000
  node
}

test "reading an ordered cycle stops" {
  children: List<List<Int>> = [[1], [2], [0]]
  var visits = 0
  expect OrderedTree.shape_of(
    0,
    1_000_000,
    node => children[visited(edit visits, node)],
  ) fails :over_limit(1_000_000)
}

test "reading an ordered cycle by position stops" {
  children: List<List<Int>> = [[1], [2], [0]]
  var visits = 0
  expect OrderedTree.shape_by_position(
    0,
    1_000_000,
    node => children[visited(edit visits, node)].size,
    (node, at) => children[node][at],
  ) fails :over_limit(1_000_000)
}

test "reading a binary cycle stops" {
  lefts: List<Int?> = [1, none]
  rights: List<Int?> = [none, 0]
  var visits = 0
  expect BinaryTree.shape_of(
    0,
    1_000_000,
    node => lefts[visited(edit visits, node)],
    node => rights[node],
  ) fails :over_limit(1_000_000)
}

fn by_position(children: [List<Int>], limit: Int) -> OrderedTree {
  OrderedTree.shape_by_position(
    0,
    limit,
    node => children[node].size,
    (node, at) => children[node][at],
  )
}

test "a node that's reached twice counts twice" {
  children: List<List<Int>> = [[1, 1], [2, 2], []]
  expect OrderedTree.shape_of(0, 7, node => children[node]).encode() == [2, 2, 0, 0, 2, 0, 0]
  expect OrderedTree.shape_of(0, 6, node => children[node]) fails :over_limit(6)
  expect by_position(children, 7).encode() == [2, 2, 0, 0, 2, 0, 0]
  expect by_position(children, 6) fails :over_limit(6)
}

test "a lone leaf fits any limit from 1 up" {
  limit = each(1, Int.max_value())
  expect OrderedTree.shape_of(0, limit, _ => []).encode() == [0]
  expect by_position([[]], limit).encode() == [0]
  expect BinaryTree.shape_of(0, limit, _ => none, _ => none).encode() == [:leaf]
}

test "nothing fits a limit below 1" {
  limit = each(0, -5, Int.min_value())
  failure: BadShape = :over_limit(limit)
  expect OrderedTree.shape_of(0, limit, _ => []) fails given and given == failure
  expect by_position([[]], limit) fails given and given == failure
  expect star(-1, limit) fails given and given == failure
  expect BinaryTree.shape_of(0, limit, _ => none, _ => none) fails given and given == failure
}

test "children that are still waiting count toward the limit" {
  children = List.filled(100_000, 0)
  var listed = 0
  expect OrderedTree.shape_of(0, 1_000_000, _ => {
    expect listed < 1_000_000
    listed += children.size
    children
  }) fails :over_limit(1_000_000)

  var fetched = 0
  expect OrderedTree.shape_by_position(
    0,
    1_000_000,
    _ => children.size,
    (_, at) => {
      fetched += 1
      expect fetched < 1_000_000
      children[at]
    },
  ) fails :over_limit(1_000_000)
}

// Reads a root that says it has `count` children, each of which is a leaf.
fn star(count: Int, limit: Int) -> OrderedTree {
  OrderedTree.shape_by_position(0, limit, node => if node == 0 { count } else { 0 }, (_, _) => 1)
}

test "a node can say that it has any number of children" {
  expect star(3, 1_000).encode() == [3, 0, 0, 0]
  expect star(Int.max_value(), 1_000) fails :over_limit(1_000)
  expect star(-1, 1_000) fails :negative_children(-1)

  (least, most) = (Int.min_value(), Int.max_value())
  expect star(most, most) fails :over_limit(limit) and limit == most
  expect star(least, most) fails :negative_children(count) and count == least
}

test "a node's children are asked for from the last to the first" {
  var asked = List<Int>()
  shape = OrderedTree.shape_by_position(
    0,
    4,
    node => if node == 0 { 3 } else { 0 },
    (_, at) => {
      asked.push(at)
      1
    },
  )

  expect shape.encode() == [3, 0, 0, 0] and asked == [2, 1, 0]
}

// Reads a root whose two children say that they have these numbers of children.
fn fork_saying(first: Int, second: Int, limit: Int) -> OrderedTree {
  counts = [2, first, second]
  children = [1, 2]
  OrderedTree.shape_by_position(0, limit, node => counts[node], (_, at) => children[at])
}

test "of a negative number and too many nodes, the fault that's met first is reported" {
  expect fork_saying(-1, 5, limit: 3) fails :negative_children(-1)
  expect fork_saying(5, -1, limit: 3) fails :over_limit(3)
}

// Adds a node's subtree to `code` by plain recursion, but gives up once that has more than `limit`.
fn add_plain_code(children: [List<Int>], node: Int, limit: Int, edit code: List<Int>) {
  if code.size > limit { return }
  code.push(children[node].size)
  for child in children[node] { add_plain_code(children, child, limit, edit code) }
}

// Most links go to a later node, so that there are finite trees with shared nodes, and also cycles.
fn draw_link(node: Int, nodes: Int, edit rng: random.Rng) -> Int? {
  if rng.below(12) == 0 { return rng.below(nodes) }
  if node + 1 < nodes and rng.below(3) > 0 { rng.between(node + 1, nodes - 1) } else { none }
}

fn draw_children(nodes: Int, edit rng: random.Rng) -> List<List<Int>> {
  List.filled_by(nodes, node => [0, 1, 2, 3].filter_map(_ => draw_link(node, nodes, edit rng)))
}

test "both ordered forms agree with a plain recursion, at every limit" (seed: Int) {
  var rng = random.new(seed)
  children = draw_children(rng.between(1, 5), edit rng)
  for limit in -1..=40 {
    var code = List<Int>()
    add_plain_code(children, 0, limit, edit code)
    if code.size <= limit {
      expect OrderedTree.shape_of(0, limit, node => children[node]).encode() == code
      expect by_position(children, limit).encode() == code
    } else {
      failure: BadShape = :over_limit(limit)
      expect OrderedTree.shape_of(0, limit, node => children[node]) fails given and given == failure
      expect by_position(children, limit) fails given and given == failure
    }
  }
}

fn add_plain_branches(
  lefts: [Int?],
  rights: [Int?],
  node: Int,
  limit: Int,
  edit code: List<Branches>,
) {
  if code.size > limit { return }
  code.push(match (lefts[node], rights[node]) {
    (none, none) => :leaf
    (some(_), none) => :left
    (none, some(_)) => :right
    (some(_), some(_)) => :both
  })

  if lefts[node] is some(child) { add_plain_branches(lefts, rights, child, limit, edit code) }
  if rights[node] is some(child) { add_plain_branches(lefts, rights, child, limit, edit code) }
}

test "the binary form agrees with a plain recursion, at every limit" (seed: Int) {
  var rng = random.new(seed)
  nodes = rng.between(1, 7)
  lefts = List.filled_by(nodes, node => draw_link(node, nodes, edit rng))
  rights = List.filled_by(nodes, node => draw_link(node, nodes, edit rng))
  for limit in -1..=40 {
    var code = List<Branches>()
    add_plain_branches(lefts, rights, 0, limit, edit code)
    if code.size <= limit {
      expect BinaryTree.shape_of(0, limit, node => lefts[node], node => rights[node]).encode()
        == code
    } else {
      expect BinaryTree.shape_of(
        0,
        limit,
        node => lefts[node],
        node => rights[node],
      ) fails :over_limit(given) and given == limit
    }
  }
}

test "your functions are called at most once for each node within the limit" (
  seed: Int,
  limit: u8,
) {
  var rng = random.new(seed), code = List<Int>(), listed = 0, counted = 0, fetched = 0
  children = draw_children(rng.between(1, 5), edit rng)
  add_plain_code(children, 0, limit, edit code)

  _ = OrderedTree.shape_of(0, limit, node => children[visited(edit listed, node)]) catch _ {}
  _ = OrderedTree.shape_by_position(
    0,
    limit,
    node => children[visited(edit counted, node)].size,
    (node, at) => children[visited(edit fetched, node)][at],
  ) catch _ {}

  expect [listed, counted, fetched].all(calls => calls <= min(code.size, limit))
}

fn nest_by_position(root: Nest, limit: Int) -> OrderedTree {
  OrderedTree.shape_by_position(root, limit, node => node.count, (node, at) => node.inside[at])
}

test "a negative number of children is found anywhere in a tree" (seed: Int, extra: u8) {
  var rng = random.new(seed)
  drawn = OrderedTree.draw(1 + Int(extra), edit rng)
  (faulty, negative) = (rng.below(drawn.size()), -rng.between(1, 9))
  root = drawn.fold<Nest>((node, take inside) => {
    count = if node == faulty { negative } else { inside.size }
    Nest { inside, count }
  })

  expect nest_by_position(root, drawn.size()) fails :negative_children(given) and given == negative
}

test "a drawn tree is read back with a limit of its size or more" (seed: Int, extra: u8, room: u8) {
  size = 1 + Int(extra)
  var rng = random.new(seed)
  ordered = OrderedTree.draw(size, edit rng)
  nest = nest_of(ordered)
  binary = BinaryTree.draw(size, edit rng)
  fork = fork_of(binary)
  for limit in [size, size + Int(room), Int.max_value()] {
    expect OrderedTree.shape_of(nest, limit, node => node.inside) == ordered
    expect nest_by_position(nest, limit) == ordered
    expect BinaryTree.shape_of(fork, limit, node => node.left, node => node.right) == binary
  }
}

test "a very deep tree goes into your own type and back" {
  var rng = random.new(1)
  path = OrderedTree.draw_with_counts([1, 199_999], edit rng)
  expect OrderedTree.shape_of(nest_of(path), 200_000, node => node.inside) == path
}

test "the shape of a very deep binary tree can be read" {
  var chain = Fork {}
  for _ in 1..200_000 { chain = Fork { right: Box.of(chain) } }
  code = BinaryTree.shape_of(chain, 200_000, node => node.left, node => node.right).encode()
  expect code.size == 200_000 and code.count(node => node == :right) == 199_999
}

fn operand_count(expression: Expression) -> Int {
  match expression {
    :number(_) => 0
    :negate(_) => 1
    :add(_, _) => 2
  }
}

fn operand(expression: Expression, at: Int) -> read Expression {
  match expression {
    :negate(a) | :add(a, _) if at == 0 => a
    :add(_, b) if at == 1 => b
    else => panic("there's no operand at that position")
  }
}

fn expression_shape(expression: Expression, limit: Int) -> OrderedTree {
  OrderedTree.shape_by_position(expression, limit, operand_count, operand)
}

test "an expression's shape is read a child at a time" {
  sum: Expression = :add(:negate(:number(1)), :number(2))
  expect expression_shape(sum, 4).encode() == [2, 1, 0, 0]
  expect expression_shape(sum, 3) fails :over_limit(3)
}

test "a drawn expression is read back as the tree that was drawn" {
  var rng = random.new(each(1..=100))
  drawn = OrderedTree.draw_with_counts([5, 2, 4], edit rng)
  expect expression_shape(expression_of(drawn, List.filled(11, 1)), 11) == drawn
}

test "an expression that's two million deep is read" {
  var expression: Expression = :number(1)
  for _ in 0..1_999_999 { expression = :negate(expression) }
  expect expression_shape(expression, 2_000_000).encode() == List.filled(1_999_999, 1) + [0]
  expect expression_shape(expression, 1_999_999) fails :over_limit(1_999_999)
}
