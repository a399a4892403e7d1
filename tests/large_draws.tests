// Tests that large trees look as trees that are picked evenly do. The means and variances come from
// counting trees, and not from how the package draws them.
import random
import randomtrees { BinaryTree, LabeledTree, OrderedTree }

const nodes = 120_000

// The limit is five standard deviations.
fn expect_near(measured: Int, mean: F64, variance: F64) {
  expect (F64(measured) - mean).abs() < 5.0 * variance.sqrt()
}

// Expects that the items that pass a test are shared evenly among the tenths of a list.
fn expect_spread<T>(items: [T], passes: fn(T) -> Bool) {
  share = F64(items.count(passes)) / F64(items.size)
  for tenth in items.chunks(items.size.ceil_div(10)) {
    mean = share * F64(tenth.size)
    expect_near(tenth.count(passes), mean, 0.9 * mean * (1.0 - share))
  }
}

fn leaves_among(tree: LabeledTree) -> List<Bool> {
  var is_leaf = List.filled(tree.size(), true)
  for (parent, _) in tree.edges() { is_leaf[parent] = false }
  is_leaf
}

// Turning the labels around swaps these edges with the others, so they're half of all the edges.
// The variance is (1 + v) / 12 for each node, if v is that of a node's number of children.
fn expect_half_of_parents_are_smaller(tree: LabeledTree, children_variance: F64) {
  smaller = tree.edges().count(((parent, child)) => parent < child)
  expect_near(smaller, F64(nodes - 1) / 2.0, F64(nodes) * (1.0 + children_variance) / 12.0)
}

test "half the nodes of a large ordered tree are leaves" {
  var rng = random.new(1)
  code = OrderedTree.draw(nodes, edit rng).encode()
  expect_near(code.count(children => children == 0), F64(nodes) / 2.0, F64(nodes) / 8.0)
  expect_spread(code, children => children == 0)
}

test "a quarter of the nodes of a large binary tree are leaves" {
  var rng = random.new(2)
  code = BinaryTree.draw(nodes, edit rng).encode()
  expect_near(code.count(node => node == :leaf), F64(nodes) / 4.0, F64(nodes) / 16.0)
  expect_near(code.count(node => node == :left), F64(nodes) / 4.0, F64(nodes) * 3.0 / 16.0)
  expect_spread(code, node => node == :leaf)
}

test "one in e of the nodes of a large labeled tree is a leaf" {
  var rng = random.new(3)
  tree = LabeledTree.draw(nodes, edit rng)
  is_leaf = leaves_among(tree)
  share = (-1.0).exp()
  variance = F64(nodes) * share * (1.0 - 2.0 * share)
  expect_near(is_leaf.count(leaf => leaf), F64(nodes) * share, variance)
  expect_spread(is_leaf, leaf => leaf)
  expect_half_of_parents_are_smaller(tree, 1.0)
}

const counts = [nodes / 3 + 1, nodes / 3 - 1, nodes / 3]

test "the counts of a large ordered tree are spread all over it" {
  var rng = random.new(4)
  code = OrderedTree.draw_with_counts(counts, edit rng).encode()
  for kind in 0..3 { expect_spread(code, children => children == kind) }
}

test "half the only children of a large binary tree are on the left" {
  var rng = random.new(5)
  code = BinaryTree.draw_with_counts(counts, edit rng).encode()
  expect_near(code.count(node => node == :left), F64(counts[1]) / 2.0, F64(counts[1]) / 4.0)
  expect_spread(code, node => node == :left)
  expect_spread(code, node => node == :leaf)
}

test "the counts of a large labeled tree are spread over all its labels" {
  var rng = random.new(6)
  tree = LabeledTree.draw_with_counts(counts, edit rng)
  expect_spread(leaves_among(tree), leaf => leaf)
  expect_spread(tree.encode(), parent => parent < nodes / 2)
  expect_half_of_parents_are_smaller(tree, 2.0 / 3.0)
}

// If a share p of the nodes are parents, a share p of those have an only child.
test "a large ordered tree with few or many leaves has its share of only children" {
  leaves = each(nodes / 10, nodes * 9 / 10)
  var rng = random.new(7)
  code = OrderedTree.draw_with_leaves(nodes, leaves, edit rng).encode()
  share = F64(nodes - leaves) / F64(nodes)
  mean = F64(nodes) * share * share
  expect_near(code.count(children => children == 1), mean, mean * (1.0 - share) * (1.0 - share))
  expect_spread(code, children => children == 0)
  expect_spread(code, children => children == 1)
}
