// Every tree that fits a request is as likely as any other. These tests count small trees, and
// large_draws.tests looks at large ones.
import random
import randomtrees { BinaryTree, LabeledTree, OrderedTree }
import ./helpers/every_series { expect_fair }
import ./helpers/lists { counts_of }
import ./helpers/small_trees {
  all_codes, all_drawings, all_trees, counts_in_drawing, counts_in_parents, drawing, leaves_in,
}

test "every ordered tree of a size is equally likely" {
  size = each(1..=5)
  expect_fair(all_codes(size), (edit series) => OrderedTree.draw(size, edit series).encode())
}

test "every ordered tree with some counts is equally likely" {
  for counts, codes in all_codes(each(1..=7)).group_by(code => counts_of(code)) {
    expect_fair(codes, (edit series) => OrderedTree.draw_with_counts(counts, edit series).encode())
  }
}

test "every ordered tree with a size and a number of leaves is equally likely" {
  size = each(1..=6)
  for leaves, codes in all_codes(size).group_by(code => leaves_in(code)) {
    expect_fair(
      codes,
      (edit series) => OrderedTree.draw_with_leaves(size, leaves, edit series).encode(),
    )
  }
}

test "every binary tree of a size is equally likely" {
  size = each(1..=4)
  expect_fair(all_drawings(size), (edit series) => drawing(BinaryTree.draw(size, edit series)))
}

test "every binary tree with some counts is equally likely" {
  for counts, drawings in all_drawings(each(1..=6))
      .group_by(picture => counts_in_drawing(picture)) {
    expect_fair(
      drawings,
      (edit series) => drawing(BinaryTree.draw_with_counts(counts, edit series)),
    )
  }
}

test "every binary tree with a size and a number of leaves is equally likely" {
  size = each(1..=6)
  for leaves, drawings in all_drawings(size).group_by(picture => picture.count("(..)")) {
    expect_fair(
      drawings,
      (edit series) => drawing(BinaryTree.draw_with_leaves(size, leaves, edit series)),
    )
  }
}

test "every labeled tree of a size is equally likely" {
  size = each(1..=5)
  expect_fair(all_trees(size), (edit series) => LabeledTree.draw(size, edit series).parents())
}

test "every labeled tree with some counts is equally likely" {
  for counts, trees in all_trees(each(1..=5)).group_by(parents => counts_in_parents(parents)) {
    expect_fair(trees, (edit series) => LabeledTree.draw_with_counts(counts, edit series).parents())
  }
}

fn without_root(tree: LabeledTree) -> List<(Int, Int)> {
  tree.edges().map(((a, b)) => (min(a, b), max(a, b))).sorted()
}

test "without its root, every labeled tree of a size is still equally likely" {
  unrooted = Set.of(all_trees(5).map(parents => without_root(LabeledTree.from_parents(parents))))
  expect unrooted.size == 125
  expect_fair(unrooted.keys(), (edit series) => without_root(LabeledTree.draw(5, edit series)))
}

// Draws 100 times for each tree, and applies Pearson's test. The limit is five standard deviations.
fn expect_even<T: Key + Copy + Owned>(trees: Int, draw: fn(edit random.Rng) -> T) {
  var rng = random.new(2027), tally = Map<T, Int>()
  for _ in 0..100 * trees { tally.increment(draw(edit rng)) }
  expect tally.size == trees

  chi_square = F64(tally.values().sum(times => (times - 100) * (times - 100))) / 100.0
  expect (chi_square - F64(trees - 1)).abs() < 5.0 * F64(2 * (trees - 1)).sqrt()
}

fn factorial(n: Int) -> Int {
  if n == 0 { 1 } else { n * factorial(n - 1) }
}

// Returns how many orders there are of some items that come in groups of equal ones.
fn orders(groups: [Int]) -> Int {
  var count = factorial(groups.sum())
  for size in groups { count /= factorial(size) }
  count
}

fn catalan(n: Int) -> Int { orders([n, n]) / (n + 1) }

// Of the n rotations of a list of n nodes with these counts, one is a tree's code.
fn ordered_trees_with(counts: [Int]) -> Int { orders(counts) / counts.sum() }

// Each only child can be on either side.
fn binary_trees_with(counts: [Int; 3]) -> Int { ordered_trees_with(counts) * 2.pow(counts[1]) }

// All but the last are too large for the tests that try every series of answers.
test "an Rng spreads its draws evenly" {
  expect_even(catalan(7), (edit rng) => OrderedTree.draw(8, edit rng).encode())
  expect_even(catalan(7), (edit rng) => BinaryTree.draw(7, edit rng).encode())
  expect_even(ordered_trees_with([5, 1, 2, 1]), (edit rng) => {
    OrderedTree.draw_with_counts([5, 1, 2, 1], edit rng).encode()
  })

  expect_even(binary_trees_with([4, 2, 3]), (edit rng) => {
    BinaryTree.draw_with_counts([4, 2, 3], edit rng).encode()
  })

  expect_even(orders([4, 1, 1]) * orders([2, 3]), (edit rng) => {
    LabeledTree.draw_with_counts([4, 0, 1, 1], edit rng).parents()
  })

  // The first count is a Narayana number.
  expect_even(orders([4, 4]) * orders([3, 5]) / 8, (edit rng) => {
    OrderedTree.draw_with_leaves(9, 4, edit rng).encode()
  })

  // With 3 leaves there are 2 forks, so the other 3 nodes have one child.
  expect_even(binary_trees_with([3, 3, 2]), (edit rng) => {
    BinaryTree.draw_with_leaves(8, 3, edit rng).encode()
  })

  expect_even(5.pow(4), (edit rng) => LabeledTree.draw(5, edit rng).parents())
}
