// These tests shrink trees, and see only what the package's users do.
import random
import randomtrees { BadShrink, BinaryTree, Branches, LabeledTree, OrderedTree, Shrunk }
import ./helpers/needing { needs, ordered_needing }
import ./helpers/own_types { Expression, Stopped, expression_of }

const sample = [2, 1, 0, 3, 0, 1, 0, 0]
const two_forks = [2, 2, 0, 0, 2, 0, 0]

test "an ordered tree shrinks to the nodes that are needed" {
  expect ordered_needing(sample, [2, 6]) == ([2, 0, 0], [0, 2, 6])
  expect ordered_needing(sample, [5]) == ([0], [5])
  expect ordered_needing(two_forks, [1, 3]) == ([1, 0], [1, 3])
}

test "an ordered tree shrinks to the shape that's needed" {
  shrunk = OrderedTree.decode(sample).shrink(1000, (tree, _) => tree.encode().has(3))
  expect shrunk.is_finished and shrunk.tree.encode() == [3, 0, 0, 0]
  expect shrunk.origins == [3, 4, 5, 7] or shrunk.origins == [3, 4, 6, 7]
}

test "a check never sees a number of children that isn't allowed" {
  allowed: List<Int> = each([2, 0], [0, 2, 2, -1, Int.max_value(), 0, Int.min_value()])
  shrunk = OrderedTree.decode(two_forks).shrink(1000, allowed: allowed, check: (tree, origins) => {
    expect not tree.encode().has(1)
    needs(origins, [1, 3])
  })

  expect shrunk.is_finished and shrunk.tree.encode() == [2, 0, 0] and shrunk.origins == [1, 2, 3]
}

test "two children go at once if one alone may not" {
  star = OrderedTree.decode([4, 0, 0, 0, 0])
  shrunk = star.shrink(1000, allowed: [0, 2, 4], check: (tree, origins) => {
    expect not tree.encode().has(1) and not tree.encode().has(3)
    needs(origins, [3, 4])
  })

  expect shrunk.is_finished and shrunk.calls == 6
  expect shrunk.tree.encode() == [2, 0, 0] and shrunk.origins == [0, 3, 4]
}

// Counts a call of a check.
fn counted(edit calls: Int, answer: Bool) -> Bool {
  calls += 1
  answer
}

test "a bad limit is reported first, then a number that isn't allowed, and neither makes a call" {
  tree = OrderedTree.decode(two_forks)
  var calls = 0
  expect tree.shrink(0, (_, _) => counted(edit calls, true)) fails BadShrink.limit_too_low(0)
  expect tree.shrink(-3, (_, _) => counted(edit calls, false), [
    0, 1,
  ]) fails BadShrink.limit_too_low(-3)
  expect tree.shrink(1000, (_, _) => counted(edit calls, false), [
    0, 1,
  ]) fails BadShrink.not_allowed(0, 2)
  expect tree.shrink(1000, (_, _) => counted(edit calls, true), [2]) fails BadShrink.not_allowed(
    2,
    0,
  )
  expect tree.shrink(1000, (_, _) => counted(edit calls, true), []) fails BadShrink.not_allowed(
    0,
    2,
  )
  expect calls == 0
}

test "running out of calls isn't a failure" {
  fork = OrderedTree.decode([2, 0, 0])
  expect ordered_needing([2, 0, 0], []).0 == [0]
  expect fork.shrink(1, (_, _) => true)
    == Shrunk { tree: fork, origins: [0, 1, 2], calls: 1, is_finished: false }
  expect fork.shrink(0, (_, _) => panic("no call is made")) fails BadShrink.limit_too_low(0)

  leaf = OrderedTree.decode([0])
  expect leaf.shrink(1, (_, _) => true)
    == Shrunk { tree: leaf, origins: [0], calls: 1, is_finished: true }
}

test "a tree that doesn't show the bug fails after one call" {
  var calls = 0
  expect OrderedTree.decode(sample)
    .shrink(1000, (_, _) => counted(edit calls, false)) fails BadShrink.no_bug
  expect calls == 1
}

test "a check's own failure is passed on, and no call follows it" {
  failing = each(1, 2, 3)
  var calls = 0
  expect OrderedTree.decode(sample).shrink(1000, (_, _) => {
    calls += 1
    if calls == failing { fail Stopped { at: calls } }
    calls == 1
  }) fails Stopped { at } and at == failing

  expect calls == failing
}

test "a check that says yes only once gives back the whole tree" {
  tree = OrderedTree.decode(sample)
  var calls = 0
  shrunk = tree.shrink(1000, (_, _) => counted(edit calls, calls == 0))
  expect shrunk == Shrunk { tree, origins: [0, 1, 2, 3, 4, 5, 6, 7], calls, is_finished: true }
}

fn negates_a_sum(expression: Expression) -> Bool {
  match expression {
    :number(_) => false
    :negate(a) => a is :add(_, _) or negates_a_sum(a)
    :add(a, b) => negates_a_sum(a) or negates_a_sum(b)
  }
}

test "a drawn expression shrinks to the negation of a sum" {
  var rng = random.new(each(1..=100))
  drawn = OrderedTree.draw_with_counts([41, 20, 40], edit rng)
  shrunk = drawn.shrink(100_000, allowed: [0, 1, 2], check: (tree, origins) => {
    negates_a_sum(expression_of(tree, origins))
  })

  expect shrunk.is_finished and shrunk.tree.encode() == [1, 2, 0, 0]
}

fn binary_needing(code: [Branches], nodes: [Int]) -> (List<Branches>, List<Int>) {
  shrunk = BinaryTree.decode(code).shrink(1000, (_, origins) => needs(origins, nodes))
  expect shrunk.is_finished
  (shrunk.tree.encode(), shrunk.origins)
}

test "a binary child keeps its side, or takes its parent's" {
  code: List<Branches> = [:both, :right, :leaf, :left, :leaf]
  expect binary_needing(code, [2, 4]) == ([:both, :leaf, :leaf], [0, 2, 4])
  expect binary_needing(code, [0, 2]) == ([:left, :leaf], [0, 2])
  expect binary_needing(code, [1, 2]) == ([:right, :leaf], [1, 2])
  expect binary_needing(code, [0, 4]) == ([:right, :leaf], [0, 4])
  expect binary_needing(code, [3, 4]) == ([:left, :leaf], [3, 4])
}

fn labeled_sample() -> LabeledTree { LabeledTree.from_parents([3, 3, none, 2, 2, 4]) }

test "a labeled tree's nodes are numbered again in their old order" {
  shrunk = labeled_sample().shrink(1000, (_, origins) => needs(origins, [1, 5]))
  expect shrunk.is_finished and shrunk.origins == [1, 2, 5]
  expect shrunk.tree.parents() == [1, none, 1]
}

test "the lowest node that isn't allowed is found by its label" {
  expect labeled_sample().shrink(1000, (_, _) => true, [1]) fails BadShrink.not_allowed(0, 0)
  expect labeled_sample().shrink(1000, (_, _) => true, [0, 2]) fails BadShrink.not_allowed(4, 1)
}

fn yes_or_stop(is_yes: Bool) -> Bool {
  if not is_yes { fail Stopped { at: 2 } }
  true
}

test "the other kinds fail in the same ways" {
  binary = BinaryTree.decode([:both, :right, :leaf, :leaf])
  expect binary.shrink(0, (_, _) => true) fails BadShrink.limit_too_low(0)
  expect binary.shrink(9, (_, _) => true, [0, 2]) fails BadShrink.not_allowed(1, 1)
  expect binary.shrink(9, (_, _) => false) fails BadShrink.no_bug
  expect binary.shrink(9, (tree, _) => yes_or_stop(tree == binary)) fails Stopped { at: 2 }

  labeled = labeled_sample()
  expect labeled.shrink(0, (_, _) => true) fails BadShrink.limit_too_low(0)
  expect labeled.shrink(9, (_, _) => false) fails BadShrink.no_bug
  expect labeled.shrink(9, (tree, _) => yes_or_stop(tree == labeled)) fails Stopped { at: 2 }
}

test "a check can shrink a tree itself, and that failure is passed on too" {
  fork = OrderedTree.decode([2, 0, 0])
  expect fork.shrink(
    9,
    (tree, _) => tree.shrink(-5, (_, _) => true).is_finished,
  ) fails BadShrink.limit_too_low(-5)
}
