// A drawn tree has exactly the size, the leaves or the counts that were asked for.
import random
import randomtrees { BinaryTree, LabeledTree, OrderedTree }
import ./helpers/by_leaves { binary_code, ordered_code }
import ./helpers/lists { counts_of }
import ./helpers/small_trees { counts_in_drawing, counts_in_parents, drawing, is_a_tree }

test "an ordered tree has its size or counts, and comes back from its code" (seed: Int, extra: u8) {
  var rng = random.new(seed)
  tree = OrderedTree.draw(1 + Int(extra), edit rng)
  expect tree.fold<Int>((_, sizes) => 1 + sizes.sum()) == 1 + Int(extra)
  expect OrderedTree.decode(tree.encode()) == tree

  counts = counts_of(tree.encode())
  expect counts_of(OrderedTree.draw_with_counts(counts, edit rng).encode()) == counts
}

test "a binary tree has its size or counts, and comes back from its code" (seed: Int, extra: u8) {
  var rng = random.new(seed)
  tree = BinaryTree.draw(1 + Int(extra), edit rng)
  expect BinaryTree.decode(tree.encode()) == tree

  counts = counts_in_drawing(drawing(tree))
  expect counts.sum() == 1 + Int(extra)
  expect counts_in_drawing(drawing(BinaryTree.draw_with_counts(counts, edit rng))) == counts
}

test "a labeled tree has its size or counts" (seed: Int, extra: u8) {
  var rng = random.new(seed)
  parents = LabeledTree.draw(1 + Int(extra), edit rng).parents()
  expect parents.size == 1 + Int(extra) and is_a_tree(parents)

  counts = counts_in_parents(parents)
  expect counts_in_parents(LabeledTree.draw_with_counts(counts, edit rng).parents()) == counts
}

test "small ordered trees have the shapes that their leaves allow" (seed: Int) {
  expect ordered_code(1, 1, seed) == [0]
  expect ordered_code(5, 1, seed) == [1, 1, 1, 1, 0]
  expect ordered_code(5, 4, seed) == [4, 0, 0, 0, 0]
  expect ordered_code(4, 2, seed) is [1, 2, 0, 0] | [2, 0, 1, 0] | [2, 1, 0, 0]
}

test "an ordered tree has its size and its leaves" (seed: Int, more_parents: u8, more_leaves: u8) {
  (parents, leaves) = (1 + Int(more_parents), 1 + Int(more_leaves))
  code = ordered_code(parents + leaves, leaves, seed)
  expect OrderedTree.decode(code).size() == parents + leaves
  expect code.count(children => children == 0) == leaves
}

test "an ordered tree of a million nodes can be a path or a star" {
  expect ordered_code(1_000_000, 1) == List.filled(999_999, 1) + [0]
  expect ordered_code(1_000_000, 999_999) == [999_999].list() + List.filled(999_999, 0)
}

test "small binary trees have the shapes that their leaves allow" (seed: Int) {
  expect binary_code(1, 1, seed) == [:leaf]
  expect binary_code(3, 2, seed) == [:both, :leaf, :leaf]
  expect binary_code(5, 3, seed) is [:both, :both, :leaf, :leaf, :leaf]
    | [:both, :leaf, :both, :leaf, :leaf]
  expect counts_of(binary_code(10, 3, seed).map(node => node.children)) == [3, 5, 2]
}

test "a binary tree has its size and its leaves" (seed: Int, forks: u8, only_children: u8) {
  (size, leaves) = (1 + 2 * Int(forks) + Int(only_children), 1 + Int(forks))
  code = binary_code(size, leaves, seed)
  expect BinaryTree.decode(code).size() == size and code.count(node => node == :leaf) == leaves
}

test "a binary tree of a million nodes can have a thousand leaves" {
  expect counts_of(binary_code(1_000_000, 1000).map(node => node.children)) == [1000, 998_001, 999]
}
