// Tests drawing by a size and a number of leaves, as the package's users do.
import random
import randomtrees { BinaryTree, Branches, OrderedTree }
import ./helpers/lists { counts_of }

fn ordered_code(size: Int, leaves: Int, seed: Int = 1) -> List<Int> {
  var rng = random.new(seed)
  OrderedTree.draw_with_leaves(size, leaves, edit rng).encode()
}

test "small ordered trees have the shapes that their leaves allow" (seed: Int) {
  expect ordered_code(1, 1, seed) == [0]
  expect ordered_code(5, 1, seed) == [1, 1, 1, 1, 0]
  expect ordered_code(5, 4, seed) == [4, 0, 0, 0, 0]
  expect ordered_code(4, 2, seed) is [1, 2, 0, 0] | [2, 0, 1, 0] | [2, 1, 0, 0]
}

test "an ordered tree has its size and its leaves" (seed: Int, more_parents: u8, more_leaves: u8) {
  (parents, leaves) = (1 + Int(more_parents), 1 + Int(more_leaves))
  code = ordered_code(parents + leaves, leaves, seed)
  expect OrderedTree.decode(code).size() == parents + leaves
  expect code.count(children => children == 0) == leaves
}

test "an ordered tree is refused for the first reason that applies" {
  expect ordered_code(5, 5) fails :leaf_surplus(1)
  expect ordered_code(5, 9) fails :leaf_surplus(5)
  expect ordered_code(1, 2) fails :leaf_surplus(1)
  expect ordered_code(5, 0) fails :leaf_shortage(1)
  expect ordered_code(5, -1) fails :negative_count(0)
  expect ordered_code(0, -1) fails :too_few_nodes(0)
  expect ordered_code((1 << 48) + 1, 0) fails :too_many_nodes
}

test "extreme numbers for an ordered tree are refused, and don't overflow" {
  (least, most) = (Int.min_value(), Int.max_value())
  expect ordered_code(least, most) fails :too_few_nodes(size) and size == least
  expect ordered_code(most, least) fails :too_many_nodes
  expect ordered_code(1 << 48, least) fails :negative_count(0)
  expect ordered_code(1 << 48, 1 << 48) fails :leaf_surplus(1)
  expect ordered_code(1, most) fails :leaf_surplus(amount) and amount == most - 1
}

test "an ordered tree of a million nodes can be a path or a star" {
  expect ordered_code(1_000_000, 1) == List.filled(999_999, 1) + [0]
  expect ordered_code(1_000_000, 999_999) == [999_999].list() + List.filled(999_999, 0)
}

fn binary_code(size: Int, leaves: Int, seed: Int = 1) -> List<Branches> {
  var rng = random.new(seed)
  BinaryTree.draw_with_leaves(size, leaves, edit rng).encode()
}

test "small binary trees have the shapes that their leaves allow" (seed: Int) {
  expect binary_code(1, 1, seed) == [:leaf]
  expect binary_code(3, 2, seed) == [:both, :leaf, :leaf]
  expect binary_code(5, 3, seed) is [:both, :both, :leaf, :leaf, :leaf]
    | [:both, :leaf, :both, :leaf, :leaf]
  expect counts_of(binary_code(10, 3, seed).map(node => node.children)) == [3, 5, 2]
}

test "a binary tree has its size and its leaves" (seed: Int, forks: u8, only_children: u8) {
  (size, leaves) = (1 + 2 * Int(forks) + Int(only_children), 1 + Int(forks))
  code = binary_code(size, leaves, seed)
  expect BinaryTree.decode(code).size() == size and code.count(node => node == :leaf) == leaves
}

test "a binary tree is refused for the first reason that applies" {
  expect binary_code(5, 4) fails :leaf_surplus(1)
  expect binary_code(6, 6) fails :leaf_surplus(3)
  expect binary_code(5, 0) fails :leaf_shortage(1)
  expect binary_code(5, -1) fails :negative_count(0)
  expect binary_code(0, -1) fails :too_few_nodes(0)
  expect binary_code((1 << 48) + 1, 0) fails :too_many_nodes
}

test "extreme numbers for a binary tree are refused, and don't overflow" {
  (least, most) = (Int.min_value(), Int.max_value())
  expect binary_code(least, most) fails :too_few_nodes(size) and size == least
  expect binary_code(most, least) fails :too_many_nodes
  expect binary_code(1 << 48, least) fails :negative_count(0)
  expect binary_code(1 << 48, (1 << 47) + 1) fails :leaf_surplus(1)
  expect binary_code(1, most) fails :leaf_surplus(amount) and amount == most - 1
}

test "a binary tree of a million nodes can have a thousand leaves" {
  expect counts_of(binary_code(1_000_000, 1000).map(node => node.children)) == [1000, 998_001, 999]
}

// Users save their seeds.
test "a seed draws the same trees as it always has" {
  expect ordered_code(12, 5, seed: 2027) == [3, 1, 1, 2, 0, 0, 1, 0, 1, 2, 0, 0]
  expect binary_code(9, 3, seed: 2027)
    == [:both, :left, :leaf, :right, :both, :left, :leaf, :right, :leaf]
}
