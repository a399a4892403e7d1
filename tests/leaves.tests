// Tests drawing by a size and a number of leaves, as the package's users do.
import random
import randomtrees { BinaryTree, Branches }

fn binary_code(size: Int, leaves: Int, seed: Int = 1) -> List<Branches> {
  var rng = random.new(seed)
  BinaryTree.draw_with_leaves(size, leaves, edit rng).encode()
}

// Returns how many nodes have no child, one and two.
fn tally(code: [Branches]) -> List<Int> {
  List.filled_by(3, children => code.count(node => node.children == children))
}

test "small binary trees have the shapes that their leaves allow" (seed: Int) {
  expect binary_code(1, 1, seed) == [:leaf]
  expect binary_code(3, 2, seed) == [:both, :leaf, :leaf]
  expect binary_code(5, 3, seed) is [:both, :both, :leaf, :leaf, :leaf]
    | [:both, :leaf, :both, :leaf, :leaf]
  expect tally(binary_code(10, 3, seed)) == [3, 5, 2]
}

test "a binary tree has its size and its leaves" (seed: Int, forks: u8, only_children: u8) {
  (size, leaves) = (1 + 2 * Int(forks) + Int(only_children), 1 + Int(forks))
  code = binary_code(size, leaves, seed)
  expect BinaryTree.decode(code).size() == size and tally(code)[0] == leaves
}

test "a binary tree is refused for the first reason that applies" {
  expect binary_code(5, 4) fails :leaf_surplus(1)
  expect binary_code(6, 6) fails :leaf_surplus(3)
  expect binary_code(5, 0) fails :leaf_shortage(1)
  expect binary_code(5, -1) fails :negative_count(0)
  expect binary_code(0, -1) fails :too_few_nodes(0)
  expect binary_code((1 << 48) + 1, 0) fails :too_many_nodes
}

test "extreme numbers for a binary tree are refused, and don't overflow" {
  (least, most) = (Int.min_value(), Int.max_value())
  expect binary_code(least, most) fails :too_few_nodes(size) and size == least
  expect binary_code(most, least) fails :too_many_nodes
  expect binary_code(1 << 48, least) fails :negative_count(0)
  expect binary_code(1 << 48, (1 << 47) + 1) fails :leaf_surplus(1)
  expect binary_code(1, most) fails :leaf_surplus(amount) and amount == most - 1
}

test "a binary tree of a million nodes can have a thousand leaves" {
  expect tally(binary_code(1_000_000, 1000)) == [1000, 998_001, 999]
}
