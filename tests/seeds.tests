// A seed draws the same trees as it always has. Users save their seeds, so these can't change.
import random
import randomtrees { BinaryTree, LabeledTree, OrderedTree }
import ./helpers/by_leaves { binary_code, ordered_code }

test "a seed draws the same ordered tree by size" {
  var rng = random.new(2027)
  expect OrderedTree.draw(9, edit rng).encode() == [3, 1, 0, 2, 0, 1, 0, 1, 0]
}

test "a seed draws the same binary tree by counts" {
  var rng = random.new(2027)
  expect BinaryTree.draw_with_counts([3, 3, 2], edit rng).encode()
    == [:left, :both, :leaf, :both, :leaf, :left, :right, :leaf]
}

test "a seed draws the same labeled tree by counts" {
  var rng = random.new(2027)
  expect LabeledTree.draw_with_counts([4, 1, 1, 1], edit rng).parents() == [1, none, 0, 1, 0, 4, 1]
}

test "a seed draws the same trees by leaves" {
  expect ordered_code(12, 5, seed: 2027) == [3, 1, 1, 2, 0, 0, 1, 0, 1, 2, 0, 0]
  expect binary_code(9, 3, seed: 2027)
    == [:both, :left, :leaf, :right, :both, :left, :leaf, :right, :leaf]
}

// Each tree depends on how many numbers the earlier draws took.
test "a seed draws the same trees one after another" {
  var rng = random.new(1)
  expect OrderedTree.draw_with_counts([5, 2, 4], edit rng).encode()
    == [2, 1, 2, 1, 2, 0, 0, 2, 0, 0, 0]
  expect List.filled_by(5, _ => rng.between(1, 9)) == [9, 9, 9, 7, 6]
  expect BinaryTree.draw(6, edit rng).encode() == [:right, :right, :left, :right, :left, :leaf]
  expect LabeledTree.draw(6, edit rng).encode() == [2, 5, 4, 5, 0]
}
