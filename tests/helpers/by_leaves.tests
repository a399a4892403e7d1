// Helpers that draw a tree by its size and its leaves, with a fresh `Rng`.

import random
import randomtrees { BinaryTree, Branches, OrderedTree }

pub fn ordered_code(size: Int, leaves: Int, seed: Int = 1) -> List<Int> {
  var rng = random.new(seed)
  OrderedTree.draw_with_leaves(size, leaves, edit rng).encode()
}

pub fn binary_code(size: Int, leaves: Int, seed: Int = 1) -> List<Branches> {
  var rng = random.new(seed)
  BinaryTree.draw_with_leaves(size, leaves, edit rng).encode()
}
