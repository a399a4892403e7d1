// Ordered trees, in which a node has any number of children and their order matters.

import ./preorder { BadCode, is_tree_code }

// The nodes are numbered from 0 in preorder, so the root is 0.
pub type OrderedTree { code: List<Int> }
  claim is_tree_code(@code)

OrderedTree is Equal

// Returns the number of nodes.
pub fn OrderedTree.size(self) -> Int { @code.size }

// Returns how many children each node has, in preorder.
pub fn OrderedTree.encode(self) -> List<Int> { @code }

// Returns the tree whose nodes have these numbers of children, in preorder.
pub fn OrderedTree.decode(code: [Int]) -> OrderedTree fails BadCode {
  claim succeeds == is_tree_code(code)
  claim if succeeds { result.encode() == code }

  preorder.check_code(code)
  OrderedTree { code: copy code }
}

// Builds a value of your own from the leaves up, and from left to right. `build` is given a node's
// number, and what it returned for each of that node's children.
pub fn OrderedTree.fold<T: Owned, E>(self, build: fn(Int, take List<T>) -> T fails E) -> T fails E {
  preorder.fold(@code, build)
}

// Returns the shape of a tree of your own, given a way to find a node's children.
pub fn OrderedTree.shape_of<T>(root: T, children_of: fn(T) -> [T]) -> OrderedTree {
  var code = List<Int>(), unvisited = List<read T>()
  unvisited.push(root)
  while unvisited.pop() is some(node) {
    invariant unvisited.size == 1 + code.sum() - code.size
    invariant every earlier in 0..code.size {
      code[earlier] >= 0 and code[..earlier].sum() >= earlier
    }

    children = children_of(node)
    code.push(children.size)
    for child in reverse children { unvisited.push(child) }
  }

  OrderedTree { code }
}
