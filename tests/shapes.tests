// These tests read the shapes of trees of a user's own, and see only what the package's users do.
import randomtrees { BinaryTree, OrderedTree }

// Counts a visit to `node`, and fails the test before a read that has run away can use up memory.
fn visited(edit visits: Int, node: Int) -> Int {
  visits += 1
  expect visits <= 1_000_000
  node
}

test "reading an ordered cycle stops" {
  children: List<List<Int>> = [[1], [2], [0]]
  var visits = 0
  _ = OrderedTree.shape_of(0, node => children[visited(edit visits, node)])
}

test "reading a binary cycle stops" {
  lefts: List<Int?> = [1, none]
  rights: List<Int?> = [none, 0]
  var visits = 0
  _ = BinaryTree.shape_of(0, node => lefts[visited(edit visits, node)], node => rights[node])
}
