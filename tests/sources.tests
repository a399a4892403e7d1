// A user's own source draws trees as an `Rng` does.
import randomtrees { BinaryTree, LabeledTree, OrderedTree, Source }
import ./helpers/lists { counts_of }

// A user's own source can use a port.
data SystemSource {}

SystemSource is Source {
  fn below(edit self, bound: Int) -> Int { Random.below(bound) }
}

test "a source of your own draws trees" {
  var source = SystemSource {}
  expect OrderedTree.draw(20, edit source).size() == 20
  expect BinaryTree.draw(20, edit source).size() == 20
  expect LabeledTree.draw(20, edit source).size() == 20
}

// This reads a fuzzer's bytes, and answers 0 once they've run out.
data Fuzzed { bytes: List<u8> }

Fuzzed is Source {
  fn below(edit self, bound: Int) -> Int { Int(@bytes.pop() else 0) % bound }
}

test "a source that runs out still gives the right size and counts" (bytes: List<u8>) {
  var source = Fuzzed { bytes }
  ordered = OrderedTree.draw_with_counts([5, 2, 4], edit source)
  expect counts_of(ordered.encode()) == [5, 2, 4]
  binary = BinaryTree.draw_with_counts([5, 2, 4], edit source)
  expect counts_of(binary.encode().map(node => node.children)) == [5, 2, 4]
  parents = LabeledTree.draw_with_counts([5, 2, 4], edit source).parents()
  expect counts_of(List.filled_by(11, node => parents.count(parent => parent == node))) == [5, 2, 4]

  expect OrderedTree.draw(20, edit source).size() == 20
  expect BinaryTree.draw(20, edit source).size() == 20
  expect LabeledTree.draw(20, edit source).size() == 20

  expect counts_of(OrderedTree.draw_with_leaves(20, 7, edit source).encode())[0] == 7
  expect BinaryTree.draw_with_leaves(20, 7, edit source).encode().count(node => node == :leaf) == 7
}

test "a source that always answers 0 always gives the same trees" {
  var source = Fuzzed { bytes: [] }
  expect OrderedTree.draw(6, edit source).encode() == [1, 4, 0, 0, 0, 0]
  expect BinaryTree.draw(6, edit source).encode() == [:right, :both, :both, :leaf, :leaf, :leaf]
  expect LabeledTree.draw(6, edit source).parents() == [none, 0, 0, 0, 0, 0]
}
