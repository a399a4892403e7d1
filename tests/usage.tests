// These tests see only what the package's users do.
import random
import randomtrees { BadCode, BadParents, BinaryTree, LabeledTree, OrderedTree }
import ./helpers/own_types { Fork, Stopped, nest_of }

// Notes a call of a fold's function, which fails at one node.
fn visit(edit visited: List<Int>, node: Int, failing: Int) -> Int {
  visited.push(node)
  if node == failing { fail Stopped { at: node } }
  node
}

test "a binary fold goes from left to right, and stops at its first failure" {
  var visited = List<Int>()
  tree = BinaryTree.decode([:both, :right, :leaf, :both, :leaf, :leaf])
  expect tree.fold<Int>((node, _, _) => visit(edit visited, node, 5)) fails Stopped { at: 5 }
  expect visited == [2, 1, 4, 5]
}

test "a labeled fold stops at its first failure" {
  var visited = List<Int>()
  tree = LabeledTree.from_parents([3, 2, 0, none, 3])
  expect tree.fold<Int>((node, _) => visit(edit visited, node, 0)) fails Stopped { at: 0 }
  expect visited == [1, 2, 0]
}

test "a fold of any tree stops at the node that fails" (seed: Int, extra: u8) {
  size = 1 + Int(extra)
  var rng = random.new(seed), visited = List<Int>()
  failing = rng.below(size)

  // The first two kinds go in postorder.
  ordered = OrderedTree.draw(size, edit rng)
  postorder = ordered.fold<List<Int>>((node, below) => below.join([]) + [node].list())
  expect ordered.fold<Int>((node, _) => visit(edit visited, node, failing)) fails Stopped { .. }
  expect postorder.starts_with(visited) and visited.last() == failing

  visited.clear()
  binary = BinaryTree.draw(size, edit rng)
  binary_postorder =
    binary.fold<List<Int>>((node, left, right) => (left else []) + (right else []) + [node].list())
  expect binary.fold<Int>((node, _, _) => visit(edit visited, node, failing)) fails Stopped { .. }
  expect binary_postorder.starts_with(visited) and visited.last() == failing

  visited.clear()
  labeled = LabeledTree.draw(size, edit rng)
  expect labeled.fold<Int>((node, _) => visit(edit visited, node, failing)) fails Stopped { .. }
  expect visited.find(failing) == visited.size - 1
}

// The folds' claims are about a helper's calls, and wouldn't see a call that went round it.
test "a fold calls your function once for each node of a large tree" {
  size = 20_000
  var rng = random.new(1), calls = List.filled(size, 0)
  OrderedTree.draw(size, edit rng).fold<()>((node, _) => calls[node] += 1)
  expect calls.all(times => times == 1)
  BinaryTree.draw(size, edit rng).fold<()>((node, _, _) => calls[node] += 1)
  expect calls.all(times => times == 2)
  LabeledTree.draw(size, edit rng).fold<()>((node, _) => calls[node] += 1)
  expect calls.all(times => times == 3)
}

test "a very deep tree goes into your own type and back" {
  var rng = random.new(1)
  path = OrderedTree.draw_with_counts([1, 199_999], edit rng)
  expect OrderedTree.shape_of(nest_of(path), 200_000, node => node.inside) == path
}

test "the shape of a very deep binary tree can be read" {
  var chain = Fork {}
  for _ in 1..200_000 { chain = Fork { right: Box.of(chain) } }
  code = BinaryTree.shape_of(chain, 200_000, node => node.left, node => node.right).encode()
  expect code.size == 200_000 and code.count(node => node == :right) == 199_999
}

test "the faults of a code read well" {
  expect "{BadCode.out_of_range(3)}" == "the number at position 3 of the code is out of range"
  expect "{BadCode.ends_early}" == "the code ends before its tree does"
  expect "{BadCode.goes_on(4)}" == "the code goes on at position 4, after its tree has ended"
}

test "the faults of a list of parents read well" {
  expect "{BadParents.no_root}" == "no node is the root"
  expect "{BadParents.second_root(3)}" == "node 3 is a second root"
  expect "{BadParents.unknown_parent(4)}" == "the parent of node 4 isn't a node"
  expect "{BadParents.cut_off(5)}"
    == "the ancestors of node 5 form a cycle, and don't reach the root"
}
