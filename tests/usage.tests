// These tests see only what the package's users do.
import random
import randomtrees { BadCode, BadParents, BinaryTree, LabeledTree, OrderedTree, Refusal, Source }
import ./helpers/lists { counts_of }
import ./helpers/own_types { Fork, Stopped, nest_of }

// A user's own source can use a port.
data SystemSource {}

SystemSource is Source {
  fn below(edit self, bound: Int) -> Int { Random.below(bound) }
}

test "a source of your own draws trees" {
  var source = SystemSource {}
  expect OrderedTree.draw(20, edit source).size() == 20
  expect BinaryTree.draw(20, edit source).size() == 20
  expect LabeledTree.draw(20, edit source).size() == 20
}

// This reads a fuzzer's bytes, and answers 0 once they've run out.
data Fuzzed { bytes: List<u8> }

Fuzzed is Source {
  fn below(edit self, bound: Int) -> Int { Int(@bytes.pop() else 0) % bound }
}

test "a source that runs out still gives the right size and counts" (bytes: List<u8>) {
  var source = Fuzzed { bytes }
  ordered = OrderedTree.draw_with_counts([5, 2, 4], edit source)
  expect counts_of(ordered.encode()) == [5, 2, 4]
  binary = BinaryTree.draw_with_counts([5, 2, 4], edit source)
  expect counts_of(binary.encode().map(node => node.children)) == [5, 2, 4]
  parents = LabeledTree.draw_with_counts([5, 2, 4], edit source).parents()
  expect counts_of(List.filled_by(11, node => parents.count(parent => parent == node))) == [5, 2, 4]

  expect OrderedTree.draw(20, edit source).size() == 20
  expect BinaryTree.draw(20, edit source).size() == 20
  expect LabeledTree.draw(20, edit source).size() == 20

  expect counts_of(OrderedTree.draw_with_leaves(20, 7, edit source).encode())[0] == 7
  expect BinaryTree.draw_with_leaves(20, 7, edit source).encode().count(node => node == :leaf) == 7
}

test "each kind of draw states the surplus or shortage" (only_children: u8, forks: u8, leaves: u8) {
  counts = [Int(leaves), Int(only_children), Int(forks)]
  surplus = Int(leaves) - (Int(forks) + 1)
  if surplus == 0 { return }

  var rng = random.new(1), untouched = random.new(1)
  refusal: Refusal = if surplus > 0 { :leaf_surplus(surplus) } else { :leaf_shortage(-surplus) }
  expect OrderedTree.draw_with_counts(counts, edit rng) fails given and given == refusal
  expect BinaryTree.draw_with_counts(counts, edit rng) fails given and given == refusal
  expect LabeledTree.draw_with_counts(counts, edit rng) fails given and given == refusal
  expect rng.next() == untouched.next()
}

// Notes a call of a fold's function, which fails at one node.
fn visit(edit visited: List<Int>, node: Int, failing: Int) -> Int {
  visited.push(node)
  if node == failing { fail Stopped { at: node } }
  node
}

test "a binary fold goes from left to right, and stops at its first failure" {
  var visited = List<Int>()
  tree = BinaryTree.decode([:both, :right, :leaf, :both, :leaf, :leaf])
  expect tree.fold<Int>((node, _, _) => visit(edit visited, node, 5)) fails Stopped { at: 5 }
  expect visited == [2, 1, 4, 5]
}

test "a labeled fold stops at its first failure" {
  var visited = List<Int>()
  tree = LabeledTree.from_parents([3, 2, 0, none, 3])
  expect tree.fold<Int>((node, _) => visit(edit visited, node, 0)) fails Stopped { at: 0 }
  expect visited == [1, 2, 0]
}

test "a fold of any tree stops at the node that fails" (seed: Int, extra: u8) {
  size = 1 + Int(extra)
  var rng = random.new(seed), visited = List<Int>()
  failing = rng.below(size)

  // The first two kinds go in postorder.
  ordered = OrderedTree.draw(size, edit rng)
  postorder = ordered.fold<List<Int>>((node, below) => below.join([]) + [node].list())
  expect ordered.fold<Int>((node, _) => visit(edit visited, node, failing)) fails Stopped { .. }
  expect postorder.starts_with(visited) and visited.last() == failing

  visited.clear()
  binary = BinaryTree.draw(size, edit rng)
  binary_postorder =
    binary.fold<List<Int>>((node, left, right) => (left else []) + (right else []) + [node].list())
  expect binary.fold<Int>((node, _, _) => visit(edit visited, node, failing)) fails Stopped { .. }
  expect binary_postorder.starts_with(visited) and visited.last() == failing

  visited.clear()
  labeled = LabeledTree.draw(size, edit rng)
  expect labeled.fold<Int>((node, _) => visit(edit visited, node, failing)) fails Stopped { .. }
  expect visited.find(failing) == visited.size - 1
}

// The folds' claims are about a helper's calls, and wouldn't see a call that went round it.
test "a fold calls your function once for each node of a large tree" {
  size = 20_000
  var rng = random.new(1), calls = List.filled(size, 0)
  OrderedTree.draw(size, edit rng).fold<()>((node, _) => calls[node] += 1)
  expect calls.all(times => times == 1)
  BinaryTree.draw(size, edit rng).fold<()>((node, _, _) => calls[node] += 1)
  expect calls.all(times => times == 2)
  LabeledTree.draw(size, edit rng).fold<()>((node, _) => calls[node] += 1)
  expect calls.all(times => times == 3)
}

test "a very deep tree goes into your own type and back" {
  var rng = random.new(1)
  path = OrderedTree.draw_with_counts([1, 199_999], edit rng)
  expect OrderedTree.shape_of(nest_of(path), 200_000, node => node.inside) == path
}

test "the shape of a very deep binary tree can be read" {
  var chain = Fork {}
  for _ in 1..200_000 { chain = Fork { right: Box.of(chain) } }
  code = BinaryTree.shape_of(chain, 200_000, node => node.left, node => node.right).encode()
  expect code.size == 200_000 and code.count(node => node == :right) == 199_999
}

test "the faults of a code read well" {
  expect "{BadCode.out_of_range(3)}" == "the number at position 3 of the code is out of range"
  expect "{BadCode.ends_early}" == "the code ends before its tree does"
  expect "{BadCode.goes_on(4)}" == "the code goes on at position 4, after its tree has ended"
}

test "the faults of a list of parents read well" {
  expect "{BadParents.no_root}" == "no node is the root"
  expect "{BadParents.second_root(3)}" == "node 3 is a second root"
  expect "{BadParents.unknown_parent(4)}" == "the parent of node 4 isn't a node"
  expect "{BadParents.cut_off(5)}"
    == "the ancestors of node 5 form a cycle, and don't reach the root"
}
