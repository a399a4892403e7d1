// A fold builds each node once, from its own children, and stops at its first failure.
import random
import randomtrees { BinaryTree, LabeledTree, OrderedTree }
import ./helpers/own_types { Stopped }

fn brackets(tree: OrderedTree) -> Text {
  tree.fold<Text>((node, children) => "{node}({children.join(" ")})")
}

test "an ordered fold gets each node's number and its children, in order" {
  expect brackets(OrderedTree.decode([0])) == "0()"
  expect brackets(OrderedTree.decode([3, 1, 0, 0, 2, 0, 0])) == "0(1(2()) 3() 4(5() 6()))"
}

test "a binary fold gets each node's number and its children, on their own sides" {
  tree = BinaryTree.decode([:both, :right, :leaf, :left, :leaf])
  text = tree.fold<Text>((node, left, right) => "{node}({left else "."} {right else "."})")
  expect text == "0(1(. 2(. .)) 3(4(. .) .))"
}

fn plain_text(parents: [Int?], node: Int) -> Text {
  children = List.filled_by(parents.size, child => child).filter(child => parents[child] == node)
  "{node}({children.map(child => plain_text(parents, child)).join(" ")})"
}

test "a labeled tree folds as a recursion would" (seed: Int, extra: u8) {
  var rng = random.new(seed)
  tree = LabeledTree.draw(1 + Int(extra), edit rng)
  parents = tree.parents()
  text = tree.fold<Text>((node, children) => "{node}({children.join(" ")})")
  expect text == plain_text(parents, parents.find(none) else panic("no root"))
}

// Notes a call of a fold's function, which fails at one node.
fn visit(edit visited: List<Int>, node: Int, failing: Int) -> Int {
  visited.push(node)
  if node == failing { fail Stopped { at: node } }
  node
}

test "an ordered fold goes from left to right, and stops at its first failure" {
  var visited = List<Int>()
  tree = OrderedTree.decode([3, 1, 0, 0, 2, 0, 0])
  expect tree.fold<Int>((node, _) => visit(edit visited, node, 4)) fails Stopped { at: 4 }
  expect visited == [2, 1, 3, 5, 6, 4]
}

test "a binary fold goes from left to right, and stops at its first failure" {
  var visited = List<Int>()
  tree = BinaryTree.decode([:both, :right, :leaf, :both, :leaf, :leaf])
  expect tree.fold<Int>((node, _, _) => visit(edit visited, node, 5)) fails Stopped { at: 5 }
  expect visited == [2, 1, 4, 5]
}

test "a labeled fold stops at its first failure" {
  var visited = List<Int>()
  tree = LabeledTree.from_parents([3, 2, 0, none, 3])
  expect tree.fold<Int>((node, _) => visit(edit visited, node, 0)) fails Stopped { at: 0 }
  expect visited == [1, 2, 0]
}

test "a fold of any tree stops at the node that fails" (seed: Int, extra: u8) {
  size = 1 + Int(extra)
  var rng = random.new(seed), visited = List<Int>()
  failing = rng.below(size)

  // The first two kinds go in postorder.
  ordered = OrderedTree.draw(size, edit rng)
  postorder = ordered.fold<List<Int>>((node, below) => below.join([]) + [node].list())
  expect ordered.fold<Int>((node, _) => visit(edit visited, node, failing)) fails Stopped { .. }
  expect postorder.starts_with(visited) and visited.last() == failing

  visited.clear()
  binary = BinaryTree.draw(size, edit rng)
  binary_postorder =
    binary.fold<List<Int>>((node, left, right) => (left else []) + (right else []) + [node].list())
  expect binary.fold<Int>((node, _, _) => visit(edit visited, node, failing)) fails Stopped { .. }
  expect binary_postorder.starts_with(visited) and visited.last() == failing

  visited.clear()
  labeled = LabeledTree.draw(size, edit rng)
  expect labeled.fold<Int>((node, _) => visit(edit visited, node, failing)) fails Stopped { .. }
  expect visited.find(failing) == visited.size - 1
}

// The folds' claims are about a helper's calls, and wouldn't see a call that went round it.
test "a fold calls your function once for each node of a large tree" {
  size = 20_000
  var rng = random.new(1), calls = List.filled(size, 0)
  OrderedTree.draw(size, edit rng).fold<()>((node, _) => calls[node] += 1)
  expect calls.all(times => times == 1)
  BinaryTree.draw(size, edit rng).fold<()>((node, _, _) => calls[node] += 1)
  expect calls.all(times => times == 2)
  LabeledTree.draw(size, edit rng).fold<()>((node, _) => calls[node] += 1)
  expect calls.all(times => times == 3)
}
