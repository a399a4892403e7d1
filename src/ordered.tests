data Rose { children: List<Rose> }

fn brackets(tree: OrderedTree) -> Text {
  tree.fold<Text>((node, children) => "{node}({children.join(" ")})")
}

// This is the plain, recursive way to write a tree's code.
fn plain_code(rose: Rose) -> List<Int> {
  [rose.children.size].list() + rose.children.flat_map(child => plain_code(child))
}

test "a fold gets each node's number and its children, in order" {
  expect brackets(OrderedTree.decode([0])) == "0()"
  expect brackets(OrderedTree.decode([3, 1, 0, 0, 2, 0, 0])) == "0(1(2()) 3() 4(5() 6()))"
}

data Stopped { at: Int }

test "a fold goes from left to right, and stops at its first failure" {
  var visited = List<Int>()
  tree = OrderedTree.decode([3, 1, 0, 0, 2, 0, 0])
  expect tree.fold<Int>((node, _) => {
    if node == 4 { fail Stopped { at: node } }
    visited.push(node)
    node
  }) fails Stopped { at: 4 }

  expect visited == [2, 1, 3, 5, 6]
}

test "your own tree comes back from its code" (rose: Rose) {
  code = OrderedTree.shape_of(rose, node => node.children).encode()
  expect code == plain_code(rose)
  expect OrderedTree.decode(code).fold<Rose>((_, take children) => Rose { children }) == rose
}

test "a list that isn't a tree's code is refused" {
  expect OrderedTree.decode([]) fails :ends_early
  expect OrderedTree.decode([2, 0]) fails :ends_early
  expect OrderedTree.decode([2, Int.max_value(), 0]) fails :ends_early
  expect OrderedTree.decode([1, 0, 0]) fails :goes_on(2)
  expect OrderedTree.decode([0, 2, 0]) fails :goes_on(1)
  expect OrderedTree.decode([2, -1, 1]) fails :out_of_range(1)
}
