import /tests/helpers/every_series { expect_fair }
import /tests/helpers/lists { all_lists }
import /tests/helpers/own_types { Stopped }
import /tests/helpers/small_trees { Rose, rose_code }

fn brackets(tree: OrderedTree) -> Text {
  tree.fold<Text>((node, children) => "{node}({children.join(" ")})")
}

test "a fold gets each node's number and its children, in order" {
  expect brackets(OrderedTree.decode([0])) == "0()"
  expect brackets(OrderedTree.decode([3, 1, 0, 0, 2, 0, 0])) == "0(1(2()) 3() 4(5() 6()))"
}

test "a fold goes from left to right, and stops at its first failure" {
  var visited = List<Int>()
  tree = OrderedTree.decode([3, 1, 0, 0, 2, 0, 0])
  expect tree.fold<Int>((node, _) => {
    if node == 4 { fail Stopped { at: node } }
    visited.push(node)
    node
  }) fails Stopped { at: 4 }

  expect visited == [2, 1, 3, 5, 6]
}

test "your own tree comes back from its code" (rose: Rose) {
  code = OrderedTree.shape_of(rose, Int.max_value(), node => node.children).encode()
  expect code == rose_code(rose)
  expect OrderedTree.decode(code).fold<Rose>((_, take children) => Rose { children }) == rose
}

test "a list that isn't a tree's code is refused" {
  expect OrderedTree.decode([]) fails :ends_early
  expect OrderedTree.decode([2, 0]) fails :ends_early
  expect OrderedTree.decode([2, Int.max_value(), 0]) fails :ends_early
  expect OrderedTree.decode([1, 0, 0]) fails :goes_on(2)
  expect OrderedTree.decode([0, 2, 0]) fails :goes_on(1)
  expect OrderedTree.decode([2, -1, 1]) fails :out_of_range(1)
}

test "every way to share out some children is equally likely" {
  (children, nodes) = (each(0..=3), each(1..=4))
  lists = all_lists(nodes, children + 1).filter(shares => shares.sum() == children)
  expect_fair(lists, (edit series) => share_out(children, nodes, edit series))
}
