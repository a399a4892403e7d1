data Node { left: Box<Node>?, right: Box<Node>? }

test "a fold gets each node's number and its children, on their own sides" {
  tree = BinaryTree.decode([:both, :right, :leaf, :left, :leaf])
  text = tree.fold<Text>((node, left, right) => "{node}({left else "."} {right else "."})")
  expect text == "0(1(. 2(. .)) 3(4(. .) .))"
}

fn round_trip(root: Node) -> Node {
  code = BinaryTree.shape_of(root, Int.max_value(), node => node.left, node => node.right).encode()
  BinaryTree.decode(code).fold<Node>((_, take left, take right) => Node {
    left: if take left is some(child) { Box.of(child) } else { none },
    right: if take right is some(child) { Box.of(child) } else { none },
  })
}

test "your own tree comes back from its code" (root: Node) { expect round_trip(root) == root }

test "a list that isn't a binary tree's code is refused" {
  expect BinaryTree.decode([:both, :leaf]) fails :ends_early
  expect BinaryTree.decode([:right, :leaf, :leaf]) fails :goes_on(2)
}
