import random
import /tests/helpers/every_series { expect_leaves_refused }
import /tests/helpers/small_trees { all_drawings, counts_in_drawing, drawing }

data Node { left: Box<Node>?, right: Box<Node>? }

test "a number of leaves that no tree has is refused, with the distance to the nearest" {
  size = each(1..=8)
  expect_leaves_refused(
    all_drawings(size).map(picture => picture.count("(..)")),
    (leaves, edit series) => BinaryTree.draw_with_leaves(size, leaves, edit series),
  )
}

test "a fold gets each node's number and its children, on their own sides" {
  tree = BinaryTree.decode([:both, :right, :leaf, :left, :leaf])
  text = tree.fold<Text>((node, left, right) => "{node}({left else "."} {right else "."})")
  expect text == "0(1(. 2(. .)) 3(4(. .) .))"
}

fn round_trip(root: Node) -> Node {
  code = BinaryTree.shape_of(root, Int.max_value(), node => node.left, node => node.right).encode()
  BinaryTree.decode(code).fold<Node>((_, take left, take right) => Node {
    left: if take left is some(child) { Box.of(child) } else { none },
    right: if take right is some(child) { Box.of(child) } else { none },
  })
}

test "your own tree comes back from its code" (root: Node) { expect round_trip(root) == root }

test "a drawn tree has its size, and comes back from its code" (seed: Int, extra: u8) {
  var rng = random.new(seed)
  tree = BinaryTree.draw(1 + Int(extra), edit rng)
  expect BinaryTree.decode(tree.encode()) == tree

  counts = counts_in_drawing(drawing(tree))
  expect counts.sum() == 1 + Int(extra)
  expect counts_in_drawing(drawing(BinaryTree.draw_with_counts(counts, edit rng))) == counts
}

test "what isn't a tree is refused" {
  var rng = random.new(1)
  expect BinaryTree.draw(0, edit rng) fails :too_few_nodes(0)
  expect BinaryTree.draw_with_counts([3, 7, 3], edit rng) fails :leaf_shortage(1)
  expect BinaryTree.decode([:both, :leaf]) fails :ends_early
  expect BinaryTree.decode([:right, :leaf, :leaf]) fails :goes_on(2)
}
