import random
import /tests/helpers/every_series { expect_fair, expect_leaves_refused }

data Node { left: Box<Node>?, right: Box<Node>? }

fn drawing(tree: BinaryTree) -> Text {
  tree.fold<Text>((_, left, right) => "({left else "."}{right else "."})")
}

// Returns drawings of all the trees of a size, where a dot is a missing child.
fn all_drawings(size: Int) -> List<Text> {
  if size == 0 { return ["."] }
  var drawings = List<Text>()
  for left_size in 0..size {
    for left in all_drawings(left_size) {
      for right in all_drawings(size - 1 - left_size) { drawings.push("({left}{right})") }
    }
  }

  drawings
}

expect List.filled_by(6, n => all_drawings(n + 1).size) == [1, 2, 5, 14, 42, 132]

fn counts_in(picture: Str) -> [Int; 3] {
  leaves = picture.count("(..)")
  only_children = picture.count(".") - 2 * leaves
  [leaves, only_children, picture.count("(") - leaves - only_children]
}

test "every tree of a size is equally likely" {
  size = each(1..=4)
  expect_fair(all_drawings(size), (edit series) => drawing(BinaryTree.draw(size, edit series)))
}

test "every tree with some counts is equally likely" {
  for counts, drawings in all_drawings(each(1..=6)).group_by(picture => counts_in(picture)) {
    expect_fair(
      drawings,
      (edit series) => drawing(BinaryTree.draw_with_counts(counts, edit series)),
    )
  }
}

test "every tree with a size and a number of leaves is equally likely" {
  size = each(1..=6)
  for leaves, drawings in all_drawings(size).group_by(picture => picture.count("(..)")) {
    expect_fair(
      drawings,
      (edit series) => drawing(BinaryTree.draw_with_leaves(size, leaves, edit series)),
    )
  }
}

test "a number of leaves that no tree has is refused, with the distance to the nearest" {
  size = each(1..=8)
  expect_leaves_refused(
    all_drawings(size).map(picture => picture.count("(..)")),
    (leaves, edit series) => BinaryTree.draw_with_leaves(size, leaves, edit series),
  )
}

test "a fold gets each node's number and its children, on their own sides" {
  tree = BinaryTree.decode([:both, :right, :leaf, :left, :leaf])
  text = tree.fold<Text>((node, left, right) => "{node}({left else "."} {right else "."})")
  expect text == "0(1(. 2(. .)) 3(4(. .) .))"
}

fn round_trip(root: Node) -> Node {
  code = BinaryTree.shape_of(root, Int.max_value(), node => node.left, node => node.right).encode()
  BinaryTree.decode(code).fold<Node>((_, take left, take right) => Node {
    left: if take left is some(child) { Box.of(child) } else { none },
    right: if take right is some(child) { Box.of(child) } else { none },
  })
}

test "your own tree comes back from its code" (root: Node) { expect round_trip(root) == root }

test "a drawn tree has its size, and comes back from its code" (seed: Int, extra: u8) {
  var rng = random.new(seed)
  tree = BinaryTree.draw(1 + Int(extra), edit rng)
  expect BinaryTree.decode(tree.encode()) == tree

  counts = counts_in(drawing(tree))
  expect counts.sum() == 1 + Int(extra)
  expect counts_in(drawing(BinaryTree.draw_with_counts(counts, edit rng))) == counts
}

test "what isn't a tree is refused" {
  var rng = random.new(1)
  expect BinaryTree.draw(0, edit rng) fails :too_few_nodes(0)
  expect BinaryTree.draw_with_counts([3, 7, 3], edit rng) fails :leaf_shortage(1)
  expect BinaryTree.decode([:both, :leaf]) fails :ends_early
  expect BinaryTree.decode([:right, :leaf, :leaf]) fails :goes_on(2)
}
