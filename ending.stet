// Proves that the package's calls end, and where they can't panic. That rules out recursion too,
// which might run out of stack. A source or a closure of the user's own could panic or go on
// forever, so these use ones that can't.

part of proved

pub fn draws_end(
  size: Int,
  leaves: Int,
  counts: [Int],
  binary_counts: [Int; 3],
  edit rng: random.Rng,
) {
  claim never panics
  claim terminates

  _ = OrderedTree.draw(size, edit rng) catch _ {}
  _ = BinaryTree.draw(size, edit rng) catch _ {}
  _ = LabeledTree.draw(size, edit rng) catch _ {}
  _ = OrderedTree.draw_with_counts(counts, edit rng) catch _ {}
  _ = BinaryTree.draw_with_counts(binary_counts, edit rng) catch _ {}
  _ = LabeledTree.draw_with_counts(counts, edit rng) catch _ {}
  _ = OrderedTree.draw_with_leaves(size, leaves, edit rng) catch _ {}
  _ = BinaryTree.draw_with_leaves(size, leaves, edit rng) catch _ {}
}

pub fn readers_end(code: [Int], branches: [binary.Branches], parents: [Int?]) {
  claim never panics
  claim terminates

  _ = OrderedTree.decode(code) catch _ {}
  _ = BinaryTree.decode(branches) catch _ {}
  _ = LabeledTree.decode(code) catch _ {}
  _ = LabeledTree.from_parents(parents) catch _ {}
}

pub fn folds_end(ordered_tree: OrderedTree, binary_tree: BinaryTree, labeled_tree: LabeledTree) {
  claim never panics
  claim terminates

  _ = ordered_tree.fold<Int>((node, _) => node)
  _ = binary_tree.fold<Int>((node, _, _) => node)
  _ = labeled_tree.fold<Int>((node, _) => node)
  _ = labeled_tree.encode()
  _ = labeled_tree.edges()
}

// Numbered nodes can have any links at all, so these include every cycle.
pub fn shapes_end(
  root: Int,
  limit: Int,
  children: [List<Int>],
  counts: [Int],
  links: Map<(Int, Int), Int>,
  lefts: [Int?],
  rights: [Int?],
) {
  claim never panics
  claim terminates

  _ = OrderedTree.shape_of(root, limit, node => children.get(node) else []) catch _ {}

  // This would panic if it were asked for a position that a node doesn't have.
  _ = OrderedTree.shape_by_position(
    root,
    limit,
    node => counts.get(node) else 0,
    (node, at) => if 0 <= at < (counts.get(node) else 0) {
      links.get((node, at)) else 0
    } else {
      panic("no such position")
    },
  ) catch _ {}

  _ = BinaryTree.shape_of(
    root,
    limit,
    node => lefts.get(node) else none,
    node => rights.get(node) else none,
  ) catch _ {}
}

data NoAnswer {}

// The check gives any answers at all, and may fail at any call. The claims of `shrinking.shrink`
// are proved for this check too.
pub fn ordered_shrinks_end(
  ordered_tree: OrderedTree,
  limit: Int,
  allowed: [Int]?,
  edit answers: List<Bool>,
) {
  claim never panics
  claim terminates

  _ = ordered_tree.shrink(limit, (_, _) => answers.pop() else fail NoAnswer {}, allowed) catch _ {}
}

// These may only panic as they turn a tree into the form that's shrunk, or back.
pub fn binary_and_labeled_shrinks_end(
  binary_tree: BinaryTree,
  labeled_tree: LabeledTree,
  limit: Int,
  allowed: [Int]?,
  edit answers: List<Bool>,
) {
  claim never panics except [BinaryTree.cut_down_to, LabeledTree.in_preorder, labeled.renumbered]
  claim terminates

  _ = binary_tree.shrink(limit, (_, _) => answers.pop() else false, allowed) catch _ {}
  _ = labeled_tree.shrink(limit, (_, _) => answers.pop() else false, allowed) catch _ {}
}
