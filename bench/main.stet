// Draws, encodes, decodes, folds and shrinks large trees of each kind, and prints how long that
// takes. It panics if one comes out wrong. Its argument is the number of nodes.
import random
import randomtrees { BinaryTree, LabeledTree, OrderedTree, Shrunk }

unique type Nest { inside: List<Nest> }
unique type Fork { left: Box<Fork>?, right: Box<Fork>? }

fn boxed(take fork: Fork?) -> Box<Fork>? {
  if take fork is some(child) { Box.of(child) } else { none }
}

fn timed<T, E>(step: Str, work: fn() -> T fails E) -> T fails E {
  start = Clock.monotonic()
  outcome = work()
  Console.print("{step.pad_end(28)}{(Clock.monotonic() - start).ms()} ms")
  outcome
}

// The bug needs two nodes of a tree that had `size`.
fn shows_bug(size: Int, origins: [Int]) -> Bool { origins.has(size / 3) and origins.has(size - 1) }

fn check_shrunk<Tree: Owned>(size: Int, shrunk: Shrunk<Tree>) {
  if not (shrunk.is_finished and shrunk.origins.size <= 3 and shows_bug(size, shrunk.origins)) {
    panic("a shrunk tree came out wrong")
  }
}

fn try_ordered(size: Int, tree: OrderedTree) {
  decoded = timed("  encode and decode", () => OrderedTree.decode(tree.encode()))
  nodes = timed("  fold", () => tree.fold<Int>((_, sizes) => 1 + sizes.sum()))
  nest = tree.fold<Nest>((_, take inside) => Nest { inside })
  shape = timed("  shape of", () => OrderedTree.shape_of(nest, size, node => node.inside))
  by_position = timed("  shape by position", () => {
    OrderedTree.shape_by_position(
      nest,
      size,
      node => node.inside.size,
      (node, at) => node.inside[at],
    )
  })

  if decoded != tree or shape != tree or by_position != tree or nodes != size {
    panic("an ordered tree came out wrong")
  }

  check_shrunk(size, timed("  shrink", () => tree.shrink(1000, (_, kept) => shows_bug(size, kept))))
}

fn try_binary(size: Int, tree: BinaryTree) {
  decoded = timed("  encode and decode", () => BinaryTree.decode(tree.encode()))
  nodes =
    timed("  fold", () => tree.fold<Int>((_, left, right) => 1 + (left else 0) + (right else 0)))
  fork =
    tree.fold<Fork>((_, take left, take right) => Fork { left: boxed(left), right: boxed(right) })

  shape = timed(
    "  shape of",
    () => BinaryTree.shape_of(fork, size, node => node.left, node => node.right),
  )
  if decoded != tree or shape != tree or nodes != size { panic("a binary tree came out wrong") }

  check_shrunk(size, timed("  shrink", () => tree.shrink(1000, (_, kept) => shows_bug(size, kept))))
}

fn try_labeled(size: Int, tree: LabeledTree) {
  decoded = timed("  encode and decode", () => LabeledTree.decode(tree.encode()))
  rebuilt = timed("  from parents", () => LabeledTree.from_parents(tree.parents()))
  nodes = timed("  fold", () => tree.fold<Int>((_, sizes) => 1 + sizes.sum()))
  edges = timed("  edges", () => tree.edges())
  if decoded != tree or rebuilt != tree or nodes != size or edges.size != size - 1 {
    panic("a labeled tree came out wrong")
  }

  check_shrunk(size, timed("  shrink", () => tree.shrink(1000, (_, kept) => shows_bug(size, kept))))
}

fn main() -> u8 {
  size = Env.args().first()?.to_int() else 0
  if size < 3 {
    Log.line("give a number of nodes, which is at least 3")
    return 2
  }

  var rng = random.new(1)
  try_ordered(size, timed("ordered, by size", () => OrderedTree.draw(size, edit rng)))
  try_binary(size, timed("binary, by size", () => BinaryTree.draw(size, edit rng)))
  try_labeled(size, timed("labeled, by size", () => LabeledTree.draw(size, edit rng)))

  // These are the deepest tree and a bushy one.
  forks = size / 3
  for (name, counts) in [
    ("path", [1, size - 1, 0]),
    ("bush", [forks + 1, size - 2 * forks - 1, forks]),
  ] {
    try_ordered(size, timed("ordered {name}", () => OrderedTree.draw_with_counts(counts, edit rng)))
    try_binary(size, timed("binary {name}", () => BinaryTree.draw_with_counts(counts, edit rng)))
    try_labeled(size, timed("labeled {name}", () => LabeledTree.draw_with_counts(counts, edit rng)))
  }

  // This is the widest.
  var star = List.filled(size, 0)
  (star[0], star[size - 1]) = (size - 1, 1)
  try_ordered(size, timed("ordered star", () => OrderedTree.draw_with_counts(star, edit rng)))
  try_labeled(size, timed("labeled star", () => LabeledTree.draw_with_counts(star, edit rng)))

  // These have very few leaves, and very many.
  few = 1 + size / 1000
  for (name, in_ordered, in_binary) in [("few", few, few), ("many", size - few, size / 2)] {
    try_ordered(size, timed("ordered, {name} leaves", () => {
      OrderedTree.draw_with_leaves(size, in_ordered, edit rng)
    }))

    try_binary(size, timed("binary, {name} leaves", () => {
      BinaryTree.draw_with_leaves(size, in_binary, edit rng)
    }))
  }

  0
}
