# randomtrees

A Stet package that draws random trees of an exact size, for testing. You give it a number of nodes,
perhaps with a number of leaves, or how many nodes should have each number of children, and every tree
that fits is equally likely. It takes linear time, with no recursion and no retries, and folds the
result into your own type. If a tree shows a bug, the package can shrink it.

Add it with `stet add PATH_TO_THIS_FOLDER local/randomtrees`, and then:

```stet
import random
import local/randomtrees { OrderedTree }

data Folder { name: Text, inside: List<Folder> }

fn main() {
  var rng = random.new(1)

  // Any ordered tree with exactly 100 nodes.
  shape = OrderedTree.draw(100, edit rng)
  root = shape.fold<Folder>((node, take inside) => Folder { name: "folder {node}", inside })
  Console.print("{root.name} holds {root.inside.size} of the other 99")

  // 4 leaves, 1 node with one child, 1 with two and 1 with three.
  mixed = OrderedTree.draw_with_counts([4, 1, 1, 1], edit rng)
  Console.print(mixed.fold<Text>((_, children) => "({children.join("")})"))

  // This prints "the counts have 2 leaves too many to form a tree".
  _ = OrderedTree.draw_with_counts([6, 1, 1, 1], edit rng) catch refusal {
    Console.print("{refusal}")
  }
}
```

demo/main.stet draws an arithmetic expression, a binary tree and a network. Run it with
`stet run demo/main.stet`.

## The three kinds

| Kind | Two trees differ by | Its code | `fold` gives your function |
|-|-|-|-|
| `OrderedTree` | each node's children, in order | each node's number of children, in preorder | `(node, children)` |
| `BinaryTree` | the same, and whether an only child is left or right | `:leaf`, `:left`, `:right` or `:both` for each node, in preorder | `(node, left, right)`, where a missing child is none |
| `LabeledTree` | the root, and the parent of each node from 0 to n - 1 | its Prüfer sequence | `(node, children)`, with the smallest child first |

In the first two, `node` is the position in preorder. A fold builds children before their parent, and
stops if your function fails.

Move the children into their parent, with `take` and `remove` as the demo does. A pattern such as
`[a, b] => :add(a, b)` copies both subtrees, and then a deep tree of 40,000 nodes takes 20 seconds.
If your type is a `unique type`, such a copy won't compile.

| Call | What it does |
|-|-|
| `draw(size, edit source)` | Draws a tree with `size` nodes, counting the leaves. |
| `draw_with_counts(counts, edit source)` | Draws a tree in which `counts[k]` nodes have k children. For a binary tree there are three counts. |
| `OrderedTree.draw_with_leaves(size, leaves, edit source)` | Draws a tree with `size` nodes, of which `leaves` have no children. It can have from 1 to `size - 1` leaves, or just 1 if the size is 1. |
| `BinaryTree.draw_with_leaves(size, leaves, edit source)` | Does the same for a binary tree, which can have from 1 leaf to half of `size`, rounded up. |
| `tree.size()` | Returns the number of nodes. |
| `tree.fold<T>(build)` | Builds a `T` from the leaves up. |
| `tree.encode()`, `decode(code)` | Turn a tree into its code and back. `decode` fails with `BadCode`. |
| `OrderedTree.shape_of(root, limit, children_of)`, `BinaryTree.shape_of(root, limit, left_of, right_of)` | Return the shape of a tree of your own, which you can then encode. They fail with `BadShape`. |
| `OrderedTree.shape_by_position(root, limit, count_of, child_at)` | Does the same for children that aren't kept in a list. |
| `tree.shrink(limit, check, allowed)` | Cuts a tree down while it still shows a bug. It fails with `BadShrink`, or as your check does. |
| `LabeledTree.from_parents(parents)`, `tree.parents()`, `tree.edges()` | Turn a list of parents into a labeled tree, and a tree into parents or `(parent, child)` pairs. `from_parents` fails with `BadParents`. |

- **Counts** form a tree if there's one leaf, plus k - 1 more for each inner node with k children.
  Otherwise a draw fails with a `Refusal`, such as `:leaf_surplus(2)` or `:leaf_shortage(1)`.
- **A number of leaves** is checked after the size. A negative one fails with `:negative_count(0)`, and
  any other that's out of range with its distance to the nearest that's in range. So 9 leaves for an
  ordered tree of 5 nodes is `:leaf_surplus(5)`, and 0 leaves is `:leaf_shortage(1)`.
- **A full binary tree** with n forks has the counts `[n + 1, 0, n]`.
- **For an unrooted labeled tree,** draw by size, and ignore the direction of `edges()`.
- **A Prüfer sequence** here has n - 1 numbers, and ends with the root. To decode the usual one, of
  n - 2 numbers from 0 to n - 1, add n - 1 to its end.

## Reading a shape

To encode a tree of your own, such as an input that failed, read its shape. If its nodes keep their
children in a list, write `OrderedTree.shape_of(root, 100, folder => folder.inside)`. Otherwise say
how many children a node has, and which is at each position, counting from 0:

```stet
import local/randomtrees { OrderedTree }

unique type Expression = number(Int) | negate(Expression) | add(Expression, Expression)

fn operand_count(expression: Expression) -> Int {
  match expression {
    :number(_) => 0
    :negate(_) => 1
    :add(_, _) => 2
  }
}

fn operand(expression: Expression, at: Int) -> read Expression {
  match expression {
    :number(_) => panic("a number has no operands")
    :negate(a) => a
    :add(a, b) => if at == 0 { a } else { b }
  }
}

fn main() {
  sum: Expression = :add(:negate(:number(1)), :number(2))
  shape = OrderedTree.shape_by_position(sum, limit: 100, operand_count, operand)
  Console.print("{shape.encode()}")  // This prints [2, 1, 0, 0].

  // This prints "the tree has more nodes than the limit of 3, or has a cycle".
  _ = OrderedTree.shape_by_position(sum, limit: 3, operand_count, operand) catch fault {
    Console.print("{fault}")
  }
}
```

- **The limit** is the most nodes that you'll accept. A larger tree fails with `:over_limit(limit)`,
  and so does any tree if the limit is below 1.
- **A node that's reached twice counts twice.** So a cycle fails in the same way, and isn't told apart
  from a large tree.
- **Time and memory** grow only with the smaller of the limit and the tree, however many children a
  node has. A cycle is followed up to the limit, so choose one that fits in memory.
- **Your nodes** are borrowed, and `child_at` is only asked for positions that a node has. If
  `count_of` gives a negative number, the call fails with `:negative_children(number)`.

## Shrinking

Give `shrink` a limit on its calls, and a check that says whether a tree shows the bug. With each
tree, the check gets its origins: `origins[node]` is the number that a fold's `node` had in your own
tree. Look your values up by origin, and they stay on the same nodes.

```stet
import random
import local/randomtrees { OrderedTree }

unique type Expression = number(Int) | negate(Expression) | add(Expression, Expression)

fn expression_of(tree: OrderedTree, origins: [Int], numbers: [Int]) -> Expression {
  tree.fold<Expression>((node, take operands) => match operands.size {
    0 => :number(numbers[origins[node]])
    1 => :negate(operands.remove(0))
    2 => :add(operands.remove(0), operands.remove(0))
    else => panic("no other number of children is allowed")
  })
}

// This has a bug: it writes the negation of a negative number as "--7".
fn written(expression: Expression) -> Text {
  match expression {
    :number(n) => "{n}"
    :negate(:number(n)) => "-{n}"
    :negate(a) => "-({written(a)})"
    :add(a, b) => "({written(a)} + {written(b)})"
  }
}

fn main() {
  var rng = random.new(1)
  drawn = OrderedTree.draw_with_counts([401, 199, 400], edit rng)

  // Every node gets a number, since one that loses its children becomes a leaf.
  numbers = List.filled_by(drawn.size(), _ => rng.between(-9, 99))

  shrunk = drawn.shrink(limit: 1000, allowed: [0, 1, 2], check: (tree, origins) => {
    written(expression_of(tree, origins, numbers)).contains("--")
  })

  // This prints "--3 is left of nodes [369, 370], after 16 calls".
  small = written(expression_of(shrunk.tree, shrunk.origins, numbers))
  Console.print("{small} is left of nodes {shrunk.origins}, after {shrunk.calls} calls")
}
```

- **There are three steps.** One removes a child of a node, and one all of its children, with everything
  below them. The third puts a child in its parent's place, and the parent and its other subtrees go.
- **The first call** gets your own tree. Each later one gets a tree that's one or more steps from the
  last that your check said yes to. The same request and answers always give the same result.
- **Ordered children** keep their order. **Binary children** keep their sides, but one that takes its
  parent's place takes its parent's side. **Labeled nodes** are numbered again from 0, in their old
  order.
- **`allowed`** lists the numbers of children that a node may have, in any order. Leave it out to
  allow all.
- **The result** is a `Shrunk`. Its `tree` is the last that your check said yes to, and it also has
  `origins`, `calls` and `is_finished`. Finished means that your check said no to every single step from
  that tree that gives an allowed one. If the calls run out first, you get the tree so far.
- **It fails** with the first of these that applies: `:limit_too_low(limit)` if that's below 1,
  `:not_allowed(node, children)` for the lowest such node of your tree, and `:no_bug` if your check
  says no to your tree. Only the last makes a call. If your check fails, shrinking stops with that
  failure.
- **Large trees take few calls,** as large parts are tried first. If a bug needs two given nodes of
  100,000, shrinking finishes within 1,000 calls and usually takes about 100, with all numbers allowed
  or just 0 and 2. A result has up to three single steps for each node, and each takes a call. The time
  for each call, and the memory, are linear in the tree.

## Random numbers

A source is a `random.Rng`, or a type of your own that says how to pick a number below a bound:

```stet
import local/randomtrees { LabeledTree, Source }

data SystemRandom {}

SystemRandom is Source {
  fn below(edit self, bound: Int) -> Int { Random.below(bound) }
}

fn main() {
  var source = SystemRandom {}
  Console.print("{LabeledTree.draw(8, edit source).edges()}")
}
```

Trees are as fair as the source is. An `Rng` repeats its trees from a seed, but it has only 2^64 seeds,
so its first draw can't reach every tree of more than about 36 nodes, or 16 if they're labeled.

A source can't fail. One that runs out of bytes, as a fuzzer's does, may answer 0 from then on. The
tree then has the right size and counts, but isn't fair.

## What's proved

- **Size and counts.** A drawn tree of any kind is a tree, and has exactly the size, the size
  and leaves, or the counts that you asked for.
- **Equal likelihood.** If your source is fair, every tree that fits your request is equally likely,
  at every size and for all eight draws. A draw never retries: the request alone decides how many
  numbers it asks for, and their bounds. proved.stet states this.
- **An `Rng`** gives a draw the same numbers that its own `below` would give you.
- **Refusals.** A draw is refused exactly when no tree fits the request, a number in it is negative,
  or there would be more than 2^48 nodes. The refusal names the first fault, gives the exact surplus
  or shortage of leaves, and takes nothing from the source. A size is checked before its leaves.
  Counts are checked for a negative one, then for their total, and then for their leaves.
- **Codes.** `decode` accepts exactly the codes of trees, and `encode` gives the same code back.
  Decoding a tree's code gives the same tree. A labeled tree's code follows Prüfer's rule, and
  different codes give different parents. Any fault that `decode` names is real.
- **Folds.** A fold that succeeds builds each node once, from what was built for that node's own
  children, in order or on their own sides, and returns what was built for the root.
- **Shapes.** Each of the three ways to read a shape returns your tree's exact shape, within your
  limit. It fails with `:over_limit` only if your tree is larger than the limit or has a cycle. It
  fails with `:negative_children` only if one of your nodes gave that negative number, and never
  succeeds if one would.
- **Cycles.** However your nodes are linked, reading a shape ends, doesn't recurse or panic, and asks
  only for positions that a node has.
- **`from_parents`** accepts exactly the lists that have one root which every node leads to, and any
  fault that it names is real. **`edges`** has each parent and child once, in order of the children.
- **Depth.** Drawing from an `Rng`, `decode`, `from_parents`, folding, and a labeled tree's `encode`
  and `edges` always end, and don't recurse or panic.
- **Shrinking.** The three kinds share one search, which works on an ordered tree with origins. The
  rules below are proved of that search. Handing it your tree, limit and allowed numbers, and turning
  what it gives into your check's trees and your result, is only tested.
  - Your check gets your tree first. After that it gets real trees with allowed numbers of children.
    Each is made from the last that it said yes to, by removing neighboring children or putting a
    descendant in a node's place. Each node that's left keeps its origin.
  - The result is the last tree that your check said yes to. Its number of calls is true, and within
    the limit. If it's called finished, your check said no to every allowed single step from it. If
    not, all the calls were used.
  - It fails only for the first reason that applies, or because your check failed, and no call follows.
- **Shrinking ends** for all three kinds, whatever your check answers, and doesn't recurse. That it
  never panics is proved only for an ordered tree. A binary or labeled tree is checked on every call to
  be a tree of its kind, and shrinking would panic if it weren't.

### Where the proofs stop

- **Memory and your own code.** They don't cover running out of memory, or a source or a function of
  yours that panics or never returns.
- **Your source.** They take it that each answer is equally likely, whatever came before. That an
  answer is in range is checked on every call, and a draw panics if it isn't.
- **Sample types.** Your own types and functions run the same code, but the proofs are about these:
  - Draws use a source that notes its answers, which a draw can't tell from any other. That's why
    `stet prove` calls those claims empty in the demo and the benchmark, which use a plain `Rng`.
  - Folds build numbers. Shapes are read from numbered nodes, by functions that have no effects.
  - Shrinking uses a check that gives any answers, and may fail at any call.
- **Extra calls.** A fold or a shrink calls your function in one place, and the proofs count the calls
  made there. That it's called nowhere else is only tested.

## What's only tested

- **That an `Rng` is fair enough.** Trees of up to 9 nodes pass a chi-square test, and trees of 120,000
  have the shares of leaves and sides that fair ones do.
- **The order of a fold's calls,** beyond children coming before their parent, and that it stops at
  the first failure.
- **That a drawn tree comes back** when it's folded into a type of your own and its shape is read.
- **That reading a shape does no more work** than the smaller of the limit and the tree calls for.
- **The sides and labels of a shrunk tree,** and the origins that shrinking starts from. Every call for
  small trees of each kind is compared with a slow model of the three steps. That also tests that a
  result which is finished is called so, and that the same answers give the same calls.
- **How many calls shrinking takes,** on nine shapes of about 100,000 nodes, and its time and memory.
- **The wording of the messages.**
- **Speed.** test/large.sh draws, encodes, decodes, folds, reads back and shrinks trees of two million
  nodes, including a path, a star, and trees with very few and very many leaves. In bench/main.stet,
  drawing ten million nodes took about half a second or less for an ordered or a binary tree, and at
  most two seconds for a labeled one.

The tests also check the proofs' definitions from outside. They give each draw every possible series
of answers, for trees of up to 4 to 7 nodes, depending on the draw. They compare the folds and codes
with plain recursive versions and with examples.

## Finding your way in the code

randomtrees.stet lists what callers can use, and proved.stet states the main theorems. A module whose
name ends in `_laws` has only definitions and proofs, and none of it runs.

| Folder | What it holds |
|-|-|
| src/ordered, src/binary, src/labeled | Each has one kind of tree, with its methods and its laws. |
| src/drawing | The draws share these checks of a request, sources, shuffles and rotation. |
| src/walking | These are the preorder code, and what the folds and the readers of shapes share. |
| src/shrinking | This is the one search that shrinks all three kinds. |
| tests | Each file tests one rule as a caller sees it. |
