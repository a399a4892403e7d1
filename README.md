# randomtrees

This Stet package draws random trees of an exact size, to use as test inputs. You say how many nodes
you want, and perhaps how many leaves, or how many nodes should have each number of children. Every
tree that fits is equally likely, and a draw takes linear time. You then fold the tree into your own
type. If it shows a bug, the package can shrink it.

## Drawing a tree and folding it

Add the package with `stet add PATH_TO_THIS_FOLDER local/randomtrees`, and run this:

```stet
import random
import local/randomtrees { OrderedTree }

unique type Expression = number(Int) | negate(Expression) | add(Expression, Expression)

fn written(expression: Expression) -> Text {
  match expression {
    :number(n) => "{n}"
    :negate(a) => "-{written(a)}"
    :add(a, b) => "({written(a)} + {written(b)})"
  }
}

fn main() {
  var rng = random.new(1)

  // The tree has 5 leaves, 2 nodes with one child, and 4 with two.
  tree = OrderedTree.draw_with_counts([5, 2, 4], edit rng)

  // The fold gives your function each node, with what it returned for that node's children.
  expression = tree.fold<Expression>((_, take operands) => match operands.size {
    0 => :number(rng.between(1, 9))
    1 => :negate(operands.remove(0))
    2 => :add(operands.remove(0), operands.remove(0))
    else => panic("the counts have no node with more than 2 children")
  })

  Console.print(written(expression))  // This prints "(-(-(9 + 9) + (9 + 7)) + 6)".
}
```

For any tree of 100 nodes, write `OrderedTree.draw(100, edit rng)`. To see the other kinds of tree,
run `stet run demo/main.stet`.

## What to watch for

- **A fold that copies is slow.** Move the children into their parent, with `take` and `remove` as
  above. A pattern such as `[a, b] => :add(a, b)` copies both subtrees, and then a deep tree of 40,000
  nodes takes 20 seconds. If your type is a `unique type`, such a copy won't compile.
- **A size that doesn't fit in memory ends the program.** Sizes up to 2^48 are allowed, so it isn't
  refused.
- **So does a limit that doesn't fit,** if you read the shape of a tree that's as large or has a cycle.
  A cycle is followed up to the limit, so don't give `Int.max_value()` to mean that there is none.
- **A source that runs out isn't fair.** A source can't fail, so one that reads a fuzzer's bytes may
  answer 0 once they're gone. The tree still has the right size and counts.
- **Give shrinking a limit of about 1,000 calls.** If a bug needs a large tree, the time to finish
  grows with the square of what's left. An ordered tree that had to keep 32,768 of 100,000 nodes was
  within nine nodes of that after 1,000 calls and 0.4 seconds. Finishing took 100,364 calls and 34
  seconds.

## The three kinds

| Kind | Two trees differ by | Its code | `fold` gives your function |
|-|-|-|-|
| `OrderedTree` | each node's children, in order | each node's number of children, in preorder | `(node, children)` |
| `BinaryTree` | the same, and whether an only child is left or right | `:leaf`, `:left`, `:right` or `:both` for each node, in preorder | `(node, left, right)`, where a missing child is none |
| `LabeledTree` | the root, and the parent of each node from 0 to n - 1 | its Prüfer sequence | `(node, children)`, with the smallest child first |

In the first two, `node` is the position in preorder.

| Call | What it does |
|-|-|
| `draw(size, edit source)` | It draws a tree with `size` nodes, counting the leaves. |
| `draw_with_counts(counts, edit source)` | It draws a tree in which `counts[k]` nodes have k children. A binary tree takes three counts, and `[n + 1, 0, n]` gives a full one. |
| `draw_with_leaves(size, leaves, edit source)` | It draws an ordered tree with from 1 to `size - 1` leaves, or a binary one with from 1 to half of `size`, rounded up. A lone root is 1 leaf. |
| `tree.size()` | It returns the number of nodes. |
| `tree.fold<T>(build)` | It builds a `T` from the leaves up, and stops if your function fails. |
| `tree.encode()`, `decode(code)` | They turn a tree into its code and back. `decode` fails with `BadCode`. |
| `tree.parents()`, `tree.edges()`, `from_parents(parents)` | They turn a labeled tree into its parents or its `(parent, child)` pairs, and parents into a tree. `from_parents` fails with `BadParents`. |

A draw that no tree fits fails with a `Refusal`. Counts need one leaf, plus k - 1 more for each inner
node with k children, so `[7, 2, 4]` fails with `:leaf_surplus(2)`. For an ordered tree of 5 nodes, 9
leaves is `:leaf_surplus(5)`, 0 is `:leaf_shortage(1)`, and a negative number is `:negative_count(0)`.

For an unrooted labeled tree, draw by size and ignore the direction of `edges()`. A Prüfer sequence
here has n - 1 numbers, and ends with the root. To decode the usual one, of n - 2 numbers from 0 to
n - 1, add n - 1 to its end.

## Shrinking

`shrink` cuts a tree down for as long as your check says that it still shows a bug. With each tree,
the check gets its origins: `origins[node]` is the number that the node had in your own tree. Look
your values up by origin, and they stay on the same nodes. Give every node a value, since one that
loses its children becomes a leaf.

```stet
import random
import local/randomtrees { OrderedTree }

fn main() {
  var rng = random.new(1)
  drawn = OrderedTree.draw_with_counts([401, 199, 400], edit rng)
  numbers = List.filled_by(drawn.size(), _ => rng.between(0, 99))

  // Say that the bug shows if a node with an only child holds a 7.
  shrunk = drawn.shrink(limit: 1000, allowed: [0, 1, 2], check: (tree, origins) => {
    tree.fold<Bool>((node, below) => {
      below.has(true) or (below.size == 1 and numbers[origins[node]] == 7)
    })
  })

  // This prints "[1, 0] from nodes [402, 404], in 22 calls".
  Console.print("{shrunk.tree.encode()} from nodes {shrunk.origins}, in {shrunk.calls} calls")
}
```

- **There are three steps.** One removes a child of a node, and one all of its children, with everything
  below them. The third puts a child in its parent's place, and the parent and its other subtrees go.
- **Children keep their order and their sides,** but one that takes its parent's place takes its
  parent's side. Labeled nodes are numbered again from 0, in their old order.
- **`allowed`** lists the numbers of children that a node may have, in any order. Leave it out to
  allow all.
- **The result** is a `Shrunk`, with `tree`, `origins`, `calls` and `is_finished`. If the calls run out
  first, you get the tree so far. The same request and answers always give the same calls and result.
- **It fails** with the first `BadShrink` that applies: `:limit_too_low(limit)` if that's below 1,
  `:not_allowed(node, children)` for the lowest such node of your tree, and `:no_bug` if your check
  says no to your tree. Only the last makes a call. A failure of your check is passed on.
- **Large parts are tried first.** If a bug needs two given nodes of 100,000, shrinking finishes within
  1,000 calls and usually takes about 100, with all numbers allowed or just 0 and 2. The time for each
  call, and the memory, are linear in the tree.

## Reading a shape

To encode or shrink a tree of your own, such as an input that failed, first read its shape. These
calls borrow your nodes.

| If your nodes have | Call |
|-|-|
| a list of children | `OrderedTree.shape_of(root, limit, node => node.children)` |
| a number of children, and one at each position from 0 | `OrderedTree.shape_by_position(root, limit, count_of, child_at)` |
| an optional left and right child | `BinaryTree.shape_of(root, limit, node => node.left, node => node.right)` |

For the `Expression` above, you would write `fn count_of(expression: Expression) -> Int` and
`fn child_at(expression: Expression, at: Int) -> read Expression`.

The limit is the most nodes that you'll accept, and a larger tree fails with the `BadShape`
`:over_limit(limit)`. So does any tree if the limit is below 1. A node that's reached twice counts
twice, so a cycle fails in the same way. If `count_of` gives a negative number, the call fails with
`:negative_children(number)`.

## Random numbers

A source is a `random.Rng`, or a type of your own that says how to pick a number below a bound:

```stet
import local/randomtrees { LabeledTree, Source }

data SystemRandom {}

SystemRandom is Source {
  fn below(edit self, bound: Int) -> Int { Random.below(bound) }
}

fn main() {
  var source = SystemRandom {}
  Console.print("{LabeledTree.draw(8, edit source).edges()}")
}
```

An `Rng` repeats its trees from a seed, but it has only 2^64 seeds, so its first draw can't reach every
tree of more than about 36 nodes, or 16 if they're labeled.

## What's proved

- **Size and counts.** A drawn tree is a tree, and has exactly the size, the size and leaves, or the
  counts that you asked for.
- **Equal likelihood.** If your source is fair, every tree that fits your request is equally likely,
  at every size and for all eight draws. A draw never retries: the request alone decides how many
  numbers it asks for, and their bounds. An `Rng` gives a draw the same numbers that it would give you.
- **Refusals.** A draw is refused exactly when no tree fits the request, a number in it is negative,
  or there would be more than 2^48 nodes. The refusal names the first fault, gives the exact surplus
  or shortage of leaves, and takes nothing from the source. A size is checked before its leaves.
  Counts are checked for a negative one, then for their total, and then for their leaves.
- **Codes and parents.** `decode` accepts exactly the codes of trees, and it and `encode` undo each
  other. A labeled tree's code follows Prüfer's rule, and different codes give different parents.
  `from_parents` accepts exactly the lists that have one root which every node leads to. Any fault that
  it or `decode` names is real. `edges` has each parent and child once, in order of the children.
- **Folds.** A fold that succeeds builds each node once, from what was built for that node's own
  children, in order or on their own sides, and returns what was built for the root.
- **Shapes.** Reading a shape returns your tree's exact shape, within your limit, and asks only for
  positions that a node has. It fails with `:over_limit` only if your tree is larger than the limit or
  has a cycle. It fails with `:negative_children` only if one of your nodes gave that negative number,
  and never succeeds if one would.
- **Shrinking.** These rules are proved of the one search that the three kinds share:
  - Your check gets your tree first. After that it gets real trees with allowed numbers of children.
    Each is made from the last that it said yes to, by removing neighboring children or putting a
    descendant in a node's place. Each node that's left keeps its origin.
  - The result is the last tree that your check said yes to. Its number of calls is true, and within
    the limit. If it's called finished, your check said no to every allowed single step from it. If
    not, all the calls were used.
  - It fails only for the first reason that applies, or because your check failed, and no call follows.
- **No tree is too deep.** Drawing from an `Rng`, `decode`, `from_parents`, folding, reading a shape,
  shrinking, and a labeled tree's `encode` and `edges` always end, and don't recurse or panic. There's
  one exception: as a binary or labeled tree is shrunk, it's checked on every call to be a tree of its
  kind, and shrinking would panic if it weren't.

The proofs don't cover running out of memory, or a source or a function of yours that panics or never
returns. They take it that each of a source's answers is equally likely, whatever came before. That
an answer is in range is checked on every call, and a draw panics if it isn't.

Your own types run the same code, but the proofs are about sample ones. Draws use a source that notes
its answers, which is why `stet prove` calls those claims empty in the demo and the benchmark. Folds
build numbers. Shapes are read from numbered nodes with any links, by functions that have no effects.
Shrinking uses a check that gives any answers, and for an ordered tree may fail at any call.

## What's only tested

- **An `Rng` is fair enough.** Trees of up to 9 nodes pass a chi-square test, and trees of 120,000
  have the shares of leaves and sides that fair ones do.
- **A seed draws the same trees as it always has,** and the messages have the right words.
- **Your function gets no extra calls.** A fold or a shrink calls it in one place, and the proofs count
  only the calls made there. The order of a fold's calls, beyond children coming before their parent,
  is only tested too, as is that it stops at the first failure.
- **A drawn tree comes back** when it's folded into your own type and its shape is read.
- **Reading a shape does no more work** than the smaller of the limit and the tree calls for.
- **Each kind of tree is handed to shrinking's search and back,** with its limit, allowed numbers,
  origins, sides and labels. Every call for small trees is compared with a slow model of the three
  steps. That also tests that a finished result is called so, and that the calls repeat.
- **Shrinking takes few calls,** on nine shapes of about 100,000 nodes.
- **Large trees are fast.** test/large.sh draws, encodes, decodes, folds, reads back and shrinks trees
  of two million nodes, from a path to a star. In bench/main.stet, drawing ten million nodes took about
  half a second or less for an ordered or a binary tree, and at most two seconds for a labeled
  one.

The tests also check the proofs' definitions from outside. They give each draw of a small tree every
possible series of answers, and compare the folds and codes with plain recursive versions.

## Finding your way in the code

randomtrees.stet lists what callers can use. proved.stet proves equal likelihood, and ending.stet that
calls end. A module whose name ends in `_laws` has only definitions and proofs, and none of it runs.

| Folder | What it holds |
|-|-|
| src/ordered, src/binary, src/labeled | Each has one kind of tree, with its methods and its laws. |
| src/drawing | The draws share these checks of a request, sources, shuffles and rotation. |
| src/walking | These are the preorder code, and what the folds and the readers of shapes share. |
| src/shrinking | This is the one search that shrinks all three kinds. |
| tests | Each file tests one subject as a caller sees it. |
