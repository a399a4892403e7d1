// Draws random trees with an exact size or mix of branching, each as likely as any other.

pub module

import ./src/binary/binary
import ./src/drawing/counts
import ./src/drawing/source
import ./src/labeled/labeled
import ./src/ordered/ordered
import ./src/shrinking/shrinking
import ./src/walking/preorder
import ./src/walking/shapes

// A tree in which a node has any number of children, and their order matters.
pub type OrderedTree = ordered.OrderedTree

// A tree in which a node may have a left child, a right child, both or neither.
pub type BinaryTree = binary.BinaryTree

// Which children a node of a binary tree has.
pub type Branches = binary.Branches

// A tree whose nodes are told apart by their numbers, and whose children have no order.
pub type LabeledTree = labeled.LabeledTree

// Where a draw gets its random numbers. A `random.Rng` is one.
pub trait Source = source.Source

// Why no tree has the size or the counts that were asked for.
pub type Refusal = counts.Refusal

// Why a list isn't the code of a tree.
pub type BadCode = preorder.BadCode

// Why the shape of a tree of your own couldn't be read.
pub type BadShape = shapes.BadShape

// Why a list of parents isn't a tree.
pub type BadParents = labeled.BadParents

// What shrinking a tree gives.
pub type Shrunk<Tree: Owned> = shrinking.Shrunk<Tree>

// Why a tree couldn't be shrunk.
pub type BadShrink = shrinking.BadShrink
