// Draws random trees with an exact size or mix of branching, each as likely as any other.

pub module

import ./src/counts
import ./src/ordered
import ./src/preorder
import ./src/source

// A tree in which a node has any number of children, and their order matters.
pub type OrderedTree = ordered.OrderedTree

// Where a draw gets its random numbers. A `random.Rng` is one.
pub trait Source = source.Source

// Why no tree has the size or the counts that were asked for.
pub type Refusal = counts.Refusal

// Why a list isn't the code of a tree.
pub type BadCode = preorder.BadCode
