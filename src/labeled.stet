// Labeled trees, whose n nodes are numbered from 0 to n - 1. Any node may be the root, and a node's
// children have no order.

import ./preorder { BadCode }
import ./pruner { Pruner, removed }

pub type LabeledTree {
  parent_of: List<Int?>,

  // The order in which the nodes go if the smallest leaf is always removed. The root is last.
  pruning_order: List<Int>,
}

LabeledTree is Equal

// Why a list of parents isn't a tree. A case that holds a number holds the node that's at fault.
pub type BadParents = no_root | second_root(Int) | unknown_parent(Int) | cut_off(Int)

BadParents is Shown {
  fn text(self) -> Text {
    match self {
      :no_root => "no node is the root"
      :second_root(node) => "node {node} is a second root"
      :unknown_parent(node) => "the parent of node {node} isn't a node"
      :cut_off(node) => "the ancestors of node {node} form a cycle, and don't reach the root"
    }
  }
}

// Returns the number of nodes.
pub fn LabeledTree.size(self) -> Int { @parent_of.size }

// Returns each node's parent, which is none for the root.
pub fn LabeledTree.parents(self) -> List<Int?> { @parent_of }

// Returns the tree's Prüfer sequence, which is the parent of each node in turn as the smallest leaf
// is removed. A tree of n nodes has n - 1 numbers, of which the last is the root.
pub fn LabeledTree.encode(self) -> List<Int> {
  @pruning_order[..@size() - 1].map(
    node => @parent_of[node] else panic("only the root has no parent")
  )
}

// Returns the tree that has this Prüfer sequence. Any n - 1 numbers from 0 to n - 1 are one.
pub fn LabeledTree.decode(code: [Int]) -> LabeledTree fails BadCode {
  if code.find_where(node => not (0 <= node <= code.size)) is some(at) { fail :out_of_range(at) }
  from_code(code)
}

fn from_code(code: [Int]) -> LabeledTree {
  var child_counts = List.filled(code.size + 1, 0)
  for parent in code { child_counts[parent] += 1 }

  var pruner = Pruner.new(child_counts)
  var parent_of = List<Int?>.filled(code.size + 1, none), pruning_order = List<Int>()
  for parent in code {
    leaf = pruner.leaf else panic("more nodes are left than numbers of the code")
    parent_of[leaf] = parent
    pruning_order.push(leaf)
    pruner.remove_leaf(parent)
  }

  pruning_order.push(pruner.leaf else panic("one node is left"))
  LabeledTree { parent_of, pruning_order }
}

// Returns the tree in which each node has this parent, which is none for the root.
pub fn LabeledTree.from_parents(parents: [Int?]) -> LabeledTree fails BadParents {
  root = parents.find(none) else fail :no_root
  var child_counts = List.filled(parents.size, 0)
  for node, entry in parents {
    if node == root { continue }
    parent = entry else fail :second_root(node)
    if not (0 <= parent < parents.size) { fail :unknown_parent(node) }
    child_counts[parent] += 1
  }

  var pruner = Pruner.new(child_counts), pruning_order = List<Int>()
  while pruner.leaf is some(leaf) and parents[leaf] is some(parent) {
    pruning_order.push(leaf)
    pruner.remove_leaf(parent)
  }

  // The root has lost all its descendants by now, so any other node that's left isn't one.
  for node, children in pruner.children_left {
    if node != root and children != removed { fail :cut_off(node) }
  }

  pruning_order.push(root)
  LabeledTree { parent_of: copy parents, pruning_order }
}
