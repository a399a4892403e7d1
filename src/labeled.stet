// Labeled trees, whose n nodes are numbered from 0 to n - 1. Any node may be the root, and a node's
// children have no order.

import ./counts { Refusal, check_size, list_nodes }
import ./preorder { BadCode }
import ./pruner { Pruner, removed }
import ./source { Source, choose, shuffle }

pub type LabeledTree {
  parent_of: List<Int?>,

  // The order in which the nodes go if the smallest leaf is always removed. The root is last.
  pruning_order: List<Int>,
}

LabeledTree is Equal

// Why a list of parents isn't a tree. A case that holds a number holds the node that's at fault.
pub type BadParents = no_root | second_root(Int) | unknown_parent(Int) | cut_off(Int)

BadParents is Shown {
  fn text(self) -> Text {
    match self {
      :no_root => "no node is the root"
      :second_root(node) => "node {node} is a second root"
      :unknown_parent(node) => "the parent of node {node} isn't a node"
      :cut_off(node) => "the ancestors of node {node} form a cycle, and don't reach the root"
    }
  }
}

// Draws one of the labeled trees that have `size` nodes.
pub fn LabeledTree.draw(size: Int, edit source: any Source) -> LabeledTree fails Refusal {
  check_size(size)
  var code = List.filled(size - 1, 0)
  for edit parent in code { parent = choose(edit source, size) }
  from_code(code)
}

// Draws one of the labeled trees in which `counts[k]` nodes have k children.
pub fn LabeledTree.draw_with_counts(counts: [Int], edit source: any Source) -> LabeledTree
    fails Refusal {
  // However the counts are dealt out to the nodes, the same number of trees have them.
  var child_counts = list_nodes(counts)
  shuffle(edit child_counts, edit source)

  // A Prüfer sequence names each node once for each of its children.
  var code = List<Int>()
  for node, children in child_counts { code.grow_by(children, node) }
  shuffle(edit code, edit source)
  from_code(code)
}

// Returns the number of nodes.
pub fn LabeledTree.size(self) -> Int { @parent_of.size }

// Returns each node's parent, which is none for the root.
pub fn LabeledTree.parents(self) -> List<Int?> { @parent_of }

// Returns each edge as `(parent, child)`, in order of the children.
pub fn LabeledTree.edges(self) -> List<(Int, Int)> {
  var edges = List<(Int, Int)>()
  for child, entry in @parent_of {
    if entry is some(parent) { edges.push((parent, child)) }
  }

  edges
}

// Builds a value of your own from the leaves up. `build` is given a node's number, and what it
// returned for each of that node's children, from the smallest number to the largest.
pub fn LabeledTree.fold<T: Owned, E>(self, build: fn(Int, take List<T>) -> T fails E) -> T fails E {
  var first_child = List<Int?>.filled(@size(), none)
  var next_sibling = List<Int?>.filled(@size(), none)
  for node, entry in reverse @parent_of {
    if entry is some(parent) { next_sibling[node] = replace(edit first_child[parent], node) }
  }

  var subtrees = List<T?>.filled_by(@size(), _ => none)
  for node in @pruning_order {
    var children = List<T>(), next = first_child[node]
    while next is some(child) {
      children.push(subtrees[child].take() else panic("a child is pruned before its parent"))
      next = next_sibling[child]
    }

    subtrees[node] = build(node, children)
  }

  subtrees[@pruning_order[@size() - 1]].take() else panic("the root is pruned last")
}

// Returns the tree's Prüfer sequence, which is the parent of each node in turn as the smallest leaf
// is removed. A tree of n nodes has n - 1 numbers, of which the last is the root.
pub fn LabeledTree.encode(self) -> List<Int> {
  @pruning_order[..@size() - 1].map(
    node => @parent_of[node] else panic("only the root has no parent")
  )
}

// Returns the tree that has this Prüfer sequence. Any n - 1 numbers from 0 to n - 1 are one.
pub fn LabeledTree.decode(code: [Int]) -> LabeledTree fails BadCode {
  if code.find_where(node => not (0 <= node <= code.size)) is some(at) { fail :out_of_range(at) }
  from_code(code)
}

fn from_code(code: [Int]) -> LabeledTree {
  var child_counts = List.filled(code.size + 1, 0)
  for parent in code { child_counts[parent] += 1 }

  var pruner = Pruner.new(child_counts)
  var parent_of = List<Int?>.filled(code.size + 1, none), pruning_order = List<Int>()
  for parent in code {
    leaf = pruner.leaf else panic("more nodes are left than numbers of the code")
    parent_of[leaf] = parent
    pruning_order.push(leaf)
    pruner.remove_leaf(parent)
  }

  pruning_order.push(pruner.leaf else panic("one node is left"))
  LabeledTree { parent_of, pruning_order }
}

// Returns the tree in which each node has this parent, which is none for the root.
pub fn LabeledTree.from_parents(parents: [Int?]) -> LabeledTree fails BadParents {
  root = parents.find(none) else fail :no_root
  var child_counts = List.filled(parents.size, 0)
  for node, entry in parents {
    if node == root { continue }
    parent = entry else fail :second_root(node)
    if not (0 <= parent < parents.size) { fail :unknown_parent(node) }
    child_counts[parent] += 1
  }

  var pruner = Pruner.new(child_counts), pruning_order = List<Int>()
  while pruner.leaf is some(leaf) and parents[leaf] is some(parent) {
    pruning_order.push(leaf)
    pruner.remove_leaf(parent)
  }

  // The root has lost all its descendants by now, so any other node that's left isn't one.
  for node, children in pruner.children_left {
    if node != root and children != removed { fail :cut_off(node) }
  }

  pruning_order.push(root)
  LabeledTree { parent_of: copy parents, pruning_order }
}
