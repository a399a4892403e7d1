// Labeled trees, whose n nodes are numbered from 0 to n - 1. Any node may be the root, and a node's
// children have no order.

part draws, folding, parents, prufer, relabeling, theorems

import ../drawing/counts {
  Refusal, check_size, counts_add_up, describe_a_tree, expanded, has_counts, is_fault_of_counts,
  is_fault_of_size, list_nodes,
}
import ../drawing/series { same_bounds }
import ../drawing/shuffle_laws { shuffle_bounds }
import ../drawing/source { Source, answers_between, asked_in_turn, choose, shuffle, was_asked }
import ../shrinking/cuts { Traced }
import ../shrinking/shrinking { BadShrink, Shrunk }
import ../walking/building { build_node, was_built }
import ../walking/preorder { BadCode }
import ./labeled_laws { bounds_by_counts, code_by_counts, names_parents }
import ./leaf_queue { LeafQueue, removed, some_node_is_a_leaf }
import ./parent_laws { children_from, children_of, form_a_tree, is_fault_of_parents }
import ./prufer_laws {
  ends_at_root, is_leaf, is_unnamed, lists_parents, takes_smallest_leaves, takes_smallest_unnamed,
}

pub type LabeledTree {
  parent_of: List<Int?>,

  // The order in which the nodes go if the smallest leaf is always removed. The root is last.
  prufer_order: List<Int>,
}
  claim ends_at_root(@parent_of, @prufer_order)
  claim takes_smallest_leaves(@parent_of, @prufer_order)

LabeledTree is Equal

// Returns the number of nodes.
pub fn LabeledTree.size(self) -> Int { @parent_of.size }

// Returns each node's parent, which is none for the root.
pub fn LabeledTree.parents(self) -> List<Int?> { @parent_of }

// Returns each edge as `(parent, child)`, in order of the children.
pub fn LabeledTree.edges(self) -> List<(Int, Int)> {
  claim result.size == @size() - 1
  claim every edge in result { @parents().get(edge.1) == some(some(edge.0)) }
  claim every child, entry in @parents() {
    if entry is some(parent) { result.has((parent, child)) }
  }

  claim every at in 1..result.size { result[at - 1].1 < result[at].1 }

  var edges = List<(Int, Int)>()
  proof parents_form_a_tree(self)
  spec root = @parent_of.find(none) else 0
  for child, entry in @parent_of {
    invariant edges.size == child - Int(root < child)
    invariant every at, edge in edges {
      edge.1 == at + Int(root <= at) and @parent_of[edge.1] == edge.0
    }

    if entry is some(parent) { edges.push((parent, child)) }
  }

  edges
}

// Returns how many children each node has.
pub spec fn children_in(parents: [Int?]) -> [Int] {
  range_list(0, parents.size).map(node => parents.count_of(some(node)))
}
