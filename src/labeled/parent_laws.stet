// Says which lists of parents are trees, without regard to how the package takes one apart.

import ./labeled { BadParents }
import ./prufer_laws { ends_at_root, takes_smallest_leaves }

// There's one root, and each node's ancestors lead to it.
pub spec fn form_a_tree(parents: [Int?]) -> Bool {
  parents.find(none) is some(root) and every node in 0..parents.size {
    (parents[node] is none) == (node == root) and reaches_root(parents, node, parents.size)
  }
}

// The path up from `node` ends at a node with no parent, and has at most `limit` nodes.
pub spec fn reaches_root(parents: [Int?], node: Int, limit: Int) -> Bool {
  decreases max(limit, 0)

  if limit <= 0 or not (0 <= node < parents.size) { return false }
  parent = parents[node] else return true
  reaches_root(parents, parent, limit - 1)
}

// Returns the nodes whose parent is `node`, from the smallest to the largest.
pub spec fn children_of(parents: [Int?], node: Int) -> [Int] {
  claim result == children_from(parents, node, 0)

  range_list(0, parents.size).filter(child => parents[child] == node)
}

// Returns the children of `node` that are at least `from`.
pub spec fn children_from(parents: [Int?], node: Int, from: Int) -> [Int] {
  require 0 <= from
  decreases max(parents.size - from, 0)

  claim result == range_list(from, parents.size).filter(child => parents[child] == node)

  if from >= parents.size { return [] }
  later = children_from(parents, node, from + 1)
  if parents[from] == node { [from] + later } else { later }
}

pub proof fn rest_follow_first_child(parents: [Int?], node: Int, from: Int) {
  require 0 <= from
  decreases max(parents.size - from, 0)

  claim if children_from(parents, node, from).first() is some(child) {
    0 <= child < parents.size
      and parents[child] == node
      and children_from(parents, node, from) == [child] + children_from(parents, node, child + 1)
  }

  if from < parents.size { rest_follow_first_child(parents, node, from + 1) }
}

// What `fault` says of `parents` is true.
pub spec fn is_fault_of_parents(fault: BadParents, parents: [Int?]) -> Bool {
  match fault {
    :no_root => not parents.has(none)
    :second_root(node) =>
      0 <= node < parents.size and parents[node] is none and parents[..node].has(none)
    :unknown_parent(node) => 0 <= node < parents.size
      and parents[node] is some(parent)
      and not (0 <= parent < parents.size)
    // No path up stops at an unknown parent, so one that never gets to a root is caught in a cycle.
    :cut_off(node) => 0 <= node < parents.size
      and not reaches_root(parents, node, parents.size)
      and every entry in parents {
        if entry is some(parent) { 0 <= parent < parents.size }
      }
  }
}

// Of the nodes that are left, none has the root or a node that's gone for its parent.
pub proof fn node_left_is_cut_off(parents: [Int?], gone: [Int], root: Int, node: Int, limit: Int) {
  require node != root, not gone.has(node)
  require every child in 0..parents.size {
    child == root
      or gone.has(child)
      or (parents[child] is some(parent) and parent != root and not gone.has(parent))
  }

  decreases max(limit, 0)

  claim not reaches_root(parents, node, limit)

  if limit > 0 and parents.get(node) is some(some(parent)) {
    node_left_is_cut_off(parents, gone, root, parent, limit - 1)
  }
}

pub proof fn what_ends_at_its_root_is_a_tree(parents: [Int?], order: [Int]) {
  require ends_at_root(parents, order), takes_smallest_leaves(parents, order)

  claim form_a_tree(parents)

  spec root = order[order.size - 1]
  prove every node in 0..parents.size {
    (parents[node] is none) == (node == root) and reaches_root(parents, node, parents.size)
  } by {
    if order.find(node) is some(step) {
      node_in_order_reaches_root(parents, order, step, parents.size)
    }
  }
}

// A node's parent comes after it, so each step up leaves fewer nodes to go through.
proof fn node_in_order_reaches_root(parents: [Int?], order: [Int], step: Int, limit: Int) {
  require ends_at_root(parents, order), takes_smallest_leaves(parents, order)
  require 0 <= step < order.size, limit >= order.size - step
  decreases order.size - step

  claim reaches_root(parents, order[step], limit)

  if parents[order[step]] is some(parent) {
    prove 0 <= parent < parents.size
    if order.find(parent) is some(later) {
      node_in_order_reaches_root(parents, order, later, limit - 1)
    }
  }
}
