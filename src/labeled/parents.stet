// Checks that a list of parents is a tree.

part of labeled

// Why a list of parents isn't a tree. A case that holds a number holds the node that's at fault.
pub type BadParents = no_root | second_root(Int) | unknown_parent(Int) | cut_off(Int)

BadParents is Shown {
  fn text(self) -> Text {
    match self {
      :no_root => "no node is the root"
      :second_root(node) => "node {node} is a second root"
      :unknown_parent(node) => "the parent of node {node} isn't a node"
      :cut_off(node) => "the ancestors of node {node} form a cycle, and don't reach the root"
    }
  }
}

// Returns the tree in which each node has this parent, which is none for the root.
pub fn LabeledTree.from_parents(parents: [Int?]) -> LabeledTree fails BadParents {
  claim succeeds == form_a_tree(parents)
  claim if succeeds { result.parents() == parents }
  claim if fails fault { is_fault_of_parents(fault, parents) }

  root = parents.find(none) else fail :no_root
  var child_counts = List.filled(parents.size, 0)
  for node, entry in parents {
    invariant every other in 0..parents.size {
      child_counts[other] == parents[..node].count_of(some(other))
    }

    invariant every other in 0..node {
      other == root or (parents[other] is some(above) and 0 <= above < parents.size)
    }

    invariant child_counts.sum() == node - Int(root < node)

    if node == root { continue }
    parent = entry else fail :second_root(node)
    if not (0 <= parent < parents.size) { fail :unknown_parent(node) }
    child_counts[parent] += 1
  }

  var queue = LeafQueue.new(child_counts), prufer_order = List<Int>()
  spec var links = parents  // These are the parents of the nodes that are left.
  while queue.leaf is some(leaf) and parents[leaf] is some(parent) {
    decreases parents.size - prufer_order.size
    invariant queue.children_left.size == parents.size and links.size == parents.size
    invariant queue.children_left.count_of(removed) == prufer_order.size
    invariant queue.children_left.sum() == parents.size - 1 - 2 * prufer_order.size
    invariant not prufer_order.has(root)
    invariant every node in 0..parents.size {
      if prufer_order.has(node) {
        queue.children_left[node] == removed and links[node] is none
      } else {
        queue.children_left[node] == links.count_of(some(node)) and links[node] == parents[node]
      }
    }

    invariant takes_smallest_leaves(parents, prufer_order)

    prove is_leaf(parents, prufer_order, leaf)
    prove every smaller in 0..leaf { not is_leaf(parents, prufer_order, smaller) }
    prufer_order.push(leaf)
    queue.remove_leaf(parent)
    spec links = links.with_item_at(leaf, none)
  }

  // The root has lost all its descendants by now, so any other node that's left isn't one.
  proof some_node_is_a_leaf(queue.children_left)
  prove queue.leaf == root

  for node, children in queue.children_left {
    if node != root and children != removed {
      proof parent_laws.node_left_is_cut_off(parents, prufer_order, root, node, parents.size)
      fail :cut_off(node)
    }
  }

  prove prufer_order.size == parents.size - 1
  prove is_leaf(parents, prufer_order, root)
  prufer_order.push(root)
  proof parent_laws.what_ends_at_its_root_is_a_tree(parents, prufer_order)
  LabeledTree { parent_of: copy parents, prufer_order }
}
