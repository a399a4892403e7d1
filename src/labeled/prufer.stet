// Turns a labeled tree into its Prüfer sequence, and back.

part of labeled

// Returns the tree's Prüfer sequence, which is the parent of each node in turn as the smallest leaf
// is removed. A tree of n nodes has n - 1 numbers, of which the last is the root.
pub fn LabeledTree.encode(self) -> List<Int> {
  claim lists_parents(result, @parent_of, @prufer_order)

  @prufer_order[..@size() - 1].map(
    node => @parent_of[node] else panic("only the root has no parent")
  )
}

// Returns the tree that has this Prüfer sequence. Any n - 1 numbers from 0 to n - 1 are one.
pub fn LabeledTree.decode(code: [Int]) -> LabeledTree fails BadCode {
  claim never panics
  claim succeeds == code.all(node => 0 <= node <= code.size)
  claim if succeeds { result.encode() == code }
  claim if fails fault {
    fault is :out_of_range(at) and 0 <= at < code.size and not (0 <= code[at] <= code.size)
  }

  if code.find_where(node => not (0 <= node <= code.size)) is some(at) { fail :out_of_range(at) }
  from_code(code)
}

fn from_code(code: [Int]) -> LabeledTree {
  proved require every node in code { 0 <= node <= code.size }

  claim lists_parents(code, result.parent_of, result.prufer_order)
  claim every node in 0..=code.size { result.parent_of.count_of(some(node)) == code.count_of(node) }

  var child_counts = List.filled(code.size + 1, 0)
  for at, parent in code {
    invariant child_counts.size == code.size + 1 and child_counts.sum() == at
    invariant every node in 0..=code.size { child_counts[node] == code[..at].count_of(node) }

    child_counts[parent] += 1
  }

  var queue = LeafQueue.new(child_counts)
  var parent_of = List<Int?>.filled(code.size + 1, none), prufer_order = List<Int>()
  for step, parent in code {
    invariant prufer_order.size == step and parent_of.size == code.size + 1
    invariant queue.children_left.size == code.size + 1
    invariant queue.children_left.count_of(removed) == step
    invariant queue.children_left.sum() == code.size - 2 * step
    invariant every node in 0..=code.size {
      if prufer_order.has(node) {
        queue.children_left[node] == removed and code[step..].count_of(node) == 0
      } else {
        queue.children_left[node] == code[step..].count_of(node) and parent_of[node] is none
      }
    }

    invariant every node in 0..=code.size {
      parent_of.count_of(some(node)) == code[..step].count_of(node)
    }

    invariant takes_smallest_unnamed(code, prufer_order)
    invariant every earlier in 0..step { parent_of[prufer_order[earlier]] == code[earlier] }
    invariant every entry in parent_of {
      if entry is some(node) { 0 <= node <= code.size }
    }

    proof some_node_is_a_leaf(queue.children_left)
    leaf = queue.leaf else panic("more nodes are left than numbers of the code")
    prove is_unnamed(code[step..], prufer_order, leaf)
    parent_of[leaf] = parent
    prufer_order.push(leaf)
    queue.remove_leaf(parent)
  }

  proof some_node_is_a_leaf(queue.children_left)
  root = queue.leaf else panic("one node is left")
  prove every node in 0..=code.size { node == root or queue.children_left[node] == removed }
  prufer_order.push(root)
  proof prufer_laws.orders_agree(code, parent_of, prufer_order)
  LabeledTree { parent_of, prufer_order }
}
