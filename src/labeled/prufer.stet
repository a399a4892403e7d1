// Turns a labeled tree into its Prüfer sequence, and back.

part of labeled

// Returns the tree's Prüfer sequence, which is the parent of each node in turn as the smallest leaf
// is removed. A tree of n nodes has n - 1 numbers, of which the last is the root.
pub fn LabeledTree.encode(self) -> List<Int> {
  claim lists_parents(result, @parent_of, @pruning_order)

  @pruning_order[..@size() - 1].map(
    node => @parent_of[node] else panic("only the root has no parent")
  )
}

// Returns the tree that has this Prüfer sequence. Any n - 1 numbers from 0 to n - 1 are one.
pub fn LabeledTree.decode(code: [Int]) -> LabeledTree fails BadCode {
  claim never panics
  claim succeeds == code.all(node => 0 <= node <= code.size)
  claim if succeeds { result.encode() == code }
  claim if fails fault {
    fault is :out_of_range(at) and 0 <= at < code.size and not (0 <= code[at] <= code.size)
  }

  if code.find_where(node => not (0 <= node <= code.size)) is some(at) { fail :out_of_range(at) }
  from_code(code)
}

fn from_code(code: [Int]) -> LabeledTree {
  proved require every node in code { 0 <= node <= code.size }

  claim lists_parents(code, result.parent_of, result.pruning_order)
  claim every node in 0..=code.size { result.parent_of.count_of(some(node)) == code.count_of(node) }

  var child_counts = List.filled(code.size + 1, 0)
  for at, parent in code {
    invariant child_counts.size == code.size + 1 and child_counts.sum() == at
    invariant every node in 0..=code.size { child_counts[node] == code[..at].count_of(node) }

    child_counts[parent] += 1
  }

  var pruner = Pruner.new(child_counts)
  var parent_of = List<Int?>.filled(code.size + 1, none), pruning_order = List<Int>()
  for step, parent in code {
    invariant pruning_order.size == step and parent_of.size == code.size + 1
    invariant pruner.children_left.size == code.size + 1
    invariant pruner.children_left.count_of(removed) == step
    invariant pruner.children_left.sum() == code.size - 2 * step
    invariant every node in 0..=code.size {
      if pruning_order.has(node) {
        pruner.children_left[node] == removed and code[step..].count_of(node) == 0
      } else {
        pruner.children_left[node] == code[step..].count_of(node) and parent_of[node] is none
      }
    }

    invariant every node in 0..=code.size {
      parent_of.count_of(some(node)) == code[..step].count_of(node)
    }

    invariant takes_smallest_unnamed(code, pruning_order)
    invariant every earlier in 0..step { parent_of[pruning_order[earlier]] == code[earlier] }
    invariant every entry in parent_of {
      if entry is some(node) { 0 <= node <= code.size }
    }

    proof some_node_is_a_leaf(pruner.children_left)
    leaf = pruner.leaf else panic("more nodes are left than numbers of the code")
    prove is_unnamed(code[step..], pruning_order, leaf)
    parent_of[leaf] = parent
    pruning_order.push(leaf)
    pruner.remove_leaf(parent)
  }

  proof some_node_is_a_leaf(pruner.children_left)
  root = pruner.leaf else panic("one node is left")
  prove every node in 0..=code.size { node == root or pruner.children_left[node] == removed }
  pruning_order.push(root)
  proof pruning_laws.orders_agree(code, parent_of, pruning_order)
  LabeledTree { parent_of, pruning_order }
}
