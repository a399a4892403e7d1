// Labeled trees, whose n nodes are numbered from 0 to n - 1. Any node may be the root, and a node's
// children have no order.

import ../drawing/counts {
  Refusal, check_size, counts_add_up, describe_a_tree, expanded, has_counts, is_fault_of_counts,
  is_fault_of_size, list_nodes,
}
import ../drawing/series { same_bounds }
import ../drawing/shuffle_laws { shuffle_bounds }
import ../drawing/source { Source, answers_between, asked_in_turn, choose, shuffle, was_asked }
import ../shrinking/cuts { Traced }
import ../shrinking/shrinking { BadShrink, Shrunk }
import ../walking/building { build_node, was_built }
import ../walking/preorder { BadCode }
import ./labeled_laws { bounds_by_counts, code_by_counts, names_parents }
import ./parent_laws { children_from, children_of, form_a_tree, is_fault_of_parents }
import ./pruner { Pruner, removed, some_node_is_a_leaf }
import ./pruning_laws {
  ends_at_root, has_no_repeats, is_leaf, is_unnamed, lists_parents, takes_smallest_leaves,
  takes_smallest_unnamed,
}

pub type LabeledTree {
  parent_of: List<Int?>,

  // The order in which the nodes go if the smallest leaf is always removed. The root is last.
  pruning_order: List<Int>,
}
  claim ends_at_root(@parent_of, @pruning_order)
  claim takes_smallest_leaves(@parent_of, @pruning_order)

LabeledTree is Equal

// Why a list of parents isn't a tree. A case that holds a number holds the node that's at fault.
pub type BadParents = no_root | second_root(Int) | unknown_parent(Int) | cut_off(Int)

BadParents is Shown {
  fn text(self) -> Text {
    match self {
      :no_root => "no node is the root"
      :second_root(node) => "node {node} is a second root"
      :unknown_parent(node) => "the parent of node {node} isn't a node"
      :cut_off(node) => "the ancestors of node {node} form a cycle, and don't reach the root"
    }
  }
}

// Draws one of the labeled trees that have `size` nodes.
pub fn LabeledTree.draw(size: Int, edit source: any Source) -> LabeledTree fails Refusal {
  spec before = (old source).proof_log()

  claim succeeds == (1 <= size <= 1 << 48)
  claim if fails refusal {
    is_fault_of_size(refusal, size) and identical(source, old source)
  }

  claim if succeeds { result.size() == size }
  claim if succeeds and before is not none {
    was_asked(before, source.proof_log(), same_bounds(size - 1, size))
      and result.encode() == answers_between(before, source.proof_log())
  }

  check_size(size)
  var code = List.filled(size - 1, 0)
  for at, edit parent in code {
    invariant if before is not none {
      was_asked(before, source.proof_log(), same_bounds(at, size))
        and code[..at] == answers_between(before, source.proof_log())
    }

    parent = choose(edit source, size)
  }

  from_code(code)
}

// Draws one of the labeled trees in which `counts[k]` nodes have k children.
pub fn LabeledTree.draw_with_counts(counts: [Int], edit source: any Source) -> LabeledTree
    fails Refusal {
  spec before = (old source).proof_log()

  claim succeeds == describe_a_tree(counts)
  claim if fails refusal {
    is_fault_of_counts(refusal, counts) and identical(source, old source)
  }

  claim if succeeds { has_counts(children_in(result.parents()), counts) }
  claim if succeeds { result.size() == counts.sum() }
  claim if succeeds and before is not none {
    was_asked(before, source.proof_log(), bounds_by_counts(counts))
      and result.encode() == code_by_counts(counts, answers_between(before, source.proof_log()))
  }

  // However the counts are dealt out to the nodes, the same number of trees have them.
  var child_counts = list_nodes(counts)
  shuffle(edit child_counts, edit source)
  spec after_nodes = source.proof_log()

  // A Prüfer sequence names each node once for each of its children.
  var code = List<Int>()
  for node, children in child_counts {
    invariant code.size == child_counts[..node].sum() and code == expanded(child_counts[..node])
    invariant every parent in code { 0 <= parent < node }
    invariant every parent in 0..node { code.count_of(parent) == child_counts[parent] }

    code.grow_by(children, node)
  }

  prove code.size + 1 == child_counts.size
  shuffle(edit code, edit source)
  prove every parent in 0..=code.size { code.count_of(parent) == child_counts[parent] }
  proof if before is not none {
    asked_in_turn(
      before,
      after_nodes,
      source.proof_log(),
      shuffle_bounds(counts.sum()),
      shuffle_bounds(counts.sum() - 1),
    )
    prove code == code_by_counts(counts, answers_between(before, source.proof_log()))
  }

  tree = from_code(code)
  prove children_in(tree.parent_of) == child_counts
  tree
}

// Returns the number of nodes.
pub fn LabeledTree.size(self) -> Int { @parent_of.size }

// Returns each node's parent, which is none for the root.
pub fn LabeledTree.parents(self) -> List<Int?> { @parent_of }

// Returns each edge as `(parent, child)`, in order of the children.
pub fn LabeledTree.edges(self) -> List<(Int, Int)> {
  claim result.size == @size() - 1
  claim every edge in result { @parents().get(edge.1) == some(some(edge.0)) }
  claim every child, entry in @parents() {
    if entry is some(parent) { result.has((parent, child)) }
  }

  claim every at in 1..result.size { result[at - 1].1 < result[at].1 }

  var edges = List<(Int, Int)>()
  proof parents_form_a_tree(self)
  spec root = @parent_of.find(none) else 0
  for child, entry in @parent_of {
    invariant edges.size == child - Int(root < child)
    invariant every at, edge in edges {
      edge.1 == at + Int(root <= at) and @parent_of[edge.1] == edge.0
    }

    if entry is some(parent) { edges.push((parent, child)) }
  }

  edges
}

// Builds a value of your own from the leaves up. `build` is given a node's number, and what it
// returned for each of that node's children, from the smallest number to the largest.
pub fn LabeledTree.fold<T: Owned, E>(self, build: fn(Int, take List<T>) -> T fails E) -> T fails E {
  // No node is built twice, and each is built from what was built for its own children, in order.
  claim before build_node<T>(node, children, _) {
    0 <= node < @size()
      and not build_node(node) called
      and children.size == children_of(@parents(), node).size
      and every at, child in children { was_built(children_of(@parents(), node)[at], child) }
  } except [build]

  // Every node is built, and the result is the root's.
  claim if succeeds {
    @parents().find(none) is some(root)
      and was_built(root, result)
      and every node in 0..@size() { build_node(node) called }
  } except [build]

  (first_child, next_sibling) = link_children(@parent_of)
  var subtrees = List<T?>.filled_by(@size(), _ => none)
  for step, node in @pruning_order {
    invariant subtrees.size == @size()
    invariant every other: Int {
      (build_node(other) called) == @pruning_order[..step].has(other)
    }

    invariant every other, entry in subtrees {
      if entry is some(subtree) { was_built(other, subtree) }
    }

    // A subtree is kept from when it's built until its parent is.
    invariant every other in @pruning_order[..step] {
      subtrees[other] is not none
        or (@parent_of[other] is some(parent) and @pruning_order[..step].has(parent))
    }

    spec own = children_of(@parent_of, node)
    spec var from = 0
    var children = List<T>(), next = first_child[node]
    while next is some(child) {
      decreases own.size - children.size
      invariant subtrees.size == @size() and 0 <= from <= @size() and children.size <= own.size
      invariant own[children.size..] == children_from(@parent_of, node, from)
      invariant next == children_from(@parent_of, node, from).first()
      invariant every at, subtree in children { was_built(own[at], subtree) }
      invariant every other, entry in subtrees {
        if entry is some(subtree) { was_built(other, subtree) }
      }

      invariant every other in @pruning_order[..step] {
        subtrees[other] is not none
          or (@parent_of[other] is some(parent)
            and (@pruning_order[..step].has(parent) or (parent == node and other < from)))
      }

      proof parent_laws.rest_follow_first_child(@parent_of, node, from)
      prove @pruning_order[..step].has(child) and not @pruning_order[..step].has(node)
      children.push(subtrees[child].take() else panic("a child is pruned before its parent"))
      next = next_sibling[child]
      spec from = child + 1
    }

    subtrees[node] = build_node(node, children, build)
  }

  proof parents_form_a_tree(self)
  subtrees[@pruning_order[@size() - 1]].take() else panic("the root is pruned last")
}

// Returns each node's smallest child, and each node's next larger sibling.
fn link_children(parents: [Int?]) -> (List<Int?>, List<Int?>) {
  proved require every entry in parents {
    if entry is some(parent) { 0 <= parent < parents.size }
  }

  claim result.0.size == parents.size and result.1.size == parents.size
  claim every node in 0..parents.size { result.0[node] == children_from(parents, node, 0).first() }
  claim every node, entry in parents {
    if entry is some(parent) {
      result.1[node] == children_from(parents, parent, node + 1).first()
    }
  }

  var first_child = List<Int?>.filled(parents.size, none)
  var next_sibling = List<Int?>.filled(parents.size, none)
  for node, entry in reverse parents {
    invariant every other in 0..parents.size {
      first_child[other] == children_from(parents, other, node).first()
    }

    // Each later node is already linked to its next sibling.
    invariant every other in node..parents.size {
      if parents[other] is some(parent) {
        next_sibling[other] == children_from(parents, parent, other + 1).first()
      }
    }

    if entry is some(parent) { next_sibling[node] = replace(edit first_child[parent], node) }
  }

  (first_child, next_sibling)
}

// Returns the tree's Prüfer sequence, which is the parent of each node in turn as the smallest leaf
// is removed. A tree of n nodes has n - 1 numbers, of which the last is the root.
pub fn LabeledTree.encode(self) -> List<Int> {
  claim lists_parents(result, @parent_of, @pruning_order)

  @pruning_order[..@size() - 1].map(
    node => @parent_of[node] else panic("only the root has no parent")
  )
}

// Returns the tree that has this Prüfer sequence. Any n - 1 numbers from 0 to n - 1 are one.
pub fn LabeledTree.decode(code: [Int]) -> LabeledTree fails BadCode {
  claim never panics
  claim succeeds == code.all(node => 0 <= node <= code.size)
  claim if succeeds { result.encode() == code }
  claim if fails fault {
    fault is :out_of_range(at) and 0 <= at < code.size and not (0 <= code[at] <= code.size)
  }

  if code.find_where(node => not (0 <= node <= code.size)) is some(at) { fail :out_of_range(at) }
  from_code(code)
}

fn from_code(code: [Int]) -> LabeledTree {
  proved require every node in code { 0 <= node <= code.size }

  claim lists_parents(code, result.parent_of, result.pruning_order)
  claim every node in 0..=code.size { result.parent_of.count_of(some(node)) == code.count_of(node) }

  var child_counts = List.filled(code.size + 1, 0)
  for at, parent in code {
    invariant child_counts.size == code.size + 1 and child_counts.sum() == at
    invariant every node in 0..=code.size { child_counts[node] == code[..at].count_of(node) }

    child_counts[parent] += 1
  }

  var pruner = Pruner.new(child_counts)
  var parent_of = List<Int?>.filled(code.size + 1, none), pruning_order = List<Int>()
  for step, parent in code {
    invariant pruning_order.size == step and parent_of.size == code.size + 1
    invariant pruner.children_left.size == code.size + 1
    invariant pruner.children_left.count_of(removed) == step
    invariant pruner.children_left.sum() == code.size - 2 * step
    invariant every node in 0..=code.size {
      if pruning_order.has(node) {
        pruner.children_left[node] == removed and code[step..].count_of(node) == 0
      } else {
        pruner.children_left[node] == code[step..].count_of(node) and parent_of[node] is none
      }
    }

    invariant every node in 0..=code.size {
      parent_of.count_of(some(node)) == code[..step].count_of(node)
    }

    invariant takes_smallest_unnamed(code, pruning_order)
    invariant every earlier in 0..step { parent_of[pruning_order[earlier]] == code[earlier] }
    invariant every entry in parent_of {
      if entry is some(node) { 0 <= node <= code.size }
    }

    proof some_node_is_a_leaf(pruner.children_left)
    leaf = pruner.leaf else panic("more nodes are left than numbers of the code")
    prove is_unnamed(code[step..], pruning_order, leaf)
    parent_of[leaf] = parent
    pruning_order.push(leaf)
    pruner.remove_leaf(parent)
  }

  proof some_node_is_a_leaf(pruner.children_left)
  root = pruner.leaf else panic("one node is left")
  prove every node in 0..=code.size { node == root or pruner.children_left[node] == removed }
  pruning_order.push(root)
  proof pruning_laws.orders_agree(code, parent_of, pruning_order)
  LabeledTree { parent_of, pruning_order }
}

// Returns the tree in which each node has this parent, which is none for the root.
pub fn LabeledTree.from_parents(parents: [Int?]) -> LabeledTree fails BadParents {
  claim succeeds == form_a_tree(parents)
  claim if succeeds { result.parents() == parents }
  claim if fails fault { is_fault_of_parents(fault, parents) }

  root = parents.find(none) else fail :no_root
  var child_counts = List.filled(parents.size, 0)
  for node, entry in parents {
    invariant every other in 0..parents.size {
      child_counts[other] == parents[..node].count_of(some(other))
    }

    invariant every other in 0..node {
      other == root or (parents[other] is some(above) and 0 <= above < parents.size)
    }

    invariant child_counts.sum() == node - Int(root < node)

    if node == root { continue }
    parent = entry else fail :second_root(node)
    if not (0 <= parent < parents.size) { fail :unknown_parent(node) }
    child_counts[parent] += 1
  }

  var pruner = Pruner.new(child_counts), pruning_order = List<Int>()
  spec var links = parents  // These are the parents of the nodes that are left.
  while pruner.leaf is some(leaf) and parents[leaf] is some(parent) {
    decreases parents.size - pruning_order.size
    invariant pruner.children_left.size == parents.size and links.size == parents.size
    invariant pruner.children_left.count_of(removed) == pruning_order.size
    invariant pruner.children_left.sum() == parents.size - 1 - 2 * pruning_order.size
    invariant not pruning_order.has(root)
    invariant every node in 0..parents.size {
      if pruning_order.has(node) {
        pruner.children_left[node] == removed and links[node] is none
      } else {
        pruner.children_left[node] == links.count_of(some(node)) and links[node] == parents[node]
      }
    }

    invariant takes_smallest_leaves(parents, pruning_order)

    prove is_leaf(parents, pruning_order, leaf)
    prove every smaller in 0..leaf { not is_leaf(parents, pruning_order, smaller) }
    pruning_order.push(leaf)
    pruner.remove_leaf(parent)
    spec links = links.with_item_at(leaf, none)
  }

  // The root has lost all its descendants by now, so any other node that's left isn't one.
  proof some_node_is_a_leaf(pruner.children_left)
  prove pruner.leaf == root

  for node, children in pruner.children_left {
    if node != root and children != removed {
      proof parent_laws.node_left_is_cut_off(parents, pruning_order, root, node, parents.size)
      fail :cut_off(node)
    }
  }

  prove pruning_order.size == parents.size - 1
  prove is_leaf(parents, pruning_order, root)
  pruning_order.push(root)
  proof parent_laws.what_prunes_to_its_root_is_a_tree(parents, pruning_order)
  LabeledTree { parent_of: copy parents, pruning_order }
}

// This is `OrderedTree.shrink` for a labeled tree. The nodes that are left are numbered again from
// 0, in the order of their old numbers.
pub fn LabeledTree.shrink<E>(
  self,
  limit: Int,
  check: fn(LabeledTree, [Int]) -> Bool fails E,
  allowed: [Int]? = none,
) -> Shrunk<LabeledTree> fails BadShrink | E {
  shrunk = shrinking.shrink(@in_preorder(), limit, allowed, traced => {
    (tree, origins) = renumbered(traced)
    check(tree, origins)
  })

  (tree, origins) = renumbered(shrunk.tree)
  Shrunk { tree, origins, calls: shrunk.calls, is_finished: shrunk.is_finished }
}

// Gives each node's children some order, and lists the nodes in preorder with their labels as
// origins.
fn LabeledTree.in_preorder(self) -> Traced {
  // A node is pruned after its children. It's put after the siblings that were pruned before it.
  var sizes = List.filled(@size(), 1), offsets = List.filled(@size(), 0)
  for node in @pruning_order {
    if @parent_of[node] is some(parent) {
      offsets[node] = sizes[parent]
      sizes[parent] += sizes[node]
    }
  }

  var positions = List.filled(@size(), 0)
  var code = List.filled(@size(), 0), origins = List.filled(@size(), 0)
  for node in reverse @pruning_order {
    if @parent_of[node] is some(parent) {
      positions[node] = positions[parent] + offsets[node]
      code[positions[parent]] += 1
    }

    origins[positions[node]] = node
  }

  preorder.check_code(code) catch _ { panic("the nodes of a tree have a preorder") }
  Traced.new(code, origins)
}

// Numbers the nodes in the order of their origins, and returns that tree and its origins.
fn renumbered(traced: Traced) -> (LabeledTree, List<Int>) {
  var by_origin = List.filled_by(traced.code.size, node => node)
  by_origin.sort_by_int(node => traced.origins[node])  // This is a radix sort, so it's linear.
  var labels = List.filled(by_origin.size, 0)
  for label, node in by_origin { labels[node] = label }

  var parents = List<Int?>.filled(labels.size, none)
  for node, children in traced.code {
    bounds = traced.child_bounds(node)
    for child in bounds[..children] { parents[labels[child]] = labels[node] }
  }

  tree = LabeledTree.from_parents(parents) catch _ { panic("a tree with new labels is a tree") }
  (tree, by_origin.map(node => traced.origins[node]))
}

// Returns how many children each node has.
pub spec fn children_in(parents: [Int?]) -> [Int] {
  range_list(0, parents.size).map(node => parents.count_of(some(node)))
}

pub proof fn same_code_means_same_tree(a: LabeledTree, b: LabeledTree) {
  require a.encode() == b.encode()

  claim a == b

  spec code = a.encode()
  pruning_laws.orders_agree(code, a.parent_of, a.pruning_order)

  // Both trees lose their leaves as a decoder of this code would, and so in the same order.
  pruning_laws.orders_agree(code, b.parent_of, b.pruning_order)
  pruning_laws.code_decides_order(code, a.pruning_order, b.pruning_order, code.size + 1)
}

pub proof fn tree_comes_back_from_its_code(tree: LabeledTree) {
  claim LabeledTree.decode(tree.encode()) == tree

  same_code_means_same_tree(LabeledTree.decode(tree.encode()), tree)
}

// So different codes give trees that differ in some node's parent, and not just in how they're
// kept.
pub proof fn same_parents_mean_same_code(a: LabeledTree, b: LabeledTree) {
  require a.parents() == b.parents()

  claim a == b and a.encode() == b.encode()

  pruning_laws.parents_decide_order(a.parent_of, a.pruning_order, b.pruning_order, a.size())
}

pub proof fn parents_form_a_tree(tree: LabeledTree) {
  claim form_a_tree(tree.parents())

  parent_laws.what_prunes_to_its_root_is_a_tree(tree.parent_of, tree.pruning_order)
}

pub proof fn tree_comes_back_from_its_parents(tree: LabeledTree) {
  claim LabeledTree.from_parents(tree.parents()) == tree

  parents_form_a_tree(tree)
  same_parents_mean_same_code(LabeledTree.from_parents(tree.parents()), tree)
}

pub proof fn code_names_parents(tree: LabeledTree) {
  spec code = tree.encode()
  spec child_counts = children_in(tree.parents())

  claim names_parents(code, child_counts) and child_counts.sum() == code.size

  prove every node in 0..=code.size { child_counts[node] == code.count_of(node) } by {
    pruning_laws.code_counts_children(code, tree.parent_of, tree.pruning_order, node)
  }

  counts_add_up(code, child_counts, child_counts.size)
}

// There's one root, and no cycle, as each node's parent comes later in an order of all the nodes.
pub proof fn parents_lead_to_the_root(tree: LabeledTree, node: Int) {
  require 0 <= node < tree.size()

  spec order = tree.pruning_order

  claim order.find(node) is some(step) and match tree.parents()[node] {
    some(parent) => order[step + 1..].has(parent)
    none => step == order.size - 1
  }

  if order.find(node) is some(step) and tree.parents()[node] is some(parent) {
    prove 0 <= parent < tree.size()
  }
}
