// Proves that a labeled tree, its code and its parents each decide the others. These need the
// tree's private fields, so they can't be among its laws.

part of labeled

pub proof fn same_code_means_same_tree(a: LabeledTree, b: LabeledTree) {
  require a.encode() == b.encode()

  claim a == b

  spec code = a.encode()
  prufer_laws.orders_agree(code, a.parent_of, a.prufer_order)

  // Both trees lose their leaves as a decoder of this code would, and so in the same order.
  prufer_laws.orders_agree(code, b.parent_of, b.prufer_order)
  prufer_laws.code_decides_order(code, a.prufer_order, b.prufer_order, code.size + 1)
}

pub proof fn tree_comes_back_from_its_code(tree: LabeledTree) {
  claim LabeledTree.decode(tree.encode()) == tree

  same_code_means_same_tree(LabeledTree.decode(tree.encode()), tree)
}

// So different codes give trees that differ in some node's parent, and not just in how they're
// kept.
pub proof fn same_parents_mean_same_code(a: LabeledTree, b: LabeledTree) {
  require a.parents() == b.parents()

  claim a == b and a.encode() == b.encode()

  prufer_laws.parents_decide_order(a.parent_of, a.prufer_order, b.prufer_order, a.size())
}

pub proof fn parents_form_a_tree(tree: LabeledTree) {
  claim form_a_tree(tree.parents())

  parent_laws.what_ends_at_its_root_is_a_tree(tree.parent_of, tree.prufer_order)
}

pub proof fn tree_comes_back_from_its_parents(tree: LabeledTree) {
  claim LabeledTree.from_parents(tree.parents()) == tree

  parents_form_a_tree(tree)
  same_parents_mean_same_code(LabeledTree.from_parents(tree.parents()), tree)
}

pub proof fn code_names_parents(tree: LabeledTree) {
  spec code = tree.encode()
  spec child_counts = children_in(tree.parents())

  claim names_parents(code, child_counts) and child_counts.sum() == code.size

  prove every node in 0..=code.size { child_counts[node] == code.count_of(node) } by {
    prufer_laws.code_counts_children(code, tree.parent_of, tree.prufer_order, node)
  }

  counts_add_up(code, child_counts, child_counts.size)
}
