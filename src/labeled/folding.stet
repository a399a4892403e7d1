// Folds a labeled tree into a user's own type.

part of labeled

// Builds a value of your own from the leaves up. `build` is given a node's number, and what it
// returned for each of that node's children, from the smallest number to the largest.
pub fn LabeledTree.fold<T: Owned, E>(self, build: fn(Int, take List<T>) -> T fails E) -> T fails E {
  // No node is built twice, and each is built from what was built for its own children, in order.
  claim before build_node<T>(node, children, _) {
    0 <= node < @size()
      and not build_node(node) called
      and children.size == children_of(@parents(), node).size
      and every at, child in children { was_built(children_of(@parents(), node)[at], child) }
  } except [build]

  // Every node is built, and the result is the root's.
  claim if succeeds {
    @parents().find(none) is some(root)
      and was_built(root, result)
      and every node in 0..@size() { build_node(node) called }
  } except [build]

  (first_child, next_sibling) = link_children(@parent_of)
  var subtrees = List<T?>.filled_by(@size(), _ => none)
  for step, node in @prufer_order {
    invariant subtrees.size == @size()
    invariant every other: Int {
      (build_node(other) called) == @prufer_order[..step].has(other)
    }

    invariant every other, entry in subtrees {
      if entry is some(subtree) { was_built(other, subtree) }
    }

    // A subtree is kept from when it's built until its parent is.
    invariant every other in @prufer_order[..step] {
      subtrees[other] is not none
        or (@parent_of[other] is some(parent) and @prufer_order[..step].has(parent))
    }

    spec own = children_of(@parent_of, node)
    spec var from = 0
    var children = List<T>(), next = first_child[node]
    while next is some(child) {
      decreases own.size - children.size
      invariant subtrees.size == @size() and 0 <= from <= @size() and children.size <= own.size
      invariant own[children.size..] == children_from(@parent_of, node, from)
      invariant next == children_from(@parent_of, node, from).first()
      invariant every at, subtree in children { was_built(own[at], subtree) }
      invariant every other, entry in subtrees {
        if entry is some(subtree) { was_built(other, subtree) }
      }

      invariant every other in @prufer_order[..step] {
        subtrees[other] is not none
          or (@parent_of[other] is some(parent)
            and (@prufer_order[..step].has(parent) or (parent == node and other < from)))
      }

      proof parent_laws.rest_follow_first_child(@parent_of, node, from)
      prove @prufer_order[..step].has(child) and not @prufer_order[..step].has(node)
      children.push(subtrees[child].take() else panic("a child comes before its parent"))
      next = next_sibling[child]
      spec from = child + 1
    }

    subtrees[node] = build_node(node, children, build)
  }

  proof parents_form_a_tree(self)
  subtrees[@prufer_order[@size() - 1]].take() else panic("the root comes last")
}

// Returns each node's smallest child, and each node's next larger sibling.
fn link_children(parents: [Int?]) -> (List<Int?>, List<Int?>) {
  proved require every entry in parents {
    if entry is some(parent) { 0 <= parent < parents.size }
  }

  claim result.0.size == parents.size and result.1.size == parents.size
  claim every node in 0..parents.size { result.0[node] == children_from(parents, node, 0).first() }
  claim every node, entry in parents {
    if entry is some(parent) {
      result.1[node] == children_from(parents, parent, node + 1).first()
    }
  }

  var first_child = List<Int?>.filled(parents.size, none)
  var next_sibling = List<Int?>.filled(parents.size, none)
  for node, entry in reverse parents {
    invariant every other in 0..parents.size {
      first_child[other] == children_from(parents, other, node).first()
    }

    // Each later node is already linked to its next sibling.
    invariant every other in node..parents.size {
      if parents[other] is some(parent) {
        next_sibling[other] == children_from(parents, parent, other + 1).first()
      }
    }

    if entry is some(parent) { next_sibling[node] = replace(edit first_child[parent], node) }
  }

  (first_child, next_sibling)
}
