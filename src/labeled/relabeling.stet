// Shrinks a labeled tree, by turning it into the ordered form that the search works on, and back.

part of labeled

// This is `OrderedTree.shrink` for a labeled tree. The nodes that are left are numbered again from
// 0, in the order of their old numbers.
pub fn LabeledTree.shrink<E>(
  self,
  limit: Int,
  check: fn(LabeledTree, [Int]) -> Bool fails E,
  allowed: [Int]? = none,
) -> Shrunk<LabeledTree> fails BadShrink | E {
  shrunk = shrinking.shrink(@in_preorder(), limit, allowed, traced => {
    (tree, origins) = renumbered(traced)
    check(tree, origins)
  })

  (tree, origins) = renumbered(shrunk.tree)
  Shrunk { tree, origins, calls: shrunk.calls, is_finished: shrunk.is_finished }
}

// Gives each node's children some order, and lists the nodes in preorder with their labels as
// origins.
fn LabeledTree.in_preorder(self) -> Traced {
  // Going up, `sizes[node]` counts the nodes found so far in its subtree. `offsets[node]` is how
  // far it comes after its parent in preorder: 1 for the parent, plus its earlier siblings'
  // subtrees.
  var sizes = List.filled(@size(), 1), offsets = List.filled(@size(), 0)
  for node in @prufer_order {
    if @parent_of[node] is some(parent) {
      offsets[node] = sizes[parent]
      sizes[parent] += sizes[node]
    }
  }

  // Going down, `positions[node]` is its place in preorder, where the root's is 0.
  var positions = List.filled(@size(), 0)
  var code = List.filled(@size(), 0), origins = List.filled(@size(), 0)
  for node in reverse @prufer_order {
    if @parent_of[node] is some(parent) {
      positions[node] = positions[parent] + offsets[node]
      code[positions[parent]] += 1
    }

    origins[positions[node]] = node
  }

  preorder.check_code(code) catch _ { panic("the nodes of a tree have a preorder") }
  Traced.new(code, origins)
}

// Numbers the nodes in the order of their origins, and returns that tree and its origins.
fn renumbered(traced: Traced) -> (LabeledTree, List<Int>) {
  var by_origin = List.filled_by(traced.code.size, node => node)
  by_origin.sort_by_int(node => traced.origins[node])  // This is a radix sort, so it's linear.
  var labels = List.filled(by_origin.size, 0)
  for label, node in by_origin { labels[node] = label }

  var parents = List<Int?>.filled(labels.size, none)
  for node, children in traced.code {
    bounds = traced.child_bounds(node)
    for child in bounds[..children] { parents[labels[child]] = labels[node] }
  }

  tree = LabeledTree.from_parents(parents) catch _ { panic("a tree with new labels is a tree") }
  (tree, by_origin.map(node => traced.origins[node]))
}
