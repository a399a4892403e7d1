// What it means for an ordered tree of the user's own to have a shape, and why a walk finds it.

import ../walking/preorder { after_subtrees, is_tree_code }

// `value` has as many children as `node` does, and each has the shape of the one in its place.
pub spec fn has_shape<T>(value: T, children_of: fn(T) -> [T], code: [Int], node: Int) -> Bool {
  decreases max(code.size - node, 0)

  0 <= node < code.size
    and children_of(value).size == code[node]
    and every at, child in children_of(value) {
      has_shape(child, children_of, code, after_subtrees(code, node + 1, at))
    }
}

// From the top down, the values of `stack` have the shapes of the subtrees from `start` on.
spec fn have_shapes<T>(
  stack: [read T],
  children_of: fn(T) -> [T],
  code: [Int],
  start: Int,
) -> Bool {
  every place, value in stack {
    has_shape(value, children_of, code, after_subtrees(code, start, stack.size - 1 - place))
  }
}

// A code has the root's shape just if it starts with `code`, and the rest has the unvisited nodes'.
pub spec fn is_on_course<T>(
  root: T,
  children_of: fn(T) -> [T],
  code: [Int],
  unvisited: [read T],
) -> Bool {
  every whole: List<Int> {
    has_shape(root, children_of, whole, 0)
      == (code.is_prefix_of(whole) and have_shapes(unvisited, children_of, whole, code.size))
  }
}

// `stack` has `others`, and above them the children from `first` on, with that one on top.
pub spec fn is_stacked<T>(stack: [read T], others: [read T], children: [T], first: Int) -> Bool {
  0 <= first <= children.size
    and stack.size == others.size + children.size - first
    and (every place in 0..others.size { identical(stack[place], others[place]) })
    and every at in first..children.size {
      identical(stack[others.size + children.size - 1 - at], children[at])
    }
}

// A visit takes the top node off the stack, and puts its children there with the first on top.
pub proof fn visit_keeps_course<T>(
  root: T,
  children_of: fn(T) -> [T],
  code: [Int],
  before: [read T],
  after: [read T],
) {
  require before.size >= 1

  spec node = before[before.size - 1]
  spec children = children_of(node)

  require is_on_course(root, children_of, code, before)
  require is_stacked(after, before[..before.size - 1], children, 0)

  claim is_on_course(root, children_of, code + [children.size], after)
}

// The root has no shape that's a tree of at most `limit` nodes. So it's larger, or has no end.
pub spec fn is_over_limit<T>(root: T, children_of: fn(T) -> [T], limit: Int) -> Bool {
  every code: List<Int> {
    if is_tree_code(code) and has_shape(root, children_of, code, 0) { code.size > limit }
  }
}

// The tree has every node that a walk has found, and the children of the one that it's visiting.
pub proof fn found_nodes_are_there<T>(
  root: T,
  children_of: fn(T) -> [T],
  code: [Int],
  unvisited: [read T],
) {
  require unvisited.size >= 1, is_on_course(root, children_of, code, unvisited)

  spec node = unvisited[unvisited.size - 1]

  claim is_over_limit(root, children_of, code.sum() + children_of(node).size)
}
