// What it means for a binary tree of the user's own to have a shape, and why a walk finds it.

import ../walking/preorder { after_subtrees, is_tree_code }
import ./binary { Branches, children_in, right_child }

// `value` has children on the sides that `node` does, and each has the shape of the one there.
pub spec fn has_shape<T>(
  value: T,
  left_of: fn(T) -> read T?,
  right_of: fn(T) -> read T?,
  code: [Branches],
  node: Int,
) -> Bool {
  decreases max(code.size - node, 0)

  0 <= node < code.size
    and (left_of(value) is not none) == code[node].has_left
    and (right_of(value) is not none) == code[node].has_right
    and (if left_of(value) is some(child) { has_shape(child, left_of, right_of, code, node + 1) })
    and if right_of(value) is some(child) {
      has_shape(child, left_of, right_of, code, right_child(code, node))
    }
}

// The root has no shape that's a tree of at most `limit` nodes. So it's larger, or has no end.
pub spec fn is_over_limit<T>(
  root: T,
  left_of: fn(T) -> read T?,
  right_of: fn(T) -> read T?,
  limit: Int,
) -> Bool {
  every code: List<Branches> {
    if is_tree_code(children_in(code)) and has_shape(root, left_of, right_of, code, 0) {
      code.size > limit
    }
  }
}

// From the top down, the values of `stack` have the shapes of the subtrees from `start` on.
spec fn have_shapes<T>(
  stack: [read T],
  left_of: fn(T) -> read T?,
  right_of: fn(T) -> read T?,
  code: [Branches],
  start: Int,
) -> Bool {
  every place, value in stack {
    has_shape(
      value,
      left_of,
      right_of,
      code,
      after_subtrees(children_in(code), start, stack.size - 1 - place),
    )
  }
}

// A code has the root's shape just if it starts with `code`, and the rest has the unvisited nodes'.
pub spec fn is_on_course<T>(
  root: T,
  left_of: fn(T) -> read T?,
  right_of: fn(T) -> read T?,
  code: [Branches],
  unvisited: [read T],
) -> Bool {
  every whole: List<Branches> {
    has_shape(root, left_of, right_of, whole, 0)
      == (code.is_prefix_of(whole) and have_shapes(unvisited, left_of, right_of, whole, code.size))
  }
}

// A visit takes the top node off the stack, and puts its children there with the left one on top.
pub proof fn visit_keeps_course<T>(
  root: T,
  left_of: fn(T) -> read T?,
  right_of: fn(T) -> read T?,
  code: [Branches],
  before: [read T],
  branches: Branches,
  after: [read T],
) {
  require before.size >= 1

  spec top = before.size - 1
  spec node = before[top]

  require is_on_course(root, left_of, right_of, code, before)
  require branches.has_left == (left_of(node) is not none)
  require branches.has_right == (right_of(node) is not none)
  require after.size == top + branches.children
  require every place in 0..top { identical(after[place], before[place]) }
  require if right_of(node) is some(child) { identical(after[top], child) }
  require if left_of(node) is some(child) { identical(after[after.size - 1], child) }

  claim is_on_course(root, left_of, right_of, code + [branches], after)
}

// The tree has every node that a walk has found, and the children of the one that it's visiting.
pub proof fn found_nodes_are_there<T>(
  root: T,
  left_of: fn(T) -> read T?,
  right_of: fn(T) -> read T?,
  code: [Branches],
  unvisited: [read T],
  branches: Branches,
) {
  require unvisited.size >= 1

  spec node = unvisited[unvisited.size - 1]

  require is_on_course(root, left_of, right_of, code, unvisited)
  require branches.has_left == (left_of(node) is not none)
  require branches.has_right == (right_of(node) is not none)

  claim is_over_limit(root, left_of, right_of, children_in(code).sum() + branches.children)
}
