// What it means for an ordered tree of the user's own to have a shape, and why a walk finds it.

import ../walking/preorder { after_subtrees, is_tree_code }

// `value` has as many children as `node` does, and each has the shape of the one in its place.
pub spec fn has_shape<T>(value: T, children_of: fn(T) -> [T], code: [Int], node: Int) -> Bool {
  decreases max(code.size - node, 0)

  0 <= node < code.size
    and children_of(value).size == code[node]
    and every at, child in children_of(value) {
      has_shape(child, children_of, code, after_subtrees(code, node + 1, at))
    }
}

// Returns the children of a node that gives them by position. If it says that it has a negative
// number of them, there are none.
pub spec fn listed<T>(value: T, count_of: fn(T) -> Int, child_at: fn(T, Int) -> read T) -> [T] {
  range_list(0, count_of(value)).map(at => child_at(value, at))
}

// From the top down, the values of `stack` have the shapes of the subtrees from `start` on.
spec fn have_shapes<T>(
  stack: [read T],
  children_of: fn(T) -> [T],
  code: [Int],
  start: Int,
) -> Bool {
  every place, value in stack {
    has_shape(value, children_of, code, after_subtrees(code, start, stack.size - 1 - place))
  }
}

// A code has the root's shape just if it starts with `code`, and the rest has the unvisited nodes'.
pub spec fn is_on_course<T>(
  root: T,
  children_of: fn(T) -> [T],
  code: [Int],
  unvisited: [read T],
) -> Bool {
  every whole: List<Int> {
    has_shape(root, children_of, whole, 0)
      == (code.is_prefix_of(whole) and have_shapes(unvisited, children_of, whole, code.size))
  }
}

// A visit takes the top node off the stack, and puts its children there with the first on top.
pub proof fn visit_keeps_course<T>(
  root: T,
  children_of: fn(T) -> [T],
  code: [Int],
  before: [read T],
  after: [read T],
) {
  require before.size >= 1

  spec node = before[before.size - 1]
  spec children = children_of(node)

  require is_on_course(root, children_of, code, before)
  require after.size == before.size - 1 + children.size
  require every place in 0..before.size - 1 { identical(after[place], before[place]) }
  require every at, child in children { identical(after[after.size - 1 - at], child) }

  claim is_on_course(root, children_of, code + [children.size], after)
}

// Its Int has no limit, so `any depth: Depth` reaches every node.
pub spec data Depth { levels: Int }

// `value`, or some node below it, says that it has `count` children.
pub spec fn has_count<T>(
  value: T,
  children_of: fn(T) -> [T],
  count_of: fn(T) -> Int,
  count: Int,
) -> Bool {
  any depth: Depth {
    has_count_at(value, children_of, count_of, count, depth.levels)
  }
}

spec fn has_count_at<T>(
  value: T,
  children_of: fn(T) -> [T],
  count_of: fn(T) -> Int,
  count: Int,
  levels: Int,
) -> Bool {
  decreases max(levels, 0)

  if levels <= 0 { return count_of(value) == count }
  any child in children_of(value) {
    has_count_at(child, children_of, count_of, count, levels - 1)
  }
}

pub proof fn count_is_here_or_below<T>(
  value: T,
  children_of: fn(T) -> [T],
  count_of: fn(T) -> Int,
  count: Int,
) {
  claim has_count(value, children_of, count_of, count)
    == (count_of(value) == count
      or any child in children_of(value) { has_count(child, children_of, count_of, count) })

  if count_of(value) == count {
    found_at(value, children_of, count_of, count, Depth { levels: 0 })
  }

  prove every child in children_of(value) {
    every depth: Depth {
      if has_count_at(child, children_of, count_of, count, depth.levels) {
        has_count(value, children_of, count_of, count)
      }
    }
  } by {
    found_at(value, children_of, count_of, count, Depth { levels: max(depth.levels, 0) + 1 })
  }

  prove every depth: Depth {
    if depth.levels > 0 and has_count_at(value, children_of, count_of, count, depth.levels) {
      any child in children_of(value) { has_count(child, children_of, count_of, count) }
    }
  } by {
    prove every child in children_of(value) {
      if has_count_at(child, children_of, count_of, count, depth.levels - 1) {
        has_count(child, children_of, count_of, count)
      }
    } by {
      found_at(child, children_of, count_of, count, Depth { levels: depth.levels - 1 })
    }
  }
}

proof fn found_at<T>(
  value: T,
  children_of: fn(T) -> [T],
  count_of: fn(T) -> Int,
  count: Int,
  depth: Depth,
) {
  require has_count_at(value, children_of, count_of, count, depth.levels)

  claim has_count(value, children_of, count_of, count)
}

// The root has no shape that's a tree of at most `limit` nodes. So it's larger, or has no end.
pub spec fn is_over_limit<T>(root: T, children_of: fn(T) -> [T], limit: Int) -> Bool {
  every code: List<Int> {
    if is_tree_code(code) and has_shape(root, children_of, code, 0) { code.size > limit }
  }
}

// The tree has every node that a walk has found, and the children of the one that it's visiting.
pub proof fn found_nodes_are_there<T>(
  root: T,
  children_of: fn(T) -> [T],
  code: [Int],
  unvisited: [read T],
) {
  require unvisited.size >= 1, is_on_course(root, children_of, code, unvisited)

  spec node = unvisited[unvisited.size - 1]

  claim is_over_limit(root, children_of, code.sum() + children_of(node).size)
}
