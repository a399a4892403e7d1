// The laws of a shape, for a tree whose nodes give their children by position. Each is the law for
// the lists of those children. They add that a walk misses no negative number of children.

import ./ordered_shape_laws as by_list

// Returns the children of a node that gives them by position. If it says that it has a negative
// number of them, there are none.
pub spec fn listed<T>(value: T, count_of: fn(T) -> Int, child_at: fn(T, Int) -> read T) -> [T] {
  range_list(0, count_of(value)).map(at => child_at(value, at))
}

pub spec fn has_shape<T>(
  root: T,
  count_of: fn(T) -> Int,
  child_at: fn(T, Int) -> read T,
  code: [Int],
) -> Bool {
  by_list.has_shape(root, node => listed(node, count_of, child_at), code, 0)
}

pub spec fn is_over_limit<T>(
  root: T,
  count_of: fn(T) -> Int,
  child_at: fn(T, Int) -> read T,
  limit: Int,
) -> Bool {
  by_list.is_over_limit(root, node => listed(node, count_of, child_at), limit)
}

// Any negative number that the tree has is still ahead, at or below an unvisited node.
pub spec fn is_on_course<T>(
  root: T,
  count_of: fn(T) -> Int,
  child_at: fn(T, Int) -> read T,
  code: [Int],
  unvisited: [read T],
) -> Bool {
  by_list.is_on_course(root, node => listed(node, count_of, child_at), code, unvisited)
    and every negative: Int {
      if negative < 0 {
        has_count(root, count_of, child_at, negative)
          == any value in unvisited { has_count(value, count_of, child_at, negative) }
      }
    }
}

// The tree has every node that a walk has found, and whatever the one that it's visiting says.
pub proof fn found_nodes_are_there<T>(
  root: T,
  count_of: fn(T) -> Int,
  child_at: fn(T, Int) -> read T,
  code: [Int],
  unvisited: [read T],
) {
  require unvisited.size >= 1, is_on_course(root, count_of, child_at, code, unvisited)

  spec parent = unvisited[unvisited.size - 1]
  spec count = count_of(parent)

  // A proof's numbers have no limit, but the `every` of `is_on_course` only covers those of code.
  require count >= Int.min_value()

  claim if count < 0 {
    has_count(root, count_of, child_at, count)
  } else {
    is_over_limit(root, count_of, child_at, code.sum() + count)
  }

  // What an unvisited node says is still ahead, so the root has it too.
  count_is_here_or_below(parent, count_of, child_at, count)
  by_list.found_nodes_are_there(root, node => listed(node, count_of, child_at), code, unvisited)
}

pub proof fn visit_keeps_course<T>(
  root: T,
  count_of: fn(T) -> Int,
  child_at: fn(T, Int) -> read T,
  code: [Int],
  before: [read T],
  after: [read T],
) {
  require before.size >= 1

  spec parent = before[before.size - 1]
  spec children = listed(parent, count_of, child_at)

  require is_on_course(root, count_of, child_at, code, before), count_of(parent) >= 0
  require by_list.is_stacked(after, before[..before.size - 1], children, 0)

  claim is_on_course(root, count_of, child_at, code + [count_of(parent)], after)

  by_list.visit_keeps_course(root, node => listed(node, count_of, child_at), code, before, after)
  prove every count: Int {
    has_count(parent, count_of, child_at, count)
      == (count_of(parent) == count
        or any child in children { has_count(child, count_of, child_at, count) })
  } by {
    count_is_here_or_below(parent, count_of, child_at, count)
  }
}

// Its Int has no limit, so `any depth: Depth` reaches every node.
spec data Depth { levels: Int }

// `value`, or some node below it, says that it has `count` children.
pub spec fn has_count<T>(
  value: T,
  count_of: fn(T) -> Int,
  child_at: fn(T, Int) -> read T,
  count: Int,
) -> Bool {
  any depth: Depth { has_count_at(value, count_of, child_at, count, depth.levels) }
}

spec fn has_count_at<T>(
  value: T,
  count_of: fn(T) -> Int,
  child_at: fn(T, Int) -> read T,
  count: Int,
  levels: Int,
) -> Bool {
  decreases max(levels, 0)

  if levels <= 0 { return count_of(value) == count }
  any child in listed(value, count_of, child_at) {
    has_count_at(child, count_of, child_at, count, levels - 1)
  }
}

proof fn count_is_here_or_below<T>(
  value: T,
  count_of: fn(T) -> Int,
  child_at: fn(T, Int) -> read T,
  count: Int,
) {
  claim has_count(value, count_of, child_at, count)
    == (count_of(value) == count or any child in listed(value, count_of, child_at) {
      has_count(child, count_of, child_at, count)
    })

  if count_of(value) == count {
    found_at(value, count_of, child_at, count, Depth { levels: 0 })
  }

  prove every child in listed(value, count_of, child_at) {
    every depth: Depth {
      if has_count_at(child, count_of, child_at, count, depth.levels) {
        has_count(value, count_of, child_at, count)
      }
    }
  } by {
    found_at(value, count_of, child_at, count, Depth { levels: max(depth.levels, 0) + 1 })
  }

  prove every depth: Depth {
    if depth.levels > 0 and has_count_at(value, count_of, child_at, count, depth.levels) {
      any child in listed(value, count_of, child_at) { has_count(child, count_of, child_at, count) }
    }
  } by {
    prove every child in listed(value, count_of, child_at) {
      if has_count_at(child, count_of, child_at, count, depth.levels - 1) {
        has_count(child, count_of, child_at, count)
      }
    } by {
      found_at(child, count_of, child_at, count, Depth { levels: depth.levels - 1 })
    }
  }
}

proof fn found_at<T>(
  value: T,
  count_of: fn(T) -> Int,
  child_at: fn(T, Int) -> read T,
  count: Int,
  depth: Depth,
) {
  require has_count_at(value, count_of, child_at, count, depth.levels)

  claim has_count(value, count_of, child_at, count)
}
