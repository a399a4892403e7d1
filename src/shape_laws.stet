// What it means for an ordered tree of the user's own to have a shape, and why a walk finds it.

import ./preorder { after_subtrees }

// `value` has as many children as `node` does, and each has the shape of the one in its place.
pub spec fn has_shape<T>(value: T, children_of: fn(T) -> [T], code: [Int], node: Int) -> Bool {
  decreases max(code.size - node, 0)

  0 <= node < code.size
    and children_of(value).size == code[node]
    and every at, child in children_of(value) {
      has_shape(child, children_of, code, after_subtrees(code, node + 1, at))
    }
}

// Returns the children of a node that gives them by position. If it says that it has a negative
// number of them, there are none.
pub spec fn listed<T>(value: T, count_of: fn(T) -> Int, child_at: fn(T, Int) -> read T) -> [T] {
  range_list(0, count_of(value)).map(at => child_at(value, at))
}

// From the top down, the values of `stack` have the shapes of the subtrees from `start` on.
spec fn have_shapes<T>(
  stack: [read T],
  children_of: fn(T) -> [T],
  code: [Int],
  start: Int,
) -> Bool {
  every place, value in stack {
    has_shape(value, children_of, code, after_subtrees(code, start, stack.size - 1 - place))
  }
}

// A code has the root's shape just if it starts with `code`, and the rest has the unvisited nodes'.
pub spec fn is_on_course<T>(
  root: T,
  children_of: fn(T) -> [T],
  code: [Int],
  unvisited: [read T],
) -> Bool {
  every whole: List<Int> {
    has_shape(root, children_of, whole, 0)
      == (code.is_prefix_of(whole) and have_shapes(unvisited, children_of, whole, code.size))
  }
}

// A visit takes the top node off the stack, and puts its children there with the first on top.
pub proof fn visit_keeps_course<T>(
  root: T,
  children_of: fn(T) -> [T],
  code: [Int],
  before: [read T],
  after: [read T],
) {
  require before.size >= 1

  spec node = before[before.size - 1]
  spec children = children_of(node)

  require is_on_course(root, children_of, code, before)
  require after.size == before.size - 1 + children.size
  require every place in 0..before.size - 1 { identical(after[place], before[place]) }
  require every at, child in children { identical(after[after.size - 1 - at], child) }

  claim is_on_course(root, children_of, code + [children.size], after)

  prove every whole: List<Int> {
    have_shapes(before, children_of, whole, code.size)
      == (whole.get(code.size) == children.size
        and have_shapes(after, children_of, whole, code.size + 1))
  } by {
    prove after_subtrees(whole, code.size, 0) == code.size
    if whole.get(code.size) == children.size {
      prove every place in 0..before.size - 1 {
        after_subtrees(whole, code.size, before.size - 1 - place)
          == after_subtrees(whole, code.size + 1, after.size - 1 - place)
      }

      if have_shapes(before, children_of, whole, code.size) {
        prove has_shape(node, children_of, whole, code.size)
        prove every place, value in after {
          has_shape(
            value,
            children_of,
            whole,
            after_subtrees(whole, code.size + 1, after.size - 1 - place),
          )
        } by {
          if place < before.size - 1 {
            prove identical(value, before[place])
          } else {
            prove identical(value, children[after.size - 1 - place])
          }
        }
      }

      if have_shapes(after, children_of, whole, code.size + 1) {
        prove every at, child in children {
          has_shape(child, children_of, whole, after_subtrees(whole, code.size + 1, at))
        } by {
          prove identical(after[after.size - 1 - at], child)
        }

        prove has_shape(node, children_of, whole, code.size)
        prove every place, value in before {
          has_shape(
            value,
            children_of,
            whole,
            after_subtrees(whole, code.size, before.size - 1 - place),
          )
        } by {
          if place < before.size - 1 { prove identical(value, after[place]) }
        }
      }
    } else {
      prove not has_shape(node, children_of, whole, code.size)
    }
  }
}
