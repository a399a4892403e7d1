// A claim can't name the calls of a closure, so each fold calls its user's only through a function
// of this module, and its claims are about those calls.

// The ordered and labeled folds call this.
pub inline fn build_node<T: Owned, E>(
  node: Int,
  take children: List<T>,
  build: fn(Int, take List<T>) -> T fails E,
) -> T fails E {
  claim if succeeds { identical(result, build(node, children)) }

  build(node, children)
}

// `value` is what the user's function returned for `node`.
pub spec fn was_built<T: Owned>(node: Int, value: T) -> Bool {
  any build_node<T>(built, _, _) returned made { built == node and identical(made, value) }
}

// These two are the same for a binary fold, whose function takes a left and a right child.
pub inline fn build_binary_node<T: Owned, E>(
  node: Int,
  take left: T?,
  take right: T?,
  build: fn(Int, take T?, take T?) -> T fails E,
) -> T fails E {
  claim if succeeds { identical(result, build(node, left, right)) }

  build(node, left, right)
}

pub spec fn was_built_binary<T: Owned>(node: Int, value: T) -> Bool {
  any build_binary_node<T>(built, _, _, _) returned made {
    built == node and identical(made, value)
  }
}
