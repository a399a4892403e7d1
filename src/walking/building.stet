// A claim can't name the calls of a closure, so a fold calls its user's only through `build_node`,
// and its claims are about those calls.

pub inline fn build_node<T: Owned, E>(
  node: Int,
  take children: List<T>,
  build: fn(Int, take List<T>) -> T fails E,
) -> T fails E {
  claim if succeeds { identical(result, build(node, children)) }

  build(node, children)
}

// `value` is what the user's function returned for `node`.
pub spec fn was_built<T: Owned>(node: Int, value: T) -> Bool {
  any build_node<T>(built, _, _) returned made { built == node and identical(made, value) }
}
