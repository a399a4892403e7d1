// Helpers that shrink a tree whose bug needs some given nodes.

import randomtrees { OrderedTree }

pub fn needs(origins: [Int], nodes: [Int]) -> Bool { nodes.all(node => origins.has(node)) }

// Returns the code and the origins that are left by a check which needs some nodes.
pub fn ordered_needing(
  code: [Int],
  nodes: [Int],
  allowed: [Int]? = none,
) -> (List<Int>, List<Int>) {
  shrunk = OrderedTree.decode(code).shrink(1000, (_, origins) => needs(origins, nodes), allowed)
  expect shrunk.is_finished
  (shrunk.tree.encode(), shrunk.origins)
}
