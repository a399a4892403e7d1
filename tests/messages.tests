// Each failure says what went wrong in plain words.
import randomtrees { BadCode, BadParents, BadShape, BadShrink, Refusal }

test "refusals read well" {
  expect "{Refusal.leaf_surplus(1)}" == "the counts have 1 leaf too many to form a tree"
  expect "{Refusal.leaf_shortage(3)}" == "the counts have 3 leaves too few to form a tree"
  expect "{Refusal.negative_count(1)}" == "the count of nodes with 1 child is negative"
  expect "{Refusal.too_few_nodes(0)}" == "a tree needs at least 1 node, but the size is 0"
  expect "{Refusal.too_many_nodes}" == "a tree can't have more than 2^48 nodes"
}

test "the faults of a code read well" {
  expect "{BadCode.out_of_range(3)}" == "the number at position 3 of the code is out of range"
  expect "{BadCode.ends_early}" == "the code ends before its tree does"
  expect "{BadCode.goes_on(4)}" == "the code goes on at position 4, after its tree has ended"
}

test "the faults of a list of parents read well" {
  expect "{BadParents.no_root}" == "no node is the root"
  expect "{BadParents.second_root(3)}" == "node 3 is a second root"
  expect "{BadParents.unknown_parent(4)}" == "the parent of node 4 isn't a node"
  expect "{BadParents.cut_off(5)}"
    == "the ancestors of node 5 form a cycle, and don't reach the root"
}

test "the faults of a shape read well" {
  expect "{BadShape.over_limit(3)}" == "the tree has more nodes than the limit of 3, or has a cycle"
  expect "{BadShape.negative_children(-1)}" == "a node says that its number of children is -1"
}

test "the failures of shrinking read well" {
  expect "{BadShrink.limit_too_low(0)}" == "shrinking needs at least 1 call, but the limit is 0"
  expect "{BadShrink.not_allowed(4, 1)}" == "node 4 has 1 child, which isn't allowed"
  expect "{BadShrink.not_allowed(0, 3)}" == "node 0 has 3 children, which isn't allowed"
  expect "{BadShrink.no_bug}" == "the check says that the tree to shrink doesn't show the bug"
}
