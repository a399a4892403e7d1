fn sample() -> Traced { Traced.in_preorder([2, 1, 0, 3, 0, 1, 0, 0]) }

// Returns the code and the origins of the sample after some cuts.
fn cut_down(cuts: [Cut]) -> (List<Int>, List<Int>) {
  var tree = sample()
  for cut in cuts { tree = tree.after(cut) }
  (tree.code, tree.origins)
}

expect sample().ends == [8, 3, 3, 8, 5, 7, 7, 8]
expect sample().child_bounds(3) == [4, 5, 7, 8]
expect sample().child_bounds(2) == [3]

test "removed children take everything below them" {
  expect cut_down([:remove(0, 0, 1)]) == ([1, 3, 0, 1, 0, 0], [0, 3, 4, 5, 6, 7])
  expect cut_down([:remove(3, 1, 2)]) == ([2, 1, 0, 1, 0], [0, 1, 2, 3, 4])
  expect cut_down([:remove(0, 0, 2)]) == ([0], [0])
}

test "a lifted node keeps its own subtree, and the others go" {
  expect cut_down([:lift(3, 5)]) == ([2, 1, 0, 1, 0], [0, 1, 2, 5, 6])
  expect cut_down([:lift(1, 2)]) == ([2, 0, 3, 0, 1, 0, 0], [0, 2, 3, 4, 5, 6, 7])
  expect cut_down([:lift(0, 5)]) == ([1, 0], [5, 6])
}

test "origins are kept from one cut to the next" {
  expect cut_down([:lift(1, 2), :lift(2, 5)]) == ([2, 0, 0], [0, 2, 6])
}
