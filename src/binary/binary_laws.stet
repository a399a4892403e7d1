// Says which binary tree a draw makes from its source's answers, and proves that it's fair.

import ../drawing/counts { counts_decide_items, expanded, has_counts, max_nodes }
import ../drawing/rotation {
  is_balanced, root_in, root_is_found, rotated, rotations_add_up, with_root_at,
}
import ../drawing/series {
  all_series, each_series_counts_once, later_answers_multiply, same_bounds, ways,
}
import ../drawing/shuffle_laws {
  flags_are_equally_likely, shuffle_bounds, shuffled, sorted_flags, symmetries,
}
import ../ordered/ordered_laws
import ../walking/preorder { is_tree_code }
import ./binary { Branches, children_in }

pub spec fn code_by_size(size: Int, answers: [Int]) -> [Branches] {
  word = paired(shuffled(sorted_flags(2 * size, size - 1), answers))
  rotated(word, root_in(children_in(word)))
}

// Reads each two flags as whether a node has a left child, and whether it has a right one.
pub spec fn paired(places: [Bool]) -> [Branches] {
  range_list(0, places.size / 2)
    .map(node => match (places.get(2 * node) else false, places.get(2 * node + 1) else false) {
      (false, false) => Branches.leaf
      (true, false) => Branches.left
      (false, true) => Branches.right
      (true, true) => Branches.both
    })
}

// The first answers draw an ordered tree, and each of the rest gives an only child its side.
pub spec fn bounds_by_counts(counts: [Int]) -> [Int] {
  shuffle_bounds(counts.sum()) + same_bounds(counts.get(1) else 0, 2)
}

pub spec fn code_by_counts(counts: [Int], answers: [Int]) -> [Branches] {
  for_shape = min(shuffle_bounds(counts.sum()).size, answers.size)
  with_sides(ordered_laws.code_by_counts(counts, answers[..for_shape]), answers[for_shape..])
}

pub spec fn counts_by_leaves(size: Int, leaves: Int) -> [Int] {
  [leaves, size + 1 - 2 * leaves, leaves - 1]
}

pub spec fn bounds_by_leaves(size: Int, leaves: Int) -> [Int] {
  bounds_by_counts(counts_by_leaves(size, leaves))
}

pub spec fn code_by_leaves(size: Int, leaves: Int, answers: [Int]) -> [Branches] {
  code_by_counts(counts_by_leaves(size, leaves), answers)
}

pub spec fn most_leaves(size: Int) -> Int { size - size / 2 }

// So no tree has a number of leaves that's refused.
pub proof fn leaves_are_in_range(code: [Branches]) {
  require is_tree_code(children_in(code))

  claim 1 <= children_in(code).count_of(0) <= most_leaves(code.size)

  nodes_add_up(children_in(code))
}

proof fn nodes_add_up(shape: [Int]) {
  require every children in shape { 0 <= children <= 2 }

  claim shape.size == shape.count_of(0) + shape.count_of(1) + shape.count_of(2)
  claim shape.sum() == shape.count_of(1) + 2 * shape.count_of(2)
}

pub spec fn with_sides(shape: [Int], sides: [Int]) -> [Branches] {
  children = shape.last() else return []
  earlier = shape[..shape.size - 1]
  if children == 1 and sides.last() is some(side) {
    with_sides(earlier, sides[..sides.size - 1])
      + [if side == 0 { Branches.left } else { Branches.right }]
  } else {
    with_sides(earlier, sides) + [if children == 0 { Branches.leaf } else { Branches.both }]
  }
}

// The number of series that give a tree depends only on its size.
pub proof fn ways_by_size(size: Int, code: [Branches]) {
  require is_tree_code(children_in(code)), code.size == size

  spec sorted = sorted_flags(2 * size, size - 1)
  spec bounds = shuffle_bounds(2 * size)

  claim ways(bounds, answers => code_by_size(size, answers) == code) == size * symmetries(sorted)

  prove every root in 0..size {
    root_in(children_in(with_root_at(code, root))) == root
      and ways(bounds, answers => paired(shuffled(sorted, answers)) == with_root_at(code, root))
        == symmetries(sorted)
  } by {
    prove children_in(with_root_at(code, root)) == with_root_at(children_in(code), root)
    root_is_found(children_in(code), root)
    ways_to_pair(size, with_root_at(code, root))
  }

  rotations_add_up(
    bounds,
    answers => paired(shuffled(sorted, answers)),
    word => root_in(children_in(word)),
    code,
    symmetries(sorted),
  )
}

proof fn ways_to_pair(size: Int, word: [Branches]) {
  require is_balanced(children_in(word)), word.size == size

  spec sorted = sorted_flags(2 * size, size - 1)
  spec bounds = shuffle_bounds(2 * size)

  claim ways(bounds, answers => paired(shuffled(sorted, answers)) == word) == symmetries(sorted)

  spec places = places_in(word)
  flags_are_equally_likely(places, size - 1)
  prove every answers in all_series(bounds) {
    (paired(shuffled(sorted, answers)) == word) == (shuffled(sorted, answers) == places)
  } by {
    places_decide_branches(shuffled(sorted, answers), word)
  }
}

// This undoes `paired`.
spec fn places_in(word: [Branches]) -> [Bool] {
  claim result.size == 2 * word.size and result.count(flag => flag) == children_in(word).sum()

  last = word.last() else return []
  places_in(word[..word.size - 1]) + [last.has_left, last.has_right]
}

proof fn places_decide_branches(places: [Bool], word: [Branches]) {
  require places.size == 2 * word.size

  claim (paired(places) == word) == (places == places_in(word))

  if word.size > 0 {
    spec last = word.size - 1
    places_decide_branches(places[..2 * last], word[..last])
    prove paired(places)[..last] == paired(places[..2 * last])
  }
}

// The number of series that give a tree depends only on its counts.
pub proof fn ways_by_counts(counts: [Int], code: [Branches]) {
  require is_tree_code(children_in(code)), has_counts(children_in(code), counts)
  require counts.sum() == code.size, code.size <= max_nodes, counts.size <= max_nodes

  claim ways(bounds_by_counts(counts), answers => code_by_counts(counts, answers) == code)
    == code.size * symmetries(expanded(counts))

  spec shape = children_in(code)
  spec shape_bounds = shuffle_bounds(counts.sum())
  spec side_bounds = same_bounds(counts.get(1) else 0, 2)
  ordered_laws.ways_by_counts(counts, shape)
  counts_decide_items(shape, counts)
  prove every start in all_series(shape_bounds) {
    ways(side_bounds, end => code_by_counts(counts, start + end) == code)
      == if ordered_laws.code_by_counts(counts, start) == shape { 1 } else { 0 }
  } by {
    ways_to_give_sides(counts, code, start)
  }

  later_answers_multiply(
    shape_bounds,
    side_bounds,
    answers => code_by_counts(counts, answers) == code,
    answers => ordered_laws.code_by_counts(counts, answers) == shape,
    1,
  )
}

// The number of series that give a tree depends only on its size and its leaves.
pub proof fn ways_by_leaves(size: Int, leaves: Int, code: [Branches]) {
  require is_tree_code(children_in(code)), children_in(code).count_of(0) == leaves
  require code.size == size <= max_nodes

  spec counts = counts_by_leaves(size, leaves)

  claim ways(
    bounds_by_leaves(size, leaves),
    answers => code_by_leaves(size, leaves, answers) == code,
  ) == size * symmetries(expanded(counts))

  nodes_add_up(children_in(code))
  ways_by_counts(counts, code)
}

proof fn ways_to_give_sides(counts: [Int], code: [Branches], start: [Int]) {
  require is_permutation(children_in(code), expanded(counts)), has_counts(children_in(code), counts)
  require start.size == shuffle_bounds(counts.sum()).size

  spec side_bounds = same_bounds(counts.get(1) else 0, 2)
  spec shape = ordered_laws.code_by_counts(counts, start)

  claim ways(side_bounds, end => code_by_counts(counts, start + end) == code)
    == if shape == children_in(code) { 1 } else { 0 }

  spec sides = sides_in(code)
  spec has_shape = shape == children_in(code)
  prove is_permutation(shape, children_in(code))
  prove every end in all_series(side_bounds) {
    (code_by_counts(counts, start + end) == code) == (has_shape and end == sides)
  } by {
    shape_and_sides_decide_code(shape, end, code)
  }

  each_series_counts_once(side_bounds, sides)
}

spec fn sides_in(code: [Branches]) -> [Int] {
  claim result.size == children_in(code).count_of(1) and every side in result { 0 <= side < 2 }

  last = code.last() else return []
  earlier = sides_in(code[..code.size - 1])
  match last {
    :left => earlier + [0]
    :right => earlier + [1]
    :leaf | :both => earlier
  }
}

proof fn shape_and_sides_decide_code(shape: [Int], sides: [Int], code: [Branches]) {
  require shape.size == code.size, sides.size == shape.count_of(1)
  require (every children in shape { 0 <= children <= 2 }), every side in sides { 0 <= side < 2 }

  claim (with_sides(shape, sides) == code)
    == (shape == children_in(code) and sides == sides_in(code))

  if shape.size > 0 {
    spec last = shape.size - 1
    prove shape == shape[..last] + [shape[last]] and code == code[..last] + [code[last]]
    if shape[last] == 1 {
      shape_and_sides_decide_code(shape[..last], sides[..sides.size - 1], code[..last])
    } else {
      shape_and_sides_decide_code(shape[..last], sides, code[..last])
    }
  }
}
