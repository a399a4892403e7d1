// Says which ordered tree a draw makes from its source's answers, and proves that it's fair.

import ../drawing/counts { counts_decide_items, expanded, has_counts, max_nodes }
import ../drawing/rotation {
  is_balanced, root_in, root_is_found, rotated, rotations_add_up, with_root_at,
}
import ../drawing/series { all_series, later_answers_multiply, ways }
import ../drawing/shuffle_laws {
  flags_are_equally_likely, orders_are_equally_likely, shuffle_bounds, shuffled, sorted_flags,
  sorted_flags_are_set, symmetries,
}
import ../walking/preorder { is_tree_code }

pub spec fn tree_code_from(word: [Int]) -> [Int] { rotated(word, root_in(word)) }

pub spec fn code_by_size(size: Int, answers: [Int]) -> [Int] {
  tree_code_from(shares_from(size - 1, size, answers))
}

pub spec fn shares_from(children: Int, nodes: Int, answers: [Int]) -> [Int] {
  claim if children >= 0 and nodes >= 1 { result.size == nodes and result.sum() == children }
  claim every share in result { share >= 0 }

  proof if children >= 0 and nodes >= 1 { sorted_flags_are_set(children + nodes - 1, children) }

  shared_out(shuffled(sorted_flags(children + nodes - 1, children), answers))
}

// Returns how many set flags there are in each of the stretches that the clear ones divide.
pub spec fn shared_out(flags: [Bool]) -> [Int] {
  claim result.size == 1 + flags.count(flag => not flag)
    and result.sum() == flags.count(flag => flag)
  claim every share in result { share >= 0 }

  is_child = flags.last() else return [0]
  shares = shared_out(flags[..flags.size - 1])
  if is_child {
    shares.with_item_at(shares.size - 1, shares[shares.size - 1] + 1)
  } else {
    shares + [0]
  }
}

// `shares` starts with what the flags before `at` give to each node.
pub proof fn one_more_flag(flags: [Bool], at: Int, shares: [Int]) {
  spec node = flags[..at].count(flag => not flag)

  require 0 <= at < flags.size, node < shares.size, shares[..node + 1] == shared_out(flags[..at])

  claim if flags[at] {
    shared_out(flags[..at + 1]) == shares.with_item_at(node, shares[node] + 1)[..node + 1]
  } else {
    shared_out(flags[..at + 1]) == shares[..node + 1] + [0]
  }
}

pub spec fn code_by_counts(counts: [Int], answers: [Int]) -> [Int] {
  tree_code_from(shuffled(expanded(counts), answers))
}

// The first answers choose which nodes are parents, and the rest share out the extra children.
pub spec fn bounds_by_leaves(size: Int) -> [Int] { shuffle_bounds(size) + shuffle_bounds(size - 2) }

pub spec fn code_by_leaves(size: Int, leaves: Int, answers: [Int]) -> [Int] {
  if size == 1 { [0] } else { tree_code_from(word_by_leaves(size, leaves, answers)) }
}

spec fn word_by_leaves(size: Int, leaves: Int, answers: [Int]) -> [Int] {
  for_parents = min(shuffle_bounds(size).size, answers.size)
  with_children(
    shuffled(sorted_flags(size, size - leaves), answers[..for_parents]),
    shares_from(leaves - 1, size - leaves, answers[for_parents..]),
  )
}

pub spec fn with_children(is_parent: [Bool], extras: [Int]) -> [Int] {
  claim result.size == is_parent.size

  has_children = is_parent.last() else return []
  earlier = is_parent[..is_parent.size - 1]
  if has_children and extras.last() is some(extra) {
    with_children(earlier, extras[..extras.size - 1]) + [1 + extra]
  } else {
    with_children(earlier, extras) + [0]
  }
}

pub spec fn most_leaves(size: Int) -> Int {
  if size == 1 { 1 } else { size - 1 }
}

// So no tree has a number of leaves that's refused.
pub proof fn leaves_are_in_range(code: [Int]) {
  require is_tree_code(code)

  claim 1 <= code.count_of(0) <= most_leaves(code.size)
}

// The number of series that give a tree depends only on its counts.
pub proof fn ways_by_counts(counts: [Int], code: [Int]) {
  require is_tree_code(code),
    has_counts(code, counts),
    code.size <= max_nodes,
    counts.size <= max_nodes

  claim ways(shuffle_bounds(code.size), answers => code_by_counts(counts, answers) == code)
    == code.size * symmetries(expanded(counts))

  spec nodes = expanded(counts)
  spec bounds = shuffle_bounds(code.size)
  prove every children in code { children <= code.sum() }
  counts_decide_items(code, counts)
  prove every root in 0..code.size {
    root_in(with_root_at(code, root)) == root
      and ways(bounds, answers => shuffled(nodes, answers) == with_root_at(code, root))
        == symmetries(nodes)
  } by {
    root_is_found(code, root)
    orders_are_equally_likely(nodes, with_root_at(code, root))
  }

  rotations_add_up(
    bounds,
    answers => shuffled(nodes, answers),
    word => root_in(word),
    code,
    symmetries(nodes),
  )
}

// The number of series that give a tree depends only on its size.
pub proof fn ways_by_size(size: Int, code: [Int]) {
  require is_tree_code(code), code.size == size

  spec sorted = sorted_flags(2 * (size - 1), size - 1)
  spec bounds = shuffle_bounds(2 * (size - 1))

  claim ways(bounds, answers => code_by_size(size, answers) == code) == size * symmetries(sorted)

  prove every root in 0..size {
    root_in(with_root_at(code, root)) == root
      and ways(bounds, answers => shares_from(size - 1, size, answers) == with_root_at(code, root))
        == symmetries(sorted)
  } by {
    root_is_found(code, root)
    ways_to_share_out(size - 1, size, with_root_at(code, root))
  }

  rotations_add_up(
    bounds,
    answers => shares_from(size - 1, size, answers),
    word => root_in(word),
    code,
    symmetries(sorted),
  )
}

proof fn ways_to_share_out(children: Int, nodes: Int, shares: [Int]) {
  require shares.size == nodes >= 1, shares.sum() == children, every share in shares { share >= 0 }

  spec sorted = sorted_flags(children + nodes - 1, children)
  spec bounds = shuffle_bounds(children + nodes - 1)

  claim ways(bounds, answers => shares_from(children, nodes, answers) == shares)
    == symmetries(sorted)

  spec flags = flags_for(shares)
  flags_give_their_shares(shares)
  prove flags.size == children + nodes - 1
  flags_are_equally_likely(flags, children)
  prove every answers in all_series(bounds) {
    (shares_from(children, nodes, answers) == shares) == (shuffled(sorted, answers) == flags)
  } by {
    shares_give_their_flags(shuffled(sorted, answers))
  }
}

// This undoes `shared_out`.
spec fn flags_for(shares: [Int]) -> [Bool] {
  decreases (shares.size, max(shares.last() else 0, 0))

  last = shares.last() else return []
  if last > 0 {
    return flags_for(shares.with_item_at(shares.size - 1, last - 1)) + [true]
  }

  if shares.size == 1 { [] } else { flags_for(shares[..shares.size - 1]) + [false] }
}

proof fn flags_give_their_shares(shares: [Int]) {
  require shares.size >= 1, every share in shares { share >= 0 }
  decreases (shares.size, max(shares.last() else 0, 0))

  claim shared_out(flags_for(shares)) == shares

  spec last = shares.size - 1
  if shares[last] > 0 {
    flags_give_their_shares(shares.with_item_at(last, shares[last] - 1))
  } else if last > 0 {
    flags_give_their_shares(shares[..last])
  }
}

proof fn shares_give_their_flags(flags: [Bool]) {
  claim flags_for(shared_out(flags)) == flags

  if flags.size > 0 { shares_give_their_flags(flags[..flags.size - 1]) }
}

// The number of series that give a tree depends only on its size and its leaves.
pub proof fn ways_by_leaves(size: Int, leaves: Int, code: [Int]) {
  require is_tree_code(code), code.size == size, code.count_of(0) == leaves

  spec bounds = bounds_by_leaves(size)
  spec each = ways_for_each_word(size, leaves)

  claim ways(bounds, answers => code_by_leaves(size, leaves, answers) == code)
    == if size == 1 { 1 } else { size * each }

  if size > 1 {
    prove every root in 0..size {
      root_in(with_root_at(code, root)) == root
        and ways(
          bounds,
          answers => word_by_leaves(size, leaves, answers) == with_root_at(code, root),
        ) == each
    } by {
      root_is_found(code, root)
      ways_to_give_children(size, leaves, with_root_at(code, root))
    }

    rotations_add_up(
      bounds,
      answers => word_by_leaves(size, leaves, answers),
      word => root_in(word),
      code,
      each,
    )
  }
}

pub spec fn ways_for_each_word(size: Int, leaves: Int) -> Int {
  claim result >= 1

  symmetries(sorted_flags(size - 2, leaves - 1)) * symmetries(sorted_flags(size, size - leaves))
}

proof fn ways_to_give_children(size: Int, leaves: Int, word: [Int]) {
  require is_balanced(word), word.size == size > 1, word.count_of(0) == leaves

  claim ways(bounds_by_leaves(size), answers => word_by_leaves(size, leaves, answers) == word)
    == ways_for_each_word(size, leaves)

  spec sorted = sorted_flags(size, size - leaves)
  spec is_parent = parents_in(word)
  spec each = symmetries(sorted_flags(size - 2, leaves - 1))
  prove every start in all_series(shuffle_bounds(size)) {
    ways(shuffle_bounds(size - 2), end => word_by_leaves(size, leaves, start + end) == word)
      == if shuffled(sorted, start) == is_parent { each } else { 0 }
  } by {
    ways_to_give_extras(size, leaves, word, start)
  }

  later_answers_multiply(
    shuffle_bounds(size),
    shuffle_bounds(size - 2),
    answers => word_by_leaves(size, leaves, answers) == word,
    answers => shuffled(sorted, answers) == is_parent,
    each,
  )
  flags_are_equally_likely(is_parent, size - leaves)
}

proof fn ways_to_give_extras(size: Int, leaves: Int, word: [Int], start: [Int]) {
  require is_balanced(word), word.size == size > 1, word.count_of(0) == leaves
  require start.size == shuffle_bounds(size).size

  spec bounds = shuffle_bounds(size - 2)
  spec is_parent = shuffled(sorted_flags(size, size - leaves), start)

  claim ways(bounds, end => word_by_leaves(size, leaves, start + end) == word)
    == if is_parent == parents_in(word) {
      symmetries(sorted_flags(size - 2, leaves - 1))
    } else {
      0
    }

  spec extras = extras_in(word)
  spec has_parents = is_parent == parents_in(word)
  word_comes_apart(word)
  prove 1 <= leaves < size
  sorted_flags_are_set(size, size - leaves)
  prove every end in all_series(bounds) {
    (word_by_leaves(size, leaves, start + end) == word)
      == (has_parents and shares_from(leaves - 1, size - leaves, end) == extras)
  } by {
    parents_and_extras_decide_word(is_parent, shares_from(leaves - 1, size - leaves, end), word)
  }

  ways_to_share_out(leaves - 1, size - leaves, extras)
}

// These two undo `with_children`.
spec fn parents_in(word: [Int]) -> [Bool] { word.map(children => children > 0) }

spec fn extras_in(word: [Int]) -> [Int] {
  claim every extra in result { extra >= 0 }

  children = word.last() else return []
  earlier = extras_in(word[..word.size - 1])
  if children > 0 { earlier + [children - 1] } else { earlier }
}

proof fn word_comes_apart(word: [Int]) {
  require every children in word { children >= 0 }

  spec parents = word.size - word.count_of(0)

  claim parents_in(word).count(flag => flag) == parents
  claim extras_in(word).size == parents and extras_in(word).sum() == word.sum() - parents

  if word.size > 0 { word_comes_apart(word[..word.size - 1]) }
}

proof fn parents_and_extras_decide_word(is_parent: [Bool], extras: [Int], word: [Int]) {
  require is_parent.size == word.size, extras.size == is_parent.count(flag => flag)
  require (every extra in extras { extra >= 0 }), every children in word { children >= 0 }

  claim (with_children(is_parent, extras) == word)
    == (is_parent == parents_in(word) and extras == extras_in(word))

  if word.size > 0 {
    spec last = word.size - 1
    if is_parent[last] {
      parents_and_extras_decide_word(is_parent[..last], extras[..extras.size - 1], word[..last])
    } else {
      parents_and_extras_decide_word(is_parent[..last], extras, word[..last])
    }
  }
}
