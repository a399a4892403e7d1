// Says which ordered tree a draw makes from its source's answers, and proves that it's fair.

import ./counts { counts_decide_items, expanded, has_counts, max_nodes }
import ./preorder { is_tree_code }
import ./rotation { root_in, root_is_found, rotated, rotations_add_up, with_root_at }
import ./series { ways }
import ./shuffle_laws { orders_are_equally_likely, shuffle_bounds, shuffled, symmetries }

pub spec fn tree_code_from(word: [Int]) -> [Int] { rotated(word, root_in(word)) }

pub spec fn code_by_counts(counts: [Int], answers: [Int]) -> [Int] {
  tree_code_from(shuffled(expanded(counts), answers))
}

// The number of series that give a tree depends only on its counts.
pub proof fn ways_by_counts(counts: [Int], code: [Int]) {
  require is_tree_code(code),
    has_counts(code, counts),
    code.size <= max_nodes,
    counts.size <= max_nodes

  claim ways(shuffle_bounds(code.size), answers => code_by_counts(counts, answers) == code)
    == code.size * symmetries(expanded(counts))

  spec nodes = expanded(counts)
  spec bounds = shuffle_bounds(code.size)
  prove every children in code { children <= code.sum() }
  counts_decide_items(code, counts)
  prove every root in 0..code.size {
    root_in(with_root_at(code, root)) == root
      and ways(bounds, answers => shuffled(nodes, answers) == with_root_at(code, root))
        == symmetries(nodes)
  } by {
    root_is_found(code, root)
    orders_are_equally_likely(nodes, with_root_at(code, root))
  }

  rotations_add_up(
    bounds,
    answers => shuffled(nodes, answers),
    word => root_in(word),
    code,
    symmetries(nodes),
  )
}
