// Says which labeled tree a draw by counts makes from its source's answers, and proves that it's
// fair. A draw by size needs no such laws, since its answers are the tree's code.

import ../drawing/counts { expanded, expanded_has_counts }
import ../drawing/series { all_series, later_answers_multiply, ways }
import ../drawing/shuffle_laws { orders_are_equally_likely, shuffle_bounds, shuffled, symmetries }

// The first answers deal the counts out to the nodes, and the rest put the code in order.
pub spec fn bounds_by_counts(counts: [Int]) -> [Int] {
  shuffle_bounds(counts.sum()) + shuffle_bounds(counts.sum() - 1)
}

pub spec fn code_by_counts(counts: [Int], answers: [Int]) -> [Int] {
  for_nodes = min(shuffle_bounds(counts.sum()).size, answers.size)
  child_counts = shuffled(expanded(counts), answers[..for_nodes])
  shuffled(expanded(child_counts), answers[for_nodes..])
}

// `code` names each node once for each of its children.
pub spec fn names_parents(code: [Int], child_counts: [Int]) -> Bool {
  child_counts.size == code.size + 1
    and (every node in code { 0 <= node < child_counts.size })
    and every node in 0..child_counts.size { code.count_of(node) == child_counts[node] }
}

// The number of series that give a tree depends only on its counts.
pub proof fn ways_by_counts(counts: [Int], child_counts: [Int], code: [Int]) {
  require names_parents(code, child_counts), is_permutation(child_counts, expanded(counts))
  require counts.sum() == child_counts.size

  spec nodes = expanded(counts)

  claim ways(bounds_by_counts(counts), answers => code_by_counts(counts, answers) == code)
    == sibling_orders(nodes) * symmetries(nodes)

  spec node_bounds = shuffle_bounds(counts.sum())
  spec code_bounds = shuffle_bounds(counts.sum() - 1)
  prove every start in all_series(node_bounds) {
    ways(code_bounds, end => code_by_counts(counts, start + end) == code)
      == if shuffled(nodes, start) == child_counts { sibling_orders(nodes) } else { 0 }
  } by {
    ways_to_order_code(counts, child_counts, code, start)
  }

  later_answers_multiply(
    node_bounds,
    code_bounds,
    answers => code_by_counts(counts, answers) == code,
    answers => shuffled(nodes, answers) == child_counts,
    sibling_orders(nodes),
  )
  orders_are_equally_likely(nodes, child_counts)
}

proof fn ways_to_order_code(counts: [Int], child_counts: [Int], code: [Int], start: [Int]) {
  require names_parents(code, child_counts), is_permutation(child_counts, expanded(counts))
  require counts.sum() == child_counts.size, start.size == shuffle_bounds(counts.sum()).size

  spec bounds = shuffle_bounds(counts.sum() - 1)
  spec dealt = shuffled(expanded(counts), start)

  claim ways(bounds, end => code_by_counts(counts, start + end) == code)
    == if dealt == child_counts { sibling_orders(expanded(counts)) } else { 0 }

  spec names = expanded(dealt)
  prove every end in all_series(bounds) {
    code_by_counts(counts, start + end) == shuffled(names, end)
  }

  code_decides_child_counts(code, child_counts, dealt)
  if dealt == child_counts {
    orders_are_equally_likely(names, code)
    symmetries_of_names(dealt)
    sibling_orders_ignore_labels(dealt, expanded(counts))
  }
}

proof fn code_decides_child_counts(code: [Int], child_counts: [Int], dealt: [Int]) {
  require names_parents(code, child_counts), dealt.size == child_counts.size
  require every children in dealt { children >= 0 }

  claim is_permutation(code, expanded(dealt)) == (dealt == child_counts)

  prove every node in 0..dealt.size { expanded(dealt).count_of(node) == dealt[node] } by {
    expanded_has_counts(dealt, node)
  }
}

// Returns how many ways there are to put every node's children in order.
pub spec fn sibling_orders(child_counts: [Int]) -> Int {
  claim result >= 1

  children = child_counts.last() else return 1
  factorial(children) * sibling_orders(child_counts[..child_counts.size - 1])
}

spec fn factorial(n: Int) -> Int {
  claim result >= 1

  if n <= 0 { 1 } else { n * factorial(n - 1) }
}

proof fn symmetries_of_names(child_counts: [Int]) {
  claim symmetries(expanded(child_counts)) == sibling_orders(child_counts)

  if child_counts.last() is some(children) {
    spec node = child_counts.size - 1
    symmetries_of_names(child_counts[..node])
    symmetries_with_copies(expanded(child_counts[..node]), node, children)
  }
}

proof fn symmetries_with_copies(names: [Int], node: Int, copies: Int) {
  require not names.has(node)
  decreases max(copies, 0)

  spec longer = names + range_list(0, copies).map(_ => node)

  claim symmetries(longer) == factorial(copies) * symmetries(names)
  claim longer.count_of(node) == max(copies, 0)

  if copies > 0 { symmetries_with_copies(names, node, copies - 1) }
}

proof fn sibling_orders_ignore_labels(a: [Int], b: [Int]) {
  require is_permutation(a, b)
  decreases a.size

  claim sibling_orders(a) == sibling_orders(b)

  if a.last() is some(last) {
    if b.find(last) is some(at) {
      sibling_orders_without(b, at)
      sibling_orders_ignore_labels(a[..a.size - 1], b.without(at))
    }
  }
}

proof fn sibling_orders_without(child_counts: [Int], at: Int) {
  require 0 <= at < child_counts.size

  claim sibling_orders(child_counts)
    == factorial(child_counts[at]) * sibling_orders(child_counts.without(at))

  spec earlier = child_counts[..child_counts.size - 1]
  if at < earlier.size { sibling_orders_without(earlier, at) }
}
