// Says what a Prüfer sequence is, and proves that trees and sequences match one to one.

// `node` is a leaf once the nodes in `gone` have been removed.
pub spec fn is_leaf(parents: [Int?], gone: [Int], node: Int) -> Bool {
  not gone.has(node) and every child in 0..parents.size {
    if parents[child] == node { gone.has(child) }
  }
}

// Each node of `order` is the smallest leaf once those before it have been removed.
pub spec fn takes_smallest_leaves(parents: [Int?], order: [Int]) -> Bool {
  every step in 0..order.size {
    0 <= order[step] < parents.size
      and is_leaf(parents, order[..step], order[step])
      and every smaller in 0..order[step] { not is_leaf(parents, order[..step], smaller) }
  }
}

// `order` has every node, and only the last has no parent.
pub spec fn ends_at_root(parents: [Int?], order: [Int]) -> Bool {
  order.size == parents.size
    and order.size >= 1
    and (every node in 0..parents.size { order.has(node) })
    and (every node in order { 0 <= node < parents.size })
    and (every step in 0..order.size { (parents[order[step]] is none) == (step == order.size - 1) })
    and every entry in parents {
      if entry is some(parent) { 0 <= parent < parents.size }
    }
}

// `code` has the parent of each node of `order` but the last.
pub spec fn lists_parents(code: [Int], parents: [Int?], order: [Int]) -> Bool {
  code.size + 1 == order.size and every step in 0..code.size {
    0 <= order[step] < parents.size and parents[order[step]] == code[step]
  }
}

// A decoder knows a leaf by its not being named in the rest of the code.
pub spec fn is_unnamed(rest: [Int], gone: [Int], node: Int) -> Bool {
  not gone.has(node) and not rest.has(node)
}

pub spec fn takes_smallest_unnamed(code: [Int], order: [Int]) -> Bool {
  order.size <= code.size + 1 and every step in 0..order.size {
    0 <= order[step] <= code.size
      and is_unnamed(code[step..], order[..step], order[step])
      and every smaller in 0..order[step] { not is_unnamed(code[step..], order[..step], smaller) }
  }
}

pub spec fn has_no_repeats(order: [Int]) -> Bool {
  every step in 0..order.size { not order[..step].has(order[step]) }
}

// So the decoder and the encoder remove the nodes in the same order.
pub proof fn orders_agree(code: [Int], parents: [Int?], order: [Int]) {
  require ends_at_root(parents, order), lists_parents(code, parents, order), has_no_repeats(order)

  claim takes_smallest_leaves(parents, order) == takes_smallest_unnamed(code, order)

  prove every step in 0..order.size {
    every node in 0..parents.size {
      is_leaf(parents, order[..step], node) == is_unnamed(code[step..], order[..step], node)
    }
  }
}

pub proof fn code_decides_order(code: [Int], a: [Int], b: [Int], steps: Int) {
  require takes_smallest_unnamed(code, a), takes_smallest_unnamed(code, b)
  require 0 <= steps <= a.size, steps <= b.size

  claim a[..steps] == b[..steps]

  if steps > 0 { code_decides_order(code, a, b, steps - 1) }
}

pub proof fn parents_decide_order(parents: [Int?], a: [Int], b: [Int], steps: Int) {
  require takes_smallest_leaves(parents, a), takes_smallest_leaves(parents, b)
  require 0 <= steps <= a.size, steps <= b.size

  claim a[..steps] == b[..steps]

  if steps > 0 { parents_decide_order(parents, a, b, steps - 1) }
}

// A code names each node once for each of its children.
pub proof fn code_counts_children(code: [Int], parents: [Int?], order: [Int], node: Int) {
  require ends_at_root(parents, order), lists_parents(code, parents, order), has_no_repeats(order)

  claim code.count_of(node) == parents.count_of(some(node))

  spec nodes = range_list(0, parents.size)
  prove every other in order + nodes { order.count_of(other) == nodes.count_of(other) } by {
    comes_once(order, other)
    prove nodes[other] == other
  }

  permutation_map(order, nodes, child => parents.get(child) else none)
  prove nodes.map(child => parents.get(child) else none) == parents
  prove order.map(child => parents.get(child) else none)
    == code.map(parent => some(parent)) + [none]
  permutation_count_of(code.map(parent => some(parent)) + [none], parents, some(node))
}

pub proof fn comes_once(order: [Int], node: Int) {
  require has_no_repeats(order)

  claim order.count_of(node) == Int(order.has(node))

  if order.size > 0 { comes_once(order[..order.size - 1], node) }
}
