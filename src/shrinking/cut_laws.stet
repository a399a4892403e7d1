// Says what a cut does to a tree's code, and proves that what's left is a tree.

import ../walking/preorder {
  after_subtrees, child_is_a_node, is_tree_code, open_places_at, subtrees_end_when_full,
  subtrees_follow_on,
}
import ./cuts { Cut }

// Returns the position after the subtree of `node`.
pub spec fn end_of(code: [Int], node: Int) -> Int { after_subtrees(code, node, 1) }

// The node has the children that are to be removed, or the one that's to be lifted is below it.
pub spec fn can_cut(code: [Int], cut: Cut) -> Bool {
  match cut {
    :remove(node, first, count) =>
      0 <= node < code.size and 0 <= first and 1 <= count and first + count <= code[node]
    :lift(node, below) => 0 <= node < below < end_of(code, node)
  }
}

// It removes one child, removes all of a node's children, or puts a child in its parent's place.
pub spec fn is_step(code: [Int], cut: Cut) -> Bool {
  can_cut(code, cut) and match cut {
    :remove(node, _, count) => count == 1 or count == code[node]
    :lift(node, below) => node < code.size
      and any at in 0..code[node] { below == after_subtrees(code, node + 1, at) }
  }
}

// Given an item for each node, returns those of the nodes that a cut leaves, in the same order.
pub spec fn kept(items: [Int], code: [Int], cut: Cut) -> [Int] {
  match cut {
    :remove(node, first, count) => part(items, 0, after_subtrees(code, node + 1, first))
      + part(items, after_subtrees(code, node + 1, first + count), items.size)
    :lift(node, below) => part(items, 0, node)
      + part(items, below, end_of(code, below))
      + part(items, end_of(code, node), items.size)
  }
}

spec fn part(items: [Int], from: Int, to: Int) -> [Int] {
  if 0 <= from <= to <= items.size { items[from..to] } else { [] }
}

// Only a node whose children are removed changes its number of them.
pub spec fn code_after(code: [Int], cut: Cut) -> [Int] {
  if cut is :remove(node, _, count) and 0 <= node < code.size {
    kept(code.with_item_at(node, code[node] - count), code, cut)
  } else {
    kept(code, code, cut)
  }
}

pub proof fn children_are_inside(code: [Int], node: Int, count: Int) {
  require is_tree_code(code), 0 <= node < code.size, 0 <= count <= code[node]

  spec child = after_subtrees(code, node + 1, count)

  claim node < child <= end_of(code, node) <= code.size
  claim if count == code[node] {
    child == end_of(code, node)
  } else {
    child < end_of(code, child) <= end_of(code, node)
      and end_of(code, child) == after_subtrees(code, node + 1, count + 1)
  }

  subtrees_end_when_full(code, node, 1)
  subtrees_follow_on(code, node + 1, count, code[node] - count)
  if count < code[node] {
    child_is_a_node(code, node, count)
    subtrees_follow_on(code, node + 1, count + 1, code[node] - count - 1)
  }
}

pub proof fn removal_leaves_a_tree(code: [Int], node: Int, first: Int, count: Int) {
  require is_tree_code(code),
    0 <= node < code.size,
    0 <= first,
    1 <= count,
    first + count <= code[node]

  spec from = after_subtrees(code, node + 1, first)
  spec to = after_subtrees(code, node + 1, first + count)
  spec fewer = code.with_item_at(node, code[node] - count)

  claim node < from < to <= code.size
  claim is_tree_code(fewer[..from] + fewer[to..])

  subtrees_end_when_full(code, node + 1, first)
  subtrees_follow_on(code, node + 1, first, count)
  subtrees_end_when_full(code, from, count)

  spec left = fewer[..from] + fewer[to..]

  // Up to the gap there are `count` fewer places to fill, and after it as many as there were.
  prove every at in node + 1..=from { open_places_at(left, at) == open_places_at(code, at) - count }
  prove every at in from..=left.size {
    open_places_at(left, at) == open_places_at(code, at + to - from)
  }
}

pub proof fn lift_leaves_a_tree(code: [Int], node: Int, below: Int) {
  require is_tree_code(code), 0 <= node < below < end_of(code, node)

  claim below < end_of(code, below) <= end_of(code, node) <= code.size
  claim is_tree_code(code[..node] + code[below..end_of(code, below)] + code[end_of(code, node)..])

  subtrees_end_when_full(code, node, 1)
  subtrees_end_when_full(code, below, 1)
  spec end = end_of(code, node)
  spec size = end_of(code, below) - below

  // The lifted subtree fills one place, as the one that it replaces did.
  spec left = code[..node] + code[below..below + size] + code[end..]
  prove every at in 0..=node { open_places_at(left, at) == open_places_at(code, at) }
  prove every at in node..=node + size {
    open_places_at(left, at) - open_places_at(code, node)
      == open_places_at(code, below + at - node) - open_places_at(code, below)
  }

  prove every at in node + size..=left.size {
    open_places_at(left, at) == open_places_at(code, at + end - node - size)
  }
}

pub proof fn parent_is_left(code: [Int], cut: Cut) {
  require is_tree_code(code), can_cut(code, cut)

  claim if cut is :remove(node, _, count) {
    node < code_after(code, cut).size and code_after(code, cut)[node] == code[node] - count
  }

  if cut is :remove(node, first, count) { removal_leaves_a_tree(code, node, first, count) }
}

pub proof fn cut_repeats_nothing(items: [Int], code: [Int], cut: Cut, item: Int) {
  require is_tree_code(code), can_cut(code, cut), items.size == code.size

  claim kept(items, code, cut).count_of(item) <= items.count_of(item)

  match cut {
    :remove(node, first, count) => removal_leaves_a_tree(code, node, first, count)
    :lift(node, below) => {
      lift_leaves_a_tree(code, node, below)
      spec inner = end_of(code, below)
      spec outer = end_of(code, node)
      prove items
        == items[..node]
          + items[node..below]
          + items[below..inner]
          + items[inner..outer]
          + items[outer..]
    }
  }
}
