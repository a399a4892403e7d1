// Slow models that list every small tree of each kind, without the package's way of drawing them.

import randomtrees { BinaryTree }
import ./lists { all_lists, counts_of }

pub data Rose { children: List<Rose> }

// This is the plain, recursive way to write a tree's code.
pub fn rose_code(rose: Rose) -> List<Int> {
  [rose.children.size].list() + rose.children.flat_map(child => rose_code(child))
}

// A forest is a first tree, which is a root above a smaller forest, and then the rest.
fn all_forests(size: Int) -> List<List<Rose>> {
  if size == 0 { return [[]] }
  var forests = List<List<Rose>>()
  for below_first in 0..size {
    for children in all_forests(below_first) {
      for rest in all_forests(size - 1 - below_first) {
        forests.push([Rose { children }].list() + rest)
      }
    }
  }

  forests
}

pub fn all_codes(size: Int) -> List<List<Int>> {
  all_forests(size - 1).map(children => rose_code(Rose { children }))
}

expect List.filled_by(7, n => all_codes(n + 1).size) == [1, 1, 2, 5, 14, 42, 132]

pub fn leaves_in(code: [Int]) -> Int { code.count(children => children == 0) }

pub fn drawing(tree: BinaryTree) -> Text {
  tree.fold<Text>((_, left, right) => "({left else "."}{right else "."})")
}

// Returns drawings of all the trees of a size, where a dot is a missing child.
pub fn all_drawings(size: Int) -> List<Text> {
  if size == 0 { return ["."] }
  var drawings = List<Text>()
  for left_size in 0..size {
    for left in all_drawings(left_size) {
      for right in all_drawings(size - 1 - left_size) { drawings.push("({left}{right})") }
    }
  }

  drawings
}

expect List.filled_by(6, n => all_drawings(n + 1).size) == [1, 2, 5, 14, 42, 132]

pub fn counts_in_drawing(picture: Str) -> [Int; 3] {
  leaves = picture.count("(..)")
  only_children = picture.count(".") - 2 * leaves
  [leaves, only_children, picture.count("(") - leaves - only_children]
}

// Returns every way to give each of `size` nodes a parent or none.
pub fn all_parent_lists(size: Int) -> List<List<Int?>> {
  all_lists(size, size + 1).map(list => list.map(n => if n < size { some(n) } else { none }))
}

pub fn reaches_a_root(parents: [Int?], start: Int) -> Bool {
  var node = start
  for _ in parents { node = parents[node] else return true }
  false
}

pub fn is_a_tree(parents: [Int?]) -> Bool {
  parents.count(parent => parent is none) == 1
    and List.filled_by(parents.size, node => node).all(node => reaches_a_root(parents, node))
}

pub fn all_trees(size: Int) -> List<List<Int?>> {
  all_parent_lists(size).filter(list => is_a_tree(list))
}

// These are Cayley's numbers, n^(n - 1).
expect List.filled_by(5, n => all_trees(n + 1).size) == [1, 2, 9, 64, 625]

pub fn counts_in_parents(parents: [Int?]) -> List<Int> {
  counts_of(List.filled_by(parents.size, node => parents.count(parent => parent == node)))
}
