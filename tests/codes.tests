// A tree comes back from its code or its parents, and a list that isn't a tree's is refused.
import randomtrees { BinaryTree, LabeledTree, OrderedTree }
import ./helpers/small_trees {
  Rose, all_parent_lists, all_trees, is_a_tree, reaches_a_root, rose_code,
}

test "your own ordered tree comes back from its code" (rose: Rose) {
  code = OrderedTree.shape_of(rose, Int.max_value(), node => node.children).encode()
  expect code == rose_code(rose)
  expect OrderedTree.decode(code).fold<Rose>((_, take children) => Rose { children }) == rose
}

test "a list that isn't an ordered tree's code is refused" {
  expect OrderedTree.decode([]) fails :ends_early
  expect OrderedTree.decode([2, 0]) fails :ends_early
  expect OrderedTree.decode([2, Int.max_value(), 0]) fails :ends_early
  expect OrderedTree.decode([1, 0, 0]) fails :goes_on(2)
  expect OrderedTree.decode([0, 2, 0]) fails :goes_on(1)
  expect OrderedTree.decode([2, -1, 1]) fails :out_of_range(1)
}

// Unlike a `Fork`, this can be compared.
data Node { left: Box<Node>?, right: Box<Node>? }

fn round_trip(root: Node) -> Node {
  code = BinaryTree.shape_of(root, Int.max_value(), node => node.left, node => node.right).encode()
  BinaryTree.decode(code).fold<Node>((_, take left, take right) => Node {
    left: if take left is some(child) { Box.of(child) } else { none },
    right: if take right is some(child) { Box.of(child) } else { none },
  })
}

test "your own binary tree comes back from its code" (root: Node) {
  expect round_trip(root) == root
}

test "a list that isn't a binary tree's code is refused" {
  expect BinaryTree.decode([:both, :leaf]) fails :ends_early
  expect BinaryTree.decode([:right, :leaf, :leaf]) fails :goes_on(2)
}

// This is Prüfer's rule as a textbook gives it, which searches afresh for each leaf.
fn textbook_code(parents: [Int?]) -> List<Int> {
  var left = List.filled_by(parents.size, node => node), code = List<Int>()
  while left.size > 1 {
    at = left.find_where(node => not left.any(other => parents[other] == node))
      else panic("no leaf")
    code.push(parents[left.remove(at)] else panic("the root went early"))
  }

  code
}

// It's the usual example of a Prüfer sequence, 4 4 4 5, but numbered from 0 and with its root.
test "a known sequence gives its tree" {
  expect LabeledTree.decode([3, 3, 3, 4, 5]).parents() == [3, 3, 3, 4, 5, none]
  expect LabeledTree.decode([2, 0, 3]).parents() == [3, 2, 0, none]
  expect LabeledTree.decode([]).parents() == [none]
}

test "every small tree has the textbook's code, and comes back from it" {
  for parents in all_trees(each(1..=5)) {
    tree = LabeledTree.from_parents(parents)
    expect tree.parents() == parents and tree.encode() == textbook_code(parents)
    expect LabeledTree.decode(tree.encode()) == tree
  }
}

test "any code comes back from its tree" (numbers: List<u8>) {
  code = numbers.map(number => Int(number) % (numbers.size + 1))
  tree = LabeledTree.decode(code)
  expect is_a_tree(tree.parents()) and textbook_code(tree.parents()) == code
  expect tree.encode() == code and LabeledTree.from_parents(tree.parents()) == tree
}

test "all other small lists of parents are refused, with a node that's at fault" {
  for parents in all_parent_lists(each(0..=5)).filter(list => not is_a_tree(list)) {
    match parents.count(parent => parent is none) {
      0 => expect LabeledTree.from_parents(parents) fails :no_root
      1 => expect LabeledTree.from_parents(parents) fails :cut_off(node)
        and not reaches_a_root(parents, node)
      else =>
        expect LabeledTree.from_parents(parents) fails :second_root(node) and parents[node] is none
    }
  }
}

test "a number that isn't a node is refused" {
  expect LabeledTree.decode([0, 3]) fails :out_of_range(1)
  expect LabeledTree.decode([-1, 0]) fails :out_of_range(0)
  expect LabeledTree.from_parents([none, 2]) fails :unknown_parent(1)
  expect LabeledTree.from_parents([-1, none]) fails :unknown_parent(0)
}

test "a list of parents with two faults is refused for the one that's found first" {
  expect LabeledTree.from_parents([none, 5, none]) fails :unknown_parent(1)
  expect LabeledTree.from_parents([none, none, 5]) fails :second_root(1)
  expect LabeledTree.from_parents([5]) fails :no_root
  expect LabeledTree.from_parents([none, 2, 1, 9]) fails :unknown_parent(3)
}

expect LabeledTree.from_parents([3, 2, 0, none]).edges() == [(3, 0), (2, 1), (0, 2)]
