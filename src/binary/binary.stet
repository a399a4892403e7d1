// Binary trees, in which a node may have a left child, a right child, both or neither.

import ../drawing/counts {
  Refusal, check_leaves, check_size, describe_a_tree, has_counts, is_fault_of_counts,
  is_fault_of_leaves, is_fault_of_size,
}
import ../drawing/rotation { root_position }
import ../drawing/series { same_bounds }
import ../drawing/shuffle_laws { shuffle_bounds }
import ../drawing/source {
  Source, answers_between, asked_in_turn, choose, shuffled_flags, was_asked,
}
import ../ordered/ordered { OrderedTree }
import ../shrinking/cuts { Traced }
import ../shrinking/shrinking { BadShrink, Shrunk }
import ../walking/building { build_binary_node, was_built_binary }
import ../walking/postorder { Postorder }
import ../walking/preorder {
  BadCode, after_subtrees, is_fault_of_code, is_tree_code, open_places_at,
}
import ../walking/shapes { BadShape, check_room }
import ./binary_laws {
  bounds_by_counts, bounds_by_leaves, code_by_counts, code_by_leaves, code_by_size, most_leaves,
  paired, with_sides,
}
import ./binary_shape_laws {
  found_nodes_are_there, has_shape, is_on_course, is_over_limit, visit_keeps_course,
}

// Which children a node has.
pub table Branches | children: Int | has_left: Bool | has_right: Bool {
  leaf             | 0             | false          | false
  left             | 1             | true           | false
  right            | 1             | false          | true
  both             | 2             | true           | true
}

table branches_of(has_left: Bool, has_right: Bool) -> Branches {
  false | false => :leaf
  true  | false => :left
  false | true  => :right
  true  | true  => :both
}

// The nodes are numbered from 0 in preorder, so the root is 0.
pub type BinaryTree { code: List<Branches> }
  claim is_tree_code(children_in(@code))

BinaryTree is Equal

// Draws one of the binary trees that have `size` nodes, counting the leaves.
pub fn BinaryTree.draw(size: Int, edit source: any Source) -> BinaryTree fails Refusal {
  spec before = (old source).proof_log()

  claim succeeds == (1 <= size <= 1 << 48)
  claim if fails refusal {
    is_fault_of_size(refusal, size) and identical(source, old source)
  }

  claim if succeeds { result.size() == size }
  claim if succeeds and before is not none {
    was_asked(before, source.proof_log(), shuffle_bounds(2 * size))
      and result.encode() == code_by_size(size, answers_between(before, source.proof_log()))
  }

  check_size(size)

  // Each node has two places for a child, and size - 1 of all those places are filled.
  places = shuffled_flags(2 * size, size - 1, edit source)
  var code = List<Branches>()
  for node in 0..size {
    invariant code.size == node and code == paired(places)[..node]
    invariant children_in(code).sum() == places[..2 * node].count(is_filled => is_filled)

    code.push(branches_of(places[2 * node], places[2 * node + 1]))
  }

  prove code == paired(places) and child_counts(code) == children_in(code)
  code.rotate_left(root_position(child_counts(code)))
  BinaryTree { code }
}

// Draws one of the binary trees in which `counts[k]` nodes have k children. So a full binary tree
// with n forks is `[n + 1, 0, n]`.
pub fn BinaryTree.draw_with_counts(counts: [Int; 3], edit source: any Source) -> BinaryTree
    fails Refusal {
  spec before = (old source).proof_log()

  claim succeeds == describe_a_tree(counts)
  claim if fails refusal {
    is_fault_of_counts(refusal, counts) and identical(source, old source)
  }

  claim if succeeds { has_counts(children_in(result.encode()), counts) }
  claim if succeeds { result.size() == counts.sum() }
  claim if succeeds and before is not none {
    was_asked(before, source.proof_log(), bounds_by_counts(counts))
      and result.encode() == code_by_counts(counts, answers_between(before, source.proof_log()))
  }

  // Every shape has as many only children, and so as many ways to give them sides.
  shape = OrderedTree.draw_with_counts(counts, edit source).encode()
  spec after_shape = source.proof_log()
  var code = List<Branches>()
  for node, children in shape {
    invariant children_in(code) == shape[..node]
    invariant if before is not none {
      was_asked(after_shape, source.proof_log(), same_bounds(shape[..node].count_of(1), 2))
        and code == with_sides(shape[..node], answers_between(after_shape, source.proof_log()))
    }

    prove shape[..node + 1][..node] == shape[..node]
    code.push(match children {
      0 => :leaf
      1 => if choose(edit source, 2) == 0 { :left } else { :right }
      2 => :both
      else => panic("the counts have no node with more than 2 children")
    })
  }

  proof if before is not none {
    asked_in_turn(
      before,
      after_shape,
      source.proof_log(),
      shuffle_bounds(counts.sum()),
      same_bounds(counts[1], 2),
    )
  }

  BinaryTree { code }
}

// Draws one of the binary trees that have `size` nodes, of which `leaves` have no children. That
// can be from 1 to half the size, rounded up.
pub fn BinaryTree.draw_with_leaves(size: Int, leaves: Int, edit source: any Source) -> BinaryTree
    fails Refusal {
  spec before = (old source).proof_log()
  spec is_size_allowed = 1 <= size <= 1 << 48

  claim succeeds == (is_size_allowed and 1 <= leaves <= most_leaves(size))
  claim if fails refusal {
    identical(source, old source)
      and if is_size_allowed {
        is_fault_of_leaves(refusal, leaves, most_leaves(size))
      } else {
        is_fault_of_size(refusal, size)
      }
  }

  claim if succeeds {
    result.size() == size and children_in(result.encode()).count_of(0) == leaves
  }

  claim if succeeds and before is not none {
    was_asked(before, source.proof_log(), bounds_by_leaves(size, leaves))
      and result.encode()
        == code_by_leaves(size, leaves, answers_between(before, source.proof_log()))
  }

  check_size(size)
  check_leaves(leaves, most: size.ceil_div(2))

  // There's one more leaf than there are forks, so the two numbers settle all three counts.
  forks = leaves - 1
  BinaryTree.draw_with_counts([leaves, size - leaves - forks, forks], edit source)
}

// Returns the number of nodes.
pub fn BinaryTree.size(self) -> Int { @code.size }

// Returns which children each node has, in preorder.
pub fn BinaryTree.encode(self) -> List<Branches> { @code }

// Returns the tree whose nodes have these children, in preorder.
pub fn BinaryTree.decode(code: [Branches]) -> BinaryTree fails BadCode {
  claim succeeds == is_tree_code(children_in(code))
  claim if succeeds { result.encode() == code }
  claim if fails fault { is_fault_of_code(fault, children_in(code)) }

  preorder.check_code(child_counts(code))
  BinaryTree { code: copy code }
}

// Builds a value of your own from the leaves up, and from left to right. `build` is given a node's
// number, and what it returned for that node's left and right children.
pub fn BinaryTree.fold<T: Owned, E>(self, build: fn(Int, take T?, take T?) -> T fails E) -> T
    fails E {
  // No node is built twice, and each is built from what was built for its own children.
  claim before build_binary_node<T>(node, left, right, _) {
    0 <= node < @size()
      and not build_binary_node(node) called
      and (left is not none) == @encode()[node].has_left
      and (right is not none) == @encode()[node].has_right
      and (if left is some(child) { was_built_binary(node + 1, child) })
      and if right is some(child) { was_built_binary(right_child(@encode(), node), child) }
  } except [build]

  // Every node is built, and the result is the root's.
  claim if succeeds {
    was_built_binary(0, result) and every node in 0..@size() { build_binary_node(node) called }
  } except [build]

  shape = child_counts(@code)
  prove shape == children_in(@code)
  var subtrees = List<T>(), walk = Postorder.new(shape)
  while walk.next() is some(node) {
    decreases walk.nodes_left()
    invariant walk.code == shape and subtrees.size == walk.waiting.size
    invariant every at, subtree in subtrees { was_built_binary(walk.waiting[at], subtree) }
    invariant every other: Int { (build_binary_node(other) called) == walk.has_visited(other) }

    right = if @code[node].has_right { subtrees.pop() } else { none }
    left = if @code[node].has_left { subtrees.pop() } else { none }
    subtrees.push(build_binary_node(node, left, right, build))
  }

  subtrees.pop() else panic("a tree has a root")
}

// A right child comes straight after its parent, or after the subtree of a left one.
pub spec fn right_child(code: [Branches], node: Int) -> Int {
  require 0 <= node < code.size

  after_subtrees(children_in(code), node + 1, Int(code[node].has_left))
}

// Returns the shape of a tree of your own, given ways to find a node's children. It fails if the
// tree has more than `limit` nodes, as one with a cycle does.
pub fn BinaryTree.shape_of<T>(
  root: T,
  limit: Int,
  left_of: fn(T) -> read T?,
  right_of: fn(T) -> read T?,
) -> BinaryTree fails BadShape {
  claim if succeeds {
    has_shape(root, left_of, right_of, result.encode(), 0) and result.size() <= limit
  }

  claim if fails fault {
    fault == :over_limit(limit) and is_over_limit(root, left_of, right_of, limit)
  }

  check_room(limit, 0, 1)
  var code = List<Branches>(), unvisited = List<read T>()
  unvisited.push(root)
  while unvisited.pop() is some(node) {
    decreases limit - code.size
    invariant code.size + unvisited.size <= limit
    invariant unvisited.size == open_places_at(children_in(code), code.size)
    invariant every earlier in 0..code.size { open_places_at(children_in(code), earlier) >= 1 }

    // The rest of the root's shape is that of the nodes that are still to be visited.
    invariant is_on_course(root, left_of, right_of, code, unvisited)

    spec before = unvisited + [node]
    left = left_of(node)
    right = right_of(node)
    branches = branches_of(left is not none, right is not none)
    proof found_nodes_are_there(root, left_of, right_of, code, before, branches)
    check_room(limit, code.size + 1 + unvisited.size, branches.children)
    if right is some(child) { unvisited.push(child) }
    if left is some(child) { unvisited.push(child) }
    proof visit_keeps_course(root, left_of, right_of, code, before, branches, unvisited)
    code.push(branches)
  }

  BinaryTree { code }
}

// This is `OrderedTree.shrink` for a binary tree. A child keeps its side, unless it takes its
// parent's place, and then it takes its parent's side.
pub fn BinaryTree.shrink<E>(
  self,
  limit: Int,
  check: fn(BinaryTree, [Int]) -> Bool fails E,
  allowed: [Int]? = none,
) -> Shrunk<BinaryTree> fails BadShrink | E {
  given = Traced.in_preorder(child_counts(@code))
  Shrunk { tree, origins, calls, is_finished } = shrinking.shrink(
    given,
    limit,
    allowed,
    traced => check(@cut_down_to(traced, given.ends), traced.origins),
  )

  Shrunk { tree: @cut_down_to(tree, given.ends), origins, calls, is_finished }
}

// Gives sides to what's left of this tree, whose subtrees end at `ends`. However it was cut, a
// child is on the side of its parent that it was somewhere below at the start.
fn BinaryTree.cut_down_to(self, traced: Traced, ends: [Int]) -> BinaryTree {
  claim children_in(result.code) == traced.code

  var code = List<Branches>()
  for node, children in traced.code {
    origin = traced.origins[node]
    code.push(match children {
      0 => :leaf
      1 if @code[origin].has_left and traced.origins[node + 1] < ends[origin + 1] => :left
      1 => :right
      2 => :both
      else => panic("no cut gives a node more children")
    })
  }

  BinaryTree { code }
}

fn child_counts(code: [Branches]) -> List<Int> { code.map(node => node.children) }

pub spec fn children_in(code: [Branches]) -> [Int] {
  code.map(node => Int(node.has_left) + Int(node.has_right))
}

pub proof fn tree_comes_back_from_its_code(tree: BinaryTree) {
  claim BinaryTree.decode(tree.encode()) == tree
}
