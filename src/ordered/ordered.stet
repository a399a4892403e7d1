// Ordered trees, in which a node has any number of children and their order matters.

import ../drawing/counts {
  Refusal, check_leaves, check_size, describe_a_tree, has_counts, is_fault_of_counts,
  is_fault_of_leaves, is_fault_of_size, list_nodes,
}
import ../drawing/rotation { is_balanced, root_position }
import ../drawing/shuffle_laws { shuffle_bounds }
import ../drawing/source { Source, answers_between, shuffle, shuffled_flags, was_asked }
import ../shrinking/cuts { Traced }
import ../shrinking/shrinking { BadShrink, Shrunk }
import ../walking/building { build_node, was_built }
import ../walking/postorder { Postorder }
import ../walking/preorder { BadCode, is_fault_of_code, is_tree_code, open_places_at }
import ../walking/shapes { BadShape, check_room }
import ./ordered_laws {
  bounds_by_leaves, code_by_counts, code_by_leaves, code_by_size, most_leaves, one_more_flag,
  shared_out, shares_from, tree_code_from, with_children,
}
import ./ordered_shape_laws {
  found_nodes_are_there, has_shape, is_on_course, is_over_limit, is_stacked, visit_keeps_course,
}
import ./position_laws { has_count, listed }

// The nodes are numbered from 0 in preorder, so the root is 0.
pub type OrderedTree { code: List<Int> }
  claim is_tree_code(@code)

OrderedTree is Equal

// Draws one of the ordered trees that have `size` nodes.
pub fn OrderedTree.draw(size: Int, edit source: any Source) -> OrderedTree fails Refusal {
  spec before = (old source).proof_log()

  claim succeeds == (1 <= size <= 1 << 48)
  claim if fails refusal {
    is_fault_of_size(refusal, size) and identical(source, old source)
  }

  claim if succeeds { result.size() == size }
  claim if succeeds and before is not none {
    was_asked(before, source.proof_log(), shuffle_bounds(2 * (size - 1)))
      and result.encode() == code_by_size(size, answers_between(before, source.proof_log()))
  }

  check_size(size)
  rotate_into_tree(share_out(size - 1, size, edit source))
}

// Draws one of the ordered trees in which `counts[k]` nodes have k children.
pub fn OrderedTree.draw_with_counts(counts: [Int], edit source: any Source) -> OrderedTree
    fails Refusal {
  spec before = (old source).proof_log()

  claim succeeds == describe_a_tree(counts)
  claim if fails refusal {
    is_fault_of_counts(refusal, counts) and identical(source, old source)
  }

  claim if succeeds {
    has_counts(result.encode(), counts) and result.size() == counts.sum()
  }

  claim if succeeds and before is not none {
    was_asked(before, source.proof_log(), shuffle_bounds(counts.sum()))
      and result.encode() == code_by_counts(counts, answers_between(before, source.proof_log()))
  }

  var word = list_nodes(counts)
  shuffle(edit word, edit source)
  rotate_into_tree(word)
}

// Draws one of the ordered trees that have `size` nodes, of which `leaves` have no children. That
// can be from 1 to the size less one, or 1 if the root is the only node.
pub fn OrderedTree.draw_with_leaves(size: Int, leaves: Int, edit source: any Source) -> OrderedTree
    fails Refusal {
  spec before = (old source).proof_log()
  spec is_size_allowed = 1 <= size <= 1 << 48

  claim succeeds == (is_size_allowed and 1 <= leaves <= most_leaves(size))
  claim if fails refusal {
    identical(source, old source)
      and if is_size_allowed {
        is_fault_of_leaves(refusal, leaves, most_leaves(size))
      } else {
        is_fault_of_size(refusal, size)
      }
  }

  claim if succeeds {
    result.size() == size and result.encode().count_of(0) == leaves
  }

  claim if succeeds and before is not none {
    was_asked(before, source.proof_log(), bounds_by_leaves(size))
      and result.encode()
        == code_by_leaves(size, leaves, answers_between(before, source.proof_log()))
  }

  check_size(size)
  check_leaves(leaves, most: max(size - 1, 1))
  if size == 1 { return OrderedTree { code: [0] } }

  // Once each parent has its first child, leaves - 1 of the size - 1 children are left.
  parents = size - leaves
  is_parent = shuffled_flags(size, parents, edit source)
  extras = share_out(leaves - 1, parents, edit source)
  rotate_into_tree(give_children(is_parent, extras))
}

// Returns each node's number of children. A parent has one, and as many more as the next of
// `extras`.
fn give_children(is_parent: [Bool], extras: [Int]) -> List<Int> {
  proved require extras.size == is_parent.count(flag => flag), every extra in extras { extra >= 0 }
  proved require extras.size + extras.sum() == is_parent.size - 1

  claim is_balanced(result) and result.size == is_parent.size
  claim result.count_of(0) == is_parent.size - extras.size
  claim result == with_children(is_parent, extras)

  var word = List.filled(is_parent.size, 0), parents = 0
  for node, has_children in is_parent {
    invariant word.size == is_parent.size and parents == is_parent[..node].count(flag => flag)
    invariant word.sum() == parents + extras[..parents].sum()
    invariant word.count_of(0) == word.size - parents
    invariant word[..node] == with_children(is_parent[..node], extras[..parents])

    if has_children {
      word[node] = 1 + extras[parents]
      parents += 1
    }
  }

  word
}

// Returns how many of `children` each of `nodes` gets. Every such list is equally likely.
fn share_out(children: Int, nodes: Int, edit source: any Source) -> List<Int> {
  require children >= 0, nodes >= 1

  spec before = (old source).proof_log()

  claim result.size == nodes and result.sum() == children and every share in result { share >= 0 }
  claim if before is not none {
    was_asked(before, source.proof_log(), shuffle_bounds(children + nodes - 1))
      and result == shares_from(children, nodes, answers_between(before, source.proof_log()))
  }

  // The children are shuffled with a divider between each node and the next.
  flags = shuffled_flags(children + nodes - 1, children, edit source)
  var shares = List.filled(nodes, 0), node = 0
  for at, is_child in flags {
    invariant shares.size == nodes and node == flags[..at].count(flag => not flag) and node < nodes
    invariant shares[..node + 1] == shared_out(flags[..at])
    invariant every later in node + 1..nodes { shares[later] == 0 }

    proof one_more_flag(flags, at, shares)
    shares[node] += Int(is_child)
    node += Int(not is_child)
  }

  shares
}

fn rotate_into_tree(take word: List<Int>) -> OrderedTree {
  proved require is_balanced(word)

  claim is_permutation(result.code, old word)
  claim result.code == tree_code_from(old word)

  word.rotate_left(root_position(word))
  OrderedTree { code: word }
}

// Returns the number of nodes.
pub fn OrderedTree.size(self) -> Int { @code.size }

// Returns how many children each node has, in preorder.
pub fn OrderedTree.encode(self) -> List<Int> { @code }

// Returns the tree whose nodes have these numbers of children, in preorder.
pub fn OrderedTree.decode(code: [Int]) -> OrderedTree fails BadCode {
  claim succeeds == is_tree_code(code)
  claim if succeeds { result.encode() == code }
  claim if fails fault { is_fault_of_code(fault, code) }

  preorder.check_code(code)
  OrderedTree { code: copy code }
}

// Builds a value of your own from the leaves up, and from left to right. `build` is given a node's
// number, and what it returned for each of that node's children.
pub fn OrderedTree.fold<T: Owned, E>(self, build: fn(Int, take List<T>) -> T fails E) -> T fails E {
  // No node is built twice, and each is built from what was built for its own children, in order.
  claim before build_node<T>(node, children, _) {
    0 <= node < @size()
      and not build_node(node) called
      and children.size == preorder.children_of(@encode(), node).size
      and every at, child in children {
        was_built(preorder.children_of(@encode(), node)[at], child)
      }
  } except [build]

  // Every node is built, and the result is the root's.
  claim if succeeds {
    was_built(0, result) and every node in 0..@size() { build_node(node) called }
  } except [build]

  var subtrees = List<T>(), walk = Postorder.new(@code)
  while walk.next() is some(node) {
    decreases walk.nodes_left()
    invariant walk.code == @code and subtrees.size == walk.waiting.size
    invariant every at, subtree in subtrees { was_built(walk.waiting[at], subtree) }
    invariant every other: Int { (build_node(other) called) == walk.has_visited(other) }

    children = subtrees.split_off(subtrees.size - @code[node])
    subtrees.push(build_node(node, children, build))
  }

  subtrees.pop() else panic("a tree has a root")
}

// Returns the shape of a tree of your own, given a way to find a node's children. It fails if the
// tree has more than `limit` nodes, as one with a cycle does.
pub fn OrderedTree.shape_of<T>(root: T, limit: Int, children_of: fn(T) -> [T]) -> OrderedTree
    fails BadShape {
  claim if succeeds {
    has_shape(root, children_of, result.encode(), 0) and result.size() <= limit
  }

  claim if fails fault {
    fault == :over_limit(limit) and is_over_limit(root, children_of, limit)
  }

  check_room(limit, 0, 1)
  var code = List<Int>(), unvisited = List<read T>()
  unvisited.push(root)
  while unvisited.pop() is some(parent) {
    decreases limit - code.size
    invariant code.size + unvisited.size <= limit
    invariant unvisited.size == open_places_at(code, code.size)
    invariant is_on_course(root, children_of, code, unvisited)

    spec others = unvisited
    children = children_of(parent)
    proof found_nodes_are_there(root, children_of, code, others + [parent])
    check_room(limit, code.size + 1 + unvisited.size, children.size)
    for at, child in reverse children {
      invariant is_stacked(unvisited, others, children, at)

      unvisited.push(child)
    }

    proof visit_keeps_course(root, children_of, code, others + [parent], unvisited)
    code.push(children.size)
  }

  OrderedTree { code }
}

// This is `shape_of` for children that aren't kept in a list. You say how many a node has, and
// which is at each position from 0. It also fails if that number is negative.
pub fn OrderedTree.shape_by_position<T>(
  root: T,
  limit: Int,
  count_of: fn(T) -> Int,
  child_at: fn(T, Int) -> read T,
) -> OrderedTree fails BadShape {
  claim if succeeds {
    position_laws.has_shape(root, count_of, child_at, result.encode())
      and result.size() <= limit
      and every count: Int {
        if count < 0 { not has_count(root, count_of, child_at, count) }
      }
  }

  claim if fails fault {
    match fault {
      :over_limit(given) =>
        given == limit and position_laws.is_over_limit(root, count_of, child_at, limit)
      :negative_children(count) =>
        limit >= 1 and count < 0 and has_count(root, count_of, child_at, count)
    }
  }

  // This is the walk of `shape_of`, but neither can call the other. Through this one, `shape_of`
  // would ask for a node's list again for each child. Through that one, this would have to fetch
  // all of a node's children into a list, before it knew that they fit the limit.
  check_room(limit, 0, 1)
  var code = List<Int>(), unvisited = List<read T>()
  unvisited.push(root)
  while unvisited.pop() is some(parent) {
    decreases limit - code.size
    invariant code.size + unvisited.size <= limit
    invariant unvisited.size == open_places_at(code, code.size)
    invariant position_laws.is_on_course(root, count_of, child_at, code, unvisited)

    spec others = unvisited
    proof position_laws.found_nodes_are_there(root, count_of, child_at, code, others + [parent])

    count = count_of(parent)
    if count < 0 { fail :negative_children(count) }
    check_room(limit, code.size + 1 + unvisited.size, count)
    for at in reverse 0..count {
      invariant is_stacked(unvisited, others, listed(parent, count_of, child_at), at)

      unvisited.push(child_at(parent, at))
    }

    proof position_laws.visit_keeps_course(
      root,
      count_of,
      child_at,
      code,
      others + [parent],
      unvisited,
    )
    code.push(count)
  }

  OrderedTree { code }
}

// Cuts the tree down for as long as `check` says that it still shows a bug, in at most `limit`
// calls. `check` is given a tree and its origins, which are the numbers that its nodes have in this
// one. If you list the `allowed` numbers of children, it never gets a node that has another number.
pub fn OrderedTree.shrink<E>(
  self,
  limit: Int,
  check: fn(OrderedTree, [Int]) -> Bool fails E,
  allowed: [Int]? = none,
) -> Shrunk<OrderedTree> fails BadShrink | E {
  Shrunk { tree, origins, calls, is_finished } = shrinking.shrink(
    Traced.in_preorder(@code),
    limit,
    allowed,
    traced => check(OrderedTree { code: traced.code }, traced.origins),
  )

  Shrunk { tree: OrderedTree { code: tree.code }, origins, calls, is_finished }
}

pub proof fn tree_comes_back_from_its_code(tree: OrderedTree) {
  claim OrderedTree.decode(tree.encode()) == tree
}
