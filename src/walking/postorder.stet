// Visits each node of a tree's code after its children, from left to right.

import ./preorder {
  after_subtrees, child_is_a_node, children_of, is_tree_code, subtree_roots, subtrees_follow_on,
  tree_is_one_subtree,
}

// A node whose subtree hasn't been read to its end.
type OpenNode { node: Int, children_left: Int }

pub type Postorder {
  pub readonly code: [Int],
  path: List<OpenNode>,
  unread: Int,  // This is the first node that hasn't been put on the path.

  // The nodes that have been visited, but whose parents haven't. A fold has a value for each.
  pub readonly waiting: ProofOnly<List<Int>>,
}
  claim is_tree_code(@code) and 0 <= @unread <= @code.size
  claim is_on_course(@code, @path, @unread, @waiting)
  claim every at, open in @path {
    0 <= open.node < @unread and every above in 0..at { @path[above].node < open.node }
  }

pub fn Postorder.new(code: [Int]) -> Postorder {
  proved require is_tree_code(code)

  claim result.code == code and result.waiting == []
  claim every node: Int { not result.has_visited(node) }

  Postorder { code, path: [], unread: 0, waiting: proof_only([]) }
}

pub spec fn Postorder.has_visited(self, node: Int) -> Bool {
  0 <= node < @unread and every open in @path { open.node != node }
}

pub spec fn Postorder.nodes_left(self) -> Int { @code.size - @unread + @path.size }

pub fn Postorder.next(edit self) -> Int? {
  claim @code == old @code
  claim if result is not none { 0 <= @nodes_left() < (old self).nodes_left() }
  claim every other: Int {
    @has_visited(other) == ((old self).has_visited(other) or result == other)
  }

  claim if result is some(node) {
    0 <= node < @code.size
      and not (old self).has_visited(node)
      and @waiting.last() == node
      and old @waiting == @waiting[..@waiting.size - 1] + children_of(@code, node)
  } else {
    @waiting == [0] and old @waiting == [0] and every node in 0..@code.size { @has_visited(node) }
  }

  while @unread < @code.size and not (@path.last() is some(last) and last.children_left == 0) {
    // Going down to a leaf only opens nodes, and visits none.
    invariant is_on_course(@code, @path, @unread, @waiting)
    invariant every other: Int {
      (0 <= other < @unread and every open in @path { open.node != other })
        == (old self).has_visited(other)
    }

    @path.push(OpenNode { node: @unread, children_left: @code[@unread] })
    @unread += 1
  }

  proof if @unread == @code.size { end_closes_nodes(@code, @path, @waiting) }
  spec whole_path = @path
  closed = try @path.pop()
  proof closing_keeps_course(@code, whole_path, @unread, @waiting)
  if edit @path.last() is some(parent) { parent.children_left -= 1 }
  @waiting = proof_only(@waiting[..@waiting.size - @code[closed.node]] + [closed.node])
  closed.node
}

// Each node of `path` has had all but `children_left` of its children visited, which are those in
// `waiting`. Its next child is the next node of `path`, or for the last, is at `unread`.
spec fn is_on_course(code: [Int], path: [OpenNode], unread: Int, waiting: [Int]) -> Bool {
  open = path.last()
    else return (unread == 0 and waiting == []) or (unread == code.size and waiting == [0])
  if not (0 <= open.node < code.size) { return false }
  visited = code[open.node] - open.children_left
  above = path[..path.size - 1]
  0 <= visited <= code[open.node]
    and visited <= waiting.size
    and unread == after_subtrees(code, open.node + 1, visited)
    and waiting[waiting.size - visited..] == subtree_roots(code, open.node + 1, visited)
    and (above.size == 0 or above[above.size - 1].children_left >= 1)
    and is_on_course(code, above, open.node, waiting[..waiting.size - visited])
}

spec fn closed_path(path: [OpenNode]) -> [OpenNode] {
  if path.size < 2 { return [] }
  parent = path[path.size - 2]
  path[..path.size - 2]
    + [OpenNode { node: parent.node, children_left: max(parent.children_left, 1) - 1 }]
}

proof fn end_closes_nodes(code: [Int], path: [OpenNode], waiting: [Int]) {
  require is_tree_code(code), is_on_course(code, path, code.size, waiting)

  claim if path.last() is some(open) { open.children_left == 0 } else { waiting == [0] }

  if path.last() is some(open) and open.children_left > 0 {
    child_is_a_node(code, open.node, code[open.node] - open.children_left)
  }
}

proof fn closing_keeps_course(code: [Int], path: [OpenNode], unread: Int, waiting: [Int]) {
  require is_tree_code(code), is_on_course(code, path, unread, waiting)
  require path.size > 0, path[path.size - 1].children_left == 0

  spec node = path[path.size - 1].node
  spec others = waiting[..waiting.size - code[node]]

  claim 0 <= node < code.size
    and 0 <= code[node] <= waiting.size
    and waiting == others + children_of(code, node)
    and (path.size == 1 or path[path.size - 2].children_left >= 1)
    and is_on_course(code, closed_path(path), unread, others + [node])

  if path.size == 1 {
    tree_is_one_subtree(code)
  } else {
    spec parent = path[path.size - 2]
    spec visited = code[parent.node] - parent.children_left
    subtrees_follow_on(code, parent.node + 1, visited, 1)
  }
}
