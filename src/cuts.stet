// A tree that's being shrunk, and the ways to cut it down. All three kinds are shrunk in this form.

import ./preorder { is_tree_code }

// The nodes are numbered in preorder, so a node's subtree is the range from it to its end.
pub type Traced {
  pub readonly code: List<Int>,
  pub readonly origins: List<Int>,  // These are the nodes' numbers in the user's own tree.
  pub readonly ends: List<Int>,
}
  claim is_tree_code(@code) and @origins.size == @code.size

// A cut is a single step if it removes one child or all of them, or lifts a child. Any other is
// several steps in a row, at the same node.
pub type Cut =
  | remove(Int, Int, Int)  // This holds a node, how many children to pass, and how many to remove.
  | lift(Int, Int)         // This holds a node, and the descendant that takes its place.

// The numbers of children that a node may have.
pub type Allowed { listed: Set<Int>? }

pub fn Allowed.new(numbers: [Int]?) -> Allowed {
  Allowed { listed: numbers.map(listed => Set.of(listed)) }
}

pub fn Allowed.has(self, children: Int) -> Bool {
  if @listed is some(listed) { listed.has(children) } else { true }
}

pub fn Traced.new(take code: List<Int>, take origins: List<Int>) -> Traced {
  proved require is_tree_code(code), origins.size == code.size

  var ends = List.filled(code.size, 0)
  for node in reverse 0..code.size {
    var end = node + 1
    for _ in 0..code[node] { end = ends[end] }
    ends[node] = end
  }

  Traced { code, origins, ends }
}

// Returns a tree in which each node is its own origin.
pub fn Traced.in_preorder(take code: List<Int>) -> Traced {
  proved require is_tree_code(code)

  origins = List.filled_by(code.size, node => node)
  Traced.new(code, origins)
}

// Returns the number of nodes in a node's subtree.
pub fn Traced.size_of(self, node: Int) -> Int { @ends[node] - node }

// Returns a node's children, followed by the end of the last one's subtree.
pub fn Traced.child_bounds(self, node: Int) -> List<Int> {
  var bounds: List<Int> = [node + 1]
  for at in 0..@code[node] { bounds.push(@ends[bounds[at]]) }
  bounds
}

pub fn Traced.after(self, cut: Cut) -> Traced {
  match cut {
    :remove(node, first, count) => {
      bounds = @child_bounds(node)
      (from, to) = (bounds[first], bounds[first + count])
      var code = @code[..from] + @code[to..]
      code[node] -= count
      Traced.new(code, @origins[..from] + @origins[to..])
    }
    :lift(node, below) => Traced.new(
      @code[..node] + @code[below..@ends[below]] + @code[@ends[node]..],
      @origins[..node] + @origins[below..@ends[below]] + @origins[@ends[node]..],
    )
  }
}
