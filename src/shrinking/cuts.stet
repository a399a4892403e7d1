// A tree that's being shrunk, and the ways to cut it down. All three kinds are shrunk in this form.

import ../walking/preorder { after_subtrees, is_tree_code }
import ./cut_laws {
  can_cut, children_are_inside, code_after, cut_repeats_nothing, end_of, kept, lift_leaves_a_tree,
  removal_leaves_a_tree,
}

// The nodes are numbered in preorder, so a node's subtree is the range from it to its end.
pub type Traced {
  pub readonly code: List<Int>,
  pub readonly origins: List<Int>,  // These are the nodes' numbers in the user's own tree.
  pub readonly ends: List<Int>,
}
  claim is_tree_code(@code) and @origins.size == @code.size and @ends.size == @code.size
  claim every node, end in @ends { end == end_of(@code, node) and node < end <= @code.size }

// A cut is a single step if it removes one child or all of them, or lifts a child. Any other is
// several steps in a row, at the same node.
pub type Cut =
  | remove(Int, Int, Int)  // This holds a node, how many children to pass, and how many to remove.
  | lift(Int, Int)         // This holds a node, and the descendant that takes its place.

// The numbers of children that a node may have.
pub type Allowed { listed: Set<Int>? }

pub fn Allowed.new(numbers: [Int]?) -> Allowed {
  Allowed { listed: numbers.map(listed => Set.of(listed)) }
}

pub fn Allowed.has(self, children: Int) -> Bool {
  if @listed is some(listed) { listed.has(children) } else { true }
}

// The tree has what's to be cut, and a node that loses children is left with an allowed number.
pub spec fn Allowed.lets_cut(self, tree: Traced, cut: Cut) -> Bool {
  can_cut(tree.code, cut) and if cut is :remove(node, _, count) { @has(tree.code[node] - count) }
}

pub fn Traced.new(take code: List<Int>, take origins: List<Int>) -> Traced {
  proved require is_tree_code(code), origins.size == code.size

  claim result.code == old code and result.origins == old origins

  var ends = List.filled(code.size, 0)
  for node in reverse 0..code.size {
    invariant every later in node..code.size {
      ends[later] == end_of(code, later) and later < ends[later] <= code.size
    }

    var end = node + 1
    for child in 0..code[node] {
      invariant end == after_subtrees(code, node + 1, child)

      proof children_are_inside(code, node, child)
      end = ends[end]
    }

    ends[node] = end
  }

  Traced { code, origins, ends }
}

// Returns a tree in which each node is its own origin.
pub fn Traced.in_preorder(take code: List<Int>) -> Traced {
  proved require is_tree_code(code)

  origins = List.filled_by(code.size, node => node)
  Traced.new(code, origins)
}

// Returns the number of nodes in a node's subtree.
pub fn Traced.size_of(self, node: Int) -> Int { @ends[node] - node }

// Returns a node's children, followed by the end of the last one's subtree.
pub fn Traced.child_bounds(self, node: Int) -> List<Int> {
  proved require 0 <= node < @code.size

  claim result.size == @code[node] + 1
  claim every at, bound in result { bound == after_subtrees(@code, node + 1, at) }
  claim every at in 0..@code[node] { node < result[at] < @ends[result[at]] <= @ends[node] }
  claim result[@code[node]] == @ends[node]
  claim every bound in result { node < bound <= @ends[node] }

  var bounds: List<Int> = [node + 1]
  for at in 0..@code[node] {
    invariant every earlier, bound in bounds { bound == after_subtrees(@code, node + 1, earlier) }
    invariant every earlier in 0..at {
      node < bounds[earlier] < @ends[node] and @ends[bounds[earlier]] <= @ends[node]
    }

    proof children_are_inside(@code, node, at)
    bounds.push(@ends[bounds[at]])
  }

  bounds
}

pub fn Traced.after(self, cut: Cut) -> Traced {
  proved require can_cut(@code, cut)

  claim result.is_left_by(self, cut)
  claim result.code.size < @code.size
  claim if cut is :remove(node, _, _) { node < result.code.size }

  // The user keeps values by origin. No cut makes one up, repeats one, or gives one more children.
  claim every node, origin in result.origins {
    any before in 0..@code.size {
      @origins[before] == origin and result.code[node] <= @code[before]
    }
  }

  claim every origin: Int { result.origins.count_of(origin) <= @origins.count_of(origin) } by {
    cut_repeats_nothing(@origins, @code, cut, origin)
  }

  match cut {
    :remove(node, first, count) => {
      proof removal_leaves_a_tree(@code, node, first, count)
      bounds = @child_bounds(node)
      (from, to) = (bounds[first], bounds[first + count])
      var code = @code[..from] + @code[to..]
      code[node] -= count
      Traced.new(code, @origins[..from] + @origins[to..])
    }
    :lift(node, below) => {
      proof lift_leaves_a_tree(@code, node, below)
      Traced.new(
        @code[..node] + @code[below..@ends[below]] + @code[@ends[node]..],
        @origins[..node] + @origins[below..@ends[below]] + @origins[@ends[node]..],
      )
    }
  }
}

// This is what `cut` leaves of `tree`, and each node has the origin that it had there.
pub spec fn Traced.is_left_by(self, tree: Traced, cut: Cut) -> Bool {
  @code == code_after(tree.code, cut) and @origins == kept(tree.origins, tree.code, cut)
}
