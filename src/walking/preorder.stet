// The code for an ordered tree lists how many children each node has, in preorder. It's also known
// as a Łukasiewicz word.

// Why a list isn't the code of a tree.
pub type BadCode =
  | out_of_range(Int)  // This holds the position of a number that no node could have.
  | ends_early         // Some node is still waiting for a child.
  | goes_on(Int)       // This holds the position at which the tree was already whole.

BadCode is Shown {
  fn text(self) -> Text {
    match self {
      :out_of_range(at) => "the number at position {at} of the code is out of range"
      :ends_early => "the code ends before its tree does"
      :goes_on(at) => "the code goes on at position {at}, after its tree has ended"
    }
  }
}

// Returns how many places are still waiting for a node, after the first `at` nodes. There's one for
// the root at the start. Each node fills one, and opens one for each of its children.
pub spec fn open_places_at(code: [Int], at: Int) -> Int {
  require 0 <= at <= code.size

  1 + code[..at].sum() - at
}

// Each node but the root is the child of an earlier one, and no child is missing.
pub spec fn is_tree_code(code: [Int]) -> Bool {
  (every children in code { children >= 0 })
    and code.sum() == code.size - 1
    and every node in 0..code.size { open_places_at(code, node) >= 1 }
}

// What `fault` says of `code` is true.
pub spec fn is_fault_of_code(fault: BadCode, code: [Int]) -> Bool {
  match fault {
    :out_of_range(at) => 0 <= at < code.size and code[at] < 0
    :goes_on(at) => 0 <= at < code.size and is_tree_code(code[..at])
    :ends_early => wants_more_nodes(code)
  }
}

// Some start of `code` is a tree so far, but needs more nodes than the whole code has.
spec fn wants_more_nodes(code: [Int]) -> Bool {
  any end in 0..=code.size {
    open_places_at(code, end) > code.size - end
      and every node in 0..end { code[node] >= 0 and open_places_at(code, node) >= 1 }
  }
}

pub fn check_code(code: [Int]) fails BadCode {
  claim succeeds == is_tree_code(code)
  claim if fails fault { is_fault_of_code(fault, code) }

  var open_places = 1
  for node, children in code {
    invariant open_places == open_places_at(code, node)
    invariant every earlier in 0..node { code[earlier] >= 0 and open_places_at(code, earlier) >= 1 }

    if open_places == 0 { fail :goes_on(node) }
    if children < 0 { fail :out_of_range(node) }
    if children > code.size - node - open_places { fail :ends_early }
    open_places += children - 1
  }

  if open_places > 0 { fail :ends_early }
}

// A node's first child comes straight after it, and each other one after its sibling's subtree.
pub spec fn children_of(code: [Int], node: Int) -> [Int] {
  subtree_roots(code, node + 1, code.get(node) else 0)
}

// Returns where each of `count` subtrees starts, if the first does at `start`.
pub spec fn subtree_roots(code: [Int], start: Int, count: Int) -> [Int] {
  range_list(0, count).map(earlier => after_subtrees(code, start, earlier))
}

// Returns the position after `count` whole subtrees. Reading a node leaves its children to read.
pub spec fn after_subtrees(code: [Int], start: Int, count: Int) -> Int {
  decreases max(code.size - start, 0)
  claim result >= start

  if count <= 0 or not (0 <= start < code.size) { return start }
  after_subtrees(code, start + 1, count - 1 + code[start])
}

pub proof fn subtrees_follow_on(code: [Int], start: Int, count: Int, more: Int) {
  require is_tree_code(code), count >= 0, more >= 0
  decreases max(code.size - start, 0)

  claim after_subtrees(code, after_subtrees(code, start, count), more)
    == after_subtrees(code, start, count + more)

  if count > 0 and 0 <= start < code.size {
    subtrees_follow_on(code, start + 1, count - 1 + code[start], more)
  }
}

pub proof fn child_is_a_node(code: [Int], node: Int, earlier: Int) {
  require is_tree_code(code), 0 <= node < code.size, 0 <= earlier < code[node]

  claim node < after_subtrees(code, node + 1, earlier) < code.size

  subtrees_end_when_full(code, node + 1, earlier)
}

pub proof fn tree_is_one_subtree(code: [Int]) {
  require is_tree_code(code)

  claim after_subtrees(code, 0, 1) == code.size

  subtrees_end_when_full(code, 0, 1)
}

// Each whole subtree fills one place, and the last of those isn't filled until they end.
pub proof fn subtrees_end_when_full(code: [Int], start: Int, count: Int) {
  require is_tree_code(code), 0 <= start <= code.size, 0 <= count <= open_places_at(code, start)
  decreases code.size - start

  spec end = after_subtrees(code, start, count)

  claim start + count <= end <= code.size
  claim open_places_at(code, end) == open_places_at(code, start) - count
  claim every at in start..end {
    open_places_at(code, at) > open_places_at(code, start) - count
  }

  if count > 0 {
    subtrees_end_when_full(code, start + 1, count - 1 + code[start])
  }
}
