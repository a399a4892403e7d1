// The code for an ordered tree lists how many children each node has, in preorder. It's also known
// as a Łukasiewicz word.

// Why a list isn't the code of a tree.
pub type BadCode =
  | out_of_range(Int)  // This holds the position of a number that no node could have.
  | ends_early         // Some node is still waiting for a child.
  | goes_on(Int)       // This holds the position at which the tree was already whole.

BadCode is Shown {
  fn text(self) -> Text {
    match self {
      :out_of_range(at) => "the number at position {at} of the code is out of range"
      :ends_early => "the code ends before its tree does"
      :goes_on(at) => "the code goes on at position {at}, after its tree has ended"
    }
  }
}

// Each node but the root is the child of an earlier one, and no child is missing.
pub spec fn is_tree_code(code: [Int]) -> Bool {
  (every children in code { children >= 0 })
    and code.sum() == code.size - 1
    and every node in 0..code.size { code[..node].sum() >= node }
}

pub fn check_code(code: [Int]) fails BadCode {
  claim succeeds == is_tree_code(code)

  var open_places = 1
  for node, children in code {
    invariant open_places == 1 + code[..node].sum() - node
    invariant every earlier in 0..node { code[earlier] >= 0 and code[..earlier].sum() >= earlier }

    if open_places == 0 { fail :goes_on(node) }
    if children < 0 { fail :out_of_range(node) }
    if children > code.size - node - open_places { fail :ends_early }
    open_places += children - 1
  }

  if open_places > 0 { fail :ends_early }
}

// A node whose subtree hasn't been read to its end.
type OpenNode { node: Int, children_left: Int }

// Visits each node of a tree after its children, from left to right.
pub fn each_in_postorder<E>(code: [Int], visit: fn(Int) fails E) fails E {
  var path = List<OpenNode>()
  for node, children in code {
    if edit path.last() is some(parent) { parent.children_left -= 1 }
    path.push(OpenNode { node, children_left: children })
    while path.last() is some(last) and last.children_left == 0 {
      visit(last.node)
      path.pop()
    }
  }
}

// Returns what `build` makes of the root, given what it made of each of the root's children.
pub fn fold<T: Owned, E>(code: [Int], build: fn(Int, take List<T>) -> T fails E) -> T fails E {
  var subtrees = List<T>()
  each_in_postorder(code, node => {
    children = subtrees.split_off(subtrees.size - code[node])
    subtrees.push(build(node, children))
  })

  subtrees.pop() else panic("a tree has a root")
}
