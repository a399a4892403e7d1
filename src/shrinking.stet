// Shrinks a tree for as long as its user's check says that it still shows a bug.

import ./cuts { Allowed, Traced }
import ./plan { Plan }

pub data Shrunk<Tree: Owned> {
  tree: Tree,          // This is the last tree that the check said yes to.
  origins: List<Int>,  // These are the numbers that its nodes had in the tree that was given.
  calls: Int,
  is_finished: Bool,  // The check said no to every single step that gives an allowed tree.
}

// Why a tree couldn't be shrunk.
pub type BadShrink =
  | limit_too_low(Int)     // This holds the limit.
  | not_allowed(Int, Int)  // This holds the lowest such node, and its number of children.
  | no_bug                 // The check said no to the tree that was given.

BadShrink is Shown {
  fn text(self) -> Text {
    match self {
      :limit_too_low(limit) => "shrinking needs at least 1 call, but the limit is {limit}"
      :not_allowed(node, children) =>
        "node {node} has {children.with_noun("child", "children")}, which isn't allowed"
      :no_bug => "the check says that the tree to shrink doesn't show the bug"
    }
  }
}

pub fn shrink<E>(
  take given: Traced,
  limit: Int,
  numbers: [Int]?,
  check: fn(Traced) -> Bool fails E,
) -> Shrunk<Traced> fails BadShrink | E {
  if limit < 1 { fail BadShrink.limit_too_low(limit) }
  allowed = Allowed.new(numbers)
  if lowest_not_allowed(given, allowed) is some(node) {
    fail BadShrink.not_allowed(given.origins[node], given.code[node])
  }

  if not check(given) { fail BadShrink.no_bug }

  var plan = Plan.new(given, allowed), calls = 1
  var next = plan.next()
  while next is some(cut) and calls < limit {
    smaller = plan.tree.after(cut)
    calls += 1
    if check(smaller) { plan.accept(cut, smaller) } else { plan.refuse(cut) }
    next = plan.next()
  }

  Shrunk { tree: plan.tree, origins: plan.tree.origins, calls, is_finished: next is none }
}

// Of the nodes whose number of children isn't allowed, returns the one with the lowest origin.
fn lowest_not_allowed(tree: Traced, allowed: Allowed) -> Int? {
  var lowest: Int? = none
  for node, children in tree.code {
    if allowed.has(children) { continue }
    if lowest is some(other) and tree.origins[other] <= tree.origins[node] { continue }
    lowest = node
  }

  lowest
}
