// Shrinks a tree for as long as its user's check says that it still shows a bug.

import ./cut_laws { can_cut, code_after, is_step, parent_is_left }
import ./cuts { Allowed, Cut, Traced }
import ./plan { Plan }

pub data Shrunk<Tree: Owned> {
  tree: Tree,          // This is the last tree that the check said yes to.
  origins: List<Int>,  // These are the numbers that its nodes had in the tree that was given.
  calls: Int,
  is_finished: Bool,  // The check said no to every single step that gives an allowed tree.
}

// Why a tree couldn't be shrunk.
pub type BadShrink =
  | limit_too_low(Int)     // This holds the limit.
  | not_allowed(Int, Int)  // This holds the lowest such node, and its number of children.
  | no_bug                 // The check said no to the tree that was given.

BadShrink is Shown {
  fn text(self) -> Text {
    match self {
      :limit_too_low(limit) => "shrinking needs at least 1 call, but the limit is {limit}"
      :not_allowed(node, children) =>
        "node {node} has {children.with_noun("child", "children")}, which isn't allowed"
      :no_bug => "the check says that the tree to shrink doesn't show the bug"
    }
  }
}

pub fn shrink<E>(
  take given: Traced,
  limit: Int,
  numbers: [Int]?,
  check: fn(Traced) -> Bool fails E,
) -> Shrunk<Traced> fails BadShrink | E {
  // The check gets the given tree first, and then only what a cut leaves of its last yes.
  claim before ask(tree, _) {
    is_allowed(tree.code, numbers)
      and if ask called {
        any ask(last, _) returned true {
          is_last_yes(last)
            and any cut: Cut { can_cut(last.code, cut) and tree.is_left_by(last, cut) }
        }
      } else {
        tree == old given
      }
  } except [check]

  // It fails only for the first of these reasons that applies, and then makes no more calls.
  claim before ask(_, _) { not ask failed _ } except [check]
  claim if limit < 1 {
    fails BadShrink.limit_too_low(held) and held == limit and ask never called
  } else if not is_allowed((old given).code, numbers) {
    fails BadShrink.not_allowed(origin, children)
      and is_lowest_not_allowed(old given, numbers, origin, children)
      and ask never called
  } else if ask(old given) returned false {
    fails BadShrink.no_bug and ask.calls.size == 1
  } else {
    fails == (ask failed _)
  } except [check]

  claim ask.calls.size <= max(limit, 0) except [check]
  claim if succeeds {
    result.calls == ask.calls.size
      and is_last_yes(result.tree)
      and result.origins == result.tree.origins
      and if result.is_finished {
        has_no_step_left(result.tree, numbers)
      } else {
        result.calls == limit
      }
  } except [check]

  if limit < 1 { fail BadShrink.limit_too_low(limit) }
  allowed = Allowed.new(numbers)
  if lowest_not_allowed(given, allowed) is some(node) {
    fail BadShrink.not_allowed(given.origins[node], given.code[node])
  }

  if not ask(given, check) { fail BadShrink.no_bug }

  spec rule = allowed
  var plan = Plan.new(given, allowed), calls = 1
  var next = plan.next()
  while next is some(cut) and calls < limit {
    decreases limit - calls
    invariant 1 <= calls <= limit and calls == ask.calls.size
    invariant identical(plan.allowed, rule) and is_allowed(plan.tree.code, numbers)
    invariant is_last_yes(plan.tree) and plan.tree.code.size <= (old given).code.size
    invariant not ask failed _ and not ask(old given) returned false
    invariant every step: Cut {
      if plan.refused.has(step) { was_refused(plan.tree, step) }
    }

    invariant if next is some(step) {
      rule.lets_cut(plan.tree, step)
    } else {
      every step: Cut {
        if is_step(plan.tree.code, step) and rule.lets_cut(plan.tree, step) {
          plan.refused.has(step)
        }
      }
    }

    smaller = plan.tree.after(cut)
    calls += 1
    if ask(smaller, check) { plan.accept(cut, smaller) } else { plan.refuse(cut) }
    next = plan.next()
  }

  prove every step: Cut {
    if is_step(plan.tree.code, step) and is_allowed(code_after(plan.tree.code, step), numbers) {
      rule.lets_cut(plan.tree, step)
    }
  } by {
    parent_is_left(plan.tree.code, step)
  }

  Shrunk { tree: plan.tree, origins: plan.tree.origins, calls, is_finished: next is none }
}

// A claim can't name the calls of a closure, so the user's check is only called through this.
inline fn ask<E>(tree: Traced, check: fn(Traced) -> Bool fails E) -> Bool fails E { check(tree) }

// Each cut leaves a smaller tree, so the last yes is the smallest.
spec fn is_last_yes(tree: Traced) -> Bool {
  ask(tree) returned true and every ask(other, _) returned answer {
    not answer or other == tree or other.code.size > tree.code.size
  }
}

spec fn was_refused(tree: Traced, cut: Cut) -> Bool {
  any ask(smaller, _) returned false { smaller.is_left_by(tree, cut) }
}

// The check said no to every single step from `tree` that gives an allowed tree.
spec fn has_no_step_left(tree: Traced, numbers: [Int]?) -> Bool {
  every step: Cut {
    if is_step(tree.code, step) and is_allowed(code_after(tree.code, step), numbers) {
      was_refused(tree, step)
    }
  }
}

spec fn is_allowed(code: [Int], numbers: [Int]?) -> Bool {
  if numbers is some(listed) {
    every children in code { listed.has(children) }
  }
}

spec fn is_lowest_not_allowed(tree: Traced, numbers: [Int]?, origin: Int, children: Int) -> Bool {
  not is_allowed([children], numbers)
    and (any node in 0..tree.code.size {
      tree.origins[node] == origin and tree.code[node] == children
    })
    and every node in 0..tree.code.size {
      origin <= tree.origins[node] or is_allowed([tree.code[node]], numbers)
    }
}

// Of the nodes whose number of children isn't allowed, returns the one with the lowest origin.
fn lowest_not_allowed(tree: Traced, allowed: Allowed) -> Int? {
  claim if result is some(lowest) {
    0 <= lowest < tree.code.size
      and not allowed.has(tree.code[lowest])
      and every node, children in tree.code {
        allowed.has(children) or tree.origins[lowest] <= tree.origins[node]
      }
  } else {
    every children in tree.code { allowed.has(children) }
  }

  var lowest: Int? = none
  for node, children in tree.code {
    if allowed.has(children) { continue }
    if lowest is some(other) and tree.origins[other] <= tree.origins[node] { continue }
    lowest = node
  }

  lowest
}
