// Lists cuts that each remove at least some number of nodes, so that a large tree shrinks in few
// calls. They only save calls. It's the single steps after them that make a tree finished.
//
// A tree can be large by being deep or wide, so there are two kinds: a lift past a stretch of a
// path, and the removal of a run of siblings. Each stops as soon as it's large enough, so a sweep
// has few of them, and a node that's needed is only in the way of some.

import ./cuts { Allowed, Cut, Traced }

// Sweeps the tree in preorder. If `accepted` has just made this tree, the sweep goes on from there.
pub fn large_cuts(tree: Traced, allowed: Allowed, least: Int, accepted: Cut?) -> List<Cut> {
  proved require least >= 1
  proved require if accepted is some(cut) { can_go_on_from(tree, cut) }

  claim every cut in result { allowed.lets_cut(tree, cut) }

  var cuts = List<Cut>(), node = 0
  match accepted {
    none => {}
    some(:lift(top, _)) => node = top
    some(:remove(parent, first, _)) => {
      cuts = runs_of_children(tree, allowed, least, parent, first)
      node = parent + 1
    }
  }

  while node < tree.code.size {
    decreases tree.code.size - node

    if tree.size_of(node) <= least {
      node = tree.ends[node]
      continue
    }

    // Only the last node that a lift passes can have a large subtree beside the path.
    (parent, below) = path_down(tree, least, node)
    cuts.push(:lift(node, below))
    cuts.append(runs_of_children(tree, allowed, least, parent, 0))
    node = parent + 1
  }

  cuts
}

pub spec fn can_go_on_from(tree: Traced, accepted: Cut) -> Bool {
  match accepted {
    :lift(top, _) => 0 <= top
    :remove(parent, first, _) => 0 <= parent < tree.code.size and 0 <= first
  }
}

// Follows the largest children down from `top`, until lifting one there would remove `least` nodes.
// Returns that one's parent, and that one.
fn path_down(tree: Traced, least: Int, top: Int) -> (Int, Int) {
  proved require 0 <= top < tree.code.size and 1 <= least < tree.size_of(top)

  claim top <= result.0 < result.1 < tree.ends[top]

  var parent = top
  loop {
    decreases tree.code.size - parent
    invariant top <= parent < tree.code.size and tree.ends[parent] <= tree.ends[top]
    invariant tree.size_of(top) - tree.size_of(parent) < least

    bounds = tree.child_bounds(parent)
    child = bounds[..tree.code[parent]].max_by(node => tree.size_of(node))
      else panic("lifting a leaf would have removed enough")
    if tree.size_of(top) - tree.size_of(child) >= least { return (parent, child) }
    parent = child
  }
}

// Splits a node's children, from `start` on, into runs that are large enough and may be removed.
fn runs_of_children(
  tree: Traced,
  allowed: Allowed,
  least: Int,
  node: Int,
  start: Int,
) -> List<Cut> {
  proved require 0 <= node < tree.code.size and 0 <= start

  claim every run in result { allowed.lets_cut(tree, run) }

  bounds = tree.child_bounds(node)
  children = tree.code[node]
  var runs = List<Cut>(), first = start
  for last in start..children {
    invariant start <= first <= last and every run in runs { allowed.lets_cut(tree, run) }

    count = last + 1 - first
    if bounds[last + 1] - bounds[first] >= least and allowed.has(children - count) {
      runs.push(:remove(node, first, count))
      first = last + 1
    }
  }

  runs
}
