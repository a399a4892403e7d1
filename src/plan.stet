// Chooses which cut to try next, and knows when no single step is left to try.
//
// It sweeps the tree for cuts of half its size, then of a quarter and so on. After that it goes
// round the single steps until they've all been refused.

import ./cuts { Allowed, Cut, Traced }
import ./large_cuts { large_cuts }

pub type Plan {
  pub readonly tree: Traced,
  pub readonly allowed: Allowed,
  // Each of `cuts` removes this many nodes or more. From 1 down, they're the single steps.
  least: Int,
  cuts: List<Cut>,
  at: Int,            // This is the position in `cuts` to go on from.
  refused: Set<Cut>,  // These cuts of `tree` didn't show the bug.
}

pub fn Plan.new(take tree: Traced, take allowed: Allowed) -> Plan {
  least = tree.code.size / 2
  cuts = cuts_to_try(tree, allowed, least, none)
  Plan { tree, allowed, least, cuts, at: 0, refused: Set() }
}

// Returns a cut that hasn't been refused, or none if every allowed single step has been.
pub fn Plan.next(edit self) -> Cut? {
  loop {
    for at in @at..@cuts.size {
      if not @refused.has(@cuts[at]) {
        @at = at
        return @cuts[at]
      }
    }

    if @least > 1 {
      @least = min(@least, @tree.code.size) / 2
      @cuts = cuts_to_try(@tree, @allowed, @least, none)
    } else if @at == 0 {
      return none
    }

    @at = 0
  }
}

pub fn Plan.refuse(edit self, cut: Cut) { @refused.add(cut) }

// Moves on to the smaller tree that `cut` made. The search goes on from where it was, since the
// cuts before that have just been refused, and would probably be refused again.
pub fn Plan.accept(edit self, cut: Cut, take smaller: Traced) {
  @tree = smaller
  @refused = Set()
  @cuts = cuts_to_try(@tree, @allowed, @least, cut)
  if @least > 1 { @at = 0 }  // A list of large cuts starts at `cut`, but the steps are all listed.
}

fn cuts_to_try(tree: Traced, allowed: Allowed, least: Int, accepted: Cut?) -> List<Cut> {
  if least > 1 { large_cuts(tree, allowed, least, accepted) } else { single_steps(tree, allowed) }
}

// Returns each single step that gives an allowed tree, once.
fn single_steps(tree: Traced, allowed: Allowed) -> List<Cut> {
  var steps = List<Cut>()
  for node, children in tree.code {
    if children > 1 and allowed.has(0) { steps.push(:remove(node, 0, children)) }

    bounds = tree.child_bounds(node)
    for at in 0..children {
      steps.push(:lift(node, bounds[at]))
      if allowed.has(children - 1) { steps.push(:remove(node, at, 1)) }
    }
  }

  steps
}
