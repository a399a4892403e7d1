// Chooses which cut to try next, and knows when no single step is left to try.
//
// It sweeps the tree for cuts of half its size, then of a quarter and so on. After that it goes
// round the single steps until they've all been refused.

import ./cut_laws { is_step }
import ./cuts { Allowed, Cut, Traced }
import ./large_cuts { can_go_on_from, large_cuts }

type LargeSize = Int where it > 1

type Phase =
  | sweeping(LargeSize)  // This holds the fewest nodes that a cut removes.
  | stepping             // Only single steps are tried.

// A cut of one node isn't large, so that's where the single steps take over.
fn phase_for(least: Int) -> Phase {
  if least > 1 { :sweeping(least) } else { :stepping }
}

pub type Plan {
  pub readonly tree: Traced,
  pub readonly allowed: Allowed,
  phase: Phase,
  cuts: List<Cut>,
  at: Int,                         // This is the position in `cuts` to go on from.
  pub readonly refused: Set<Cut>,  // These cuts of `tree` didn't show the bug.
}
  claim 0 <= @at and every cut in @cuts { @allowed.lets_cut(@tree, cut) }
  claim if @phase is :stepping { has_every_step(@cuts, @tree, @allowed) }

pub fn Plan.new(take tree: Traced, take allowed: Allowed) -> Plan {
  claim identical(result.tree, old tree) and identical(result.allowed, old allowed)
  claim every cut: Cut { not result.refused.has(cut) }

  phase = phase_for(tree.code.size / 2)
  cuts = cuts_to_try(tree, allowed, phase, none)
  Plan { tree, allowed, phase, cuts, at: 0, refused: Set() }
}

// Returns a cut that hasn't been refused, or none if every allowed single step has been.
pub fn Plan.next(edit self) -> Cut? {
  claim identical(@tree, old @tree) and identical(@allowed, old @allowed)
  claim identical(@refused, old @refused)
  claim if result is some(cut) {
    @allowed.lets_cut(@tree, cut)
  } else {
    every step: Cut {
      if is_step(@tree.code, step) and @allowed.lets_cut(@tree, step) { @refused.has(step) }
    }
  }

  loop {
    decreases (if @phase is :sweeping(least) { least } else { 1 }, @at)
    invariant 0 <= @at and every cut in @cuts { @allowed.lets_cut(@tree, cut) }
    invariant if @phase is :stepping { has_every_step(@cuts, @tree, @allowed) }

    for at in @at..@cuts.size {
      if not @refused.has(@cuts[at]) {
        @at = at
        return @cuts[at]
      }
    }

    match @phase {
      :sweeping(least) => {
        @phase = phase_for(min(least, @tree.code.size) / 2)
        @cuts = cuts_to_try(@tree, @allowed, @phase, none)
      }
      :stepping => if @at == 0 { return none }
    }

    @at = 0
  }
}

pub fn Plan.refuse(edit self, cut: Cut) { @refused.add(cut) }

// Moves on to the smaller tree that `cut` made. The search goes on from where it was, since the
// cuts before that have just been refused, and would probably be refused again.
pub fn Plan.accept(edit self, cut: Cut, take smaller: Traced) {
  proved require can_go_on_from(smaller, cut)

  claim identical(@tree, old smaller) and identical(@allowed, old @allowed)
  claim every other: Cut { not @refused.has(other) }

  @tree = smaller
  @refused = Set()
  @cuts = cuts_to_try(@tree, @allowed, @phase, cut)

  // A list of large cuts starts at `cut`, but the steps are all listed.
  if @phase is :sweeping(_) { @at = 0 }
}

fn cuts_to_try(tree: Traced, allowed: Allowed, phase: Phase, accepted: Cut?) -> List<Cut> {
  proved require if accepted is some(cut) { can_go_on_from(tree, cut) }

  claim every cut in result { allowed.lets_cut(tree, cut) }
  claim if phase is :stepping { has_every_step(result, tree, allowed) }

  match phase {
    :sweeping(least) => large_cuts(tree, allowed, least, accepted)
    :stepping => single_steps(tree, allowed)
  }
}

// Returns each single step that gives an allowed tree, once.
fn single_steps(tree: Traced, allowed: Allowed) -> List<Cut> {
  claim every step in result { allowed.lets_cut(tree, step) }
  claim has_every_step(result, tree, allowed)

  var steps = List<Cut>()
  for node, children in tree.code {
    invariant every step: Cut {
      if node_of(step) < node and is_step(tree.code, step) and allowed.lets_cut(tree, step) {
        steps.has(step)
      }
    }

    if children > 1 and allowed.has(0) { steps.push(:remove(node, 0, children)) }

    bounds = tree.child_bounds(node)
    for at in 0..children {
      invariant every earlier in 0..at { steps.has(:lift(node, bounds[earlier])) }
      invariant every step: Cut {
        if step is :remove(parent, earlier, 1)
            and parent == node
            and 0 <= earlier < at
            and allowed.has(children - 1) {
          steps.has(step)
        }
      }

      steps.push(:lift(node, bounds[at]))
      if allowed.has(children - 1) { steps.push(:remove(node, at, 1)) }
    }
  }

  steps
}

spec fn has_every_step(cuts: [Cut], tree: Traced, allowed: Allowed) -> Bool {
  every step: Cut {
    if is_step(tree.code, step) and allowed.lets_cut(tree, step) { cuts.has(step) }
  }
}

spec fn node_of(cut: Cut) -> Int {
  match cut {
    :remove(node, _, _) | :lift(node, _) => node
  }
}
