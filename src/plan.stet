// Chooses which cut to try next, and knows when no single step is left to try.

import ./cuts { Cut, Traced }

// The numbers of children that a node may have.
pub type Allowed { listed: Set<Int>? }

pub fn Allowed.new(numbers: [Int]?) -> Allowed {
  Allowed { listed: numbers.map(listed => Set.of(listed)) }
}

pub fn Allowed.has(self, children: Int) -> Bool {
  if @listed is some(listed) { listed.has(children) } else { true }
}

pub type Plan {
  pub readonly tree: Traced,
  pub readonly allowed: Allowed,
  cuts: List<Cut>,
  at: Int,            // This is the position in `cuts` to go on from.
  refused: Set<Cut>,  // These cuts of `tree` didn't show the bug.
}

pub fn Plan.new(take tree: Traced, take allowed: Allowed) -> Plan {
  cuts = single_steps(tree, allowed)
  Plan { tree, allowed, cuts, at: 0, refused: Set() }
}

// Returns a cut that hasn't been refused, or none if every allowed single step has been.
pub fn Plan.next(edit self) -> Cut? {
  loop {
    for at in @at..@cuts.size {
      if not @refused.has(@cuts[at]) {
        @at = at
        return @cuts[at]
      }
    }

    if @at == 0 { return none }
    @at = 0
  }
}

pub fn Plan.refuse(edit self, cut: Cut) { @refused.add(cut) }

// Moves on to a smaller tree. The search goes on from where it was, since the steps before that
// have just been refused, and will probably be refused again.
pub fn Plan.accept(edit self, take smaller: Traced) {
  @tree = smaller
  @refused = Set()
  @cuts = single_steps(@tree, @allowed)
}

// Returns each single step that gives an allowed tree, once.
fn single_steps(tree: Traced, allowed: Allowed) -> List<Cut> {
  var steps = List<Cut>()
  for node, children in tree.code {
    if children > 1 and allowed.has(0) { steps.push(:remove(node, 0, children)) }

    bounds = tree.child_bounds(node)
    for at in 0..children {
      steps.push(:lift(node, bounds[at]))
      if allowed.has(children - 1) { steps.push(:remove(node, at, 1)) }
    }
  }

  steps
}
