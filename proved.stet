// Proves that every tree is equally likely. Its part, ending.stet, proves that calls end.
//
// There are two steps for each kind of draw. The first is the real draw. It asks its source for a
// series of numbers whose bounds depend only on the request, and returns the tree that a spec
// function makes of the answers. The draws' own claims say that of any source that keeps a log. A
// generic function is only proved for the types that it's given, so the calls here are what stop
// those claims from being empty.
//
// The second step counts series. Any two trees that fit the request come from the same number of
// them, which isn't 0. A fair source gives each series equally often, and so each tree too.

part ending

import random
import ./src/binary/binary { BinaryTree }
import ./src/binary/binary_laws
import ./src/drawing/counts {
  counts_decide_items, counts_of_a_tree_are_accepted, has_counts, Refusal,
}
import ./src/drawing/series { each_series_counts_once, same_bounds, ways }
import ./src/drawing/shuffle_laws { shuffle_bounds }
import ./src/drawing/source { Logged, Source, answers_between, was_asked }
import ./src/labeled/labeled { LabeledTree }
import ./src/labeled/labeled_laws
import ./src/ordered/ordered { OrderedTree }
import ./src/ordered/ordered_laws

pub fn ordered_by_size<S: Source>(size: Int, edit logged: Logged<S>) -> OrderedTree fails Refusal {
  spec before = (old logged).proof_log()

  claim if succeeds {
    was_asked(before, logged.proof_log(), shuffle_bounds(2 * (size - 1)))
      and result.encode()
        == ordered_laws.code_by_size(size, answers_between(before, logged.proof_log()))
  }

  OrderedTree.draw(size, edit logged)
}

pub proof fn ordered_by_size_is_fair(size: Int, a: OrderedTree, b: OrderedTree) {
  require a.size() == size, b.size() == size

  spec bounds = shuffle_bounds(2 * (size - 1))
  spec a_code = a.encode()
  spec b_code = b.encode()

  claim ways(bounds, answers => ordered_laws.code_by_size(size, answers) == a_code)
    == ways(bounds, answers => ordered_laws.code_by_size(size, answers) == b_code)
    > 0

  ordered_laws.ways_by_size(size, a_code)
  ordered_laws.ways_by_size(size, b_code)
}

pub fn ordered_by_counts<S: Source>(counts: [Int], edit logged: Logged<S>) -> OrderedTree
    fails Refusal {
  spec before = (old logged).proof_log()

  claim if succeeds {
    was_asked(before, logged.proof_log(), shuffle_bounds(counts.sum()))
      and result.encode()
        == ordered_laws.code_by_counts(counts, answers_between(before, logged.proof_log()))
  }

  OrderedTree.draw_with_counts(counts, edit logged)
}

pub proof fn ordered_by_counts_is_fair(counts: List<Int>, a: OrderedTree, b: OrderedTree) {
  require has_counts(a.encode(), counts), has_counts(b.encode(), counts), counts.size <= 1 << 48

  spec bounds = shuffle_bounds(counts.sum())
  spec a_code = a.encode()
  spec b_code = b.encode()

  claim ways(bounds, answers => ordered_laws.code_by_counts(counts, answers) == a_code)
    == ways(bounds, answers => ordered_laws.code_by_counts(counts, answers) == b_code)
    > 0

  counts_of_a_tree_are_accepted(a_code, counts)
  counts_of_a_tree_are_accepted(b_code, counts)
  ordered_laws.ways_by_counts(counts, a_code)
  ordered_laws.ways_by_counts(counts, b_code)
}

pub fn ordered_by_leaves<S: Source>(size: Int, leaves: Int, edit logged: Logged<S>) -> OrderedTree
    fails Refusal {
  spec before = (old logged).proof_log()

  claim if succeeds {
    was_asked(before, logged.proof_log(), ordered_laws.bounds_by_leaves(size))
      and result.encode()
        == ordered_laws.code_by_leaves(size, leaves, answers_between(before, logged.proof_log()))
  }

  OrderedTree.draw_with_leaves(size, leaves, edit logged)
}

pub proof fn ordered_by_leaves_is_fair(size: Int, leaves: Int, a: OrderedTree, b: OrderedTree) {
  require a.size() == size, a.encode().count_of(0) == leaves
  require b.size() == size, b.encode().count_of(0) == leaves

  spec bounds = ordered_laws.bounds_by_leaves(size)
  spec a_code = a.encode()
  spec b_code = b.encode()

  claim ways(bounds, answers => ordered_laws.code_by_leaves(size, leaves, answers) == a_code)
    == ways(bounds, answers => ordered_laws.code_by_leaves(size, leaves, answers) == b_code)
    > 0

  ordered_laws.ways_by_leaves(size, leaves, a_code)
  ordered_laws.ways_by_leaves(size, leaves, b_code)
}

pub fn binary_by_size<S: Source>(size: Int, edit logged: Logged<S>) -> BinaryTree fails Refusal {
  spec before = (old logged).proof_log()

  claim if succeeds {
    was_asked(before, logged.proof_log(), shuffle_bounds(2 * size))
      and result.encode()
        == binary_laws.code_by_size(size, answers_between(before, logged.proof_log()))
  }

  BinaryTree.draw(size, edit logged)
}

pub proof fn binary_by_size_is_fair(size: Int, a: BinaryTree, b: BinaryTree) {
  require a.size() == size, b.size() == size

  spec bounds = shuffle_bounds(2 * size)
  spec a_code = a.encode()
  spec b_code = b.encode()

  claim ways(bounds, answers => binary_laws.code_by_size(size, answers) == a_code)
    == ways(bounds, answers => binary_laws.code_by_size(size, answers) == b_code)
    > 0

  binary_laws.ways_by_size(size, a_code)
  binary_laws.ways_by_size(size, b_code)
}

pub fn binary_by_counts<S: Source>(counts: [Int; 3], edit logged: Logged<S>) -> BinaryTree
    fails Refusal {
  spec before = (old logged).proof_log()

  claim if succeeds {
    was_asked(before, logged.proof_log(), binary_laws.bounds_by_counts(counts))
      and result.encode()
        == binary_laws.code_by_counts(counts, answers_between(before, logged.proof_log()))
  }

  BinaryTree.draw_with_counts(counts, edit logged)
}

pub proof fn binary_by_counts_is_fair(counts: [Int; 3], a: BinaryTree, b: BinaryTree) {
  require has_counts(binary.children_in(a.encode()), counts)
  require has_counts(binary.children_in(b.encode()), counts)

  spec bounds = binary_laws.bounds_by_counts(counts)
  spec a_code = a.encode()
  spec b_code = b.encode()

  claim ways(bounds, answers => binary_laws.code_by_counts(counts, answers) == a_code)
    == ways(bounds, answers => binary_laws.code_by_counts(counts, answers) == b_code)
    > 0

  // Both trees have the size that the counts add up to.
  counts_of_a_tree_are_accepted(binary.children_in(a_code), counts)
  counts_of_a_tree_are_accepted(binary.children_in(b_code), counts)
  binary_laws.ways_by_counts(counts, a_code)
  binary_laws.ways_by_counts(counts, b_code)
}

pub fn binary_by_leaves<S: Source>(size: Int, leaves: Int, edit logged: Logged<S>) -> BinaryTree
    fails Refusal {
  spec before = (old logged).proof_log()

  claim if succeeds {
    was_asked(before, logged.proof_log(), binary_laws.bounds_by_leaves(size, leaves))
      and result.encode()
        == binary_laws.code_by_leaves(size, leaves, answers_between(before, logged.proof_log()))
  }

  BinaryTree.draw_with_leaves(size, leaves, edit logged)
}

pub proof fn binary_by_leaves_is_fair(size: Int, leaves: Int, a: BinaryTree, b: BinaryTree) {
  require a.size() == size, binary.children_in(a.encode()).count_of(0) == leaves
  require b.size() == size, binary.children_in(b.encode()).count_of(0) == leaves

  spec bounds = binary_laws.bounds_by_leaves(size, leaves)
  spec a_code = a.encode()
  spec b_code = b.encode()

  claim ways(bounds, answers => binary_laws.code_by_leaves(size, leaves, answers) == a_code)
    == ways(bounds, answers => binary_laws.code_by_leaves(size, leaves, answers) == b_code)
    > 0

  binary_laws.ways_by_leaves(size, leaves, a_code)
  binary_laws.ways_by_leaves(size, leaves, b_code)
}

pub fn labeled_by_size<S: Source>(size: Int, edit logged: Logged<S>) -> LabeledTree fails Refusal {
  spec before = (old logged).proof_log()

  claim if succeeds {
    was_asked(before, logged.proof_log(), same_bounds(size - 1, size))
      and result.encode() == answers_between(before, logged.proof_log())
  }

  LabeledTree.draw(size, edit logged)
}

pub proof fn labeled_by_size_is_fair(size: Int, tree: LabeledTree) {
  require tree.size() == size

  spec bounds = same_bounds(size - 1, size)
  spec code = tree.encode()

  claim ways(bounds, answers => answers == code) == 1

  each_series_counts_once(bounds, code)
}

pub fn labeled_by_counts<S: Source>(counts: [Int], edit logged: Logged<S>) -> LabeledTree
    fails Refusal {
  spec before = (old logged).proof_log()

  claim if succeeds {
    was_asked(before, logged.proof_log(), labeled_laws.bounds_by_counts(counts))
      and result.encode()
        == labeled_laws.code_by_counts(counts, answers_between(before, logged.proof_log()))
  }

  LabeledTree.draw_with_counts(counts, edit logged)
}

pub proof fn labeled_by_counts_is_fair(counts: List<Int>, a: LabeledTree, b: LabeledTree) {
  spec a_children = labeled.children_in(a.parents())
  spec b_children = labeled.children_in(b.parents())

  require has_counts(a_children, counts), has_counts(b_children, counts), counts.size <= 1 << 48

  spec bounds = labeled_laws.bounds_by_counts(counts)
  spec a_code = a.encode()
  spec b_code = b.encode()

  claim ways(bounds, answers => labeled_laws.code_by_counts(counts, answers) == a_code)
    == ways(bounds, answers => labeled_laws.code_by_counts(counts, answers) == b_code)
    > 0

  // The numbers of children of `a` are some order of the list that a draw shuffles first.
  labeled.code_names_parents(a)
  counts_of_a_tree_are_accepted(a_children, counts)
  counts_decide_items(a_children, counts)
  labeled_laws.ways_by_counts(counts, a_children, a_code)

  // So are those of `b`.
  labeled.code_names_parents(b)
  counts_of_a_tree_are_accepted(b_children, counts)
  counts_decide_items(b_children, counts)
  labeled_laws.ways_by_counts(counts, b_children, b_code)
}

// As a source, an Rng gives just the number that it would by itself, and moves on just as far.
pub fn rng_is_passed_on(edit source: random.Rng, edit twin: random.Rng, bound: Int) -> (Int, Int) {
  require bound >= 1

  claim if identical(old source, old twin) { result.0 == result.1 and identical(source, twin) }

  (Source.below(edit source, bound), random.Rng.below(edit twin, bound))
}
