// Draws a labeled tree by drawing its Prüfer sequence.

part of labeled

// Draws one of the labeled trees that have `size` nodes.
pub fn LabeledTree.draw(size: Int, edit source: any Source) -> LabeledTree fails Refusal {
  spec before = (old source).proof_log()

  claim succeeds == (1 <= size <= 1 << 48)
  claim if fails refusal {
    is_fault_of_size(refusal, size) and identical(source, old source)
  }

  claim if succeeds { result.size() == size }
  claim if succeeds and before is not none {
    was_asked(before, source.proof_log(), same_bounds(size - 1, size))
      and result.encode() == answers_between(before, source.proof_log())
  }

  check_size(size)
  var code = List.filled(size - 1, 0)
  for at, edit parent in code {
    invariant if before is not none {
      was_asked(before, source.proof_log(), same_bounds(at, size))
        and code[..at] == answers_between(before, source.proof_log())
    }

    parent = choose(edit source, size)
  }

  from_code(code)
}

// Draws one of the labeled trees in which `counts[k]` nodes have k children.
pub fn LabeledTree.draw_with_counts(counts: [Int], edit source: any Source) -> LabeledTree
    fails Refusal {
  spec before = (old source).proof_log()

  claim succeeds == describe_a_tree(counts)
  claim if fails refusal {
    is_fault_of_counts(refusal, counts) and identical(source, old source)
  }

  claim if succeeds { has_counts(children_in(result.parents()), counts) }
  claim if succeeds { result.size() == counts.sum() }
  claim if succeeds and before is not none {
    was_asked(before, source.proof_log(), bounds_by_counts(counts))
      and result.encode() == code_by_counts(counts, answers_between(before, source.proof_log()))
  }

  // However the counts are dealt out to the nodes, the same number of trees have them.
  var child_counts = list_nodes(counts)
  shuffle(edit child_counts, edit source)
  spec after_nodes = source.proof_log()

  // A Prüfer sequence names each node once for each of its children.
  var code = List<Int>()
  for node, children in child_counts {
    invariant code.size == child_counts[..node].sum() and code == expanded(child_counts[..node])
    invariant every parent in code { 0 <= parent < node }
    invariant every parent in 0..node { code.count_of(parent) == child_counts[parent] }

    code.grow_by(children, node)
  }

  prove code.size + 1 == child_counts.size
  shuffle(edit code, edit source)
  prove every parent in 0..=code.size { code.count_of(parent) == child_counts[parent] }
  proof if before is not none {
    asked_in_turn(
      before,
      after_nodes,
      source.proof_log(),
      shuffle_bounds(counts.sum()),
      shuffle_bounds(counts.sum() - 1),
    )
    prove code == code_by_counts(counts, answers_between(before, source.proof_log()))
  }

  tree = from_code(code)
  prove children_in(tree.parent_of) == child_counts
  tree
}
