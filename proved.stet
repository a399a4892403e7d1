// A generic function is proved for the types that it's given. These calls give each draw a source
// that keeps a log, without which the claims about its answers would say nothing.

import ./src/shuffle_laws { shuffle_bounds, shuffled, sorted_flags }
import ./src/source { Logged, Source, answers_between, shuffled_flags, was_asked }

pub fn logged_flags<S: Source>(size: Int, set: Int, edit logged: Logged<S>) -> List<Bool> {
  require 0 <= set <= size
  spec before = (old logged).proof_log()

  claim was_asked(before, logged.proof_log(), shuffle_bounds(size))
  claim result == shuffled(sorted_flags(size, set), answers_between(before, logged.proof_log()))

  shuffled_flags(size, set, edit logged)
}
