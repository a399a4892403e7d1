// Where a draw gets its random numbers.

import random
import ./series { is_series }
import ./shuffle_laws { shuffle_bounds, shuffled, sorted_flags }

// A draw asks its source for a series of numbers whose bounds depend only on the request. Trees are
// equally likely if each answer is, whatever the earlier ones were.
pub trait Source {
  // Returns a number from 0 to `bound - 1`.
  below(edit self, bound: Int) -> Int
    require bound >= 1
    claim if (old self).proof_log() is some(before) {
      @proof_log() == some(before.with_answer(bound, result))
    }

  // This is only for proofs, so leave it out of a source of your own. They can't name the calls of
  // `below`, so they're about a source that notes those here, as `Logged` does for any other.
  spec proof_log(self) -> Log? { none }
}

pub random.Rng is Source {
  fn below(edit self, bound: Int) -> Int { random.Rng.below(edit self, bound) }
}

// What a source has been asked, and what it answered.
pub spec data Log { bounds: List<Int>, answers: List<Int> }

spec fn Log.with_answer(self, bound: Int, answer: Int) -> Log {
  Log { bounds: @bounds + [bound], answers: @answers + [answer] }
}

// Between `before` and `after`, a source was asked for just these bounds, and kept below them.
pub spec fn was_asked(before: Log?, after: Log?, bounds: [Int]) -> Bool {
  before is some(first)
    and after is some(last)
    and last.bounds == first.bounds + bounds
    and last.answers == first.answers + answers_between(before, after)
    and is_series(answers_between(before, after), bounds)
}

pub spec fn answers_between(before: Log?, after: Log?) -> [Int] {
  if before is some(first) and after is some(last) and first.answers.size <= last.answers.size {
    last.answers[first.answers.size..]
  } else {
    []
  }
}

pub proof fn asked_in_turn(before: Log?, between: Log?, after: Log?, first: [Int], second: [Int]) {
  require was_asked(before, between, first), was_asked(between, after, second)

  claim was_asked(before, after, first + second)
  claim answers_between(before, after)
    == answers_between(before, between) + answers_between(between, after)
}

// Gives the answers of any other source. A draw can't tell the two apart, since no code can read a
// log, so what it does with a source that has one is what it does with every source.
pub type Logged<S: Source> { inner: S, so_far: ProofOnly<Log> }

pub Logged<S: Source> is Source {
  fn below(edit self, bound: Int) -> Int {
    answer = @inner.below(bound)
    @so_far = proof_only(@so_far.with_answer(bound, answer))
    answer
  }

  spec fn proof_log(self) -> Log? { @so_far }
}

pub fn choose(edit source: any Source, bound: Int) -> Int {
  require bound >= 1

  claim 0 <= result < bound
  claim if (old source).proof_log() is some(before) {
    source.proof_log() == some(before.with_answer(bound, result))
  }

  answer = source.below(bound)
  if not (0 <= answer < bound) {
    panic("a Source's answer must be from 0 to its bound less 1")
  }

  answer
}

// This is the Fisher-Yates shuffle, in which each order comes from exactly one series of answers.
pub fn shuffle<T>(edit items: [T], edit source: any Source) {
  spec before = (old source).proof_log()

  claim is_permutation(items, old items)
  claim if before is not none {
    was_asked(before, source.proof_log(), shuffle_bounds(items.size))
      and identical(items, shuffled(old items, answers_between(before, source.proof_log())))
  }

  spec var answers = List<Int>()
  for last in reverse 1..items.size {
    invariant answers.size == max(items.size - last, 0)
    invariant is_series(answers, shuffle_bounds(items.size)[..answers.size])
    invariant identical(items, shuffled(old items, answers))
    invariant if before is some(log) {
      source.proof_log() == some(Log {
        bounds: log.bounds + shuffle_bounds(items.size)[..answers.size],
        answers: log.answers + answers,
      })
    }

    chosen = choose(edit source, last + 1)
    items.swap(last, chosen)
    spec answers = answers + [chosen]
  }
}

// Returns `size` flags, of which `set` are true. Every such list is equally likely.
pub fn shuffled_flags(size: Int, set: Int, edit source: any Source) -> List<Bool> {
  require 0 <= set <= size

  spec before = (old source).proof_log()

  claim result.size == size and result.count(flag => flag) == set
  claim if before is not none {
    was_asked(before, source.proof_log(), shuffle_bounds(size))
      and result == shuffled(sorted_flags(size, set), answers_between(before, source.proof_log()))
  }

  var flags = List.filled(set, true)
  flags.grow_by(size - set, false)
  prove flags == sorted_flags(size, set)
  shuffle(edit flags, edit source)
  flags
}
