// Where a draw gets its random numbers.

import random

// A draw asks its source for a series of numbers whose bounds depend only on the request. Trees are
// equally likely if each answer is, whatever the earlier ones were.
pub trait Source {
  // Returns a number from 0 to `bound - 1`.
  below(edit self, bound: Int) -> Int
    require bound >= 1
}

pub random.Rng is Source {
  fn below(edit self, bound: Int) -> Int { random.Rng.below(edit self, bound) }
}

pub fn choose(edit source: any Source, bound: Int) -> Int {
  require bound >= 1

  claim 0 <= result < bound

  answer = source.below(bound)
  if not (0 <= answer < bound) {
    panic("a Source's answer must be from 0 to its bound less 1")
  }

  answer
}

// This is the Fisher-Yates shuffle, in which each order comes from exactly one series of answers.
pub fn shuffle<T>(edit items: [T], edit source: any Source) {
  claim is_permutation(items, old items)

  for last in reverse 1..items.size { items.swap(last, choose(edit source, last + 1)) }
}

// Returns `size` flags, of which `set` are true. Every such list is equally likely.
pub fn shuffled_flags(size: Int, set: Int, edit source: any Source) -> List<Bool> {
  require 0 <= set <= size

  claim result.size == size and result.count(flag => flag) == set

  var flags = List.filled(set, true)
  flags.grow_by(size - set, false)
  shuffle(edit flags, edit source)
  flags
}
