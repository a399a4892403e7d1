// Says which order a shuffle makes from its source's answers, and proves that it's fair.

import ./series { all_series, last_answer_multiplies, ways }

// A shuffle of n items asks for a number below n, then one below n - 1, and so on down to 2.
pub spec fn shuffle_bounds(size: Int) -> [Int] {
  range_list(0, max(size - 1, 0)).map(step => size - step)
}

// Each answer picks the item that goes in the last place that isn't settled yet.
pub spec fn shuffled<T: Exact>(items: [T], answers: [Int]) -> [T] {
  claim result.size == items.size and is_permutation(result, items)

  chosen = answers.last() else return items
  earlier = shuffled(items, answers[..answers.size - 1])
  place = items.size - answers.size
  if 0 <= chosen <= place { earlier.swapped(place, chosen) } else { earlier }
}

pub spec fn sorted_flags(size: Int, set: Int) -> [Bool] { range_list(0, size).map(at => at < set) }

// Returns how many ways there are to rearrange `items` by only exchanging equal ones.
pub spec fn symmetries<T: Exact>(items: [T]) -> Int {
  claim result >= 1

  last = items.last() else return 1
  items.count_of(last) * symmetries(items[..items.size - 1])
}

// Every order of some items comes from the same number of series.
pub proof fn orders_are_equally_likely<T: Exact>(items: [T], order: [T]) {
  require is_permutation(order, items)

  claim ways(shuffle_bounds(items.size), answers => shuffled(items, answers) == order)
    == symmetries(items)

  spec steps = max(items.size - 1, 0)
  spec bounds = shuffle_bounds(items.size)
  ways_to_settle(items, order, steps)
  prove every answers in all_series(bounds) {
    agree_from(shuffled(items, answers), order, items.size - steps)
      == (shuffled(items, answers) == order)
  } by {
    last_place_agrees(shuffled(items, answers), order)
  }

  prove symmetries(order[..items.size - steps]) == 1
  symmetries_ignore_order(order, items)
}

spec fn agree_from<T: Exact>(a: [T], b: [T], start: Int) -> Bool {
  0 <= start <= a.size and a.size == b.size and a[start..] == b[start..]
}

// Counts the starts of series after which the settled places are as they are in `order`.
proof fn ways_to_settle<T: Exact>(items: [T], order: [T], steps: Int) {
  require is_permutation(order, items), 0 <= steps <= max(items.size - 1, 0)

  spec unsettled = items.size - steps

  claim symmetries(order)
    == symmetries(order[..unsettled]) * ways(
      shuffle_bounds(items.size)[..steps],
      answers => agree_from(shuffled(items, answers), order, unsettled),
    )

  if steps > 0 {
    spec bounds = shuffle_bounds(items.size)[..steps - 1]
    spec factor = order[..unsettled + 1].count_of(order[unsettled])
    ways_to_settle(items, order, steps - 1)
    prove every start in all_series(bounds) {
      range_list(0, unsettled + 1)
          .count(answer => agree_from(shuffled(items, start + [answer]), order, unsettled))
        == if agree_from(shuffled(items, start), order, unsettled + 1) { factor } else { 0 }
    } by {
      answers_that_settle_a_place(items, order, start, unsettled)
    }

    last_answer_multiplies(
      bounds,
      unsettled + 1,
      answers => agree_from(shuffled(items, answers), order, unsettled),
      start => agree_from(shuffled(items, start), order, unsettled + 1),
      factor,
    )
    prove shuffle_bounds(items.size)[..steps] == bounds + [unsettled + 1]
  }
}

// The answer has to pick a copy of the item that `order` has at `place`.
proof fn answers_that_settle_a_place<T: Exact>(items: [T], order: [T], start: [Int], place: Int) {
  require is_permutation(order, items), place == items.size - start.size - 1, place >= 0

  claim range_list(0, place + 1)
      .count(answer => agree_from(shuffled(items, start + [answer]), order, place))
    == if agree_from(shuffled(items, start), order, place + 1) {
      order[..place + 1].count_of(order[place])
    } else {
      0
    }

  spec so_far = shuffled(items, start)
  spec is_on_course = agree_from(so_far, order, place + 1)
  spec wanted = order[place]
  prove every answer in 0..place + 1 {
    agree_from(shuffled(items, start + [answer]), order, place)
      == (is_on_course and so_far.get(answer) == some(wanted))
  }

  if is_on_course { count_positions(so_far, wanted, place + 1) }
}

proof fn count_positions<T: Exact>(items: [T], wanted: T, end: Int) {
  require 0 <= end <= items.size

  claim range_list(0, end).count(at => items.get(at) == some(wanted))
    == items[..end].count_of(wanted)
}

proof fn last_place_agrees<T: Exact>(a: [T], b: [T]) {
  require is_permutation(a, b)

  claim agree_from(a, b, min(a.size, 1)) == (a == b)
}

pub proof fn symmetries_ignore_order<T: Exact>(a: [T], b: [T]) {
  require is_permutation(a, b)
  decreases a.size

  claim symmetries(a) == symmetries(b)

  if a.last() is some(last) {
    if b.find(last) is some(at) {
      symmetries_without(b, at)
      symmetries_ignore_order(a[..a.size - 1], b.without(at))
    }
  }
}

proof fn symmetries_without<T: Exact>(items: [T], at: Int) {
  require 0 <= at < items.size

  claim symmetries(items) == items.count_of(items[at]) * symmetries(items.without(at))

  spec earlier = items[..items.size - 1]
  if at < earlier.size {
    symmetries_without(earlier, at)
    prove symmetries(items.without(at))
      == items.without(at).count_of(items[earlier.size]) * symmetries(earlier.without(at))
  }
}

// Every way to set some of a list's flags comes from the same number of series.
pub proof fn flags_are_equally_likely(flags: [Bool], set: Int) {
  require flags.count(flag => flag) == set

  spec sorted = sorted_flags(flags.size, set)

  claim ways(shuffle_bounds(flags.size), answers => shuffled(sorted, answers) == flags)
    == symmetries(sorted)

  sorted_flags_are_set(flags.size, set)
  flags_are_set_or_clear(flags)
  flags_are_set_or_clear(sorted)
  orders_are_equally_likely(sorted, flags)
}

pub proof fn sorted_flags_are_set(size: Int, set: Int) {
  require size >= 0, set >= 0

  claim sorted_flags(size, set).count(flag => flag) == min(size, set)

  if size > 0 { sorted_flags_are_set(size - 1, set) }
}

proof fn flags_are_set_or_clear(flags: [Bool]) {
  claim flags.count_of(true) == flags.count(flag => flag)
  claim flags.count_of(false) == flags.size - flags.count(flag => flag)
}
