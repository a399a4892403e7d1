// A series is the answers that a source gives to one draw, each of which is below its bound. A fair
// source gives every series equally often, so the chance of a tree goes by how many series give it.

pub spec fn is_series(answers: [Int], bounds: [Int]) -> Bool {
  answers.size == bounds.size and every at in 0..bounds.size { 0 <= answers[at] < bounds[at] }
}

pub spec fn same_bounds(count: Int, bound: Int) -> [Int] { range_list(0, count).map(_ => bound) }

// Returns how many series have these bounds and pass a test.
pub spec fn ways(bounds: [Int], passes: fn([Int]) -> Bool) -> Int {
  all_series(bounds).count(passes)
}

pub spec fn all_series(bounds: [Int]) -> [[Int]] {
  claim every answers in result { is_series(answers, bounds) }

  bound = bounds.last() else return [[]]
  all_pairs(all_series(bounds[..bounds.size - 1]), range_list(0, bound).map(answer => [answer]))
}

// Returns each of `starts` followed by each of `ends`.
spec fn all_pairs(starts: [[Int]], ends: [[Int]]) -> [[Int]] {
  starts.flat_map(start => ends.map(end => start + end))
}

// So `ways` leaves out no series, and counts none twice.
pub proof fn each_series_counts_once(bounds: [Int], series: [Int]) {
  require is_series(series, bounds)

  claim ways(bounds, answers => answers == series) == 1

  if bounds.size > 0 {
    spec last = bounds.size - 1
    spec earlier = series[..last]
    spec final = series[last]
    each_series_counts_once(bounds[..last], earlier)
    prove every start in all_series(bounds[..last]) {
      range_list(0, bounds[last]).count(answer => start + [answer] == series)
        == Int(start == earlier)
    } by {
      range_has_each_once(bounds[last], final)
    }

    last_answer_multiplies(
      bounds[..last],
      bounds[last],
      answers => answers == series,
      start => start == earlier,
      1,
    )
  }
}

proof fn range_has_each_once(bound: Int, number: Int) {
  require 0 <= number < bound

  claim range_list(0, bound).count(answer => answer == number) == 1
}

// Each start that `may_pass` has `factor` last answers with which it passes, and others have none.
pub proof fn last_answer_multiplies(
  bounds: [Int],
  last_bound: Int,
  passes: fn([Int]) -> Bool,
  may_pass: fn([Int]) -> Bool,
  factor: Int,
) {
  require every start in all_series(bounds) {
    range_list(0, last_bound).count(answer => passes(start + [answer]))
      == if may_pass(start) { factor } else { 0 }
  }

  claim ways(bounds + [last_bound], passes) == factor * ways(bounds, may_pass)

  spec ends = range_list(0, last_bound).map(answer => [answer])
  count_pairs(all_series(bounds), ends, passes, may_pass, factor)
}

// This is the same for any number of later answers.
pub proof fn later_answers_multiply(
  bounds: [Int],
  later_bounds: [Int],
  passes: fn([Int]) -> Bool,
  may_pass: fn([Int]) -> Bool,
  factor: Int,
) {
  require every start in all_series(bounds) {
    ways(later_bounds, end => passes(start + end)) == if may_pass(start) { factor } else { 0 }
  }

  claim ways(bounds + later_bounds, passes) == factor * ways(bounds, may_pass)

  series_come_in_two_parts(bounds, later_bounds)
  count_pairs(all_series(bounds), all_series(later_bounds), passes, may_pass, factor)
}

// The series that pass fall into `groups` groups, each of which has `each` of them.
pub proof fn groups_add_up(
  bounds: [Int],
  passes: fn([Int]) -> Bool,
  group_of: fn([Int]) -> Int,
  groups: Int,
  each: Int,
) {
  require groups >= 0
  require every group in 0..groups {
    ways(bounds, answers => passes(answers) and group_of(answers) == group) == each
  }

  claim ways(bounds, answers => passes(answers) and 0 <= group_of(answers) < groups)
    == groups * each

  if groups > 0 {
    groups_add_up(bounds, passes, group_of, groups - 1, each)
    last_group_adds(all_series(bounds), passes, group_of, groups - 1)
  }
}

proof fn last_group_adds(
  series: [[Int]],
  passes: fn([Int]) -> Bool,
  group_of: fn([Int]) -> Int,
  last: Int,
) {
  require last >= 0

  claim series.count(answers => passes(answers) and 0 <= group_of(answers) < last + 1)
    == series.count(answers => passes(answers) and 0 <= group_of(answers) < last)
      + series.count(answers => passes(answers) and group_of(answers) == last)
}

proof fn count_pairs(
  starts: [[Int]],
  ends: [[Int]],
  passes: fn([Int]) -> Bool,
  may_pass: fn([Int]) -> Bool,
  factor: Int,
) {
  require every start in starts {
    ends.count(end => passes(start + end)) == if may_pass(start) { factor } else { 0 }
  }

  claim all_pairs(starts, ends).count(passes) == factor * starts.count(may_pass)

  if starts.last() is some(start) {
    spec earlier = starts[..starts.size - 1]
    count_pairs(earlier, ends, passes, may_pass, factor)
    prove starts == earlier + [start]
    prove all_pairs(starts, ends) == all_pairs(earlier, ends) + ends.map(end => start + end)
  }
}

proof fn series_come_in_two_parts(first: [Int], second: [Int]) {
  claim all_series(first + second) == all_pairs(all_series(first), all_series(second))

  if second.last() is some(bound) {
    spec middle = second[..second.size - 1]
    series_come_in_two_parts(first, middle)
    prove (first + second)[..first.size + middle.size] == first + middle
    pairs_regroup(
      all_series(first),
      all_series(middle),
      range_list(0, bound).map(answer => [answer]),
    )
  }
}

proof fn pairs_regroup(a: [[Int]], b: [[Int]], c: [[Int]]) {
  claim all_pairs(all_pairs(a, b), c) == all_pairs(a, all_pairs(b, c))

  if a.last() is some(start) {
    spec earlier = a[..a.size - 1]
    pairs_regroup(earlier, b, c)
    start_regroups(start, b, c)
  }
}

proof fn start_regroups(start: [Int], b: [[Int]], c: [[Int]]) {
  claim all_pairs(b.map(end => start + end), c) == all_pairs(b, c).map(end => start + end)
}
