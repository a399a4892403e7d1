// Helpers that make and count lists of numbers.

// Returns every list of `size` numbers that are each below `bound`.
pub fn all_lists(size: Int, bound: Int) -> List<List<Int>> {
  if size == 0 { return [[]] }
  all_lists(size - 1, bound).flat_map(start => List.filled_by(bound, last => start + [last].list()))
}

// Returns how many nodes have each number of children, up to the largest.
pub fn counts_of(child_counts: [Int]) -> List<Int> {
  most = child_counts.max() else panic("a tree has a root")
  List.filled_by(most + 1, children => child_counts.count(each => each == children))
}
