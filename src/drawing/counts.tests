test check_counts {
  [1]          => 1
  [1, 5]       => 6
  [4, 0, 3]    => 7
  [4, 2, 1, 1] => 8
  [1, 0, 0, 0] => 1
}

test "a refusal says how many leaves to remove or add" {
  expect check_counts([6, 0, 3]) fails :leaf_surplus(2)
  expect check_counts([1, 9, 3]) fails :leaf_shortage(3)
  expect check_counts([0, 4]) fails :leaf_shortage(1)
  expect check_counts([]) fails :leaf_shortage(1)
}

test "doing what a refusal says gives the counts of a tree" (leaves: u8, others: List<u8>) {
  var counts = [Int(leaves)].list() + others.map(count => Int(count))
  _ = check_counts(counts) catch refusal {
    match refusal {
      :leaf_surplus(amount) => counts[0] -= Int(amount)
      :leaf_shortage(amount) => counts[0] += Int(amount)
      else => panic("small counts were refused with: {refusal}")
    }
  }

  expect check_counts(counts) == counts.sum()
}

test "numbers out of range are refused, and don't overflow" {
  huge = Int.max_value()
  expect check_counts([2, -1, 1]) fails :negative_count(1)
  expect check_counts([huge, huge, Int.min_value()]) fails :negative_count(2)
  expect check_counts([huge, huge, huge]) fails :too_many_nodes
  expect check_counts([1, max_nodes]) fails :too_many_nodes
  expect check_counts([1, max_nodes - 1]) == max_nodes
  expect check_size(0) fails :too_few_nodes(0)
  expect check_size(-3) fails :too_few_nodes(-3)
  expect check_size(max_nodes + 1) fails :too_many_nodes
}

test "a shortage too large for an Int is still exact" {
  var counts = List.filled(65_538, 0)
  counts[65_537] = max_nodes
  expect check_counts(counts) fails :leaf_shortage(18_446_744_073_709_551_617)
}
