// A request that no tree fits is refused, with its first fault and the exact surplus or shortage.
import random
import randomtrees { BinaryTree, LabeledTree, OrderedTree, Refusal }
import ./helpers/by_leaves { binary_code, ordered_code }
import ./helpers/every_series { EverySeries }
import ./helpers/small_trees { all_codes, all_drawings, leaves_in }

test "a refused draw leaves the source alone" {
  var rng = random.new(1), untouched = random.new(1)
  expect OrderedTree.draw(0, edit rng) fails :too_few_nodes(0)
  expect OrderedTree.draw_with_counts([6, 0, 3], edit rng) fails :leaf_surplus(2)
  expect OrderedTree.draw_with_counts([3, 0, 3], edit rng) fails :leaf_shortage(1)
  expect rng.next() == untouched.next()
}

test "a request that no binary tree fits is refused" {
  var rng = random.new(1)
  expect BinaryTree.draw(0, edit rng) fails :too_few_nodes(0)
  expect BinaryTree.draw_with_counts([3, 7, 3], edit rng) fails :leaf_shortage(1)
}

test "a request that no labeled tree fits is refused" {
  var rng = random.new(1)
  expect LabeledTree.draw(0, edit rng) fails :too_few_nodes(0)
  expect LabeledTree.draw_with_counts([5, 1, 0, 1], edit rng) fails :leaf_surplus(2)
}

test "each kind of draw states the surplus or shortage" (only_children: u8, forks: u8, leaves: u8) {
  counts = [Int(leaves), Int(only_children), Int(forks)]
  surplus = Int(leaves) - (Int(forks) + 1)
  if surplus == 0 { return }

  var rng = random.new(1), untouched = random.new(1)
  refusal: Refusal = if surplus > 0 { :leaf_surplus(surplus) } else { :leaf_shortage(-surplus) }
  expect OrderedTree.draw_with_counts(counts, edit rng) fails given and given == refusal
  expect BinaryTree.draw_with_counts(counts, edit rng) fails given and given == refusal
  expect LabeledTree.draw_with_counts(counts, edit rng) fails given and given == refusal
  expect rng.next() == untouched.next()
}

// Expects that `draw` refuses just the numbers of leaves that aren't `possible`, says how far each
// is from the nearest that is, and asks its source for nothing.
fn expect_leaves_refused<T>(possible: [Int], draw: fn(Int, edit EverySeries) -> T fails Refusal) {
  for leaves in 0..20 {
    var series = EverySeries {}
    nearest = possible.min_by(other => (other - leaves).abs()) else panic("some tree has the size")
    if leaves == nearest {
      _ = draw(leaves, edit series)
      continue
    }

    surplus = leaves - nearest
    refusal: Refusal = if surplus > 0 { :leaf_surplus(surplus) } else { :leaf_shortage(-surplus) }
    expect draw(leaves, edit series) fails given and given == refusal
    expect series.asked == 0
  }
}

test "a number of leaves that no ordered tree has is refused, with the distance to the nearest" {
  size = each(1..=8)
  expect_leaves_refused(
    all_codes(size).map(code => leaves_in(code)),
    (leaves, edit series) => OrderedTree.draw_with_leaves(size, leaves, edit series),
  )
}

test "a number of leaves that no binary tree has is refused, with the distance to the nearest" {
  size = each(1..=8)
  expect_leaves_refused(
    all_drawings(size).map(picture => picture.count("(..)")),
    (leaves, edit series) => BinaryTree.draw_with_leaves(size, leaves, edit series),
  )
}

test "an ordered tree is refused for the first reason that applies" {
  expect ordered_code(5, 5) fails :leaf_surplus(1)
  expect ordered_code(5, 9) fails :leaf_surplus(5)
  expect ordered_code(1, 2) fails :leaf_surplus(1)
  expect ordered_code(5, 0) fails :leaf_shortage(1)
  expect ordered_code(5, -1) fails :negative_count(0)
  expect ordered_code(0, -1) fails :too_few_nodes(0)
  expect ordered_code((1 << 48) + 1, 0) fails :too_many_nodes
}

test "extreme numbers for an ordered tree are refused, and don't overflow" {
  (least, most) = (Int.min_value(), Int.max_value())
  expect ordered_code(least, most) fails :too_few_nodes(size) and size == least
  expect ordered_code(most, least) fails :too_many_nodes
  expect ordered_code(1 << 48, least) fails :negative_count(0)
  expect ordered_code(1 << 48, 1 << 48) fails :leaf_surplus(1)
  expect ordered_code(1, most) fails :leaf_surplus(amount) and amount == most - 1
}

test "a binary tree is refused for the first reason that applies" {
  expect binary_code(5, 4) fails :leaf_surplus(1)
  expect binary_code(6, 6) fails :leaf_surplus(3)
  expect binary_code(5, 0) fails :leaf_shortage(1)
  expect binary_code(5, -1) fails :negative_count(0)
  expect binary_code(0, -1) fails :too_few_nodes(0)
  expect binary_code((1 << 48) + 1, 0) fails :too_many_nodes
}

test "extreme numbers for a binary tree are refused, and don't overflow" {
  (least, most) = (Int.min_value(), Int.max_value())
  expect binary_code(least, most) fails :too_few_nodes(size) and size == least
  expect binary_code(most, least) fails :too_many_nodes
  expect binary_code(1 << 48, least) fails :negative_count(0)
  expect binary_code(1 << 48, (1 << 47) + 1) fails :leaf_surplus(1)
  expect binary_code(1, most) fails :leaf_surplus(amount) and amount == most - 1
}
