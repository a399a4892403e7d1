// Decides whether a request describes a tree. A request is a number of nodes, perhaps with a number
// of leaves, or a list of counts in which `counts[k]` says how many nodes have k children.

import ./rotation { is_balanced }

// This is the most items that a list can hold. Memory runs out long before. The claims on what's
// refused write `1 << 48` on purpose, so that a slip here would break them, and not change them
// too.
pub const max_nodes = 1 << 48

// Why no tree fits a request. Only the leaves can be changed without changing how many children
// there are, so a surplus or a shortage is measured in leaves.
pub type Refusal =
  | leaf_surplus(i128)
  | leaf_shortage(i128)
  | negative_count(Int)  // This holds the number of children whose count is negative.
  | too_few_nodes(Int)   // This holds the size that was asked for.
  | too_many_nodes

Refusal is Shown {
  fn text(self) -> Text {
    match self {
      :leaf_surplus(amount) => "the counts have {leaves_text(amount)} too many to form a tree"
      :leaf_shortage(amount) => "the counts have {leaves_text(amount)} too few to form a tree"
      :negative_count(children) =>
        "the count of nodes with {children.with_noun("child", "children")} is negative"
      :too_few_nodes(size) => "a tree needs at least 1 node, but the size is {size}"
      :too_many_nodes => "a tree can't have more than 2^48 nodes"
    }
  }
}

fn leaves_text(amount: i128) -> Text {
  if amount == 1 { "1 leaf" } else { "{amount} leaves" }
}

pub fn check_size(size: Int) fails Refusal {
  claim succeeds == (1 <= size <= 1 << 48)
  claim if fails refusal { is_fault_of_size(refusal, size) }

  if size < 1 { fail :too_few_nodes(size) }
  if size > max_nodes { fail :too_many_nodes }
}

// A tree of the kind and size that were asked for can have from 1 to `most` leaves.
pub fn check_leaves(leaves: Int, most: Int) fails Refusal {
  require most >= 1

  claim succeeds == (1 <= leaves <= most)
  claim if fails refusal { is_fault_of_leaves(refusal, leaves, most) }

  if leaves < 0 { fail :negative_count(0) }
  if leaves == 0 { fail :leaf_shortage(1) }
  if leaves > most { fail :leaf_surplus(leaves - most) }
}

// Returns the number of nodes in a tree with these counts.
pub fn check_counts(counts: [Int]) -> Int fails Refusal {
  claim succeeds == describe_a_tree(counts)
  claim if succeeds { result == counts.sum() and result >= 1 }
  claim if fails refusal { is_fault_of_counts(refusal, counts) }

  if counts.find_where(count => count < 0) is some(children) { fail :negative_count(children) }

  // A number of children is a position in `counts`, and no `Size` is above 2^56. So the places of
  // 2^48 nodes can be too many for an Int, but they fit in an i128.
  var nodes = 0, places: i128 = 1  // The root has a place without being a child.
  for children, count in counts {
    invariant nodes == counts[..children].sum() and nodes <= max_nodes
    invariant 0 <= nodes and 1 <= places <= 1 + (1 << 56) * nodes

    if count > max_nodes - nodes { fail :too_many_nodes }
    prove 0 <= children * count <= (1 << 56) * count
    nodes += count
    places += i128(children) * i128(count)
  }

  if nodes > places { fail :leaf_surplus(nodes - places) }
  if nodes < places { fail :leaf_shortage(places - nodes) }
  nodes
}

// Returns each node's number of children, from the fewest to the most.
pub fn list_nodes(counts: [Int]) -> List<Int> fails Refusal {
  claim succeeds == describe_a_tree(counts)
  claim if fails refusal { is_fault_of_counts(refusal, counts) }
  claim if succeeds { has_counts(result, counts) and is_balanced(result) }
  claim if succeeds { result.size == counts.sum() and result == expanded(counts) }

  var nodes = List<Int>()
  nodes.reserve_exact(check_counts(counts))
  for children, count in counts {
    invariant nodes.size == counts[..children].sum()
    invariant nodes.sum() == range_list(0, children).sum(k => k * counts[k])
    invariant has_counts(nodes, counts[..children])
    invariant nodes == expanded(counts[..children])

    nodes.grow_by(count, children)
  }

  nodes
}

// `child_counts` has each number exactly as often as `counts` says, and has no other numbers.
pub spec fn has_counts(child_counts: [Int], counts: [Int]) -> Bool {
  every children: Int {
    child_counts.count_of(children) == (counts.get(children) else 0)
  }
}

// Returns each number k, `counts[k]` times over, from the smallest to the largest.
pub spec fn expanded(counts: [Int]) -> [Int] {
  claim every number in result { 0 <= number < counts.size }

  last = counts.last() else return []
  expanded(counts[..counts.size - 1]) + range_list(0, last).map(_ => counts.size - 1)
}

pub proof fn expanded_has_counts(counts: [Int], number: Int) {
  claim expanded(counts).count_of(number) == max(counts.get(number) else 0, 0)

  if counts.size > 0 { expanded_has_counts(counts[..counts.size - 1], number) }
}

// Any list with these counts is some order of the one that `expanded` returns.
pub proof fn counts_decide_items(items: [Int], counts: [Int]) {
  require has_counts(items, counts), counts.size <= max_nodes
  require every item in items { 0 <= item <= max_nodes }

  claim is_permutation(items, expanded(counts))

  prove every number in items + expanded(counts) {
    items.count_of(number) == expanded(counts).count_of(number)
  } by {
    expanded_has_counts(counts, number)
  }
}

pub spec fn describe_a_tree(counts: [Int]) -> Bool {
  counts.all(count => count >= 0) and counts.sum() <= 1 << 48 and spare_nodes(counts) == 0
}

pub spec fn is_fault_of_size(refusal: Refusal, size: Int) -> Bool {
  if size < 1 {
    refusal is :too_few_nodes(given) and given == size
  } else {
    refusal is :too_many_nodes
  }
}

// `refusal` says how far `leaves` is from the nearest number from 1 to `most`, unless it's
// negative.
pub spec fn is_fault_of_leaves(refusal: Refusal, leaves: Int, most: Int) -> Bool {
  match refusal {
    :negative_count(children) => leaves < 0 and children == 0
    :leaf_shortage(amount) => 0 <= leaves < 1 and leaves + amount == 1
    :leaf_surplus(amount) => leaves > most and leaves - amount == most
    :too_few_nodes(_) | :too_many_nodes => false
  }
}

// `refusal` names the first thing that's wrong with `counts`, and by exactly how much.
pub spec fn is_fault_of_counts(refusal: Refusal, counts: [Int]) -> Bool {
  if counts.find_where(count => count < 0) is some(first) {
    refusal is :negative_count(children) and children == first
  } else if counts.sum() > 1 << 48 {
    refusal is :too_many_nodes
  } else if spare_nodes(counts) > 0 {
    refusal is :leaf_surplus(amount) and amount == spare_nodes(counts)
  } else {
    refusal is :leaf_shortage(amount) and amount == -spare_nodes(counts)
  }
}

// Every node but the root is a child, so this is 0 for the counts of a tree.
pub spec fn spare_nodes(counts: [Int]) -> Int { counts.sum() - 1 - total_children(counts) }

pub spec fn total_children(counts: [Int]) -> Int {
  range_list(0, counts.size).sum(children => children * counts[children])
}

// Nobody is refused the counts of a tree that exists. `child_counts` has the number of children of
// each of its nodes, in any order.
pub proof fn counts_of_a_tree_are_accepted(child_counts: [Int], counts: [Int]) {
  require is_balanced(child_counts), has_counts(child_counts, counts)
  require child_counts.size <= max_nodes, counts.size <= max_nodes

  claim describe_a_tree(counts) and counts.sum() == child_counts.size

  counts_add_up(child_counts, counts, counts.size)
  prove every children in 0..counts.size { counts[children] == child_counts.count_of(children) }
  prove every children in child_counts { 0 <= children < counts.size } by {
    prove children <= child_counts.sum()
    count_of_positive(child_counts, children)
  }
}

pub proof fn counts_add_up(child_counts: [Int], counts: [Int], limit: Int) {
  require has_counts(child_counts, counts), 0 <= limit <= counts.size <= max_nodes

  claim counts[..limit].sum() == child_counts.count(children => 0 <= children < limit)
  claim range_list(0, limit).sum(children => children * counts[children])
    == sum_below(child_counts, limit)

  if limit > 0 {
    counts_add_up(child_counts, counts, limit - 1)
    prove counts[limit - 1] == child_counts.count_of(limit - 1)
    raising_a_limit_adds(child_counts, limit - 1)
  }
}

proof fn raising_a_limit_adds(child_counts: [Int], limit: Int) {
  require limit >= 0

  claim sum_below(child_counts, limit + 1)
    == sum_below(child_counts, limit) + limit * child_counts.count_of(limit)
}

spec fn sum_below(child_counts: [Int], limit: Int) -> Int {
  child_counts.sum(children => if 0 <= children < limit { children } else { 0 })
}

// Taking away a surplus of leaves, or making up a shortage, leaves nothing over.
pub proof fn changing_the_leaves_mends_counts(counts: [Int]) {
  require counts.size >= 1

  claim spare_nodes(counts.with_item_at(0, counts[0] - spare_nodes(counts))) == 0
}
