// Decides whether a request describes a tree. A request is a number of nodes, or a list of counts
// in which `counts[k]` says how many nodes have k children.

import ./rotation { is_balanced }

// This is the most items that a list can hold. Memory runs out long before.
pub const max_nodes = 1 << 48

// Why no tree fits a request. Only the leaves can be changed without changing how many children
// there are, so a surplus or a shortage is measured in leaves.
pub type Refusal =
  | leaf_surplus(i128)
  | leaf_shortage(i128)
  | negative_count(Int)  // This holds the number of children whose count is negative.
  | too_few_nodes(Int)   // This holds the size that was asked for.
  | too_many_nodes

Refusal is Shown {
  fn text(self) -> Text {
    match self {
      :leaf_surplus(amount) => "the counts have {leaves_text(amount)} too many to form a tree"
      :leaf_shortage(amount) => "the counts have {leaves_text(amount)} too few to form a tree"
      :negative_count(children) =>
        "the count of nodes with {children.with_noun("child", "children")} is negative"
      :too_few_nodes(size) => "a tree needs at least 1 node, but the size is {size}"
      :too_many_nodes => "a tree can't have more than 2^48 nodes"
    }
  }
}

fn leaves_text(amount: i128) -> Text {
  if amount == 1 { "1 leaf" } else { "{amount} leaves" }
}

pub fn check_size(size: Int) fails Refusal {
  claim succeeds == (1 <= size <= 1 << 48)

  if size < 1 { fail :too_few_nodes(size) }
  if size > max_nodes { fail :too_many_nodes }
}

// Returns the number of nodes in a tree with these counts.
pub fn check_counts(counts: [Int]) -> Int fails Refusal {
  spec is_countable = counts.all(count => count >= 0) and counts.sum() <= 1 << 48
  spec surplus = spare_nodes(counts)

  claim succeeds == (is_countable and surplus == 0)
  claim if succeeds { result == counts.sum() and result >= 1 }
  claim if is_countable and surplus > 0 { fails :leaf_surplus(amount) and amount == surplus }
  claim if is_countable and surplus < 0 { fails :leaf_shortage(amount) and amount == -surplus }

  if counts.find_where(count => count < 0) is some(children) { fail :negative_count(children) }

  var nodes = 0, places: i128 = 1  // The root has a place without being a child.
  for children, count in counts {
    invariant nodes == counts[..children].sum() and nodes <= max_nodes

    if count > max_nodes - nodes { fail :too_many_nodes }
    nodes += count
    places += i128(children) * i128(count)
  }

  if nodes > places { fail :leaf_surplus(nodes - places) }
  if nodes < places { fail :leaf_shortage(places - nodes) }
  nodes
}

// Returns each node's number of children, from the fewest to the most.
pub fn list_nodes(counts: [Int]) -> List<Int> fails Refusal {
  claim succeeds == describe_a_tree(counts)
  claim if succeeds { has_counts(result, counts) and is_balanced(result) }
  claim if succeeds { result.size == counts.sum() }

  var nodes = List<Int>()
  nodes.reserve_exact(check_counts(counts))
  for children, count in counts {
    invariant nodes.size == counts[..children].sum()
    invariant nodes.sum() == range_list(0, children).sum(k => k * counts[k])
    invariant has_counts(nodes, counts[..children])

    nodes.grow_by(count, children)
  }

  nodes
}

// `child_counts` has each number exactly as often as `counts` says, and has no other numbers.
pub spec fn has_counts(child_counts: [Int], counts: [Int]) -> Bool {
  every children: Int {
    child_counts.count_of(children) == (counts.get(children) else 0)
  }
}

pub spec fn describe_a_tree(counts: [Int]) -> Bool {
  counts.all(count => count >= 0) and counts.sum() <= 1 << 48 and spare_nodes(counts) == 0
}

// Every node but the root is a child, so this is 0 for the counts of a tree.
pub spec fn spare_nodes(counts: [Int]) -> Int { counts.sum() - 1 - total_children(counts) }

pub spec fn total_children(counts: [Int]) -> Int {
  range_list(0, counts.size).sum(children => children * counts[children])
}
