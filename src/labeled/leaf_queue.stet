// Takes a labeled tree apart by removing its smallest leaf again and again, in linear time overall.
// It only knows how many children each node has, so it serves to read a Prüfer sequence as well as
// to write one.

// Stands for a node that's gone, in place of its number of children.
pub const removed = -1

pub type LeafQueue {
  pub readonly children_left: List<Int>,
  pub readonly leaf: Int?,  // This is the smallest node that has no children left.
  scanned: Int,
}
  claim @leaf == @children_left.find(0)

  // No other leaf is below `scanned`, so the search never has to go back.
  claim 0 <= @scanned <= @children_left.size
  claim @scanned == @children_left.size or (@leaf is some(leaf) and leaf < @scanned)
  claim every node in 0..@scanned { @children_left[node] != 0 or @leaf == node }

pub fn LeafQueue.new(take child_counts: List<Int>) -> LeafQueue {
  claim result.children_left == old child_counts

  (leaf, scanned) = scan(child_counts, 0)
  LeafQueue { children_left: child_counts, leaf, scanned }
}

// Removes the smallest leaf, which is a child of `parent`.
pub fn LeafQueue.remove_leaf(edit self, parent: Int) {
  require @leaf is not none, 0 <= parent < @children_left.size, @children_left[parent] > 0

  claim old @leaf is some(leaf)
    and @children_left == (old @children_left)
      .with_item_at(leaf, removed)
      .with_item_at(parent, old @children_left[parent] - 1)

  leaf = @leaf else panic("there is a leaf to remove")
  @children_left[leaf] = removed
  @children_left[parent] -= 1
  if @children_left[parent] == 0 and parent < @scanned {
    @leaf = parent
  } else {
    (@leaf, @scanned) = scan(@children_left, @scanned)
  }
}

// Returns the first leaf at or after `from`, and where the next search should start.
fn scan(children_left: [Int], from: Int) -> (Int?, Int) {
  for node in from..children_left.size {
    if children_left[node] == 0 { return (node, node + 1) }
  }

  (none, children_left.size)
}

// If every node that's left had a child, there would be at least as many children as such nodes.
pub proof fn some_node_is_a_leaf(children_left: [Int]) {
  require every children in children_left { children >= removed }

  claim children_left.has(0)
    or children_left.sum() + 2 * children_left.count_of(removed) >= children_left.size
}
