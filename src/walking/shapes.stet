// What the ways to read a shape have in common.

// Why the shape of a tree of your own couldn't be read.
pub type BadShape =
  | over_limit(Int)         // This holds the limit.
  | negative_children(Int)  // This holds the number of children that a node said it has.

BadShape is Shown {
  fn text(self) -> Text {
    match self {
      :over_limit(limit) => "the tree has more nodes than the limit of {limit}, or has a cycle"
      :negative_children(count) => "a node says that its number of children is {count}"
    }
  }
}

// A node counts as soon as its parent says that it's there, and before it's fetched. Counting only
// the nodes that have been visited would let wide ones fill memory with their waiting children.
pub fn check_room(limit: Int, found: Int, more: Int) fails BadShape {
  require found == 0 or 0 < found <= limit

  claim succeeds == (found + more <= limit)
  claim if fails fault { fault == :over_limit(limit) }

  if more > limit - found { fail :over_limit(limit) }
}
