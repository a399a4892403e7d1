# Notes

## Open questions
None.

## Rules that must always hold
1. What I get is a tree, with exactly the number of nodes that I asked for.
2. If I give counts, exactly that many nodes have each number of children.
3. Every tree of the kind that I asked for is as likely as any other.
4. Encoding a tree and decoding it gives me the same tree, and folding it gives me that tree in my
   own type.
5. Counts are refused only if no tree has them, or no list could hold it, and I'm told how many
   leaves too many or too few I gave.
6. A draw never starts again, and no tree is too deep for the package.
7. Reading a shape always ends if my functions do, with my tree's exact shape or with a failure that's
   true of my tree. Its time and memory grow only with the smaller of my limit and my tree.
8. If I fold a drawn ordered or binary tree into my own type, and read it back with a limit of its
   size or more, I get the tree that was drawn.
9. A seed draws the same trees as it always has.
10. When I shrink a tree, my check only gets real trees, with allowed numbers of children and true
    origins. Each is made from mine by removing children, or putting a child in its parent's place.
11. The result of shrinking is the last tree that my check said yes to, and it's called finished only
    if my check said no to every single step from it that gives an allowed tree.
12. Shrinking always ends within my limit of calls, whatever my check answers, and no tree is too deep
    for it.
13. If I give a size and a number of leaves, the tree has exactly both, and is as likely as any other
    of its kind that has them.
14. A size and a number of leaves are refused only if the size is below 1 or above 2^48, the number is
    negative, or no tree of that kind and size has that many. I'm told the first of those that applies,
    and a surplus or a shortage is the distance to the nearest number of leaves that such a tree has.

## Other rules
- A draw asks its source for a fixed series of numbers, each below a bound, and never throws a tree
  away. Turning bits into one such number is the source's job, and `random.Rng` redraws a word for
  that with a chance of less than bound / 2^64.
- A source can't fail.
- There's no empty tree, even among binary trees, so a fold always has a result.
- A labeled tree has a root. Forgetting the root of one that was drawn by size gives every unrooted
  tree equally often.
- A binary tree's size counts all of its nodes, and an only child is either a left or a right one.
- A refused draw takes nothing from the source.
- Counts may end with zeros. Empty counts, or all zeros, are one leaf short.
- If counts have several faults, a negative count is reported first, and then a total above 2^48.
- `shape_by_position` asks for a node's children from the last to the first.
- If a tree is too large and also has a negative number of children, the fault that's met first is
  reported.
- A size that's allowed but doesn't fit in memory isn't refused. The program runs out of memory. The
  same goes for a limit that doesn't fit, if the tree is as large or has a cycle.
- The same request to shrink, with the same answers, always gives the same calls and the same result.
- If a check needs just two given nodes, a tree of 100,000 nodes finishes within 1,000 calls, with all
  numbers of children allowed or just 0 and 2.
- Only the answers since a check's last yes count toward being finished. Since that yes it's never
  given the same tree with the same origins twice, but one that it refused before may come again.
- Shrinking is finished even if the last answer that it needed used up the last call.
- An empty list of allowed numbers allows none, so every tree fails.
- A tree that's several steps away may be reached through trees that aren't allowed, as when two of
  four children go and three isn't allowed. The check doesn't get those.
