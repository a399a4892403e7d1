# Notes

## Open questions
None.

## Rules that must always hold
1. What I draw is a tree, with exactly the size, the size and leaves, or the counts that I asked for.
   It's as likely as any other of its kind that has them.
2. A request is refused only if no tree of that kind fits it, a number in it is negative, or it has
   more than 2^48 nodes. I'm told the first fault, and a size is checked before its leaves. A surplus
   or a shortage is how many leaves too many or too few I gave, measured to the nearest number that
   fits the rest of my request.
3. A draw never starts again, and a seed draws the same trees as it always has.
4. No tree is too deep for any call of the package.
5. Encoding a tree and decoding it gives me the same tree, and folding it gives me that tree in my
   own type. If it's ordered or binary, reading that back with a limit of its size or more gives me
   the same tree too.
6. Reading a shape always ends if my functions do, with my tree's exact shape or with a failure that's
   true of my tree. Its time and memory grow only with the smaller of my limit and my tree.
7. When I shrink a tree, my check only gets real trees, with allowed numbers of children and true
   origins. Each is made from mine by removing children, or putting a child in its parent's place.
8. Shrinking always ends within my limit of calls, whatever my check answers. The result is the last
   tree that my check said yes to, and it's called finished only if my check said no to every single
   step from it that gives an allowed tree.

## Other rules
- Turning bits into a number below a bound is the source's job. `random.Rng` redraws a word for that
  with a chance of less than bound / 2^64, which doesn't start the draw again.
- There's no empty tree, even among binary trees, so a fold always has a result.
- Forgetting the root of a labeled tree that was drawn by size gives every unrooted tree equally often.
- Counts may end with zeros. Empty counts, or all zeros, are one leaf short.
- `shape_by_position` asks for a node's children from the last to the first.
- If a tree is too large and also has a negative number of children, the fault that's met first is
  reported.
- Only the answers since a check's last yes count toward being finished. Since that yes it's never
  given the same tree with the same origins twice, but one that it refused before may come again.
- Shrinking is finished even if the last answer that it needed used up the last call.
- An empty list of allowed numbers allows none, so every tree fails.
- A tree that's several steps away may be reached through trees that aren't allowed, as when two of
  four children go and three isn't allowed. The check doesn't get those.
