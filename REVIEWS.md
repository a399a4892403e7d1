# Reviews

## 2027-01-07, at 337dd3f

**No bug found.**

### What I tried
All of it ran from callers outside the project.

- **Fairness.** All eight draws, on trees of 5 to 9 nodes, 400,000 times from one `Rng` and 400,000
  times from the seeds 0, 1, 2 and so on. Each gave as many different trees as the formulas say, and
  passed a chi-square test.
- **Odd input.** 100,000 each of ordered codes, Prüfer sequences, lists of parents, counts, and sizes
  with leaves, including empty lists, -1, 2^48 + 1 and both ends of `Int`. A model in Python agreed
  with every tree, every refusal of a draw, and which lists were rejected.
- **Shrinking.** 6,000 shrinks of all three kinds, up to about 70 nodes, with checks that contradict
  themselves. The model agreed with all 290,867 calls, and with each result and `is_finished`.
- **Calls to shrink.** 2,400 checks that need two nodes, on 20 shapes of about 100,000 nodes, took at
  most 176 calls. Checks on size, depth, width, parity and 100 given nodes finished within 2 seconds.
- **Your own types.** Folds into optionals and empty records, a fold that fails on a deep tree, shapes
  of nodes that are computed, and `Int`'s ends as a limit and as a number of children.
- **Size.** The benchmark at ten million nodes, and there also 1, 2, 1%, half and the most leaves. Folds
  of trees that are both a million deep and a million wide. Time grew about as the size did.
- **Seeds.** 300 seeds draw the same trees by size and by counts as at 857a6ec and 9c32d1f.
- **README.md's examples** and the demo run, and print what the comments say.

### For the owner to decide
README.md or NOTES.md names each of these gaps, so none is a bug. I tried them, and they could hurt.

1. **A source that has run out gives lopsided trees, with no warning.** If it always answers 0,
   `OrderedTree.draw(6, …)` is always `[1, 4, 0, 0, 0, 0]`, and a labeled tree is always a star. A
   fuzzer with short inputs would test few shapes. Should a source be able to fail?
2. **A size that doesn't fit in memory ends the program.** `OrderedTree.draw(1 << 48, …)` and the binary
   draw stop with "The program ran out of memory" and exit code 102, though one node more is a
   `Refusal`. Should a caller be able to give a lower limit?
3. **A cycle costs memory up to the limit.** A node that's its own child took 764 MB to fail with a
   limit of 100 million. So `Int.max_value()`, given to mean no limit, would use up the memory. I didn't
   run that one.
4. **The natural way to write a fold is quadratic.** With `[a] => :negate(a)`, a deep tree of 40,000
   nodes took 28 seconds, against 3 ms with `take` and `remove`. It built without a warning.
