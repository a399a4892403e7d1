# Reviews

## 2027-01-07, at 337dd3f

**No bug found.**

### What I tried
All of it ran from callers outside the project.

- **Fairness.** All eight draws, on trees of 5 to 9 nodes, 400,000 times from one `Rng` and 400,000
  times from the seeds 0, 1, 2 and so on. Each gave as many different trees as the formulas say, and
  passed a chi-square test.
- **Odd input.** 100,000 each of ordered codes, Prüfer sequences, lists of parents, counts, and sizes
  with leaves, including empty lists, -1, 2^48 + 1 and both ends of `Int`. A model in Python agreed
  with every tree, every refusal of a draw, and which lists were rejected.
- **Shrinking.** 6,000 shrinks of all three kinds, up to about 70 nodes, with checks that contradict
  themselves. The model agreed with all 290,867 calls, and with each result and `is_finished`.
- **Calls to shrink.** 2,400 checks that need two nodes, on 20 shapes of about 100,000 nodes, took at
  most 176 calls. Checks on size, depth, width, parity and 100 given nodes finished within 2 seconds.
- **Your own types.** Folds into optionals and empty records, a fold that fails on a deep tree, shapes
  of nodes that are computed, and `Int`'s ends as a limit and as a number of children.
- **Size.** The benchmark at ten million nodes, and there also 1, 2, 1%, half and the most leaves. Folds
  of trees that are both a million deep and a million wide. Time grew about as the size did.
- **Seeds.** 300 seeds draw the same trees by size and by counts as at 857a6ec and 9c32d1f.
- **README.md's examples** and the demo run, and print what the comments say.

### For the owner to decide
README.md or NOTES.md names each of these gaps, so none is a bug. I tried them, and they could hurt.

1. **A source that has run out gives lopsided trees, with no warning.** If it always answers 0,
   `OrderedTree.draw(6, …)` is always `[1, 4, 0, 0, 0, 0]`, and a labeled tree is always a star. A
   fuzzer with short inputs would test few shapes. Should a source be able to fail?
2. **A size that doesn't fit in memory ends the program.** `OrderedTree.draw(1 << 48, …)` and the binary
   draw stop with "The program ran out of memory" and exit code 102, though one node more is a
   `Refusal`. Should a caller be able to give a lower limit?
3. **A cycle costs memory up to the limit.** A node that's its own child took 764 MB to fail with a
   limit of 100 million. So `Int.max_value()`, given to mean no limit, would use up the memory. I didn't
   run that one.
4. **The natural way to write a fold is quadratic.** With `[a] => :negate(a)`, a deep tree of 40,000
   nodes took 28 seconds, against 3 ms with `take` and `remove`. It built without a warning.

## 2027-01-07, at 60b1c6b

**No bug found.** This review looked where the one above didn't.

### What I tried
All of it ran outside the project.

- **Shipping a program that uses the package.** After `stet add`, a program with its own sources and a
  claim about a draw passed `stet prove`, `stet prove deps` and `stet release`. Draws also work in a
  constant, on several cores at once, and through `any Source`. A caller can't forge a tree with braces.
- **JavaScript and Wasm.** The tests pass with `--js` and with `--wasm`, including the one for seeds.
  Wasm can't run the test of a source that answers out of range.
- **Fairness at 60 nodes.** For all eight draws, the heights of ten million trees each passed a
  chi-square test against the exact distribution. Ordered trees were tried with 7 leaves and with 53.
- **What a fault says.** Every ordered code, Prüfer sequence and list of parents of up to 6 numbers, in
  range or just outside it, and every binary code of up to 9. All 1.7 million answers and messages were
  true, by a model in Python. README.md's way to decode a usual Prüfer sequence gave the textbook's tree.
- **Other allowed numbers.** Trees of 100,000 nodes with 3 to 100,000 children to a node, and 33 lists
  such as `[0, 3]`, `[0, 255, 256]` and the even numbers. Every shrink finished, within 3 seconds.
- **The promise of 1,000 calls.** A search for the two nodes that cost the most, in 1,200 trees of
  about 100,000 nodes that mix combs, paths, stars and bushes. The worst of 14,400 shrinks took 186.
- **Every limit.** 300 labeled shrinks, run again at each limit up to 400. Each made the same first
  calls, returned the last yes, and was finished exactly when the limit was enough.
- **Your own types.** Trees of a million nodes, from a path to a star, folded into lists, maps, deques,
  boxes, `Frozen` and a JSON-like variant, and read back. Each took under 2 seconds and 250 MB.

### For the owner to decide
README.md names this gap, so it isn't a bug. The four above still stand, as the code is the same.

1. **If a bug needs a large tree, finishing a shrink takes minutes and gains almost nothing.** I drew
   100,000 nodes with seed 1, and checked `tree.size() >= 32_768`, as for a 16-bit count that overflows.
   A labeled tree was down to 32,771 nodes after 300 calls and 0.6 seconds. With no limit to speak of, it
   took 96,745 calls and 287 seconds to finish at 32,768. An ordered tree took 42 seconds. "Finished"
   needs up to three calls for each node that's left, and each is linear, so the time is quadratic.
   Should README.md say that outright, and advise a limit of about 1,000?
