// Turns any list of n child counts that add up to n - 1 into a tree's code.
//
// Exactly one of the n ways to rotate such a list is a tree's code, which is known as the cycle
// lemma. So each tree comes from exactly n lists, and a fair list gives a fair tree.

import ./preorder { is_tree_code }

// Returns the position that has to come first for `word` to be a tree's code.
pub fn root_position(word: [Int]) -> Int {
  proved require is_balanced(word)

  claim 0 <= result < word.size
  claim every start in 0..word.size { is_tree_code(rotated(word, start)) == (start == result) }

  var root = 0, lowest = 0, height = 0
  for at, children in word {
    invariant height == height_at(word, at) and lowest == height_at(word, root)
    invariant 0 <= root <= at and root < word.size
    invariant every earlier in 0..at { height_at(word, earlier) >= lowest }
    invariant every earlier in 0..root { height_at(word, earlier) > lowest }

    if height < lowest { (root, lowest) = (at, height) }
    height += children - 1
  }

  prove is_first_lowest(word, root)
  prove every start in 0..word.size { is_tree_code(rotated(word, start)) == (start == root) } by {
    rotation_is_tree_at_first_lowest(word, start)
  }

  root
}

// There's one child for each node but the root.
pub spec fn is_balanced(word: [Int]) -> Bool {
  (every children in word { children >= 0 }) and word.sum() == word.size - 1
}

pub spec fn rotated(word: [Int], start: Int) -> [Int] {
  require 0 <= start <= word.size

  word[start..] + word[..start]
}

// How many more children than nodes come before `at`.
spec fn height_at(word: [Int], at: Int) -> Int {
  require 0 <= at <= word.size

  word[..at].sum() - at
}

spec fn is_first_lowest(word: [Int], start: Int) -> Bool {
  0 <= start < word.size
    and (every at in 0..start { height_at(word, at) > height_at(word, start) })
    and every at in start..word.size { height_at(word, at) >= height_at(word, start) }
}

proof fn rotation_is_tree_at_first_lowest(word: [Int], start: Int) {
  require is_balanced(word), 0 <= start < word.size

  claim is_tree_code(rotated(word, start)) == is_first_lowest(word, start)

  spec code = rotated(word, start)
  spec tail = word.size - start
  prove every at in start..word.size {
    height_at(code, at - start) == height_at(word, at) - height_at(word, start)
  }

  prove every at in 0..start {
    height_at(code, at + tail) == height_at(word, at) - height_at(word, start) - 1
  } by {
    height_after_rotation(word, start, at + tail)
  }

  prove if is_first_lowest(word, start) {
    every node in 0..code.size { code[..node].sum() >= node }
  } by {
    prove every node in 0..code.size { code[..node].sum() >= node } by {
      height_after_rotation(word, start, node)
    }
  }
}

proof fn height_after_rotation(word: [Int], start: Int, node: Int) {
  require is_balanced(word), 0 <= start < word.size, 0 <= node < word.size

  claim height_at(rotated(word, start), node) + height_at(word, start)
    == if start + node < word.size {
      height_at(word, start + node)
    } else {
      height_at(word, start + node - word.size) - 1
    }
}
