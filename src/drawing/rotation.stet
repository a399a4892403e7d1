// Turns any list of n child counts that add up to n - 1 into a tree's code.
//
// Exactly one of the n ways to rotate such a list is a tree's code, which is known as the cycle
// lemma. So each tree comes from exactly n lists, and a fair list gives a fair tree.

import ../walking/preorder { is_tree_code, open_places_at }
import ./series { all_series, groups_add_up, ways }

// Returns the position that has to come first for `word` to be a tree's code.
pub fn root_position(word: [Int]) -> Int {
  proved require is_balanced(word)

  claim 0 <= result < word.size
  claim every start in 0..word.size { is_tree_code(rotated(word, start)) == (start == result) }
  claim result == root_in(word)

  // The root is the first node that has the fewest open places before it, which may be below 0.
  var root = 0, lowest = 1, open_places = 1
  for at, children in word {
    invariant open_places == open_places_at(word, at) and lowest == open_places_at(word, root)
    invariant 0 <= root <= at and root < word.size
    invariant every earlier in 0..at { open_places_at(word, earlier) >= lowest }
    invariant every earlier in 0..root { open_places_at(word, earlier) > lowest }

    if open_places < lowest { (root, lowest) = (at, open_places) }
    open_places += children - 1
  }

  prove is_first_lowest(word, root)
  prove every start in 0..word.size { is_tree_code(rotated(word, start)) == (start == root) } by {
    rotation_is_tree_at_first_lowest(word, start)
  }

  proof only_one_rotation_is_a_tree(word, root)
  root
}

// There's one child for each node but the root.
pub spec fn is_balanced(word: [Int]) -> Bool {
  (every children in word { children >= 0 }) and word.sum() == word.size - 1
}

pub spec fn rotated<T: Exact>(word: [T], start: Int) -> [T] {
  if 0 <= start <= word.size { word[start..] + word[..start] } else { word }
}

// Returns the first position from which `word` reads as a tree's code.
pub spec fn root_in(word: [Int]) -> Int {
  opaque

  claim word.size == 0 or 0 <= result < word.size

  range_list(0, word.size).find_where(start => is_tree_code(rotated(word, start))) else 0
}

spec fn is_first_lowest(word: [Int], start: Int) -> Bool {
  0 <= start < word.size
    and (every at in 0..start { open_places_at(word, at) > open_places_at(word, start) })
    and every at in start..word.size { open_places_at(word, at) >= open_places_at(word, start) }
}

proof fn rotation_is_tree_at_first_lowest(word: [Int], start: Int) {
  require is_balanced(word), 0 <= start < word.size

  claim is_tree_code(rotated(word, start)) == is_first_lowest(word, start)

  spec code = rotated(word, start)
  spec tail = word.size - start
  prove every at in start..word.size {
    open_places_at(code, at - start) == open_places_at(word, at) - open_places_at(word, start) + 1
  }

  prove every at in 0..start {
    open_places_at(code, at + tail) == open_places_at(word, at) - open_places_at(word, start)
  }
}

proof fn only_one_rotation_is_a_tree(word: [Int], root: Int) {
  require is_balanced(word), 0 <= root < word.size, is_tree_code(rotated(word, root))

  claim root_in(word) == root

  rotation_is_tree_at_first_lowest(word, root)
  prove every start in 0..root { not is_tree_code(rotated(word, start)) }
}

// Returns the word that has `code` from position `root` on, and then round from its start.
pub spec fn with_root_at<T: Exact>(code: [T], root: Int) -> [T] {
  claim is_permutation(result, code)

  rotated(code, code.size - root)
}

pub proof fn root_is_found(code: [Int], root: Int) {
  require is_tree_code(code), 0 <= root < code.size

  claim root_in(with_root_at(code, root)) == root

  only_one_rotation_is_a_tree(with_root_at(code, root), root)
}

proof fn rotation_is_undone<T: Exact>(word: [T], code: [T], root: Int) {
  require 0 <= root < code.size

  claim (word.size == code.size and rotated(word, root) == code)
    == (word == with_root_at(code, root))
}

// If each of the n rotations of a code comes from `each` series, its tree comes from n times that.
pub proof fn rotations_add_up<T: Exact>(
  bounds: [Int],
  word_from: fn([Int]) -> [T],
  root_of: fn([T]) -> Int,
  code: [T],
  each: Int,
) {
  require every answers in all_series(bounds) {
    word_from(answers).size == code.size and 0 <= root_of(word_from(answers)) < code.size
  }

  require every root in 0..code.size {
    root_of(with_root_at(code, root)) == root
      and ways(bounds, answers => word_from(answers) == with_root_at(code, root)) == each
  }

  claim ways(bounds, answers => rotated(word_from(answers), root_of(word_from(answers))) == code)
    == code.size * each

  prove every root in 0..code.size {
    ways(
      bounds,
      answers => rotated(word_from(answers), root_of(word_from(answers))) == code
        and root_of(word_from(answers)) == root,
    ) == each
  } by {
    prove every answers in all_series(bounds) {
      (rotated(word_from(answers), root_of(word_from(answers))) == code
          and root_of(word_from(answers)) == root)
        == (word_from(answers) == with_root_at(code, root))
    } by {
      rotation_is_undone(word_from(answers), code, root)
    }
  }

  groups_add_up(
    bounds,
    answers => rotated(word_from(answers), root_of(word_from(answers))) == code,
    answers => root_of(word_from(answers)),
    code.size,
    each,
  )
}
