// Tests that large trees shrink in few calls, whatever their shape.
import random
import randomtrees { BinaryTree, Branches, LabeledTree, OrderedTree, Shrunk }
import ./helpers/needing { needs, ordered_needing }

fn repeated(part: [Int], times: Int) -> List<Int> {
  List.filled_by(part.size * times, at => part[at % part.size])
}

test "a path, a star and a comb of 100,000 nodes finish within 1,000 calls" {
  needed = [10, 90_000]
  expect ordered_needing(repeated([1], 99_999) + [0], needed) == ([1, 0], [10, 90_000])
  expect ordered_needing([99_999] + repeated([0], 99_999), needed) == ([2, 0, 0], [0, 10, 90_000])
  expect ordered_needing(repeated([2, 0], 50_000) + [0], needed, allowed: [0, 2])
    == ([2, 0, 0], [10, 11, 90_000])
}

type Shape = path | left_comb | right_comb | zigzag | balanced | drawn_forks | drawn | star | bushes

// Each has about 100,000 nodes.
fn code_of(shape: Shape, edit rng: random.Rng) -> List<Int> {
  match shape {
    :path => repeated([1], 99_999) + [0]
    :left_comb => repeated([2], 50_000) + repeated([0], 50_001)
    :right_comb => repeated([2, 0], 50_000) + [0]
    :zigzag => repeated([2, 0, 2], 25_000) + repeated([0], 25_001)
    :balanced => {
      var code: List<Int> = [0]
      for _ in 0..16 { code = [2] + code + code }
      code
    }
    :drawn_forks => OrderedTree.draw_with_counts([50_001, 0, 50_000], edit rng).encode()
    :drawn => OrderedTree.draw(100_000, edit rng).encode()
    :star => [99_999] + repeated([0], 99_999)
    :bushes => [316] + repeated([316] + repeated([0], 316), 316)
  }
}

// Returns the parents of a tree that has this code, and labels in any order.
fn shuffled_parents(code: [Int], edit rng: random.Rng) -> List<Int?> {
  var labels = List.filled_by(code.size, node => node), parents = List<Int?>.filled(code.size, none)
  rng.shuffle(edit labels)
  _ = OrderedTree.decode(code).fold<Int>((node, children) => {
    for child in children { parents[child] = labels[node] }
    labels[node]
  })

  parents
}

// Two nodes need at most one more to join them.
fn expect_finished<Tree: Owned>(shrunk: Shrunk<Tree>, needed: [Int]) {
  expect shrunk.is_finished and shrunk.origins.size <= 3 and needs(shrunk.origins, needed)
}

test "a large tree of any kind and shape finishes within 1,000 calls" {
  set_time_limit(120s)
  shape = each(Shape.all)
  var rng = random.new(Int(shape))
  code = code_of(shape, edit rng)
  is_full = code.all(children => children is 0 | 2)
  allowed: List<Int>? = if is_full and each(false, true) { [0, 2] } else { none }
  needed = each([0, code.size - 1], [rng.below(code.size), rng.below(code.size)])

  ordered = OrderedTree.decode(code)
  expect_finished(ordered.shrink(1000, (_, origins) => needs(origins, needed), allowed), needed)

  labeled = LabeledTree.from_parents(shuffled_parents(code, edit rng))
  expect_finished(labeled.shrink(1000, (_, origins) => needs(origins, needed), allowed), needed)

  if code.any(children => children > 2) { return }
  sides: List<Branches> = [:leaf, :right, :both]
  binary = BinaryTree.decode(code.map(children => sides[children]))
  expect_finished(binary.shrink(1000, (_, origins) => needs(origins, needed), allowed), needed)
}

// A search that started again after each yes would take tens of thousands.
test "each of many nodes that are needed costs few calls" {
  star = OrderedTree.decode([10_000] + repeated([0], 10_000))
  shrunk = star.shrink(3000, (_, origins) => origins.count(node => node % 100 == 7) == 100)
  expect shrunk.is_finished and shrunk.tree.size() == 101
}

test "if a bug needs a large tree, a few hundred calls get close to it" {
  set_time_limit(120s)
  var rng = random.new(1)
  shrunk = LabeledTree.draw(100_000, edit rng).shrink(300, (tree, _) => tree.size() >= 32_768)
  expect shrunk.tree.size() == 32_771 and shrunk.calls == 300 and not shrunk.is_finished
}
