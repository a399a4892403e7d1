import system { FakeEnv, FakeLog, FakeStdout }

test "the demo prints the same trees each time" {
  var stdout = FakeStdout.new()
  code = with Console = edit stdout, Log = FakeLog.new(), Env = FakeEnv.new() { main() }
  expect code == 0
  expect stdout.out.utf8_lossy().lines() == [
    "expression: (-(-(9 + 9) + (9 + 7)) + 6)",
    "binary tree: (. (. ((. ((. .) .)) .)))",
    "network: [(2, 1), (5, 2), (4, 3), (5, 4), (0, 5)], whose Prüfer sequence is [2, 5, 4, 5, 0]",
    "refused: the counts have 2 leaves too many to form a tree",
  ]
}

// Returns how many numbers, negations and additions there are.
fn counts_in(expression: Expression) -> [Int; 3] {
  var counts = [0, 0, 0], unvisited = List<read Expression>()
  unvisited.push(expression)
  while unvisited.pop() is some(part) {
    match part {
      :number(_) => counts[0] += 1
      :negate(a) => {
        counts[1] += 1
        unvisited.push(a)
      }
      :add(a, b) => {
        counts[2] += 1
        unvisited.push(a)
        unvisited.push(b)
      }
    }
  }

  counts
}

// Users copy the demo's fold, and give it larger counts.
test "a large expression is drawn in good time" {
  counts = each([1, 99_999, 0], [50_000, 0, 49_999])
  var rng = random.new(1)
  expect counts_in(draw_expression(counts, edit rng)) == counts
}

fn operand_count(expression: Expression) -> Int {
  match expression {
    :number(_) => 0
    :negate(_) => 1
    :add(_, _) => 2
  }
}

fn operand(expression: Expression, at: Int) -> read Expression {
  match expression {
    :negate(a) | :add(a, _) if at == 0 => a
    :add(_, b) if at == 1 => b
    else => panic("there's no operand at that position")
  }
}

fn shape_of(expression: Expression, limit: Int) -> OrderedTree {
  OrderedTree.shape_by_position(expression, limit, operand_count, operand)
}

test "an expression's shape is read a child at a time" {
  sum: Expression = :add(:negate(:number(1)), :number(2))
  expect shape_of(sum, 4).encode() == [2, 1, 0, 0]
  expect shape_of(sum, 3) fails :over_limit(3)
}

test "a drawn expression is read back as the tree that was drawn" {
  seed = each(1..=100)
  var rng = random.new(seed), twin = random.new(seed)
  drawn = OrderedTree.draw_with_counts([5, 2, 4], edit twin)
  expect shape_of(draw_expression([5, 2, 4], edit rng), 11) == drawn
}

test "an expression that's two million deep is read" {
  var expression: Expression = :number(1)
  for _ in 0..1_999_999 { expression = :negate(expression) }
  expect shape_of(expression, 2_000_000).encode() == List.filled(1_999_999, 1) + [0]
  expect shape_of(expression, 1_999_999) fails :over_limit(1_999_999)
}
