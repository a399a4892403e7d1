import system { FakeEnv, FakeLog, FakeStdout }

test "the demo prints the same trees each time" {
  var stdout = FakeStdout.new()
  code = with Console = edit stdout, Log = FakeLog.new(), Env = FakeEnv.new() { main() }
  expect code == 0
  expect stdout.out.utf8_lossy().lines() == [
    "expression: (-(-(9 + 9) + (9 + 7)) + 6)",
    "binary tree: (. (. ((. ((. .) .)) .)))",
    "network: [(2, 1), (5, 2), (4, 3), (5, 4), (0, 5)], whose Prüfer sequence is [2, 5, 4, 5, 0]",
    "refused: the counts have 2 leaves too many to form a tree",
  ]
}

// Returns how many numbers, negations and additions there are.
fn counts_in(expression: Expression) -> [Int; 3] {
  var counts = [0, 0, 0], unvisited = List<read Expression>()
  unvisited.push(expression)
  while unvisited.pop() is some(part) {
    match part {
      :number(_) => counts[0] += 1
      :negate(a) => {
        counts[1] += 1
        unvisited.push(a)
      }
      :add(a, b) => {
        counts[2] += 1
        unvisited.push(a)
        unvisited.push(b)
      }
    }
  }

  counts
}

// Users copy the demo's fold, and give it larger counts.
test "a large expression is drawn in good time" {
  counts = each([1, 99_999, 0], [50_000, 0, 49_999])
  var rng = random.new(1)
  expect counts_in(draw_expression(counts, edit rng)) == counts
}

fn code_of(expression: Expression) -> List<Int> {
  match expression {
    :number(_) => [0]
    :negate(a) => [1] + code_of(a)
    :add(a, b) => [2] + code_of(a) + code_of(b)
  }
}

test "an expression has the shape of the tree that was drawn" {
  seed = each(1..=100)
  var rng = random.new(seed), twin = random.new(seed)
  drawn = OrderedTree.draw_with_counts([5, 2, 4], edit twin)
  expect code_of(draw_expression([5, 2, 4], edit rng)) == drawn.encode()
}
