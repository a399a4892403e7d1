import system { FakeEnv, FakeLog, FakeStdout }

// This also shows if a change gives a seed other trees, which would break users' saved seeds.
test "the demo prints the same trees each time" {
  var stdout = FakeStdout.new()
  code = with Console = edit stdout, Log = FakeLog.new(), Env = FakeEnv.new() { main() }
  expect code == 0
  expect stdout.out.utf8_lossy().lines() == [
    "expression: (-(-(9 + 9) + (9 + 7)) + 6)",
    "binary tree: (. (. ((. ((. .) .)) .)))",
    "network: [(2, 1), (5, 2), (4, 3), (5, 4), (0, 5)], whose Prüfer sequence is [2, 5, 4, 5, 0]",
    "refused: the counts have 2 leaves too many to form a tree",
  ]
}
