import sim
import tasks
import /tests/helpers/every_series { expect_fair }
import /tests/helpers/lists { all_lists }

test "every order comes from one series of answers" {
  size = each(0..=5)
  orders = all_lists(size, size).filter(list => Set.of(list).size == size)
  expect_fair(orders, (edit series) => {
    var items = List.filled_by(size, item => item)
    shuffle(edit items, edit series)
    items
  })
}

test "every way to set some flags is equally likely" {
  set = each(0..=5)
  lists = all_lists(5, 2).filter(list => list.sum() == set).map(list => list.map(bit => bit == 1))
  expect_fair(lists, (edit series) => shuffled_flags(5, set, edit series))
}

test "an Rng shuffles as it does by itself" (seed: Int, items: List<Int>) {
  var ours = copy items, our_rng = random.new(seed)
  shuffle(edit ours, edit our_rng)
  var theirs = copy items, their_rng = random.new(seed)
  their_rng.shuffle(edit theirs)
  expect ours == theirs
}

test "an Rng answers as it does by itself, however large the bound" (seed: Int, shortfall: u8) {
  var ours = random.new(seed), theirs = random.new(seed)
  for bits in 8..=50 {
    bound = (1 << bits) - Int(shortfall)
    expect choose(edit ours, bound) == theirs.below(bound)
  }
}

data Stuck { answer: Int }

Stuck is Source {
  fn below(edit self, _bound: Int) -> Int { @answer }
}

test "a source that answers out of range is caught" {
  sim.allow_panics(1)
  answer = each(-1, 2)
  expect tasks.isolated(() => {
    var source = Stuck { answer }
    choose(edit source, 2)
  }) fails tasks.StopReport { .. }
}
