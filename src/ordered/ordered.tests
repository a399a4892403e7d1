import /tests/helpers/every_series { expect_fair }
import /tests/helpers/lists { all_lists }

test "every way to share out some children is equally likely" {
  (children, nodes) = (each(0..=3), each(1..=4))
  lists = all_lists(nodes, children + 1).filter(shares => shares.sum() == children)
  expect_fair(lists, (edit series) => share_out(children, nodes, edit series))
}
