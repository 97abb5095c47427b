import questions { Goal, plan }
import ./samples { written }

test "a likely candidate is checked first on average, but not for the worst case" {
  problem =
    written([97, 1, 1, 1], [("is a", 1, "ynnn"), ("high", 1, "nnyy"), ("odd", 1, "nyny")]).problem()

  average = plan(problem, :average)
  expect average.weighted_cost == 105 and average.worst_cost == 3
  worst_case = plan(problem, :worst_case)
  expect worst_case.weighted_cost == 200 and worst_case.worst_cost == 2
}

test "of two tests that tell the same, the cheaper is asked, or else the first" {
  problem = written([1, 1], [("dear", 3, "yn"), ("cheap", 2, "ab"), ("late", 2, "ny")]).problem()
  expect "{plan(problem, each(Goal.all)).tree}" == "cheap\n  a -> a\n  b -> b"
}

test "candidates of weight 0 are still split evenly" {
  problem = written(
    [1, 0, 0, 0, 0],
    [("is a", 1, "ynnnn"), ("is b", 1, "nynnn"), ("high", 1, "nnnyy"), ("odd", 1, "nnyny")],
  ).problem()

  expect plan(problem).weighted_cost == 1 and plan(problem).worst_cost == 3
}
