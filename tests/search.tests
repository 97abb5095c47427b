import questions { Candidate, Goal, Problem, Test, default_max_steps, plan }
import ../test/support/problems { checks }
import ./model
import ./samples { Shape, drawn, written }

test "a likely candidate is checked first on average, but not for the worst case" {
  problem =
    written([97, 1, 1, 1], [("is a", 1, "ynnn"), ("high", 1, "nnyy"), ("odd", 1, "nyny")]).problem()

  average = plan(problem, :average)
  expect average.weighted_cost == 105 and average.worst_cost == 3
  worst_case = plan(problem, :worst_case)
  expect worst_case.weighted_cost == 200 and worst_case.worst_cost == 2
}

test "of two tests that tell the same, the cheaper is asked, or else the first" {
  problem = written([1, 1], [("dear", 3, "yn"), ("cheap", 2, "ab"), ("late", 2, "ny")]).problem()
  expect "{plan(problem, each(Goal.all)).tree}" == "cheap\n  a -> a\n  b -> b"
}

test "candidates of weight 0 are still split evenly" {
  problem = written(
    [1, 0, 0, 0, 0],
    [("is a", 1, "ynnnn"), ("is b", 1, "nynnn"), ("high", 1, "nnnyy"), ("odd", 1, "nnyny")],
  ).problem()

  expect plan(problem).weighted_cost == 1 and plan(problem).worst_cost == 3
}

test "one dear test is chosen if it saves several cheap ones" {
  problem = written(
    [1, 1, 1, 1],
    [("halves", 2, "nnyy"), ("is a", 9, "ynnn"), ("is c", 9, "nnyn"), ("scan", 10, "1234")],
  ).problem()

  found = plan(problem, each(Goal.all))
  expect found.worst_cost == 10 and found.average_cost() == 10.0
}

test "no tree is cheaper than the plan" (shape: Shape, goal: Goal) {
  sample = shape.sample()
  found = plan(sample.problem(), goal)
  expect found.is_optimal
  expect model.cost(found, goal) == model.least_cost(sample, goal, model.everyone(sample))
}

// These have enough tests for several passes, and are deep enough to meet a set by several routes.
test "no tree is cheaper than the plan for a larger problem" {
  set_time_limit(120s)
  goal = each(Goal.all)
  var sample = drawn(each(0..25), 18, 11, each(2, 4), 100, each(0, 20))
  for edit test in sample.tests { test.cost += 1 }
  found = plan(sample.problem(), goal)
  model.expect_sound(sample, found)
  expect found.is_optimal
  expect model.cost(found, goal) == model.least_cost(sample, goal, model.everyone(sample))
}

test "the largest numbers that are accepted don't overflow" {
  tests = [("is a", 1, "ynn"), ("is b", 0, "nyn"), ("is c", 0, "nny")]
  heavy = written([Int.max_value() - 3, 1, 0], tests).problem()
  expect plan(heavy, each(Goal.all)).worst_cost == 0

  cost = Int.max_value() / 6
  dear = written([1, 1, 1], [("is a", cost, "ynn"), ("is b", cost, "nyn")]).problem()
  expect plan(dear, each(Goal.all)).weighted_cost == 5 * cost
}

test "a number is guessed by halving, which the bounds alone show to be best" {
  thresholds = List.filled_by(63, at => {
    Test { name: "above {at}", outcomes: List.filled_by(64, number => "{number > at}") }
  })

  numbers = List.filled_by(64, number => Candidate { name: "{number}" })
  found = plan(Problem.new(numbers, thresholds), each(Goal.all), max_steps: 0)
  expect found.is_optimal and found.worst_cost == 6 and found.average_cost() == 6.0
}

test "a plan that's cut short is sound, and is only called optimal if it is" (
  shape: Shape,
  goal: Goal,
  steps: u8,
) {
  sample = shape.sample()
  found = plan(sample.problem(), goal, max_steps: Int(steps) * 20)
  model.expect_sound(sample, found)
  if found.is_optimal {
    expect model.cost(found, goal) == model.least_cost(sample, goal, model.everyone(sample))
  }
}

test "more steps never make a plan worse, and enough of them make it optimal" {
  goal = each(Goal.all)
  sample = drawn(each(0..6), 24, 10, 3, 50, 9)
  plans = List.filled_by(13, power => plan(sample.problem(), goal, max_steps: 200 << power))
  for found in plans { model.expect_sound(sample, found) }
  expect plans.map(found => -model.cost(found, goal)).is_sorted()
  expect not plans[0].is_optimal and plans[12].is_optimal
}

// So someone who's partway through a plan gains nothing by asking for a new one, unless the goal is
// the average and all who are left weigh 0.
test "each branch is the cheapest for its own candidates" (shape: Shape, goal: Goal) {
  sample = shape.sample()
  model.expect_cheapest_branches(
    sample,
    goal,
    plan(sample.problem(), goal).tree,
    model.everyone(sample),
  )
}

test "of several free tests, the one that tells the most is asked" {
  var sample = written([1; 8], [("high", 0, "nnnnyyyy"), ("two", 0, "nnyynnyy")])
  sample.tests = checks(8, cost: 0) + sample.tests
  found = plan(sample.problem(), each(Goal.all))
  expect found.worst_cost == 0 and found.is_optimal and model.depth(found.tree) == 3
}

test "the orders of free tests aren't searched" {
  free = checks(26, cost: 0)[..20]
  var sample = drawn(1, 26, 8, 2, 9, 9)
  sample.tests = free + sample.tests.map(test => Test { ..test, cost: test.cost + 1 })
  expect plan(sample.problem(), each(Goal.all), max_steps: 300_000).is_optimal
}

test "weights don't affect a worst-case tree" (shape: Shape, steps: u8) {
  sample = shape.sample()
  var unweighted = copy sample
  for edit candidate in unweighted.candidates { candidate.weight = 1 }
  max_steps = each(Int(steps) * 20, default_max_steps)
  expect "{plan(sample.problem(), :worst_case, max_steps).tree}"
    == "{plan(unweighted.problem(), :worst_case, max_steps).tree}"
}

// Either test can go first at the same worst cost, so a weight could break the tie.
test "a heavy candidate doesn't break a tie for the worst case" {
  var weights = [1, 1, 1]
  weights[each(0..3)] = 100
  problem = written(weights, [("is a", 1, "ynn"), ("is c", 1, "nny")]).problem()
  expect "{plan(problem, :worst_case).tree}" == """
    is a
      y -> a
      n -> is c
        n -> b
        y -> c
    """
}
