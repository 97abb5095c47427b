import questions { Candidate, Goal, ImpossibleAnswer, Problem, Test, plan }
import ./model
import ./samples { Shape, written }

test "a tree has a branch for each outcome, and twins share a leaf" {
  problem = written([1, 1, 1, 1, 1], [("color", 1, "rgrbr"), ("size", 1, "sslss")]).problem()
  expect "{plan(problem).tree}" == """
    color
      r -> size
        s -> a or e
        l -> c
      g -> b
      b -> d
    """
}

test "nothing is asked if no answer would help" {
  expect plan(written([1], [("color", 1, "r")]).problem()).tree == :leaf(["a"])
  expect plan(written([1, 1], []).problem()).tree == :leaf(["a", "b"])
  expect plan(written([1, 1], [("color", 0, "rr")]).problem()).tree == :leaf(["a", "b"])
}

test "every plan keeps the spec's rules" (shape: Shape, goal: Goal) {
  sample = shape.sample()
  model.expect_sound(sample, plan(sample.problem(), goal))
}

test "a plan gives its costs, and names the candidates that can't be separated" {
  found = plan(written([5, 2, 1, 0], [("color", 2, "rggg"), ("size", 10, "slss")]).problem())
  expect found.worst_cost == 12 and found.weighted_cost == 46 and found.average_cost() == 5.75
  expect found.inseparable == [["c", "d"]]
}

test "candidates that all weigh 0 count as equally likely" {
  var problem = written([9, 0, 0], [("color", 1, "rgg"), ("size", 4, "sls")]).problem()
  problem.record_answer("color", "g")
  expect plan(problem).average_cost() == 4.0
}

test "names and outcomes that differ in case or spaces are different" {
  spellings: List<Text> = ["on", "On", "on "]
  var problem = Problem.new(
    spellings.map(name => Candidate { name }),
    spellings.map(name => Test { name, outcomes: spellings }),
  )

  expect "{plan(problem).tree}" == "on\n  on -> on\n  On -> On\n  on  -> on "
  expect problem.record_answer("on", "ON") fails ImpossibleAnswer { .. }
  problem.mark_unavailable("on")
  expect plan(problem).tree is :ask(question) and question.test == "On"
}
