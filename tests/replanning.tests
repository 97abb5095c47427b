import questions { Goal, ImpossibleAnswer, Problem, UnknownTest, plan }
import ../test/support/problems { Sample }
import ./model
import ./samples { Shape, written }

fn shapes() -> Problem {
  written([1, 1, 1, 1], [("color", 1, "rrgg"), ("size", 1, "slsl"), ("weigh", 5, "1123")]).problem()
}

test "a new plan keeps the answers so far, and avoids the unavailable test" {
  var problem = shapes()
  problem.record_answer("color", "g")
  expect "{plan(problem).tree}" == "size\n  s -> c\n  l -> d"
  problem.mark_unavailable("size")
  expect "{plan(problem).tree}" == "weigh\n  2 -> c\n  3 -> d"
  problem.mark_unavailable("weigh")
  expect plan(problem).tree == :leaf(["c", "d"])
}

test "an answer counts even if its test is unavailable, and repeating a call is harmless" {
  var problem = shapes()
  for _ in 0..2 {
    problem.mark_unavailable("weigh")
    problem.record_answer("weigh", "3")
    expect plan(problem).tree == :leaf(["d"])
  }
}

test "a misspelled name or an impossible answer is refused, and changes nothing" {
  var problem = shapes()
  problem.record_answer("color", "r")
  before = plan(problem).tree
  expect problem.mark_unavailable("colour") fails UnknownTest { test: "colour" }
  expect problem.record_answer("colour", "r") fails UnknownTest { test: "colour" }
  expect problem.record_answer("size", "xl") fails ImpossibleAnswer { test: "size", outcome: "xl" }
  expect problem.record_answer("weigh", "3") fails ImpossibleAnswer { test: "weigh", outcome: "3" }
  expect plan(problem).tree == before
}

// The number picks one of the tests.
type Event = answered(u8) | broke(u8)

test "plans stay sound and cheapest through any answers and breakdowns" (
  shape: Shape,
  goal: Goal,
  truth: u8,
  events: List<Event>,
) {
  sample = shape.sample()
  if sample.tests.is_empty() { return }
  actual = Int(truth) % sample.candidates.size
  var problem = sample.problem(), working = copy sample.tests, possible = model.everyone(sample)
  for event in events {
    match event {
      :answered(pick) => {
        test = sample.tests[Int(pick) % sample.tests.size]
        problem.record_answer(test.name, test.outcomes[actual])
        possible.retain(candidate => test.outcomes[candidate] == test.outcomes[actual])
      }
      :broke(pick) => {
        name = sample.tests[Int(pick) % sample.tests.size].name
        problem.mark_unavailable(name)
        working.retain(test => test.name != name)
      }
    }

    left = model.narrowed(Sample { ..sample, tests: working }, possible)
    found = plan(problem, goal)
    model.expect_sound(left, found)
    expect model.cost(found, goal) == model.least_cost(left, goal, model.everyone(left))
  }
}
