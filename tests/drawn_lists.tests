// Compares plans for drawn tables, whose tests may go either way, with the plain rules.

import questions { Goal, ImpossibleAnswer, UncertainTest, default_max_steps, plan }
import ./either_way_model { Job }
import ./model
import ./samples { Shape }

// How rare the lists are.
type Rarity = Int where 1 <= it <= 6

test "a plan keeps every rule, and each branch is the cheapest" (
  shape: Shape,
  rarity: Rarity,
  goal: Goal,
) {
  set_time_limit(120s)
  table = shape.table(rarity)
  found = plan(table.problem(), goal)
  job = Job.new(table).replanned()
  job.expect_sound(found)
  expect found.is_optimal
  job.expect_cheapest_branches(goal, found.tree)
}

test "a plan that's cut short is sound, and no dearer than one test that would finish it" (
  shape: Shape,
  rarity: Rarity,
  goal: Goal,
  steps: u8,
) {
  set_time_limit(120s)
  table = shape.table(rarity)
  found = plan(table.problem(), goal, max_steps: each(0, Int(steps) * 100))
  job = Job.new(table).replanned()
  job.expect_sound(found)
  job.expect_no_one_test_is_cheaper(goal, found.tree)
  if found.is_optimal { job.expect_cheapest(goal, found.tree) }
}

// Each twin has its test's lists in another order, and costs the same or more.
test "however few the steps, a test is never asked in place of one that's alike and preferred" (
  shape: Shape,
  goal: Goal,
  steps: u8,
) {
  set_time_limit(120s)
  var table = shape.table(1)
  table.tests.truncate(3)
  extra = each(0, 1)
  table.tests += table.tests.map(test => UncertainTest {
    name: "twin of {test.name}",
    cost: test.cost + extra,
    outcomes: test.outcomes.map(list => list.reversed()),
  })

  found = plan(table.problem(), goal, max_steps: each(0, Int(steps) * 100))
  Job.new(table).replanned().expect_sound(found)
}

test "more steps never make a plan worse" (shape: Shape, rarity: Rarity, goal: Goal) {
  set_time_limit(120s)
  problem = shape.table(rarity).problem()
  costs = List.filled_by(16, at => model.cost(plan(problem, goal, at * at * 150), goal))
  expect costs.reversed().is_sorted()
}

test "weights don't affect a worst-case tree" (shape: Shape, rarity: Rarity, steps: u8) {
  set_time_limit(120s)
  table = shape.table(rarity)
  var unweighted = copy table
  for edit candidate in unweighted.candidates { candidate.weight = 1 }
  max_steps = each(Int(steps) * 100, default_max_steps)
  expect "{plan(table.problem(), :worst_case, max_steps).tree}"
    == "{plan(unweighted.problem(), :worst_case, max_steps).tree}"
}

test "lists of one give the plan that sure outcomes do" (shape: Shape, goal: Goal, steps: u8) {
  sample = shape.sample()
  table = sample.table()
  max_steps = Int(steps) * 20
  expect plan(table.problem(), goal, max_steps) == plan(sample.problem(), goal, max_steps)
}

// The numbers pick a test and an outcome, which may be impossible.
type Event = answered(u8, u8) | broke(u8)

test "plans stay sound and cheapest through any answers and breakdowns" (
  shape: Shape,
  rarity: Rarity,
  goal: Goal,
  events: [Event; 5],
) {
  set_time_limit(120s)
  table = shape.table(rarity)
  if table.tests.is_empty() { return }
  var problem = table.problem(), job = Job.new(table), answers = Map<Int, Text>()
  for event in events {
    match event {
      :answered(pick, number) => {
        test = Int(pick) % table.tests.size
        (name, outcome) = (table.tests[test].name, "{Int(number) % shape.outcomes}")
        next = if answers.has(test) { copy job } else { job.answered(test, outcome) }
        if next.shares.is_empty() or (answers.get(test) else outcome) != outcome {
          expect problem.record_answer(name, outcome) fails ImpossibleAnswer { .. }
        } else {
          problem.record_answer(name, outcome)
          answers[test] = outcome
          job = next
        }
      }
      :broke(pick) => {
        test = Int(pick) % table.tests.size
        problem.mark_unavailable(table.tests[test].name)
        job.left.retain(other => other != test)
      }
    }

    found = plan(problem, goal)
    job.replanned().expect_sound(found)
    job.replanned().expect_cheapest(goal, found.tree)
  }
}
