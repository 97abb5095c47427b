// Parts that each have a cheap check, and dearer tests that each give a binary digit of their
// number.

import questions { Candidate, Goal, Test, default_max_steps, plan }
import random
import ../test/support/problems { Sample, Table, checks, checks_and_digits, digits }
import ./either_way_model { Job }
import ./model

data Kit { candidates: List<Candidate>, checks: List<Test>, digits: List<Test> }

// A digit costs from as much as one check to as much as half of them.
fn drawn_kit(seed: Int, max_parts: Int) -> Kit {
  var rng = random.new(seed)
  (count, check_cost) = (8 + rng.below(max_parts - 7), 1 + rng.below(10))
  digit_cost = check_cost + rng.below(check_cost * count / (2 << rng.below(3)))
  max_weight = if seed % 2 == 0 { 1 } else { 100 }
  Kit {
    candidates: List.filled_by(count, at => {
      Candidate { name: "c{at}", weight: 1 + rng.below(max_weight) }
    }),
    checks: checks(count, check_cost),
    digits: digits(count, 7, digit_cost),
  }
}

// The likeliest part is checked first, and the last needs no check. An average is multiplied by the
// total weight.
fn Kit.cost_of_checking(self, goal: Goal, parts: [Int]) -> Int {
  var paid = 0, total = 0
  for at, part in parts.sorted_by(part => -@candidates[part].weight) {
    if at < parts.size - 1 { paid += @checks[part].cost }
    total += paid * @candidates[part].weight
  }

  if goal is :average { total } else { paid }
}

fn Kit.sample(self, seed: Int) -> Sample {
  var tests = @checks + @digits, rng = random.new(seed)
  rng.shuffle(edit tests)
  Sample { candidates: @candidates, tests }
}

fn Kit.cost_of_halving(self, goal: Goal, times: Int) -> Int {
  everyone = List.filled_by(@candidates.size, at => at)
  piles = everyone.group_by(part => part % (1 << times)).values()
  halving = @digits[..times].sum(digit => digit.cost)
  checking = piles.map(pile => @cost_of_checking(goal, pile))
  match goal {
    :average => halving * @candidates.sum(candidate => candidate.weight) + checking.sum()
    :worst_case => halving + (checking.max() else panic("there are parts"))
  }
}

test "a plan costs at most a tenth more than halving the best number of times and then checking" {
  set_time_limit(120s)
  (seed, goal) = (each(0..100), each(Goal.all))
  kit = drawn_kit(seed, 127)
  problem = kit.sample(seed).problem()
  costs = List.filled_by(7, times => kit.cost_of_halving(goal, times))

  // More steps never make a plan worse, so the default is only needed if fewer aren't enough.
  expect [0, 2_000_000, default_max_steps].any(max_steps => {
    found = model.cost(plan(problem, goal, max_steps), goal)
    costs.all(cost => 10 * found <= 11 * cost)
  })
}

// The checks' costs are uneven, and a few entries go either way.
fn untidy_table(seed: Int) -> Table {
  var rng = random.new(seed), kit = drawn_kit(seed, 24)
  for edit check in kit.checks { check.cost += rng.below(check.cost + 1) }
  var table = kit.sample(seed).table()
  for _ in 0..3 {
    edit test = table.tests[rng.below(table.tests.size)]
    either: List<Text> = if test.name.starts_with("is") { ["yes", "no"] } else { ["0", "1"] }
    test.outcomes[rng.below(kit.candidates.size)] = either
  }

  table
}

test "a plan that halves is sound, and more steps never make it worse" {
  set_time_limit(120s)
  (table, goal) = (untidy_table(each(0..12)), each(Goal.all))
  plans = [0, 30_000, 300_000, 3_000_000].map(max_steps => plan(table.problem(), goal, max_steps))
  expect plans.map(found => -model.cost(found, goal)).is_sorted()
  job = Job.new(table).replanned()
  for found in [plans[0], plans[3]] {
    job.expect_sound(found)
    job.expect_no_one_test_is_cheaper(goal, found.tree)
  }
}

test "weights don't affect a worst-case tree that halves" {
  table = untidy_table(2 * each(0..5) + 1)
  var unweighted = copy table
  for edit candidate in unweighted.candidates { candidate.weight = 1 }
  expect "{plan(table.problem(), :worst_case, 100_000).tree}"
    == "{plan(unweighted.problem(), :worst_case, 100_000).tree}"
}

test "with no steps, each new plan halves as far as the available digits make worthwhile" {
  var problem = checks_and_digits(6, 9)
  expect plan(problem, :worst_case, 0).worst_cost == 33
  problem.record_answer("digit 0", "0")
  expect plan(problem, :worst_case, 0).worst_cost == 24
  for digit in 1..6 { problem.mark_unavailable("digit {digit}") }
  expect plan(problem, :worst_case, 0).worst_cost == 31

  problem.go_back()
  found = plan(problem, :worst_case, 0)
  expect found.worst_cost == 40 and found.tree is :ask(question) and question.test == "digit 0"
}

test "with the most steps that can be given, a plan that halves is shown to be optimal" {
  set_time_limit(120s)
  problem = checks_and_digits(4, 3)
  average = plan(problem, :average, 1 << 56)
  expect average.is_optimal and average.average_cost() == 7.375
  worst_case = plan(problem, :worst_case, 1 << 56)
  expect worst_case.is_optimal and worst_case.worst_cost == 9
}
