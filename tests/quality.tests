// How good a plan is when there aren't enough steps to find the cheapest.

import questions { Candidate, Goal, Test, plan }
import random
import ../test/support/problems { Sample, checks, digits }
import ./model
import ./samples { drawn, written }

test "the greedy tree checks a likely candidate first" {
  tests = [("high", 1, "nnyy"), ("odd", 1, "nyny"), ("is a", 1, "ynnn")]
  expect plan(written([97, 1, 1, 1], tests).problem(), max_steps: 0).weighted_cost == 105
}

// Checking the 64 one at a time would cost about 32 on average, and halving costs 6 × 2.
test "the greedy tree pays more for a test that tells much more" {
  var sample = drawn(0, 64, 0, 2, 0, 0)
  sample.tests = checks(64) + digits(64, 6, 2)
  expect plan(sample.problem(), :average, max_steps: 0).average_cost() <= 12.0
}

// Each of 30 cheap tests checks for one pair of candidates. Only the scan tells a pair apart.
fn pairs_and_a_scan() -> Sample {
  var sample = drawn(0, 60, 0, 2, 0, 0)
  sample.tests = List.filled_by(30, pair => {
    Test { name: "pair {pair}", outcomes: List.filled_by(60, at => "{at / 2 == pair}") }
  })

  sample.tests.push(Test { name: "scan", cost: 60, outcomes: List.filled_by(60, at => "{at}") })
  sample
}

test "nothing is asked before a scan that's needed anyway, and tells everything" {
  found = plan(pairs_and_a_scan().problem(), each(Goal.all), max_steps: each(0, 1_000_000))
  expect found.worst_cost == 60 and model.depth(found.tree) == 1
}

test "cheap tests aren't worked through before a scan that tells nearly everything" {
  var sample = pairs_and_a_scan()
  sample.tests[30].outcomes[59] = "58"
  sample.tests.push(Test { name: "last", outcomes: List.filled_by(60, at => "{at == 59}") })
  found = plan(sample.problem(), :worst_case, max_steps: 1_000_000)
  expect found.worst_cost == 61
}

// Their branch adds nothing to the first plan's average, so that plan doesn't improve it.
test "once only candidates of weight 0 are left, a new plan is made cheap for them" {
  var sample = pairs_and_a_scan()
  sample.candidates.push(Candidate { name: "usual", weight: 1 })
  for edit test in sample.tests { test.outcomes.push("false") }
  outcomes = sample.candidates.map(candidate => "{candidate.name == "usual"}")
  sample.tests.push(Test { name: "usual?", outcomes })

  var problem = sample.problem()
  first = plan(problem, :average, max_steps: 100_000)
  expect first.is_optimal and first.average_cost() == 1.0
  problem.record_answer("usual?", "false")
  expect plan(problem, :average, max_steps: 100_000).worst_cost == 60
}

// Too large to solve in a few steps. Its tests are cheap, and most candidates pass them.
data Workshop { seed: u32, candidates: Int, tests: Int }
  where 20 <= candidates <= 40 and 8 <= tests <= 20

fn Workshop.sample(self) -> Sample {
  var sample = drawn(@seed, @candidates, @tests, 2, 50, 4), rng = random.new(@seed)
  for edit test in sample.tests {
    test.cost += 1
    for edit outcome in test.outcomes { outcome = "{rng.chance(0.15)}" }
  }

  sample
}

// It names every candidate, except that it can't tell this many pairs apart.
fn scan(sample: Sample, cost: Int, blurred_pairs: Int) -> Test {
  outcomes =
    model.everyone(sample).map(at => "{if at < 2 * blurred_pairs { at - at % 2 } else { at }}")
  Test { name: "scan", cost, outcomes }
}

test "no branch costs more than one test that would finish it, however few the steps" (
  workshop: Workshop,
  goal: Goal,
  scan_cost: u8,
  steps: u8,
) {
  var sample = workshop.sample()
  sample.tests.push(scan(sample, scan_cost, 0))
  found = plan(sample.problem(), goal, max_steps: each(0, Int(steps) * 200))
  model.expect_no_one_test_is_cheaper(sample, goal, found.tree, model.everyone(sample))
}

test "a short search does as well as starting with a scan, however dear that is" (
  workshop: Workshop,
  goal: Goal,
  scan_cost: u8,
) {
  set_time_limit(120s)
  var sample = workshop.sample()
  first = scan(sample, scan_cost, each(1, 8))
  sample.tests.push(first)
  found = plan(sample.problem(), goal, max_steps: 100_000)
  expect model.cost(found, goal) <= model.least_cost_after(sample, goal, first)
}
