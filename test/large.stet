// Times plans for problems of several shapes and sizes, and checks that each tree finds every
// candidate. It exits with 1 if one doesn't, if a problem that should be solved isn't, or if a plan
// has become dearer.

import questions { Candidate, Goal, Plan, Problem, Test, Tree, plan }
import random
import ./support/problems { checks, with_uneven_costs }

// The costs are the most that a plan for each goal may have, and are what the search finds today.
// Most of these problems are too large for anything to say what the least is.
data Case {
  title: Text,
  problem: Problem,
  average: F64,
  worst: Int,
  should_be_solved: Bool = false,
}

fn Case.is_cheap_enough(self, found: Plan, goal: Goal) -> Bool {
  match goal {
    :average => found.average_cost() <= @average
    :worst_case => found.worst_cost <= @worst
  }
}

// A few candidates are common and most are rare, as faults are.
fn candidates(count: Size) -> List<Candidate> {
  List.filled_by(count, at => Candidate { name: "c{at}", weight: 1 + 100_000 / (at + 1) })
}

fn with_tests(count: Size, tests: Size, outcome: fn(Int, Int) -> Text) -> Problem {
  made = List.filled_by(tests, test => {
    Test { name: "t{test}", outcomes: List.filled_by(count, at => outcome(test, at)) }
  })

  Problem.new(candidates(count), with_uneven_costs(made))
}

fn one_at_a_time(count: Size) -> Problem {
  Problem.new(candidates(count), with_uneven_costs(checks(count)))
}

// Each test reads "normal" for this share of the candidates, and has 3 other outcomes.
fn drawn(count: Size, tests: Size, normal: F64) -> Problem {
  var rng = random.new(1)
  with_tests(count, tests, (_, _) => if rng.chance(normal) { "normal" } else { "{rng.below(3)}" })
}

fn cases() -> List<Case> {
  [
    Case {
      title: "30 x 20, lopsided",
      problem: drawn(30, 20, 0.8),
      average: 14.75,
      worst: 36,
      should_be_solved: true,
    },
    Case {
      title: "150 x 40, even",
      problem: drawn(150, 40, 0.25),
      average: 4.07,
      worst: 6,
      should_be_solved: true,
    },
    Case { title: "150 x 40, lopsided", problem: drawn(150, 40, 0.8), average: 12.0, worst: 42 },
    Case {
      title: "20,000 x 200, even",
      problem: drawn(20_000, 200, 0.25),
      average: 6.83,
      worst: 8,
    },
    Case {
      title: "50,000 x 3, mostly inseparable",
      problem: drawn(50_000, 3, 0.8),
      average: 14.0,
      worst: 14,
      should_be_solved: true,
    },
    Case {
      title: "50,000 x 2, 25,000 outcomes",
      problem: with_tests(50_000, 2, (test, at) => "{if test == 0 { at / 2 } else { at % 2 }}"),
      average: 9.0,
      worst: 9,
      should_be_solved: true,
    },
    Case {
      title: "40 x 40, one at a time",
      problem: one_at_a_time(40),
      average: 42.42,
      worst: 210,
    },
    Case {
      title: "1,000 x 1,000, one at a time",
      problem: one_at_a_time(1_000),
      average: 638.54,
      worst: 5_490,
    },
  ]
}

fn finds(problem: Problem, tree: Tree, candidate: Size) -> Bool {
  match tree {
    :leaf(names) => names.has(problem.candidates[candidate].name)
    :ask(question) => {
      outcome = problem.tests[question.test].outcomes[candidate]
      question.branches.get(outcome) is some(next) and finds(problem, next, candidate)
    }
  }
}

fn main() -> u8 {
  var all_passed = true
  for case in cases() {
    for goal in Goal.all {
      start = Clock.monotonic()
      found = plan(case.problem, goal)
      took = Clock.monotonic() - start
      passed = (found.is_optimal or not case.should_be_solved)
        and case.is_cheap_enough(found, goal)
        and case.problem.possible.all(candidate => finds(case.problem, found.tree, candidate))
      all_passed = all_passed and passed

      costs = "average {found.average_cost().to_fixed(2)}, worst {found.worst_cost}"
      verdict = if not passed {
        "FAILED"
      } else if found.is_optimal {
        "optimal"
      } else {
        "cut short"
      }

      Console.print("{case.title}, {goal}: {costs}, {verdict}, {took.ms()} ms")
    }
  }

  if all_passed { 0 } else { 1 }
}
