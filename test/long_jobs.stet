// Times long jobs that answer every test and then go back to the start. It exits with 1 if the
// answers don't come back latest first, or if the plan isn't the first one again.

import questions { Answer, NothingToTakeBack, Problem, plan }
import ./support/problems { Table, with_lists }

data Case { title: Text, table: Table }

// The first candidate could say no to every test.
fn cases() -> List<Case> {
  [
    Case {
      title: "2 x 200,000",
      table: with_lists(2, 200_000, (test, at) => if test == at - 1 { ["yes"] } else { ["no"] }),
    },
    Case {
      title: "20,000 x 200, one ruled out at a time",
      table: with_lists(20_000, 200, (test, at) => if test == at - 1 { ["yes"] } else { ["no"] }),
    },
    Case {
      title: "3,900 x 40, just within the limit on ways",
      table: with_lists(3_900, 40, (test, at) => {
        if (test + at) % 5 == 0 { ["yes", "no"] } else if test == at - 1 { ["yes"] } else { ["no"] }
      }),
    },
  ]
}

fn is_at_the_start(edit problem: Problem) -> Bool {
  problem.go_back() catch NothingToTakeBack(_) { return true }
  false
}

fn main() -> u8 {
  var all_passed = true
  for case in take cases() {
    var problem = case.table.problem()
    (first, tests) = (plan(problem, max_steps: 0), problem.tests.keys())
    start = Clock.monotonic()
    for test in tests { problem.record_answer(test, "no") }
    answered = Clock.monotonic()

    var passed = true
    for test in reverse tests {
      if problem.go_back() != Answer { test, outcome: "no" } { passed = false }
    }

    (forward, back) = (answered - start, Clock.monotonic() - answered)
    passed = passed and is_at_the_start(edit problem) and plan(problem, max_steps: 0) == first
    all_passed = all_passed and passed

    verdict = if passed { "passed" } else { "FAILED" }
    Console.print("{case.title}: {verdict}, {forward.ms()} ms forward, {back.ms()} ms back")
  }

  if all_passed { 0 } else { 1 }
}
