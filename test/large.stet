// Times plans for problems of several shapes and sizes, and checks that each tree finds every
// candidate. It exits with 1 if one doesn't, if a problem that should be solved isn't, or if a plan
// has become dearer.

import questions { Candidate, Test, default_max_steps }
import random
import ./support/cases { Case }
import ./support/problems { Sample, checks, with_uneven_costs }

// A few candidates are common and most are rare, as faults are.
fn candidates(count: Size) -> List<Candidate> {
  List.filled_by(count, at => Candidate { name: "c{at}", weight: 1 + 100_000 / (at + 1) })
}

fn with_tests(count: Size, tests: Size, outcome: fn(Int, Int) -> Text) -> Sample {
  made = List.filled_by(tests, test => {
    Test { name: "t{test}", outcomes: List.filled_by(count, at => outcome(test, at)) }
  })

  Sample { candidates: candidates(count), tests: with_uneven_costs(made) }
}

fn one_at_a_time(count: Size) -> Sample {
  Sample { candidates: candidates(count), tests: with_uneven_costs(checks(count)) }
}

// Each test reads "normal" for this share of the candidates, and has 3 other outcomes.
fn drawn(count: Size, tests: Size, normal: F64) -> Sample {
  var rng = random.new(1)
  with_tests(count, tests, (_, _) => if rng.chance(normal) { "normal" } else { "{rng.below(3)}" })
}

fn all_cases() -> List<Case> {
  [
    Case {
      title: "30 x 20, lopsided",
      input: :sure(drawn(30, 20, 0.8)),
      average: 14.75,
      worst: 36,
      should_be_solved: true,
    },
    Case {
      title: "150 x 40, even",
      input: :sure(drawn(150, 40, 0.25)),
      average: 4.07,
      worst: 6,
      should_be_solved: true,
    },
    Case {
      title: "150 x 40, lopsided",
      input: :sure(drawn(150, 40, 0.8)),
      average: 12.0,
      worst: 42,
    },
    Case {
      title: "20,000 x 200, even",
      input: :sure(drawn(20_000, 200, 0.25)),
      average: 6.83,
      worst: 8,
    },
    Case {
      title: "50,000 x 3, mostly inseparable",
      input: :sure(drawn(50_000, 3, 0.8)),
      average: 14.0,
      worst: 14,
      should_be_solved: true,
    },
    Case {
      title: "50,000 x 2, 25,000 outcomes",
      input: :sure(
        with_tests(50_000, 2, (test, at) => "{if test == 0 { at / 2 } else { at % 2 }}")
      ),
      average: 9.0,
      worst: 9,
      should_be_solved: true,
    },
    Case {
      title: "40 x 40, one at a time",
      input: :sure(one_at_a_time(40)),
      average: 42.42,
      worst: 210,
    },
    Case {
      title: "1,000 x 1,000, one at a time",
      input: :sure(one_at_a_time(1_000)),
      average: 638.54,
      worst: 5_490,
    },
  ]
}

fn main() -> u8 {
  results = all_cases().map(case => case.run([default_max_steps]))
  if results.has(false) { 1 } else { 0 }
}
