// Problems that the tests and the scripts share. It isn't a .tests file, since a script can't
// import one.

import questions { Candidate, Problem, Test, UncertainTest }
import random

// The input for a problem whose outcomes are all sure.
pub data Sample { candidates: List<Candidate>, tests: List<Test> }

pub fn Sample.problem(self) -> Problem { Problem.new(@candidates, @tests) }

// The input for one whose tests may go either way.
pub data Table { candidates: List<Candidate>, tests: List<UncertainTest> }

pub fn Table.problem(self) -> Problem { Problem.uncertain(@candidates, @tests) }

// The same input, with each outcome as a list of one.
pub fn Sample.table(self) -> Table {
  tests = @tests.map(test => {
    UncertainTest { name: test.name, cost: test.cost, outcomes: test.outcomes.map(one => [one]) }
  })

  Table { candidates: @candidates, tests }
}

pub fn equally_likely(count: Size) -> List<Candidate> {
  List.filled_by(count, at => Candidate { name: "c{at}" })
}

// `list` is given a test and then a candidate. Every weight and cost is 1.
pub fn with_lists(count: Size, tests: Size, list: fn(Int, Int) -> List<Text>) -> Table {
  Table {
    candidates: equally_likely(count),
    tests: List.filled_by(tests, test => {
      UncertainTest { name: "t{test}", outcomes: List.filled_by(count, at => list(test, at)) }
    }),
  }
}

// Each candidate can go either way on some of the tests, and is sure of yes on this share of the
// rest.
pub fn yes_or_no(
  count: Size,
  tests: Size,
  either_way: Size,
  yes: F64,
  edit rng: random.Rng,
) -> Table {
  rows = List.filled_by(count, _ => {
    var row: List<List<Text>> = List.filled_by(tests, at => {
      if at < either_way { ["yes", "no"] } else if rng.chance(yes) { ["yes"] } else { ["no"] }
    })

    rng.shuffle(edit row)
    row
  })

  with_lists(count, tests, (test, at) => rows[at][test])
}

// A check for each of this many candidates, which gives yes for its own and no for the others.
pub fn checks(count: Size, cost: Int = 1) -> List<Test> {
  List.filled_by(count, own => {
    outcomes = List<Text>.filled_by(count, at => if at == own { "yes" } else { "no" })
    Test { name: "is {own}", cost, outcomes }
  })
}

// Tests that each give one binary digit of a candidate's number, lowest first.
pub fn digits(count: Size, digit_count: Size, cost: Int) -> List<Test> {
  List.filled_by(digit_count, digit => {
    Test {
      name: "digit {digit}",
      cost,
      outcomes: List.filled_by(count, at => "{(at >> digit) & 1}"),
    }
  })
}

// As many equally likely candidates as the digits can tell apart, with checks that cost 1.
pub fn checks_and_digits(digit_count: Size, digit_cost: Int) -> Problem {
  count = 1 << digit_count
  Problem.new(equally_likely(count), checks(count) + digits(count, digit_count, digit_cost))
}

// Gives the tests costs from 1 to 10, in no order.
pub fn with_uneven_costs(take tests: List<Test>) -> List<Test> {
  for at, edit test in tests { test.cost = 1 + at * 7 % 10 }
  tests
}
