// Problems for the tests to plan.

import questions { Candidate, Test, UncertainTest }
import random
import ../test/support/problems { Sample, Table }

// The candidates are named a, b, c and so on. Each test is its name, its cost, and a character for
// each candidate's outcome.
pub fn written(weights: [Int], tests: [(Str, Int, Str)]) -> Sample {
  Sample {
    candidates: List.filled_by(weights.size, at => {
      Candidate { name: "{Char(u8('a' + at))}", weight: weights[at] }
    }),
    tests: tests.map(((name, cost, outcomes)) => {
      Test { name, cost, outcomes: outcomes.char_list().map(outcome => "{outcome}") }
    }),
  }
}

// Small tables of few values, so that ties, zeros, twins and useless tests are all common.
pub data Shape {
  seed: u32,
  candidates: Int,
  tests: Int,
  outcomes: Int,
  max_weight: u8,
  max_cost: u8,
} where 1 <= candidates <= 8 and 0 <= tests <= 6 and 2 <= outcomes <= 4

pub fn Shape.sample(self) -> Sample {
  drawn(@seed, @candidates, @tests, @outcomes, @max_weight, @max_cost)
}

pub fn drawn(
  seed: Int,
  candidates: Size,
  tests: Size,
  outcomes: Int,
  max_weight: Int,
  max_cost: Int,
) -> Sample {
  var rng = random.new(seed)
  Sample {
    candidates: List.filled_by(candidates, at => {
      Candidate { name: "c{at}", weight: rng.below(max_weight + 1) }
    }),
    tests: List.filled_by(tests, at => {
      variety = 2 + rng.below(outcomes - 1)
      cost = rng.below(max_cost + 1)
      Test {
        name: "t{at}",
        cost,
        outcomes: List.filled_by(candidates, _ => "{rng.below(variety)}"),
      }
    }),
  }
}

// Each test is its name, its cost, and a word such as dim/bright for each candidate's list.
pub fn table_of(candidates: [(Str, Int)], tests: [(Str, Int, Str)]) -> Table {
  Table {
    candidates: candidates.map(((name, weight)) => Candidate { name, weight }),
    tests: tests.map(((name, cost, words)) => {
      UncertainTest {
        name,
        cost,
        outcomes: words.words().map(word => word.split('/').map(one => "{one}")),
      }
    }),
  }
}

// One entry in `one_in` is drawn afresh as a list, whose size may still be 1.
pub fn Shape.table(self, one_in: Int) -> Table {
  var rng = random.new(@seed + 1)
  sample = @sample()
  Table {
    candidates: sample.candidates,
    tests: sample.tests.map(test => UncertainTest {
      name: test.name,
      cost: test.cost,
      outcomes: test.outcomes.map(outcome => {
        var list = List.filled_by(@outcomes, at => "{at}")
        rng.shuffle(edit list)
        list.truncate(1 + rng.below(@outcomes))
        if rng.below(one_in) == 0 { list } else { [outcome] }
      }),
    }),
  }
}

pub fn car(lights: Str = "dim dim/bright bright") -> Table {
  table_of(
    [("battery", 6), ("cable", 2), ("starter", 2)],
    [("Lights", 1, lights), ("Volts", 4, "low ok ok"), ("Wiggle", 5, "no yes no")],
  )
}
