// The spec's rules, written as plainly as possible. Nothing here calls the package's code.

import questions { Test, Tree }
import ./samples { Sample }

pub fn everyone(sample: Sample) -> List<Int> { List.filled_by(sample.candidates.size, at => at) }

// The same problem, as if only these candidates had been given.
pub fn narrowed(sample: Sample, possible: [Int]) -> Sample {
  Sample {
    candidates: possible.map(candidate => sample.candidates[candidate]),
    tests: sample.tests.map(test => {
      Test { ..test, outcomes: possible.map(candidate => test.outcomes[candidate]) }
    }),
  }
}

fn test_named(sample: Sample, name: Str) -> Test {
  sample.tests.first_where(test => test.name == name) else panic("there's no test {name}")
}

// The names of the candidates that respond to every test as this one does.
pub fn twins(sample: Sample, candidate: Int) -> List<Text> {
  everyone(sample)
    .filter(other => sample.tests.all(test => test.outcomes[other] == test.outcomes[candidate]))
    .map(other => sample.candidates[other].name)
}

// Follows every path, keeping the candidates that agree with the answers so far.
pub fn expect_sound(sample: Sample, tree: Tree, possible: [Int]) {
  expect not possible.is_empty()
  match tree {
    :leaf(names) => {
      expect names == possible.map(candidate => sample.candidates[candidate].name)
      expect possible.all(candidate => twins(sample, candidate) == names)
    }
    :ask(question) => {
      outcomes = test_named(sample, question.test).outcomes
      expect question.branches.size >= 2
      expect possible.all(candidate => question.branches.has(outcomes[candidate]))
      for outcome, next in question.branches {
        expect_sound(sample, next, possible.filter(candidate => outcomes[candidate] == outcome))
      }
    }
  }
}
