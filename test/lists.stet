// Times plans for large problems whose tests go either way, and follows every way of answering. It
// exits with 1 if a way misses its candidate, if a problem that should be solved isn't, or if a
// plan has become dearer.

import questions { default_max_steps }
import random
import ./support/cases { Case }
import ./support/problems { Table, with_lists, yes_or_no }

// The weights and costs are from 1 to 1,000.
fn with_drawn_numbers(take table: Table, edit rng: random.Rng) -> Table {
  for edit candidate in table.candidates { candidate.weight = 1 + rng.below(1_000) }
  for edit test in table.tests { test.cost = 1 + rng.below(1_000) }
  table
}

fn forty_tests(count: Size, yes: F64) -> Table {
  var rng = random.new(1)
  table = yes_or_no(count, 40, 8, yes, edit rng)
  with_drawn_numbers(table, edit rng)
}

// Every candidate's list for a test has this size, and leaves out few of its outcomes. That's the
// hardest kind, since an answer rules out few candidates.
fn eight_by_eight(sizes: [Size]) -> Table {
  var rng = random.new(1)
  lists = List.filled_by(8, _ => sizes.map(size => {
    var list = List.filled_by(size + 1 + size / 5, at => "{at}")
    rng.shuffle(edit list)
    list.truncate(size)
    list
  }))

  with_drawn_numbers(with_lists(8, 8, (test, at) => lists[at][test]), edit rng)
}

fn all_cases() -> List<Case> {
  [
    Case {
      title: "100 x 40, even",
      input: :uncertain(forty_tests(100, 0.5)),
      average: 1_399.56,
      worst: 1_880,
    },
    Case {
      title: "100 x 40, lopsided",
      input: :uncertain(forty_tests(100, 0.1)),
      average: 3_271.68,
      worst: 19_810,
    },
    Case {
      title: "100 x 40, no sure yes",
      input: :uncertain(forty_tests(100, 0.0)),
      average: 8_199.17,
      worst: 21_244,
    },
    Case {
      title: "3,900 x 40",
      input: :uncertain(forty_tests(3_900, 0.5)),
      average: 2_581.86,
      worst: 3_939,
    },
    Case {
      title: "8 x 8, lists of 4",
      input: :uncertain(eight_by_eight([4, 4, 4, 4, 4, 4, 5, 6])),
      average: 3_592.98,
      worst: 4_440,
      should_be_solved: true,
    },
    Case {
      title: "8 x 8, lists of 32",
      input: :uncertain(eight_by_eight([32, 32, 3, 2, 2, 2, 2, 2])),
      average: 2_600.18,
      worst: 4_016,
      should_be_solved: true,
    },
  ]
}

fn main() -> u8 {
  results = all_cases().map(case => case.run([0, default_max_steps]))
  if results.has(false) { 1 } else { 0 }
}
