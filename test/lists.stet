// Times plans for large problems whose tests go either way, and follows every way of answering. It
// exits with 1 if a way misses its candidate, if a problem that should be solved isn't, or if a
// plan has become dearer.

import questions { Candidate, Goal, Plan, Problem, Tree, UncertainTest, default_max_steps, plan }
import random
import ./support/problems { Table }

// The weights and costs are from 1 to 1,000.
fn drawn(count: Size, tests: Size, edit rng: random.Rng, lists: [List<List<Text>>]) -> Table {
  Table {
    candidates: List.filled_by(count, at => Candidate {
      name: "c{at}",
      weight: 1 + rng.below(1_000),
    }),
    tests: List.filled_by(tests, at => {
      UncertainTest {
        name: "t{at}",
        cost: 1 + rng.below(1_000),
        outcomes: lists.map(row => row[at]),
      }
    }),
  }
}

// Each candidate can go either way on some of the tests, and is sure of yes on this share of the
// rest.
fn yes_or_no(count: Size, tests: Size, either_way: Size, yes: F64) -> Table {
  var rng = random.new(1)
  lists = List.filled_by(count, _ => {
    var row: List<List<Text>> = List.filled_by(tests, at => {
      if at < either_way { ["yes", "no"] } else if rng.chance(yes) { ["yes"] } else { ["no"] }
    })

    rng.shuffle(edit row)
    row
  })

  drawn(count, tests, edit rng, lists)
}

// Every candidate's list for a test has this size, and leaves out few of its outcomes. That's the
// hardest kind, since an answer rules out few candidates.
fn eight_by_eight(sizes: [Size]) -> Table {
  var rng = random.new(1)
  lists = List.filled_by(8, _ => sizes.map(size => {
    var list = List.filled_by(size + 1 + size / 5, at => "{at}")
    rng.shuffle(edit list)
    list.truncate(size)
    list
  }))

  drawn(8, 8, edit rng, lists)
}

// The costs are the most that the default plan for each goal may have, and are what it has today.
data Case { title: Text, table: Table, average: F64, worst: Int }

fn cases() -> List<Case> {
  [
    Case {
      title: "100 x 40, even",
      table: yes_or_no(100, 40, 8, 0.5),
      average: 1_399.56,
      worst: 1_880,
    },
    Case {
      title: "100 x 40, lopsided",
      table: yes_or_no(100, 40, 8, 0.1),
      average: 3_271.68,
      worst: 19_810,
    },
    Case {
      title: "100 x 40, no sure yes",
      table: yes_or_no(100, 40, 8, 0.0),
      average: 8_199.17,
      worst: 21_244,
    },
    Case {
      title: "3,900 x 40",
      table: yes_or_no(3_900, 40, 8, 0.5),
      average: 2_581.86,
      worst: 3_939,
    },
    Case {
      title: "8 x 8, lists of 4",
      table: eight_by_eight([4, 4, 4, 4, 4, 4, 5, 6]),
      average: 3_592.98,
      worst: 4_440,
    },
    Case {
      title: "8 x 8, lists of 32",
      table: eight_by_eight([32, 32, 3, 2, 2, 2, 2, 2]),
      average: 2_600.18,
      worst: 4_016,
    },
  ]
}

fn Case.is_good_enough(self, found: Plan, goal: Goal) -> Bool {
  is_cheap = match goal {
    :average => found.average_cost() <= @average
    :worst_case => found.worst_cost <= @worst
  }

  is_cheap and (found.is_optimal or @table.candidates.size > 8)
}

// Follows each outcome that the candidate could give.
fn finds(lists: Map<Text, List<List<Text>>>, tree: Tree, candidate: Size, name: Text) -> Bool {
  match tree {
    :leaf(names) => names.has(name)
    :ask(question) => lists[question.test][candidate].all(outcome => {
      question.branches.get(outcome) is some(next) and finds(lists, next, candidate, name)
    })
  }
}

fn is_all_found(table: Table, tree: Tree) -> Bool {
  lists = Map.of(table.tests, test => (test.name, test.outcomes))
  for at, candidate in table.candidates {
    if not finds(lists, tree, at, candidate.name) { return false }
  }

  true
}

fn main() -> u8 {
  var all_passed = true
  for case in cases() {
    problem = Problem.uncertain(case.table.candidates, case.table.tests)
    for goal in Goal.all {
      for max_steps in [0, default_max_steps] {
        start = Clock.monotonic()
        found = plan(problem, goal, max_steps)
        took = Clock.monotonic() - start
        passed = is_all_found(case.table, found.tree)
          and (max_steps == 0 or case.is_good_enough(found, goal))
        all_passed = all_passed and passed

        costs = "average {found.average_cost().to_fixed(2)}, worst {found.worst_cost}"
        verdict = if not passed {
          "FAILED"
        } else if found.is_optimal {
          "optimal"
        } else {
          "cut short"
        }

        Console.print("{case.title}, {goal}, {max_steps} steps: {costs}, {verdict}, {took.ms()} ms")
      }
    }
  }

  if all_passed { 0 } else { 1 }
}
