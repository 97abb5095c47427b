// The spec's rules, written as plainly as possible. Nothing here calls the package's code.

import questions { Goal, Plan, Test, Tree }
import ../test/support/problems { Sample }

pub fn everyone(sample: Sample) -> List<Int> { List.filled_by(sample.candidates.size, at => at) }

// The same problem, as if only these candidates had been given.
pub fn narrowed(sample: Sample, possible: [Int]) -> Sample {
  Sample {
    candidates: possible.map(candidate => sample.candidates[candidate]),
    tests: sample.tests.map(test => {
      Test { ..test, outcomes: possible.map(candidate => test.outcomes[candidate]) }
    }),
  }
}

fn test_named(sample: Sample, name: Str) -> Test {
  sample.tests.first_where(test => test.name == name) else panic("there's no test {name}")
}

// The names of the candidates that respond to every test as this one does.
fn twins(sample: Sample, candidate: Int) -> List<Text> {
  everyone(sample)
    .filter(other => sample.tests.all(test => test.outcomes[other] == test.outcomes[candidate]))
    .map(other => sample.candidates[other].name)
}

// Of the tests that split these candidates as the outcomes do, the cheapest, or else the first.
fn preferred_test(sample: Sample, outcomes: [Text], possible: [Int]) -> Text {
  parts = possible.group_by(one => outcomes[one]).values()
  alike =
    sample.tests.filter(test => possible.group_by(one => test.outcomes[one]).values() == parts)
  alike.sorted_by(test => test.cost)[0].name
}

// Follows every path, keeping the candidates that agree with the answers so far.
fn expect_sound_tree(sample: Sample, tree: Tree, possible: [Int]) {
  expect not possible.is_empty()
  match tree {
    :leaf(names) => {
      expect names == possible.map(candidate => sample.candidates[candidate].name)
      expect possible.all(candidate => twins(sample, candidate) == names)
    }
    :ask(question) => {
      outcomes = test_named(sample, question.test).outcomes
      expect question.branches.size >= 2
      expect question.branches.keys() == Set.of(possible.map(one => outcomes[one])).keys()
      expect question.test == preferred_test(sample, outcomes, possible)
      expect possible.all(candidate => question.branches.has(outcomes[candidate]))
      for outcome, next in question.branches {
        expect_sound_tree(
          sample,
          next,
          possible.filter(candidate => outcomes[candidate] == outcome),
        )
      }
    }
  }
}

fn cost_for(sample: Sample, tree: Tree, candidate: Int) -> Int {
  :ask(question) = tree else return 0
  test = test_named(sample, question.test)
  test.cost + cost_for(sample, question.branches[test.outcomes[candidate]], candidate)
}

fn weight_of(sample: Sample, candidate: Int) -> Int {
  if sample.candidates.all(other => other.weight == 0) { return 1 }
  sample.candidates[candidate].weight
}

pub fn expect_sound(sample: Sample, plan: Plan) {
  all = everyone(sample)
  expect_sound_tree(sample, plan.tree, all)

  groups = Set.of(all.map(candidate => twins(sample, candidate))).keys()
  expect plan.inseparable.sorted() == groups.filter(group => group.size > 1).sorted()

  costs = all.map(candidate => cost_for(sample, plan.tree, candidate))
  expect plan.worst_cost == costs.max()
  expect plan.weighted_cost == all.sum(candidate => weight_of(sample, candidate) * costs[candidate])
  expect plan.total_weight == all.sum(candidate => weight_of(sample, candidate))
}

// Tries every tree. An average is multiplied by the total weight.
pub fn least_cost(sample: Sample, goal: Goal, possible: [Int]) -> Int {
  var known = Map<List<Int>, Int>()
  try_every_test(sample, goal, possible, edit known)
}

fn try_every_test(
  sample: Sample,
  goal: Goal,
  possible: [Int],
  edit known: Map<List<Int>, Int>,
) -> Int {
  if known.get(possible) is some(least) { return least }
  var costs = List<Int>()
  for test in sample.tests {
    parts = parts_of(test, possible)
    if parts.size < 2 { continue }
    below = parts.map(part => try_every_test(sample, goal, part, edit known))
    costs.push(cost_of_asking(sample, goal, test, possible, below))
  }

  least = costs.min() else 0  // If no test splits them, there's nothing to pay.
  known[possible] = least
  least
}

fn parts_of(test: Test, possible: [Int]) -> List<List<Int>> {
  possible.group_by(candidate => test.outcomes[candidate]).values()
}

// `below` has what each branch costs.
fn cost_of_asking(sample: Sample, goal: Goal, test: Test, possible: [Int], below: [Int]) -> Int {
  match goal {
    :average => test.cost * possible.sum(candidate => weight_of(sample, candidate)) + below.sum()
    :worst_case => test.cost + (below.max() else panic("there are parts"))
  }
}

// Tries every tree that starts with this test.
pub fn least_cost_after(sample: Sample, goal: Goal, first: Test) -> Int {
  below = parts_of(first, everyone(sample)).map(part => least_cost(sample, goal, part))
  cost_of_asking(sample, goal, first, everyone(sample), below)
}

pub fn cost(plan: Plan, goal: Goal) -> Int {
  match goal {
    :average => plan.weighted_cost
    :worst_case => plan.worst_cost
  }
}

fn branch_cost(sample: Sample, goal: Goal, tree: Tree, possible: [Int]) -> Int {
  match goal {
    :average => possible.sum(one => weight_of(sample, one) * cost_for(sample, tree, one))
    :worst_case => possible.map(one => cost_for(sample, tree, one)).max() else panic("it's sound")
  }
}

pub fn expect_cheapest_branches(sample: Sample, goal: Goal, tree: Tree, possible: [Int]) {
  :ask(question) = tree else return
  expect branch_cost(sample, goal, tree, possible) == least_cost(sample, goal, possible)
  outcomes = test_named(sample, question.test).outcomes
  for outcome, next in question.branches {
    expect_cheapest_branches(sample, goal, next, possible.filter(one => outcomes[one] == outcome))
  }
}

// Checks each branch against each test that would leave nothing more to ask of its candidates.
pub fn expect_no_one_test_is_cheaper(sample: Sample, goal: Goal, tree: Tree, possible: [Int]) {
  :ask(question) = tree else return
  groups = Set.of(possible.map(one => sample.tests.map(test => test.outcomes[one]))).size
  paid = branch_cost(sample, goal, tree, possible)
  for test in sample.tests {
    if parts_of(test, possible).size == groups {
      expect paid <= cost_of_asking(sample, goal, test, possible, [0])
    }
  }

  outcomes = test_named(sample, question.test).outcomes
  for outcome, next in question.branches {
    part = possible.filter(one => outcomes[one] == outcome)
    expect_no_one_test_is_cheaper(sample, goal, next, part)
  }
}

pub fn depth(tree: Tree) -> Int {
  :ask(question) = tree else return 0
  1 + (question.branches.map((_, next) => depth(next)).max() else panic("a question has branches"))
}

// The average is exactly this fraction.
pub fn averages(found: Plan, over: Int, under: Int) -> Bool {
  found.weighted_cost * under == found.total_weight * over
}
