// Times the plans for a large problem, and gives each a verdict.

import questions { Goal, Plan, Problem, Tree, plan }
import ./problems { Sample, Table }

pub type Input = sure(Sample) | uncertain(Table)

// The costs are the most that a plan for each goal may have. They're what the search finds today,
// since most of these problems are too large for anything to say what the least is.
pub data Case {
  title: Text,
  input: Input,
  average: F64,
  worst: Int,
  should_be_solved: Bool = false,
}

// Plans for each goal with each limit on steps, and returns whether all of those plans passed.
// Every way of answering has to find its candidate, and a plan that had steps has to be good
// enough.
pub fn Case.run(self, limits: [Size]) -> Bool {
  (problem, table) = match @input {
    :sure(sample) => (sample.problem(), sample.table())
    :uncertain(given) => (given.problem(), copy given)
  }

  var all_passed = true
  for goal in Goal.all {
    for max_steps in limits {
      (found, summary) = timed_plan(problem, goal, max_steps)
      passed = finds_all(table, found.tree) and (max_steps == 0 or @is_good_enough(found, goal))
      all_passed = all_passed and passed
      Console.print("{@title}, {summary}, {if passed { "passed" } else { "FAILED" }}")
    }
  }

  all_passed
}

// Returns a plan, and a line that gives its costs and its time.
pub fn timed_plan(problem: Problem, goal: Goal, max_steps: Size) -> (Plan, Text) {
  start = Clock.monotonic()
  found = plan(problem, goal, max_steps)
  took = Clock.monotonic() - start
  costs = "average {found.average_cost().to_fixed(2)}, worst {found.worst_cost}"
  ending = if found.is_optimal { "optimal" } else { "cut short" }
  (found, "{goal}, {max_steps} steps: {costs}, {ending}, {took.ms()} ms")
}

fn Case.is_good_enough(self, found: Plan, goal: Goal) -> Bool {
  is_cheap = match goal {
    :average => found.average_cost() <= @average
    :worst_case => found.worst_cost <= @worst
  }

  is_cheap and (found.is_optimal or not @should_be_solved)
}

fn finds_all(table: Table, tree: Tree) -> Bool {
  lists = Map.of(table.tests, test => (test.name[..], test.outcomes[..]))
  for at, candidate in table.candidates {
    if not finds(lists, tree, at, candidate.name) { return false }
  }

  true
}

// Follows each outcome that the candidate could give.
fn finds(lists: Map<Str, [List<Text>]>, tree: Tree, candidate: Size, name: Text) -> Bool {
  match tree {
    :leaf(names) => names.has(name)
    :ask(question) => lists[question.test][candidate].all(outcome => {
      question.branches.get(outcome) is some(next) and finds(lists, next, candidate, name)
    })
  }
}
