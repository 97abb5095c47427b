// The second model: the rules for tests that go either way, written as plainly as possible.
// model.tests has those for sure outcomes. Nothing here calls the package's code.

import questions { Goal, Plan, Tree }
import ../test/support/problems { Table }

// Shares are counted in these units, which six lists of up to 4 divide exactly.
const whole = 12 * 12 * 12 * 12 * 12 * 12

// A job that's partway done.
pub data Job {
  table: Table,
  // The positions of the tests that are still available, and haven't been answered.
  left: List<Int>,
  // Each candidate that's left, and the share of its weight that it still has.
  shares: List<(Int, Int)>,
}

pub fn Job.new(table: Table) -> Job {
  Job {
    table,
    left: List.filled_by(table.tests.size, at => at),
    shares: List.filled_by(table.candidates.size, at => (at, whole)),
  }
}

pub fn Job.answered(self, test: Int, outcome: Text) -> Job {
  lists = @table.tests[test].outcomes
  Job {
    table: @table,
    left: @left.filter(other => other != test),
    shares: @shares
      .filter(((one, _)) => lists[one].has(outcome))
      .map(((one, share)) => (one, share / lists[one].size)),
  }
}

// If all that are left weigh 0, each weighs 1.
pub fn Job.replanned(self) -> Job {
  var job = copy self
  if @weight() == 0 {
    for edit candidate in job.table.candidates { candidate.weight = 1 }
  }

  job
}

fn Job.possible(self) -> List<Int> { @shares.map(((one, _)) => one) }

fn Job.weight(self) -> Int {
  @shares.sum(((one, share)) => @table.candidates[one].weight * share)
}

fn Job.outcomes(self, test: Int) -> List<Text> {
  Set.of(@possible().flat_map(one => @table.tests[test].outcomes[one])).keys()
}

fn Job.parts(self, test: Int) -> List<List<Int>> {
  @outcomes(test).map(outcome => @answered(test, outcome).possible()).sorted()
}

fn Job.helps(self, test: Int) -> Bool { @parts(test).any(part => part.size < @shares.size) }

fn Job.is_finished(self) -> Bool { not @left.any(test => @helps(test)) }

fn Job.test_named(self, name: Str) -> Int {
  @left.first_where(test => @table.tests[test].name == name) else panic("{name} can't be asked")
}

// `below` has what each branch costs.
fn Job.cost_of_asking(self, goal: Goal, test: Int, below: [Int]) -> Int {
  cost = @table.tests[test].cost
  match goal {
    :average => cost * @weight() + below.sum()
    :worst_case => cost + (below.max() else panic("there are outcomes"))
  }
}

fn Job.cost_of(self, goal: Goal, tree: Tree) -> Int {
  :ask(question) = tree else return 0
  test = @test_named(question.test)
  below = question.branches.map((outcome, next) => @answered(test, outcome).cost_of(goal, next))
  @cost_of_asking(goal, test, below)
}

type Known = Map<(List<Int>, List<Int>), Int>

// Tries every tree, even those that ask tests that don't help.
fn Job.least_cost(self, goal: Goal, edit known: Known) -> Int {
  if known.get((@possible(), @left)) is some(least) { return least }
  var costs = List<Int>()
  if not @is_finished() {
    for test in @left {
      below = @outcomes(test).map(outcome => @answered(test, outcome).least_cost(goal, edit known))
      costs.push(@cost_of_asking(goal, test, below))
    }
  }

  least = costs.min() else 0
  known[(@possible(), @left)] = least
  least
}

// The whole tree and each one inside it, with the job as it is there.
fn Job.branches(self, tree: Tree) -> List<(Job, Tree)> {
  var all: List<(Job, Tree)> = [(self, tree)]
  :ask(question) = tree else return all
  for outcome, next in question.branches {
    all.append(@answered(@test_named(question.test), outcome).branches(next))
  }

  all
}

// Each way in which a candidate could answer the tests that are left.
fn Job.ways(self, candidate: Int) -> List<List<Text>> {
  var ways: List<List<Text>> = [[]]
  for test in @left {
    outcomes = @table.tests[test].outcomes[candidate]
    ways = ways.flat_map(way => outcomes.map(outcome => way + [outcome]))
  }

  ways
}

// The names of those who could have answered in this way.
fn Job.matching(self, way: [Text]) -> List<Text> {
  var possible = @possible()
  for at, test in @left {
    possible.retain(one => @table.tests[test].outcomes[one].has(way[at]))
  }

  possible.map(one => @table.candidates[one].name)
}

// The leaf that a way of answering leads to, and what it costs to get there.
fn Job.follow(self, tree: Tree, way: [Text]) -> (List<Text>, Int) {
  match tree {
    :leaf(names) => (names, 0)
    :ask(question) => {
      test = @test_named(question.test)
      at = @left.find(test) else panic("it's left")
      (names, cost) = @follow(question.branches[way[at]], way)
      (names, cost + @table.tests[test].cost)
    }
  }
}

pub fn Job.expect_sound(self, plan: Plan) {
  var groups = Set<List<Text>>(), worst = 0, weighted = 0
  for (candidate, share) in @shares {
    ways = @ways(candidate)
    for way in ways {
      (names, cost) = @follow(plan.tree, way)
      expect names.has(@table.candidates[candidate].name) and names == @matching(way)
      if names.size > 1 { _ = groups.add(names) }
      worst = max(worst, cost)
      weighted += @table.candidates[candidate].weight * share / ways.size * cost
    }
  }

  expect plan.inseparable.sorted() == groups.keys().sorted()
  expect plan.worst_cost == worst
  expect i128(plan.weighted_cost) * @weight() == i128(weighted) * plan.total_weight

  for (job, tree) in @branches(plan.tree) {
    :ask(question) = tree else continue
    test = job.test_named(question.test)
    expect job.helps(test) and question.branches.keys() == job.outcomes(test)
    alike = job.left.filter(other => job.parts(other) == job.parts(test))
    expect alike.sorted_by(other => @table.tests[other].cost)[0] == test
  }
}

pub fn Job.expect_cheapest(self, goal: Goal, tree: Tree) {
  var known = Known()
  expect @cost_of(goal, tree) == @least_cost(goal, edit known)
}

pub fn Job.expect_cheapest_branches(self, goal: Goal, whole_tree: Tree) {
  var known = Known()
  for (job, tree) in @branches(whole_tree) {
    expect job.cost_of(goal, tree) == job.least_cost(goal, edit known)
  }
}

// Checks each branch against each test that would leave nothing more to ask.
pub fn Job.expect_no_one_test_is_cheaper(self, goal: Goal, whole_tree: Tree) {
  for (job, tree) in @branches(whole_tree) {
    for test in job.left {
      if job.outcomes(test).all(outcome => job.answered(test, outcome).is_finished()) {
        expect job.cost_of(goal, tree) <= job.cost_of_asking(goal, test, [0])
      }
    }
  }
}
