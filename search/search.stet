// Chooses the test to ask for each set of candidates, by a depth-first search over those sets. It
// remembers what it learns about each one, and drops a test as soon as it can't beat the best.

import ../problem { Problem }
import ./bounds { Bounds }
import ./goal { Goal }
import ./matrix { Group, Matrix }
import ./splitter { Choice, Splitter }

// `Problem.new` sees to it that every tree costs less than this.
const unreachable = Int.max_value()

// What's known about a set of two or more groups. It's solved when floor == best.
data Entry {
  // The first test of the best tree that has been found, and what that tree costs.
  test: Size? = none,
  best: Int = unreachable,
  // No tree costs less.
  floor: Int = 0,
}

pub type Search { goal: Goal, matrix: Matrix, splitter: Splitter, memo: Map<List<Group>, Entry> }

pub fn Search.run(problem: Problem, goal: Goal) -> Search {
  matrix = Matrix.new(problem, goal)
  var search = Search { goal, splitter: Splitter.new(matrix), matrix, memo: Map() }
  root = search.matrix.groups_of(problem.possible)
  if root.size > 1 {
    _ = search.solve(root, search.matrix.all_tests(), unreachable)
  }

  search
}

// Names the test to ask when the search's own tree has narrowed things to these candidates.
pub fn Search.test_for(self, candidates: [Size]) -> Text {
  test = @memo[@matrix.groups_of(candidates)].test else panic("each set in the tree is solved")
  @matrix.columns[test].name
}

// Returns the cost of the set's best tree if that's below `limit`. Otherwise it returns a floor
// that's at least `limit`. `tests` has to include each way of splitting the set.
fn Search.solve(edit self, set: [Group], tests: [Size], limit: Int) -> Int {
  id = @memo.position_or_insert(set, Entry {})
  var entry = @memo.value_at(id)
  if entry.floor >= min(limit, entry.best) { return entry.floor }

  var choices = @splitter.choices(@matrix, set, tests)

  // A test that's useless for this set is useless for its parts.
  useful = choices.map(choice => choice.test)
  bounds = Bounds.new(@goal, choices)
  entry.floor = max(entry.floor, bounds.floor(@matrix, set))
  choices.sort_by(choice => choice.price)

  var lowest = entry.best
  for choice in choices {
    target = min(limit, entry.best)
    if entry.floor >= target {
      lowest = entry.floor
      break
    }

    cost = @cost_of(choice, set, useful, bounds, target)
    if cost < target { entry = Entry { ..entry, test: choice.test, best: cost } }
    lowest = min(lowest, cost)
  }

  entry.floor = max(entry.floor, lowest)
  @memo.value_at(id) = entry
  entry.floor
}

// The same as `solve`, for the trees that start with one test.
fn Search.cost_of(
  edit self,
  choice: Choice,
  set: [Group],
  tests: [Size],
  bounds: Bounds,
  limit: Int,
) -> Int {
  question_cost = @goal.question_cost(choice.cost, @matrix.weight_of(set))
  parts = @splitter.split(@matrix, set, choice.test)
  parts_limit = limit - question_cost

  // Each starts as a floor, and becomes exact if its part is solved.
  var costs = parts.map(part => @memo.get(part)?.floor else bounds.floor(@matrix, part))
  for at, part in parts {
    if @goal.combine(costs) >= parts_limit { break }
    if part.size > 1 {
      costs[at] = @solve(part, tests, @goal.branch_limit(parts_limit, costs, at))
    }
  }

  question_cost + @goal.combine(costs)
}
