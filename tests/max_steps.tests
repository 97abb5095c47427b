// What `max_steps` does to a search.

import questions { Goal, plan }
import ../test/support/problems { Sample }
import ./model
import ./samples { Shape, written }

// The costs that plans have as the limit rises, until one is optimal. Nothing that the search pays
// for takes under 30 steps, so this stops it at each place where it can stop.
fn costs_on_the_way(sample: Sample, goal: Goal) -> List<Int> {
  problem = sample.problem()
  var costs = List<Int>()
  for max_steps in 0..100_000 by 30 {
    found = plan(problem, goal, max_steps)
    costs.push(model.cost(found, goal))
    if found.is_optimal { break }
  }

  costs.dedup()
  costs
}

// The tree that costs 10 is found partway through a set's tests, and beaten by a later one of them.
test "a search that's cut short keeps a better test that it has just found" {
  sample = written([1; 5], [
    ("p", 6, "yyyny"),
    ("q", 3, "nnyyy"),
    ("r", 1, "ynyyy"),
    ("s", 5, "yynyn"),
    ("t", 4, "ynyyn"),
  ])

  expect costs_on_the_way(sample, :worst_case) == [13, 12, 10, 9]
}

// A better branch takes the tree to 12 while the cost that's noted for its set is still higher. A
// test that only had to beat the noted cost would take it back up to 13.
test "a test isn't replaced by one that only beats what it used to cost" {
  sample = written([1; 6], [
    ("p", 3, "ynnnnn"),
    ("q", 4, "nnyynn"),
    ("r", 2, "ynnyyy"),
    ("s", 1, "yynyyy"),
    ("t", 5, "nynnyn"),
    ("u", 5, "ynnynn"),
  ])

  expect costs_on_the_way(sample, :worst_case) == [15, 14, 12]
}

test "wherever a search is cut short, going further doesn't make its plan worse" (
  shape: Shape,
  goal: Goal,
) {
  set_time_limit(120s)
  sample = shape.sample()
  costs = costs_on_the_way(sample, goal)
  expect costs.reversed().is_sorted()
  expect costs.last() == model.least_cost(sample, goal, model.everyone(sample))
}
