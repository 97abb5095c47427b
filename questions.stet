// Plans which tests to run, and in what order, to identify one candidate among many.

pub module

import ./problem as problems
import ./rules
import ./search/goal as goals
import ./search/search { Search }
import ./tree as trees

pub type ListError = problems.ListError

pub type UncertainTest = problems.UncertainTest

pub type Candidate = problems.Candidate
pub type Test = problems.Test
pub type Problem = problems.Problem
pub type ProblemError = problems.ProblemError
pub type UnknownTest = problems.UnknownTest
pub type ImpossibleAnswer = problems.ImpossibleAnswer
pub type Goal = goals.Goal
pub type Tree = trees.Tree
pub type Question = trees.Question

// This takes about a second.
pub const default_max_steps = 200_000_000

pub data Plan {
  tree: Tree,
  // Each group has two or more candidates that no available test separates.
  inseparable: List<List<Text>>,
  // The most that any candidate's path costs.
  worst_cost: Int,
  // Each candidate's weight times the cost of its path, added up.
  weighted_cost: Int,
  total_weight: Int,
  // True if the search showed that no tree does better at the goal. If it ran out of steps first,
  // the tree still keeps every other rule.
  is_optimal: Bool,
}

pub fn Plan.average_cost(self) -> F64 { F64(@weighted_cost) / F64(@total_weight) }

// Plans for the candidates that are still possible, with the tests that are still available.
// `max_steps` limits the time and memory that go into improving on the greedy tree.
pub fn plan(problem: Problem, goal: Goal = :average, max_steps: Size = default_max_steps) -> Plan {
  claim never panics except ["deep recursion"]
  claim terminates

  // Nobody is told that it's something else.
  claim every candidate in problem.possible {
    rules.leaf_for(problem, result.tree, candidate).has(problem.candidates[candidate].name)
  }

  claim rules.identifies(problem, result.tree, problem.possible)
  claim rules.asks_nothing_certain(problem, result.tree, problem.possible)
  claim rules.lists_inseparable(problem, result.inseparable)
  claim every candidate in problem.possible {
    rules.cost_for(problem, result.tree, candidate) <= result.worst_cost
  }

  claim any candidate in problem.possible {
    rules.cost_for(problem, result.tree, candidate) == result.worst_cost
  }

  claim result.weighted_cost == problem.possible.sum(candidate => {
    rules.weight_of(problem, candidate) * rules.cost_for(problem, result.tree, candidate)
  })

  claim result.total_weight
    == problem.possible.sum(candidate => rules.weight_of(problem, candidate))

  // No other tree that identifies the candidates would do better.
  claim if result.is_optimal {
    match goal {
      :average => rules.none_is_cheaper(problem, :average, result.weighted_cost)
      :worst_case => rules.none_is_cheaper(problem, :worst_case, result.worst_cost)
    }
  }

  search = Search.run(problem, goal, max_steps)
  tree = trees.grow(problem, problem.possible, search.root, search)
  proof rules.leaves_are_groups(problem, tree, problem.possible)
  inseparable = trees.shared_leaves(tree)

  weights = problem.weights()
  var worst_cost = Int.min_value(), weighted_cost = 0, total_weight = 0
  for at, candidate in problem.possible {
    invariant total_weight == problem.possible[..at].sum(done => rules.weight_of(problem, done))
    invariant weighted_cost == problem.possible[..at].sum(done => {
      rules.weight_of(problem, done) * rules.cost_for(problem, tree, done)
    })

    invariant if at == 0 {
      worst_cost == Int.min_value()
    } else {
      any done in problem.possible[..at] { rules.cost_for(problem, tree, done) == worst_cost }
    }

    proof rules.totals_fit(problem, tree, at)
    proof rules.totals_fit(problem, tree, at + 1)
    cost = trees.path_cost(problem, tree, candidate)
    worst_cost = max(worst_cost, cost)
    weighted_cost += weights[candidate] * cost
    total_weight += weights[candidate]
  }

  proof if search.is_settled() {
    search.tree_is_cheapest(
      problem,
      tree,
      if goal is :average { weighted_cost } else { worst_cost },
    )
  }

  Plan {
    tree,
    inseparable,
    worst_cost,
    weighted_cost,
    total_weight,
    is_optimal: search.is_optimal(),
  }
}
