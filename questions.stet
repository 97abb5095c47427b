// Plans which tests to run, and in what order, to identify one candidate among many.

pub module

import ./problem as problems
import ./rules
import ./search/best { Best }
import ./search/goal as goals
import ./tree as trees

pub type ListError = problems.ListError

pub type UncertainTest = problems.UncertainTest

pub type Candidate = problems.Candidate
pub type Test = problems.Test
pub type Problem = problems.Problem
pub type ProblemError = problems.ProblemError
pub type UnknownTest = problems.UnknownTest
pub type ImpossibleAnswer = problems.ImpossibleAnswer
pub type NothingToTakeBack = problems.NothingToTakeBack
pub type Answer = problems.Answer
pub type Goal = goals.Goal
pub type Tree = trees.Tree
pub type Question = trees.Question

// The limits on a problem that has either-way entries.
pub const max_ways = problems.max_ways
pub const max_list_size = problems.max_list_size

// This takes about a second natively, and about seven times as long in a script.
pub const default_max_steps = 200_000_000

pub data Plan {
  tree: Tree,
  // Each different leaf that has two or more candidates. A candidate may be in several.
  inseparable: List<List<Text>>,
  // The most that any path costs.
  worst_cost: Int,
  // Each path's cost times the weight that takes it, added up. If a test can go either way, this
  // and the total are both scaled up, so that they're whole.
  weighted_cost: Int,
  total_weight: Int,
  // True if the search showed that no tree does better at the goal. If it ran out of steps first,
  // the tree still keeps every other rule.
  is_optimal: Bool,
}

pub fn Plan.average_cost(self) -> F64 { F64(@weighted_cost) / F64(@total_weight) }

// Plans for the candidates that are still possible, with the tests that are still available.
// `max_steps` limits the time and memory that go into improving on the greedy tree.
pub fn plan(problem: Problem, goal: Goal = :average, max_steps: Size = default_max_steps) -> Plan {
  claim never panics except ["deep recursion"]
  claim terminates

  // Whichever way a candidate answers, nobody is told that it's something else, and its leaf has
  // just those who could have answered in the same way.
  claim every candidate in problem.possible {
    every answers: Map<Text, Text> {
      if rules.could_answer(problem, candidate, answers) {
        rules.leaf_for(result.tree, answers).has(problem.candidates[candidate].name)
          and rules.leaf_for(result.tree, answers)
            == rules.matching(problem, answers, problem.possible)
      }
    }
  }

  claim rules.identifies(problem, result.tree, problem.possible, [])
  claim rules.asks_what_helps(problem, result.tree, problem.possible, [])
  claim result.inseparable.all_distinct(names => names)
  claim every names: List<Text> {
    result.inseparable.has(names) == (names.size > 1 and rules.has_leaf(result.tree, names))
  }

  claim every candidate in problem.possible {
    rules.cost_for(problem, result.tree, candidate) <= result.worst_cost
  }

  claim any candidate in problem.possible {
    rules.cost_for(problem, result.tree, candidate) == result.worst_cost
  }

  claim result.weighted_cost
    == problem.possible.sum(candidate => rules.paid_by(problem, result.tree, candidate, []))

  claim result.total_weight
    == problem.possible.sum(candidate => rules.weight_of(problem, candidate))

  // No other tree that identifies the candidates would do better.
  claim if result.is_optimal {
    match goal {
      :average => rules.none_is_cheaper(problem, :average, result.weighted_cost)
      :worst_case => rules.none_is_cheaper(problem, :worst_case, result.worst_cost)
    }
  }

  Best { tree, is_optimal } = Best.find(problem, goal, max_steps)
  prove every candidate in problem.possible {
    every answers: Map<Text, Text> {
      if rules.could_answer(problem, candidate, answers) {
        rules.leaf_for(tree, answers) == rules.matching(problem, answers, problem.possible)
      }
    }
  } by {
    rules.leaf_is_exact(problem, tree, problem.possible, [], candidate, answers)
  }

  inseparable = Set.of(trees.shared_leaves(tree)).keys()

  weights = problem.weights()
  var worst_cost = Int.min_value(), weighted_cost = 0, total_weight = 0
  for at, candidate in problem.possible {
    invariant total_weight == problem.possible[..at].sum(done => rules.weight_of(problem, done))
    invariant weighted_cost
      == problem.possible[..at].sum(done => rules.paid_by(problem, tree, done, []))

    invariant if at == 0 {
      worst_cost == Int.min_value()
    } else {
      any done in problem.possible[..at] { rules.cost_for(problem, tree, done) == worst_cost }
    }

    proof rules.costs_are_small(problem, tree, candidate)
    proof rules.totals_fit(problem, tree, at)
    proof rules.totals_fit(problem, tree, at + 1)
    costs = trees.costs_for(problem, tree, candidate, weights[candidate], proof_only([]))
    worst_cost = max(worst_cost, costs.worst)
    weighted_cost += costs.weighted
    total_weight += weights[candidate]
  }

  Plan { tree, inseparable, worst_cost, weighted_cost, total_weight, is_optimal }
}
