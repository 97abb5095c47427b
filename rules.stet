// The rules in NOTES.md, as the terms that claims are written in. None of this is compiled. A
// candidate is its position in the problem's list.

part proofs/rules

import ./problem { Candidate, Problem, Test }
import ./search/goal { Goal }
import ./search/proofs/lists { product }
import ./tree { Question, Tree }

// The outcomes that an available test could have for a candidate.
pub spec fn could_give(problem: Problem, name: Text, candidate: Int) -> [Text] {
  test = problem.tests.get(name) else return []
  outcome = test.outcomes.get(candidate) else return []
  lists = problem.lists.get(name) else return [outcome]
  lists.get(candidate) else []
}

// The names in the leaf that truthful answers lead to. It's empty if they don't lead to a leaf.
pub spec fn leaf_for(problem: Problem, tree: Tree, candidate: Int) -> [Text] {
  match tree {
    :leaf(names) => names
    :ask(question) => {
      test = problem.tests.get(question.test) else return []
      outcome = test.outcomes.get(candidate) else return []
      next = question.branches.get(outcome) else return []
      leaf_for(problem, next, candidate)
    }
  }
}

pub spec fn are_inseparable(problem: Problem, a: Int, b: Int) -> Bool {
  every _, test in problem.tests { test.outcomes.get(a) == test.outcomes.get(b) }
}

pub spec fn name_of(problem: Problem, candidate: Int) -> Text {
  problem.candidates.get(candidate)?.name else ""
}

// The names of the candidates that no test separates from this one, including its own.
pub spec fn group_of(problem: Problem, candidate: Int, possible: [Size]) -> [Text] {
  possible
    .filter(other => are_inseparable(problem, candidate, other))
    .map(other => name_of(problem, other))
}

// Each candidate's answers lead to a leaf with exactly those that no test separates from it.
pub spec fn identifies(problem: Problem, tree: Tree, possible: [Size]) -> Bool {
  every candidate in possible {
    leaf_for(problem, tree, candidate) == group_of(problem, candidate, possible)
  }
}

// The list has every group of two or more, and nothing else.
pub spec fn lists_inseparable(problem: Problem, groups: [List<Text>]) -> Bool {
  (every candidate in problem.possible {
    group_of(problem, candidate, problem.possible).size <= 1
      or any group in groups { group == group_of(problem, candidate, problem.possible) }
  })
    and every group in groups {
      group.size > 1 and any candidate in problem.possible {
        group == group_of(problem, candidate, problem.possible)
      }
    }
}

pub spec fn has_leaf(tree: Tree, names: [Text]) -> Bool {
  match tree {
    :leaf(found) => found == names
    :ask(question) => any _, next in question.branches { has_leaf(next, names) }
  }
}

pub spec fn giving(test: Test, outcome: Text, possible: [Size]) -> [Size] {
  possible.filter(candidate => test.outcomes.get(candidate) == outcome)
}

// Given the answers that lead to it, each question has two answers or more, and each of them is
// true of some candidate.
pub spec fn asks_nothing_certain(problem: Problem, tree: Tree, possible: [Size]) -> Bool {
  :ask(question) = tree else return true
  test = problem.tests.get(question.test) else return false
  question.branches.size >= 2 and every outcome, next in question.branches {
    giving(test, outcome, possible).size > 0
      and asks_nothing_certain(problem, next, giving(test, outcome, possible))
  }
}

pub spec fn is_sound(problem: Problem, tree: Tree, possible: [Size]) -> Bool {
  identifies(problem, tree, possible) and asks_nothing_certain(problem, tree, possible)
}

pub spec fn splits(test: Test, possible: [Size]) -> Bool {
  any a in possible {
    any b in possible { test.outcomes.get(a) != test.outcomes.get(b) }
  }
}

// What the tests cost along the path that truthful answers take.
pub spec fn cost_for(problem: Problem, tree: Tree, candidate: Int) -> Int {
  claim result >= 0

  :ask(question) = tree else return 0
  test = problem.tests.get(question.test) else return 0
  outcome = test.outcomes.get(candidate) else return 0
  next = question.branches.get(outcome) else return 0
  test.cost + cost_for(problem, next, candidate)
}

pub spec fn list_size(lists: Map<Text, List<List<Text>>>, name: Text, candidate: Int) -> Int {
  claim result >= 1

  of_test = lists.get(name) else return 1
  max(of_test.get(candidate)?.size else 1, 1)
}

// How many ways a candidate has of answering the tests that haven't been asked.
pub spec fn ways(lists: Map<Text, List<List<Text>>>, asked: [Text], candidate: Int) -> Int {
  opaque

  claim result >= 1

  product(range_list(0, lists.size), at => {
    name = lists.key_at(at)
    if asked.has(name) { 1 } else { list_size(lists, name, candidate) }
  })
}

// All candidates start with the same share, and a recorded answer divides it by their list's size.
pub spec fn share_of(problem: Problem, candidate: Int) -> Int {
  (problem.way_shares.get(candidate) else 1) * ways(problem.lists, [], candidate)
}

pub spec fn given_weight(problem: Problem, candidate: Int) -> Int {
  if every other in problem.possible { problem.candidates[other].weight == 0 } { return 1 }
  problem.candidates.get(candidate)?.weight else 0
}

pub spec fn weight_of(problem: Problem, candidate: Int) -> Int {
  given_weight(problem, candidate) * share_of(problem, candidate)
}

// No tree that identifies the candidates does better at the goal. For the average, this is the
// weights times the costs, added up.
pub spec fn none_is_cheaper(problem: Problem, goal: Goal, cost: Int) -> Bool {
  every other: Tree {
    if identifies(problem, other, problem.possible) { costs_at_least(problem, goal, other, cost) }
  }
}

pub spec fn costs_at_least(problem: Problem, goal: Goal, tree: Tree, cost: Int) -> Bool {
  match goal {
    :average => cost <= problem.possible.sum(candidate => {
      weight_of(problem, candidate) * cost_for(problem, tree, candidate)
    })
    :worst_case => any candidate in problem.possible { cost <= cost_for(problem, tree, candidate) }
  }
}

pub spec fn is_ascending(numbers: [Int]) -> Bool {
  every j in 0..numbers.size {
    every i in 0..j { numbers[i] < numbers[j] }
  }
}

pub spec fn are_candidates(candidates: [Candidate]) -> Bool {
  candidates.size > 0
    and candidates.all_distinct(candidate => candidate.name)
    and every candidate in candidates { candidate.weight >= 0 }
}

// There's a list for each candidate, and none is empty or repeats an outcome.
pub spec fn are_lists(lists: [List<Text>], candidates: Int) -> Bool {
  lists.size == candidates
    and every list in lists { list.size > 0 and list.all_distinct(outcome => outcome) }
}

// The most that the given weights add up to, since a weight of 0 may count as 1.
pub spec fn most_weight(candidates: [Candidate]) -> Int {
  candidates.sum(candidate => max(candidate.weight, 1))
}

// Running every test on every candidate costs less than the largest Int.
pub spec fn costs_fit(candidates: [Candidate], tests: [Test], scale: Int) -> Bool {
  most_weight(candidates) * scale * max(tests.sum(test => test.cost), 1) < Int.max_value()
}

// The same, for the shares that the candidates have now.
pub spec fn shares_fit(
  candidates: [Candidate],
  way_shares: [Int],
  lists: Map<Text, List<List<Text>>>,
  tests: [Test],
) -> Bool {
  most = range_list(0, candidates.size).sum(at => {
    max(candidates.get(at)?.weight else 0, 1) * ((way_shares.get(at) else 1) * ways(lists, [], at))
  })

  most * max(tests.sum(test => test.cost), 1) < Int.max_value()
}

// The input that `Problem.new` accepts.
pub spec fn is_a_problem(candidates: [Candidate], tests: [Test]) -> Bool {
  are_candidates(candidates)
    and tests.all_distinct(test => test.name)
    and (every test in tests { test.cost >= 0 and test.outcomes.size == candidates.size })
    and costs_fit(candidates, tests, 1)
}

pub spec fn any_test_splits(problem: Problem, possible: [Size]) -> Bool {
  any _, test in problem.tests { splits(test, possible) }
}

pub spec fn total_cost(problem: Problem) -> Int { problem.tests.values().sum(test => test.cost) }
