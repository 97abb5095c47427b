// The terms that claims about the search are written in. None of this is compiled. A test is its
// position among the matrix's columns.

part proofs/sets

import ../problem { Problem }
import ../rules
import ./goal { Goal }
import ./matrix { Column, Group, Matrix }
import ./nodes
import ../proofs/lemmas

pub spec fn outcome_of(matrix: Matrix, test: Int, group: Int) -> u32 {
  column = matrix.columns.get(test) else return 0
  column.outcomes.get(group) else 0
}

pub spec fn price_of(matrix: Matrix, test: Int) -> Int { matrix.columns.get(test)?.cost else 0 }

pub spec fn weight_of(matrix: Matrix, group: Int) -> Int { matrix.weights.get(group) else 0 }

pub spec fn group_of(matrix: Matrix, candidate: Size) -> Group {
  matrix.group_of.get(candidate) else 0
}

pub spec fn are_all_separated(columns: [Column], groups: Int) -> Bool {
  opaque
  every b in 0..groups {
    every a in 0..b {
      any column in columns { column.outcomes.get(a) != column.outcomes.get(b) }
    }
  }
}

pub spec fn has_candidates(matrix: Matrix, candidates: [Size]) -> Bool {
  every candidate in candidates { matrix.group_of.has(candidate) }
}

// The set has these candidates' groups, and no others.
pub spec fn is_set_for(matrix: Matrix, candidates: [Size], set: [Group]) -> Bool {
  (every candidate in candidates { set.has(group_of(matrix, candidate)) }) and every group in set {
    any candidate in candidates { group_of(matrix, candidate) == group }
  }
}

// The candidates that are left are shared among the groups, and no group is empty.
pub spec fn has_the_candidates(matrix: Matrix, problem: Problem) -> Bool {
  has_candidates(matrix, problem.possible) and every group in 0..matrix.weights.size {
    any candidate in problem.possible { group_of(matrix, candidate) == group }
  }
}

// The column is an available test, and has the same outcomes for each candidate.
pub spec fn is_a_test(matrix: Matrix, problem: Problem, column: Int) -> Bool {
  name = matrix.columns.get(column)?.name else return false
  test = problem.tests.get(name) else return false
  test.cost == price_of(matrix, column) and every candidate in problem.possible {
    is_permutation(
      nodes.list_of(matrix, column, group_of(matrix, candidate)),
      rules.could_give(problem, name, candidate),
    )
  }
}

pub spec fn has_the_tests(matrix: Matrix, problem: Problem) -> Bool {
  (every column in 0..matrix.columns.size { is_a_test(matrix, problem, column) })
    and matrix.columns.all_distinct(column => column.name)
    and every name, _ in problem.tests { matrix.columns.any(column => column.name == name) }
}

pub spec fn members(matrix: Matrix, problem: Problem, group: Int) -> [Size] {
  problem.possible.filter(candidate => group_of(matrix, candidate) == group)
}

// For the worst case, every given weight counts as 1.
pub spec fn has_the_weights(matrix: Matrix, problem: Problem, goal: Goal) -> Bool {
  every group in 0..matrix.weights.size {
    candidates = members(matrix, problem, group)
    weight_of(matrix, group) == match goal {
      :average => candidates.sum(candidate => rules.weight_of(problem, candidate))
      :worst_case => rules.share_of(problem, candidates.first() else 0)
    }
  }
}

// The matrix is the same problem in another form.
pub spec fn stands_for(matrix: Matrix, problem: Problem, goal: Goal) -> Bool {
  opaque
  has_the_candidates(matrix, problem)
    and has_the_tests(matrix, problem)
    and has_the_weights(matrix, problem, goal)
}

pub spec fn never_falls(numbers: [Int]) -> Bool {
  opaque
  every j in 0..numbers.size {
    every i in 0..j { numbers[i] <= numbers[j] }
  }
}

pub spec fn costs_fit(weights: [Int], columns: [Column]) -> Bool {
  opaque
  max(weights.sum(), 1) * max(columns.sum(column => column.cost), 1) < Int.max_value()
}

pub spec fn is_set(matrix: Matrix, set: [Group]) -> Bool {
  0 < set.size <= matrix.weights.size
    and (every group in set { group < matrix.weights.size })
    and is_in_order(set)
}

pub spec fn is_in_order(set: [Group]) -> Bool {
  opaque
  every j in 0..set.size {
    every i in 0..j { set[i] < set[j] }
  }
}

pub spec fn is_subset(part: [Group], set: [Group]) -> Bool {
  every group in part { set.has(group) }
}

pub spec fn splits(matrix: Matrix, test: Int, set: [Group]) -> Bool {
  opaque
  any a in set {
    any b in set { outcome_of(matrix, test, a) != outcome_of(matrix, test, b) }
  }
}

pub spec fn split_alike(matrix: Matrix, one: Int, other: Int, set: [Group]) -> Bool {
  opaque
  every a in set {
    every b in set {
      (outcome_of(matrix, one, a) == outcome_of(matrix, one, b))
        == (outcome_of(matrix, other, a) == outcome_of(matrix, other, b))
    }
  }
}

// The outcomes that a test has for a set, in the order in which they first appear.
pub spec fn answers(matrix: Matrix, test: Int, set: [Group]) -> [u32] {
  claim result.size <= set.size and result.all_distinct(answer => answer)
  claim every group in set { result.has(outcome_of(matrix, test, group)) }
  claim every answer in result {
    any group in set { outcome_of(matrix, test, group) == answer }
  }

  last = set.last() else return []
  earlier = answers(matrix, test, set[..set.size - 1])
  answer = outcome_of(matrix, test, last)
  if earlier.has(answer) { earlier } else { earlier + [answer] }
}

// Which of those answers a group gives.
pub spec fn digit_of(matrix: Matrix, test: Int, set: [Group], group: Group) -> Int {
  answers(matrix, test, set).find(outcome_of(matrix, test, group)) else 0
}

pub spec fn giving(matrix: Matrix, test: Int, set: [Group], answer: u32) -> [Group] {
  set.filter(group => outcome_of(matrix, test, group) == answer)
}

pub spec fn parts_of(matrix: Matrix, test: Int, set: [Group]) -> [[Group]] {
  answers(matrix, test, set).map(answer => giving(matrix, test, set, answer))
}

pub spec fn set_weight(matrix: Matrix, set: [Group]) -> Int {
  claim result >= 0

  set.sum(group => weight_of(matrix, group))
}

pub spec fn set_for(matrix: Matrix, candidates: [Size]) -> [Group] {
  opaque

  claim is_in_order(result) and every group in result { group < matrix.weights.size }
  claim if has_candidates(matrix, candidates) { is_set_for(matrix, candidates, result) }

  all_groups(matrix.weights.size).filter(group => {
    candidates.any(candidate => group_of(matrix, candidate) == group)
  })
}

pub spec fn all_groups(count: Int) -> [Group] {
  require 0 <= count <= u32.max_value()
  claim result.size == count and every at, group in result { group == at }
  claim every group: Group { group >= count or result.has(group) }

  if count == 0 { [] } else { all_groups(count - 1) + [Group(count - 1)] }
}
