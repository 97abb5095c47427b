// The terms that claims about the search are written in. None of this is compiled. A test is its
// position among the matrix's columns.

import ../problem { Problem }
import ../rules
import ./goal { Goal }
import ./matrix { Column, Group, Matrix }

pub spec fn outcome_of(matrix: Matrix, test: Int, group: Int) -> u32 {
  column = matrix.columns.get(test) else return 0
  column.outcomes.get(group) else 0
}

pub spec fn price_of(matrix: Matrix, test: Int) -> Int { matrix.columns.get(test)?.cost else 0 }

pub spec fn weight_of(matrix: Matrix, group: Int) -> Int { matrix.weights.get(group) else 0 }

pub spec fn group_of(matrix: Matrix, candidate: Size) -> Group {
  matrix.group_of.get(candidate) else 0
}

pub spec fn are_all_separated(columns: [Column], groups: Int) -> Bool {
  opaque
  every b in 0..groups {
    every a in 0..b {
      any column in columns { column.outcomes.get(a) != column.outcomes.get(b) }
    }
  }
}

// The candidates that are left are shared among the groups, and no group is empty.
pub spec fn has_the_candidates(matrix: Matrix, problem: Problem) -> Bool {
  (every candidate in problem.possible {
    matrix.group_of.has(candidate) and group_of(matrix, candidate) < matrix.weights.size
  })
    and every group in 0..matrix.weights.size {
      any candidate in problem.possible { group_of(matrix, candidate) == group }
    }
}

// The column is an available test, and separates the same candidates.
pub spec fn is_a_test(matrix: Matrix, problem: Problem, column: Int) -> Bool {
  name = matrix.columns.get(column)?.name else return false
  test = problem.tests.get(name) else return false
  test.cost == price_of(matrix, column) and every a in problem.possible {
    every b in problem.possible {
      (outcome_of(matrix, column, group_of(matrix, a))
          == outcome_of(matrix, column, group_of(matrix, b)))
        == (test.outcomes.get(a) == test.outcomes.get(b))
    }
  }
}

pub spec fn has_the_tests(matrix: Matrix, problem: Problem) -> Bool {
  (every column in 0..matrix.columns.size { is_a_test(matrix, problem, column) })
    and every name, _ in problem.tests { matrix.columns.any(column => column.name == name) }
}

pub spec fn has_the_weights(matrix: Matrix, problem: Problem, goal: Goal) -> Bool {
  every group in 0..matrix.weights.size {
    weight_of(matrix, group) == match goal {
      :average => problem.possible
        .filter(candidate => group_of(matrix, candidate) == group)
        .sum(candidate => rules.weight_of(problem, candidate))
      :worst_case => 1
    }
  }
}

// The matrix is the same problem in another form.
pub spec fn stands_for(matrix: Matrix, problem: Problem, goal: Goal) -> Bool {
  opaque
  has_the_candidates(matrix, problem)
    and has_the_tests(matrix, problem)
    and has_the_weights(matrix, problem, goal)
}

pub spec fn never_falls(numbers: [Int]) -> Bool {
  opaque
  every j in 0..numbers.size {
    every i in 0..j { numbers[i] <= numbers[j] }
  }
}

pub spec fn costs_fit(weights: [Int], columns: [Column]) -> Bool {
  opaque
  max(weights.sum(), 1) * max(columns.sum(column => column.cost), 1) < Int.max_value()
}
