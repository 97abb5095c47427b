// Lemmas on how tests split sets.

part of sets

pub proof fn splits_by_answers(matrix: Matrix, test: Int, set: [Group]) {
  claim splits(matrix, test, set) == (answers(matrix, test, set).size >= 2)
}

pub proof fn alike_have_same_digits(matrix: Matrix, one: Int, other: Int, set: [Group]) {
  require split_alike(matrix, one, other, set)
  claim answers(matrix, one, set).size == answers(matrix, other, set).size
  claim every group in set {
    digit_of(matrix, one, set, group) == digit_of(matrix, other, set, group)
  }

  if set.size == 0 { return }
  rest = set[..set.size - 1]
  alike_have_same_digits(matrix, one, other, rest)
  digits_stay(matrix, one, set)
  digits_stay(matrix, other, set)
}

proof fn digits_stay(matrix: Matrix, test: Int, set: [Group]) {
  require set.size > 0

  rest = set[..set.size - 1]
  last = set[set.size - 1]
  is_new = every group in rest {
    outcome_of(matrix, test, group) != outcome_of(matrix, test, last)
  }

  claim every group in rest {
    digit_of(matrix, test, set, group) == digit_of(matrix, test, rest, group)
  }

  claim answers(matrix, test, set).size == answers(matrix, test, rest).size + Int(is_new)
  claim if is_new {
    digit_of(matrix, test, set, last) == answers(matrix, test, rest).size
  }
}

pub proof fn weights_are_in_order(matrix: Matrix, set: [Group]) {
  require is_set(matrix, set)
  claim never_falls(set.map(group => matrix.weights[group]))
  claim set.map(group => matrix.weights[group]).sum() == set_weight(matrix, set)
  claim set_weight(matrix, set) <= matrix.weights.sum() < Int.max_value()

  set_is_lighter(matrix, set, matrix.weights.size)
}

proof fn set_is_lighter(matrix: Matrix, set: [Group], end: Int) {
  require 0 <= end <= matrix.weights.size
    and is_in_order(set)
    and every group in set { group < end }
  claim set_weight(matrix, set) <= matrix.weights[..end].sum()
  decreases end

  if end == 0 { return }
  if set.last() is some(last) and last == end - 1 {
    set_is_lighter(matrix, set[..set.size - 1], end - 1)
  } else {
    set_is_lighter(matrix, set, end - 1)
  }
}

pub spec fn column_separating(matrix: Matrix, a: Group, b: Group) -> Int {
  opaque

  require a != b and a < matrix.weights.size and b < matrix.weights.size
  claim 0 <= result < matrix.columns.size
    and outcome_of(matrix, result, a) != outcome_of(matrix, result, b)

  unfold are_all_separated(matrix.columns, matrix.weights.size)
  (low, high) = (min(Int(a), Int(b)), max(Int(a), Int(b)))
  prove any column in matrix.columns { column.outcomes.get(low) != column.outcomes.get(high) }
  matrix.columns.find_where(column => column.outcomes.get(a) != column.outcomes.get(b)) else 0
}

pub proof fn is_the_set_for(matrix: Matrix, candidates: [Size], set: [Group]) {
  require has_candidates(matrix, candidates)
    and is_in_order(set)
    and is_set_for(matrix, candidates, set)
  claim set == set_for(matrix, candidates)
}

pub spec fn column_named(matrix: Matrix, name: Text) -> Int {
  matrix.columns.find_where(column => column.name == name) else 0
}

pub proof fn test_has_a_column(matrix: Matrix, problem: Problem, goal: Goal, name: Text) {
  column = column_named(matrix, name)

  require stands_for(matrix, problem, goal) and problem.tests.has(name)

  claim 0 <= column < matrix.columns.size and matrix.columns[column].name == name
  claim is_a_test(matrix, problem, column)
}
