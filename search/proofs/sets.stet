// Lemmas on how tests split sets.

part of sets

pub proof fn splits_by_answers(matrix: Matrix, test: Int, set: [Group]) {
  claim splits(matrix, test, set) == (answers(matrix, test, set).size >= 2)
}

pub proof fn alike_have_same_digits(matrix: Matrix, one: Int, other: Int, set: [Group]) {
  require split_alike(matrix, one, other, set)
  claim answers(matrix, one, set).size == answers(matrix, other, set).size
  claim every group in set {
    digit_of(matrix, one, set, group) == digit_of(matrix, other, set, group)
  }

  if set.size == 0 { return }
  rest = set[..set.size - 1]
  alike_have_same_digits(matrix, one, other, rest)
  digits_stay(matrix, one, set)
  digits_stay(matrix, other, set)
}

proof fn digits_stay(matrix: Matrix, test: Int, set: [Group]) {
  require set.size > 0

  rest = set[..set.size - 1]
  last = set[set.size - 1]
  is_new = every group in rest {
    outcome_of(matrix, test, group) != outcome_of(matrix, test, last)
  }

  claim every group in rest {
    digit_of(matrix, test, set, group) == digit_of(matrix, test, rest, group)
  }

  claim answers(matrix, test, set).size == answers(matrix, test, rest).size + Int(is_new)
  claim if is_new {
    digit_of(matrix, test, set, last) == answers(matrix, test, rest).size
  }
}

// The first test that splits a set in the same way as this one. It costs no more.
pub spec fn first_alike(matrix: Matrix, test: Int, set: [Group]) -> Int {
  opaque

  require 0 <= test < matrix.columns.size and splits(matrix, test, set)
  claim 0 <= result <= test and is_useful(matrix, result, set)
  claim split_alike(matrix, result, test, set)
  claim price_of(matrix, result) <= price_of(matrix, test)
  decreases test

  earlier =
    range_list(0, test).first_where(one => split_alike(matrix, one, test, set)) else return test
  first_alike(matrix, earlier, set)
}

pub proof fn useful_for_a_part(matrix: Matrix, part: [Group], set: [Group]) {
  require is_subset(part, set)
  claim every test in 0..matrix.columns.size {
    if is_useful(matrix, test, part) { is_useful(matrix, test, set) }
  }
}

pub proof fn useful_tests_are_enough(matrix: Matrix, tests: [Size], set: [Group]) {
  require tests.map(test => Int(test)) == useful_tests(matrix, set)
  claim has_useful_tests(matrix, tests, set)
}

pub proof fn enough_for_a_part(matrix: Matrix, tests: [Size], part: [Group], set: [Group]) {
  require has_useful_tests(matrix, tests, set) and is_subset(part, set)
  claim has_useful_tests(matrix, tests, part)

  useful_for_a_part(matrix, part, set)
}

// This is what's known of each part that a test makes.
pub spec fn is_part(matrix: Matrix, test: Int, set: [Group], part: [Group]) -> Bool {
  is_set(matrix, part)
    and is_subset(part, set)
    and part == part_with(matrix, test, set, part[0])
    and (part.size < set.size or not splits(matrix, test, set))
}

pub proof fn answer_leaves_a_part(matrix: Matrix, test: Int, set: [Group], group: Group) {
  require is_set(matrix, set) and set.has(group)
  claim is_part(matrix, test, set, part_with(matrix, test, set, group))
  claim part_with(matrix, test, set, group).has(group)
  claim parts_of(matrix, test, set).has(part_with(matrix, test, set, group))
}

pub proof fn parts_are_parts(matrix: Matrix, test: Int, set: [Group], parts: [[Group]]) {
  require is_set(matrix, set) and is_permutation(parts, parts_of(matrix, test, set))
  claim parts.size == answers(matrix, test, set).size and parts.size > 0
  claim every part in parts { is_part(matrix, test, set, part) }
  claim every group in set { parts.has(part_with(matrix, test, set, group)) }

  prove every group in set {
    is_part(matrix, test, set, part_with(matrix, test, set, group))
      and parts_of(matrix, test, set).has(part_with(matrix, test, set, group))
  } by {
    answer_leaves_a_part(matrix, test, set, group)
  }
}

pub proof fn digits_tell_answers(matrix: Matrix, test: Int, set: [Group]) {
  claim every group in set {
    0 <= digit_of(matrix, test, set, group) < answers(matrix, test, set).size
      and answers(matrix, test, set)[digit_of(matrix, test, set, group)]
        == outcome_of(matrix, test, group)
  }
}

pub proof fn weights_are_in_order(matrix: Matrix, set: [Group]) {
  require is_set(matrix, set)
  claim never_falls(set.map(group => matrix.weights[group]))
  claim set.map(group => matrix.weights[group]).sum() == set_weight(matrix, set)
  claim set_weight(matrix, set) <= matrix.weights.sum() < Int.max_value()

  set_is_lighter(matrix, set, matrix.weights.size)
}

proof fn set_is_lighter(matrix: Matrix, set: [Group], end: Int) {
  require 0 <= end <= matrix.weights.size
    and is_in_order(set)
    and every group in set { group < end }
  claim set_weight(matrix, set) <= matrix.weights[..end].sum()
  decreases end

  if end == 0 { return }
  if set.last() is some(last) and last == end - 1 {
    set_is_lighter(matrix, set[..set.size - 1], end - 1)
  } else {
    set_is_lighter(matrix, set, end - 1)
  }
}

pub proof fn useful_is_listed(matrix: Matrix, test: Int, set: [Group]) {
  require is_useful(matrix, test, set)
  claim useful_tests(matrix, set).has(test)

  prove range_list(0, matrix.columns.size)[test] == test
}

pub proof fn useful_tests_are_in_order(matrix: Matrix, set: [Group]) {
  claim never_falls(useful_tests(matrix, set).map(test => price_of(matrix, test)))

  useful = useful_tests(matrix, set)
  prove every j in 0..useful.size {
    every i in 0..j { price_of(matrix, useful[i]) <= price_of(matrix, useful[j]) }
  }
}

spec fn column_separating(matrix: Matrix, a: Group, b: Group) -> Int {
  opaque

  require a != b and a < matrix.weights.size and b < matrix.weights.size
  claim 0 <= result < matrix.columns.size
    and outcome_of(matrix, result, a) != outcome_of(matrix, result, b)

  unfold are_all_separated(matrix.columns, matrix.weights.size)
  matrix.columns.find_where(column => column.outcomes.get(a) != column.outcomes.get(b)) else 0
}

pub proof fn a_useful_test_separates(matrix: Matrix, set: [Group], a: Group, b: Group) {
  require is_set(matrix, set) and set.has(a) and set.has(b) and a != b
  claim any test in useful_tests(matrix, set) {
    outcome_of(matrix, test, a) != outcome_of(matrix, test, b)
  }

  test = column_separating(matrix, a, b)
  useful_is_listed(matrix, first_alike(matrix, test, set), set)
}

pub proof fn subset_has_fewer_tests(
  matrix: Matrix,
  part: [Group],
  set: [Group],
  f: fn(Int) -> Int,
) {
  all = range_list(0, matrix.columns.size)

  require is_subset(part, set) and every test in all { f(test) >= 0 }

  claim useful_tests(matrix, part).sum(f) <= useful_tests(matrix, set).sum(f)

  useful_for_a_part(matrix, part, set)
  filter_sum(all, test => is_useful(matrix, test, part), f)
  filter_sum(all, test => is_useful(matrix, test, set), f)
}

// A test is of no more use once it has been answered.
pub proof fn part_loses_a_test(
  matrix: Matrix,
  test: Int,
  set: [Group],
  group: Group,
  f: fn(Int) -> Int,
) {
  all = range_list(0, matrix.columns.size)
  part = part_with(matrix, test, set, group)

  require 0 <= test < matrix.columns.size and splits(matrix, test, set)
  require every one in all { f(one) >= 0 }

  claim useful_tests(matrix, part).sum(f) + f(first_alike(matrix, test, set))
    <= useful_tests(matrix, set).sum(f)

  first = first_alike(matrix, test, set)
  prove is_subset(part, set) and not splits(matrix, first, part)
  prove not is_useful(matrix, first, part) and all[first] == first
  useful_for_a_part(matrix, part, set)
  lists.filter_loses_one(
    all,
    one => is_useful(matrix, one, part),
    one => is_useful(matrix, one, set),
    f,
    first,
  )
}

pub proof fn is_the_set_for(matrix: Matrix, candidates: [Size], set: [Group]) {
  require has_candidates(matrix, candidates)
    and is_in_order(set)
    and is_set_for(matrix, candidates, set)
  claim set == set_for(matrix, candidates)
}

pub proof fn set_for_is_a_set(matrix: Matrix, candidates: [Size]) {
  require has_candidates(matrix, candidates) and candidates.size > 0
  claim is_set(matrix, set_for(matrix, candidates))

  set = set_for(matrix, candidates)
  pigeonhole_in_range(set, group => Int(group), 0, matrix.weights.size)
}

pub spec fn column_named(matrix: Matrix, name: Text) -> Int {
  matrix.columns.find_where(column => column.name == name) else 0
}

pub proof fn test_has_a_column(matrix: Matrix, problem: Problem, goal: Goal, name: Text) {
  column = column_named(matrix, name)

  require stands_for(matrix, problem, goal) and problem.tests.has(name)

  claim 0 <= column < matrix.columns.size and matrix.columns[column].name == name
  claim is_a_test(matrix, problem, column)
}

pub proof fn same_group_if_inseparable(
  matrix: Matrix,
  problem: Problem,
  goal: Goal,
  a: Size,
  b: Size,
) {
  require stands_for(matrix, problem, goal) and problem.possible.has(a) and problem.possible.has(b)
  claim (group_of(matrix, a) == group_of(matrix, b)) == rules.are_inseparable(problem, a, b)

  (one, other) = (group_of(matrix, a), group_of(matrix, b))
  if one == other {
    prove every name, test in problem.tests { test.outcomes.get(a) == test.outcomes.get(b) } by {
      test_has_a_column(matrix, problem, goal, name)
    }
  } else {
    prove is_a_test(matrix, problem, column_separating(matrix, one, other))
  }
}

pub proof fn one_group_if_inseparable(
  matrix: Matrix,
  problem: Problem,
  goal: Goal,
  candidates: [Size],
) {
  require stands_for(matrix, problem, goal)
  require every candidate in candidates { problem.possible.has(candidate) }
  claim (set_for(matrix, candidates).size > 1) == rules.any_test_splits(problem, candidates)

  set = set_for(matrix, candidates)
  prove every a in candidates {
    every b in candidates {
      (group_of(matrix, a) == group_of(matrix, b)) == rules.are_inseparable(problem, a, b)
    }
  } by {
    same_group_if_inseparable(matrix, problem, goal, a, b)
  }

  if set.size > 1 { prove set[0] != set[1] }
}

// A test leaves the same candidates in the matrix as it does in the problem.
pub proof fn column_splits_the_same(
  matrix: Matrix,
  problem: Problem,
  column: Int,
  test: Test,
  candidates: [Size],
  candidate: Size,
) {
  set = set_for(matrix, candidates)
  part = rules.giving(test, test.outcomes.get(candidate) else "", candidates)

  require has_the_candidates(matrix, problem) and is_a_test(matrix, problem, column)
  require problem.tests.get(matrix.columns[column].name) == test
  require candidates.has(candidate) and every one in candidates { problem.possible.has(one) }

  claim part.has(candidate)
  claim set_for(matrix, part) == part_with(matrix, column, set, group_of(matrix, candidate))

  groups = part_with(matrix, column, set, group_of(matrix, candidate))
  prove has_candidates(matrix, candidates) and has_candidates(matrix, part)
  prove every one in candidates { part.has(one) == groups.has(group_of(matrix, one)) }
  prove is_in_order(groups) and is_set_for(matrix, part, groups)
  is_the_set_for(matrix, part, groups)
}
