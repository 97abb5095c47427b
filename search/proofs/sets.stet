// Lemmas on how tests split sets.

part of sets

pub proof fn splits_by_answers(matrix: Matrix, test: Int, set: [Group]) {
  claim splits(matrix, test, set) == (answers(matrix, test, set).size >= 2)

  found = answers(matrix, test, set)
  if found.size >= 2 { prove found[0] != found[1] }
}

pub proof fn alike_have_same_digits(matrix: Matrix, one: Int, other: Int, set: [Group]) {
  require split_alike(matrix, one, other, set)
  claim answers(matrix, one, set).size == answers(matrix, other, set).size
  claim every group in set {
    digit_of(matrix, one, set, group) == digit_of(matrix, other, set, group)
  }

  if set.size == 0 { return }
  rest = set[..set.size - 1]
  last = set[set.size - 1]
  prove split_alike(matrix, one, other, rest)
  alike_have_same_digits(matrix, one, other, rest)
  digits_stay(matrix, one, set)
  digits_stay(matrix, other, set)
  prove digit_of(matrix, one, set, last) == digit_of(matrix, other, set, last)
}

proof fn digits_stay(matrix: Matrix, test: Int, set: [Group]) {
  require set.size > 0

  rest = set[..set.size - 1]
  last = set[set.size - 1]
  is_new = every group in rest {
    outcome_of(matrix, test, group) != outcome_of(matrix, test, last)
  }

  claim every group in rest {
    digit_of(matrix, test, set, group) == digit_of(matrix, test, rest, group)
  }

  claim answers(matrix, test, set).size == answers(matrix, test, rest).size + Int(is_new)
  claim if is_new {
    digit_of(matrix, test, set, last) == answers(matrix, test, rest).size
  }
}

// The first test that splits a set in the same way as this one. It costs no more.
pub spec fn first_alike(matrix: Matrix, test: Int, set: [Group]) -> Int {
  opaque

  require 0 <= test < matrix.columns.size and splits(matrix, test, set)
  claim 0 <= result <= test and is_useful(matrix, result, set)
  claim split_alike(matrix, result, test, set)
  claim price_of(matrix, result) <= price_of(matrix, test)
  decreases test

  earlier =
    range_list(0, test).first_where(one => split_alike(matrix, one, test, set)) else return test
  first_alike(matrix, earlier, set)
}

pub proof fn useful_for_a_part(matrix: Matrix, part: [Group], set: [Group]) {
  require is_subset(part, set)
  claim every test in 0..matrix.columns.size {
    if is_useful(matrix, test, part) { is_useful(matrix, test, set) }
  }
}

pub proof fn useful_tests_are_enough(matrix: Matrix, tests: [Size], set: [Group]) {
  require tests.map(test => Int(test)) == useful_tests(matrix, set)
  claim has_useful_tests(matrix, tests, set)
}

pub proof fn enough_for_a_part(matrix: Matrix, tests: [Size], part: [Group], set: [Group]) {
  require has_useful_tests(matrix, tests, set) and is_subset(part, set)
  claim has_useful_tests(matrix, tests, part)

  useful_for_a_part(matrix, part, set)
}

// This is what's known of each part that a test makes.
pub spec fn is_part(matrix: Matrix, test: Int, set: [Group], part: [Group]) -> Bool {
  is_set(matrix, part)
    and is_subset(part, set)
    and part == part_with(matrix, test, set, part[0])
    and (part.size < set.size or not splits(matrix, test, set))
}

pub proof fn answer_leaves_a_part(matrix: Matrix, test: Int, set: [Group], group: Group) {
  require is_set(matrix, set) and set.has(group)
  claim is_part(matrix, test, set, part_with(matrix, test, set, group))
  claim part_with(matrix, test, set, group).has(group)
  claim parts_of(matrix, test, set).has(part_with(matrix, test, set, group))
}

pub proof fn parts_are_parts(matrix: Matrix, test: Int, set: [Group], parts: [[Group]]) {
  require is_set(matrix, set) and is_permutation(parts, parts_of(matrix, test, set))
  claim parts.size == answers(matrix, test, set).size and parts.size > 0
  claim every part in parts { is_part(matrix, test, set, part) }
  claim every group in set { parts.has(part_with(matrix, test, set, group)) }

  prove every group in set {
    is_part(matrix, test, set, part_with(matrix, test, set, group))
      and parts_of(matrix, test, set).has(part_with(matrix, test, set, group))
  } by {
    answer_leaves_a_part(matrix, test, set, group)
  }

  prove every part in parts_of(matrix, test, set) { is_part(matrix, test, set, part) }
}

pub proof fn digits_tell_answers(matrix: Matrix, test: Int, set: [Group]) {
  claim every group in set {
    0 <= digit_of(matrix, test, set, group) < answers(matrix, test, set).size
      and answers(matrix, test, set)[digit_of(matrix, test, set, group)]
        == outcome_of(matrix, test, group)
  }
}

pub proof fn weights_are_in_order(matrix: Matrix, set: [Group]) {
  require is_set(matrix, set)
  claim never_falls(set.map(group => matrix.weights[group]))
  claim set.map(group => matrix.weights[group]).sum() == set_weight(matrix, set)
  claim set_weight(matrix, set) <= matrix.weights.sum() < Int.max_value()

  set_is_lighter(matrix, set, matrix.weights.size)
  unfold costs_fit(matrix.weights, matrix.columns)
}

proof fn set_is_lighter(matrix: Matrix, set: [Group], end: Int) {
  require 0 <= end <= matrix.weights.size
    and is_in_order(set)
    and every group in set { group < end }
  claim set_weight(matrix, set) <= matrix.weights[..end].sum()
  decreases end

  if end == 0 { return }
  if set.last() is some(last) and last == end - 1 {
    set_is_lighter(matrix, set[..set.size - 1], end - 1)
  } else {
    set_is_lighter(matrix, set, end - 1)
  }
}

pub proof fn useful_is_listed(matrix: Matrix, test: Int, set: [Group]) {
  require is_useful(matrix, test, set)
  claim useful_tests(matrix, set).has(test)

  prove range_list(0, matrix.columns.size)[test] == test
}

pub proof fn useful_tests_are_in_order(matrix: Matrix, set: [Group]) {
  claim never_falls(useful_tests(matrix, set).map(test => price_of(matrix, test)))

  useful = useful_tests(matrix, set)
  prove rules.is_ascending(useful) and every test in useful { 0 <= test < matrix.columns.size }
  prove every j in 0..useful.size {
    every i in 0..j { price_of(matrix, useful[i]) <= price_of(matrix, useful[j]) }
  } by {
    costs = matrix.columns.map(column => column.cost)
    prove costs[useful[i]] <= costs[useful[j]]
  }
}

pub proof fn a_useful_test_separates(matrix: Matrix, set: [Group], a: Group, b: Group) {
  require is_set(matrix, set) and set.has(a) and set.has(b) and a != b
  claim any test in useful_tests(matrix, set) {
    outcome_of(matrix, test, a) != outcome_of(matrix, test, b)
  }

  prove matrix.columns.any(column => column.outcomes.get(a) != column.outcomes.get(b))

  test =
    matrix.columns.find_where(column => column.outcomes.get(a) != column.outcomes.get(b)) else 0
  prove outcome_of(matrix, test, a) != outcome_of(matrix, test, b)
  useful_is_listed(matrix, first_alike(matrix, test, set), set)
}

pub proof fn subset_has_fewer_tests(
  matrix: Matrix,
  part: [Group],
  set: [Group],
  f: fn(Int) -> Int,
) {
  all = range_list(0, matrix.columns.size)

  require is_subset(part, set) and every test in all { f(test) >= 0 }

  claim useful_tests(matrix, part).sum(f) <= useful_tests(matrix, set).sum(f)

  useful_for_a_part(matrix, part, set)
  filter_sum(all, test => is_useful(matrix, test, part), f)
  filter_sum(all, test => is_useful(matrix, test, set), f)
}

// A test is of no more use once it has been answered.
pub proof fn part_loses_a_test(
  matrix: Matrix,
  test: Int,
  set: [Group],
  group: Group,
  f: fn(Int) -> Int,
) {
  all = range_list(0, matrix.columns.size)
  part = part_with(matrix, test, set, group)

  require 0 <= test < matrix.columns.size and splits(matrix, test, set)
  require every one in all { f(one) >= 0 }

  claim useful_tests(matrix, part).sum(f) + f(first_alike(matrix, test, set))
    <= useful_tests(matrix, set).sum(f)

  first = first_alike(matrix, test, set)
  prove is_subset(part, set) and not splits(matrix, first, part)
  prove not is_useful(matrix, first, part) and all[first] == first
  useful_for_a_part(matrix, part, set)
  lists.filter_loses_one(
    all,
    one => is_useful(matrix, one, part),
    one => is_useful(matrix, one, set),
    f,
    first,
  )
}
