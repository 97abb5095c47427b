// Lemmas on floors and ceilings.

part of costs

pub proof fn zero_is_a_floor(goal: Goal, matrix: Matrix, set: [Group]) {
  claim is_floor(goal, matrix, set, 0)
}

pub proof fn lower_floor(goal: Goal, matrix: Matrix, set: [Group], floor: Int, lower: Int) {
  require is_floor(goal, matrix, set, floor) and lower <= floor
  claim is_floor(goal, matrix, set, lower)
}

pub spec fn asking_all(matrix: Matrix, set: [Group]) -> Rival {
  opaque

  require is_set(matrix, set)
  claim every group in set { result.path(group) == sets.useful_tests(matrix, set) }

  Rival { paths: range_list(0, matrix.weights.size).map(_ => sets.useful_tests(matrix, set)) }
}

proof fn one_test_is_enough(matrix: Matrix, a: Group, b: Group, path: [Int], at: Int) {
  require 0 <= at < path.size and outcome_of(matrix, path[at], a) != outcome_of(matrix, path[at], b)
  claim tells_apart(matrix, a, path, b, path)
  decreases at

  if at > 0 { one_test_is_enough(matrix, a, b, path[1..], at - 1) }
}

pub proof fn asking_all_separates(matrix: Matrix, set: [Group]) {
  require is_set(matrix, set)
  claim separates(matrix, asking_all(matrix, set), set)

  tests = sets.useful_tests(matrix, set)
  prove every a in set {
    every b in set { a == b or tells_apart(matrix, a, tests, b, tests) }
  } by {
    sets.a_useful_test_separates(matrix, set, a, b)
    if tests.find_where(test => outcome_of(matrix, test, a) != outcome_of(matrix, test, b))
        is some(at) {
      one_test_is_enough(matrix, a, b, tests, at)
    }
  }
}

pub proof fn floor_is_below_ceiling(goal: Goal, matrix: Matrix, set: [Group], floor: Int) {
  require is_set(matrix, set) and is_floor(goal, matrix, set, floor)
  claim floor <= ceiling(goal, matrix, set) < Int.max_value()

  rival = asking_all(matrix, set)
  price = path_price(matrix, sets.useful_tests(matrix, set))
  asking_all_separates(matrix, set)
  prove floor <= rival_cost(goal, matrix, rival, set)
  unfold rival_cost(goal, matrix, rival, set)
  unfold ceiling(goal, matrix, set)
  if goal is :average {
    sum_scaled(
      set,
      price,
      group => sets.weight_of(matrix, group),
      group => share(goal, matrix, rival, group),
    )
  }

  ceiling_fits(goal, matrix, set)
}

pub proof fn ceiling_fits(goal: Goal, matrix: Matrix, set: [Group]) {
  require is_set(matrix, set)
  claim ceiling(goal, matrix, set) < Int.max_value()

  price = path_price(matrix, sets.useful_tests(matrix, set))
  all = range_list(0, matrix.columns.size)
  most = max(matrix.columns.sum(column => column.cost), 1)
  heaviest = max(matrix.weights.sum(), 1)
  prove all.map(test => price_of(matrix, test)) == matrix.columns.map(column => column.cost)
  filter_sum(all, test => is_useful(matrix, test, set), test => price_of(matrix, test))
  prove price <= all.sum(test => price_of(matrix, test))
  prove price <= most
  sets.weights_are_in_order(matrix, set)
  prove heaviest * most < Int.max_value()
  prove price * sets.set_weight(matrix, set) <= heaviest * most and price <= heaviest * most
}
