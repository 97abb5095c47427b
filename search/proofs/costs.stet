// Lemmas on floors and ceilings.

part of costs

pub proof fn floor_is_below_ceiling(goal: Goal, matrix: Matrix, node: Node, floor: Int) {
  require is_node(matrix, node) and is_floor(goal, matrix, node, floor)
  claim floor <= ceiling(goal, matrix, node) < Int.max_value()
}

pub proof fn useful_tests_cost_less(matrix: Matrix, node: Node) {
  claim path_price(matrix, nodes.useful_tests(matrix, node))
    <= matrix.columns.sum(column => column.cost)
}

pub proof fn ceiling_fits(goal: Goal, matrix: Matrix, node: Node) {
  require is_node(matrix, node)
  claim ceiling(goal, matrix, node) < Int.max_value()
}

pub proof fn combined_is_monotone(goal: Goal, lower: [Int], higher: [Int]) {
  require lower.size == higher.size and every at, cost in lower { cost <= higher[at] }
  claim combined(goal, lower) <= combined(goal, higher)
}

pub proof fn combined_is_at_least_each(goal: Goal, costs: [Int]) {
  require every cost in costs { cost >= 0 }
  claim combined(goal, costs) >= 0 and every cost in costs { cost <= combined(goal, costs) }
}

pub proof fn largest_of<T: Exact>(items: [T], f: fn(T) -> Int) {
  claim every at, item in items { f(item) <= largest(items.map(f)) } by {
    prove items.map(f)[at] == f(item)
  }

  claim largest(items.map(f)) == 0 or any item in items { f(item) == largest(items.map(f)) }
}

pub proof fn pass_floors_add_up(
  goal: Goal,
  matrix: Matrix,
  width: Int,
  test: Int,
  node: Node,
  parts: [Node],
  floors: [Int],
) {
  total = question_cost(goal, matrix, test, node) + combined(goal, floors)

  require is_node(matrix, node) and is_useful(matrix, test, node)
  require is_permutation(parts, branches_of(matrix, test, node))
  require are_pass_floors(goal, matrix, width, parts, floors)

  claim total <= ceiling(goal, matrix, node) < Int.max_value()
  claim combined(goal, floors) >= 0
    and every floor in floors { 0 <= floor <= combined(goal, floors) }
  claim if is_narrow(matrix, node, width) { is_floor_after(goal, matrix, test, node, total) }
}

// Any tree could ask a free test first, and cost the same.
pub proof fn free_test_is_best(goal: Goal, matrix: Matrix, test: Int, node: Node, floor: Int) {
  require is_node(matrix, node) and helps(matrix, test, node)
  require price_of(matrix, test) == 0 and is_floor_after(goal, matrix, test, node, floor)
  claim is_floor(goal, matrix, node, floor)
}

// A tree gains nothing by starting with a test that isn't one of the useful ones.
pub proof fn useful_tests_give_a_floor(goal: Goal, matrix: Matrix, node: Node, floor: Int) {
  require is_node(matrix, node) and not is_leaf(matrix, node)
  require every test in nodes.useful_tests(matrix, node) {
    nodes.is_repeat(matrix, test, node) or is_floor_after(goal, matrix, test, node, floor)
  }

  claim is_floor(goal, matrix, node, floor)
}

pub proof fn question_fits(goal: Goal, matrix: Matrix, test: Int, node: Node) {
  require is_node(matrix, node) and is_useful(matrix, test, node)
  claim question_cost(goal, matrix, test, node) < Int.max_value()
}
