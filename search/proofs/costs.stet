// Lemmas on floors and ceilings.

part of costs

pub proof fn floor_is_below_ceiling(goal: Goal, matrix: Matrix, node: Node, floor: Int) {
  require is_node(matrix, node) and is_floor(goal, matrix, node, floor)
  claim floor <= ceiling(goal, matrix, node) < Int.max_value()

  ceiling_fits(goal, matrix, node)
  least_is_below_ceiling(goal, matrix, node)
}

pub proof fn useful_tests_cost_less(matrix: Matrix, node: Node) {
  claim path_price(matrix, nodes.useful_tests(matrix, node))
    <= matrix.columns.sum(column => column.cost)
}

pub proof fn ceiling_fits(goal: Goal, matrix: Matrix, node: Node) {
  require is_node(matrix, node)
  claim ceiling(goal, matrix, node) < Int.max_value()

  useful_tests_cost_less(matrix, node)
  nodes.weight_fits(matrix, node)
}

proof fn parts_are_below_ceiling(goal: Goal, matrix: Matrix, test: Int, node: Node) {
  ceilings = branches_of(matrix, test, node).map(branch => ceiling(goal, matrix, branch))

  require is_node(matrix, node) and is_useful(matrix, test, node)

  claim question_cost(goal, matrix, test, node) + combined(goal, ceilings)
    <= ceiling(goal, matrix, node)

  parts = parts_of(matrix, test, node.groups)
  left = path_price(matrix, nodes.useful_tests(matrix, node)) - price_of(matrix, test)
  prove nodes.first_same(matrix, test, node) == test
  prove every part in parts {
    branch = after(matrix, node, test, part)
    left >= 0
      and ceiling(goal, matrix, branch) <= charge(goal, left, nodes.weight_of(matrix, branch))
  } by {
    nodes.branch_loses_a_test(matrix, test, node, part, one => price_of(matrix, one))
  }

  nodes.branches_are_nodes(matrix, test, node, branches_of(matrix, test, node))
  all_pay_at_most(
    goal,
    parts,
    left,
    part => nodes.weight_of(matrix, after(matrix, node, test, part)),
    _ => 0,
    part => ceiling(goal, matrix, after(matrix, node, test, part)),
  )
  weights_add_up(matrix, test, node, node.groups)
  prove combined(goal, parts.map(_ => 0)) == 0
  prove ceilings == parts.map(part => ceiling(goal, matrix, after(matrix, node, test, part)))
}

proof fn least_is_below_ceiling(goal: Goal, matrix: Matrix, node: Node) {
  require is_node(matrix, node)
  claim least(goal, matrix, node) <= ceiling(goal, matrix, node)
  decreases rank(matrix, node)

  if is_leaf(matrix, node) { return }

  test = nodes.first_same(matrix, nodes.helpful_tests(matrix, node)[0], node)
  branches = branches_of(matrix, test, node)
  nodes.branches_are_nodes(matrix, test, node, branches)
  prove every branch in branches {
    least(goal, matrix, branch) <= ceiling(goal, matrix, branch)
  } by {
    least_is_below_ceiling(goal, matrix, branch)
  }

  combined_le(
    goal,
    branches,
    branch => least(goal, matrix, branch),
    branch => ceiling(goal, matrix, branch),
  )
  parts_are_below_ceiling(goal, matrix, test, node)
  no_start_is_cheaper(goal, matrix, test, node)
}

pub proof fn pass_floors_add_up(
  goal: Goal,
  matrix: Matrix,
  width: Int,
  test: Int,
  node: Node,
  parts: [Node],
  floors: [Int],
) {
  total = question_cost(goal, matrix, test, node) + combined(goal, floors)

  require is_node(matrix, node) and is_useful(matrix, test, node)
  require is_permutation(parts, branches_of(matrix, test, node))
  require are_pass_floors(goal, matrix, width, parts, floors)

  claim total <= ceiling(goal, matrix, node) < Int.max_value()
  claim combined(goal, floors) >= 0
    and every floor in floors { 0 <= floor <= combined(goal, floors) }
  claim if is_narrow(matrix, node, width) { is_floor_after(goal, matrix, test, node, total) }

  branches = branches_of(matrix, test, node)
  ceiling_fits(goal, matrix, node)
  parts_are_below_ceiling(goal, matrix, test, node)
  combined_in_any_order(goal, parts, branches, part => ceiling(goal, matrix, part))
  combined_is_monotone(goal, floors, parts.map(part => ceiling(goal, matrix, part)))
  combined_is_at_least_each(goal, floors)
  if is_narrow(matrix, node, width) {
    nodes.branches_are_nodes(matrix, test, node, parts)
    prove every part in parts { is_narrow(matrix, part, width) } by {
      nodes.fewer_tests_below(matrix, part, node, _ => 1)
    }

    combined_is_monotone(goal, floors, parts.map(part => least(goal, matrix, part)))
    combined_in_any_order(goal, parts, branches, part => least(goal, matrix, part))
  }
}

// Any tree could ask a free test first, and cost the same.
pub proof fn free_test_is_best(goal: Goal, matrix: Matrix, test: Int, node: Node, floor: Int) {
  require is_node(matrix, node) and helps(matrix, test, node)
  require price_of(matrix, test) == 0 and is_floor_after(goal, matrix, test, node, floor)
  claim is_floor(goal, matrix, node, floor)

  answer_does_no_harm(goal, matrix, test, node)
}

proof fn floor_after_any_test(goal: Goal, matrix: Matrix, test: Int, node: Node, floor: Int) {
  require is_node(matrix, node) and helps(matrix, test, node)
  require every one in nodes.useful_tests(matrix, node) {
    nodes.is_repeat(matrix, one, node) or is_floor_after(goal, matrix, one, node, floor)
  }

  claim is_floor_after(goal, matrix, test, node, floor)
  decreases test

  first = nodes.first_same(matrix, test, node)
  nodes.useful_is_listed(matrix, first, node)
  if first < test { nodes.same_are_alike(matrix, first, test, node.groups) }
  earlier = range_list(0, test).first_where(one => {
    helps(matrix, one, node) and nodes.are_alike(matrix, one, test, node.groups)
  }) else return

  floor_after_any_test(goal, matrix, earlier, node, floor)
  cheaper_goes_first(goal, matrix, earlier, test, node)
}

// A tree gains nothing by starting with a test that isn't useful, or that repeats another.
pub proof fn useful_tests_give_a_floor(goal: Goal, matrix: Matrix, node: Node, floor: Int) {
  require is_node(matrix, node) and not is_leaf(matrix, node)
  require every test in nodes.useful_tests(matrix, node) {
    nodes.is_repeat(matrix, test, node) or is_floor_after(goal, matrix, test, node, floor)
  }

  claim is_floor(goal, matrix, node, floor)

  least_is_least(goal, matrix, node)
  floor_after_any_test(goal, matrix, best_test(goal, matrix, node), node, floor)
}

pub proof fn question_fits(goal: Goal, matrix: Matrix, test: Int, node: Node) {
  require is_node(matrix, node) and is_useful(matrix, test, node)
  claim question_cost(goal, matrix, test, node) < Int.max_value()

  ceiling_fits(goal, matrix, node)
  parts_are_below_ceiling(goal, matrix, test, node)
}

pub proof fn leaves_have_no_ceiling(goal: Goal, matrix: Matrix, node: Node) {
  require is_leaf(matrix, node)
  claim ceiling(goal, matrix, node) == 0

  prove nodes.useful_tests(matrix, node).size == 0
}
