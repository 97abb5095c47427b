// Why the search may skip some tests: one that doesn't help, one that splits a node as a cheaper
// one does, and all of the others if one is free.

part of costs

// What a test's branches cost together.
pub spec fn rest_after(goal: Goal, matrix: Matrix, test: Int, node: Node) -> Int {
  combined(goal, branches_of(matrix, test, node).map(branch => least(goal, matrix, branch)))
}

// The test that a cheapest tree starts with.
pub spec fn best_test(goal: Goal, matrix: Matrix, node: Node) -> Int {
  opaque
  nodes.helpful_tests(matrix, node)
      .first_where(test => least_after(goal, matrix, test, node) == least(goal, matrix, node))
    else 0
}

proof fn leasts_are_least(goal: Goal, matrix: Matrix, branches: [Node], node: Node) {
  require every branch in branches { rank(matrix, branch) < rank(matrix, node) }
  claim leasts(goal, matrix, branches, node) == branches.map(branch => least(goal, matrix, branch))
  decreases branches.size

  if branches.size > 0 {
    leasts_are_least(goal, matrix, branches[..branches.size - 1], node)
  }
}

proof fn starts_are_least_after(goal: Goal, matrix: Matrix, tests: [Int], node: Node) {
  require is_node(matrix, node) and every test in tests { helps(matrix, test, node) }
  claim every at, cost in starts(goal, matrix, tests, node) {
    cost >= 0 and cost == least_after(goal, matrix, tests[at], node)
  }

  decreases tests.size

  test = tests.last() else return
  branches = branches_of(matrix, test, node)
  starts_are_least_after(goal, matrix, tests[..tests.size - 1], node)
  nodes.branches_are_nodes(matrix, test, node, branches)
  leasts_are_least(goal, matrix, branches, node)
}

pub proof fn least_is_least(goal: Goal, matrix: Matrix, node: Node) {
  best = best_test(goal, matrix, node)

  require is_node(matrix, node) and not is_leaf(matrix, node)

  claim every test in nodes.helpful_tests(matrix, node) {
    least(goal, matrix, node) <= least_after(goal, matrix, test, node)
  }

  claim helps(matrix, best, node)
    and least(goal, matrix, node) == least_after(goal, matrix, best, node)

  tests = nodes.helpful_tests(matrix, node)
  starts_are_least_after(goal, matrix, tests, node)
  costs = starts(goal, matrix, tests, node)
  prove least(goal, matrix, node) == smallest(costs)
}

pub proof fn leaves_are_free(goal: Goal, matrix: Matrix, node: Node) {
  require node.groups.size == 0 or is_leaf(matrix, node)
  claim least(goal, matrix, node) == 0
}

// A test's branches can be told by the parts of a larger set, since an empty one counts for
// nothing.
proof fn by_wider_parts(
  goal: Goal,
  matrix: Matrix,
  test: Int,
  node: Node,
  scope: [Group],
  f: fn(Node) -> Int,
) {
  parts = parts_of(matrix, test, scope)

  require sets.is_subset(node.groups, scope)
  require every part in parts {
    after(matrix, node, test, part).groups.size > 0 or f(after(matrix, node, test, part)) == 0
  }

  claim combined(goal, parts.map(part => f(after(matrix, node, test, part))))
    == combined(goal, branches_of(matrix, test, node).map(f))

  all = nodes.outcomes_of(matrix, test, scope)
  outcomes = nodes.outcomes_of(matrix, test, node.groups)
  prove every at, outcome in all {
    f(nodes.branch_for(matrix, test, node, scope, outcome))
      == if outcomes.has(outcome) {
        f(nodes.branch_for(matrix, test, node, node.groups, outcome))
      } else {
        0
      }
  } by {
    nodes.same_branch(matrix, test, node, scope, outcome)
    prove parts[at] == nodes.giving(matrix, test, scope, outcome)
  }

  combined_of_some(
    goal,
    outcomes,
    all,
    outcome => f(nodes.branch_for(matrix, test, node, node.groups, outcome)),
    outcome => f(nodes.branch_for(matrix, test, node, scope, outcome)),
  )
  prove parts.map(part => f(after(matrix, node, test, part)))
    == all.map(outcome => f(nodes.branch_for(matrix, test, node, scope, outcome)))
  prove branches_of(matrix, test, node).map(f)
    == outcomes.map(outcome => f(nodes.branch_for(matrix, test, node, node.groups, outcome)))
}

// The same as `rest_after`, by the parts of a larger set.
spec fn rest_within(goal: Goal, matrix: Matrix, test: Int, node: Node, scope: [Group]) -> Int {
  combined(
    goal,
    parts_of(matrix, test, scope).map(part => least(goal, matrix, after(matrix, node, test, part))),
  )
}

proof fn rest_is_the_same(goal: Goal, matrix: Matrix, test: Int, node: Node, scope: [Group]) {
  require sets.is_subset(node.groups, scope)
  claim rest_within(goal, matrix, test, node, scope) == rest_after(goal, matrix, test, node)
  claim rest_after(goal, matrix, test, node) >= 0
  claim least_after(goal, matrix, test, node)
    == question_cost(goal, matrix, test, node) + rest_after(goal, matrix, test, node)

  prove every part in parts_of(matrix, test, scope) {
    after(matrix, node, test, part).groups.size > 0
      or least(goal, matrix, after(matrix, node, test, part)) == 0
  } by {
    next = after(matrix, node, test, part)
    if next.groups.size == 0 { leaves_are_free(goal, matrix, next) }
  }

  by_wider_parts(goal, matrix, test, node, scope, branch => least(goal, matrix, branch))
}

pub spec fn can_ask(matrix: Matrix, test: Int, node: Node) -> Bool {
  0 <= test < matrix.columns.size and not nodes.is_among(node.asked, test)
}

proof fn group_weight_adds_up(matrix: Matrix, test: Int, node: Node, group: Group) {
  list = nodes.list_of(matrix, test, group)

  require can_ask(matrix, test, node) and node.groups.has(group)

  claim nodes.weight_at(matrix, node, group) == list.sum(outcome => {
    nodes.weight_at(matrix, nodes.branch_for(matrix, test, node, node.groups, outcome), group)
  })

  whole = nodes.weight_at(matrix, node, group)
  prove every outcome in list {
    whole
      == list.size
        * nodes.weight_at(matrix, nodes.branch_for(matrix, test, node, node.groups, outcome), group)
  } by {
    nodes.weight_is_shared(
      matrix,
      node,
      test,
      nodes.giving(matrix, test, node.groups, outcome),
      group,
    )
  }

  lemmas.sum_of_equals(
    list,
    outcome => nodes.weight_at(
      matrix,
      nodes.branch_for(matrix, test, node, node.groups, outcome),
      group,
    ),
    nodes.weight_at(matrix, nodes.branch_for(matrix, test, node, node.groups, list[0]), group),
  )
}

proof fn weights_add_up(matrix: Matrix, test: Int, node: Node, scope: [Group]) {
  require can_ask(matrix, test, node) and sets.is_subset(node.groups, scope)
  claim branches_of(matrix, test, node).sum(branch => nodes.weight_of(matrix, branch))
    == nodes.weight_of(matrix, node)
  claim parts_of(matrix, test, scope)
      .sum(part => nodes.weight_of(matrix, after(matrix, node, test, part)))
    == nodes.weight_of(matrix, node)

  set = node.groups
  outcomes = nodes.outcomes_of(matrix, test, set)
  prove every group in set {
    nodes.weight_at(matrix, node, group) == nodes.list_of(matrix, test, group).sum(outcome => {
      nodes.weight_at(matrix, nodes.branch_for(matrix, test, node, set, outcome), group)
    })
  } by {
    group_weight_adds_up(matrix, test, node, group)
  }

  prove every outcome in outcomes {
    nodes.branch_for(matrix, test, node, set, outcome).groups
      == nodes.giving(matrix, test, set, outcome)
  } by {
    nodes.same_branch(matrix, test, node, set, outcome)
  }

  combined_by_outcomes(
    :average,
    set,
    group => nodes.list_of(matrix, test, group),
    outcomes,
    (group, outcome) => nodes.weight_at(
      matrix,
      nodes.branch_for(matrix, test, node, set, outcome),
      group,
    ),
    group => nodes.weight_at(matrix, node, group),
    outcome => nodes.weight_of(matrix, nodes.branch_for(matrix, test, node, set, outcome)),
  )
  prove branches_of(matrix, test, node).map(branch => nodes.weight_of(matrix, branch))
    == outcomes.map(
      outcome => nodes.weight_of(matrix, nodes.branch_for(matrix, test, node, set, outcome))
    )
  by_wider_parts(:average, matrix, test, node, scope, branch => nodes.weight_of(matrix, branch))
}

// What a cost comes to if its weight is multiplied.
spec fn times(goal: Goal, factor: Int, cost: Int) -> Int {
  if goal is :average { factor * cost } else { cost }
}

// Asking a test that doesn't help only divides every weight by the size of its list.
proof fn only_divides(goal: Goal, matrix: Matrix, node: Node, test: Int, part: [Group], size: Int) {
  next = after(matrix, node, test, part)

  require is_node(matrix, node) and can_ask(matrix, test, node) and not helps(matrix, test, node)
  require nodes.is_answered(matrix, test, part) and sets.is_subset(node.groups, part)
  require size > 0
    and every group in node.groups { nodes.list_of(matrix, test, group).size == size }

  claim least(goal, matrix, node) == times(goal, size, least(goal, matrix, next))

  decreases rank(matrix, node)

  prove next.groups == node.groups
  nodes.after_is_below(matrix, node, test, part)
  tests = nodes.helpful_tests(matrix, node)
  if is_leaf(matrix, node) {
    prove not helps(matrix, nodes.helpful_tests(matrix, next).first() else 0, next)
    return
  }

  prove every other in tests {
    least_after(goal, matrix, other, node)
      == times(goal, size, least_after(goal, matrix, other, next))
  } by {
    prove every its in parts_of(matrix, other, node.groups) {
      least(goal, matrix, after(matrix, node, other, its))
        == times(goal, size, least(goal, matrix, after(matrix, next, other, its)))
    } by {
      nodes.part_is_a_branch(matrix, node, other, its)
      nodes.order_is_forgotten(matrix, node, test, part, other, its)
      only_divides(goal, matrix, after(matrix, node, other, its), test, part, size)
    }

    start_is_divided(goal, matrix, node, test, part, size, other)
  }

  least_is_least(goal, matrix, node)
  least_is_least(goal, matrix, next)
  (best, next_best) = (best_test(goal, matrix, node), best_test(goal, matrix, next))
  prove tests.has(best) and tests.has(next_best) and nodes.helpful_tests(matrix, next).has(best)
}

proof fn start_is_divided(
  goal: Goal,
  matrix: Matrix,
  node: Node,
  test: Int,
  part: [Group],
  size: Int,
  other: Int,
) {
  next = after(matrix, node, test, part)
  parts = parts_of(matrix, other, node.groups)

  require can_ask(matrix, test, node) and next.groups == node.groups
  require every group in node.groups { nodes.list_of(matrix, test, group).size == size }
  require every its in parts {
    least(goal, matrix, after(matrix, node, other, its))
      == times(goal, size, least(goal, matrix, after(matrix, next, other, its)))
  }

  claim least_after(goal, matrix, other, node)
    == times(goal, size, least_after(goal, matrix, other, next))

  rest_is_the_same(goal, matrix, other, node, node.groups)
  rest_is_the_same(goal, matrix, other, next, node.groups)
  if goal is :worst_case {
    map_same(
      parts,
      its => least(goal, matrix, after(matrix, node, other, its)),
      its => least(goal, matrix, after(matrix, next, other, its)),
    )
    return
  }

  prove every group in node.groups {
    nodes.weight_at(matrix, node, group) == size * nodes.weight_at(matrix, next, group)
  } by {
    nodes.weight_is_shared(matrix, node, test, part, group)
  }

  sum_scaled(
    node.groups,
    size,
    group => nodes.weight_at(matrix, next, group),
    group => nodes.weight_at(matrix, node, group),
  )
  sum_scaled(
    parts,
    size,
    its => least(goal, matrix, after(matrix, next, other, its)),
    its => least(goal, matrix, after(matrix, node, other, its)),
  )
  prove rest_within(goal, matrix, other, node, node.groups)
    == size * rest_within(goal, matrix, other, next, node.groups)
}

proof fn no_help_changes_nothing(goal: Goal, matrix: Matrix, test: Int, node: Node) {
  require is_node(matrix, node) and can_ask(matrix, test, node) and not helps(matrix, test, node)
  claim rest_after(goal, matrix, test, node) == least(goal, matrix, node)

  set = node.groups
  parts = parts_of(matrix, test, set)
  nodes.no_help_leaves_everyone(matrix, test, set)
  only_divides(goal, matrix, node, test, set, parts.size)
  rest_is_the_same(goal, matrix, test, node, set)
  cost = least(goal, matrix, after(matrix, node, test, set))
  lemmas.sum_of_equals(parts, part => least(goal, matrix, after(matrix, node, test, part)), cost)
  largest_of(parts, part => least(goal, matrix, after(matrix, node, test, part)))
}

// No test starts a cheaper tree than the least, whether or not it helps.
pub proof fn no_start_is_cheaper(goal: Goal, matrix: Matrix, test: Int, node: Node) {
  require (node.groups.size == 0 or is_node(matrix, node)) and can_ask(matrix, test, node)
  claim least(goal, matrix, node) <= least_after(goal, matrix, test, node)

  if node.groups.size == 0 {
    leaves_are_free(goal, matrix, node)
  } else if helps(matrix, test, node) {
    least_is_least(goal, matrix, node)
  } else {
    no_help_changes_nothing(goal, matrix, test, node)
  }
}

// Knowing an answer never makes the rest cost more.
proof fn answer_does_no_harm(goal: Goal, matrix: Matrix, test: Int, node: Node) {
  require is_node(matrix, node) and can_ask(matrix, test, node)
  claim rest_after(goal, matrix, test, node) <= least(goal, matrix, node)
  decreases rank(matrix, node)

  if not helps(matrix, test, node) {
    no_help_changes_nothing(goal, matrix, test, node)
    return
  }

  set = node.groups
  least_is_least(goal, matrix, node)
  best = best_test(goal, matrix, node)
  rest_is_the_same(goal, matrix, best, node, set)
  if best == test { return }

  prove every part in parts_of(matrix, best, set) {
    rest_within(goal, matrix, test, after(matrix, node, best, part), set)
      <= least(goal, matrix, after(matrix, node, best, part))
  } by {
    next = after(matrix, node, best, part)
    nodes.part_is_a_branch(matrix, node, best, part)
    answer_does_no_harm(goal, matrix, test, next)
    rest_is_the_same(goal, matrix, test, next, set)
  }

  combined_le(
    goal,
    parts_of(matrix, best, set),
    part => rest_within(goal, matrix, test, after(matrix, node, best, part), set),
    part => least(goal, matrix, after(matrix, node, best, part)),
  )
  could_ask_next(goal, matrix, test, best, node)
}

// Each of a test's branches could go on with the same other test.
proof fn could_ask_next(goal: Goal, matrix: Matrix, test: Int, other: Int, node: Node) {
  set = node.groups
  others = parts_of(matrix, other, set)

  require is_node(matrix, node)
    and can_ask(matrix, test, node)
    and can_ask(matrix, other, node)
    and test != other

  claim rest_after(goal, matrix, test, node)
    <= question_cost(goal, matrix, other, node) + combined(
      goal,
      others.map(its => rest_within(goal, matrix, test, after(matrix, node, other, its), set)),
    )

  parts = parts_of(matrix, test, set)
  prove every part in parts {
    next = after(matrix, node, test, part)
    rest = rest_within(goal, matrix, other, next, set)
    rest >= 0 and least(goal, matrix, next) <= question_cost(goal, matrix, other, next) + rest
  } by {
    branch = after(matrix, node, test, part)
    nodes.part_is_a_branch(matrix, node, test, part)
    no_start_is_cheaper(goal, matrix, other, branch)
    rest_is_the_same(goal, matrix, other, branch, set)
  }

  all_pay_at_most(
    goal,
    parts,
    price_of(matrix, other),
    part => nodes.weight_of(matrix, after(matrix, node, test, part)),
    part => rest_within(goal, matrix, other, after(matrix, node, test, part), set),
    part => least(goal, matrix, after(matrix, node, test, part)),
  )
  weights_add_up(matrix, test, node, set)
  rest_is_the_same(goal, matrix, test, node, set)
  either_order(goal, matrix, test, other, node)
}

proof fn either_order(goal: Goal, matrix: Matrix, test: Int, other: Int, node: Node) {
  set = node.groups
  parts = parts_of(matrix, test, set)
  others = parts_of(matrix, other, set)

  claim combined(
    goal,
    parts.map(part => rest_within(goal, matrix, other, after(matrix, node, test, part), set)),
  )
    == combined(
      goal,
      others.map(its => rest_within(goal, matrix, test, after(matrix, node, other, its), set)),
    )

  prove every its in others {
    parts.map(
      part => least(goal, matrix, after(matrix, after(matrix, node, other, its), test, part))
    )
      == parts.map(
        part => least(goal, matrix, after(matrix, after(matrix, node, test, part), other, its))
      )
  } by {
    prove every part in parts {
      after(matrix, after(matrix, node, other, its), test, part)
        == after(matrix, after(matrix, node, test, part), other, its)
    } by {
      nodes.order_is_forgotten(matrix, node, test, part, other, its)
    }
  }

  combined_by_rows_or_columns(
    goal,
    parts,
    others,
    (part, its) => least(goal, matrix, after(matrix, after(matrix, node, test, part), other, its)),
    part => rest_within(goal, matrix, other, after(matrix, node, test, part), set),
    its => rest_within(goal, matrix, test, after(matrix, node, other, its), set),
  )
}

// Two tests split `scope` in the same way, and either could be asked at a node within it.
spec fn can_swap(matrix: Matrix, cheap: Int, dear: Int, node: Node, scope: [Group]) -> Bool {
  is_node(matrix, node)
    and sets.is_set(matrix, scope)
    and sets.is_subset(node.groups, scope)
    and can_ask(matrix, cheap, node)
    and can_ask(matrix, dear, node)
    and cheap != dear
    and price_of(matrix, cheap) <= price_of(matrix, dear)
    and nodes.are_alike(matrix, cheap, dear, scope)
}

proof fn swap_keeps_the_branch(
  matrix: Matrix,
  cheap: Int,
  dear: Int,
  node: Node,
  scope: [Group],
  part: [Group],
) {
  one = after(matrix, node, cheap, part)
  other = after(matrix, node, dear, part)

  require can_swap(matrix, cheap, dear, node, scope) and parts_of(matrix, cheap, scope).has(part)

  claim nodes.weight_of(matrix, one) == nodes.weight_of(matrix, other)
  claim one.groups.size == 0 or (is_node(matrix, one) and is_node(matrix, other))
  claim not helps(matrix, dear, other) and nodes.is_within(matrix, other, node)
  claim not is_leaf(matrix, other) or is_leaf(matrix, one)

  (parts, others) = (parts_of(matrix, cheap, scope), parts_of(matrix, dear, scope))
  permutation_has_same_items(parts, others)
  prove every group in one.groups {
    nodes.weight_at(matrix, one, group) == nodes.weight_at(matrix, other, group)
  } by {
    // The tests have the same parts, so a group's two lists are the same size.
    nodes.parts_count_outcomes(matrix, cheap, scope, group)
    nodes.parts_count_outcomes(matrix, dear, scope, group)
    nodes.weight_is_shared(matrix, node, cheap, part, group)
    nodes.weight_is_shared(matrix, node, dear, part, group)
  }

  nodes.parts_are_answered(matrix, cheap, scope, part)
  nodes.parts_are_answered(matrix, dear, scope, part)
  nodes.after_is_below(matrix, node, cheap, part)
  nodes.after_is_below(matrix, node, dear, part)
  if nodes.helpful_tests(matrix, one).first() is some(test) {
    nodes.alike_split_the_same(matrix, dear, cheap, one.groups, scope)
    prove helps(matrix, if test == dear { cheap } else { test }, other)
  }
}

// After the cheap test, a tree can ask the dear one wherever it would have asked the cheap one.
proof fn swap_costs_the_difference(
  goal: Goal,
  matrix: Matrix,
  cheap: Int,
  dear: Int,
  node: Node,
  scope: [Group],
  part: [Group],
) {
  one = after(matrix, node, cheap, part)
  other = after(matrix, node, dear, part)
  extra = price_of(matrix, dear) - price_of(matrix, cheap)

  require can_swap(matrix, cheap, dear, node, scope) and parts_of(matrix, cheap, scope).has(part)

  claim least(goal, matrix, one)
    <= charge(goal, extra, nodes.weight_of(matrix, one)) + least(goal, matrix, other)

  decreases rank(matrix, node)

  swap_keeps_the_branch(matrix, cheap, dear, node, scope, part)
  if one.groups.size == 0 or is_leaf(matrix, other) {
    leaves_are_free(goal, matrix, one)
    return
  }

  least_is_least(goal, matrix, other)
  best = best_test(goal, matrix, other)
  if best == cheap {
    swapped_rests_match(goal, matrix, cheap, dear, node, scope, part)
    no_start_is_cheaper(goal, matrix, dear, one)
    rest_is_the_same(goal, matrix, dear, one, scope)
    rest_is_the_same(goal, matrix, cheap, other, scope)
    return
  }

  set = node.groups
  prove helps(matrix, best, node) and can_ask(matrix, best, one)
  prove every its in parts_of(matrix, best, set) {
    least(goal, matrix, after(matrix, one, best, its))
      <= charge(goal, extra, nodes.weight_of(matrix, after(matrix, one, best, its)))
        + least(goal, matrix, after(matrix, other, best, its))
  } by {
    nodes.part_is_a_branch(matrix, node, best, its)
    nodes.order_is_forgotten(matrix, node, cheap, part, best, its)
    nodes.order_is_forgotten(matrix, node, dear, part, best, its)
    swap_costs_the_difference(
      goal,
      matrix,
      cheap,
      dear,
      after(matrix, node, best, its),
      scope,
      part,
    )
  }

  all_pay_at_most(
    goal,
    parts_of(matrix, best, set),
    extra,
    its => nodes.weight_of(matrix, after(matrix, one, best, its)),
    its => least(goal, matrix, after(matrix, other, best, its)),
    its => least(goal, matrix, after(matrix, one, best, its)),
  )
  weights_add_up(matrix, best, one, set)

  // After the cheap test, a tree could go on with the test that's best after the dear one.
  no_start_is_cheaper(goal, matrix, best, one)
  rest_is_the_same(goal, matrix, best, one, set)
  rest_is_the_same(goal, matrix, best, other, set)
}

proof fn swapped_rests_match(
  goal: Goal,
  matrix: Matrix,
  cheap: Int,
  dear: Int,
  node: Node,
  scope: [Group],
  part: [Group],
) {
  one = after(matrix, node, cheap, part)
  other = after(matrix, node, dear, part)

  require nodes.are_alike(matrix, cheap, dear, scope)

  claim rest_within(goal, matrix, dear, one, scope)
    == rest_within(goal, matrix, cheap, other, scope)

  parts = parts_of(matrix, cheap, scope)
  prove every its in parts {
    after(matrix, one, dear, its) == after(matrix, other, cheap, its)
  } by {
    nodes.order_is_forgotten(matrix, node, cheap, part, dear, its)
  }

  map_same(
    parts,
    its => least(goal, matrix, after(matrix, one, dear, its)),
    its => least(goal, matrix, after(matrix, other, cheap, its)),
  )
  combined_in_any_order(
    goal,
    parts,
    parts_of(matrix, dear, scope),
    its => least(goal, matrix, after(matrix, one, dear, its)),
  )
}

proof fn cheaper_goes_first(goal: Goal, matrix: Matrix, cheap: Int, dear: Int, node: Node) {
  require can_swap(matrix, cheap, dear, node, node.groups)
  claim least_after(goal, matrix, cheap, node) <= least_after(goal, matrix, dear, node)

  set = node.groups
  parts = parts_of(matrix, cheap, set)
  extra = price_of(matrix, dear) - price_of(matrix, cheap)
  prove every part in parts {
    least(goal, matrix, after(matrix, node, cheap, part))
      <= charge(goal, extra, nodes.weight_of(matrix, after(matrix, node, cheap, part)))
        + least(goal, matrix, after(matrix, node, dear, part))
  } by {
    swap_costs_the_difference(goal, matrix, cheap, dear, node, set, part)
  }

  all_pay_at_most(
    goal,
    parts,
    extra,
    part => nodes.weight_of(matrix, after(matrix, node, cheap, part)),
    part => least(goal, matrix, after(matrix, node, dear, part)),
    part => least(goal, matrix, after(matrix, node, cheap, part)),
  )
  weights_add_up(matrix, cheap, node, set)
  combined_in_any_order(
    goal,
    parts,
    parts_of(matrix, dear, set),
    part => least(goal, matrix, after(matrix, node, dear, part)),
  )
  rest_is_the_same(goal, matrix, cheap, node, set)
  rest_is_the_same(goal, matrix, dear, node, set)
}
