// Why the bounds are floors. The sure groups' answers in a cheapest tree make a prefix code, so
// their paths can't all be short, and a path that isn't short has to go beyond the cheapest tests.

part of bounds

// A sure group's only outcome.
spec fn answer_of(matrix: Matrix, test: Int, group: Group) -> Text {
  nodes.list_of(matrix, test, group)[0]
}

// Where a cheapest tree sends a group next.
spec fn next_for(goal: Goal, matrix: Matrix, node: Node, group: Group) -> Node {
  test = costs.best_test(goal, matrix, node)
  nodes.branch_for(matrix, test, node, node.groups, answer_of(matrix, test, group))
}

spec fn goes_on(goal: Goal, matrix: Matrix, node: Node, group: Group) -> Bool {
  nodes.rank(matrix, next_for(goal, matrix, node, group)) < nodes.rank(matrix, node)
}

// The answers that it gives on its way, numbered as they would be for all of `scope`.
spec fn word(goal: Goal, matrix: Matrix, scope: Node, node: Node, group: Group) -> [Int] {
  decreases nodes.rank(matrix, node)

  if not goes_on(goal, matrix, node, group) { return [] }
  test = costs.best_test(goal, matrix, node)
  [nodes.outcomes_of(matrix, test, scope.groups).find(answer_of(matrix, test, group)) else 0]
    + word(goal, matrix, scope, next_for(goal, matrix, node, group), group)
}

// What those answers cost.
spec fn fare(goal: Goal, matrix: Matrix, node: Node, group: Group) -> Int {
  claim result >= 0
  decreases nodes.rank(matrix, node)

  if not goes_on(goal, matrix, node, group) { return 0 }
  sets.price_of(matrix, costs.best_test(goal, matrix, node))
    + fare(goal, matrix, next_for(goal, matrix, node, group), group)
}

spec fn share(goal: Goal, matrix: Matrix, node: Node, group: Group) -> Int {
  claim result >= 0

  costs.charge(goal, fare(goal, matrix, node, group), sets.weight_of(matrix, group))
}

spec fn sure_cost(goal: Goal, matrix: Matrix, node: Node) -> Int {
  costs.combined(
    goal,
    nodes.sure_groups(matrix, node).map(group => share(goal, matrix, node, group)),
  )
}

spec fn leaves_of(goal: Goal, matrix: Matrix, scope: Node, node: Node) -> [Leaf] {
  nodes.sure_groups(matrix, node).map(group => Leaf {
    weight: sets.weight_of(matrix, group),
    word: word(goal, matrix, scope, node, group),
  })
}

spec fn is_below(matrix: Matrix, node: Node, scope: Node) -> Bool {
  nodes.is_node(matrix, node)
    and nodes.is_node(matrix, scope)
    and nodes.is_within(matrix, node, scope)
}

proof fn takes_a_step(goal: Goal, matrix: Matrix, node: Node, group: Group) {
  test = costs.best_test(goal, matrix, node)
  part = nodes.giving(matrix, test, node.groups, answer_of(matrix, test, group))
  next = next_for(goal, matrix, node, group)

  require nodes.is_node(matrix, node) and not nodes.is_leaf(matrix, node) and node.groups.has(group)

  claim nodes.helps(matrix, test, node) and nodes.parts_of(matrix, test, node.groups).has(part)
  claim goes_on(goal, matrix, node, group)
    and is_below(matrix, next, node)
    and next.groups.has(group)

  costs.least_is_least(goal, matrix, node)
  nodes.outcome_has_a_part(matrix, test, node.groups, group, answer_of(matrix, test, group))
  nodes.part_is_a_branch(matrix, node, test, part)
}

// The sure groups' paths are only a part of what the tree costs.
proof fn sure_groups_cost_less(goal: Goal, matrix: Matrix, node: Node) {
  require nodes.is_node(matrix, node)
  claim sure_cost(goal, matrix, node) <= costs.least(goal, matrix, node)
  decreases nodes.rank(matrix, node)

  sure = nodes.sure_groups(matrix, node)
  if nodes.is_leaf(matrix, node) or sure.size == 0 {
    prove every group in sure { share(goal, matrix, node, group) == 0 }
    return
  }

  costs.least_is_least(goal, matrix, node)
  test = costs.best_test(goal, matrix, node)
  branches = nodes.branches_of(matrix, test, node)
  nodes.branches_are_nodes(matrix, test, node, branches)
  prove every branch in branches {
    sure_cost(goal, matrix, branch) <= costs.least(goal, matrix, branch)
  } by {
    sure_groups_cost_less(goal, matrix, branch)
  }

  costs.combined_le(
    goal,
    branches,
    branch => sure_cost(goal, matrix, branch),
    branch => costs.least(goal, matrix, branch),
  )
  sure_groups_pay_for_a_question(goal, matrix, node)
  sure_groups_go_one_way(goal, matrix, node)
}

proof fn sure_groups_pay_for_a_question(goal: Goal, matrix: Matrix, node: Node) {
  sure = nodes.sure_groups(matrix, node)
  test = costs.best_test(goal, matrix, node)

  require nodes.is_node(matrix, node) and not nodes.is_leaf(matrix, node)

  claim sure_cost(goal, matrix, node)
    <= costs.question_cost(goal, matrix, test, node) + costs.combined(
      goal,
      sure.map(group => share(goal, matrix, next_for(goal, matrix, node, group), group)),
    )

  price = sets.price_of(matrix, test)
  prove every group in sure {
    share(goal, matrix, node, group)
      == costs.charge(goal, price, nodes.weight_at(matrix, node, group))
        + share(goal, matrix, next_for(goal, matrix, node, group), group)
  } by {
    takes_a_step(goal, matrix, node, group)
    nodes.weight_only_falls(matrix, node, group)
  }

  costs.all_pay_at_most(
    goal,
    sure,
    price,
    group => nodes.weight_at(matrix, node, group),
    group => share(goal, matrix, next_for(goal, matrix, node, group), group),
    group => share(goal, matrix, node, group),
  )
}

proof fn sure_groups_go_one_way(goal: Goal, matrix: Matrix, node: Node) {
  sure = nodes.sure_groups(matrix, node)
  test = costs.best_test(goal, matrix, node)

  claim costs.combined(
    goal,
    sure.map(group => share(goal, matrix, next_for(goal, matrix, node, group), group)),
  )
    == costs.combined(
      goal,
      nodes.branches_of(matrix, test, node).map(branch => sure_cost(goal, matrix, branch)),
    )

  set = node.groups
  outcomes = nodes.outcomes_of(matrix, test, set)

  prove every outcome in outcomes {
    nodes.sure_groups(matrix, nodes.branch_for(matrix, test, node, set, outcome))
      == sure.filter(group => nodes.list_of(matrix, test, group).has(outcome))
  } by {
    nodes.same_branch(matrix, test, node, set, outcome)
    lemmas.filters_commute(
      set,
      group => nodes.list_of(matrix, test, group).has(outcome),
      group => matrix.is_sure.get(group) == true,
    )
  }

  costs.combined_by_outcomes(
    goal,
    sure,
    group => nodes.list_of(matrix, test, group),
    outcomes,
    (group, outcome) => share(
      goal,
      matrix,
      nodes.branch_for(matrix, test, node, set, outcome),
      group,
    ),
    group => share(goal, matrix, next_for(goal, matrix, node, group), group),
    outcome => sure_cost(goal, matrix, nodes.branch_for(matrix, test, node, set, outcome)),
  )
  prove nodes.branches_of(matrix, test, node).map(branch => sure_cost(goal, matrix, branch))
    == outcomes.map(
      outcome => sure_cost(goal, matrix, nodes.branch_for(matrix, test, node, set, outcome))
    )
}

spec fn has_arity(matrix: Matrix, scope: Node, arity: Int) -> Bool {
  opaque
  every test in 0..matrix.columns.size {
    not nodes.helps(matrix, test, scope)
      or nodes.outcomes_of(matrix, test, scope.groups).size <= arity
  }
}

spec fn prices(matrix: Matrix, scope: Node) -> [Int] {
  nodes.useful_tests(matrix, scope).map(test => sets.price_of(matrix, test))
}

proof fn choices_give_bounds(matrix: Matrix, node: Node, choices: [Choice]) {
  require nodes.is_node(matrix, node)
    and not nodes.is_leaf(matrix, node)
    and are_all_choices(matrix, node, choices)
  claim choices.size > 0 and every choice in choices { choice.parts >= 2 }
  claim choices.map(choice => choice.cost) == prices(matrix, node)
  claim every test in 0..matrix.columns.size {
    not nodes.helps(matrix, test, node) or any choice in choices {
      nodes.outcomes_of(matrix, test, node.groups).size <= choice.parts
    }
  }

  nodes.a_test_is_useful(matrix, node)
  prove every choice in choices { choice.parts >= 2 } by {
    nodes.splits_into_two(matrix, choice.test, node.groups)
  }

  prove every test in 0..matrix.columns.size {
    if nodes.helps(matrix, test, node) {
      any choice in choices {
        nodes.outcomes_of(matrix, test, node.groups).size <= choice.parts
      }
    }
  } by {
    first = nodes.first_same(matrix, test, node)
    nodes.useful_is_listed(matrix, first, node)
    if first != test { nodes.same_are_alike(matrix, first, test, node.groups) }
  }
}

proof fn digits_fit(goal: Goal, matrix: Matrix, scope: Node, node: Node, group: Group, arity: Int) {
  require is_below(matrix, node, scope)
    and has_arity(matrix, scope, arity)
    and node.groups.has(group)
  claim every digit in word(goal, matrix, scope, node, group) { 0 <= digit < arity }
  decreases nodes.rank(matrix, node)

  if nodes.is_leaf(matrix, node) { return }
  test = costs.best_test(goal, matrix, node)
  takes_a_step(goal, matrix, node, group)
  prove scope.groups.has(group) and nodes.helps(matrix, test, scope)
  prove nodes.outcomes_of(matrix, test, scope.groups).has(answer_of(matrix, test, group))
  digits_fit(goal, matrix, scope, next_for(goal, matrix, node, group), group, arity)
}

proof fn words_diverge(goal: Goal, matrix: Matrix, scope: Node, node: Node, a: Group, b: Group) {
  require is_below(matrix, node, scope) and node.groups.has(a) and node.groups.has(b)
  require a != b and matrix.is_sure[a] and matrix.is_sure[b]
  claim codes.diverge(word(goal, matrix, scope, node, a), word(goal, matrix, scope, node, b))
  decreases nodes.rank(matrix, node)

  nodes.a_test_separates(matrix, node, a, b)
  takes_a_step(goal, matrix, node, a)
  takes_a_step(goal, matrix, node, b)
  test = costs.best_test(goal, matrix, node)
  outcomes = nodes.outcomes_of(matrix, test, scope.groups)
  prove scope.groups.has(a) and scope.groups.has(b)
  prove outcomes.has(answer_of(matrix, test, a)) and outcomes.has(answer_of(matrix, test, b))
  if answer_of(matrix, test, a) == answer_of(matrix, test, b) {
    words_diverge(goal, matrix, scope, next_for(goal, matrix, node, a), a, b)
  }
}

proof fn answers_are_a_code(goal: Goal, matrix: Matrix, scope: Node, node: Node, arity: Int) {
  require is_below(matrix, node, scope) and has_arity(matrix, scope, arity)
  claim codes.is_code(leaves_of(goal, matrix, scope, node), arity)

  set = nodes.sure_groups(matrix, node)
  leaves = leaves_of(goal, matrix, scope, node)
  prove every at, leaf in leaves {
    every digit in leaf.word { 0 <= digit < arity }
  } by {
    digits_fit(goal, matrix, scope, node, set[at], arity)
  }

  prove every j in 0..leaves.size {
    every i in 0..j { codes.diverge(leaves[i].word, leaves[j].word) }
  } by {
    words_diverge(goal, matrix, scope, node, set[i], set[j])
  }
}

// What the useful tests would save if each was asked in place of one that costs `rate`.
spec fn savings(matrix: Matrix, node: Node, rate: Int) -> Int {
  claim result >= 0

  nodes.useful_tests(matrix, node).sum(test => max(rate - sets.price_of(matrix, test), 0))
}

// Each question uses up one of the useful tests.
proof fn path_uses_up_tests(
  goal: Goal,
  matrix: Matrix,
  scope: Node,
  node: Node,
  group: Group,
  rate: Int,
) {
  length = word(goal, matrix, scope, node, group).size

  require nodes.is_node(matrix, node) and node.groups.has(group)

  claim length <= nodes.useful_tests(matrix, node).size
  claim rate * length <= fare(goal, matrix, node, group) + savings(matrix, node, rate)

  decreases nodes.rank(matrix, node)

  if nodes.is_leaf(matrix, node) { return }
  test = costs.best_test(goal, matrix, node)
  part = nodes.giving(matrix, test, node.groups, answer_of(matrix, test, group))
  takes_a_step(goal, matrix, node, group)
  path_uses_up_tests(goal, matrix, scope, next_for(goal, matrix, node, group), group, rate)
  nodes.branch_loses_a_test(matrix, test, node, part, _ => 1)
  nodes.branch_loses_a_test(
    matrix,
    test,
    node,
    part,
    one => max(rate - sets.price_of(matrix, one), 0),
  )
}

proof fn savings_at(prices: [Int], at: Int) {
  require sets.never_falls(prices) and 0 <= at < prices.size
  claim prices.sum(price => max(prices[at] - price, 0)) == at * prices[at] - prices[..at].sum()

  rate = prices[at]
  prove prices[..at].sum(price => max(rate - price, 0)) == prices[..at].sum(price => rate - price)
}

// A path costs at least the `at` cheapest tests, and the next one's price for each other question.
proof fn path_is_dear(goal: Goal, matrix: Matrix, scope: Node, node: Node, group: Group, at: Int) {
  list = prices(matrix, scope)

  require is_below(matrix, node, scope) and node.groups.has(group) and 0 <= at < list.size

  claim list[..at].sum() + list[at] * (word(goal, matrix, scope, node, group).size - at)
    <= fare(goal, matrix, node, group)

  path_uses_up_tests(goal, matrix, scope, node, group, list[at])
  rate = list[at]
  nodes.fewer_tests_below(matrix, node, scope, one => max(rate - sets.price_of(matrix, one), 0))
  nodes.useful_tests_are_in_order(matrix, scope)
  savings_at(list, at)
}

proof fn depth_gives_a_floor(matrix: Matrix, scope: Node, node: Node, arity: Int, depth: Int) {
  require nodes.is_node(matrix, node)
    and nodes.is_node(matrix, scope)
    and nodes.is_within(matrix, node, scope)
    and has_arity(matrix, scope, arity)
  require arity >= 2
    and (depth == 0
      or (depth > 0 and arity.power(depth - 1) < nodes.sure_groups(matrix, node).size))
  claim depth <= prices(matrix, scope).size
    and costs.is_floor(:worst_case, matrix, node, prices(matrix, scope)[..depth].sum())

  if depth == 0 { return }
  set = nodes.sure_groups(matrix, node)
  leaves = leaves_of(:worst_case, matrix, scope, node)
  answers_are_a_code(:worst_case, matrix, scope, node, arity)
  codes.short_words_are_few(leaves, arity, depth - 1)
  prove any leaf in leaves { leaf.word.size >= depth }
  at = leaves.find_where(leaf => leaf.word.size >= depth) else 0
  group = set[at]
  path_uses_up_tests(:worst_case, matrix, scope, node, group, 0)
  nodes.fewer_tests_below(matrix, node, scope, _ => 1)
  path_is_dear(:worst_case, matrix, scope, node, group, depth - 1)
  prove prices(matrix, scope)[depth - 1]
      * (word(:worst_case, matrix, scope, node, group).size - depth)
    >= 0
  costs.largest_of(set, one => share(:worst_case, matrix, node, one))
  sure_groups_cost_less(:worst_case, matrix, node)
}

// All of the weight pays for the `at` cheapest tests, and `asked` more of it pays for the next.
proof fn length_gives_a_floor(
  matrix: Matrix,
  scope: Node,
  node: Node,
  arity: Int,
  length: Int,
  at: Int,
  asked: Int,
) {
  list = prices(matrix, scope)
  weight = sets.set_weight(matrix, nodes.sure_groups(matrix, node))

  require nodes.is_node(matrix, node)
    and nodes.is_node(matrix, scope)
    and nodes.is_within(matrix, node, scope)
    and has_arity(matrix, scope, arity)
  require codes.is_least_length(
    nodes.sure_groups(matrix, node).map(group => sets.weight_of(matrix, group)),
    arity,
    length,
  )
  require 0 <= at < list.size and asked <= length - at * weight

  claim costs.is_floor(:average, matrix, node, weight * list[..at].sum() + asked * list[at])

  set = nodes.sure_groups(matrix, node)
  code = codes.Code { leaves: leaves_of(:average, matrix, scope, node) }
  prove list[at] >= 0
  answers_are_a_code(:average, matrix, scope, node, arity)
  prove code.leaves.map(leaf => leaf.weight) == set.map(group => sets.weight_of(matrix, group))
  paths_are_dear(matrix, scope, node, at, set.size)
  prove weight * list[..at].sum() + asked * list[at] <= sure_cost(:average, matrix, node)
  sure_groups_cost_less(:average, matrix, node)
}

proof fn paths_are_dear(matrix: Matrix, scope: Node, node: Node, at: Int, end: Int) {
  list = prices(matrix, scope)
  set = nodes.sure_groups(matrix, node)
  leaves = leaves_of(:average, matrix, scope, node)

  require is_below(matrix, node, scope) and 0 <= at < list.size and 0 <= end <= set.size

  claim sets.set_weight(matrix, set[..end]) * (list[..at].sum() - at * list[at])
      + codes.length_below(leaves[..end], 0) * list[at]
    <= set[..end].sum(group => share(:average, matrix, node, group))

  decreases end

  if end == 0 { return }
  group = set[end - 1]
  weight = sets.weight_of(matrix, group)
  length = leaves[end - 1].word.size
  paths_are_dear(matrix, scope, node, at, end - 1)
  path_is_dear(:average, matrix, scope, node, group, at)
  prove (list[..at].sum() + list[at] * (length - at)) * weight
    <= share(:average, matrix, node, group)
  prove codes.length_below(leaves[..end], 0)
    == codes.length_below(leaves[..end - 1], 0) + weight * length
}
