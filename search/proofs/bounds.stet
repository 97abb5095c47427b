// Why the bounds are floors. A tree's answers make a prefix code, so its paths can't all be short,
// and a path that isn't short has to go beyond the cheapest tests.

part of bounds

spec fn has_arity(matrix: Matrix, scope: Node, arity: Int) -> Bool {
  opaque
  every test in 0..matrix.columns.size {
    not nodes.helps(matrix, test, scope)
      or nodes.outcomes_of(matrix, test, scope.groups).size <= arity
  }
}

spec fn prices(matrix: Matrix, scope: Node) -> [Int] {
  nodes.useful_tests(matrix, scope).map(test => sets.price_of(matrix, test))
}

proof fn choices_give_bounds(matrix: Matrix, node: Node, choices: [Choice]) {
  require nodes.is_node(matrix, node)
    and not nodes.is_leaf(matrix, node)
    and are_all_choices(matrix, node, choices)
  claim choices.size > 0 and every choice in choices { choice.parts >= 2 }
  claim choices.map(choice => choice.cost) == prices(matrix, node)
  claim every test in 0..matrix.columns.size {
    not nodes.helps(matrix, test, node) or any choice in choices {
      nodes.outcomes_of(matrix, test, node.groups).size <= choice.parts
    }
  }
}

proof fn savings_at(prices: [Int], at: Int) {
  require sets.never_falls(prices) and 0 <= at < prices.size
  claim prices.sum(price => max(prices[at] - price, 0)) == at * prices[at] - prices[..at].sum()

  rate = prices[at]
  prove prices[..at].sum(price => max(rate - price, 0)) == prices[..at].sum(price => rate - price)
}

proof fn depth_gives_a_floor(matrix: Matrix, scope: Node, node: Node, arity: Int, depth: Int) {
  require nodes.is_node(matrix, node)
    and nodes.is_node(matrix, scope)
    and nodes.is_within(matrix, node, scope)
    and has_arity(matrix, scope, arity)
  require arity >= 2
    and (depth == 0
      or (depth > 0 and arity.power(depth - 1) < nodes.sure_groups(matrix, node).size))
  claim depth <= prices(matrix, scope).size
    and costs.is_floor(:worst_case, matrix, node, prices(matrix, scope)[..depth].sum())
}

// All of the weight pays for the `at` cheapest tests, and `asked` more of it pays for the next.
proof fn length_gives_a_floor(
  matrix: Matrix,
  scope: Node,
  node: Node,
  arity: Int,
  length: Int,
  at: Int,
  asked: Int,
) {
  list = prices(matrix, scope)
  weight = sets.set_weight(matrix, nodes.sure_groups(matrix, node))

  require nodes.is_node(matrix, node)
    and nodes.is_node(matrix, scope)
    and nodes.is_within(matrix, node, scope)
    and has_arity(matrix, scope, arity)
  require codes.is_least_length(
    nodes.sure_groups(matrix, node).map(group => sets.weight_of(matrix, group)),
    arity,
    length,
  )
  require 0 <= at < list.size and asked <= length - at * weight

  claim costs.is_floor(:average, matrix, node, weight * list[..at].sum() + asked * list[at])
}
