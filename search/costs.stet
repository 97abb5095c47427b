// What trees for a node cost, and what it means for none of them to cost less than some
// floor. None of this is compiled.

part proofs/combined, proofs/costs, proofs/least

import ./goal { Goal }
import ./matrix { Group, Matrix, Node }
import ./nodes { after, branches_of, helps, is_leaf, is_node, is_useful, parts_of, rank }
import ../proofs/lemmas { largest }
import ./sets { price_of }

// What it counts for if this much weight pays a price.
pub spec fn charge(goal: Goal, price: Int, weight: Int) -> Int {
  if goal is :average { price * weight } else { price }
}

pub spec fn combined(goal: Goal, costs: [Int]) -> Int {
  if goal is :average { costs.sum() } else { largest(costs) }
}

spec fn smallest(costs: [Int]) -> Int {
  opaque

  claim every cost in costs { result <= cost }
  claim if costs.size == 0 { result == 0 } else { costs.has(result) }

  last = costs.last() else return 0
  if costs.size == 1 { last } else { min(smallest(costs[..costs.size - 1]), last) }
}

pub spec fn path_price(matrix: Matrix, path: [Int]) -> Int {
  claim result >= 0

  path.sum(test => price_of(matrix, test))
}

pub spec fn question_cost(goal: Goal, matrix: Matrix, test: Int, node: Node) -> Int {
  claim result >= 0

  charge(goal, price_of(matrix, test), nodes.weight_of(matrix, node))
}

// What a node's cheapest tree costs, of those that ask tests that help until none does. It's shown
// in proofs/optimal.stet that no other tree costs less.
pub spec fn least(goal: Goal, matrix: Matrix, node: Node) -> Int {
  opaque

  claim result >= 0
  decreases (rank(matrix, node), 2, 0)

  max(smallest(starts(goal, matrix, nodes.helpful_tests(matrix, node), node)), 0)
}

// What the cheapest tree costs that starts with each test. This and the next would be a `map`, but
// the prover can't see that a recursion ends if it goes through a closure.
spec fn starts(goal: Goal, matrix: Matrix, tests: [Int], node: Node) -> [Int] {
  opaque

  claim result.size == tests.size
  decreases (rank(matrix, node), 1, tests.size)

  test = tests.last() else return []
  below = leasts(goal, matrix, branches_of(matrix, test, node), node)
  starts(goal, matrix, tests[..tests.size - 1], node)
    + [question_cost(goal, matrix, test, node) + combined(goal, below)]
}

spec fn leasts(goal: Goal, matrix: Matrix, branches: [Node], node: Node) -> [Int] {
  opaque

  claim result.size == branches.size
  decreases (rank(matrix, node), 0, branches.size)

  branch = branches.last() else return []
  cost = if rank(matrix, branch) < rank(matrix, node) { least(goal, matrix, branch) } else { 0 }
  leasts(goal, matrix, branches[..branches.size - 1], node) + [cost]
}

// The same as `least`, for the trees that start with this test.
pub spec fn least_after(goal: Goal, matrix: Matrix, test: Int, node: Node) -> Int {
  opaque
  below = branches_of(matrix, test, node).map(branch => least(goal, matrix, branch))
  question_cost(goal, matrix, test, node) + combined(goal, below)
}

// No tree for the node costs less.
pub spec fn is_floor(goal: Goal, matrix: Matrix, node: Node, floor: Int) -> Bool {
  floor <= least(goal, matrix, node)
}

// No tree that starts with this test costs less.
pub spec fn is_floor_after(goal: Goal, matrix: Matrix, test: Int, node: Node, floor: Int) -> Bool {
  floor <= least_after(goal, matrix, test, node)
}

// What it would cost to ask every useful test of every group.
pub spec fn ceiling(goal: Goal, matrix: Matrix, node: Node) -> Int {
  opaque

  claim result >= 0

  charge(goal, path_price(matrix, nodes.useful_tests(matrix, node)), nodes.weight_of(matrix, node))
}

// A pass of this width tries every test of the node, and of those below it.
pub spec fn is_narrow(matrix: Matrix, node: Node, width: Int) -> Bool {
  nodes.useful_tests(matrix, node).size <= width
}

// What a pass finds is only a true floor if its width has hidden nothing.
pub spec fn is_pass_floor(goal: Goal, matrix: Matrix, width: Int, node: Node, floor: Int) -> Bool {
  0 <= floor <= ceiling(goal, matrix, node)
    and (not is_narrow(matrix, node, width) or is_floor(goal, matrix, node, floor))
}

pub spec fn are_pass_floors(
  goal: Goal,
  matrix: Matrix,
  width: Int,
  parts: [Node],
  floors: [Int],
) -> Bool {
  floors.size == parts.size
    and every at, part in parts { is_pass_floor(goal, matrix, width, part, floors[at]) }
}
