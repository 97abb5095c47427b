// Lemmas on what asking a test does to a node.

part of nodes

// The first test that's the same as this one.
pub spec fn first_same(matrix: Matrix, test: Int, node: Node) -> Int {
  opaque

  require is_node(matrix, node) and helps(matrix, test, node)
  claim 0 <= result <= test and is_useful(matrix, result, node)
  claim result == test or are_same(matrix, result, test, node.groups)
  decreases test

  earlier = range_list(0, test).first_where(one => are_same(matrix, one, test, node.groups))
    else return test
  first_same(matrix, earlier, node)
}

pub proof fn a_test_is_useful(matrix: Matrix, node: Node) {
  require is_node(matrix, node) and not is_leaf(matrix, node)
  claim useful_tests(matrix, node).size > 0
}

pub proof fn useful_tests_are_enough(matrix: Matrix, tests: [Size], node: Node) {
  require tests.map(test => Int(test)) == useful_tests(matrix, node)
  claim has_useful_tests(matrix, tests, node)
}

pub proof fn enough_for_a_branch(matrix: Matrix, tests: [Size], branch: Node, node: Node) {
  require has_useful_tests(matrix, tests, node) and is_within(matrix, branch, node)
  claim has_useful_tests(matrix, tests, branch)
}

pub proof fn branches_are_nodes(matrix: Matrix, test: Int, node: Node, branches: [Node]) {
  require is_node(matrix, node) and helps(matrix, test, node)
  require is_permutation(branches, branches_of(matrix, test, node))
  claim branches.size == outcomes_of(matrix, test, node.groups).size and branches.size > 0
  claim every branch in branches {
    is_node(matrix, branch)
      and is_within(matrix, branch, node)
      and rank(matrix, branch) < rank(matrix, node)
  }
}
