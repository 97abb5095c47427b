// The terms for a node, and the branches that a test gives it. None of this is compiled.

part proofs/nodes

import ../rules
import ./matrix { Column, Group, Matrix, Node }
import ../proofs/lemmas
import ./sets { is_set, is_subset, outcome_of, split_alike, splits }

// Two lists have the same number if they have the same outcomes.
pub spec fn are_numbered(could_give: [List<Text>], numbers: [u32]) -> Bool {
  opaque
  could_give.size == numbers.size and every a, one in could_give {
    every b, other in could_give { (numbers[a] == numbers[b]) == is_permutation(one, other) }
  }
}

// Each of a group's ways of answering gets a whole part of its weight.
pub spec fn share_evenly(weights: [Int], columns: [Column]) -> Bool {
  opaque
  every group, weight in weights { weight % ways(columns, [], group) == 0 }
}

pub spec fn are_sure(is_sure: [Bool], columns: [Column]) -> Bool {
  opaque
  every group, sure in is_sure {
    not sure or every column in columns { column.list_for(group).size == 1 }
  }
}

pub spec fn list_of(matrix: Matrix, test: Int, group: Int) -> [Text] {
  opaque

  claim result.size > 0 and result.all_distinct(outcome => outcome)

  column = matrix.columns.get(test) else return [""]
  column.list_for(group)
}

pub spec fn is_sure_for(matrix: Matrix, test: Int, set: [Group]) -> Bool {
  every group in set { list_of(matrix, test, group).size == 1 }
}

// The groups that are sure of the test agree about it, as they do once it has been answered.
pub spec fn is_answered(matrix: Matrix, test: Int, set: [Group]) -> Bool {
  opaque
  every a in set {
    every b in set {
      if list_of(matrix, test, a).size == 1 and list_of(matrix, test, b).size == 1 {
        outcome_of(matrix, test, a) == outcome_of(matrix, test, b)
      }
    }
  }
}

pub spec fn is_among(tests: [Size], test: Int) -> Bool {
  any listed in tests { listed == test }
}

pub spec fn is_node(matrix: Matrix, node: Node) -> Bool {
  is_set(matrix, node.groups) and has_its_answers(matrix, node)
}

pub spec fn has_its_answers(matrix: Matrix, node: Node) -> Bool {
  opaque
  rules.is_ascending(node.asked) and every test in node.asked {
    test < matrix.columns.size
      and not is_sure_for(matrix, test, node.groups)
      and is_answered(matrix, test, node.groups)
  }
}

pub spec fn helps(matrix: Matrix, test: Int, node: Node) -> Bool {
  0 <= test < matrix.columns.size
    and splits(matrix, test, node.groups)
    and not is_among(node.asked, test)
}

pub spec fn helpful_tests(matrix: Matrix, node: Node) -> [Int] {
  opaque

  claim every test in result { helps(matrix, test, node) }
  claim every test in 0..matrix.columns.size { not helps(matrix, test, node) or result.has(test) }

  range_list(0, matrix.columns.size).filter(test => helps(matrix, test, node))
}

// It falls with each question.
pub spec fn rank(matrix: Matrix, node: Node) -> Int { helpful_tests(matrix, node).size }

pub spec fn is_leaf(matrix: Matrix, node: Node) -> Bool { rank(matrix, node) == 0 }

// Both are sure, and once either is asked, the other tells nothing.
pub spec fn are_same(matrix: Matrix, one: Int, other: Int, set: [Group]) -> Bool {
  is_sure_for(matrix, one, set)
    and is_sure_for(matrix, other, set)
    and split_alike(matrix, one, other, set)
}

// It helps, and isn't the same as a test that comes before it.
pub spec fn is_useful(matrix: Matrix, test: Int, node: Node) -> Bool {
  opaque

  claim if result { helps(matrix, test, node) }

  helps(matrix, test, node)
    and every earlier in 0..test { not are_same(matrix, earlier, test, node.groups) }
}

pub spec fn useful_tests(matrix: Matrix, node: Node) -> [Int] {
  range_list(0, matrix.columns.size).filter(test => is_useful(matrix, test, node))
}

pub spec fn has_useful_tests(matrix: Matrix, tests: [Size], node: Node) -> Bool {
  opaque
  rules.is_ascending(tests)
    and (every test in tests { test < matrix.columns.size })
    and every test in 0..matrix.columns.size {
      if is_useful(matrix, test, node) { is_among(tests, test) }
    }
}

// The outcomes that some group could give.
pub spec fn outcomes_of(matrix: Matrix, test: Int, set: [Group]) -> [Text] {
  opaque

  claim result.all_distinct(outcome => outcome)
  claim every group in set {
    every outcome in list_of(matrix, test, group) { result.has(outcome) }
  }

  claim every outcome in result {
    any group in set { list_of(matrix, test, group).has(outcome) }
  }

  last = set.last() else return []
  earlier = outcomes_of(matrix, test, set[..set.size - 1])
  earlier + list_of(matrix, test, last).filter(outcome => not earlier.has(outcome))
}

pub spec fn giving(matrix: Matrix, test: Int, set: [Group], outcome: Text) -> [Group] {
  set.filter(group => list_of(matrix, test, group).has(outcome))
}

// The groups that each outcome leaves.
pub spec fn parts_of(matrix: Matrix, test: Int, set: [Group]) -> [[Group]] {
  outcomes_of(matrix, test, set).map(outcome => giving(matrix, test, set, outcome))
}

pub spec fn are_alike(matrix: Matrix, one: Int, other: Int, set: [Group]) -> Bool {
  opaque
  is_permutation(parts_of(matrix, one, set), parts_of(matrix, other, set))
}

// A test that comes before it splits the node in the same way.
pub spec fn is_repeat(matrix: Matrix, test: Int, node: Node) -> Bool {
  any earlier in 0..test {
    helps(matrix, earlier, node) and are_alike(matrix, earlier, test, node.groups)
  }
}

// Where asking a test leads, if its answer only leaves groups that are in `part`.
pub spec fn after(matrix: Matrix, node: Node, test: Int, part: [Group]) -> Node {
  opaque

  claim result.groups == node.groups.filter(group => part.has(group))
  claim rules.is_ascending(result.asked) and every one in result.asked { one < matrix.columns.size }
  claim every one in 0..matrix.columns.size {
    is_among(result.asked, one)
      == ((one == test or is_among(node.asked, one))
        and not is_sure_for(matrix, one, result.groups))
  }

  groups = node.groups.filter(group => part.has(group))
  asked = positions(matrix.columns.size).filter(one => {
    (one == test or is_among(node.asked, one)) and not is_sure_for(matrix, one, groups)
  })

  Node { groups, asked }
}

spec fn positions(count: Int) -> [Size] {
  require 0 <= count <= 1 << 48
  claim result.size == count and every at, position in result { position == at }
  claim every at in 0..count { is_among(result, at) }

  if count == 0 { [] } else { positions(count - 1) + [Size(count - 1)] }
}

// Where an outcome leads. `scope` is the node's groups, or a set that includes them.
pub spec fn branch_for(
  matrix: Matrix,
  test: Int,
  node: Node,
  scope: [Group],
  outcome: Text,
) -> Node {
  after(matrix, node, test, giving(matrix, test, scope, outcome))
}

pub spec fn branches_of(matrix: Matrix, test: Int, node: Node) -> [Node] {
  parts_of(matrix, test, node.groups).map(part => after(matrix, node, test, part))
}

// It's somewhere below `scope`, or is the same.
pub spec fn is_within(matrix: Matrix, node: Node, scope: Node) -> Bool {
  opaque
  is_subset(node.groups, scope.groups) and every test in 0..matrix.columns.size {
    if helps(matrix, test, node) { helps(matrix, test, scope) }
  }
}

// How many ways a group has of answering the tests that haven't been asked.
pub spec fn ways(columns: [Column], asked: [Size], group: Int) -> Int {
  opaque

  claim result >= 1

  lemmas.product(range_list(0, columns.size), test => ways_for(columns, asked, group, test))
}

spec fn ways_for(columns: [Column], asked: [Size], group: Int, test: Int) -> Int {
  column = columns.get(test) else return 1
  if is_among(asked, test) { 1 } else { column.list_for(group).size }
}

pub spec fn weight_at(matrix: Matrix, node: Node, group: Int) -> Int {
  opaque

  claim result >= 0

  sets.weight_of(matrix, group) / ways(matrix.columns, [], group)
    * ways(matrix.columns, node.asked, group)
}

pub spec fn weight_of(matrix: Matrix, node: Node) -> Int {
  claim result >= 0

  node.groups.sum(group => weight_at(matrix, node, group))
}

// These have just one outcome for every test.
pub spec fn sure_groups(matrix: Matrix, node: Node) -> [Group] {
  node.groups.filter(group => matrix.is_sure.get(group) == true)
}
