// A problem as numbers, which is the form that the search reads. Candidates that could give the
// same outcomes to every test become one group.

part proofs/matrix

import ../problem { Problem, has_no_gaps, is_numbering }
import ../rules
import ./goal { Goal }
import ./nodes
import ../proofs/lemmas
import ./sets

// Groups are numbered from the lightest. A set of them is a list in that order, so each set has
// one spelling and its weights are already sorted.
pub type Group = u32

// A place in a tree: the groups that are left, and the tests asked on the way, in ascending order.
// A test that's sure for all of those groups is left out. It can't split them again and hasn't
// changed their weights, so more paths lead to the same node.
pub data Node { groups: List<Group>, asked: List<Size> }

// A test, with its outcomes numbered from 0 and listed by group. A list of outcomes has one number,
// whatever its order. `lists` has each group's list, and is empty if the test was given no lists.
pub type Column {
  pub readonly name: Text,
  pub readonly cost: Int,
  pub readonly outcomes: List<u32>,
  pub readonly lists: List<List<Text>>,
  // The same as `lists`, except that every test has it.
  could_give: ProofOnly<List<List<Text>>>,
}
  claim rules.are_lists(@could_give, @outcomes.size) and nodes.are_numbered(@could_give, @outcomes)
  claim @lists == @could_give or (@lists.size == 0 and every list in @could_give { list.size == 1 })

pub spec fn Column.list_for(self, group: Int) -> [Text] {
  opaque

  claim result.size > 0 and result.all_distinct(outcome => outcome)
  claim if @lists.size == 0 { result.size == 1 } else { @lists.size == @outcomes.size }
  claim if 0 <= group < @lists.size { result == @lists[group] }

  @could_give.get(group) else [""]
}

pub proof fn Column.numbers_tell_lists(self, a: Int, b: Int) {
  require 0 <= a < @outcomes.size and 0 <= b < @outcomes.size
  claim (@outcomes[a] == @outcomes[b]) == is_permutation(@list_for(a), @list_for(b))
}

pub type Matrix {
  pub readonly weights: List<Int>,
  // The cheapest come first.
  pub readonly columns: List<Column>,
  pub readonly group_of: Map<Size, Group>,
  // Whether a group has just one outcome for every test.
  pub readonly is_sure: List<Bool>,
}
  claim 0 < @weights.size <= u32.max_value()
  claim sets.never_falls(@weights) and every weight in @weights { weight >= 0 }
  claim sets.never_falls(@columns.map(column => column.cost))
  claim every column in @columns { column.cost >= 0 and column.outcomes.size == @weights.size }
  claim every column in @columns {
    every outcome in column.outcomes { outcome < @weights.size }
  }
  claim every _, group in @group_of { group < @weights.size }
  claim sets.are_all_separated(@columns, @weights.size)
  claim sets.costs_fit(@weights, @columns)
  claim nodes.share_evenly(@weights, @columns) and nodes.are_sure(@is_sure, @columns)
  claim @is_sure.size == @weights.size

// Candidates that have the same outcomes.
data Row { outcomes: List<u32>, candidates: List<Size>, weight: Int }

internal fn Matrix.new(problem: Problem, goal: Goal) -> Matrix {
  claim never panics
  claim sets.stands_for(result, problem, goal)

  tests = cheapest_first(problem)
  numbered = tests.map(name => problem.numbered_outcomes(name))
  rows = lightest_first(problem, goal, numbered)
  group_of = groups_by_candidate(rows)
  proof rows_have_numbers(problem, goal, tests, numbered, rows)
  columns = columns_of(problem, tests, rows)
  weights = rows.map(row => row.weight)
  proof columns_are_separated(problem, goal, numbered, rows, columns)
  proof outcomes_are_small(problem, goal, tests, numbered, rows, columns)
  proof costs_still_fit(problem, goal, tests, numbered, rows, columns)
  proof weights_share_evenly(problem, goal, tests, numbered, rows, columns)
  matrix = Matrix { weights, columns, group_of, is_sure: sure_groups(columns, rows.size) }
  proof is_the_same_problem(problem, goal, tests, numbered, rows, matrix)
  matrix
}

fn cheapest_first(problem: Problem) -> List<Text> {
  claim never panics
  claim are_names(problem, result)

  names = problem.tests.keys().sorted_by(name => problem.tests[name].cost)
  prove problem.tests.keys().map(name => cost_of(problem, name))
    == problem.tests.values().map(test => test.cost)
  proof permutation_sum(names, problem.tests.keys(), name => cost_of(problem, name))
  names
}

// Puts candidates that have the same outcomes in one row.
fn lightest_first(problem: Problem, goal: Goal, numbered: [List<u32>]) -> List<Row> {
  proved require every outcomes in numbered { outcomes.size == problem.candidates.size }
  claim never panics
  claim are_rows(problem, goal, numbered, result)
  claim sets.never_falls(result.map(row => row.weight))

  weights = problem.weights()
  alike = alike_candidates(problem, numbered)
  proof groups_are_light(problem, numbered, alike)
  var rows = List<Row>()
  for at in 0..alike.size {
    invariant rows.size == at and every done, row in rows {
      row.outcomes == alike.key_at(done)
        and row.candidates == alike.value_at(done)
        and row.weight == row_weight(problem, goal, row.candidates)
    }

    candidates = alike.value_at(at)
    prove every one in candidates {
      one < weights.size and weights[one] == rules.weight_of(problem, one)
    }

    prove candidates.size > 0
    prove candidates.sum(one => weights[one]) == total_weight(problem, candidates)
    weight = group_weight(problem, goal, weights, candidates)
    rows.push(Row { outcomes: alike.key_at(at), candidates, weight })
  }

  proof groups_are_rows(problem, goal, numbered, alike, rows)
  rows.sort_by(row => row.weight)
  rows
}

// This is `group_by`, whose proof is unreliable for a key that's built as a list.
fn alike_candidates(problem: Problem, numbered: [List<u32>]) -> Map<List<u32>, List<Size>> {
  proved require every outcomes in numbered { outcomes.size == problem.candidates.size }
  claim never panics
  claim are_alike(problem, numbered, result)

  var alike = Map<List<u32>, List<Size>>()
  for at, candidate in problem.possible {
    invariant every done in problem.possible[..at] { alike.has(outcomes_for(numbered, done)) }
    invariant add_up_to(problem, alike, problem.possible[..at])
    invariant every outcomes, candidates in alike {
      candidates.size > 0
        and candidates
          == problem.possible[..at].filter(one => outcomes_for(numbered, one) == outcomes)
    }

    alike.get_or_insert(row_for(numbered, candidate), []).push(candidate)
  }

  alike
}

fn row_for(numbered: [List<u32>], candidate: Size) -> List<u32> {
  proved require every outcomes in numbered { candidate < outcomes.size }
  claim never panics
  claim result == outcomes_for(numbered, candidate)

  numbered.map(outcomes => outcomes[candidate])
}

// The worst case ignores the given weights, but its own still have to be shared among outcomes.
fn group_weight(problem: Problem, goal: Goal, weights: [Int], candidates: [Size]) -> Int {
  proved require candidates.size > 0 and weights.size == problem.candidates.size
  proved require every candidate in candidates {
    candidate < weights.size and weights[candidate] >= 0
  }

  proved require candidates.sum(candidate => weights[candidate]) <= Int.max_value()
  claim never panics
  claim result
    == if goal is :average {
      candidates.sum(candidate => weights[candidate])
    } else {
      rules.share_of(problem, candidates[0])
    }

  match goal {
    :average => candidates.sum(candidate => weights[candidate])
    :worst_case => problem.share_of(candidates[0])
  }
}

fn groups_by_candidate(rows: [Row]) -> Map<Size, Group> {
  proved require rows.size <= u32.max_value()
  claim never panics
  claim every row in rows {
    every candidate in row.candidates { result.has(candidate) }
  }

  claim every candidate, group in result {
    group < rows.size and rows[group].candidates.has(candidate)
  }

  var group_of = Map<Size, Group>()
  for group, row in rows {
    for candidate in row.candidates { group_of[candidate] = Group(group) }
  }

  group_of
}

fn columns_of(problem: Problem, tests: [Text], rows: [Row]) -> List<Column> {
  proved require every name in tests { problem.tests.has(name) }
  proved require every row in rows { row.outcomes.size == tests.size }
  proved require has_numbers(problem, tests, rows)
  claim never panics
  claim are_named(problem, tests, result)
    and are_columns(rows, result)
    and have_lists(problem, rows, result)

  leaders = rows.map(row => row.candidates[0])
  var columns = List<Column>()
  for at, name in tests {
    invariant are_named(problem, tests[..at], columns) and are_columns(rows, columns)
    invariant have_lists(problem, rows, columns)

    outcomes = rows.map(row => row.outcomes[at])
    lists = problem.either_way_lists(name, leaders)
    spec could_give = rows.map(row => rules.could_give(problem, name, row.candidates[0]))
    prove every row in rows {
      row.candidates[0] < problem.candidates.size
        and rules.could_give(problem, name, row.candidates[0]).size > 0
        and rules.could_give(problem, name, row.candidates[0]).all_distinct(outcome => outcome)
    } by {
      rules.lists_are_sound(problem, name, row.candidates[0])
    }

    prove nodes.are_numbered(could_give, outcomes)
    columns.push(Column {
      name,
      cost: problem.tests[name].cost,
      outcomes,
      lists,
      could_give: proof_only(could_give),
    })
  }

  columns
}

fn sure_groups(columns: [Column], groups: Size) -> List<Bool> {
  proved require groups <= u32.max_value()
    and every column in columns { column.outcomes.size == groups }
  claim never panics
  claim result.size == groups and nodes.are_sure(result, columns)

  var is_sure = List.filled(groups, true)
  for column in columns {
    for group, list in column.lists {
      if list.size > 1 { is_sure[group] = false }
    }
  }

  is_sure
}

internal fn Matrix.all_tests(self) -> List<Size> {
  claim result == range_list(0, @columns.size)

  List.filled_by(@columns.size, test => test)
}

internal fn Matrix.groups_of(self, candidates: [Size]) -> List<Group> {
  proved require candidates.size > 0 and sets.has_candidates(self, candidates)
  claim never panics
  claim sets.is_set(self, result) and sets.is_set_for(self, candidates, result)

  var set = candidates.map(candidate => @group_of[candidate]).sorted()
  set.dedup()
  proof pigeonhole_in_range(set, group => Int(group), 0, @weights.size)
  set
}

internal fn Matrix.weight_of(self, node: Node) -> Int {
  proved require nodes.is_node(self, node)
  claim never panics
  claim result == nodes.weight_of(self, node)

  proof nodes.weight_fits(self, node)
  var total = 0
  for at, group in node.groups {
    invariant total == node.groups[..at].sum(done => nodes.weight_at(self, node, done))

    total += @weight_at(node, group)
  }

  total
}

// Whether each of these groups has just one outcome for the test.
internal fn Matrix.is_sure_for(self, test: Size, set: [Group]) -> Bool {
  proved require test < @columns.size and sets.is_set(self, set)
  claim never panics
  claim result == nodes.is_sure_for(self, test, set)

  lists = @columns[test].lists
  lists.is_empty() or set.all(group => lists[group].size == 1)
}

// Where asking a test leads, if its answer leaves these of the node's groups.
internal fn Matrix.after(self, node: Node, test: Size, take groups: List<Group>) -> Node {
  proved require nodes.is_node(self, node) and nodes.helps(self, test, node)
  proved require nodes.parts_of(self, test, node.groups).has(groups)
  claim never panics
  claim result == nodes.after(self, node, test, old groups)

  proof nodes.part_is_a_branch(self, node, test, groups)

  // These two steps keep the proof short enough to be found again in a user's release.
  prove rules.is_ascending(node.asked) and node.asked.all_distinct(one => one)
  var asked = node.asked.filter(earlier => not @is_sure_for(earlier, groups))
  prove rules.is_ascending(asked)
  if not @is_sure_for(test, groups) {
    prove asked.all_distinct(one => one) and not asked.has(test)
    asked.push(test)
    asked.sort()
  }

  proof nodes.is_the_node_after(self, node, test, groups, asked)
  Node { groups, asked }
}

// Whether no test that's left could rule out one of the groups. `tests` has to include each way of
// splitting the node. It may look at all of them, so the search passes just the parent's choices.
internal fn Matrix.is_leaf(self, node: Node, tests: [Size]) -> Bool {
  proved require nodes.is_node(self, node) and nodes.has_useful_tests(self, tests, node)
  claim never panics
  claim result == nodes.is_leaf(self, node)

  proof if node.groups.size == 1 {} else if node.asked.size == 0 {
    nodes.a_test_separates(self, node, node.groups[0], node.groups[1])
  }

  // Some test has different outcomes for any two groups.
  if node.groups.size == 1 or node.asked.is_empty() { return node.groups.size == 1 }
  for at, test in tests {
    invariant every done in tests[..at] { not nodes.helps(self, done, node) }

    column = @columns[test]
    first = column.outcomes[node.groups[0]]
    prove sets.splits(self, test, node.groups)
      == any group in node.groups { column.outcomes[group] != first }
    if node.groups.any(group => column.outcomes[group] != first) and not node.asked.has(test) {
      return false
    }
  }

  proof if not nodes.is_leaf(self, node) {
    nodes.a_test_is_useful(self, node)
    prove nodes.is_among(tests, nodes.useful_tests(self, node)[0])
  }

  true
}

// The part of a group's weight that gets to a node.
internal fn Matrix.weight_at(self, node: Node, group: Group) -> Int {
  proved require nodes.is_node(self, node) and node.groups.has(group)
  claim never panics
  claim result == nodes.weight_at(self, node, group)

  proof nodes.weight_only_falls(self, node, group)
  spec each_way = @weights[group] / nodes.ways(@columns, [], group)
  var weight = @weights[group]
  for at, test in node.asked {
    invariant weight == each_way * nodes.ways(@columns, node.asked[..at], group)

    proof nodes.ways_after_one_more(@columns, node.asked, at, group)
    weight /= @columns[test].lists[group].size
  }

  weight
}
