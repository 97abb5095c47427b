// Lemmas on what asking a test does to a node.

part of nodes

// The first test that's the same as this one.
pub spec fn first_same(matrix: Matrix, test: Int, node: Node) -> Int {
  opaque

  require is_node(matrix, node) and helps(matrix, test, node)
  claim 0 <= result <= test and is_useful(matrix, result, node)
  claim result == test or are_same(matrix, result, test, node.groups)
  claim sets.price_of(matrix, result) <= sets.price_of(matrix, test)
  decreases test

  earlier = range_list(0, test).first_where(one => are_same(matrix, one, test, node.groups))
    else return test
  first_same(matrix, earlier, node)
}

pub proof fn a_test_is_useful(matrix: Matrix, node: Node) {
  require is_node(matrix, node) and not is_leaf(matrix, node)
  claim useful_tests(matrix, node).size > 0

  useful_is_listed(matrix, first_same(matrix, helpful_tests(matrix, node)[0], node), node)
}

pub proof fn useful_tests_are_enough(matrix: Matrix, tests: [Size], node: Node) {
  require tests.map(test => Int(test)) == useful_tests(matrix, node)
  claim has_useful_tests(matrix, tests, node)
}

pub proof fn enough_for_a_branch(matrix: Matrix, tests: [Size], branch: Node, node: Node) {
  require has_useful_tests(matrix, tests, node) and is_within(matrix, branch, node)
  claim has_useful_tests(matrix, tests, branch)

  useful_below(matrix, branch, node)
}

pub proof fn branches_are_nodes(matrix: Matrix, test: Int, node: Node, branches: [Node]) {
  require is_node(matrix, node) and helps(matrix, test, node)
  require is_permutation(branches, branches_of(matrix, test, node))
  claim branches.size == outcomes_of(matrix, test, node.groups).size and branches.size > 0
  claim every branch in branches {
    is_node(matrix, branch)
      and is_within(matrix, branch, node)
      and rank(matrix, branch) < rank(matrix, node)
      and not helps(matrix, test, branch)
  }

  prove every branch in branches_of(matrix, test, node) {
    is_node(matrix, branch)
      and is_within(matrix, branch, node)
      and rank(matrix, branch) < rank(matrix, node)
      and not helps(matrix, test, branch)
  } by {
    parts = parts_of(matrix, test, node.groups)
    if parts.first_where(part => after(matrix, node, test, part) == branch) is some(part) {
      part_is_a_branch(matrix, node, test, part)
    }
  }
}

pub proof fn numbers_tell_lists(matrix: Matrix, test: Int, a: Group, b: Group) {
  one = list_of(matrix, test, a)
  other = list_of(matrix, test, b)
  is_same = outcome_of(matrix, test, a) == outcome_of(matrix, test, b)

  require 0 <= test < matrix.columns.size and a < matrix.weights.size and b < matrix.weights.size

  claim is_same == is_permutation(one, other)
  claim is_same
    == ((every outcome in one { other.has(outcome) })
      and every outcome in other { one.has(outcome) })

  matrix.columns[test].numbers_tell_lists(a, b)
  if (every outcome in one { other.has(outcome) }) and every outcome in other { one.has(outcome) } {
    lemmas.same_members_are_a_permutation(one, other)
  }
}

pub spec fn rules_out(matrix: Matrix, test: Int, a: Group, b: Group) -> Bool {
  any outcome in list_of(matrix, test, a) { not list_of(matrix, test, b).has(outcome) }
}

pub proof fn splits_if_it_rules_out(matrix: Matrix, test: Int, set: [Group]) {
  require 0 <= test < matrix.columns.size and every group in set { group < matrix.weights.size }
  claim splits(matrix, test, set) == any a in set {
    any b in set { rules_out(matrix, test, a, b) }
  }

  prove every a in set {
    every b in set {
      (outcome_of(matrix, test, a) != outcome_of(matrix, test, b))
        == (rules_out(matrix, test, a, b) or rules_out(matrix, test, b, a))
    }
  } by {
    numbers_tell_lists(matrix, test, a, b)
  }
}

pub proof fn parts_are_answered(matrix: Matrix, test: Int, set: [Group], part: [Group]) {
  require is_set(matrix, set) and 0 <= test < matrix.columns.size
  require parts_of(matrix, test, set).has(part)
  claim is_answered(matrix, test, part) and is_set(matrix, part)
  claim set.filter(group => part.has(group)) == part

  outcomes = outcomes_of(matrix, test, set)
  outcome = outcomes.first_where(one => giving(matrix, test, set, one) == part) else ""
  prove outcomes.has(outcome) and giving(matrix, test, set, outcome) == part
  prove every a in part {
    every b in part {
      if list_of(matrix, test, a).size == 1 and list_of(matrix, test, b).size == 1 {
        outcome_of(matrix, test, a) == outcome_of(matrix, test, b)
      }
    }
  } by {
    numbers_tell_lists(matrix, test, a, b)
  }

  filter_same(set, group => part.has(group), group => list_of(matrix, test, group).has(outcome))
}

// An answered test that's sure for the groups that are left can't split them.
pub proof fn stays_answered(matrix: Matrix, test: Int, part: [Group], set: [Group]) {
  require is_answered(matrix, test, set) and is_subset(part, set)
  claim is_answered(matrix, test, part)
  claim not (is_sure_for(matrix, test, part) and splits(matrix, test, part))
}

pub proof fn after_is_below(matrix: Matrix, node: Node, test: Int, part: [Group]) {
  next = after(matrix, node, test, part)

  require is_node(matrix, node) and 0 <= test < matrix.columns.size
  require is_answered(matrix, test, part)

  claim next.groups.size == 0 or is_node(matrix, next)
  claim every other in 0..matrix.columns.size {
    helps(matrix, other, next)
      == (other != test and helps(matrix, other, node) and splits(matrix, other, next.groups))
  }

  claim is_within(matrix, next, node)
  claim not helps(matrix, test, node) or rank(matrix, next) < rank(matrix, node)

  prove every other in node.asked {
    is_answered(matrix, other, next.groups)
      and not (is_sure_for(matrix, other, next.groups) and splits(matrix, other, next.groups))
  }

  if helps(matrix, test, node) { rank_falls(matrix, next, node, test) }
}

proof fn rank_falls(matrix: Matrix, next: Node, node: Node, test: Int) {
  require is_within(matrix, next, node)
    and helps(matrix, test, node)
    and not helps(matrix, test, next)
  claim rank(matrix, next) < rank(matrix, node)

  all = range_list(0, matrix.columns.size)
  lemmas.filter_loses_one(
    all,
    one => helps(matrix, one, next),
    one => helps(matrix, one, node),
    _ => 1,
    test,
  )
  unfold helpful_tests(matrix, next)
  unfold helpful_tests(matrix, node)
}

pub proof fn part_is_a_branch(matrix: Matrix, node: Node, test: Int, part: [Group]) {
  next = after(matrix, node, test, part)

  require is_node(matrix, node) and 0 <= test < matrix.columns.size
  require parts_of(matrix, test, node.groups).has(part)

  claim next.groups == part and is_node(matrix, next) and is_within(matrix, next, node)
  claim is_answered(matrix, test, part) and not helps(matrix, test, next)
  claim not helps(matrix, test, node) or rank(matrix, next) < rank(matrix, node)

  parts_are_answered(matrix, test, node.groups, part)
  after_is_below(matrix, node, test, part)
}

pub proof fn same_nodes(matrix: Matrix, one: Node, other: Node) {
  require one.groups == other.groups
  require rules.is_ascending(one.asked) and every test in one.asked { test < matrix.columns.size }
  require rules.is_ascending(other.asked)
    and every test in other.asked { test < matrix.columns.size }
  require every test in 0..matrix.columns.size {
    is_among(one.asked, test) == is_among(other.asked, test)
  }

  claim one == other

  prove every test in one.asked { other.asked.has(test) } by { prove is_among(one.asked, test) }
  prove every test in other.asked { one.asked.has(test) } by { prove is_among(other.asked, test) }
}

// It doesn't matter which of two tests was asked first, or which of them left which part.
pub proof fn order_is_forgotten(
  matrix: Matrix,
  node: Node,
  t: Int,
  p: [Group],
  u: Int,
  q: [Group],
) {
  both = after(matrix, after(matrix, node, t, p), u, q)
  swapped = after(matrix, after(matrix, node, u, q), t, p)
  crossed = after(matrix, after(matrix, node, u, p), t, q)

  claim both == swapped and both == crossed

  lemmas.filters_commute(node.groups, group => p.has(group), group => q.has(group))
  after_two(matrix, node, t, p, u, q)
  after_two(matrix, node, u, q, t, p)
  same_nodes(matrix, both, swapped)
  same_nodes(matrix, both, crossed)
}

proof fn after_two(matrix: Matrix, node: Node, t: Int, p: [Group], u: Int, q: [Group]) {
  both = after(matrix, after(matrix, node, t, p), u, q)

  claim every test in 0..matrix.columns.size {
    is_among(both.asked, test)
      == ((test == t or test == u or is_among(node.asked, test))
        and not is_sure_for(matrix, test, both.groups))
  }
}

pub proof fn useful_is_listed(matrix: Matrix, test: Int, node: Node) {
  require is_useful(matrix, test, node)
  claim useful_tests(matrix, node).has(test)

  prove range_list(0, matrix.columns.size)[test] == test
}

pub proof fn useful_below(matrix: Matrix, node: Node, scope: Node) {
  require is_within(matrix, node, scope)
  claim every test in 0..matrix.columns.size {
    if is_useful(matrix, test, node) { is_useful(matrix, test, scope) }
  }
}

pub proof fn useful_tests_are_in_order(matrix: Matrix, node: Node) {
  claim sets.never_falls(useful_tests(matrix, node).map(test => sets.price_of(matrix, test)))
}

pub proof fn fewer_tests_below(matrix: Matrix, node: Node, scope: Node, f: fn(Int) -> Int) {
  all = range_list(0, matrix.columns.size)

  require is_within(matrix, node, scope) and every test in all { f(test) >= 0 }

  claim useful_tests(matrix, node).sum(f) <= useful_tests(matrix, scope).sum(f)

  useful_below(matrix, node, scope)
  filter_sum(all, test => is_useful(matrix, test, node), f)
  filter_sum(all, test => is_useful(matrix, test, scope), f)
}

// A test is of no more use once it has been answered, and nor is one that's the same.
pub proof fn branch_loses_a_test(
  matrix: Matrix,
  test: Int,
  node: Node,
  part: [Group],
  f: fn(Int) -> Int,
) {
  all = range_list(0, matrix.columns.size)
  next = after(matrix, node, test, part)

  require is_node(matrix, node) and helps(matrix, test, node)
  require parts_of(matrix, test, node.groups).has(part) and every one in all { f(one) >= 0 }

  claim useful_tests(matrix, next).sum(f) + f(first_same(matrix, test, node))
    <= useful_tests(matrix, node).sum(f)

  first = first_same(matrix, test, node)
  part_is_a_branch(matrix, node, test, part)
  if first != test {
    prove is_subset(part, node.groups)
    stays_answered(matrix, test, part, part)
    prove not splits(matrix, first, part)
  }

  useful_below(matrix, next, node)
  lemmas.filter_loses_one(
    all,
    one => is_useful(matrix, one, next),
    one => is_useful(matrix, one, node),
    f,
    first,
  )
}

// If a test is sure, its parts are those of the numbers in its column.
pub proof fn sure_parts_are_parts(matrix: Matrix, test: Int, set: [Group]) {
  outcomes = outcomes_of(matrix, test, set)
  answers = sets.answers(matrix, test, set)

  require 0 <= test < matrix.columns.size and is_sure_for(matrix, test, set)
  require every group in set { group < matrix.weights.size }

  claim outcomes.size == answers.size
    and parts_of(matrix, test, set) == sets.parts_of(matrix, test, set)

  outcomes_match_answers(matrix, test, set, set)
}

proof fn outcomes_match_answers(matrix: Matrix, test: Int, set: [Group], scope: [Group]) {
  outcomes = outcomes_of(matrix, test, set)
  answers = sets.answers(matrix, test, set)

  require 0 <= test < matrix.columns.size and is_sure_for(matrix, test, scope)
  require is_subset(set, scope) and every group in scope { group < matrix.weights.size }

  claim outcomes.size == answers.size and every at, outcome in outcomes {
    every group in scope {
      list_of(matrix, test, group).has(outcome) == (outcome_of(matrix, test, group) == answers[at])
    }
  }

  decreases set.size

  last = set.last() else return
  rest = set[..set.size - 1]
  outcomes_match_answers(matrix, test, rest, scope)
  prove scope.has(last)
  given = list_of(matrix, test, last)[0]
  prove every group in scope {
    list_of(matrix, test, group).has(given)
      == (outcome_of(matrix, test, group) == outcome_of(matrix, test, last))
  }

  earlier = outcomes_of(matrix, test, rest)
  prove earlier.has(given) == sets.answers(matrix, test, rest).has(outcome_of(matrix, test, last))
}

pub proof fn same_are_alike(matrix: Matrix, one: Int, other: Int, set: [Group]) {
  require 0 <= one < matrix.columns.size and 0 <= other < matrix.columns.size
  require is_set(matrix, set) and are_same(matrix, one, other, set)
  claim parts_of(matrix, one, set) == parts_of(matrix, other, set)
  claim are_alike(matrix, one, other, set)

  sure_parts_are_parts(matrix, one, set)
  sure_parts_are_parts(matrix, other, set)
  sets.alike_have_same_digits(matrix, one, other, set)
  (ones, others) = (sets.answers(matrix, one, set), sets.answers(matrix, other, set))
  prove every at, answer in ones {
    sets.giving(matrix, one, set, answer) == sets.giving(matrix, other, set, others[at])
  } by {
    filter_same(
      set,
      group => outcome_of(matrix, one, group) == answer,
      group => outcome_of(matrix, other, group) == others[at],
    )
  }
}

// A group is in as many parts as its list has outcomes.
pub proof fn parts_count_outcomes(matrix: Matrix, test: Int, set: [Group], group: Group) {
  require set.has(group)
  claim parts_of(matrix, test, set).count(part => part.has(group))
    == list_of(matrix, test, group).size

  list = list_of(matrix, test, group)
  outcomes = outcomes_of(matrix, test, set)
  count_same(
    outcomes,
    outcome => giving(matrix, test, set, outcome).has(group),
    outcome => list.has(outcome),
  )
  lemmas.same_members_are_a_permutation(outcomes.filter(outcome => list.has(outcome)), list)
}

pub proof fn alike_split_the_same(
  matrix: Matrix,
  one: Int,
  other: Int,
  set: [Group],
  scope: [Group],
) {
  require 0 <= one < matrix.columns.size and 0 <= other < matrix.columns.size
  require is_set(matrix, scope) and is_subset(set, scope)
  require every part in parts_of(matrix, one, scope) { parts_of(matrix, other, scope).has(part) }
  claim not splits(matrix, one, set) or splits(matrix, other, set)

  splits_if_it_rules_out(matrix, one, set)
  prove every a in set {
    every b in set {
      every outcome in list_of(matrix, one, a) {
        list_of(matrix, one, b).has(outcome) or rules_out(matrix, other, a, b)
      }
    }
  } by {
    part = giving(matrix, one, scope, outcome)
    outcome_has_a_part(matrix, one, scope, a, outcome)
    prove parts_of(matrix, other, scope).has(part)
    outcomes = outcomes_of(matrix, other, scope)
    if outcomes.first_where(its => giving(matrix, other, scope, its) == part) is some(its) {
      prove list_of(matrix, other, a).has(its)
    }
  }
}

pub proof fn outcome_has_a_part(
  matrix: Matrix,
  test: Int,
  set: [Group],
  group: Group,
  outcome: Text,
) {
  part = giving(matrix, test, set, outcome)

  require set.has(group) and list_of(matrix, test, group).has(outcome)

  claim part.has(group) and outcomes_of(matrix, test, set).has(outcome)
  claim parts_of(matrix, test, set).has(part)
}

pub proof fn ways_are_shared(
  columns: [Column],
  asked: [Size],
  more: [Size],
  test: Int,
  group: Int,
) {
  require 0 <= test < columns.size and not is_among(asked, test)
  require ways_for(columns, more, group, test) == 1 and every other in 0..columns.size {
    other == test or ways_for(columns, asked, group, other) == ways_for(columns, more, group, other)
  }

  claim ways(columns, asked, group)
    == columns[test].list_for(group).size * ways(columns, more, group)

  lemmas.product_loses_one(
    range_list(0, columns.size),
    one => ways_for(columns, asked, group, one),
    one => ways_for(columns, more, group, one),
    test,
  )
}

// Each outcome in a group's list gets an equal part of its weight.
pub proof fn weight_is_shared(matrix: Matrix, node: Node, test: Int, part: [Group], group: Group) {
  next = after(matrix, node, test, part)

  require 0 <= test < matrix.columns.size and not is_among(node.asked, test)
  require next.groups.has(group)

  claim weight_at(matrix, node, group)
    == list_of(matrix, test, group).size * weight_at(matrix, next, group)

  ways_are_shared(matrix.columns, node.asked, next.asked, test, group)
}

pub proof fn weight_only_falls(matrix: Matrix, node: Node, group: Group) {
  whole = sets.weight_of(matrix, group)

  require group < matrix.weights.size

  claim weight_at(matrix, node, group) <= whole
  claim whole / ways(matrix.columns, [], group) * ways(matrix.columns, [], group) == whole
  claim if node.asked.size == 0 or matrix.is_sure[group] { weight_at(matrix, node, group) == whole }

  all = range_list(0, matrix.columns.size)
  lemmas.product_le(
    all,
    test => ways_for(matrix.columns, node.asked, group, test),
    test => ways_for(matrix.columns, [], group, test),
  )
  if node.asked.size == 0 or matrix.is_sure[group] {
    lemmas.product_same(
      all,
      test => ways_for(matrix.columns, node.asked, group, test),
      test => ways_for(matrix.columns, [], group, test),
    )
  }
}

pub proof fn weight_fits(matrix: Matrix, node: Node) {
  require is_set(matrix, node.groups)
  claim weight_of(matrix, node) <= matrix.weights.sum() < Int.max_value()

  sets.weights_are_in_order(matrix, node.groups)
  prove every group in node.groups {
    weight_at(matrix, node, group) <= sets.weight_of(matrix, group)
  } by {
    weight_only_falls(matrix, node, group)
  }
}

// Some test tells any two groups apart, unless it has been used up.
pub proof fn a_test_separates(matrix: Matrix, node: Node, a: Group, b: Group) {
  require is_node(matrix, node) and node.groups.has(a) and node.groups.has(b) and a != b
  require node.asked.size == 0 or (matrix.is_sure[a] and matrix.is_sure[b])
  claim not is_leaf(matrix, node)

  test = sets.column_separating(matrix, a, b)
  if node.asked.size > 0 { prove not is_answered(matrix, test, node.groups) }
}

pub proof fn same_branch(matrix: Matrix, test: Int, node: Node, scope: [Group], outcome: Text) {
  branch = branch_for(matrix, test, node, scope, outcome)

  require is_subset(node.groups, scope)

  claim branch.groups == giving(matrix, test, node.groups, outcome)
  claim branch == branch_for(matrix, test, node, node.groups, outcome)
  claim (branch.groups.size > 0) == outcomes_of(matrix, test, node.groups).has(outcome)

  filter_same(
    node.groups,
    group => giving(matrix, test, scope, outcome).has(group),
    group => list_of(matrix, test, group).has(outcome),
  )
  filter_same(
    node.groups,
    group => giving(matrix, test, node.groups, outcome).has(group),
    group => list_of(matrix, test, group).has(outcome),
  )
  same_nodes(matrix, branch, branch_for(matrix, test, node, node.groups, outcome))
}

pub proof fn no_help_leaves_everyone(matrix: Matrix, test: Int, set: [Group]) {
  parts = parts_of(matrix, test, set)

  require is_set(matrix, set) and 0 <= test < matrix.columns.size and not splits(matrix, test, set)

  claim parts.size > 0 and every part in parts { part == set }
  claim every group in set { list_of(matrix, test, group).size == parts.size }

  splits_if_it_rules_out(matrix, test, set)
  prove every outcome in outcomes_of(matrix, test, set) {
    giving(matrix, test, set, outcome) == set
  }

  prove every group in set { list_of(matrix, test, group).size == parts.size } by {
    parts_count_outcomes(matrix, test, set, group)
  }
}

pub proof fn splits_into_two(matrix: Matrix, test: Int, set: [Group]) {
  require is_set(matrix, set) and 0 <= test < matrix.columns.size and splits(matrix, test, set)
  claim outcomes_of(matrix, test, set).size >= 2

  splits_if_it_rules_out(matrix, test, set)
}

pub proof fn ways_after_one_more(columns: [Column], asked: [Size], at: Int, group: Int) {
  require rules.is_ascending(asked) and 0 <= at < asked.size and asked[at] < columns.size
  claim ways(columns, asked[..at], group)
    == columns[asked[at]].list_for(group).size * ways(columns, asked[..at + 1], group)

  ways_are_shared(columns, asked[..at], asked[..at + 1], asked[at], group)
}

pub proof fn is_the_node_after(
  matrix: Matrix,
  node: Node,
  test: Int,
  part: [Group],
  asked: [Size],
) {
  next = after(matrix, node, test, part)

  require next.groups == part and rules.is_ascending(asked)
  require every one in asked { one < matrix.columns.size }
  require every one in asked {
    (one == test or node.asked.has(one)) and not is_sure_for(matrix, one, part)
  }

  require every one in node.asked { asked.has(one) or is_sure_for(matrix, one, part) }
  require is_among(asked, test) or is_sure_for(matrix, test, part)

  claim next.asked == asked

  prove every one in next.asked { asked.has(one) } by { prove is_among(next.asked, one) }
  same_members_sorted(asked, next.asked, (a, b) => a < b)
}

pub proof fn ways_are_a_product(columns: [Column], group: Int) {
  claim ways(columns, [], group) == lemmas.product(columns, column => column.list_for(group).size)

  lemmas.products_match(
    range_list(0, columns.size),
    test => ways_for(columns, [], group, test),
    columns,
    column => column.list_for(group).size,
  )
}
