// Why the tests in the memo make trees that cost no more than it says.

part of search

spec fn best_of(memo: Memo, set: [Group]) -> Int {
  if set.size <= 1 { 0 } else { memo.get(set)?.best else unreachable }
}

// Asking this test, and then following the memo, costs no more than this.
spec fn is_met(goal: Goal, matrix: Matrix, memo: Memo, set: [Group], test: Int, cost: Int) -> Bool {
  opaque
  bests = sets.parts_of(matrix, test, set).map(part => best_of(memo, part))
  costs.question_cost(goal, matrix, test, set) + costs.combined(goal, bests) <= cost
}

spec fn are_met(memo: Memo, parts: [[Group]], known: [Int]) -> Bool {
  parts.size == known.size and every at, part in parts { best_of(memo, part) <= known[at] }
}

spec fn has_tree(goal: Goal, matrix: Matrix, memo: Memo, set: [Group], entry: Entry) -> Bool {
  test = entry.test else return entry.best == unreachable
  0 <= entry.best < unreachable
    and sets.is_useful(matrix, test, set)
    and is_met(goal, matrix, memo, set, test, entry.best)
}

spec fn has_trees(goal: Goal, matrix: Matrix, memo: Memo) -> Bool {
  every set, entry in memo { has_tree(goal, matrix, memo, set, entry) }
}

// No set is lost or moved, none has a worse tree, and those above this size are left alone.
spec fn improves(before: Memo, after: Memo, size: Int) -> Bool {
  before.size <= after.size and every id in 0..before.size {
    after.key_at(id) == before.key_at(id)
      and after.value_at(id).best <= before.value_at(id).best
      and (before.key_at(id).size <= size or after.value_at(id) == before.value_at(id))
  }
}

// The memo has this entry's tree, so it won't be lost if the steps run out.
spec fn is_saved(memo: Memo, id: Int, set: [Group], entry: Entry) -> Bool {
  0 <= id < memo.size
    and memo.key_at(id) == set
    and memo.value_at(id).test == entry.test
    and memo.value_at(id).best == entry.best
}

spec fn is_reset(before: Memo, after: Memo) -> Bool {
  before.size == after.size and every id in 0..before.size {
    entry = before.value_at(id)
    after.key_at(id) == before.key_at(id)
      and after.value_at(id) == Entry { ..entry, pass_floor: entry.floor }
  }
}

spec fn is_no_worse(before: Memo, after: Memo) -> Bool {
  every set, entry in before { after.get(set) is some(now) and now.best <= entry.best }
}

proof fn bests_only_fall(before: Memo, after: Memo, size: Int) {
  require improves(before, after, size)
  claim is_no_worse(before, after)
}

proof fn still_met(
  goal: Goal,
  matrix: Matrix,
  before: Memo,
  after: Memo,
  set: [Group],
  test: Int,
  cost: Int,
) {
  require is_no_worse(before, after) and is_met(goal, matrix, before, set, test, cost)
  claim is_met(goal, matrix, after, set, test, cost)

  parts = sets.parts_of(matrix, test, set)
  costs.combined_is_monotone(
    goal,
    parts.map(part => best_of(after, part)),
    parts.map(part => best_of(before, part)),
  )
}

proof fn tree_stays(
  goal: Goal,
  matrix: Matrix,
  before: Memo,
  after: Memo,
  set: [Group],
  entry: Entry,
) {
  require is_no_worse(before, after) and has_tree(goal, matrix, before, set, entry)
  claim has_tree(goal, matrix, after, set, entry)

  if entry.test is some(test) {
    still_met(goal, matrix, before, after, set, test, entry.best)
  }
}

// Only the entry at `id` is new or changed.
proof fn trees_stay(goal: Goal, matrix: Matrix, before: Memo, after: Memo, id: Int) {
  require has_trees(goal, matrix, before) and 0 <= id < after.size
  require is_no_worse(before, after)
  require every at in 0..after.size {
    at == id or before.get(after.key_at(at)) == after.value_at(at)
  }

  require has_tree(goal, matrix, before, after.key_at(id), after.value_at(id))
  claim has_trees(goal, matrix, after)

  prove every set, entry in after { has_tree(goal, matrix, after, set, entry) } by {
    tree_stays(goal, matrix, before, after, set, entry)
  }
}

proof fn trees_outlast_a_pass(goal: Goal, matrix: Matrix, before: Memo, after: Memo) {
  require has_trees(goal, matrix, before) and is_reset(before, after)
  claim has_trees(goal, matrix, after)

  prove every set, entry in after { has_tree(goal, matrix, after, set, entry) } by {
    tree_stays(goal, matrix, before, after, set, entry)
  }
}

proof fn parts_meet_it(
  goal: Goal,
  matrix: Matrix,
  memo: Memo,
  set: [Group],
  test: Int,
  parts: [[Group]],
  known: [Int],
) {
  require is_permutation(parts, sets.parts_of(matrix, test, set)) and are_met(memo, parts, known)
  claim is_met(
    goal,
    matrix,
    memo,
    set,
    test,
    costs.question_cost(goal, matrix, test, set) + costs.combined(goal, known),
  )

  costs.combined_is_monotone(goal, parts.map(part => best_of(memo, part)), known)
}

proof fn parts_have_trees(goal: Goal, matrix: Matrix, memo: Memo, set: [Group]) {
  test = memo.get(set)?.test else 0

  require has_trees(goal, matrix, memo) and set.size > 1 and best_of(memo, set) < unreachable

  claim every part in sets.parts_of(matrix, test, set) { best_of(memo, part) < unreachable }

  parts = sets.parts_of(matrix, test, set)
  prove is_met(goal, matrix, memo, set, test, best_of(memo, set))
  prove every part in parts { best_of(memo, part) >= 0 }
}

// What a group pays by following the memo's tests.
spec fn memo_price(matrix: Matrix, memo: Memo, set: [Group], group: Group) -> Int {
  opaque

  claim result >= 0 and (set.size > 1 or result == 0)
  decreases set.size

  if set.size <= 1 { return 0 }
  test = memo.get(set)?.test else return 0
  part = sets.part_with(matrix, test, set, group)
  if part.size >= set.size { return 0 }
  sets.price_of(matrix, test) + memo_price(matrix, memo, part, group)
}

proof fn asks_its_best_test(search: Search, problem: Problem, candidates: [Size], column: Int) {
  matrix = search.matrix
  set = sets.set_for(matrix, candidates)

  require search.covers(problem, candidates) and set.size > 1
  require search.memo.get(set)?.test == column and sets.is_useful(matrix, column, set)

  claim 0 <= column < matrix.columns.size
    and problem.tests.get(matrix.columns[column].name) is some(test)
    and search.asks(problem, candidates, test)

  prove 0 <= column < matrix.columns.size and sets.splits(matrix, column, set)
  prove sets.has_the_candidates(matrix, problem) and sets.is_a_test(matrix, problem, column)
  prove sets.has_candidates(matrix, candidates)
  asked = problem.tests[matrix.columns[column].name]
  prove rules.splits(asked, candidates)
  sets.set_for_is_a_set(matrix, candidates)
  parts_have_trees(search.goal, matrix, search.memo, set)
  prove every candidate in candidates {
    part = rules.giving(asked, asked.outcomes.get(candidate) else "", candidates)
    search.covers(problem, part)
      and search.price_for(candidates, candidate) == asked.cost + search.price_for(part, candidate)
  } by {
    group = sets.group_of(matrix, candidate)
    sets.column_splits_the_same(matrix, problem, column, asked, candidates, candidate)
    sets.answer_leaves_a_part(matrix, column, set, group)
  }
}

pub proof fn Search.leaves_are_free(self, problem: Problem, candidates: [Size]) {
  require @covers(problem, candidates) and not rules.any_test_splits(problem, candidates)
  claim every candidate in candidates { @price_for(candidates, candidate) == 0 }

  sets.one_group_if_inseparable(@matrix, problem, @goal, candidates)
}

// The most questions that trees for these sets can have.
spec fn questions_for(waiting: [[Group]]) -> Int {
  claim result >= 0

  waiting.sum(set => max(set.size - 1, 0))
}

proof fn no_test_is_paid_twice(goal: Goal, matrix: Matrix, memo: Memo, set: [Group], group: Group) {
  require has_trees(goal, matrix, memo)
  claim memo_price(matrix, memo, set, group)
    <= costs.path_price(matrix, sets.useful_tests(matrix, set))
  decreases set.size

  test = memo.get(set)?.test else return
  part = sets.part_with(matrix, test, set, group)
  if part.size >= set.size { return }
  prove sets.is_useful(matrix, test, set)
  no_test_is_paid_twice(goal, matrix, memo, part, group)
  sets.part_loses_a_test(matrix, test, set, group, one => sets.price_of(matrix, one))
}

pub proof fn Search.prices_fit(self, problem: Problem, candidates: [Size]) {
  require @covers(problem, candidates)
  claim every candidate in candidates {
    @price_for(candidates, candidate) <= rules.total_cost(problem)
  } by {
    set = sets.set_for(@matrix, candidates)
    no_test_is_paid_twice(@goal, @matrix, @memo, set, sets.group_of(@matrix, candidate))
    costs.useful_tests_cost_less(@matrix, set)
  }
}
