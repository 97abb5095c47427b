// Why the tests in the memo make trees that cost no more than it says.

part of search

spec fn best_of(memo: Memo, set: [Group]) -> Int {
  if set.size <= 1 { 0 } else { memo.get(set)?.best else unreachable }
}

// Asking this test, and then following the memo, costs no more than this.
spec fn is_met(goal: Goal, matrix: Matrix, memo: Memo, set: [Group], test: Int, cost: Int) -> Bool {
  opaque
  bests = sets.parts_of(matrix, test, set).map(part => best_of(memo, part))
  costs.question_cost(goal, matrix, test, set) + costs.combined(goal, bests) <= cost
}

spec fn are_met(memo: Memo, parts: [[Group]], known: [Int]) -> Bool {
  parts.size == known.size and every at, part in parts { best_of(memo, part) <= known[at] }
}

spec fn has_tree(goal: Goal, matrix: Matrix, memo: Memo, set: [Group], entry: Entry) -> Bool {
  test = entry.test else return entry.best == unreachable
  0 <= entry.best < unreachable
    and sets.is_useful(matrix, test, set)
    and is_met(goal, matrix, memo, set, test, entry.best)
}

spec fn has_trees(goal: Goal, matrix: Matrix, memo: Memo) -> Bool {
  every set, entry in memo { has_tree(goal, matrix, memo, set, entry) }
}

// No set is lost or moved, none has a worse tree, and those above this size are left alone.
spec fn improves(before: Memo, after: Memo, size: Int) -> Bool {
  before.size <= after.size and every id in 0..before.size {
    after.key_at(id) == before.key_at(id)
      and after.value_at(id).best <= before.value_at(id).best
      and (before.key_at(id).size <= size or after.value_at(id) == before.value_at(id))
  }
}

// The memo has this entry's tree, so it won't be lost if the steps run out.
spec fn is_saved(memo: Memo, id: Int, set: [Group], entry: Entry) -> Bool {
  0 <= id < memo.size
    and memo.key_at(id) == set
    and memo.value_at(id).test == entry.test
    and memo.value_at(id).best == entry.best
}

spec fn is_reset(before: Memo, after: Memo) -> Bool {
  before.size == after.size and every id in 0..before.size {
    entry = before.value_at(id)
    after.key_at(id) == before.key_at(id)
      and after.value_at(id) == Entry { ..entry, pass_floor: entry.floor }
  }
}

spec fn is_no_worse(before: Memo, after: Memo) -> Bool {
  every set, entry in before { after.get(set) is some(now) and now.best <= entry.best }
}

proof fn bests_only_fall(before: Memo, after: Memo, size: Int) {
  require improves(before, after, size)
  claim is_no_worse(before, after)
}

proof fn still_met(
  goal: Goal,
  matrix: Matrix,
  before: Memo,
  after: Memo,
  set: [Group],
  test: Int,
  cost: Int,
) {
  require is_no_worse(before, after) and is_met(goal, matrix, before, set, test, cost)
  claim is_met(goal, matrix, after, set, test, cost)

  parts = sets.parts_of(matrix, test, set)
  prove every part in parts { best_of(after, part) <= best_of(before, part) }
  costs.combined_is_monotone(
    goal,
    parts.map(part => best_of(after, part)),
    parts.map(part => best_of(before, part)),
  )
}

proof fn tree_stays(
  goal: Goal,
  matrix: Matrix,
  before: Memo,
  after: Memo,
  set: [Group],
  entry: Entry,
) {
  require is_no_worse(before, after) and has_tree(goal, matrix, before, set, entry)
  claim has_tree(goal, matrix, after, set, entry)

  if entry.test is some(test) {
    still_met(goal, matrix, before, after, set, test, entry.best)
  }
}

// Only the entry at `id` is new or changed.
proof fn trees_stay(goal: Goal, matrix: Matrix, before: Memo, after: Memo, id: Int) {
  require has_trees(goal, matrix, before) and 0 <= id < after.size
  require is_no_worse(before, after)
  require every at in 0..after.size {
    at == id or before.get(after.key_at(at)) == after.value_at(at)
  }

  require has_tree(goal, matrix, before, after.key_at(id), after.value_at(id))
  claim has_trees(goal, matrix, after)

  prove every set, entry in after { has_tree(goal, matrix, after, set, entry) } by {
    tree_stays(goal, matrix, before, after, set, entry)
  }
}

proof fn trees_outlast_a_pass(goal: Goal, matrix: Matrix, before: Memo, after: Memo) {
  require has_trees(goal, matrix, before) and is_reset(before, after)
  claim has_trees(goal, matrix, after)

  bests_only_fall(before, after, 1 << 64)
  prove every set, entry in after { has_tree(goal, matrix, after, set, entry) } by {
    prove before.get(set) is some(was) and was.test == entry.test and was.best == entry.best
    tree_stays(goal, matrix, before, after, set, entry)
  }
}

proof fn parts_meet_it(
  goal: Goal,
  matrix: Matrix,
  memo: Memo,
  set: [Group],
  test: Int,
  parts: [[Group]],
  known: [Int],
) {
  require is_permutation(parts, sets.parts_of(matrix, test, set)) and are_met(memo, parts, known)
  claim is_met(
    goal,
    matrix,
    memo,
    set,
    test,
    costs.question_cost(goal, matrix, test, set) + costs.combined(goal, known),
  )

  all = sets.parts_of(matrix, test, set)
  costs.combined_is_monotone(goal, parts.map(part => best_of(memo, part)), known)
  costs.combined_in_any_order(goal, parts, all, part => best_of(memo, part))
}
