// Why the floors in the memo are true.

part of search

spec fn has_floors(goal: Goal, matrix: Matrix, width: Int, set: [Group], entry: Entry) -> Bool {
  0 <= entry.floor <= entry.pass_floor
    and costs.is_floor(goal, matrix, set, entry.floor)
    and costs.is_pass_floor(goal, matrix, width, set, entry.pass_floor)
}

spec fn none_costs_less(
  goal: Goal,
  matrix: Matrix,
  set: [Group],
  choices: [Choice],
  floor: Int,
) -> Bool {
  every choice in choices { costs.is_floor_after(goal, matrix, choice.test, set, floor) }
}

proof fn one_more_choice(
  goal: Goal,
  matrix: Matrix,
  set: [Group],
  choices: [Choice],
  at: Int,
  lowest: Int,
  cost: Int,
) {
  require 0 <= at < choices.size and none_costs_less(goal, matrix, set, choices[..at], lowest)
  require costs.is_floor_after(goal, matrix, choices[at].test, set, cost)
  claim none_costs_less(goal, matrix, set, choices[..at + 1], min(lowest, cost))
}

// It's enough to try every choice, or else a free one.
proof fn choices_give_a_floor(
  goal: Goal,
  matrix: Matrix,
  set: [Group],
  unsorted: [Choice],
  choices: [Choice],
  tried: Int,
  floor: Int,
) {
  require sets.is_set(matrix, set) and set.size > 1
  require are_all_choices(matrix, set, unsorted) and is_permutation(choices, unsorted)
  require 0 < tried <= choices.size and (tried == choices.size or choices[0].cost == 0)
  require none_costs_less(goal, matrix, set, choices[..tried], floor)
  claim costs.is_floor(goal, matrix, set, floor)

  if choices[0].cost == 0 {
    // This is why the search may skip the other choices.
    costs.free_test_is_best(goal, matrix, choices[0].test, set, floor)
  } else {
    costs.useful_tests_give_a_floor(goal, matrix, set, floor)
  }
}

// Only a search that has a limit can fail. If it doesn't, it has paid at least this many steps.
spec fn spends(before: Int?, after: Int?, has_failed: Bool, steps: Int) -> Bool {
  was = before else return after is none and not has_failed
  after is some(left) and (has_failed or (left <= was - steps and (left >= 0 or left == was)))
}

spec fn needs_work(memo: Memo, set: [Group], limit: Int) -> Bool {
  memo.get(set) is some(entry) and entry.pass_floor < min(limit, entry.best)
}
