// Why the floors in the memo are true.

part of search

spec fn has_floors(goal: Goal, matrix: Matrix, width: Int, node: Node, entry: Entry) -> Bool {
  0 <= entry.floor <= entry.pass_floor
    and costs.is_floor(goal, matrix, node, entry.floor)
    and costs.is_pass_floor(goal, matrix, width, node, entry.pass_floor)
}

spec fn none_costs_less(
  goal: Goal,
  matrix: Matrix,
  node: Node,
  choices: [Choice],
  floor: Int,
) -> Bool {
  every choice in choices { costs.is_floor_after(goal, matrix, choice.test, node, floor) }
}

proof fn first_is_no_repeat(matrix: Matrix, node: Node, choices: [Choice]) {
  require nodes.is_node(matrix, node)
    and are_all_choices(matrix, node, choices)
    and choices.size > 0
  claim not choices[0].repeats

  useful = nodes.useful_tests(matrix, node)
  prove useful[0] == choices[0].test and rules.is_ascending(useful)
  prove every earlier in 0..useful[0] { not nodes.helps(matrix, earlier, node) } by {
    if nodes.helps(matrix, earlier, node) {
      nodes.useful_is_listed(matrix, nodes.first_same(matrix, earlier, node), node)
    }
  }
}

// It's enough to try every choice, or else a free one.
proof fn choices_give_a_floor(
  goal: Goal,
  matrix: Matrix,
  node: Node,
  unsorted: [Choice],
  choices: [Choice],
  tried: Int,
  floor: Int,
) {
  require nodes.is_node(matrix, node) and not nodes.is_leaf(matrix, node)
  require are_all_choices(matrix, node, unsorted)
    and is_permutation(choices, unsorted.filter(choice => not choice.repeats))
  require 0 < tried <= choices.size and (tried == choices.size or choices[0].cost == 0)
  require none_costs_less(goal, matrix, node, choices[..tried], floor)
  claim costs.is_floor(goal, matrix, node, floor)

  if choices[0].cost == 0 {
    // This is why the search may skip the other choices.
    costs.free_test_is_best(goal, matrix, choices[0].test, node, floor)
  } else {
    costs.useful_tests_give_a_floor(goal, matrix, node, floor)
  }
}

// Only a search that has a limit can fail. If it doesn't, it has paid at least this many steps.
spec fn spends(before: Int?, after: Int?, has_failed: Bool, steps: Int) -> Bool {
  was = before else return after is none and not has_failed
  after is some(left) and (has_failed or (left <= was - steps and (left >= 0 or left == was)))
}

spec fn needs_work(memo: Memo, node: Node, limit: Int) -> Bool {
  memo.get(node) is some(entry) and entry.pass_floor < min(limit, entry.best)
}
