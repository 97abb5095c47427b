// Why asking a test does the same in the matrix as it does in the problem.

part of places

pub proof fn root_is_the_start(matrix: Matrix, problem: Problem, goal: Goal, root: Node) {
  place = start(problem)

  require sets.stands_for(matrix, problem, goal) and root.asked.size == 0
  require sets.is_set(matrix, root.groups)
    and sets.is_set_for(matrix, problem.possible, root.groups)

  claim is_at(matrix, problem, goal, root, place)

  prove sets.has_the_weights(matrix, problem, goal)
  prove every group in root.groups {
    nodes.weight_at(matrix, root, group) == sets.weight_of(matrix, group)
  }

  prove has_the_candidates(matrix, problem, root, place)
  prove goal is :worst_case or has_the_weights(matrix, problem, root, place)
}

pub proof fn same_candidates(
  matrix: Matrix,
  problem: Problem,
  goal: Goal,
  node: Node,
  place: Place,
) {
  require sets.stands_for(matrix, problem, goal) and sets.is_set(matrix, node.groups)
  require has_the_candidates(matrix, problem, node, place)
  claim place.possible.size > 0 and sets.has_candidates(matrix, place.possible)
  claim sets.is_set_for(matrix, place.possible, node.groups)
  claim every one in place.possible { problem.possible.has(one) and one < problem.candidates.size }

  unfold has_the_candidates(matrix, problem, node, place)
  prove every group in node.groups {
    any one in place.possible { group_of(matrix, one) == group }
  } by {
    prove any one in problem.possible { group_of(matrix, one) == Int(group) }
  }

  prove node.groups.has(node.groups[0])
}

pub proof fn same_lists(matrix: Matrix, problem: Problem, goal: Goal, test: Int, candidate: Size) {
  name = name_of(matrix, test)
  list = nodes.list_of(matrix, test, group_of(matrix, candidate))
  given = rules.could_give(problem, name, candidate)

  require sets.stands_for(matrix, problem, goal) and 0 <= test < matrix.columns.size
  require problem.possible.has(candidate)

  claim problem.tests.has(name) and rules.price_of(problem, name) == sets.price_of(matrix, test)
  claim list.size == given.size and given.all_distinct(outcome => outcome)
  claim every outcome in list { given.has(outcome) }
  claim every outcome in given { list.has(outcome) }

  prove is_permutation(list, given)
}

// The lists of a place's candidates are those of their groups.
spec fn have_same_lists(matrix: Matrix, problem: Problem, test: Int, possible: [Size]) -> Bool {
  every one in possible {
    list = nodes.list_of(matrix, test, group_of(matrix, one))
    given = rules.could_give(problem, name_of(matrix, test), one)
    list.size == given.size
      and given.all_distinct(outcome => outcome)
      and (every outcome in list { given.has(outcome) })
      and every outcome in given { list.has(outcome) }
  }
}

proof fn all_have_same_lists(
  matrix: Matrix,
  problem: Problem,
  goal: Goal,
  test: Int,
  possible: [Size],
) {
  require sets.stands_for(matrix, problem, goal) and 0 <= test < matrix.columns.size
  require every one in possible { problem.possible.has(one) }
  claim have_same_lists(matrix, problem, test, possible)
  claim problem.tests.has(name_of(matrix, test))
    and rules.price_of(problem, name_of(matrix, test)) == sets.price_of(matrix, test)

  prove every one in possible {
    list = nodes.list_of(matrix, test, group_of(matrix, one))
    given = rules.could_give(problem, name_of(matrix, test), one)
    list.size == given.size
      and given.all_distinct(outcome => outcome)
      and (every outcome in list { given.has(outcome) })
      and every outcome in given { list.has(outcome) }
  } by {
    same_lists(matrix, problem, goal, test, one)
  }
}

proof fn same_splits(matrix: Matrix, problem: Problem, test: Int, set: [Group], possible: [Size]) {
  name = name_of(matrix, test)

  require 0 <= test < matrix.columns.size
    and sets.is_set(matrix, set)
    and sets.is_set_for(matrix, possible, set)
  require have_same_lists(matrix, problem, test, possible)

  claim rules.helps(problem, name, possible) == sets.splits(matrix, test, set)
  claim rules.is_sure_for(problem, name, possible) == nodes.is_sure_for(matrix, test, set)

  nodes.splits_if_it_rules_out(matrix, test, set)
  prove every a in possible {
    every b in possible {
      nodes.rules_out(matrix, test, group_of(matrix, a), group_of(matrix, b))
        == rules.rules_out(problem, name, a, b)
    }
  }
}

pub proof fn same_tests(
  matrix: Matrix,
  problem: Problem,
  goal: Goal,
  node: Node,
  place: Place,
  test: Int,
) {
  name = name_of(matrix, test)

  require is_at(matrix, problem, goal, node, place) and 0 <= test < matrix.columns.size

  claim problem.tests.has(name) and rules.price_of(problem, name) == sets.price_of(matrix, test)
  claim nodes.helps(matrix, test, node)
    == (not place.asked.has(name) and rules.helps(problem, name, place.possible))
  claim costs.can_ask(matrix, test, node)
    == (not place.asked.has(name) or rules.is_sure_for(problem, name, place.possible))

  same_candidates(matrix, problem, goal, node, place)
  all_have_same_lists(matrix, problem, goal, test, place.possible)
  same_splits(matrix, problem, test, node.groups, place.possible)
}

pub proof fn same_leaves(matrix: Matrix, problem: Problem, goal: Goal, node: Node, place: Place) {
  require is_at(matrix, problem, goal, node, place)
  claim nodes.is_leaf(matrix, node) == rules.is_finished(problem, place.possible, place.asked)

  if nodes.helpful_tests(matrix, node).first() is some(test) {
    same_tests(matrix, problem, goal, node, place, test)
    return
  }

  prove every name, _ in problem.tests {
    place.asked.has(name) or not rules.helps(problem, name, place.possible)
  } by {
    same_tests(matrix, problem, goal, node, place, sets.column_named(matrix, name))
  }
}

pub proof fn same_outcomes(
  matrix: Matrix,
  problem: Problem,
  goal: Goal,
  node: Node,
  place: Place,
  test: Int,
) {
  name = name_of(matrix, test)
  outcomes = outcomes_of(matrix, test, node.groups)

  require is_at(matrix, problem, goal, node, place) and 0 <= test < matrix.columns.size

  claim every one in place.possible {
    rules.could_give(problem, name, one).all_distinct(outcome => outcome)
      and every outcome in rules.could_give(problem, name, one) { outcomes.has(outcome) }
  }

  claim every outcome in outcomes {
    any one in place.possible { rules.could_give(problem, name, one).has(outcome) }
  }

  same_candidates(matrix, problem, goal, node, place)
  all_have_same_lists(matrix, problem, goal, test, place.possible)
}

pub proof fn answer_leads_on(
  matrix: Matrix,
  problem: Problem,
  goal: Goal,
  node: Node,
  place: Place,
  test: Int,
  outcome: Text,
) {
  part = nodes.giving(matrix, test, node.groups, outcome)
  branch = branch_for(matrix, test, node, node.groups, outcome)
  next = place.answered(problem, name_of(matrix, test), outcome)

  require is_at(matrix, problem, goal, node, place) and costs.can_ask(matrix, test, node)
  require outcomes_of(matrix, test, node.groups).has(outcome)

  claim is_at(matrix, problem, goal, branch, next)
  claim nodes.parts_of(matrix, test, node.groups).has(part) and branch.groups == part

  nodes.part_is_a_branch(matrix, node, test, part)
  candidates_lead_on(matrix, problem, goal, node, place, test, outcome)
  answers_lead_on(matrix, problem, goal, node, place, test, outcome)
  if goal is :average { weights_lead_on(matrix, problem, node, place, test, outcome) }
}

proof fn candidates_lead_on(
  matrix: Matrix,
  problem: Problem,
  goal: Goal,
  node: Node,
  place: Place,
  test: Int,
  outcome: Text,
) {
  branch = branch_for(matrix, test, node, node.groups, outcome)
  name = name_of(matrix, test)

  require sets.stands_for(matrix, problem, goal) and 0 <= test < matrix.columns.size
  require has_the_candidates(matrix, problem, node, place)

  claim has_the_candidates(matrix, problem, branch, place.answered(problem, name, outcome))

  all_have_same_lists(matrix, problem, goal, test, problem.possible)
  lemmas.filter_twice(
    problem.possible,
    one => node.groups.has(group_of(matrix, one)),
    one => rules.could_give(problem, name, one).has(outcome),
    one => branch.groups.has(group_of(matrix, one)),
  )
}

proof fn answers_lead_on(
  matrix: Matrix,
  problem: Problem,
  goal: Goal,
  node: Node,
  place: Place,
  test: Int,
  outcome: Text,
) {
  branch = branch_for(matrix, test, node, node.groups, outcome)
  name = name_of(matrix, test)

  require sets.stands_for(matrix, problem, goal) and 0 <= test < matrix.columns.size
  require has_the_answers(matrix, node, place) and nodes.is_answered(matrix, test, branch.groups)

  claim has_the_answers(matrix, branch, place.answered(problem, name, outcome))

  prove every other in 0..matrix.columns.size {
    if (place.asked + [name]).has(name_of(matrix, other)) {
      nodes.is_answered(matrix, other, branch.groups)
        and is_among(branch.asked, other) != nodes.is_sure_for(matrix, other, branch.groups)
    } else {
      not is_among(branch.asked, other)
    }
  } by {
    if place.asked.has(name_of(matrix, other)) {
      nodes.stays_answered(matrix, other, branch.groups, node.groups)
    }
  }
}

proof fn weights_lead_on(
  matrix: Matrix,
  problem: Problem,
  node: Node,
  place: Place,
  test: Int,
  outcome: Text,
) {
  branch = branch_for(matrix, test, node, node.groups, outcome)
  name = name_of(matrix, test)

  require is_at(matrix, problem, :average, node, place) and costs.can_ask(matrix, test, node)

  claim has_the_weights(matrix, problem, branch, place.answered(problem, name, outcome))

  same_tests(matrix, problem, :average, node, place, test)
  asked = place.asked + [name]
  prove every group in branch.groups {
    nodes.weight_at(matrix, branch, group)
      == sets.members(matrix, problem, group).sum(one => rules.weight_after(problem, asked, one))
  } by {
    size = nodes.list_of(matrix, test, group).size
    members = sets.members(matrix, problem, group)
    prove node.groups.has(group)
    prove every one in members {
      rules.weight_after(problem, place.asked, one)
        == size * rules.weight_after(problem, asked, one)
    } by {
      prove place.possible.has(one)
      same_lists(matrix, problem, :average, test, one)
      rules.weight_is_shared(problem, place.asked, name, one)
    }

    sum_scaled(
      members,
      size,
      one => rules.weight_after(problem, asked, one),
      one => rules.weight_after(problem, place.asked, one),
    )
    nodes.weight_is_shared(
      matrix,
      node,
      test,
      nodes.giving(matrix, test, node.groups, outcome),
      group,
    )
    prove nodes.weight_at(matrix, node, group)
      == members.sum(one => rules.weight_after(problem, place.asked, one))
  }
}

proof fn same_weight(matrix: Matrix, problem: Problem, node: Node, place: Place) {
  require is_at(matrix, problem, :average, node, place)
  claim nodes.weight_of(matrix, node)
    == place.possible.sum(one => rules.weight_after(problem, place.asked, one))

  unfold has_the_candidates(matrix, problem, node, place)
  unfold has_the_weights(matrix, problem, node, place)
  prove node.groups.all_distinct(group => group)
  prove every group in node.groups {
    place.possible.filter(one => group_of(matrix, one) == group)
      == sets.members(matrix, problem, group)
  } by {
    lemmas.filter_twice(
      problem.possible,
      one => node.groups.has(group_of(matrix, one)),
      one => group_of(matrix, one) == group,
      one => group_of(matrix, one) == group,
    )
  }

  lemmas.sum_by_key(
    place.possible,
    one => group_of(matrix, one),
    node.groups,
    one => rules.weight_after(problem, place.asked, one),
  )
}

spec fn share_below(
  problem: Problem,
  goal: Goal,
  question: Question,
  outcome: Text,
  candidate: Int,
  asked: [Text],
) -> Int {
  next = question.branches.get(outcome) else return 0
  share(problem, goal, next, candidate, asked + [question.test])
}

spec fn rest_for(
  problem: Problem,
  goal: Goal,
  question: Question,
  candidate: Int,
  asked: [Text],
) -> Int {
  outcomes = rules.could_give(problem, question.test, candidate)
  combined(
    goal,
    outcomes.map(outcome => share_below(problem, goal, question, outcome, candidate, asked)),
  )
}

proof fn share_of_a_question(
  problem: Problem,
  goal: Goal,
  question: Question,
  candidate: Int,
  asked: [Text],
) {
  claim rest_for(problem, goal, question, candidate, asked) >= 0
  claim share(problem, goal, :ask(question), candidate, asked)
    == charge(
      goal,
      rules.price_of(problem, question.test),
      rules.weight_after(problem, asked, candidate),
    ) + rest_for(problem, goal, question, candidate, asked)

  outcomes = rules.could_give(problem, question.test, candidate)
  if goal is :average {
    rules.nothing_is_paid_back(problem, :ask(question), candidate, asked)
    sum_same(
      outcomes,
      outcome => share_below(problem, goal, question, outcome, candidate, asked),
      outcome => rules.paid_below(problem, question, outcome, candidate, asked),
    )
  } else {
    map_same(
      outcomes,
      outcome => share_below(problem, goal, question, outcome, candidate, asked),
      outcome => rules.cost_below(problem, question, outcome, candidate),
    )
  }
}

// A tree costs what its first question does, and then its branches.
pub proof fn cost_of_a_question(
  matrix: Matrix,
  problem: Problem,
  goal: Goal,
  node: Node,
  place: Place,
  test: Int,
  question: Question,
) {
  outcomes = outcomes_of(matrix, test, node.groups)

  require is_at(matrix, problem, goal, node, place) and 0 <= test < matrix.columns.size
  require question.test == name_of(matrix, test)
    and every outcome in outcomes { question.branches.has(outcome) }

  claim tree_cost(problem, goal, :ask(question), place)
    == costs.question_cost(goal, matrix, test, node) + combined(
      goal,
      outcomes.map(outcome => branch_cost(problem, goal, question, outcome, place)),
    )

  price = sets.price_of(matrix, test)
  same_candidates(matrix, problem, goal, node, place)
  prove every one in place.possible {
    rest_for(problem, goal, question, one, place.asked) >= 0
      and share(problem, goal, :ask(question), one, place.asked)
        == charge(goal, price, rules.weight_after(problem, place.asked, one))
          + rest_for(problem, goal, question, one, place.asked)
  } by {
    share_of_a_question(problem, goal, question, one, place.asked)
  }

  costs.all_pay(
    goal,
    place.possible,
    price,
    one => rules.weight_after(problem, place.asked, one),
    one => rest_for(problem, goal, question, one, place.asked),
    one => share(problem, goal, :ask(question), one, place.asked),
  )
  if goal is :average { same_weight(matrix, problem, node, place) }
  same_outcomes(matrix, problem, goal, node, place, test)
  rests_are_branches(problem, goal, place, question, outcomes)
}

proof fn rests_are_branches(
  problem: Problem,
  goal: Goal,
  place: Place,
  question: Question,
  outcomes: [Text],
) {
  require outcomes.all_distinct(outcome => outcome)
    and every outcome in outcomes { question.branches.has(outcome) }
  require every one in place.possible {
    rules.could_give(problem, question.test, one).all_distinct(outcome => outcome)
      and every outcome in rules.could_give(problem, question.test, one) { outcomes.has(outcome) }
  }

  claim combined(
    goal,
    place.possible.map(one => rest_for(problem, goal, question, one, place.asked)),
  ) == combined(goal, outcomes.map(outcome => branch_cost(problem, goal, question, outcome, place)))

  costs.combined_by_outcomes(
    goal,
    place.possible,
    one => rules.could_give(problem, question.test, one),
    outcomes,
    (one, outcome) => share_below(problem, goal, question, outcome, one, place.asked),
    one => rest_for(problem, goal, question, one, place.asked),
    outcome => branch_cost(problem, goal, question, outcome, place),
  )
}

pub proof fn leaves_are_free(problem: Problem, goal: Goal, tree: Tree, place: Place) {
  require tree is :leaf(_)
  claim tree_cost(problem, goal, tree, place) == 0

  prove every one in place.possible { share(problem, goal, tree, one, place.asked) == 0 }
}
