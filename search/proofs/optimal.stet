// Why no tree is cheaper once the search is settled. Its own tree costs no more than the root's
// best, and any other tree is a rival, which costs no less than the root's floor.

part of search

spec fn memo_share(goal: Goal, matrix: Matrix, memo: Memo, set: [Group], group: Group) -> Int {
  claim result >= 0

  costs.charge(goal, memo_price(matrix, memo, set, group), sets.weight_of(matrix, group))
}

spec fn memo_cost(goal: Goal, matrix: Matrix, memo: Memo, set: [Group]) -> Int {
  costs.combined(goal, set.map(group => memo_share(goal, matrix, memo, set, group)))
}

proof fn memo_cost_by_parts(goal: Goal, matrix: Matrix, memo: Memo, set: [Group], test: Int) {
  parts = sets.parts_of(matrix, test, set)

  require sets.is_set(matrix, set) and set.size > 1
  require memo.get(set)?.test == test and sets.splits(matrix, test, set)

  claim memo_cost(goal, matrix, memo, set)
    == costs.question_cost(goal, matrix, test, set)
      + costs.combined(goal, parts.map(part => memo_cost(goal, matrix, memo, part)))

  sets.parts_are_parts(matrix, test, set, parts)

  costs.one_more_question(
    goal,
    matrix,
    test,
    set,
    group => memo_share(goal, matrix, memo, set, group),
    group => memo_share(goal, matrix, memo, sets.part_with(matrix, test, set, group), group),
  )

  costs.combined_by_parts(goal, matrix, test, set, parts, group => {
    memo_share(goal, matrix, memo, sets.part_with(matrix, test, set, group), group)
  })

  prove every part in parts {
    part.map(
      group => memo_share(goal, matrix, memo, sets.part_with(matrix, test, set, group), group)
    ) == part.map(group => memo_share(goal, matrix, memo, part, group))
  }

  prove parts.map(part => memo_cost(goal, matrix, memo, part)) == parts.map(part => {
    costs.combined(goal, part.map(group => {
      memo_share(goal, matrix, memo, sets.part_with(matrix, test, set, group), group)
    }))
  })
}

proof fn best_is_met(goal: Goal, matrix: Matrix, memo: Memo, set: [Group]) {
  require has_trees(goal, matrix, memo)
    and sets.is_set(matrix, set)
    and best_of(memo, set) < unreachable
  claim memo_cost(goal, matrix, memo, set) <= best_of(memo, set)
  decreases set.size

  if set.size == 1 { return }

  test = memo.get(set)?.test else 0
  parts = sets.parts_of(matrix, test, set)
  prove sets.is_useful(matrix, test, set)
    and is_met(goal, matrix, memo, set, test, best_of(memo, set))
  memo_cost_by_parts(goal, matrix, memo, set, test)
  sets.parts_are_parts(matrix, test, set, parts)
  parts_have_trees(goal, matrix, memo, set)
  prove every part in parts { memo_cost(goal, matrix, memo, part) <= best_of(memo, part) } by {
    best_is_met(goal, matrix, memo, part)
  }

  costs.combined_is_monotone(
    goal,
    parts.map(part => memo_cost(goal, matrix, memo, part)),
    parts.map(part => best_of(memo, part)),
  )
}

// The columns of the tests that a candidate is asked.
spec fn path_in(matrix: Matrix, problem: Problem, tree: Tree, candidate: Int) -> [Int] {
  :ask(question) = tree else return []
  test = problem.tests.get(question.test) else return []
  outcome = test.outcomes.get(candidate) else return []
  next = question.branches.get(outcome) else return []
  [sets.column_named(matrix, question.test)] + path_in(matrix, problem, next, candidate)
}

proof fn inseparable_pay_for_one_path(
  goal: Goal,
  matrix: Matrix,
  problem: Problem,
  tree: Tree,
  a: Int,
  b: Int,
) {
  require sets.stands_for(matrix, problem, goal) and rules.are_inseparable(problem, a, b)
  claim rules.cost_for(problem, tree, a)
    == costs.path_price(matrix, path_in(matrix, problem, tree, b))

  :ask(question) = tree else return
  test = problem.tests.get(question.test) else return
  outcome = test.outcomes.get(a) else return
  next = question.branches.get(outcome) else return
  sets.test_has_a_column(matrix, problem, goal, question.test)
  inseparable_pay_for_one_path(goal, matrix, problem, next, a, b)
}

proof fn leaves_tell_apart(
  goal: Goal,
  matrix: Matrix,
  problem: Problem,
  tree: Tree,
  a: Size,
  b: Size,
) {
  require sets.stands_for(matrix, problem, goal)
    and problem.possible.has(a)
    and problem.possible.has(b)
  require rules.leaf_for(problem, tree, a).size > 0 and rules.leaf_for(problem, tree, b).size > 0
  require rules.leaf_for(problem, tree, a) != rules.leaf_for(problem, tree, b)
  claim costs.tells_apart(
    matrix,
    sets.group_of(matrix, a),
    path_in(matrix, problem, tree, a),
    sets.group_of(matrix, b),
    path_in(matrix, problem, tree, b),
  )

  :ask(question) = tree else return
  test = problem.tests.get(question.test) else return
  outcome = test.outcomes.get(a) else return
  next = question.branches.get(outcome) else return
  sets.test_has_a_column(matrix, problem, goal, question.test)
  if test.outcomes.get(b) == outcome { leaves_tell_apart(goal, matrix, problem, next, a, b) }
}

spec fn member_of(matrix: Matrix, problem: Problem, group: Int) -> Size {
  opaque

  claim if sets.has_the_candidates(matrix, problem) and 0 <= group < matrix.weights.size {
    problem.possible.has(result) and sets.group_of(matrix, result) == group
  }

  problem.possible.first_where(candidate => sets.group_of(matrix, candidate) == group) else 0
}

spec fn as_rival(matrix: Matrix, problem: Problem, tree: Tree) -> costs.Rival {
  opaque

  claim every group in 0..matrix.weights.size {
    result.path(group) == path_in(matrix, problem, tree, member_of(matrix, problem, group))
  }

  costs.Rival {
    paths: range_list(0, matrix.weights.size).map(group => {
      path_in(matrix, problem, tree, member_of(matrix, problem, group))
    }),
  }
}

proof fn is_a_rival(goal: Goal, matrix: Matrix, problem: Problem, tree: Tree) {
  root = sets.set_for(matrix, problem.possible)
  rival = as_rival(matrix, problem, tree)

  require sets.stands_for(matrix, problem, goal)
    and rules.identifies(problem, tree, problem.possible)

  claim costs.separates(matrix, rival, root)
  claim every candidate in problem.possible {
    rules.cost_for(problem, tree, candidate)
      == costs.path_price(matrix, rival.path(sets.group_of(matrix, candidate)))
  }

  prove every a in root {
    every b in root {
      a == b or costs.tells_apart(matrix, a, rival.path(a), b, rival.path(b))
    }
  } by {
    one = member_of(matrix, problem, a)
    other = member_of(matrix, problem, b)
    sets.same_group_if_inseparable(matrix, problem, goal, one, other)
    rules.separable_have_other_groups(problem, one, other)
    leaves_tell_apart(goal, matrix, problem, tree, one, other)
  }

  prove every candidate in problem.possible {
    rules.cost_for(problem, tree, candidate)
      == costs.path_price(matrix, rival.path(sets.group_of(matrix, candidate)))
  } by {
    member = member_of(matrix, problem, sets.group_of(matrix, candidate))
    inseparable_pay_for_one_path(goal, matrix, problem, tree, candidate, member)
  }
}

// A tree costs the same whether it's added up by candidates or by groups.
proof fn cost_by_groups(
  goal: Goal,
  matrix: Matrix,
  problem: Problem,
  tree: Tree,
  price: fn(Group) -> Int,
  cost: Int,
) {
  root = sets.set_for(matrix, problem.possible)
  shares = root.map(group => costs.charge(goal, price(group), sets.weight_of(matrix, group)))

  require sets.stands_for(matrix, problem, goal)
  require every candidate in problem.possible {
    rules.cost_for(problem, tree, candidate) == price(sets.group_of(matrix, candidate))
  }

  claim rules.costs_at_least(problem, goal, tree, cost) == (cost <= costs.combined(goal, shares))

  prove sets.has_the_candidates(matrix, problem) and sets.has_the_weights(matrix, problem, goal)
  if goal is :worst_case {
    costs.largest_of(root, group => costs.charge(goal, price(group), sets.weight_of(matrix, group)))
    prove rules.cost_for(problem, tree, problem.possible[0]) >= 0
    return
  }

  prove root.all_distinct(group => group)
  lists.sum_by_key(
    problem.possible,
    candidate => sets.group_of(matrix, candidate),
    root,
    candidate => rules.weight_of(problem, candidate) * rules.cost_for(problem, tree, candidate),
  )

  prove every group in root {
    problem.possible
        .filter(candidate => sets.group_of(matrix, candidate) == group)
        .sum(
          candidate => rules.weight_of(problem, candidate)
            * rules.cost_for(problem, tree, candidate)
        )
      == price(group) * sets.weight_of(matrix, group)
  } by {
    sum_scaled(
      problem.possible.filter(candidate => sets.group_of(matrix, candidate) == group),
      price(group),
      candidate => rules.weight_of(problem, candidate),
      candidate => rules.weight_of(problem, candidate) * rules.cost_for(problem, tree, candidate),
    )
  }
}

pub proof fn Search.tree_is_cheapest(self, problem: Problem, tree: Tree, cost: Int) {
  require @covers(problem, problem.possible) and @starts_from(problem) and @is_settled()
  require every candidate in problem.possible {
    rules.cost_for(problem, tree, candidate) == @price_for(problem.possible, candidate)
  }

  require rules.costs_at_least(problem, @goal, tree, cost)
  claim rules.none_is_cheaper(problem, @goal, cost)

  best_is_met(@goal, @matrix, @memo, @root)
  cost_by_groups(
    @goal,
    @matrix,
    problem,
    tree,
    group => memo_price(@matrix, @memo, @root, group),
    cost,
  )
  prove cost <= memo_cost(@goal, @matrix, @memo, @root)
  floor = if @root.size == 1 { 0 } else { @memo.get(@root)?.floor else 0 }
  prove costs.is_floor(@goal, @matrix, @root, floor) and cost <= floor
  prove every other: Tree {
    if rules.identifies(problem, other, problem.possible) {
      rules.costs_at_least(problem, @goal, other, cost)
    }
  } by {
    rival = as_rival(@matrix, problem, other)
    is_a_rival(@goal, @matrix, problem, other)
    prove floor <= costs.rival_cost(@goal, @matrix, rival, @root)
    unfold costs.rival_cost(@goal, @matrix, rival, @root)
    cost_by_groups(
      @goal,
      @matrix,
      problem,
      other,
      group => costs.path_price(@matrix, rival.path(group)),
      cost,
    )
  }
}
