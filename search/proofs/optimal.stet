// Why no tree is cheaper once the search is settled. Its own tree costs no more than the root's
// best, and any other tree costs no less than the root's least, which is at or above its floor.

part of search

pub proof fn Search.leaf_is_met(self, problem: Problem, node: Node, place: Place, tree: Tree) {
  require @covers(problem, node, place) and nodes.is_leaf(@matrix, node) and tree is :leaf(_)
  claim rules.is_finished(problem, place.possible, place.asked)
    and @is_met_by(problem, tree, node, place)

  places.same_leaves(@matrix, problem, @goal, node, place)
  places.leaves_are_free(problem, @goal, tree, place)
}

pub proof fn Search.covers_a_branch(
  self,
  problem: Problem,
  node: Node,
  place: Place,
  test: Int,
  outcome: Text,
) {
  part = nodes.giving(@matrix, test, node.groups, outcome)
  branch = nodes.after(@matrix, node, test, part)
  next = place.answered(problem, places.name_of(@matrix, test), outcome)

  require @covers(problem, node, place) and @asks(node, test) and next.possible.size > 0

  claim @covers(problem, branch, next) and nodes.rank(@matrix, branch) < nodes.rank(@matrix, node)
  claim nodes.parts_of(@matrix, test, node.groups).has(part)
  claim sets.has_candidates(@matrix, next.possible) and sets.set_for(@matrix, next.possible) == part

  places.same_outcomes(@matrix, problem, @goal, node, place, test)
  places.answer_leads_on(@matrix, problem, @goal, node, place, test, outcome)
  nodes.part_is_a_branch(@matrix, node, test, part)
  places.same_candidates(@matrix, problem, @goal, branch, next)
  sets.is_the_set_for(@matrix, next.possible, part)
  parts_have_trees(@goal, @matrix, @memo, node)
  if nodes.parts_of(@matrix, test, node.groups).find(part) is some(at) {
    prove nodes.branches_of(@matrix, test, node)[at] == branch
  }
}

pub proof fn Search.question_is_met(
  self,
  problem: Problem,
  node: Node,
  place: Place,
  test: Int,
  question: Question,
) {
  require @covers(problem, node, place) and @asks(node, test)
  require question.test == places.name_of(@matrix, test)
    and rules.has_branches(problem, question, place.possible)
  require every outcome, next in question.branches {
    @is_met_by(
      problem,
      next,
      nodes.branch_for(@matrix, test, node, node.groups, outcome),
      place.answered(problem, question.test, outcome),
    )
  }

  claim @is_met_by(problem, :ask(question), node, place)

  outcomes = nodes.outcomes_of(@matrix, test, node.groups)
  places.same_outcomes(@matrix, problem, @goal, node, place, test)
  places.cost_of_a_question(@matrix, problem, @goal, node, place, test, question)
  costs.combined_le(
    @goal,
    outcomes,
    outcome => places.branch_cost(problem, @goal, question, outcome, place),
    outcome => best_of(@matrix, @memo, nodes.branch_for(@matrix, test, node, node.groups, outcome)),
  )
  prove nodes.branches_of(@matrix, test, node).map(branch => best_of(@matrix, @memo, branch))
    == outcomes.map(
      outcome => best_of(
        @matrix,
        @memo,
        nodes.branch_for(@matrix, test, node, node.groups, outcome),
      )
    )
  prove is_met(@goal, @matrix, @memo, node, test, best_of(@matrix, @memo, node))
}

proof fn no_tree_is_below_least(
  goal: Goal,
  matrix: Matrix,
  problem: Problem,
  tree: Tree,
  node: Node,
  place: Place,
) {
  require places.is_at(matrix, problem, goal, node, place)
  require rules.identifies(problem, tree, place.possible, place.asked)
  claim costs.least(goal, matrix, node) <= places.tree_cost(problem, goal, tree, place)

  match tree {
    :leaf(_) => {
      places.same_leaves(matrix, problem, goal, node, place)
      places.leaves_are_free(problem, goal, tree, place)
    }
    :ask(question) => {
      test = sets.column_named(matrix, question.test)
      outcomes = nodes.outcomes_of(matrix, test, node.groups)
      sets.test_has_a_column(matrix, problem, goal, question.test)
      places.same_tests(matrix, problem, goal, node, place, test)
      places.same_outcomes(matrix, problem, goal, node, place, test)
      prove every outcome in outcomes {
        costs.least(goal, matrix, nodes.branch_for(matrix, test, node, node.groups, outcome))
          <= places.branch_cost(problem, goal, question, outcome, place)
      } by {
        branch = nodes.branch_for(matrix, test, node, node.groups, outcome)
        next = place.answered(problem, question.test, outcome)
        places.answer_leads_on(matrix, problem, goal, node, place, test, outcome)
        if question.branches.get(outcome) is some(below) {
          no_tree_is_below_least(goal, matrix, problem, below, branch, next)
        }
      }

      places.cost_of_a_question(matrix, problem, goal, node, place, test, question)
      costs.combined_le(
        goal,
        outcomes,
        outcome => costs.least(
          goal,
          matrix,
          nodes.branch_for(matrix, test, node, node.groups, outcome),
        ),
        outcome => places.branch_cost(problem, goal, question, outcome, place),
      )
      prove nodes.branches_of(matrix, test, node).map(branch => costs.least(goal, matrix, branch))
        == outcomes.map(
          outcome => costs.least(
            goal,
            matrix,
            nodes.branch_for(matrix, test, node, node.groups, outcome),
          )
        )
      costs.no_start_is_cheaper(goal, matrix, test, node)
    }
  }
}

proof fn cost_at_the_start(goal: Goal, problem: Problem, tree: Tree, cost: Int) {
  claim rules.costs_at_least(problem, goal, tree, cost)
    == (cost <= places.tree_cost(problem, goal, tree, places.start(problem)))

  if goal is :average {
    sum_same(
      problem.possible,
      one => places.share(problem, goal, tree, one, []),
      one => rules.paid_by(problem, tree, one, []),
    )
  } else {
    prove every one in problem.possible {
      places.share(problem, goal, tree, one, []) == rules.cost_for(problem, tree, one)
    }
  }
}

pub proof fn Search.tree_is_cheapest(self, problem: Problem, tree: Tree, cost: Int) {
  start = places.start(problem)

  require @covers(problem, @root, start)
    and @is_settled()
    and @is_met_by(problem, tree, @root, start)
  require rules.costs_at_least(problem, @goal, tree, cost)

  claim rules.none_is_cheaper(problem, @goal, cost)

  cost_at_the_start(@goal, problem, tree, cost)
  prove cost <= costs.least(@goal, @matrix, @root)
  prove every other: Tree {
    if rules.identifies(problem, other, problem.possible, []) {
      rules.costs_at_least(problem, @goal, other, cost)
    }
  } by {
    no_tree_is_below_least(@goal, @matrix, problem, other, @root, start)
  }
}
