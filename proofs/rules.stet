// Lemmas for the claims on trees.

part of rules

pub proof fn leaf_is_sound(problem: Problem, names: List<Text>, possible: [Size]) {
  require every _, test in problem.tests { not splits(test, possible) }
  require names == possible.map(candidate => name_of(problem, candidate))
  claim is_sound(problem, :leaf(names), possible)
}

pub proof fn question_is_sound(problem: Problem, question: Question, test: Test, possible: [Size]) {
  require problem.tests.get(question.test) == test and splits(test, possible)
  require every candidate in possible {
    candidate < test.outcomes.size and question.branches.has(test.outcomes[candidate])
  }

  require every outcome, next in question.branches {
    giving(test, outcome, possible).size > 0
      and is_sound(problem, next, giving(test, outcome, possible))
  }

  claim identifies(problem, :ask(question), possible)
  claim asks_nothing_certain(problem, :ask(question), possible)

  prove every candidate in possible {
    leaf_for(problem, :ask(question), candidate) == group_of(problem, candidate, possible)
  } by {
    outcome = test.outcomes[candidate]
    part = giving(test, outcome, possible)
    prove identifies(problem, question.branches[outcome], part)
    inseparable_stay_together(problem, question.test, test, candidate, possible)
  }
}

proof fn inseparable_stay_together(
  problem: Problem,
  name: Text,
  test: Test,
  candidate: Size,
  possible: [Size],
) {
  require problem.tests.get(name) == test and candidate < test.outcomes.size
  claim giving(test, test.outcomes[candidate], possible)
      .filter(other => are_inseparable(problem, candidate, other))
    == possible.filter(other => are_inseparable(problem, candidate, other))
}

// The leaves of a sound tree are exactly the groups of inseparable candidates.
pub proof fn leaves_are_groups(problem: Problem, tree: Tree, possible: [Size]) {
  require is_sound(problem, tree, possible) and possible.size > 0
  claim every candidate in possible {
    group_of(problem, candidate, possible).size == 0
      or has_leaf(tree, group_of(problem, candidate, possible))
  } by {
    reaches_a_leaf(problem, tree, candidate)
  }

  claim every names: List<Text> {
    if has_leaf(tree, names) {
      any candidate in possible { names == group_of(problem, candidate, possible) }
    }
  } by {
    leaf_is_reached(problem, tree, possible, names)
  }
}

proof fn reaches_a_leaf(problem: Problem, tree: Tree, candidate: Int) {
  claim leaf_for(problem, tree, candidate).size == 0
    or has_leaf(tree, leaf_for(problem, tree, candidate))
}

proof fn leaf_is_reached(problem: Problem, tree: Tree, possible: [Size], names: [Text]) {
  require asks_nothing_certain(problem, tree, possible) and possible.size > 0
  require has_leaf(tree, names)
  claim any candidate in possible { leaf_for(problem, tree, candidate) == names }

  match tree {
    :leaf(_) => prove leaf_for(problem, tree, possible[0]) == names
    :ask(question) => {
      test = problem.tests[question.test]
      prove every outcome, next in question.branches {
        if has_leaf(next, names) {
          any candidate in possible { leaf_for(problem, tree, candidate) == names }
        }
      } by {
        part = giving(test, outcome, possible)
        leaf_is_reached(problem, next, part, names)
      }
    }
  }
}

pub spec fn most_for(problem: Problem, candidate: Int) -> Int {
  max(problem.candidates.get(candidate)?.weight else 0, 1)
}

pub proof fn subset_is_lighter(problem: Problem, subset: [Size], end: Int) {
  require 0 <= end <= problem.candidates.size
  require is_ascending(subset) and every candidate in subset { candidate < end }
  claim subset.sum(one => most_for(problem, one)) <= most_weight(problem.candidates[..end])
  decreases end

  if end == 0 { return }
  if subset.last() == end - 1 {
    subset_is_lighter(problem, subset[..subset.size - 1], end - 1)
  } else {
    subset_is_lighter(problem, subset, end - 1)
  }
}

// A plan's totals fit in an Int, however many of the candidates they're for.
pub proof fn totals_fit(problem: Problem, tree: Tree, end: Int) {
  done = problem.possible[..end]

  require 0 <= end <= problem.possible.size
  require every candidate in problem.possible {
    cost_for(problem, tree, candidate) <= total_cost(problem)
  }

  claim 0 <= done.sum(one => weight_of(problem, one)) < Int.max_value()
  claim 0
    <= done.sum(one => weight_of(problem, one) * cost_for(problem, tree, one))
    < Int.max_value()
  claim total_cost(problem) < Int.max_value()

  most = max(total_cost(problem), 1)
  subset_is_lighter(problem, done, problem.candidates.size)

  weight = done.sum(one => weight_of(problem, one))
  prove 0 <= weight <= most_weight(problem.candidates) and most_weight(problem.candidates) >= 1
  sum_le(
    done,
    one => weight_of(problem, one) * cost_for(problem, tree, one),
    one => most * weight_of(problem, one),
  )
  prove most * weight <= most * most_weight(problem.candidates) < Int.max_value()
}

pub proof fn separable_have_other_groups(problem: Problem, a: Size, b: Size) {
  group_a = group_of(problem, a, problem.possible)
  group_b = group_of(problem, b, problem.possible)

  require problem.possible.has(a) and problem.possible.has(b) and not are_inseparable(problem, a, b)

  claim group_a.size > 0 and group_b.size > 0 and group_a != group_b

  prove group_b.has(name_of(problem, b))
}
