// Lemmas for the claims on trees.

part of rules

pub proof fn leaf_is_sound(problem: Problem, names: List<Text>, possible: [Size]) {
  require every _, test in problem.tests { not splits(test, possible) }
  require names == possible.map(candidate => name_of(problem, candidate))
  claim is_sound(problem, :leaf(names), possible)
}

pub proof fn question_is_sound(problem: Problem, question: Question, test: Test, possible: [Size]) {
  require problem.tests.get(question.test) == test and splits(test, possible)
  require every candidate in possible {
    candidate < test.outcomes.size and question.branches.has(test.outcomes[candidate])
  }

  require every outcome, next in question.branches {
    giving(test, outcome, possible).size > 0
      and is_sound(problem, next, giving(test, outcome, possible))
  }

  claim identifies(problem, :ask(question), possible)
  claim asks_nothing_certain(problem, :ask(question), possible)

  prove every candidate in possible {
    leaf_for(problem, :ask(question), candidate) == group_of(problem, candidate, possible)
  } by {
    outcome = test.outcomes[candidate]
    part = giving(test, outcome, possible)
    prove identifies(problem, question.branches[outcome], part)
    inseparable_stay_together(problem, question.test, test, candidate, possible)
  }
}

proof fn inseparable_stay_together(
  problem: Problem,
  name: Text,
  test: Test,
  candidate: Size,
  possible: [Size],
) {
  require problem.tests.get(name) == test and candidate < test.outcomes.size
  claim giving(test, test.outcomes[candidate], possible)
      .filter(other => are_inseparable(problem, candidate, other))
    == possible.filter(other => are_inseparable(problem, candidate, other))
}

// The leaves of a sound tree are exactly the groups of inseparable candidates.
pub proof fn leaves_are_groups(problem: Problem, tree: Tree, possible: [Size]) {
  require is_sound(problem, tree, possible) and possible.size > 0
  claim every candidate in possible {
    group_of(problem, candidate, possible).size == 0
      or has_leaf(tree, group_of(problem, candidate, possible))
  } by {
    reaches_a_leaf(problem, tree, candidate)
  }

  claim every names: List<Text> {
    if has_leaf(tree, names) {
      any candidate in possible { names == group_of(problem, candidate, possible) }
    }
  } by {
    leaf_is_reached(problem, tree, possible, names)
  }
}

proof fn reaches_a_leaf(problem: Problem, tree: Tree, candidate: Int) {
  claim leaf_for(problem, tree, candidate).size == 0
    or has_leaf(tree, leaf_for(problem, tree, candidate))
}

proof fn leaf_is_reached(problem: Problem, tree: Tree, possible: [Size], names: [Text]) {
  require asks_nothing_certain(problem, tree, possible) and possible.size > 0
  require has_leaf(tree, names)
  claim any candidate in possible { leaf_for(problem, tree, candidate) == names }

  match tree {
    :leaf(_) => prove leaf_for(problem, tree, possible[0]) == names
    :ask(question) => {
      test = problem.tests[question.test]
      prove every outcome, next in question.branches {
        if has_leaf(next, names) {
          any candidate in possible { leaf_for(problem, tree, candidate) == names }
        }
      } by {
        part = giving(test, outcome, possible)
        leaf_is_reached(problem, next, part, names)
      }
    }
  }
}
