// Lemmas for the claims on trees.

part of rules

// Whichever way a candidate answers, its leaf has just those who could have answered in that way.
pub proof fn leaf_is_exact(
  problem: Problem,
  tree: Tree,
  possible: [Size],
  asked: [Text],
  candidate: Size,
  answers: Map<Text, Text>,
) {
  require identifies(problem, tree, possible, asked)
  require possible.has(candidate) and could_answer(problem, candidate, answers)
  require every name in asked {
    answers.get(name) is some(outcome)
      and every one in possible { could_give(problem, name, one).has(outcome) }
  }

  claim leaf_for(tree, answers) == matching(problem, answers, possible)

  match tree {
    :leaf(_) => {
      prove every one in possible { could_answer(problem, one, answers) } by {
        prove every name, _ in problem.tests {
          asked.has(name) or not rules_out(problem, name, candidate, one)
        }
      }
    }
    :ask(question) => {
      name = question.test
      outcome = answers.get(name) else ""
      part = giving(problem, name, outcome, possible)
      prove part.has(candidate) and question.branches.has(outcome)
      if question.branches.get(outcome) is some(next) {
        leaf_is_exact(problem, next, part, asked + [name], candidate, answers)
      }

      lemmas.filter_twice(
        possible,
        one => could_give(problem, name, one).has(outcome),
        one => could_answer(problem, one, answers),
        one => could_answer(problem, one, answers),
      )
    }
  }
}

pub proof fn sound_can_be_followed(
  problem: Problem,
  tree: Tree,
  possible: [Size],
  asked: [Text],
  candidate: Size,
) {
  require is_sound(problem, tree, possible, asked) and possible.has(candidate)
  claim can_follow(problem, tree, candidate, asked)

  :ask(question) = tree else return
  name = question.test
  prove every outcome, next in question.branches {
    if could_give(problem, name, candidate).has(outcome) {
      can_follow(problem, next, candidate, asked + [name])
    }
  } by {
    sound_can_be_followed(
      problem,
      next,
      giving(problem, name, outcome, possible),
      asked + [name],
      candidate,
    )
  }
}

pub proof fn nothing_is_paid_back(problem: Problem, tree: Tree, candidate: Int, asked: [Text]) {
  claim paid_by(problem, tree, candidate, asked) >= 0
  claim if tree is :ask(question) {
    every outcome in could_give(problem, question.test, candidate) {
      paid_below(problem, question, outcome, candidate, asked) >= 0
    }
  }

  :ask(question) = tree else return
  prove every outcome in could_give(problem, question.test, candidate) {
    paid_below(problem, question, outcome, candidate, asked) >= 0
  } by {
    if question.branches.get(outcome) is some(next) {
      nothing_is_paid_back(problem, next, candidate, asked + [question.test])
    }
  }
}

spec fn cost_left(problem: Problem, asked: [Text]) -> Int {
  claim result >= 0

  problem.tests.keys().sum(name => if asked.has(name) { 0 } else { price_of(problem, name) })
}

proof fn no_test_is_paid_twice(problem: Problem, tree: Tree, candidate: Int, asked: [Text]) {
  require can_follow(problem, tree, candidate, asked) and 0 <= candidate < problem.candidates.size
  claim cost_for(problem, tree, candidate) <= cost_left(problem, asked)
  claim paid_by(problem, tree, candidate, asked)
    <= weight_after(problem, asked, candidate) * cost_left(problem, asked)

  :ask(question) = tree else return
  name = question.test
  outcomes = could_give(problem, name, candidate)
  left = cost_left(problem, asked + [name])
  weight = weight_after(problem, asked + [name], candidate)
  one_less_to_pay(problem, asked, name)
  prove every outcome in outcomes {
    cost_below(problem, question, outcome, candidate) <= left
      and paid_below(problem, question, outcome, candidate, asked) <= weight * left
  } by {
    if question.branches.get(outcome) is some(next) {
      no_test_is_paid_twice(problem, next, candidate, asked + [name])
    }
  }

  weight_is_shared(problem, asked, name, candidate)
  prove largest(outcomes.map(outcome => cost_below(problem, question, outcome, candidate))) <= left
  prove outcomes.sum(outcome => paid_below(problem, question, outcome, candidate, asked))
    <= outcomes.size * (weight * left)
}

proof fn one_less_to_pay(problem: Problem, asked: [Text], name: Text) {
  require problem.tests.has(name) and not asked.has(name)
  claim cost_left(problem, asked) == price_of(problem, name) + cost_left(problem, asked + [name])
}

pub proof fn costs_are_small(problem: Problem, tree: Tree, candidate: Size) {
  require is_sound(problem, tree, problem.possible, []) and problem.possible.has(candidate)
  claim can_follow(problem, tree, candidate, [])
    and cost_for(problem, tree, candidate) < Int.max_value()
  claim 0
    <= paid_by(problem, tree, candidate, [])
    <= max(total_cost(problem), 1) * most_for(problem, candidate)
  claim weight_of(problem, candidate) <= most_for(problem, candidate)

  sound_can_be_followed(problem, tree, problem.possible, [], candidate)
  no_test_is_paid_twice(problem, tree, candidate, [])
  nothing_is_paid_back(problem, tree, candidate, [])
  weight_fits(problem, candidate)
  prove cost_left(problem, []) == total_cost(problem)
}

// A plan's totals fit in an Int, however many of the candidates they're for.
pub proof fn totals_fit(problem: Problem, tree: Tree, end: Int) {
  done = problem.possible[..end]

  require 0 <= end <= problem.possible.size and is_sound(problem, tree, problem.possible, [])

  claim 0 <= done.sum(one => weight_of(problem, one)) < Int.max_value()
  claim 0 <= done.sum(one => paid_by(problem, tree, one, [])) < Int.max_value()

  most = max(total_cost(problem), 1)
  subset_is_lighter(problem, done)
  prove every one in done {
    0 <= paid_by(problem, tree, one, []) <= most * most_for(problem, one)
      and weight_of(problem, one) <= most_for(problem, one)
  } by {
    costs_are_small(problem, tree, one)
  }

  sum_le(done, one => paid_by(problem, tree, one, []), one => most * most_for(problem, one))
}

pub proof fn lists_are_sound(problem: Problem, name: Text, candidate: Int) {
  outcomes = could_give(problem, name, candidate)

  require problem.tests.has(name) and 0 <= candidate < problem.candidates.size

  claim outcomes.size == list_size(problem.lists, name, candidate)
  claim outcomes.all_distinct(outcome => outcome)
}

pub proof fn ways_are_a_product(lists: Map<Text, List<List<Text>>>, candidate: Int) {
  claim ways(lists, [], candidate)
    == product(names_in(lists), name => list_size(lists, name, candidate))

  lemmas.product_same(
    names_in(lists),
    name => ways_for(lists, [], candidate, name),
    name => list_size(lists, name, candidate),
  )
}

// One test is no longer counted, and the others are as they were.
proof fn one_less_list(
  before: Map<Text, List<List<Text>>>,
  asked: [Text],
  after: Map<Text, List<List<Text>>>,
  more: [Text],
  name: Text,
  candidate: Int,
) {
  require names_in(before) == names_in(after) and ways_for(after, more, candidate, name) == 1
  require every other in names_in(before) {
    other == name
      or ways_for(before, asked, candidate, other) == ways_for(after, more, candidate, other)
  }

  claim ways(before, asked, candidate)
    == ways_for(before, asked, candidate, name) * ways(after, more, candidate)

  names = names_in(before)
  if names.find(name) is some(at) {
    lemmas.product_loses_one(
      names,
      one => ways_for(before, asked, candidate, one),
      one => ways_for(after, more, candidate, one),
      at,
    )
  } else {
    lemmas.product_same(
      names,
      one => ways_for(before, asked, candidate, one),
      one => ways_for(after, more, candidate, one),
    )
  }
}

pub proof fn answer_divides_ways(
  before: Map<Text, List<List<Text>>>,
  after: Map<Text, List<List<Text>>>,
  name: Text,
  candidates: Int,
) {
  require names_in(before) == names_in(after)
  require every at in 0..candidates { list_size(after, name, at) == 1 }
  require every other in names_in(before) { other == name or after.get(other) == before.get(other) }
  claim every at in 0..candidates {
    ways(before, [], at) == list_size(before, name, at) * ways(after, [], at)
  } by {
    one_less_list(before, [], after, [], name, at)
  }
}

// Each outcome in a candidate's list gets an equal part of its weight.
pub proof fn weight_is_shared(problem: Problem, asked: [Text], name: Text, candidate: Int) {
  size = could_give(problem, name, candidate).size

  require problem.tests.has(name) and 0 <= candidate < problem.candidates.size
  require not asked.has(name) or size == 1

  claim size > 0
    and weight_after(problem, asked, candidate)
      == size * weight_after(problem, asked + [name], candidate)

  one_less_list(problem.lists, asked, problem.lists, asked + [name], name, candidate)
}

// A candidate's weight and its share can both be divided by its lists for any of the tests.
pub proof fn tests_divide_weight(problem: Problem, names: [Text], candidate: Int) {
  divisor = product(names, name => list_size(problem.lists, name, candidate))

  require names.all_distinct(name => name)

  claim ways(problem.lists, [], candidate) == divisor * ways(problem.lists, names, candidate)
  claim weight_of(problem, candidate) == divisor * weight_after(problem, names, candidate)

  decreases names.size

  if names.last() is some(last) {
    rest = names[..names.size - 1]
    tests_divide_weight(problem, rest, candidate)
    one_less_list(problem.lists, rest, problem.lists, names, last, candidate)
  }
}

// The most that a candidate weighs in any plan.
pub spec fn most_for(problem: Problem, candidate: Int) -> Int {
  opaque

  claim result >= 1

  max(problem.candidates.get(candidate)?.weight else 0, 1) * problem.whole_share()
}

pub spec fn most_in(problem: Problem) -> Int {
  opaque

  claim result >= 0
    and result * max(total_cost(problem), 1) < Int.max_value()
    and result < Int.max_value()

  most_weight(problem.candidates) * problem.whole_share()
}

pub proof fn weight_fits(problem: Problem, candidate: Size) {
  require candidate < problem.candidates.size
  claim weight_of(problem, candidate)
    == given_weight(problem, candidate) * share_of(problem, candidate)
  claim weight_of(problem, candidate) <= most_for(problem, candidate) <= most_in(problem)
  claim ways(problem.lists, [], candidate)
    <= share_of(problem, candidate)
    <= most_for(problem, candidate)

  problem.shares_only_fall(candidate)
  subset_is_lighter(problem, [candidate])  // One candidate weighs no more than all of them.
}

pub proof fn subset_is_lighter(problem: Problem, subset: [Size]) {
  require is_ascending(subset) and every candidate in subset { candidate < problem.candidates.size }
  claim subset.sum(one => most_for(problem, one)) <= most_in(problem)

  lighter_than_the_first(problem, subset, problem.candidates.size)
  sum_scaled(
    range_list(0, problem.candidates.size),
    problem.whole_share(),
    at => max(problem.candidates.get(at)?.weight else 0, 1),
    at => most_for(problem, at),
  )
}

proof fn lighter_than_the_first(problem: Problem, subset: [Size], end: Int) {
  require 0 <= end and is_ascending(subset) and every candidate in subset { candidate < end }
  claim subset.sum(one => most_for(problem, one))
    <= range_list(0, end).sum(at => most_for(problem, at))
  decreases end

  if end == 0 { return }
  if subset.last() == end - 1 {
    lighter_than_the_first(problem, subset[..subset.size - 1], end - 1)
  } else {
    lighter_than_the_first(problem, subset, end - 1)
  }
}
