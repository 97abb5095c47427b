// Lemmas on floors and ceilings.

part of costs

pub spec fn asking_all(matrix: Matrix, set: [Group]) -> Rival {
  opaque

  require is_set(matrix, set)
  claim every group in set { result.path(group) == sets.useful_tests(matrix, set) }

  Rival { paths: range_list(0, matrix.weights.size).map(_ => sets.useful_tests(matrix, set)) }
}

proof fn one_test_is_enough(matrix: Matrix, a: Group, b: Group, path: [Int], at: Int) {
  require 0 <= at < path.size and outcome_of(matrix, path[at], a) != outcome_of(matrix, path[at], b)
  claim tells_apart(matrix, a, path, b, path)
  decreases at

  if at > 0 { one_test_is_enough(matrix, a, b, path[1..], at - 1) }
}

pub proof fn asking_all_separates(matrix: Matrix, set: [Group]) {
  require is_set(matrix, set)
  claim separates(matrix, asking_all(matrix, set), set)

  tests = sets.useful_tests(matrix, set)
  prove every a in set {
    every b in set { a == b or tells_apart(matrix, a, tests, b, tests) }
  } by {
    sets.a_useful_test_separates(matrix, set, a, b)
    if tests.find_where(test => outcome_of(matrix, test, a) != outcome_of(matrix, test, b))
        is some(at) {
      one_test_is_enough(matrix, a, b, tests, at)
    }
  }
}

pub proof fn floor_is_below_ceiling(goal: Goal, matrix: Matrix, set: [Group], floor: Int) {
  require is_set(matrix, set) and is_floor(goal, matrix, set, floor)
  claim floor <= ceiling(goal, matrix, set) < Int.max_value()

  rival = asking_all(matrix, set)
  price = path_price(matrix, sets.useful_tests(matrix, set))
  asking_all_separates(matrix, set)
  prove floor <= rival_cost(goal, matrix, rival, set)
  if goal is :average {
    sum_scaled(
      set,
      price,
      group => sets.weight_of(matrix, group),
      group => share(goal, matrix, rival, group),
    )
  }

  ceiling_fits(goal, matrix, set)
}

pub proof fn useful_tests_cost_less(matrix: Matrix, set: [Group]) {
  claim path_price(matrix, sets.useful_tests(matrix, set))
    <= matrix.columns.sum(column => column.cost)
}

pub proof fn ceiling_fits(goal: Goal, matrix: Matrix, set: [Group]) {
  require is_set(matrix, set)
  claim ceiling(goal, matrix, set) < Int.max_value()

  price = path_price(matrix, sets.useful_tests(matrix, set))
  most = max(matrix.columns.sum(column => column.cost), 1)
  heaviest = max(matrix.weights.sum(), 1)
  useful_tests_cost_less(matrix, set)
  sets.weights_are_in_order(matrix, set)
  prove heaviest * most < Int.max_value()
  prove price * sets.set_weight(matrix, set) <= heaviest * most and price <= heaviest * most
}

pub proof fn combined_is_monotone(goal: Goal, lower: [Int], higher: [Int]) {
  require lower.size == higher.size and every at, cost in lower { cost <= higher[at] }
  claim combined(goal, lower) <= combined(goal, higher)
}

pub proof fn combined_is_at_least_each(goal: Goal, costs: [Int]) {
  require every cost in costs { cost >= 0 }
  claim combined(goal, costs) >= 0 and every cost in costs { cost <= combined(goal, costs) }
}

pub proof fn parts_add_up(
  matrix: Matrix,
  test: Int,
  set: [Group],
  parts: [[Group]],
  f: fn(Group) -> Int,
) {
  require is_permutation(parts, parts_of(matrix, test, set))
  claim parts.sum(part => part.sum(f)) == set.sum(f)

  permutation_sum(parts, parts_of(matrix, test, set), part => part.sum(f))
  lists.sum_by_key(
    set,
    group => outcome_of(matrix, test, group),
    sets.answers(matrix, test, set),
    f,
  )
}

pub proof fn combined_by_parts(
  goal: Goal,
  matrix: Matrix,
  test: Int,
  set: [Group],
  parts: [[Group]],
  f: fn(Group) -> Int,
) {
  by_part = parts.map(part => combined(goal, part.map(f)))

  require is_set(matrix, set) and is_permutation(parts, parts_of(matrix, test, set))

  claim combined(goal, set.map(f)) == combined(goal, by_part)

  if goal is :average {
    parts_add_up(matrix, test, set, parts, f)
    prove by_part == parts.map(part => part.sum(f))
    return
  }

  sets.parts_are_parts(matrix, test, set, parts)
  prove every group in set { f(group) <= largest(by_part) } by {
    part = part_with(matrix, test, set, group)
    prove part.has(group)
    largest_of(part, f)
    largest_of(parts, one => combined(goal, one.map(f)))
  }

  largest_of(set, f)
  prove every part in parts { largest(part.map(f)) <= largest(set.map(f)) } by {
    prove is_subset(part, set)
    largest_of(part, f)
  }
}

pub proof fn largest_of<T: Exact>(items: [T], f: fn(T) -> Int) {
  claim every at, item in items { f(item) <= largest(items.map(f)) } by {
    prove items.map(f)[at] == f(item)
  }

  claim largest(items.map(f)) == 0 or any item in items { f(item) == largest(items.map(f)) }
}

// If each group pays for one more test, the set's cost rises by that question's.
pub proof fn one_more_question(
  goal: Goal,
  matrix: Matrix,
  test: Int,
  set: [Group],
  whole: fn(Group) -> Int,
  rest: fn(Group) -> Int,
) {
  price = price_of(matrix, test)

  require set.size > 0 and every group in set {
    rest(group) >= 0
      and whole(group) == charge(goal, price, sets.weight_of(matrix, group)) + rest(group)
  }

  claim combined(goal, set.map(whole))
    == question_cost(goal, matrix, test, set) + combined(goal, set.map(rest))

  if goal is :average {
    sum_scaled(
      set,
      price,
      group => sets.weight_of(matrix, group),
      group => whole(group) - rest(group),
    )
  } else {
    largest_of(set, whole)
    largest_of(set, rest)
  }
}

proof fn parts_are_below_ceiling(
  goal: Goal,
  matrix: Matrix,
  test: Int,
  set: [Group],
  parts: [[Group]],
) {
  ceilings = parts.map(part => ceiling(goal, matrix, part))

  require is_set(matrix, set) and is_useful(matrix, test, set)
  require is_permutation(parts, parts_of(matrix, test, set))

  claim question_cost(goal, matrix, test, set) + combined(goal, ceilings)
    <= ceiling(goal, matrix, set)

  left = path_price(matrix, sets.useful_tests(matrix, set)) - price_of(matrix, test)
  sets.parts_are_parts(matrix, test, set, parts)
  prove 0 <= test < matrix.columns.size and splits(matrix, test, set)
  prove sets.first_alike(matrix, test, set) == test
  prove every part in parts { path_price(matrix, sets.useful_tests(matrix, part)) <= left } by {
    sets.part_loses_a_test(matrix, test, set, part[0], one => price_of(matrix, one))
  }

  prove every part in parts {
    ceiling(goal, matrix, part) <= charge(goal, left, sets.set_weight(matrix, part))
  } by {
    unfold ceiling(goal, matrix, part)
  }

  unfold ceiling(goal, matrix, set)
  if goal is :average {
    parts_add_up(matrix, test, set, parts, group => sets.weight_of(matrix, group))
    sum_scaled(
      parts,
      left,
      part => sets.set_weight(matrix, part),
      part => left * sets.set_weight(matrix, part),
    )
    sum_le(parts, part => ceiling(goal, matrix, part), part => left * sets.set_weight(matrix, part))
  } else {
    prove ceiling(goal, matrix, parts[0]) <= left
    largest_of(parts, part => ceiling(goal, matrix, part))
  }
}

proof fn floors_add_up(
  goal: Goal,
  matrix: Matrix,
  test: Int,
  set: [Group],
  parts: [[Group]],
  floors: [Int],
) {
  require is_set(matrix, set) and is_permutation(parts, parts_of(matrix, test, set))
  require floors.size == parts.size
    and every at, part in parts { is_floor(goal, matrix, part, floors[at]) }
  claim is_floor_after(
    goal,
    matrix,
    test,
    set,
    question_cost(goal, matrix, test, set) + combined(goal, floors),
  )

  prove every rest: Rival {
    if separates_after(matrix, rest, test, set) {
      combined(goal, floors) <= rival_cost(goal, matrix, rest, set)
    }
  } by {
    by_part = parts.map(part => combined(goal, part.map(group => share(goal, matrix, rest, group))))
    prove every at, part in parts { floors[at] <= by_part[at] } by {
      prove every group in part {
        set.has(group) and outcome_of(matrix, test, group) == outcome_of(matrix, test, part[0])
      }

      prove separates(matrix, rest, part)
      prove floors[at] <= rival_cost(goal, matrix, rest, part)
    }

    combined_by_parts(goal, matrix, test, set, parts, group => share(goal, matrix, rest, group))
  }
}

pub proof fn pass_floors_add_up(
  goal: Goal,
  matrix: Matrix,
  width: Int,
  test: Int,
  set: [Group],
  parts: [[Group]],
  floors: [Int],
) {
  total = question_cost(goal, matrix, test, set) + combined(goal, floors)

  require is_set(matrix, set) and is_useful(matrix, test, set)
  require is_permutation(parts, parts_of(matrix, test, set))
  require are_pass_floors(goal, matrix, width, parts, floors)

  claim total <= ceiling(goal, matrix, set) < Int.max_value()
  claim combined(goal, floors) >= 0
    and every floor in floors { 0 <= floor <= combined(goal, floors) }
  claim if is_narrow(matrix, set, width) { is_floor_after(goal, matrix, test, set, total) }

  ceiling_fits(goal, matrix, set)
  parts_are_below_ceiling(goal, matrix, test, set, parts)
  combined_is_monotone(goal, floors, parts.map(part => ceiling(goal, matrix, part)))
  combined_is_at_least_each(goal, floors)
  if is_narrow(matrix, set, width) {
    prove every part in parts { is_narrow(matrix, part, width) } by {
      sets.subset_has_fewer_tests(matrix, part, set, _ => 1)
    }

    floors_add_up(goal, matrix, test, set, parts, floors)
  }
}

// Any tree could ask a free test first, and cost the same.
pub proof fn free_test_is_best(goal: Goal, matrix: Matrix, test: Int, set: [Group], floor: Int) {
  require price_of(matrix, test) == 0 and is_floor_after(goal, matrix, test, set, floor)
  claim is_floor(goal, matrix, set, floor)
}

spec fn without_first(path: [Int]) -> [Int] {
  if path.size == 0 { path } else { path[1..] }
}

spec fn Rival.rest(self) -> Rival {
  opaque

  claim every group: Group { result.path(group) == without_first(@path(group)) }

  Rival { paths: @paths.map(path => without_first(path)) }
}

proof fn first_question(goal: Goal, matrix: Matrix, rival: Rival, set: [Group]) {
  test = rival.path(set.first() else 0).first() else 0

  require is_set(matrix, set) and set.size > 1 and separates(matrix, rival, set)

  claim rival.path(set[0]).size > 0 and separates_after(matrix, rival.rest(), test, set)
  claim rival_cost(goal, matrix, rival, set)
    == question_cost(goal, matrix, test, set) + rival_cost(goal, matrix, rival.rest(), set)

  rest = rival.rest()
  prove set[0] != set[1]
    and tells_apart(matrix, set[0], rival.path(set[0]), set[1], rival.path(set[1]))
  prove every group in set { rival.path(group).first() == test } by {
    prove group == set[0]
      or tells_apart(matrix, set[0], rival.path(set[0]), group, rival.path(group))
  }

  prove every group in set {
    share(goal, matrix, rival, group)
      == charge(goal, price_of(matrix, test), sets.weight_of(matrix, group))
        + share(goal, matrix, rest, group)
  } by {
    prove rival.path(group) == [test] + rest.path(group)
    prove path_price(matrix, rival.path(group))
      == price_of(matrix, test) + path_price(matrix, rest.path(group))
  }

  one_more_question(
    goal,
    matrix,
    test,
    set,
    group => share(goal, matrix, rival, group),
    group => share(goal, matrix, rest, group),
  )
  unfold rival_cost(goal, matrix, rival, set)
  unfold rival_cost(goal, matrix, rest, set)
}

proof fn rival_starts_somehow(goal: Goal, matrix: Matrix, rival: Rival, set: [Group], floor: Int) {
  require is_set(matrix, set) and set.size > 1 and separates(matrix, rival, set)
  require every test in sets.useful_tests(matrix, set) {
    is_floor_after(goal, matrix, test, set, floor)
  }

  claim floor <= rival_cost(goal, matrix, rival, set)
  decreases rival.path(set[0]).size

  test = rival.path(set[0]).first() else 0
  rest = rival.rest()
  first_question(goal, matrix, rival, set)
  if not splits(matrix, test, set) {
    rival_starts_somehow(goal, matrix, rest, set, floor)
    return
  }

  first = sets.first_alike(matrix, test, set)
  sets.useful_is_listed(matrix, first, set)
  prove is_floor_after(goal, matrix, first, set, floor)
  prove separates_after(matrix, rest, first, set)
}

// A tree gains nothing by starting with a test that isn't one of the useful ones.
pub proof fn useful_tests_give_a_floor(goal: Goal, matrix: Matrix, set: [Group], floor: Int) {
  require is_set(matrix, set) and set.size > 1
  require every test in sets.useful_tests(matrix, set) {
    is_floor_after(goal, matrix, test, set, floor)
  }

  claim is_floor(goal, matrix, set, floor)

  prove every rival: Rival {
    if separates(matrix, rival, set) { floor <= rival_cost(goal, matrix, rival, set) }
  } by {
    rival_starts_somehow(goal, matrix, rival, set, floor)
  }
}

pub proof fn question_fits(goal: Goal, matrix: Matrix, test: Int, set: [Group]) {
  require is_set(matrix, set) and is_useful(matrix, test, set)
  claim question_cost(goal, matrix, test, set) < Int.max_value()

  parts = parts_of(matrix, test, set)
  ceiling_fits(goal, matrix, set)
  parts_are_below_ceiling(goal, matrix, test, set, parts)
  combined_is_at_least_each(goal, parts.map(part => ceiling(goal, matrix, part)))
}

// A set of n groups takes at most n - 1 questions in all.
pub proof fn parts_need_fewer_questions(matrix: Matrix, test: Int, set: [Group], parts: [[Group]]) {
  require is_set(matrix, set) and is_useful(matrix, test, set)
  require is_permutation(parts, parts_of(matrix, test, set))
  claim parts.filter(part => part.size > 1).sum(part => max(part.size - 1, 0)) < set.size - 1

  sets.parts_are_parts(matrix, test, set, parts)
  sets.splits_by_answers(matrix, test, set)
  parts_add_up(matrix, test, set, parts, _ => 1)
  prove parts.sum(part => part.size) == set.size
  prove parts.sum(part => max(part.size - 1, 0)) == parts.sum(part => part.size - 1)
  filter_sum(parts, part => part.size > 1, part => max(part.size - 1, 0))
}
