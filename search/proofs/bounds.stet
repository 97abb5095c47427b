// Why the bounds are floors. A tree's answers make a prefix code, so its paths can't all be short,
// and a path that isn't short has to go beyond the cheapest tests.

part of bounds

// The answers that a group gives along a path, leaving out those that were already certain. They're
// numbered as they would be for all of `scope`.
spec fn word(matrix: Matrix, scope: [Group], set: [Group], group: Group, path: [Int]) -> [Int] {
  decreases path.size

  test = path.first() else return []
  if not sets.splits(matrix, test, set) { return word(matrix, scope, set, group, path[1..]) }
  [sets.digit_of(matrix, test, scope, group)]
    + word(matrix, scope, sets.part_with(matrix, test, set, group), group, path[1..])
}

spec fn leaves_of(matrix: Matrix, scope: [Group], set: [Group], rival: Rival) -> [Leaf] {
  set.map(group => Leaf {
    weight: sets.weight_of(matrix, group),
    word: word(matrix, scope, set, group, rival.path(group)),
  })
}

spec fn has_arity(matrix: Matrix, scope: [Group], arity: Int) -> Bool {
  opaque
  every test in 0..matrix.columns.size { sets.answers(matrix, test, scope).size <= arity }
}

spec fn prices(matrix: Matrix, scope: [Group]) -> [Int] {
  sets.useful_tests(matrix, scope).map(test => sets.price_of(matrix, test))
}

proof fn choices_give_bounds(matrix: Matrix, set: [Group], choices: [Choice]) {
  require sets.is_set(matrix, set) and set.size > 1 and are_all_choices(matrix, set, choices)
  claim choices.size > 0 and every choice in choices { choice.parts >= 2 }
  claim choices.map(choice => choice.cost) == prices(matrix, set)
  claim every test in 0..matrix.columns.size {
    any choice in choices { sets.answers(matrix, test, set).size <= choice.parts }
  }

  useful = sets.useful_tests(matrix, set)
  prove set[0] != set[1]
  sets.a_useful_test_separates(matrix, set, set[0], set[1])
  prove every at, choice in choices { useful[at] == choice.test }
  prove every choice in choices { choice.parts >= 2 } by {
    sets.splits_by_answers(matrix, choice.test, set)
  }

  prove every test in 0..matrix.columns.size {
    any choice in choices { sets.answers(matrix, test, set).size <= choice.parts }
  } by {
    sets.splits_by_answers(matrix, test, set)
    prove choices[0].parts >= 2
    if sets.splits(matrix, test, set) {
      first = sets.first_alike(matrix, test, set)
      sets.alike_have_same_digits(matrix, first, test, set)
      sets.useful_is_listed(matrix, first, set)
    }
  }
}

proof fn digits_fit(
  matrix: Matrix,
  scope: [Group],
  set: [Group],
  group: Group,
  path: [Int],
  arity: Int,
) {
  require has_arity(matrix, scope, arity) and scope.has(group)
  claim every digit in word(matrix, scope, set, group, path) { 0 <= digit < arity }
  decreases path.size

  test = path.first() else return
  digits_fit(matrix, scope, set, group, path[1..], arity)
  digits_fit(matrix, scope, sets.part_with(matrix, test, set, group), group, path[1..], arity)
}

proof fn words_diverge(
  matrix: Matrix,
  scope: [Group],
  set: [Group],
  a: Group,
  path_a: [Int],
  b: Group,
  path_b: [Int],
) {
  require scope.has(a) and scope.has(b) and set.has(a) and set.has(b)
  require costs.tells_apart(matrix, a, path_a, b, path_b)
  claim codes.diverge(word(matrix, scope, set, a, path_a), word(matrix, scope, set, b, path_b))
  decreases path_a.size

  test = path_a[0]
  sets.digits_tell_answers(matrix, test, scope)
  if sets.outcome_of(matrix, test, a) != sets.outcome_of(matrix, test, b) { return }
  if sets.splits(matrix, test, set) {
    words_diverge(
      matrix,
      scope,
      sets.part_with(matrix, test, set, a),
      a,
      path_a[1..],
      b,
      path_b[1..],
    )
  } else {
    words_diverge(matrix, scope, set, a, path_a[1..], b, path_b[1..])
  }
}

proof fn answers_are_a_code(
  matrix: Matrix,
  scope: [Group],
  set: [Group],
  rival: Rival,
  arity: Int,
) {
  require sets.is_set(matrix, set)
    and sets.is_subset(set, scope)
    and has_arity(matrix, scope, arity)
  require costs.separates(matrix, rival, set)
  claim codes.is_code(leaves_of(matrix, scope, set, rival), arity)

  leaves = leaves_of(matrix, scope, set, rival)
  prove every at, leaf in leaves {
    every digit in leaf.word { 0 <= digit < arity }
  } by {
    digits_fit(matrix, scope, set, set[at], rival.path(set[at]), arity)
  }

  prove every j in 0..leaves.size {
    every i in 0..j { codes.diverge(leaves[i].word, leaves[j].word) }
  } by {
    words_diverge(matrix, scope, set, set[i], rival.path(set[i]), set[j], rival.path(set[j]))
  }
}

// What the useful tests would save if each was asked in place of one that costs `rate`.
spec fn savings(matrix: Matrix, set: [Group], rate: Int) -> Int {
  claim result >= 0

  sets.useful_tests(matrix, set).sum(test => max(rate - sets.price_of(matrix, test), 0))
}

// Each question that tells something uses up one of the useful tests.
proof fn path_uses_up_tests(
  matrix: Matrix,
  scope: [Group],
  set: [Group],
  group: Group,
  path: [Int],
  rate: Int,
) {
  length = word(matrix, scope, set, group, path).size
  claim length <= sets.useful_tests(matrix, set).size
  claim rate * length <= costs.path_price(matrix, path) + savings(matrix, set, rate)

  decreases path.size

  test = path.first() else return
  if not sets.splits(matrix, test, set) {
    path_uses_up_tests(matrix, scope, set, group, path[1..], rate)
    return
  }

  part = sets.part_with(matrix, test, set, group)
  path_uses_up_tests(matrix, scope, part, group, path[1..], rate)
  sets.part_loses_a_test(matrix, test, set, group, _ => 1)
  sets.part_loses_a_test(matrix, test, set, group, one => max(rate - sets.price_of(matrix, one), 0))
}

proof fn savings_at(prices: [Int], at: Int) {
  require sets.never_falls(prices) and 0 <= at < prices.size
  claim prices.sum(price => max(prices[at] - price, 0)) == at * prices[at] - prices[..at].sum()

  rate = prices[at]
  prove prices[..at].sum(price => max(rate - price, 0)) == prices[..at].sum(price => rate - price)
}

// A path costs at least the `at` cheapest tests, and the next one's price for each other question.
proof fn path_is_dear(
  matrix: Matrix,
  scope: [Group],
  set: [Group],
  group: Group,
  path: [Int],
  at: Int,
) {
  list = prices(matrix, scope)

  require sets.is_subset(set, scope) and 0 <= at < list.size

  claim list[..at].sum() + list[at] * (word(matrix, scope, set, group, path).size - at)
    <= costs.path_price(matrix, path)

  path_uses_up_tests(matrix, scope, set, group, path, list[at])
  rate = list[at]
  sets.subset_has_fewer_tests(matrix, set, scope, one => max(rate - sets.price_of(matrix, one), 0))
  sets.useful_tests_are_in_order(matrix, scope)
  savings_at(list, at)
}

proof fn some_path_is_long(
  matrix: Matrix,
  scope: [Group],
  set: [Group],
  rival: Rival,
  arity: Int,
  depth: Int,
) {
  require sets.is_set(matrix, set)
    and sets.is_subset(set, scope)
    and has_arity(matrix, scope, arity)
  require arity >= 2 and depth > 0 and arity.power(depth - 1) < set.size
  require costs.separates(matrix, rival, set)
  claim depth <= prices(matrix, scope).size
    and prices(matrix, scope)[..depth].sum() <= costs.rival_cost(:worst_case, matrix, rival, set)

  leaves = leaves_of(matrix, scope, set, rival)
  answers_are_a_code(matrix, scope, set, rival, arity)
  codes.short_words_are_few(leaves, arity, depth - 1)
  prove any leaf in leaves { leaf.word.size >= depth }
  at = leaves.find_where(leaf => leaf.word.size >= depth) else 0
  group = set[at]
  path = rival.path(group)
  path_uses_up_tests(matrix, scope, set, group, path, 0)
  sets.subset_has_fewer_tests(matrix, set, scope, _ => 1)
  path_is_dear(matrix, scope, set, group, path, depth - 1)
  prove prices(matrix, scope)[depth - 1] * (word(matrix, scope, set, group, path).size - depth) >= 0
  prove prices(matrix, scope)[..depth].sum() <= costs.path_price(matrix, path)
  unfold costs.rival_cost(:worst_case, matrix, rival, set)
}

proof fn depth_gives_a_floor(matrix: Matrix, scope: [Group], set: [Group], arity: Int, depth: Int) {
  require sets.is_set(matrix, set)
    and sets.is_subset(set, scope)
    and has_arity(matrix, scope, arity)
  require arity >= 2 and (depth == 0 or (depth > 0 and arity.power(depth - 1) < set.size))
  claim depth <= prices(matrix, scope).size
    and costs.is_floor(:worst_case, matrix, set, prices(matrix, scope)[..depth].sum())

  if depth == 0 { return }
  costs.asking_all_separates(matrix, set)
  some_path_is_long(matrix, scope, set, costs.asking_all(matrix, set), arity, depth)
  prove every rival: Rival {
    if costs.separates(matrix, rival, set) {
      prices(matrix, scope)[..depth].sum() <= costs.rival_cost(:worst_case, matrix, rival, set)
    }
  } by {
    some_path_is_long(matrix, scope, set, rival, arity, depth)
  }
}

// All of the weight pays for the `at` cheapest tests, and `asked` more of it pays for the next.
proof fn length_gives_a_floor(
  matrix: Matrix,
  scope: [Group],
  set: [Group],
  arity: Int,
  length: Int,
  at: Int,
  asked: Int,
) {
  list = prices(matrix, scope)
  weight = sets.set_weight(matrix, set)

  require sets.is_set(matrix, set)
    and sets.is_subset(set, scope)
    and has_arity(matrix, scope, arity)
  require codes.is_least_length(set.map(group => sets.weight_of(matrix, group)), arity, length)
  require 0 <= at < list.size and asked <= length - at * weight

  claim costs.is_floor(:average, matrix, set, weight * list[..at].sum() + asked * list[at])

  prove list[at] >= 0
  prove every rival: Rival {
    if costs.separates(matrix, rival, set) {
      weight * list[..at].sum() + asked * list[at] <= costs.rival_cost(:average, matrix, rival, set)
    }
  } by {
    code = codes.Code { leaves: leaves_of(matrix, scope, set, rival) }
    answers_are_a_code(matrix, scope, set, rival, arity)
    prove code.leaves.map(leaf => leaf.weight) == set.map(group => sets.weight_of(matrix, group))
    paths_are_dear(matrix, scope, set, rival, at, set.size)
  }
}

proof fn paths_are_dear(
  matrix: Matrix,
  scope: [Group],
  set: [Group],
  rival: Rival,
  at: Int,
  end: Int,
) {
  list = prices(matrix, scope)
  leaves = leaves_of(matrix, scope, set, rival)

  require sets.is_subset(set, scope) and 0 <= at < list.size and 0 <= end <= set.size

  claim sets.set_weight(matrix, set[..end]) * (list[..at].sum() - at * list[at])
      + codes.length_below(leaves[..end], 0) * list[at]
    <= set[..end].sum(group => costs.share(:average, matrix, rival, group))

  decreases end

  if end == 0 { return }
  group = set[end - 1]
  weight = sets.weight_of(matrix, group)
  length = leaves[end - 1].word.size
  paths_are_dear(matrix, scope, set, rival, at, end - 1)
  path_is_dear(matrix, scope, set, group, rival.path(group), at)
  prove (list[..at].sum() + list[at] * (length - at)) * weight
    <= costs.share(:average, matrix, rival, group)
  prove codes.length_below(leaves[..end], 0)
    == codes.length_below(leaves[..end - 1], 0) + weight * length
}
