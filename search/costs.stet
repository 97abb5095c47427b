// What trees for a set of groups cost, and what it means for none of them to cost less than some
// floor. None of this is compiled.

part proofs/costs

import ./goal { Goal }
import ./matrix { Group, Matrix }
import ./proofs/lists
import ./sets { is_set, is_subset, is_useful, outcome_of, part_with, parts_of, price_of, splits }

// What it counts for if this much weight pays a price.
pub spec fn charge(goal: Goal, price: Int, weight: Int) -> Int {
  if goal is :average { price * weight } else { price }
}

pub spec fn largest(costs: [Int]) -> Int {
  opaque

  claim result >= 0 and every cost in costs { cost <= result }
  claim result == 0 or costs.has(result)

  last = costs.last() else return 0
  max(largest(costs[..costs.size - 1]), last)
}

pub spec fn combined(goal: Goal, costs: [Int]) -> Int {
  if goal is :average { costs.sum() } else { largest(costs) }
}

// Any tree at all, as the tests that each group is asked.
pub spec data Rival { paths: List<List<Int>> }

pub spec fn Rival.path(self, group: Int) -> [Int] { @paths.get(group) else [] }

// Two groups are asked the same tests, until one of those gets different answers.
pub spec fn tells_apart(matrix: Matrix, a: Group, path_a: [Int], b: Group, path_b: [Int]) -> Bool {
  test = path_a.first() else return false
  path_b.first() == test
    and (outcome_of(matrix, test, a) != outcome_of(matrix, test, b)
      or tells_apart(matrix, a, path_a[1..], b, path_b[1..]))
}

pub spec fn separates(matrix: Matrix, rival: Rival, set: [Group]) -> Bool {
  opaque
  every a in set {
    every b in set {
      a == b or tells_apart(matrix, a, rival.path(a), b, rival.path(b))
    }
  }
}

pub spec fn path_price(matrix: Matrix, path: [Int]) -> Int {
  claim result >= 0

  path.sum(test => price_of(matrix, test))
}

pub spec fn share(goal: Goal, matrix: Matrix, rival: Rival, group: Group) -> Int {
  claim result >= 0

  charge(goal, path_price(matrix, rival.path(group)), sets.weight_of(matrix, group))
}

pub spec fn rival_cost(goal: Goal, matrix: Matrix, rival: Rival, set: [Group]) -> Int {
  opaque

  claim result >= 0

  combined(goal, set.map(group => share(goal, matrix, rival, group)))
}

// No tree for the set costs less.
pub spec fn is_floor(goal: Goal, matrix: Matrix, set: [Group], floor: Int) -> Bool {
  opaque
  every rival: Rival {
    if separates(matrix, rival, set) { floor <= rival_cost(goal, matrix, rival, set) }
  }
}

pub spec fn separates_after(matrix: Matrix, rival: Rival, test: Int, set: [Group]) -> Bool {
  opaque
  every a in set {
    every b in set {
      a == b
        or outcome_of(matrix, test, a) != outcome_of(matrix, test, b)
        or tells_apart(matrix, a, rival.path(a), b, rival.path(b))
    }
  }
}

pub spec fn question_cost(goal: Goal, matrix: Matrix, test: Int, set: [Group]) -> Int {
  claim result >= 0

  charge(goal, price_of(matrix, test), sets.set_weight(matrix, set))
}

// No tree that starts with this test costs less.
pub spec fn is_floor_after(
  goal: Goal,
  matrix: Matrix,
  test: Int,
  set: [Group],
  floor: Int,
) -> Bool {
  opaque
  every rest: Rival {
    if separates_after(matrix, rest, test, set) {
      floor <= question_cost(goal, matrix, test, set) + rival_cost(goal, matrix, rest, set)
    }
  }
}

// What it would cost to ask every useful test of every group.
pub spec fn ceiling(goal: Goal, matrix: Matrix, set: [Group]) -> Int {
  opaque

  claim result >= 0

  charge(goal, path_price(matrix, sets.useful_tests(matrix, set)), sets.set_weight(matrix, set))
}

// A pass of this width tries every test of the set, and of its subsets.
pub spec fn is_narrow(matrix: Matrix, set: [Group], width: Int) -> Bool {
  sets.useful_tests(matrix, set).size <= width
}

// What a pass finds is only a true floor if its width has hidden nothing.
pub spec fn is_pass_floor(
  goal: Goal,
  matrix: Matrix,
  width: Int,
  set: [Group],
  floor: Int,
) -> Bool {
  0 <= floor <= ceiling(goal, matrix, set)
    and (not is_narrow(matrix, set, width) or is_floor(goal, matrix, set, floor))
}

pub spec fn are_pass_floors(
  goal: Goal,
  matrix: Matrix,
  width: Int,
  parts: [[Group]],
  floors: [Int],
) -> Bool {
  floors.size == parts.size
    and every at, part in parts { is_pass_floor(goal, matrix, width, part, floors[at]) }
}
