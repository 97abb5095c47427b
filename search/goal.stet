import ./costs as specs

// What a plan makes as small as it can: the weighted average of the paths' costs, or the largest.
// The search leaves out the average's division by the total weight, so its costs are exact.
pub type Goal = average | worst_case

// What a question adds to a tree's cost, if the candidates that get to it have this weight.
internal fn Goal.question_cost(self, test_cost: Int, weight: Int) -> Int {
  match self {
    :average => test_cost * weight
    :worst_case => test_cost
  }
}

// What a question's branches cost together.
internal fn Goal.combine(self, costs: [Int]) -> Int {
  proved require costs.size > 0 and every cost in costs { cost >= 0 }
  proved require specs.combined(self, costs) <= Int.max_value()
  claim never panics
  claim result == specs.combined(self, costs)

  match self {
    :average => costs.sum()
    :worst_case => costs.max() else panic("a question has branches")
  }
}

// What they cost together once one of them has risen, if that was `total` before.
internal fn Goal.raise(self, total: Int, before: Int, after: Int) -> Int {
  match self {
    :average => total - before + after
    :worst_case => max(total, after)
  }
}

// What one branch has to stay below for `total` to stay below `limit`, if it now counts for `cost`.
internal fn Goal.branch_limit(self, limit: Int, total: Int, cost: Int) -> Int {
  match self {
    :average => limit - (total - cost)
    :worst_case => limit
  }
}
