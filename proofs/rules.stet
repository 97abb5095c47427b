// Lemmas for the claims on trees.

part of rules

pub spec fn most_for(problem: Problem, candidate: Int) -> Int {
  max(problem.candidates.get(candidate)?.weight else 0, 1)
}

pub proof fn subset_is_lighter(problem: Problem, subset: [Size], end: Int) {
  require 0 <= end <= problem.candidates.size
  require is_ascending(subset) and every candidate in subset { candidate < end }
  claim subset.sum(one => most_for(problem, one)) <= most_weight(problem.candidates[..end])
  decreases end

  if end == 0 { return }
  if subset.last() == end - 1 {
    subset_is_lighter(problem, subset[..subset.size - 1], end - 1)
  } else {
    subset_is_lighter(problem, subset, end - 1)
  }
}
