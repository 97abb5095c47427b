// What the user knows: the candidates, the tests, and how each candidate responds to each test.

// A weight is a relative likelihood, such as how many times this fault has been seen.
pub data Candidate { name: Text, weight: Int = 1 }

// A test has one outcome for each candidate, in the order of the candidates.
pub data Test { name: Text, cost: Int = 1, outcomes: List<Text> }

pub type ProblemError =
  | no_candidates
  | duplicate_candidate(Text)
  | duplicate_test(Text)
  | negative_weight(Text)
  | negative_cost(Text)
  | wrong_outcome_count(Text)
  | too_large

ProblemError is Shown {
  fn text(self) -> Text {
    match self {
      :no_candidates => "there are no candidates"
      :duplicate_candidate(name) => "two candidates are named \"{name}\""
      :duplicate_test(name) => "two tests are named \"{name}\""
      :negative_weight(name) => "the candidate \"{name}\" has a negative weight"
      :negative_cost(name) => "the test \"{name}\" has a negative cost"
      :wrong_outcome_count(name) => "the test \"{name}\" needs one outcome for each candidate"
      :too_large => "the total weight times the total cost is too large, so use coarser units"
    }
  }
}

pub type Problem {
  pub readonly candidates: List<Candidate>,
  // The key is the test's name.
  pub readonly tests: Map<Text, Test>,
}
  claim every _, test in @tests { test.outcomes.size == @candidates.size }

pub fn Problem.new(take candidates: List<Candidate>, take tests: List<Test>) -> Problem
    fails ProblemError {
  check_candidates(candidates)
  var tests_by_name = Map<Text, Test>()
  for test in take tests {
    if tests_by_name.has(test.name) { fail ProblemError.duplicate_test(test.name) }
    if test.cost < 0 { fail ProblemError.negative_cost(test.name) }
    if test.outcomes.size != candidates.size { fail ProblemError.wrong_outcome_count(test.name) }
    tests_by_name[test.name] = test
  }

  if not costs_fit(candidates, tests_by_name) { fail ProblemError.too_large }
  Problem { candidates, tests: tests_by_name }
}

fn check_candidates(candidates: [Candidate]) {
  if candidates.is_empty() { fail ProblemError.no_candidates }
  var names = Set<Str>()
  for candidate in candidates {
    if not names.add(candidate.name) { fail ProblemError.duplicate_candidate(candidate.name) }
    if candidate.weight < 0 { fail ProblemError.negative_weight(candidate.name) }
  }
}

// No tree costs more than running every test on every candidate. If that's below the largest Int,
// no sum of weights or costs can overflow. A 0 counts as 1, so that neither total hides the other.
fn costs_fit(candidates: [Candidate], tests: Map<Text, Test>) -> Bool {
  total_weight = candidates.sum(candidate => i128(max(candidate.weight, 1)))
  total_cost = tests.map((_, test) => i128(test.cost)).sum()
  total_weight.checked_mul(max(total_cost, 1)) is some(most) and most < Int.max_value()
}
