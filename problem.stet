// What the user knows: the candidates, the tests, and how each candidate responds to each test.

import ./rules

// A weight is a relative likelihood, such as how many times this fault has been seen.
pub data Candidate { name: Text, weight: Int = 1 }

// A test has one outcome for each candidate, in the order of the candidates.
pub data Test { name: Text, cost: Int = 1, outcomes: List<Text> }

pub type ProblemError =
  | no_candidates
  | duplicate_candidate(Text)
  | duplicate_test(Text)
  | negative_weight(Text)
  | negative_cost(Text)
  | wrong_outcome_count(Text)
  | too_large

ProblemError is Shown {
  fn text(self) -> Text {
    match self {
      :no_candidates => "there are no candidates"
      :duplicate_candidate(name) => "two candidates are named \"{name}\""
      :duplicate_test(name) => "two tests are named \"{name}\""
      :negative_weight(name) => "the candidate \"{name}\" has a negative weight"
      :negative_cost(name) => "the test \"{name}\" has a negative cost"
      :wrong_outcome_count(name) => "the test \"{name}\" needs one outcome for each candidate"
      :too_large => "the total weight times the total cost is too large, so use coarser units"
    }
  }
}

pub data UnknownTest { test: Text }

UnknownTest is Shown {
  fn text(self) -> Text { "no test is named \"{@test}\"" }
}

// No candidate agrees with both this answer and the earlier ones.
pub data ImpossibleAnswer { test: Text, outcome: Text }

ImpossibleAnswer is Shown {
  fn text(self) -> Text {
    "no remaining candidate gives \"{@outcome}\" for \"{@test}\""
  }
}

pub type Problem {
  pub readonly candidates: List<Candidate>,
  // The positions of the candidates that agree with every answer so far, in order.
  pub readonly possible: List<Size>,
  // The tests that can be run, by name.
  pub readonly tests: Map<Text, Test>,
  // These are kept because an answer may be recorded after its test has become unavailable.
  unavailable: Map<Text, Test>,
}
  claim @possible.size > 0 and every candidate in @possible { candidate < @candidates.size }
  claim every _, test in @tests { test.outcomes.size == @candidates.size }
  claim every name, _ in @unavailable { not @tests.has(name) }
  claim every _, test in @unavailable { test.outcomes.size == @candidates.size }
  claim rules.is_ascending(@possible)
  claim rules.are_candidates(@candidates)
  claim every _, test in @tests { test.cost >= 0 }
  claim rules.costs_fit(@candidates, @tests.values())

pub fn Problem.new(take candidates: List<Candidate>, take tests: List<Test>) -> Problem
    fails ProblemError {
  claim never panics
  claim succeeds == rules.is_a_problem(old candidates, old tests)
  claim if succeeds { result.candidates == old candidates }
  claim if succeeds { result.possible == range_list(0, result.candidates.size) }
  claim if succeeds {
    every test in old tests { result.tests.get(test.name) == test }
  }

  claim if succeeds { result.tests.size == (old tests).size }

  check_candidates(candidates)
  var tests_by_name = Map<Text, Test>()
  for at, test in take tests {
    invariant tests_by_name.values() == (old tests)[..at]
    invariant tests_by_name.keys() == (old tests)[..at].map(done => done.name)

    if tests_by_name.has(test.name) { fail ProblemError.duplicate_test(test.name) }
    if test.cost < 0 { fail ProblemError.negative_cost(test.name) }
    if test.outcomes.size != candidates.size { fail ProblemError.wrong_outcome_count(test.name) }
    tests_by_name[test.name] = test
  }

  if not costs_fit(candidates, tests_by_name) { fail ProblemError.too_large }
  possible = List<Size>.filled_by(candidates.size, candidate => candidate)
  Problem { candidates, possible, tests: tests_by_name, unavailable: Map() }
}

// Rules out the candidates that would have given another outcome. Later plans start from here.
pub fn Problem.record_answer(edit self, test: Str, outcome: Str)
    fails UnknownTest | ImpossibleAnswer {
  spec outcomes = (old self).outcomes_of(test)

  claim never panics
  claim fails == not (old @possible).any(candidate => outcomes.get(candidate) == outcome)
  claim if succeeds {
    @possible == (old @possible).filter(candidate => outcomes.get(candidate) == outcome)
  }

  claim identical(self, if fails { old self } else { Problem { ..old self, possible: @possible } })

  answered = @tests.get(test) else @unavailable.get(test) else fail UnknownTest { test }
  possible = @possible.filter(candidate => answered.outcomes[candidate] == outcome)
  if possible.is_empty() { fail ImpossibleAnswer { test, outcome } }
  @possible = possible
}

// Keeps later plans from asking for a test. Answers that were recorded still count.
pub fn Problem.mark_unavailable(edit self, test: Str) fails UnknownTest {
  claim never panics
  claim fails == not ((old @tests).has(test) or (old @unavailable).has(test))
  claim not @tests.has(test)
  claim every other: Text {
    other == test or @tests.get(other) == (old @tests).get(other)
  }

  claim @outcomes_of(test) == (old self).outcomes_of(test)
  claim every other: Text {
    other == test or @unavailable.get(other) == (old @unavailable).get(other)
  }

  claim @possible == old @possible and @candidates == old @candidates

  if @unavailable.has(test) { return }
  @unavailable[test] = @tests.get(test) else fail UnknownTest { test }
  @tests.retain((name, _) => name != test)  // This keeps the order, which breaks ties.
}

// The weights that plans use, by position. If only candidates of weight 0 are left, one of them is
// still the answer, so they count as equally likely.
internal fn Problem.weights(self) -> List<Int> {
  claim result.size == @candidates.size
  claim every candidate in @possible { result[candidate] == rules.weight_of(self, candidate) }

  all_zero = @possible.all(candidate => @candidates[candidate].weight == 0)
  @candidates.map(candidate => if all_zero { 1 } else { candidate.weight })
}

// It's empty if there's no such test.
spec fn Problem.outcomes_of(self, name: Str) -> [Text] {
  if @tests.get(name) is some(test) { return test.outcomes }
  if @unavailable.get(name) is some(test) { test.outcomes } else { [] }
}

fn check_candidates(candidates: [Candidate]) {
  claim succeeds == rules.are_candidates(candidates)

  if candidates.is_empty() { fail ProblemError.no_candidates }
  var names = Set<Str>()
  for candidate in candidates {
    if not names.add(candidate.name) { fail ProblemError.duplicate_candidate(candidate.name) }
    if candidate.weight < 0 { fail ProblemError.negative_weight(candidate.name) }
  }
}

// No tree costs more than running every test on every candidate. If that's below the largest Int,
// no sum of weights or costs can overflow. A 0 counts as 1, so that neither total hides the other.
fn costs_fit(candidates: [Candidate], tests: Map<Text, Test>) -> Bool {
  claim result == rules.costs_fit(candidates, tests.values())

  total_weight = candidates.sum(candidate => i128(max(candidate.weight, 1)))
  total_cost = tests.map((_, test) => i128(test.cost)).sum()
  total_weight.checked_mul(max(total_cost, 1)) is some(most) and most < Int.max_value()
}
