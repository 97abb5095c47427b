// What the user knows: the candidates, the tests, and how each candidate responds to each test.

part outcomes, proofs/problem

import ./overlap
import ./rules
import ./proofs/lemmas

// A weight is a relative likelihood, such as how many times this fault has been seen.
pub data Candidate { name: Text, weight: Int = 1 }

// A test has one outcome for each candidate, in the order of the candidates.
pub data Test { name: Text, cost: Int = 1, outcomes: List<Text> }

// The same, with a list of the outcomes that each candidate could give. They're equally likely.
pub data UncertainTest { name: Text, cost: Int = 1, outcomes: List<List<Text>> }

pub type ProblemError =
  | no_candidates
  | duplicate_candidate(Text)
  | duplicate_test(Text)
  | negative_weight(Text)
  | negative_cost(Text)
  | wrong_outcome_count(Text)
  | too_large

ProblemError is Shown {
  fn text(self) -> Text {
    match self {
      :no_candidates => "there are no candidates"
      :duplicate_candidate(name) => "two candidates are named \"{name}\""
      :duplicate_test(name) => "two tests are named \"{name}\""
      :negative_weight(name) => "the candidate \"{name}\" has a negative weight"
      :negative_cost(name) => "the test \"{name}\" has a negative cost"
      :wrong_outcome_count(name) => "the test \"{name}\" needs one outcome for each candidate"
      :too_large => "the total weight times the total cost is too large, so use coarser units"
    }
  }
}

// A tree may need a leaf for each way in which each candidate could answer all of the tests.
pub const max_ways = 1_000_000

// With longer lists, a problem of 8 candidates and 8 tests might not be solved in the default
// steps.
pub const max_list_size = 32

// The names are a test's, and then a candidate's.
pub type ListError = empty(Text, Text) | repeated(Text, Text) | too_long(Text, Text) | too_many_ways

ListError is Shown {
  fn text(self) -> Text {
    match self {
      :empty(test, name) => "the test \"{test}\" lists no outcome for \"{name}\""
      :repeated(test, name) => "the test \"{test}\" lists an outcome twice for \"{name}\""
      :too_long(test, name) => {
        "the test \"{test}\" lists more than {max_list_size} outcomes for \"{name}\""
      }
      :too_many_ways => {
        "the problem is too large, with over {max_ways.with_commas()} ways to answer its tests"
      }
    }
  }
}

pub data UnknownTest { test: Text }

UnknownTest is Shown {
  fn text(self) -> Text { "no test is named \"{@test}\"" }
}

// No candidate agrees with both this answer and the earlier ones.
pub data ImpossibleAnswer { test: Text, outcome: Text }

ImpossibleAnswer is Shown {
  fn text(self) -> Text {
    "no remaining candidate gives \"{@outcome}\" for \"{@test}\""
  }
}

pub data NothingToTakeBack {}

NothingToTakeBack is Shown {
  fn text(self) -> Text { "there's no answer left to take back" }
}

pub data Answer { test: Text, outcome: Text }

// An answer's outcome, and what recording it replaced. A test with only sure outcomes has no lists.
pub data RecordedAnswer {
  outcome: Text,
  possible_before: List<Size>,
  lists_before: List<List<Text>>?,
}

pub type Problem {
  pub readonly candidates: List<Candidate>,
  // The positions of the candidates that agree with every answer so far, in order.
  pub readonly possible: List<Size>,
  // The tests that can be run, by name. These only have the first outcome of each list.
  pub readonly tests: Map<Text, Test>,
  // These are kept because an answer may be recorded after its test has become unavailable.
  unavailable: Map<Text, Test>,
  // Each candidate's whole list, for the tests that were given a list of two outcomes or more. Once
  // one of those is answered, it can only give that answer.
  pub readonly lists: Map<Text, List<List<Text>>>,
  // What each of a candidate's ways of answering counts for, in units that keep all of them whole.
  pub readonly way_shares: List<Int>,
  // The answers that stand, by their test's name, in the order in which they were recorded.
  answers: Map<Text, RecordedAnswer>,
  // The lists before any answer, and what every weight was multiplied by then. These never change.
  given_lists: ProofOnly<Map<Text, List<List<Text>>>>,
  scale: ProofOnly<Int>,
}
  claim @possible.size > 0 and every candidate in @possible { candidate < @candidates.size }
  claim every _, test in @tests { test.outcomes.size == @candidates.size }
  claim every name, _ in @unavailable { not @tests.has(name) }
  claim every _, test in @unavailable { test.outcomes.size == @candidates.size }
  claim rules.is_ascending(@possible)
  claim rules.are_candidates(@candidates)
  claim every _, test in @tests { test.cost >= 0 }
  claim every name, lists in @lists { @has_test(name) and rules.are_lists(lists, @candidates.size) }
  claim @way_shares.size == @candidates.size and every share in @way_shares { share >= 1 }
  claim every name, _ in @answers { @has_test(name) }
  claim every _, answer in @answers { rules.can_be_restored(answer, @candidates.size) }
  claim every name, answer in @answers {
    @lists.has(name) == (answer.lists_before is not none)
      and every list in @lists.get(name) else [] { list == [answer.outcome] }
  }

  // No cost could overflow at the start, and an answer only makes shares smaller.
  claim @scale >= 1 and rules.costs_fit(@candidates, @tests.values(), @scale)
  claim rules.are_shares_of(@scale, @way_shares, @given_lists)
  claim rules.names_in(@lists) == rules.names_in(@given_lists)
  claim every name: Text { @lists_before_any_answer(name) == @given_lists.get(name) }

  // Those that are possible are just those that could give every answer that stands.
  claim @are_left_after(@answers.size, @possible)
  claim every at in 0..@answers.size { @are_left_after(at, @answers.value_at(at).possible_before) }

pub fn Problem.new(take candidates: List<Candidate>, take tests: List<Test>) -> Problem
    fails ProblemError {
  claim never panics
  claim succeeds == rules.is_a_problem(old candidates, old tests)
  claim if succeeds { result.candidates == old candidates }
  claim if succeeds { result.possible == range_list(0, result.candidates.size) }
  claim if succeeds {
    every test in old tests { result.tests.get(test.name) == test }
  }

  claim if succeeds { result.tests.size == (old tests).size }
  claim if succeeds { result.answers.size == 0 }
  claim if succeeds {
    result.lists.size == 0 and every share in result.way_shares { share == 1 }
  }

  check_candidates(candidates)
  var by_name = Map<Text, Test>()
  by_name.reserve(tests.size)
  for at, test in take tests {
    invariant by_name.values() == (old tests)[..at]
    invariant by_name.keys() == (old tests)[..at].map(done => done.name)

    check_test(test.name, test.cost, test.outcomes.size, candidates.size, by_name)
    by_name[test.name] = test
  }

  check_costs(candidates, by_name, 1)
  way_shares = List.filled(candidates.size, 1)
  Problem.at_the_start(candidates, by_name, Map(), way_shares, proof_only(1))
}

// The same as `new`, for tests that may go either way for a candidate.
pub fn Problem.uncertain(take candidates: List<Candidate>, tests: [UncertainTest]) -> Problem
    fails ProblemError | ListError {
  claim never panics
  claim if succeeds {
    result.candidates == old candidates and result.possible == range_list(0, result.candidates.size)
  }

  claim if succeeds {
    result.tests.size == tests.size and every test in tests {
      rules.price_of(result, test.name) == test.cost
        and result.tests.has(test.name)
        and test.outcomes.size == result.candidates.size
        and every at, list in test.outcomes { rules.could_give(result, test.name, at) == list }
    }
  }

  claim if succeeds { result.answers.size == 0 }

  // So the weights are all scaled up alike.
  claim if succeeds {
    every candidate in result.possible {
      rules.share_of(result, candidate) == rules.share_of(result, 0)
    }
  }

  check_candidates(candidates)
  var by_name = Map<Text, Test>()
  by_name.reserve(tests.size)
  for at, test in tests {
    invariant by_name.keys() == tests[..at].map(done => done.name)
    invariant every _, kept in by_name {
      any done in tests[..at] { has_firsts(kept, done) }
    }

    invariant every done in tests[..at] {
      done.cost >= 0
        and done.outcomes.size == candidates.size
        and by_name.get(done.name) is some(kept)
        and has_firsts(kept, done)
    }

    check_test(test.name, test.cost, test.outcomes.size, candidates.size, by_name)
    by_name[test.name] = first_outcomes(test)
  }

  check_costs(candidates, by_name, 1)  // What `new` would refuse is reported before a bad list.
  lists = checked_lists(tests, candidates)
  (way_shares, scale) = share_out(lists, candidates.size)
  if scale > 1 { check_costs(candidates, by_name, scale) }
  Problem.at_the_start(candidates, by_name, lists, way_shares, proof_only(scale))
}

// Makes a problem from input that has been checked.
fn Problem.at_the_start(
  take candidates: List<Candidate>,
  take tests: Map<Text, Test>,
  take lists: Map<Text, List<List<Text>>>,
  take way_shares: List<Int>,
  scale: ProofOnly<Int>,
) -> Problem {
  proved require rules.are_candidates(candidates)
  proved require every _, test in tests { test.cost >= 0 and test.outcomes.size == candidates.size }
  proved require every name, of_test in lists {
    tests.has(name) and rules.are_lists(of_test, candidates.size)
  }

  proved require way_shares.size == candidates.size and every share in way_shares { share >= 1 }
  proved require scale >= 1 and rules.costs_fit(candidates, tests.values(), scale)
  proved require rules.are_shares_of(scale, way_shares, lists)
  claim never panics

  Problem {
    possible: List<Size>.filled_by(candidates.size, candidate => candidate),
    candidates,
    tests,
    unavailable: Map(),
    given_lists: proof_only(lists),
    lists,
    way_shares,
    answers: Map(),
    scale,
  }
}

// Rules out the candidates that couldn't have given this outcome. Later plans start from here.
pub fn Problem.record_answer(edit self, test: Str, outcome: Str)
    fails UnknownTest | ImpossibleAnswer {
  spec agreeing = (old @possible).filter(one => (old self).listed(test, one).has(outcome))

  claim never panics
  claim fails == (agreeing.size == 0)
  claim if succeeds {
    @possible == agreeing and @has_shared_out(old self, test, outcome)
  }

  claim @has_same_other_lists(old self, test)
  claim identical(self, Problem {
    ..old self,
    possible: @possible,
    lists: @lists,
    answers: @answers,
  })

  // A refusal or a repeat changes nothing, and a new answer becomes the latest.
  claim if fails or (old @answers).has(test) {
    identical(self, old self)
  } else {
    @has_one_more_answer(old self, test, outcome)
  }

  possible = @agreeing(test, outcome) else fail UnknownTest { test }
  if possible.is_empty() { fail ImpossibleAnswer { test, outcome } }
  proof if @answers.has(test) { answer_is_in_force(self, test) }
  if @answers.has(test) { return }  // Any other outcome was refused, so this is a repeat.

  possible_before = replace(edit @possible, possible)
  lists_before = settle(edit @lists, test, outcome, @candidates.size)
  @answers[test] = RecordedAnswer { outcome, possible_before, lists_before }

  proof rules.answer_divides_ways(old @lists, @lists, test, @candidates.size)
  prove identical(@answers.entry_list()[..@answers.size - 1], (old @answers).entry_list())
  prove every name: Text {
    identical(@first_outcomes_of(name), (old self).first_outcomes_of(name))
  }

  prove @are_left_after(@answers.size - 1, old @possible)
  prove every at in 0..@answers.size - 1 {
    @are_left_after(at, (old @answers).value_at(at).possible_before)
  }
}

// Takes back the latest answer that stands, and returns it. Unavailable tests stay unavailable.
pub fn Problem.go_back(edit self) -> ignorable Answer fails NothingToTakeBack {
  spec last = (old @answers).size - 1

  claim never panics
  claim fails == (old @answers).is_empty()
  claim if succeeds {
    result.test == (old @answers).key_at(last)
      and result.outcome == (old @answers).value_at(last).outcome
  }

  claim if succeeds {
    identical(@answers.entry_list(), (old @answers).entry_list()[..last])
  }

  claim if succeeds {
    @possible == (old @answers).value_at(last).possible_before
      and @lists.get(result.test) == (old @answers).value_at(last).lists_before
      and every other: Text {
        other == result.test or @lists.get(other) == (old @lists).get(other)
      }
  }

  claim rules.names_in(@lists) == rules.names_in(old @lists)

  claim identical(
    self,
    if fails {
      old self
    } else {
      Problem { ..old self, possible: @possible, lists: @lists, answers: @answers }
    },
  )

  if @answers.is_empty() { fail NothingToTakeBack {} }
  test = copy @answers.key_at(@answers.size - 1)
  answer = @answers.swap_remove(test) else panic("it's the last key")
  @possible = answer.possible_before
  if take answer.lists_before is some(lists) { @lists[test] = lists }
  Answer { test, outcome: answer.outcome }
}

// Keeps later plans from asking for a test. Answers that were recorded still count.
pub fn Problem.mark_unavailable(edit self, test: Str) fails UnknownTest {
  claim never panics
  claim fails == not ((old @tests).has(test) or (old @unavailable).has(test))
  claim not @tests.has(test)
  claim every other: Text {
    other == test or @tests.get(other) == (old @tests).get(other)
  }

  claim @first_outcomes_of(test) == (old self).first_outcomes_of(test)
  claim every other: Text {
    other == test or @unavailable.get(other) == (old @unavailable).get(other)
  }

  claim @possible == old @possible and @candidates == old @candidates
  claim identical(@lists, old @lists) and @way_shares == old @way_shares
  claim identical(@answers, old @answers)

  if @unavailable.has(test) { return }
  @unavailable[test] = @tests.get(test) else fail UnknownTest { test }
  @tests.retain((name, _) => name != test)  // This keeps the order, which breaks ties.
  prove every name: Text {
    identical(@first_outcomes_of(name), (old self).first_outcomes_of(name))
  }
}

// The weights that plans use, by position. If only candidates of weight 0 are left, one of them is
// still the answer, so they count as equally likely.
internal fn Problem.weights(self) -> List<Int> {
  claim never panics
  claim result.size == @candidates.size
  claim every candidate in @possible { result[candidate] == rules.weight_of(self, candidate) }

  all_zero = @possible.all(candidate => @candidates[candidate].weight == 0)
  List.filled_by(@candidates.size, at => {
    proof rules.weight_fits(self, at)
    @share_of(at) * if all_zero { 1 } else { @candidates[at].weight }
  })
}

// What a candidate's weight is multiplied by. It's 1 if there are only sure outcomes.
internal fn Problem.share_of(self, candidate: Size) -> Int {
  proved require candidate < @candidates.size
  claim never panics
  claim result == rules.share_of(self, candidate)

  proof rules.weight_fits(self, candidate)
  @way_shares[candidate] * (ways_of(@lists, candidate) else panic("its share fits in an Int"))
}

spec fn Problem.has_test(self, test: Str) -> Bool { @tests.has(test) or @unavailable.has(test) }

// What a candidate could give, whether or not the test is available.
spec fn Problem.listed(self, name: Str, candidate: Int) -> [Text] {
  outcome = @first_outcomes_of(name).get(candidate) else return []
  lists = @lists.get(name) else return [outcome]
  lists.get(candidate) else []
}

// Each candidate that's left can only give this outcome, and its share has been divided by the size
// of the list that it had.
spec fn Problem.has_shared_out(self, before: Problem, test: Str, outcome: Str) -> Bool {
  every candidate in @possible {
    @listed(test, candidate) == [outcome]
      and rules.share_of(before, candidate)
        == before.listed(test, candidate).size * rules.share_of(self, candidate)
  }
}

spec fn Problem.has_same_other_lists(self, before: Problem, test: Str) -> Bool {
  @lists.size == before.lists.size
    and rules.names_in(@lists) == rules.names_in(before.lists)
    and every other: Text {
      other == test or @lists.get(other) == before.lists.get(other)
    }
}

// This answer follows the earlier ones, and keeps what it replaced.
spec fn Problem.has_one_more_answer(self, before: Problem, test: Str, outcome: Str) -> Bool {
  @answers.size == before.answers.size + 1
    and identical(@answers.entry_list()[..@answers.size - 1], before.answers.entry_list())
    and @answers.key_at(@answers.size - 1) == test
    and @answers[test].outcome == outcome
    and @answers[test].possible_before == before.possible
    and @answers[test].lists_before == before.lists.get(test)
}

// These are just the candidates that could give each of the first answers that stand.
spec fn Problem.are_left_after(self, count: Int, left: [Size]) -> Bool {
  every candidate in 0..@candidates.size {
    left.has(candidate) == every at, entry in @answers.entry_list() {
      at >= count or rules.survives(candidate, entry.value, @first_outcomes_of(entry.key))
    }
  }
}

spec fn Problem.lists_before_any_answer(self, name: Text) -> List<List<Text>>? {
  answer = @answers.get(name) else return @lists.get(name)
  answer.lists_before
}

// The share that every candidate has before any answer.
internal spec fn Problem.whole_share(self) -> Int { @scale }

// It's empty if there's no such test.
spec fn Problem.first_outcomes_of(self, name: Str) -> [Text] {
  if @tests.get(name) is some(test) { return test.outcomes }
  if @unavailable.get(name) is some(test) { test.outcomes } else { [] }
}

fn check_candidates(candidates: [Candidate]) {
  claim succeeds == rules.are_candidates(candidates)

  if candidates.is_empty() { fail ProblemError.no_candidates }
  var names = Set<Str>()
  for candidate in candidates {
    if not names.add(candidate.name) { fail ProblemError.duplicate_candidate(candidate.name) }
    if candidate.weight < 0 { fail ProblemError.negative_weight(candidate.name) }
  }
}

// The checks that both kinds of test get.
fn check_test(
  name: Str,
  cost: Int,
  outcome_count: Size,
  candidates: Size,
  earlier: Map<Text, Test>,
) {
  if earlier.has(name) { fail ProblemError.duplicate_test(name) }
  if cost < 0 { fail ProblemError.negative_cost(name) }
  if outcome_count != candidates { fail ProblemError.wrong_outcome_count(name) }
}

fn check_lists(test: UncertainTest, candidates: [Candidate]) {
  proved require test.outcomes.size == candidates.size
  claim never panics
  claim succeeds
    == (rules.are_lists(test.outcomes, candidates.size)
      and every list in test.outcomes { list.size <= max_list_size })

  for at, list in test.outcomes {
    name = candidates[at].name
    if list.is_empty() { fail ListError.empty(test.name, name) }
    if list.size > max_list_size { fail ListError.too_long(test.name, name) }
    if has_a_repeat(list) { fail ListError.repeated(test.name, name) }
  }
}

fn has_a_repeat(list: [Text]) -> Bool {
  claim result == not list.all_distinct(outcome => outcome)

  if list.size < 2 { return false }
  var seen = Set<Str>()
  for outcome in list {
    if not seen.add(outcome) { return true }
  }

  false
}

// Returns what each of a candidate's ways counts for, and the scale that makes all of those whole.
fn share_out(lists: Map<Text, List<List<Text>>>, candidates: Size) -> (List<Int>, Int) {
  proved require candidates <= 1 << 48
    and every _, of_test in lists { rules.are_lists(of_test, candidates) }
  claim never panics
  claim if succeeds {
    (way_shares, scale) = result
    way_shares.size == candidates
      and scale >= 1
      and rules.are_shares_of(scale, way_shares, lists)
      and every share in way_shares { share >= 1 }
  }

  if lists.is_empty() { return (List.filled(candidates, 1), 1) }  // `max_ways` doesn't apply.
  ways = count_ways(lists, candidates)
  scale = least_common_multiple(ways) else fail ProblemError.too_large
  way_shares = ways.map(count => scale / count)
  (way_shares, scale)
}

// How many ways each candidate has of answering all of the tests.
fn count_ways(lists: Map<Text, List<List<Text>>>, candidates: Size) -> List<Int> {
  proved require candidates <= 1 << 48
    and every _, of_test in lists { rules.are_lists(of_test, candidates) }
  claim never panics
  claim if succeeds {
    result.size == candidates and every at, ways in result { ways == rules.ways(lists, [], at) }
  }

  var counts = List<Int>(), total = 0
  for candidate in 0..candidates {
    ways = ways_of(lists, candidate) else fail ListError.too_many_ways
    if ways > max_ways - total { fail ListError.too_many_ways }
    total += ways
    counts.push(ways)
  }

  counts
}

// It's none if it doesn't fit in an Int.
fn ways_of(lists: Map<Text, List<List<Text>>>, candidate: Size) -> Int? {
  proved require every _, of_test in lists {
    candidate < of_test.size and of_test[candidate].size > 0
  }

  claim never panics
  claim if result is some(ways) {
    ways == rules.ways(lists, [], candidate)
  } else {
    rules.ways(lists, [], candidate) > Int.max_value()
  }

  proof rules.ways_are_a_product(lists, candidate)
  var ways = 1
  for at in 0..lists.size {
    invariant ways == lemmas.product(
      rules.names_in(lists)[..at],
      name => rules.list_size(lists, name, candidate),
    )

    proof lemmas.product_of_prefix(
      rules.names_in(lists),
      name => rules.list_size(lists, name, candidate),
      at + 1,
    )
    ways = try ways.checked_mul(lists.value_at(at)[candidate].size)
  }

  ways
}

// It's none if it doesn't fit in an Int.
fn least_common_multiple(numbers: [Int]) -> Int? {
  proved require every number in numbers { number >= 1 }
  claim never panics
  claim if result is some(multiple) {
    multiple >= 1 and every number in numbers { multiple % number == 0 }
  }

  var multiple = 1
  for at, number in numbers {
    invariant multiple >= 1 and every done in numbers[..at] { multiple % done == 0 }

    common = multiple.gcd(number)
    multiple = try multiple.checked_mul(number / common)
  }

  multiple
}

// No tree costs more than running every test on every candidate. If that's below the largest Int,
// no sum of weights or costs can overflow. A 0 counts as 1, so that neither total hides the other.
fn check_costs(candidates: [Candidate], tests: Map<Text, Test>, scale: Int) {
  proved require scale >= 1
  claim succeeds == rules.costs_fit(candidates, tests.values(), scale)

  total_weight = candidates.sum(candidate => i128(max(candidate.weight, 1)))
  total_cost = tests.map((_, test) => i128(test.cost)).sum()
  scaled = total_weight.checked_mul(scale) else fail ProblemError.too_large
  most = scaled.checked_mul(max(total_cost, 1)) else fail ProblemError.too_large
  if most >= Int.max_value() { fail ProblemError.too_large }
}
