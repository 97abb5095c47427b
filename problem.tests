fn pets() -> List<Candidate> { [Candidate { name: "cat" }, Candidate { name: "dog" }] }

fn barks(cost: Int = 1) -> Test { Test { name: "barks", cost, outcomes: ["no", "yes"] } }

test "a problem keeps what it was given" {
  problem = Problem.new(pets(), [barks()])
  expect problem.candidates == pets() and problem.tests.values() == [barks()]
}

test "a weight or a cost that's left out is 1" {
  expect Candidate { name: "cat" }.weight == 1 and Test { name: "barks", outcomes: [] }.cost == 1
}

test "bad input is refused, with the name that's at fault" {
  expect Problem.new([], []) fails :no_candidates
  expect Problem.new(pets() + pets(), []) fails :duplicate_candidate("cat")
  expect Problem.new(pets(), [barks(), barks(2)]) fails :duplicate_test("barks")
  expect Problem.new([Candidate { name: "cat", weight: -1 }], []) fails :negative_weight("cat")
  expect Problem.new(pets(), [barks(-1)]) fails :negative_cost("barks")
  expect Problem.new([Candidate { name: "cat" }], [barks()]) fails :wrong_outcome_count("barks")
  expect Problem.new(pets() + [Candidate { name: "eel" }], [barks()]) fails :wrong_outcome_count(
    "barks"
  )
}

test "numbers are refused only when a cost could overflow" {
  half = Int.max_value() / 2
  _ = Problem.new(pets(), [barks(half)])
  expect Problem.new(pets(), [barks(half + 1)]) fails :too_large

  heavy = pets().map(pet => Candidate { ..pet, weight: Int.max_value() })
  expect Problem.new(heavy, [barks(each(0, 1, Int.max_value()))]) fails :too_large
}

test "each error says what's wrong, and where" {
  errors: List<ProblemError> = [
    :no_candidates,
    :duplicate_candidate("cat"),
    :duplicate_test("barks"),
    :negative_weight("cat"),
    :negative_cost("barks"),
    :wrong_outcome_count("barks"),
    :too_large,
  ]

  expect errors.map(error => "{error}") == [
    "there are no candidates",
    `two candidates are named "cat"`,
    `two tests are named "barks"`,
    `the candidate "cat" has a negative weight`,
    `the test "barks" has a negative cost`,
    `the test "barks" needs one outcome for each candidate`,
    "the total weight times the total cost is too large, so use coarser units",
  ]

  expect "{UnknownTest { test: "purrs" }}" == `no test is named "purrs"`
  expect "{ImpossibleAnswer { test: "barks", outcome: "maybe" }}"
    == `no remaining candidate gives "maybe" for "barks"`
  expect "{NothingToTakeBack {}}" == "there's no answer left to take back"
}

fn uncertain(name: Str, cat: [Str], dog: [Str], cost: Int = 1) -> UncertainTest {
  outcomes: List<List<Text>> = [cat.map(one => "{one}"), dog.map(one => "{one}")]
  UncertainTest { name, cost, outcomes }
}

// Each test has this many outcomes for the cat, and one for the dog.
fn with_lists_of(sizes: [Size]) -> List<UncertainTest> {
  List.filled_by(sizes.size, at => {
    UncertainTest { name: "t{at}", outcomes: [List.filled_by(sizes[at], one => "{one}"), ["0"]] }
  })
}

test "a list that's empty or repeats an outcome is refused, with its test and candidate" {
  expect Problem.uncertain(pets(), [uncertain("naps", ["y"], [])]) fails ListError.empty(
    "naps",
    "dog",
  )
  expect Problem.uncertain(pets(), [
    uncertain("naps", ["y", "n", "y"], ["n"]),
  ]) fails ListError.repeated("naps", "cat")
}

test "a problem with lists is refused for the same faults as any other" {
  naps = uncertain("naps", ["y", "n"], ["n"])
  expect Problem.uncertain([], [naps]) fails ProblemError.no_candidates
  expect Problem.uncertain(pets(), [naps, naps]) fails ProblemError.duplicate_test("naps")
  expect Problem.uncertain(
    [Candidate { name: "cat" }],
    [naps],
  ) fails ProblemError.wrong_outcome_count("naps")
}

test "lists of one are sure outcomes" {
  problem = Problem.uncertain(pets(), [uncertain("barks", ["no"], ["yes"])])
  sure = Problem.new(pets(), [barks()])
  expect problem.candidates == sure.candidates and problem.possible == sure.possible
  expect problem.tests == sure.tests and problem.unavailable == sure.unavailable
  expect problem.lists == sure.lists and problem.way_shares == sure.way_shares
  expect problem.answers == sure.answers
}

test "a problem with lists is refused just beyond each limit" {
  _ = Problem.uncertain(pets(), with_lists_of([32]))
  expect Problem.uncertain(pets(), with_lists_of([33])) fails ListError.too_long("t0", "cat")

  // The dog has one way, and the cat has 1,000,000.
  million = with_lists_of([10; 6])
  only_cat = million.map(test => UncertainTest { ..test, outcomes: [test.outcomes[0]] })
  _ = Problem.uncertain([Candidate { name: "cat" }], only_cat)
  expect Problem.uncertain(pets(), million) fails ListError.too_many_ways
  expect Problem.uncertain(pets(), with_lists_of([2; 70])) fails ListError.too_many_ways

  // The weights are scaled by 12, and add up to 2.
  most = Int.max_value() / 24
  (four, six) = (["a", "b", "c", "d"], ["a", "b", "c", "d", "e", "f"])
  _ = Problem.uncertain(pets(), [uncertain("naps", four, six, most)])
  expect Problem.uncertain(pets(), [
    uncertain("naps", four, six, most + 1),
  ]) fails ProblemError.too_large
}

test "ways that have no common multiple in an Int are refused" {
  sizes = [2, 3, 5, 7, 11, 13, 17, 19, 23, 29, 31]
  lists = sizes.map(size => List.filled_by(size, one => "{one}"))
  expect Problem.uncertain(
    sizes.map(size => Candidate { name: "{size}" }),
    List.filled_by(2, at => UncertainTest { name: "t{at}", outcomes: lists }),
  ) fails ProblemError.too_large
}

test "an answer keeps whoever could give it, shares out their weight, and can't be changed" {
  var problem = Problem.uncertain(pets(), [uncertain("naps", ["y", "n", "?"], ["n", "y"])])
  if each(true, false) { problem.mark_unavailable("naps") }
  expect problem.weights() == [6, 6]
  var only_cat = copy problem
  only_cat.record_answer("naps", "?")
  expect only_cat.possible == [0]

  for _ in 0..2 {
    problem.record_answer("naps", "n")
    expect problem.record_answer("naps", "y") fails ImpossibleAnswer { test: "naps", outcome: "y" }
    expect problem.possible == [0, 1] and problem.weights() == [2, 3]
  }
}

test "each error about lists says what's wrong, and where" {
  errors: List<ListError> = [
    :empty("naps", "cat"),
    :repeated("naps", "cat"),
    :too_long("naps", "cat"),
    :too_many_ways,
  ]
  expect errors.map(error => "{error}") == [
    `the test "naps" lists no outcome for "cat"`,
    `the test "naps" lists an outcome twice for "cat"`,
    `the test "naps" lists more than 32 outcomes for "cat"`,
    "the problem is too large, with over 1,000,000 ways to answer its tests",
  ]
}
