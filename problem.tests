fn pets() -> List<Candidate> { [Candidate { name: "cat" }, Candidate { name: "dog" }] }

fn barks(cost: Int = 1) -> Test { Test { name: "barks", cost, outcomes: ["no", "yes"] } }

test "a problem keeps what it was given" {
  problem = Problem.new(pets(), [barks()])
  expect problem.candidates == pets() and problem.tests.values() == [barks()]
}

test "a weight or a cost that's left out is 1" {
  expect Candidate { name: "cat" }.weight == 1 and Test { name: "barks", outcomes: [] }.cost == 1
}

test "bad input is refused, with the name that's at fault" {
  expect Problem.new([], []) fails :no_candidates
  expect Problem.new(pets() + pets(), []) fails :duplicate_candidate("cat")
  expect Problem.new(pets(), [barks(), barks(2)]) fails :duplicate_test("barks")
  expect Problem.new([Candidate { name: "cat", weight: -1 }], []) fails :negative_weight("cat")
  expect Problem.new(pets(), [barks(-1)]) fails :negative_cost("barks")
  expect Problem.new([Candidate { name: "cat" }], [barks()]) fails :wrong_outcome_count("barks")
  expect Problem.new(pets() + [Candidate { name: "eel" }], [barks()]) fails :wrong_outcome_count(
    "barks"
  )
}

test "numbers are refused only when a cost could overflow" {
  half = Int.max_value() / 2
  _ = Problem.new(pets(), [barks(half)])
  expect Problem.new(pets(), [barks(half + 1)]) fails :too_large

  heavy = pets().map(pet => Candidate { ..pet, weight: Int.max_value() })
  expect Problem.new(heavy, [barks(each(0, 1, Int.max_value()))]) fails :too_large
}

test "each error says what's wrong, and where" {
  errors: List<ProblemError> = [
    :no_candidates,
    :duplicate_candidate("cat"),
    :duplicate_test("barks"),
    :negative_weight("cat"),
    :negative_cost("barks"),
    :wrong_outcome_count("barks"),
    :too_large,
  ]

  expect errors.map(error => "{error}") == [
    "there are no candidates",
    `two candidates are named "cat"`,
    `two tests are named "barks"`,
    `the candidate "cat" has a negative weight`,
    `the test "barks" has a negative cost`,
    `the test "barks" needs one outcome for each candidate`,
    "the total weight times the total cost is too large, so use coarser units",
  ]

  expect "{UnknownTest { test: "purrs" }}" == `no test is named "purrs"`
  expect "{ImpossibleAnswer { test: "barks", outcome: "maybe" }}"
    == `no remaining candidate gives "maybe" for "barks"`
}
