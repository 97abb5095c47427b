// The only code that knows how a test's outcomes are stored. `Problem.tests` has one outcome for
// each candidate, which is all that a sure test needs, and is quicker to read. If a test can go
// either way, that's just the first of each list, and `Problem.lists` has the whole lists.

part of problem

type Outcomes = sure([Text]) | listed([List<Text>])

// What `Problem.tests` keeps of a test. One that has an empty list never gets that far.
fn first_outcomes(test: UncertainTest) -> Test {
  claim never panics
  claim has_firsts(result, test)

  var outcomes = List<Text>()
  outcomes.reserve(test.outcomes.size)
  for list in test.outcomes {
    if list.first() is some(first) { outcomes.push(first) }
  }

  Test { name: test.name, cost: test.cost, outcomes }
}

spec fn has_firsts(kept: Test, given: UncertainTest) -> Bool {
  kept.name == given.name and kept.cost == given.cost and are_firsts(kept.outcomes, given.outcomes)
}

spec fn are_firsts(outcomes: [Text], lists: [List<Text>]) -> Bool {
  if every list in lists { list.size > 0 } {
    outcomes.size == lists.size and every at, list in lists { outcomes[at] == list[0] }
  } else {
    true
  }
}

// What `Problem.lists` keeps of the tests. It fails at the first bad list.
fn checked_lists(tests: [UncertainTest], candidates: [Candidate]) -> Map<Text, List<List<Text>>> {
  proved require tests.all_distinct(test => test.name)
  proved require every test in tests { test.outcomes.size == candidates.size }
  claim never panics
  claim if succeeds { are_whole_lists(result, tests, candidates.size) }

  var lists = Map<Text, List<List<Text>>>()
  for test in tests {
    check_lists(test, candidates)
    if test.outcomes.any(list => list.size > 1) { lists[test.name] = test.outcomes }
  }

  lists
}

spec fn are_whole_lists(
  kept: Map<Text, List<List<Text>>>,
  given: [UncertainTest],
  candidates: Int,
) -> Bool {
  (every name, lists in kept {
    any test in given { test.name == name and test.outcomes == lists }
  })
    and every test in given {
      rules.are_lists(test.outcomes, candidates)
        and (kept.get(test.name) == test.outcomes
          or (not kept.has(test.name) and every list in test.outcomes { list.size == 1 }))
    }
}

// Chooses the shape to believe, whether or not the test is available. It's none for an unknown
// test.
fn Problem.find_outcomes(self, test: Str) -> Outcomes? {
  if @lists.get(test) is some(lists) { return :listed(lists) }
  if @tests.get(test) is some(available) { return :sure(available.outcomes) }
  if @unavailable.get(test) is some(unavailable) { :sure(unavailable.outcomes) } else { none }
}

// The same, for an available test.
fn Problem.outcomes(self, test: Str) -> Outcomes {
  proved require @tests.has(test)
  claim never panics
  claim match result {
    :sure(outcomes) => not @lists.has(test) and outcomes == @tests[test].outcomes
    :listed(lists) => @lists.get(test) is some(stored) and lists == stored
  }

  @find_outcomes(test) else panic("it's available")
}

// The outcomes that an available test could have for a candidate.
internal fn Problem.could_give(self, test: Str, candidate: Size) -> [Text] {
  proved require @tests.has(test) and candidate < @candidates.size
  claim never panics
  claim result == rules.could_give(self, test, candidate)

  match @outcomes(test) {
    :sure(outcomes) => outcomes[candidate..candidate + 1]
    :listed(lists) => lists[candidate]
  }
}

// The remaining candidates that could give this outcome. It's none for an unknown test.
fn Problem.agreeing(self, test: Str, outcome: Str) -> List<Size>? {
  claim never panics
  claim (result is not none) == @has_test(test)
  claim if result is some(agreeing) {
    agreeing == @possible.filter(candidate => @listed(test, candidate).has(outcome))
  }

  match try @find_outcomes(test) {
    :sure(outcomes) => @possible.filter(candidate => outcomes[candidate] == outcome)
    :listed(lists) => @possible.filter(candidate => lists[candidate].has(outcome))
  }
}

// The candidates that could give each outcome, in the order of a question's branches.
internal fn Problem.partition(self, test: Text, possible: [Size]) -> Map<Str, List<Size>> {
  proved require @tests.has(test) and every candidate in possible { candidate < @candidates.size }
  claim never panics
  claim every candidate in possible {
    every outcome in rules.could_give(self, test, candidate) { result.has(outcome) }
  }

  claim every outcome, part in result {
    part.size > 0 and part == rules.giving(self, test, outcome, possible)
  }

  match @outcomes(test) {
    :sure(outcomes) => {
      prove every one in possible { rules.could_give(self, test, one) == [outcomes[one]] }
      possible.group_by(candidate => outcomes[candidate][..])
    }
    :listed(lists) => {
      prove every one in possible { rules.could_give(self, test, one) == lists[one] }
      overlap.by_outcome(possible, lists, candidate => candidate)
    }
  }
}

// Gives remaining candidates the same number if they could give the same outcomes. Those that are
// ruled out are left at 0.
internal fn Problem.numbered_outcomes(self, test: Text) -> List<u32> {
  proved require @tests.has(test)
  claim never panics
  claim is_numbering(self, test, result)

  match @outcomes(test) {
    :sure(outcomes) => {
      prove every a in @possible {
        every b in @possible {
          (outcomes[a] == outcomes[b]) == is_permutation([outcomes[a]], [outcomes[b]])
        }
      }

      number_entries(self, outcomes)
    }
    :listed(lists) => {
      sorted = lists.map(list => list.sorted())
      prove every a in @possible {
        every b in @possible {
          (sorted[a] == sorted[b]) == is_permutation(lists[a], lists[b])
        }
      }

      number_entries(self, sorted)
    }
  }
}

fn number_entries<Entry: Key + Copy>(problem: Problem, entries: [Entry]) -> List<u32> {
  proved require entries.size == problem.candidates.size
  claim never panics
  claim has_no_gaps(problem, result) and every a in problem.possible {
    every b in problem.possible { (result[a] == result[b]) == (entries[a] == entries[b]) }
  }

  var numbers = Map<Entry, u32>(), outcomes = List.filled(problem.candidates.size, u32(0))
  for at, candidate in problem.possible {
    invariant every i in 0..numbers.size { numbers.value_at(i) == i }
    invariant every done in problem.possible[..at] { numbers.get(entries[done]) == outcomes[done] }

    invariant every number in 0..numbers.size {
      any done in problem.possible[..at] { outcomes[done] == number }
    }

    outcomes[candidate] = numbers.get_or_insert(entries[candidate], u32(numbers.size))
  }

  outcomes
}

// Each list of outcomes has its own number, and no number is skipped.
internal spec fn is_numbering(problem: Problem, name: Text, numbers: [u32]) -> Bool {
  has_no_gaps(problem, numbers) and every a in problem.possible {
    every b in problem.possible {
      (numbers[a] == numbers[b])
        == is_permutation(rules.could_give(problem, name, a), rules.could_give(problem, name, b))
    }
  }
}

internal spec fn has_no_gaps(problem: Problem, numbers: [u32]) -> Bool {
  numbers.size == problem.candidates.size and every candidate in problem.possible {
    every lower in 0..numbers[candidate] {
      any other in problem.possible { numbers[other] == lower }
    }
  }
}

// These candidates' lists for a test. It's empty if the test was given only sure outcomes.
internal fn Problem.either_way_lists(self, test: Text, candidates: [Size]) -> List<List<Text>> {
  proved require @tests.has(test) and every candidate in candidates { candidate < @candidates.size }
  claim never panics
  claim result == candidates.map(candidate => rules.could_give(self, test, candidate))
    or (result.size == 0
      and every candidate in candidates { rules.could_give(self, test, candidate).size == 1 })

  match @outcomes(test) {
    :sure(_) => []
    :listed(lists) => candidates.map(candidate => lists[candidate])
  }
}

// An answered test won't go the other way in this job, so each candidate loses the ways in which it
// would have. Returns the lists that this replaces, if the test has any.
fn settle(
  edit lists: Map<Text, List<List<Text>>>,
  test: Str,
  outcome: Str,
  candidates: Size,
) -> List<List<Text>>? {
  if lists.has(test) { lists.put(test, List.filled(candidates, [outcome])) } else { none }
}
