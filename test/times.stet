// Times pairs of problems that should take about as long as each other. It exits with 1 if they
// don't, or if a plan is too dear.

import questions { Candidate, Plan, Problem, UncertainTest, default_max_steps, plan }
import random
import unix
import ./support/problems { Sample, Table, checks, equally_likely, with_lists }

data Timed { found: Plan, ms: Int }

// This is the processor's time, which the scripts that run beside this one don't add to.
fn timed(problem: Problem, max_steps: Size = default_max_steps) -> Timed {
  start = unix.Process.read_clock(:thread)
  found = plan(problem, :average, max_steps)
  Timed { found, ms: (unix.Process.read_clock(:thread) - start) / 1_000_000 }
}

fn report(title: Str, one: Timed, other: Timed, passed: Bool) -> Bool {
  averages = "{one.found.average_cost().to_fixed(2)} and {other.found.average_cost().to_fixed(2)}"
  verdict = if passed { "passed" } else { "FAILED" }
  Console.print("{title}: {verdict}, {one.ms} and {other.ms} ms, averages {averages}")
  passed
}

fn are_close(one: Timed, other: Timed) -> Bool {
  max(one.ms, other.ms) <= 2 * min(one.ms, other.ms)
}

// The faults are in areas of ten, and each has five symptoms that it may or may not show.
fn areas(count: Size) -> Problem {
  area = UncertainTest { name: "Area", outcomes: List.filled_by(count, at => ["{at / 10}"]) }
  symptoms = List.filled_by(5 * count, test => UncertainTest {
    name: "t{test}",
    outcomes: List.filled_by(count, at => if at == test / 5 { ["yes", "no"] } else { ["no"] }),
  })

  Problem.uncertain(equally_likely(count), [area] + symptoms)
}

fn first_and_last_areas_are_alike(count: Size) -> Bool {
  var problem = areas(count)
  problem.record_answer("Area", "0")
  first = timed(problem)
  problem.go_back()
  problem.record_answer("Area", "{count / 10 - 1}")
  last = timed(problem)

  passed = are_close(first, last)
    and first.found.worst_cost == 50
    and last.found.worst_cost == 50
    and first.found.average_cost() == last.found.average_cost()
    and first.found.average_cost() <= 15.02
  report("first and last areas of {count}", first, last, passed)
}

fn backward(table: Table) -> Table {
  Table {
    candidates: table.candidates.reversed(),
    tests: table.tests.reversed()
      .map(test => UncertainTest { ..test, outcomes: test.outcomes.reversed() }),
  }
}

// The first few candidates are far the likeliest, and the first tests are symptoms of theirs. Then
// come many tests that they all pass, and that are only about the rest. "Likely?" is free, and
// tells which is which.
fn few_among_many(edit rng: random.Rng) -> Table {
  (few, count) = (8 + rng.below(8), 100)
  var tests = List<UncertainTest>()
  for test in 0..4 * few + 1_000 {
    outcomes = List<List<Text>>.filled_by(count, at => {
      if at < few and at == test / 4 {
        if rng.chance(0.9) { ["yes", "no"] } else { ["yes"] }
      } else {
        if at >= few and test >= 4 * few and rng.chance(0.5) { ["yes"] } else { ["no"] }
      }
    })

    tests.push(UncertainTest { name: "t{test}", outcomes })
  }

  tests.push(UncertainTest {
    name: "Likely?",
    cost: 0,
    outcomes: List.filled_by(count, at => ["{at < few}"]),
  })

  Table {
    candidates: List.filled_by(count, at => Candidate { name: "c{at}", weight: Int(at < few) }),
    tests,
  }
}

// The other tests may be of no use from the start, or only further down the tree.
fn order_does_not_matter(seed: Int) -> Bool {
  var rng = random.new(seed)
  table = few_among_many(edit rng)
  var given = table.problem(), reversed = backward(table).problem()
  if seed % 2 == 0 {
    given.record_answer("Likely?", "true")
    reversed.record_answer("Likely?", "true")
  }

  (one, other) = (timed(given, default_max_steps / 4), timed(reversed, default_max_steps / 4))
  report("drawn problem {seed}, as given and reversed", one, other, are_close(one, other))
}

fn either_way(take table: Table, test: Size, candidate: Size) -> Table {
  table.tests[test].outcomes[candidate] = ["yes", "no"]
  table
}

fn one_entry_is_cheap_among_checks(count: Size, max_steps: Size) -> Bool {
  table = Sample { candidates: equally_likely(count), tests: checks(count) }.table()
  sure = timed(table.problem(), max_steps)
  unsure = timed(either_way(table, 0, count - 1).problem(), max_steps)
  passed = unsure.ms <= 3 * sure.ms and unsure.found.average_cost() <= F64(count) / 2.0 + 0.01
  report("{count} checks, {max_steps} steps, sure and not", sure, unsure, passed)
}

// A test gives yes for one candidate or a few, so the tree is deep. The entry is drawn among the
// tests that are asked first and the candidates that are found last, so it's there for longest.
fn one_entry_is_cheap(seed: Int) -> Bool {
  var rng = random.new(seed)
  (count, reach) = (400 + rng.below(100), 1 + seed % 3)
  var table = with_lists(count, count, (test, at) => {
    if test - reach < at <= test { ["yes"] } else { ["no"] }
  })

  for at, edit test in table.tests { test.cost = 1 + at / (1 + seed * 50) }
  (test, candidate) = (rng.below(reach + 1), count - 1 - rng.below(20))
  max_steps = if seed % 2 == 0 { 0 } else { default_max_steps / 4 }
  sure = timed(table.problem(), max_steps)
  unsure = timed(either_way(table, test, candidate).problem(), max_steps)
  report("drawn problem {seed}, sure and not", sure, unsure, unsure.ms <= 3 * sure.ms)
}

fn main() -> u8 {
  var results = List<Bool>()
  for count in [200, 1_000] { results.push(first_and_last_areas_are_alike(count)) }
  for seed in 0..6 { results.push(order_does_not_matter(seed)) }
  for count in [400, 1_000] {
    for max_steps in [0, default_max_steps] {
      results.push(one_entry_is_cheap_among_checks(count, max_steps))
    }
  }

  for seed in 0..6 { results.push(one_entry_is_cheap(seed)) }
  if results.has(false) { 1 } else { 0 }
}
