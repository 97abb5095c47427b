// Times pairs of problems that should take about as long as each other. It exits with 1 if they
// don't, or if a plan is too dear.

import questions { Candidate, Plan, Problem, UncertainTest, default_max_steps, plan }
import unix

data Timed { found: Plan, ms: Int }

// This is the processor's time, which the scripts that run beside this one don't add to.
fn timed(problem: Problem, max_steps: Size = default_max_steps) -> Timed {
  start = unix.Process.read_clock(:thread)
  found = plan(problem, :average, max_steps)
  Timed { found, ms: (unix.Process.read_clock(:thread) - start) / 1_000_000 }
}

fn report(title: Str, one: Timed, other: Timed, passed: Bool) -> Bool {
  averages = "{one.found.average_cost().to_fixed(2)} and {other.found.average_cost().to_fixed(2)}"
  verdict = if passed { "passed" } else { "FAILED" }
  Console.print("{title}: {verdict}, {one.ms} and {other.ms} ms, averages {averages}")
  passed
}

fn are_close(one: Timed, other: Timed) -> Bool {
  max(one.ms, other.ms) <= 2 * min(one.ms, other.ms)
}

fn candidates(count: Size) -> List<Candidate> {
  List.filled_by(count, at => Candidate { name: "c{at}" })
}

// The faults are in areas of ten, and each has five symptoms that it may or may not show.
fn areas(count: Size) -> Problem {
  area = UncertainTest { name: "Area", outcomes: List.filled_by(count, at => ["{at / 10}"]) }
  symptoms = List.filled_by(5 * count, test => UncertainTest {
    name: "t{test}",
    outcomes: List.filled_by(count, at => if at == test / 5 { ["yes", "no"] } else { ["no"] }),
  })

  Problem.uncertain(candidates(count), [area] + symptoms)
}

fn first_and_last_areas_are_alike(count: Size) -> Bool {
  var problem = areas(count)
  problem.record_answer("Area", "0")
  first = timed(problem)
  problem.go_back()
  problem.record_answer("Area", "{count / 10 - 1}")
  last = timed(problem)

  passed = are_close(first, last)
    and first.found.worst_cost == 50
    and last.found.worst_cost == 50
    and first.found.average_cost() == last.found.average_cost()
    and first.found.average_cost() <= 15.02
  report("first and last areas of {count}", first, last, passed)
}

fn main() -> u8 {
  results = [first_and_last_areas_are_alike(200), first_and_last_areas_are_alike(1_000)]
  if results.has(false) { 1 } else { 0 }
}
