import ../problem { Candidate }
import ../test/support/problems { checks, with_uneven_costs }

// Each test checks one candidate. The bounds are weak for those, so this takes millions of steps.
fn one_at_a_time() -> Problem {
  count = 13
  Problem.new(
    List.filled_by(count, at => Candidate { name: "c{at}", weight: 1 + 100 / (at + 1) }),
    with_uneven_costs(checks(count)),
  )
}

fn steps_taken(problem: Problem, max_steps: Size) -> Int {
  max_steps - (Search.run(problem, :average, max_steps).steps_left else panic("it has a limit"))
}

test "every step counts against the limit, however large that is" {
  set_time_limit(120s)
  problem = one_at_a_time()
  needed = steps_taken(problem, 1 << 50)
  expect needed > 1_000_000
  expect Search.run(problem, :average, needed).is_optimal()
  expect not Search.run(problem, :average, needed - 1).is_optimal()
}

test "the limit bounds how many sets are remembered" {
  problem = one_at_a_time()
  max_steps = each(1_000, 10_000, 100_000)
  greedy = Search.run(problem, :average, 0).memo.size
  expect greedy < Search.run(problem, :average, 100_000).memo.size
  expect Search.run(problem, :average, max_steps).memo.size <= greedy + max_steps / overhead_steps
}
