// Times a plan as a web page would run it, for README.md. To run it as a script:
//   stet build slow/page.stet --js tmp && node tmp/page.js

import questions { Candidate, Problem, Test, default_max_steps, plan }

fn main() {
  count = 50
  problem = Problem.new(
    List.filled_by(count, at => Candidate { name: "c{at}" }),
    List.filled_by(count, test => {
      Test { name: "t{test}", outcomes: List.filled_by(count, at => "{at == test}") }
    }),
  )

  for max_steps in [2_000_000, default_max_steps] {
    start = Clock.monotonic()
    found = plan(problem, :average, max_steps)
    took = Clock.monotonic() - start
    Console.print("{max_steps} steps: average {found.average_cost().to_fixed(2)}, {took.ms()} ms")
  }
}
