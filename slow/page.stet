// Times a plan as a web page would run it, for README.md. To run it as a script:
//   stet build slow/page.stet --js tmp && node tmp/page.js

import questions { Problem, default_max_steps }
import ../test/support/cases { timed_plan }
import ../test/support/problems { checks, equally_likely }

fn main() {
  problem = Problem.new(equally_likely(50), checks(50))
  for max_steps in [2_000_000, default_max_steps] {
    (_, summary) = timed_plan(problem, :average, max_steps)
    Console.print(summary)
  }
}
