// Times README.md's slowest problem, in which each candidate could say yes to just eight tests. To
// run it:
//   stet build slow/lopsided.stet -o tmp/lopsided && tmp/lopsided

import questions { default_max_steps }
import random
import ../test/support/cases { timed_plan }
import ../test/support/problems { yes_or_no }

fn main() {
  var rng = random.new(1)
  problem = yes_or_no(3_900, 40, 8, 0.0, edit rng).problem()
  for max_steps in [0, default_max_steps] {
    (_, summary) = timed_plan(problem, :average, max_steps)
    Console.print(summary)
  }
}
