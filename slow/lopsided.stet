// Times README.md's slowest problem, in which each candidate could say yes to just eight tests. To
// run it:
//   stet build slow/lopsided.stet -o tmp/lopsided && tmp/lopsided

import questions { Candidate, Problem, UncertainTest, default_max_steps, plan }
import random

fn main() {
  (count, tests) = (3_900, 40)
  var rng = random.new(1)
  rows = List.filled_by(count, _ => {
    var row: List<List<Text>> =
      List.filled_by(tests, at => if at < 8 { ["yes", "no"] } else { ["no"] })
    rng.shuffle(edit row)
    row
  })

  problem = Problem.uncertain(
    List.filled_by(count, at => Candidate { name: "c{at}" }),
    List.filled_by(tests, at => UncertainTest {
      name: "t{at}",
      outcomes: rows.map(row => row[at]),
    }),
  )

  for max_steps in [0, default_max_steps] {
    start = Clock.monotonic()
    found = plan(problem, :average, max_steps)
    took = Clock.monotonic() - start
    Console.print("{max_steps} steps: average {found.average_cost().to_fixed(2)}, {took.ms()} ms")
  }
}
