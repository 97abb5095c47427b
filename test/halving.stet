// Plans for parts that each have a cheap check, and that dearer tests can halve. It exits with 1 if
// a plan costs over a tenth more than halving the best number of times and then checking.

import questions { plan }
import ./support/problems { checks_and_digits }

// The costs are the most that the default plan for each goal may have.
data Case { digits: Size, digit_cost: Int, average: F64, worst: Int }

const cases: List<Case> = [
  Case { digits: 5, digit_cost: 5, average: 14.78, worst: 18 },
  Case { digits: 6, digit_cost: 9, average: 28.0, worst: 36 },
  Case { digits: 10, digit_cost: 90, average: 339.0, worst: 436 },
]

fn main() -> u8 {
  var all_passed = true
  for case in cases {
    problem = checks_and_digits(case.digits, case.digit_cost)
    (average, worst) = (plan(problem).average_cost(), plan(problem, :worst_case).worst_cost)
    passed = average <= case.average and worst <= case.worst
    all_passed = all_passed and passed

    verdict = if passed { "passed" } else { "FAILED" }
    Console.print(
      "{1 << case.digits} parts: {verdict}, average {average.to_fixed(2)}, worst {worst}"
    )
  }

  if all_passed { 0 } else { 1 }
}
