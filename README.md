# questions

A Stet package that plans which tests to run to identify one candidate among many, at the lowest
average or worst-case cost that it can find. It returns a question tree and its cost, names the
candidates that no test separates, and replans when a test turns out to be unavailable.

Add it to your program with `stet add PATH/TO/THIS/FOLDER local/questions`, and then:

```stet
import local/questions { Candidate, Problem, Test, plan }

fn main() {
  var problem = Problem.new(
    [
      Candidate { name: "bulb", weight: 7 },
      Candidate { name: "fuse", weight: 2 },
      Candidate { name: "wiring", weight: 1 },
    ],
    [
      // Each test has an outcome for each candidate, in the order above.
      Test { name: "New bulb works?", cost: 2, outcomes: ["yes", "no", "no"] },
      Test { name: "Fuse looks?", cost: 3, outcomes: ["fine", "blown", "fine"] },
    ],
  )

  first = plan(problem, :average)
  Console.print("{first.tree}")
  Console.print("average {first.average_cost()}, worst {first.worst_cost}")

  // A new bulb didn't help, and the fuse box is locked.
  problem.record_answer("New bulb works?", "no")
  problem.mark_unavailable("Fuse looks?")
  for group in plan(problem).inseparable { Console.print("It's {group.join(" or ")}.") }
}
```
```text
New bulb works?
  yes -> bulb
  no -> Fuse looks?
    blown -> fuse
    fine -> wiring
average 2.9, worst 5
It's fuse or wiring.
```
demo/main.stet is a larger example, about a car that won't start.

## Calls

| Call | What it does |
|-|-|
| `Problem.new(candidates, tests)` | Weights and costs are whole numbers from 0, and default to 1. It fails with a `ProblemError` if there are no candidates, a name is repeated, a number is negative, a test has the wrong count of outcomes, or the total weight times the total cost doesn't fit in an Int. |
| `plan(problem, goal, max_steps)` | Returns a `Plan`. The goal is `:average`, which is the default, or `:worst_case`. |
| `problem.record_answer(test, outcome)` | Rules out the candidates that disagree. It fails with `UnknownTest` or `ImpossibleAnswer`, and then changes nothing. |
| `problem.mark_unavailable(test)` | Keeps later plans from asking for that test. It fails with `UnknownTest`. |

A `Plan` has `tree`, `inseparable`, `worst_cost`, `average_cost()` (exactly, that's `weighted_cost`
over `total_weight`) and `is_optimal`. A `Tree` is `:leaf(names)` or `:ask(question)`, where
`question.test` is a test's name and `question.branches` maps each outcome to the next tree. Record
each answer as you follow it, so that a new plan starts from where you are.

## How good the tree is

Finding the cheapest tree is NP-hard. `plan` makes a greedy tree first, and then improves it by
branch and bound until it's known to be the cheapest, or `max_steps` is spent. **`is_optimal` says
which.** The default takes about a second, and `max_steps: 0` gives the greedy tree. Time and memory
grow with the steps, but the same input always gives the same plan.

These are the default's times for the average, from test/large.stet. Lopsided tests, which most
candidates pass, are the hard ones.

| Candidates | Tests | Time | Shown to be optimal |
|-:|-|-:|-|
| 30 | 20 lopsided | 0.05 s | yes |
| 150 | 40 even | 0.02 s | yes |
| 150 | 40 lopsided | 0.9 s | no |
| 20,000 | 200 even | 1.3 s | no |
| 1,000 | 1,000 that each check one candidate | 3 s | no |

The greedy tree isn't limited by `max_steps`. Its time is candidates × tests × the tree's depth.

## What's proved

For every plan that's returned, optimal or not:
- Answering truthfully for any remaining candidate leads to a leaf that contains it.
- That leaf has exactly the remaining candidates that no available test separates from it, and
  `inseparable` lists every such group of two or more, and nothing else.
- The tree only asks for available tests, and each branch is an answer that some candidate would give.
- `worst_cost`, `weighted_cost` and `total_weight` match what following the tree costs.
- Recording an answer keeps exactly the candidates that agree with it. Marking a test unavailable
  removes that test, and keeps the other tests and the answers.

**Checked on every call:** the tree never asks a question whose answer is already certain. It's proved
that no such tree is returned, but that rests on a check of each test that the search chooses, which
would panic.

**Only tested:** that a plan called optimal is the cheapest (against a search of every tree, for up
to 18 candidates), that `plan` returns without a panic or an overflow, which inputs `Problem.new`
refuses, that no group is listed twice, and the tree's text.
