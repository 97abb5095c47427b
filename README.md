# questions

A Stet package that plans which tests to run to identify one candidate among many, at the lowest
average or worst-case cost that it can find. It returns a question tree and its cost, names the
candidates that no test separates, and replans when a test turns out to be unavailable.

Add it to your program with `stet add PATH/TO/THIS/FOLDER local/questions`, and then:

```stet
import local/questions { Candidate, Problem, Test, plan }

fn main() {
  var problem = Problem.new(
    [
      Candidate { name: "bulb", weight: 7 },
      Candidate { name: "fuse", weight: 2 },
      Candidate { name: "wiring", weight: 1 },
    ],
    [
      // Each test has an outcome for each candidate, in the order above.
      Test { name: "New bulb works?", cost: 2, outcomes: ["yes", "no", "no"] },
      Test { name: "Fuse looks?", cost: 3, outcomes: ["fine", "blown", "fine"] },
    ],
  )

  first = plan(problem, :average)
  Console.print("{first.tree}")
  Console.print("average {first.average_cost()}, worst {first.worst_cost}")

  // A new bulb didn't help, and the fuse box is locked.
  problem.record_answer("New bulb works?", "no")
  problem.mark_unavailable("Fuse looks?")
  for group in plan(problem).inseparable { Console.print("It's {group.join(" or ")}.") }
}
```
```text
New bulb works?
  yes -> bulb
  no -> Fuse looks?
    blown -> fuse
    fine -> wiring
average 2.9, worst 5
It's fuse or wiring.
```
demo/main.stet is a larger example, about a car that won't start.

## Calls

| Call | What it does |
|-|-|
| `Problem.new(candidates, tests)` | Weights and costs are whole numbers from 0, and default to 1. It fails with a `ProblemError` if there are no candidates, a name is repeated, a number is negative, a test has the wrong count of outcomes, or the total weight times the total cost reaches the largest Int. For that, a weight of 0 or a total cost of 0 counts as 1. |
| `plan(problem, goal, max_steps)` | Returns a `Plan`. The goal is `:average`, which is the default, or `:worst_case`. `max_steps` is a `Size`, from 0 to 2^56, so pass `1 << 56` for no limit and not `Int.max_value()`. |
| `problem.record_answer(test, outcome)` | Rules out the candidates that disagree. It fails with `UnknownTest` or `ImpossibleAnswer`, and then changes nothing. |
| `problem.mark_unavailable(test)` | Keeps later plans from asking for that test. It fails with `UnknownTest`. |

A `Plan` has `tree`, `inseparable`, `worst_cost`, `average_cost()` (exactly, that's `weighted_cost`
over `total_weight`) and `is_optimal`. A `Tree` is `:leaf(names)` or `:ask(question)`, where
`question.test` is a test's name and `question.branches` maps each outcome to the next tree. Record
each answer as you follow it, so that a new plan starts from where you are.

## How good the tree is

Finding the cheapest tree is NP-hard. `plan` makes a greedy tree first, and then improves it by
branch and bound until it's known to be the cheapest, or `max_steps` is spent. **`is_optimal` says
which.** The default takes about a second, and `max_steps: 0` gives the greedy tree. Time and memory
grow with the steps, but the same input always gives the same plan.

These are the default's times for the average, from test/large.stet. Lopsided tests, which most
candidates pass, are the hard ones.

| Candidates | Tests | Time | Shown to be optimal |
|-:|-|-:|-|
| 30 | 20 lopsided | 0.05 s | yes |
| 150 | 40 even | 0.02 s | yes |
| 150 | 40 lopsided | 0.9 s | no |
| 20,000 | 200 even | 1.3 s | no |
| 1,000 | 1,000 that each check one candidate | 3 s | no |

The greedy tree isn't limited by `max_steps`. Its time is candidates × tests × the tree's depth.

A branch whose candidates all weigh 0 adds nothing to the average, so even an optimal plan for the
average may leave it dear. If your answers lead there, plan again, and they count as equally likely.

## What's proved

For every problem, goal and `max_steps`:
- `plan` ends, and returns without a panic or an overflow, unless it runs out of stack or memory.
- Answering truthfully for any remaining candidate leads to a leaf that contains it.
- That leaf has exactly the remaining candidates that no available test separates from it, in the
  order given. `inseparable` lists every such group of two or more, and nothing else.
- The tree never asks a question whose answer is already certain. It only asks for available tests,
  and each branch is an answer that some remaining candidate would give.
- `worst_cost`, `weighted_cost` and `total_weight` match what following the tree costs.
- If a plan is called optimal, no tree of available tests that identifies the same candidates does
  better at the goal. That covers the search's bounds, its memo and each test that it skips.

And of a `Problem`:
- `Problem.new` refuses just the inputs listed above, and keeps the candidates and tests of others.
- Recording an answer keeps exactly the candidates that agree with it. Marking a test unavailable
  removes that test, and keeps the other tests and the answers.
- None of those three calls panics.

**Where the proofs stop.** They don't say that any plan is called optimal, how good the other plans
are, or how long a call takes. The recursion goes as deep as the longest path that's tried, and a
tree 999 questions deep is tested natively. A browser's stack may only hold some hundreds. The proofs
take the standard library's claims as given, including the few that it only assumes. No rule rests on
a check at run time.

**Only tested:**
- With the default steps, small problems are solved and called optimal, and each branch also costs
  the least at the goal for its own candidates, by the whole plan's weights. These are compared with
  a search of every tree.
- The greedy tree heeds weights and how much a test tells, a short search tries a dear test with many
  outcomes, and the large problems' plans cost no more than they do today.
- A search stops when `max_steps` is spent, and its memo grows no faster than its steps. It's proved
  that each charge counts against the limit, but not that the charges match the work.
- More steps never make a plan worse, and a search that's cut short returns the best tree that it has
  found. It's proved that the cost noted for a set never rises, which is less than that.
- However few the steps, no branch costs more at the goal than one test that would finish it, by the
  whole plan's weights.
- Weights don't affect a worst-case tree. It's proved that the search is given equal weights.
- Which of several alike tests is asked, the order of the branches, and that no group is listed twice.
- Which error a refused call gives, `average_cost()`, and the text of errors and trees.

The claims are on `plan` in questions.stet and in problem.stet, in the terms of rules.stet. To follow
the proof that a plan is optimal, read these in search/:

| File | What it shows |
|-|-|
| sets.stet, proofs/matrix.stet | The search's table of numbers is the same problem. |
| proofs/splitter.stet | The search finds each way to split a set, by its cheapest test. |
| codes.stet, proofs/bounds.stet | A bound is never above what any tree costs. |
| costs.stet, proofs/costs.stet, proofs/search.stet | Nor is a floor that's worked out from others. |
| proofs/memo.stet, proofs/optimal.stet | An optimal plan's tree costs no more than the root's floor. |
