# questions

A Stet package that plans which tests to run to identify one candidate among many, at the lowest
average or worst-case cost that it can find. It returns a question tree and its cost, names the
candidates that no test separates, and replans when a test turns out to be unavailable.

Add it to your program with `stet add PATH/TO/THIS/FOLDER local/questions`, and then:

```stet
import local/questions { Candidate, Problem, Test, plan }

fn main() {
  var problem = Problem.new(
    [
      Candidate { name: "bulb", weight: 7 },
      Candidate { name: "fuse", weight: 2 },
      Candidate { name: "wiring", weight: 1 },
    ],
    [
      // Each test has an outcome for each candidate, in the order above.
      Test { name: "New bulb works?", cost: 2, outcomes: ["yes", "no", "no"] },
      Test { name: "Fuse looks?", cost: 3, outcomes: ["fine", "blown", "fine"] },
    ],
  )

  first = plan(problem, :average)
  Console.print("{first.tree}")
  Console.print("average {first.average_cost()}, worst {first.worst_cost}")

  // A new bulb didn't help, and the fuse box is locked.
  problem.record_answer("New bulb works?", "no")
  problem.mark_unavailable("Fuse looks?")
  for group in plan(problem).inseparable { Console.print("It's {group.join(" or ")}.") }
}
```
```text
New bulb works?
  yes -> bulb
  no -> Fuse looks?
    blown -> fuse
    fine -> wiring
average 2.9, worst 5
It's fuse or wiring.
```
demo/main.stet is a larger example, about a car that won't start.

Ship your program with `stet release`, as usual. If it only calls the package, that doesn't prove the
package's claims again, which `stet prove deps` does. If a claim of your own rests on them, the first
release proves them too, and takes a couple of minutes.

## Tests that can go either way

With a loose cable, the headlights may be dim or bright. `Problem.uncertain` takes a list of the
outcomes that each candidate could give, and a list of one is a sure outcome.

```stet
import local/questions { Candidate, Problem, UncertainTest, plan }

fn main() {
  problem = Problem.uncertain(
    [
      Candidate { name: "battery", weight: 6 },
      Candidate { name: "cable", weight: 2 },
      Candidate { name: "starter", weight: 2 },
    ],
    [
      UncertainTest { name: "Lights", cost: 1, outcomes: [["dim"], ["dim", "bright"], ["bright"]] },
      UncertainTest { name: "Volts", cost: 4, outcomes: [["low"], ["ok"], ["ok"]] },
      UncertainTest { name: "Wiggle", cost: 5, outcomes: [["no"], ["yes"], ["no"]] },
    ],
  )

  found = plan(problem)
  Console.print("{found.tree}")
  Console.print("average {found.average_cost()}, worst {found.worst_cost}")
}
```
```text
Lights
  dim -> Volts
    low -> battery
    ok -> cable
  bright -> Wiggle
    yes -> cable
    no -> starter
average 5.3, worst 6
```

- An answer rules out just those that can't give it. A test gives the same outcome throughout one
  job, so it's never asked twice, and a different answer is refused unless you take the first back.
- A candidate may be in several leaves, so the `inseparable` groups may overlap.
- A candidate's outcomes are equally likely, so the cable sends half its weight down each branch, and
  keeps half if you record one. `weighted_cost` and `total_weight` are both scaled up to stay whole.
- `problem.tests` only has the first outcome of each list. The rest are in `problem.lists`.

**Limits.** A candidate's *ways* are the sizes of its lists multiplied together, so eight two-way
entries make 256. If any list has two outcomes or more, the problem is refused as too large unless:

| Limit | Or else |
|-|-|
| The candidates' ways add up to at most 1,000,000 (`max_ways`) | `ListError.too_many_ways` |
| No list has more than 32 outcomes (`max_list_size`) | `ListError.too_long` |
| Total weight × total cost × the least common multiple of the ways is below the largest Int | `ProblemError.too_large` |

For example, 100 candidates with 256 ways each, 40 tests, and weights and costs of 1,000 come to
25,600 ways and a product of about 10^12, where the largest Int is about 9 × 10^18.

## Going back a step

If you entered a wrong answer, `go_back` puts you where you were before you gave it. With the problem
above, declared as a `var`:

```stet
problem.record_answer("Lights", "bright")
taken = problem.go_back()
Console.print("Took back {taken.outcome} for {taken.test}.")
problem.record_answer("Lights", "dim")
```

- You can go back again and again, as far as the start. Each accepted answer is a step, even if it
  ruled nobody out. A refused answer isn't, and nor is a repeat of one that still stands.
- Only answers are taken back. A test that you marked unavailable stays so, whenever you marked it.

## Calls

| Call | What it does |
|-|-|
| `Problem.new(candidates, tests)` | Weights and costs are whole numbers from 0, and default to 1. It fails with a `ProblemError` if there are no candidates, a name is repeated, a number is negative, a test has the wrong count of outcomes, or the total weight times the total cost reaches the largest Int. For that, a weight of 0 or a total cost of 0 counts as 1. |
| `Problem.uncertain(candidates, tests)` | The same, for `UncertainTest`s. It also fails if the problem is beyond the limits above, or with a `ListError` that names the test and the candidate if a list is empty or repeats an outcome. |
| `plan(problem, goal, max_steps)` | Returns a `Plan`. The goal is `:average`, which is the default, or `:worst_case`. `max_steps` is a `Size`, from 0 to 2^56, so pass `1 << 56` for no limit and not `Int.max_value()`. |
| `problem.record_answer(test, outcome)` | Rules out the candidates that can't give that outcome. It fails with `UnknownTest` or `ImpossibleAnswer`, and then changes nothing. |
| `problem.go_back()` | Takes back the latest answer that stands, and returns it as an `Answer`, with its `test` and `outcome`. With none left, it fails with `NothingToTakeBack`, and then changes nothing. |
| `problem.mark_unavailable(test)` | Keeps later plans from asking for that test. It fails with `UnknownTest`. |

A `Plan` has `tree`, `inseparable`, `worst_cost`, `average_cost()` (exactly, that's `weighted_cost`
over `total_weight`) and `is_optimal`. A `Tree` is `:leaf(names)` or `:ask(question)`, where
`question.test` is a test's name and `question.branches` maps each outcome to the next tree. Record
each answer as you follow it, so that a new plan starts from where you are.

## How good the tree is

Finding the cheapest tree is NP-hard. `plan` makes a greedy tree first, and then improves it by
branch and bound until it's known to be the cheapest, or `max_steps` is spent. **`is_optimal` says
which.** Natively the default takes about a second, and `max_steps: 0` skips the branch and bound.
Time and memory grow with the steps, but the same input always gives the same plan.

Where the greedy tree checks candidates one by one, `plan` also tries dearer tests that halve them. If
that helps, the halved tree is improved for an eighth of `max_steps` more, and you get the cheaper of
the two. With 64 parts, a check of cost 1 for each, and six halvings of cost 9, the worst case costs
33 and not 63.

These are the default's times for the average **as native code**, from test/large.stet, test/lists.stet
and slow/lopsided.stet. Lopsided tests, which most candidates pass, are the hard ones.

| Candidates | Tests | Time | Shown to be optimal |
|-:|-|-:|-|
| 30 | 20 lopsided | 0.05 s | yes |
| 150 | 40 even | 0.02 s | yes |
| 150 | 40 lopsided | 0.9 s | no |
| 20,000 | 200 even | 1.3 s | no |
| 1,000 | 1,000 that each check one candidate | 3 s | no |
| 8 | 8, with lists of 4 to 6 throughout | 0.8 s | yes |
| 100 | 40, with eight two-way entries for each candidate | 0.5 to 1 s | no |
| 3,900 | 40 even, with the same, which is just within `max_ways` | 1.5 s | no |
| 3,900 | 40 lopsided: eight two-way entries each, and no to the rest | 6 s, even with no steps | no |

The greedy tree isn't limited by `max_steps`. Its time is candidates × tests × the tree's depth. With
lists, a candidate counts once for each leaf that it's in, which is at most its ways. Nor is halving
limited, and it makes a greedy tree for each half that it tries.

**In a web page, pass fewer steps.** The default is the same everywhere, but a script runs about seven
times as slowly. For a page, `max_steps: 2_000_000` suits. These are the times for 50 candidates with a
check for each, from slow/page.stet, with the script run by Node 22:

| `max_steps` | Native | As a script |
|-:|-:|-:|
| 2,000,000 | 0.01 s | 0.1 s |
| 200,000,000, the default | 0.7 s | 5 s |

A branch whose candidates all weigh 0 adds nothing to the average, so even an optimal plan for the
average may leave it dear. If your answers lead there, plan again, and they count as equally likely.

## What's proved

For every problem, goal and `max_steps`:
- `plan` ends, and returns without a panic or an overflow, unless it runs out of stack or memory.
- Whichever of its listed outcomes a remaining candidate gives, they lead to a leaf that contains it.
- That leaf has exactly the remaining candidates that could have given the same outcomes to every
  available test, in the order given. `inseparable` lists each different leaf of two or more once,
  and nothing else.
- No path asks a test twice, or one that couldn't rule anyone out. It only asks for available tests,
  and each branch is an answer that some remaining candidate could give.
- `worst_cost`, `weighted_cost` and `total_weight` match what following the tree costs, with each
  candidate's weight shared equally among its outcomes.
- If a plan is called optimal, no tree does better at the goal. It's compared with every tree that
  asks available tests until none helps, and doesn't repeat a test that could go either way.

And of a `Problem`:
- `Problem.new` refuses just the inputs listed under Calls. Otherwise it keeps the candidates and
  tests as you gave them.
- If `Problem.uncertain` accepts its input, it keeps the candidates, their likelihoods, the costs and
  the lists as you gave them, and no list is empty or repeats an outcome.
- Recording an answer keeps exactly the candidates that could give it, and divides each one's
  likelihood by the size of its list.
- A new answer becomes the latest step, and *stands* until you take it back. A refused answer changes
  nothing, nor does a repeat of one that stands.
- Marking a test unavailable removes just that test. Your answers and their order stay as they were.
- Going back takes back just the latest answer, and returns its test and outcome. The candidates and
  their likelihoods are as they were before it, and unavailable tests stay unavailable. It's refused
  just when no answer stands, and then changes nothing.
- Recording a new answer and going straight back leaves the very same problem, and so the same plans,
  numbers and accepted answers.
- After any calls, the candidates that are left are exactly those that could give every answer that
  stands. None of them can give a different answer to one of those tests.
- None of those five calls panics.

**Where the proofs stop.** They don't say that any plan is called optimal, how good the other plans
are, or how long a call takes. The recursion goes as deep as the longest path that's tried, and a
tree 999 questions deep is tested natively. A browser's stack may only hold some hundreds. The proofs
take the standard library's claims as given, including those that it only assumes. The one about going
straight back also assumes that two Maps behave alike if they have the same entries in the same order.
No rule rests on a check at run time.

**Only tested:**
- With the default steps, small problems are solved and called optimal, and each branch also costs
  the least at the goal for its own candidates, by the whole plan's weights. These are compared with
  a search of every tree. With lists, the hardest problems of 8 candidates and 8 tests that we could
  find take a third of the default steps.
- Which problems `Problem.uncertain` accepts, and that lists of one give the plan that sure outcomes do.
- The greedy tree heeds weights and how much a test tells, a short search tries a dear test with many
  outcomes, and the large problems' plans cost no more than they do today.
- If each candidate has a check of the same cost, and dearer tests halve them, the default plan costs
  at most a tenth more at its goal than halving the best number of times and then checking.
- A search stops when its steps are spent, and what it remembers grows no faster than they do. It's
  proved that the steps it counts stay within the limit, but not that it counts all of its work.
- A plan takes about as long wherever the remaining candidates and tests come in your lists, and one
  either-way entry doesn't slow a deep tree down (test/times.stet).
- A program that uses the package can be released, whether it only calls it (test/release.sh) or has
  claims that rest on it (slow/release.sh).
- More steps never make a plan worse, and a search that's cut short returns the best tree that it has
  found.
- However few the steps, no branch costs more at the goal than one test that would finish it, by the
  whole plan's weights.
- Weights don't affect a worst-case tree.
- Which of several alike tests is asked, and the order of the branches.
- Which error a refused call gives, `average_cost()`, and the text of errors and trees.

The claims are on `plan` in questions.stet, and in problem.stet and proofs/problem.stet, in the terms
of rules.stet. To follow the proof that a plan is optimal, read these in search/:

| File | What it shows |
|-|-|
| sets.stet, proofs/matrix.stet | The search's table of numbers is the same problem. |
| nodes.stet, proofs/nodes.stet | What asking a test does to the groups that are left, and their weights. |
| costs.stet, proofs/least.stet | What the cheapest tree costs, and that the skipped tests can't beat it. |
| proofs/splitter.stet | The search finds each way to split a set, by its cheapest test. |
| codes.stet, proofs/bounds.stet | A bound is never above what any tree costs. |
| proofs/costs.stet, proofs/search.stet | Nor is a floor that's worked out from others. |
| places.stet, proofs/places.stet | A tree costs the same in the problem as it does in the table. |
| proofs/memo.stet, proofs/optimal.stet | An optimal plan's tree costs no more than the root's floor, and no other costs less. |
