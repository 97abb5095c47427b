# questions

This Stet package helps a troubleshooter find out which fault they have, while asking as little as
possible. You give it the *candidates*, such as faults, each with a *weight* that says how likely it
is. You also give it the *tests*, each with a *cost* and the *outcome* that every candidate would give.

It returns a *plan*, which is a tree of questions. You run the first test, and its outcome tells you
which to run next, until you reach a *leaf* that names the candidate. If no test can tell some
candidates apart, they share a leaf.

## Making a plan

Make a program, and add the package to it:

```sh
stet new lamp tool empty
cd lamp
stet add PATH/TO/THIS/FOLDER local/questions
```

Put this in src/main.stet, and run it with `stet run`:

```stet
import local/questions { Candidate, Problem, Test, plan }

fn main() {
  var problem = Problem.new(
    [
      Candidate { name: "bulb", weight: 7 },
      Candidate { name: "fuse", weight: 2 },
      Candidate { name: "wiring", weight: 1 },
    ],
    [
      // Each test has an outcome for each candidate, in the order above.
      Test { name: "New bulb works?", cost: 2, outcomes: ["yes", "no", "no"] },
      Test { name: "Fuse looks?", cost: 3, outcomes: ["fine", "blown", "fine"] },
    ],
  )

  first = plan(problem, :average)
  Console.print("{first.tree}")
  Console.print("average {first.average_cost()}, worst {first.worst_cost}")

  // A new bulb didn't help, and the fuse box is locked.
  problem.record_answer("New bulb works?", "no")
  problem.mark_unavailable("Fuse looks?")
  for group in plan(problem).inseparable { Console.print("It's {group.join(" or ")}.") }
}
```
```text
New bulb works?
  yes -> bulb
  no -> Fuse looks?
    blown -> fuse
    fine -> wiring
average 2.9, worst 5
It's fuse or wiring.
```

The first plan costs 2 if it's the bulb and 5 otherwise, which is 2.9 on average. To make the dearest
path as cheap as possible instead, pass `:worst_case` as the *goal*. demo/main.stet is a larger example.

Record each answer as you get it, so that a new plan starts from where you are. An answer *stands* from
when you record it until you take it back. While it stands, repeating it changes nothing, and a
different answer to the same test is refused.

## Tests that can go either way

With a loose cable, a car's headlights may be dim or bright. `Problem.uncertain` takes a list of the
outcomes that each candidate could give, and a list of one is a sure outcome.

```stet
import local/questions { Candidate, Problem, UncertainTest, plan }

fn main() {
  problem = Problem.uncertain(
    [
      Candidate { name: "battery", weight: 6 },
      Candidate { name: "cable", weight: 2 },
      Candidate { name: "starter", weight: 2 },
    ],
    [
      UncertainTest { name: "Lights", cost: 1, outcomes: [["dim"], ["dim", "bright"], ["bright"]] },
      UncertainTest { name: "Volts", cost: 4, outcomes: [["low"], ["ok"], ["ok"]] },
      UncertainTest { name: "Wiggle", cost: 5, outcomes: [["no"], ["yes"], ["no"]] },
    ],
  )

  found = plan(problem)
  Console.print("{found.tree}")
  Console.print("average {found.average_cost()}, worst {found.worst_cost}")
}
```
```text
Lights
  dim -> Volts
    low -> battery
    ok -> cable
  bright -> Wiggle
    yes -> cable
    no -> starter
average 5.3, worst 6
```

A candidate's outcomes are equally likely, so the cable sends half of its weight down each branch, and
keeps half if you record one. A test gives the same outcome throughout one job, so it's never asked twice.

## Taking an answer back

If you entered a wrong answer, `go_back` puts you where you were before you gave it. With the car's
problem declared as a `var`, you can write:

```stet
problem.record_answer("Lights", "bright")
taken = problem.go_back()
Console.print("Took back {taken.outcome} for {taken.test}.")
problem.record_answer("Lights", "dim")
```

You can go back as far as the start, one answer at a time, including any that ruled nobody out. To go
forward again, record an answer. A test that you marked unavailable stays so, whenever you marked it.

## Calls

| Call | What it does |
|-|-|
| `Problem.new(candidates, tests)` | Weights and costs are whole numbers from 0, and default to 1. It fails with a `ProblemError` if there are no candidates, a name is repeated, a number is negative, a test has the wrong count of outcomes, or the total weight times the total cost reaches the largest Int. For that, a weight of 0 or a total cost of 0 counts as 1. |
| `Problem.uncertain(candidates, tests)` | It does the same for `UncertainTest`s. It also fails if the problem is beyond the limits below, or with a `ListError` that names the test and the candidate if a list is empty or repeats an outcome. |
| `plan(problem, goal, max_steps)` | Returns a `Plan`. The goal is `:average`, which is the default, or `:worst_case`. `max_steps` is a `Size`, from 0 to 2^56, so pass `1 << 56` for no limit and not `Int.max_value()`. |
| `problem.record_answer(test, outcome)` | Rules out the candidates that can't give that outcome. It fails with `UnknownTest` or `ImpossibleAnswer`, and then changes nothing. |
| `problem.go_back()` | Takes back the latest answer that stands, and returns it as an `Answer`, with its `test` and `outcome`. With none left, it fails with `NothingToTakeBack`, and then changes nothing. |
| `problem.mark_unavailable(test)` | Keeps later plans from asking for that test. It fails with `UnknownTest`. |

A `Plan` has these members:
- `tree` is `:leaf(names)` or `:ask(question)`. `question.test` is a test's name, and
  `question.branches` maps each outcome to the next tree.
- `inseparable` lists the leaves that have two or more candidates. A candidate may be in several.
- `worst_cost` is the cost of the dearest path that any remaining candidate could take.
- `average_cost()` is `weighted_cost` over `total_weight`, whichever goal you chose. If a test can go
  either way, those two are both scaled up to stay whole.
- `is_optimal` is true if the search showed that no tree does better at the goal.

You can read a problem's `candidates`, the positions of those that are still `possible`, and its
available `tests`. Those have only the first outcome of each list, and the whole lists are in `lists`.

## Limits

A candidate's *ways* are the sizes of its lists multiplied together, so eight two-way entries make 256.
If any list has two outcomes or more, the problem has to be within these limits:

| Limit | Or else |
|-|-|
| The candidates' ways add up to at most 1,000,000 (`max_ways`) | `ListError.too_many_ways` |
| No list has more than 32 outcomes (`max_list_size`) | `ListError.too_long` |
| Total weight × total cost × the least common multiple of the ways is below the largest Int | `ProblemError.too_large` |

## How long a plan takes

Finding the cheapest tree can take far too long. So `plan` first makes a *greedy* tree, which asks the
most promising test each time. It then improves that until it's known to be the cheapest, or until it
has done `max_steps` *steps*, which are small units of work. Time and memory grow with the steps, but
the same input always gives the same plan.

Where the greedy tree checks candidates one by one, `plan` also tries dearer tests that halve them. If
that helps, it improves the halved tree for an eighth of `max_steps` more, and you get the cheaper tree.

**As native code, the default steps take about a second.** These times are for the average, from
test/large.stet, test/lists.stet and slow/lopsided.stet. Lopsided tests, which most candidates pass,
are the hard ones.

| Candidates | Tests | Time | Shown to be optimal |
|-:|-|-:|-|
| 30 | 20 lopsided | 0.05 s | yes |
| 150 | 40 lopsided | 0.9 s | no |
| 1,000 | 1,000 that each check one candidate | 3 s | no |
| 8 | 8, with lists of 4 to 6 throughout | 0.8 s | yes |
| 100 | 40, with eight two-way entries for each candidate | 0.5 to 1 s | no |
| 3,900 | 40 lopsided: eight two-way entries each, and no to the rest | 6 s, even with no steps | no |

**`max_steps` doesn't limit the greedy tree or halving.** A greedy tree's time is candidates × tests ×
its depth, where a candidate counts once for each leaf that it's in. Halving makes a greedy tree for
each half that it tries.

**In a web page, pass fewer steps,** such as `max_steps: 2_000_000`, since a script runs about seven
times as slowly. In Node 22, 50 candidates with a check for each take 0.1 s with that limit, and 5 s
with the default of 200,000,000 (slow/page.stet). A browser's stack may also only hold a tree some
hundreds of questions deep, though one of 999 is tested natively.

A branch whose candidates all weigh 0 adds nothing to the average, so even an optimal plan for the
average may leave it dear. If your answers lead there, plan again, and they count as equally likely.

## What's proved

These hold for every problem, goal and `max_steps`:
- `plan` ends, and returns without a panic or an overflow, unless it runs out of stack or memory.
- Whichever of its listed outcomes a remaining candidate gives, they lead to a leaf that contains it.
- That leaf has exactly the remaining candidates that could have given the same outcomes to every
  available test, in the order given. `inseparable` lists each different leaf of two or more once,
  and nothing else.
- No path asks a test twice, or one that couldn't rule anyone out. It only asks for available tests,
  and each branch is an answer that some remaining candidate could give.
- `worst_cost`, `weighted_cost` and `total_weight` match what following the tree costs, with each
  candidate's weight shared equally among its outcomes.
- If a plan is called optimal, no tree does better at the goal. It's compared with every tree that
  asks available tests until none helps, and doesn't repeat a test that could go either way.

These hold of a `Problem`, none of whose five calls panics:
- `Problem.new` refuses just the inputs listed under Calls. Otherwise it keeps the candidates and
  tests as you gave them.
- If `Problem.uncertain` accepts its input, it keeps the candidates, their likelihoods, the costs and
  the lists as you gave them, and no list is empty or repeats an outcome.
- After any calls, the candidates that are left are exactly those that could give every answer that
  stands. None of them can give a different answer to one of those tests.
- A new answer divides each remaining candidate's likelihood by the size of its list. A refused answer
  changes nothing, nor does a repeat of one that stands.
- Marking a test unavailable removes just that test. Your answers and their order stay as they were.
- Going back takes back and returns just the latest answer. The candidates and their likelihoods are as
  they were before it, and unavailable tests stay unavailable. It's refused just when no answer stands,
  and then changes nothing.
- Recording a new answer and going straight back leaves the very same problem.

No rule rests on a check at run time. The proofs take the standard library's claims as given, including
those that it only assumes. The last one also assumes that two Maps behave alike if they have the same
entries in the same order.

## What's only tested

The proofs don't say that any plan is called optimal, how good the other plans are, or how long a call
takes. Tests check the following:
- With the default steps, small problems are called optimal, and each branch also costs the least for
  its own candidates, by the whole plan's weights. These are compared with a search of every tree.
- A search that's cut short returns the best tree that it has found, so more steps never make a plan
  worse. However few the steps, no branch costs more at the goal than one test that would finish it.
- If each candidate has a check, the checks all cost the same, and dearer tests halve the candidates,
  the default plan costs at most a tenth more than halving the best number of times and then checking.
- Weights don't affect a worst-case tree, and lists of one give the plan that sure outcomes do.
- A search stops when its steps are spent, and what it remembers grows no faster than they do.
- A plan that uses all of its steps takes about as long wherever the remaining candidates and tests
  come in your lists, and with one either-way entry as without it.

Anything else that this page says is at most tested, such as which problems `Problem.uncertain`
accepts, which error a refused call gives, `average_cost()`, and the text of errors and trees.

## Shipping your program

Use `stet release`, as usual. If a claim of your own rests on the package's claims, the first release
proves those again, which takes a couple of minutes. To change the package itself, read AGENTS.md.
