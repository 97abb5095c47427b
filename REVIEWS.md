# Reviews

## 2027-01-07, at d69fcc5

I found one bug, which is about time. I found no wrong answer, and nothing wrong with going back.

### Bug: one either-way entry turns a plan of 5 seconds into nearly 4 minutes

**Input.** Take README.md's 1,000 candidates and 1,000 tests that each check one candidate, with all
weights and costs 1. Let the last candidate give yes or no to the first test. That makes 1,001 ways,
where the limit is 1,000,000.

```stet
n = 1_000
problem = Problem.uncertain(
  List.filled_by(n, at => Candidate { name: "c{at}" }),
  List.filled_by(n, test => {
    outcomes = List<List<Text>>.filled_by(n, at => {
      if at == test { ["yes"] } else if test == 0 and at == n - 1 { ["yes", "no"] } else { ["no"] }
    })

    UncertainTest { name: "t{test}", outcomes }
  }),
)
found = plan(problem)
```

**The right answer** is a plan in about the time that it takes without that entry. README.md says that
the default steps take about a second, and that the greedy tree's time is candidates × tests × depth,
where a candidate counts once for each leaf that it's in. That's 1,001 in place of 1,000.

**What it did,** from `stet build`, with nothing else running:

| n | Either-way entry | `max_steps: 0` | Default steps |
|-:|-|-:|-:|
| 400 | none | 0.2 s | 1.9 s |
| 400 | one | 2.8 s | **43 s** |
| 1,000 | none | 4.0 s | 5.4 s |
| 1,000 | one | **108 s** | **217 s** |

Both parts are slow: the greedy tree, which no argument limits, and the default steps after it. The
extra time didn't improve the tree. A milder form shows on drawn problems: with 300 candidates, 300
lopsided tests and two either-way entries each, the default steps took 9 s, on a busy machine.

### For the owner to decide

README.md or NOTES.md names each of these, so none is a bug.
- **Should going back undo a later `mark_unavailable`?** On the ticket's problem, record Lights as
  bright, mark Volts unavailable, and go back. The plan asks Wiggle first and averages 5.8, where it
  was 5.3. A test that's marked by mistake can only be had back by entering everything again.
- **Should a branch whose candidates all weigh 0 be made cheap too?** With weights 1, 0, 0 and 0, and
  tests y/n/n/n (cost 1), a/b/c/a (2) and a/c/c/a (1), the plan is called optimal. After n, it pays up
  to 3 more, where the second test would finish for 2. Planning again mends that, but someone who
  follows a printed tree can't.
- **Is the greedy tree's time acceptable near the limit on ways?** README.md's 3,900 × 40 takes 2 s
  with even tests. If every sure outcome is "no", it took 16 s on a busy machine, even at
  `max_steps: 0`. That fits README.md's formula, but its table doesn't lead one to expect it.

### What else I tried

All of it was through a separate program that added the package with `stet add`.
- 11,200 drawn jobs of up to 7 candidates and 6 tests, with answers, repeats, refusals, unavailable
  tests and steps back. They had ties, zero weights, free tests, copied tests, and outcomes that were
  empty or differed only in case or spaces. Their 539,000 plans all agreed with a model of my own that
  uses exact fractions and searches every tree, and the same standing answers gave the same plan.
- 7,370 problems of up to 25 × 14, each at 86 step limits. More steps never made a plan worse.
- A hill climb for a problem of 8 × 8 that the default steps can't solve. The hardest took a third.
- How dear a plan is when it's cut short, on 12 problems of 60 × 40. The greedy tree was up to 36% above
  the least. The default solved 11, and ten times the steps didn't improve the other.
- Numbers near the largest Int, also after going back, exactly 1,000,000 ways and one more, lists of
  32, and README.md's three examples. I didn't try a browser's stack.
