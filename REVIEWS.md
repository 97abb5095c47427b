# Reviews

## 2027-01-07, at d69fcc5

I found one bug, which is about time. I found no wrong answer, and nothing wrong with going back.

### Bug: one either-way entry turns a plan of 5 seconds into nearly 4 minutes

**Input.** Take README.md's 1,000 candidates and 1,000 tests that each check one candidate, with all
weights and costs 1. Let the last candidate give yes or no to the first test. That makes 1,001 ways,
where the limit is 1,000,000.

```stet
n = 1_000
problem = Problem.uncertain(
  List.filled_by(n, at => Candidate { name: "c{at}" }),
  List.filled_by(n, test => {
    outcomes = List<List<Text>>.filled_by(n, at => {
      if at == test { ["yes"] } else if test == 0 and at == n - 1 { ["yes", "no"] } else { ["no"] }
    })

    UncertainTest { name: "t{test}", outcomes }
  }),
)
found = plan(problem)
```

**The right answer** is a plan in about the time that it takes without that entry. README.md says that
the default steps take about a second, and that the greedy tree's time is candidates × tests × depth,
where a candidate counts once for each leaf that it's in. That's 1,001 in place of 1,000.

**What it did,** from `stet build`, with nothing else running:

| n | Either-way entry | `max_steps: 0` | Default steps |
|-:|-|-:|-:|
| 400 | none | 0.2 s | 1.9 s |
| 400 | one | 2.8 s | **43 s** |
| 1,000 | none | 4.0 s | 5.4 s |
| 1,000 | one | **108 s** | **217 s** |

Both parts are slow: the greedy tree, which no argument limits, and the default steps after it. The
extra time didn't improve the tree. A milder form shows on drawn problems: with 300 candidates, 300
lopsided tests and two either-way entries each, the default steps took 9 s, on a busy machine.

### For the owner to decide

README.md or NOTES.md names each of these, so none is a bug.
- **Should going back undo a later `mark_unavailable`?** On the ticket's problem, record Lights as
  bright, mark Volts unavailable, and go back. The plan asks Wiggle first and averages 5.8, where it
  was 5.3. A test that's marked by mistake can only be had back by entering everything again.
- **Should a branch whose candidates all weigh 0 be made cheap too?** With weights 1, 0, 0 and 0, and
  tests y/n/n/n (cost 1), a/b/c/a (2) and a/c/c/a (1), the plan is called optimal. After n, it pays up
  to 3 more, where the second test would finish for 2. Planning again mends that, but someone who
  follows a printed tree can't.
- **Is the greedy tree's time acceptable near the limit on ways?** README.md's 3,900 × 40 takes 2 s
  with even tests. If every sure outcome is "no", it took 16 s on a busy machine, even at
  `max_steps: 0`. That fits README.md's formula, but its table doesn't lead one to expect it.

### What else I tried

All of it was through a separate program that added the package with `stet add`.
- 11,200 drawn jobs of up to 7 candidates and 6 tests, with answers, repeats, refusals, unavailable
  tests and steps back. They had ties, zero weights, free tests, copied tests, and outcomes that were
  empty or differed only in case or spaces. Their 539,000 plans all agreed with a model of my own that
  uses exact fractions and searches every tree, and the same standing answers gave the same plan.
- 7,370 problems of up to 25 × 14, each at 86 step limits. More steps never made a plan worse.
- A hill climb for a problem of 8 × 8 that the default steps can't solve. The hardest took a third.
- How dear a plan is when it's cut short, on 12 problems of 60 × 40. The greedy tree was up to 36% above
  the least. The default solved 11, and ten times the steps didn't improve the other.
- Numbers near the largest Int, also after going back, exactly 1,000,000 ways and one more, lists of
  32, and README.md's three examples. I didn't try a browser's stack.

## 2027-01-07, a second look, at b237ed5

I found two bugs, and no wrong answer. The code hasn't changed, so the bug above is still open too.

### Bug 1: a program that uses the package can't be released

**Input.** Make a program, add the package as README.md says, and put README.md's first example, of
the bulb, the fuse and the wiring, in src/main.stet as its only source file. Run `stet release`.

**The right answer** is a release. SPEC.md asks for a package that other programs import, and
`stet release` is how they ship. The example has no claim or `must` line of its own.

**What it did.** It failed after about two minutes, on three of the package's claims:

```text
The release wasn't built.
release: FAILED: 3 claims aren't proved (deps/local.questions/search/matrix.stet:357,
deps/local.questions/search/proofs/optimal.stet:14, deps/local.questions/search/proofs/places.stet:485).
```

The program's `stet prove` fails in the same way, and a second caller that uses `Problem.uncertain`
couldn't be released either. Trying again doesn't help. Nothing warns of it sooner: the program's
`stet run`, `stet build` and `stet prove deps` pass, as do the package's own gate and `stet release`.
Nothing suggests that the claims are false. It isn't new: the example's release also fails at 5fa968a,
and at 004163f on a different claim.

### Bug 2: replanning for ten candidates takes 44 s or 2 s, depending on which ten are left

**Input.** There are 1,000 faults in areas of ten. Each has five symptoms that it may or may not
show, and that no other fault has. That makes 32,000 ways. Record the area, and plan again.

```stet
n = 1_000
var tests: List<UncertainTest> = [
  UncertainTest { name: "Area", outcomes: List.filled_by(n, at => ["{at / 10}"]) },
]
for test in 0..5 * n {
  outcomes = List<List<Text>>.filled_by(n, at => if at == test / 5 { ["yes", "no"] } else { ["no"] })
  tests.push(UncertainTest { name: "t{test}", outcomes })
}

var problem = Problem.uncertain(List.filled_by(n, at => Candidate { name: "c{at}" }), tests)
problem.record_answer("Area", "99")
found = plan(problem)
```

**The right answer** is a plan in about the same time for every area, since each leaves the same
problem of 10 candidates and 50 tests that help. README.md says that the default steps take about a
second, and tells the user to record each answer and plan from there.

**What it did,** from `stet build`, with nothing else running. Every plan had the same costs.

| n | Area | `max_steps: 0` | Default steps |
|-:|-|-:|-:|
| 200 | the first | 0.02 s | 2.5 s |
| 200 | the last | 0.03 s | **14 s** |
| 1,000 | the first | 0.3 s | 2.1 s |
| 1,000 | the last | 0.5 s | **44 s** |

The last took 94 s beside another run, and 3 s once the other areas' tests were marked unavailable.
Unlike in the first review's bug, the tree is shallow and the greedy part is quick. So try both
inputs on a fix for either.

### For the owner to decide

README.md or NOTES.md names the gap behind each of these, so neither is a bug.
- **Is a plan that's cut short allowed to cost twice the least?** Take 64 candidates of weight 1, 64
  tests of cost 1 that each check one, and 6 tests of cost 9 that each give one bit of its position.
  Two bits and then the checks cost 33 at worst. The `:worst_case` plan costs 63, even with ten times
  the default steps. With 1,024 candidates and 10 bits of cost 90, it's 1,023 where 397 would do, and
  the `:average` plan costs 512 where 308 would do. None of them is called optimal.
- **Should a web page have a smaller default for `max_steps`?** As JavaScript, 50 candidates and 50
  tests that each check one took 17 s in a click's handler. Natively they take 1.4 s. README.md
  mentions browsers, but doesn't say that its times are for native code.

### What else I tried

- 8,000 drawn problems of up to 10 × 7, most with lists, for both goals at 8 step limits. A model of my
  own checked NOTES.md's rules at every branch: the order of branches and names, the choice among alike
  tests, that no one finishing test is cheaper, that a finished search leaves each branch the
  cheapest, and that weights don't affect a worst-case tree. All held.
- Both goals on 300 larger problems. Twice the other goal's plan did better, at most by a worst cost
  of 61 against 71. On 99 worst-case plans that were cut short, I followed the dearest branch for up to
  three answers, and replanning never made it dearer.
- Times for thresholds, 50,000 tests, free tests, long outcomes and lists of 32. Marking 25,000 of
  50,000 tests unavailable takes 14 s in all.
- The package's tests pass as JavaScript and as Wasm. A tree 1,999 questions deep works in a task, and
  one of 999 in the simulated browser. There was no Chromium, so a real browser's stack is untried.

## Since these reviews

All three bugs are fixed, and test/release.sh and test/times.stet have their inputs. The owner has
decided about going back, the dear plans, and the times for lopsided tests and for scripts. README.md
and NOTES.md say what holds now.
