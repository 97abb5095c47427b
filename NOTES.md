# Notes

## Open questions
- **Does the bound of a tenth on halving cover checks whose costs differ?** The ticket's all cost the
  same, so I took it to be about those. With costs drawn from 1 to 10, one worst-case plan in 1,000 was
  over, at 83 against 75, since it then matters which of the equally good halvings is asked.

## Rules that must always hold
1. Whichever of its listed outcomes the true candidate gives, I reach a leaf that contains it.
2. That leaf has exactly the candidates that could have matched my recorded answers and its outcomes
   on every available test. I'm told of each different leaf that has two or more, once.
3. I'm never asked a test twice, or one that couldn't rule anyone out.
4. I'm never asked for a test that I've said is unavailable, and replanning keeps the answers that
   I've given and haven't taken back.
5. The cost that I'm told is what following the tree costs.
6. If a plan is called optimal, no tree is cheaper.
7. A problem that's accepted always gets a plan. With the default steps, it's called optimal if there
   are at most 8 candidates and 8 tests.
8. If I record a new answer and go straight back, I get the same plans and numbers as before, and the
   same answers are accepted.
9. Going back one step leaves all of my earlier answers in force.
10. A program that only calls the package can be released, and all that's proved stays proved.
11. The time that the default steps take doesn't depend much on where my remaining candidates and
    tests come in the lists that I gave.

## Other rules
- Weights and costs are whole numbers.
- The limit on ways of answering stays as README.md gives it, though it refuses some problems whose
  trees would be small.
- A test gives the same outcome throughout one job. A candidate's listed outcomes are equally likely,
  and tests are independent, so an answer leaves it its weight divided by the size of its list.
- The worst cost is that of the dearest path that any remaining candidate could take.
- A candidate of weight 0 still gets its leaves. If all that are left weigh 0, each weighs 1 before
  its answers share that out. With only sure outcomes, `total_weight` is then how many there are.
- Weights don't affect a worst-case tree, though its average cost is still reported by them.
- A plan keeps asking until no available test helps, however dear the test or unlikely the candidate.
- After replanning, the costs are for what's left to ask, among the candidates that are left.
- An answer can be recorded for an unavailable test. Repeating an answer that stands, or marking a
  test unavailable twice, changes nothing. While an answer stands, a different one to the same test is
  refused as impossible.
- Going back takes back my latest answer, and tells me its test and outcome. Those that it ruled out
  are possible again, all have the likelihood that they had then, and its test counts as not answered.
- Going back takes back only answers. A test that I marked unavailable stays so, whenever I marked it.
- Each accepted answer is one step, even if it ruled nobody out or its test is unavailable. A refused
  answer isn't a step. Nor is a repeat of one that stands, which keeps its place in the order.
- I can go back as far as the start of the job. There it's refused, and nothing changes. The only way
  forward again is to record an answer.
- Names and outcomes are compared exactly, including case and spaces.
- A leaf's names are in the order in which the candidates were given, and a question's branches are
  in the order of the first candidate that could give each outcome, and then of that candidate's list.
- Of tests that split the candidates in the same way, the cheapest is asked, or else the first given.
- A search that's cut short returns the best tree that it has found, so more steps never make a plan
  worse at its goal. Nothing bounds how far above the least that tree's cost is.
- `max_steps` doesn't limit the first, greedy tree, or halving it. A halved tree is then improved for
  an eighth as many steps again, and is only returned if it's cheaper or shown to be optimal.
- If each candidate has a check of the same cost, and dearer tests halve them, the default plan costs
  at most a tenth more at its goal than halving the best number of times and then checking.
- A plan takes about as long with one either-way entry as without it, if both use all of their steps.
- If the search ends before its steps do, each branch is also the cheapest for its own candidates,
  even one that has no effect on the worst case. However few the steps, no branch costs more at the
  goal than one test that would finish it. For the average, neither holds of a branch whose
  candidates all weigh 0, which may stay dear until I replan.
