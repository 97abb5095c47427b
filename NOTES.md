# Notes

## Open questions
- **How low is "low"?** Finding the cheapest tree is NP-hard, and the spec gives no sizes. The
  search has a limit on its steps, which the caller can change. If it gets there, it returns the best
  tree that it has found, and doesn't call that tree optimal. Nothing bounds how far above the least
  that tree's cost is.
- **Should a branch whose candidates all weigh 0 be made cheap too?** It adds nothing to the average,
  so a plan for the average leaves it greedy, even when that plan is optimal. In one test it costs up
  to 89, where a new plan made at that point costs 60. The alternative is to search such branches
  with equal weights, which takes steps from the likely ones.
- **Does `max_steps` have to limit the whole call?** It doesn't limit the greedy tree, which is slow
  if it's deep. With a test for each candidate, 1,000 take 3 s, 2,000 about 25 s, and 4,000 minutes.
  The alternative is to stop choosing when the steps run out, and ask any test that helps, which can
  make a much dearer tree.
- **Can a test be noisy, or not apply to a candidate?** We assume not: each candidate has exactly one
  outcome for each test. "Doesn't apply" can be given as an outcome like any other.
- **May weights and costs be fractions?** They're whole numbers, so that trees are compared exactly.
  A caller scales them, to parts per million or to seconds.

## Rules that must always hold
1. If I answer truthfully for any candidate, I reach a leaf that contains it.
2. Candidates share a leaf only when no available test separates them, and I'm told who they are.
3. I'm never asked a question whose answer is already certain.
4. I'm never asked for a test that I've said is unavailable, and replanning keeps the answers that
   I've given.
5. The cost that I'm told is what following the tree costs.
6. If a plan is called optimal, no tree is cheaper.
7. A problem that's accepted always gets a plan.

## Other rules
- A candidate of weight 0 still gets its leaf. If all that are left weigh 0, they count as equally
  likely, and `total_weight` is how many there are.
- Weights don't affect a worst-case tree, though its average cost is still reported by them.
- A plan keeps asking until no available test helps, however dear the test or unlikely the candidate.
- After replanning, the costs are for what's left to ask, among the candidates that are left.
- An answer can be recorded for an unavailable test. Repeating an answer, or marking a test
  unavailable twice, changes nothing.
- Names and outcomes are compared exactly, including case and spaces.
- A leaf's names are in the order in which the candidates were given, and a question's branches are
  in the order of the first candidate to give each outcome.
- Of tests that split the candidates in the same way, the cheapest is asked, or else the first given.
- A search that's cut short returns the best tree that it has found, so more steps never make a plan
  worse at its goal.
- If the search ends before its steps do, each branch is also the cheapest for its own candidates,
  even one that has no effect on the worst case. However few the steps, no branch costs more at the
  goal than one test that would finish it. For the average, neither holds of a branch whose
  candidates all weigh 0.
