# Notes

## Open questions
- **How low is "low"?** Finding the cheapest tree is NP-hard, and the spec gives no sizes. The
  search has a limit on its steps, which the caller can change. If it gets there, it returns the best
  tree that it has found, and doesn't call that tree optimal.
- **Can a test be noisy, or not apply to a candidate?** We assume not: each candidate has exactly one
  outcome for each test. "Doesn't apply" can be given as an outcome like any other.
- **May weights and costs be fractions?** They're whole numbers, so that trees are compared exactly.
  A caller scales them, to parts per million or to seconds.

## Rules that must always hold
1. If I answer truthfully for any candidate, I reach a leaf that contains it.
2. Candidates share a leaf only when no available test separates them, and I'm told who they are.
3. I'm never asked a question whose answer is already certain.
4. I'm never asked for a test that I've said is unavailable, and replanning keeps the answers that
   I've given.
5. The cost that I'm told is what following the tree costs.
6. If a plan is called optimal, no tree is cheaper.
