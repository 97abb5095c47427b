# Notes

## Rules that must always hold
1. Whichever of its listed outcomes the true candidate gives, I reach a leaf that contains it.
2. That leaf has exactly the candidates that could have matched my recorded answers and its outcomes
   on every available test. I'm told of each different leaf that has two or more, once.
3. I'm never asked a test twice, one that couldn't rule anyone out, or one that I've said is
   unavailable.
4. Every answer that I've given stays in force until I take it back, and going back takes back only
   the latest. If I record a new answer and go straight back, I get the same plans and numbers as
   before, and the same answers are accepted.
5. The cost that I'm told is what following the tree costs.
6. If a plan is called optimal, no tree is cheaper.
7. A problem that's accepted always gets a plan. With the default steps, it's called optimal if there
   are at most 8 candidates and 8 tests.
8. A program that uses the package can be released, also if its own claims rest on the package's.
9. The time that the default steps take doesn't depend much on where my remaining candidates and
   tests come in the lists that I gave.

## Other rules
- Names and outcomes are compared exactly, including case and spaces.
- Tests are independent: which way one goes for a candidate says nothing about another.
- An answer to an unavailable test is recorded and taken back like any other. Marking a test
  unavailable twice changes nothing.
- After replanning, the costs are for what's left to ask, among the candidates that are left.
- A candidate of weight 0 still gets its leaves. If all that are left weigh 0, each weighs 1 before
  its answers share that out. With only sure outcomes, `total_weight` is then how many there are.
- A plan keeps asking until no available test helps, however dear the test or unlikely the candidate.
- A question's branches are in the order of the first candidate that could give each outcome, and then
  of that candidate's list.
- Of tests that split the candidates in the same way, the cheapest is asked, or else the first given.
- The greedy tree heeds weights and how much a test tells, and even a short search tries a dear test
  that has many outcomes.
- If the search ends before its steps do, each branch is also the cheapest for its own candidates,
  even one that has no effect on the worst case. For the average, that leaves out a branch whose
  candidates all weigh 0.
- If the search is cut short, nothing bounds how far above the least its plan's cost is. A halved tree
  is only returned if it's cheaper or shown to be optimal.
