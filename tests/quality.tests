// How good a plan is when there aren't enough steps to find the cheapest.

import questions { Goal, Test, plan }
import ./model
import ./samples { Sample, drawn }

// Each of 30 cheap tests checks for one pair of candidates. Only the scan tells a pair apart.
fn pairs_and_a_scan() -> Sample {
  var sample = drawn(0, 60, 0, 2, 0, 0)
  sample.tests = List.filled_by(30, pair => {
    Test { name: "pair {pair}", outcomes: List.filled_by(60, at => "{at / 2 == pair}") }
  })

  sample.tests.push(Test { name: "scan", cost: 60, outcomes: List.filled_by(60, at => "{at}") })
  sample
}

test "nothing is asked before a scan that's needed anyway, and tells everything" {
  found = plan(pairs_and_a_scan().problem(), each(Goal.all), max_steps: each(0, 1_000_000))
  expect found.worst_cost == 60 and model.depth(found.tree) == 1
}

test "cheap tests aren't worked through before a scan that tells nearly everything" {
  var sample = pairs_and_a_scan()
  sample.tests[30].outcomes[59] = "58"
  sample.tests.push(Test { name: "last", outcomes: List.filled_by(60, at => "{at == 59}") })
  found = plan(sample.problem(), :worst_case, max_steps: 1_000_000)
  expect found.worst_cost == 61
}
