#!/bin/sh
# Releases a program whose own claims rest on the package's. That proves the package's claims again,
# without its saved proofs, so it takes minutes. Run it from the package's folder after a proof changes.
set -eu

package=$PWD
work=$(mktemp -d)
trap 'rm -rf "$work"' EXIT

stet new "$work/program" tool empty >/dev/null
cd "$work/program"
stet add "$package" local/questions >/dev/null

cat >src/main.stet <<'END'
import local/questions { Candidate, Problem, Test, UncertainTest, plan }

fn replan(edit problem: Problem) -> Int {
  claim never panics except ["deep recursion"]

  problem.record_answer("t", "y")
  problem.go_back()
  problem.mark_unavailable("u")
  plan(problem).worst_cost
}

fn worst_costs() -> (Int, Int) {
  claim never panics except ["deep recursion"]

  candidates: List<Candidate> = [Candidate { name: "a" }, Candidate { name: "b" }]
  sure = Problem.new(candidates, [Test { name: "t", outcomes: ["y", "n"] }])
  var uncertain = Problem.uncertain(candidates, [
    UncertainTest { name: "t", cost: 2, outcomes: [["y"], ["y", "n"]] },
    UncertainTest { name: "u", outcomes: [["y"], ["n"]] },
  ])

  (plan(sure).worst_cost, replan(edit uncertain))
}

fn main() { Console.print("{worst_costs()}") }
END
stet release --fresh
test "$(out/main)" = "(1, 2)"
