#!/bin/sh
# Releases programs that only call the package, as its users would, and checks what each one prints.
set -eu

package=$PWD
work=$(mktemp -d)
trap 'rm -rf "$work"' EXIT

stet new "$work/program" tool empty >/dev/null
cd "$work/program"
stet add "$package" local/questions >/dev/null

# Prints one of README.md's blocks, given its language and its number among those in that language.
block() {
  awk -v fence="\`\`\`$1" -v wanted="$2" '
    $0 == fence { inside = ++count == wanted; next }
    /^```/ { inside = 0 }
    inside
  ' "$package/README.md"
}

# Releases src/main.stet, and compares what it prints with the standard input.
release() {
  echo "Releasing $1"
  cat >"$work/expected"
  stet release
  out/main >"$work/printed"
  diff "$work/expected" "$work/printed"

  # Proving the package's claims again takes minutes, and may fail where its own proof didn't.
  grep "not proved here, because they all belong to packages" out/main.report
}

block stet 1 >src/main.stet
block text 1 | release "README.md's first example"

{
  block stet 2 | sed -e '$d' -e 's/^  problem = /  var problem = /'
  block stet 3 | sed 's/^/  /'
  echo "}"
} >src/main.stet
{
  block text 2
  echo "Took back bright for Lights."
} | release "README.md's second example, taking an answer back"

cat >src/main.stet <<'END'
import local/questions { Candidate, Goal, Problem, Test, UncertainTest, plan }

fn print_plans(problem: Problem) {
  for goal in Goal.all {
    found = plan(problem, goal, questions.default_max_steps)
    first = match found.tree {
      :leaf(names) => names.join(" or ")
      :ask(question) => "{question.test} with {question.branches.size} branches"
    }

    costs = "{found.average_cost()}, {found.worst_cost}"
    Console.print("{first}: {costs}, {found.is_optimal}, {found.inseparable.size}")
  }
}

fn main() {
  candidates: List<Candidate> = [Candidate { name: "a" }, Candidate { name: "b" }]
  print_plans(Problem.new(candidates, [Test { name: "t", outcomes: ["y", "n"] }]))
  _ = Problem.new([], []) catch e { Console.print("{e}") }

  var problem =
    Problem.uncertain(candidates, [UncertainTest { name: "t", outcomes: [["y"], ["y", "n"]] }])
  problem.record_answer("t", "n")
  Console.print(problem.candidates[problem.possible[0]].name)
  problem.record_answer("t", "y") catch e { Console.print("{e}") }
  Console.print("{problem.go_back().test}: {problem.lists["t"][1].size}")
  _ = problem.go_back() catch e { Console.print("{e}") }
  problem.mark_unavailable("t")
  problem.mark_unavailable("u") catch e { Console.print("{e}") }
  print_plans(problem)
}
END
release "a program that makes every call" <<'END'
t with 2 branches: 1, 1, true, 0
t with 2 branches: 1, 1, true, 0
there are no candidates
b
no remaining candidate gives "y" for "t"
t: 2
there's no answer left to take back
no test is named "u"
a or b: 0, 0, true, 1
a or b: 0, 0, true, 1
END
