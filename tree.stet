// Question trees. `grow` is the only code that makes one, so its claims hold whichever tests the
// search chooses.

import ./problem { Problem, Test }
import ./rules

// A leaf has the names of the candidates that are left, in the order in which they were given.
pub type Tree = leaf(List<Text>) | ask(Question)

// There's a branch for each outcome that the test can still have, and for no other.
pub data Question { test: Text, branches: Map<Text, Tree> }

// Builds a tree for the candidates at the positions in `possible`. For each set of them that some
// test splits, `choose` has to name such a test.
pub fn grow(problem: Problem, possible: [Size], choose: fn([Size]) -> Text) -> Tree {
  proved require every candidate in possible { candidate < problem.candidates.size }
  claim rules.is_sound(problem, result, possible)
  claim terminates
  decreases possible.size

  if not problem.tests.any((_, test) => splits(test, possible)) {
    names = possible.map(candidate => problem.candidates[candidate].name)
    proof rules.leaf_is_sound(problem, names, possible)
    return :leaf(names)
  }

  name = choose(possible)
  test = problem.tests.get(name) else panic("the search chose a test that doesn't exist")
  if not splits(test, possible) { panic("the search chose a test whose answer is certain") }

  parts = partition(test, possible)
  var branches = Map<Text, Tree>()
  for outcome, part in parts {
    invariant every done, _ in parts { _rest.has(done) or branches.has(done) }
    invariant every done, next in branches {
      parts.has(done) and rules.is_sound(problem, next, rules.giving(test, done, possible))
    }

    // allow(deep-input): each level uses up a test and a candidate, so n levels take n² outcomes.
    branches[outcome] = grow(problem, part, choose)
  }

  question = Question { test: name, branches }
  proof rules.question_is_sound(problem, question, test, possible)
  :ask(question)
}

fn partition(test: Test, possible: [Size]) -> Map<Text, List<Size>> {
  proved require every candidate in possible { candidate < test.outcomes.size }
  claim every candidate in possible { result.has(test.outcomes[candidate]) }
  claim every outcome, part in result {
    part.size > 0 and part == rules.giving(test, outcome, possible)
  }

  possible.group_by(candidate => test.outcomes[candidate])
}

pub fn splits(test: Test, possible: [Size]) -> Bool {
  claim result == rules.splits(test, possible)

  possible.any(candidate => test.outcomes[candidate] != test.outcomes[possible[0]])
}

// Adds up the costs of the tests that one candidate's answers lead through.
pub fn path_cost(problem: Problem, tree: Tree, candidate: Size) -> Int {
  claim result == rules.cost_for(problem, tree, candidate)

  :ask(question) = tree else return 0
  test = problem.tests[question.test]
  test.cost + path_cost(problem, question.branches[test.outcomes[candidate]], candidate)
}

// Returns the leaves that have more than one candidate.
pub fn shared_leaves(tree: Tree) -> List<List<Text>> {
  claim every names in result { names.size > 1 and rules.has_leaf(tree, names) }
  claim every names: List<Text> {
    if names.size > 1 and rules.has_leaf(tree, names) { result.has(names) }
  }

  match tree {
    :leaf(names) => if names.size > 1 { [names] } else { [] }
    :ask(question) => {
      var leaves = List<List<Text>>()
      for _, next in question.branches { leaves.append(shared_leaves(next)) }

      leaves
    }
  }
}

// Shows the tree as an outline, with a line for each answer.
pub Tree is Shown {
  fn text(self) -> Text {
    var outline = ""
    write_outline(self, "", edit outline)
    outline
  }
}

fn write_outline(tree: Tree, indent: Str, edit outline: Text) {
  match tree {
    :leaf(names) => outline.add(names.join(" or "))
    :ask(question) => {
      outline.add(question.test)
      for outcome, next in question.branches {
        outline.add("\n{indent}  {outcome} -> ")
        write_outline(next, "{indent}  ", edit outline)
      }
    }
  }
}
