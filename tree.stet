// Question trees. `grow` is the only code that makes one.

import ./problem { Problem, Test }
import ./rules
import ./search/search { Search }

// A leaf has the names of the candidates that are left, in the order in which they were given.
pub type Tree = leaf(List<Text>) | ask(Question)

// There's a branch for each outcome that the test can still have, and for no other.
pub data Question { test: Text, branches: Map<Text, Tree> }

// Builds the search's tree for the candidates at the positions in `possible`.
pub fn grow(problem: Problem, possible: [Size], search: Search) -> Tree {
  proved require search.covers(problem, possible)
  claim never panics except ["deep recursion"]
  claim every candidate in possible {
    rules.cost_for(problem, result, candidate) == search.price_for(possible, candidate)
  }

  claim rules.is_sound(problem, result, possible)
  claim terminates
  decreases possible.size

  prove every candidate in possible { candidate < problem.candidates.size }
  if not problem.tests.any((_, test) => splits(test, possible)) {
    names = possible.map(candidate => problem.candidates[candidate].name)
    proof rules.leaf_is_sound(problem, names, possible)
    proof search.leaves_are_free(problem, possible)
    return :leaf(names)
  }

  name = search.test_for(problem, possible)
  test = problem.tests[name]
  parts = partition(test, possible)
  var branches = Map<Text, Tree>()
  for outcome, part in parts {
    invariant every done, _ in parts { _rest.has(done) or branches.has(done) }
    invariant every done, next in branches {
      parts.has(done) and rules.is_sound(problem, next, rules.giving(test, done, possible))
    }

    invariant every done, next in branches {
      given = rules.giving(test, done, possible)
      every candidate in given {
        rules.cost_for(problem, next, candidate) == search.price_for(given, candidate)
      }
    }

    prove test.outcomes[part[0]] == outcome and possible.has(part[0])
    prove search.covers(problem, part)

    // allow(deep-input): each level uses up a test and a candidate, so n levels take n² outcomes.
    branches[outcome] = grow(problem, part, search)
  }

  question = Question { test: name, branches }
  proof rules.question_is_sound(problem, question, test, possible)
  :ask(question)
}

fn partition(test: Test, possible: [Size]) -> Map<Text, List<Size>> {
  proved require every candidate in possible { candidate < test.outcomes.size }
  claim every candidate in possible { result.has(test.outcomes[candidate]) }
  claim every outcome, part in result {
    part.size > 0 and part == rules.giving(test, outcome, possible)
  }

  possible.group_by(candidate => test.outcomes[candidate])
}

pub fn splits(test: Test, possible: [Size]) -> Bool {
  claim result == rules.splits(test, possible)

  possible.any(candidate => test.outcomes[candidate] != test.outcomes[possible[0]])
}

// Adds up the costs of the tests that one candidate's answers lead through.
pub fn path_cost(problem: Problem, tree: Tree, candidate: Size) -> Int {
  proved require rules.leaf_for(problem, tree, candidate).size > 0
  proved require rules.cost_for(problem, tree, candidate) <= Int.max_value()
  claim never panics except ["deep recursion"]
  claim result == rules.cost_for(problem, tree, candidate)

  :ask(question) = tree else return 0
  test = problem.tests[question.test]
  test.cost + path_cost(problem, question.branches[test.outcomes[candidate]], candidate)
}

// Returns the leaves that have more than one candidate.
pub fn shared_leaves(tree: Tree) -> List<List<Text>> {
  claim every names in result { names.size > 1 and rules.has_leaf(tree, names) }
  claim every names: List<Text> {
    if names.size > 1 and rules.has_leaf(tree, names) { result.has(names) }
  }

  match tree {
    :leaf(names) => if names.size > 1 { [names] } else { [] }
    :ask(question) => {
      var leaves = List<List<Text>>()
      for _, next in question.branches { leaves.append(shared_leaves(next)) }

      leaves
    }
  }
}

// Shows the tree as an outline, with a line for each answer.
pub Tree is Shown {
  fn text(self) -> Text {
    var outline = ""
    write_outline(self, "", edit outline)
    outline
  }
}

fn write_outline(tree: Tree, indent: Str, edit outline: Text) {
  match tree {
    :leaf(names) => outline.add(names.join(" or "))
    :ask(question) => {
      outline.add(question.test)
      for outcome, next in question.branches {
        outline.add("\n{indent}  {outcome} -> ")
        write_outline(next, "{indent}  ", edit outline)
      }
    }
  }
}
