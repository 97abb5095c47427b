// Question trees. `grow` is the only code that makes one.

import ./problem { Problem, Test }
import ./rules
import ./search/matrix { Node }
import ./search/search { Search }

// A leaf has the names of the candidates that are left, in the order in which they were given.
pub type Tree = leaf(List<Text>) | ask(Question)

// There's a branch for each outcome that the test can still have, and for no other.
pub data Question { test: Text, branches: Map<Text, Tree> }

// Builds the search's tree for the candidates at the positions in `possible`, who are at `node`.
pub fn grow(problem: Problem, possible: [Size], node: Node, search: Search) -> Tree {
  proved require search.covers(problem, node)
  claim never panics except ["deep recursion"]
  claim rules.is_sound(problem, result, possible)
  claim terminates

  name = search.test_for(node)
    else return :leaf(possible.map(candidate => problem.candidates[candidate].name))

  var branches = Map<Text, Tree>()
  for outcome, part in partition(problem, name, possible) {
    // allow(deep-input): each level uses up a test, so n levels take n tests that all help.
    branches[outcome] = grow(problem, part, search.next(node, part), search)
  }

  :ask(Question { test: name, branches })
}

// The candidates that could give each outcome, in the order of a question's branches.
fn partition(problem: Problem, name: Text, possible: [Size]) -> Map<Text, List<Size>> {
  outcomes = problem.tests[name].outcomes
  lists = problem.lists.get(name) else return possible.group_by(candidate => outcomes[candidate])
  var parts = Map<Text, List<Size>>()
  for candidate in possible {
    for outcome in lists[candidate] { parts.get_or_insert(outcome, []).push(candidate) }
  }

  parts
}

// Adds up the costs of the tests that one candidate's answers lead through.
pub fn path_cost(problem: Problem, tree: Tree, candidate: Size) -> Int {
  proved require rules.leaf_for(problem, tree, candidate).size > 0
  proved require rules.cost_for(problem, tree, candidate) <= Int.max_value()
  claim never panics except ["deep recursion"]
  claim result == rules.cost_for(problem, tree, candidate)

  :ask(question) = tree else return 0
  test = problem.tests[question.test]
  test.cost + path_cost(problem, question.branches[test.outcomes[candidate]], candidate)
}

// Returns the leaves that have more than one candidate.
pub fn shared_leaves(tree: Tree) -> List<List<Text>> {
  claim every names in result { names.size > 1 and rules.has_leaf(tree, names) }
  claim every names: List<Text> {
    if names.size > 1 and rules.has_leaf(tree, names) { result.has(names) }
  }

  match tree {
    :leaf(names) => if names.size > 1 { [names] } else { [] }
    :ask(question) => {
      var leaves = List<List<Text>>()
      for _, next in question.branches { leaves.append(shared_leaves(next)) }

      leaves
    }
  }
}

// Shows the tree as an outline, with a line for each answer.
pub Tree is Shown {
  fn text(self) -> Text {
    var outline = ""
    write_outline(self, "", edit outline)
    outline
  }
}

fn write_outline(tree: Tree, indent: Str, edit outline: Text) {
  match tree {
    :leaf(names) => outline.add(names.join(" or "))
    :ask(question) => {
      outline.add(question.test)
      for outcome, next in question.branches {
        outline.add("\n{indent}  {outcome} -> ")
        write_outline(next, "{indent}  ", edit outline)
      }
    }
  }
}
