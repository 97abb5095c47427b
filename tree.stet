// Question trees. `grow` is the only code that makes one.

import ./overlap
import ./problem { Problem, Test }
import ./rules
import ./search/matrix { Node }
import ./search/search { Search }

// A leaf has the names of the candidates that are left, in the order in which they were given.
pub type Tree = leaf(List<Text>) | ask(Question)

// There's a branch for each outcome that the test can still have, and for no other.
pub data Question { test: Text, branches: Map<Text, Tree> }

// Builds the search's tree for the candidates at the positions in `possible`, who are at `node`.
pub fn grow(
  problem: Problem,
  possible: [Size],
  node: Node,
  search: Search,
  asked: ProofOnly<List<Text>>,
) -> Tree {
  proved require search.covers(problem, node)
  claim never panics except ["deep recursion"]
  claim rules.is_sound(problem, result, possible, asked)
  claim terminates

  test = search.test_for(node)
    else return :leaf(possible.map(candidate => problem.candidates[candidate].name))

  name = search.matrix.columns[test].name
  var branches = Map<Text, Tree>()
  for outcome, part in partition(problem, name, possible) {
    next = search.matrix.after(node, test, search.matrix.groups_of(part))

    // allow(deep-input): each level uses up a test, so n levels take n tests that all help.
    branches[outcome] = grow(problem, part, next, search, proof_only(asked + [name]))
  }

  :ask(Question { test: name, branches })
}

// The candidates that could give each outcome, in the order of a question's branches.
fn partition(problem: Problem, name: Text, possible: [Size]) -> Map<Str, List<Size>> {
  if problem.lists.get(name) is some(lists) {
    return overlap.by_outcome(possible, lists, candidate => candidate)
  }

  outcomes = problem.tests[name].outcomes
  possible.group_by(candidate => outcomes[candidate][..])
}

// What one candidate pays: on its dearest path, and for its weight over all of its paths.
pub data Costs { worst: Int = 0, weighted: Int = 0 }

// Follows each of a candidate's outcomes, with an equal part of the weight that got here.
pub fn costs_for(problem: Problem, tree: Tree, candidate: Size, weight: Int) -> Costs {
  claim never panics except ["deep recursion"]
  claim result.worst == rules.cost_for(problem, tree, candidate)

  :ask(question) = tree else return Costs {}
  cost = problem.tests[question.test].cost
  outcomes = problem.could_give(question.test, candidate)
  var worst = 0, weighted = 0
  for outcome in outcomes {
    below = costs_for(problem, question.branches[outcome], candidate, weight / outcomes.size)
    worst = max(worst, below.worst)
    weighted += below.weighted
  }

  Costs { worst: cost + worst, weighted: cost * weight + weighted }
}

// Returns the leaves that have more than one candidate, as often as they occur.
pub fn shared_leaves(tree: Tree) -> List<List<Text>> {
  claim every names in result { names.size > 1 and rules.has_leaf(tree, names) }
  claim every names: List<Text> {
    if names.size > 1 and rules.has_leaf(tree, names) { result.has(names) }
  }

  match tree {
    :leaf(names) => if names.size > 1 { [names] } else { [] }
    :ask(question) => {
      var leaves = List<List<Text>>()
      for _, next in question.branches { leaves.append(shared_leaves(next)) }

      leaves
    }
  }
}

// Shows the tree as an outline, with a line for each answer.
pub Tree is Shown {
  fn text(self) -> Text {
    var outline = ""
    write_outline(self, "", edit outline)
    outline
  }
}

fn write_outline(tree: Tree, indent: Str, edit outline: Text) {
  match tree {
    :leaf(names) => outline.add(names.join(" or "))
    :ask(question) => {
      outline.add(question.test)
      for outcome, next in question.branches {
        outline.add("\n{indent}  {outcome} -> ")
        write_outline(next, "{indent}  ", edit outline)
      }
    }
  }
}
