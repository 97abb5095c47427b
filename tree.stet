// Question trees. Only search/best.stet makes one.

import ./problem { Problem }
import ./rules
import ./proofs/lemmas

// A leaf has the names of the candidates that are left, in the order in which they were given.
pub type Tree = leaf(List<Text>) | ask(Question)

// There's a branch for each outcome that the test can still have, and for no other.
pub data Question { test: Text, branches: Map<Text, Tree> }

// What one candidate pays: on its dearest path, and for its weight over all of its paths.
pub data Costs { worst: Int = 0, weighted: Int = 0 }

// Follows each of a candidate's outcomes, with an equal part of the weight that got here.
internal fn costs_for(
  problem: Problem,
  tree: Tree,
  candidate: Size,
  weight: Int,
  asked: ProofOnly<List<Text>>,
) -> Costs {
  proved require candidate < problem.candidates.size
    and rules.can_follow(problem, tree, candidate, asked)
  proved require weight == rules.weight_after(problem, asked, candidate)
  proved require rules.cost_for(problem, tree, candidate) <= Int.max_value()
  proved require rules.paid_by(problem, tree, candidate, asked) <= Int.max_value()
  claim never panics except ["deep recursion"]
  claim result.worst == rules.cost_for(problem, tree, candidate)
  claim result.weighted == rules.paid_by(problem, tree, candidate, asked)

  :ask(question) = tree else return Costs {}
  cost = problem.tests[question.test].cost
  outcomes = problem.could_give(question.test, candidate)
  proof rules.weight_is_shared(problem, asked, question.test, candidate)
  proof rules.nothing_is_paid_back(problem, tree, candidate, asked)
  spec worsts = outcomes.map(outcome => rules.cost_below(problem, question, outcome, candidate))
  spec paid =
    outcomes.map(outcome => rules.paid_below(problem, question, outcome, candidate, asked))
  prove rules.cost_for(problem, tree, candidate) == cost + lemmas.largest(worsts)
  prove rules.paid_by(problem, tree, candidate, asked) == cost * weight + paid.sum()
    and cost * weight >= 0
  each_weight = weight / outcomes.size
  prove each_weight == rules.weight_after(problem, asked + [question.test], candidate)
  var worst = 0, weighted = 0
  for at, outcome in outcomes {
    invariant worst == lemmas.largest(worsts[..at]) and weighted == paid[..at].sum()

    prove worsts[at] <= lemmas.largest(worsts)
      and 0 <= paid[at] <= paid[..at + 1].sum() <= paid.sum()
    next = question.branches[outcome]
    below = costs_for(problem, next, candidate, each_weight, proof_only(asked + [question.test]))
    worst = max(worst, below.worst)
    weighted += below.weighted
  }

  Costs { worst: cost + worst, weighted: cost * weight + weighted }
}

// Returns the leaves that have more than one candidate, as often as they occur.
pub fn shared_leaves(tree: Tree) -> List<List<Text>> {
  claim every names in result { names.size > 1 and rules.has_leaf(tree, names) }
  claim every names: List<Text> {
    if names.size > 1 and rules.has_leaf(tree, names) { result.has(names) }
  }

  match tree {
    :leaf(names) => if names.size > 1 { [names] } else { [] }
    :ask(question) => {
      var leaves = List<List<Text>>()
      for _, next in question.branches { leaves.append(shared_leaves(next)) }

      leaves
    }
  }
}

// Shows the tree as an outline, with a line for each answer.
pub Tree is Shown {
  fn text(self) -> Text {
    var outline = ""
    write_outline(self, "", edit outline)
    outline
  }
}

fn write_outline(tree: Tree, indent: Str, edit outline: Text) {
  match tree {
    :leaf(names) => outline.add(names.join(" or "))
    :ask(question) => {
      outline.add(question.test)
      for outcome, next in question.branches {
        outline.add("\n{indent}  {outcome} -> ")
        write_outline(next, "{indent}  ", edit outline)
      }
    }
  }
}
