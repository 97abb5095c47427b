// What a node stands for in the problem, and what a tree costs there. None of this is compiled.

part proofs/places

import ../problem { Problem }
import ../rules
import ../tree { Question, Tree }
import ./costs { charge, combined }
import ./goal { Goal }
import ./matrix { Group, Matrix, Node }
import ./nodes { branch_for, is_among, outcomes_of }
import ../proofs/lemmas
import ./sets { group_of }

// A place in a tree, in the problem's own terms.
pub spec data Place { possible: List<Size>, asked: List<Text> }

pub spec fn start(problem: Problem) -> Place { Place { possible: problem.possible, asked: [] } }

pub spec fn Place.answered(self, problem: Problem, name: Text, outcome: Text) -> Place {
  Place { possible: rules.giving(problem, name, outcome, @possible), asked: @asked + [name] }
}

pub spec fn name_of(matrix: Matrix, test: Int) -> Text { matrix.columns.get(test)?.name else "" }

// The node has the same candidates, tests and weights left.
pub spec fn is_at(matrix: Matrix, problem: Problem, goal: Goal, node: Node, place: Place) -> Bool {
  sets.stands_for(matrix, problem, goal)
    and nodes.is_node(matrix, node)
    and has_the_candidates(matrix, problem, node, place)
    and has_the_answers(matrix, node, place)
    and (goal is :worst_case or has_the_weights(matrix, problem, node, place))
}

pub spec fn has_the_candidates(matrix: Matrix, problem: Problem, node: Node, place: Place) -> Bool {
  opaque
  place.possible
    == problem.possible.filter(candidate => node.groups.has(group_of(matrix, candidate)))
}

pub spec fn has_the_answers(matrix: Matrix, node: Node, place: Place) -> Bool {
  opaque
  every test in 0..matrix.columns.size {
    if place.asked.has(name_of(matrix, test)) {
      nodes.is_answered(matrix, test, node.groups)
        and is_among(node.asked, test) != nodes.is_sure_for(matrix, test, node.groups)
    } else {
      not is_among(node.asked, test)
    }
  }
}

pub spec fn has_the_weights(matrix: Matrix, problem: Problem, node: Node, place: Place) -> Bool {
  opaque
  every group in node.groups {
    nodes.weight_at(matrix, node, group) == sets.members(matrix, problem, group)
      .sum(one => rules.weight_after(problem, place.asked, one))
  }
}

// What one candidate adds to a tree's cost at the goal.
pub spec fn share(problem: Problem, goal: Goal, tree: Tree, candidate: Int, asked: [Text]) -> Int {
  opaque
  match goal {
    :average => rules.paid_by(problem, tree, candidate, asked)
    :worst_case => rules.cost_for(problem, tree, candidate)
  }
}

pub spec fn tree_cost(problem: Problem, goal: Goal, tree: Tree, place: Place) -> Int {
  opaque
  combined(goal, place.possible.map(one => share(problem, goal, tree, one, place.asked)))
}

pub spec fn branch_cost(
  problem: Problem,
  goal: Goal,
  question: Question,
  outcome: Text,
  place: Place,
) -> Int {
  next = question.branches.get(outcome) else return 0
  tree_cost(problem, goal, next, place.answered(problem, question.test, outcome))
}
