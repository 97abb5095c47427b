// The way into this folder: it runs the search, and builds the best tree that it found.
//
// A function that has a `proved require` mustn't be `pub`, here or anywhere else in the package.
// Every program that used the package would have to prove it again, and all that it rests on.

import ../problem { Problem }
import ../rules
import ../tree { Question, Tree }
import ./goal { Goal }
import ./matrix { Node }
import ./nodes
import ./places { Place }
import ./search { Search }
import ./sets

pub data Best { tree: Tree, is_optimal: Bool }

pub fn Best.find(problem: Problem, goal: Goal, max_steps: Size) -> Best {
  claim never panics except ["deep recursion"]
  claim terminates
  claim rules.is_sound(problem, result.tree, problem.possible, [])
  claim every cost: Int {
    if result.is_optimal and rules.costs_at_least(problem, goal, result.tree, cost) {
      rules.none_is_cheaper(problem, goal, cost)
    }
  }

  search = Search.run(problem, goal, max_steps)
  tree = grow(problem, problem.possible, search.root, search, proof_only([]))
  prove every cost: Int {
    if search.is_settled() and rules.costs_at_least(problem, goal, tree, cost) {
      rules.none_is_cheaper(problem, goal, cost)
    }
  } by {
    search.tree_is_cheapest(problem, tree, cost)
  }

  Best { tree, is_optimal: search.is_optimal() }
}

// Builds the search's tree for the candidates at the positions in `possible`, who are at `node`.
fn grow(
  problem: Problem,
  possible: [Size],
  node: Node,
  search: Search,
  asked: ProofOnly<List<Text>>,
) -> Tree {
  spec place = Place { possible, asked }

  proved require search.covers(problem, node, place)
  claim never panics except ["deep recursion"]
  claim rules.is_sound(problem, result, possible, asked)
  claim search.is_met_by(problem, result, node, place)
  claim terminates
  decreases nodes.rank(search.matrix, node)

  matrix = search.matrix
  proof places.same_candidates(matrix, problem, search.goal, node, place)
  test = search.test_for(node) else {
    leaf = Tree.leaf(possible.map(candidate => problem.candidates[candidate].name))
    proof search.leaf_is_met(problem, node, place, leaf)
    return leaf
  }

  name = matrix.columns[test].name
  proof places.same_tests(matrix, problem, search.goal, node, place, test)
  parts = problem.partition(name, possible)
  var branches = Map<Text, Tree>()
  for outcome, part in parts {
    // Each part that's done has a branch.
    invariant every done, _ in parts { _rest.has(done) or branches.has(done) }
    invariant every done, next in branches {
      given = rules.giving(problem, name, done, possible)
      parts.has(done) and given.size > 0 and rules.is_sound(problem, next, given, asked + [name])
    }

    proof search.covers_a_branch(problem, node, place, test, outcome)
    groups = matrix.groups_of(part)
    proof sets.is_the_set_for(matrix, part, groups)
    branch = matrix.after(node, test, groups)

    // allow(deep-input): each level uses up a test, so n levels take n tests that all help.
    branches[outcome] = grow(problem, part, branch, search, proof_only(asked + [name]))
  }

  question = Question { test: name, branches }

  // Every outcome that could be given has a part, and so a branch.
  prove every outcome: Text { not parts.has(outcome) or question.branches.has(outcome) }
  proof search.question_is_met(problem, node, place, test, question)
  :ask(question)
}
