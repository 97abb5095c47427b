// The rules in NOTES.md, as the terms that claims are written in. None of this is compiled. A
// candidate is its position in the problem's list.

part proofs/rules

import ./problem { Candidate, Problem, RecordedAnswer, Test }
import ./search/goal { Goal }
import ./proofs/lemmas { largest, product }
import ./tree { Question, Tree }

// The outcomes that an available test could have for a candidate.
pub spec fn could_give(problem: Problem, name: Text, candidate: Int) -> [Text] {
  test = problem.tests.get(name) else return []
  outcome = test.outcomes.get(candidate) else return []
  lists = problem.lists.get(name) else return [outcome]
  lists.get(candidate) else []
}

pub spec fn name_of(problem: Problem, candidate: Int) -> Text {
  problem.candidates.get(candidate)?.name else ""
}

// The names in the leaf that these answers lead to. It's empty if they don't lead to a leaf.
pub spec fn leaf_for(tree: Tree, answers: Map<Text, Text>) -> [Text] {
  match tree {
    :leaf(names) => names
    :ask(question) => {
      outcome = answers.get(question.test) else return []
      next = question.branches.get(outcome) else return []
      leaf_for(next, answers)
    }
  }
}

// There's an answer for every available test, and the candidate could give each of them.
pub spec fn could_answer(problem: Problem, candidate: Int, answers: Map<Text, Text>) -> Bool {
  every name, _ in problem.tests {
    answers.get(name) is some(outcome) and could_give(problem, name, candidate).has(outcome)
  }
}

pub spec fn matching(problem: Problem, answers: Map<Text, Text>, possible: [Size]) -> [Text] {
  possible
    .filter(candidate => could_answer(problem, candidate, answers))
    .map(candidate => name_of(problem, candidate))
}

pub spec fn has_leaf(tree: Tree, names: [Text]) -> Bool {
  match tree {
    :leaf(found) => found == names
    :ask(question) => any _, next in question.branches { has_leaf(next, names) }
  }
}

pub spec fn giving(problem: Problem, name: Text, outcome: Text, possible: [Size]) -> [Size] {
  possible.filter(candidate => could_give(problem, name, candidate).has(outcome))
}

// One candidate could give an answer that the other couldn't.
pub spec fn rules_out(problem: Problem, name: Text, a: Int, b: Int) -> Bool {
  any outcome in could_give(problem, name, a) { not could_give(problem, name, b).has(outcome) }
}

pub spec fn helps(problem: Problem, name: Text, possible: [Size]) -> Bool {
  opaque
  any a in possible {
    any b in possible { rules_out(problem, name, a, b) }
  }
}

pub spec fn is_finished(problem: Problem, possible: [Size], asked: [Text]) -> Bool {
  every name, _ in problem.tests { asked.has(name) or not helps(problem, name, possible) }
}

pub spec fn is_sure_for(problem: Problem, name: Text, possible: [Size]) -> Bool {
  every candidate in possible { could_give(problem, name, candidate).size == 1 }
}

pub spec fn has_branches(problem: Problem, question: Question, possible: [Size]) -> Bool {
  every candidate in possible {
    every outcome in could_give(problem, question.test, candidate) {
      question.branches.has(outcome)
    }
  }
}

// Every answer that could be given has a branch, and each path goes on until no test helps. Its
// leaf has those that are left. It may ask tests that don't help, but only repeats a sure one.
pub spec fn identifies(problem: Problem, tree: Tree, possible: [Size], asked: [Text]) -> Bool {
  match tree {
    :leaf(names) => {
      names == possible.map(candidate => name_of(problem, candidate))
        and is_finished(problem, possible, asked)
    }
    :ask(question) => {
      name = question.test
      problem.tests.has(name)
        and (not asked.has(name) or is_sure_for(problem, name, possible))
        and has_branches(problem, question, possible)
        and every outcome, next in question.branches {
          part = giving(problem, name, outcome, possible)
          part.size == 0 or identifies(problem, next, part, asked + [name])
        }
    }
  }
}

// Given the answers that lead to it, each question is new and could rule someone out, and each of
// its branches is an answer that some candidate could give.
pub spec fn asks_what_helps(problem: Problem, tree: Tree, possible: [Size], asked: [Text]) -> Bool {
  :ask(question) = tree else return true
  name = question.test
  problem.tests.has(name)
    and not asked.has(name)
    and helps(problem, name, possible)
    and every outcome, next in question.branches {
      part = giving(problem, name, outcome, possible)
      part.size > 0 and asks_what_helps(problem, next, part, asked + [name])
    }
}

pub spec fn is_sound(problem: Problem, tree: Tree, possible: [Size], asked: [Text]) -> Bool {
  identifies(problem, tree, possible, asked) and asks_what_helps(problem, tree, possible, asked)
}

// Each outcome that a candidate could give has a branch, and it's asked nothing twice.
pub spec fn can_follow(problem: Problem, tree: Tree, candidate: Int, asked: [Text]) -> Bool {
  :ask(question) = tree else return true
  name = question.test
  outcomes = could_give(problem, name, candidate)
  problem.tests.has(name)
    and not asked.has(name)
    and (every outcome in outcomes { question.branches.has(outcome) })
    and every outcome, next in question.branches {
      not outcomes.has(outcome) or can_follow(problem, next, candidate, asked + [name])
    }
}

pub spec fn price_of(problem: Problem, name: Text) -> Int { problem.tests.get(name)?.cost else 0 }

// What the tests cost along the dearest path that a candidate could take.
pub spec fn cost_for(problem: Problem, tree: Tree, candidate: Int) -> Int {
  :ask(question) = tree else return 0
  outcomes = could_give(problem, question.test, candidate)
  price_of(problem, question.test)
    + largest(outcomes.map(outcome => cost_below(problem, question, outcome, candidate)))
}

pub spec fn cost_below(problem: Problem, question: Question, outcome: Text, candidate: Int) -> Int {
  next = question.branches.get(outcome) else return 0
  cost_for(problem, next, candidate)
}

// Each question's cost times the part of a candidate's weight that gets to it, added up.
pub spec fn paid_by(problem: Problem, tree: Tree, candidate: Int, asked: [Text]) -> Int {
  :ask(question) = tree else return 0
  outcomes = could_give(problem, question.test, candidate)
  price_of(problem, question.test) * weight_after(problem, asked, candidate)
    + outcomes.sum(outcome => paid_below(problem, question, outcome, candidate, asked))
}

pub spec fn paid_below(
  problem: Problem,
  question: Question,
  outcome: Text,
  candidate: Int,
  asked: [Text],
) -> Int {
  next = question.branches.get(outcome) else return 0
  paid_by(problem, next, candidate, asked + [question.test])
}

pub spec fn list_size(lists: Map<Text, List<List<Text>>>, name: Text, candidate: Int) -> Int {
  claim result >= 1

  of_test = lists.get(name) else return 1
  max(of_test.get(candidate)?.size else 1, 1)
}

pub spec fn names_in(lists: Map<Text, List<List<Text>>>) -> [Text] {
  lists.entry_list().map(entry => entry.key)
}

// How many ways a candidate has of answering the tests that haven't been asked.
pub spec fn ways(lists: Map<Text, List<List<Text>>>, asked: [Text], candidate: Int) -> Int {
  opaque

  claim result >= 1

  product(names_in(lists), name => ways_for(lists, asked, candidate, name))
}

spec fn ways_for(
  lists: Map<Text, List<List<Text>>>,
  asked: [Text],
  candidate: Int,
  name: Text,
) -> Int {
  if asked.has(name) { 1 } else { list_size(lists, name, candidate) }
}

// All candidates start with the same share, and a recorded answer divides it by their list's size.
pub spec fn share_of(problem: Problem, candidate: Int) -> Int {
  (problem.way_shares.get(candidate) else 1) * ways(problem.lists, [], candidate)
}

pub spec fn given_weight(problem: Problem, candidate: Int) -> Int {
  if every other in problem.possible { problem.candidates[other].weight == 0 } { return 1 }
  problem.candidates.get(candidate)?.weight else 0
}

// The part of its weight that a candidate has left, in each way of answering these tests.
pub spec fn weight_after(problem: Problem, asked: [Text], candidate: Int) -> Int {
  opaque

  claim result >= 0

  given_weight(problem, candidate) * (problem.way_shares.get(candidate) else 1)
    * ways(problem.lists, asked, candidate)
}

pub spec fn weight_of(problem: Problem, candidate: Int) -> Int {
  weight_after(problem, [], candidate)
}

// No tree that identifies the candidates does better at the goal. For the average, this is the
// weights times the costs, added up.
pub spec fn none_is_cheaper(problem: Problem, goal: Goal, cost: Int) -> Bool {
  every other: Tree {
    if identifies(problem, other, problem.possible, []) {
      costs_at_least(problem, goal, other, cost)
    }
  }
}

pub spec fn costs_at_least(problem: Problem, goal: Goal, tree: Tree, cost: Int) -> Bool {
  match goal {
    :average => cost <= problem.possible.sum(candidate => paid_by(problem, tree, candidate, []))
    :worst_case => any candidate in problem.possible { cost <= cost_for(problem, tree, candidate) }
  }
}

pub spec fn is_ascending(numbers: [Int]) -> Bool {
  every j in 0..numbers.size {
    every i in 0..j { numbers[i] < numbers[j] }
  }
}

pub spec fn are_candidates(candidates: [Candidate]) -> Bool {
  candidates.size > 0
    and candidates.all_distinct(candidate => candidate.name)
    and every candidate in candidates { candidate.weight >= 0 }
}

// There's a list for each candidate, and none is empty or repeats an outcome.
pub spec fn are_lists(lists: [List<Text>], candidates: Int) -> Bool {
  lists.size == candidates
    and every list in lists { list.size > 0 and list.all_distinct(outcome => outcome) }
}

// The most that the given weights add up to, since a weight of 0 may count as 1.
pub spec fn most_weight(candidates: [Candidate]) -> Int {
  candidates.sum(candidate => max(candidate.weight, 1))
}

// The rule against overflow: running every test on every candidate costs less than the largest Int,
// with all of the weights multiplied by `scale`.
pub spec fn costs_fit(candidates: [Candidate], tests: [Test], scale: Int) -> Bool {
  most_weight(candidates) * scale * max(tests.sum(test => test.cost), 1) < Int.max_value()
}

// Each candidate's ways of answering have equal shares, which add up to `scale`.
pub spec fn are_shares_of(
  scale: Int,
  way_shares: [Int],
  lists: Map<Text, List<List<Text>>>,
) -> Bool {
  every at, share in way_shares { share * ways(lists, [], at) == scale }
}

// What an answer replaced is fit to go back into a problem with this many candidates.
pub spec fn can_be_restored(answer: RecordedAnswer, candidates: Int) -> Bool {
  answer.possible_before.size > 0
    and is_ascending(answer.possible_before)
    and (every candidate in answer.possible_before { candidate < candidates })
    and if answer.lists_before is some(lists) { are_lists(lists, candidates) }
}

// A candidate could have given this answer. `outcomes` is for a test that has no lists.
pub spec fn survives(candidate: Int, answer: RecordedAnswer, outcomes: [Text]) -> Bool {
  lists = answer.lists_before else return outcomes.get(candidate) == answer.outcome
  lists.get(candidate) is some(list) and list.has(answer.outcome)
}

// The input that `Problem.new` accepts.
pub spec fn is_a_problem(candidates: [Candidate], tests: [Test]) -> Bool {
  are_candidates(candidates)
    and tests.all_distinct(test => test.name)
    and (every test in tests { test.cost >= 0 and test.outcomes.size == candidates.size })
    and costs_fit(candidates, tests, 1)
}

pub spec fn total_cost(problem: Problem) -> Int { problem.tests.values().sum(test => test.cost) }
