// Plans which tests to run, and in what order, to identify one candidate among many.

pub module

import ./problem as problems
import ./tree as trees

pub type Candidate = problems.Candidate
pub type Test = problems.Test
pub type Problem = problems.Problem
pub type ProblemError = problems.ProblemError
pub type UnknownTest = problems.UnknownTest
pub type ImpossibleAnswer = problems.ImpossibleAnswer
pub type Tree = trees.Tree
pub type Question = trees.Question

pub data Plan { tree: Tree }

pub fn plan(problem: Problem) -> Plan {
  Plan {
    tree: trees.grow(problem, problem.possible, possible => first_useful_test(problem, possible)),
  }
}

fn first_useful_test(problem: Problem, possible: [Size]) -> Text {
  for name, test in problem.tests {
    if trees.splits(test, possible) { return name }
  }

  panic("no test splits these candidates")
}
