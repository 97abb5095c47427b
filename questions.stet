// Plans which tests to run, and in what order, to identify one candidate among many.

pub module

import ./problem

pub type Candidate = problem.Candidate
pub type Test = problem.Test
pub type Problem = problem.Problem
pub type ProblemError = problem.ProblemError
