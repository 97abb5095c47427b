// A problem as numbers, which is the form that the search reads. Candidates that no test separates
// become one group, so the search can split every set of two or more groups.

import ../problem { Problem, Test }
import ./goal { Goal }

// Groups are numbered from the lightest. A set of them is a list in that order, so each set has
// one spelling and its weights are already sorted.
pub type Group = u32

// A test, with its outcomes numbered from 0 and listed by group.
pub data Column { name: Text, cost: Int, outcomes: List<u32> }

pub type Matrix {
  pub readonly weights: List<Int>,
  // The cheapest come first.
  pub readonly columns: List<Column>,
  group_of: Map<Size, Group>,
}

// Candidates that have the same outcomes.
data Row { outcomes: List<u32>, candidates: List<Size>, weight: Int }

pub fn Matrix.new(problem: Problem, goal: Goal) -> Matrix {
  var tests = problem.tests.keys()
  tests.sort_by(name => problem.tests[name].cost)
  numbered = tests.map(name => numbered_outcomes(problem.tests[name], problem))

  weights = problem.weights()
  alike = problem.possible.group_by(candidate => numbered.map(outcomes => outcomes[candidate]))
  var rows = alike.map((outcomes, candidates) => {
    weight = match goal {
      :average => candidates.sum(candidate => weights[candidate])
      :worst_case => 1
    }

    Row { outcomes, candidates, weight }
  })

  rows.sort_by(row => row.weight)
  var group_of = Map<Size, Group>()
  for group, row in rows {
    for candidate in row.candidates { group_of[candidate] = Group(group) }
  }

  columns = List.filled_by(tests.size, at => {
    name = tests[at]
    Column { name, cost: problem.tests[name].cost, outcomes: rows.map(row => row.outcomes[at]) }
  })

  Matrix { weights: rows.map(row => row.weight), columns, group_of }
}

// Every number is less than the count of groups. Candidates that are ruled out are left at 0.
fn numbered_outcomes(test: Test, problem: Problem) -> List<u32> {
  var numbers = Map<Str, u32>(), outcomes = List.filled(problem.candidates.size, u32(0))
  for candidate in problem.possible {
    outcomes[candidate] = numbers.get_or_insert(test.outcomes[candidate], u32(numbers.size))
  }

  outcomes
}

pub fn Matrix.all_tests(self) -> List<Size> { List.filled_by(@columns.size, test => test) }

pub fn Matrix.groups_of(self, candidates: [Size]) -> List<Group> {
  var set = candidates.map(candidate => @group_of[candidate]).sorted()
  set.dedup()
  set
}

pub fn Matrix.weight_of(self, set: [Group]) -> Int { set.sum(group => @weights[group]) }
