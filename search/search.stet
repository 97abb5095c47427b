// Chooses the test to ask for each set of candidates.

import ../problem { Problem }
import ./goal { Goal }
import ./matrix { Matrix }
import ./splitter { Splitter }

pub type Search { matrix: Matrix }

pub fn Search.run(problem: Problem, goal: Goal) -> Search {
  Search { matrix: Matrix.new(problem, goal) }
}

// Names the test that gives the most information for its cost.
pub fn Search.test_for(self, candidates: [Size]) -> Text {
  var splitter = Splitter.new(@matrix)
  choices = splitter.choices(@matrix, @matrix.groups_of(candidates), @matrix.all_tests())
  choice = choices.min_by(choice => choice.price) else panic("no test splits these candidates")
  @matrix.columns[choice.test].name
}
