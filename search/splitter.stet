// Works out how tests split a set of groups. This is the search's inner loop.

import ./matrix { Group, Matrix }

// A test that splits a set. Its information is the answer's entropy times the set's weight.
pub data Choice { test: Size, cost: Int, parts: Size, information: F64 }

// A lower rank is more promising: the least cost for the information, or else the most information.
pub fn Choice.rank(self) -> (F64, F64) { (F64(@cost) / @information, -@information) }

// For information, each group weighs this much extra, so that groups of weight 0 are split evenly
// too.
const extra_weight = 1.0 / 1024.0

const no_part = u32.max_value()

// Scratch space. Parts are numbered as they first appear, so two tests that split a set in the
// same way have the same pattern.
pub type Splitter {
  // The part that each member of the latest set is in.
  pattern: List<u32>,
  // The outcome of each of its parts.
  outcomes: List<u32>,
  // The part for each outcome. Between calls, these are all no_part.
  part_of: List<u32>,
}

pub fn Splitter.new(matrix: Matrix) -> Splitter {
  Splitter { pattern: [], outcomes: [], part_of: List.filled(matrix.weights.size, no_part) }
}

// Returns the tests that are worth trying on a set, in the order of `tests`, which has the cheapest
// first. Of those that split it in the same way, only the first is kept.
pub fn Splitter.choices(edit self, matrix: Matrix, set: [Group], tests: [Size]) -> List<Choice> {
  var choices = List<Choice>(), patterns = Set<List<u32>>(), part_weights = List<F64>()
  weights = set.map(group => F64(matrix.weights[group]) + extra_weight)
  total_weight = weights.sum()
  for test in tests {
    column = matrix.columns[test]
    @find_pattern(column.outcomes, set)
    if @outcomes.size < 2 or not patterns.add(@pattern) { continue }

    part_weights.clear()
    part_weights.grow_to(@outcomes.size, 0.0)
    for at, part in @pattern { part_weights[part] += weights[at] }
    information = part_weights.sum(weight => weight * (total_weight / weight).ln())
    choices.push(Choice { test, cost: column.cost, parts: @outcomes.size, information })
  }

  choices
}

// Returns the parts that a test splits a set into. The largest comes first, since it's the
// likeliest to show that the test is a bad one.
pub fn Splitter.split(edit self, matrix: Matrix, set: [Group], test: Size) -> List<List<Group>> {
  @find_pattern(matrix.columns[test].outcomes, set)
  var parts = List.filled(@outcomes.size, List<Group>())
  for at, part in @pattern { parts[part].push(set[at]) }
  parts.sort_by(part => -part.size)
  parts
}

fn Splitter.find_pattern(edit self, outcomes: [u32], set: [Group]) {
  @pattern.clear()
  @outcomes.clear()
  for group in set {
    outcome = outcomes[group]
    if @part_of[outcome] == no_part {
      @part_of[outcome] = u32(@outcomes.size)
      @outcomes.push(outcome)
    }

    @pattern.push(@part_of[outcome])
  }

  for outcome in @outcomes { @part_of[outcome] = no_part }
}
