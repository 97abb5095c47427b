// Works out how tests split a set of groups. This is the search's inner loop.

part proofs/splitter

import ../rules
import ./matrix { Group, Matrix }
import ./sets

// A test that splits a set. Its information is the answer's entropy times the set's weight.
pub data Choice { test: Size, cost: Int, parts: Size, information: F64 }

// A lower rank is more promising: the least cost for the information, or else the most information.
pub fn Choice.rank(self) -> (F64, F64) { (F64(@cost) / @information, -@information) }

// For information, each group weighs this much extra, so that groups of weight 0 are split evenly
// too.
const extra_weight = 1.0 / 1024.0

const no_part = u32.max_value()

// Scratch space. Parts are numbered as they first appear, so two tests that split a set in the
// same way have the same pattern.
pub type Splitter {
  // The part that each member of the latest set is in.
  pattern: List<u32>,
  // The outcome of each of its parts.
  outcomes: List<u32>,
  // The part for each outcome. Between calls, these are all no_part.
  part_of: List<u32>,
}
  claim every part in @part_of { part == no_part }

pub spec fn Splitter.fits(self, matrix: Matrix) -> Bool { @part_of.size == matrix.weights.size }

pub spec fn is_choice(matrix: Matrix, set: [Group], choice: Choice) -> Bool {
  sets.is_useful(matrix, choice.test, set)
    and choice.cost == sets.price_of(matrix, choice.test)
    and choice.parts == sets.answers(matrix, choice.test, set).size
}

pub spec fn are_all_choices(matrix: Matrix, set: [Group], choices: [Choice]) -> Bool {
  choices.map(choice => Int(choice.test)) == sets.useful_tests(matrix, set)
    and every choice in choices { is_choice(matrix, set, choice) }
}

pub fn Splitter.new(matrix: Matrix) -> Splitter {
  claim result.fits(matrix)

  Splitter { pattern: [], outcomes: [], part_of: List.filled(matrix.weights.size, no_part) }
}

// Returns the tests that are worth trying on a set, in the order of `tests`, which has the cheapest
// first. Of those that split it in the same way, only the first is kept.
pub fn Splitter.choices(edit self, matrix: Matrix, set: [Group], tests: [Size]) -> List<Choice> {
  proved require @fits(matrix) and sets.is_set(matrix, set)
  proved require sets.has_useful_tests(matrix, tests, set)
  claim never panics
  claim @fits(matrix) and are_all_choices(matrix, set, result)

  var choices = List<Choice>(), patterns = Set<List<u32>>(), part_weights = List<F64>()
  weights = set.map(group => F64(matrix.weights[group]) + extra_weight)
  total_weight = weights.sum()
  for done, test in tests {
    invariant @fits(matrix) and are_patterns(matrix, tests[..done], set, patterns)
    invariant choices.map(choice => choice.test)
      == tests[..done].filter(one => sets.is_useful(matrix, one, set))
    invariant every choice in choices { is_choice(matrix, set, choice) }

    column = matrix.columns[test]
    @find_pattern(matrix, set, test)
    proof new_if_useful(matrix, tests, done, set, patterns, @pattern)
    proof sets.splits_by_answers(matrix, test, set)
    if @outcomes.size < 2 or not patterns.add(@pattern) { continue }

    part_weights.clear()
    part_weights.grow_to(@outcomes.size, 0.0)
    for at, part in @pattern { part_weights[part] += weights[at] }
    information = part_weights.sum(weight => weight * (total_weight / weight).ln())
    choices.push(Choice { test, cost: column.cost, parts: @outcomes.size, information })
  }

  proof none_is_missed(matrix, tests, set)
  choices
}

// Returns the parts that a test splits a set into. The largest comes first, since it's the
// likeliest to show that the test is a bad one.
pub fn Splitter.split(edit self, matrix: Matrix, set: [Group], test: Size) -> List<List<Group>> {
  proved require @fits(matrix) and sets.is_set(matrix, set) and test < matrix.columns.size
  claim never panics
  claim @fits(matrix) and is_permutation(result, sets.parts_of(matrix, test, set))

  @find_pattern(matrix, set, test)
  var parts = List.filled(@outcomes.size, List<Group>())
  for at, part in @pattern {
    invariant parts.size == @outcomes.size
    invariant every one, answer in @outcomes {
      parts[one] == sets.giving(matrix, test, set[..at], answer)
    }

    parts[part].push(set[at])
  }

  prove parts == sets.parts_of(matrix, test, set)
  parts.sort_by(part => -part.size)
  parts
}

fn Splitter.find_pattern(edit self, matrix: Matrix, set: [Group], test: Size) {
  proved require @fits(matrix) and sets.is_set(matrix, set) and test < matrix.columns.size
  claim never panics
  claim @fits(matrix) and @outcomes == sets.answers(matrix, test, set)
  claim @pattern.size == set.size and every at, part in @pattern {
    @outcomes.get(part) == sets.outcome_of(matrix, test, set[at])
  }

  claim is_pattern(matrix, test, set, @pattern)

  outcomes = matrix.columns[test].outcomes
  @pattern.clear()
  @outcomes.clear()
  for at, group in set {
    invariant @part_of.size == matrix.weights.size and @pattern.size == at
    invariant every part, outcome in @outcomes { @part_of.get(outcome) == part }

    outcome = outcomes[group]
    if @part_of[outcome] == no_part {
      @part_of[outcome] = u32(@outcomes.size)
      @outcomes.push(outcome)
    }

    @pattern.push(@part_of[outcome])
  }

  for at, outcome in @outcomes {
    invariant every one, part in @part_of {
      part == no_part or (part >= at and @outcomes.get(part) == one)
    }

    @part_of[outcome] = no_part
  }
}
