// Why a matrix is the same problem as the one that it's made from.

part of matrix

spec fn cost_of(problem: Problem, name: Text) -> Int { problem.tests.get(name)?.cost else 0 }

spec fn are_names(problem: Problem, names: [Text]) -> Bool {
  (every name in names { problem.tests.has(name) })
    and (every name, _ in problem.tests { names.has(name) })
    and sets.never_falls(names.map(name => cost_of(problem, name)))
    and names.sum(name => cost_of(problem, name)) == problem.tests.values().sum(test => test.cost)
}

// Each outcome has its own number, and no number is skipped.
spec fn is_numbering(problem: Problem, test: Test, numbers: [u32]) -> Bool {
  numbers.size == problem.candidates.size
    and (every a in problem.possible {
      every b in problem.possible {
        (numbers[a] == numbers[b]) == (test.outcomes.get(a) == test.outcomes.get(b))
      }
    })
    and every candidate in problem.possible {
      every lower in 0..numbers[candidate] {
        any other in problem.possible { numbers[other] == lower }
      }
    }
}

spec fn are_numbered(problem: Problem, names: [Text], numbered: [List<u32>]) -> Bool {
  numbered.size == names.size and every at, name in names {
    problem.tests.get(name) is some(test) and is_numbering(problem, test, numbered[at])
  }
}

spec fn outcomes_for(numbered: [List<u32>], candidate: Size) -> [u32] {
  numbered.map(outcomes => outcomes.get(candidate) else 0)
}

spec fn total_weight(problem: Problem, candidates: [Size]) -> Int {
  candidates.sum(candidate => rules.weight_of(problem, candidate))
}

spec fn is_row(problem: Problem, goal: Goal, numbered: [List<u32>], row: Row) -> Bool {
  row.candidates.size > 0
    and row.candidates
      == problem.possible.filter(one => outcomes_for(numbered, one) == row.outcomes)
    and row.weight == if goal is :average { total_weight(problem, row.candidates) } else { 1 }
}

spec fn are_rows(problem: Problem, goal: Goal, numbered: [List<u32>], rows: [Row]) -> Bool {
  0 < rows.size <= u32.max_value()
    and (every row in rows { row.outcomes.size == numbered.size and row.weight >= 0 })
    and (every row in rows { is_row(problem, goal, numbered, row) })
    and rows.all_distinct(row => row.outcomes)
    and (every candidate in problem.possible {
      any row in rows { row.outcomes == outcomes_for(numbered, candidate) }
    })
    and rows.sum(row => row.weight) <= rules.most_weight(problem.candidates)
}

spec fn are_columns(rows: [Row], columns: [Column]) -> Bool {
  every at, column in columns {
    column.outcomes.size == rows.size
      and every group, row in rows { row.outcomes.get(at) == column.outcomes[group] }
  }
}

spec fn are_named(problem: Problem, names: [Text], columns: [Column]) -> Bool {
  columns.size == names.size and every at, column in columns {
    column.name == names[at] and column.cost == cost_of(problem, names[at])
  }
}

proof fn columns_are_separated(
  problem: Problem,
  goal: Goal,
  numbered: [List<u32>],
  rows: [Row],
  columns: [Column],
) {
  require are_rows(problem, goal, numbered, rows) and are_columns(rows, columns)
  require columns.size == numbered.size
  claim sets.are_all_separated(columns, rows.size)
}

proof fn outcomes_are_small(
  problem: Problem,
  goal: Goal,
  names: [Text],
  numbered: [List<u32>],
  rows: [Row],
  columns: [Column],
) {
  require are_numbered(problem, names, numbered) and columns.size == numbered.size
  require are_rows(problem, goal, numbered, rows) and are_columns(rows, columns)
  claim every column in columns {
    every outcome in column.outcomes { outcome < rows.size }
  }

  prove every at, column in columns {
    every group, outcome in column.outcomes { outcome < rows.size }
  } by {
    prove every candidate in problem.possible { column.outcomes.has(numbered[at][candidate]) }
    prove outcome == numbered[at][rows[group].candidates[0]]
    no_gaps(column.outcomes, outcome)
  }
}

proof fn no_gaps(numbers: [u32], top: u32) {
  require numbers.has(top) and every lower in 0..top {
    any number in numbers { number == lower }
  }

  claim top < numbers.size

  pigeonhole(range_list(0, top + 1), number => number, numbers.map(number => Int(number)))
}

proof fn costs_still_fit(
  problem: Problem,
  goal: Goal,
  names: [Text],
  numbered: [List<u32>],
  rows: [Row],
  columns: [Column],
) {
  require are_names(problem, names) and are_named(problem, names, columns)
  require are_rows(problem, goal, numbered, rows)
  claim sets.costs_fit(rows.map(row => row.weight), columns)
  claim sets.never_falls(columns.map(column => column.cost))

  prove columns.map(column => column.cost) == names.map(name => cost_of(problem, name))
}

proof fn is_the_same_problem(
  problem: Problem,
  goal: Goal,
  names: [Text],
  numbered: [List<u32>],
  rows: [Row],
  matrix: Matrix,
) {
  require are_names(problem, names) and are_named(problem, names, matrix.columns)
  require are_numbered(problem, names, numbered)
  require are_rows(problem, goal, numbered, rows) and are_columns(rows, matrix.columns)
  require matrix.weights == rows.map(row => row.weight)
  require every row in rows {
    every candidate in row.candidates { matrix.group_of.has(candidate) }
  }

  require every candidate, group in matrix.group_of {
    group < rows.size and rows[group].candidates.has(candidate)
  }

  claim sets.stands_for(matrix, problem, goal)

  prove every candidate in problem.possible {
    matrix.group_of.has(candidate)
      and sets.group_of(matrix, candidate) < rows.size
      and rows[sets.group_of(matrix, candidate)].outcomes == outcomes_for(numbered, candidate)
  }

  prove every group, row in rows {
    row.candidates == problem.possible.filter(one => sets.group_of(matrix, one) == group)
  }

  prove sets.has_the_candidates(matrix, problem)
  prove every column in 0..matrix.columns.size { sets.is_a_test(matrix, problem, column) } by {
    prove every candidate in problem.possible {
      sets.outcome_of(matrix, column, sets.group_of(matrix, candidate))
        == numbered[column][candidate]
    }
  }

  prove sets.has_the_tests(matrix, problem)
}

spec fn are_alike(
  problem: Problem,
  numbered: [List<u32>],
  alike: Map<List<u32>, List<Size>>,
) -> Bool {
  (every candidate in problem.possible { alike.has(outcomes_for(numbered, candidate)) })
    and every outcomes, candidates in alike {
      candidates.size > 0
        and candidates == problem.possible.filter(one => outcomes_for(numbered, one) == outcomes)
    }
}

proof fn groups_are_light(
  problem: Problem,
  numbered: [List<u32>],
  alike: Map<List<u32>, List<Size>>,
) {
  require are_alike(problem, numbered, alike)
  claim rules.most_weight(problem.candidates) < Int.max_value()
  claim alike.entry_list().sum(entry => entry.value.sum(one => rules.most_for(problem, one)))
    <= rules.most_weight(problem.candidates)
  claim every _, candidates in alike {
    0 <= total_weight(problem, candidates) <= candidates.sum(one => rules.most_for(problem, one))
      and 1
        <= candidates.sum(one => rules.most_for(problem, one))
        <= rules.most_weight(problem.candidates)
  }

  rules.subset_is_lighter(problem, problem.possible, problem.candidates.size)
  prove problem.candidates[..problem.candidates.size] == problem.candidates
  keys = alike.entry_list().map(entry => entry.key)
  lists.sum_by_key(
    problem.possible,
    one => outcomes_for(numbered, one),
    keys,
    one => rules.most_for(problem, one),
  )
  prove every _, candidates in alike {
    0 <= total_weight(problem, candidates) <= candidates.sum(one => rules.most_for(problem, one))
      and 1
        <= candidates.sum(one => rules.most_for(problem, one))
        <= rules.most_weight(problem.candidates)
  } by {
    prove rules.is_ascending(candidates)
    rules.subset_is_lighter(problem, candidates, problem.candidates.size)
    sum_le(candidates, one => rules.weight_of(problem, one), one => rules.most_for(problem, one))
  }
}

proof fn groups_are_rows(
  problem: Problem,
  goal: Goal,
  numbered: [List<u32>],
  alike: Map<List<u32>, List<Size>>,
  rows: [Row],
) {
  require are_alike(problem, numbered, alike) and rows.size == alike.size
  require every at, row in rows {
    row.outcomes == alike.key_at(at)
      and row.candidates == alike.value_at(at)
      and row.weight == if goal is :average { total_weight(problem, row.candidates) } else { 1 }
  }

  claim are_rows(problem, goal, numbered, rows)

  groups_are_light(problem, numbered, alike)
  prove every row in rows {
    0 <= row.weight <= row.candidates.sum(one => rules.most_for(problem, one))
  }

  prove rows.map(row => row.candidates) == alike.entry_list().map(entry => entry.value)
  sum_le(rows, row => row.weight, row => row.candidates.sum(one => rules.most_for(problem, one)))
}
