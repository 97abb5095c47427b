// Why a matrix is the same problem as the one that it's made from.

part of matrix

spec fn cost_of(problem: Problem, name: Text) -> Int { problem.tests.get(name)?.cost else 0 }

spec fn are_names(problem: Problem, names: [Text]) -> Bool {
  (every name in names { problem.tests.has(name) })
    and (every name, _ in problem.tests { names.has(name) })
    and names.all_distinct(name => name)
    and sets.never_falls(names.map(name => cost_of(problem, name)))
    and names.sum(name => cost_of(problem, name)) == problem.tests.values().sum(test => test.cost)
}

spec fn are_numbered(problem: Problem, names: [Text], numbered: [List<u32>]) -> Bool {
  numbered.size == names.size and every at, name in names {
    problem.tests.has(name) and is_numbering(problem, name, numbered[at])
  }
}

spec fn outcomes_for(numbered: [List<u32>], candidate: Size) -> [u32] {
  numbered.map(outcomes => outcomes.get(candidate) else 0)
}

spec fn total_weight(problem: Problem, candidates: [Size]) -> Int {
  candidates.sum(candidate => rules.weight_of(problem, candidate))
}

spec fn row_weight(problem: Problem, goal: Goal, candidates: [Size]) -> Int {
  match goal {
    :average => total_weight(problem, candidates)
    :worst_case => rules.share_of(problem, candidates.first() else 0)
  }
}

spec fn is_row(problem: Problem, goal: Goal, numbered: [List<u32>], row: Row) -> Bool {
  row.candidates.size > 0
    and row.candidates
      == problem.possible.filter(one => outcomes_for(numbered, one) == row.outcomes)
    and row.weight == row_weight(problem, goal, row.candidates)
}

spec fn are_rows(problem: Problem, goal: Goal, numbered: [List<u32>], rows: [Row]) -> Bool {
  0 < rows.size <= u32.max_value()
    and (every row in rows { row.outcomes.size == numbered.size and row.weight >= 0 })
    and (every row in rows { is_row(problem, goal, numbered, row) })
    and rows.all_distinct(row => row.outcomes)
    and (every candidate in problem.possible {
      any row in rows { row.outcomes == outcomes_for(numbered, candidate) }
    })
    and rows.sum(row => row.weight) <= rules.most_in(problem)
}

spec fn are_columns(rows: [Row], columns: [Column]) -> Bool {
  every at, column in columns {
    column.outcomes.size == rows.size
      and every group, row in rows { row.outcomes.get(at) == column.outcomes[group] }
  }
}

spec fn are_named(problem: Problem, names: [Text], columns: [Column]) -> Bool {
  columns.size == names.size and every at, column in columns {
    column.name == names[at] and column.cost == cost_of(problem, names[at])
  }
}

// The list of a row's first candidate, which stands for the others.
spec fn list_in(problem: Problem, name: Text, row: Row) -> [Text] {
  rules.could_give(problem, name, row.candidates.first() else 0)
}

spec fn has_numbers(problem: Problem, names: [Text], rows: [Row]) -> Bool {
  (every row in rows {
    row.candidates.size > 0 and row.candidates[0] < problem.candidates.size
  })
    and every at, name in names {
      every a in rows {
        every b in rows {
          (a.outcomes.get(at) == b.outcomes.get(at))
            == is_permutation(list_in(problem, name, a), list_in(problem, name, b))
        }
      }
    }
}

spec fn have_lists(problem: Problem, rows: [Row], columns: [Column]) -> Bool {
  every column in columns {
    every group, row in rows { column.list_for(group) == list_in(problem, column.name, row) }
  }
}

proof fn members_are_alike(
  problem: Problem,
  goal: Goal,
  names: [Text],
  numbered: [List<u32>],
  row: Row,
  candidate: Size,
) {
  require are_numbered(problem, names, numbered) and is_row(problem, goal, numbered, row)
  require row.candidates.has(candidate)
  claim problem.possible.has(candidate) and row.outcomes.size == names.size
  claim every at, name in names {
    row.outcomes[at] == numbered[at][candidate]
      and is_permutation(list_in(problem, name, row), rules.could_give(problem, name, candidate))
  }

  first = row.candidates[0]
  prove problem.possible.has(first) and outcomes_for(numbered, first) == row.outcomes
}

proof fn rows_have_numbers(
  problem: Problem,
  goal: Goal,
  names: [Text],
  numbered: [List<u32>],
  rows: [Row],
) {
  require are_numbered(problem, names, numbered) and are_rows(problem, goal, numbered, rows)
  claim has_numbers(problem, names, rows)

  prove every row in rows {
    problem.possible.has(row.candidates[0])
      and every at in 0..names.size { row.outcomes[at] == numbered[at][row.candidates[0]] }
  }
}

proof fn row_shares_evenly(
  problem: Problem,
  goal: Goal,
  names: [Text],
  numbered: [List<u32>],
  row: Row,
  columns: [Column],
  group: Int,
) {
  require are_names(problem, names)
    and are_numbered(problem, names, numbered)
    and is_row(problem, goal, numbered, row)
  require columns.size == names.size
    and every at, column in columns { column.list_for(group) == list_in(problem, names[at], row) }
  claim row.weight % nodes.ways(columns, [], group) == 0

  ways = nodes.ways(columns, [], group)
  prove every one in row.candidates {
    rules.ways(problem.lists, [], one) == ways * rules.ways(problem.lists, names, one)
      and rules.weight_of(problem, one) == ways * rules.weight_after(problem, names, one)
  } by {
    members_are_alike(problem, goal, names, numbered, row, one)

    nodes.ways_are_a_product(columns, group)
    lemmas.products_match(
      names,
      name => rules.list_size(problem.lists, name, one),
      columns,
      column => column.list_for(group).size,
    )
    rules.tests_divide_weight(problem, names, one)
  }

  if goal is :average {
    sum_scaled(
      row.candidates,
      ways,
      one => rules.weight_after(problem, names, one),
      one => rules.weight_of(problem, one),
    )
  }
}

proof fn weights_share_evenly(
  problem: Problem,
  goal: Goal,
  names: [Text],
  numbered: [List<u32>],
  rows: [Row],
  columns: [Column],
) {
  require are_names(problem, names)
    and are_named(problem, names, columns)
    and are_numbered(problem, names, numbered)
  require are_rows(problem, goal, numbered, rows) and have_lists(problem, rows, columns)
  claim nodes.share_evenly(rows.map(row => row.weight), columns)

  prove every group, row in rows { row.weight % nodes.ways(columns, [], group) == 0 } by {
    row_shares_evenly(problem, goal, names, numbered, row, columns, group)
  }
}

proof fn columns_are_separated(
  problem: Problem,
  goal: Goal,
  numbered: [List<u32>],
  rows: [Row],
  columns: [Column],
) {
  require are_rows(problem, goal, numbered, rows) and are_columns(rows, columns)
  require columns.size == numbered.size
  claim sets.are_all_separated(columns, rows.size)

  // Two rows differ at some position, which is a column that separates them.
  prove every b in 0..rows.size {
    every a in 0..b {
      any column in columns { column.outcomes.get(a) != column.outcomes.get(b) }
    }
  } by {
    (one, other) = (rows[a].outcomes, rows[b].outcomes)
    prove one != other and one.size == columns.size and other.size == columns.size
  }
}

proof fn outcomes_are_small(
  problem: Problem,
  goal: Goal,
  names: [Text],
  numbered: [List<u32>],
  rows: [Row],
  columns: [Column],
) {
  require are_numbered(problem, names, numbered) and columns.size == numbered.size
  require are_rows(problem, goal, numbered, rows) and are_columns(rows, columns)
  claim every column in columns {
    every outcome in column.outcomes { outcome < rows.size }
  }

  prove every at, column in columns {
    every group, outcome in column.outcomes { outcome < rows.size }
  } by {
    // A remaining candidate has this number, so others have each lower one.
    prove problem.possible.has(rows[group].candidates[0]) and has_no_gaps(problem, numbered[at])
    lower_numbers_occur(problem, numbered[at], column.outcomes, rows[group].candidates[0])
    no_gaps(column.outcomes, outcome)
  }
}

proof fn lower_numbers_occur(problem: Problem, numbers: [u32], found: [u32], candidate: Size) {
  require has_no_gaps(problem, numbers) and problem.possible.has(candidate)
  require every one in problem.possible { found.has(numbers[one]) }
  claim every lower in 0..numbers[candidate] {
    any number in found { number == lower }
  }
}

proof fn no_gaps(numbers: [u32], top: u32) {
  require numbers.has(top) and every lower in 0..top {
    any number in numbers { number == lower }
  }

  claim top < numbers.size

  pigeonhole(range_list(0, top + 1), number => number, numbers.map(number => Int(number)))
}

proof fn costs_still_fit(
  problem: Problem,
  goal: Goal,
  names: [Text],
  numbered: [List<u32>],
  rows: [Row],
  columns: [Column],
) {
  require are_names(problem, names) and are_named(problem, names, columns)
  require are_rows(problem, goal, numbered, rows)
  claim sets.costs_fit(rows.map(row => row.weight), columns)
  claim sets.never_falls(columns.map(column => column.cost))

  prove columns.map(column => column.cost) == names.map(name => cost_of(problem, name))
}

proof fn is_the_same_problem(
  problem: Problem,
  goal: Goal,
  names: [Text],
  numbered: [List<u32>],
  rows: [Row],
  matrix: Matrix,
) {
  require are_names(problem, names) and are_named(problem, names, matrix.columns)
  require are_numbered(problem, names, numbered)
  require are_rows(problem, goal, numbered, rows) and are_columns(rows, matrix.columns)
  require have_lists(problem, rows, matrix.columns)
  require matrix.weights == rows.map(row => row.weight)
  require every row in rows {
    every candidate in row.candidates { matrix.group_of.has(candidate) }
  }

  require every candidate, group in matrix.group_of {
    group < rows.size and rows[group].candidates.has(candidate)
  }

  claim sets.stands_for(matrix, problem, goal)

  prove every candidate in problem.possible {
    matrix.group_of.has(candidate)
      and sets.group_of(matrix, candidate) < rows.size
      and rows[sets.group_of(matrix, candidate)].outcomes == outcomes_for(numbered, candidate)
  }

  prove every group, row in rows {
    row.candidates == problem.possible.filter(one => sets.group_of(matrix, one) == group)
  }

  prove sets.has_the_candidates(matrix, problem)
  prove every column in 0..matrix.columns.size { sets.is_a_test(matrix, problem, column) } by {
    prove every candidate in problem.possible {
      is_permutation(
        nodes.list_of(matrix, column, sets.group_of(matrix, candidate)),
        rules.could_give(problem, names[column], candidate),
      )
    } by {
      group = sets.group_of(matrix, candidate)
      members_are_alike(problem, goal, names, numbered, rows[group], candidate)
    }
  }

  prove sets.has_the_tests(matrix, problem)
}

spec fn are_alike(
  problem: Problem,
  numbered: [List<u32>],
  alike: Map<List<u32>, List<Size>>,
) -> Bool {
  (every candidate in problem.possible { alike.has(outcomes_for(numbered, candidate)) })
    and add_up_to(problem, alike, problem.possible)
    and every outcomes, candidates in alike {
      candidates.size > 0
        and candidates == problem.possible.filter(one => outcomes_for(numbered, one) == outcomes)
    }
}

// The most that the groups weigh is the most that these candidates do.
spec fn add_up_to(problem: Problem, alike: Map<List<u32>, List<Size>>, candidates: [Size]) -> Bool {
  alike.entry_list().sum(entry => entry.value.sum(one => rules.most_for(problem, one)))
    == candidates.sum(one => rules.most_for(problem, one))
}

proof fn groups_are_light(
  problem: Problem,
  numbered: [List<u32>],
  alike: Map<List<u32>, List<Size>>,
) {
  require are_alike(problem, numbered, alike)
  claim rules.most_in(problem) < Int.max_value()
  claim alike.entry_list().sum(entry => entry.value.sum(one => rules.most_for(problem, one)))
    <= rules.most_in(problem)
  claim every _, candidates in alike {
    0 <= total_weight(problem, candidates) <= candidates.sum(one => rules.most_for(problem, one))
      and 1 <= candidates.sum(one => rules.most_for(problem, one)) <= rules.most_in(problem)
  }

  rules.subset_is_lighter(problem, problem.possible)
  prove every _, candidates in alike {
    0 <= total_weight(problem, candidates) <= candidates.sum(one => rules.most_for(problem, one))
      and 1 <= candidates.sum(one => rules.most_for(problem, one)) <= rules.most_in(problem)
  } by {
    prove rules.is_ascending(candidates)
    rules.subset_is_lighter(problem, candidates)
    prove every one in candidates {
      rules.weight_of(problem, one) <= rules.most_for(problem, one)
    } by {
      rules.weight_fits(problem, one)
    }
  }
}

proof fn groups_are_rows(
  problem: Problem,
  goal: Goal,
  numbered: [List<u32>],
  alike: Map<List<u32>, List<Size>>,
  rows: [Row],
) {
  require are_alike(problem, numbered, alike) and rows.size == alike.size
  require every at, row in rows {
    row.outcomes == alike.key_at(at)
      and row.candidates == alike.value_at(at)
      and row.weight == row_weight(problem, goal, row.candidates)
  }

  claim are_rows(problem, goal, numbered, rows)

  groups_are_light(problem, numbered, alike)
  prove every row in rows {
    0 <= row.weight <= row.candidates.sum(one => rules.most_for(problem, one))
  } by {
    prove problem.possible.has(row.candidates[0])
    rules.weight_fits(problem, row.candidates[0])
    sum_without(row.candidates, 0, one => rules.most_for(problem, one))
  }

  prove rows.map(row => row.candidates) == alike.entry_list().map(entry => entry.value)
  sum_le(rows, row => row.weight, row => row.candidates.sum(one => rules.most_for(problem, one)))
}
