// Lemmas that hold of both a sum and a largest, so that one proof serves both goals.

part of costs

pub proof fn combined_is_monotone(goal: Goal, lower: [Int], higher: [Int]) {
  require lower.size == higher.size and every at, cost in lower { cost <= higher[at] }
  claim combined(goal, lower) <= combined(goal, higher)
}

pub proof fn combined_is_at_least_each(goal: Goal, costs: [Int]) {
  require every cost in costs { cost >= 0 }
  claim combined(goal, costs) >= 0 and every cost in costs { cost <= combined(goal, costs) }
}

pub proof fn largest_of<T: Exact>(items: [T], f: fn(T) -> Int) {
  claim every at, item in items { f(item) <= largest(items.map(f)) } by {
    prove items.map(f)[at] == f(item)
  }

  claim largest(items.map(f)) == 0 or any item in items { f(item) == largest(items.map(f)) }
}

pub proof fn combined_le<T: Exact>(goal: Goal, items: [T], f: fn(T) -> Int, g: fn(T) -> Int) {
  require every item in items { f(item) <= g(item) }
  claim combined(goal, items.map(f)) <= combined(goal, items.map(g))
}

pub proof fn combined_in_any_order<T: Exact>(goal: Goal, a: [T], b: [T], f: fn(T) -> Int) {
  require is_permutation(a, b)
  claim combined(goal, a.map(f)) == combined(goal, b.map(f))

  permutation_has_same_items(a, b)
  largest_of(a, f)
}

// Items that cost nothing can be left out.
pub proof fn combined_of_some<T: Exact>(
  goal: Goal,
  some_of: [T],
  all: [T],
  f: fn(T) -> Int,
  g: fn(T) -> Int,
) {
  require some_of.all_distinct(item => item) and all.all_distinct(item => item)
  require every item in some_of { all.has(item) }
  require every item in all {
    g(item) == if some_of.has(item) { f(item) } else { 0 }
  }

  claim combined(goal, some_of.map(f)) == combined(goal, all.map(g))

  kept = all.filter(item => some_of.has(item))
  lemmas.same_members_are_a_permutation(some_of, kept)
  combined_in_any_order(goal, some_of, kept, f)
  combined_of_filter(goal, all, item => some_of.has(item), f, g)
}

proof fn combined_of_filter<T: Exact>(
  goal: Goal,
  items: [T],
  keep: fn(T) -> Bool,
  f: fn(T) -> Int,
  g: fn(T) -> Int,
) {
  require every item in items {
    g(item) == if keep(item) { f(item) } else { 0 }
  }

  claim combined(goal, items.filter(keep).map(f)) == combined(goal, items.map(g))

  filter_sum(items, keep, f)
  largest_of(items.filter(keep), f)
  largest_of(items, g)
}

pub proof fn combined_by_rows_or_columns<R: Exact, C: Exact>(
  goal: Goal,
  rows: [R],
  columns: [C],
  cell: fn(R, C) -> Int,
  by_row: fn(R) -> Int,
  by_column: fn(C) -> Int,
) {
  require every row in rows {
    by_row(row) == combined(goal, columns.map(column => cell(row, column)))
  }

  require every column in columns {
    by_column(column) == combined(goal, rows.map(row => cell(row, column)))
  }

  claim combined(goal, rows.map(by_row)) == combined(goal, columns.map(by_column))

  if goal is :average {
    sum_by_rows_or_columns(rows, columns, cell, by_row, by_column)
    return
  }

  prove every row in rows {
    every column in columns {
      cell(row, column) <= by_row(row) and cell(row, column) <= by_column(column)
    }
  }

  prove every row in rows { by_row(row) <= largest(columns.map(by_column)) } by {
    largest_of(columns, column => cell(row, column))
  }

  prove every column in columns { by_column(column) <= largest(rows.map(by_row)) } by {
    largest_of(rows, row => cell(row, column))
  }
}

// Going through each item's outcomes is the same as going through each outcome's items.
pub proof fn combined_by_outcomes<T: Exact>(
  goal: Goal,
  items: [T],
  list: fn(T) -> [Text],
  outcomes: [Text],
  cell: fn(T, Text) -> Int,
  by_item: fn(T) -> Int,
  by_outcome: fn(Text) -> Int,
) {
  require outcomes.all_distinct(outcome => outcome)
  require every item in items {
    list(item).all_distinct(outcome => outcome)
      and every outcome in list(item) { outcomes.has(outcome) }
  }

  require every item in items {
    by_item(item) == combined(goal, list(item).map(outcome => cell(item, outcome)))
  }

  require every outcome in outcomes {
    by_outcome(outcome) == combined(
      goal,
      items.filter(item => list(item).has(outcome)).map(item => cell(item, outcome)),
    )
  }

  claim combined(goal, items.map(by_item)) == combined(goal, outcomes.map(by_outcome))

  prove every item in items {
    by_item(item) == combined(goal, outcomes.map(outcome => if list(item).has(outcome) {
      cell(item, outcome)
    } else {
      0
    }))
  } by {
    combined_of_some(
      goal,
      list(item),
      outcomes,
      outcome => cell(item, outcome),
      outcome => if list(item).has(outcome) { cell(item, outcome) } else { 0 },
    )
  }

  prove every outcome in outcomes {
    by_outcome(outcome) == combined(goal, items.map(item => if list(item).has(outcome) {
      cell(item, outcome)
    } else {
      0
    }))
  } by {
    combined_of_filter(
      goal,
      items,
      item => list(item).has(outcome),
      item => cell(item, outcome),
      item => if list(item).has(outcome) { cell(item, outcome) } else { 0 },
    )
  }

  combined_by_rows_or_columns(
    goal,
    items,
    outcomes,
    (item, outcome) => if list(item).has(outcome) { cell(item, outcome) } else { 0 },
    by_item,
    by_outcome,
  )
}

// If each item pays a price, their cost rises by what all of their weight would pay.
pub proof fn all_pay<T: Exact>(
  goal: Goal,
  items: [T],
  price: Int,
  weight: fn(T) -> Int,
  rest: fn(T) -> Int,
  whole: fn(T) -> Int,
) {
  require price >= 0 and items.size > 0 and every item in items {
    rest(item) >= 0 and whole(item) == charge(goal, price, weight(item)) + rest(item)
  }

  claim combined(goal, items.map(whole))
    == charge(goal, price, items.sum(weight)) + combined(goal, items.map(rest))

  if goal is :average {
    sum_scaled(items, price, weight, item => whole(item) - rest(item))
  } else {
    largest_of(items, whole)
    largest_of(items, rest)
    prove rest(items[0]) >= 0
  }
}

// The same, if some of them pay less.
pub proof fn all_pay_at_most<T: Exact>(
  goal: Goal,
  items: [T],
  price: Int,
  weight: fn(T) -> Int,
  rest: fn(T) -> Int,
  whole: fn(T) -> Int,
) {
  require price >= 0 and every item in items {
    rest(item) >= 0 and whole(item) <= charge(goal, price, weight(item)) + rest(item)
  }

  claim combined(goal, items.map(whole))
    <= charge(goal, price, items.sum(weight)) + combined(goal, items.map(rest))

  if items.size == 0 { return }
  all_pay(goal, items, price, weight, rest, item => charge(goal, price, weight(item)) + rest(item))
  combined_le(goal, items, whole, item => charge(goal, price, weight(item)) + rest(item))
}
