// Why comparing patterns finds exactly the useful tests.

part of splitter

spec fn is_pattern(matrix: Matrix, test: Int, set: [Group], pattern: [u32]) -> Bool {
  opaque
  pattern.size == set.size
    and every at, group in set { pattern[at] == sets.digit_of(matrix, test, set, group) }
}

// These are the patterns of those sure tests that split the set.
spec fn are_patterns(
  matrix: Matrix,
  tests: [Size],
  set: [Group],
  patterns: Set<List<u32>>,
) -> Bool {
  (every pattern in patterns {
    any test in tests {
      nodes.is_sure_for(matrix, test, set) and is_pattern(matrix, test, set, pattern)
    }
  })
    and every test in tests {
      not sets.splits(matrix, test, set)
        or not nodes.is_sure_for(matrix, test, set)
        or any pattern in patterns { is_pattern(matrix, test, set, pattern) }
    }
}

proof fn same_pattern_if_alike(
  matrix: Matrix,
  one: Int,
  other: Int,
  set: [Group],
  pattern: [u32],
  other_pattern: [u32],
) {
  require is_pattern(matrix, one, set, pattern) and is_pattern(matrix, other, set, other_pattern)
  claim (pattern == other_pattern) == sets.split_alike(matrix, one, other, set)

  if sets.split_alike(matrix, one, other, set) {
    sets.alike_have_same_digits(matrix, one, other, set)
  }
}

proof fn new_if_useful(
  matrix: Matrix,
  tests: [Size],
  at: Int,
  node: Node,
  patterns: Set<List<u32>>,
  pattern: List<u32>,
) {
  set = node.groups

  require nodes.is_node(matrix, node)
  require 0 <= at < tests.size and nodes.has_useful_tests(matrix, tests, node)
  require are_patterns(matrix, tests[..at], set, patterns)
  require is_pattern(matrix, tests[at], set, pattern) and nodes.is_sure_for(matrix, tests[at], set)

  claim nodes.is_useful(matrix, tests[at], node)
    == (sets.answers(matrix, tests[at], set).size >= 2 and not patterns.has(pattern))

  test = tests[at]
  sets.splits_by_answers(matrix, test, set)
  if not sets.splits(matrix, test, set) { return }
  prove every earlier in tests[..at] {
    every known in patterns {
      if is_pattern(matrix, earlier, set, known) {
        (known == pattern) == sets.split_alike(matrix, earlier, test, set)
      }
    }
  } by {
    same_pattern_if_alike(matrix, earlier, test, set, known, pattern)
  }

  first = nodes.first_same(matrix, test, node)
  if first < test {
    prove any earlier in tests[..at] { earlier == first }
  }
}

proof fn unsure_is_useful(matrix: Matrix, test: Int, node: Node) {
  require nodes.helps(matrix, test, node) and not nodes.is_sure_for(matrix, test, node.groups)
  claim nodes.is_useful(matrix, test, node)
}

proof fn none_is_missed(matrix: Matrix, tests: [Size], node: Node) {
  require nodes.has_useful_tests(matrix, tests, node)
  claim tests.filter(test => nodes.is_useful(matrix, test, node)).map(test => Int(test))
    == nodes.useful_tests(matrix, node)

  found = tests.filter(test => nodes.is_useful(matrix, test, node)).map(test => Int(test))
  useful = nodes.useful_tests(matrix, node)
  prove rules.is_ascending(found) and rules.is_ascending(useful)
  prove every test in useful { found.has(test) }
  prove every test in found { useful.has(test) } by {
    prove range_list(0, matrix.columns.size)[test] == test
  }

  same_members_sorted(found, useful, (a, b) => a < b)
}
