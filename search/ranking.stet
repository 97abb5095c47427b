// Which of a node's choices a pass tries, and in what order.

part of search

data Ranking {
  // The most promising come first, and those that repeat another are left out.
  choices: List<Choice>,
  // The tests that the node's parts may need. One that's useless for a node is useless for them.
  useful: List<Size>,
  // The first choice rules out few groups, where another would halve them.
  could_halve: Bool,
  unsorted: ProofOnly<List<Choice>>,
}

spec fn Ranking.is_for(self, matrix: Matrix, node: Node) -> Bool {
  are_all_choices(matrix, node, @unsorted)
    and is_permutation(@choices, @unsorted.filter(choice => not choice.repeats))
    and @choices.size > 0
    and (every choice in @choices { is_choice(matrix, node, choice) })
    and nodes.has_useful_tests(matrix, @useful, node)
    and @useful.size == nodes.useful_tests(matrix, node).size
}

// `current` is the test that the node's best tree asks, if it has one yet.
fn Ranking.new(_matrix: Matrix, node: Node, take choices: List<Choice>, current: Size?) -> Ranking {
  proved require nodes.is_node(_matrix, node) and not nodes.is_leaf(_matrix, node)
  proved require are_all_choices(_matrix, node, choices)
  claim never panics
  claim result.is_for(_matrix, node)

  useful = choices.map(choice => choice.test)
  proof nodes.useful_tests_are_enough(_matrix, useful, node)
  proof nodes.a_test_is_useful(_matrix, node)
  proof first_is_no_repeat(_matrix, node, choices)

  spec unsorted = choices
  choices.retain(choice => not choice.repeats)
  prove choices.size > 0 and every choice in choices { is_choice(_matrix, node, choice) }
  put_in_order(edit choices, current)
  Ranking {
    could_halve: could_halve(choices, node.groups.size),
    choices,
    useful,
    unsorted: proof_only(unsorted),
  }
}

// The current test goes first, since its branches may have improved. So another one only replaces
// it by beating what it costs now. The rest go by rank, except that they're led by the cheapest
// that finishes, or else by the one with the most parts. It may be too dear to rank well, and yet
// save every cheap test that would come first.
fn put_in_order(edit choices: List<Choice>, current: Size?) {
  proved require choices.size > 0 and every choice in choices { choice.cost >= 0 }
  claim never panics
  claim is_permutation(choices, old choices)

  choices.sort_by(choice => (current != choice.test, choice.rank()))
  leader = choices[1..].find_max_by(choice => {
    (choice.finishes, if choice.finishes { -choice.cost } else { choice.parts })
  }) else return

  choice = choices.remove(1 + leader)
  choices.insert(1, choice)
}

// How many of a node's choices this pass tries, once they're in order.
fn Search.count_to_try(self, choices: [Choice]) -> Size {
  proved require choices.size > 0
  claim never panics
  claim result >= @width or (result == 1 and choices[0].cost == 0)

  // Learning something for free can't make the rest cost more.
  if choices[0].cost == 0 { return 1 }

  // A test that finishes the node leaves nothing to search, so even the greedy pass can afford it.
  if choices.get(1)?.finishes == true { max(@width, 2) } else { @width }
}
