// Why the tests in the memo make trees that cost no more than it says.

part of search

spec fn best_of(matrix: Matrix, memo: Memo, node: Node) -> Int {
  if nodes.is_leaf(matrix, node) { 0 } else { memo.get(node)?.best else unreachable }
}

// Asking this test, and then following the memo, costs no more than this.
spec fn is_met(goal: Goal, matrix: Matrix, memo: Memo, node: Node, test: Int, cost: Int) -> Bool {
  opaque
  bests = nodes.branches_of(matrix, test, node).map(part => best_of(matrix, memo, part))
  costs.question_cost(goal, matrix, test, node) + costs.combined(goal, bests) <= cost
}

spec fn are_met(matrix: Matrix, memo: Memo, parts: [Node], known: [Int]) -> Bool {
  parts.size == known.size and every at, part in parts { best_of(matrix, memo, part) <= known[at] }
}

spec fn has_tree(goal: Goal, matrix: Matrix, memo: Memo, node: Node, entry: Entry) -> Bool {
  test = entry.test else return entry.best == unreachable
  0 <= entry.best < unreachable
    and nodes.is_useful(matrix, test, node)
    and is_met(goal, matrix, memo, node, test, entry.best)
}

spec fn has_trees(goal: Goal, matrix: Matrix, memo: Memo) -> Bool {
  every node, entry in memo { has_tree(goal, matrix, memo, node, entry) }
}

// No node is lost or moved, none has a worse tree, and those above this rank are left alone.
spec fn improves(matrix: Matrix, before: Memo, after: Memo, rank: Int) -> Bool {
  before.size <= after.size and every id in 0..before.size {
    after.key_at(id) == before.key_at(id)
      and after.value_at(id).best <= before.value_at(id).best
      and (nodes.rank(matrix, before.key_at(id)) <= rank
        or after.value_at(id) == before.value_at(id))
  }
}

// The memo has this entry's tree, so it won't be lost if the steps run out.
spec fn is_saved(memo: Memo, id: Int, node: Node, entry: Entry) -> Bool {
  0 <= id < memo.size
    and memo.key_at(id) == node
    and memo.value_at(id).test == entry.test
    and memo.value_at(id).best == entry.best
}

spec fn is_reset(before: Memo, after: Memo) -> Bool {
  before.size == after.size and every id in 0..before.size {
    entry = before.value_at(id)
    after.key_at(id) == before.key_at(id)
      and after.value_at(id) == Entry { ..entry, pass_floor: entry.floor }
  }
}

spec fn is_no_worse(before: Memo, after: Memo) -> Bool {
  every node, entry in before { after.get(node) is some(now) and now.best <= entry.best }
}

proof fn bests_only_fall(matrix: Matrix, before: Memo, after: Memo, rank: Int) {
  require improves(matrix, before, after, rank)
  claim is_no_worse(before, after)
}

proof fn still_met(
  goal: Goal,
  matrix: Matrix,
  before: Memo,
  after: Memo,
  node: Node,
  test: Int,
  cost: Int,
) {
  require is_no_worse(before, after) and is_met(goal, matrix, before, node, test, cost)
  claim is_met(goal, matrix, after, node, test, cost)

  parts = nodes.branches_of(matrix, test, node)
  costs.combined_is_monotone(
    goal,
    parts.map(part => best_of(matrix, after, part)),
    parts.map(part => best_of(matrix, before, part)),
  )
}

proof fn tree_stays(
  goal: Goal,
  matrix: Matrix,
  before: Memo,
  after: Memo,
  node: Node,
  entry: Entry,
) {
  require is_no_worse(before, after) and has_tree(goal, matrix, before, node, entry)
  claim has_tree(goal, matrix, after, node, entry)

  if entry.test is some(test) {
    still_met(goal, matrix, before, after, node, test, entry.best)
  }
}

// Only the entry at `id` is new or changed.
proof fn trees_stay(goal: Goal, matrix: Matrix, before: Memo, after: Memo, id: Int) {
  require has_trees(goal, matrix, before) and 0 <= id < after.size
  require is_no_worse(before, after)
  require every at in 0..after.size {
    at == id or before.get(after.key_at(at)) == after.value_at(at)
  }

  require has_tree(goal, matrix, before, after.key_at(id), after.value_at(id))
  claim has_trees(goal, matrix, after)

  prove every node, entry in after { has_tree(goal, matrix, after, node, entry) } by {
    tree_stays(goal, matrix, before, after, node, entry)
  }
}

proof fn trees_outlast_a_pass(goal: Goal, matrix: Matrix, before: Memo, after: Memo) {
  require has_trees(goal, matrix, before) and is_reset(before, after)
  claim has_trees(goal, matrix, after)

  prove every node, entry in after { has_tree(goal, matrix, after, node, entry) } by {
    tree_stays(goal, matrix, before, after, node, entry)
  }
}

proof fn parts_meet_it(
  goal: Goal,
  matrix: Matrix,
  memo: Memo,
  node: Node,
  test: Int,
  parts: [Node],
  known: [Int],
) {
  require is_permutation(parts, nodes.branches_of(matrix, test, node))
    and are_met(matrix, memo, parts, known)
  claim is_met(
    goal,
    matrix,
    memo,
    node,
    test,
    costs.question_cost(goal, matrix, test, node) + costs.combined(goal, known),
  )

  costs.combined_is_monotone(goal, parts.map(part => best_of(matrix, memo, part)), known)
}

// If no branch costs more than its best, nor does the node.
proof fn costs_meet_it(
  goal: Goal,
  matrix: Matrix,
  memo: Memo,
  node: Node,
  test: Int,
  parts: [Node],
  below: [Int],
) {
  require is_met(goal, matrix, memo, node, test, best_of(matrix, memo, node))
  require is_permutation(parts, nodes.branches_of(matrix, test, node)) and below.size == parts.size
  require every at, cost in below { 0 <= cost <= best_of(matrix, memo, parts[at]) }
  claim 0 <= costs.combined(goal, below)
  claim costs.question_cost(goal, matrix, test, node) + costs.combined(goal, below)
    <= best_of(matrix, memo, node)

  costs.combined_is_monotone(goal, below, parts.map(part => best_of(matrix, memo, part)))
}

proof fn parts_have_trees(goal: Goal, matrix: Matrix, memo: Memo, node: Node) {
  test = memo.get(node)?.test else 0

  require has_trees(goal, matrix, memo)
    and not nodes.is_leaf(matrix, node)
    and best_of(matrix, memo, node) < unreachable

  claim every part in nodes.branches_of(matrix, test, node) {
    best_of(matrix, memo, part) < unreachable
  }

  parts = nodes.branches_of(matrix, test, node)
  prove is_met(goal, matrix, memo, node, test, best_of(matrix, memo, node))
  prove every part in parts { best_of(matrix, memo, part) >= 0 }
}

spec fn are_open(matrix: Matrix, memo: Memo, open: [Node]) -> Bool {
  every node in open {
    nodes.is_node(matrix, node)
      and not nodes.is_leaf(matrix, node)
      and memo.get(node) is some(entry)
      and entry.floor < entry.best
  }
}
