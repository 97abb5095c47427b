// Works out how tests split a set of groups. This is the search's inner loop.

part proofs/splitter

import ../overlap
import ../rules
import ./matrix { Group, Matrix, Node }
import ./nodes
import ../proofs/lemmas
import ./sets

// A test that helps at a node.
pub data Choice {
  test: Size,
  cost: Int,
  parts: Size,
  // How many groups are in the largest part.
  largest_part: Size,
  // What the answer tells about the group, times the node's weight.
  information: F64,
  // Nothing is left to ask after it.
  finishes: Bool = false,
  // An earlier choice splits the node in the same way. Both can go either way, so this one may
  // still help once that has been asked.
  repeats: Bool = false,
}

// A lower rank is more promising: the least cost for the information, or else the most information.
internal fn Choice.rank(self) -> (F64, F64) { (F64(@cost) / @information, -@information) }

// For information, each group weighs this much extra, so that groups of weight 0 are split evenly
// too.
const extra_weight = 1.0 / 1024.0

// A test that helps tells something, but rounding can hide that.
const least_information = 1e-9

const no_part = u32.max_value()

// Scratch space. Parts are numbered as they first appear, so two tests that split a set in the
// same way have the same pattern.
pub type Splitter {
  // The part that each member of the latest set is in.
  pattern: List<u32>,
  // The outcome of each of its parts.
  outcomes: List<u32>,
  // The part for each outcome. Between calls, these are all no_part.
  part_of: List<u32>,
}
  claim every part in @part_of { part == no_part }

pub spec fn Splitter.fits(self, matrix: Matrix) -> Bool { @part_of.size == matrix.weights.size }

pub spec fn is_choice(matrix: Matrix, node: Node, choice: Choice) -> Bool {
  nodes.is_useful(matrix, choice.test, node)
    and choice.cost == sets.price_of(matrix, choice.test)
    and choice.parts == nodes.outcomes_of(matrix, choice.test, node.groups).size
    and (not choice.repeats or nodes.is_repeat(matrix, choice.test, node))
}

pub spec fn are_all_choices(matrix: Matrix, node: Node, choices: [Choice]) -> Bool {
  choices.map(choice => Int(choice.test)) == nodes.useful_tests(matrix, node)
    and every choice in choices { is_choice(matrix, node, choice) }
}

spec fn has_lists(matrix: Matrix, set: [Group], test: Size) -> Bool {
  sets.is_set(matrix, set)
    and test < matrix.columns.size
    and not nodes.is_sure_for(matrix, test, set)
}

internal fn Splitter.new(matrix: Matrix) -> Splitter {
  claim result.fits(matrix)

  Splitter { pattern: [], outcomes: [], part_of: List.filled(matrix.weights.size, no_part) }
}

// Returns the tests that help at a node, in the order of `tests`, which has the cheapest first. Of
// the sure ones that split it in the same way, only the first is kept.
internal fn Splitter.choices(edit self, matrix: Matrix, node: Node, tests: [Size]) -> List<Choice> {
  proved require @fits(matrix) and nodes.is_node(matrix, node)
  proved require nodes.has_useful_tests(matrix, tests, node)
  claim never panics
  claim @fits(matrix) and are_all_choices(matrix, node, result)

  var choices = List<Choice>(), patterns = Set<List<u32>>(), tally = Tally {}
  var overlaps = Set<List<List<Group>>>(), finest = Finest {}
  choices.reserve(tests.size)
  patterns.reserve(tests.size)
  set = node.groups
  weights = set.map(group => F64(matrix.weight_at(node, group)) + extra_weight)
  total_weight = weights.sum()
  for done, test in tests {
    invariant @fits(matrix) and are_patterns(matrix, tests[..done], set, patterns)
    invariant choices.map(choice => choice.test)
      == tests[..done].filter(one => nodes.is_useful(matrix, one, node))
    invariant every choice in choices { is_choice(matrix, node, choice) }
    invariant every seen in overlaps {
      any one in tests[..done] {
        nodes.helps(matrix, one, node) and is_permutation(seen, nodes.parts_of(matrix, one, set))
      }
    }

    column = matrix.columns[test]
    @find_pattern(matrix, set, test)
    proof sets.splits_by_answers(matrix, test, set)
    if @outcomes.size < 2 or node.asked.has(test) { continue }
    prove nodes.helps(matrix, test, node)

    if not matrix.is_sure_for(test, set) {
      parts = sorted_parts(matrix, set, test)
      proof unsure_is_useful(matrix, test, node)
      prove not overlaps.has(parts) or nodes.is_repeat(matrix, test, node)
      finest.consider(test, @pattern, @outcomes.size)
      choices.push(Choice {
        test,
        cost: column.cost,
        parts: parts.size,
        largest_part: parts.max_by(part => part.size)?.size else 0,
        information: mutual_information(matrix, set, test, weights),
        repeats: not overlaps.add(parts),
      })

      continue
    }

    proof new_if_useful(matrix, tests, done, node, patterns, @pattern)
    if not patterns.add(@pattern) { continue }

    proof nodes.sure_parts_are_parts(matrix, test, set)
    parts = @outcomes.size
    tally.add_up(@pattern, parts, weights)
    information = entropy(tally.weights, total_weight)
    finest.consider(test, @pattern, parts)
    choices.push(Choice {
      test,
      cost: column.cost,
      parts,
      largest_part: tally.sizes.max() else 0,
      information,
    })
  }

  proof none_is_missed(matrix, tests, node)
  @mark_those_that_finish(matrix, node, edit choices, finest)
  choices
}

// Scratch space for what each part weighs, and how many groups it has.
data Tally { weights: List<F64> = [], sizes: List<Size> = [] }

fn Tally.add_up(edit self, pattern: [u32], parts: Size, weights: [F64]) {
  proved require parts <= pattern.size == weights.size and every part in pattern { part < parts }
  claim never panics

  @weights.clear()
  @weights.grow_to(parts, 0.0)
  @sizes.clear()
  @sizes.grow_to(parts, 0)
  for at, part in pattern {
    invariant @weights.size == parts and @sizes.size == parts
    invariant every size in @sizes { size <= at }

    @weights[part] += weights[at]
    @sizes[part] += 1
  }
}

// The tests that have the first of the patterns with the most parts. A test that finishes a node
// tells apart any two groups that another does, so it has to be one of these.
data Finest { tests: List<Size> = [], pattern: List<u32> = [], parts: Size = 0 }

fn Finest.consider(edit self, test: Size, pattern: [u32], parts: Size) {
  claim never panics

  if parts > @parts { self = Finest { pattern, parts } }
  if pattern == @pattern { @tests.push(test) }
}

// Trying one test can take as long as finding all of the choices did, so only the finest are tried.
fn Splitter.mark_those_that_finish(
  edit self,
  matrix: Matrix,
  node: Node,
  edit choices: List<Choice>,
  finest: Finest,
) {
  proved require @fits(matrix) and nodes.is_node(matrix, node)
  proved require are_all_choices(matrix, node, choices)
  claim never panics
  claim @fits(matrix) and are_all_choices(matrix, node, choices)

  useful = choices.map(choice => choice.test)
  proof nodes.useful_tests_are_enough(matrix, useful, node)
  for edit choice in choices {
    choice.finishes = finest.tests.has(choice.test) and @finishes(matrix, node, choice, useful)
  }
}

fn Splitter.finishes(
  edit self,
  matrix: Matrix,
  node: Node,
  choice: Choice,
  useful: [Size],
) -> Bool {
  proved require @fits(matrix) and nodes.is_node(matrix, node) and is_choice(matrix, node, choice)
  proved require nodes.has_useful_tests(matrix, useful, node)
  claim never panics
  claim @fits(matrix)

  if useful.size == 1 { return true }

  // Groups only share a leaf if a test that's unsure for them has been used up.
  if node.asked.is_empty() and matrix.is_sure_for(choice.test, node.groups) {
    return choice.parts == node.groups.size
  }

  branches = @split(matrix, node, choice.test)
  proof nodes.branches_are_nodes(matrix, choice.test, node, branches)
  prove every branch in branches { nodes.has_useful_tests(matrix, useful, branch) } by {
    nodes.enough_for_a_branch(matrix, useful, branch, node)
  }

  branches.all(branch => matrix.is_leaf(branch, useful))
}

// The entropy of an answer whose outcomes have these weights, times their total.
fn entropy(weights: [F64], total: F64) -> F64 {
  weights.sum(weight => weight * (total / weight).ln())
}

// An answer's entropy, less the part that would remain if the group was known.
fn mutual_information(matrix: Matrix, set: [Group], test: Size, weights: [F64]) -> F64 {
  proved require has_lists(matrix, set, test) and weights.size == set.size
  claim never panics

  column = matrix.columns[test]
  prove column.lists.size > 0
  var by_outcome = Map<Str, F64>(), noise = 0.0
  for at, group in set {
    ways = F64(column.lists[group].size)
    for outcome in column.lists[group] {
      by_outcome.get_or_insert(outcome, 0.0) += weights[at] / ways
    }

    noise += weights[at] * ways.ln()
  }

  max(entropy(by_outcome.values(), weights.sum()) - noise, least_information)
}

// Returns the node that each of a test's outcomes leads to. The largest comes first, since it's the
// likeliest to show that the test is a bad one.
internal fn Splitter.split(edit self, matrix: Matrix, node: Node, test: Size) -> List<Node> {
  proved require @fits(matrix) and nodes.is_node(matrix, node) and nodes.helps(matrix, test, node)
  claim never panics
  claim @fits(matrix) and is_permutation(result, nodes.branches_of(matrix, test, node))

  var parts = if matrix.is_sure_for(test, node.groups) {
    proof nodes.sure_parts_are_parts(matrix, test, node.groups)
    @sure_parts(matrix, node.groups, test)
  } else {
    overlapping_parts(matrix, node.groups, test)
  }

  prove is_permutation(parts, nodes.parts_of(matrix, test, node.groups))
  spec unsorted = parts
  parts.sort_by(part => -part.size)
  var branches = List<Node>()
  branches.reserve(parts.size)
  spec all = parts
  proof permutation_transitive(all, unsorted, nodes.parts_of(matrix, test, node.groups))
  for at, part in take parts {
    invariant branches == all[..at].map(done => nodes.after(matrix, node, test, done))

    branches.push(matrix.after(node, test, part))
  }

  branches
}

// Tests that split a set in the same way have the same list.
fn sorted_parts(matrix: Matrix, set: [Group], test: Size) -> List<List<Group>> {
  proved require has_lists(matrix, set, test)
  claim never panics
  claim is_permutation(result, nodes.parts_of(matrix, test, set))

  overlapping_parts(matrix, set, test).sorted()
}

// A group is in the part for each outcome in its list.
fn overlapping_parts(matrix: Matrix, set: [Group], test: Size) -> List<List<Group>> {
  proved require has_lists(matrix, set, test)
  claim never panics
  claim is_permutation(result, nodes.parts_of(matrix, test, set))

  column = matrix.columns[test]
  prove column.lists.size > 0
    and every group in set { nodes.list_of(matrix, test, group) == column.lists[group] }
  parts = overlap.by_outcome(set, column.lists, group => group)
  spec keys: [Text] = parts.keys()
  spec outcomes = nodes.outcomes_of(matrix, test, set)
  prove every outcome, part in parts { part == nodes.giving(matrix, test, set, outcome) }
  prove parts.values() == keys.map(outcome => nodes.giving(matrix, test, set, outcome))
  proof lemmas.same_members_are_a_permutation(keys, outcomes)
  proof permutation_map(keys, outcomes, outcome => nodes.giving(matrix, test, set, outcome))
  parts.values()
}

fn Splitter.sure_parts(edit self, matrix: Matrix, set: [Group], test: Size) -> List<List<Group>> {
  proved require @fits(matrix) and sets.is_set(matrix, set) and test < matrix.columns.size
  claim never panics
  claim @fits(matrix) and result == sets.parts_of(matrix, test, set)

  @find_pattern(matrix, set, test)
  var parts = List.filled(@outcomes.size, List<Group>())
  for at, part in @pattern {
    invariant parts.size == @outcomes.size
    invariant every one, answer in @outcomes {
      parts[one] == sets.giving(matrix, test, set[..at], answer)
    }

    parts[part].push(set[at])
  }

  parts
}

fn Splitter.find_pattern(edit self, matrix: Matrix, set: [Group], test: Size) {
  proved require @fits(matrix) and sets.is_set(matrix, set) and test < matrix.columns.size
  claim never panics
  claim @fits(matrix) and @outcomes == sets.answers(matrix, test, set)
  claim @pattern.size == set.size and every at, part in @pattern {
    @outcomes.get(part) == sets.outcome_of(matrix, test, set[at])
  }

  claim is_pattern(matrix, test, set, @pattern)

  outcomes = matrix.columns[test].outcomes
  @pattern.clear()
  @outcomes.clear()
  for at, group in set {
    invariant @part_of.size == matrix.weights.size and @pattern.size == at
    invariant every part, outcome in @outcomes { @part_of.get(outcome) == part }

    outcome = outcomes[group]
    if @part_of[outcome] == no_part {
      @part_of[outcome] = u32(@outcomes.size)
      @outcomes.push(outcome)
    }

    @pattern.push(@part_of[outcome])
  }

  for at, outcome in @outcomes {
    invariant every one, part in @part_of {
      part == no_part or (part >= at and @outcomes.get(part) == one)
    }

    @part_of[outcome] = no_part
  }
}
