// Chooses the test to ask for each set of candidates, by a depth-first search over those sets. If a
// test can go either way, it also matters whether it has been asked, so each one is a `Node`. It
// remembers what it learns about each one, and drops a test as soon as it can't beat the best.
//
// It works in passes, so that it has a good tree whenever it has to stop. A pass only tries each
// node's `width` most promising tests. The first has a width of 1, which makes the greedy tree, and
// each of the others is twice as wide as the last. See ranking.stet.
// If the steps run out, halving.stet may find a cheaper tree.

part halving, ranking, proofs/search, proofs/memo, proofs/optimal

import ../problem { Problem }
import ../rules
import ../tree { Question, Tree }
import ./bounds { Bounds }
import ./costs
import ./goal { Goal }
import ./matrix { Group, Matrix, Node }
import ./nodes
import ./places { Place }
import ./sets
import ./splitter { Choice, Splitter, are_all_choices, is_choice }

// `Problem.new` sees to it that every tree costs less than this.
const unreachable = Int.max_value()

// A step is one look at one group. The bookkeeping for a test or a part takes about this many.
const overhead_steps = 30

// A test that has lists takes about this many times as long to rank.
const list_factor = 4

// What's known about a node that isn't a leaf. Always, floor <= pass_floor <= best.
data Entry {
  // The first test of the best tree that has been found, and what that tree cost then.
  test: Size? = none,
  best: Int = unreachable,
  // No tree costs less.
  floor: Int = 0,
  // No tree that this pass can try costs less.
  pass_floor: Int = 0,
  // Its first choice rules out few groups, where another would halve them.
  could_halve: Bool = false,
}

fn Entry.is_solved(self) -> Bool { @floor >= @best }

// Whether this pass might still find a tree that's cheaper than both `limit` and the best so far.
fn Entry.could_fall_below(self, limit: Int) -> Bool { @pass_floor < min(limit, @best) }

type Memo = Map<Node, Entry>

data OutOfSteps {}

// The first stage makes a tree, and the others improve it. Only the passes have a limit on steps.
type Stage = greedy | halving | passes(Size)

pub type Search {
  pub readonly goal: Goal,
  pub readonly matrix: Matrix,
  splitter: Splitter,
  pub readonly root: Node,
  memo: Memo = Map(),
  width: Size = 1,
  // There's no limit on the first pass, since there's no tree until it ends.
  steps_left: Int? = none,
}
  claim @splitter.fits(@matrix) and nodes.is_node(@matrix, @root)
  claim @width > 0
  // No tree for a node costs less than its floor, and its test starts one that meets its best.
  claim every node, entry in @memo { has_floors(@goal, @matrix, @width, node, entry) }
  claim has_trees(@goal, @matrix, @memo)

internal fn Search.run(problem: Problem, goal: Goal, max_steps: Size) -> Search {
  claim never panics except ["deep recursion"]
  claim terminates
  claim result.covers(problem, result.root, places.start(problem))
  claim result.goal == goal

  var search = Search.new(problem, goal)
  if search.matrix.is_leaf(search.root, search.matrix.all_tests()) { return search }
  search.carry_out(:greedy)

  // Halving goes on from a copy, so that it can't slow the passes down on their way to a better
  // tree.
  greedy: Search? = if search.could_halve() { copy search } else { none }
  search.carry_out(:passes(max_steps))
  if search.is_optimal() { return search }

  var halved = greedy?.halved() else return search
  halved.carry_out(:passes(max_steps / halved_steps_divisor))
  if halved.beats(edit search) { halved } else { search }
}

fn Search.new(problem: Problem, goal: Goal) -> Search {
  claim never panics
  claim places.is_at(result.matrix, problem, goal, result.root, places.start(problem))
  claim result.goal == goal and result.steps_left is none

  matrix = Matrix.new(problem, goal)
  root = Node { groups: matrix.groups_of(problem.possible), asked: [] }
  proof places.root_is_the_start(matrix, problem, goal, root)
  Search { goal, splitter: Splitter.new(matrix), matrix, root }
}

// Every stage leaves a tree for the root. If the steps run out, that's the best one so far.
fn Search.carry_out(edit self, stage: Stage) {
  proved require not nodes.is_leaf(@matrix, @root) and @steps_left is none
  proved require stage is :greedy or @has_a_tree_for(@root)
  claim never panics except ["deep recursion"]
  claim terminates
  claim @has_a_tree_for(@root)
  claim stage is :passes(_) or @steps_left is none

  tests = @matrix.all_tests()
  proof costs.ceiling_fits(@goal, @matrix, @root)
  {
    match stage {
      :greedy => _ = @solve(copy @root, tests, unreachable)
      :halving => @halve(copy @root, tests, Int.max_value())
      :passes(max_steps) => @run_passes(tests, max_steps)
    }
  } catch OutOfSteps(_) {}
}

// Whether its tree is shown to be optimal, or is cheaper than the other's.
fn Search.beats(edit self, edit other: Search) -> Bool {
  proved require @has_a_tree_for(@root) and other.has_a_tree_for(other.root)
  claim never panics except ["deep recursion"]
  claim terminates

  @is_optimal() or @cost_now(copy @root) < other.cost_now(copy other.root)
}

// The test that the search's own tree asks at one of its nodes. It's none at a leaf.
internal fn Search.test_for(self, node: Node) -> Size? {
  proved require nodes.is_node(@matrix, node) and @has_a_tree_for(node)
  claim never panics
  claim if result is some(test) { @asks(node, test) } else { nodes.is_leaf(@matrix, node) }

  @memo.get(node)?.test
}

// Where the answers to that test lead, with the most groups first.
fn Search.branches_of(edit self, node: Node, test: Size) -> List<Node> {
  proved require nodes.is_node(@matrix, node) and @has_a_tree_for(node) and @asks(node, test)
  claim never panics
  claim is_permutation(result, nodes.branches_of(@matrix, test, node))
  claim every part in result {
    nodes.is_node(@matrix, part)
      and nodes.is_within(@matrix, part, node)
      and nodes.rank(@matrix, part) < nodes.rank(@matrix, node)
      and @has_a_tree_for(part)
  }

  parts = @splitter.split(@matrix, node, test)
  proof nodes.branches_are_nodes(@matrix, test, node, parts)
  proof parts_have_trees(@goal, @matrix, @memo, node)
  parts
}

// Whether the search has shown that no tree is cheaper than its own.
internal fn Search.is_optimal(self) -> Bool {
  proved require @has_a_tree_for(@root)
  claim never panics
  claim result == @is_settled()

  @test_for(@root) is none or @memo[@root].is_solved()
}

fn Search.run_passes(edit self, tests: [Size], max_steps: Size) {
  proved require tests == range_list(0, @matrix.columns.size)
  proved require not nodes.is_leaf(@matrix, @root) and @has_a_tree_for(@root)
  claim never panics except ["deep recursion"]
  claim terminates
  claim best_of(@matrix, @memo, @root) < unreachable

  @steps_left = max_steps
  loop {
    invariant identical(@matrix, old @matrix) and best_of(@matrix, @memo, @root) < unreachable
    decreases @steps_left else 0

    // Small nodes go first, so that the steps are spread over the whole tree. This also improves
    // the branches that have no effect on the worst case, which solving the root wouldn't.
    var open = List<Node>()
    @find_open(copy @root, edit open)
    open.sort_by(node => (node.groups.size, -node.asked.size))
    if open.is_empty() { return }

    @start_pass(min(2 * @width, tests.size))
    spec left = @steps_left else 0
    for at, node in open {
      invariant best_of(@matrix, @memo, @root) < unreachable
      invariant @steps_left is some(now) and 0 <= now <= left
      invariant (@steps_left else 0) < left or (at == 0 and needs_work(@memo, open[0], unreachable))

      _ = @solve(node, tests, unreachable)
    }
  }
}

// Forgets the floors that only held for the last pass.
fn Search.start_pass(edit self, width: Size) {
  proved require width > 0
  claim never panics
  claim is_reset(old @memo, @memo)

  @width = width
  for _, edit entry in @memo { entry.pass_floor = entry.floor }
  proof trees_outlast_a_pass(@goal, @matrix, old @memo, @memo)
}

// Adds the nodes that the best tree so far asks a question of, and that aren't solved.
fn Search.find_open(edit self, node: Node, edit open: List<Node>) {
  proved require nodes.is_node(@matrix, node) and @has_a_tree_for(node)
  proved require are_open(@matrix, @memo, open)
  claim never panics except ["deep recursion"]
  claim terminates
  claim are_open(@matrix, @memo, open)
  decreases nodes.rank(@matrix, node)

  test = @test_for(node) else return
  if not @memo[node].is_solved() { open.push(node) }
  parts = @branches_of(node, test)
  for part in reverse parts {
    // allow(deep-input): each level uses up a test, so n levels take n tests that all help.
    @find_open(part, edit open)
  }
}

// Returns the cost of the node's best tree in this pass, if that's below `limit`. Otherwise it
// returns a floor that's at least `limit`. `tests` has to include each way of splitting the node.
fn Search.solve(edit self, node: Node, tests: [Size], limit: Int) -> Int {
  proved require nodes.is_node(@matrix, node) and not nodes.is_leaf(@matrix, node)
  proved require nodes.has_useful_tests(@matrix, tests, node)
  proved require limit >= 0
  claim never panics except ["deep recursion"]
  claim terminates
  claim spends(old @steps_left, @steps_left, fails, Int(needs_work(old @memo, node, limit)))
  claim improves(@matrix, old @memo, @memo, nodes.rank(@matrix, node))
  claim if succeeds and result < limit { best_of(@matrix, @memo, node) <= result }
  claim if succeeds { costs.is_pass_floor(@goal, @matrix, @width, node, result) }
  decreases (nodes.rank(@matrix, node), 2)

  id = @place_for(node)
  var entry = copy @memo.value_at(id)
  if not entry.could_fall_below(limit) { return entry.pass_floor }

  proof nodes.a_test_is_useful(@matrix, node)
  prove nodes.is_among(tests, nodes.useful_tests(@matrix, node)[0])
  @spend(steps_to_rank(@matrix, node, tests))
  choices = @splitter.choices(@matrix, node, tests)
  bounds = Bounds.new(@goal, @matrix, node, choices)
  entry.floor = max(entry.floor, bounds.floor(@matrix, node))
  entry.pass_floor = max(entry.pass_floor, entry.floor)

  if entry.could_fall_below(limit) {
    ranking = Ranking.new(@matrix, node, choices, entry.test)
    entry.could_halve = ranking.could_halve
    entry = @try_choices(node, id, entry, ranking, bounds, limit)
  }

  @save(id, entry)
  entry.pass_floor
}

// Tries as many of a node's choices as this pass allows, and returns its entry with what they
// showed.
// It's inline so that a question takes no more of the stack, which is small in a script.
inline fn Search.try_choices(
  edit self,
  node: Node,
  id: Size,
  known: Entry,
  ranking: Ranking,
  bounds: Bounds,
  limit: Int,
) -> Entry {
  proved require nodes.is_node(@matrix, node) and not nodes.is_leaf(@matrix, node)
  proved require ranking.is_for(@matrix, node) and bounds.hold_for(@goal, @matrix, node)
  proved require is_saved(@memo, id, node, known)
    and has_floors(@goal, @matrix, @width, node, known)
  proved require known.could_fall_below(limit)
  claim never panics except ["deep recursion"]
  claim terminates
  claim spends(old @steps_left, @steps_left, fails, 0)
  claim improves(@matrix, old @memo, @memo, nodes.rank(@matrix, node))
  claim if succeeds {
    is_saved(@memo, id, node, result) and not result.could_fall_below(limit)
  }

  claim if succeeds { has_floors(@goal, @matrix, @width, node, result) }
  decreases (nodes.rank(@matrix, node), 1)

  choices = ranking.choices
  width = @count_to_try(choices)
  var entry = known, lowest = known.best
  spec is_narrow = costs.is_narrow(@matrix, node, @width)
  spec var tried = 0
  for at, choice in choices.first_items(width) {
    invariant tried == at and has_floors(@goal, @matrix, @width, node, entry)
    invariant at == 0 or lowest <= costs.ceiling(@goal, @matrix, node)
    invariant not is_narrow or none_costs_less(@goal, @matrix, node, choices[..at], lowest)
    invariant is_saved(@memo, id, node, entry)

    // No tree gets worse, and a choice that beats the target becomes the best.
    invariant improves(@matrix, old @memo, @memo, nodes.rank(@matrix, node))
      and lowest >= min(limit, entry.best)

    target = min(limit, entry.best)

    // allow(deep-input): each level uses up a test, so n levels take n tests that all help.
    cost = @cost_of(choice, node, ranking.useful, bounds, target)

    lowest = min(lowest, cost)
    spec tried += 1
    if cost < target {
      entry = Entry { ..entry, test: choice.test, best: cost }
      @save(id, entry)  // The steps may run out on the next test.
      if cost == entry.pass_floor { break }
    }
  }

  proof if is_narrow and lowest > entry.pass_floor {
    choices_give_a_floor(@goal, @matrix, node, ranking.unsorted, choices, tried, lowest)
  }

  entry.pass_floor = max(entry.pass_floor, lowest)

  // No node below has more useful tests than this one, so then the width has hidden nothing.
  if ranking.useful.size <= @width { entry.floor = entry.pass_floor }
  entry
}

fn steps_to_rank(matrix: Matrix, node: Node, tests: [Size]) -> i128 {
  proved require tests.size > 0 and every test in tests { test < matrix.columns.size }
  claim never panics
  claim result >= 1

  with_lists = tests.count(test => not matrix.columns[test].lists.is_empty())
  looks = tests.size + (list_factor - 1) * with_lists
  i128(looks) * (node.groups.size + overhead_steps)
}

// Returns the node's position in the memo, which never changes.
fn Search.place_for(edit self, node: Node) -> Size {
  claim never panics
  claim result < @memo.size
    and @memo.key_at(result) == node
    and improves(@matrix, old @memo, @memo, 0)
  claim @memo.value_at(result) == ((old @memo).get(node) else Entry {})

  id = @memo.position_or_insert(node, Entry {})
  proof trees_stay(@goal, @matrix, old @memo, @memo, id)
  id
}

fn Search.save(edit self, id: Size, entry: Entry) {
  spec node = (old @memo).key_at(id)

  proved require id < @memo.size and entry.best <= @memo.value_at(id).best
  proved require has_floors(@goal, @matrix, @width, node, entry)
  proved require has_tree(@goal, @matrix, @memo, node, entry)
  claim never panics
  claim improves(@matrix, old @memo, @memo, nodes.rank(@matrix, node))
  claim @memo.size == old @memo.size and @memo.value_at(id) == entry

  @memo.value_at(id) = entry
  proof trees_stay(@goal, @matrix, old @memo, @memo, id)
}

// The same as `solve`, for the trees that start with one test.
fn Search.cost_of(
  edit self,
  choice: Choice,
  node: Node,
  tests: [Size],
  bounds: Bounds,
  limit: Int,
) -> Int {
  proved require nodes.is_node(@matrix, node) and nodes.has_useful_tests(@matrix, tests, node)
  proved require is_choice(@matrix, node, choice) and bounds.hold_for(@goal, @matrix, node)
  proved require limit >= 0
  claim never panics except ["deep recursion"]
  claim terminates
  claim spends(old @steps_left, @steps_left, fails, 0)
  claim improves(@matrix, old @memo, @memo, nodes.rank(@matrix, node) - 1)
  claim if succeeds and result < limit { is_met(@goal, @matrix, @memo, node, choice.test, result) }
  claim if succeeds { 0 <= result <= costs.ceiling(@goal, @matrix, node) }
  claim if succeeds and costs.is_narrow(@matrix, node, @width) {
    costs.is_floor_after(@goal, @matrix, choice.test, node, result)
  }

  decreases (nodes.rank(@matrix, node), 0)

  @spend(3 * node.groups.size + choice.parts * overhead_steps)
  proof costs.question_fits(@goal, @matrix, choice.test, node)
  question_cost = @goal.question_cost(choice.cost, @matrix.weight_of(node))
  parts = @splitter.split(@matrix, node, choice.test)
  proof nodes.branches_are_nodes(@matrix, choice.test, node, parts)
  parts_limit = limit - question_cost

  // The total starts as a floor, and becomes exact as the parts are solved.
  floors = @floors_of(parts, bounds)
  spec var known = floors
  proof costs.pass_floors_add_up(@goal, @matrix, @width, choice.test, node, parts, known)
  var total = @goal.combine(floors)
  for at, part in parts {
    invariant improves(@matrix, old @memo, @memo, nodes.rank(@matrix, node) - 1)
    invariant spends(old @steps_left, @steps_left, false, 0)
    invariant total >= parts_limit or are_met(@matrix, @memo, parts[..at], known[..at])
    invariant costs.are_pass_floors(@goal, @matrix, @width, parts, known)
    invariant total == costs.combined(@goal, known) and known[at..] == floors[at..]

    if total >= parts_limit { break }
    proof nodes.enough_for_a_branch(@matrix, tests, part, node)
    proof if nodes.is_leaf(@matrix, part) { costs.leaves_have_no_ceiling(@goal, @matrix, part) }
    if floors[at] == 0 and @matrix.is_leaf(part, tests) { continue }
    spec before = @memo
    cost = @solve(part, tests, @goal.branch_limit(parts_limit, total, floors[at]))
    proof bests_only_fall(@matrix, before, @memo, nodes.rank(@matrix, part))
    spec raised = if @goal is :average { cost } else { max(cost, floors[at]) }
    spec known = known.with_item_at(at, raised)
    proof costs.pass_floors_add_up(@goal, @matrix, @width, choice.test, node, parts, known)
    total = @goal.raise(total, floors[at], cost)
  }

  proof costs.pass_floors_add_up(@goal, @matrix, @width, choice.test, node, parts, known)
  proof if total < parts_limit {
    parts_meet_it(@goal, @matrix, @memo, node, choice.test, parts, known)
  }

  question_cost + total
}

// What's known of each part before it's searched.
fn Search.floors_of(self, parts: [Node], bounds: Bounds) -> List<Int> {
  proved require every part in parts {
    nodes.is_node(@matrix, part) and bounds.hold_for(@goal, @matrix, part)
  }

  claim never panics
  claim costs.are_pass_floors(@goal, @matrix, @width, parts, result)

  parts.map(part => @memo.get(part)?.pass_floor else bounds.floor(@matrix, part))
}

fn Search.spend(edit self, steps: i128) {
  proved require steps >= 0
  claim never panics
  claim fails == (old @steps_left is some(left) and steps > left)
  claim spends(old @steps_left, @steps_left, fails, steps)

  left = @steps_left else return
  if steps > left { fail OutOfSteps {} }
  @steps_left = Int(left - steps)
}

// The search was made for this problem, and has a tree for the node that stands for this place.
pub spec fn Search.covers(self, problem: Problem, node: Node, place: Place) -> Bool {
  places.is_at(@matrix, problem, @goal, node, place) and @has_a_tree_for(node)
}

pub spec fn Search.has_a_tree_for(self, node: Node) -> Bool {
  best_of(@matrix, @memo, node) < unreachable
}

// That tree starts with this test.
pub spec fn Search.asks(self, node: Node, test: Int) -> Bool {
  @memo.get(node)?.test == test and nodes.helps(@matrix, test, node)
}

// A tree costs no more than the best that the search has noted for the node.
pub spec fn Search.is_met_by(self, problem: Problem, tree: Tree, node: Node, place: Place) -> Bool {
  places.tree_cost(problem, @goal, tree, place) <= best_of(@matrix, @memo, node)
}

// The root's floor has risen to what its best tree costs.
pub spec fn Search.is_settled(self) -> Bool {
  nodes.is_leaf(@matrix, @root) or (@memo.get(@root) is some(entry) and entry.floor >= entry.best)
}
