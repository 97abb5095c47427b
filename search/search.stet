// Chooses the test to ask for each set of candidates, by a depth-first search over those sets. It
// remembers what it learns about each one, and drops a test as soon as it can't beat the best.
//
// It works in passes, so that it has a good tree whenever it has to stop. A pass only tries each
// set's `width` most promising tests. The first has a width of 1, which makes the greedy tree, and
// each of the others is twice as wide as the last. See `put_in_order` and `count_to_try`.

part proofs/search, proofs/memo, proofs/optimal

import ../problem { Problem, Test }
import ../rules
import ../tree { Tree }
import ./bounds { Bounds }
import ./costs
import ./goal { Goal }
import ./matrix { Group, Matrix }
import ./proofs/lists
import ./sets
import ./splitter { Choice, Splitter, are_all_choices, is_choice }

// `Problem.new` sees to it that every tree costs less than this.
const unreachable = Int.max_value()

// A step is one look at one group. The bookkeeping for a test or a part takes about this many.
const overhead_steps = 30

// What's known about a set of two or more groups. Always, floor <= pass_floor <= best.
data Entry {
  // The first test of the best tree that has been found, and what that tree cost then.
  test: Size? = none,
  best: Int = unreachable,
  // No tree costs less.
  floor: Int = 0,
  // No tree that this pass can try costs less.
  pass_floor: Int = 0,
}

fn Entry.is_solved(self) -> Bool { @floor >= @best }

type Memo = Map<List<Group>, Entry>

data OutOfSteps {}

pub type Search {
  pub readonly goal: Goal,
  matrix: Matrix,
  splitter: Splitter,
  root: List<Group>,
  memo: Memo = Map(),
  width: Size = 1,
  // There's no limit on the first pass, since there's no tree until it ends.
  steps_left: Int? = none,
}
  claim @splitter.fits(@matrix) and sets.is_set(@matrix, @root)
  claim @width > 0
  // No tree for a set costs less than its floor, and its test starts one that meets its best.
  claim every set, entry in @memo { has_floors(@goal, @matrix, @width, set, entry) }
  claim has_trees(@goal, @matrix, @memo)

pub fn Search.run(problem: Problem, goal: Goal, max_steps: Size) -> Search {
  claim never panics except ["deep recursion"]
  claim terminates
  claim result.covers(problem, problem.possible) and result.has_a_tree()
  claim result.goal == goal and result.starts_from(problem)

  matrix = Matrix.new(problem, goal)
  root = matrix.groups_of(problem.possible)
  var search = Search { goal, splitter: Splitter.new(matrix), matrix, root }
  proof sets.is_the_set_for(search.matrix, problem.possible, search.root)
  if search.root.size > 1 {
    search.run_passes(max_steps) catch OutOfSteps(_) {}  // The best tree so far is the answer.
  }

  search
}

// Names the test to ask when the search's own tree has narrowed things to these candidates.
pub fn Search.test_for(self, _problem: Problem, candidates: [Size]) -> Text {
  proved require @covers(_problem, candidates) and rules.any_test_splits(_problem, candidates)
  claim never panics
  claim _problem.tests.get(result) is some(test) and @asks(_problem, candidates, test)

  set = @matrix.groups_of(candidates)
  proof sets.is_the_set_for(@matrix, candidates, set)
  proof sets.one_group_if_inseparable(@matrix, _problem, @goal, candidates)
  test = @best_test(set)
  proof asks_its_best_test(self, _problem, candidates, test)
  @matrix.columns[test].name
}

// Whether the search has shown that no tree is cheaper than its own.
pub fn Search.is_optimal(self) -> Bool {
  proved require @has_a_tree()
  claim never panics
  claim result == @is_settled()

  @root.size == 1 or @memo[@root].is_solved()
}

fn Search.best_test(self, set: [Group]) -> Size {
  proved require set.size > 1 and best_of(@memo, set) < unreachable
  claim never panics
  claim @memo.get(set)?.test == result and sets.is_useful(@matrix, result, set)

  @memo[set].test else panic("each set in the tree has a test")
}

fn Search.run_passes(edit self, max_steps: Size) {
  proved require @root.size > 1 and @steps_left is none
  claim never panics except ["deep recursion"]
  claim terminates
  claim best_of(@memo, @root) < unreachable

  tests = @matrix.all_tests()
  proof sets.a_useful_test_separates(@matrix, @root, @root[0], @root[1])
  proof costs.ceiling_fits(@goal, @matrix, @root)
  _ = @solve(@root, tests, unreachable)
  @steps_left = max_steps
  loop {
    invariant identical(@matrix, old @matrix) and best_of(@memo, @root) < unreachable
    decreases @steps_left else 0

    // Small sets go first, so that the steps are spread over the whole tree. This also improves
    // the branches that have no effect on the worst case, which solving the root wouldn't.
    open = @open_sets().sorted_by(set => set.size)
    if open.is_empty() { return }

    @start_pass(min(2 * @width, tests.size))
    spec left = @steps_left else 0
    for at, set in open {
      invariant best_of(@memo, @root) < unreachable
      invariant @steps_left is some(now) and 0 <= now <= left
      invariant (@steps_left else 0) < left or (at == 0 and needs_work(@memo, open[0], unreachable))

      _ = @solve(set, tests, unreachable)
    }
  }
}

// Forgets the floors that only held for the last pass.
fn Search.start_pass(edit self, width: Size) {
  proved require width > 0
  claim never panics
  claim is_reset(old @memo, @memo)

  @width = width
  for _, edit entry in @memo { entry.pass_floor = entry.floor }
  proof trees_outlast_a_pass(@goal, @matrix, old @memo, @memo)
}

// Returns the sets that the best tree so far asks a question of, and that aren't solved.
fn Search.open_sets(edit self) -> List<List<Group>> {
  proved require @root.size > 1 and best_of(@memo, @root) < unreachable
  claim never panics
  claim terminates
  claim every set in result {
    sets.is_set(@matrix, set)
      and set.size > 1
      and @memo.get(set) is some(entry)
      and entry.floor < entry.best
  }

  var open = List<List<Group>>(), waiting: List<List<Group>> = [@root]
  while waiting.pop() is some(set) {
    invariant every one in waiting {
      sets.is_set(@matrix, one) and one.size > 1 and best_of(@memo, one) < unreachable
    }

    decreases questions_for(waiting)

    test = @best_test(set)
    parts = @splitter.split(@matrix, set, test)
    proof sets.parts_are_parts(@matrix, test, set, parts)
    proof parts_have_trees(@goal, @matrix, @memo, set)
    proof costs.parts_need_fewer_questions(@matrix, test, set, parts)
    spec rest = waiting
    waiting.append(parts.filter(part => part.size > 1))
    prove questions_for(waiting) < questions_for(rest + [set])
    if not @memo[set].is_solved() { open.push(set) }
  }

  open
}

// Returns the cost of the set's best tree in this pass, if that's below `limit`. Otherwise it
// returns a floor that's at least `limit`. `tests` has to include each way of splitting the set.
fn Search.solve(edit self, set: [Group], tests: [Size], limit: Int) -> Int {
  proved require sets.is_set(@matrix, set) and set.size > 1
  proved require sets.has_useful_tests(@matrix, tests, set)
  proved require limit >= 0
  claim never panics except ["deep recursion"]
  claim terminates
  claim spends(old @steps_left, @steps_left, fails, Int(needs_work(old @memo, set, limit)))
  claim improves(old @memo, @memo, set.size)
  claim if succeeds and result < limit { best_of(@memo, set) <= result }
  claim if succeeds { costs.is_pass_floor(@goal, @matrix, @width, set, result) }
  decreases (set.size, 1)

  id = @place_for(set)
  var entry = copy @memo.value_at(id)
  if entry.pass_floor >= min(limit, entry.best) { return entry.pass_floor }

  @spend(i128(tests.size) * (set.size + overhead_steps))
  var choices = @splitter.choices(@matrix, set, tests)
  proof sets.a_useful_test_separates(@matrix, set, set[0], set[1])
  bounds = Bounds.new(@goal, @matrix, set, choices)
  entry.floor = max(entry.floor, bounds.floor(@matrix, set))
  entry.pass_floor = max(entry.pass_floor, entry.floor)

  if entry.pass_floor < min(limit, entry.best) {
    // A test that's useless for this set is useless for its parts.
    useful = choices.map(choice => choice.test)
    proof sets.useful_tests_are_enough(@matrix, useful, set)

    spec unsorted = choices
    put_in_order(edit choices, entry.test)
    prove choices.size > 0 and every choice in choices { is_choice(@matrix, set, choice) }

    width = @count_to_try(choices, set)
    var lowest = entry.best
    spec is_narrow = costs.is_narrow(@matrix, set, @width)
    spec var tried = 0
    for at, choice in choices.first_items(width) {
      invariant tried == at and has_floors(@goal, @matrix, @width, set, entry)
      invariant at == 0 or lowest <= costs.ceiling(@goal, @matrix, set)
      invariant not is_narrow or none_costs_less(@goal, @matrix, set, choices[..at], lowest)
      invariant improves(old @memo, @memo, set.size) and lowest >= min(limit, entry.best)
      invariant spends(old @steps_left, @steps_left, false, 1)
      invariant is_saved(@memo, id, set, entry)

      target = min(limit, entry.best)

      // allow(deep-input): each level uses up a test and a group, so n levels take n² outcomes.
      cost = @cost_of(choice, set, useful, bounds, target)
      proof if is_narrow {
        one_more_choice(@goal, @matrix, set, choices, at, lowest, cost)
      }

      lowest = min(lowest, cost)
      spec tried += 1
      if cost < target {
        entry = Entry { ..entry, test: choice.test, best: cost }
        @save(id, entry)  // The steps may run out on the next test.
        if cost == entry.pass_floor { break }
      }
    }

    proof if is_narrow and lowest > entry.pass_floor {
      choices_give_a_floor(@goal, @matrix, set, unsorted, choices, tried, lowest)
    }

    entry.pass_floor = max(entry.pass_floor, lowest)

    // No subset has more choices than this set, so then the width has hidden nothing.
    if choices.size <= @width { entry.floor = entry.pass_floor }
  }

  @save(id, entry)
  entry.pass_floor
}

// The current test goes first, since its branches may have improved. So another one only replaces
// it by beating what it costs now. The rest go by rank, except that the one with the most parts
// leads them. It may be too dear to rank well, and yet save every cheap test that would come first.
fn put_in_order(edit choices: List<Choice>, current: Size?) {
  proved require choices.size > 0
  claim never panics
  claim is_permutation(choices, old choices)

  choices.sort_by(choice => (current != choice.test, choice.rank()))
  most_parts = choices[1..].find_max_by(choice => choice.parts) else return
  choice = choices.remove(1 + most_parts)
  choices.insert(1, choice)
}

// How many of a set's choices this pass tries, once they're in order.
fn Search.count_to_try(self, choices: [Choice], set: [Group]) -> Size {
  proved require choices.size > 0
  claim never panics
  claim result >= @width or (result == 1 and choices[0].cost == 0)

  // Learning something for free can't make the rest cost more.
  if choices[0].cost == 0 { return 1 }

  // A test that finishes the set leaves nothing to search, so even the greedy pass can afford it.
  if choices.get(1)?.parts == set.size { max(@width, 2) } else { @width }
}

// Returns the set's position in the memo, which never changes.
fn Search.place_for(edit self, set: [Group]) -> Size {
  claim never panics
  claim result < @memo.size and @memo.key_at(result) == set and improves(old @memo, @memo, 0)
  claim @memo.value_at(result) == ((old @memo).get(set) else Entry {})

  id = @memo.position_or_insert(set, Entry {})
  proof trees_stay(@goal, @matrix, old @memo, @memo, id)
  id
}

fn Search.save(edit self, id: Size, entry: Entry) {
  spec set = (old @memo).key_at(id)

  proved require id < @memo.size and entry.best <= @memo.value_at(id).best
  proved require has_floors(@goal, @matrix, @width, set, entry)
  proved require has_tree(@goal, @matrix, @memo, set, entry)
  claim never panics
  claim improves(old @memo, @memo, set.size)
  claim @memo.size == old @memo.size and @memo.value_at(id) == entry

  @memo.value_at(id) = entry
  proof trees_stay(@goal, @matrix, old @memo, @memo, id)
}

// The same as `solve`, for the trees that start with one test.
fn Search.cost_of(
  edit self,
  choice: Choice,
  set: [Group],
  tests: [Size],
  bounds: Bounds,
  limit: Int,
) -> Int {
  proved require sets.is_set(@matrix, set) and sets.has_useful_tests(@matrix, tests, set)
  proved require is_choice(@matrix, set, choice) and bounds.hold_for(@goal, @matrix, set)
  proved require limit >= 0
  claim never panics except ["deep recursion"]
  claim terminates
  claim spends(old @steps_left, @steps_left, fails, 0)
  claim improves(old @memo, @memo, set.size - 1)
  claim if succeeds and result < limit { is_met(@goal, @matrix, @memo, set, choice.test, result) }
  claim if succeeds { 0 <= result <= costs.ceiling(@goal, @matrix, set) }
  claim if succeeds and costs.is_narrow(@matrix, set, @width) {
    costs.is_floor_after(@goal, @matrix, choice.test, set, result)
  }

  decreases (set.size, 0)

  @spend(3 * set.size + choice.parts * overhead_steps)
  proof costs.question_fits(@goal, @matrix, choice.test, set)
  question_cost = @goal.question_cost(choice.cost, @matrix.weight_of(set))
  parts = @splitter.split(@matrix, set, choice.test)
  proof sets.parts_are_parts(@matrix, choice.test, set, parts)
  parts_limit = limit - question_cost

  // The total starts as a floor, and becomes exact as the parts are solved.
  floors = @floors_of(parts, bounds)
  spec var known = floors
  proof costs.pass_floors_add_up(@goal, @matrix, @width, choice.test, set, parts, known)
  var total = @goal.combine(floors)
  for at, part in parts {
    invariant improves(old @memo, @memo, set.size - 1)
    invariant spends(old @steps_left, @steps_left, false, 0)
    invariant total >= parts_limit or are_met(@memo, parts[..at], known[..at])
    invariant costs.are_pass_floors(@goal, @matrix, @width, parts, known)
    invariant total == costs.combined(@goal, known) and known[at..] == floors[at..]

    if total >= parts_limit { break }
    if part.size == 1 { continue }
    proof sets.enough_for_a_part(@matrix, tests, part, set)
    spec before = @memo
    cost = @solve(part, tests, @goal.branch_limit(parts_limit, total, floors[at]))
    proof bests_only_fall(before, @memo, part.size)
    spec raised = if @goal is :average { cost } else { max(cost, floors[at]) }
    spec known = known.with_item_at(at, raised)
    proof costs.pass_floors_add_up(@goal, @matrix, @width, choice.test, set, parts, known)
    total = @goal.raise(total, floors[at], cost)
  }

  proof costs.pass_floors_add_up(@goal, @matrix, @width, choice.test, set, parts, known)
  proof if total < parts_limit {
    parts_meet_it(@goal, @matrix, @memo, set, choice.test, parts, known)
  }

  question_cost + total
}

// What's known of each part before it's searched.
fn Search.floors_of(self, parts: [List<Group>], bounds: Bounds) -> List<Int> {
  proved require every part in parts {
    sets.is_set(@matrix, part) and bounds.hold_for(@goal, @matrix, part)
  }

  claim never panics
  claim costs.are_pass_floors(@goal, @matrix, @width, parts, result)

  parts.map(part => @memo.get(part)?.pass_floor else bounds.floor(@matrix, part))
}

fn Search.spend(edit self, steps: i128) {
  proved require steps >= 0
  claim never panics
  claim fails == (old @steps_left is some(left) and steps > left)
  claim spends(old @steps_left, @steps_left, fails, steps)

  left = @steps_left else return
  if steps > left { fail OutOfSteps {} }
  @steps_left = Int(left - steps)
}

// The search was made for this problem, and has a tree for these of its candidates.
pub spec fn Search.covers(self, problem: Problem, candidates: [Size]) -> Bool {
  sets.stands_for(@matrix, problem, @goal)
    and candidates.size > 0
    and (every candidate in candidates { problem.possible.has(candidate) })
    and best_of(@memo, sets.set_for(@matrix, candidates)) < unreachable
}

pub spec fn Search.has_a_tree(self) -> Bool { best_of(@memo, @root) < unreachable }

pub spec fn Search.starts_from(self, problem: Problem) -> Bool {
  @root == sets.set_for(@matrix, problem.possible)
}

// The root's floor has risen to what its best tree costs.
pub spec fn Search.is_settled(self) -> Bool {
  @root.size == 1 or (@memo.get(@root) is some(entry) and entry.floor >= entry.best)
}

// What one of the candidates pays in the search's tree for them.
pub spec fn Search.price_for(self, candidates: [Size], candidate: Size) -> Int {
  memo_price(@matrix, @memo, sets.set_for(@matrix, candidates), sets.group_of(@matrix, candidate))
}

// That tree can start with this test, and goes on with the search's trees for what it leaves.
pub spec fn Search.asks(self, problem: Problem, candidates: [Size], test: Test) -> Bool {
  rules.splits(test, candidates) and every candidate in candidates {
    part = rules.giving(test, test.outcomes.get(candidate) else "", candidates)
    @covers(problem, part)
      and @price_for(candidates, candidate) == test.cost + @price_for(part, candidate)
  }
}
