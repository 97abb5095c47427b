// Improves the greedy tree where it checks groups a few at a time. A check that rarely says yes
// tells a lot for its cost, so it ranks well. But a dearer test that halves the groups may save
// half of all the checks, and the passes can't get that far up so deep a tree.

part of search

// A test is lopsided if one of its answers rules out at most one group in this many.
const lopsided = 8

// Halving is only worth the time if it saves one part in this many.
const least_saving = 32

// A tree that halving has improved gets `max_steps` divided by this.
const halved_steps_divisor = 8

// Whether the first choice for this many groups is lopsided, and another halves them.
fn could_halve(choices: [Choice], size: Size) -> Bool {
  proved require choices.size > 0
  claim never panics

  size >= lopsided
    and size - choices[0].largest_part <= size / lopsided
    and choices.any(choice => halves(choice, size))
}

// It's near enough if every answer rules out a quarter of the groups.
fn halves(choice: Choice, size: Size) -> Bool {
  not choice.repeats and choice.largest_part <= size - size / 4
}

fn Search.could_halve(self) -> Bool { @memo.any((_, entry) => entry.could_halve) }

// Goes on from the greedy tree, by halving. It's none if halving doesn't help.
fn Search.halved(take self) -> Search? {
  proved require not nodes.is_leaf(@matrix, @root)
    and @has_a_tree_for(@root)
    and @steps_left is none
  claim never panics except ["deep recursion"]
  claim terminates
  claim if result is some(search) {
    identical(search.matrix, old @matrix)
      and search.goal == old @goal
      and search.root == old @root
      and search.has_a_tree_for(search.root)
      and search.steps_left is none
  }

  var search = self
  greedy = search.memo[search.root].best
  search.carry_out(:halving)
  if search.cost_now(copy search.root) >= greedy - greedy / least_saving { return none }
  search
}

// Walks down the node's tree, and tries halving wherever it could help at a node that weighs less
// than `heaviest`.
fn Search.halve(edit self, node: Node, tests: [Size], heaviest: Int) {
  proved require nodes.is_node(@matrix, node) and nodes.has_useful_tests(@matrix, tests, node)
  proved require @has_a_tree_for(node) and @steps_left is none
  claim never panics except ["deep recursion"]
  claim terminates
  claim succeeds and @steps_left is none
  claim improves(@matrix, old @memo, @memo, nodes.rank(@matrix, node))
  decreases (nodes.rank(@matrix, node), 1)

  if node.groups.size < lopsided { return }
  test = @test_for(node) else return
  parts = @branches_of(node, test)
  weight = @matrix.weight_of(node)
  should_try = @memo[node].could_halve and weight < heaviest
  if should_try and @try_halving(node, tests) { return }

  // The next nodes down are much like this one, so the next try waits for half of the weight to go.
  for part in parts {
    proof nodes.enough_for_a_branch(@matrix, tests, part, node)
    proof bests_only_fall(@matrix, old @memo, @memo, nodes.rank(@matrix, node))

    // allow(deep-input): each level uses up a test, so n levels take n tests that all help.
    @halve(part, tests, if should_try { weight / 2 } else { heaviest })
  }
}

// Returns whether that has made the node's tree cheaper.
fn Search.try_halving(edit self, node: Node, tests: [Size]) -> Bool {
  proved require nodes.is_node(@matrix, node) and not nodes.is_leaf(@matrix, node)
  proved require nodes.has_useful_tests(@matrix, tests, node)
  proved require @has_a_tree_for(node) and @steps_left is none
  claim never panics except ["deep recursion"]
  claim terminates
  claim succeeds and @steps_left is none
  claim improves(@matrix, old @memo, @memo, nodes.rank(@matrix, node))
  decreases (nodes.rank(@matrix, node), 0)

  id = @place_for(node)
  entry = copy @memo.value_at(id)
  choices = @splitter.choices(@matrix, node, tests)
  choice = @best_halving(node, choices, entry.best) else return false
  useful = choices.map(one => one.test)
  proof nodes.useful_tests_are_enough(@matrix, useful, node)
  parts = @splitter.split(@matrix, node, choice.test)
  proof nodes.branches_are_nodes(@matrix, choice.test, node, parts)
  for part in parts {
    invariant @steps_left is none and improves(@matrix, old @memo, @memo, nodes.rank(@matrix, node))
    invariant is_saved(@memo, id, node, entry)

    proof nodes.enough_for_a_branch(@matrix, useful, part, node)
    if @matrix.is_leaf(part, useful) { continue }
    proof costs.ceiling_fits(@goal, @matrix, part)
    _ = @solve(part, useful, unreachable)

    // allow(deep-input): each level uses up a test, so n levels take n tests that all help.
    @halve(part, useful, Int.max_value())
  }

  cost = @cost_of(choice, node, useful, Bounds.new(@goal, @matrix, node, choices), entry.best)
  if cost >= entry.best { return false }
  @save(id, Entry { ..entry, test: choice.test, best: cost, pass_floor: entry.floor })
  true
}

// The halving that promises to save the most of `best`, if that's enough.
fn Search.best_halving(edit self, node: Node, choices: [Choice], best: Int) -> Choice? {
  proved require nodes.is_node(@matrix, node) and @has_a_tree_for(node)
  proved require are_all_choices(@matrix, node, choices)
  claim never panics
  claim terminates
  claim if result is some(choice) { is_choice(@matrix, node, choice) }

  (size, sizes) = (node.groups.size, @sizes_down_largest_parts(node))
  weight = if @goal is :average { @matrix.weight_of(node) } else { 1 }
  var chosen: Choice? = none, lowest = F64(best - best / least_saving)
  for choice in choices {
    if not halves(choice, size) { continue }

    // The cost is guessed to shrink as the groups do, or as the tree's depth does if that's slower.
    groups_left = F64(choice.largest_part) / F64(size)
    depth_left = F64(sizes.count(left => left <= choice.largest_part)) / F64(sizes.size)
    guess = F64(choice.cost) * F64(weight) + F64(best) * max(groups_left, depth_left)
    if guess < lowest {
      chosen = choice
      lowest = guess
    }
  }

  chosen
}

// How many groups are left at each question, if every answer leaves as many as it can.
fn Search.sizes_down_largest_parts(edit self, start: Node) -> List<Size> {
  proved require nodes.is_node(@matrix, start) and @has_a_tree_for(start)
  claim never panics
  claim terminates

  var sizes = List<Size>(), node = copy start
  while @test_for(node) is some(test) {
    decreases nodes.rank(@matrix, node)

    sizes.push(node.groups.size)
    parts = @branches_of(node, test)
    node = parts[0]
  }

  sizes
}

// What the node's tree costs, which is less than its `best` if its branches have improved since.
fn Search.cost_now(edit self, node: Node) -> Int {
  proved require nodes.is_node(@matrix, node) and @has_a_tree_for(node)
  claim never panics except ["deep recursion"]
  claim terminates
  claim 0 <= result <= best_of(@matrix, @memo, node)
  decreases nodes.rank(@matrix, node)

  test = @test_for(node) else return 0
  parts = @branches_of(node, test)
  var below = List<Int>()
  for at, part in parts {
    invariant below.size == at
      and every done, cost in below { 0 <= cost <= best_of(@matrix, @memo, parts[done]) }

    // allow(deep-input): each level uses up a test, so n levels take n tests that all help.
    below.push(@cost_now(part))
  }

  proof costs_meet_it(@goal, @matrix, @memo, node, test, parts, below)
  @goal.question_cost(@matrix.columns[test].cost, @matrix.weight_of(node)) + @goal.combine(below)
}
