// Why no tree is cheaper once the search is settled. Its own tree costs no more than the root's
// best, and any other tree is a rival, which costs no less than the root's floor.

part of search

pub proof fn Search.tree_is_cheapest(self, problem: Problem, tree: Tree, cost: Int) {
  require @covers(problem, @root) and @is_settled()
  require rules.costs_at_least(problem, @goal, tree, cost)
  claim rules.none_is_cheaper(problem, @goal, cost)
}
