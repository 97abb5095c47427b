// Lower bounds on what a node costs, found without searching it.

part proofs/bounds

import ./codes { Leaf }
import ./costs
import ./goal { Goal }
import ./matrix { Group, Matrix, Node }
import ./nodes
import ../proofs/lemmas
import ./sets
import ./splitter { Choice, are_all_choices }

// What the tests for a node can do at best. It holds for the nodes below that one too.
pub type Bounds {
  goal: Goal,
  // The cheapest come first.
  costs: List<Int>,
  // The most parts that any test makes.
  arity: Int,
  // The node that it was made for.
  scope: ProofOnly<Node>,
}
  claim @arity >= 2

pub spec fn Bounds.hold_for(self, goal: Goal, matrix: Matrix, node: Node) -> Bool {
  @goal == goal
    and nodes.is_node(matrix, @scope)
    and nodes.is_within(matrix, node, @scope)
    and @costs == prices(matrix, @scope)
    and has_arity(matrix, @scope, @arity)
}

internal fn Bounds.new(goal: Goal, _matrix: Matrix, _node: Node, choices: [Choice]) -> Bounds {
  proved require nodes.is_node(_matrix, _node) and not nodes.is_leaf(_matrix, _node)
  proved require are_all_choices(_matrix, _node, choices)
  claim never panics
  claim result.hold_for(goal, _matrix, _node)

  proof choices_give_bounds(_matrix, _node, choices)
  arity = choices.map(choice => choice.parts).max() else panic("some test helps")

  Bounds { goal, costs: choices.map(choice => choice.cost), arity, scope: proof_only(_node) }
}

// Returns a cost that no tree for the node can be below. It finds how many questions are needed
// even if the tests are ideal, and charges for the cheapest tests, since no path asks one twice.
// It only counts the sure groups, since those can't share a leaf.
internal fn Bounds.floor(self, matrix: Matrix, node: Node) -> Int {
  proved require nodes.is_node(matrix, node) and @hold_for(@goal, matrix, node)
  claim never panics
  claim costs.is_floor(@goal, matrix, node, result)
  claim 0 <= result <= costs.ceiling(@goal, matrix, node)

  prove every cost in @costs { cost >= 0 }
  count = node.groups.count(group => matrix.is_sure[group])
  if count < 2 { return 0 }
  spec set = nodes.sure_groups(matrix, node)
  prove set == node.groups.filter(group => matrix.is_sure[group]) and set.size == count
  prove sets.is_set(matrix, set)
  match @goal {
    :worst_case => {
      depth = least_depth(count, @arity)
      proof depth_gives_a_floor(matrix, @scope, node, @arity, depth)
      proof costs.floor_is_below_ceiling(@goal, matrix, node, @costs[..depth].sum())
      @costs[..depth].sum()
    }
    :average => {
      proof sets.weights_are_in_order(matrix, set)
      var weights = List<Int>()
      weights.reserve(count)
      for at, group in node.groups {
        invariant weights
          == node.groups[..at].filter(one => matrix.is_sure[one]).map(one => matrix.weights[one])

        if matrix.is_sure[group] { weights.push(matrix.weights[group]) }
      }

      prove weights == set.map(group => sets.weight_of(matrix, group))
      total_weight = weights.sum()
      var unpaid = least_weighted_depth(weights, @arity), floor = 0
      spec length = unpaid
      for at, cost in @costs {
        invariant floor >= 0 and unpaid >= 0 and costs.is_floor(@goal, matrix, node, floor)
        invariant unpaid == 0
          or (unpaid == length - at * total_weight and floor == total_weight * @costs[..at].sum())

        if unpaid == 0 { break }
        asked = Int(min(unpaid, i128(total_weight)))
        proof length_gives_a_floor(matrix, @scope, node, @arity, length, at, asked)
        proof costs.floor_is_below_ceiling(@goal, matrix, node, floor + asked * cost)
        floor += asked * cost
        unpaid -= asked
      }

      proof costs.floor_is_below_ceiling(@goal, matrix, node, floor)
      floor
    }
  }
}

// The depth of the shallowest tree that has this many leaves.
fn least_depth(leaves: Size, arity: Int) -> Size {
  proved require 2 <= arity
  claim never panics
  claim terminates
  claim result == 0 or arity.power(result - 1) < leaves

  var depth: Size = 0, room: i128 = 1
  while room < leaves {
    decreases leaves - room

    room *= arity
    depth += 1
  }

  depth
}

// The least that the leaves' weights times their depths can add up to, by Huffman's method. The
// weights are sorted, and so are the merged ones as they're made, so it needs no heap.
fn least_weighted_depth(weights: [Int], arity: Int) -> i128 {
  proved require 2 <= arity and weights.size > 0 and weights.sum() <= Int.max_value()
  proved require sets.never_falls(weights) and every weight in weights { weight >= 0 }
  claim never panics
  claim result >= 0 and codes.is_least_length(weights, arity, result)

  var merged = List<Int>(), next_leaf = 0, next_merged = 0, total: i128 = 0
  spec var mark = 0  // The weight of the last item that was taken.

  // The first merge takes just enough that all of the others can be full.
  var count = (weights.size - 2) % (arity - 1) + 2
  merges = (weights.size - 1).ceil_div(arity - 1)
  for done in 0..merges {
    invariant merged.size == done
      and (merges == 0 or 2 <= count <= arity)
      and (done == 0 or count == arity)
    invariant merges == 0
      or next_leaf + next_merged + count == weights.size + merges - 1 - (merges - done - 1) * arity
    invariant sets.never_falls(merged) and every weight in merged { 0 <= weight <= arity * mark }
    invariant total == merged.sum()
      and total == weights[..next_leaf].sum() + merged[..next_merged].sum()
    invariant 0 <= total <= done * Int.max_value()

    // This is what makes the total the least: each merge has taken the lightest items.
    invariant codes.are_merges(weights, arity, merges, merged)

    spec start = mark
    spec taken = next_leaf + next_merged
    prove (merges - done - 1) * arity >= merges - done - 1
    var weight = 0
    for at in 0..count {
      invariant next_leaf + next_merged == taken + at
      invariant mark >= start
        and codes.is_cut(weights, next_leaf, mark)
        and codes.is_cut(merged, next_merged, mark)
      invariant at * start <= weight <= at * mark and weight >= 0 and (at == 0 or weight >= mark)
      invariant total + weight == weights[..next_leaf].sum() + merged[..next_merged].sum()

      leaf_is_lighter = next_merged == merged.size
        or (next_leaf < weights.size and weights[next_leaf] <= merged[next_merged])
      if leaf_is_lighter {
        spec mark = weights[next_leaf]
        prove weights[..next_leaf + 1].sum() <= weights.sum()
          and merged[..next_merged].sum() <= total
        weight += weights[next_leaf]
        next_leaf += 1
      } else {
        spec mark = merged[next_merged]
        prove weights[..next_leaf].sum() <= weights.sum()
          and merged[..next_merged + 1].sum() <= total
        weight += merged[next_merged]
        next_merged += 1
      }
    }

    proof codes.cuts_are_lightest(weights, merged, next_leaf, next_merged, mark)
    merged.push(weight)
    total += weight
    count = arity
  }

  proof codes.huffman_is_least(weights, arity, merged)
  total
}
