// Lower bounds on what a set of groups costs to identify, found without searching it.

import ./goal { Goal }
import ./matrix { Group, Matrix }
import ./splitter { Choice }

// What the tests for a set can do at best. It holds for that set's subsets too.
pub type Bounds {
  goal: Goal,
  // The cheapest come first.
  costs: List<Int>,
  // The most parts that any test makes.
  arity: Int,
}

// The choices have to be all of a set's, with the cheapest first.
pub fn Bounds.new(goal: Goal, choices: [Choice]) -> Bounds {
  arity = choices.map(choice => choice.parts).max() else panic("some test splits every set")
  Bounds { goal, costs: choices.map(choice => choice.cost), arity }
}

// Returns a cost that no tree for the set can be below. It finds how many questions are needed
// even if the tests are ideal, and charges for the cheapest tests, since no path asks one twice.
pub fn Bounds.floor(self, matrix: Matrix, set: [Group]) -> Int {
  match @goal {
    :worst_case => @costs[..least_depth(set.size, @arity)].sum()
    :average => {
      weights = set.map(group => matrix.weights[group])
      total_weight = weights.sum()
      var unpaid = least_weighted_depth(weights, @arity), floor = 0
      for cost in @costs {
        if unpaid == 0 { break }
        asked = Int(min(unpaid, i128(total_weight)))
        floor += asked * cost
        unpaid -= asked
      }

      floor
    }
  }
}

// The depth of the shallowest tree that has this many leaves.
fn least_depth(leaves: Size, arity: Int) -> Size {
  var depth: Size = 0, room = 1
  while room < leaves {
    room *= arity
    depth += 1
  }

  depth
}

// The least that the leaves' weights times their depths can add up to, by Huffman's method. The
// weights are sorted, and so are the merged ones as they're made, so it needs no heap.
fn least_weighted_depth(weights: [Int], arity: Int) -> i128 {
  var merged = List<Int>(), next_leaf = 0, next_merged = 0, total: i128 = 0

  // The first merge takes just enough that all of the others can be full.
  var count = (weights.size - 2) % (arity - 1) + 2
  for _ in 0..(weights.size - 1).ceil_div(arity - 1) {
    var weight = 0
    for _ in 0..count {
      leaf_is_lighter = next_merged == merged.size
        or (next_leaf < weights.size and weights[next_leaf] <= merged[next_merged])
      if leaf_is_lighter {
        weight += weights[next_leaf]
        next_leaf += 1
      } else {
        weight += merged[next_merged]
        next_merged += 1
      }
    }

    merged.push(weight)
    total += weight
    count = arity
  }

  total
}
