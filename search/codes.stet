// Prefix codes, which is what the answers along a tree's paths are. These are the limits on how
// short a code's words can be. None of this is compiled.

import ../proofs/lemmas
import ./sets { never_falls }

pub spec data Leaf { weight: Int, word: List<Int> }

// The leaves are wrapped so that a claim can be about every code.
pub spec data Code { leaves: List<Leaf> }

// They differ at some digit, so neither is the start of the other.
pub spec fn diverge(a: [Int], b: [Int]) -> Bool {
  a.size > 0 and b.size > 0 and (a[0] != b[0] or diverge(a[1..], b[1..]))
}

pub spec fn is_code(leaves: [Leaf], arity: Int) -> Bool {
  opaque
  (every leaf in leaves {
    every digit in leaf.word { 0 <= digit < arity }
  })
    and every j in 0..leaves.size {
      every i in 0..j { diverge(leaves[i].word, leaves[j].word) }
    }
}

// No code for these weights has a smaller total of weights times lengths.
pub spec fn is_least_length(weights: [Int], arity: Int, total: Int) -> Bool {
  opaque
  every code: Code {
    if is_code(code.leaves, arity) and code.leaves.map(leaf => leaf.weight) == weights {
      total <= length_below(code.leaves, 0)
    }
  }
}

// The weighted length of the digits that come after the first few.
pub spec fn length_below(leaves: [Leaf], level: Int) -> Int {
  leaves.sum(leaf => leaf.weight * max(leaf.word.size - level, 0))
}

pub spec fn leaves_within(leaves: [Leaf], level: Int) -> Int {
  leaves.count(leaf => leaf.word.size <= level)
}

spec fn longest(leaves: [Leaf]) -> Int {
  claim result >= 0 and every leaf in leaves { leaf.word.size <= result }

  last = leaves.last() else return 0
  max(longest(leaves[..leaves.size - 1]), last.word.size)
}

spec fn rest_of(leaf: Leaf) -> Leaf {
  if leaf.word.size == 0 { leaf } else { Leaf { ..leaf, word: leaf.word[1..] } }
}

spec fn first_digit(leaf: Leaf) -> Int { leaf.word.first() else -1 }

// The code that follows a first digit.
spec fn branch(leaves: [Leaf], digit: Int) -> [Leaf] {
  leaves.filter(leaf => first_digit(leaf) == digit).map(leaf => rest_of(leaf))
}

// How many nodes of the code's tree are above this level and aren't leaves.
spec fn forks_above(leaves: [Leaf], arity: Int, level: Int) -> Int {
  opaque

  claim result >= 0
  decreases level

  if level <= 0 or leaves.all(leaf => leaf.word.size == 0) { return 0 }
  1 + range_list(0, arity).sum(digit => forks_above(branch(leaves, digit), arity, level - 1))
}

proof fn branch_is_code(leaves: [Leaf], arity: Int, digit: Int) {
  require is_code(leaves, arity) and digit >= 0
  claim is_code(branch(leaves, digit), arity)

  kept = leaves.filter(leaf => first_digit(leaf) == digit)
  prove every j in 0..kept.size {
    every i in 0..j { diverge(rest_of(kept[i]).word, rest_of(kept[j]).word) }
  }
}

proof fn empty_word_is_alone(leaves: [Leaf], arity: Int) {
  require is_code(leaves, arity) and leaves.size > 1
  claim every at, leaf in leaves { leaf.word.size > 0 } by {
    prove if at == 0 {
      diverge(leaf.word, leaves[1].word)
    } else {
      diverge(leaves[0].word, leaf.word)
    }
  }
}

proof fn leaves_by_branch(leaves: [Leaf], arity: Int, level: Int) {
  require is_code(leaves, arity) and every leaf in leaves { leaf.word.size > 0 }
  claim leaves_within(leaves, level)
    == range_list(0, arity).sum(digit => leaves_within(branch(leaves, digit), level - 1))

  digits = range_list(0, arity)
  prove every leaf in leaves { digits.has(first_digit(leaf)) } by {
    prove digits[leaf.word[0]] == leaf.word[0]
  }

  lemmas.sum_by_key(leaves, leaf => first_digit(leaf), digits, leaf => Int(leaf.word.size <= level))
  prove every digit in digits {
    leaves_within(branch(leaves, digit), level - 1)
      == leaves.filter(leaf => first_digit(leaf) == digit).sum(leaf => Int(leaf.word.size <= level))
  }
}

pub proof fn short_words_are_few(leaves: [Leaf], arity: Int, level: Int) {
  require is_code(leaves, arity) and arity >= 2 and level >= 0
  claim leaves_within(leaves, level) <= arity.power(level)
  decreases level

  if leaves.size <= 1 { return }
  if level == 0 { return }
  leaves_by_branch(leaves, arity, level)
  prove every digit in range_list(0, arity) {
    0 <= leaves_within(branch(leaves, digit), level - 1) <= arity.power(level - 1)
  } by {
    branch_is_code(leaves, arity, digit)
    short_words_are_few(branch(leaves, digit), arity, level - 1)
  }

  sum_bounds(
    range_list(0, arity),
    digit => leaves_within(branch(leaves, digit), level - 1),
    0,
    arity.power(level - 1),
  )
}

// Each node down to a level is the root, or the child of a fork above that level.
proof fn nodes_need_forks(leaves: [Leaf], arity: Int, level: Int) {
  require is_code(leaves, arity) and arity >= 2 and level >= 0
  claim leaves_within(leaves, level) + forks_above(leaves, arity, level + 1)
    <= 1 + arity * forks_above(leaves, arity, level)
  claim forks_above(leaves, arity, level) <= forks_above(leaves, arity, level + 1)
  decreases level

  unfold forks_above(leaves, arity, level + 1)
  if leaves.size > 1 { empty_word_is_alone(leaves, arity) }
  if leaves.all(leaf => leaf.word.size == 0) { return }
  digits = range_list(0, arity)
  if level == 0 { return }

  leaves_by_branch(leaves, arity, level)
  prove every digit in digits {
    next = branch(leaves, digit)
    leaves_within(next, level - 1) + forks_above(next, arity, level)
        <= 1 + arity * forks_above(next, arity, level - 1)
      and forks_above(next, arity, level - 1) <= forks_above(next, arity, level)
  } by {
    branch_is_code(leaves, arity, digit)
    nodes_need_forks(branch(leaves, digit), arity, level - 1)
  }

  lemmas.sum_inequalities(
    digits,
    digit => leaves_within(branch(leaves, digit), level - 1),
    digit => forks_above(branch(leaves, digit), arity, level),
    digit => forks_above(branch(leaves, digit), arity, level - 1),
    arity,
  )
}

// No `count` items, taken from the starts of the two lists, add up to less than the total.
pub spec fn is_lightest(weights: [Int], merged: [Int], count: Int, total: Int) -> Bool {
  opaque
  every a in 0..=weights.size {
    every b in 0..=merged.size {
      if a + b >= count { total <= weights[..a].sum() + merged[..b].sum() }
    }
  }
}

// These are the first of the merges that Huffman's method makes, of which there are `merges` in
// all. The items that they take are the lightest that there are.
pub spec fn are_merges(weights: [Int], arity: Int, merges: Int, merged: [Int]) -> Bool {
  every done in 1..=merged.size {
    taken = weights.size + merges - 1 - (merges - done) * arity
    is_lightest(weights, merged[..done - 1], taken, merged[..done].sum())
  }
}

// It goes up the tree a level at a time. The forks from a level down weigh at least as much as the
// merges that the forks above it haven't made up for.
proof fn merges_are_lighter(leaves: [Leaf], arity: Int, merged: [Int], level: Int, deepest: Int) {
  weights = leaves.map(leaf => leaf.weight)

  require is_code(leaves, arity) and arity >= 2 and 0 <= level <= deepest
  require every leaf in leaves { leaf.weight >= 0 and leaf.word.size <= deepest }
  require never_falls(weights) and every weight in merged { weight >= 0 }
  require (merged.size - 1) * (arity - 1) < leaves.size - 1
  require are_merges(weights, arity, merged.size, merged)

  claim merged[..max(merged.size - forks_above(leaves, arity, level), 0)].sum()
    <= length_below(leaves, level)

  decreases deepest - level

  nodes_need_forks(leaves, arity, level)
  forks = forks_above(leaves, arity, level)
  prove length_below(leaves, level) >= 0
  if forks >= merged.size { return }
  if level == deepest { return }

  merges_are_lighter(leaves, arity, merged, level + 1, deepest)
  one_level(leaves, level)
  done = merged.size - forks
  lower = max(merged.size - forks_above(leaves, arity, level + 1), 0)
  if lower < done {
    taken = weights.size + merged.size - 1 - (merged.size - done) * arity
    prove is_lightest(weights, merged[..done - 1], taken, merged[..done].sum())

    // The deeper leaves and the lower merges are at least as many items as those merges took.
    prove leaves.size - leaves_within(leaves, level) + lower >= taken
  }
}

proof fn one_level(leaves: [Leaf], level: Int) {
  weights = leaves.map(leaf => leaf.weight)

  require never_falls(weights)

  claim length_below(leaves, level)
    >= length_below(leaves, level + 1) + weights[..leaves.size - leaves_within(leaves, level)].sum()

  last = leaves.last() else return
  rest = leaves[..leaves.size - 1]
  prove rest.map(leaf => leaf.weight) == weights[..rest.size]
  one_level(rest, level)
  prove last.weight * max(last.word.size - level, 0)
    == last.weight * max(last.word.size - (level + 1), 0)
      + if last.word.size > level { last.weight } else { 0 }
  prove weights[rest.size - leaves_within(rest, level)] <= last.weight
}

pub proof fn huffman_is_least(weights: [Int], arity: Int, merged: [Int]) {
  require arity >= 2 and never_falls(weights)
  require (every weight in weights { weight >= 0 }) and every weight in merged { weight >= 0 }
  require (merged.size - 1) * (arity - 1) < weights.size - 1
  require are_merges(weights, arity, merged.size, merged)
  claim is_least_length(weights, arity, merged.sum())

  prove every code: Code {
    if is_code(code.leaves, arity) and code.leaves.map(leaf => leaf.weight) == weights {
      merged.sum() <= length_below(code.leaves, 0)
    }
  } by {
    merges_are_lighter(code.leaves, arity, merged, 0, longest(code.leaves))
  }
}

// The items before `at` weigh no more than `mark`, and the others weigh no less.
pub spec fn is_cut(items: [Int], at: Int, mark: Int) -> Bool {
  0 <= at <= items.size and every i, item in items {
    if i < at { item <= mark } else { item >= mark }
  }
}

pub proof fn cuts_are_lightest(weights: [Int], merged: [Int], leaves: Int, forks: Int, mark: Int) {
  require mark >= 0 and is_cut(weights, leaves, mark) and is_cut(merged, forks, mark)
  claim is_lightest(
    weights,
    merged,
    leaves + forks,
    weights[..leaves].sum() + merged[..forks].sum(),
  )

  prove every a in 0..=weights.size {
    every b in 0..=merged.size {
      if a + b >= leaves + forks {
        weights[..leaves].sum() + merged[..forks].sum() <= weights[..a].sum() + merged[..b].sum()
      }
    }
  } by {
    // Each item that's dropped saves at most `mark`, and each one that's added costs at least that.
    moving_a_cut(weights, leaves, mark, a)

    // The same goes for the merged ones.
    moving_a_cut(merged, forks, mark, b)
  }
}

proof fn moving_a_cut(items: [Int], at: Int, mark: Int, to: Int) {
  require is_cut(items, at, mark) and 0 <= to <= items.size
  claim items[..to].sum() >= items[..at].sum() + (to - at) * mark
  decreases (to - at).abs()

  if to < at { moving_a_cut(items, at, mark, to + 1) }
  if to > at { moving_a_cut(items, at, mark, to - 1) }
}
