// Facts about lists that have nothing to do with the search.

// A factor below 1 counts as 1.
pub spec fn product<T: Exact>(items: [T], f: fn(T) -> Int) -> Int {
  claim result >= 1

  last = items.last() else return 1
  product(items[..items.size - 1], f) * max(f(last), 1)
}

// A sum can be added up one key at a time.
pub proof fn sum_by_key<T: Exact, K: Exact>(
  items: [T],
  key: fn(T) -> K,
  keys: [K],
  f: fn(T) -> Int,
) {
  require keys.all_distinct(each => each) and every item in items { keys.has(key(item)) }
  claim keys.sum(each => items.filter(item => key(item) == each).sum(f)) == items.sum(f)

  prove every item in items {
    keys.sum(each => if key(item) == each { f(item) } else { 0 }) == f(item)
  } by {
    one_key_matches(keys, key(item), f(item))
  }

  prove every each in keys {
    items.filter(item => key(item) == each).sum(f)
      == items.sum(item => if key(item) == each { f(item) } else { 0 })
  } by {
    filter_sum(items, item => key(item) == each, f)
  }

  sum_by_rows_or_columns(
    items,
    keys,
    (item, each) => if key(item) == each { f(item) } else { 0 },
    f,
    each => items.filter(item => key(item) == each).sum(f),
  )
}

proof fn one_key_matches<K: Exact>(keys: [K], wanted: K, value: Int) {
  require keys.all_distinct(each => each)
  claim keys.sum(each => if wanted == each { value } else { 0 })
    == if keys.has(wanted) { value } else { 0 }

  if keys.size > 0 { one_key_matches(keys[..keys.size - 1], wanted, value) }
}

pub proof fn sum_inequalities<T: Exact>(
  items: [T],
  f: fn(T) -> Int,
  g: fn(T) -> Int,
  h: fn(T) -> Int,
  factor: Int,
) {
  require every item in items { f(item) + g(item) <= 1 + factor * h(item) }
  claim items.sum(f) + items.sum(g) <= items.size + factor * items.sum(h)

  if items.size > 0 { sum_inequalities(items[..items.size - 1], f, g, h, factor) }
}

pub proof fn filter_loses_one<T: Exact>(
  items: [T],
  narrow: fn(T) -> Bool,
  wide: fn(T) -> Bool,
  f: fn(T) -> Int,
  at: Int,
) {
  require 0 <= at < items.size and wide(items[at]) and not narrow(items[at])
  require every item in items { f(item) >= 0 and (wide(item) or not narrow(item)) }
  claim items.filter(narrow).sum(f) + f(items[at]) <= items.filter(wide).sum(f)

  filter_sum(items, narrow, f)
  filter_sum(items, wide, f)
  sum_without(items, at, item => if narrow(item) { f(item) } else { 0 })
  sum_without(items, at, item => if wide(item) { f(item) } else { 0 })
}

pub spec fn largest(costs: [Int]) -> Int {
  opaque

  claim result >= 0 and every cost in costs { cost <= result }
  claim result == 0 or costs.has(result)

  last = costs.last() else return 0
  max(largest(costs[..costs.size - 1]), last)
}
