// General facts about sums, products and filters, which any proof may use.

// A factor below 1 counts as 1.
pub spec fn product<T: Exact>(items: [T], f: fn(T) -> Int) -> Int {
  claim result >= 1

  last = items.last() else return 1
  product(items[..items.size - 1], f) * max(f(last), 1)
}

// A sum can be added up one key at a time.
pub proof fn sum_by_key<T: Exact, K: Exact>(
  items: [T],
  key: fn(T) -> K,
  keys: [K],
  f: fn(T) -> Int,
) {
  require keys.all_distinct(each => each) and every item in items { keys.has(key(item)) }
  claim keys.sum(each => items.filter(item => key(item) == each).sum(f)) == items.sum(f)

  sum_by_rows_or_columns(
    items,
    keys,
    (item, each) => if key(item) == each { f(item) } else { 0 },
    f,
    each => items.filter(item => key(item) == each).sum(f),
  )
}

pub proof fn sum_inequalities<T: Exact>(
  items: [T],
  f: fn(T) -> Int,
  g: fn(T) -> Int,
  h: fn(T) -> Int,
  factor: Int,
) {
  require every item in items { f(item) + g(item) <= 1 + factor * h(item) }
  claim items.sum(f) + items.sum(g) <= items.size + factor * items.sum(h)

  if items.size > 0 { sum_inequalities(items[..items.size - 1], f, g, h, factor) }
}

pub proof fn filter_loses_one<T: Exact>(
  items: [T],
  narrow: fn(T) -> Bool,
  wide: fn(T) -> Bool,
  f: fn(T) -> Int,
  at: Int,
) {
  require 0 <= at < items.size and wide(items[at]) and not narrow(items[at])
  require every item in items { f(item) >= 0 and (wide(item) or not narrow(item)) }
  claim items.filter(narrow).sum(f) + f(items[at]) <= items.filter(wide).sum(f)

  filter_sum(items, narrow, f)
  filter_sum(items, wide, f)
  sum_without(items, at, item => if narrow(item) { f(item) } else { 0 })
  sum_without(items, at, item => if wide(item) { f(item) } else { 0 })
}

pub spec fn largest(costs: [Int]) -> Int {
  opaque

  claim result >= 0 and every cost in costs { cost <= result }
  claim result == 0 or costs.has(result)

  last = costs.last() else return 0
  max(largest(costs[..costs.size - 1]), last)
}

pub proof fn product_of_ones<T: Exact>(items: [T], f: fn(T) -> Int) {
  require every item in items { f(item) == 1 }
  claim product(items, f) == 1

  if items.size > 0 { product_of_ones(items[..items.size - 1], f) }
}

pub proof fn product_le<T: Exact>(items: [T], f: fn(T) -> Int, g: fn(T) -> Int) {
  require every item in items { f(item) <= g(item) }
  claim product(items, f) <= product(items, g)

  if items.size > 0 { product_le(items[..items.size - 1], f, g) }
}

pub proof fn product_same<T: Exact>(items: [T], f: fn(T) -> Int, g: fn(T) -> Int) {
  require every item in items { f(item) == g(item) }
  claim product(items, f) == product(items, g)
}

pub proof fn product_loses_one<T: Exact>(items: [T], f: fn(T) -> Int, g: fn(T) -> Int, at: Int) {
  require 0 <= at < items.size and f(items[at]) >= 1 and g(items[at]) == 1
  require every other, item in items { other == at or f(item) == g(item) }
  claim product(items, f) == f(items[at]) * product(items, g)
  decreases items.size

  rest = items[..items.size - 1]
  if at == rest.size { product_same(rest, f, g) } else { product_loses_one(rest, f, g, at) }
}

pub proof fn same_members_are_a_permutation<T: Exact>(a: [T], b: [T]) {
  require a.all_distinct(item => item) and b.all_distinct(item => item)
  require (every item in a { b.has(item) }) and every item in b { a.has(item) }
  claim is_permutation(a, b)
}

pub proof fn sum_of_equals<T: Exact>(items: [T], f: fn(T) -> Int, value: Int) {
  require every item in items { f(item) == value }
  claim items.sum(f) == items.size * value
}

pub proof fn filters_commute<T: Exact>(items: [T], f: fn(T) -> Bool, g: fn(T) -> Bool) {
  claim identical(items.filter(f).filter(g), items.filter(g).filter(f))
}

pub proof fn product_of_prefix<T: Exact>(items: [T], f: fn(T) -> Int, end: Int) {
  require 0 <= end <= items.size
  claim product(items[..end], f) <= product(items, f)
  decreases items.size

  if end < items.size { product_of_prefix(items[..items.size - 1], f, end) }
}

pub proof fn products_match<A: Exact, B: Exact>(a: [A], f: fn(A) -> Int, b: [B], g: fn(B) -> Int) {
  require a.size == b.size and every at, item in a { f(item) == g(b[at]) }
  claim product(a, f) == product(b, g)
  decreases a.size

  if a.size > 0 { products_match(a[..a.size - 1], f, b[..b.size - 1], g) }
}

pub proof fn filter_twice<T: Exact>(
  items: [T],
  f: fn(T) -> Bool,
  g: fn(T) -> Bool,
  both: fn(T) -> Bool,
) {
  require every item in items { both(item) == (f(item) and g(item)) }
  claim identical(items.filter(f).filter(g), items.filter(both))
}
