// The same as `group_by`, for items that each have a list of outcomes. An item is in the part for
// each of them, and the outcomes are in the order in which they first appear.
internal fn by_outcome<T: Plain + Equal>(
  items: [T],
  lists: [List<Text>],
  position: pure fn(T) -> Size,
) -> Map<Str, List<T>> {
  proved require every item in items {
    position(item) < lists.size and lists[position(item)].all_distinct(outcome => outcome)
  }

  claim never panics
  claim every item in items {
    every outcome in lists[position(item)] { result.has(outcome) }
  }

  claim every outcome, part in result {
    part.size > 0 and part == items.filter(item => lists[position(item)].has(outcome))
  }

  var parts = Map<Str, List<T>>()
  for at, item in items {
    invariant every done in items[..at] {
      every outcome in lists[position(done)] { parts.has(outcome) }
    }

    invariant every outcome, part in parts {
      part.size > 0 and part == items[..at].filter(done => lists[position(done)].has(outcome))
    }

    list = lists[position(item)]
    for count, next in list {
      invariant every done in items[..at] {
        every outcome in lists[position(done)] { parts.has(outcome) }
      }

      invariant every outcome in list[..count] { parts.has(outcome) }
      invariant every outcome, part in parts {
        end = at + Int(list[..count].has(outcome))
        part.size > 0 and part == items[..end].filter(done => lists[position(done)].has(outcome))
      }

      parts.get_or_insert(next, []).push(item)
    }
  }

  parts
}
