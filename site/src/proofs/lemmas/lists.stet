// Facts about filtering any list.

pub proof fn filter_twice<T: Exact>(
  items: [T],
  first: fn(T) -> Bool,
  second: fn(T) -> Bool,
  both: fn(T) -> Bool,
) {
  require every item in items { both(item) == (first(item) and second(item)) }
  claim items.filter(first).filter(second) == items.filter(both)

  if items.size > 0 { filter_twice(items[..items.size - 1], first, second, both) }
}

// Filtering items by a part of them is the same as filtering those parts.
pub proof fn filter_by_part<T: Exact, P: Exact>(
  items: [T],
  part: fn(T) -> P,
  keeps_item: fn(T) -> Bool,
  keeps_part: fn(P) -> Bool,
) {
  require every item in items { keeps_item(item) == keeps_part(part(item)) }
  claim items.filter(keeps_item).map(part) == items.map(part).filter(keeps_part)

  if items.size > 0 {
    filter_by_part(items[..items.size - 1], part, keeps_item, keeps_part)
  }
}
