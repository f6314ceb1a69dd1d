// Helpers for lists, which know nothing of codes or sets.

// The items with no repeats, in the order that each first comes.
pub fn distinct<T: Key + Copy>(items: [T]) -> List<T> {
  claim every item in items { result.has(item) }
  claim every item in result { items.has(item) }

  Set.of(items).keys()
}

// Whether these are in order, with no repeats.
pub spec fn is_ascending(names: [Text]) -> Bool {
  every at in 1..names.size { names[at - 1] < names[at] }
}

// Sorted, with no repeats.
pub fn in_order(names: [Text]) -> List<Text> {
  claim every name: Text { result.has(name) == names.has(name) }
  claim is_ascending(result)

  Set.of(names).keys().sorted()
}
