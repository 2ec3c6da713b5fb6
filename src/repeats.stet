// Finds an item that a list has twice.

pub spec fn has_no_repeat<T: Exact>(items: [T]) -> Bool {
  every later in 0..items.size, earlier in 0..later { items[earlier] != items[later] }
}

// The positions of the first key that's seen again, and of its second appearance.
pub data Repeat { earlier: Size, later: Size }

// Returns the position of each key, unless one is repeated.
pub fn positions_of(take keys: List<Text>) -> Map<Text, Size> {
  claim succeeds == has_no_repeat(old keys)
  claim if fails repeat { repeat.earlier < repeat.later < (old keys).size }
  claim if succeeds {
    every key, position in result { position < (old keys).size and (old keys)[position] == key }
  }

  var positions = Map<Text, Size>()
  for position, key in take keys {
    invariant every seen, at in positions { at < position and (old keys)[at] == seen }
    invariant every at in 0..position { positions.get((old keys)[at]) == at }

    if positions.get(key) is some(earlier) { fail Repeat { earlier, later: position } }
    positions[key] = position
  }

  positions
}
