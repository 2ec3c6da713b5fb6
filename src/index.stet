// Looks up the names that link the parts of the input.
import ./invalid { Invalid }
import ./naming { Name, appearance }
import ./repeats { has_no_repeat, positions_of }

// The position of each name in the input's list of one kind of thing.
pub type Index { kind: Text, pub readonly positions: Map<Text, Size> }

pub spec fn look_distinct(names: [Name]) -> Bool {
  every later in 0..names.size, earlier in 0..later {
    appearance(names[earlier]) != appearance(names[later])
  }
}

// Refuses two names that are the same, and then two that only look the same.
pub fn Index.new(kind: Str, names: [Name]) -> Index {
  claim succeeds == (has_no_repeat(names) and look_distinct(names))
  claim if succeeds {
    every name, position in result.positions { position < names.size and names[position] == name }
  }

  positions = positions_of(names.map(name => name)) catch repeat {
    fail Invalid { message: "two {kind}s are named \"{names[repeat.later]}\"" }
  }

  _ = positions_of(names.map(name => appearance(name))) catch repeat {
    pair = "{kind}s[{repeat.earlier}] and {kind}s[{repeat.later}]"
    look = appearance(names[repeat.later])
    fail Invalid { message: "the names of {pair} both look like \"{look}\"" }
  }

  Index { kind, positions }
}

// Looks up the names that `owner` lists. A repeat is refused, because light that passed through
// the same fiber twice would collide with itself.
pub fn Index.find_all(self, names: [Name], owner: Str) -> List<Size> {
  claim if succeeds {
    result.size == names.size and every at, name in names { @positions.get(name) == result[at] }
  }

  claim if succeeds { has_no_repeat(result) }

  var found = Set<Size>()
  for name in names {
    position = @positions.get(name)
      else fail Invalid { message: "{owner} lists the unknown {@kind} \"{name}\"" }
    if found.has(position) {
      fail Invalid { message: "{owner} lists {@kind} \"{name}\" twice" }
    }

    found.add(position)
  }

  found.keys()
}
