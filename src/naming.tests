// Braille's empty cell, the null notehead and two Egyptian blanks. No property marks these.
const drawn_blank: List<u32> = [0x2800, 0x1d159, 0x13441, 0x13442]

test "any one character that makes a name is printable, takes up room and leaves a mark" {
  set_time_limit(120s)
  var names = 0
  for code in u32(0)..=0x10ffff {
    char = Char.of(code) else continue
    if not is_name("{char}") { continue }

    names += 1
    expect unicode.is_printable(char) and unicode.display_width("{char}") > 0
    expect appearance("{char}") != "" and not drawn_blank.has(code)
  }

  expect names > 150_000
}

// The claim that names look distinct rests on `appearance`, so these hold that to what's seen.
table Glyph | spellings: List<Text> {
  small_u   | ["u"]
  capital_u | ["U"]
  umlaut    | ["\u{fc}", "u\u{308}", "u\u{200d}\u{308}"]
  two_marks | ["\u{1ead}", "a\u{323}\u{302}", "a\u{302}\u{323}"]
  hangul    | ["\u{d55c}", "\u{1112}\u{1161}\u{11ab}"]
  two       | ["2"]
  squared   | ["\u{b2}"]
  space     | [" ", "\u{a0}", "\u{2003}", "\u{202f}", "\u{2800}"]
}

const unseen: List<Text> = [
  "",
  "\u{200b}",
  "\u{ad}",
  "\u{feff}",
  "\u{2060}",
  "\u{fe0f}",
  "\u{fff9}",
]

// A glyph, the choice of its spelling, and the choice of something unseen to follow it.
type Typed = (Glyph, u8, u8)

fn spell(typed: [Typed]) -> Text {
  parts = typed.map(((glyph, spelling, extra)) => {
    glyph.spellings[Int(spelling) % glyph.spellings.size] + unseen[Int(extra) % unseen.size]
  })

  "<{parts.join("")}>"
}

test "names have one appearance just when they have the same glyphs" (
  typed: List<Typed>,
  other: List<Typed>,
) {
  look = appearance(spell(typed))
  expect look == appearance(spell(typed.map(one => (one.0, u8(0), u8(0)))))
  expect (look == appearance(spell(other))) == (typed.map(one => one.0) == other.map(one => one.0))
}

test "a space at an end can't hide behind an invisible character" {
  expect appearance(each("bank \u{200b}", "\u{200b}\u{a0}bank")) == "bank"
}
