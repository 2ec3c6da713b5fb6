// What makes a name, and how one looks to a reader of the report.
import unicode

pub type Name = Text where is_name(it), "must be printable text with no space at either end"

fn is_name(text: Str) -> Bool {
  unicode.trim(text) == text
    and appearance(text).char_list().any(char => is_visible(char))
    and not text.char_list().any(char => char.is_unsafe_to_print())
}

fn is_visible(char: Char) -> Bool {
  unicode.is_printable(char) and unicode.char_width(char) > 0 and not is_drawn_blank(char)
}

// Unicode counts the empty braille cell, the null notehead and two Egyptian blanks as visible.
fn is_drawn_blank(char: Char) -> Bool {
  char.is_space() or char is '\u{2800}' | '\u{1d159}' | '\u{13441}' | '\u{13442}'
}

// Returns the name as a reader sees it: with nothing that's invisible, one kind of space, and one
// way to write each accented letter.
pub fn appearance(name: Str) -> Text {
  var seen = ""
  for char in name.chars {
    if unicode.is_default_ignorable(char) or unicode.category(char) is :format { continue }
    seen.push_char(if is_drawn_blank(char) { ' ' } else { char })
  }

  unicode.nfc(seen.trim())
}
