// Names and notes, as people type or paste them into the pages.
import unicode

// Why a tidied text isn't a `Line`. This follows what the text is called.
pub const not_a_line = "has a tab or another control character, and such characters aren't allowed"

// Drops what its writer can't see: the direction marks that come with pasted text, and then any
// spaces around what's left.
pub fn tidy(text: Str) -> Text {
  var kept = ""
  for char in text.chars {
    if not is_direction_mark(char) { kept.push_char(char) }
  }

  unicode.trim(kept)
}

fn is_direction_mark(char: Char) -> Bool {
  char is '\u{61c}' | '\u{200e}' | '\u{200f}' | '\u{202a}'..='\u{202e}' | '\u{2066}'..='\u{2069}'
}
