// What the forms share: reading what people type or paste, and telling them of a mistake.
import error { Sentence }
import markup
import unicode
import server/http { Response }
import ./layout
import ./rocket { Delay, Line }
import ./wording { Seconds }

// What has to be corrected in a form. It's in our own words, so it can be an error's message too.
pub data Mistake { text: Sentence }

// This goes above a form that's sent back.
pub fn notice(problem: Sentence) -> Html { "<p class='box bad' role='alert'>{problem}</p>" }

// Replies with a page that has just the form, under its notice.
pub fn send_back(status: u16, title: Str, problem: Sentence, form: Html) -> Response {
  layout.respond(status, title, "{notice(problem)}{form}")
}

// Reads a name or a note, whose length is left to the caller. `label` is what a mistake calls it.
pub fn read_line(text: Str, label: Sentence) -> Line {
  Line.of(tidy(text)) else fail Mistake {
    text: "{label} has a tab or another control character, and such characters aren't allowed.",
  }
}

// A time is typed in seconds, and kept in milliseconds.
pub fn read_delay(text: Str) -> Delay? { Delay.of((try Seconds.read(text.trim())).units) }

// Drops what its writer can't see: the direction marks that come with pasted text, and then any
// spaces around what's left.
pub fn tidy(text: Str) -> Text {
  var kept = ""
  for char in text.chars {
    if not is_direction_mark(char) { kept.push_char(char) }
  }

  unicode.trim(kept)
}

fn is_direction_mark(char: Char) -> Bool {
  char is '\u{61c}' | '\u{200e}' | '\u{200f}' | '\u{202a}'..='\u{202e}' | '\u{2066}'..='\u{2069}'
}
