// How a name or a note is tidied, and when it's refused.
import json
import unicode
import server/scenarios { Reply, anonymous }
import ./helpers/cards { card_json, desk_rows, enter, first_logged, new_card, status_of }
import ./helpers/server { rita, with_server }
import ./helpers/typing { not_allowed, post_form, send_form, typed_booster }
import /src/samples { entry, four_stage, safe_rocket }

with scenarios

test "a note that's only spaces is no note, and spaces around one are dropped" {
  with_server(() => {
    (id, officer) = (new_card("Ann", safe_rocket()), rita())
    (space, note) = (each(" ", "\t", "\u{a0}", "\u{3000} "), each("", "A fin is loose."))
    typed = (space + note + space).percent_encode()
    expect officer.post("/cards/{id}/turn-away", "note={typed}", :form).status() == 303
    expect first_logged(officer).last_items(2) == [note, ""]
  })
}

test "a note that's too long is refused, and the card still waits" {
  with_server(() => {
    id = new_card("Ann", safe_rocket())
    refusal = rita().post("/cards/{id}/turn-away", "note={"x".repeat(501)}", :form)
    expect refusal.status() == 400 and refusal.contains("500 characters")
    expect status_of(id) == "waiting"
  })
}

test "direction marks are dropped from pasted text, and a refused tab is named as the reason" {
  with_server(() => {
    id = send_form(
      typed_booster
        .replace("Ann", "\u{202a}Ann Lee\u{202c}".percent_encode())
        .replace("C6-0", "C6-5\u{200e}".percent_encode())
    )
    note = "\u{200f}".percent_encode()
    expect rita().post("/cards/{id}/turn-away", "note={note}", :form).status() == 303
    card = card_json(id)
    expect card.text_at("flyer") == "Ann Lee"
    expect card.text_at("rocket.stages.0.motors.0.name") == "C6-5"
    expect card.text_at("status") == "turned_away" and not card.contains(`"note"`)

    on_page = post_form(typed_booster.replace("Ann", "Ann%09Lee"))
    for refusal in [on_page, enter(entry("Ann\tLee", safe_rocket()))] {
      expect refusal.status() == 400 and refusal.contains(not_allowed)
    }

    expect desk_rows() == []
  })
}

table TextField | max_chars: Int | is_optional: Bool | path: Str {
  flyer         | 100            | false             | "flyer"
  rocket        | 100            | false             | "rocket.name"
  motor         | 24             | true              | "rocket.stages.0.motors.0.name"
  note          | 500            | true              | "note"
}

// Sends an entry or a refusal that has `text` in this field, and returns the reply.
fn TextField.post(self, text: Str, is_on_page: Bool) -> Reply {
  (for_page, for_json) = (text.percent_encode(), json.quote(text))
  if self is :note {
    path = "/cards/{new_card("Ann", safe_rocket())}/turn-away"
    if is_on_page { return rita().post(path, "note={for_page}", :form) }
    return rita().post("/api{path}", "\{\"note\":{for_json}}")
  }

  (typed, in_json) = match self {
    :flyer => ("Ann", `"Ann"`)
    :rocket => ("Comanche", `"Ladder"`)
    else => ("C6-0", `"E9-P"`)
  }

  if is_on_page { return post_form(typed_booster.replace(typed, for_page)) }

  enter(entry("Ann", four_stage()).replace(in_json, for_json))
}

// Checks the reply to a text that should be read as `read`.
fn TextField.check(self, reply: Reply, read: Str, has_bad_character: Bool, is_on_page: Bool) {
  is_left_out = read.is_blank() and @is_optional and is_on_page
  if has_bad_character {
    expect reply.status() == 400 and reply.contains(not_allowed)
  } else if (read.is_blank() and not is_left_out) or read.char_count() > @max_chars {
    expect reply.status() == 400 and reply.contains(" {@max_chars} characters")
    expect not reply.contains(not_allowed)
  } else {
    card = if is_on_page { anonymous().get("/api{reply.header("location")}") } else { reply }
    if is_left_out {
      expect card.body.count(`"name"`) == 1
      expect not card.contains(`"note"`)
    } else {
      expect card.text_at(@path) == read
    }
  }
}

const marks: List<Text> = [
  "\u{61c}",
  "\u{200e}",
  "\u{200f}",
  "\u{202a}",
  "\u{202b}",
  "\u{202c}",
  "\u{202d}",
  "\u{202e}",
  "\u{2066}",
  "\u{2067}",
  "\u{2068}",
  "\u{2069}",
]

const controls: List<Text> = ["\t", "\n", "\r", "\u{0}", "\u{1b}", "\u{7f}", "\u{85}", "\u{2028}"]

// Some of these are right next to a mark in Unicode, and none may be dropped.
const ordinary: List<Text> = [
  "é",
  "🚀",
  "\u{61b}",
  "\u{61d}",
  "a\u{200d}b",
  "\u{2010}",
  "a\u{202f}b",
]

type Which = Int where 0 <= it < 12

// `filler` is one character short of the field's limit.
type Piece = space | filler | ordinary(Which) | mark(Which) | control(Which)
type Pieces = List<Piece> where it.size <= 6

fn check_pasted(field: TextField, pieces: [Piece]) {
  var pasted = "", unmarked = ""
  for piece in pieces {
    text: Text = match piece {
      :space => " "
      :filler => "x".repeat(field.max_chars - 1)
      :ordinary(which) => ordinary[which % ordinary.size]
      :mark(which) => marks[which]
      :control(which) => controls[which % controls.size]
    }

    pasted.add(text)
    if piece is not :mark(_) { unmarked.add(text) }
  }

  tidied = unicode.trim(unmarked)
  field.check(field.post(pasted, true), tidied, controls.any(bad => tidied.contains(bad)), true)
  field.check(
    field.post(pasted, false),
    pasted,
    (controls + marks).any(bad => pasted.contains(bad)),
    false,
  )
}

test "any name or note is saved as it's read, or refused for the true reason" (
  field: TextField,
  pieces: Pieces,
) {
  with_server(() => check_pasted(field, pieces))
}

test "no direction mark is counted or keeps a space, in any name or note" {
  with_server(() => {
    for field in TextField.all {
      for which in 0..marks.size {
        mark = Piece.mark(which)
        check_pasted(field, [mark, :space, :filler, mark, :ordinary(0), :space, mark])
      }

      check_pasted(field, [:mark(0), :space, :mark(1)])
      check_pasted(field, [:filler, :ordinary(0), :ordinary(1)])
      check_pasted(field, [:filler, :control(0), :ordinary(1)])
    }
  })
}
