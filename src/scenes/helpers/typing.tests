// Fills in and sends the entry form, as a browser would.
import server/scenarios { Reply, anonymous }
import /src/pages { form_body }

// One of two pages that are open at once.
pub type Tab = Int where 0 <= it <= 1

pub const typed_booster =
  "flyer=Ann&rocket=Comanche&stage=0&name=C6-0&impulse=8800&burn=1.9&delay=0"

pub const typed_sustainer =
  "lighter=ejection_charge&stage_delay=&stage=1&name=&impulse=1200&burn=1&delay=P"

pub fn open_form() -> Text { anonymous().get("/").body }

pub fn add_motor(form: Str) -> Text {
  anonymous().post("/draft", "{form_body(form)}&add_to_stage=0", :form).body
}

// Returns what a browser posts ahead of the first thing that's typed.
pub fn hidden_fields(form: Str) -> Text { form_body(form).cut_text("flyer=").0 }

// Returns what a browser posts once Ann's rocket is typed into a blank form's rows.
pub fn filled_in(form: Str) -> Text {
  form_body(form)
    .replace("flyer=&rocket=", "flyer=Ann&rocket=Alpha")
    .replace("impulse=&burn=&delay=", "impulse=8800&burn=1.9&delay=5")
}

pub fn post_form(body: Str) -> Reply { anonymous().post("/cards", body, :form) }

// Returns the id of the card that it leads to.
pub fn send_form(body: Str) -> Text { post_form(body).header("location").trim_prefix("/cards/") }

// Part of what any form says of a control character.
pub const not_allowed = "such characters aren't allowed"
